// The season's contracts, from the offer to the settlement.
import ./cargo { Plan, Treatment }
import ./clock { Minute }
import ./offers { Offer, OfferDay }
import ./shipment { LoadKey, Shipment, copies_in }

pub const max_open = 2

pub type Stage = unsigned | open | kept | broken

pub data Contract {
  offer: Offer,
  stage: Stage = :unsigned,
  // These count its loads, and stop once it's settled.
  ordered: Size = 0,
  on_time: Size = 0,
  late_or_lost: Size = 0,
}

// How a contract stood after it was judged at one midnight.
pub data Verdict { offer: Offer, stage: Stage, on_time: Size, misses: Size }

pub fn Verdict.payout(self) -> Int {
  if @stage is :kept { @offer.customer.bond + @offer.customer.bonus } else { 0 }
}

// `outstanding` has the shipments that are still on their way. An overdue one is counted from there
// until it arrives or is lost, so each load counts once.
pub fn Contract.misses(self, outstanding: [Shipment], now: Minute) -> Size {
  @late_or_lost + outstanding.count(load => load.contract == @offer and now > load.due())
}

// Until it's signed, this is its cargo's treatment, which is the one that it begins with.
pub fn Contract.treatment(self, plan: Plan) -> Treatment {
  if @stage is :unsigned { plan.of(@offer.customer.cargo) } else { plan.of_contract(@offer.day) }
}

// How many loads it orders on a day, if it stays as it is until then.
pub fn Contract.loads_on(self, day: Int) -> Int {
  is_ordering = @stage is :open and @offer.day < day <= @offer.day + offers.ordering_days
  if is_ordering { @offer.customer.loads_a_day } else { 0 }
}

// There's one for each offer, in the order of their days.
pub type Contracts { pub readonly all: List<Contract> }
  claim every index, contract in @all { contract.offer.day == index + 1 }
  claim @all.count(contract => contract.stage is :open) <= 2
  // However misses are counted, nobody pays a bonus without getting the loads that it's for.
  claim every contract in @all {
    terms = contract.offer.customer
    if contract.stage is :kept {
      contract.on_time >= 3 * terms.loads_a_day - terms.misses_allowed
    }
  }
  // No offer changes, no signing is undone, and a settled contract stays just as it is.
  claim every method {
    @all.size == (old @all).size and every index, before in old @all {
      @all[index].offer == before.offer and match before.stage {
        :unsigned => true
        :open => @all[index].stage is not :unsigned
        :kept | :broken => @all[index] == before
      }
    }
  }

pub spec fn Contracts.are_all_unsigned(self) -> Bool {
  every contract in @all { contract.stage is :unsigned }
}

// All that the contracts should have paid me so far, less the bonds that I haven't got back.
pub spec fn Contracts.earnings(self) -> Int {
  @all.sum(contract => match contract.stage {
    :unsigned => 0
    :open | :broken => -contract.offer.customer.bond
    :kept => contract.offer.customer.bonus
  })
}

// Counts the contracts' loads with this key that haven't been ordered. Most never will be.
pub spec fn Contracts.holding(self, key: LoadKey) -> Int {
  day = key.contract else return 0
  contract = @all.get(day - 1) else return 0
  Int(key.number > contract.ordered)
}

pub fn Contracts.new(offered: [Offer]) -> Contracts {
  proved require every index, offer in offered { offer.day == index + 1 }
  claim result.are_all_unsigned() and result.earnings() == 0

  Contracts { all: offered.map(offer => Contract { offer }) }
}

pub fn Contracts.offered_on(self, day: Int) -> Contract? { @all.get(day - 1) }

pub fn Contracts.in_stage(self, stage: Stage) -> List<Contract> {
  @all.filter(contract => contract.stage == stage)
}

pub fn Contracts.sign(edit self, day: OfferDay) {
  proved require @all.get(day - 1)?.stage is some(:unsigned)
  proved require @all.count(contract => contract.stage is :open) < 2

  @all[day - 1].stage = :open
}

// Returns the loads that are ordered in this step, with the earlier contract's first.
pub fn Contracts.order_loads(edit self, now: Minute) -> List<Shipment> {
  claim every key: LoadKey {
    @holding(key) + copies_in(result, key) == (old self).holding(key)
  }

  claim @earnings() == (old self).earnings()

  // Only an open contract orders loads.
  claim every load in result {
    any contract in @all { contract.stage is :open and load.contract == contract.offer }
  }

  claim if (old self).are_all_unsigned() { result.is_empty() and @are_all_unsigned() }

  var loads = List<Shipment>()
  for edit contract in @all {
    if contract.stage is not :open or contract.ordered >= contract.offer.total_loads() { continue }
    next = contract.offer.load(contract.ordered + 1)
    if next.ordered <= now {
      contract.ordered += 1
      loads.push(next)
    }
  }

  loads
}

// Counts one step's losses and deliveries toward the open contracts that they belong to.
pub fn Contracts.record(edit self, lost: [Shipment], delivered: [Shipment], now: Minute) {
  claim @earnings() == (old self).earnings()
  claim every index, before in old @all {
    after = @all[index]
    after.stage == before.stage
      and after.ordered == before.ordered
      and if before.stage is :open {
        after.on_time
            == before.on_time
              + delivered.count(load => load.contract == before.offer and now <= load.deadline())
          and after.late_or_lost
            == before.late_or_lost
              + count_past_due(delivered, before.offer, now)
              + lost.count(load => load.contract == before.offer)
      }
  }

  for edit contract in @all {
    if contract.stage is not :open { continue }
    offer = contract.offer
    contract.on_time += delivered.count(load => load.contract == offer and now <= load.due())
    contract.late_or_lost += delivered.count(load => load.contract == offer and now > load.due())
      + lost.count(load => load.contract == offer)
  }
}

spec fn count_past_due(loads: [Shipment], offer: Offer, now: Minute) -> Int {
  loads.count(load => load.contract == offer and now > load.deadline())
}

// What a contract becomes at a midnight when these shipments are still on their way.
spec fn Contract.next_stage(self, outstanding: [Shipment], now: Minute) -> Stage {
  if @stage is not :open { return @stage }
  missed = @late_or_lost + count_past_due(outstanding, @offer, now)
  if missed > @offer.customer.misses_allowed { return :broken }
  if @on_time + missed == 3 * @offer.customer.loads_a_day { :kept } else { :open }
}

pub spec fn Contracts.has_judged(
  self,
  before: Contracts,
  outstanding: [Shipment],
  now: Minute,
) -> Bool {
  @all.size == before.all.size and every index, contract in before.all {
    @all[index] == Contract { ..contract, stage: contract.next_stage(outstanding, now) }
  }
}

// Judges every open contract. `outstanding` has the shipments that are still on their way.
pub fn Contracts.judge(edit self, outstanding: [Shipment], now: Minute) -> List<Verdict> {
  claim @has_judged(old self, outstanding, now)
  claim result.sum(verdict => verdict.payout()) == @earnings() - (old self).earnings()
  claim result.size == (old @all).count(contract => contract.stage is :open)

  var verdicts = List<Verdict>()
  for edit contract in @all {
    if contract.stage is not :open { continue }
    (offer, on_time, misses) = (contract.offer, contract.on_time, contract.misses(outstanding, now))
    if misses > offer.customer.misses_allowed {
      contract.stage = :broken
    } else if on_time + misses == offer.total_loads() {
      contract.stage = :kept
    }

    verdicts.push(Verdict { offer, stage: contract.stage, on_time, misses })
  }

  verdicts
}
