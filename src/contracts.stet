// The season's contracts, from the offer to the settlement.
import ./clock { Minute }
import ./offers { Offer, OfferDay }
import ./shipment { LoadKey, Shipment, copies_in }

pub const max_open = 2

pub type Stage = unsigned | open | kept | broken

pub data Contract {
  offer: Offer,
  stage: Stage = :unsigned,
  // These count its loads, and stop once it's settled.
  ordered: Size = 0,
  on_time: Size = 0,
  late_or_lost: Size = 0,
}

// How a contract stood after it was judged at one midnight.
pub data Verdict { offer: Offer, stage: Stage, on_time: Size, misses: Size }

pub fn Verdict.payout(self) -> Int {
  if @stage is :kept { @offer.customer.bond + @offer.customer.bonus } else { 0 }
}

// `open` has the shipments that are still on their way. An overdue one is counted from there until
// it arrives or is lost, so each load counts once.
pub fn Contract.misses(self, open: [Shipment], now: Minute) -> Size {
  @late_or_lost + open.count(load => load.contract == @offer and now > load.due())
}

// How many loads it orders on a day, if it stays as it is until then.
pub fn Contract.loads_on(self, day: Int) -> Int {
  is_ordering = @stage is :open and @offer.day < day <= @offer.day + offers.ordering_days
  if is_ordering { @offer.customer.loads_a_day } else { 0 }
}

// There's one for each offer, in the order of their days.
pub type Contracts { pub readonly all: List<Contract> }
  claim every index, contract in @all { contract.offer.day == index + 1 }

// Counts the contracts' loads with this key that haven't been ordered. Most never will be.
pub spec fn Contracts.holding(self, key: LoadKey) -> Int {
  day = key.contract else return 0
  contract = @all.get(day - 1) else return 0
  Int(key.number > contract.ordered)
}

pub fn Contracts.new(season: [Offer]) -> Contracts {
  proved require every index, offer in season { offer.day == index + 1 }

  Contracts { all: season.map(offer => Contract { offer }) }
}

pub fn Contracts.offered_on(self, day: Int) -> Contract? { @all.get(day - 1) }

pub fn Contracts.open(self) -> List<Contract> { @all.filter(contract => contract.stage is :open) }

pub fn Contracts.sign(edit self, day: OfferDay) { @all[day - 1].stage = :open }

// Returns the loads that are ordered in this step, with the earlier contract's first.
pub fn Contracts.order_loads(edit self, now: Minute) -> List<Shipment> {
  claim every key: LoadKey {
    @holding(key) + copies_in(result, key) == (old self).holding(key)
  }

  var loads = List<Shipment>()
  for edit contract in @all {
    if contract.stage is not :open or contract.ordered >= contract.offer.total_loads() { continue }
    next = contract.offer.load(contract.ordered + 1)
    if next.ordered <= now {
      contract.ordered += 1
      loads.push(next)
    }
  }

  loads
}

// Counts one step's losses and deliveries toward the open contracts that they belong to.
pub fn Contracts.record(edit self, lost: [Shipment], delivered: [Shipment], now: Minute) {
  for edit contract in @all {
    if contract.stage is not :open { continue }
    offer = contract.offer
    contract.on_time += delivered.count(load => load.contract == offer and now <= load.due())
    contract.late_or_lost += delivered.count(load => load.contract == offer and now > load.due())
      + lost.count(load => load.contract == offer)
  }
}

// Judges every open contract. `open` has the shipments that are still on their way.
pub fn Contracts.judge(edit self, open: [Shipment], now: Minute) -> List<Verdict> {
  var verdicts = List<Verdict>()
  for edit contract in @all {
    if contract.stage is not :open { continue }
    (offer, on_time, misses) = (contract.offer, contract.on_time, contract.misses(open, now))
    if misses > offer.customer.misses_allowed {
      contract.stage = :broken
    } else if on_time + misses == offer.total_loads() {
      contract.stage = :kept
    }

    verdicts.push(Verdict { offer, stage: contract.stage, on_time, misses })
  }

  verdicts
}
