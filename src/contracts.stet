// The season's contracts, from the offer to the settlement.
import ./clock { Minute }
import ./offers { Offer, OfferDay }
import ./shipment { Shipment }

pub const max_open = 2

pub type Stage = unsigned | open

pub data Contract {
  offer: Offer,
  stage: Stage = :unsigned,
  ordered: Size = 0,  // How many of its loads it has ordered so far.
}

// How many loads it orders on a day, if it stays as it is until then.
pub fn Contract.loads_on(self, day: Int) -> Int {
  is_ordering = @stage is :open and @offer.day < day <= @offer.day + offers.ordering_days
  if is_ordering { @offer.customer.loads_a_day } else { 0 }
}

// There's one for each offer, in the order of their days.
pub type Contracts { pub readonly all: List<Contract> }

pub fn Contracts.new(season: [Offer]) -> Contracts {
  Contracts { all: season.map(offer => Contract { offer }) }
}

pub fn Contracts.offered_on(self, day: Int) -> Contract? { @all.get(day - 1) }

pub fn Contracts.open(self) -> List<Contract> { @all.filter(contract => contract.stage is :open) }

pub fn Contracts.sign(edit self, day: OfferDay) { @all[day - 1].stage = :open }

// Returns the loads that are ordered in this step, with the earlier contract's first.
pub fn Contracts.order_loads(edit self, now: Minute) -> List<Shipment> {
  var loads = List<Shipment>()
  for edit contract in @all {
    if contract.stage is not :open or contract.ordered >= contract.offer.total_loads() { continue }
    next = contract.offer.load(contract.ordered + 1)
    if next.ordered <= now {
      contract.ordered += 1
      loads.push(next)
    }
  }

  loads
}
