// The season's contracts, from the offer to the settlement.
import ./offers { Offer, OfferDay }

pub const max_open = 2

pub type Stage = unsigned | open

pub data Contract { offer: Offer, stage: Stage = :unsigned }

// There's one for each offer, in the order of their days.
pub type Contracts { pub readonly all: List<Contract> }

pub fn Contracts.new(season: [Offer]) -> Contracts {
  Contracts { all: season.map(offer => Contract { offer }) }
}

pub fn Contracts.offered_on(self, day: Int) -> Contract? { @all.get(day - 1) }

pub fn Contracts.open(self) -> List<Contract> { @all.filter(contract => contract.stage is :open) }

pub fn Contracts.sign(edit self, day: OfferDay) { @all[day - 1].stage = :open }
