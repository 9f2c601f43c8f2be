// The season's contracts, from the offer to the settlement.
import ./offers { Offer }

pub data Contract { offer: Offer }

// There's one for each offer, in the order of their days.
pub type Contracts { pub readonly all: List<Contract> }

pub fn Contracts.new(season: [Offer]) -> Contracts {
  Contracts { all: season.map(offer => Contract { offer }) }
}

pub fn Contracts.offered_on(self, day: Int) -> Contract? { @all.get(day - 1) }
