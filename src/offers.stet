// The contracts that are offered over a season, and their terms.
import random
import ./cargo { Cargo, Treatment }
import ./clock
import ./gauge { Gauge }
import ./shipment { Shipment }

// Each of a season's first ten days has one offer, so a day also names its offer and its contract.
pub const offer_days = 10
pub type OfferDay = Int where 1 <= it <= offer_days

// A contract orders loads on this many days, beginning with the one after it's signed.
pub const ordering_days = 3

pub table Customer | title: Str | cargo: Cargo | loads_a_day: Int | hours_allowed: Int
    | misses_allowed: Int | bond: Int | bonus: Int {
  grocer    | "Grocer"    | :fruit      | 4  | 4  | 1 | 1000 | 3000
  car_plant | "Car plant" | :machines   | 8  | 4  | 2 | 3000 | 6000
  port      | "Port"      | :containers | 24 | 5  | 6 | 2000 | 4000
  refinery  | "Refinery"  | :oil        | 12 | 7  | 2 | 2000 | 3000
  mill      | "Mill"      | :grain      | 36 | 10 | 4 | 2000 | 4000
}

// The treatment to use, if the timetable alone makes this one too slow for the customer.
pub table Customer.instead_of(self, treatment: Treatment) -> Treatment? {
  :grocer or :car_plant | :move_cargo or :swap_wheels => :adjustable
  :port                 | :swap_wheels                => :move_cargo
  _                     | _                           => none
}

pub data Offer { day: OfferDay, customer: Customer, origin: Gauge }

pub fn Offer.title(self) -> Text { "{@origin.other().side}bound {@customer.title}" }

pub fn Offer.total_loads(self) -> Int { ordering_days * @customer.loads_a_day }

// The loads are numbered from 1, and are evenly spaced from the midnight after the signing.
pub fn Offer.load(self, number: Int) -> Shipment {
  Shipment {
    number,
    cargo: @customer.cargo,
    origin: @origin,
    ordered: @day * clock.day + (number - 1) * clock.day / @customer.loads_a_day,
    contract: self,
  }
}

// Returns the season's offers by day. Each customer comes once each way, and the first is always
// the eastbound Grocer.
pub fn draw(seed: Int) -> List<Offer> {
  claim every index, offer in result { offer.day == index + 1 }

  var comers = Customer.all.flat_map(customer => Gauge.all.map(origin => (customer, origin)))

  // The usual trade is drawn from a generator of its own.
  var rng = random.stream(seed, 1)
  rng.shuffle(edit comers[1..])
  List.filled_by(offer_days, index => Offer {
    day: index + 1,
    customer: comers[index].0,
    origin: comers[index].1,
  })
}

test "days 1 to 10 offer each customer once each way, beginning with the Grocer" (seed: Int) {
  offered = draw(seed)
  expect offered.map(offer => Int(offer.day)) == [1, 2, 3, 4, 5, 6, 7, 8, 9, 10]
  expect Set.of(offered.map(offer => (offer.customer, offer.origin))).size == 10
  expect offered[0] == Offer { day: 1, customer: :grocer, origin: :standard }
  expect offered[0].title() == "eastbound Grocer"
}

test "a seed always gives the same order, and seeds 1 to 10 don't all share one" {
  expect draw(1) == draw(1)
  expect any seed in 2..=10 { draw(seed) != draw(1) }
}
