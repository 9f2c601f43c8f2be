// What the two countries trade, and the ways to get it across the border.
import ./offers { OfferDay, offer_days }

// `fee` is paid for a wagonload that's delivered within `hours_allowed` of its order. A crane takes
// `crane_minutes` to move a load, and spills or breaks `crane_damage` dollars' worth.
pub table Cargo | title: Str | fee: Int | hours_allowed: Int | crane_minutes: Int
    | crane_damage: Int {
  containers | "Containers" | 70  | 12 | 25  | 0
  grain      | "Grain"      | 60  | 20 | 50  | 4
  oil        | "Oil"        | 90  | 16 | 120 | 15
  machines   | "Machines"   | 120 | 12 | 60  | 50
  fruit      | "Fruit"      | 160 | 6  | 60  | 45
}

pub table Treatment | title: Str {
  move_cargo        | "move the cargo"
  swap_wheels       | "swap the wheels"
  adjustable        | "adjustable wagon"
}

// The treatment that the player has assigned to each kind of cargo, and to each contract.
pub type Plan { treatments: [Treatment; 5], contracts: [Treatment; offer_days] }

pub fn Plan.new(treatment: Treatment) -> Plan {
  Plan { treatments: [treatment; 5], contracts: [treatment; offer_days] }
}

pub fn Plan.of(self, cargo: Cargo) -> Treatment { @treatments[Int(cargo)] }

pub fn Plan.assign(edit self, cargo: Cargo, treatment: Treatment) {
  @treatments[Int(cargo)] = treatment
}

pub fn Plan.of_contract(self, day: OfferDay) -> Treatment { @contracts[day - 1] }

pub fn Plan.assign_contract(edit self, day: OfferDay, treatment: Treatment) {
  @contracts[day - 1] = treatment
}

test "a treatment is assigned to one kind of cargo" {
  (chosen, asked) = (each(Cargo.all), each(Cargo.all))
  var plan = Plan.new(:move_cargo)
  plan.assign(chosen, :adjustable)
  expect plan.of(asked) == if asked == chosen { :adjustable } else { :move_cargo }
}
