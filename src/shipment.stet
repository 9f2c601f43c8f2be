// One wagonload on its way from one country to the other, and the record of what held it up.
import ./cargo { Cargo, Plan, Treatment }
import ./clock { Minute }
import ./gauge { Gauge }
import ./offers { Offer, OfferDay }

// What a shipment can be waiting for.
pub table Need     | title: Str {
  home_wagon       | "wagon to load"
  adjustable_wagon | "adjustable wagon"
  train            | "next train"
  arrival_track    | "arrival track"
  engine           | "engine"
  siding_space     | "siding space"
  crane            | "crane"
  empty_wagon      | "empty wagon"
  jacks            | "jacks"
  spare_wheels     | "spare wheels"
  changer          | "gauge changer"
  departure_track  | "departure track"
}

// A need, and the side on which it isn't met. Cranes, jacks and the changer serve both sides.
pub data Shortage { need: Need, side: Gauge? = none }

pub fn Shortage.title(self) -> Text {
  if @side is some(gauge) { "{gauge.side} {@need.title}" } else { @need.title }
}

pub data Wait { shortage: Shortage, minutes: Int }

// The time spent waiting, by cause.
pub type Waits { causes: List<Wait> = [] }

pub fn Waits.new() -> Waits { Waits {} }

pub fn Waits.add(edit self, shortage: Shortage, minutes: Int) {
  if edit @causes.first_where(wait => wait.shortage == shortage) is some(wait) {
    wait.minutes += minutes
  } else {
    @causes.push(Wait { shortage, minutes })
  }
}

pub fn Waits.longest_first(self) -> List<Wait> { @causes.sorted_by(wait => -wait.minutes) }

pub data Shipment {
  number: Int,  // The usual trade is numbered from 1, and so are each contract's loads.
  cargo: Cargo,
  origin: Gauge,
  ordered: Minute,
  contract: Offer? = none,
  waits: Waits = Waits.new(),
}

// What tells a shipment from every other in the season.
pub data LoadKey { contract: OfferDay?, number: Int }

pub spec fn Shipment.key(self) -> LoadKey { LoadKey { contract: @contract?.day, number: @number } }

pub fn Shipment.label(self) -> Text {
  if @contract is some(offer) { "#{offer.day}/{@number}" } else { "#{@number}" }
}

pub fn Shipment.treatment(self, plan: Plan) -> Treatment {
  if @contract is some(offer) { plan.of_contract(offer.day) } else { plan.of(@cargo) }
}

pub fn Shipment.hours_allowed(self) -> Int {
  @contract?.customer.hours_allowed else @cargo.hours_allowed
}

pub fn Shipment.due(self) -> Minute {
  claim result == @deadline()

  @ordered + @hours_allowed() * clock.hour
}

// The time due, as claims say it. Unlike `due`, it can't overflow.
pub spec fn Shipment.deadline(self) -> Int { @ordered + @hours_allowed() * 60 }

pub spec fn copies_in(shipments: [Shipment], key: LoadKey) -> Int {
  shipments.count(shipment => shipment.key() == key)
}

test "waits add up by cause and side, and the longest comes first" {
  west = Shortage { need: :engine, side: :standard }
  east = Shortage { need: :engine, side: :broad }
  var waits = Waits.new()
  waits.add(west, 15)
  waits.add(east, 10)
  waits.add(east, 10)
  expect waits.longest_first().map(wait => "{wait.shortage.title()} {wait.minutes}")
    == ["east engine 20", "west engine 15"]
}

test "each cause is shown under its own name" {
  need = each(Need.all)
  expect need.title == match need {
    :home_wagon => "wagon to load"
    :train => "next train"
    :changer => "gauge changer"
    else => need.name.replace("_", " ")
  }
}

expect Shipment { number: 1, cargo: :fruit, origin: :broad, ordered: 30 }.due() == 390

test "a contract's load has its contract's hours, number and treatment" {
  usual = Shipment { number: 7, cargo: :fruit, origin: :standard, ordered: 30 }
  load = Shipment { ..usual, contract: Offer { day: 3, customer: :grocer, origin: :standard } }
  expect (load.due(), load.label(), usual.label()) == (270, "#3/7", "#7")

  var plan = Plan.new(:move_cargo)
  plan.assign_contract(3, :adjustable)
  plan.assign_contract(2, :swap_wheels)
  expect load.treatment(plan) == :adjustable and usual.treatment(plan) == :move_cargo
  plan.assign(:fruit, :swap_wheels)
  expect load.treatment(plan) == :adjustable and usual.treatment(plan) == :swap_wheels
}
