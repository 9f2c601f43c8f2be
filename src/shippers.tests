import ./cargo { Cargo }
import ./fleet { Zone }

fn order(number: Int, cargo: Cargo, ordered: Minute = 0) -> Shipment {
  Shipment { number, cargo, origin: :standard, ordered }
}

fn add_load(edit fleet: Fleet, zone: Zone) {
  id = fleet.wagons.size
  fleet.buy_wagon(:ordinary, :standard, 0)
  fleet.shunt(id, zone, 0)
  fleet.load(id, order(id, :fruit))
}

test "the only wagon goes to the placed order that's due first" {
  var shippers = Shippers.new([order(1, :grain), order(2, :oil), order(3, :fruit, 10)])
  var fleet = Fleet.new()
  fleet.buy_wagon(:ordinary, :standard, 0)
  fleet.buy_wagon(:ordinary, :broad, 0)
  shippers.place_orders(5)
  shippers.load_wagons(edit fleet, Plan.new(:move_cargo), 5)
  expect fleet.wagons.map(wagon => wagon.load?.number) == [2, none]
  expect shippers.backlog.map(waiting => waiting.number) == [1]
}

test "cargo that's assigned to adjustable wagons waits for one" {
  var shippers = Shippers.new([order(1, :fruit)]), fleet = Fleet.new(), yard = Yard.new()
  yard.plan.assign(:fruit, :adjustable)
  fleet.buy_wagon(:ordinary, :standard, 0)
  shippers.place_orders(0)
  shippers.load_wagons(edit fleet, yard.plan, 0)
  expect shippers.record_waits(edit fleet, yard, 0).map(wait => wait.title())
    == ["west adjustable wagon"]

  fleet.buy_wagon(:adjustable, :standard, 5)
  shippers.load_wagons(edit fleet, yard.plan, 5)
  expect fleet.wagons[1].load?.number == 1
}

test "a held train blames the arrival track, and so do the loads behind it" {
  var shippers = Shippers.new([]), fleet = Fleet.new()
  add_load(edit fleet, :inbound)
  add_load(edit fleet, :loading)
  expect shippers.record_waits(edit fleet, Yard.new(), 55).map(wait => wait.need) == [:train]
  expect shippers.record_waits(edit fleet, Yard.new(), 60).map(wait => wait.need)
    == [:arrival_track, :arrival_track]
}

test "a shipment goes by road a day after it was due, unless it's on its last train" {
  var shippers = Shippers.new([order(9, :fruit)]), fleet = Fleet.new()
  shippers.place_orders(0)
  for zone in [Zone.loading, :sidings, :outbound] { add_load(edit fleet, zone) }
  expect shippers.give_up(edit fleet, Yard.new(), 30 * 60 - 5).is_empty()
  expect shippers.give_up(edit fleet, Yard.new(), 30 * 60).map(lost => lost.number) == [9, 0, 1]
  expect shippers.open_shipments(fleet).map(open => open.number) == [2]
  expect fleet.wagons.map(wagon => wagon.track.zone) == [:depot, :sidings, :outbound]
}
