import ./cargo { Cargo, Treatment }
import ./delays
import ./fleet { Zone, add_load }

fn order(number: Int, cargo: Cargo, ordered: Minute = 0) -> Shipment {
  Shipment { number, cargo, origin: :standard, ordered }
}

test "the only wagon goes to the placed order that's due first" {
  var shippers = Shippers.new([order(1, :grain), order(2, :oil), order(3, :fruit, 10)])
  var fleet = Fleet.new()
  fleet.buy_wagon(:ordinary, :standard, 0)
  fleet.buy_wagon(:ordinary, :broad, 0)
  shippers.place_orders(5)
  shippers.load_wagons(edit fleet, Plan.new(:move_cargo), 5)
  expect fleet.wagons.map(wagon => wagon.load?.number) == [2, none]
  expect shippers.backlog.map(waiting => waiting.number) == [1]
}

test "cargo that's assigned to adjustable wagons waits for one" {
  var shippers = Shippers.new([order(1, :fruit)]), fleet = Fleet.new(), yard = Yard.new()
  yard.plan.assign(:fruit, :adjustable)
  fleet.buy_wagon(:ordinary, :standard, 0)
  shippers.place_orders(0)
  shippers.load_wagons(edit fleet, yard.plan, 0)
  expect delays.blame(edit shippers, edit fleet, yard, 0).map(wait => wait.title())
    == ["west adjustable wagon"]

  fleet.buy_wagon(:adjustable, :standard, 5)
  shippers.load_wagons(edit fleet, yard.plan, 5)
  expect fleet.wagons[1].load?.number == 1
}

test "a shipment isn't lost to the road until the machine that's working on it has finished" {
  var shippers = Shippers.new([]), fleet = Fleet.new(), yard = Yard.new()
  (treatment, minutes) = each((Treatment.move_cargo, 60), (Treatment.swap_wheels, 90))
  yard.plan.assign(:fruit, treatment)
  _ = add_load(edit fleet, :fruit, :sidings)
  fleet.buy_wheel_set(:broad)
  fleet.buy_wagon(:ordinary, :broad, 0)
  fleet.shunt(1, :sidings, 0)
  started = 30 * 60 - 5
  expect yard.start_jobs(edit fleet, started).size == 1
  for now in started..=started + minutes by clock.step {
    yard.finish_jobs(now)
    expect shippers.give_up(edit fleet, yard, now).size
      == if now < started + minutes { 0 } else { 1 }
  }
}

test "a shipment goes by road a day after it was due, unless it's on its last train" {
  var shippers = Shippers.new([order(9, :fruit)]), fleet = Fleet.new()
  shippers.place_orders(0)
  for zone in [Zone.loading, :sidings, :outbound] { _ = add_load(edit fleet, :fruit, zone) }
  expect shippers.give_up(edit fleet, Yard.new(), 30 * 60 - 5).is_empty()
  expect shippers.give_up(edit fleet, Yard.new(), 30 * 60).map(lost => lost.number) == [9, 0, 1]
  expect shippers.outstanding(fleet).map(shipment => shipment.number) == [2]
  expect fleet.wagons.map(wagon => wagon.track.zone) == [:depot, :sidings, :outbound]
}
