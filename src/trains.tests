import ./cargo { Cargo, Treatment }
import ./empties { Empties }
import ./fleet { Kind, add_load }
import ./gauge { Sides }

fn run(edit fleet: Fleet, yard: Yard, now: Minute) -> List<Shipment> {
  delivered = arrive(edit fleet, now)
  depart(edit fleet, yard, now)
  delivered
}

// Returns when the first wagon entered each zone, in the ten hours after 00:05.
fn journey(edit fleet: Fleet) -> List<(Minute, Zone)> {
  var stops = List<(Minute, Zone)>()
  for now in 5..600 by clock.step {
    _ = run(edit fleet, Yard.new(), now)
    if fleet.wagons[0].since == now { stops.push((now, fleet.wagons[0].track.zone)) }
  }

  stops
}

test "a short train waits for the even hour, and takes an hour to arrive" {
  var fleet = Fleet.new()
  _ = add_load(edit fleet, :grain, :loading)
  expect journey(edit fleet) == [(120, :inbound), (180, :arrival)]
}

test "a full train leaves at once, with the most urgent loads" {
  var fleet = Fleet.new()
  for _ in 0..8 { _ = add_load(edit fleet, :grain, :loading) }
  _ = add_load(edit fleet, :fruit, :loading)
  _ = run(edit fleet, Yard.new(), 5)
  expect fleet.ids_on(:standard, :loading) == [7]
}

test "a train is held at the signal until the arrival track is clear" {
  var fleet = Fleet.new()
  _ = add_load(edit fleet, :grain, :loading)
  _ = add_load(edit fleet, :grain, :arrival)
  expect journey(edit fleet) == [(120, :inbound)] and is_held(fleet, :standard, 600)
  fleet.shunt(1, :sidings, 600)
  _ = run(edit fleet, Yard.new(), 605)
  expect fleet.wagons[0].track.zone == :arrival
}

test "a departure delivers its load, and the wagon is free two hours later" {
  var fleet = Fleet.new()
  _ = add_load(edit fleet, :grain, :departure)
  var same = copy fleet
  expect journey(edit fleet) == [(120, :outbound), (180, :unloading), (300, :depot)]
  expect run(edit same, Yard.new(), 120).is_empty()
  expect run(edit same, Yard.new(), 180).map(delivered => delivered.number) == [0]
}

test "a train doesn't leave with a wagon that an engine is still bringing" {
  var fleet = Fleet.new(), yard = Yard.new()
  fleet.buy_wagon(:adjustable, :standard, 0)
  fleet.shunt(0, :sidings, 0)
  _ = yard.start_jobs(edit fleet, 115)
  _ = run(edit fleet, yard, 120)
  expect fleet.wagons[0].track.zone == :departure
}

type Keep = Int where 1 <= it <= 9
type PerDay = Int where -12 <= it <= 12
type Quota = Int where 8 <= it <= 24
type Hour = Int where 0 <= it <= 24

// The trains and the yard alone. Nothing is lost to the road, so a lock-up would last for good.
data Railway { fleet: Fleet = Fleet.new(), yard: Yard = Yard.new() }

// Every load is ready to leave its country.
fn Railway.new(loads: [(Cargo, Kind, Gauge)], treatments: [Treatment; 5]) -> Railway {
  var railway = Railway {}
  for cargo in Cargo.all { railway.yard.plan.assign(cargo, treatments[Int(cargo)]) }
  for (cargo, kind, origin) in loads {
    _ = add_load(edit railway.fleet, cargo, :loading, kind, origin)
  }

  railway
}

// Checks that every load is delivered within these days. `give_orders` runs before each step.
fn Railway.check_delivers(edit self, days: Int, give_orders: fn(edit Empties, Minute)) {
  var undelivered = @fleet.wagons.count(wagon => wagon.load is not none)
  for now in 0..days * clock.day by clock.step {
    give_orders(edit @yard.empties, now)
    @yard.finish_jobs(now)
    undelivered -= run(edit @fleet, @yard, now).size
    if undelivered == 0 { break }
    _ = @yard.start_jobs(edit @fleet, now)
  }

  expect undelivered == 0
}

test "with parts to spare, two full yards never lock each other up" (
  loads: [(Cargo, Kind); 32],
  treatments: [Treatment; 5],
  keep: Sides<Keep>,
  transfers: [PerDay; 2],
) {
  both_ways = List.filled_by(loads.size, at => (loads[at].0, loads[at].1, Gauge.all[at % 2]))
  var railway = Railway.new(both_ways, treatments)

  // Enough for every load, and for four days of the largest order to send empties across.
  for side in Gauge.all {
    for _ in 0..16 + 4 * 12 {
      for kind in Kind.all { railway.fleet.buy_wagon(kind, side, 0) }
      railway.fleet.buy_wheel_set(side)
    }
  }

  railway.check_delivers(4, (edit orders, now) => if now == 0 {
    for side in Gauge.all { orders.keep.on(side) = keep.on(side) }
    for kind in Kind.all { orders.change_transfer(kind, transfers[Int(kind)]) }
  })
}

// The side that's `short` starts with no spare wheels, and gets them from the empties that it sends
// across. The player's orders for empties come late, when the sidings may already be crowded.
test "sending empties across frees the loads that wait for their wheels, however full the yard" (
  loads: [(Cargo, Kind, Gauge); 32],
  treatments: [Treatment; 5],
  short: Gauge,
  keep: [Sides<Keep>; 2],
  per_day: Quota,
  adjustables_per_day: PerDay,
  hour: Hour,
) {
  var railway = Railway.new(loads, treatments)

  // Enough for every load, and for six days of the largest order to send empties across.
  for _ in 0..32 + 6 * 24 { railway.fleet.buy_wheel_set(short.other()) }
  for side in Gauge.all {
    railway.yard.empties.keep.on(side) = keep[0].on(side)
    for _ in 0..32 + 6 * 24 { railway.fleet.buy_wagon(:ordinary, side, 0) }
    for _ in 0..12 { railway.fleet.buy_wagon(:adjustable, side, 0) }
  }

  railway.check_delivers(6, (edit orders, now) => {
    if now % clock.day == 0 { orders.start_day() }
    if now == hour * clock.hour {
      for side in Gauge.all { orders.keep.on(side) = keep[1].on(side) }
      orders.change_transfer(:ordinary, if short is :standard { per_day } else { -per_day })
      orders.change_transfer(:adjustable, adjustables_per_day)
    }
  })
}
