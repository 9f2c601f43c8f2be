import ./cargo { Cargo, Treatment }
import ./fleet { Kind }
import ./gauge { Sides }

fn add_load(edit fleet: Fleet, zone: Zone, cargo: Cargo = :grain) {
  id = fleet.wagons.size
  fleet.buy_wagon(:ordinary, :standard, 0)
  fleet.shunt(id, zone, 0)
  fleet.load(id, Shipment { number: id, cargo, origin: :standard, ordered: 0 })
}

fn run(edit fleet: Fleet, yard: Yard, now: Minute) -> List<Shipment> {
  delivered = arrive(edit fleet, now)
  depart(edit fleet, yard, now)
  delivered
}

// Returns when the first wagon entered each zone, in the ten hours after 00:05.
fn journey(edit fleet: Fleet) -> List<(Minute, Zone)> {
  var stops = List<(Minute, Zone)>()
  for now in 5..600 by clock.step {
    _ = run(edit fleet, Yard.new(), now)
    if fleet.wagons[0].since == now { stops.push((now, fleet.wagons[0].track.zone)) }
  }

  stops
}

test "a short train waits for the even hour, and takes an hour to arrive" {
  var fleet = Fleet.new()
  add_load(edit fleet, :loading)
  expect journey(edit fleet) == [(120, :inbound), (180, :arrival)]
}

test "a full train leaves at once, with the most urgent loads" {
  var fleet = Fleet.new()
  for _ in 0..8 { add_load(edit fleet, :loading) }
  add_load(edit fleet, :loading, :fruit)
  _ = run(edit fleet, Yard.new(), 5)
  expect fleet.ids_on(:standard, :loading) == [7]
}

test "a train is held at the signal until the arrival track is clear" {
  var fleet = Fleet.new()
  add_load(edit fleet, :loading)
  add_load(edit fleet, :arrival)
  expect journey(edit fleet) == [(120, :inbound)] and is_held(fleet, :standard, 600)
  fleet.shunt(1, :sidings, 600)
  _ = run(edit fleet, Yard.new(), 605)
  expect fleet.wagons[0].track.zone == :arrival
}

test "a departure delivers its load, and the wagon is free two hours later" {
  var fleet = Fleet.new()
  add_load(edit fleet, :departure)
  var same = copy fleet
  expect journey(edit fleet) == [(120, :outbound), (180, :unloading), (300, :depot)]
  expect run(edit same, Yard.new(), 120).is_empty()
  expect run(edit same, Yard.new(), 180).map(delivered => delivered.number) == [0]
}

test "a train doesn't leave with a wagon that an engine is still bringing" {
  var fleet = Fleet.new(), yard = Yard.new()
  fleet.buy_wagon(:adjustable, :standard, 0)
  fleet.shunt(0, :sidings, 0)
  _ = yard.start_jobs(edit fleet, 115)
  _ = run(edit fleet, yard, 120)
  expect fleet.wagons[0].track.zone == :departure
}

type Keep = Int where 1 <= it <= 9
type PerDay = Int where -12 <= it <= 12

// Nothing is lost to the road here, so a deadlock would last for good.
test "with parts to spare, two full yards never lock each other up" (
  loads: [(Cargo, Kind); 32],
  treatments: [Treatment; 5],
  keep: Sides<Keep>,
  transfers: [PerDay; 2],
) {
  var fleet = Fleet.new(), yard = Yard.new(), delivered = 0
  for cargo in Cargo.all { yard.plan.assign(cargo, treatments[Int(cargo)]) }
  for kind in Kind.all { yard.empties.change_transfer(kind, transfers[Int(kind)]) }
  for number, (cargo, kind) in loads {
    origin = Gauge.all[number % 2]
    fleet.buy_wagon(kind, origin, 0)
    fleet.shunt(number, :loading, 0)
    fleet.load(number, Shipment { number, cargo, origin, ordered: 0 })
  }

  for side in Gauge.all {
    yard.empties.keep.on(side) = keep.on(side)

    // Enough for every load, and for four days of the largest order to send empties across.
    for _ in 0..16 + 4 * 12 {
      for kind in Kind.all { fleet.buy_wagon(kind, side, 0) }
      fleet.buy_wheel_set(side)
    }
  }

  for now in 0..4 * clock.day by clock.step {
    yard.finish_jobs(now)
    delivered += run(edit fleet, yard, now).size
    if delivered == loads.size { break }
    _ = yard.start_jobs(edit fleet, now)
  }

  expect delivered == loads.size
}

type Quota = Int where 8 <= it <= 24
type Hour = Int where 0 <= it <= 24

// The side that's `short` starts with no spare wheels, and gets them from the empties that it sends
// across. The player's orders for empties come late, when the sidings may already be crowded.
test "sending empties across frees the loads that wait for their wheels, however full the yard" (
  loads: [(Cargo, Kind, Gauge); 32],
  treatments: [Treatment; 5],
  short: Gauge,
  keep: [Sides<Keep>; 2],
  per_day: Quota,
  adjustables_per_day: PerDay,
  hour: Hour,
) {
  var fleet = Fleet.new(), yard = Yard.new(), delivered = 0
  for cargo in Cargo.all { yard.plan.assign(cargo, treatments[Int(cargo)]) }
  for number, (cargo, kind, origin) in loads {
    fleet.buy_wagon(kind, origin, 0)
    fleet.shunt(number, :loading, 0)
    fleet.load(number, Shipment { number, cargo, origin, ordered: 0 })
  }

  // Enough for every load, and for six days of the largest order to send empties across.
  for _ in 0..32 + 6 * 24 { fleet.buy_wheel_set(short.other()) }
  for side in Gauge.all {
    yard.empties.keep.on(side) = keep[0].on(side)
    for _ in 0..32 + 6 * 24 { fleet.buy_wagon(:ordinary, side, 0) }
    for _ in 0..12 { fleet.buy_wagon(:adjustable, side, 0) }
  }

  for now in 0..6 * clock.day by clock.step {
    if now % clock.day == 0 { yard.empties.start_day() }
    if now == hour * clock.hour {
      for side in Gauge.all { yard.empties.keep.on(side) = keep[1].on(side) }
      yard.empties.change_transfer(:ordinary, if short is :standard { per_day } else { -per_day })
      yard.empties.change_transfer(:adjustable, adjustables_per_day)
    }

    yard.finish_jobs(now)
    delivered += run(edit fleet, yard, now).size
    if delivered == loads.size { break }
    _ = yard.start_jobs(edit fleet, now)
  }

  expect delivered == loads.size
}
