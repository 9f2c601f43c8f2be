import ./fleet { Kind, Zone, add_empty, add_load }
import ./gauge { Sides }
import ./offers { Offer }

data Scene { yard: Yard = Yard.new(), fleet: Fleet = Fleet.new(), now: Minute = 0 }

fn Scene.add_empty(edit self, side: Gauge, zone: Zone, kind: Kind = :ordinary) -> WagonId {
  add_empty(edit @fleet, side, zone, kind, @now)
}

fn Scene.add_eastbound(edit self, cargo: Cargo, zone: Zone, kind: Kind = :ordinary) -> WagonId {
  add_load(edit @fleet, cargo, zone, kind, now: @now)
}

// Returns when each job started, and what it was.
fn Scene.run(edit self, minutes: Int) -> List<(Minute, Task, WagonId)> {
  var log = List<(Minute, Task, WagonId)>()
  for _ in 0..minutes by clock.step {
    @yard.finish_jobs(@now)
    for work in @yard.start_jobs(edit @fleet, @now) {
      log.push((@now, work.job.task, work.job.wagon))
    }

    @now += clock.step
  }

  log
}

// Each load has a crane of its own, and they all start at once.
fn craning(loads: [Cargo]) -> Scene {
  var scene = Scene {}
  for _ in 1..loads.size { scene.yard.add_machine(:crane) }
  for cargo in loads {
    _ = scene.add_eastbound(cargo, :sidings)
    _ = scene.add_empty(:broad, :sidings)
    expect scene.yard.start_jobs(edit scene.fleet, 0).size == 1
  }

  scene
}

test "a crane moves the load into a wagon of the other width, and leaves an empty behind" {
  var scene = Scene {}
  loaded = scene.add_eastbound(:containers, :arrival)
  empty = scene.add_empty(:broad, :sidings)
  expect scene.run(120)
    == [(0, :break_up, loaded), (10, :transship, loaded), (35, :assemble, empty)]
  expect scene.fleet.wagons[loaded].is_on(:standard, :sidings)
  expect scene.fleet.wagons[loaded].load is none
  expect scene.fleet.wagons[empty].is_on(:broad, :departure)
  expect scene.fleet.wagons[empty].load?.cargo == :containers
}

test "the jacks wait for a spare set of the other width" {
  var scene = Scene {}
  scene.yard.plan.assign(:oil, each(:swap_wheels, :adjustable))
  scene.fleet.buy_wheel_set(:standard)
  id = scene.add_eastbound(:oil, :sidings)
  expect scene.run(60).is_empty()
  scene.fleet.buy_wheel_set(:broad)
  expect scene.run(120) == [(60, :swap_wheels, id), (150, :assemble, id)]
  expect scene.fleet.spare_wheels == Sides { standard: 2, broad: 0 }
}

test "an adjustable wagon uses the changer, whatever its cargo is assigned to now" {
  var scene = Scene {}
  id = scene.add_eastbound(:fruit, :sidings, :adjustable)
  expect scene.run(60) == [(0, :adjust, id), (10, :assemble, id)]
}

test "two cranes don't share one empty wagon, and the urgent load gets it" {
  var scene = Scene {}
  scene.yard.add_machine(:crane)
  _ = scene.add_eastbound(:grain, :sidings)
  fruit = scene.add_eastbound(:fruit, :sidings)
  _ = scene.add_empty(:broad, :sidings)
  expect scene.run(30) == [(0, :transship, fruit)]
}

test "two jacks don't share one spare set" {
  var scene = Scene { yard: Yard { plan: Plan.new(:swap_wheels) } }
  scene.yard.add_machine(:jacks)
  scene.fleet.buy_wheel_set(:broad)
  _ = scene.add_eastbound(:grain, :sidings)
  oil = scene.add_eastbound(:oil, :sidings)
  expect scene.run(60) == [(0, :swap_wheels, oil)]
}

test "a swap's old wheel set can go to other jacks in the minute that it starts" {
  var scene = Scene { yard: Yard { plan: Plan.new(:swap_wheels) } }
  scene.yard.add_machine(:jacks)
  scene.fleet.buy_wheel_set(:broad)
  westbound = scene.add_empty(:broad, :sidings)
  scene.fleet.load(westbound, Shipment { number: 9, cargo: :fruit, origin: :broad, ordered: 0 })
  eastbound = scene.add_eastbound(:grain, :sidings)

  // The fruit is more urgent, but there's no standard set until the grain's comes off.
  expect scene.run(5) == [(0, :swap_wheels, eastbound), (0, :swap_wheels, westbound)]
  expect scene.fleet.spare_wheels == Sides { standard: 0, broad: 1 }
}

test "a train is broken up by when its loads are due, and a tie goes to the older wagon" {
  var scene = Scene {}
  empty = scene.add_empty(:standard, :arrival)
  grain = scene.add_eastbound(:grain, :arrival)
  scene.now = 60
  older = scene.add_eastbound(:fruit, :arrival)
  newer = scene.add_eastbound(:fruit, :arrival)
  expect scene.run(60).map(entry => entry.2) == [older, newer, grain, empty]
}

test "empties leave a train first, and then an ordinary one is fetched before an older adjustable" {
  var scene = Scene {}
  scene.yard.empties.change_transfer(:adjustable, 1)
  adjustable = scene.add_empty(:standard, :depot, :adjustable)
  ordinary = scene.add_empty(:standard, :depot)
  arrived = scene.add_empty(:standard, :arrival)
  expect scene.run(30)
    == [(0, :break_up, arrived), (10, :fetch, ordinary), (25, :fetch, adjustable)]
}

test "the west's jobs for empties go before the east's, and crossing before fetching" {
  var scene = Scene {}
  scene.yard.empties.change_transfer(:ordinary, 1)
  scene.fleet.buy_wheel_set(:broad)
  east = scene.add_empty(:broad, :depot)
  west = scene.add_empty(:standard, :depot)
  crossing = scene.add_empty(:standard, :sidings)
  expect scene.run(5) == [(0, :swap_wheels, crossing), (0, :fetch, west), (0, :fetch, east)]
}

test "a train that doesn't fit in the sidings waits for another to be built" {
  var scene = Scene {}
  for _ in 0..8 { _ = scene.add_eastbound(:grain, :arrival) }
  expect scene.run(240).size == 6
  scene.yard.add_siding(:standard)
  expect scene.run(240).size == 2
}

test "a siding can be spared just when its side's wagons fit in the others" {
  var scene = Scene {}
  (side, wagons) = (each(Gauge.all), each(0..=16))
  scene.yard.add_siding(side)
  for _ in 0..wagons { _ = scene.add_empty(side, :sidings) }
  expect scene.yard.can_spare_siding(scene.fleet, side) == (wagons <= 8)
}

test "the wagons in a removed siding fill the gaps in the others, and no other wagon moves" {
  var scene = Scene {}
  for side in Gauge.all {
    scene.yard.add_siding(side)
    for _ in 0..10 { _ = scene.add_empty(side, :sidings) }
  }

  for id in [1, 6] { scene.fleet.shunt(id, :departure, 0) }
  var expected = copy scene.fleet.wagons
  (expected[8].spot, expected[9].spot) = (1, 6)
  scene.yard.remove_siding(edit scene.fleet, :standard)
  expect scene.fleet.wagons == expected
  expect scene.yard.equipment.sidings == Sides { standard: 1, broad: 2 }
}

test "each machine of a kind has its own number" {
  var scene = Scene {}
  scene.yard.add_machine(:engine(:standard))
  for _ in 0..3 { _ = scene.add_eastbound(:grain, :arrival) }
  _ = scene.run(5)
  expect scene.yard.running.map(work => work.unit) == [0, 1]
}

test "the machine that's removed is the one that has finished, and the others carry on" {
  var loads = [Cargo.oil; 3]
  loads[each(0..3)] = :containers
  var scene = craning(loads)
  oil = scene.yard.running.filter(work => work.cargo == :oil)

  // The containers take 25 minutes.
  _ = scene.run(20)
  expect not scene.yard.can_spare(:crane, scene.now)
  _ = scene.run(each(5, 10))
  expect scene.yard.can_spare(:crane, scene.now)
  scene.yard.remove_machine(:crane, scene.now)
  expect scene.yard.equipment.cranes == 2 and not scene.yard.can_spare(:crane, scene.now)
  for unit, work in oil {
    expect scene.yard.work_of(:crane, unit) == Work { ..work, unit }
  }
}

test "an idle engine on one side doesn't spare a busy one on the other" {
  var scene = Scene {}
  side = each(Gauge.all)
  _ = scene.add_empty(side, :arrival)
  _ = scene.run(5)
  expect not scene.yard.can_spare(:engine(side), scene.now)
  expect scene.yard.can_spare(:engine(side.other()), scene.now)
}

test "empties are fetched from the depot until there are enough" {
  var scene = Scene {}
  for _ in 0..5 { _ = scene.add_empty(:broad, :depot) }
  expect scene.run(240) == [(0, :fetch, 0), (15, :fetch, 1)]
}

test "empties beyond twice the number to keep are sent home, as is every adjustable one" {
  var scene = Scene {}
  for _ in 0..5 { _ = scene.add_empty(:broad, :sidings) }
  adjustable = scene.add_empty(:broad, :sidings, :adjustable)
  expect scene.run(240) == [(0, :assemble, 4), (10, :assemble, adjustable)]
}

test "an order to send empties west is spread over the day, and brings broad wheels back" {
  var scene = Scene {}
  scene.yard.empties.keep = gauge.both(0)
  scene.yard.empties.change_transfer(:ordinary, -2)
  for _ in 0..5 {
    _ = scene.add_empty(:broad, :depot)
    scene.fleet.buy_wheel_set(:standard)
  }

  expect scene.run(clock.day).filter(entry => entry.1 is :swap_wheels).map(entry => entry.0)
    == [15, 735]
  expect scene.fleet.spare_wheels == Sides { standard: 3, broad: 2 }
  expect scene.fleet.count_on(:standard, :departure) == 2

  scene.yard.empties.start_day()
  expect scene.run(clock.day).count(entry => entry.1 is :swap_wheels) == 2
}

test "adjustable empties are sent across through the changer" {
  var scene = Scene {}
  scene.yard.empties.change_transfer(:adjustable, 1)
  id = scene.add_empty(:standard, :depot, :adjustable)
  expect scene.run(120) == [(0, :fetch, id), (15, :adjust, id), (25, :assemble, id)]
  expect scene.fleet.wagons[id].is_on(:broad, :departure)
}

test "an empty that crosses into the last place sends a kept one home, and a load doesn't" {
  var scene = Scene { yard: Yard { plan: Plan.new(:swap_wheels) } }
  for _ in 0..5 { _ = scene.add_eastbound(:grain, :sidings) }
  kept = [0, 1].map(_ => scene.add_empty(:standard, :sidings))
  scene.fleet.buy_wheel_set(:standard)
  crossing = scene.add_empty(:broad, :sidings)
  if each(true, false) {
    scene.yard.empties.change_transfer(:ordinary, -1)
    expect scene.run(60) == [(0, :swap_wheels, crossing), (0, :assemble, kept[1])]
  } else {
    scene.fleet.load(crossing, Shipment { number: 9, cargo: :oil, origin: :broad, ordered: 0 })
    expect scene.run(60) == [(0, :swap_wheels, crossing)]
  }
}

test "a contract's load crosses by its own treatment, and is urgent by its own hours" {
  var scene = Scene {}
  scene.yard.plan.assign_contract(2, :swap_wheels)
  scene.fleet.buy_wheel_set(:broad)
  _ = scene.add_empty(:broad, :sidings)
  usual = scene.add_eastbound(:grain, :arrival)
  signed = scene.add_empty(:standard, :arrival)
  contract = Offer { day: 2, customer: :mill, origin: :standard }
  scene.fleet.load(signed, Shipment {
    number: 1,
    cargo: :grain,
    origin: :standard,
    ordered: 60,
    contract,
  })

  expect scene.run(30) == [
    (0, :break_up, signed),
    (10, :swap_wheels, signed),
    (10, :break_up, usual),
    (20, :transship, usual),
  ]
}
