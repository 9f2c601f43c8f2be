import ./cargo { Cargo }

// Puts a new wagon straight onto a track.
pub fn add_empty(
  edit fleet: Fleet,
  side: Gauge,
  zone: Zone,
  kind: Kind = :ordinary,
  now: Minute = 0,
) -> WagonId {
  id = fleet.wagons.size
  fleet.buy_wagon(kind, side, now)
  fleet.shunt(id, zone, now)
  id
}

// Puts a new wagon onto a track, with a load that has yet to cross. The load's number is the
// wagon's id.
pub fn add_load(
  edit fleet: Fleet,
  cargo: Cargo,
  zone: Zone,
  kind: Kind = :ordinary,
  origin: Gauge = :standard,
  now: Minute = 0,
) -> WagonId {
  id = add_empty(edit fleet, origin, zone, kind, now)
  fleet.load(id, Shipment { number: id, cargo, origin, ordered: now })
  id
}

fn with_one_wagon(kind: Kind) -> Fleet {
  var fleet = Fleet.new()
  fleet.buy_wagon(kind, :standard, 0)
  fleet.buy_wheel_set(:broad)
  fleet
}

test "an ordinary wagon crosses on a spare set, and leaves its own behind" {
  var fleet = with_one_wagon(:ordinary)
  fleet.cross(0, 10)
  expect fleet.wagons[0].wheels == :broad and fleet.wagons[0].is_on(:broad, :sidings)
  expect fleet.spare_wheels == Sides { standard: 1, broad: 0 }
}

test "an adjustable wagon crosses without spares" {
  var fleet = with_one_wagon(:adjustable)
  fleet.cross(0, 10)
  expect fleet.wagons[0].wheels == :broad and fleet.wagons[0].is_on(:broad, :sidings)
  expect fleet.spare_wheels == Sides { standard: 0, broad: 1 }
}

test "a wagon takes the first free spot on its new track" {
  var fleet = Fleet.new()
  for id in 0..3 {
    fleet.buy_wagon(:ordinary, :broad, 0)
    fleet.shunt(id, :sidings, 0)
  }

  fleet.shunt(0, :departure, 5)
  fleet.buy_wagon(:ordinary, :broad, 5)
  fleet.shunt(3, :sidings, 5)
  expect fleet.ids_on(:broad, :sidings) == [1, 2, 3]
  expect fleet.wagons.map(wagon => wagon.spot) == [0, 1, 2, 0]
}

test "a load keeps its waits when it comes off the wagon" {
  var fleet = with_one_wagon(:ordinary)
  fleet.load(0, Shipment { number: 7, cargo: :oil, origin: :standard, ordered: 0 })
  fleet.record_wait(0, Shortage { need: :crane }, 5)
  unloaded = fleet.unload(0)
  expect unloaded.number == 7 and unloaded.waits.longest_first()[0].minutes == 5
  expect fleet.wagons[0].load is none
}
