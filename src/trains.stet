// The trains between the two countries and the yard. Each side has one line in and one line out,
// and a line carries one train at a time.
import ./clock { Minute }
import ./equipment { train_length }
import ./fleet { Fleet, Wagon, WagonId, Zone }
import ./gauge { Gauge }
import ./shipment { LoadKey, Shipment, copies_in }
import ./yard { Yard }

pub const journey_minutes = clock.hour
const timetable_interval = 2 * clock.hour
const unloading_minutes = 2 * clock.hour

// A train leaves on every even hour, or as soon as it's full.
fn is_time_to_leave(wagons: Size, now: Minute) -> Bool {
  now % timetable_interval == 0 or wagons >= train_length
}

pub fn has_finished_journey(wagon: Wagon, now: Minute) -> Bool {
  now - wagon.since >= journey_minutes
}

// Whether a train has reached this side's signal, and hasn't come in yet.
pub fn is_at_signal(fleet: Fleet, side: Gauge, now: Minute) -> Bool {
  fleet.wagons.any(wagon => wagon.is_on(side, :inbound) and has_finished_journey(wagon, now))
}

// Whether a train has to stand at the signal, because the arrival track isn't clear.
pub fn is_held(fleet: Fleet, side: Gauge, now: Minute) -> Bool {
  is_at_signal(fleet, side, now) and fleet.count_on(side, :arrival) > 0
}

fn send_train(edit fleet: Fleet, yard: Yard, side: Gauge, from: Zone, line: Zone, now: Minute) {
  proved require from is not :sidings and line is not :sidings
  claim fleet.has_same_loads_as(old fleet)
  claim fleet.in_sidings() == (old fleet).in_sidings()
  claim if yard.holds_busy_wagons(old fleet) { yard.holds_busy_wagons(fleet) }
  claim if line is not :depot { fleet.adds_nothing_to_depots(old fleet) }

  var ready = fleet.ids_on(side, from).filter(id => not yard.is_working_on(id))
  if fleet.count_on(side, line) > 0 or not is_time_to_leave(ready.size, now) { return }

  // When there are more wagons than fit, the most urgent go first. A departure track never has
  // more.
  if ready.size > train_length {
    ready.sort_by(
      id => fleet.wagons[id].load?.due()
        else panic("only a loaded wagon waits for a train to the yard")
    )
  }

  move_train(edit fleet, ready.first_items(train_length), side, line, now)
}

fn move_train(edit fleet: Fleet, train: [WagonId], side: Gauge, zone: Zone, now: Minute) {
  proved require train.size <= train_length and fleet.count_on(side, zone) == 0
  proved require zone is not :sidings and are_out_of_sidings(train, fleet, side)
  claim fleet.has_same_loads_as(old fleet)
  claim fleet.in_sidings() == (old fleet).in_sidings()
  claim fleet.differs_only_in(train, old fleet)
  claim if zone is not :depot { fleet.adds_nothing_to_depots(old fleet) }

  for moved, id in train {
    invariant fleet.count_on(side, zone) <= moved and are_out_of_sidings(train, fleet, side)

    fleet.shunt(id, zone, now)
  }
}

spec fn are_out_of_sidings(ids: [WagonId], fleet: Fleet, side: Gauge) -> Bool {
  every id in ids {
    fleet.wagons.get(id) is some(wagon)
      and wagon.track.gauge == side
      and wagon.track.zone is not :sidings
  }
}

fn deliver(edit fleet: Fleet, side: Gauge, now: Minute) -> List<Shipment> {
  claim every key: LoadKey {
    fleet.carrying(key) + copies_in(result, key) == (old fleet).carrying(key)
  }

  claim fleet.in_sidings() == (old fleet).in_sidings()
  claim fleet.differs_only_in((old fleet).ids_on(side, :outbound), old fleet)

  var delivered = List<Shipment>()
  train = fleet.ids_on(side, :outbound)
  for id in train {
    invariant are_out_of_sidings(train, fleet, side)

    if not has_finished_journey(fleet.wagons[id], now) { continue }
    if fleet.wagons[id].load is none {
      fleet.shunt(id, :depot, now)
    } else {
      delivered.push(fleet.unload(id))
      fleet.shunt(id, :unloading, now)
    }
  }

  delivered
}

fn finish_unloading(edit fleet: Fleet, side: Gauge, now: Minute) {
  claim fleet.has_same_loads_as(old fleet)
  claim fleet.in_sidings() == (old fleet).in_sidings()
  claim fleet.differs_only_in((old fleet).ids_on(side, :unloading), old fleet)

  unloading = fleet.ids_on(side, :unloading)
  for id in unloading {
    invariant are_out_of_sidings(unloading, fleet, side)

    if now - fleet.wagons[id].since >= unloading_minutes { fleet.shunt(id, :depot, now) }
  }
}

// Brings in every train that can end its journey, and returns the shipments that reached their
// customers. Wagons that are free again go to their depots.
pub fn arrive(edit fleet: Fleet, now: Minute) -> List<Shipment> {
  claim every key: LoadKey {
    fleet.carrying(key) + copies_in(result, key) == (old fleet).carrying(key)
  }

  claim fleet.in_sidings() == (old fleet).in_sidings()
  claim every yard: Yard {
    if yard.holds_busy_wagons(old fleet) { yard.holds_busy_wagons(fleet) }
  }

  var delivered = List<Shipment>()
  for side in Gauge.all {
    finish_unloading(edit fleet, side, now)
    delivered.append(deliver(edit fleet, side, now))
    if is_at_signal(fleet, side, now) and fleet.count_on(side, :arrival) == 0 {
      move_train(edit fleet, fleet.ids_on(side, :inbound), side, :arrival, now)
    }
  }

  delivered
}

// Sends off every train that's due to leave.
pub fn depart(edit fleet: Fleet, yard: Yard, now: Minute) {
  claim fleet.has_same_loads_as(old fleet)
  claim fleet.in_sidings() == (old fleet).in_sidings()
  claim if yard.holds_busy_wagons(old fleet) { yard.holds_busy_wagons(fleet) }
  claim fleet.adds_nothing_to_depots(old fleet)

  for side in Gauge.all {
    send_train(edit fleet, yard, side, :departure, :outbound, now)
    send_train(edit fleet, yard, side, :loading, :inbound, now)
  }
}
