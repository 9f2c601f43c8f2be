// Finds what's holding up each shipment that's standing still: at home, on the line or in the yard.
import ./clock { Minute }
import ./fleet { Fleet, WagonId }
import ./gauge { Gauge }
import ./shipment { LoadKey, Shortage }
import ./shippers { Shippers }
import ./trains
import ./yard { Yard }

// Charges the next step of time to whatever each shipment is waiting for. Returns those shortages,
// with one for each shipment.
pub fn blame(
  edit shippers: Shippers,
  edit fleet: Fleet,
  yard: Yard,
  now: Minute,
) -> List<Shortage> {
  // A missing wagon is never blamed while there's one in the depot.
  proved require shippers.has_loaded_all_it_can(fleet, yard.plan)
  claim every key: LoadKey { shippers.holding(key) == (old shippers).holding(key) }
  claim fleet.has_same_loads_as(old fleet)
  claim fleet.in_sidings() == (old fleet).in_sidings()
  claim if yard.holds_busy_wagons(old fleet) { yard.holds_busy_wagons(fleet) }

  var shortages = shippers.blame_missing_wagons(yard.plan)
  for (id, shortage) in held_wagons(fleet, yard, now) {
    fleet.record_wait(id, shortage, clock.step)
    shortages.push(shortage)
  }

  shortages
}

// Returns what each loaded wagon that's standing still is waiting for.
fn held_wagons(fleet: Fleet, yard: Yard, now: Minute) -> List<(WagonId, Shortage)> {
  var held = List<(WagonId, Shortage)>()
  supplies = yard.supplies(fleet)
  for job in yard.jobs(fleet, now) {
    if job.due is not none and supplies.shortage(job) is some(shortage) {
      held.push((job.wagon, shortage))
    }
  }

  for side in Gauge.all {
    next_train = Shortage { need: :train, side }
    for id in fleet.ids_on(side, :departure) {
      if fleet.wagons[id].load is not none and not yard.is_working_on(id) {
        held.push((id, next_train))
      }
    }

    // A train at the signal also blocks the line for those behind it.
    if trains.is_at_signal(fleet, side, now) {
      for id in fleet.ids_on(side, :inbound) + fleet.ids_on(side, :loading) {
        if fleet.wagons[id].load is not none {
          held.push((id, Shortage { need: :arrival_track, side }))
        }
      }
    } else {
      for id in fleet.ids_on(side, :loading) { held.push((id, next_train)) }
    }
  }

  held
}
