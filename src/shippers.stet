// The customers: they place orders, load wagons, and give up on shipments that are a day late.
import ./cargo { Plan }
import ./clock { Minute }
import ./fleet { Fleet, Kind, Wagon }
import ./shipment { LoadKey, Need, Shipment, Shortage, copies_in }
import ./yard { Yard }

// A shipment that's this late is taken away by road.
const patience = clock.day

pub type Shippers {
  // The orders that haven't been placed yet, with the next one last.
  future: List<Shipment>,
  // The orders that have no wagon yet.
  pub readonly backlog: List<Shipment> = [],
}

// Counts the orders with this key that aren't on a wagon yet.
pub spec fn Shippers.holding(self, key: LoadKey) -> Int {
  copies_in(@future, key) + copies_in(@backlog, key)
}

// `orders` has the earliest first.
pub fn Shippers.new(orders: [Shipment]) -> Shippers {
  claim every key: LoadKey { result.holding(key) == copies_in(orders, key) }

  Shippers { future: orders.reversed() }
}

pub fn Shippers.place_orders(edit self, now: Minute) {
  claim every key: LoadKey { @holding(key) == (old self).holding(key) }

  while @future.last() is some(next) and next.ordered <= now {
    @backlog.push(@future.remove(@future.size - 1))
  }
}

// Takes orders that aren't part of the usual trade. Those that are due together keep their order.
pub fn Shippers.add_orders(edit self, orders: [Shipment]) {
  claim every key: LoadKey {
    @holding(key) == (old self).holding(key) + copies_in(orders, key)
  }

  @backlog.extend(orders)
}

fn kind_needed(order: Shipment, plan: Plan) -> Kind {
  if order.treatment(plan) is :adjustable { :adjustable } else { :ordinary }
}

// No order is waiting for a wagon while one that would do stands in its depot.
pub spec fn Shippers.has_loaded_all_it_can(self, fleet: Fleet, plan: Plan) -> Bool {
  every order in @backlog {
    every wagon in fleet.wagons { not could_load(wagon, order, plan) }
  }
}

spec fn could_load(wagon: Wagon, order: Shipment, plan: Plan) -> Bool {
  wagon.is_on(order.origin, :depot)
    and (wagon.kind is :adjustable) == (order.treatment(plan) is :adjustable)
}

// Gives each depot's wagons to the orders that are due first.
pub fn Shippers.load_wagons(edit self, edit fleet: Fleet, plan: Plan, now: Minute) {
  claim @has_loaded_all_it_can(fleet, plan)
  claim every key: LoadKey {
    @holding(key) + fleet.carrying(key) == (old self).holding(key) + (old fleet).carrying(key)
  }

  claim fleet.in_sidings() == (old fleet).in_sidings()
  claim fleet.wagons.size == (old fleet).wagons.size
  claim every id, wagon in (old fleet).wagons {
    if wagon.track.zone is not :depot { fleet.wagons[id] == wagon }
  }

  orders = replace(edit @backlog, []).sorted_by(waiting => waiting.due())
  for done, order in orders {
    invariant every key: LoadKey {
      copies_in(@backlog, key) + fleet.carrying(key)
        == copies_in(orders[..done], key) + (old fleet).carrying(key)
    }

    if fleet.idle_wagon(order.origin, kind_needed(order, plan)) is some(id) {
      fleet.load(id, order)
      fleet.shunt(id, :loading, now)
    } else {
      @backlog.push(order)
    }
  }
}

fn is_hopeless(order: Shipment, now: Minute) -> Bool { now >= order.due() + patience }

// Removes and returns the shipments that go by road. One that a machine is working on is left until
// that job ends, and one on its last train is left to arrive.
pub fn Shippers.give_up(edit self, edit fleet: Fleet, yard: Yard, now: Minute) -> List<Shipment> {
  claim every key: LoadKey {
    @holding(key) + fleet.carrying(key) + copies_in(result, key)
      == (old self).holding(key) + (old fleet).carrying(key)
  }

  claim every order in result { is_a_day_late(order, now) }
  claim every order in @backlog { not is_a_day_late(order, now) }
  claim fleet.wagons.size == (old fleet).wagons.size
  claim every id, wagon in (old fleet).wagons {
    if goes_by_road(wagon, yard.is_working_on(id), now) {
      fleet.wagons[id].load is none
    } else {
      fleet.wagons[id] == wagon
    }
  }

  claim fleet.in_sidings() == (old fleet).in_sidings()
  claim if yard.holds_busy_wagons(old fleet) { yard.holds_busy_wagons(fleet) }

  var lost = @backlog.filter(order => is_hopeless(order, now))
  @backlog.retain(order => not is_hopeless(order, now))
  for id in 0..fleet.wagons.size {
    zone = fleet.wagons[id].track.zone
    if zone is :outbound or yard.is_working_on(id) { continue }
    if fleet.wagons[id].load is some(load) and is_hopeless(load, now) {
      lost.push(fleet.unload(id))
      if zone is :loading { fleet.shunt(id, :depot, now) }
    }
  }

  lost
}

spec fn is_a_day_late(order: Shipment, now: Minute) -> Bool { now - order.deadline() >= 24 * 60 }

spec fn goes_by_road(wagon: Wagon, is_in_job: Bool, now: Minute) -> Bool {
  load = wagon.load else return false
  is_a_day_late(load, now) and not is_in_job and wagon.track.zone is not :outbound
}

fn missing_wagon(order: Shipment, plan: Plan) -> Shortage {
  need: Need = if kind_needed(order, plan) is :ordinary { :home_wagon } else { :adjustable_wagon }
  Shortage { need, side: order.origin }
}

// Charges the next step of time to the wagon that each order lacks. Returns those shortages, with
// one for each order.
pub fn Shippers.blame_missing_wagons(edit self, plan: Plan) -> List<Shortage> {
  claim every key: LoadKey { @holding(key) == (old self).holding(key) }

  var shortages = List<Shortage>()
  for edit order in @backlog {
    shortage = missing_wagon(order, plan)
    order.waits.add(shortage, clock.step)
    shortages.push(shortage)
  }

  shortages
}

// Every shipment that has been ordered, and not yet delivered or lost.
pub fn Shippers.outstanding(self, fleet: Fleet) -> List<Shipment> {
  @backlog + fleet.wagons.filter_map(wagon => wagon.load)
}
