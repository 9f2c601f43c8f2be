// One season at the border: its state, the rules that always hold of it, and the player's standing
// choices. Its parts have all else that changes it.
part game/refusals, game/purchases, game/signing, game/steps, game/midnight

import ./cargo { Cargo, Treatment }
import ./clock { Minute }
import ./contracts { Contracts }
import ./delays
import ./equipment { Machine }
import ./fleet { Fleet, Kind }
import ./gauge { Gauge }
import ./offers { OfferDay }
import ./prices { Item, running_cost }
import ./sheet { Sheet }
import ./shipment { LoadKey, Shortage }
import ./shippers { Shippers }
import ./trade
import ./trains
import ./yard { Work, Yard }

const starting_cash = 3000
const starting_wagons = 20
const starting_adjustables = 2
const starting_spares = 6

pub type Status = playing | season_over | bankrupt

pub type Game {
  pub readonly seed: Int,
  pub readonly now: Minute = 0,
  pub readonly status: Status = :playing,
  pub readonly fleet: Fleet,
  pub readonly yard: Yard = Yard.new(),
  pub readonly shippers: Shippers,
  pub readonly contracts: Contracts,
  pub readonly today: Sheet = Sheet.new(1, starting_cash),
  pub readonly sheets: List<Sheet> = [],
  // What the shipments that are standing still are waiting for, with one entry for each.
  pub readonly shortages: List<Shortage> = [],
}
  // The number of wheel sets of each width changes only by purchase.
  claim every method except [buy] { @fleet.wheel_sets() == (old @fleet).wheel_sets() }
  // No shipment vanishes, is copied or is settled twice.
  claim every method {
    every key: LoadKey { @copies(key) == (old self).copies(key) }
  }
  // Each day opens with the cash that the day before closed with.
  claim every day in 1..@sheets.size { @sheets[day].opening_cash == @sheets[day - 1].balance() }
  claim if @sheets.last() is some(yesterday) { @today.opening_cash == yesterday.balance() }
  // Over the whole season, a contract takes its bond once, and pays it back with its bonus once
  // it's kept. Nothing else goes in that account.
  claim @today.amount(:contracts) + @sheets.sum(page => page.amount(:contracts))
    == @contracts.earnings()
  // Nothing is signed unless I sign it.
  claim every method except [sign] {
    if (old @contracts).are_all_unsigned() { @contracts.are_all_unsigned() }
  }
  // Machines and sidings come and go only when I buy or sell them.
  claim every method except [buy, sell] { @yard.equipment == old @yard.equipment }
  // No sidings are overfull. Fleet has the same rule for the other tracks.
  claim @yard.has_room_for(@fleet)
  // No wagon leaves the yard while a machine is working on it.
  claim @yard.holds_busy_wagons(@fleet)

// Counts the places where a shipment is: with its contract or its shipper, on a wagon, or settled
// on a sheet.
spec fn Game.copies(self, key: LoadKey) -> Int {
  @contracts.holding(key)
    + @shippers.holding(key)
    + @fleet.carrying(key)
    + @today.settlements(key)
    + @sheets.sum(page => page.settlements(key))
}

pub fn Game.new(seed: Int) -> Game {
  claim every key: LoadKey { result.copies(key) <= 1 }

  var fleet = Fleet.new()
  for side in Gauge.all {
    for _ in 0..starting_wagons { fleet.buy_wagon(:ordinary, side, 0) }
    for _ in 0..starting_adjustables { fleet.buy_wagon(:adjustable, side, 0) }
    for _ in 0..starting_spares { fleet.buy_wheel_set(side) }
  }

  // The usual trade and the contracts have no key in common.
  usual = trade.orders(seed)
  prove every key: LoadKey {
    if key.contract is not none { shipment.copies_in(usual, key) == 0 }
  }

  Game { seed, fleet, shippers: Shippers.new(usual), contracts: Contracts.new(offers.draw(seed)) }
}

pub fn Game.cash(self) -> Int { @today.cash() }

// How many more wagons of a kind the day's forecast and contracts take east than west, under the
// present plan. Cranes take none across.
pub fn Game.eastward_drift(self, kind: Kind, day: Int) -> Int {
  treatment: Treatment = if kind is :ordinary { :swap_wheels } else { :adjustable }
  usual = Cargo.all
    .filter(cargo => @yard.plan.of(cargo) == treatment)
    .sum(cargo => trade.forecast(day, :standard, cargo) - trade.forecast(day, :broad, cargo))
  signed = @contracts.all
    .filter(contract => @yard.plan.of_contract(contract.offer.day) == treatment)
    .sum(
      contract => contract.loads_on(day) * if contract.offer.origin is :standard { 1 } else { -1 }
    )
  usual + signed
}

// How many of an item there are on a side. For wheel sets, it counts the spares. The claims on
// `sell` check `Item.machine` against this, so it mustn't use that.
pub fn Game.owned(self, item: Item, side: Gauge) -> Size {
  match item {
    :crane => @yard.equipment.cranes
    :jacks => @yard.equipment.jacks
    :engine => @yard.equipment.engines.on(side)
    :siding => @yard.equipment.sidings.on(side)
    :wheel_set => @fleet.spare_wheels.on(side)
    :wagon => @fleet.wagons.count(wagon => wagon.kind is :ordinary and wagon.wheels == side)
    :adjustable_wagon =>
      @fleet.wagons.count(wagon => wagon.kind is :adjustable and wagon.wheels == side)
  }
}

pub fn Game.assign(edit self, cargo: Cargo, treatment: Treatment) {
  @yard.plan.assign(cargo, treatment)
}

pub fn Game.assign_contract(edit self, day: OfferDay, treatment: Treatment) {
  @yard.plan.assign_contract(day, treatment)
}

pub fn Game.keep_empties(edit self, side: Gauge, count: Size) {
  @yard.empties.keep.on(side) = count
}

pub fn Game.change_transfer(edit self, kind: Kind, eastward: Int) {
  @yard.empties.change_transfer(kind, eastward)
}
