// One season at the border: the passing of time, the money, and all that the player can do.
part game/refusals, game/purchases, game/signing

import ./cargo { Cargo, Treatment }
import ./clock { Minute }
import ./contracts { Contracts }
import ./equipment { Machine }
import ./fleet { Fleet, Kind }
import ./gauge { Gauge }
import ./offers { OfferDay }
import ./prices { Item, running_cost }
import ./sheet { Sheet }
import ./shipment { LoadKey, Shortage }
import ./shippers { Shippers }
import ./trade
import ./trains
import ./yard { Work, Yard }

const starting_cash = 3000
const starting_wagons = 20
const starting_adjustables = 2
const starting_spares = 6

// The bank closes a yard that owes more than this at midnight.
pub const overdraft = 1000

pub type Status = playing | season_over | bankrupt

pub type Game {
  pub readonly seed: Int,
  pub readonly now: Minute = 0,
  pub readonly status: Status = :playing,
  pub readonly fleet: Fleet,
  pub readonly yard: Yard = Yard.new(),
  pub readonly shippers: Shippers,
  pub readonly contracts: Contracts,
  pub readonly today: Sheet = Sheet.new(1, starting_cash),
  pub readonly sheets: List<Sheet> = [],
  // What the shipments that are standing still are waiting for, with one entry for each.
  pub readonly shortages: List<Shortage> = [],
}
  // The number of wheel sets of each width changes only by purchase.
  claim every method except [buy] { @fleet.wheel_sets() == (old @fleet).wheel_sets() }
  // No shipment vanishes, is copied or is settled twice.
  claim every method {
    every key: LoadKey { @copies(key) == (old self).copies(key) }
  }
  // Each day opens with the cash that the day before closed with.
  claim every day in 1..@sheets.size { @sheets[day].opening_cash == @sheets[day - 1].balance() }
  claim if @sheets.last() is some(yesterday) { @today.opening_cash == yesterday.balance() }
  // Over the whole season, a contract takes its bond once, and pays it back with its bonus once
  // it's kept. Nothing else goes in that account.
  claim @today.amount(:contracts) + @sheets.sum(page => page.amount(:contracts))
    == @contracts.earnings()
  // Nothing is signed unless I sign it.
  claim every method except [sign] {
    if (old @contracts).are_all_unsigned() { @contracts.are_all_unsigned() }
  }
  // Machines and sidings come and go only when I buy or sell them.
  claim every method except [buy, sell] { @yard.equipment == old @yard.equipment }
  // No sidings are overfull. Fleet has the same rule for the other tracks.
  claim @yard.has_room_for(@fleet)
  // No wagon leaves the yard while a machine is working on it.
  claim @yard.holds_busy_wagons(@fleet)

// Counts the places where a shipment is: with its contract or its shipper, on a wagon, or settled
// on a sheet.
spec fn Game.copies(self, key: LoadKey) -> Int {
  @contracts.holding(key)
    + @shippers.holding(key)
    + @fleet.carrying(key)
    + @today.settlements(key)
    + @sheets.sum(page => page.settlements(key))
}

pub fn Game.new(seed: Int) -> Game {
  claim every key: LoadKey { result.copies(key) <= 1 }

  var fleet = Fleet.new()
  for side in Gauge.all {
    for _ in 0..starting_wagons { fleet.buy_wagon(:ordinary, side, 0) }
    for _ in 0..starting_adjustables { fleet.buy_wagon(:adjustable, side, 0) }
    for _ in 0..starting_spares { fleet.buy_wheel_set(side) }
  }

  // The usual trade and the contracts have no key in common.
  usual = trade.orders(seed)
  prove every key: LoadKey {
    if key.contract is not none { shipment.copies_in(usual, key) == 0 }
  }

  Game { seed, fleet, shippers: Shippers.new(usual), contracts: Contracts.new(offers.draw(seed)) }
}

pub fn Game.cash(self) -> Int { @today.cash() }

// How many more wagons of a kind the day's forecast and contracts take east than west, under the
// present plan. Cranes take none across.
pub fn Game.eastward_drift(self, kind: Kind, day: Int) -> Int {
  treatment: Treatment = if kind is :ordinary { :swap_wheels } else { :adjustable }
  usual = Cargo.all
    .filter(cargo => @yard.plan.of(cargo) == treatment)
    .sum(cargo => trade.forecast(day, :standard, cargo) - trade.forecast(day, :broad, cargo))
  signed = @contracts.all
    .filter(contract => @yard.plan.of_contract(contract.offer.day) == treatment)
    .sum(
      contract => contract.loads_on(day) * if contract.offer.origin is :standard { 1 } else { -1 }
    )
  usual + signed
}

// How many of an item there are on a side. For wheel sets, it counts the spares.
pub fn Game.owned(self, item: Item, side: Gauge) -> Size {
  match item {
    :crane => @yard.equipment.cranes
    :jacks => @yard.equipment.jacks
    :engine => @yard.equipment.engines.on(side)
    :siding => @yard.equipment.sidings.on(side)
    :wheel_set => @fleet.spare_wheels.on(side)
    :wagon => @fleet.wagons.count(wagon => wagon.kind is :ordinary and wagon.wheels == side)
    :adjustable_wagon =>
      @fleet.wagons.count(wagon => wagon.kind is :adjustable and wagon.wheels == side)
  }
}

pub fn Game.upkeep(self) -> Int {
  Item.all.sum(item => {
    across = if item.for_one_side { @owned(item, :broad) } else { 0 }
    item.upkeep * (@owned(item, :standard) + across)
  })
}

pub fn Game.assign(edit self, cargo: Cargo, treatment: Treatment) {
  @yard.plan.assign(cargo, treatment)
}

pub fn Game.assign_contract(edit self, day: OfferDay, treatment: Treatment) {
  @yard.plan.assign_contract(day, treatment)
}

pub fn Game.keep_empties(edit self, side: Gauge, count: Size) {
  @yard.empties.keep.on(side) = count
}

pub fn Game.change_transfer(edit self, kind: Kind, eastward: Int) {
  @yard.empties.change_transfer(kind, eastward)
}

// Runs the railway for one step of the clock.
pub fn Game.tick(edit self) {
  // The shippers and the yard take their turns in every step, at the right time, and the yard has
  // the use of every machine whose job has ended.
  claim if old @status is :playing {
    Shippers.give_up(now: old @now) returned _ and Yard.start_jobs(now: old @now) returned _
  }

  claim before Yard.start_jobs(_, _, time) { Yard.finish_jobs(now: time) returned _ }

  // The contracts count just the losses and deliveries that go on the sheet, once.
  claim Contracts.record.calls.size <= 1
  claim after Sheet.settle(_, gone, arrived, time) returned _ {
    Contracts.record(lost: gone, delivered: arrived, now: time) returned _
  }

  // The step's waits are added just once, to the sheet of the day that the step belongs to.
  claim if old @status is :playing {
    (@sheets.get((old @sheets).size) else @today).has_added_waits(old @today, @shortages)
  }

  if @status is not :playing { return }

  @yard.finish_jobs(@now)
  @shippers.place_orders(@now)
  @shippers.add_orders(@contracts.order_loads(@now))
  lost = @shippers.give_up(edit @fleet, @yard, @now)
  delivered = trains.arrive(edit @fleet, @now)
  @today.settle(lost, delivered, @now)
  @contracts.record(lost, delivered, @now)
  @shippers.load_wagons(edit @fleet, @yard.plan, @now)
  trains.depart(edit @fleet, @yard, @now)

  // The yard can only fetch a wagon that no order is waiting for.
  prove @shippers.has_loaded_all_it_can(@fleet, @yard.plan)
  started = @yard.start_jobs(edit @fleet, @now)
  pay_for_jobs(edit @today, started)
  record_usage(edit @today, @yard)
  @shortages = @shippers.record_waits(edit @fleet, @yard, @now)
  @today.record_waits(@shortages)
  @now += clock.step
  if @now % clock.day == 0 { @end_day() }
}

fn pay_for_jobs(edit today: Sheet, started: [Work]) {
  claim today.has_booked(old today, account => match account {
    :handling => -started.sum(work => running_cost(work.job.task))
    :damage => -started.sum(work => if work.job.task is :transship {
      work.cargo?.crane_damage else 0
    } else {
      0
    })
    else => 0
  })

  claim every key: LoadKey { today.settlements(key) == (old today).settlements(key) }

  for work in started {
    today.pay(:handling, running_cost(work.job.task))
    if work.job.task is :transship and work.cargo is some(load) {
      today.pay(:damage, load.crane_damage)
    }
  }
}

fn record_usage(edit today: Sheet, yard: Yard) {
  claim today.has_booked(old today, _ => 0)
  claim every key: LoadKey { today.settlements(key) == (old today).settlements(key) }

  for machine in equipment.machines {
    idle = yard.idle(machine)
    today.record_usage(machine, yard.equipment.count(machine) - idle, idle)
  }
}

fn Game.end_day(edit self) {
  claim @sheets.size == (old @sheets).size + 1
  claim @sheets.last() is some(page) and every entry in (old @today).late { page.late.has(entry) }
  claim @sheets.last() is some(page)
    and page.has_booked(old @today, account => if account is :upkeep {
      -(old self).upkeep()
    } else if account is :contracts {
      page.verdicts.sum(verdict => verdict.payout())
    } else {
      0
    })

  // Every open contract is judged, and the bank goes by the cash that includes what they pay.
  claim @contracts.has_judged(old @contracts, @shippers.open_shipments(@fleet), @now)
  claim if old @status is :playing { (@status is :bankrupt) == (@today.opening_cash < -overdraft) }

  // The day's waits stay on its own sheet, and the next day starts with none.
  claim @sheets.last() is some(page) and page.has_added_waits(old @today, [])
  claim every cause: Shortage { @today.minutes_held_up(cause) == 0 }

  // Every shipment that's overdue is listed, wherever it is.
  claim @sheets.last() is some(page) and every order in @shippers.backlog {
    if @now > order.deadline() { page.lists(order, :overdue, @now) }
  }

  claim @sheets.last() is some(page) and every wagon in @fleet.wagons {
    if wagon.load is some(load) and @now > load.deadline() { page.lists(load, :overdue, @now) }
  }

  @today.pay(:upkeep, @upkeep())
  open = @shippers.open_shipments(@fleet)
  @today.record_verdicts(@contracts.judge(open, @now))
  @today.close(open, @now)
  @sheets.push(@today)
  closing_cash = @today.cash()
  if closing_cash < -overdraft {
    @status = :bankrupt
  } else if @today.day == trade.season_days {
    @status = :season_over
  }

  @today = Sheet.new(@today.day + 1, closing_cash)
  @yard.empties.start_day()
}

pub fn Game.finish_day(edit self) {
  day = @today.day
  while @status is :playing and @today.day == day { @tick() }
}
