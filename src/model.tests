// A slow, plain railway, for season.tests to run beside the real one. It shares the game's usual
// orders, its offers and its tables of prices, cargo and customers, and none of its logic.
import ./cargo { Cargo, Treatment }
import ./clock { Minute }
import ./dispatch { Task }
import ./fleet { Kind, Zone }
import ./game { Refusal, Status }
import ./gauge { Gauge }
import ./offers { Offer }
import ./prices { Item }
import ./sheet { Account, Outcome }
import ./shipment { Need, Shortage }
import ./trade

// `contract` is the day that the load's contract was signed, or 0 for the usual trade.
pub data Load {
  contract: Int = 0,
  number: Int,
  cargo: Cargo,
  origin: Gauge,
  ordered: Minute,
  due: Minute,
}

pub fn Load.name(self) -> Text {
  if @contract == 0 { "#{@number}" } else { "#{@contract}/{@number}" }
}

pub data Wagon { kind: Kind, side: Gauge, zone: Zone, since: Minute, load: Load? = none }
pub data Job { task: Task, wagon: Int, side: Gauge, receiver: Int? = none, ends: Minute = 0 }

pub data Verdict { contract: Int, outcome: Text, on_time: Int, misses: Int }
pub data Late { name: Text, outcome: Outcome, minutes_late: Int, waited: Map<Shortage, Int> }

pub data Day {
  amounts: Map<Account, Int> = Map(),
  on_time: Int = 0,
  late: List<Late> = [],
  verdicts: List<Verdict> = [],
  // The minutes that loads waited on an arrival track or in the sidings, by cause.
  waited_in_yard: Map<Shortage, Int> = Map(),
}

pub fn Day.hold_up(self) -> (Shortage, Int)? {
  var longest: (Shortage, Int)? = none
  for cause in @waited_in_yard.keys().sorted_by(key => key.title()) {
    minutes = @waited_in_yard.get(cause) else panic("it's one of the keys")
    if cause.need is not :siding_space and minutes > (longest?.1 else 0) {
      longest = (cause, minutes)
    }
  }

  longest
}

pub data Model {
  now: Minute = 0,
  status: Status = :playing,
  cash: Int,
  orders: List<Load>,
  offers: List<Offer>,
  // These know a contract by the day that it was signed, and keep a settled one's treatment.
  open_contracts: List<Int> = [],
  contract_plan: Map<Int, Treatment> = Map(),
  contract_loads: List<Load> = [],
  arrived_on_time: Set<Text> = Set(),
  backlog: List<Load> = [],
  wagons: List<Wagon> = [],
  running: List<Job> = [],
  // Machines, sidings and spare wheel sets. Cranes and jacks are kept under the west.
  stock: Map<(Item, Gauge), Int> = Map(),
  plan: Map<Cargo, Treatment> = Map(),
  keep: Map<Gauge, Int> = Map(),
  eastward_per_day: Map<Kind, Int> = Map(),
  sent_today: Map<(Kind, Gauge), Int> = Map(),
  // The minutes that each shipment has waited, by its name and the cause.
  waited: Map<Text, Map<Shortage, Int>> = Map(),
  // The causes that were charged in the last step, with one for each shipment.
  shortages: List<Shortage> = [],
  today: Day = Day {},
  yesterday: Day = Day {},
}

fn across(side: Gauge) -> Gauge {
  if side is :standard { :broad } else { :standard }
}

pub fn Model.new(seed: Int, cash: Int) -> Model {
  var model = Model {
    cash,
    offers: offers.draw(seed),
    orders: trade.orders(seed).map(order => Load {
      number: order.number,
      cargo: order.cargo,
      origin: order.origin,
      ordered: order.ordered,
      due: order.ordered + 60 * order.cargo.hours_allowed,
    }),
  }

  for item in [Item.crane, :jacks] { model.add(item, :standard) }
  for side in Gauge.all {
    for item in [Item.engine, :siding] { model.add(item, side) }
    for _ in 0..20 { model.add(:wagon, side) }
    for _ in 0..2 { model.add(:adjustable_wagon, side) }
    for _ in 0..6 { model.add(:wheel_set, side) }
  }

  model
}

fn Model.add(edit self, item: Item, side: Gauge) {
  match item {
    :wagon => @wagons.push(Wagon { kind: :ordinary, side, zone: :depot, since: @now })
    :adjustable_wagon => @wagons.push(Wagon { kind: :adjustable, side, zone: :depot, since: @now })
    :crane | :jacks => @stock.increment((item, :standard))
    :engine | :siding | :wheel_set => @stock.increment((item, side))
  }
}

// `dollars` is negative for a payment.
fn Model.book(edit self, account: Account, dollars: Int) {
  @cash += dollars
  @today.amounts.get_or_insert(account, 0) += dollars
}

pub fn Model.buy(edit self, item: Item, side: Gauge) -> Bool {
  if @cash < item.price { return false }
  @book(:purchases, -item.price)
  @add(item, side)
  true
}

// Returns the reason if it's refused.
pub fn Model.sell(edit self, item: Item, chosen: Gauge) -> Refusal? {
  if @now >= 13 * 1440 { return :last_day }
  dollars = match item {
    :crane => 500
    :jacks => 200
    :engine => 350
    :siding => 150
    else => return :no_buyer(item)
  }

  side: Gauge = if item is :crane | :jacks { :standard } else { chosen }
  left = @owned(item, side) - 1
  if left == 0 { return :last_one(item, chosen) }
  unfinished = @running.count(
    job => job.ends > @now and match job.task {
      :transship => item is :crane
      :swap_wheels => item is :jacks
      :break_up | :fetch | :assemble => item is :engine and job.side == side
      :adjust => false
    }
  )

  if unfinished > left {
    return :all_busy(match item {
      :crane => :crane
      :jacks => :jacks
      else => :engine(side)
    })
  }

  if item is :siding {
    standing = @on(side, :sidings)
    if standing.size > 8 * left { return :no_room(side) }
    if standing.count(id => @wagons[id].load?.origin == side) > 8 * left - 2 {
      return :could_jam(side)
    }
  }

  @stock[(item, side)] = left
  @book(:purchases, dollars)
  none
}

pub fn Model.owned(self, item: Item, side: Gauge = :standard) -> Int {
  @stock.get((item, side)) else 0
}

// Puts all of the contract's loads among the orders to come.
pub fn Model.sign(edit self) -> Bool {
  day = @now / 1440 + 1
  if day > 10 or @contract_plan.has(day) or @open_contracts.size == 2 { return false }
  offer = @offers[day - 1]
  terms = offer.customer
  if @cash < terms.bond { return false }
  @book(:contracts, -terms.bond)
  @open_contracts.push(day)
  @contract_plan[day] = @plan.get(terms.cargo) else :move_cargo
  var number = 0
  for ordered in day * 1440..(day + 3) * 1440 {
    if ordered * terms.loads_a_day % 1440 != 0 { continue }
    number += 1
    due = ordered + 60 * terms.hours_allowed
    load = Load { contract: day, number, cargo: terms.cargo, origin: offer.origin, ordered, due }
    @orders.push(load)
    @contract_loads.push(load)
  }

  @orders.sort_by(load => load.ordered)
  true
}

// A load has missed if its time has passed, and it didn't arrive by then.
pub fn Model.tally(self, contract: Int) -> (Int, Int) {
  loads = @contract_loads.filter(load => load.contract == contract)
  (
    loads.count(load => @arrived_on_time.has(load.name())),
    loads.count(load => load.due < @now and not @arrived_on_time.has(load.name())),
  )
}

fn Model.judge(edit self, contract: Int) {
  terms = @offers[contract - 1].customer
  (on_time, misses) = @tally(contract)
  var outcome = "open"
  if misses > terms.misses_allowed {
    outcome = "broken"
    @orders.retain(load => load.contract != contract)
  } else if on_time + misses == 3 * terms.loads_a_day {
    outcome = "kept"
    @book(:contracts, terms.bond + terms.bonus)
  }

  if outcome != "open" { @open_contracts.retain(day => day != contract) }
  @today.verdicts.push(Verdict { contract, outcome, on_time, misses })
}

fn Model.treatment(self, load: Load) -> Treatment {
  @contract_plan.get(load.contract) else @plan.get(load.cargo) else :move_cargo
}

// The wagons on a track, oldest first.
fn Model.on(self, side: Gauge, zone: Zone) -> List<Int> {
  var ids = List<Int>()
  for id, wagon in @wagons {
    if wagon.side == side and wagon.zone == zone { ids.push(id) }
  }

  ids
}

fn Model.empties(self, side: Gauge, zone: Zone, kind: Kind) -> List<Int> {
  @on(side, zone).filter(id => @wagons[id].kind == kind and @wagons[id].load is none)
}

fn Model.not_in_jobs(self, ids: [Int]) -> List<Int> { ids.filter(id => not @is_in_job(id)) }

fn Model.is_in_job(self, id: Int) -> Bool {
  @running.any(job => job.wagon == id or job.receiver == id)
}

// An empty wagon comes after every shipment.
fn Model.deadline(self, id: Int) -> Minute { @wagons[id].load?.due else Int.max_value() }

fn Model.move(edit self, id: Int, zone: Zone) {
  (@wagons[id].zone, @wagons[id].since) = (zone, @now)
}

fn Model.list_as_late(edit self, load: Load, outcome: Outcome) {
  if outcome is not :overdue { @book(:fines, -load.cargo.fee / 2) }
  waited = @waited.get(load.name()) else Map()
  @today.late.push(Late { name: load.name(), outcome, minutes_late: @now - load.due, waited })
}

fn Model.deliver(edit self, load: Load) {
  @book(:fees, load.cargo.fee)
  if @now > load.due {
    @list_as_late(load, :delivered)
  } else {
    @today.on_time += 1
    @arrived_on_time.add(load.name())
  }
}

fn Model.lose_to_the_road(edit self) {
  now = @now
  for load in @backlog.filter(order => now - order.due >= 1440) { @list_as_late(load, :lost) }
  @backlog.retain(load => now - load.due < 1440)
  for id in 0..@wagons.size {
    load = @wagons[id].load else continue
    if now - load.due >= 1440 and @wagons[id].zone is not :outbound and not @is_in_job(id) {
      @list_as_late(load, :lost)
      @wagons[id].load = none
      if @wagons[id].zone is :loading { @move(id, :depot) }
    }
  }
}

fn Model.load_wagons(edit self) {
  for load in replace(edit @backlog, [])
      .sorted_by(order => (order.due, order.ordered, order.contract, order.number)) {
    kind: Kind = if @treatment(load) is :adjustable { :adjustable } else { :ordinary }
    if @empties(load.origin, :depot, kind).first() is some(id) {
      @wagons[id].load = load
      @move(id, :loading)
    } else {
      @backlog.push(load)
    }
  }
}

fn Model.there_for(self, minutes: Int, side: Gauge, zone: Zone) -> List<Int> {
  @on(side, zone).filter(id => @now - @wagons[id].since >= minutes)
}

fn Model.send_train(edit self, side: Gauge, from: Zone, line: Zone) {
  ready = @not_in_jobs(@on(side, from)).sorted_by(id => @deadline(id))
  if @on(side, line).is_empty() and (ready.size >= 8 or @now % 120 == 0) {
    for id in ready.first_items(8) { @move(id, line) }
  }
}

fn Model.end_journeys(edit self, side: Gauge) {
  for id in @there_for(120, side, :unloading) { @move(id, :depot) }
  for id in @there_for(60, side, :outbound) {
    @move(id, if @wagons[id].load is none { :depot } else { :unloading })
    if @wagons[id].load.take() is some(load) { @deliver(load) }
  }

  if @on(side, :arrival).is_empty() {
    for id in @there_for(60, side, :inbound) { @move(id, :arrival) }
  }
}

// The job that a wagon needs next, apart from those that the standing orders give to empties.
fn Model.next_job(self, id: Int) -> Job? {
  wagon = @wagons[id]
  task: Task = match (wagon.zone, wagon.load) {
    (:arrival, _) => :break_up
    (:sidings, some(load)) if load.origin != wagon.side => :assemble
    (:sidings, some(_)) if wagon.kind is :adjustable => :adjust
    (:sidings, some(load)) if @treatment(load) is :move_cargo => :transship
    (:sidings, some(_)) => :swap_wheels
    else => return none
  }

  if @is_in_job(id) { none } else { Job { task, wagon: id, side: wagon.side } }
}

fn Model.jobs_for_empties(self, side: Gauge, kind: Kind) -> List<Job> {
  quota = (@eastward_per_day.get(kind) else 0) * if side is :standard { 1 } else { -1 }
  sent = @sent_today.get((kind, side)) else 0
  extra = if quota > 0 and @now % 1440 >= sent * 1440 / quota { 1 } else { 0 }
  keep = if kind is :ordinary { @keep.get(side) else 2 } else { 0 }
  half = 4 * @owned(:siding, side)
  all = @empties(side, :sidings, kind)
  free = @not_in_jobs(all)
  var jobs = List<Job>()
  if extra == 1 and free.first() is some(wagon) {
    jobs.push(Job { task: if kind is :ordinary { :swap_wheels } else { :adjust }, wagon, side })
  }

  staying = @on(side, :sidings).count(id => @wagons[id].load?.origin != across(side))
  if (free.size > 2 * keep + extra or free.size > half or staying == 2 * half)
      and free.last() is some(wagon) {
    jobs.push(Job { task: :assemble, wagon, side })
  }

  if all.size < keep + extra
      and all.size < half
      and @empties(side, :depot, kind).first() is some(wagon) {
    jobs.push(Job { task: :fetch, wagon, side })
  }

  jobs
}

fn Model.empty_for_crane(self, side: Gauge) -> Int? {
  @not_in_jobs(@empties(side, :sidings, :ordinary)).first()
}

// All that a job lacks, with parts and space before machines.
fn Model.lacks(self, job: Job) -> List<Shortage> {
  (here, there) = (job.side, across(job.side))
  doing = @running.count(other => other.task == job.task)
  shunting =
    @running.count(other => other.side == here and other.task is :break_up | :fetch | :assemble)
  has_engine = shunting < @owned(:engine, here)
  goes_to = if job.task is :swap_wheels | :adjust { there } else { here }
  kept = if job.task is :break_up { 2 } else if job.task is :fetch { 1 } else { 0 }
  has_place = @on(goes_to, :sidings).size + kept < 8 * @owned(:siding, goes_to)
  needs: List<(Bool, Need, Gauge?)> = match job.task {
    :break_up | :fetch => [(has_place, :siding_space, here), (has_engine, :engine, here)]
    :assemble => [
      (@on(here, :departure).size < 8, :departure_track, here),
      (has_engine, :engine, here),
    ]
    :transship => [
      (@empty_for_crane(there) is not none, :empty_wagon, there),
      (doing < @owned(:crane), :crane, none),
    ]
    :swap_wheels => [
      (@owned(:wheel_set, there) > 0, :spare_wheels, there),
      (has_place, :siding_space, there),
      (doing < @owned(:jacks), :jacks, none),
    ]
    :adjust => [(has_place, :siding_space, there), (doing == 0, :changer, none)]
  }

  needs.filter(need => not need.0).map(((_, need, side)) => Shortage { need, side })
}

fn Model.most_urgent_job(self) -> Job? {
  var jobs = List<Job>()
  for id in 0..@wagons.size {
    if @next_job(id) is some(job) { jobs.push(job) }
  }

  for side in [Gauge.standard, :broad] {
    for kind in [Kind.ordinary, :adjustable] { jobs.append(@jobs_for_empties(side, kind)) }
  }

  jobs.sorted_by(job => @deadline(job.wagon)).first_where(job => @lacks(job).is_empty())
}

fn Model.start(edit self, job: Job) {
  (wagon, there) = (@wagons[job.wagon], across(job.side))
  var receiver: Int? = none
  minutes = match job.task {
    :break_up | :assemble | :adjust => 10
    :fetch => 15
    :swap_wheels => 90
    :transship => wagon.load?.cargo.crane_minutes else panic("a crane needs a load")
  }

  match job.task {
    :break_up | :fetch => @move(job.wagon, :sidings)
    :assemble => @move(job.wagon, :departure)
    :transship => {
      empty = @empty_for_crane(there) else panic("a crane needs an empty wagon")
      (@wagons[job.wagon].load, @wagons[empty].load, receiver) = (none, wagon.load, empty)
    }
    :swap_wheels | :adjust => {
      @wagons[job.wagon].side = there
      if wagon.load is none { @sent_today.increment((wagon.kind, job.side)) }
    }
  }

  @book(:handling, -prices.running_cost(job.task))
  if job.task is :transship and wagon.load is some(load) {
    @book(:damage, -load.cargo.crane_damage)
  }

  if job.task is :swap_wheels {
    @stock[(:wheel_set, there)] = @owned(:wheel_set, there) - 1
    @stock.increment((:wheel_set, job.side))
  }

  @running.push(Job { ..job, receiver, ends: @now + minutes })
}

// What a loaded wagon is waiting for. It's none while a machine or a train is moving it.
fn Model.cause_of_wait(self, id: Int) -> Shortage? {
  side = @wagons[id].side
  is_line_blocked = not @there_for(60, side, :inbound).is_empty()
  match @wagons[id].zone {
    :loading | :inbound if is_line_blocked => Shortage { need: :arrival_track, side }
    :loading | :departure if not @is_in_job(id) => Shortage { need: :train, side }
    else => @lacks(try @next_job(id))[0]
  }
}

fn Model.wait(edit self, load: Load, cause: Shortage) {
  @waited.get_or_insert(load.name(), Map()).get_or_insert(cause, 0) += 5
  @shortages.push(cause)
}

fn Model.record_waits(edit self) {
  @shortages = []
  for load in copy @backlog {
    need: Need = if @treatment(load) is :adjustable { :adjustable_wagon } else { :home_wagon }
    @wait(load, Shortage { need, side: load.origin })
  }

  for id in 0..@wagons.size {
    if @wagons[id].load is some(load) and @cause_of_wait(id) is some(cause) {
      @wait(load, cause)
      if @wagons[id].zone is :arrival | :sidings {
        @today.waited_in_yard.get_or_insert(cause, 0) += 5
      }
    }
  }
}

fn Model.end_day(edit self) {
  for load in @backlog + @wagons.filter_map(wagon => wagon.load) {
    if load.due < @now { @list_as_late(load, :overdue) }
  }

  for (item, _), count in copy @stock { @book(:upkeep, -count * item.upkeep) }
  for wagon in copy @wagons {
    @book(
      :upkeep,
      -(if wagon.kind is :ordinary { Item.wagon } else { Item.adjustable_wagon }).upkeep,
    )
  }

  for contract in copy @open_contracts { @judge(contract) }
  if @now == 14 * 1440 { @status = :season_over }
  if @cash < -1000 { @status = :bankrupt }
  @yesterday = replace(edit @today, Day {})
  @sent_today.clear()
}

pub fn Model.tick(edit self) {
  now = @now
  @running.retain(job => job.ends > now)
  while @orders.first()?.ordered == now { @backlog.push(@orders.remove(0)) }
  @lose_to_the_road()
  for side in Gauge.all { @end_journeys(side) }
  @load_wagons()
  for side in Gauge.all {
    @send_train(side, :departure, :outbound)
    @send_train(side, :loading, :inbound)
  }

  while @most_urgent_job() is some(job) { @start(job) }
  @record_waits()
  @now += 5
  if @now % 1440 == 0 { @end_day() }
}
