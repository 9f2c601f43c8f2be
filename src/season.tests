// Plays whole seasons with a random player, and checks the rules in NOTES.md after every step. The
// checks count things for themselves, and don't ask the yard or the dispatcher. Each step also has
// to do just what it does in model.tests.
import random
import ./cargo { Cargo, Treatment }
import ./clock
import ./dispatch { Task }
import ./equipment { Machine }
import ./fleet { Kind, Wagon, Zone }
import ./game { Game, Refusal, with_cash }
import ./gauge { Gauge }
import ./model { Day, Model }
import ./player { single_spaced }
import ./prices { Item }
import ./report
import ./sheet { Account, Late, Sheet }
import ./shipment { Need, Shipment }
import ./trade

type Move =
  | buy(Item, Gauge)
  | sell(Item, Gauge)
  | assign(Cargo, Treatment)
  | keep(Gauge, u8)
  | transfer(Kind, i8)
  | sign
  | assign_contract(is_newest: Bool, Treatment)

fn try_to_buy(edit game: Game, item: Item, side: Gauge) -> Bool {
  game.buy(item, side) catch _ { return false }
  true
}

fn try_to_sign(edit game: Game) -> Bool {
  game.sign() catch _ { return false }
  true
}

fn try_to_sell(edit game: Game, item: Item, side: Gauge) -> Refusal? {
  game.sell(item, side) catch refusal { return refusal }
  none
}

fn make(move: Move, edit game: Game, edit plain: Model) {
  match move {
    :buy(item, side) => expect try_to_buy(edit game, item, side) == plain.buy(item, side)
    :sell(item, side) => expect try_to_sell(edit game, item, side) == plain.sell(item, side)
    :assign(cargo, treatment) => {
      game.assign(cargo, treatment)
      plain.plan[cargo] = treatment
    }
    :keep(side, count) => {
      game.keep_empties(side, count)
      plain.keep[side] = count
    }
    :transfer(kind, eastward) => {
      game.change_transfer(kind, eastward)
      plain.eastward_per_day.get_or_insert(kind, 0) += eastward
    }
    :sign => expect try_to_sign(edit game) == plain.sign()
    :assign_contract(is_newest, treatment) => {
      days = plain.open_contracts
      day = (if is_newest { days.last() } else { days.first() }) else return
      game.assign_contract(day, treatment)
      plain.contract_plan[day] = treatment
    }
  }
}

fn is_busy(game: Game, id: Int) -> Bool {
  game.yard.running.any(work => work.job.wagon == id or work.receiver == id)
}

fn room(game: Game, side: Gauge, zone: Zone) -> Int {
  places = if zone is :sidings { 8 * game.yard.equipment.sidings.on(side) } else { 8 }
  places - game.fleet.wagons.count(wagon => wagon.track.gauge == side and wagon.track.zone == zone)
}

fn doing(game: Game, task: Task) -> Int { game.yard.running.count(work => work.job.task == task) }

fn idle_engines(game: Game, side: Gauge) -> Int {
  game.yard.equipment.engines.on(side) - game.yard.running.count(
    work => work.job.side == side and work.job.task is :break_up | :fetch | :assemble
  )
}

fn has_empty_for_crane(game: Game, side: Gauge) -> Bool {
  any id, wagon in game.fleet.wagons {
    wagon.is_on(side, :sidings)
      and wagon.kind is :ordinary
      and wagon.load is none
      and not is_busy(game, id)
  }
}

fn could_move(game: Game, wagon: Wagon) -> Bool {
  (here, there, built) = (wagon.wheels, wagon.wheels.other(), game.yard.equipment)
  if wagon.track.zone is :arrival {
    return idle_engines(game, here) > 0 and room(game, here, :sidings) > 2
  }

  load = wagon.load else return false
  if wagon.track.zone is not :sidings { return false }
  if load.origin != here {
    return idle_engines(game, here) > 0 and room(game, here, :departure) > 0
  }

  if wagon.kind is :adjustable {
    return doing(game, :adjust) == 0 and room(game, there, :sidings) > 0
  }

  plan = game.yard.plan
  treatment = if load.contract is some(offer) {
    plan.of_contract(offer.day)
  } else {
    plan.of(load.cargo)
  }

  if treatment is :move_cargo {
    return doing(game, :transship) < built.cranes and has_empty_for_crane(game, there)
  }

  doing(game, :swap_wheels) < built.jacks
    and game.fleet.spare_wheels.on(there) > 0
    and room(game, there, :sidings) > 0
}

// Each job has a machine of its own, which is one of those that have been built.
fn check_machines(game: Game) {
  var used = Set<(Machine, Size)>()
  for work in game.yard.running {
    machine: Machine = match work.job.task {
      :break_up | :fetch | :assemble => :engine(work.job.side)
      :transship => :crane
      :swap_wheels => :jacks
      :adjust => :changer
    }

    expect work.unit < game.yard.equipment.count(machine) and not used.has((machine, work.unit))
    used.add((machine, work.unit))
  }
}

// Each wagon in the sidings has a place of its own, in a siding that exists.
fn check_places(game: Game) {
  for side in Gauge.all {
    spots = game.fleet.ids_on(side, :sidings).map(id => game.fleet.wagons[id].spot)
    expect Set.of(spots).size == spots.size
    expect spots.all(spot => spot < 8 * game.yard.equipment.sidings.on(side))
  }
}

fn check_yard(game: Game) {
  for side in Gauge.all {
    for zone in [Zone.inbound, :arrival, :sidings, :departure, :outbound] {
      expect room(game, side, zone) >= 0
    }
  }

  for id, wagon in game.fleet.wagons {
    expect game.yard.running.count(work => work.job.wagon == id or work.receiver == id) <= 1
    expect is_busy(game, id) or not could_move(game, wagon)
    if wagon.track.zone is :departure | :outbound and wagon.load is some(load) {
      expect load.origin != wagon.wheels
    }
  }
}

// The same jobs have started in the same order, and every wagon, load and spare is in its place.
fn compare_yard(game: Game, plain: Model) {
  expect game.yard.running.map(work => model.Job {
    task: work.job.task,
    wagon: work.job.wagon,
    side: work.job.side,
    receiver: work.receiver,
    ends: work.ends,
  }) == plain.running

  expect game.fleet.wagons.map(
    wagon => (wagon.kind, wagon.wheels, wagon.track.zone, wagon.load?.label())
  ) == plain.wagons.map(wagon => (wagon.kind, wagon.side, wagon.zone, wagon.load?.name()))
  expect game.shippers.backlog.map(order => order.label()) == plain.backlog.map(load => load.name())
  for side in Gauge.all {
    expect game.fleet.spare_wheels.on(side) == plain.owned(:wheel_set, side)
  }
}

fn compare_shortages(game: Game, plain: Model) {
  expect game.shortages.size == plain.shortages.size
  for cause in Set.of(plain.shortages) {
    expect (cause, game.shortages.count(other => other == cause))
      == (cause, plain.shortages.count(other => other == cause))
  }
}

// The same contracts are open, with the same loads on time and the same misses so far.
fn compare_contracts(game: Game, plain: Model) {
  open_contracts = game.contracts.in_stage(:open)
  expect open_contracts.map(contract => Int(contract.offer.day)) == plain.open_contracts
  for contract in open_contracts {
    misses = contract.misses(game.shippers.outstanding(game.fleet), game.now)
    expect (Int(contract.on_time), Int(misses)) == plain.tally(contract.offer.day)
  }
}

fn compare_accounts(page: Sheet, plain: Day) {
  for account in Account.all {
    expect (account, page.amount(account)) == (account, plain.amounts.get(account) else 0)
  }
}

// The same shipments are late, and each has waited just as long for each cause, on each side.
fn compare_sheet(page: Sheet, plain: Day) {
  compare_accounts(page, plain)
  expect (page.on_time, page.late.size) == (plain.on_time, plain.late.size)
  expect page.late.map(entry => -entry.minutes_late).is_sorted()
  expect page.verdicts.map(verdict => model.Verdict {
    contract: verdict.offer.day,
    outcome: verdict.stage.name,
    on_time: verdict.on_time,
    misses: verdict.misses,
  }) == plain.verdicts

  expected = plain.late.sorted_by(entry => entry.name)
  for index, entry in page.late.sorted_by(listed => listed.shipment.label()) {
    expect model.Late {
      name: entry.shipment.label(),
      outcome: entry.outcome,
      minutes_late: entry.minutes_late,
      waited: Map.of(entry.shipment.waits.longest_first(), wait => (wait.shortage, wait.minutes)),
    } == expected[index]
  }
}

// The screen names the model's hold-up exactly when the sheet is backed up, and then gives no
// advice to spend money on the queue behind it.
fn compare_advice(game: Game, page: Sheet, plain: Day) {
  causes = page.causes().first_items(3)
  is_backed_up = causes.any(cause => cause.shortage.need is :arrival_track | :siding_space)
  hold_up = if is_backed_up { plain.hold_up() } else { none }
  var expected = List<Text>()
  if hold_up is some((cause, minutes)) {
    expected.push("The yard backed up behind:")
    expected.push("{cause.title()} {clock.span(minutes)} {report.usual_advice(cause.need)}")
  }

  expected.push(
    if plain.late.is_empty() {
      "Nothing was late."
    } else {
      "In all, the late shipments waited longest for:"
    }
  )
  for cause in causes {
    need = cause.shortage.need
    advice = if hold_up is not none and need is :arrival_track | :siding_space | :home_wagon {
      "Clear the hold-up above first."
    } else {
      report.usual_advice(need)
    }

    expected.push("{cause.shortage.title()} {clock.span(cause.minutes)} {advice}")
  }

  rows = report.advice_rows(game, page.day).filter(row => not row.is_blank())
  expect rows.map(row => single_spaced(row)) == expected
  expect report.screen(game, page.day)[23].ends_with("q quit")
}

fn minutes_waited(shipment: Shipment) -> Int {
  shipment.waits.longest_first().sum(wait => wait.minutes)
}

// All of a late delivery's time is either a named wait, or two journeys, two shunts and a
// treatment. A shipment that hasn't arrived has been through only some of those.
fn check_explained(entry: Late) {
  load = entry.shipment
  moving = load.due() - load.ordered + entry.minutes_late - minutes_waited(load)
  whole_trips = [load.cargo.crane_minutes, 90, 10].map(treatment => 2 * 60 + 2 * 10 + treatment)
  expect minutes_waited(load) > 0
  expect whole_trips.any(trip => if entry.outcome is :delivered {
    moving == trip
  } else {
    0 <= moving <= trip
  })
}

fn check_sheets(game: Game, starting_cash: Int) {
  outstanding = game.shippers.outstanding(game.fleet)
  closed_late =
    game.sheets.flat_map(sheet => sheet.late.filter(entry => entry.outcome is not :overdue))
  numbers =
    outstanding.map(shipment => shipment.label()) + closed_late.map(entry => entry.shipment.label())
  expect Set.of(numbers).size == numbers.size
  expect numbers.size + game.sheets.sum(sheet => sheet.on_time)
    == trade.orders(game.seed).count(order => order.ordered < game.now)
      + game.contracts.all.sum(contract => contract.ordered)

  last = game.sheets[game.sheets.size - 1]
  for shipment in outstanding {
    expect last.late.any(entry => entry.shipment.label() == shipment.label())
      == (shipment.due() < game.now)
    expect game.now <= shipment.due() + 30 * clock.hour
  }

  for entry in last.late { check_explained(entry) }

  expect game.cash()
    == starting_cash + game.sheets.sum(sheet => Account.all.sum(account => sheet.amount(account)))
}

// Plays a season to its end, and makes a move every `interval` minutes for as long as there are
// any. The `opening` moves are all made before the clock starts.
fn play(take start: Game, moves: [Move], opening: [Move] = [], interval: Int = 120) -> Game {
  starting_cash = start.cash()
  var plain = Model.new(start.seed, starting_cash), game = start
  for move in opening { make(move, edit game, edit plain) }
  while game.status is :playing {
    if game.now % interval == 0 and moves.get(game.now / interval) is some(move) {
      make(move, edit game, edit plain)
      check_machines(game)
      check_places(game)
    }

    game.tick()
    plain.tick()
    check_yard(game)
    check_machines(game)
    compare_yard(game, plain)
    compare_shortages(game, plain)
    compare_contracts(game, plain)
    compare_accounts(game.today, plain.today)
    expect (game.cash(), game.status) == (plain.cash, plain.status)
    if game.now % clock.day == 0 {
      check_sheets(game, starting_cash)
      page = game.sheets[game.sheets.size - 1]
      compare_sheet(page, plain.yesterday)
      compare_advice(game, page, plain.yesterday)
    }
  }

  game
}

fn pick<T: Copy>(edit rng: random.Rng, choices: [T]) -> T { choices[rng.below(choices.size)] }

// Enough moves for a season. Each player has its own taste for buying, and buys only some kinds of
// item, so that different things run short in different seasons.
fn random_moves(seed: Int) -> List<Move> {
  var rng = random.new(seed), moves = List<Move>()
  items = rng.sample(Item.all, rng.between(1, Item.all.size))
  percent_buying = rng.below(60)
  for _ in 0..trade.season_days * 12 {
    side = pick(edit rng, Gauge.all)
    moves.push(
      if rng.below(100) < percent_buying {
        :buy(pick(edit rng, items), side)
      } else {
        match rng.below(3) {
          0 => :assign(pick(edit rng, Cargo.all), pick(edit rng, Treatment.all))
          1 => :keep(side, u8(rng.below(7)))
          else => :transfer(pick(edit rng, Kind.all), i8(rng.between(-4, 4)))
        }
      }
    )
  }

  moves
}

// The player starts with too much money to go bankrupt, and so meets the heaviest trade.
fn random_season(seed: Int) -> Game { play(with_cash(seed, 1_000_000), random_moves(seed)) }

// This player also tries to sign most offers, and changes its contracts' treatments. Its yard
// starts with a random amount of extra equipment, so that some contracts are kept and some are
// broken.
fn random_season_with_contracts(seed: Int) -> Game {
  var rng = random.stream(seed, 2), moves = random_moves(seed)
  for day in 0..trade.season_days {
    for _ in 0..2 { moves[12 * day + rng.below(12)] = :sign }
    moves[12 * day + rng.below(12)] =
      :assign_contract(rng.chance(0.5), pick(edit rng, Treatment.all))
  }

  var opening = List<Move>()
  for _ in 0..rng.below(5) {
    for item in Item.all + List.filled(5, Item.wagon) + List.filled(5, Item.wheel_set) {
      for side in Gauge.all { opening.push(:buy(item, side)) }
    }
  }

  play(with_cash(seed, 1_000_000), moves, opening)
}

const minutes_between_deals = 25

// This player buys and sells at all times of day. It tries to sell more often than it buys, so its
// yard stays small and crowded.
fn random_deals(seed: Int) -> List<Move> {
  var rng = random.stream(seed, 3), moves = List<Move>()
  others = random_moves(seed) + List.filled(20, Move.sign)
  for _ in 0..trade.season_days * clock.day by minutes_between_deals {
    item = pick(edit rng, [Item.crane, :jacks, :engine, :siding])
    side = pick(edit rng, Gauge.all)
    moves.push(match rng.below(10) {
      0..=2 => :buy(item, side)
      3..=8 => :sell(item, side)
      else => pick(edit rng, others)
    })
  }

  moves
}

// A checksum of each day's first six accounts, and of each late shipment with all of its waits. The
// first checksums below were recorded before the seventh account, Contracts, was added, and taking
// it in would change them. The cash that's checked beside each includes it.
fn checksum(game: Game) -> u64 {
  var record = ""
  for page in game.sheets {
    record.add("{Account.all[..6].map(account => page.amount(account))} {page.on_time} ")
    for entry in page.late {
      record.add("{entry.shipment.number} {entry.outcome} {entry.minutes_late} ")
      for wait in entry.shipment.waits.longest_first() {
        record.add("{wait.shortage.title()} {wait.minutes} ")
      }
    }
  }

  var sum: u64 = 0
  for byte in record.bytes { sum = sum *% 31 +% u64(byte) }
  sum
}

test "the rules hold whatever the player does" (seed: Int, moves: List<Move>) {
  set_time_limit(120s)
  _ = play(Game.new(seed), moves)
}

test "the rules hold through a whole season with one treatment for everything" {
  treatment = each(Treatment.all)
  _ = play(Game.new(each(1, 2)), Cargo.all.map(cargo => Move.assign(cargo, treatment)))
}

test "the rules hold through a whole season of random moves" (seed: Int) {
  set_time_limit(120s)
  expect random_season(seed).status == :season_over
}

test "the random seasons make late shipments wait for every kind of thing" {
  set_time_limit(120s)
  sheets = [1, 2, 3, 4].flat_map(seed => random_season(seed).sheets)
  needs = sheets.flat_map(sheet => sheet.causes().map(wait => wait.shortage.need))
  expect Need.all.filter(need => not needs.has(need)) == []
}

test "the rules hold through a whole season of random contracts" (seed: Int) {
  set_time_limit(120s)
  expect random_season_with_contracts(seed).status == :season_over
}

test "the random seasons keep, break and leave open contracts, with and without overdue loads" {
  set_time_limit(120s)

  // Few seasons keep a contract while one of its loads is overdue, and 94 is the first.
  sheets = [1, 2, 3, 4, 26, 94].flat_map(seed => random_season_with_contracts(seed).sheets)
  var seen = Set<(Text, Bool)>()
  for page in sheets {
    for verdict in page.verdicts {
      has_overdue = page.late.any(
        entry => entry.shipment.contract == verdict.offer and entry.outcome is :overdue
      )
      seen.add((verdict.stage.name, has_overdue))
    }
  }

  expect seen.size == 6
  expect sheets.any(page => page.verdicts.size == 2)
}

test "the rules hold through a whole season of random sales" (seed: Int) {
  set_time_limit(120s)
  game = play(with_cash(seed, 1_000_000), random_deals(seed), interval: minutes_between_deals)
  expect game.status == :season_over
}

test "the random sales renumber machines, move wagons, and meet the yard's three refusals" {
  set_time_limit(120s)
  var refusals = Set<Refusal>(), renumbered = 0, moved = 0
  for seed in 1..=4 {
    var game = with_cash(seed, 1_000_000), plain = Model.new(seed, 1_000_000)
    for move in random_deals(seed) {
      if move is :sell(item, side) {
        (running, wagons) = (copy game.yard.running, copy game.fleet.wagons)
        refusal = try_to_sell(edit game, item, side)
        expect refusal == plain.sell(item, side)
        if refusal is some(reason) { refusals.add(reason) }
        renumbered += game.yard.running.count(work => not running.has(work))
        if game.fleet.wagons != wagons { moved += 1 }
      } else {
        make(move, edit game, edit plain)
      }

      for _ in 0..minutes_between_deals by clock.step {
        game.tick()
        plain.tick()
      }
    }
  }

  expect renumbered > 0 and moved > 0
  var expected = Set.of([Refusal.last_day, :all_busy(:crane), :all_busy(:jacks)])
  for side in Gauge.all {
    expected.extend([:all_busy(:engine(side)), :no_room(side), :could_jam(side)])
    for item in [Item.crane, :jacks, :engine, :siding] { expected.add(:last_one(item, side)) }
  }

  expect refusals == expected
}

// These figures were recorded before there were contracts.
test "with nothing signed, every shipment, wait and dollar is as it was" {
  set_time_limit(120s)
  seasons = [random_season(1), random_season(2), play(Game.new(3), [])]
  expect seasons.map(game => (game.cash(), checksum(game)))
    == [(985274, 13017529034898077498), (968092, 8319652130364099899), (-3079, 9596987950085950438)]
}

// These figures were recorded before anything could be sold.
test "with nothing sold, every shipment, wait and dollar is as it was" {
  set_time_limit(120s)
  seasons = [1, 2, 3].map(seed => random_season_with_contracts(seed))
  expect seasons.map(game => (game.cash(), checksum(game))) == [
    (1004830, 3113298610807286458),
    (965366, 9391953413952497310),
    (969363, 15060749853867182033),
  ]
}
