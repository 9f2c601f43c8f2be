import random
import ./balance
import ./cargo { Cargo }
import ./game { Item }
import ./gauge { Gauge }
import ./offers { Customer }
import ./player { Player, build_keys, contract_keys, down, left, right, single_spaced, up }
import ./shipment { Shipment }

test "the clock runs only when it isn't paused, at the chosen speed" {
  var player = Player.new()
  expect player.wait(600ms).contains("Day 1 of 14  00:00  PAUSED  $3,000")
  _ = player.press(" ")
  expect player.wait(1200ms).contains("00:50  ▶▶ ")
  _ = player.press(" ++ ")
  expect player.wait(360ms).contains("01:50  ▶▶▶")
}

test "a small window says what it needs, and the game waits" {
  var player = Player.new()
  _ = player.press(" ")
  player.session.resize(each((79, 24), (80, 23)))
  expect player.wait(600ms).contains("needs 80 columns") and player.app.game.now == 0
}

test "the arrows assign a treatment to the selected cargo" {
  var player = Player.new()
  expect player.press(up + left).contains("‹ adjustable wagon ›")
  _ = player.press(up + right)
  expect Cargo.all.map(cargo => player.app.game.yard.plan.of(cargo))
    == [:move_cargo, :move_cargo, :move_cargo, :swap_wheels, :adjustable]
}

test "Enter buys on the chosen side, until the money runs out" {
  var player = Player.new()
  expect player.press("\r").contains("$3,000")
  expect player.press("2" + down + down + right + "\r").contains("Bought: shunting engine (east)")
  expect player.press("\r\r\r\r").contains("You're $500 short")
  expect player.app.game.owned(:engine, :broad) == 5
    and player.app.game.owned(:engine, :standard) == 1
}

test "standing orders point the way of the arrows, and no fewer than none are kept" {
  var player = Player.new()
  screen =
    player.press("\t\t" + left.repeat(3) + down + right + down + left.repeat(2) + down + right)
  expect screen.contains("only room for 3 to 4")
  expect screen.contains("2 a day west") and screen.contains("1 a day east")
  expect Gauge.all.map(side => player.app.game.yard.empties.keep.on(side)) == [0, 3]
}

test "the yard's screen counts the shipments that are held up, by cause" {
  var player = Player.new()
  player.app.game = game.with_orders(List.filled_by(23, number => Shipment {
    number,
    cargo: :oil,
    origin: :broad,
    ordered: 0,
  }))

  player.app.game.tick()

  // Twenty are loaded, and those only wait for a train.
  expect player.screen().contains("Waiting for: east wagon to load ×3\n")
}

test "any keys at any size leave a screen that can be drawn" (choices: List<u8>, extra: (u8, u8)) {
  var player = Player.new((80 + Int(extra.0) / 8, 24 + Int(extra.1) / 8))
  for choice in choices.first_items(60) {
    events = player.session.active_events()
    player.session.send_event(events[choice % events.size])
    screen = player.wait(120ms)
    if player.session.has_quit() { return }
    expect screen.contains("q quit") and not screen.contains("…")
  }
}

test "the Contracts tab shows today's and tomorrow's offers with their terms, up to day 10" {
  terms = Map.of_pairs([
    (Customer.grocer, "Grocer Fruit 4 WAY 4h 1 $1,000 $3,000"),
    (Customer.car_plant, "Car plant Machines 8 WAY 4h 2 $3,000 $6,000"),
    (Customer.port, "Port Containers 24 WAY 5h 6 $2,000 $4,000"),
    (Customer.refinery, "Refinery Oil 12 WAY 7h 2 $2,000 $3,000"),
    (Customer.mill, "Mill Grain 36 WAY 10h 4 $2,000 $4,000"),
  ])
  rows = offers.draw(1).map(offer => {
    row = terms.get(offer.customer) else panic("every customer has terms")
    row.replace("WAY", if offer.origin is :standard { "east" } else { "west" })
  }) + List.filled(5, Text("No offer"))

  var player = Player.new()
  player.app.game = game.with_cash(1, 90_000)
  _ = player.press(each("4", "\t\t\t"))
  for day in 1..=14 {
    expect single_spaced(player.screen()).contains("▸Today {rows[day - 1]} Tomorrow {rows[day]} ")
    _ = player.press("m ")
  }
}

test "Enter signs today's offer and takes its bond, just once" {
  var player = Player.new()
  expect player.press("4\r").contains("PAUSED  $2,000")
  expect player.screen().contains("$1,000 $3,000  signed")
  expect player.press("\r").contains("You've already signed this offer")
  expect player.app.game.cash() == 2000
  expect player.app.game.today.amount(:contracts) == -1000
}

test "signing is refused with its reason" {
  var player = Player.new()
  expect player.press("2\r\r" + down.repeat(3) + "\r4\r").contains("You're $300 short")

  player.app.game = game.with_cash(1, 90_000)
  expect player.press("\rm \r").contains("Signed")
  player.app.game = game.with_two_contracts(1, 90_000)
  expect player.press("\r").contains("Two contracts are open already")

  player.app.game = game.with_cash(1, 90_000)
  expect player.press("m ".repeat(10) + "\r").contains("There's no offer today")
  expect player.press("m ".repeat(4) + "\r").contains("Contracts    The season is over")
}

test "the arrows on a contract's row change its treatment, and no other" {
  var player = Player.new()
  _ = player.press("4" + left + "\r" + left)
  expect player.app.game.yard.plan.of_contract(1) == :move_cargo
  expect single_spaced(player.press(down + left))
    .contains("▸#1 eastbound Grocer 2 to 4 ‹ adjustable wagon ›")
  expect player.app.game.yard.plan.of(:fruit) == :move_cargo

  // The cursor stays there overnight, where Enter signs nothing.
  expect player.press("m \r" + left).contains("‹ swap the wheels  ›")
  expect player.app.game.contracts.open().size == 1
  expect player.press(down).contains("▸Today")
}

test "the net loads count a contract's under its own treatment, and the forecast leaves them out" {
  var player = Player.new(), unsigned = Player.new()
  expect not player.press("4\r" + down + left + "3").contains("4 a day east")
  expect single_spaced(player.press("m "))
    .contains("net loads: none Send adjustable empties over none net loads: 4 a day east")
  expect player.press("1").lines()[16..] == unsigned.press("m ").lines()[16..]
}

// Signs day 1's Grocer, and sets its treatment to adjustable wagons.
const adjustable_grocer = "4\r" + down + left

// Buys a crane, and sends four adjustable empties a day west.
const crane_and_empties = "2\r3" + up + left + left + left + left

test "with nothing signed, the Contracts account is empty" {
  var player = Player.after(1, "m m m ")
  words = player.sheet()
  expect words.contains(" $0 $0 $6,474 Busy ") and not words.contains("Grocer:")
}

test "the crane is too slow for the Grocer, who breaks the contract and orders no more" {
  var player = Player.after(1, "4\r\r")
  first = player.sheet()
  expect first.contains(" -$1,000 $2,996 Busy ")
  expect first.contains("#1 eastbound Grocer: open, with 0 on time and 0 misses (1 allowed)")
  second = player.sheet(3800)
  expect second.contains("#1 eastbound Grocer: broken, with 0 on time and 4 misses")
  for number in 1..=4 { expect second.contains("#1/{number} → Fruit 1h arrived ") }
  expect not player.sheet(5112).contains("#1/")
  expect player.app.game.contracts.all[0].ordered == 4
}

test "a broken contract's loads still travel, by its last treatment, and are fined" {
  var player = Player.after(1, adjustable_grocer + "m 3")
  expect player.app.game.yard.plan.of(:fruit) == :move_cargo
  expect player.screen().contains("net loads: 4 a day east")
  second = player.sheet(4248)
  expect second.contains("#1/3 → Fruit 8h overdue west adjustable wagon 12h ")
  expect second.contains("#1/4 → Fruit 2h overdue ")
  expect second.contains("Grocer: broken, with 2 on time and 2 misses")
  expect not player.screen().contains("a day east")
  third = player.sheet(5337)
  for number in [3, 4] { expect third.contains("#1/{number} → Fruit 24h lost ") }
}

test "a kept contract pays its bond and bonus once, and earlier sheets stay as they were" {
  var player = Player.after(1, adjustable_grocer + crane_and_empties + "m m ")
  expect player.sheet().contains("Grocer: open, with 8 on time and 0 misses")
  fourth = player.sheet()
  expect fourth.contains("Grocer: kept, with 12 on time and 0 misses")
  expect fourth.contains(" $4,000 $13,170 Busy ")
  expect not player.sheet().contains("Grocer:")
  expect player.app.game.sheets[4].amount(:contracts) == 0
  expect player.press("s" + left + left).contains("Grocer: open, with 8 on time and 0 misses")
}

test "a contract is kept with as many misses as it allows" {
  var player = Player.after(3, adjustable_grocer + crane_and_empties + "m m ")
  expect player.sheet().contains("#1/7 → Fruit 1h arrived ")
  expect player.sheet(12_905).contains("Grocer: kept, with 11 on time and 1 miss (1 allowed)")
}

test "misses add up from day to day" {
  var player = Player.after(11, adjustable_grocer + crane_and_empties + "m ")
  second = player.sheet()
  expect second.contains("#1/4 → Fruit 1h arrived ") and second.contains("Grocer: open")
  third = player.sheet()
  expect third.contains("#1/5 → Fruit 1h arrived ")
  expect third.contains("Grocer: broken, with 6 on time and 2 misses")
  _ = player.sheet(7646)
}

test "a contract's row counts a load as soon as it's overdue, and goes when it's settled" {
  var player = Player.after(1, adjustable_grocer + "m ")
  while player.app.game.now < clock.day + 16 * clock.hour { player.app.tick() }
  expect single_spaced(player.screen()).contains("‹ adjustable wagon › 2 of 12 0 (1 allowed) ")
  player.app.tick()
  expect single_spaced(player.screen()).contains("‹ adjustable wagon › 2 of 12 1 (1 allowed) ")

  screen = player.press("m " + left)
  expect screen.contains("▸Today") and screen.contains("No contract is open")
  expect player.app.game.yard.plan.of_contract(1) == :adjustable
}

// Whatever doesn't fit in its place ends in an ellipsis.
fn check_fit(screen: Str) {
  expect screen.lines().filter(row => row.contains("…")) == []
  expect screen.lines()[23].ends_with("q quit")
}

test "no tab or sheet is cut off, in a yard that thrives on contracts or one that's swamped" {
  set_time_limit(120s)
  (seed, is_thriving) = (each(5, 4_294_967_295), each(true, false))
  var player = Player.new()
  player.app.game = if is_thriving { Game.new(seed) } else { game.with_cash(seed, 99_000) }
  while player.app.game.status is :playing {
    if is_thriving {
      balance.trade_with_contracts(edit player.app.game)
    } else {
      player.app.sign_offer()
    }

    player.app.tick()
    if player.app.screen is :sheet(_) {
      check_fit(player.screen())
      _ = player.press(" ")
    }

    if player.app.game.now % (3 * clock.hour) == 0 {
      for keys in ["1", "2", "3", "4" + up] { check_fit(player.press(keys)) }
    }
  }
}

test "the line of waits shows whole causes, and counts those that don't fit" {
  var player = Player.new(), longest = 0
  for _ in 0..6 * clock.day by clock.step {
    player.app.game.tick()
    var counts = Map<Text, Int>()
    for cause in player.app.game.shortages {
      if cause.need is not :train { counts.increment(cause.title()) }
    }

    if counts.is_empty() { continue }
    screen = player.screen()
    (list, rest) = screen.lines()[14].trim_prefix("Waiting for: ").cut_text(", and ")
    shown = list.split_text(", ").list()
    expect shown.all(item => counts.any((cause, count) => item == "{cause} ×{count}"))
    expect (rest else "0 more") == "{counts.size - shown.size} more"
    longest = max(longest, counts.size - shown.size)
  }

  expect longest > 0
}

test "x sells a crane, which leaves the map and the day's upkeep" {
  var player = Player.new()
  expect player.notice("2") == "↑↓ item  ←→ side  Enter buy  x sell"
  expect player.press("\r").count("─ crane ═") == 2
  expect player.notice("x") == "Sold: crane for $500"
  expect player.screen().contains("PAUSED  $2,500") and player.screen().count("─ crane ═") == 1
  words = player.sheet()
  expect words.contains(" -$440 -$500 $0 $3,496 Busy ") and words.contains(" cranes 81% ")
}

test "an engine or a siding is sold on the chosen side, unless it's the last there" (seed: Int) {
  var player = Player.after(seed, "2" + down + down + right + "\r" + down + "\r")
  expect player.notice(left + "x") == "You need your last siding (west)"
  expect player.notice(up + "x") == "You need your last engine (west)"
  expect player.app.game.cash() == 2000
  expect player.notice(right + "x") == "Sold: engine (east) for $350"
  expect player.app.game.cash() == 2350
  expect player.notice(down + "x") == "Sold: siding (east) for $150"
  expect player.notice("x") == "You need your last siding (east)"
  expect player.app.game.cash() == 2500

  var untouched = Player.after(seed, "")
  expect player.screen().lines()[1..14] == untouched.screen().lines()[1..14]
}

test "sales can put Purchases above zero, and leave yesterday's sheet as it was" {
  var player = Player.after(1, "2" + down + "\r\r")
  expect player.sheet().contains(" -$480 -$800 $0 $3,156 Busy ")
  first = player.press("s")
  for keys in [" x", "x"] { expect player.notice(keys) == "Sold: jacks for $200" }
  expect player.notice("x") == "You need your last jacks"
  expect player.screen().contains("Day 2 of 14  00:00  PAUSED  $3,556")
  expect player.sheet().contains(" -$440 $400 $0 $4,496 Busy ")

  // Below these rows is the outlook, which is always the present day's.
  expect player.press("s" + left).lines()[..21] == first.lines()[..21]
}

test "a sale can raise the cash for a bond" (seed: Int) {
  var player = Player.after(seed, "2\r\r" + down.repeat(3) + "\r")
  expect player.notice("4\r") == "You're $300 short"
  expect player.notice("2x4\r") == "Signed, and the bond is paid"
  expect player.app.game.cash() == 200
}

test "nobody buys a wheel set or a wagon" (seed: Int) {
  var player = Player.after(seed, "2" + up.repeat(each(1..=3)) + each(left, right))
  expect player.notice("x") == "Nobody buys wagons or wheel sets"
  expect player.app.game.cash() == 3000
}

test "x does nothing on another tab, on a sheet, in the help or at the quit question" {
  var player = Player.after(1, "2\r"), other = Player.after(1, "2\r")
  keys = each("1", "3", "4", "m", "?", "?" + right, "q")
  expect player.press(keys + "x") == other.press(keys)
  expect player.press("x") == other.screen()
  expect (player.app.game.cash(), player.app.notice) == (other.app.game.cash(), other.app.notice)
  expect player.app.game.owned(:crane, :standard) == 2
}

test "jacks can be sold to the end of day 13, but not on the last day or after it" {
  var player = Player.new()
  player.app.game = game.with_cash(1, 90_000)
  _ = player.press("2" + down + "\r\r" + "m ".repeat(12))
  for _ in 0..each(0, 287) { player.app.tick() }
  cash = player.app.game.cash()
  expect player.notice("x") == "Sold: jacks for $200" and player.app.game.cash() == cash + 200
  expect player.press("m ").contains("Day 14 of 14  00:00")
  expect player.notice("x") == "You can't sell on the last day"
  expect player.notice("m x") == "The season is over"
  expect player.app.game.owned(:jacks, :standard) == 2
}

test "a sale of something that's in use gives its reason, and changes nothing" {
  (season, row, reason) = each(
    (game.with_busy_cranes(), 0, "They're all busy. Let a job finish"),
    (game.with_stuck_loads(7, 2), 3, "That side's wagons wouldn't fit"),
    (game.with_stuck_loads(7, 0), 3, "The loads there could jam the yard"),
  )
  var player = Player.new()
  player.app.game = season
  before = player.press("2" + down.repeat(row))
  expect player.notice("x") == reason
  expect player.press(down + up) == before
}

// Returns the line under the offers after these keys.
fn Player.warning(edit self, keys: Str) -> Text { @press(keys).lines()[19] }

const crane_for_grocer = `"Move the cargo" is too slow for the Grocer. Use "adjustable wagon".`
const jacks_for_grocer = `"Swap the wheels" is too slow for the Grocer. Use "adjustable wagon".`

test "an unsigned offer's warning goes by its cargo's treatment" {
  var player = Player.new()
  expect player.warning("4") == crane_for_grocer
  expect player.warning("1" + up + right + "4") == jacks_for_grocer
  expect player.warning("1" + up + right + "4") == ""
}

test "I can sign despite the warning, which then goes by the contract's own treatment" {
  var player = Player.new()
  expect player.warning("4\r") == crane_for_grocer and player.app.game.cash() == 2000
  expect player.warning("1" + up + left + "4") == crane_for_grocer
  expect player.warning(down + right) == jacks_for_grocer
  expect player.warning(right) == ""
  expect player.warning("1" + up + right + "4") == "" and player.screen().contains("▸Today")
}

test "each offer warns of just the treatments that are too slow for its customer" {
  warnings = Map.of_pairs([
    (Customer.grocer, [crane_for_grocer, jacks_for_grocer, ""]),
    (
      Customer.car_plant,
      [
        `"Move the cargo" is too slow for the Car plant. Use "adjustable wagon".`,
        `"Swap the wheels" is too slow for the Car plant. Use "adjustable wagon".`,
        "",
      ],
    ),
    (Customer.port, ["", `"Swap the wheels" is too slow for the Port. Use "move the cargo".`, ""]),
    (Customer.refinery, ["", "", ""]),
    (Customer.mill, ["", "", ""]),
  ])
  season = offers.draw(1)
  expect season[1..4].map(offer => offer.customer) == [:port, :car_plant, :refinery]

  var player = Player.new()
  player.app.game = game.with_cash(1, 90_000)
  for offer in season {
    for expected in warnings.get(offer.customer) else panic("every customer is listed") {
      expect player.warning("4") == expected
      _ = player.press("1" + down.repeat(Int(offer.customer.cargo)) + right)
    }

    _ = player.press("m ")
  }

  expect player.warning("4") == "" and player.screen().contains("▸Today    No offer")
}

test "the warning is about the selected row" {
  var player = Player.new()
  player.app.game = game.with_two_contracts(1, 90_000)
  expect player.warning("4").contains("for the Car plant")
  expect player.warning(down) == ""
  expect player.warning(right) == crane_for_grocer
  expect player.warning(down) == ""
  expect player.warning(right).contains("for the Port")
  expect player.warning(down).contains("for the Car plant")
}

// Lets the clock run until this many minutes into the day, and returns what's beside the tabs.
fn Player.notice_at(edit self, minutes: Int) -> Text {
  if @app.is_paused { _ = @press(" ") }
  while @app.game.now % clock.day < minutes { _ = @wait(30ms) }
  @notice("")
}

test "while I'm short the figure follows my cash, and then the line of keys is back" {
  var player = Player.new()
  expect player.notice("2\r\r\r\r") == "You're $1,000 short"
  expect player.notice_at(5) == "You're $1,012 short"
  expect player.notice_at(17 * 60) == "You're $212 short"
  expect player.notice_at(17 * 60 + 5) == build_keys and player.app.game.cash() == 1196
}

test "a refusal to sell a busy crane goes when a job ends, and doesn't come back" {
  var player = Player.new()
  expect player.notice("2\rm x") == "They're all busy. Let a job finish"
  expect player.notice_at(30) == "They're all busy. Let a job finish"
  expect player.notice_at(35) == build_keys
  expect player.notice_at(40) == build_keys
  expect player.notice("x") == "They're all busy. Let a job finish"
}

test "a refusal goes when I change side" {
  var player = Player.after(1, "2" + down.repeat(3) + right + "\r")
  expect player.notice(left + "x") == "You need your last siding (west)"
  expect player.notice(left) == "You need your last siding (west)"
  expect player.notice(right) == build_keys
  expect player.notice(left) == build_keys
}

test "a refusal stays while its own reason is true, even once an earlier one is too" {
  var player = Player.new()
  player.app.game = game.with_stuck_loads(7, 0)
  expect player.notice("2" + down.repeat(3) + "x") == "The loads there could jam the yard"
  player.app.game.keep_empties(:standard, 2)
  expect player.notice_at(9 * 60) == "The loads there could jam the yard"
  expect player.notice("x") == "That side's wagons wouldn't fit"
}

// Whether every machine of the selected kind has a job that hasn't ended.
fn are_all_busy(season: Game, item: Item, side: Gauge) -> Bool {
  busy = season.yard.running.count(
    work => work.ends > season.now and match work.job.task {
      :transship => item is :crane
      :swap_wheels => item is :jacks
      :break_up | :fetch | :assemble => item is :engine and work.job.side == side
      :adjust => false
    }
  )

  item is :crane | :jacks | :engine and busy == season.owned(item, side)
}

// Every refusal that would be true of the selected row now, worked out from the rules in NOTES.md.
fn true_refusals(state: App) -> List<Text> {
  (season, item, side) = (state.game, Item.all[state.row], state.side)
  contract = season.contracts.offered_on(season.today.day)
  price = if state.tab is :build { item.price } else { contract?.offer.customer.bond else 0 }
  name = if item.for_one_side { "{item.name} ({side.side})" } else { "{item.name}" }
  standing = season.fleet.wagons.filter(wagon => wagon.is_on(side, :sidings))
  uncrossed = standing.count(wagon => wagon.load?.origin == side)
  places_left = 8 * (season.owned(:siding, side) - 1)
  refusals: List<(Text, Bool)> = [
    ("You're {dollars(price - season.cash())} short", season.cash() < price),
    ("The season is over", season.status is not :playing),
    ("You can't sell on the last day", season.today.day == 14),
    ("Nobody buys wagons or wheel sets", item is :wheel_set | :wagon | :adjustable_wagon),
    ("You need your last {name}", season.owned(item, side) == 1),
    ("They're all busy. Let a job finish", are_all_busy(season, item, side)),
    ("That side's wagons wouldn't fit", item is :siding and standing.size > places_left),
    ("The loads there could jam the yard", item is :siding and uncrossed > places_left - 2),
    ("There's no offer today", contract is none),
    ("You've already signed this offer", contract?.stage is some(:open)),
    ("Two contracts are open already", season.contracts.open().size == 2),
  ]
  refusals.filter(refusal => refusal.1).map(refusal => refusal.0)
}

// A notice without its figure.
fn gist(notice: Str) -> Text {
  if notice.ends_with(" short") { "short" } else { notice }
}

fn is_refusal(notice: Str) -> Bool {
  not ["↑↓", "Bought: ", "Sold: ", "Signed, "].any(start => notice.starts_with(start))
}

// Checks that `before` has stayed if it should, and otherwise has given way to the line of keys.
fn Player.check_notice(edit self, before: Str, should_go: Bool) -> Text {
  expected: Text? = if should_go {
    none
  } else if is_refusal(before) {
    true_refusals(@app).first_where(refusal => gist(refusal) == gist(before))
  } else {
    before
  }

  shown = @notice("")
  expect shown == (expected else if @app.tab is :build { build_keys } else { contract_keys })
  shown
}

// Tries to buy, sell or sign at random, and after each try watches the notice as the clock runs and
// the arrows are pressed. Returns the refusals that went as the clock ran, with their tabs.
fn watch_refusals(seed: Int, days: Int) -> Set<Text> {
  var player = Player.after(seed, ""), rng = random.new(seed), lapsed = Set<Text>()
  while player.app.game.today.day <= days and player.app.game.status is :playing {
    if rng.below(3) == 0 {
      game.restock(edit player.app.game, 1000 * rng.below(4) - rng.below(100))
      for side in Gauge.all { player.app.game.keep_empties(side, rng.below(3)) }
    }

    row = "2" + down.repeat([0, 0, 1, 2, 3, 3, 3, 4, 6][rng.below(9)])
    keys = [row + left + "x", row + right + "x", row + "\r", "4\r"]
    var notice = player.notice(keys[rng.below(keys.size)])
    if is_refusal(notice) { expect true_refusals(player.app).has(notice) }
    for _ in 0..rng.below(30) {
      before = copy notice
      if rng.below(30) == 0 {
        side = player.app.side
        _ = player.press(if rng.below(2) == 0 { left } else { right })
        notice = player.check_notice(before, is_refusal(before) and player.app.side != side)
        continue
      }

      player.app.tick()
      is_midnight = player.app.screen is :sheet(_)
      if is_midnight { _ = player.press(" ") }
      notice = player.check_notice(before, is_midnight)
      if gist(notice) != gist(before) and not is_midnight {
        lapsed.add("{player.app.tab.title}: {gist(before)}")
      }

      if player.app.game.status is not :playing { break }
    }
  }

  lapsed
}

test "a refusal stays for just as long as it's true, figure and all, and other notices stay" (
  seed: Int,
) {
  set_time_limit(120s)
  _ = watch_refusals(seed, 5)
}

test "those random players see each kind of refusal stop being true" {
  set_time_limit(120s)
  var lapsed = Set<Text>()
  for seed in 1..=3 { lapsed.add_all(watch_refusals(seed, 14)) }
  expect lapsed.keys().sorted() == [
    "Build: That side's wagons wouldn't fit",
    "Build: The loads there could jam the yard",
    "Build: They're all busy. Let a job finish",
    "Build: short",
    "Contracts: short",
  ]
}

test "- and = change the speed, and stop at the slowest and the fastest" {
  var player = Player.new()
  expect player.press("-- ").contains("00:00  ▶ ")
  expect player.wait(3s).contains("00:50  ▶ ")
  for pace in ["▶▶", "▶▶▶", "▶▶▶"] { expect player.press("=").contains("00:50  {pace} ") }
}

test "a tab opens on its first row, the side is remembered, and a purchase's notice outlasts it" {
  var player = Player.new()
  expect player.press("2" + down + down + right + "\t\t\t").contains("▸ C  Containers")
  expect player.press("\t").contains("▸Crane")
  expect player.notice(down.repeat(3) + "\r") == "Bought: siding (east)"
  expect player.notice(left) == "Bought: siding (east)"
  expect player.notice(down) == build_keys
}

test "the forecast for tomorrow is blank on the last day" {
  var player = Player.new()
  player.app.game = game.with_cash(1, 90_000)
  containers = player.press("m ".repeat(12)).lines()[17]
  expect containers.contains("Containers") and containers.ends_with(" 22→ ←18   22→ ←18")

  screen = player.press("m ")
  expect screen.contains("Day 14 of 14")
  expect screen.lines()[17] == containers.trim_suffix("   22→ ←18")
  expect screen.lines()[17..22].all(row => row.count("→") == 1 and row.char_count() <= 70)
}

test "a wider window has the same screen in its middle" {
  var usual = Player.new(), wide = Player.new((100, 24))
  expect wide.screen().lines().map(row => row.pad_end(100))
    == usual.screen().lines().map(row => " ".repeat(10) + row.pad_end(80) + " ".repeat(10))
}

test "the cursor stays on its contract when the one above is settled, until its own is" {
  // The Grocer breaks its contract on day 2, and the Port on day 3.
  var player = Player.new()
  expect player.press("4\rm \r" + up).lines()[22].starts_with("▸#2 ")
  is_stepping = each(true, false)
  for (day, selected) in [(2, "▸#2 "), (3, "▸Today")] {
    while is_stepping and player.app.game.today.day == day { player.app.tick() }
    screen = player.press(if is_stepping { " " } else { "m " })
    expect screen.contains(selected) and not screen.contains("#{day - 1} ")
  }
}
