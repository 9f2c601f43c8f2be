import random
import ./app { App }
import ./clock
import ./game { with_busy_cranes, with_cash, with_stuck_loads, with_two_contracts }
import ./player { Player, build_keys, contract_keys, down, left, right, up }

// Lets the clock run until this many minutes into the day, and returns what's beside the tabs.
fn Player.notice_at(edit self, minutes: Int) -> Text {
  if @app.is_paused { _ = @press(" ") }
  while @app.game.now % clock.day < minutes { _ = @wait(30ms) }
  @notice("")
}

// Whether every machine of the selected kind has a job that hasn't ended.
fn are_all_busy(game: Game, item: Item, side: Gauge) -> Bool {
  busy = game.yard.running.count(
    work => work.ends > game.now and match work.job.task {
      :transship => item is :crane
      :swap_wheels => item is :jacks
      :break_up | :fetch | :assemble => item is :engine and work.job.side == side
      :adjust => false
    }
  )

  item is :crane | :jacks | :engine and busy == game.owned(item, side)
}

// This and the next two give each refusal's words, and whether it's true now.
fn lack_of_cash(game: Game, price: Int) -> (Text, Bool) {
  ("You're {dollars(price - game.cash())} short", game.cash() < price)
}

fn build_refusals(game: Game, item: Item, side: Gauge) -> List<(Text, Bool)> {
  name = if item.for_one_side { "{item.name} ({side.side})" } else { "{item.name}" }
  standing = game.fleet.wagons.filter(wagon => wagon.is_on(side, :sidings))
  uncrossed = standing.count(wagon => wagon.load?.origin == side)
  places_left = 8 * (game.owned(:siding, side) - 1)
  [
    lack_of_cash(game, item.price),
    ("You can't sell on the last day", game.today.day == 14),
    ("Nobody buys wagons or wheel sets", item is :wheel_set | :wagon | :adjustable_wagon),
    ("You need your last {name}", game.owned(item, side) == 1),
    ("They're all busy. Let a job finish", are_all_busy(game, item, side)),
    ("That side's wagons wouldn't fit", item is :siding and standing.size > places_left),
    ("The loads there could jam the yard", item is :siding and uncrossed > places_left - 2),
  ]
}

fn signing_refusals(game: Game) -> List<(Text, Bool)> {
  contract = game.contracts.offered_on(game.today.day)
  [
    lack_of_cash(game, contract?.offer.customer.bond else 0),
    ("There's no offer today", contract is none),
    ("You've already signed this offer", contract?.stage is some(:open)),
    ("Two contracts are open already", game.contracts.in_stage(:open).size == 2),
  ]
}

// Every refusal that would be true of the selected row now, worked out from the rules in NOTES.md.
fn true_refusals(app: App) -> List<Text> {
  game = app.game
  refusals = [(Text("The season is over"), game.status is not :playing)]
    + if app.cursor is :item(item) {
      build_refusals(game, item, app.side)
    } else {
      signing_refusals(game)
    }

  refusals.filter(refusal => refusal.1).map(refusal => refusal.0)
}

// A notice without its figure.
fn gist(notice: Str) -> Text {
  if notice.ends_with(" short") { "short" } else { notice }
}

fn is_refusal(notice: Str) -> Bool {
  not ["↑↓", "Bought: ", "Sold: ", "Signed, "].any(start => notice.starts_with(start))
}

// Checks that `before` has stayed if it should, and otherwise has given way to the line of keys.
fn Player.check_notice(edit self, before: Str, should_go: Bool) -> Text {
  expected: Text? = if should_go {
    none
  } else if is_refusal(before) {
    true_refusals(@app).first_where(refusal => gist(refusal) == gist(before))
  } else {
    before
  }

  shown = @notice("")
  expect shown == (expected else if @app.tab() is :build { build_keys } else { contract_keys })
  shown
}

// Tries to buy, sell or sign at random, and after each try watches the notice as the clock runs and
// the arrows are pressed. Returns the refusals that went as the clock ran, with their tabs.
fn watch_refusals(seed: Int, days: Int) -> Set<Text> {
  var player = Player.after(seed, ""), rng = random.new(seed), lapsed = Set<Text>()
  while player.app.game.today.day <= days and player.app.game.status is :playing {
    if rng.below(3) == 0 {
      game.restock(edit player.app.game, 1000 * rng.below(4) - rng.below(100))
      for side in Gauge.all { player.app.game.keep_empties(side, rng.below(3)) }
    }

    row = "2" + down.repeat([0, 0, 1, 2, 3, 3, 3, 4, 6][rng.below(9)])
    keys = [row + left + "x", row + right + "x", row + "\r", "4\r"]
    var notice = player.notice(keys[rng.below(keys.size)])
    if is_refusal(notice) { expect true_refusals(player.app).has(notice) }
    for _ in 0..rng.below(30) {
      before = copy notice
      if rng.below(30) == 0 {
        side = player.app.side
        _ = player.press(if rng.below(2) == 0 { left } else { right })
        notice = player.check_notice(before, is_refusal(before) and player.app.side != side)
        continue
      }

      player.app.tick()
      is_midnight = player.app.screen is :sheet(_)
      if is_midnight { _ = player.press(" ") }
      notice = player.check_notice(before, is_midnight)
      if gist(notice) != gist(before) and not is_midnight {
        lapsed.add("{player.app.tab().title}: {gist(before)}")
      }

      if player.app.game.status is not :playing { break }
    }
  }

  lapsed
}

test "signing is refused with its reason" {
  var player = Player.new()
  expect player.press("2\r\r" + down.repeat(3) + "\r4\r").contains("You're $300 short")

  player.app.game = with_cash(1, 90_000)
  expect player.press("\rm \r").contains("Signed")
  player.app.game = with_two_contracts(1, 90_000)
  expect player.press("\r").contains("Two contracts are open already")

  player.app.game = with_cash(1, 90_000)
  expect player.press("m ".repeat(10) + "\r").contains("There's no offer today")
  expect player.press("m ".repeat(4) + "\r").contains("Contracts    The season is over")
}

test "a sale of something that's in use gives its reason, and changes nothing" {
  (game, row, reason) = each(
    (with_busy_cranes(), 0, "They're all busy. Let a job finish"),
    (with_stuck_loads(7, 2), 3, "That side's wagons wouldn't fit"),
    (with_stuck_loads(7, 0), 3, "The loads there could jam the yard"),
  )
  var player = Player.new()
  player.app.game = game
  before = player.press("2" + down.repeat(row))
  expect player.notice("x") == reason
  expect player.press(down + up) == before
}

test "while I'm short the figure follows my cash, and then the line of keys is back" {
  var player = Player.new()
  expect player.notice("2\r\r\r\r") == "You're $1,000 short"
  expect player.notice_at(5) == "You're $1,012 short"
  expect player.notice_at(17 * 60) == "You're $212 short"
  expect player.notice_at(17 * 60 + 5) == build_keys and player.app.game.cash() == 1196
}

test "a refusal to sell a busy crane goes when a job ends, and doesn't come back" {
  var player = Player.new()
  expect player.notice("2\rm x") == "They're all busy. Let a job finish"
  expect player.notice_at(30) == "They're all busy. Let a job finish"
  expect player.notice_at(35) == build_keys
  expect player.notice_at(40) == build_keys
  expect player.notice("x") == "They're all busy. Let a job finish"
}

test "a refusal goes when I change side" {
  var player = Player.after(1, "2" + down.repeat(3) + right + "\r")
  expect player.notice(left + "x") == "You need your last siding (west)"
  expect player.notice(left) == "You need your last siding (west)"
  expect player.notice(right) == build_keys
  expect player.notice(left) == build_keys
}

test "a refusal stays while its own reason is true, even once an earlier one is too" {
  var player = Player.new()
  player.app.game = with_stuck_loads(7, 0)
  expect player.notice("2" + down.repeat(3) + "x") == "The loads there could jam the yard"
  player.app.game.keep_empties(:standard, 2)
  expect player.notice_at(9 * 60) == "The loads there could jam the yard"
  expect player.notice("x") == "That side's wagons wouldn't fit"
}

test "a refusal stays for just as long as it's true, figure and all, and other notices stay" (
  seed: Int,
) {
  set_time_limit(120s)
  _ = watch_refusals(seed, 5)
}

test "those random players see each kind of refusal stop being true" {
  set_time_limit(120s)
  var lapsed = Set<Text>()
  for seed in 1..=3 { lapsed.add_all(watch_refusals(seed, 14)) }
  expect lapsed.keys().sorted() == [
    "Build: That side's wagons wouldn't fit",
    "Build: The loads there could jam the yard",
    "Build: They're all busy. Let a job finish",
    "Build: short",
    "Contracts: short",
  ]
}
