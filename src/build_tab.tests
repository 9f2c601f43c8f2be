import ./game
import ./player { Player, down, left, right, up }

test "Enter buys on the chosen side, until the money runs out" {
  var player = Player.new()
  expect player.press("\r").contains("$3,000")
  expect player.press("2" + down + down + right + "\r").contains("Bought: shunting engine (east)")
  expect player.press("\r\r\r\r").contains("You're $500 short")
  expect player.app.game.owned(:engine, :broad) == 5
    and player.app.game.owned(:engine, :standard) == 1
}

test "x sells a crane, which leaves the map and the day's upkeep" {
  var player = Player.new()
  expect player.notice("2") == "↑↓ item  ←→ side  Enter buy  x sell"
  expect player.press("\r").count("─ crane ═") == 2
  expect player.notice("x") == "Sold: crane for $500"
  expect player.screen().contains("PAUSED  $2,500") and player.screen().count("─ crane ═") == 1
  words = player.sheet()
  expect words.contains(" -$440 -$500 $0 $3,496 Busy ") and words.contains(" cranes 81% ")
}

test "an engine or a siding is sold on the chosen side, unless it's the last there" (seed: Int) {
  var player = Player.after(seed, "2" + down + down + right + "\r" + down + "\r")
  expect player.notice(left + "x") == "You need your last siding (west)"
  expect player.notice(up + "x") == "You need your last engine (west)"
  expect player.app.game.cash() == 2000
  expect player.notice(right + "x") == "Sold: engine (east) for $350"
  expect player.app.game.cash() == 2350
  expect player.notice(down + "x") == "Sold: siding (east) for $150"
  expect player.notice("x") == "You need your last siding (east)"
  expect player.app.game.cash() == 2500

  var untouched = Player.after(seed, "")
  expect player.screen().lines()[1..14] == untouched.screen().lines()[1..14]
}

test "sales can put Purchases above zero, and leave yesterday's sheet as it was" {
  var player = Player.after(1, "2" + down + "\r\r")
  expect player.sheet().contains(" -$480 -$800 $0 $3,156 Busy ")
  first = player.press("s")
  for keys in [" x", "x"] { expect player.notice(keys) == "Sold: jacks for $200" }
  expect player.notice("x") == "You need your last jacks"
  expect player.screen().contains("Day 2 of 14  00:00  PAUSED  $3,556")
  expect player.sheet().contains(" -$440 $400 $0 $4,496 Busy ")

  // Below these rows is the outlook, which is always the present day's.
  expect player.press("s" + left).lines()[..21] == first.lines()[..21]
}

test "a sale can raise the cash for a bond" (seed: Int) {
  var player = Player.after(seed, "2\r\r" + down.repeat(3) + "\r")
  expect player.notice("4\r") == "You're $300 short"
  expect player.notice("2x4\r") == "Signed, and the bond is paid"
  expect player.app.game.cash() == 200
}

test "nobody buys a wheel set or a wagon" (seed: Int) {
  var player = Player.after(seed, "2" + up.repeat(each(1..=3)) + each(left, right))
  expect player.notice("x") == "Nobody buys wagons or wheel sets"
  expect player.app.game.cash() == 3000
}

test "x does nothing on another tab, on a sheet, in the help or at the quit question" {
  var player = Player.after(1, "2\r"), other = Player.after(1, "2\r")
  keys = each("1", "3", "4", "m", "?", "?" + right, "q")
  expect player.press(keys + "x") == other.press(keys)
  expect player.press("x") == other.screen()
  expect (player.app.game.cash(), player.app.notice) == (other.app.game.cash(), other.app.notice)
  expect player.app.game.owned(:crane, :standard) == 2
}

test "jacks can be sold to the end of day 13, but not on the last day or after it" {
  var player = Player.new()
  player.app.game = game.with_cash(1, 90_000)
  _ = player.press("2" + down + "\r\r" + "m ".repeat(12))
  for _ in 0..each(0, 287) { player.app.tick() }
  cash = player.app.game.cash()
  expect player.notice("x") == "Sold: jacks for $200" and player.app.game.cash() == cash + 200
  expect player.press("m ").contains("Day 14 of 14  00:00")
  expect player.notice("x") == "You can't sell on the last day"
  expect player.notice("m x") == "The season is over"
  expect player.app.game.owned(:jacks, :standard) == 2
}
