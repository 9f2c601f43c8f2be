import ./player { Player, left, right, single_spaced }

test "the help page fits on the screen, and the game waits behind it" {
  var player = Player.new()
  _ = player.press(" ?")
  screen = player.wait(600ms)
  expect screen.contains("closes the yard.") and screen.contains("Space go to the yard")
  expect player.press("?").contains("00:00")
}

test "the smallest screen shows as much of the help page as a tall one" {
  var small = Player.new(), tall = Player.new((80, 60))
  expect single_spaced(small.press("?")) == single_spaced(tall.press("?"))
}

test "the help page explains the marks on places that have no wagon" {
  var player = Player.new()
  words = single_spaced(player.press("?"))
  expect words.contains("··· a place that's held for a wagon in a job")
  expect words.contains(
    "-x- one of a side's last two free places, kept for crossings or fetched empties"
  )
}

test "the help page says what a sale brings" {
  var player = Player.new()
  expect player.press("2?")
    .contains("x in Build sells a crane, jacks, engine or siding at half price.")
}

test "the second help page explains contracts, and fits on the smallest screen" {
  var small = Player.new(), tall = Player.new((80, 60))
  keys = each("?" + right, "4?")
  words = single_spaced(small.press(keys))
  expect words.starts_with("CONTRACTS") and words == single_spaced(tall.press(keys))
  expect ["bond", "bonus", "miss", "Broken", "Kept", "[f>", "#1/7"].all(
    word => words.contains(word)
  )
  expect small.press(left).contains("$55,000 / $75,000")
  expect small.press(right + " ").contains("PAUSED")
}

test "the help says that the bank doesn't count a bond as cash, and it doesn't" {
  var signed = Player.after(2, "m ".repeat(6)), unsigned = Player.after(2, "m ".repeat(7))
  expect signed.press("4?").contains("The bank doesn't count a bond as cash")
  expect signed.press(" \rm").contains("The bank has closed your yard, which owes $1,427.")
  expect unsigned.app.game.status == :playing and unsigned.app.game.cash() == -427
}
