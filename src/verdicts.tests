// Plays day 1's contract by the keys, from its signing to its verdict on the sheet.
import ./clock
import ./player { Player, down, left, single_spaced, up }

// Signs day 1's Grocer, and sets its treatment to adjustable wagons.
const adjustable_grocer = "4\r" + down + left

// Buys a crane, and sends four adjustable empties a day west.
const crane_and_empties = "2\r3" + up + left + left + left + left

test "with nothing signed, the Contracts account is empty" {
  var player = Player.after(1, "m m m ")
  words = player.sheet()
  expect words.contains(" $0 $0 $6,474 Busy ") and not words.contains("Grocer:")
}

test "the crane is too slow for the Grocer, who breaks the contract and orders no more" {
  var player = Player.after(1, "4\r\r")
  first = player.sheet()
  expect first.contains(" -$1,000 $2,996 Busy ")
  expect first.contains("#1 eastbound Grocer: open, with 0 on time and 0 misses (1 allowed)")
  second = player.sheet(3800)
  expect second.contains("#1 eastbound Grocer: broken, with 0 on time and 4 misses")
  for number in 1..=4 { expect second.contains("#1/{number} → Fruit 1h arrived ") }
  expect not player.sheet(5112).contains("#1/")
  expect player.app.game.contracts.all[0].ordered == 4
}

test "a broken contract's loads still travel, by its last treatment, and are fined" {
  var player = Player.after(1, adjustable_grocer + "m 3")
  expect player.app.game.yard.plan.of(:fruit) == :move_cargo
  expect player.screen().contains("net loads: 4 a day east")
  second = player.sheet(4248)
  expect second.contains("#1/3 → Fruit 8h overdue west adjustable wagon 12h ")
  expect second.contains("#1/4 → Fruit 2h overdue ")
  expect second.contains("Grocer: broken, with 2 on time and 2 misses")
  expect not player.screen().contains("a day east")
  third = player.sheet(5337)
  for number in [3, 4] { expect third.contains("#1/{number} → Fruit 24h lost ") }
}

test "a kept contract pays its bond and bonus once, and earlier sheets stay as they were" {
  var player = Player.after(1, adjustable_grocer + crane_and_empties + "m m ")
  expect player.sheet().contains("Grocer: open, with 8 on time and 0 misses")
  fourth = player.sheet()
  expect fourth.contains("Grocer: kept, with 12 on time and 0 misses")
  expect fourth.contains(" $4,000 $13,170 Busy ")
  expect not player.sheet().contains("Grocer:")
  expect player.app.game.sheets[4].amount(:contracts) == 0
  expect player.press("s" + left + left).contains("Grocer: open, with 8 on time and 0 misses")
}

test "a contract is kept with as many misses as it allows" {
  var player = Player.after(3, adjustable_grocer + crane_and_empties + "m m ")
  expect player.sheet().contains("#1/7 → Fruit 1h arrived ")
  expect player.sheet(12_905).contains("Grocer: kept, with 11 on time and 1 miss (1 allowed)")
}

test "misses add up from day to day" {
  var player = Player.after(11, adjustable_grocer + crane_and_empties + "m ")
  second = player.sheet()
  expect second.contains("#1/4 → Fruit 1h arrived ") and second.contains("Grocer: open")
  third = player.sheet()
  expect third.contains("#1/5 → Fruit 1h arrived ")
  expect third.contains("Grocer: broken, with 6 on time and 2 misses")
  _ = player.sheet(7646)
}

test "a contract's row counts a load as soon as it's overdue, and goes when it's settled" {
  var player = Player.after(1, adjustable_grocer + "m ")
  while player.app.game.now < clock.day + 16 * clock.hour { player.app.tick() }
  expect single_spaced(player.screen()).contains("‹ adjustable wagon › 2 of 12 0 (1 allowed) ")
  player.app.tick()
  expect single_spaced(player.screen()).contains("‹ adjustable wagon › 2 of 12 1 (1 allowed) ")

  screen = player.press("m " + left)
  expect screen.contains("▸Today") and screen.contains("No contract is open")
  expect player.app.game.yard.plan.of_contract(1) == :adjustable
}
