test "a yard with no trade runs out of money, and then stops" {
  var game = with_orders([])
  for _ in 0..14 { game.finish_day() }
  expect game.status == :bankrupt and game.sheets.size == 10
  expect game.sheets[8].cash() >= -1000 and game.cash() < -1000
}

test "a yard that owes exactly $1,000 stays open" {
  owed = each(1000, 1001)

  // With no trade, the first day costs $24 for four empties, and $440 in upkeep.
  var game = with_no_trade(464 - owed)
  game.finish_day()
  expect game.cash() == -owed and (game.status is :bankrupt) == (owed == 1001)
}

test "a kept contract pays before the bank looks at my cash" {
  var game = Game.new(1)
  game.sign()
  game.assign_contract(1, :adjustable)
  game.buy(:crane, :standard)
  game.change_transfer(:adjustable, -4)
  while game.now < 4 * clock.day - clock.step { game.tick() }
  game.today.pay(:purchases, game.cash() + 4000)
  game.tick()
  expect game.cash() - 4000 < -overdraft and game.status == :playing
}
