import ./cargo { Cargo }
import ./game
import ./player { Player, left, right, up }

test "the arrows assign a treatment to the selected cargo" {
  var player = Player.new()
  expect player.press(up + left).contains("‹ adjustable wagon ›")
  _ = player.press(up + right)
  expect Cargo.all.map(cargo => player.app.game.yard.plan.of(cargo))
    == [:move_cargo, :move_cargo, :move_cargo, :swap_wheels, :adjustable]
}

test "the forecast for tomorrow is blank on the last day" {
  var player = Player.new()
  player.app.game = game.with_cash(1, 90_000)
  containers = player.press("m ".repeat(12)).lines()[17]
  expect containers.contains("Containers") and containers.ends_with(" 22→ ←18   22→ ←18")

  screen = player.press("m ")
  expect screen.contains("Day 14 of 14")
  expect screen.lines()[17] == containers.trim_suffix("   22→ ←18")
  expect screen.lines()[17..22].all(row => row.count("→") == 1 and row.char_count() <= 70)
}
