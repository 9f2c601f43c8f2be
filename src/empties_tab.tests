import ./gauge { Gauge }
import ./player { Player, down, left, right, single_spaced }

test "standing orders point the way of the arrows, and no fewer than none are kept" {
  var player = Player.new()
  screen =
    player.press("\t\t" + left.repeat(3) + down + right + down + left.repeat(2) + down + right)
  expect screen.contains("only room for 3 to 4")
  expect screen.contains("2 a day west") and screen.contains("1 a day east")
  expect Gauge.all.map(side => player.app.game.yard.empties.keep.on(side)) == [0, 3]
}

test "the net loads count a contract's under its own treatment, and the forecast leaves them out" {
  var player = Player.new(), unsigned = Player.new()
  expect not player.press("4\r" + down + left + "3").contains("4 a day east")
  expect single_spaced(player.press("m "))
    .contains("net loads: none Send adjustable empties over none net loads: 4 a day east")
  expect player.press("1").lines()[16..] == unsigned.press("m ").lines()[16..]
}
