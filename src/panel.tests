import ./player { Player, build_keys, down, left, right }

test "a tab opens on its first row, the side is remembered, and a purchase's notice outlasts it" {
  var player = Player.new()
  expect player.press("2" + down + down + right + "\t\t\t").contains("▸ C  Containers")
  expect player.press("\t").contains("▸Crane")
  expect player.notice(down.repeat(3) + "\r") == "Bought: siding (east)"
  expect player.notice(left) == "Bought: siding (east)"
  expect player.notice(down) == build_keys
}
