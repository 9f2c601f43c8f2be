fn drawn(game: Game) -> Text {
  var frame = Frame.new((width, min_height))
  draw(edit frame, game)
  frame.text()
}

fn busy_yard() -> Game {
  var game = Game.new(1)
  game.assign(:machines, :swap_wheels)
  game.assign(:grain, :swap_wheels)
  game.assign(:fruit, :adjustable)
  while game.now < 2 * 1440 + 16 * 60 + 30 { game.tick() }
  game
}

test "the map shows each wagon where it is" {
  lines = drawn(busy_yard()).lines().map(line => "{line}")
  expect lines == [
    "WESTMARK  standard gauge                                    OSTLAND  broad gauge",
    "Depot    ■■■■■■■■■■■■■■◆◆◆  17 │                ║ 1   ■                    Depot",
    "In     ───[M>[M>█▄─────────────│                ║═════════════▄█<O]<C]═══     In",
    "Arrive ────────────────────────│                ║══════<G]═══════════════ Arrive",
    "Shunt  ─█▄[ ]──────────────────├─── changer ════╣══════════════════[C>▄█═  Shunt",
    "Siding ──────[ ][ ][ ]───[ ]───├──── crane ═════╣<G][ ]<G]<G]<G]═══[ ]··· Siding",
    "                               ├[M>─ jacks ═════╣",
    "                               │                ║",
    "                               │                ║",
    "                               │                ║",
    "Depart ────────────<G]──────···│                ║···═════════════════════ Depart",
    "Out    ──────────▄█<G][ ]<F)───│                ║═════════[C>█▄══════════    Out",
    "Wheels                   o   1 │                ║ 11  ooooooooooo         Wheels",
  ]
}

test "what doesn't fit on the screen is counted" {
  var game = Game.new(1)
  for _ in 0..6 { expect game.buy(:siding, :broad) }
  expect drawn(game).contains("3 more, 0 wagons")
}

test "the signal doesn't turn red for a train that has a clear arrival track" {
  var game = Game.new(1)
  while game.now < 3 * 60 { game.tick() }
  expect game.fleet.count_on(:standard, :inbound) > 0
  expect Gauge.all.all(side => game.fleet.count_on(side, :arrival) == 0)
  expect not drawn(game).contains("●")
}
