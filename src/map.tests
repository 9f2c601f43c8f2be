fn drawn(game: Game) -> Text {
  var frame = Frame.new((width, min_height))
  draw(edit frame, game)
  frame.text()
}

fn busy_yard() -> Game {
  var game = Game.new(1)
  game.assign(:machines, :swap_wheels)
  game.assign(:grain, :swap_wheels)
  game.assign(:fruit, :adjustable)
  while game.now < 2 * 1440 + 16 * 60 + 30 { game.tick() }
  game
}

test "the map shows each wagon where it is" {
  lines = drawn(busy_yard()).lines().map(line => "{line}")
  expect lines == [
    "WESTMARK  standard gauge                                    OSTLAND  broad gauge",
    "Depot    ■■■■■■■■■■■■■■◆◆◆  17 │                ║ 1   ■                    Depot",
    "In     ───[M>[M>█▄─────────────│                ║═════════════▄█<O]<C]═══     In",
    "Arrive ────────────────────────│                ║══════<G]═══════════════ Arrive",
    "Shunt  ─█▄[ ]──────────────────├─── changer ════╣══════════════════[C>▄█═  Shunt",
    "Siding ──────[ ][ ][ ]───[ ]───├──── crane ═════╣<G][ ]<G]<G]<G]═══[ ]··· Siding",
    "                               ├[M>─ jacks ═════╣",
    "                               │                ║",
    "                               │                ║",
    "                               │                ║",
    "Depart ────────────<G]──────···│                ║···═════════════════════ Depart",
    "Out    ──────────▄█<G][ ]<F)───│                ║═════════[C>█▄══════════    Out",
    "Wheels                   o   1 │                ║ 11  ooooooooooo         Wheels",
  ]
}

test "what doesn't fit on the screen is counted" {
  var game = Game.new(1)
  for _ in 0..6 { expect game.buy(:siding, :broad) }
  expect drawn(game).contains("3 more, 0 wagons")
}

test "the signal doesn't turn red for a train that has a clear arrival track" {
  var game = Game.new(1)
  while game.now < 3 * 60 { game.tick() }
  expect game.fleet.count_on(:standard, :inbound) > 0
  expect Gauge.all.all(side => game.fleet.count_on(side, :arrival) == 0)
  expect not drawn(game).contains("●")
}

// A yard that's left alone holds trains within a few days.
test "a side's signal is red exactly when its train can't come in" (seed: Int) {
  var game = Game.new(seed), reds = 0
  while game.today.day <= 5 {
    signals = drawn(game).lines()[2].char_list()
    standing_there = Gauge.all.map(
      side => game.fleet.ids_on(side, :inbound)
        .filter(id => game.now - game.fleet.wagons[id].since >= 60)
    )

    game.tick()
    for side in Gauge.all {
      is_red = signals[if side is :standard { west_ladder - 1 } else { east_ladder + 1 }] == '●'
      expect is_red
        == standing_there[Int(side)].any(id => game.fleet.wagons[id].is_on(side, :inbound))
      if is_red { reds += 1 }
    }
  }

  expect reds > 0
}

fn after_three_days() -> Game {
  var game = Game.new(1)
  for _ in 0..3 { game.finish_day() }
  game
}

test "a full train at the signal shows all eight wagons" {
  expect drawn(after_three_days()).lines()[2]
    == "In     ────────────────────────│                ║●▄█<F]<C]<O]<G]<G]<G]<F]<G]  In"
}
