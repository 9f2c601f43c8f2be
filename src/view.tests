// The clock, the line of waits, and how the screens fit the window.
import ./balance
import ./game
import ./player { Player, up }
import ./shipment { Shipment }

// Whatever doesn't fit in its place ends in an ellipsis.
fn check_fit(screen: Str) {
  expect screen.lines().filter(row => row.contains("…")) == []
  expect screen.lines()[23].ends_with("q quit")
}

test "the clock runs only when it isn't paused, at the chosen speed" {
  var player = Player.new()
  expect player.wait(600ms).contains("Day 1 of 14  00:00  PAUSED  $3,000")
  _ = player.press(" ")
  expect player.wait(1200ms).contains("00:50  ▶▶ ")
  _ = player.press(" ++ ")
  expect player.wait(360ms).contains("01:50  ▶▶▶")
}

test "- and = change the speed, and stop at the slowest and the fastest" {
  var player = Player.new()
  expect player.press("-- ").contains("00:00  ▶ ")
  expect player.wait(3s).contains("00:50  ▶ ")
  for pace in ["▶▶", "▶▶▶", "▶▶▶"] { expect player.press("=").contains("00:50  {pace} ") }
}

test "the yard's screen counts the shipments that are held up, by cause" {
  var player = Player.new()
  player.app.game = game.with_orders(List.filled_by(23, number => Shipment {
    number,
    cargo: :oil,
    origin: :broad,
    ordered: 0,
  }))

  player.app.game.tick()

  // Twenty are loaded, and those only wait for a train.
  expect player.screen().contains("Waiting for: east wagon to load ×3\n")
}

test "the line of waits shows whole causes, and counts those that don't fit" {
  var player = Player.new(), longest = 0
  for _ in 0..6 * clock.day by clock.step {
    player.app.game.tick()
    var counts = Map<Text, Int>()
    for cause in player.app.game.shortages {
      if cause.need is not :train { counts.increment(cause.title()) }
    }

    if counts.is_empty() { continue }
    screen = player.screen()
    (list, rest) = screen.lines()[14].trim_prefix("Waiting for: ").cut_text(", and ")
    shown = list.split_text(", ").list()
    expect shown.all(item => counts.any((cause, count) => item == "{cause} ×{count}"))
    expect (rest else "0 more") == "{counts.size - shown.size} more"
    longest = max(longest, counts.size - shown.size)
  }

  expect longest > 0
}

test "a small window says what it needs, and the game waits" {
  var player = Player.new()
  _ = player.press(" ")
  player.session.resize(each((79, 24), (80, 23)))
  expect player.wait(600ms).contains("needs 80 columns") and player.app.game.now == 0
}

test "a wider window has the same screen in its middle" {
  var usual = Player.new(), wide = Player.new((100, 24))
  expect wide.screen().lines().map(row => row.pad_end(100))
    == usual.screen().lines().map(row => " ".repeat(10) + row.pad_end(80) + " ".repeat(10))
}

test "any keys at any size leave a screen that can be drawn" (choices: List<u8>, extra: (u8, u8)) {
  var player = Player.new((80 + Int(extra.0) / 8, 24 + Int(extra.1) / 8))
  for choice in choices.first_items(60) {
    events = player.session.active_events()
    player.session.send_event(events[choice % events.size])
    screen = player.wait(120ms)
    if player.session.has_quit() { return }
    expect screen.contains("q quit") and not screen.contains("…")
  }
}

test "no tab or sheet is cut off, in a yard that thrives on contracts or one that's swamped" {
  set_time_limit(120s)
  (seed, is_thriving) = (each(5, 4_294_967_295), each(true, false))
  var player = Player.new()
  player.app.game = if is_thriving { Game.new(seed) } else { game.with_cash(seed, 99_000) }
  while player.app.game.status is :playing {
    if is_thriving {
      balance.with_contracts.make_moves(edit player.app.game)
    } else {
      player.app.sign_offer()
    }

    player.app.tick()
    if player.app.screen is :sheet(_) {
      check_fit(player.screen())
      _ = player.press(" ")
    }

    if player.app.game.now % (3 * clock.hour) == 0 {
      for keys in ["1", "2", "3", "4" + up] { check_fit(player.press(keys)) }
    }
  }
}
