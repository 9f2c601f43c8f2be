import ./game { with_cash, with_orders }
import ./layout
import ./offers { Offer }
import ./prices { Item }
import ./shipment { Shipment, Shortage }

fn drawn(game: Game) -> Text {
  var frame = Frame.new((width, min_height))
  draw(edit frame, game)
  frame.text()
}

fn busy_yard() -> Game {
  var game = Game.new(1)
  game.assign(:machines, :swap_wheels)
  game.assign(:grain, :swap_wheels)
  game.assign(:fruit, :adjustable)
  while game.now < 2 * 1440 + 16 * 60 + 30 { game.tick() }
  game
}

fn after_three_days() -> Game {
  var game = Game.new(1)
  for _ in 0..3 { game.finish_day() }
  game
}

// One side of a row, in pieces as wide as a wagon, from the border outward.
fn places(row: Str, side: Gauge, count: Size) -> List<Text> {
  cells = row.pad_end(80).char_list().map(cell => "{cell}")
  List.filled_by(count, index => {
    start = if side is :standard {
      west_ladder - 3 - 3 * index
    } else {
      east_ladder + 1 + 3 * index
    }

    cells[start..start + 3].join("")
  })
}

test "the map is just as wide as the screen" { expect width == layout.screen_width }

test "the map shows each wagon where it is" {
  lines = drawn(busy_yard()).lines().map(line => "{line}")
  expect lines == [
    "WESTMARK  standard gauge                                    OSTLAND  broad gauge",
    "Depot    ■■■■■■■■■■■■■■◆◆◆  17 │                ║ 1   ■                    Depot",
    "In     ───[M>[M>█▄─────────────│                ║═════════════▄█<O]<C]═══     In",
    "Arrive ────────────────────────│                ║══════<G]═══════════════ Arrive",
    "Shunt  ─█▄[ ]──────────────────├─── changer ════╣══════════════════[C>▄█═  Shunt",
    "Siding ──────[ ][ ][ ]───[ ]───├──── crane ═════╣<G][ ]<G]<G]<G]-x-[ ]··· Siding",
    "                               ├[M>─ jacks ═════╣",
    "                               │                ║",
    "                               │                ║",
    "                               │                ║",
    "Depart ────────────<G]──────···│                ║···═════════════════════ Depart",
    "Out    ──────────▄█<G][ ]<F)───│                ║═════════[C>█▄══════════    Out",
    "Wheels                   o   1 │                ║ 11  ooooooooooo         Wheels",
  ]
}

test "a contract's load is drawn with a small letter" {
  usual = Shipment { number: 1, cargo: :fruit, origin: :standard, ordered: 0 }
  contract = Offer { day: 1, customer: :grocer, origin: :standard }
  var game = with_orders([usual, Shipment { ..usual, contract }])
  while game.now < 60 { game.tick() }
  expect drawn(game).contains("[F>[f>")
}

test "the signal doesn't turn red for a train that has a clear arrival track" {
  var game = Game.new(1)
  while game.now < 3 * 60 { game.tick() }
  expect game.fleet.count_on(:standard, :inbound) > 0
  expect Gauge.all.all(side => game.fleet.count_on(side, :arrival) == 0)
  expect not drawn(game).contains("●")
}

// A yard that's left alone holds trains within a few days.
test "a side's signal is red exactly when its train can't come in" (seed: Int) {
  var game = Game.new(seed), reds = 0
  while game.today.day <= 5 {
    signals = drawn(game).lines()[2].char_list()
    standing_there = Gauge.all.map(
      side => game.fleet.ids_on(side, :inbound)
        .filter(id => game.now - game.fleet.wagons[id].since >= 60)
    )

    game.tick()
    for side in Gauge.all {
      is_red = signals[if side is :standard { west_ladder - 1 } else { east_ladder + 1 }] == '●'
      expect is_red
        == standing_there[Int(side)].any(id => game.fleet.wagons[id].is_on(side, :inbound))
      if is_red { reds += 1 }
    }
  }

  expect reds > 0
}

test "a full train at the signal shows all eight wagons" {
  expect drawn(after_three_days()).lines()[2]
    == "In     ────────────────────────│                ║●▄█<F]<C]<O]<G]<G]<G]<F]<G]  In"
}

test "a train of any length at either signal shows its engine and every wagon" {
  (side, length, is_held) = (each(Gauge.all), each(1..=8), each(false, true))

  // A train of oil that has no empties to go into blocks the arrival track.
  oil = Shipment { number: 0, cargo: :oil, origin: side, ordered: 0 }
  ahead = List.filled_by(if is_held { 8 } else { 0 }, number => Shipment { ..oil, number })
  train = List.filled_by(length, at => Shipment {
    ..oil,
    number: 8 + at,
    cargo: Cargo.all[at % 5],
    ordered: 120,
  })

  var game = with_orders(ahead + train)
  game.keep_empties(side.other(), 0)
  while game.now < (if is_held { 240 } else { 180 }) { game.tick() }

  is_west = side is :standard
  signal = if is_held { "●" } else if is_west { "─" } else { "═" }
  letters = train.sorted_by(load => load.due()).map(load => "{load.cargo.title.first_bytes(1)}")
  row = "{drawn(game).lines()[2]}"
  expect places(row, side, 1) == [if is_west { "█▄{signal}" } else { "{signal}▄█" }]
  expect places(row, side, 1 + length)[1..]
    == letters.map(letter => if is_west { "[{letter}>" } else { "<{letter}]" })
  expect row.starts_with("In ") and row.ends_with(" In")
}

test "a side's last two places are marked as kept" {
  expect drawn(after_three_days()).lines()[5]
    == "Siding -x-[ ]-x-[M>···[ ][ ][ ]├[M>─ crane ══[ ]╣[ ]<G]···<G]<G]<F]-x--x- Siding"
  expect not drawn(Game.new(1)).contains("-x-")
}

// Returns how many kept places are on the screen, and how many are in sidings that don't fit on it.
fn check_kept_places(game: Game, lines: [Str], side: Gauge) -> (Int, Int) {
  built = game.yard.equipment.sidings.on(side)
  rows = if built <= 5 { built } else { 4 }
  shown = lines[5..5 + rows].flat_map(row => places(row, side, 8))
  taken = game.fleet.wagons.filter(wagon => wagon.is_on(side, :sidings)).map(wagon => wagon.spot)
  free = 8 * built - taken.size
  bare = if side is :standard { "───" } else { "═══" }
  for spot, place in shown {
    if taken.has(spot) {
      expect place != "-x-" and place != bare
    } else {
      expect place == if free <= 2 { "-x-" } else { bare }
    }
  }

  // No load waits for siding space beside track that looks free.
  expect not (game.shortages.has(Shortage { need: :siding_space, side }) and shown.has(bare))

  marks = shown.count(place => place == "-x-")
  (marks, if free <= 2 { free - marks } else { 0 })
}

// The yard has wagons enough to fill its sidings, and one crane, so it soon does.
fn check_crowded_yard(seed: Int, built: Size) -> Set<(Int, Int)> {
  var game = with_cash(seed, 1_000_000), seen = Set<(Int, Int)>()
  for side in Gauge.all {
    for _ in 1..built {
      game.buy(:siding, side)
      for _ in 0..12 { game.buy(:wagon, side) }
    }
  }

  while game.today.day <= 7 {
    game.tick()
    screen = drawn(game)
    for side in Gauge.all { seen.add(check_kept_places(game, screen.lines(), side)) }
  }

  seen
}

type SidingCount = Int where 1 <= it <= 7

test "free places are marked exactly when a side has only one or two" (
  seed: Int,
  built: SidingCount,
) {
  set_time_limit(120s)
  _ = check_crowded_yard(seed, built)
}

test "sidings that don't fit on the screen count toward a side's free places" {
  expect check_crowded_yard(3, 5).has((2, 0))
  seen = check_crowded_yard(3, 6)
  expect seen.has((1, 1)) and seen.has((0, 2))
}

fn Game.buy_until(edit self, count: Size, item: Item, side: Gauge) {
  for _ in @owned(item, side)..count { @buy(item, side) }
}

test "what doesn't fit on the screen is counted" {
  var game = Game.new(1)
  for _ in 0..6 { game.buy(:siding, :broad) }
  expect drawn(game).contains("3 more, 0 wagons")
}

test "100 engines and 1,000 wheel sets are shown whole, and clear of what they count" {
  var game = with_cash(1, 1_000_000)
  for side in Gauge.all {
    game.buy_until(100, :engine, side)
    game.buy_until(1000, :wheel_set, side)
  }

  screen = drawn(game)
  expect screen.lines()[4].starts_with("100 eng. ") and screen.lines()[4].ends_with(" 100 eng.")
  expect screen.lines()[4].count("█") == 8
  expect screen.lines()[12]
    == "Wheels oooooooooooooooooo 1000 │                ║ 1000 oooooooooooooooooo Wheels"
}

test "a new season's map shows its stock" {
  lines = drawn(Game.new(1)).lines().map(line => "{line}")
  expect [lines[1], lines[4], lines[12]] == [
    "Depot  ■■■■■■■■■■■■■■■■■◆◆  22 │                ║ 22  ◆◆■■■■■■■■■■■■■■■■■  Depot",
    "Shunt  ──────────█▄────────────├─── changer ════╣════════════▄█══════════  Shunt",
    "Wheels              oooooo   6 │                ║ 6   oooooo              Wheels",
  ]
}

// Every word on the map that has a digit in it has to be just one of the yard's counts.
fn check_counts(game: Game) {
  var counts = List<Int>()
  for side in Gauge.all {
    counts.extend([game.fleet.count_on(side, :depot), game.owned(:wheel_set, side)])
    if game.owned(:engine, side) > 4 { counts.push(game.owned(:engine, side)) }
    if game.owned(:siding, side) > 5 {
      counts.push(game.owned(:siding, side) - 4)
      counts.push(
        game.fleet.wagons.count(wagon => wagon.is_on(side, :sidings) and wagon.spot >= 32)
      )
    }
  }

  machines = 1 + game.owned(:crane, :standard) + game.owned(:jacks, :standard)
  if machines > 12 { counts.push(machines - 11) }
  screen = drawn(game)
  figures = screen.words().filter(word => word.bytes.any(byte => byte.is_digit()))
  expect figures.map(word => "{word}").sorted() == counts.map(count => "{count}").sorted()
}

// This is more than all of a season's fees and bonuses.
const fortune = 250_000
type Spending = Int where 0 <= it <= fortune

test "whatever I buy, each count on the map is whole and stands clear" (
  purchases: [(Item, Gauge, Spending); 3],
) {
  set_time_limit(120s)
  var game = with_cash(1, 4 * fortune)
  for (item, side, spending) in purchases {
    game.buy_until(game.owned(item, side) + spending / item.price, item, side)
    check_counts(game)
    game.tick()
    check_counts(game)
  }
}

test "each count stays whole and clear as it gains a digit, up to all that a season can buy" {
  (item, side) = (each(Item.all), each(Gauge.all))
  var game = with_cash(1, fortune)
  for count in [9, 10, 99, 100, 999, 1000, fortune / item.price] {
    if count > fortune / item.price { continue }
    game.buy_until(count, item, side)
    check_counts(game)
  }
}
