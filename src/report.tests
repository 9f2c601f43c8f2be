import ./balance
import ./cargo { Cargo, Treatment }
import ./offers { Offer }
import ./player { Player, down, left, right, single_spaced }
import ./shipment { Shipment }

// The rows of a day's sheet, on the smallest screen.
pub fn screen(game: Game, day: Int) -> List<Text> {
  var player = Player.reading(game, day)
  player.screen().lines().map(line => "{line}")
}

// The rows between the sheet's first two rules, which have the waits and the advice.
pub fn advice_rows(game: Game, day: Int) -> List<Text> {
  copy screen(game, day).split_where(row => row.starts_with("─")).list()[1]
}

pub fn usual_advice(need: Need) -> Str { advice(need) }

fn left_alone(seed: Int, days: Int, plan: [Treatment; 5] = [:move_cargo; 5]) -> Game {
  var game = Game.new(seed)
  for cargo in Cargo.all { game.assign(cargo, plan[Int(cargo)]) }
  for _ in 0..days { game.finish_day() }
  game
}

test "midnight brings up the sheet, and the game waits after it's closed" {
  var player = Player.new()
  expect player.press("s").contains("The first sheet comes at midnight")
  _ = player.press("+ ")
  expect player.wait(9s).contains("Daily sheet for day 1")
  _ = player.press(" ")
  expect player.wait(300ms).contains("Day 2 of 14  00:00  PAUSED")
}

test "r does nothing on a sheet in mid-season, and Esc or s closes it" {
  var player = Player.new()
  first = player.press("m")
  expect first.contains("Daily sheet for day 1") and first.contains("Nothing was late.")
  expect first.contains("24 on time, 0 late, 0 lost, 0 overdue")
  expect player.press("r") == first

  morning = player.press("\x1b")
  expect morning.contains("Day 2 of 14  00:00  PAUSED  $3,996")
  expect player.press("s") == first
  expect player.press("s") == morning
}

test "each day's screen shows its sheet's counts, its money and its three longest waits" {
  var player = Player.new()
  _ = player.press("2" + down + "\r")
  while player.app.game.status is :playing {
    words = single_spaced(player.press("m"))
    page = player.app.game.sheets.last() else panic("midnight has passed")
    expect words.contains(
      "day {page.day} {page.on_time} on time, {page.count(:delivered)} late, {page.count(:lost)} lost, {page.count(:overdue)} overdue"
    )

    accounts = [Account.fees, :fines, :handling, :damage, :upkeep, :purchases, :contracts]
    row = [page.opening_cash]
      + accounts.map(account => page.amount(account))
      + [player.app.game.cash()]
    figures = row.map(amount => dollars(amount)).join(" ")
    expect words.contains(
      "Opening Fees Fines Handling Damage Upkeep Purchases Contracts Closing {figures} "
    )
    for cause in page.causes().first_items(3) {
      expect words.contains("{cause.shortage.title()} {clock.span(cause.minutes)} ")
    }

    _ = player.press(" ")
  }

  expect player.app.game.sheets.any(page => page.count(:lost) > 0)
}

test "the sheet shows every late shipment, with all that it waited for" {
  var player = Player.new((80, 200))
  screen = player.press("m m m m")
  late = player.app.game.sheets[3].late
  expect late.size > 20
  words = single_spaced(screen)
  for entry in late {
    waits = entry.shipment.waits.longest_first()
      .map(wait => "{wait.shortage.title()} {clock.span(wait.minutes)}")
    expect words.contains("#{entry.shipment.number} ")
    expect words.contains(
      "{clock.span(entry.minutes_late)} {entry.outcome.title} {waits.join(", ")}"
    )
  }

  expect player.press(left.repeat(5)).contains("Daily sheet for day 1")
  expect player.press(right.repeat(5)).contains("Daily sheet for day 4")
}

test "a long sheet scrolls to its last shipment" {
  var player = Player.new()
  top = player.press("m m m m")
  last = "#{player.app.game.sheets[3].late.last()?.shipment.number else 0} "
  expect not top.contains(last) and player.press(down.repeat(200)).contains(last)
}

test "a backed-up sheet points to the crane, and not to the wagons that queue behind it" {
  game = left_alone(1, 4)
  expect game.sheets[3].cash() == 6474
  expect advice_rows(game, 4) == [
    "The yard backed up behind:",
    "crane                   108h30  Build a crane, or treat slow cargo another way.",
    "In all, the late shipments waited longest for:",
    "east wagon to load        252h  Clear the hold-up above first.",
    "east arrival track      210h05  Clear the hold-up above first.",
    "east siding space       120h25  Clear the hold-up above first.",
  ]
}

test "a crane saves a yard that has backed up behind one, and more wagons ruin it" {
  var with_crane = left_alone(1, 4), with_wagons = left_alone(1, 4)
  with_crane.buy(:crane, :standard)
  for _ in 0..8 { with_wagons.buy(:wagon, :broad) }
  for _ in 5..=8 {
    with_crane.finish_day()
    with_wagons.finish_day()
  }

  expect with_crane.cash() == 7623
  expect with_wagons.status == :bankrupt and with_wagons.sheets.size == 8
}

test "the hold-up can be missing from the three causes, and other causes keep their advice" {
  plan: [Treatment; 5] = [:move_cargo, :swap_wheels, :adjustable, :swap_wheels, :swap_wheels]
  rows = advice_rows(left_alone(54, 4, plan), 4)
  expect rows[1] == "west spare wheels       141h40  Send empties the other way, or buy wheel sets."
  expect rows[4].starts_with("east adjustable wagon ")
  expect rows[4].ends_with("  Send adjustable empties that way, or buy more.")
}

test "a sheet that isn't backed up names no hold-up" {
  rows = advice_rows(left_alone(1, 2), 2)
  expect rows.size == 3 and rows[0] == "In all, the late shipments waited longest for:"
  for row in rows[1..] {
    expect row.contains(" next train ")
    expect row.ends_with("  A quicker treatment catches an earlier train.")
  }
}

test "the hold-up counts loads that weren't late" {
  expect advice_rows(left_alone(1, 1, [:swap_wheels; 5]), 1)[..4] == [
    "The yard backed up behind:",
    "jacks                     122h  Build more jacks.",
    "In all, the late shipments waited longest for:",
    "jacks                    52h20  Build more jacks.",
  ]
}

test "a backed-up sheet keeps its usual advice if its day had no wait that counts" {
  var page = sheet.with_causes([:arrival_track, :siding_space, :home_wagon])
  page.add_yard_waits(page.causes().map(cause => cause.shortage))
  expect advice_rows(game.with_sheet(page), 1) == [
    "In all, the late shipments waited longest for:",
    "east arrival track          1h  Relieve the busiest machine, or add a siding.",
    "east siding space          55m  Relieve the busiest machine, or add a siding.",
    "east wagon to load         50m  Send empties that way, or buy wagons.",
  ]
}

test "an earlier day's sheet keeps its own hold-up" {
  var player = Player.new()
  expect single_spaced(player.press("m m m m")).contains("backed up behind: crane 108h30 ")
  expect single_spaced(player.press(left)).contains("backed up behind: crane 72h35 ")
}

test "a sheet's outlook names the new day's offer, for as long as there is one" {
  var player = Player.new()
  player.app.game = game.with_cash(1, 90_000)
  for offer in offers.draw(1)[1..] {
    expect player.press("m").contains("Today's offer is the {offer.title()}, ")
    _ = player.press(" ")
  }

  expect not player.press("m").contains("offer")
}

test "a season that's played to its end gets its stars" {
  var player = Player.new()
  player.app.game = balance.mixed_plan.play(1)
  expect player.press("s").contains("★★★☆  You ended season 1 with")
  expect player.screen().contains("The next star is at $75,000.")

  player.app.game = balance.with_contracts.play(1)
  expect player.screen().contains("★★★★  You ended season 1 with")
}

test "a bankrupt yard can only be looked at, or played again" {
  var player = Player.new()
  _ = player.press("m ".repeat(14))
  expect player.press("2\r").contains("The season is over")
  expect player.press("s").contains("The bank has closed your yard")
  expect player.press("r").contains("Day 1 of 14  00:00  PAUSED  $3,000")
}

test "once the season is over m brings its last sheet, and r plays the same season from the start" {
  var player = Player.after(2, "")
  first = player.press("m")
  expect single_spaced(first).contains(" $3,735 Busy ")
  while player.app.game.status is :playing { _ = player.press(" m") }

  last = player.press(" m")
  expect last.contains("Daily sheet for day 8")
  expect last.contains("The bank has closed your yard, which owes $4,780. This was season 2.")

  again = player.press(" 4sr")
  expect again.contains("Day 1 of 14  00:00  PAUSED  $3,000") and again.contains("▸ C  Containers")
  expect player.press("m") == first
}

test "the longest number of a contract's load fits beside its cargo" {
  contract = Offer { day: 10, customer: :mill, origin: :broad }
  var page = Sheet.new(1, 0)
  page.settle(
    [Shipment { number: 108, cargo: :grain, origin: :broad, ordered: 0, contract }],
    [],
    2045,
  )
  rows = screen(game.with_sheet(page), 1)
  expect rows.has("Shipment              Late by  Outcome  Waited for")
  expect rows.has("#10/108 ← Grain         24h05  lost")
}

// These are well beyond what a season's whole trade and all of its contracts could bring.
test "the largest figures all fit in the row of accounts, with a space between them" {
  var page = Sheet.new(1, 250_000)
  for index, payment in [-99_999, 19_999, 19_999, 9_999, 9_999, 100_000, -16_000] {
    page.pay(Account.all[index], payment)
  }

  expect screen(game.with_sheet(page), 1)[1..3] == [
    "  Opening    Fees    Fines Handling  Damage  Upkeep Purchases Contracts  Closing",
    " $250,000 $99,999 -$19,999 -$19,999 -$9,999 -$9,999 -$100,000   $16,000 $206,003",
  ]
}

test "the fullest sheet still scrolls to the last of a shipment's waits" {
  var page =
    sheet.with_causes([Need.siding_space] + Need.all.filter(need => need is not :siding_space))
  page.add_yard_waits([shipment.Shortage { need: :crane }])
  offer = Offer { day: 10, customer: :car_plant, origin: :broad }
  page.record_verdicts(List.filled(2, Verdict { offer, stage: :broken, on_time: 100, misses: 100 }))
  var player = Player.reading(game.with_sheet(page), 1)
  var seen = player.screen()
  for _ in 0..9 { seen.add(player.press(down)) }

  expect not seen.contains("…")
  expect seen.contains(
    "#10 westbound Car plant: broken, with 100 on time and 100 misses (2 allowed)\n"
  )
  words = seen.replace("┃", " ").words().list()
  for wait in page.causes() {
    time = clock.span(wait.minutes)
    expect words.has(time) or words.has("{time},")
  }
}
