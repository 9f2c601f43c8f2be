import ./sheet { Account }
import ./shipment { Shipment }

fn at_midnight(cargo: Cargo) -> Shipment {
  Shipment { number: 1, cargo, origin: :standard, ordered: 0 }
}

fn loads_at_midnight(count: Size, cargo: Cargo) -> List<Shipment> {
  List.filled_by(count, number => Shipment { ..at_midnight(cargo), number })
}

pub fn with_orders(orders: [Shipment]) -> Game {
  Game { ..Game.new(0), shippers: Shippers.new(orders) }
}

pub fn with_cash(seed: Int, cash: Int) -> Game {
  Game { ..Game.new(seed), today: Sheet.new(1, cash) }
}

fn with_no_trade(cash: Int) -> Game { Game { ..with_orders([]), today: Sheet.new(1, cash) } }

pub fn with_sheet(page: Sheet) -> Game {
  Game { ..Game.new(0), sheets: [page], today: Sheet.new(2, page.cash()) }
}

// It's day 3, and the first two offers are open. The yard is built to keep the first.
pub fn with_two_contracts(seed: Int, cash: Int) -> Game {
  var game = with_cash(seed, 90_000)
  game.assign(:fruit, :adjustable)
  for item in [Item.crane, :engine] + List.filled(12, Item.adjustable_wagon) {
    for side in Gauge.all { game.buy(item, side) }
  }

  for _ in 0..2 {
    game.sign() catch refusal { panic("it was refused: {refusal}") }
    game.finish_day()
  }

  expect game.contracts.open().size == 2
  Game { ..game, sheets: [], today: Sheet.new(3, cash) }
}

// It's 02:00, and both cranes are moving oil. The first will finish at 03:10.
pub fn with_busy_cranes() -> Game {
  var game = with_orders(loads_at_midnight(2, :oil))
  game.buy(:crane, :standard)
  while game.now < 2 * clock.hour { game.tick() }
  game
}

// The west has two sidings, which hold just these loads and empties. The loads can't cross, because
// the east keeps no empties.
pub fn with_stuck_loads(loads: Size, empties: Size) -> Game {
  var game = with_orders(loads_at_midnight(loads, :grain))
  game.buy(:siding, :standard)
  game.keep_empties(:standard, empties)
  game.keep_empties(:broad, 0)
  while game.now < 8 * clock.hour { game.tick() }
  game
}

// Gives the yard a second one of each thing that can be sold, and leaves it with this much cash.
pub fn restock(edit game: Game, cash: Int) {
  game.today.pay(:purchases, game.cash() - 9000)
  for item in [Item.crane, :jacks, :engine, :siding] {
    for side in Gauge.all {
      if game.owned(item, side) == 1 { game.buy(item, side) }
    }
  }

  game.today.pay(:purchases, game.cash() - cash)
}

test "each treatment delivers a load, at its own cost" {
  // The yard also fetches two empties to each side, and a crane's is replaced.
  (treatment, handling, damage) = each(
    (Treatment.move_cargo, 36, 50),
    (Treatment.swap_wheels, 36, 0),
    (Treatment.adjustable, 28, 0),
  )
  var game = with_orders([at_midnight(:machines)])
  game.assign(:machines, treatment)
  game.finish_day()
  sheet = game.sheets[0]
  expect sheet.on_time == 1 and sheet.late.is_empty()
  expect Account.all.map(account => sheet.amount(account))
    == [120, 0, -handling, -damage, -440, 0, 0]
  expect game.cash() == 3000 + 120 - handling - damage - 440
}

test "the sheet says that a late shipment waited for spare wheels, until they were bought" {
  var game = with_orders(loads_at_midnight(7, :oil))
  game.assign(:oil, :swap_wheels)
  game.finish_day()
  game.buy(:wheel_set, :broad)
  game.finish_day()
  expect game.sheets.map(sheet => sheet.late.map(entry => entry.outcome))
    == [[:overdue], [:delivered]]
  expect game.sheets[1].causes()[0].shortage.title() == "east spare wheels"
  expect game.fleet.spare_wheels.standard == 13 and game.fleet.spare_wheels.broad == 0
}

test "a lost shipment is on the sheet with all that it waited for" {
  var game = with_orders([Shipment { ..at_midnight(:fruit), ordered: 30 }])
  game.keep_empties(:broad, 0)
  for _ in 0..2 { game.finish_day() }
  [entry] = game.sheets[1].late else panic("just one shipment is late")
  expect entry.outcome == :lost and entry.minutes_late == 24 * 60

  // It left at 02:00, was in the sidings at 03:10, and was lost at 06:30 the next day.
  expect entry.shipment.waits.longest_first().map(wait => (wait.shortage.title(), wait.minutes))
    == [("east empty wagon", 27 * 60 + 20), ("west next train", 90)]
}

test "no standing order for empties can shut loads out of the sidings" {
  var game = with_orders([Shipment { ..at_midnight(:machines), ordered: 12 * 60 }])
  game.assign(:machines, :swap_wheels)
  keep = each(0, 3, 6, 50)
  for side in Gauge.all { game.keep_empties(side, keep) }
  game.change_transfer(:adjustable, each(0, 9))
  game.finish_day()
  expect game.sheets[0].on_time == 1
}

test "a wagon that comes back to a depot goes to the order that's waiting there" {
  // The west's twenty wagons leave with oil, and one more order waits for the wagon from the east.
  oil = loads_at_midnight(21, :oil)
  var game = with_orders(oil + [Shipment { ..at_midnight(:machines), number: 21, origin: :broad }])
  for cargo in Cargo.all { game.assign(cargo, :swap_wheels) }
  game.finish_day()
  expect game.shippers.backlog.map(order => order.number) == []
}

test "empties that are sent across get in, though loads and kept empties crowd the sidings" {
  // Six loads use up the east's spares, and the rest are stuck in the west.
  var game = with_orders(loads_at_midnight(12, :oil))
  game.assign(:oil, :swap_wheels)
  game.finish_day()
  expect game.fleet.spare_wheels.broad == 0 and game.fleet.count_on(:standard, :sidings) == 6

  // A third empty leaves one free place there. Sending empties west is what the sheet advises.
  game.keep_empties(:standard, 3)
  game.change_transfer(:ordinary, -12)
  game.buy(:jacks, :standard)
  game.finish_day()
  expect (game.sheets[1].count(:delivered), game.sheets[1].count(:lost)) == (6, 0)
}

test "the sheet says how much of the day each kind of machine worked" {
  var game = with_orders([at_midnight(:oil)])
  game.buy(:crane, :standard)
  game.finish_day()

  // Two hours, out of the two cranes' 48.
  expect game.sheets[0].percent_busy(:crane) == 4 and game.sheets[0].percent_busy(:jacks) == 0
}

test "machines that work at the same time all count as busy" {
  var game = with_orders(loads_at_midnight(2, :oil))
  game.buy(:crane, :standard)
  game.finish_day()
  expect game.sheets[0].percent_busy(:crane) == 8
}

test "a sold machine counts toward the Busy figure only while I had it" {
  var game = with_orders([at_midnight(:oil)])
  game.buy(:crane, :standard)
  while game.now < 12 * clock.hour { game.tick() }
  game.sell(:crane, :standard)
  game.finish_day()

  // Two hours, out of one crane's 24 and the other's 12.
  expect game.sheets[0].percent_busy(:crane) == 5 and game.sheets[0].amount(:upkeep) == -440
}

test "a yard with no trade runs out of money, and then stops" {
  var game = with_orders([])
  for _ in 0..14 { game.finish_day() }
  expect game.status == :bankrupt and game.sheets.size == 10
  expect game.sheets[8].cash() >= -1000 and game.cash() < -1000
}

test "a yard that owes exactly $1,000 stays open" {
  owed = each(1000, 1001)

  // With no trade, the first day costs $24 for four empties, and $440 in upkeep.
  var game = with_no_trade(464 - owed)
  game.finish_day()
  expect game.cash() == -owed and (game.status is :bankrupt) == (owed == 1001)
}

test "a kept contract pays before the bank looks at my cash" {
  var game = Game.new(1)
  game.sign()
  game.assign_contract(1, :adjustable)
  game.buy(:crane, :standard)
  game.change_transfer(:adjustable, -4)
  while game.now < 4 * clock.day - clock.step { game.tick() }
  game.today.pay(:purchases, game.cash() + 4000)
  game.tick()
  expect game.cash() - 4000 < -overdraft and game.status == :playing
}
