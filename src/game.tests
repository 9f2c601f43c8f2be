// Games in particular states, for other tests to start from.
import ./sheet { Account }
import ./shipment { Shipment }

fn at_midnight(cargo: Cargo) -> Shipment {
  Shipment { number: 1, cargo, origin: :standard, ordered: 0 }
}

fn loads_at_midnight(count: Size, cargo: Cargo) -> List<Shipment> {
  List.filled_by(count, number => Shipment { ..at_midnight(cargo), number })
}

pub fn with_orders(orders: [Shipment]) -> Game {
  Game { ..Game.new(0), shippers: Shippers.new(orders) }
}

pub fn with_cash(seed: Int, cash: Int) -> Game {
  Game { ..Game.new(seed), today: Sheet.new(1, cash) }
}

fn with_no_trade(cash: Int) -> Game { Game { ..with_orders([]), today: Sheet.new(1, cash) } }

pub fn with_sheet(page: Sheet) -> Game {
  Game { ..Game.new(0), sheets: [page], today: Sheet.new(2, page.cash()) }
}

// It's day 3, and the first two offers are open. The yard is built to keep the first.
pub fn with_two_contracts(seed: Int, cash: Int) -> Game {
  var game = with_cash(seed, 90_000)
  game.assign(:fruit, :adjustable)
  for item in [Item.crane, :engine] + List.filled(12, Item.adjustable_wagon) {
    for side in Gauge.all { game.buy(item, side) }
  }

  for _ in 0..2 {
    game.sign() catch refusal { panic("it was refused: {refusal}") }
    game.finish_day()
  }

  expect game.contracts.in_stage(:open).size == 2
  Game { ..game, sheets: [], today: Sheet.new(3, cash) }
}

// It's 02:00, and both cranes are moving oil. The first will finish at 03:10.
pub fn with_busy_cranes() -> Game {
  var game = with_orders(loads_at_midnight(2, :oil))
  game.buy(:crane, :standard)
  while game.now < 2 * clock.hour { game.tick() }
  game
}

// The west has two sidings, which hold just these loads and empties. The loads can't cross, because
// the east keeps no empties.
pub fn with_stuck_loads(loads: Size, empties: Size) -> Game {
  var game = with_orders(loads_at_midnight(loads, :grain))
  game.buy(:siding, :standard)
  game.keep_empties(:standard, empties)
  game.keep_empties(:broad, 0)
  while game.now < 8 * clock.hour { game.tick() }
  game
}

// Gives the yard a second one of each thing that can be sold, and leaves it with this much cash.
pub fn restock(edit game: Game, cash: Int) {
  game.today.pay(:purchases, game.cash() - 9000)
  for item in [Item.crane, :jacks, :engine, :siding] {
    for side in Gauge.all {
      if game.owned(item, side) == 1 { game.buy(item, side) }
    }
  }

  game.today.pay(:purchases, game.cash() - cash)
}
