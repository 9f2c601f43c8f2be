import ../shipment { Shipment }

test "a purchase adds one item, on the side that was chosen" {
  (item, side) = (each(Item.all), each(Gauge.all))
  before = Game.new(0)
  var game = copy before
  game.buy(item, side)
  expect game.owned(item, side) == before.owned(item, side) + 1
  expect not item.for_one_side or game.owned(item, side.other()) == before.owned(item, side.other())
  expect game.upkeep() == before.upkeep() + item.upkeep
}

test "a sale takes away one item and its upkeep, and pays half its price even if I'm overdrawn" {
  (item, paid) = each((Item.crane, 500), (Item.jacks, 200), (Item.engine, 350), (Item.siding, 150))
  side = each(Gauge.all)
  var game = Game.new(0)
  game.buy(item, side.other())
  before = copy game
  game.buy(item, side)
  game.today.pay(:fines, game.cash() + 900)
  game.sell(item, side)
  expect game.yard.equipment == before.yard.equipment and game.upkeep() == before.upkeep()
  expect game.cash() == paid - 900 and game.today.amount(:purchases) == paid - 2 * item.price
}

test "a refused sale gives the first reason that applies" {
  (item, side) = (each(Item.all), each(Gauge.all))
  var game = with_no_trade(90_000)

  // Each side's only engine is fetching an empty, to its only siding.
  game.tick()
  if item is :wheel_set | :wagon | :adjustable_wagon {
    expect game.sell(item, side) fails :no_buyer(_)
  } else {
    expect game.sell(item, side) fails :last_one(_, _)
  }

  for _ in 1..=13 { game.finish_day() }
  expect game.sell(item, side) fails :last_day
  game.finish_day()
  expect game.sell(item, side) fails :season_over
}

test "a bankrupt yard can't sell its way back" {
  var game = Game.new(1)
  game.buy(:crane, :standard)
  game.today.pay(:fines, 9000)
  game.finish_day()
  expect game.sell(:crane, :standard) fails :season_over
}

test "while every crane is busy none is sold, until the minute that a job ends" {
  var game = with_busy_cranes()
  while game.now < 3 * clock.hour + 10 {
    expect game.sell(:crane, :standard) fails :all_busy(:crane)
    game.tick()
  }

  game.sell(:crane, :standard)
  game.finish_day()
  expect game.sheets[0].on_time == 2
}

test "a siding isn't sold if that would leave a wagon with no place" {
  var full = with_stuck_loads(6, 2), overfull = with_stuck_loads(6, 3)
  full.sell(:siding, :standard)
  expect full.yard.siding_room(full.fleet, :standard) == 0
  expect overfull.sell(:siding, :standard) fails :no_room(:standard)
}

test "a siding isn't sold if loads that have yet to cross would take the last two places" {
  (loads, empties) = each((7, 0), (7, 1), (8, 0))
  var game = with_stuck_loads(loads, empties)
  expect game.sell(:siding, :standard) fails :could_jam(:standard)
}

test "selling sidings can't make the two sides lock each other up" {
  (eastbound, westbound) = (each(5..=9), each(5..=9))
  var game = with_orders(List.filled_by(eastbound + westbound, number => Shipment {
    ..at_midnight(:containers),
    number,
    origin: if number < eastbound { :standard } else { :broad },
  }))

  // With no empties for the cranes, every load waits in the sidings.
  for side in Gauge.all {
    game.buy(:siding, side)
    game.keep_empties(side, 0)
  }

  while game.now < 4 * clock.hour { game.tick() }
  for side in Gauge.all {
    game.sell(:siding, side) catch _ {}
    game.keep_empties(side, 2)
  }

  game.assign(:containers, each(:move_cargo, :swap_wheels))
  for _ in 0..2 { game.finish_day() }
  expect game.sheets.sum(page => page.on_time + page.count(:delivered)) == eastbound + westbound
}
