test "a bond takes cash that I have, down to the last dollar" (seed: Int) {
  var game = Game.new(seed)
  for _ in 0..2 { game.buy(:crane, :standard) }
  var poorer = copy game
  poorer.buy(:siding, :standard)
  expect poorer.sign() fails :short_of(1000)
  expect poorer.cash() == 700 and poorer.contracts.in_stage(:open).is_empty()

  game.sign()
  expect game.cash() == 0 and game.contracts.in_stage(:open).size == 1
}

test "a third contract is refused whatever my cash" {
  cash = each(-500, 0, 90_000)
  var game = with_two_contracts(1, cash)
  expect game.sign() fails :too_many_open
  expect game.cash() == cash and game.contracts.in_stage(:open).size == 2
}

test "once one of two contracts is settled, the next day's offer can be signed" {
  var game = with_two_contracts(each(1..=4), 90_000)
  while game.contracts.in_stage(:open).size == 2 {
    expect game.sign() fails :too_many_open
    game.finish_day()
  }

  game.sign()
}

test "a bankrupt yard can't sign the next day's offer" {
  var game = with_cash(1, -5000)
  game.finish_day()
  expect game.sign() fails :season_over
}

test "a contract's treatment begins as its cargo's, and doesn't follow it" {
  var game = Game.new(1)
  treatment = each(Treatment.all)
  game.assign(:fruit, treatment)
  game.sign()
  game.assign(:fruit, each(Treatment.all))
  expect game.yard.plan.of_contract(1) == treatment
}

test "with no other trade and plenty of everything, just the treatments that are warned of fail" {
  set_time_limit(120s)
  (day, treatment) = (each(1..=offers.offer_days), each(Treatment.all))
  var game = with_no_trade(900_000)
  for _ in 1..day { game.finish_day() }
  offer = game.contracts.all[day - 1].offer
  game.sign()
  game.assign_contract(offer.day, treatment)
  for side in Gauge.all {
    game.keep_empties(side, 4)
    for item in [Item.crane, :jacks, :engine, :siding].flat_map(item => List.filled(2, item)) {
      game.buy(item, side)
    }
  }

  // There's a wagon or a wheel set for every load, so none has to come back.
  for _ in 0..offer.total_loads() {
    match treatment {
      :adjustable => game.buy(:adjustable_wagon, offer.origin)
      :move_cargo => game.buy(:wagon, offer.origin.other())
      :swap_wheels => {
        game.buy(:wagon, offer.origin)
        game.buy(:wheel_set, offer.origin.other())
      }
    }
  }

  while game.contracts.in_stage(:open).size > 0 { game.finish_day() }
  advice = offer.customer.instead_of(treatment)
  expect game.contracts.all[day - 1].stage == if advice is none { :kept } else { :broken }
  if advice is some(better) { expect offer.customer.instead_of(better) is none }
}
