// Checks that the choices matter: a player who plans does well, and one who doesn't can't.
import ./cargo { Cargo, Treatment }
import ./clock
import ./fleet { Kind }
import ./game { Game }
import ./gauge { Gauge }
import ./offers { Customer }
import ./prices { Item }
import ./stars
import ./trade

// How a scripted player runs the yard. Every one of them builds for the day's forecast.
pub data Strategy {
  plan: [Treatment; 5],
  returns_empties: Bool = true,
  signs_offers: Bool = false,
  builds_for_contracts: Bool = false,
}

pub const mixed_plan = Strategy {
  plan: [:move_cargo, :move_cargo, :swap_wheels, :swap_wheels, :adjustable],
}

pub const with_contracts = Strategy { ..mixed_plan, signs_offers: true, builds_for_contracts: true }

fn Game.loads(self, cargo: Cargo) -> Int {
  Gauge.all.sum(side => trade.forecast(@today.day, side, cargo))
}

fn Game.loads_by(self, treatment: Treatment) -> Int {
  Cargo.all.filter(cargo => @yard.plan.of(cargo) == treatment).sum(cargo => @loads(cargo))
}

fn Game.usual_crane_minutes(self) -> Int {
  craned = Cargo.all.filter(cargo => @yard.plan.of(cargo) is :move_cargo)
  craned.sum(cargo => @loads(cargo) * cargo.crane_minutes)
}

fn Game.try_to_buy(edit self, item: Item, side: Gauge) -> Bool {
  @buy(item, side) catch _ { return false }
  true
}

fn Game.buy_up_to(edit self, count: Int, item: Item, side: Gauge = :standard) {
  while @owned(item, side) < count and @try_to_buy(item, side) {}
}

// Buys enough for the day's forecast to keep each machine busy for about 18 hours.
fn Game.build_for_forecast(edit self) {
  (swapped, adjusted) =
    (@eastward_drift(:ordinary, @today.day), @eastward_drift(:adjustable, @today.day))
  @buy_up_to(@usual_crane_minutes().ceil_div(1100), :crane)
  @buy_up_to(((@loads_by(:swap_wheels) + swapped.abs()) * 90).ceil_div(1100), :jacks)
  while @fleet.adjustables_bought * 3 < @loads_by(:adjustable) + adjusted.abs()
    and @try_to_buy(:adjustable_wagon, if adjusted > 0 { :standard } else { :broad }) {}

  loads = Cargo.all.sum(cargo => @loads(cargo))
  for side in Gauge.all {
    @buy_up_to(loads.ceil_div(70), :engine, side)
    @buy_up_to(loads.ceil_div(40), :siding, side)
    @buy_up_to(loads / 4, :wagon, side)
    @buy_up_to(2, :wheel_set, side)
  }
}

// Orders as many empties back as the day's loads take across.
fn Game.return_empties(edit self) {
  for kind in Kind.all {
    wanted = -@eastward_drift(kind, @today.day)
    @change_transfer(kind, wanted - @yard.empties.eastward_per_day(kind))
  }
}

table treatment_for(customer: Customer) -> Treatment {
  :grocer or :car_plant => :adjustable
  :port or :mill        => :move_cargo
  :refinery             => :swap_wheels
}

fn Game.contract_loads_by(self, treatment: Treatment, weight: fn(Cargo) -> Int) -> Int {
  @contracts.in_stage(:open)
    .filter(contract => treatment_for(contract.offer.customer) == treatment)
    .sum(contract => contract.loads_on(@today.day) * weight(contract.offer.customer.cargo))
}

// Contracts have tight hours, so on their days this keeps each machine busy for only 15 hours.
fn Game.build_for_contracts(edit self) {
  ordering = @contracts.in_stage(:open).filter(contract => contract.loads_on(@today.day) > 0)
  if ordering.is_empty() { return }
  for contract in ordering {
    (customer, origin) = (contract.offer.customer, contract.offer.origin)
    match treatment_for(customer) {
      :adjustable => @buy_up_to(customer.loads_a_day, :adjustable_wagon, origin)
      :swap_wheels => @buy_up_to(6, :wheel_set, origin.other())
      :move_cargo => {}
    }
  }

  craning = @contract_loads_by(:move_cargo, cargo => cargo.crane_minutes)
  @buy_up_to((@usual_crane_minutes() + craning).ceil_div(900), :crane)
  swaps = @loads_by(:swap_wheels)
    + @contract_loads_by(:swap_wheels, _ => 1)
    + @eastward_drift(:ordinary, @today.day).abs()
  @buy_up_to((swaps * 90).ceil_div(900), :jacks)

  loads =
    Cargo.all.sum(cargo => @loads(cargo)) + ordering.sum(contract => contract.loads_on(@today.day))
  for side in Gauge.all {
    @buy_up_to(loads.ceil_div(60), :engine, side)
    @buy_up_to(loads.ceil_div(40), :siding, side)
    @buy_up_to(loads / 4, :wagon, side)
    @keep_empties(side, if craning > 0 { 4 } else { 2 })
  }
}

fn Game.try_to_sign(edit self) {
  offer = @contracts.offered_on(@today.day)?.offer else return
  @sign() catch _ { return }
  @assign_contract(offer.day, treatment_for(offer.customer))
}

// Makes the moves that come before a step of the clock.
pub fn Strategy.make_moves(self, edit game: Game) {
  if game.now == 0 {
    for cargo in Cargo.all { game.assign(cargo, @plan[Int(cargo)]) }
  }

  if game.now % (6 * clock.hour) == 0 {
    game.build_for_forecast()
    if @builds_for_contracts { game.build_for_contracts() }
  }

  if @returns_empties and game.now % clock.day == 0 { game.return_empties() }
  if @signs_offers and game.now % clock.day == 23 * clock.hour { game.try_to_sign() }
}

pub fn Strategy.play(self, seed: Int) -> Game {
  var game = Game.new(seed)
  while game.status is :playing {
    @make_moves(edit game)
    game.tick()
  }

  game
}

test "a player who signs contracts and builds for them earns four stars" {
  game = with_contracts.play(each(1, 2, 3))
  expect game.status == :season_over and game.cash() >= 75_000 and stars.earned(game.cash()) == 4
}

test "signing every offer without building for it breaks contracts, and misses the fourth star" {
  game = Strategy { ..mixed_plan, signs_offers: true }.play(each(1, 2))
  expect game.contracts.all.any(contract => contract.stage is :broken)
    and stars.earned(game.cash()) < 4
}

test "a mixed plan earns three stars, and beats any one treatment" {
  seed = each(1, 2)
  mixed = mixed_plan.play(seed)
  expect mixed.status == :season_over and stars.earned(mixed.cash()) == 3
  for treatment in Treatment.all {
    expect Strategy { plan: [treatment; 5] }.play(seed).cash() < mixed.cash()
  }
}

test "it doesn't pay to buy wagons and wheels in place of sending empties back" {
  game = Strategy { ..mixed_plan, returns_empties: false }.play(1)
  expect stars.earned(game.cash()) < 3
}

test "a yard that's left alone goes bankrupt, but not in the first week" {
  var game = Game.new(each(1, 2))
  while game.status is :playing { game.finish_day() }
  expect game.status == :bankrupt and game.sheets.size >= 7
}
