// Checks that the choices matter: a player who plans does well, and one who doesn't can't.
import ./cargo { Cargo, Treatment }
import ./clock
import ./fleet { Kind }
import ./game { Game, Item }
import ./gauge { Gauge }
import ./trade

pub const mixed_plan: [Treatment; 5] = [
  :move_cargo,
  :move_cargo,
  :swap_wheels,
  :swap_wheels,
  :adjustable,
]

fn Game.loads(self, cargo: Cargo) -> Int {
  Gauge.all.sum(side => trade.forecast(@today.day, side, cargo))
}

fn Game.loads_by(self, treatment: Treatment) -> Int {
  Cargo.all.filter(cargo => @yard.plan.of(cargo) == treatment).sum(cargo => @loads(cargo))
}

fn Game.buy_up_to(edit self, count: Int, item: Item, side: Gauge = :standard) {
  while @owned(item, side) < count and @buy(item, side) {}
}

// Buys enough for the day's forecast to keep each machine busy for about 18 hours.
fn Game.build_for_forecast(edit self) {
  (swapped, adjusted) =
    (@eastward_drift(:ordinary, @today.day), @eastward_drift(:adjustable, @today.day))
  craned = Cargo.all.filter(cargo => @yard.plan.of(cargo) is :move_cargo)
  @buy_up_to(craned.sum(cargo => @loads(cargo) * cargo.crane_minutes).ceil_div(1100), :crane)
  @buy_up_to(((@loads_by(:swap_wheels) + swapped.abs()) * 90).ceil_div(1100), :jacks)
  while @fleet.adjustables_bought * 3 < @loads_by(:adjustable) + adjusted.abs()
    and @buy(:adjustable_wagon, if adjusted > 0 { :standard } else { :broad }) {}

  loads = Cargo.all.sum(cargo => @loads(cargo))
  for side in Gauge.all {
    @buy_up_to(loads.ceil_div(70), :engine, side)
    @buy_up_to(loads.ceil_div(40), :siding, side)
    @buy_up_to(loads / 4, :wagon, side)
    @buy_up_to(2, :wheel_set, side)
  }
}

pub fn season(seed: Int, plan: [Treatment; 5], returns_empties: Bool) -> Game {
  var game = Game.new(seed)
  for cargo in Cargo.all { game.assign(cargo, plan[Int(cargo)]) }
  while game.status is :playing {
    if game.now % (6 * clock.hour) == 0 { game.build_for_forecast() }
    if returns_empties and game.now % clock.day == 0 {
      for kind in Kind.all {
        wanted = -game.eastward_drift(kind, game.today.day)
        game.change_transfer(kind, wanted - game.yard.empties.eastward_per_day(kind))
      }
    }

    game.tick()
  }

  game
}

test "a mixed plan earns three stars, and beats any one treatment" {
  seed = each(1, 2)
  mixed = season(seed, mixed_plan, true)
  expect mixed.status == :season_over and mixed.stars() == 3
  for treatment in Treatment.all {
    expect season(seed, [treatment; 5], true).cash() < mixed.cash()
  }
}

test "it doesn't pay to buy wagons and wheels in place of sending empties back" {
  expect season(1, mixed_plan, false).stars() < 3
}

test "a yard that's left alone goes bankrupt, but not in the first week" {
  var game = Game.new(each(1, 2))
  while game.status is :playing { game.finish_day() }
  expect game.status == :bankrupt and game.sheets.size >= 7
}
