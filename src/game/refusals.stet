// The reasons that the game can give for saying no.
part of game

// Why a purchase, a sale or a signing is refused. Each reason holds what it's about, so that it can
// be asked again later.
pub type Refusal =
  | season_over
  | short_of(price: Int)
  | last_day
  | no_buyer(Item)
  | last_one(Item, Gauge)
  | all_busy(Machine)
  | no_room(Gauge)
  | could_jam(Gauge)
  | no_offer
  | already_signed
  | too_many_open

pub fn Refusal.applies(self, game: Game) -> Bool {
  match self {
    :season_over => game.status is not :playing
    :short_of(price) => game.cash() < price
    :last_day => game.today.day == trade.season_days
    :no_buyer(item) => item is :wheel_set | :wagon | :adjustable_wagon
    :last_one(item, side) => game.owned(item, side) <= 1
    :all_busy(machine) => not game.yard.can_spare(machine, game.now)
    :no_room(side) => not game.yard.can_spare_siding(game.fleet, side)
    :could_jam(side) => game.yard.could_jam_without_siding(game.fleet, side)
    :no_offer => game.contracts.offered_on(game.today.day) is none
    :already_signed => game.contracts.offered_on(game.today.day) is some(contract)
      and contract.stage is not :unsigned
    :too_many_open => game.contracts.in_stage(:open).size >= contracts.max_open
  }
}

// Fails with the first of these reasons that applies.
fn Game.refuse_if(self, reasons: [Refusal]) {
  claim fails == any reason in reasons { reason.applies(self) }

  if reasons.first_where(reason => reason.applies(self)) is some(first) { fail first }
}
