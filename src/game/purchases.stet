// Buying things for the yard, and selling them again.
part of game

// Buys one of an item. If it fails, it changes nothing.
pub fn Game.buy(edit self, item: Item, side: Gauge) {
  claim succeeds == (old @status is :playing and (old self).cash() >= item.price)
  claim if fails { identical(self, old self) }
  claim if succeeds {
    @cash() == (old self).cash() - item.price
      and @cash() >= 0
      and @today.has_booked(old @today, account => if account is :purchases {
        -item.price
      } else {
        0
      })
  }

  claim if succeeds {
    is_delivery(item, side, (old @fleet).wheel_sets(), @fleet.wheel_sets())
  }

  @refuse_if([:season_over, :short_of(item.price)])
  @today.pay(:purchases, item.price)
  match item {
    :crane | :jacks | :engine => @yard.add_machine(item.machine(side) else panic("it's a machine"))
    :siding => @yard.add_siding(side)
    :wheel_set => @fleet.buy_wheel_set(side)
    :wagon => @fleet.buy_wagon(:ordinary, side, @now)
    :adjustable_wagon => @fleet.buy_wagon(:adjustable, side, @now)
  }
}

// A wagon or a spare adds one wheel set of its own width, and nothing else adds any.
spec fn is_delivery(
  item: Item,
  side: Gauge,
  before: (Int, Int, Int),
  after: (Int, Int, Int),
) -> Bool {
  has_fixed_set = item is :wheel_set | :wagon
  after.0 - before.0 == (if has_fixed_set and side is :standard { 1 } else { 0 })
    and after.1 - before.1 == (if has_fixed_set and side is :broad { 1 } else { 0 })
    and after.2 - before.2 == (if item is :adjustable_wagon { 1 } else { 0 })
}

// Sells one of an item for half its price. If it fails, it changes nothing.
pub fn Game.sell(edit self, item: Item, side: Gauge) {
  claim succeeds == (old self).may_sell(item, side)
  claim if fails { identical(self, old self) }
  claim if succeeds {
    2 * (@today.balance() - (old @today).balance()) == item.price
      and @today.has_booked(old @today, account => if account is :purchases {
        item.price / 2
      } else {
        0
      })
  }

  // There's one fewer of what was chosen, and as many of everything else.
  claim if succeeds {
    every other: Item {
      every place: Gauge {
        @owned(other, place)
          == (old self).owned(other, place)
            - Int(other == item and (place == side or not item.for_one_side))
      }
    }
  }

  claim @yard.equipment.changers == old @yard.equipment.changers

  // No job is cut short, and every wagon stays on its track with its load.
  claim every work in old @yard.running {
    if work.ends > @now {
      any kept in @yard.running { kept == Work { ..work, unit: kept.unit } }
    }
  }

  claim @fleet.differs_only_in_spots(old @fleet)

  @refuse_if([:season_over, :last_day, :no_buyer(item), :last_one(item, side)])
  if item.machine(side) is some(machine) {
    @refuse_if([:all_busy(machine)])
    @yard.remove_machine(machine, @now)
  } else {
    @refuse_if([:no_room(side), :could_jam(side)])
    @yard.remove_siding(edit @fleet, side)
  }

  @today.receive(:purchases, item.sale_price())
}

spec fn Game.may_sell(self, item: Item, side: Gauge) -> Bool {
  left = @owned(item, side) - 1
  @status is :playing and @today.day != 14 and left >= 1 and match item {
    :crane => @yard.unfinished(:crane, @now) <= left
    :jacks => @yard.unfinished(:jacks, @now) <= left
    :engine => @yard.unfinished(:engine(side), @now) <= left
    :siding => @fleet.count_on(side, :sidings) <= 8 * left
      and @fleet.wagons.count(wagon => wagon.is_on(side, :sidings) and wagon.load?.origin == side)
        <= 8 * left - 2
    :wheel_set | :wagon | :adjustable_wagon => false
  }
}
