// What's shown beside the tabs in place of the line of keys.
import ./format { dollars }
import ./game { Game, Item, Refusal, SaleRefusal }
import ./gauge { Gauge }

// A refusal holds no words or figure. They're read from the game, so they can't be out of date.
pub type Notice = message(Text) | not_bought(Item) | not_sold(Item, Gauge, SaleRefusal) | not_signed

// Returns none for a refusal whose reason isn't true.
pub fn Notice.text(self, season: Game) -> Text? {
  match self {
    :message(text) => text
    :not_bought(item) => why_not_bought(season, item)
    :not_sold(item, side, reason) => {
      if not season.prevents_sale(reason, item, side) { return none }
      why_not_sold(reason, item, side)
    }
    :not_signed => why_not_signed(try season.refusal_to_sign())
  }
}

pub fn bought(item: Item, side: Gauge) -> Notice {
  :message("Bought: {item.title.lower_ascii()}{side_suffix(item, side)}")
}

pub fn sold(item: Item, side: Gauge) -> Notice {
  :message("Sold: {short_name(item, side)} for {dollars(item.sale_price())}")
}

fn side_suffix(item: Item, side: Gauge) -> Text {
  if item.for_one_side { " ({side.side})" } else { "" }
}

// A notice has 35 columns, which is too few for an engine's full title in a sale.
fn short_name(item: Item, side: Gauge) -> Text {
  title: Text = if item is :engine { "engine" } else { item.title.lower_ascii() }
  title + side_suffix(item, side)
}

fn why_not_bought(season: Game, item: Item) -> Text? {
  if season.status is not :playing { return "The season is over" }
  if season.cash() >= item.price { return none }
  "You're {dollars(item.price - season.cash())} short"
}

fn why_not_sold(reason: SaleRefusal, item: Item, side: Gauge) -> Text {
  match reason {
    :season_over => "The season is over"
    :last_day => "You can't sell on the last day"
    :no_buyer => "Nobody buys wagons or wheel sets"
    :last_one => "You need your last {short_name(item, side)}"
    :all_busy => "They're all busy. Let a job finish"
    :no_room => "That side's wagons wouldn't fit"
    :could_jam => "The loads there could jam the yard"
  }
}

fn why_not_signed(reason: Refusal) -> Text {
  match reason {
    :season_over => "The season is over"
    :no_offer => "There's no offer today"
    :already_signed => "You've already signed this offer"
    :too_many_open => "Two contracts are open already"
    :short(missing) => "You're {dollars(missing)} short"
  }
}
