// What's shown beside the tabs in place of the line of keys.
import ./format { dollars }
import ./game { Game, Refusal }
import ./gauge { Gauge }
import ./prices { Item }

// A refusal's words and figure are read from the game each time, so they can't be out of date.
pub type Notice = message(Text) | refused(Refusal)

// Returns none for a refusal that no longer applies.
pub fn Notice.text(self, game: Game) -> Text? {
  match self {
    :message(text) => text
    :refused(reason) => if reason.applies(game) { explain(reason, game) } else { none }
  }
}

pub const no_sheet_yet = Notice.message("The first sheet comes at midnight")
pub const signed = Notice.message("Signed, and the bond is paid")

pub fn bought(item: Item, side: Gauge) -> Notice {
  :message("Bought: {item.title.lower_ascii()}{side_suffix(item, side)}")
}

pub fn sold(item: Item, side: Gauge) -> Notice {
  :message("Sold: {short_name(item, side)} for {dollars(item.sale_price())}")
}

fn side_suffix(item: Item, side: Gauge) -> Text {
  if item.for_one_side { " ({side.side})" } else { "" }
}

// A notice has 35 columns, which is too few for an engine's full title in a sale.
fn short_name(item: Item, side: Gauge) -> Text {
  title: Text = if item is :engine { "engine" } else { item.title.lower_ascii() }
  title + side_suffix(item, side)
}

fn explain(reason: Refusal, game: Game) -> Text {
  match reason {
    :season_over => "The season is over"
    :short_of(price) => "You're {dollars(price - game.cash())} short"
    :last_day => "You can't sell on the last day"
    :no_buyer(_) => "Nobody buys wagons or wheel sets"
    :last_one(item, side) => "You need your last {short_name(item, side)}"
    :all_busy(_) => "They're all busy. Let a job finish"
    :no_room(_) => "That side's wagons wouldn't fit"
    :could_jam(_) => "The loads there could jam the yard"
    :no_offer => "There's no offer today"
    :already_signed => "You've already signed this offer"
    :too_many_open => "Two contracts are open already"
  }
}
