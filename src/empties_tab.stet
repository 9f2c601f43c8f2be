// The Empties tab: the standing orders for empty wagons.
import extra/term_ui as ui
import extra/tui { Run }
import ./app { App, StandingOrder, standing_orders }
import ./empties
import ./game { Game }
import ./layout { Column }
import ./styles { dim }
import ./tab_rows { line, marker, setting }

const title_column = Column { width: 30 }
const value_column = Column { width: 18 }

pub fn show(app: App) {
  for order in standing_orders {
    is_selected = app.cursor == :order(order)
    (title, value, remark) = describe(order, app.game)
    line([
      marker(is_selected),
      Run { text: title_column.cell(title) },
      setting(value, value_column, is_selected),
      Run { text: "  " + remark, style: dim },
    ])
  }

  ui.text(
    "\nLoads that cross take their wagons along, and leave their old wheels behind. Send empties the other way to bring wagons and spare wheels back into balance.",
    style: dim,
  )
}

// Returns an order's title, its value and a remark.
fn describe(order: StandingOrder, game: Game) -> (Text, Text, Text) {
  match order {
    :keep(side) => {
      keep = game.yard.empties.keep.on(side)
      (fewest, most) = empties.limits(keep, 0, game.yard.equipment.siding_places(side))
      (
        "Keep in the {side.side} sidings",
        if keep == 0 { "none" } else { "{keep} to {2 * keep}" },
        if most < 2 * keep {
          "only room for {if fewest < most { "{fewest} to " } else { "" }}{most}"
        } else {
          "for cranes to load"
        },
      )
    }
    :transfer(kind) => (
      "Send {kind.name} empties over",
      flow(game.yard.empties.eastward_per_day(kind)),
      "net loads: {flow(game.eastward_drift(kind, game.today.day))}",
    )
  }
}

fn flow(eastward: Int) -> Text {
  if eastward == 0 {
    "none"
  } else {
    "{eastward.abs()} a day {if eastward > 0 { "east" } else { "west" }}"
  }
}
