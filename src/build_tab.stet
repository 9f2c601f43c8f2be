// The Build tab: what can be bought, and how many of each the yard has.
import extra/tui { Run, Style }
import ./app { App }
import ./clock
import ./equipment
import ./format { dollars }
import ./gauge { Gauge }
import ./map
import ./prices { Item }
import ./styles { dim }
import ./tab_rows { line, marker }
import ./yard

pub fn show(app: App) {
  for item in Item.all {
    is_selected = app.cursor == :item(item)
    upkeep = if item.upkeep > 0 { "+{dollars(item.upkeep)}/day" } else { "" }
    offer = Run {
      text: "{item.title.pad_end(17)}{dollars(item.price).pad_start(7)} {upkeep.pad_end(9)}",
      style: Style { dim: item.price > app.game.cash() },
    }

    line(
      [marker(is_selected), offer]
        + stock(app, item, is_selected)
        + [Run { text: "  " + purpose(item), style: dim }]
    )
  }
}

fn stock(app: App, item: Item, is_selected: Bool) -> List<Run> {
  if not item.for_one_side {
    return [
      Run {
        text: "      have {app.game.owned(item, :standard)}".pad_end(18),
        style: Style { reverse: is_selected },
      },
    ]
  }

  Gauge.all.map(side => {
    is_chosen = is_selected and side == app.side
    Run {
      text: "{if is_chosen { "▸" } else { " " }}{side.side} {app.game.owned(item, side)}".pad_end(
        9
      ),
      style: Style { color: map.side_color(side), reverse: is_chosen },
    }
  })
}

fn purpose(item: Item) -> Text {
  match item {
    :crane => "moves a load to an empty"
    :jacks => "swap wheels in {clock.span(yard.jacking_minutes)}"
    :engine => "sorts and forms trains"
    :siding => "holds {equipment.wagons_per_siding} wagons"
    :wheel_set => "fits that side's track"
    :wagon => "for cranes and jacks"
    :adjustable_wagon => "changes width in {clock.span(yard.adjusting_minutes)}"
  }
}
