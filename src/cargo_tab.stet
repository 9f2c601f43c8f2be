// The Cargo tab: each cargo's treatment, terms and forecast.
import extra/term_ui as ui
import extra/tui { Run, Style }
import ./app { App }
import ./cargo { Cargo }
import ./clock
import ./format { dollars }
import ./game { Game }
import ./layout { Column }
import ./map
import ./styles { dim }
import ./tab_rows { line, marker, marker_column, setting, treatment_column }
import ./trade

const letter_column = Column { width: 3 }
const name_column = Column { width: 12 }
const fee_column = Column { title: "Fee", width: 5, align: :right }
const hours_column = Column { title: "Within", width: 7, align: :right }
const crane_column = Column { title: "By crane", width: 12, title_indent: 3 }
const today_column = Column { title: "Today", width: 10, align: :right }
const tomorrow_column = Column { ..today_column, title: "Tomorrow" }

const heading = layout.heading([
  marker_column,
  letter_column,
  name_column,
  treatment_column,
  fee_column,
  hours_column,
  crane_column,
  today_column,
  tomorrow_column,
])

pub fn show(app: App) {
  ui.label(heading, style: dim)
  for cargo in Cargo.all { cargo_row(app.game, cargo, app.cursor == :cargo(cargo)) }
  ui.label(" {trade.period_of(app.game.today.day).news}", style: Style { italic: true })
}

fn cargo_row(game: Game, cargo: Cargo, is_selected: Bool) {
  figures = fee_column.cell(dollars(cargo.fee))
    + hours_column.cell("{cargo.hours_allowed}h ")
    + crane_column.cell(by_crane(cargo))
    + today_column.cell(forecast(game.today.day, cargo))
    + tomorrow_column.cell(forecast(game.today.day + 1, cargo))
  line([
    marker(is_selected),
    Run {
      text: letter_column.cell(" {cargo.title.first_bytes(1)}"),
      style: map.cargo_style(cargo),
    },
    Run { text: name_column.cell(" {cargo.title}") },
    setting(game.yard.plan.of(cargo).title, treatment_column, is_selected),
    Run { text: figures },
  ])
}

// The times end in the middle of the column, whether or not any damage follows.
fn by_crane(cargo: Cargo) -> Text {
  time = clock.span(cargo.crane_minutes).pad_start(crane_column.width / 2)
  if cargo.crane_damage > 0 { "{time} {dollars(-cargo.crane_damage)}" } else { time }
}

// The second figure always has room for two digits, so that the arrows line up.
fn forecast(day: Int, cargo: Cargo) -> Text {
  if day > trade.season_days { return "" }
  (east, west) = (trade.forecast(day, :standard, cargo), trade.forecast(day, :broad, cargo))
  "{east}→ ←" + "{west}".pad_end(2)
}
