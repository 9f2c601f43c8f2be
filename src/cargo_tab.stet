// The Cargo tab: each cargo's treatment, terms and forecast.
import extra/term_ui as ui
import extra/tui { Run, Style }
import ./app { App }
import ./cargo { Cargo }
import ./clock
import ./format { dollars }
import ./map
import ./styles { dim }
import ./tab_rows { line, marker, setting }
import ./trade

pub fn show(state: App) {
  day = state.game.today.day
  ui.label(
    "                  Treatment           Fee Within   By crane      Today  Tomorrow",
    style: dim,
  )
  for cargo in Cargo.all {
    is_selected = state.cursor == :cargo(cargo)
    terms = dollars(cargo.fee).pad_start(5) + "{cargo.hours_allowed}h".pad_start(6)
    crane = clock.span(cargo.crane_minutes).pad_start(6)
      + (if cargo.crane_damage > 0 { " {dollars(-cargo.crane_damage)}" } else { "" }).pad_end(6)
    line([
      marker(is_selected),
      Run { text: " {cargo.title.first_bytes(1)} ", style: map.cargo_style(cargo) },
      Run { text: " " + cargo.title.pad_end(11) },
      setting(state.game.yard.plan.of(cargo).title, 16, is_selected),
      Run { text: "{terms} {crane} {forecast(day, cargo)} {forecast(day + 1, cargo)}" },
    ])
  }

  ui.label(" {trade.period_of(day).news}", style: Style { italic: true })
}

fn forecast(day: Int, cargo: Cargo) -> Text {
  if day > trade.season_days { return " ".repeat(9) }
  (east, west) = (trade.forecast(day, :standard, cargo), trade.forecast(day, :broad, cargo))
  "{east}→".pad_start(5) + " ←{west}".pad_end(4)
}
