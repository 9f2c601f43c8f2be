// The main screen, and the keys that work all over it.
import extra/term_ui as ui
import extra/tui { Run, Style }
import ./app { App }
import ./clock
import ./format { dollars }
import ./game { Game }
import ./help
import ./layout { min_rows, screen_width }
import ./map
import ./panel
import ./report
import ./styles { banner, dim }
import ./trade

const quit_warning = "The season isn't saved."

// This runs again after every key or timer, so change the state only inside a handler, such as
// `if ui.is_pressed(…)` or `if ui.every(…)`.
pub fn show(edit app: App) {
  ui.with_size((columns, rows) => {
    if ui.is_pressed(:char('q')) { app.is_confirming_quit = true }
    if columns < screen_width or rows < min_rows { return too_small(edit app) }
    ui.row(height: :fill, () => {
      ui.spacer()
      ui.column(width: :fixed(screen_width), () => match app.screen {
        :help | :contract_help => help_screen(edit app)
        :yard => yard_screen(edit app)
        :sheet(index) => report.show(edit app, index)
      })

      ui.spacer()
    })

    if app.is_confirming_quit { quit_dialog(edit app) }
  })
}

// The clock isn't drawn here, so the game waits.
fn too_small(edit app: App) {
  if app.is_confirming_quit {
    // A dialog's border would take the room that the words need.
    ui.text("Quit? {quit_warning} y quit, n play on")
    answer_quit(edit app)
  } else {
    ui.text(
      "The yard needs {screen_width} columns and {min_rows} rows. Enlarge the window, or press q to quit."
    )
  }
}

fn help_screen(edit app: App) {
  if app.screen is :help { help.show() } else { help.show_contracts() }
  if ui.is_pressed(:left) { app.screen = :help }
  if ui.is_pressed(:right) { app.screen = :contract_help }
  if ui.is_pressed(:char(' ')) or ui.is_pressed(:escape) or ui.is_pressed(:char('?')) {
    app.screen = :yard
  }
}

fn yard_screen(edit app: App) {
  if app.is_running() and ui.every("clock", app.speed.period) { app.tick() }

  status_line(app)
  ui.canvas((edit frame) => map.draw(edit frame, app.game))
  waiting_line(app.game)
  panel.show(edit app)
  ui.label(
    "Space run/pause  +/- speed  m run to midnight  s daily sheet  ? help  q quit",
    style: dim,
  )

  if ui.is_pressed(:char(' ')) { app.is_paused = not app.is_paused }
  if ui.is_pressed(:char('+')) or ui.is_pressed(:char('=')) { app.change_speed(1) }
  if ui.is_pressed(:char('-')) { app.change_speed(-1) }
  if ui.is_pressed(:char('?')) {
    app.screen = if app.tab() is :contracts { :contract_help } else { :help }
  }

  if ui.is_pressed(:char('m')) { app.finish_day() }
  if ui.is_pressed(:char('s')) { app.open_last_sheet() }
}

fn status_line(app: App) {
  game = app.game
  pace = if app.is_running() { "▶".repeat(Int(app.speed) + 1) } else { "PAUSED" }
  time = if game.status is :playing {
    "Day {game.today.day} of {trade.season_days}  {clock.time_of_day(game.now)}  {pace.pad_end(6)}"
  } else {
    "The season is over"
  }

  left = " {time}  {dollars(game.cash())}"
  right = "Today: {game.today.on_time} on time, {game.today.count(:delivered)} late, {game.today.count(:lost)} lost "
  ui.label(left + right.pad_start(screen_width - left.char_count()), style: banner)
}

// Counts the shipments that are held up now, by cause. Waiting for the timetable is left out.
fn waiting_line(game: Game) {
  var counts = Map<Text, Int>()
  for shortage in game.shortages {
    if shortage.need is not :train { counts.increment(shortage.title()) }
  }

  causes =
    counts.entry_list().sorted_by(cause => -cause.value).map(cause => "{cause.key} ×{cause.value}")
  heading = "Waiting for: "
  ui.styled_text(
    [
      Run { text: heading, style: dim },
      if causes.is_empty() {
        Run { text: "nothing", style: Style { color: :green } }
      } else {
        Run { text: list_within(screen_width - heading.size, causes), style: Style { color: :red } }
      },
    ],
    wraps: false,
  )
}

// Lists as many whole items as fit, so that no figure is cut off, and counts the rest.
fn list_within(width: Int, items: [Text]) -> Text {
  var text = items.join(", "), shown = items.size
  while text.char_count() > width and shown > 1 {
    shown -= 1
    text = "{items[..shown].join(", ")}, and {items.size - shown} more"
  }

  text
}

fn quit_dialog(edit app: App) {
  ui.dialog("quit", "Quit?", () => {
    ui.text(quit_warning)
    answer_quit(edit app)
    ui.key_help()
  })
}

fn answer_quit(edit app: App) {
  if ui.is_pressed(:char('y'), help: "quit") { ui.quit() }
  if ui.is_pressed(:char('n'), help: "play on") or ui.is_pressed(:escape) {
    app.is_confirming_quit = false
  }
}
