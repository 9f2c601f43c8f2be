// What the tests of the screens share: a player who presses keys and reads what's drawn, with no
// terminal.
import extra/term_ui as ui
import ./app { App }
import ./format { dollars }
import ./game { Game }
import ./view

pub const up = "\x1b[A"
pub const down = "\x1b[B"
pub const right = "\x1b[C"
pub const left = "\x1b[D"

// What's beside the tabs when there's no notice.
pub const build_keys = "↑↓ item  ←→ side  Enter buy  x sell"
pub const contract_keys = "↑↓ row  ←→ treatment  Enter sign"

pub data Player { app: App, session: ui.Session }

// Starts season 1, in the yard.
pub fn Player.new(size: (Int, Int) = (80, 24)) -> Player {
  var player = Player { app: App.new(1), session: ui.Session.new(size) }
  _ = player.press(" ")  // Past the help page.
  player
}

pub fn Player.after(seed: Int, keys: Str) -> Player {
  var player = Player.new()
  player.app.game = Game.new(seed)
  _ = player.press(keys)
  player
}

// Starts on one of this game's sheets.
pub fn Player.reading(game: Game, day: Int) -> Player {
  Player { app: App { game, screen: :sheet(day - 1) }, session: ui.Session.new((80, 24)) }
}

pub fn Player.screen(edit self) -> Text {
  @session.render((edit provider) => with ui.View = edit provider { view.show(edit @app) }).text()
}

pub fn Player.press(edit self, keys: Str) -> Text {
  @session.send_keys(keys, uses_alt: false)
  @screen()
}

pub fn Player.wait(edit self, time: Duration) -> Text {
  for _ in 0..time.ms() / 30 {
    @session.advance(30ms)
    _ = @screen()
  }

  @screen()
}

// Returns all that's beside the tabs after these keys.
pub fn Player.notice(edit self, keys: Str) -> Text {
  screen = @press(keys)
  (_, some(rest)) = screen.lines()[15].cut_text("4 Contracts") else panic("the tabs aren't shown")
  rest.trim()
}

// Runs to midnight, and returns the words of the sheet as it's scrolled to its end. It has to close
// at `closing`.
pub fn Player.sheet(edit self, closing: Int? = none) -> Text {
  var words = single_spaced(@press("m"))
  for _ in 0..30 { words.add(" " + single_spaced(@press(down))) }
  if closing is some(cash) { expect words.contains(" {dollars(cash)} Busy ") }
  _ = @press(" ")
  words
}

pub fn single_spaced(text: Str) -> Text { text.words().list().join(" ") }
