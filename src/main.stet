// change-wheels [--seed N]
//
// Takes over the terminal, and plays until the user quits.
import cli
import io
import screen_io { ScreenIo }
import terminal
import extra/term_ui as ui
import ./app { App }
import ./view

// Run a freight railway across two track widths.
data Options {
  seed: u32?,  // play the season that has this number
}

Options is cli.Cli { seed as "--seed N" }

// How long the program has to finish after a signal such as SIGTERM.
const time_to_stop = 5s

// No key uses Alt, so Esc is always a key of its own, however soon the next one follows.
const ui_options = ui.Options { uses_alt: false }

// Takes over the terminal, runs the view until it ends, and then puts the terminal back.
fn run_on_screen(edit app: App) -> ui.Ending {
  (ending, received) = terminal.full_screen(time_to_stop, screen => with ScreenIo = screen.io() {
    ui.run(edit app, ui_options, (edit draft, edit provider) => with ui.View = edit provider {
      view.show(edit draft)
    })
  })

  // If a signal stopped the program, it exits by that signal once main has returned.
  if received is some(signal) { Signals.exit_with_signal(signal) }
  ending
}

fn main() -> u8 {
  options = cli.read<Options>("change-wheels") catch e { return cli.report(e) }
  var app = App.new(if options.seed is some(seed) { Int(seed) } else { Random.below(100_000) })
  ending = run_on_screen(edit app) catch e {
    return io.report(1, "change-wheels: can't use the terminal: {e}")
  }

  match ending {
    :quit => 0
    :interrupted => 130  // as a shell reports Ctrl-C
  }
}
