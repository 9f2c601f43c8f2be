// Types into the built program, PROGRAM, on a terminal of its own, and checks what it draws.
// It buys and sells a crane, signs a contract, runs the clock, and then leaves the yard to itself
// until the season ends. Last, it quits from a window that's too small.
import exec
import net
import settings
import tasks
import extra/tui

// Plays the program's output on `screen`, which is a terminal emulator, until that shows `text`.
fn wait_for(terminal: net.Conn, edit screen: tui.Pane, text: Str) {
  while not screen.frame(0).text().contains(text) {
    output = tasks.limit_waits(10s, () => terminal.next()) catch _ { none }
    _ = screen.push(output else panic("it didn't show {text}, but {screen.frame(0).text()}"))
  }
}

fn main() {
  program = settings.program("PROGRAM") else panic("PROGRAM isn't set")
  options = exec.Start {
    input: :terminal,
    output: :terminal,
    rows: 24,
    columns: 80,
    input_permit: exec.any_input(),
  }

  :started(child) = exec.start(program, options) else panic("it didn't start")
  terminal = Exec.stream(child, :input) else panic("it has no terminal")
  var screen = tui.Pane.new(80, 24, 0)
  wait_for(terminal, edit screen, "CHANGE WHEELS")
  terminal.add(" ".bytes)
  wait_for(terminal, edit screen, "PAUSED")
  terminal.add("2\rx".bytes)
  wait_for(terminal, edit screen, "Sold: crane for $500")
  terminal.add("4\r".bytes)
  wait_for(terminal, edit screen, "#1 eastbound Grocer")
  terminal.add(" ".bytes)
  wait_for(terminal, edit screen, "▶▶")
  terminal.add("m ".repeat(14).bytes)
  wait_for(terminal, edit screen, "The season is over")
  terminal.add("s".bytes)
  wait_for(terminal, edit screen, "r play again")
  :done = Exec.resize(terminal, 24, 79) else panic("the window can't be resized")
  wait_for(terminal, edit screen, "needs 80 columns")
  terminal.add("q".bytes)
  wait_for(terminal, edit screen, "The season isn't saved")
  terminal.add("y".bytes)

  // Read to the end, since it can't end while the terminal's buffer is full.
  while tasks.limit_waits(10s, () => terminal.next()) is not none {}
  if not exec.wait_for_end(child) is :exited(0) { panic("it didn't end cleanly") }
}
