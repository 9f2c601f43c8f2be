// These tests run the real main on a fake terminal. Time is simulated, so waiting takes no time.
import sockets { FakeSignals }
import system { FakeEnv, FakeLog, FakeStdin, FakeStdout }
import unix { FakeTerminal }
import extra/tui

with Env = FakeEnv.new(),
  Log = FakeLog.new(),
  Signals = FakeSignals.new(),
  Stdin = FakeStdin { input: [], stays_open: true },
  Stdout, Console = FakeStdout.new(),
  Terminal = FakeTerminal.new()

// Only the cells that change are written, so a word on the screen may be in pieces in the output.
fn last_screen() -> Text {
  leave_full_screen = "\x1b[?1049l"
  var screen = tui.Pane.new(80, 24, 0)
  _ = screen.push(Stdout.out.cut_bytes(leave_full_screen).0)
  screen.frame(0).text()
}

test "q quits, and the terminal is put back" {
  // If the q were lost, the program would rightly keep running.
  run_as_written()
  Stdin.after(1s, " ")
  Stdin.after(2s, "qy")
  expect main() == 0 and Terminal.mode is :normal
  expect Stdout.out.contains("WESTMARK")
}

test "Ctrl-C isn't a success" {
  run_as_written()
  Stdin.after(1s, "\x03")
  expect main() == 130
}

test "in a window that's too small, q waits for an answer, and Ctrl-C doesn't" {
  run_as_written()
  Terminal.after(1s, 79, 24)
  Stdin.after(2s, each("", "q", "qn") + "\x03")
  expect main() == 130
}

test "the terminal is put back after SIGTERM" {
  run_as_written()  // If the signal were lost, the program would rightly keep running.
  Signals.after(1s, :term)
  _ = main()
  expect Terminal.mode is :normal and Signals.exit_signal == :term
}

test "it says so if there's no terminal" {
  Terminal.attached = false
  expect main() == 1 and Log.lines.any(line => line.contains("can't use the terminal"))
}

test "--seed chooses the season" {
  run_as_written()
  Env.arguments = ["--seed", "7"]
  Stdin.after(1s, " " + "m ".repeat(14) + "s")
  Stdin.after(2s, "qy")
  expect main() == 0 and Stdout.out.contains("season 7.")
}

test "the first day in README.md goes as it's shown" {
  run_as_written()
  Env.arguments = ["--seed", "1"]
  Stdin.after(1s, " m")
  Stdin.after(2s, "qy")
  expect main() == 0
  expect last_screen().lines()[..4].map(row => "{row}") == [
    " Daily sheet for day 1                    24 on time, 0 late, 0 lost, 0 overdue",
    " Opening    Fees   Fines Handling  Damage  Upkeep Purchases Contracts Closing",
    "  $3,000  $2,070      $0    -$248   -$386   -$440        $0        $0  $3,996",
    "Busy  west engines 26%  changer 0%  cranes 81%  jacks 0%  east engines 29%",
  ]
}

test "the smallest and the largest seed each start a season" {
  run_as_written()
  Env.arguments = ["--seed", each("0", "4294967295")]
  Stdin.after(1s, " ")
  Stdin.after(2s, "qy")
  expect main() == 0 and last_screen().contains("Day 1 of 14")
}

test "any other seed is refused, with the reason" {
  (seed, reason) = each(
    ("-1", "--seed must be from 0 to 4294967295"),
    ("4294967296", "--seed must be from 0 to 4294967295"),
    ("x", "--seed has to be an integer"),
  )
  Env.arguments = ["--seed", seed]
  expect main() == 2 and Log.lines.any(line => line.contains(reason))
}

test "Esc and a key right behind it are two keys" {
  run_as_written()
  Stdin.after(1s, "\x1b2")  // Closes the help page, and opens Build.
  Stdin.after(2s, "qy")
  expect main() == 0 and last_screen().contains("Shunting engine")
}
