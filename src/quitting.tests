// The question that q asks. main.tests checks how the program then ends.
import ./player { Player, single_spaced }

const question = "The season isn't saved."

test "quitting asks first, and the clock waits for the answer" {
  var player = Player.new()
  expect player.press(" q").contains("isn't saved")
  expect player.wait(600ms).contains("00:00")
  expect not player.press("n").contains("isn't saved") and not player.session.has_quit()
  _ = player.press("qy")
  expect player.session.has_quit()
}

test "q asks first in a window that's too small, and the question outlasts a change of size" {
  var player = Player.after(1, "m ")
  small = each((79, 24), (80, 23))
  player.session.resize(small)
  expect player.screen().contains("needs 80 columns")
  expect player.press("q").contains(question) and not player.session.has_quit()
  expect not player.press(each("n", "\x1b")).contains(question)

  _ = player.press("q")
  player.session.resize((80, 24))
  var usual = Player.after(1, "m q")
  expect player.screen() == usual.screen() and player.screen().contains(question)
  expect player.press("n").contains("Day 2 of 14  00:00  PAUSED  $3,996")

  _ = player.press("q")
  player.session.resize(small)
  expect player.screen().contains(question) and not player.session.has_quit()
  _ = player.press("y")
  expect player.session.has_quit()
}

test "at 1 by 1, it takes q and then y to quit" {
  var player = Player.after(1, "m ")
  player.session.resize((1, 1))
  _ = player.press("yq")
  expect not player.session.has_quit()
  _ = player.press("y")
  expect player.session.has_quit()
}

table Key | bytes: Str {
  q       | "q"
  y       | "y"
  n       | "n"
  escape  | "\x1b"
  space   | " "
  enter   | "\r"
  help    | "?"
  sheet   | "s"
  night   | "m"
}

type Columns = Int where 0 <= it <= 100
type Rows = Int where 0 <= it <= 30
type WindowStep = press(Key) | resize(Columns, Rows) | restore

test "at any size and on any page, only y at the question quits, and only n or Esc closes it" (
  start: (Columns, Rows),
  steps: List<WindowStep>,
) {
  var player = Player.new(), size: (Int, Int) = start, is_asking = false
  for step in steps.first_items(60) + [:press(:q), :press(:y)] {
    if step is :resize(columns, rows) { size = (columns, rows) }
    if step is :restore { size = (80, 24) }
    player.session.resize(size)
    _ = player.screen()
    if step is :press(key) {
      _ = player.press(key.bytes)
      expect player.session.has_quit() == (is_asking and key is :y)
      if player.session.has_quit() { return }
      if key is :q | :n | :escape { is_asking = key is :q }
    }

    has_room = (size.0 >= 30 and size.1 >= 1) or (size.0 >= 7 and size.1 >= 5)
    if has_room {
      expect single_spaced(player.screen()).contains(question) == is_asking
    }
  }
}
