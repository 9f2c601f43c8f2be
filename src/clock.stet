// The game's time, in minutes since the season began.

pub type Minute = Int

// The yard moves in steps of this many minutes, and every job takes a whole number of them.
pub const step = 5
pub const hour = 60
pub const day = 24 * hour

// The first day is day 1.
pub fn day_of(time: Minute) -> Int { time / day + 1 }

pub fn time_of_day(time: Minute) -> Text {
  "{(time % day / hour).zero_pad(2)}:{(time % hour).zero_pad(2)}"
}

pub fn span(minutes: Int) -> Text {
  if minutes < hour { return "{minutes}m" }
  if minutes % hour == 0 { return "{minutes / hour}h" }
  "{minutes / hour}h{(minutes % hour).zero_pad(2)}"
}

expect day_of(0) == 1 and day_of(1435) == 1 and day_of(1440) == 2
expect time_of_day(day + 65) == "01:05"
expect span(45) == "45m" and span(120) == "2h" and span(125) == "2h05"
