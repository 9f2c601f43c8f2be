// Draws the yard from above: Westmark's tracks, the machines on the border, and Ostland's tracks.
import extra/tui { Color, Frame, Style }
import ./cargo { Cargo }
import ./dispatch
import ./equipment { Machine, train_length, wagons_per_siding }
import ./fleet { Wagon, Zone }
import ./game { Game }
import ./gauge { Gauge }
import ./styles { alarm, bold, dim }
import ./trains
import ./yard { Work }

const label_width = 7
const wagon_width = 3
const engine_width = 2
const track_width = train_length * wagon_width
const signal_and_engine_width = 3
const border_width = 16
const west_ladder = label_width + track_width
const east_ladder = west_ladder + border_width + 1
const width = east_ladder + 1 + track_width + label_width

// An engine needs room for itself, its wagon and a gap before the next engine.
const shunt_width = engine_width + wagon_width + 1
const max_engines_shown = track_width / shunt_width

// The rows that each side has besides its sidings.
const fixed_rows = 8
pub const min_height = fixed_rows + 5

// These are Depot, In and Arrive.
const rows_above_shunt = 3

pub const overdue_style = Style { color: :white, background: :red, bold: true }

// The marks for a place that has no wagon in it, but isn't free to every job.
pub const held_mark = "···"
pub const kept_mark = "-x-"

pub table side_color(side: Gauge) -> Color {
  :standard => :cyan
  :broad    => :yellow
}

table cargo_color(cargo: Cargo) -> Color {
  :containers => :numbered(75)
  :grain      => :numbered(186)
  :oil        => :numbered(248)
  :machines   => :numbered(177)
  :fruit      => :numbered(114)
}

pub fn cargo_style(cargo: Cargo) -> Style {
  Style { color: :black, background: cargo_color(cargo) }
}

fn rails(side: Gauge, length: Size) -> Text {
  (if side is :standard { "─" } else { "═" }).repeat(length)
}

fn rail_style(side: Gauge) -> Style { Style { color: side_color(side), dim: true } }

// A load shows its cargo's letter and points to where it's going. An adjustable wagon has round
// ends, and a contract's load has a small letter.
fn picture(game: Game, wagon: Wagon) -> tui.Run {
  (left, right) = if wagon.kind is :ordinary { ("[", "]") } else { ("(", ")") }
  load = wagon.load
    else return tui.Run { text: "{left} {right}", style: Style { color: side_color(wagon.wheels) } }
  initial = load.cargo.title.first_bytes(1)
  letter: Text = if load.contract is none { initial } else { initial.lower_ascii() }
  tui.Run {
    text: if load.origin is :standard { "{left}{letter}>" } else { "<{letter}{right}" },
    style: if game.now > load.due() { overdue_style } else { cargo_style(load.cargo) },
  }
}

// One row of one side. Positions on it count from the border outward, so both sides are drawn
// alike.
type Strip { side: Gauge, label: Text, cells: Frame }

// `overhang` adds columns at the far end, which are taken from the margin beside the label. A long
// label takes columns away, so that there's always a space after it.
fn Strip.blank(side: Gauge, label: Str, overhang: Size = 0) -> Strip {
  columns = min(track_width + overhang, west_ladder - label.size - 1)
  Strip { side, label, cells: Frame.new((columns, 1)) }
}

fn Strip.track(side: Gauge, label: Str, overhang: Size = 0) -> Strip {
  var strip = Strip.blank(side, label, overhang)
  strip.put(0, rails(side, track_width), rail_style(side))
  strip
}

fn Strip.put(edit self, position: Int, text: Str, style: Style) {
  column = if @side is :standard { @cells.columns - position - text.char_count() } else { position }
  @cells.put(column, 0, text, style)
}

fn Strip.put_wagon(edit self, position: Int, game: Game, wagon: Wagon) {
  run = picture(game, wagon)
  @put(position, run.text, run.style)
}

fn Strip.put_engine(edit self, position: Int, faces_border: Bool) {
  faces_east = faces_border == (@side is :standard)
  @put(position, if faces_east { "█▄" } else { "▄█" }, Style { color: side_color(@side) })
}

// Shows the wagons in eight spots of a zone. Dots mark a spot that's held for a wagon in a job.
fn standing(game: Game, side: Gauge, label: Str, zone: Zone, first_spot: Int = 0) -> Strip {
  var strip = Strip.track(side, label)
  if zone is :sidings and dispatch.are_all_kept(game.yard.siding_room(game.fleet, side)) {
    // The wagons are drawn over these, which leaves a mark on each free place.
    strip.put(0, kept_mark.repeat(wagons_per_siding), rail_style(side))
  }

  for id in game.fleet.ids_on(side, zone) {
    wagon = game.fleet.wagons[id]
    position = (wagon.spot - first_spot) * wagon_width
    if game.yard.is_working_on(id) {
      strip.put(position, held_mark, dim)
    } else {
      strip.put_wagon(position, game, wagon)
    }
  }

  strip
}

fn main_line(game: Game, side: Gauge, label: Str, zone: Zone) -> Strip {
  // Behind the signal and its engine, a full train is longer than the track that's drawn.
  is_at_signal = zone is :inbound and trains.is_at_signal(game.fleet, side, game.now)
  var strip = Strip.track(side, label, if is_at_signal { signal_and_engine_width } else { 0 })
  train = game.fleet.ids_on(side, zone).map(id => game.fleet.wagons[id])
  first = train.first() else return strip
  covered =
    min(game.now - first.since, trains.journey_minutes) * track_width / trains.journey_minutes
  if zone is :inbound {
    head = track_width - covered
    strip.put_engine(head + 1, true)
    for wagon in train {
      strip.put_wagon(head + signal_and_engine_width + wagon.spot * wagon_width, game, wagon)
    }

    if trains.is_held(game.fleet, side, game.now) { strip.put(0, "●", Style { color: :red }) }
  } else {
    strip.put_engine(covered, false)
    for wagon in train {
      strip.put_wagon(covered - (wagon.spot + 1) * wagon_width, game, wagon)
    }
  }

  strip
}

// How far a job has got, from 0 to `scale`.
fn progress(game: Game, work: Work, scale: Int) -> Int {
  (game.now - work.started) * scale / (work.ends - work.started)
}

// The engines share one track, and each runs up and down its own part of it.
fn engines(game: Game, side: Gauge) -> Strip {
  count = game.yard.equipment.engines.on(side)
  shown = min(count, max_engines_shown)
  var strip = Strip.track(side, if count > shown { "{count} eng." } else { "Shunt" })
  last_start = strip.cells.columns - wagon_width - engine_width
  for unit in 0..shown {
    (start, run) = (min(unit * track_width / shown, last_start), track_width / shown - shunt_width)
    if game.yard.work_of(:engine(side), unit) is some(work) {
      is_leaving = work.job.task is :assemble
      moved = progress(game, work, run)
      position = start + if is_leaving { moved } else { run - moved }
      strip.put_wagon(position, game, game.fleet.wagons[work.job.wagon])
      strip.put_engine(position + wagon_width, true)
    } else {
      strip.put_engine(start + run / 2 + wagon_width, true)
    }
  }

  strip
}

// A count, a space and a heap, which is cut off at the strip's end. Heaps line up below 1,000.
fn pile(side: Gauge, label: Str, count: Size, heap: Str) -> Strip {
  var strip = Strip.blank(side, label)
  figure = "{count}"
  strip.put(1, figure, if count == 0 { alarm } else { Style {} })
  strip.put(2 + max(figure.size, 3), heap, Style { color: side_color(side) })
  strip
}

fn depot(game: Game, side: Gauge) -> Strip {
  idle = game.fleet.ids_on(side, :depot)
  adjustable = idle.count(id => game.fleet.wagons[id].kind is :adjustable)
  (round, square) = ("◆".repeat(adjustable), "■".repeat(idle.size - adjustable))
  pile(side, "Depot", idle.size, if side is :standard { square + round } else { round + square })
}

fn sidings(game: Game, side: Gauge, rows: Size) -> List<Strip> {
  built = game.yard.equipment.sidings.on(side)
  shown = if built > rows { rows - 1 } else { built }
  var strips = List.filled_by(
    shown,
    index => standing(game, side, "Siding", :sidings, index * wagons_per_siding),
  )
  if built > shown {
    hidden = game.fleet.ids_on(side, :sidings)
      .count(id => game.fleet.wagons[id].spot >= shown * wagons_per_siding)
    var rest = Strip.blank(side, "Siding")
    rest.put(1, "{built - shown} more, {hidden.with_noun("wagon", "wagons")}", dim)
    strips.push(rest)
  }

  while strips.size < rows { strips.push(Strip.blank(side, "")) }
  strips
}

fn draw_side(edit frame: Frame, game: Game, side: Gauge) {
  is_west = side is :standard
  heading = "{side.country.upper_ascii()}  {side.name} gauge"
  frame.put(if is_west { 0 } else { width - heading.size }, 0, heading, Style {
    color: side_color(side),
    bold: true,
  })

  spares = game.fleet.spare_wheels.on(side)
  strips = [
    depot(game, side),
    main_line(game, side, "In", :inbound),
    standing(game, side, "Arrive", :arrival),
    engines(game, side),
  ]
    + sidings(game, side, frame.rows - fixed_rows)
    + [
      standing(game, side, "Depart", :departure),
      main_line(game, side, "Out", :outbound),
      pile(side, "Wheels", spares, "o".repeat(spares)),
    ]
  for index, strip in strips {
    row = index + 1
    frame.put(if is_west { 0 } else { width - strip.label.size }, row, strip.label, dim)
    frame.put_frame(
      if is_west { west_ladder - strip.cells.columns } else { east_ladder + 1 },
      row,
      strip.cells,
    )
    frame.put(
      if is_west { west_ladder } else { east_ladder },
      row,
      if is_west { "│" } else { "║" },
      rail_style(side),
    )
  }
}

// The column where this text starts, if it's in the middle of the border.
fn centered_on_border(text: Str) -> Int { west_ladder + 1 + (border_width - text.size) / 2 }

// A machine's name fills up as its job goes on, and the load changes ends half way through.
fn draw_machine(edit frame: Frame, game: Game, row: Int, name: Str, job: Work?) {
  frame.put(west_ladder, row, "├" + rails(:standard, border_width / 2), rail_style(:standard))
  frame.append(rails(:broad, border_width / 2) + "╣", rail_style(:broad))
  title = " {name} "
  column = centered_on_border(title)
  work = job else return frame.put(column, row, title, dim)

  done = progress(game, work, title.size)
  from = if work.job.side is :standard { 0 } else { title.size - done }
  frame.put(column, row, title, bold)
  frame.put(column + from, row, title[from..from + done], Style { reverse: true })

  load_end = if progress(game, work, 2) == 0 { work.job.side } else { work.job.side.other() }
  for side in Gauge.all {
    if side != load_end and work.receiver is none { continue }
    id = if side == load_end { work.receiver else work.job.wagon } else { work.job.wagon }
    run = picture(game, Wagon { ..game.fleet.wagons[id], wheels: side })
    frame.put(
      if side is :standard { west_ladder + 1 } else { east_ladder - wagon_width },
      row,
      run.text,
      run.style,
    )
  }
}

fn draw_border(edit frame: Frame, game: Game) {
  var units = List<(Str, Machine, Size)>()
  for (name, machine) in [
    ("changer", Machine.changer),
    ("crane", Machine.crane),
    ("jacks", Machine.jacks),
  ] {
    for unit in 0..game.yard.equipment.count(machine) { units.push((name, machine, unit)) }
  }

  rows = frame.rows - 1
  shown = if units.size > rows { rows - 1 } else { units.size }

  // The machines start level with the engines, or higher if they need the room.
  top = 1 + max(min(rows_above_shunt, rows - units.size), 0)
  for index, (name, machine, unit) in units[..shown] {
    draw_machine(edit frame, game, top + index, name, game.yard.work_of(machine, unit))
  }

  if units.size > shown {
    // It's centered for a count of one digit, and a longer one grows to the east.
    frame.put(centered_on_border("and 9 more"), rows, "and {units.size - shown} more", dim)
  }
}

pub fn draw(edit frame: Frame, game: Game) {
  require frame.rows >= min_height

  for side in Gauge.all { draw_side(edit frame, game, side) }
  draw_border(edit frame, game)
}
