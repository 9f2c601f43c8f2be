// The screen that shows a daily sheet.
import extra/term_ui as ui
import extra/tui { Run, Style }
import ./app { App }
import ./clock
import ./contracts { Verdict }
import ./equipment { Machine }
import ./format { dollars }
import ./game { Game }
import ./layout { Column, screen_width }
import ./map
import ./sheet { Account, Late, Sheet }
import ./shipment { Need, Wait }
import ./stars
import ./styles { alarm, banner, bold, dim }
import ./trade

const number_column = Column { title: "Shipment", width: 8 }
const cargo_column = Column { width: 13 }
const delay_column = Column { title: "Late by", width: 8, align: :right }
const gap_column = Column { width: 2 }
const outcome_column = Column { title: "Outcome", width: 9 }

// The waits take the rest of the row.
const waits_column = Column { title: "Waited for", width: 0 }

const late_heading = layout.heading([
  number_column,
  cargo_column,
  delay_column,
  gap_column,
  outcome_column,
  waits_column,
])

table advice(need: Need) -> Str {
  :home_wagon       => "Send empties that way, or buy wagons."
  :adjustable_wagon => "Send adjustable empties that way, or buy more."
  :train            => "A quicker treatment catches an earlier train."
  :arrival_track    => "Relieve the busiest machine, or add a siding."
  :engine           => "Buy another engine for that side."
  :siding_space     => "Relieve the busiest machine, or add a siding."
  :crane            => "Build a crane, or treat slow cargo another way."
  :empty_wagon      => "Keep more empties there, and its depot stocked."
  :jacks            => "Build more jacks."
  :spare_wheels     => "Send empties the other way, or buy wheel sets."
  :changer          => "There's only one, so send less through it."
  :departure_track  => "The line is full. Send fewer empties that way."
}

pub fn show(edit app: App, index: Size) {
  page = app.game.sheets[index]
  heading = " Daily sheet for day {page.day}"
  tally = "{page.on_time} on time, {page.count(:delivered)} late, {page.count(:lost)} lost, {page.count(:overdue)} overdue "
  ui.label(heading + tally.pad_start(screen_width - heading.size), style: banner)

  money(page)
  usage(page)
  for verdict in page.verdicts { verdict_row(verdict) }
  ui.separator()
  if page.late.is_empty() {
    ui.label("Nothing was late.", style: Style { color: :green })
    ui.spacer()
  } else {
    causes(page)
    ui.separator()
    late_shipments(page)
  }

  ui.separator()
  outlook(app.game)
  is_over = app.game.status is not :playing
  ui.label(
    "Space back to the yard  ↑↓ scroll  ←→ other days  {if is_over { "r play again  " } else { "" }}q quit",
    style: dim,
  )

  if is_over and ui.is_pressed(:char('r')) { app = App { ..App.new(app.game.seed), screen: :yard } }

  if ui.is_pressed(:left) { app.turn_sheet(-1) }
  if ui.is_pressed(:right) { app.turn_sheet(1) }
  if ui.is_pressed(:char(' ')) or ui.is_pressed(:escape) or ui.is_pressed(:char('s')) {
    app.screen = :yard
  }
}

fn money(page: Sheet) {
  columns = [("Opening", page.opening_cash)]
    + Account.all.map(account => (account.title, page.amount(account)))
    + [("Closing", page.cash())]

  // Nine equal columns wouldn't fit, so only a long title or a long figure gets a wider one.
  var titles = "", figures = ""
  for (title, amount) in columns {
    width = 1 + max(7, max(title.size, dollars(amount).size))
    titles.add(title.pad_start(width))
    figures.add(dollars(amount).pad_start(width))
  }

  ui.label(titles, style: dim)
  ui.label(figures)
}

fn plural(machine: Machine) -> Text {
  match machine {
    :engine(side) => "{side.side} engines"
    :crane => "cranes"
    :jacks => "jacks"
    :changer => "changer"
  }
}

fn usage(page: Sheet) {
  figures = equipment.machines.map(machine => {
    percent = page.percent_busy(machine)
    Run {
      text: "  {plural(machine)} {percent}%",
      style: if percent >= 85 { alarm } else { Style {} },
    }
  })

  ui.styled_text([Run { text: "Busy", style: dim }] + figures)
}

fn verdict_row(verdict: Verdict) {
  offer = verdict.offer
  style = match verdict.stage {
    :kept => Style { color: :green, bold: true }
    :broken => alarm
    :open | :unsigned => bold
  }

  misses = verdict.misses.with_noun("miss", "misses")
  ui.styled_text([
    Run { text: "#{offer.day} {offer.title()}: " },
    Run { text: verdict.stage.name, style },
    Run {
      text: ", with {verdict.on_time} on time and {misses} ({offer.customer.misses_allowed} allowed)",
    },
  ])
}

fn causes(page: Sheet) {
  hold_up = page.hold_up()
  if hold_up is some(wait) {
    ui.label("The yard backed up behind:", style: dim)
    cause_row(wait, advice(wait.shortage.need))
  }

  ui.label("In all, the late shipments waited longest for:", style: dim)
  for cause in page.listed_causes() {
    need = cause.shortage.need
    is_knock_on = hold_up is not none and need is :arrival_track | :siding_space | :home_wagon
    cause_row(cause, if is_knock_on { "Clear the hold-up above first." } else { advice(need) })
  }
}

fn cause_row(cause: Wait, remedy: Str) {
  total = cause.shortage.title().pad_end(22) + clock.span(cause.minutes).pad_start(8)
  ui.styled_text([Run { text: total, style: bold }, Run { text: "  " + remedy }], wraps: false)
}

fn late_shipments(page: Sheet) {
  ui.label(late_heading, style: dim)
  ui.scroll_list("day {page.day}", page.late.size, index => late_row(page.late[index]))
}

fn late_row(entry: Late) {
  load = entry.shipment
  direction = if load.origin is :standard { "→" } else { "←" }
  waits =
    load.waits.longest_first().map(wait => "{wait.shortage.title()} {clock.span(wait.minutes)}")
  fate = delay_column.cell(clock.span(entry.minutes_late))
    + gap_column.cell("")
    + outcome_column.cell(entry.outcome.title)
  ui.row(() => {
    ui.label(load.label(), width: :fixed(number_column.width))
    ui.label(
      "{direction} {load.cargo.title}",
      style: map.cargo_style(load.cargo),
      width: :fixed(cargo_column.width),
    )
    ui.label(fate, width: :fixed(fate.size))
    ui.text(waits.join(", "), width: :fill)
  })
}

fn outlook(game: Game) {
  match game.status {
    :playing => {
      ui.label("Day {game.today.day}: {trade.period_of(game.today.day).news}", style: bold)
      if game.contracts.offered_on(game.today.day)?.offer is some(offer) {
        ui.label(
          "Today's offer is the {offer.title()}, with a bonus of {dollars(offer.customer.bonus)}."
        )
      }
    }
    :bankrupt => ui.label(
      "The bank has closed your yard, which owes {dollars(-game.cash())}. This was season {game.seed}.",
      style: alarm,
    )
    :season_over => {
      earned = stars.earned(game.cash())
      rating = "★".repeat(earned) + "☆".repeat(stars.targets.size - earned)
      next = if stars.targets.get(earned) is some(target) {
        "The next star is at {dollars(target)}."
      } else {
        "No yard runs better."
      }

      ui.label(
        "{rating}  You ended season {game.seed} with {dollars(game.cash())}. {next}",
        style: Style { color: :yellow, bold: true },
      )
    }
  }
}
