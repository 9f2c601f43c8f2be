// The page that explains the game. It's the first thing that a player sees.
import extra/term_ui as ui
import extra/tui { Run, Style }
import ./clock
import ./format { dollars }
import ./game
import ./map
import ./trade
import ./yard

const dim = Style { dim: true }

fn paragraph(text: Str) {
  ui.label("")
  ui.text(text)
}

fn entry(term: Str, meaning: Str) {
  ui.row(() => {
    ui.label(term, style: Style { bold: true }, width: :fixed(19))
    ui.text(meaning, width: :fill)
  })
}

fn sample(picture: Str, style: Style, meaning: Str) -> List<Run> {
  [Run { text: picture, style }, Run { text: " {meaning}  " }]
}

pub fn show() {
  ui.label(
    "CHANGE WHEELS AT THE BORDER",
    style: Style { reverse: true, bold: true },
    align: :center,
  )
  paragraph(
    "Westmark and Ostland laid their rails different distances apart, and all their trade meets at your yard. Choose how each kind of cargo crosses:\n"
  )
  ui.label("")
  entry(
    "Move the cargo",
    "A crane lifts it into an empty wagon on the other side. It's cheap, but oil is slow and fragile things break.",
  )
  entry(
    "Swap the wheels",
    "Jacks set the wagon on a spare wheel set of the other width. It takes {clock.span(yard.jacking_minutes)}, and breaks nothing.",
  )
  entry(
    "Adjustable wagon",
    "It rolls through the changer in {clock.span(yard.adjusting_minutes)}, but is costly, and the cargo waits at home until one is there.",
  )
  paragraph(
    "Trade is uneven, and shifts every few days. Watch the depots and the piles of wheels, and send empties back before one side runs dry. A late load pays half. After a day it's lost to the road, and you pay that half instead.\n"
  )
  ui.label("")
  ui.styled_text(
    sample("[C>", map.cargo_style(:containers), "going east")
      + sample("<G]", map.cargo_style(:grain), "going west")
      + sample("(F>", map.cargo_style(:fruit), "adjustable")
      + sample("[O>", map.overdue_style, "overdue")
      + sample("[ ]", Style {}, "empty")
  )
  ui.styled_text(sample(map.held_mark, Style {}, "a place that's held for a wagon in a job"))
  ui.styled_text(
    sample(
      map.kept_mark,
      Style {},
      "one of a side's last two free places, kept for crossings or fetched empties so that the sidings can't jam. A train that has arrived can't use it.",
    )
  )
  paragraph(
    "You have {trade.season_days} days. End with {game.star_targets.map(target => dollars(target)).join(" / ")} for one to four stars. Owe more than {dollars(game.overdraft)} at midnight, and the bank closes the yard."
  )
  ui.spacer()
  ui.label("Space go to the yard  q quit", style: dim)
}
