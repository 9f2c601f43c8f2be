// The two pages that explain the game. A player sees the first at the start.
import extra/term_ui as ui
import extra/tui { Run, Style }
import ./clock
import ./format { dollars }
import ./game
import ./map
import ./offers
import ./stars
import ./styles { banner, bold, dim }
import ./trade
import ./yard

fn paragraph(text: Str) {
  ui.label("")
  ui.text(text)
}

fn entry(term: Str, meaning: Str) {
  ui.row(() => {
    ui.label(term, style: bold, width: :fixed(19))
    ui.text(meaning, width: :fill)
  })
}

fn sample(picture: Str, style: Style, meaning: Str) -> List<Run> {
  [Run { text: picture, style }, Run { text: " {meaning}  " }]
}

pub fn show() {
  ui.label("CHANGE WHEELS AT THE BORDER", style: banner, align: :center)
  ui.text(
    "Westmark and Ostland laid their rails different distances apart, and all their trade meets at your yard. Choose how each kind of cargo crosses:\n"
  )
  ui.label("")
  entry(
    "Move the cargo",
    "A crane lifts it into an empty wagon on the other side. It's cheap, but oil is slow and fragile things break.",
  )
  entry(
    "Swap the wheels",
    "Jacks set the wagon on a spare wheel set of the other width. It takes {clock.span(yard.jacking_minutes)}, and breaks nothing.",
  )
  entry(
    "Adjustable wagon",
    "It rolls through the changer in {clock.span(yard.adjusting_minutes)}, but is costly, and the cargo waits at home until one is there.",
  )
  paragraph(
    "Trade is uneven, and shifts every few days. Watch the depots and the piles of wheels, and send empties back before one side runs dry. A late load pays half. After a day it's lost to the road, and you pay that half instead.\n"
  )
  ui.label("")
  ui.styled_text(
    sample("[C>", map.cargo_style(:containers), "going east")
      + sample("<G]", map.cargo_style(:grain), "going west")
      + sample("(F>", map.cargo_style(:fruit), "adjustable")
      + sample("[O>", map.overdue_style, "overdue")
      + sample("[ ]", Style {}, "empty")
  )
  ui.styled_text(sample(map.held_mark, Style {}, "a place that's held for a wagon in a job"))
  ui.styled_text(
    sample(
      map.kept_mark,
      Style {},
      "one of a side's last two free places, kept for crossings or fetched empties so that the sidings can't jam. A train that has arrived can't use it.",
    )
  )
  paragraph(
    "You have {trade.season_days} days. End with {stars.targets.map(target => dollars(target)).join(" / ")} for one to four stars. Owe more than {dollars(game.overdraft)} at midnight, and the bank closes the yard."
  )
  ui.text(
    "Before day {trade.season_days}, x in Build sells a crane, jacks, engine or siding at half price."
  )
  ui.spacer()
  ui.label("Space go to the yard  → about contracts  q quit", style: dim)
}

pub fn show_contracts() {
  ui.label("CONTRACTS", style: banner, align: :center)
  paragraph(
    "Each of the first {offers.offer_days} days has one offer on the Contracts tab, open until midnight. Enter signs it and takes its bond. You can have two open, and you can't cancel. The bank doesn't count a bond as cash, so keep some in hand."
  )
  paragraph(
    "A contract orders loads on the three days after you sign, evenly spaced from 00:00, on top of the usual trade. They're due within its own hours, and are paid and fined like any other. Its treatment begins as its cargo's, and then only ←→ on its row changes it."
  )
  paragraph(
    "A miss is a load that arrived late, was lost or is overdue. At midnight, each open contract is judged:"
  )
  ui.label("")
  entry(
    "Broken",
    "It has more misses than it allows. The bond is gone, and it orders no more. Loads already ordered still travel.",
  )
  entry(
    "Kept",
    "Otherwise, all its loads have arrived or missed. You get the bond back, and the bonus.",
  )
  entry("Open", "Otherwise it goes on to the next day.")
  ui.label("")
  ui.styled_text(
    sample("[f>", map.cargo_style(:fruit), "a contract's load")
      + sample("#1/7", bold, "the 7th load of the contract signed on day 1")
  )
  paragraph("Net loads in Empties count a contract's loads. The Cargo forecast doesn't.")
  ui.spacer()
  ui.label("Space go to the yard  ← about the yard  q quit", style: dim)
}
