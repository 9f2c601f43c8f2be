// The four tabs below the map, where the player gives orders.
import extra/term_ui as ui
import extra/tui { Run, Style }
import ./app { App, StandingOrder, Tab }
import ./cargo { Cargo }
import ./clock
import ./contracts { Contract }
import ./empties
import ./equipment
import ./format { dollars }
import ./game { Game }
import ./gauge { Gauge }
import ./map
import ./offers
import ./prices { Item }
import ./styles { alarm, bold, dim }
import ./trade
import ./yard

pub fn show(edit state: App) {
  tab_bar(state)
  ui.column(height: :fixed(Item.all.size), () => match state.tab() {
    :cargo => cargo_tab(state)
    :build => build_tab(state)
    :empties => empties_tab(state)
    :contracts => contracts_tab(state)
  })

  for tab in Tab.all {
    if ui.is_pressed(:char(['1', '2', '3', '4'][Int(tab)])) { state.open_tab(tab) }
  }

  if ui.is_pressed(:tab) {
    state.open_tab(Tab.all[(Int(state.tab()) + 1) % Tab.all.size])
  }

  if ui.is_pressed(:up) { state.move_cursor(-1) }
  if ui.is_pressed(:down) { state.move_cursor(1) }
  if ui.is_pressed(:left) { state.change_row(-1) }
  if ui.is_pressed(:right) { state.change_row(1) }
  if ui.is_pressed(:enter) { state.buy_or_sign_selected() }
  if ui.is_pressed(:char('x')) { state.sell_selected() }
}

fn line(take runs: List<Run>) { ui.styled_text(runs, wraps: false) }

table keys(tab: Tab) -> Str {
  :cargo     => "↑↓ cargo  ←→ treatment"
  :build     => "↑↓ item  ←→ side  Enter buy  x sell"
  :empties   => "↑↓ order  ←→ change"
  :contracts => "↑↓ row  ←→ treatment  Enter sign"
}

fn tab_bar(state: App) {
  titles = Tab.all.map(tab => Run {
    text: " {Int(tab) + 1} {tab.title} ",
    style: Style { reverse: tab == state.tab(), bold: true },
  })

  hint = if state.notice_text() is some(text) {
    Run { text, style: bold }
  } else {
    Run { text: keys(state.tab()), style: dim }
  }

  line(titles + [Run { text: "   " }, hint])
}

fn marker(is_selected: Bool) -> Run {
  Run { text: if is_selected { "▸" } else { " " } }
}

// A value that the arrows change when it's selected.
fn setting(value: Str, width: Size, is_selected: Bool) -> Run {
  padded = value.pad_end(width)
  Run {
    text: if is_selected { "‹ {padded} ›" } else { "  {padded}  " },
    style: Style { reverse: is_selected },
  }
}

fn forecast(day: Int, cargo: Cargo) -> Text {
  if day > trade.season_days { return " ".repeat(9) }
  (east, west) = (trade.forecast(day, :standard, cargo), trade.forecast(day, :broad, cargo))
  "{east}→".pad_start(5) + " ←{west}".pad_end(4)
}

fn cargo_tab(state: App) {
  day = state.game.today.day
  ui.label(
    "                  Treatment           Fee Within   By crane      Today  Tomorrow",
    style: dim,
  )
  for cargo in Cargo.all {
    is_selected = state.cursor == :cargo(cargo)
    terms = dollars(cargo.fee).pad_start(5) + "{cargo.hours_allowed}h".pad_start(6)
    crane = clock.span(cargo.crane_minutes).pad_start(6)
      + (if cargo.crane_damage > 0 { " {dollars(-cargo.crane_damage)}" } else { "" }).pad_end(6)
    line([
      marker(is_selected),
      Run { text: " {cargo.title.first_bytes(1)} ", style: map.cargo_style(cargo) },
      Run { text: " " + cargo.title.pad_end(11) },
      setting(state.game.yard.plan.of(cargo).title, 16, is_selected),
      Run { text: "{terms} {crane} {forecast(day, cargo)} {forecast(day + 1, cargo)}" },
    ])
  }

  ui.label(" {trade.period_of(day).news}", style: Style { italic: true })
}

fn purpose(item: Item) -> Text {
  match item {
    :crane => "moves a load to an empty"
    :jacks => "swap wheels in {clock.span(yard.jacking_minutes)}"
    :engine => "sorts and forms trains"
    :siding => "holds {equipment.wagons_per_siding} wagons"
    :wheel_set => "fits that side's track"
    :wagon => "for cranes and jacks"
    :adjustable_wagon => "changes width in {clock.span(yard.adjusting_minutes)}"
  }
}

fn stock(state: App, item: Item, is_selected: Bool) -> List<Run> {
  if not item.for_one_side {
    return [
      Run {
        text: "      have {state.game.owned(item, :standard)}".pad_end(18),
        style: Style { reverse: is_selected },
      },
    ]
  }

  Gauge.all.map(side => {
    is_chosen = is_selected and side == state.side
    Run {
      text: "{if is_chosen { "▸" } else { " " }}{side.side} {state.game.owned(item, side)}".pad_end(
        9
      ),
      style: Style { color: map.side_color(side), reverse: is_chosen },
    }
  })
}

fn build_tab(state: App) {
  for item in Item.all {
    is_selected = state.cursor == :item(item)
    upkeep = if item.upkeep > 0 { "+{dollars(item.upkeep)}/day" } else { "" }
    offer = Run {
      text: "{item.title.pad_end(17)}{dollars(item.price).pad_start(7)} {upkeep.pad_end(9)}",
      style: Style { dim: item.price > state.game.cash() },
    }

    line(
      [marker(is_selected), offer]
        + stock(state, item, is_selected)
        + [Run { text: "  " + purpose(item), style: dim }]
    )
  }
}

fn flow(eastward: Int) -> Text {
  if eastward == 0 {
    "none"
  } else {
    "{eastward.abs()} a day {if eastward > 0 { "east" } else { "west" }}"
  }
}

// Returns an order's title, its value and a remark.
fn describe(order: StandingOrder, game: Game) -> (Text, Text, Text) {
  match order {
    :keep(side) => {
      keep = game.yard.empties.keep.on(side)
      (fewest, most) = empties.limits(keep, 0, game.yard.equipment.siding_places(side))
      (
        "Keep in the {side.side} sidings",
        if keep == 0 { "none" } else { "{keep} to {2 * keep}" },
        if most < 2 * keep {
          "only room for {if fewest < most { "{fewest} to " } else { "" }}{most}"
        } else {
          "for cranes to load"
        },
      )
    }
    :transfer(kind) => (
      "Send {kind.name} empties over",
      flow(game.yard.empties.eastward_per_day(kind)),
      "net loads: {flow(game.eastward_drift(kind, game.today.day))}",
    )
  }
}

fn empties_tab(state: App) {
  for order in app.standing_orders {
    is_selected = state.cursor == :order(order)
    (title, value, remark) = describe(order, state.game)
    line([
      marker(is_selected),
      Run { text: title.pad_end(30) },
      setting(value, 14, is_selected),
      Run { text: "  " + remark, style: dim },
    ])
  }

  ui.text(
    "\nLoads that cross take their wagons along, and leave their old wheels behind. Send empties the other way to bring wagons and spare wheels back into balance.",
    style: dim,
  )
}

fn offer_row(label: Str, contract: Contract?, is_selected: Bool) {
  heading = [marker(is_selected), Run { text: label.pad_end(9) }]
  some(Contract { offer, stage, .. }) =
    contract else return line(heading + [Run { text: "No offer", style: dim }])
  customer = offer.customer
  terms = customer.title.pad_end(10)
    + customer.cargo.title.pad_end(11)
    + "{customer.loads_a_day} {offer.origin.other().side}".pad_start(11)
    + "{customer.hours_allowed}h".pad_start(7)
    + "{customer.misses_allowed}".pad_start(9)
    + dollars(customer.bond).pad_start(7)
    + dollars(customer.bonus).pad_start(7)
  line(
    heading + [
      Run { text: terms },
      Run { text: if stage is :unsigned { "" } else { "  signed" }, style: bold },
    ]
  )
}

fn contract_row(season: Game, contract: Contract, is_selected: Bool) {
  offer = contract.offer
  days = "{offer.day + 1} to {offer.day + offers.ordering_days}"
  misses = contract.misses(season.shippers.open_shipments(season.fleet), season.now)
  allowed = offer.customer.misses_allowed
  line([
    marker(is_selected),
    Run { text: "#{offer.day} {offer.title()}".pad_end(24) + days.pad_end(9) },
    setting(contract.treatment(season.yard.plan).title, 16, is_selected),
    Run { text: "{contract.on_time} of {offer.total_loads()}".pad_start(11) },
    Run {
      text: "{misses} ({allowed} allowed)".pad_start(15),
      style: if misses > allowed { alarm } else { Style {} },
    },
  ])
}

// Returns "" unless the selected row's treatment is too slow for its customer.
fn warning(state: App) -> Text {
  season = state.game
  day: Int = if state.cursor is :contract(signed_on) { signed_on } else { season.today.day }
  contract = season.contracts.offered_on(day) else return ""
  (customer, treatment) = (contract.offer.customer, contract.treatment(season.yard.plan))
  advice = customer.instead_of(treatment) else return ""
  slow = treatment.title[..1].upper_ascii() + treatment.title[1..]
  "\"{slow}\" is too slow for the {customer.title}. Use \"{advice.title}\"."
}

fn contracts_tab(state: App) {
  (season, day) = (state.game, state.game.today.day)
  ui.label("          Customer  Cargo      Loads a day Within May miss   Bond  Bonus", style: dim)
  offer_row("Today", season.contracts.offered_on(day), state.cursor is :offer)
  offer_row("Tomorrow", season.contracts.offered_on(day + 1), false)
  ui.label(warning(state), style: Style { color: :red })
  open = season.contracts.open()
  if open.is_empty() {
    return ui.label(
      " No contract is open. Loads come on the three days after you sign. ? explains.",
      style: dim,
    )
  }

  ui.label(" Open contract           Days       Treatment             On time  Misses", style: dim)
  for contract in open {
    contract_row(season, contract, state.cursor == :contract(contract.offer.day))
  }
}
