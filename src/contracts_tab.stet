// The Contracts tab: two days' offers, and the contracts that are open.
import extra/term_ui as ui
import extra/tui { Run, Style }
import ./app { App }
import ./contracts { Contract }
import ./format { dollars }
import ./game { Game }
import ./layout { Column }
import ./offers
import ./styles { alarm, bold, dim }
import ./tab_rows { line, marker, marker_column, setting, treatment_column }

const when_column = Column { width: 9 }
const customer_column = Column { title: "Customer", width: 10 }
const cargo_column = Column { title: "Cargo", width: 11 }
const loads_column = Column { title: "Loads a day", width: 11, align: :right }
const hours_column = Column { title: "Within", width: 7, align: :right }
const allowance_column = Column { title: "May miss", width: 9, align: :right }
const bond_column = Column { title: "Bond", width: 7, align: :right }
const bonus_column = Column { title: "Bonus", width: 7, align: :right }

const offers_heading = layout.heading([
  marker_column,
  when_column,
  customer_column,
  cargo_column,
  loads_column,
  hours_column,
  allowance_column,
  bond_column,
  bonus_column,
])

const contract_column = Column { title: "Open contract", width: 24 }
const days_column = Column { title: "Days", width: 9 }
const on_time_column = Column { title: "On time", width: 11, align: :right }
const misses_column = Column { title: "Misses", width: 15, align: :right, title_indent: 2 }

const contracts_heading = layout.heading([
  marker_column,
  contract_column,
  days_column,
  treatment_column,
  on_time_column,
  misses_column,
])

pub fn show(app: App) {
  (game, day) = (app.game, app.game.today.day)
  ui.label(offers_heading, style: dim)
  offer_row("Today", game.contracts.offered_on(day), app.cursor is :offer)
  offer_row("Tomorrow", game.contracts.offered_on(day + 1), false)
  ui.label(warning(app), style: Style { color: :red })
  open_contracts = game.contracts.in_stage(:open)
  if open_contracts.is_empty() {
    return ui.label(
      " No contract is open. Loads come on the three days after you sign. ? explains.",
      style: dim,
    )
  }

  ui.label(contracts_heading, style: dim)
  for contract in open_contracts {
    contract_row(game, contract, app.cursor == :contract(contract.offer.day))
  }
}

fn offer_row(label: Str, contract: Contract?, is_selected: Bool) {
  start = [marker(is_selected), Run { text: when_column.cell(label) }]
  some(Contract { offer, stage, .. }) =
    contract else return line(start + [Run { text: "No offer", style: dim }])
  customer = offer.customer
  terms = customer_column.cell(customer.title)
    + cargo_column.cell(customer.cargo.title)
    + loads_column.cell("{customer.loads_a_day} {offer.origin.other().side}")
    + hours_column.cell("{customer.hours_allowed}h")
    + allowance_column.cell("{customer.misses_allowed}")
    + bond_column.cell(dollars(customer.bond))
    + bonus_column.cell(dollars(customer.bonus))
  line(
    start + [
      Run { text: terms },
      Run { text: if stage is :unsigned { "" } else { "  signed" }, style: bold },
    ]
  )
}

fn contract_row(game: Game, contract: Contract, is_selected: Bool) {
  offer = contract.offer
  days = "{offer.day + 1} to {offer.day + offers.ordering_days}"
  misses = contract.misses(game.shippers.outstanding(game.fleet), game.now)
  allowed = offer.customer.misses_allowed
  line([
    marker(is_selected),
    Run { text: contract_column.cell("#{offer.day} {offer.title()}") + days_column.cell(days) },
    setting(contract.treatment(game.yard.plan).title, treatment_column, is_selected),
    Run { text: on_time_column.cell("{contract.on_time} of {offer.total_loads()}") },
    Run {
      text: misses_column.cell("{misses} ({allowed} allowed)"),
      style: if misses > allowed { alarm } else { Style {} },
    },
  ])
}

// Returns "" unless the selected row's treatment is too slow for its customer.
fn warning(app: App) -> Text {
  game = app.game
  day: Int = if app.cursor is :contract(signed_on) { signed_on } else { game.today.day }
  contract = game.contracts.offered_on(day) else return ""
  (customer, treatment) = (contract.offer.customer, contract.treatment(game.yard.plan))
  advice = customer.instead_of(treatment) else return ""
  slow = treatment.title[..1].upper_ascii() + treatment.title[1..]
  "\"{slow}\" is too slow for the {customer.title}. Use \"{advice.title}\"."
}
