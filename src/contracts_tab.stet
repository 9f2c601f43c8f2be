// The Contracts tab: two days' offers, and the contracts that are open.
import extra/term_ui as ui
import extra/tui { Run, Style }
import ./app { App }
import ./contracts { Contract }
import ./format { dollars }
import ./game { Game }
import ./offers
import ./styles { alarm, bold, dim }
import ./tab_rows { line, marker, setting }

pub fn show(state: App) {
  (season, day) = (state.game, state.game.today.day)
  ui.label("          Customer  Cargo      Loads a day Within May miss   Bond  Bonus", style: dim)
  offer_row("Today", season.contracts.offered_on(day), state.cursor is :offer)
  offer_row("Tomorrow", season.contracts.offered_on(day + 1), false)
  ui.label(warning(state), style: Style { color: :red })
  open = season.contracts.open()
  if open.is_empty() {
    return ui.label(
      " No contract is open. Loads come on the three days after you sign. ? explains.",
      style: dim,
    )
  }

  ui.label(" Open contract           Days       Treatment             On time  Misses", style: dim)
  for contract in open {
    contract_row(season, contract, state.cursor == :contract(contract.offer.day))
  }
}

fn offer_row(label: Str, contract: Contract?, is_selected: Bool) {
  heading = [marker(is_selected), Run { text: label.pad_end(9) }]
  some(Contract { offer, stage, .. }) =
    contract else return line(heading + [Run { text: "No offer", style: dim }])
  customer = offer.customer
  terms = customer.title.pad_end(10)
    + customer.cargo.title.pad_end(11)
    + "{customer.loads_a_day} {offer.origin.other().side}".pad_start(11)
    + "{customer.hours_allowed}h".pad_start(7)
    + "{customer.misses_allowed}".pad_start(9)
    + dollars(customer.bond).pad_start(7)
    + dollars(customer.bonus).pad_start(7)
  line(
    heading + [
      Run { text: terms },
      Run { text: if stage is :unsigned { "" } else { "  signed" }, style: bold },
    ]
  )
}

fn contract_row(season: Game, contract: Contract, is_selected: Bool) {
  offer = contract.offer
  days = "{offer.day + 1} to {offer.day + offers.ordering_days}"
  misses = contract.misses(season.shippers.open_shipments(season.fleet), season.now)
  allowed = offer.customer.misses_allowed
  line([
    marker(is_selected),
    Run { text: "#{offer.day} {offer.title()}".pad_end(24) + days.pad_end(9) },
    setting(contract.treatment(season.yard.plan).title, 16, is_selected),
    Run { text: "{contract.on_time} of {offer.total_loads()}".pad_start(11) },
    Run {
      text: "{misses} ({allowed} allowed)".pad_start(15),
      style: if misses > allowed { alarm } else { Style {} },
    },
  ])
}

// Returns "" unless the selected row's treatment is too slow for its customer.
fn warning(state: App) -> Text {
  season = state.game
  day: Int = if state.cursor is :contract(signed_on) { signed_on } else { season.today.day }
  contract = season.contracts.offered_on(day) else return ""
  (customer, treatment) = (contract.offer.customer, contract.treatment(season.yard.plan))
  advice = customer.instead_of(treatment) else return ""
  slow = treatment.title[..1].upper_ascii() + treatment.title[1..]
  "\"{slow}\" is too slow for the {customer.title}. Use \"{advice.title}\"."
}
