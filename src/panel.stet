// The panel below the map, where the player gives orders: the row of tabs, and their keys.
import extra/term_ui as ui
import extra/tui { Run, Style }
import ./app { App, Tab }
import ./build_tab
import ./cargo_tab
import ./contracts_tab
import ./empties_tab
import ./prices { Item }
import ./styles { bold, dim }
import ./tab_rows { line }

pub fn show(edit state: App) {
  tab_bar(state)
  ui.column(height: :fixed(Item.all.size), () => match state.tab() {
    :cargo => cargo_tab.show(state)
    :build => build_tab.show(state)
    :empties => empties_tab.show(state)
    :contracts => contracts_tab.show(state)
  })

  for tab in Tab.all {
    if ui.is_pressed(:char(['1', '2', '3', '4'][Int(tab)])) { state.open_tab(tab) }
  }

  if ui.is_pressed(:tab) {
    state.open_tab(Tab.all[(Int(state.tab()) + 1) % Tab.all.size])
  }

  if ui.is_pressed(:up) { state.move_cursor(-1) }
  if ui.is_pressed(:down) { state.move_cursor(1) }
  if ui.is_pressed(:left) { state.change_row(-1) }
  if ui.is_pressed(:right) { state.change_row(1) }
  if ui.is_pressed(:enter) { state.buy_or_sign_selected() }
  if ui.is_pressed(:char('x')) { state.sell_selected() }
}

table keys(tab: Tab) -> Str {
  :cargo     => "↑↓ cargo  ←→ treatment"
  :build     => "↑↓ item  ←→ side  Enter buy  x sell"
  :empties   => "↑↓ order  ←→ change"
  :contracts => "↑↓ row  ←→ treatment  Enter sign"
}

fn tab_bar(state: App) {
  titles = Tab.all.map(tab => Run {
    text: " {Int(tab) + 1} {tab.title} ",
    style: Style { reverse: tab == state.tab(), bold: true },
  })

  hint = if state.notice_text() is some(text) {
    Run { text, style: bold }
  } else {
    Run { text: keys(state.tab()), style: dim }
  }

  line(titles + [Run { text: "   " }, hint])
}
