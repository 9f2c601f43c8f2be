// The panel below the map, where the player gives orders: the row of tabs, and their keys.
import extra/term_ui as ui
import extra/tui { Run, Style }
import ./app { App, Tab }
import ./build_tab
import ./cargo_tab
import ./contracts_tab
import ./empties_tab
import ./prices { Item }
import ./styles { bold, dim }
import ./tab_rows { line }

pub fn show(edit app: App) {
  tab_bar(app)
  ui.column(height: :fixed(Item.all.size), () => match app.tab() {
    :cargo => cargo_tab.show(app)
    :build => build_tab.show(app)
    :empties => empties_tab.show(app)
    :contracts => contracts_tab.show(app)
  })

  for tab in Tab.all {
    if ui.is_pressed(:char(['1', '2', '3', '4'][Int(tab)])) { app.open_tab(tab) }
  }

  if ui.is_pressed(:tab) { app.open_tab(Tab.all[(Int(app.tab()) + 1) % Tab.all.size]) }

  if ui.is_pressed(:up) { app.move_cursor(-1) }
  if ui.is_pressed(:down) { app.move_cursor(1) }
  if ui.is_pressed(:left) { app.change_row(-1) }
  if ui.is_pressed(:right) { app.change_row(1) }
  if ui.is_pressed(:enter) { app.buy_or_sign_selected() }
  if ui.is_pressed(:char('x')) { app.sell_selected() }
}

table keys(tab: Tab) -> Str {
  :cargo     => "↑↓ cargo  ←→ treatment"
  :build     => "↑↓ item  ←→ side  Enter buy  x sell"
  :empties   => "↑↓ order  ←→ change"
  :contracts => "↑↓ row  ←→ treatment  Enter sign"
}

fn tab_bar(app: App) {
  titles = Tab.all.map(tab => Run {
    text: " {Int(tab) + 1} {tab.title} ",
    style: Style { reverse: tab == app.tab(), bold: true },
  })

  hint = if app.notice_text() is some(text) {
    Run { text, style: bold }
  } else {
    Run { text: keys(app.tab()), style: dim }
  }

  line(titles + [Run { text: "   " }, hint])
}
