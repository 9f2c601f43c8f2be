// The state of the interface around a game. This module knows nothing about the screen.
import ./cargo { Cargo, Treatment }
import ./fleet { Kind }
import ./game { Game, Refusal }
import ./gauge { Gauge }
import ./notice { Notice }
import ./offers { OfferDay }
import ./prices { Item }

// `period` is the real time that one step of the game takes.
pub table Speed | period: Duration {
  slow          | 300ms
  normal        | 120ms
  fast          | 30ms
}

pub table Tab | title: Str {
  cargo       | "Cargo"
  build       | "Build"
  empties     | "Empties"
  contracts   | "Contracts"
}

// The rows of the Empties tab.
pub type StandingOrder = keep(Gauge) | transfer(Kind)

pub const standing_orders: [StandingOrder; 4] = [
  :keep(:standard),
  :keep(:broad),
  :transfer(:ordinary),
  :transfer(:adjustable),
]

// What the cursor can be on. Each row belongs to one tab, so the cursor also says which is open.
pub type Row =
  | cargo(Cargo)
  | item(Item)
  | order(StandingOrder)
  | offer  // Today's. The cursor skips tomorrow's.
  | contract(OfferDay)

// A sheet is named by its position in `game.sheets`.
pub type Screen = help | contract_help | yard | sheet(Size)

pub data App {
  game: Game,
  is_paused: Bool = true,
  speed: Speed = :normal,
  cursor: Row = :cargo(Cargo.all[0]),
  side: Gauge = :standard,  // Where the next purchase or sale is made.
  notice: Notice? = none,
  screen: Screen = :help,
  is_confirming_quit: Bool = false,
}

pub fn App.new(seed: Int) -> App { App { game: Game.new(seed) } }

pub fn App.is_running(self) -> Bool {
  not @is_paused and not @is_confirming_quit and @game.status is :playing
}

pub fn App.notice_text(self) -> Text? { (try @notice).text(@game) }

pub fn App.tick(edit self) {
  day = @game.today.day
  @game.tick()

  // A refusal that has stopped being true mustn't come back if its reason does.
  if @notice_text() is none { @notice = none }
  if @game.today.day != day { @pass_midnight() }
}

pub fn App.finish_day(edit self) {
  @game.finish_day()
  @pass_midnight()
}

// This is the only time that a row can go, when its contract is settled.
fn App.pass_midnight(edit self) {
  if not @rows(@tab()).has(@cursor) { @cursor = :offer }
  @open_last_sheet()
}

// The game stays paused afterward, so that the player can act on what the sheet says.
pub fn App.open_last_sheet(edit self) {
  if @game.sheets.is_empty() {
    @notice = notice.no_sheet_yet
  } else {
    (@screen, @is_paused, @notice) = (:sheet(@game.sheets.size - 1), true, none)
  }
}

pub fn App.turn_sheet(edit self, by: Int) {
  if @screen is :sheet(index) and 0 <= index + by < @game.sheets.size {
    @screen = :sheet(index + by)
  }
}

pub fn App.change_speed(edit self, by: Int) {
  if Speed.all.get(Int(@speed) + by) is some(speed) { @speed = speed }
}

pub fn App.tab(self) -> Tab {
  match @cursor {
    :cargo(_) => :cargo
    :item(_) => :build
    :order(_) => :empties
    :offer | :contract(_) => :contracts
  }
}

fn App.rows(self, tab: Tab) -> List<Row> {
  match tab {
    :cargo => Cargo.all.map(cargo => Row.cargo(cargo))
    :build => Item.all.map(item => Row.item(item))
    :empties => standing_orders.map(order => Row.order(order))
    :contracts => [Row.offer]
      + @game.contracts.in_stage(:open).map(contract => Row.contract(contract.offer.day))
  }
}

fn App.select(edit self, row: Row) { (@cursor, @notice) = (row, none) }

pub fn App.open_tab(edit self, tab: Tab) { @select(@rows(tab)[0]) }

pub fn App.move_cursor(edit self, by: Int) {
  rows = @rows(@tab())
  index = rows.find(@cursor) else panic("the cursor is on one of its tab's rows")
  @select(rows[(index + by).floor_mod(rows.size)])
}

fn next_treatment(treatment: Treatment, by: Int) -> Treatment {
  Treatment.all[(Int(treatment) + by).floor_mod(Treatment.all.size)]
}

// Changing side takes a refusal away.
fn App.choose_side(edit self, side: Gauge) {
  if side != @side and @notice is some(:refused(_)) { @notice = none }
  @side = side
}

// Changes the selected row. `by` is -1 for the left arrow, and 1 for the right.
pub fn App.change_row(edit self, by: Int) {
  match @cursor {
    :cargo(cargo) => @game.assign(cargo, next_treatment(@game.yard.plan.of(cargo), by))
    :item(_) => @choose_side(if by < 0 { :standard } else { :broad })
    :order(:keep(side)) => if Size.of(@game.yard.empties.keep.on(side) + by) is some(count) {
      @game.keep_empties(side, count)
    }
    :order(:transfer(kind)) => @game.change_transfer(kind, by)
    :offer => {}
    :contract(day) =>
      @game.assign_contract(day, next_treatment(@game.yard.plan.of_contract(day), by))
  }
}

pub fn App.buy_or_sign_selected(edit self) {
  match @cursor {
    :item(item) => @buy(item)
    :offer => @sign_offer()
    :cargo(_) | :order(_) | :contract(_) => {}
  }
}

pub fn App.sell_selected(edit self) {
  :item(item) = @cursor else return
  @game.sell(item, @side) catch reason { return @refuse(reason) }
  @notice = notice.sold(item, @side)
}

fn App.buy(edit self, item: Item) {
  @game.buy(item, @side) catch reason { return @refuse(reason) }
  @notice = notice.bought(item, @side)
}

pub fn App.sign_offer(edit self) {
  @game.sign() catch reason { return @refuse(reason) }
  @notice = notice.signed
}

fn App.refuse(edit self, reason: Refusal) { @notice = :refused(reason) }
