// The daily sheet: a day's money, each late shipment with what it waited for, what held up the
// yard, and how the contracts stood.
import ./clock { Minute }
import ./contracts { Verdict }
import ./equipment { Machine }
import ./shipment { LoadKey, Need, Shipment, Shortage, Wait, Waits, copies_in }

pub table Account | title: Str {
  fees            | "Fees"
  fines           | "Fines"
  handling        | "Handling"
  damage          | "Damage"
  upkeep          | "Upkeep"
  purchases       | "Purchases"
  contracts       | "Contracts"
}

pub table Outcome | title: Str {
  delivered       | "arrived"
  lost            | "lost"
  overdue         | "overdue"  // It was still on its way at midnight.
}

pub data Late { shipment: Shipment, outcome: Outcome, minutes_late: Int }

// Counts the steps of the clock, over all machines of one kind.
data Usage { busy: Size = 0, idle: Size = 0 }

// Cash isn't stored anywhere else, so no payment can miss the sheet.
pub type Sheet {
  pub readonly day: Int,
  pub readonly opening_cash: Int,
  amounts: [Int; 7] = [0; 7],
  pub readonly on_time: Size = 0,
  on_time_keys: ProofOnly<List<LoadKey>> = proof_only([]),
  pub readonly late: List<Late> = [],
  pub readonly verdicts: List<Verdict> = [],
  usage: Map<Machine, Usage> = Map(),
  // The minutes that loads have waited on this day alone, for each cause that could be its hold-up.
  yard_waits: Map<Shortage, Int> = Map(),
}
  claim @on_time == @on_time_keys.size
  claim every shortage, minutes in @yard_waits { minutes > 0 and counts_toward_hold_up(shortage) }

// The cause isn't siding space, or one that's met outside the arrival tracks and the sidings.
spec fn counts_toward_hold_up(shortage: Shortage) -> Bool {
  shortage.need is not :siding_space | :home_wagon | :adjustable_wagon | :train | :arrival_track
}

pub spec fn Sheet.minutes_held_up(self, shortage: Shortage) -> Int {
  @yard_waits.get(shortage) else 0
}

// Counts the times that this sheet has the shipment with this key as delivered or lost.
pub spec fn Sheet.settlements(self, key: LoadKey) -> Int {
  @on_time_keys.count_of(key)
    + @late.count(entry => entry.shipment.key() == key and entry.outcome is not :overdue)
}

// The sheet has this shipment as late, with the whole of its record of waits.
pub spec fn Sheet.lists(self, shipment: Shipment, outcome: Outcome, now: Minute) -> Bool {
  any entry in @late {
    entry.shipment == shipment
      and entry.outcome == outcome
      and entry.minutes_late == now - shipment.deadline()
  }
}

pub fn Sheet.new(day: Int, opening_cash: Int) -> Sheet { Sheet { day, opening_cash } }

pub fn Sheet.amount(self, account: Account) -> Int { @amounts[Int(account)] }

pub fn Sheet.cash(self) -> Int {
  claim result == @balance()

  @opening_cash + @amounts.sum()
}

// The opening cash and each account, added up as a reader of the sheet would.
pub spec fn Sheet.balance(self) -> Int {
  @opening_cash
    + @amount(:fees)
    + @amount(:fines)
    + @amount(:handling)
    + @amount(:damage)
    + @amount(:upkeep)
    + @amount(:purchases)
    + @amount(:contracts)
}

// Since `before`, each account has gone up by just what `change` says.
pub spec fn Sheet.has_booked(self, before: Sheet, change: fn(Account) -> Int) -> Bool {
  @opening_cash == before.opening_cash
    and every account: Account { @amount(account) == before.amount(account) + change(account) }
}

pub fn Sheet.pay(edit self, account: Account, dollars: Int) { @amounts[Int(account)] -= dollars }

pub fn Sheet.receive(edit self, account: Account, dollars: Int) {
  @amounts[Int(account)] += dollars
}

pub fn Sheet.record_usage(edit self, machine: Machine, busy: Size, idle: Size) {
  edit usage = @usage.get_or_insert(machine, Usage {})
  usage.busy += busy
  usage.idle += idle
}

// The share of their time that the machines of one kind spent on jobs, rounded down.
pub fn Sheet.percent_busy(self, machine: Machine) -> Int {
  if @usage.get(machine) is some(usage) and usage.busy > 0 {
    usage.busy * 100 / (usage.busy + usage.idle)
  } else {
    0
  }
}

table can_be_hold_up(need: Need) -> Bool {
  // Loads wait for these on an arrival track or in the sidings, and nowhere else.
  :engine or :crane or :jacks or :changer           => true
  :empty_wagon or :spare_wheels or :departure_track => true
  // They wait there for this too, but the sidings only fill up behind something else.
  :siding_space                                     => false
  :home_wagon or :adjustable_wagon or :train or :arrival_track => false
}

// Adds one step's waits to the totals that `hold_up` chooses from. `shortages` has one entry for
// each shipment that's standing still.
pub fn Sheet.add_yard_waits(edit self, shortages: [Shortage]) {
  claim @has_added_waits(old self, shortages)

  for shortage in shortages {
    if can_be_hold_up(shortage.need) { @yard_waits.get_or_insert(shortage, 0) += clock.step }
  }
}

// Since `before`, each cause that counts has gained five minutes for each load that waited for it.
pub spec fn Sheet.has_added_waits(self, before: Sheet, shortages: [Shortage]) -> Bool {
  every cause: Shortage {
    @minutes_held_up(cause)
      == before.minutes_held_up(cause)
        + if counts_toward_hold_up(cause) { 5 * shortages.count_of(cause) } else { 0 }
  }
}

fn Sheet.list_as_late(edit self, shipment: Shipment, outcome: Outcome, now: Minute) {
  @late.push(Late { shipment, outcome, minutes_late: now - shipment.due() })
}

// A late delivery earns half of its fee.
fn Sheet.settle_delivery(edit self, shipment: Shipment, now: Minute) {
  claim @settles(shipment, old self)

  @receive(:fees, shipment.cargo.fee)
  if now <= shipment.due() {
    @on_time += 1
    @on_time_keys = proof_only(@on_time_keys + [shipment.key()])
  } else {
    @pay(:fines, shipment.cargo.fee / 2)
    @list_as_late(shipment, :delivered, now)
  }
}

// A shipment that goes by road earns nothing, and costs half of its fee.
fn Sheet.settle_loss(edit self, shipment: Shipment, now: Minute) {
  claim @settles(shipment, old self)

  @pay(:fines, shipment.cargo.fee / 2)
  @list_as_late(shipment, :lost, now)
}

spec fn Sheet.settles(self, shipment: Shipment, before: Sheet) -> Bool {
  every key: LoadKey {
    @settlements(key) == before.settlements(key) + Int(key == shipment.key())
  }
}

// Books one step's losses and deliveries, and lists those that are late.
pub fn Sheet.settle(edit self, lost: [Shipment], delivered: [Shipment], now: Minute) {
  claim every key: LoadKey {
    @settlements(key)
      == (old self).settlements(key) + copies_in(lost, key) + copies_in(delivered, key)
  }

  claim every shipment in lost { @lists(shipment, :lost, now) }
  claim every shipment in delivered {
    if now > shipment.deadline() { @lists(shipment, :delivered, now) }
  }

  claim (old @late).is_prefix_of(@late)
  claim @on_time == old @on_time + delivered.count(shipment => now <= shipment.deadline())

  claim @has_booked(old self, account => match account {
    :fees => delivered.sum(shipment => shipment.cargo.fee)
    :fines => -lost.sum(shipment => shipment.cargo.fee / 2)
      - delivered.sum(shipment => if now > shipment.deadline() {
        shipment.cargo.fee / 2
      } else {
        0
      })
    else => 0
  })

  for shipment in lost { @settle_loss(shipment, now) }
  for shipment in delivered { @settle_delivery(shipment, now) }
}

// Lists the contracts that were judged tonight, and books what the kept ones pay.
pub fn Sheet.record_verdicts(edit self, take verdicts: List<Verdict>) {
  @receive(:contracts, verdicts.sum(verdict => verdict.payout()))
  @verdicts = verdicts
}

// Adds the outstanding shipments that are already late, and puts the latest first.
pub fn Sheet.close(edit self, outstanding: [Shipment], now: Minute) {
  claim every key: LoadKey { @settlements(key) == (old self).settlements(key) }
  claim every shipment in outstanding {
    if now > shipment.deadline() { @lists(shipment, :overdue, now) }
  }

  claim @late.size == (old @late).size + outstanding.count(shipment => now > shipment.deadline())
  claim every entry in old @late { @late.has(entry) }
  claim @has_booked(old self, _ => 0)

  for shipment in outstanding {
    if now > shipment.due() { @list_as_late(shipment, :overdue, now) }
  }

  @late.sort_by(entry => -entry.minutes_late)
}

pub fn Sheet.count(self, outcome: Outcome) -> Size {
  @late.count(entry => entry.outcome == outcome)
}

// What the late shipments waited for, added up, with the longest first.
pub fn Sheet.causes(self) -> List<Wait> {
  var total = Waits.new()
  for entry in @late {
    for wait in entry.shipment.waits.longest_first() { total.add(wait.shortage, wait.minutes) }
  }

  total.longest_first()
}

pub fn Sheet.listed_causes(self) -> List<Wait> { copy @causes().first_items(3) }

fn Sheet.is_backed_up(self) -> Bool {
  @listed_causes().any(cause => cause.shortage.need is :arrival_track | :siding_space)
}

// What a backed-up yard's loads waited longest for on this day, whether or not they were late.
pub fn Sheet.hold_up(self) -> Wait? {
  claim if result is some(named) {
    @is_backed_up()
      and counts_toward_hold_up(named.shortage)
      and named.minutes > 0
      and named.minutes == @minutes_held_up(named.shortage)
  }

  // Nothing was waited for longer, so a backed-up sheet names none only if nothing was waited for.
  claim if @is_backed_up() {
    every cause: Shortage { @minutes_held_up(cause) <= (result?.minutes else 0) }
  }

  if not @is_backed_up() { return none }

  // `max_by` takes the first of equals, so sorting gives a tie to the first name in the alphabet.
  @yard_waits
    .map((shortage, minutes) => Wait { shortage, minutes })
    .sorted_by(wait => wait.shortage.title())
    .max_by(wait => wait.minutes)
}
