// The end of a day: the upkeep, the contracts' verdicts, the sheet and the bank.
part of game

// The bank closes a yard that owes more than this at midnight.
pub const overdraft = 1000

pub fn Game.upkeep(self) -> Int {
  Item.all.sum(item => {
    across = if item.for_one_side { @owned(item, :broad) } else { 0 }
    item.upkeep * (@owned(item, :standard) + across)
  })
}

fn Game.end_day(edit self) {
  claim @sheets.size == (old @sheets).size + 1
  claim @sheets.last() is some(page) and every entry in (old @today).late { page.late.has(entry) }
  claim @sheets.last() is some(page)
    and page.has_booked(old @today, account => if account is :upkeep {
      -(old self).upkeep()
    } else if account is :contracts {
      page.verdicts.sum(verdict => verdict.payout())
    } else {
      0
    })

  // Every open contract is judged, and the bank goes by the cash that includes what they pay.
  claim @contracts.has_judged(old @contracts, @shippers.outstanding(@fleet), @now)
  claim if old @status is :playing { (@status is :bankrupt) == (@today.opening_cash < -overdraft) }

  // The day's waits stay on its own sheet, and the next day starts with none.
  claim @sheets.last() is some(page) and page.has_added_waits(old @today, [])
  claim every cause: Shortage { @today.minutes_held_up(cause) == 0 }

  // Every shipment that's overdue is listed, wherever it is.
  claim @sheets.last() is some(page) and every order in @shippers.backlog {
    if @now > order.deadline() { page.lists(order, :overdue, @now) }
  }

  claim @sheets.last() is some(page) and every wagon in @fleet.wagons {
    if wagon.load is some(load) and @now > load.deadline() { page.lists(load, :overdue, @now) }
  }

  @today.pay(:upkeep, @upkeep())
  outstanding = @shippers.outstanding(@fleet)
  @today.record_verdicts(@contracts.judge(outstanding, @now))
  @today.close(outstanding, @now)
  @sheets.push(@today)
  closing_cash = @today.cash()
  if closing_cash < -overdraft {
    @status = :bankrupt
  } else if @today.day == trade.season_days {
    @status = :season_over
  }

  @today = Sheet.new(@today.day + 1, closing_cash)
  @yard.empties.start_day()
}
