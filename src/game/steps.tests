import ../sheet { Account }
import ../shipment { Shipment }

test "each treatment delivers a load, at its own cost" {
  // The yard also fetches two empties to each side, and a crane's is replaced.
  (treatment, handling, damage) = each(
    (Treatment.move_cargo, 36, 50),
    (Treatment.swap_wheels, 36, 0),
    (Treatment.adjustable, 28, 0),
  )
  var game = with_orders([at_midnight(:machines)])
  game.assign(:machines, treatment)
  game.finish_day()
  sheet = game.sheets[0]
  expect sheet.on_time == 1 and sheet.late.is_empty()
  expect Account.all.map(account => sheet.amount(account))
    == [120, 0, -handling, -damage, -440, 0, 0]
  expect game.cash() == 3000 + 120 - handling - damage - 440
}

test "the sheet says that a late shipment waited for spare wheels, until they were bought" {
  var game = with_orders(loads_at_midnight(7, :oil))
  game.assign(:oil, :swap_wheels)
  game.finish_day()
  game.buy(:wheel_set, :broad)
  game.finish_day()
  expect game.sheets.map(sheet => sheet.late.map(entry => entry.outcome))
    == [[:overdue], [:delivered]]
  expect game.sheets[1].causes()[0].shortage.title() == "east spare wheels"
  expect game.fleet.spare_wheels.standard == 13 and game.fleet.spare_wheels.broad == 0
}

test "a lost shipment is on the sheet with all that it waited for" {
  var game = with_orders([Shipment { ..at_midnight(:fruit), ordered: 30 }])
  game.keep_empties(:broad, 0)
  for _ in 0..2 { game.finish_day() }
  [entry] = game.sheets[1].late else panic("just one shipment is late")
  expect entry.outcome == :lost and entry.minutes_late == 24 * 60

  // It left at 02:00, was in the sidings at 03:10, and was lost at 06:30 the next day.
  expect entry.shipment.waits.longest_first().map(wait => (wait.shortage.title(), wait.minutes))
    == [("east empty wagon", 27 * 60 + 20), ("west next train", 90)]
}

test "no standing order for empties can shut loads out of the sidings" {
  var game = with_orders([Shipment { ..at_midnight(:machines), ordered: 12 * 60 }])
  game.assign(:machines, :swap_wheels)
  keep = each(0, 3, 6, 50)
  for side in Gauge.all { game.keep_empties(side, keep) }
  game.change_transfer(:adjustable, each(0, 9))
  game.finish_day()
  expect game.sheets[0].on_time == 1
}

test "a wagon that comes back to a depot goes to the order that's waiting there" {
  // The west's twenty wagons leave with oil, and one more order waits for the wagon from the east.
  oil = loads_at_midnight(21, :oil)
  var game = with_orders(oil + [Shipment { ..at_midnight(:machines), number: 21, origin: :broad }])
  for cargo in Cargo.all { game.assign(cargo, :swap_wheels) }
  game.finish_day()
  expect game.shippers.backlog.map(order => order.number) == []
}

test "empties that are sent across get in, though loads and kept empties crowd the sidings" {
  // Six loads use up the east's spares, and the rest are stuck in the west.
  var game = with_orders(loads_at_midnight(12, :oil))
  game.assign(:oil, :swap_wheels)
  game.finish_day()
  expect game.fleet.spare_wheels.broad == 0 and game.fleet.count_on(:standard, :sidings) == 6

  // A third empty leaves one free place there. Sending empties west is what the sheet advises.
  game.keep_empties(:standard, 3)
  game.change_transfer(:ordinary, -12)
  game.buy(:jacks, :standard)
  game.finish_day()
  expect (game.sheets[1].count(:delivered), game.sheets[1].count(:lost)) == (6, 0)
}

test "the sheet says how much of the day each kind of machine worked" {
  var game = with_orders([at_midnight(:oil)])
  game.buy(:crane, :standard)
  game.finish_day()

  // Two hours, out of the two cranes' 48.
  expect game.sheets[0].percent_busy(:crane) == 4 and game.sheets[0].percent_busy(:jacks) == 0
}

test "machines that work at the same time all count as busy" {
  var game = with_orders(loads_at_midnight(2, :oil))
  game.buy(:crane, :standard)
  game.finish_day()
  expect game.sheets[0].percent_busy(:crane) == 8
}

test "a sold machine counts toward the Busy figure only while I had it" {
  var game = with_orders([at_midnight(:oil)])
  game.buy(:crane, :standard)
  while game.now < 12 * clock.hour { game.tick() }
  game.sell(:crane, :standard)
  game.finish_day()

  // Two hours, out of one crane's 24 and the other's 12.
  expect game.sheets[0].percent_busy(:crane) == 5 and game.sheets[0].amount(:upkeep) == -440
}
