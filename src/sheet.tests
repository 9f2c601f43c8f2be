// It's worth $160, and is due at 06:00.
const fruit = Shipment { number: 1, cargo: :fruit, origin: :broad, ordered: 0 }

test "a delivery on the minute is on time, and a later one earns half" {
  var sheet = Sheet.new(1, 1000)
  sheet.settle_delivery(fruit, 360)
  expect sheet.cash() == 1160 and sheet.on_time == 1 and sheet.late.is_empty()
  sheet.settle_delivery(fruit, 365)
  expect sheet.cash() == 1240 and sheet.on_time == 1
  expect sheet.late == [Late { shipment: fruit, outcome: :delivered, minutes_late: 5 }]
}

test "a loss is fined, and a shipment that's overdue is only listed" {
  var sheet = Sheet.new(2, 0)
  sheet.settle_loss(fruit, 1800)
  sheet.close([fruit, Shipment { ..fruit, ordered: 2520 }], 2880)
  expect sheet.cash() == -80
  expect sheet.late.map(entry => (entry.outcome, entry.minutes_late))
    == [(:overdue, 2520), (:lost, 1440)]
}

test "causes are added up over the late shipments alone" {
  var held = fruit, sheet = Sheet.new(1, 0)
  held.waits.add(Shortage { need: :crane }, 90)
  for now in [300, 400, 500] { sheet.settle_delivery(held, now) }
  expect sheet.causes() == [Wait { shortage: Shortage { need: :crane }, minutes: 180 }]
}

// A sheet whose one late shipment waited for these needs, with the longest wait first.
pub fn with_causes(needs: [Need]) -> Sheet {
  var held = fruit, sheet = Sheet.new(1, 0)
  for rank, need in needs {
    held.waits.add(Shortage { need, side: :broad }, 60 - 5 * rank)
  }

  sheet.settle_delivery(held, 400)
  sheet
}

test "a sheet is backed up only by an arrival track or siding space among its three causes" {
  (need, rank) = (each(Need.arrival_track, Need.siding_space, Need.home_wagon), each(0..4))
  var needs: List<Need> = [:train, :engine, :spare_wheels]
  needs.insert(rank, need)
  var sheet = with_causes(needs)
  sheet.add_yard_waits([Shortage { need: :crane }])
  expect (sheet.hold_up() is not none) == (rank < 3 and need is not :home_wagon)
}

test "sides count separately, and a tie goes to the name that's first in the alphabet" {
  alphabetical = [
    Shortage { need: :crane },
    Shortage { need: :engine, side: :broad },
    Shortage { need: :spare_wheels, side: :broad },
    Shortage { need: :changer },
    Shortage { need: :jacks },
    Shortage { need: :departure_track, side: :standard },
    Shortage { need: :empty_wagon, side: :standard },
    Shortage { need: :engine, side: :standard },
  ]
  tied = alphabetical[each(0..alphabetical.size)..]
  var sheet = with_causes([:siding_space])
  sheet.add_yard_waits(if each(true, false) { tied.reversed() } else { copy tied })
  expect sheet.hold_up() == Wait { shortage: tied[0], minutes: 5 }
}
