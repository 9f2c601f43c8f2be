import ./shipment { Shortage }

// It's worth $160, and is due at 06:00.
const fruit = Shipment { number: 1, cargo: :fruit, origin: :broad, ordered: 0 }

test "a delivery on the minute is on time, and a later one earns half" {
  var sheet = Sheet.new(1, 1000)
  sheet.settle_delivery(fruit, 360)
  expect sheet.cash() == 1160 and sheet.on_time == 1 and sheet.late.is_empty()
  sheet.settle_delivery(fruit, 365)
  expect sheet.cash() == 1240 and sheet.on_time == 1
  expect sheet.late == [Late { shipment: fruit, outcome: :delivered, minutes_late: 5 }]
}

test "a loss is fined, and a shipment that's overdue is only listed" {
  var sheet = Sheet.new(2, 0)
  sheet.settle_loss(fruit, 1800)
  sheet.close([fruit, Shipment { ..fruit, ordered: 2520 }], 2880)
  expect sheet.cash() == -80
  expect sheet.late.map(entry => (entry.outcome, entry.minutes_late))
    == [(:overdue, 2520), (:lost, 1440)]
}

test "causes are added up over the late shipments alone" {
  var held = fruit, sheet = Sheet.new(1, 0)
  held.waits.add(Shortage { need: :crane }, 90)
  for now in [300, 400, 500] { sheet.settle_delivery(held, now) }
  expect sheet.causes() == [Wait { shortage: Shortage { need: :crane }, minutes: 180 }]
}
