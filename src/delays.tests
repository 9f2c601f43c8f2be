import ./fleet { Zone, add_load }
import ./shipment { Shipment }

test "a held train blames the arrival track, and so do the loads behind it" {
  var shippers = Shippers.new([]), fleet = Fleet.new()
  _ = add_load(edit fleet, :fruit, :inbound)
  _ = add_load(edit fleet, :fruit, :loading)
  expect blame(edit shippers, edit fleet, Yard.new(), 55).map(wait => wait.need) == [:train]
  expect blame(edit shippers, edit fleet, Yard.new(), 60).map(wait => wait.need)
    == [:arrival_track, :arrival_track]
}

test "a load that's ready to leave waits for the next train on the side where it stands" {
  var shippers = Shippers.new([]), fleet = Fleet.new()
  (side, zone) = (each(Gauge.all), each(Zone.loading, Zone.departure))
  fleet.buy_wagon(:ordinary, side, 0)
  fleet.shunt(0, zone, 0)
  fleet.load(0, Shipment {
    number: 1,
    cargo: :fruit,
    origin: if zone is :loading { side } else { side.other() },
    ordered: 0,
  })

  expect blame(edit shippers, edit fleet, Yard.new(), 5) == [Shortage { need: :train, side }]
}
