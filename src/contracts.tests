import ./cargo { Plan }
import ./fleet { Fleet }
import ./gauge { Gauge }
import ./offers { Customer }
import ./shippers { Shippers }

// The offers of days 1 and 2 are both signed.
fn two_signed(first: Customer, second: Customer, origin: Gauge = :standard) -> Contracts {
  var book = Contracts.new([
    Offer { day: 1, customer: first, origin },
    Offer { day: 2, customer: second, origin },
  ])
  book.sign(1)
  book.sign(2)
  book
}

test "a contract orders on the three days after signing, evenly spaced from midnight" {
  (customer, origin) = (each(Customer.all), each(Gauge.all))
  var book = two_signed(:grocer, customer, origin), loads = List<(Minute, Shipment)>()
  for now in 0..7 * clock.day by clock.step {
    for load in book.order_loads(now) {
      if load.contract?.day == 2 { loads.push((now, load)) }
    }
  }

  expect loads.size == 3 * customer.loads_a_day
  for index, (now, load) in loads {
    expect now == 2880 + index * (1440 / customer.loads_a_day)
    expect (load.number, load.cargo, load.origin) == (index + 1, customer.cargo, origin)
    expect (load.ordered, load.due()) == (now, now + 60 * customer.hours_allowed)
  }

  expect [1, 2, 3, 4, 5, 6].map(day => book.all[1].loads_on(day) / customer.loads_a_day)
    == [0, 0, 1, 1, 1, 0]
}

test "of loads that are ordered and due together, the earlier contract's gets the wagon" {
  (first, second) =
    each((Customer.grocer, Customer.car_plant), (Customer.car_plant, Customer.grocer))
  var book = two_signed(first, second), shippers = Shippers.new([]), fleet = Fleet.new()
  for now in 0..2880 by clock.step { _ = book.order_loads(now) }
  shippers.add_orders(book.order_loads(2880))
  fleet.buy_wagon(:ordinary, :standard, 0)
  shippers.load_wagons(edit fleet, Plan.new(:move_cargo), 2880)
  expect fleet.wagons[0].load?.contract?.day == 1
  expect shippers.backlog.map(order => order.label()) == ["#2/1"]
}
