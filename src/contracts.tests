import ./cargo { Plan }
import ./fleet { Fleet }
import ./gauge { Gauge }
import ./offers { Customer }
import ./shippers { Shippers }

// The offers of days 1 and 2 are both signed.
fn two_signed(first: Customer, second: Customer, origin: Gauge = :standard) -> Contracts {
  var book = Contracts.new([
    Offer { day: 1, customer: first, origin },
    Offer { day: 2, customer: second, origin },
  ])
  book.sign(1)
  book.sign(2)
  book
}

test "a contract orders on the three days after signing, evenly spaced from midnight" {
  (customer, origin) = (each(Customer.all), each(Gauge.all))
  var book = two_signed(:grocer, customer, origin), loads = List<(Minute, Shipment)>()
  for now in 0..7 * clock.day by clock.step {
    for load in book.order_loads(now) {
      if load.contract?.day == 2 { loads.push((now, load)) }
    }
  }

  expect loads.size == 3 * customer.loads_a_day
  for index, (now, load) in loads {
    expect now == 2880 + index * (1440 / customer.loads_a_day)
    expect (load.number, load.cargo, load.origin) == (index + 1, customer.cargo, origin)
    expect (load.ordered, load.due()) == (now, now + 60 * customer.hours_allowed)
  }

  expect [1, 2, 3, 4, 5, 6].map(day => book.all[1].loads_on(day) / customer.loads_a_day)
    == [0, 0, 1, 1, 1, 0]
}

test "of loads that are ordered and due together, the earlier contract's gets the wagon" {
  (first, second) =
    each((Customer.grocer, Customer.car_plant), (Customer.car_plant, Customer.grocer))
  var book = two_signed(first, second), shippers = Shippers.new([]), fleet = Fleet.new()
  for now in 0..2880 by clock.step { _ = book.order_loads(now) }
  shippers.add_orders(book.order_loads(2880))
  fleet.buy_wagon(:ordinary, :standard, 0)
  shippers.load_wagons(edit fleet, Plan.new(:move_cargo), 2880)
  expect fleet.wagons[0].load?.contract?.day == 1
  expect shippers.backlog.map(order => order.label()) == ["#2/1"]
}

// The Grocer orders 12 loads, and allows one miss.
const grocer = Offer { day: 1, customer: :grocer, origin: :standard }

fn Contracts.deliver_on_time(edit self, first: Int, last: Int) {
  for number in first..=last {
    @record([], [grocer.load(number)], grocer.load(number).due())
  }
}

fn Contracts.grocer_verdict(
  edit self,
  outstanding: [Shipment],
  now: Minute,
) -> (Stage, Size, Size)? {
  verdict = try @judge(outstanding, now).first_where(judged => judged.offer == grocer)
  (verdict.stage, verdict.on_time, verdict.misses)
}

test "an overdue load is one miss, and still one when it has arrived or been lost" {
  var book = two_signed(:grocer, :grocer)
  load = grocer.load(1)
  expect book.grocer_verdict([load], load.due()) == (:open, 0, 0)
  expect book.grocer_verdict([load], load.due() + 5) == (:open, 0, 1)
  if each(true, false) { book.record([load], [], 4000) } else { book.record([], [load], 4000) }
  expect book.grocer_verdict([], 4320) == (:open, 0, 1)
  expect book.all[1].misses([load], 4320) == 0
}

test "a contract is kept with a load that's overdue, but stays open for one that isn't due yet" {
  var book = two_signed(:grocer, :mill)
  book.deliver_on_time(1, 11)
  last = grocer.load(12)
  expect book.grocer_verdict([last], last.due()) == (:open, 11, 0)
  expect book.grocer_verdict([last], last.due() + 5) == (:kept, 11, 1)
  book.record([last], [], last.due() + 1440)
  expect book.grocer_verdict([], 7200) is none
}

test "one miss too many breaks a contract, even if all of its loads are in" {
  var book = two_signed(:grocer, :mill)
  book.deliver_on_time(3, 12)
  book.record([grocer.load(1)], [grocer.load(2)], 5000)
  expect book.grocer_verdict([], 5760) == (:broken, 10, 2)
  expect book.grocer_verdict([], 7200) is none
}
