// What the two countries order from each other over a season.
import random
import ./cargo { Cargo }
import ./clock
import ./gauge { Gauge }
import ./shipment { LoadKey, Shipment }

pub const season_days = 14

pub table Period | news: Str {
  opening        | "The border opens, and trade is light and even."
  harvest        | "Ostland's harvest is in. Grain and fruit pour west."
  factories      | "Ostland is building factories. Machines and containers pour east."
  cold_snap      | "A cold snap. Westmark wants oil, and Ostland wants fresh fruit."
}

pub table period_of(day: Int) -> Period {
  1..=2  => :opening
  3..=6  => :harvest
  7..=10 => :factories
  else   => :cold_snap
}

// The usual wagonloads in a day, eastbound and westbound.
table usual_loads(period: Period, cargo: Cargo) -> (Int, Int) {
  :opening   | :containers => (9, 5)
  :opening   | :grain      => (0, 5)
  :opening   | :oil        => (0, 3)
  :opening   | :machines   => (4, 0)
  :opening   | :fruit      => (1, 1)
  :harvest   | :containers => (11, 6)
  :harvest   | :grain      => (0, 20)
  :harvest   | :oil        => (0, 4)
  :harvest   | :machines   => (6, 0)
  :harvest   | :fruit      => (1, 9)
  :factories | :containers => (28, 10)
  :factories | :grain      => (0, 8)
  :factories | :oil        => (0, 6)
  :factories | :machines   => (22, 1)
  :factories | :fruit      => (4, 3)
  :cold_snap | :containers => (22, 18)
  :cold_snap | :grain      => (0, 10)
  :cold_snap | :oil        => (0, 28)
  :cold_snap | :machines   => (8, 3)
  :cold_snap | :fruit      => (15, 1)
}

// The wagonloads that a country is expected to send on a day.
pub fn forecast(day: Int, origin: Gauge, cargo: Cargo) -> Int {
  (eastbound, westbound) = usual_loads(period_of(day), cargo)
  if origin is :standard { eastbound } else { westbound }
}

// Returns the season's orders, earliest first. Each day's are within a quarter of its forecast.
pub fn orders(seed: Int) -> List<Shipment> {
  claim every key: LoadKey { shipment.copies_in(result, key) <= 1 }
  claim every order in result { order.contract is none }

  var rng = random.new(seed), all = List<Shipment>()
  for day in 1..=season_days {
    for origin in Gauge.all {
      for cargo in Cargo.all {
        usual = forecast(day, origin, cargo)
        for _ in 0..usual - usual / 4 + rng.below(usual / 4 * 2 + 1) {
          ordered = (day - 1) * clock.day + rng.below(clock.day / clock.step) * clock.step
          all.push(Shipment { number: 0, cargo, origin, ordered })
        }
      }
    }
  }

  all.sort_by(order => order.ordered)
  for index, edit order in all { order.number = index + 1 }
  all
}

test "a seed always gives the same season, and another seed a different one" {
  expect orders(1) == orders(1) and orders(1) != orders(2)
}

test "each day's orders are close to the forecast" (seed: Int) {
  all = orders(seed)
  expect all.map(order => order.ordered).is_sorted()
  for day in 1..=season_days {
    today = all.filter(order => clock.day_of(order.ordered) == day)
    for origin in Gauge.all {
      for cargo in Cargo.all {
        loads = today.count(order => order.origin == origin and order.cargo == cargo)
        expect (loads - forecast(day, origin, cargo)).abs() * 4 <= forecast(day, origin, cargo)
      }
    }
  }
}
