// What can be bought, and what it costs to buy, to keep and to run.
import ./dispatch { Task }
import ./equipment { Machine }
import ./gauge { Gauge }

// `upkeep` is paid each midnight. An item that isn't `for_one_side` stands on the border itself.
pub table Item     | title: Str         | price: Int | upkeep: Int | for_one_side: Bool {
  crane            | "Crane"            | 1000       | 60          | false
  jacks            | "Jacks"            | 400        | 20          | false
  engine           | "Shunting engine"  | 700        | 50          | true
  siding           | "Siding"           | 300        | 10          | true
  wheel_set        | "Spare wheel set"  | 40         | 0           | true
  wagon            | "Wagon"            | 120        | 3           | true
  adjustable_wagon | "Adjustable wagon" | 600        | 30          | true
}

pub fn Item.sale_price(self) -> Int { @price / 2 }

pub fn Item.machine(self, side: Gauge) -> Machine? {
  match self {
    :crane => :crane
    :jacks => :jacks
    :engine => :engine(side)
    :siding | :wheel_set | :wagon | :adjustable_wagon => none
  }
}

pub table running_cost(task: Task) -> Int {
  :break_up or :assemble => 1
  :fetch                 => 6
  :transship             => 4
  :swap_wheels           => 10
  :adjust                => 2
}
