// The player's standing orders for empty wagons, and the jobs that follow from them.
import ./clock { Minute }
import ./dispatch { Job, Task }
import ./fleet { Fleet, Kind, WagonId }
import ./gauge { Gauge, Sides, both }

// An order to send empty wagons across the border. `per_day` is positive for east, and negative for
// west. `sent_today` is counted by the side that they left.
data Transfer { per_day: Int = 0, sent_today: Sides<Size> = both(0) }

pub type Empties {
  // How many ordinary empties to keep in each side's sidings, for the cranes. If there are fewer,
  // they're fetched from the depot. If there are over twice as many, the rest are sent home.
  pub keep: Sides<Size> = both(2),
  ordinary: Transfer = Transfer {},
  adjustable: Transfer = Transfer {},
}

pub fn Empties.new() -> Empties { Empties {} }

fn Empties.transfer(self, kind: Kind) -> edit Transfer {
  if kind is :ordinary { @ordinary } else { @adjustable }
}

pub fn Empties.eastward_per_day(self, kind: Kind) -> Int { @transfer(kind).per_day }

pub fn Empties.change_transfer(edit self, kind: Kind, eastward: Int) {
  @transfer(kind).per_day += eastward
}

pub fn Empties.note_crossing(edit self, kind: Kind, from: Gauge) {
  @transfer(kind).sent_today.on(from) += 1
}

pub fn Empties.start_day(edit self) {
  for kind in Kind.all { @transfer(kind).sent_today = both(0) }
}

// A day's transfers are spread over the day, so that they don't all take the jacks at midnight.
fn Transfer.is_due(self, from: Gauge, now: Minute) -> Bool {
  quota = if from is :standard { @per_day } else { -@per_day }
  @sent_today.on(from) * clock.day < quota * (now % clock.day + 1)
}

// The fewest and the most empties to hold. They get half of the sidings at most, or they could keep
// every load out.
pub fn limits(keep: Size, to_cross: Size, places: Size) -> (Int, Int) {
  (min(keep + to_cross, places / 2), min(2 * keep + to_cross, places / 2))
}

// Returns the jobs for one kind of wagon on one side. `free` are its empties in the sidings that no
// job is using, and `coming` counts those that a job is about to leave there. The sidings have
// `places` for wagons in all. If they're `is_blocked`, an empty goes home to let others cross.
pub fn Empties.jobs(
  self,
  fleet: Fleet,
  kind: Kind,
  side: Gauge,
  free: [WagonId],
  coming: Size,
  places: Size,
  is_blocked: Bool,
  now: Minute,
) -> List<Job> {
  claim every job in result {
    job.side == side and job.due is none and match job.task {
      :fetch => fleet.idle_wagon(side, kind) == job.wagon
      :assemble | :swap_wheels | :adjust => free.has(job.wagon)
      :break_up | :transship => false
    }
  }

  to_cross = if @transfer(kind).is_due(side, now) { 1 } else { 0 }
  (fewest, most) = limits(if kind is :ordinary { @keep.on(side) } else { 0 }, to_cross, places)
  var wanted = List<(Task, WagonId)>()
  if to_cross > 0 and free.first() is some(id) {
    wanted.push((if kind is :ordinary { :swap_wheels } else { :adjust }, id))
  }

  if (free.size > most or is_blocked) and free.last() is some(id) { wanted.push((:assemble, id)) }
  if free.size + coming < fewest and fleet.idle_wagon(side, kind) is some(id) {
    wanted.push((:fetch, id))
  }

  wanted.map(((task, wagon)) => Job { task, wagon, side, due: none })
}
