// The dispatcher's rule: of the jobs that have all that they need, start the most urgent.
import ./clock { Minute }
import ./fleet { WagonId }
import ./gauge { Gauge, Sides }
import ./shipment { Shortage }

pub type Task =
  | break_up     // An engine takes a wagon off an arrived train, into the sidings.
  | fetch        // An engine brings an empty wagon from the depot into the sidings.
  | assemble     // An engine adds a wagon to the next departure.
  | transship    // A crane moves a load into an empty wagon on the other side.
  | swap_wheels  // Jacks lift a wagon onto a spare wheel set of the other width.
  | adjust       // An adjustable wagon rolls through the gauge changer.

// `side` is where the wagon stands before the job. An empty wagon has no `due` time.
pub data Job { task: Task, wagon: WagonId, side: Gauge, due: Minute? }

// What's free in the yard at one moment.
pub data Supplies {
  engines: Sides<Size>,
  cranes: Size,
  jacks: Size,
  changers: Size,
  spare_wheels: Sides<Size>,
  empty_wagons: Sides<Size>,
  siding_room: Sides<Size>,
  departure_room: Sides<Size>,
}

// How many places must be free in the sidings that a job puts its wagon in. If both sides filled up
// with wagons that are waiting to cross, none ever could. So the last place is kept for a wagon
// that has crossed, and the one before it for a fetched empty, which a crane may be waiting for.
table room_needed(task: Task) -> Size {
  :break_up => 3
  :fetch    => 2
  else      => 1
}

pub const kept_places = room_needed(:break_up) - 1

// Whether a side's free places are all kept, so that no wagon can come off an arrived train.
pub fn are_all_kept(free_places: Size) -> Bool { free_places <= kept_places }

// Returns what stops this job from starting, if anything. Parts and space are named before
// machines, since another machine wouldn't help a job that lacks both.
pub fn Supplies.shortage(self, job: Job) -> Shortage? {
  claim (result is none) == is_ready(job, self)
  claim if result is some(named) { is_lacking(named, job, self) }

  // If a machine is blamed, one more would really let the job start.
  claim if result?.need is some(:engine | :crane | :jacks | :changer) {
    is_ready(job, Supplies { ..self, engines: gauge.both(1), cranes: 1, jacks: 1, changers: 1 })
  }

  (here, there) = (job.side, job.side.other())
  match job.task {
    :break_up | :fetch if @siding_room.on(here) < room_needed(job.task) => Shortage {
      need: :siding_space,
      side: here,
    }
    :assemble if @departure_room.on(here) == 0 => Shortage { need: :departure_track, side: here }
    :break_up | :fetch | :assemble if @engines.on(here) == 0 => Shortage {
      need: :engine,
      side: here,
    }
    :transship if @empty_wagons.on(there) == 0 => Shortage { need: :empty_wagon, side: there }
    :transship if @cranes == 0 => Shortage { need: :crane }
    :swap_wheels if @spare_wheels.on(there) == 0 => Shortage { need: :spare_wheels, side: there }
    :swap_wheels | :adjust if @siding_room.on(there) < room_needed(job.task) => Shortage {
      need: :siding_space,
      side: there,
    }
    :swap_wheels if @jacks == 0 => Shortage { need: :jacks }
    :adjust if @changers == 0 => Shortage { need: :changer }
    else => none
  }
}

fn Job.is_more_urgent_than(self, other: Job) -> Bool {
  due = @due else return false
  if other.due is some(other_due) { due < other_due } else { true }
}

// Returns the job to start next. Of equally urgent jobs, it takes the first in the list.
pub fn next_job(jobs: [Job], supplies: Supplies) -> Job? {
  claim if result is some(chosen) { is_right_choice(chosen, jobs, supplies) }
  claim if result is some(chosen) { is_first_of_equals(chosen, jobs, supplies) }
  claim if result is none {
    every job in jobs { not is_ready(job, supplies) }
  }

  var best: Job? = none
  for job in jobs {
    if supplies.shortage(job) is not none { continue }
    if best is some(leader) and not job.is_more_urgent_than(leader) { continue }
    best = job
  }

  best
}

// The job is ready, and no ready job has a shipment that's due sooner.
pub spec fn is_right_choice(chosen: Job, jobs: [Job], supplies: Supplies) -> Bool {
  jobs.has(chosen) and is_ready(chosen, supplies) and every job in jobs {
    if is_ready(job, supplies) and job.due is some(due) {
      chosen.due is some(first) and first <= due
    }
  }
}

// No ready job that's just as urgent comes before it in the list.
pub spec fn is_first_of_equals(chosen: Job, jobs: [Job], supplies: Supplies) -> Bool {
  jobs.first_where(job => is_ready(job, supplies) and job.due == chosen.due) == chosen
}

// How many of the sidings' last free places this job may not take.
spec fn places_kept_from(job: Job) -> Int {
  match job.task {
    :break_up => 2
    :fetch => 1
    :assemble | :transship | :swap_wheels | :adjust => 0
  }
}

// The job's equipment, parts and space are all available.
pub spec fn is_ready(job: Job, free: Supplies) -> Bool {
  (here, there) = (job.side, job.side.other())
  has_engine = free.engines.on(here) > 0
  has_room_across = free.siding_room.on(there) > places_kept_from(job)
  match job.task {
    :break_up | :fetch => has_engine and free.siding_room.on(here) > places_kept_from(job)
    :assemble => has_engine and free.departure_room.on(here) > 0
    :transship => free.cranes > 0 and free.empty_wagons.on(there) > 0
    :swap_wheels => free.jacks > 0 and free.spare_wheels.on(there) > 0 and has_room_across
    :adjust => free.changers > 0 and has_room_across
  }
}

// The job uses the thing that's named, on the side that's named, and there's too little of it.
spec fn is_lacking(named: Shortage, job: Job, free: Supplies) -> Bool {
  (here, there) = (job.side, job.side.other())
  is_shunting = job.task is :break_up | :fetch | :assemble
  match named.need {
    :engine => is_shunting and named.side == here and free.engines.on(here) == 0
    :departure_track =>
      job.task is :assemble and named.side == here and free.departure_room.on(here) == 0
    :siding_space => {
      side = if is_shunting { here } else { there }
      job.task is not :assemble | :transship
        and named.side == side
        and free.siding_room.on(side) <= places_kept_from(job)
    }
    :crane => job.task is :transship and free.cranes == 0
    :empty_wagon =>
      job.task is :transship and named.side == there and free.empty_wagons.on(there) == 0
    :jacks => job.task is :swap_wheels and free.jacks == 0
    :spare_wheels =>
      job.task is :swap_wheels and named.side == there and free.spare_wheels.on(there) == 0
    :changer => job.task is :adjust and free.changers == 0
    :home_wagon | :adjustable_wagon | :train | :arrival_track => false
  }
}
