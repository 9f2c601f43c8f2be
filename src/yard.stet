// The work of the yard: which jobs there are, what's free to do them, and starting them.
import ./cargo { Cargo, Plan }
import ./clock { Minute }
import ./dispatch { Job, Supplies, Task }
import ./empties { Empties }
import ./equipment { Equipment, Machine, train_length }
import ./fleet { Fleet, Kind, Wagon, WagonId }
import ./gauge { Gauge }
import ./shipment { Shipment }

const shunting_minutes = 10
const fetching_minutes = 15
pub const jacking_minutes = 90
pub const adjusting_minutes = 10

// A job in progress. Its wagon and load were moved to where they're going as it started, so the
// space and the parts that it needs can't be taken by another.
pub data Work {
  job: Job,
  unit: Size,  // Which of the machines of its kind is doing it.
  cargo: Cargo?,
  receiver: WagonId?,  // The wagon that a crane is loading.
  started: Minute,
  ends: Minute,
}

pub type Yard {
  pub readonly equipment: Equipment = Equipment {},
  pub readonly running: List<Work> = [],
  pub plan: Plan = Plan.new(:move_cargo),
  pub empties: Empties = Empties.new(),
}
  // The yard never runs more jobs than it has machines for.
  claim every machine: Machine { in_use(@running, machine) <= @equipment.count(machine) }
  // No wagon is in two jobs, counting one that a crane is loading.
  claim every id: WagonId {
    @running.count(work => work.job.wagon == id or work.receiver == id) <= 1
  }

pub fn Yard.new() -> Yard { Yard {} }

pub fn Yard.add_machine(edit self, machine: Machine) { @equipment.add(machine) }

// A job that has reached its end stays in `running` until the next step, but needs no machine.
pub fn Yard.can_spare(self, machine: Machine, now: Minute) -> Bool {
  in_use(@running.filter(work => work.ends > now), machine) < @equipment.count(machine)
}

pub spec fn Yard.unfinished(self, machine: Machine, now: Minute) -> Int {
  @running.count(work => machine_for(work.job) == machine and now < work.ends)
}

// Takes away a machine that has no job, and renumbers the later ones to close the gap.
pub fn Yard.remove_machine(edit self, machine: Machine, now: Minute) {
  proved require @can_spare(machine, now)
  claim every id: WagonId {
    if @is_working_on(id) { (old self).is_working_on(id) }
  }

  if @idle(machine) == 0 { @finish_jobs(now) }
  removed = @free_unit(machine)
  for edit work in @running {
    if machine_for(work.job) == machine and work.unit > removed { work.unit -= 1 }
  }

  @equipment.remove(machine)
}

// Both sides' sidings have room for the wagons that are in them.
pub spec fn Yard.has_room_for(self, fleet: Fleet) -> Bool {
  every side: Gauge { fleet.count_on(side, :sidings) <= @places(side) }
}

// Every wagon that's in a job is in the sidings or on a departure track, so none is on a train or
// in a depot.
pub spec fn Yard.holds_busy_wagons(self, fleet: Fleet) -> Bool {
  every id: WagonId {
    if @is_working_on(id) {
      fleet.wagons.get(id) is some(wagon) and wagon.track.zone is :sidings | :departure
    }
  }
}

spec fn Yard.places(self, side: Gauge) -> Int {
  @equipment.sidings.on(side) * equipment.wagons_per_siding
}

pub fn Yard.add_siding(edit self, side: Gauge) { @equipment.sidings.on(side) += 1 }

// Whether a side's wagons would fit in one siding fewer.
pub fn Yard.can_spare_siding(self, fleet: Fleet, side: Gauge) -> Bool {
  @siding_room(fleet, side) >= equipment.wagons_per_siding
}

// With one siding fewer, loads that have yet to cross would stand in a side's kept places. The
// dispatcher never lets them, because the two sides could then lock each other up.
pub fn Yard.could_jam_without_siding(self, fleet: Fleet, side: Gauge) -> Bool {
  uncrossed =
    fleet.wagons.count(wagon => wagon.is_on(side, :sidings) and wagon.load?.origin == side)
  uncrossed + dispatch.kept_places > @equipment.siding_places(side) - equipment.wagons_per_siding
}

pub fn Yard.remove_siding(edit self, edit fleet: Fleet, side: Gauge) {
  proved require @can_spare_siding(fleet, side)

  @equipment.sidings.on(side) -= 1
  fleet.close_up_sidings(side, @equipment.siding_places(side))
}

fn machine_for(job: Job) -> Machine {
  match job.task {
    :break_up | :fetch | :assemble => :engine(job.side)
    :transship => :crane
    :swap_wheels => :jacks
    :adjust => :changer
  }
}

fn in_use(running: [Work], machine: Machine) -> Size {
  running.count(work => machine_for(work.job) == machine)
}

pub fn Yard.work_of(self, machine: Machine, unit: Size) -> Work? {
  @running.first_where(work => machine_for(work.job) == machine and work.unit == unit)
}

fn Yard.free_unit(self, machine: Machine) -> Size {
  var unit: Size = 0
  while @work_of(machine, unit) is not none { unit += 1 }
  unit
}

pub fn Yard.is_working_on(self, id: WagonId) -> Bool {
  @running.any(work => work.job.wagon == id or work.receiver == id)
}

// An ordinary wagon can't use the changer, so if its cargo was assigned to adjustable wagons after
// it was loaded, it goes to the jacks.
fn Yard.crossing_task(self, wagon: Wagon, load: Shipment) -> Task {
  if wagon.kind is :adjustable { return :adjust }
  if load.treatment(@plan) is :move_cargo { :transship } else { :swap_wheels }
}

fn Yard.next_task(self, wagon: Wagon) -> Task? {
  if wagon.track.zone is :arrival { return :break_up }
  if wagon.track.zone is not :sidings { return none }
  load = try wagon.load
  if load.origin == wagon.track.gauge { @crossing_task(wagon, load) } else { :assemble }
}

// Every job that's waiting to start, whether or not it can.
pub fn Yard.jobs(self, fleet: Fleet, now: Minute) -> List<Job> {
  claim every job in result { @is_real(job, fleet) }

  // Each load that's waiting in the yard has its job, and no other job has a deadline.
  claim every id in 0..fleet.wagons.size {
    if @has_waiting_load(id, fleet) {
      any job in result { job.wagon == id and job.due is not none }
    }
  }

  claim every job in result {
    if job.due is not none { @is_next_for_load(job, fleet) }
  }

  // Those jobs are in the order that their wagons were bought, which breaks ties.
  claim every i in 0..result.size {
    every j in i + 1..result.size {
      if result[i].due is not none and result[j].due is not none {
        result[i].wagon < result[j].wagon
      }
    }
  }

  var jobs = List<Job>()
  for id, wagon in fleet.wagons {
    if @next_task(wagon) is some(task) and not @is_working_on(id) {
      jobs.push(Job { task, wagon: id, side: wagon.track.gauge, due: wagon.load?.due() })
    }
  }

  for side in Gauge.all {
    (places, is_blocked) = (@equipment.siding_places(side), @is_blocked(fleet, side))
    for kind in Kind.all {
      free = @free_empties(fleet, side, kind)
      coming = empties_in_sidings(fleet, side, kind).size - free.size
      jobs.append(@empties.jobs(fleet, kind, side, free, coming, places, is_blocked, now))
    }
  }

  jobs
}

// A side's sidings are full, and none of the wagons there has a load that's on its way out.
fn Yard.is_blocked(self, fleet: Fleet, side: Gauge) -> Bool {
  @siding_room(fleet, side) == 0
    and not fleet.wagons.any(
      wagon => wagon.is_on(side, :sidings) and wagon.load?.origin == side.other()
    )
}

spec fn Yard.has_waiting_load(self, id: WagonId, fleet: Fleet) -> Bool {
  wagon = fleet.wagons.get(id) else return false
  wagon.load is not none and wagon.track.zone is :arrival | :sidings and not @is_working_on(id)
}

// The job is what its wagon's load needs next, and is due when that load is.
spec fn Yard.is_next_for_load(self, job: Job, fleet: Fleet) -> Bool {
  wagon = fleet.wagons.get(job.wagon) else return false
  load = wagon.load else return false
  job.due is some(due)
    and due == load.deadline()
    and match (wagon.track.zone, wagon.kind, load.treatment(@plan)) {
      (:arrival, _, _) => job.task is :break_up
      (:sidings, _, _) if wagon.wheels != load.origin => job.task is :assemble
      (:sidings, :adjustable, _) => job.task is :adjust
      (:sidings, :ordinary, :move_cargo) => job.task is :transship
      (:sidings, :ordinary, _) => job.task is :swap_wheels
      else => false
    }
}

// The job's wagon stands where such a job begins.
spec fn Yard.is_real(self, job: Job, fleet: Fleet) -> Bool {
  wagon = fleet.wagons.get(job.wagon) else return false
  match job.task {
    :fetch => wagon.is_on(job.side, :depot)
    :break_up => wagon.is_on(job.side, :arrival) and not @is_working_on(job.wagon)
    else => wagon.is_on(job.side, :sidings) and not @is_working_on(job.wagon)
  }
}

fn empties_in_sidings(fleet: Fleet, side: Gauge, kind: Kind) -> List<WagonId> {
  fleet.ids_on(side, :sidings)
    .filter(id => fleet.wagons[id].kind == kind and fleet.wagons[id].load is none)
}

fn Yard.free_empties(self, fleet: Fleet, side: Gauge, kind: Kind) -> List<WagonId> {
  claim every id in result { @is_free_empty(id, fleet, side, kind) }
  claim every id in 0..fleet.wagons.size {
    if @is_free_empty(id, fleet, side, kind) { result.has(id) }
  }

  empties_in_sidings(fleet, side, kind).filter(id => not @is_working_on(id))
}

spec fn Yard.is_free_empty(self, id: WagonId, fleet: Fleet, side: Gauge, kind: Kind) -> Bool {
  fleet.wagons.get(id) is some(wagon)
    and wagon.is_on(side, :sidings)
    and wagon.kind == kind
    and wagon.load is none
    and not @is_working_on(id)
}

pub fn Yard.idle(self, machine: Machine) -> Size {
  @equipment.count(machine) - in_use(@running, machine)
}

pub fn Yard.siding_room(self, fleet: Fleet, side: Gauge) -> Size {
  @equipment.siding_places(side) - fleet.count_on(side, :sidings)
}

spec fn Yard.doing(self, task: Task) -> Int { @running.count(work => work.job.task == task) }

spec fn Yard.shunting(self, side: Gauge) -> Int {
  @running.count(work => work.job.side == side and work.job.task is :break_up | :fetch | :assemble)
}

pub fn Yard.supplies(self, fleet: Fleet) -> Supplies {
  claim result.cranes == @equipment.cranes - @doing(:transship)
  claim result.jacks == @equipment.jacks - @doing(:swap_wheels)
  claim result.changers == @equipment.changers - @doing(:adjust)
  claim result.spare_wheels == fleet.spare_wheels
  claim every side: Gauge {
    result.engines.on(side) == @equipment.engines.on(side) - @shunting(side)
      and result.siding_room.on(side) == @places(side) - fleet.count_on(side, :sidings)
      and result.departure_room.on(side) == train_length - fleet.count_on(side, :departure)
  }

  claim every side: Gauge {
    (result.empty_wagons.on(side) > 0)
      == any id in 0..fleet.wagons.size { @is_free_empty(id, fleet, side, :ordinary) }
  }

  Supplies {
    engines: gauge.per_side(side => @idle(:engine(side))),
    cranes: @idle(:crane),
    jacks: @idle(:jacks),
    changers: @idle(:changer),
    spare_wheels: fleet.spare_wheels,
    empty_wagons: gauge.per_side(side => @free_empties(fleet, side, :ordinary).size),
    siding_room: gauge.per_side(side => @siding_room(fleet, side)),
    departure_room: gauge.per_side(side => Size(train_length - fleet.count_on(side, :departure))),
  }
}

fn duration(task: Task, cargo: Cargo?) -> Int {
  match task {
    :break_up | :assemble => shunting_minutes
    :fetch => fetching_minutes
    :transship => cargo?.crane_minutes else panic("a crane only works on a loaded wagon")
    :swap_wheels => jacking_minutes
    :adjust => adjusting_minutes
  }
}

// There's a free place on the track that the job takes its wagon to.
spec fn Yard.has_place_for(self, job: Job, fleet: Fleet) -> Bool {
  (here, there) = (job.side, job.side.other())
  match job.task {
    :break_up | :fetch => fleet.count_on(here, :sidings) < @places(here)
    :swap_wheels | :adjust => fleet.count_on(there, :sidings) < @places(there)
    :assemble => fleet.count_on(here, :departure) < train_length
    :transship => true
  }
}

fn Yard.start(edit self, job: Job, edit fleet: Fleet, now: Minute) -> Work {
  // A job only ever starts if it's the most urgent of those that have all they need.
  proved require dispatch.is_right_choice(job, @jobs(fleet, now), @supplies(fleet))
  proved require dispatch.is_first_of_equals(job, @jobs(fleet, now), @supplies(fleet))
  proved require in_use(@running, machine_for(job)) < @equipment.count(machine_for(job))
  proved require @is_real(job, fleet) and @has_place_for(job, fleet)
  proved require @holds_busy_wagons(fleet)
  claim if (old self).has_room_for(old fleet) { @has_room_for(fleet) }
  claim @holds_busy_wagons(fleet)
  claim fleet.has_same_loads_as(old fleet)
  claim fleet.adds_nothing_to_depots(old fleet)

  // The job's load keeps its cargo, its deadline and its record of waits.
  claim fleet.wagons[result.receiver else job.wagon].load == (old fleet).wagons[job.wagon].load

  cargo = fleet.wagons[job.wagon].load?.cargo
  var receiver: WagonId? = none
  match job.task {
    :break_up | :fetch => fleet.shunt(job.wagon, :sidings, now)
    :assemble => fleet.shunt(job.wagon, :departure, now)
    :swap_wheels | :adjust => {
      fleet.cross(job.wagon, now)
      if cargo is none {
        @empties.note_crossing(fleet.wagons[job.wagon].kind, job.side)
      }
    }
    :transship => {
      empty = @free_empties(fleet, job.side.other(), :ordinary)[0]
      load = fleet.unload(job.wagon)
      fleet.load(empty, load)
      receiver = empty
    }
  }

  unit = @free_unit(machine_for(job))
  work = Work { job, unit, cargo, receiver, started: now, ends: now + duration(job.task, cargo) }
  @running.push(work)
  work
}

// Starts jobs, most urgent first, until none that's left can start. Returns those that it started.
pub fn Yard.start_jobs(edit self, edit fleet: Fleet, now: Minute) -> List<Work> {
  proved require @holds_busy_wagons(fleet)
  claim @holds_busy_wagons(fleet)
  claim fleet.has_same_loads_as(old fleet)
  claim fleet.adds_nothing_to_depots(old fleet)
  claim every job in @jobs(fleet, now) { not dispatch.is_ready(job, @supplies(fleet)) }
  claim if (old self).has_room_for(old fleet) { @has_room_for(fleet) }

  var started = List<Work>()
  while dispatch.next_job(@jobs(fleet, now), @supplies(fleet)) is some(job) {
    started.push(@start(job, edit fleet, now))
  }

  started
}

pub fn Yard.finish_jobs(edit self, now: Minute) {
  claim every work in old @running { @running.has(work) == (now < work.ends) }
  claim every work in @running { (old @running).has(work) }

  @running.retain(work => work.ends > now)
}
