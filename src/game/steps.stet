// What happens in each five-minute step of the clock.
part of game

// Runs the railway for one step of the clock.
pub fn Game.tick(edit self) {
  // The shippers and the yard take their turns in every step, at the right time, and the yard has
  // the use of every machine whose job has ended.
  claim if old @status is :playing {
    Shippers.give_up(now: old @now) returned _ and Yard.start_jobs(now: old @now) returned _
  }

  claim before Yard.start_jobs(_, _, time) { Yard.finish_jobs(now: time) returned _ }

  // The contracts count just the losses and deliveries that go on the sheet, once.
  claim Contracts.record.calls.size <= 1
  claim after Sheet.settle(_, gone, arrived, time) returned _ {
    Contracts.record(lost: gone, delivered: arrived, now: time) returned _
  }

  // The step's waits are added just once, to the sheet of the day that the step belongs to.
  claim if old @status is :playing {
    (@sheets.get((old @sheets).size) else @today).has_added_waits(old @today, @shortages)
  }

  if @status is not :playing { return }

  @yard.finish_jobs(@now)
  @shippers.place_orders(@now)
  @shippers.add_orders(@contracts.order_loads(@now))
  lost = @shippers.give_up(edit @fleet, @yard, @now)
  delivered = trains.arrive(edit @fleet, @now)
  @today.settle(lost, delivered, @now)
  @contracts.record(lost, delivered, @now)
  @shippers.load_wagons(edit @fleet, @yard.plan, @now)
  trains.depart(edit @fleet, @yard, @now)

  // The yard can only fetch a wagon that no order is waiting for.
  prove @shippers.has_loaded_all_it_can(@fleet, @yard.plan)
  started = @yard.start_jobs(edit @fleet, @now)
  pay_for_jobs(edit @today, started)
  record_usage(edit @today, @yard)
  @shortages = delays.blame(edit @shippers, edit @fleet, @yard, @now)
  @today.add_yard_waits(@shortages)
  @now += clock.step
  if @now % clock.day == 0 { @end_day() }
}

fn pay_for_jobs(edit today: Sheet, started: [Work]) {
  claim today.has_booked(old today, account => match account {
    :handling => -started.sum(work => running_cost(work.job.task))
    :damage => -started.sum(work => if work.job.task is :transship {
      work.cargo?.crane_damage else 0
    } else {
      0
    })
    else => 0
  })

  claim every key: LoadKey { today.settlements(key) == (old today).settlements(key) }

  for work in started {
    today.pay(:handling, running_cost(work.job.task))
    if work.job.task is :transship and work.cargo is some(load) {
      today.pay(:damage, load.crane_damage)
    }
  }
}

fn record_usage(edit today: Sheet, yard: Yard) {
  claim today.has_booked(old today, _ => 0)
  claim every key: LoadKey { today.settlements(key) == (old today).settlements(key) }

  for machine in equipment.machines {
    idle = yard.idle(machine)
    today.record_usage(machine, yard.equipment.count(machine) - idle, idle)
  }
}

pub fn Game.finish_day(edit self) {
  day = @today.day
  while @status is :playing and @today.day == day { @tick() }
}
