import ./gauge { both }

const plenty = Supplies {
  engines: both(1),
  cranes: 1,
  jacks: 1,
  changers: 1,
  spare_wheels: both(1),
  empty_wagons: both(1),
  siding_room: both(8),
  departure_room: both(8),
}

fn eastbound(task: Task, wagon: WagonId, due: Minute?) -> Job {
  Job { task, wagon, side: :standard, due }
}

test "the shipment that's due first goes first, and an empty wagon goes last" {
  jobs = [eastbound(:fetch, 0, none), eastbound(:break_up, 1, 900), eastbound(:assemble, 2, 600)]
  expect next_job(jobs, plenty)?.wagon == 2
  expect next_job(jobs[..2], plenty)?.wagon == 1
  expect next_job(jobs[..1], plenty)?.wagon == 0
  expect next_job([], plenty) is none
}

test "a tie goes to the first in the list" {
  due = each(none, some(600))
  expect next_job([eastbound(:assemble, 4, due), eastbound(:assemble, 2, due)], plenty)?.wagon == 4
}

test "an urgent job that lacks a part doesn't hold up the others" {
  jobs = [eastbound(:swap_wheels, 0, 100), eastbound(:transship, 1, 900)]
  no_broad_wheels = Supplies { ..plenty, spare_wheels: Sides { standard: 9, broad: 0 } }
  expect next_job(jobs, no_broad_wheels)?.wagon == 1
}

test "a missing part is blamed before a busy machine" {
  supplies = Supplies { ..plenty, jacks: 0, spare_wheels: both(0) }
  expect supplies.shortage(eastbound(:swap_wheels, 0, 100))?.title() == "east spare wheels"
}

test "the last two places in the sidings are kept for fetched empties and wagons that have crossed" {
  room = each(0..4)
  supplies = Supplies { ..plenty, siding_room: both(room) }
  expect (supplies.shortage(eastbound(:break_up, 0, 100)) is none) == (room >= 3)
  expect (supplies.shortage(eastbound(:fetch, 0, none)) is none) == (room >= 2)
  crossing = eastbound(each(Task.adjust, Task.swap_wheels), 0, each(none, some(100)))
  expect (supplies.shortage(crossing) is none) == (room >= 1)
}
