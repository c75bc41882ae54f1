import random
import ./backup { Instruction }
import ./course { Run }
import ./delays { Delay, Schedule }
import ./planner { earliest_arrival }
import ./worlds { World }

data Step { now: Minute, news: News?, after: Traveler }

fn journey(world: World, legs: [RunId], instructions: Instructions = []) -> List<Step> {
  schedule = world.schedule()
  var traveler = Traveler(world.course, legs, instructions), steps = List<Step>()
  while traveler.due is some(now) {
    news = traveler.step(world.course, schedule.board_at(now))
    steps.push(Step { now, news, after: traveler })
  }

  steps
}

// The plan is runs 0 and 1, with 10 minutes between them, of which the transfer takes 5. Run 2
// follows run 1 an hour later.
fn news_with(first: Delay?, second: Delay? = none, closes: Minute = 999) -> List<(Minute, News)> {
  course = Course {
    transfer_minutes: [99, 5, 99],
    origin: 0,
    stops: [2],
    purse: 20,
    opens: 0,
    closes,
    skip_penalty: 0,
  }

  connection = Run { service: 1, day: 0, from: 1, to: 2, departs: 30, arrives: 40, fare: 10 }
  runs: List<Run> = [
    Run { service: 0, day: 0, from: 0, to: 1, departs: 0, arrives: 20, fare: 10 },
    connection,
    Run { ..connection, service: 2, departs: 90, arrives: 100 },
  ]

  steps = journey(World { course, runs, delays: [first, second, none] }, [0, 1])
  steps.filter_map(step => (step.now, try step.news))
}

fn late(minutes: Int, announced_at: Minute = 10) -> Delay { Delay { minutes, announced_at } }

test "a connection holds with exactly the transfer time, and breaks with a minute less" {
  expect news_with(late(5)) == [(25, :arrived), (40, :finished)]
  expect news_with(late(6)) == [(26, :arrived), (31, :replanned(1, :wait)), (100, :finished)]
}

test "a connection that's late too is caught, even if that's announced during the transfer" {
  expect news_with(late(6), late(1, announced_at: 30)) == [(26, :arrived), (41, :finished)]
}

test "a connection that's delayed after it has left is still missed" {
  expect news_with(late(6), late(50, announced_at: 31)).last() == (100, :finished)
}

test "a traveler gives up if nothing can finish before the race closes" {
  expect news_with(late(6), closes: 100).last() == (100, :finished)
  expect news_with(late(6), closes: 99).last() == (31, :gave_up(1))
}

test "the race closes on a traveler who's still aboard, or still transferring" {
  expect news_with(none, late(11, announced_at: 39), closes: 50).last() == (50, :out_of_time)
  expect news_with(late(30), closes: 50) == [(50, :arrived), (50, :out_of_time)]
}

test "a run that's put off past the close is dropped at the first look that shows it" {
  (announced_at, dropped_at) = each((10, 25), (25, 25), (26, 30), (30, 30))
  expect news_with(none, late(960, announced_at))
    == [(20, :arrived), (dropped_at, :dropped(1, :replanned(:wait))), (100, :finished)]
  expect news_with(none, late(959, announced_at)) == [(20, :arrived), (999, :finished)]
}

test "the first run is looked at as the race starts" {
  expect news_with(late(980, announced_at: 0)) == [(0, :dropped(0, :gave_up))]
}

test "nobody looks beyond their next run" {
  expect news_with(late(900, announced_at: 0)) == [(920, :arrived), (925, :gave_up(1))]
}

test "a run that has already left is missed, however late it's to arrive" {
  expect news_with(late(6), late(960, announced_at: 31))[1] == (31, :replanned(1, :wait))
}

// The plan reaches the finish at minute 20, and then makes a side trip that leaves at minute 25.
// Returns the last step of a traveler who's told to skip.
fn side_trip_ending(first: Delay?, second: Delay? = none) -> Step? {
  course = Course {
    transfer_minutes: [0, 5, 0],
    origin: 0,
    stops: [2, 1],
    purse: 3,
    opens: 0,
    closes: 999,
    skip_penalty: 0,
  }

  outward = Run { service: 0, day: 0, from: 0, to: 1, departs: 0, arrives: 20, fare: 1 }
  runs: List<Run> = [
    outward,
    Run { ..outward, service: 1, from: 1, to: 2, departs: 25, arrives: 30 },
    Run { ..outward, service: 2, from: 2, to: 1, departs: 30, arrives: 40 },
  ]

  world = World { course, runs, delays: [first, second, none] }
  journey(world, [0, 1, 2], [Instruction { action: :skip_stop }]).last()
}

test "skipping a last side trip finishes the race as the transfer ends, and no sooner" {
  ending = side_trip_ending(late(1))?.after
  expect ending?.status == :finished(26) and ending?.skipped == [2]
}

test "a last side trip that's put off too late can be skipped" {
  ending = side_trip_ending(none, late(999))
  expect ending?.news == :dropped(1, :finished) and ending?.after.status == :finished(25)
}

// The plan is runs 0 and 1, with no transfer time, but run 1 is put off from minute 30 to 95, and
// past the close. Others leave at minutes 20, 29, 30 and 95.
fn put_off_world(announced_at: Minute) -> World {
  course = Course {
    transfer_minutes: [0, 0, 0],
    origin: 0,
    stops: [2],
    purse: 2,
    opens: 0,
    closes: 99,
    skip_penalty: 0,
  }

  var runs: List<Run> = [
    Run { service: 0, day: 0, from: 0, to: 1, departs: 0, arrives: 20, fare: 1 },
  ]
  for (departs, arrives) in [(30, 40), (20, 21), (29, 30), (30, 31), (95, 96)] {
    runs.push(Run { service: runs.size, day: 0, from: 1, to: 2, departs, arrives, fare: 1 })
  }

  World { course, runs, delays: [none, late(65, announced_at), none, none, none, none] }
}

test "after dropping a run, a traveler can board one that leaves that minute, and none before" {
  (announced_at, finished_at) = each((20, 21), (21, 31))
  expect journey(put_off_world(announced_at), [0, 1]).last()?.after.status == :finished(finished_at)
}

// An earlier release saved travelers who weren't due until their late run left.
test "a traveler who has slept through both looks drops the run at their next step" {
  world = put_off_world(10)
  schedule = world.schedule()
  var traveler = Traveler {
    position: Position { city: 1, ready: 20, next_stop: 0, spent: 1 },
    due: 95,
    legs: [1],
    instructions: [],
  }

  expect traveler.step(world.course, schedule.board_at(95)) == :dropped(1, :replanned(:wait))
  expect traveler.legs == [5]
}

test "a run is the next departure just while the board has it leaving once they're ready" {
  schedule = put_off_world(announced_at: 30).schedule()
  (ready, now, is_next) =
    each((30, 29, true), (31, 29, false), (31, 30, true), (95, 30, true), (96, 30, false))
  traveler = Traveler {
    position: Position { city: 1, ready, next_stop: 0, spent: 1 },
    due: ready,
    legs: [1],
    instructions: [],
  }

  expect traveler.next_departure(schedule.board_at(now)) == if is_next { some(1) } else { none }
}

data Attempt { world: World, legs: List<RunId>, instructions: Instructions }

// The plan is the tightest that the timetable allows, so that delays often break it.
fn random_attempt(seed: Int) -> Attempt? {
  var rng = random.new(seed)
  world = World(edit rng, 90)
  punctual = Schedule(world.runs, _ => none)
  route = try earliest_arrival(
    world.course,
    punctual.board_at(0),
    world.course.start(),
    world.course.purse,
  )
  instructions = List.filled_by(rng.below(3), _ => Instruction {
    action: Action.all[rng.below(3)],
    max_late_minutes: rng.below(20),
  })

  Attempt { world, legs: route.legs, instructions }
}

test "every journey could really have been made, and cost what its rides did" (seed: Int) {
  Attempt { world, legs, instructions } = random_attempt(seed) else return
  (course, actual) = (world.course, world.runs_known_at(999))
  steps = journey(world, legs, instructions)
  expect steps.map(step => step.now).is_sorted()

  var rides =
    steps.filter_map(step => if step.after.status is :aboard(id) { actual[id] } else { none })
  rides.dedup()
  for i in 1..rides.size {
    expect rides[i].from == rides[i - 1].to
    expect rides[i].departs - rides[i - 1].arrives >= course.transfer_minutes[rides[i].from]
  }

  ending = steps[steps.size - 1].after
  expect ending.position.spent == rides.sum(ride => Int(ride.fare))
    and ending.position.spent <= course.purse
  if not steps.any(
    step => step.news is some(
      :replanned(_, :pay_more | :skip_stop) | :dropped(_, :replanned(:pay_more | :skip_stop))
    )
  ) {
    expect ending.position.spent <= legs.sum(id => Int(actual[id].fare))
  }

  if instructions.all(instruction => instruction.action is not :skip_stop) {
    expect ending.skipped.is_empty()
  }

  if ending.status is :finished(_) {
    expect course.stops.all(stop => ending.skipped.has(stop) or rides.any(ride => ride.to == stop))
  }
}

test "delays that are still to be announced change nothing that a traveler does" (
  seed: Int,
  cut: u8,
) {
  Attempt { world, legs, instructions } = random_attempt(seed) else return
  now = Int(cut) % 40
  var calmer = copy world
  for edit delay in calmer.delays {
    if delay is some(known) and known.announced_at > now { delay = none }
  }

  expect journey(world, legs, instructions).filter(step => step.now <= now)
    == journey(calmer, legs, instructions).filter(step => step.now <= now)
}

test "random journeys meet every kind of trouble" {
  var steps = List<Step>()
  for seed in 0..500 {
    Attempt { world, legs, instructions } = random_attempt(seed) else continue
    steps.append(journey(world, legs, instructions))
  }

  for action in Action.all {
    expect steps.any(step => step.news is some(:replanned(_, used)) and used == action)
  }

  expect steps.any(step => not step.after.skipped.is_empty())
  expect steps.any(step => step.news is some(:gave_up(_)))
  expect steps.any(step => step.news is some(:out_of_time))
  expect steps.any(step => step.news is some(:dropped(_, :replanned(_))))
  expect steps.any(step => step.news is some(:dropped(_, :gave_up)))
}
