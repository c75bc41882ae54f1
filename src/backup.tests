import ./course { Run }
import ./delays { Schedule }

fn hop(from: Size, to: Size, departs: Int, fare: Int) -> Run {
  Run { service: 0, day: 0, from, to, departs, arrives: departs + 10, fare }
}

const runs: List<Run> = [
  hop(0, 1, 0, 10),  // The old plan, which would have finished at 30.
  hop(1, 2, 20, 10),
  hop(0, 1, 500, 10),  // The same fares, much later.
  hop(1, 2, 520, 10),
  hop(0, 1, 100, 25),  // Sooner, for 30 more.
  hop(1, 2, 120, 25),
  hop(0, 2, 50, 40),  // Straight to city 2.
]

// The traveler is in city 0 at minute 5, and has missed the first run.
fn plan_with(
  instructions: [Instruction],
  purse: Int = 100,
  stops: [Size] = [1, 2],
  closes: Int = 999,
  skip_penalty: Int = 0,
) -> NewPlan? {
  course = Course {
    transfer_minutes: [5, 5, 5],
    origin: 0,
    stops,
    purse,
    opens: 0,
    closes,
    skip_penalty,
  }

  schedule = Schedule(runs, _ => none)
  replan(
    course,
    schedule.board_at(5),
    Position { ..course.start(), ready: 5 },
    [0, 1],
    instructions,
  )
}

const wait = Instruction { action: :wait }
const pay_more = Instruction { action: :pay_more }
const skip_stop = Instruction { action: :skip_stop }

test "waiting spends nothing extra, and is what happens without instructions" {
  expect plan_with([wait, pay_more])?.route.legs == [2, 3]
  expect plan_with([]) == plan_with([wait])
}

test "paying more keeps to the player's limit and to the purse" {
  expect plan_with([Instruction { ..pay_more, max_extra: 30 }])?.route.legs == [4, 5]
  expect plan_with([Instruction { ..pay_more, max_extra: 29 }])?.route.legs == [2, 3]
  expect plan_with([pay_more], purse: 50)?.route.legs == [4, 5]
  expect plan_with([pay_more], purse: 49)?.route.legs == [2, 3]
}

test "an instruction that would finish too late gives way to the next" {
  expect plan_with([Instruction { ..wait, max_late_minutes: 500 }, pay_more])?.action == :wait
  expect plan_with([Instruction { ..wait, max_late_minutes: 499 }, pay_more])?.action == :pay_more
  expect plan_with([Instruction { ..pay_more, max_late_minutes: 0 }]) == plan_with([wait])
}

test "a traveler whose instructions can't finish the race pays more, but never skips unbidden" {
  expect plan_with([wait], closes: 200)?.route.legs == [4, 5]
  expect plan_with([wait], closes: 100) is none
}

test "a stop is skipped only if that finishes sooner" {
  expect plan_with([skip_stop]) == NewPlan {
    action: :skip_stop,
    route: Route { legs: [6], arrives: 60, fare: 40 },
    next_stop: 1,
  }

  // Without the money for the direct run, the way to the finish leads through the stop anyway.
  expect plan_with([Instruction { ..skip_stop, max_extra: 0 }])?.next_stop == 0
}

test "a stop that can't be kept is skipped, even if the penalty runs past the close" {
  expect plan_with([skip_stop], closes: 130, skip_penalty: 1440)?.route.legs == [4, 5]
  expect plan_with([skip_stop], closes: 129, skip_penalty: 1440)?.route.legs == [6]
}

test "a skip is weighed against keeping the stop on the same budget" {
  expect plan_with([Instruction { ..skip_stop, max_extra: 30 }], skip_penalty: 70)?.next_stop == 0
  expect plan_with([Instruction { ..skip_stop, max_extra: 29 }], skip_penalty: 70)?.next_stop == 1
}

test "the finish is never skipped" { expect plan_with([skip_stop], stops: [1])?.route.legs == [4] }

test "skipping a side trip counts the city that it returns to" {
  expect plan_with([skip_stop], stops: [1, 0, 2])?.next_stop == 2
  expect plan_with([skip_stop], stops: [1, 0])?.route == Route { legs: [], arrives: 5, fare: 0 }
}

test "there's no plan if nothing reaches the finish" {
  expect plan_with([wait, pay_more], stops: [1, 0]) is none
}
