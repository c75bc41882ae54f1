// What a step has to do, for the claim on `Traveler.step`. None of this runs.
part of traveler

// This goes by when the runs really leave and arrive, where the code goes by the board. Only
// dropping a run goes by what's announced.
pub spec fn is_right_step(
  before: Traveler,
  after: Traveler,
  news: News?,
  course: Course,
  board: Board,
) -> Bool {
  (schedule, now, ready) = (board.schedule(), board.now, before.position.ready)
  is_unmoved = after.position == before.position
    and after.skipped == before.skipped
    and after.legs == before.legs
  is_waiting_longer = is_unmoved
    and after.status == before.status
    and news is none
    and after.due is some(next)
    and next > now
  is_timed_out = is_unmoved
    and now == course.closes
    and after.status is :out_of_time
    and news is some(:out_of_time)

  if before.status is :aboard(id) {
    if schedule.actual_arrival(id) <= now {
      return now == schedule.actual_arrival(id)
        and has_got_off(before, after, news, course, board, id)
    }

    return if now < course.closes { is_waiting_longer } else { is_timed_out }
  }

  if now >= course.closes { return is_timed_out }
  id = before.legs.first() else return false
  if schedule.actual_departure(id) < ready {
    now == ready
      and recovery_from_missing(id, news) is some(recovery)
      and has_recovered(before, after, recovery, course, board)
  } else if board.shown_arrival(id) > course.closes {
    news is some(:dropped(run, recovery))
      and run == id
      and has_recovered(before, after, recovery, course, board)
  } else if schedule.actual_departure(id) <= now {
    now == schedule.actual_departure(id)
      and after.status == :aboard(id)
      and after.legs == before.legs[1..]
      and after.position.next_stop == before.position.next_stop
      and after.skipped == before.skipped
      and news is none
  } else {
    is_waiting_longer
  }
}

pub spec fn has_got_off(
  before: Traveler,
  after: Traveler,
  news: News?,
  course: Course,
  board: Board,
  id: RunId,
) -> Bool {
  after.position.next_stop
      == stops_behind(course, before.position.next_stop, board.schedule().to(id))
    and after.skipped == before.skipped
    and after.legs == before.legs
    and if after.position.next_stop < course.stops.size {
      after.status is :waiting and news is some(:arrived)
    } else {
      after.status == :finished(board.now) and news is some(:finished)
    }
}

// Returns none unless the news is what follows missing this run.
pub spec fn recovery_from_missing(id: RunId, news: News?) -> Recovery? {
  match news {
    some(:replanned(missed, action)) if missed == id => :replanned(action)
    some(:gave_up(missed)) if missed == id => :gave_up
    some(:finished) => :finished
    else => none
  }
}

// They've taken the plan that their instructions call for from this minute, or there was no way to
// finish.
pub spec fn has_recovered(
  before: Traveler,
  after: Traveler,
  recovery: Recovery,
  course: Course,
  board: Board,
) -> Bool {
  position = Position { ..before.position, ready: board.now }
  stranded = Stranded { course, board, position, broken: before.legs }
  if after.status is :gave_up {
    return recovery is :gave_up
      and after.position == position
      and after.skipped == before.skipped
      and stranded.has_no_way(before.instructions)
  }

  passed = course.stops.get(before.position.next_stop) else return false
  any plan: NewPlan {
    stranded.obeys(before.instructions, plan)
      and after.legs == plan.route.legs
      and after.position.next_stop == plan.next_stop
      and after.skipped
        == if plan.next_stop == before.position.next_stop {
          before.skipped
        } else {
          before.skipped + [passed]
        }
      and if plan.next_stop < course.stops.size {
        after.status is :waiting and recovery == :replanned(plan.action)
      } else {
        after.status == :finished(board.now) and recovery is :finished
      }
  }
}
