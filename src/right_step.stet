// What a step has to do, for the claims on `Traveler.step`. None of this runs.
part of traveler

// This goes by when the runs really leave and arrive, where the code goes by the board. Only
// dropping a run goes by what's announced. It says nothing of fares, or of where and when a
// traveler who gets off is ready.
pub spec fn is_right_step(
  before: Traveler,
  after: Traveler,
  news: News?,
  course: Course,
  board: Board,
) -> Bool {
  (schedule, now, ready) = (board.schedule(), board.now, before.position.ready)
  is_unmoved = after.position == before.position
    and after.skipped == before.skipped
    and after.legs == before.legs
  is_waiting_longer = is_unmoved
    and after.status == before.status
    and news is none
    and after.due is some(next)
    and next > now
  is_timed_out = is_unmoved
    and now == course.closes
    and after.status is :out_of_time
    and news is some(:out_of_time)

  if before.status is :aboard(id) {
    if schedule.actual_arrival(id) <= now {
      return now == schedule.actual_arrival(id)
        and has_got_off(before, after, news, course, board, id)
    }

    return if now < course.closes { is_waiting_longer } else { is_timed_out }
  }

  if now >= course.closes { return is_timed_out }
  id = before.legs.first() else return false
  if schedule.actual_departure(id) < ready {
    now == ready
      and recovery_from_missing(id, news) is some(recovery)
      and has_recovered(before, after, recovery, course, board)
  } else if board.shown_arrival(id) > course.closes {
    news is some(:dropped(run, recovery))
      and run == id
      and has_recovered(before, after, recovery, course, board)
  } else if schedule.actual_departure(id) <= now {
    now == schedule.actual_departure(id)
      and after.status == :aboard(id)
      and after.legs == before.legs[1..]
      and after.position.next_stop == before.position.next_stop
      and after.skipped == before.skipped
      and news is none
  } else {
    is_waiting_longer
  }
}

pub spec fn has_got_off(
  before: Traveler,
  after: Traveler,
  news: News?,
  course: Course,
  board: Board,
  id: RunId,
) -> Bool {
  after.position.next_stop
      == stops_behind(course, before.position.next_stop, board.schedule().to(id))
    and after.skipped == before.skipped
    and after.legs == before.legs
    and if after.position.next_stop < course.stops.size {
      after.status is :waiting and news is some(:arrived)
    } else {
      after.status == :finished(board.now) and news is some(:finished)
    }
}

// Returns none unless the news is what follows missing this run.
pub spec fn recovery_from_missing(id: RunId, news: News?) -> Recovery? {
  match news {
    some(:replanned(missed, action)) if missed == id => :replanned(action)
    some(:gave_up(missed)) if missed == id => :gave_up
    some(:finished) => :finished
    else => none
  }
}

// They've taken the plan that their instructions call for from this minute, or there was no way to
// finish.
pub spec fn has_recovered(
  before: Traveler,
  after: Traveler,
  recovery: Recovery,
  course: Course,
  board: Board,
) -> Bool {
  position = Position { ..before.position, ready: board.now }
  stranded = Stranded { course, board, position, broken: before.legs }
  if after.status is :gave_up {
    return recovery is :gave_up
      and after.position == position
      and after.skipped == before.skipped
      and stranded.has_no_way(before.instructions)
  }

  passed = course.stops.get(before.position.next_stop) else return false
  any plan: NewPlan {
    stranded.obeys(before.instructions, plan)
      and after.legs == plan.route.legs
      and after.position.next_stop == plan.next_stop
      and after.skipped
        == if plan.next_stop == before.position.next_stop {
          before.skipped
        } else {
          before.skipped + [passed]
        }
      and if plan.next_stop < course.stops.size {
        after.status is :waiting and recovery == :replanned(plan.action)
      } else {
        after.status == :finished(board.now) and recovery is :finished
      }
  }
}

// They aren't slow to find out that a run is hopeless: they wait past its timetabled departure only
// if it will really arrive by the close.
pub spec fn Traveler.looks_again_in_time(self, course: Course, schedule: Schedule) -> Bool {
  if @status is :waiting
      and @legs.first() is some(id)
      and @due is some(next)
      and next > max(@position.ready, schedule.planned_departure(id)) {
    schedule.actual_arrival(id) <= course.closes
  } else {
    true
  }
}

// Nobody finishes with a stop still ahead of them, away from the finish, or at another minute.
pub spec fn Traveler.finishes_properly(self, course: Course, now: Int) -> Bool {
  :finished(minute) = @status else return true
  @position.next_stop == course.stops.size
    and course.stops.last() == @position.city
    and minute == now
    and minute <= course.closes
}

// They board only where they are, and only a run that really leaves once they're ready. That's the
// one time that they pay.
pub spec fn pays_only_to_board(
  before: Traveler,
  after: Traveler,
  course: Course,
  board: Board,
) -> Bool {
  schedule = board.schedule()
  if before.status is not :aboard(_) and after.status is :aboard(id) {
    schedule.from(id) == before.position.city
      and before.position.ready <= schedule.actual_departure(id) <= board.now
      and after.position.spent == before.position.spent + schedule.fare(id)
      and after.position.spent <= course.purse
  } else {
    after.position.spent == before.position.spent
  }
}

// They move only when their run has really arrived, and are ready a full transfer time later. After
// dropping a run, they're ready only from that minute.
pub spec fn moves_only_by_arriving(
  before: Traveler,
  after: Traveler,
  news: News?,
  course: Course,
  board: Board,
) -> Bool {
  (schedule, city, ready) = (board.schedule(), after.position.city, after.position.ready)
  if before.status is :aboard(id)
      and after.status != before.status
      and after.status is not :out_of_time {
    after.status is not :aboard(_)
      and schedule.actual_arrival(id) <= board.now
      and city == schedule.to(id)
      and ready == schedule.actual_arrival(id) + transfer_time(course, city)
  } else {
    city == before.position.city
      and ready == if news is some(:dropped(_, _)) { board.now } else { before.position.ready }
  }
}

// The next step is at the first minute at which anything can happen, going by the board.
pub spec fn is_due_next(before: Traveler, after: Traveler, course: Course, board: Board) -> Bool {
  match after.status {
    :waiting if before.status is :aboard(_) => after.due == min(after.position.ready, course.closes)
    :waiting => after.legs.first() is some(id) and after.due == board.shown_departure(id)
    :aboard(id) => after.due == min(board.shown_arrival(id), course.closes)
    :finished(_) | :gave_up | :out_of_time => after.due is none
  }
}

// They don't let a run of their plan leave without them, if they were ready for it and it's
// expected to arrive by the close.
pub spec fn catches_run(before: Traveler, after: Traveler, course: Course, board: Board) -> Bool {
  if before.status is :waiting
      and before.legs.first() is some(id)
      and board.now < course.closes
      and before.position.ready <= board.schedule().actual_departure(id) <= board.now
      and board.shown_arrival(id) <= course.closes {
    after.status == :aboard(id)
  } else {
    true
  }
}

// Once they're ready, they neither board nor wait for a run that's known to arrive after the close.
pub spec fn avoids_hopeless_runs(
  before: Traveler,
  after: Traveler,
  course: Course,
  board: Board,
) -> Bool {
  if before.status is not :waiting or board.now < before.position.ready { return true }
  match after.status {
    :waiting => after.legs.first() is some(id) and board.shown_arrival(id) <= course.closes
    :aboard(id) => board.shown_arrival(id) <= course.closes
    :finished(_) | :gave_up | :out_of_time => true
  }
}
