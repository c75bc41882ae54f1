// A traveler's journey, one step at a time. A step sees only the board at the minute that it was
// due, so it makes no difference when the server gets around to it.
part right_step

import server/store
import ./backup { Action, Instructions, NewPlan, Stranded, replan }
import ./course { CityId, Course, Position, RunId }
import ./delays { Board, Schedule }
import ./race_time { Minute }
import ./trips {
  Place, fares, is_plan, landing, leads_to_finish, stops_behind, transfer_time, trip_joins_up,
}

pub type Status = waiting | aboard(RunId) | finished(Minute) | gave_up | out_of_time

// While they're aboard, `position` still has the city that they left. `legs` are the runs that they
// mean to board, and `due` is the minute of their next step, or none once their race is over.
pub type Traveler {
  pub readonly status: Status = :waiting,
  pub readonly position: Position,
  pub readonly skipped: List<CityId> = [],
  pub readonly due: Minute?,
  legs: List<RunId>,
  instructions: Instructions,
}

pub Traveler is store.Row
pub Traveler is Equal

// What comes of replanning.
pub type Recovery = replanned(Action) | finished | gave_up

// What's worth a postcard. A run is dropped if it's put off until it would arrive after the close.
pub type News =
  | set_out
  | arrived
  | replanned(missed: RunId, action: Action)
  | finished
  | gave_up(missed: RunId)
  | out_of_time
  | dropped(run: RunId, recovery: Recovery)

// True of a traveler from the start, and after every step: the legs that are left lead from where
// they are through the stops that are left, the purse covers them, and the next step isn't late.
pub spec fn Traveler.is_on_course(self, course: Course, schedule: Schedule) -> Bool {
  Position { city, ready, next_stop, spent } = @position
  is_racing = next_stop < course.stops.size and spent + fares(schedule, @legs) <= course.purse
  match @status {
    :waiting => is_racing
      and leads_to_finish(course, schedule, Place { city, next_stop }, @legs)
      and @legs.first() is some(id)
      and @due is some(due)
      and min(ready, course.closes)
        <= due
        <= min(max(ready, schedule.actual_departure(id)), course.closes)
    :aboard(id) => is_racing
      and leads_to_finish(course, schedule, landing(course, schedule, next_stop, id), @legs)
      and @due is some(due)
      and due <= min(schedule.actual_arrival(id), course.closes)
    :finished(_) | :gave_up | :out_of_time => @due is none and spent <= course.purse
  }
}

pub fn Traveler.new(
  course: Course,
  take legs: List<RunId>,
  take instructions: Instructions,
) -> Traveler {
  claim result.position.spent == 0 and result.position.city == course.origin
  claim result.status is :waiting and result.due == course.opens and result.skipped.is_empty()
  claim result.legs == legs and result.instructions == instructions
  claim every schedule: Schedule {
    if is_plan(course, schedule, legs) { result.is_on_course(course, schedule) }
  }

  Traveler { position: course.start(), due: course.opens, legs, instructions }
}

pub fn Traveler.without_plan(take self) -> Traveler {
  Traveler { ..self, legs: [], instructions: [] }
}

// They're waiting for this run, and the board doesn't have it leaving before they're ready.
pub spec fn Traveler.awaits(self, board: Board, id: RunId) -> Bool {
  @status is :waiting and @legs.first() == id and @position.ready <= board.shown_departure(id)
}

// The run that they'll board next, unless the board shows that they'll miss it.
pub fn Traveler.next_departure(self, board: Board) -> RunId? {
  if @status is not :waiting { return none }
  id = @legs[0]
  if board.expected(id).departs >= @position.ready { id } else { none }
}

pub fn Traveler.step(edit self, course: Course, board: Board) -> News? {
  require @due == board.now

  // A traveler who's on course does just what's due at this minute. That's the main claim, and the
  // others in this group add what it leaves out: what comes next, and where a race is finished.
  spec was_on_course = (old self).is_on_course(course, board.schedule())
  claim if was_on_course { is_right_step(old self, self, result, course, board) }
  claim if was_on_course { @is_on_course(course, board.schedule()) }
  claim if was_on_course { plan_is_damaged never called }
  claim if was_on_course and @due is some(next) { next >= board.now }
  claim if was_on_course { @looks_again_in_time(course, board.schedule()) }
  claim if was_on_course { @finishes_properly(course, board.now) }

  // These hold even for a traveler who isn't on course, as with damaged data. The first four also
  // cover what `is_right_step` doesn't: the money, the place, the next step's minute and the
  // instructions. The last two repeat parts of it, without its condition.
  claim pays_only_to_board(old self, self, course, board)
  claim moves_only_by_arriving(old self, self, result, course, board)
  claim is_due_next(old self, self, course, board)
  claim @instructions == old @instructions
  claim catches_run(old self, self, course, board)
  claim avoids_hopeless_runs(old self, self, course, board)

  news = @act(course, board)
  @due = @next_due(course, board, has_just_arrived: news is some(:arrived))
  news
}

fn Traveler.act(edit self, course: Course, board: Board) -> News? {
  if @status is :aboard(id) and board.expected(id).arrives <= board.now {
    return @get_off(course, board, id)
  }

  if board.now >= course.closes {
    @status = :out_of_time
    return :out_of_time
  }

  if @status is :waiting { @try_to_board(course, board) } else { none }
}

fn Traveler.get_off(edit self, course: Course, board: Board, id: RunId) -> News {
  run = board.expected(id)
  @position = course.get_off(@position, run)
  if course.is_finished(@position) {
    @status = :finished(run.arrives)
    return :finished
  }

  @status = :waiting
  :arrived
}

fn Traveler.try_to_board(edit self, course: Course, board: Board) -> News? {
  id = @legs[0]
  run = board.expected(id)
  match course.obstacle(@position, run) {
    some(:too_soon) => match @recover(course, board) {
      :replanned(action) => :replanned(id, action)
      :finished => :finished
      :gave_up => :gave_up(id)
    }
    some(:elsewhere | :too_dear) => plan_is_damaged()
    none if run.arrives > course.closes => {
      @position.ready = board.now  // Whatever left while they waited is gone.
      :dropped(id, @recover(course, board))
    }
    none if run.departs > board.now => none
    none => {
      _ = @legs.remove(0)
      @position.spent += run.fare
      @status = :aboard(id)
      none
    }
  }
}

// This is only a backstop, since `step` claims that a traveler who's on course never gets here.
fn plan_is_damaged() -> never { panic("a plan's legs join up, and its fares fit the purse") }

fn Traveler.recover(edit self, course: Course, board: Board) -> Recovery {
  plan = replan(course, board, @position, @legs, @instructions) else {
    @status = :gave_up
    return :gave_up
  }

  proof trip_joins_up(
    course,
    board,
    Position { ..@position, next_stop: plan.next_stop },
    plan.route.legs,
  )
  if plan.next_stop > @position.next_stop { @skipped.push(course.stops[@position.next_stop]) }
  @position.next_stop = plan.next_stop
  @legs = plan.route.legs

  // Skipping a last side trip can leave them standing at the finish.
  if course.is_finished(@position) {
    @status = :finished(plan.route.arrives)
    return :finished
  }

  :replanned(plan.action)
}

// They look at their next run when their transfer ends, and again when it's expected to leave.
// That's its timetabled departure, unless they've already seen its one delay and have no more to
// learn. A step that finds nothing to do just waits longer.
fn Traveler.next_due(self, course: Course, board: Board, has_just_arrived: Bool) -> Minute? {
  wanted = match @status {
    :waiting if has_just_arrived => @position.ready
    :waiting => board.expected(@legs[0]).departs
    :aboard(id) => board.expected(id).arrives
    :finished(_) | :gave_up | :out_of_time => return none
  }

  min(wanted, course.closes)
}
