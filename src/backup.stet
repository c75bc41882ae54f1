// A player's instructions for a missed connection, and the new plan that they lead to.
import json { Json }
import ./course { Course, Minutes, Money, Position, RunId }
import ./delays { Board }
import ./planner { Route, earliest_arrival }

pub type Action = wait | pay_more | skip_stop

// `max_extra` limits what the new plan may cost beyond the broken plan's unused fares.
// `max_late_minutes` limits how much later it may finish than the broken plan was meant to.
pub data Instruction is Json {
  action: Action,
  max_extra: Money? = none,
  max_late_minutes: Minutes? = none,
} where action is not :wait or max_extra is none, "can't both wait and pay extra"

pub type Instructions = List<Instruction> where it.size <= 5

// What's tried when none of the player's instructions works. Money is no use to someone who doesn't
// finish, so a traveler would sooner empty the purse than give up.
const last_resorts: List<Instruction> = [
  Instruction { action: :wait },
  Instruction { action: :pay_more },
]

// The most that a new plan may cost, given the broken plan's unused fares and the money that's
// left.
fn Instruction.budget(self, unused: Int, left: Int) -> Int {
  claim result <= left
  claim if @action is :wait { result <= unused }
  claim if @max_extra is some(extra) { result <= unused + extra }

  if @action is :wait { return min(unused, left) }
  extra = @max_extra else return left
  min(unused + extra, left)
}

// `next_stop` is further on than it was if the new plan skips a stop.
pub data NewPlan { action: Action, route: Route, next_stop: Size }

// Follows the first instruction that works. `broken` is the rest of the old plan, from the run that
// was missed. Returns none if there's no way left to finish.
pub fn replan(
  course: Course,
  board: Board,
  position: Position,
  broken: [RunId],
  instructions: [Instruction],
) -> NewPlan? {
  last_leg = broken.last() else panic("a broken plan includes the run that was missed")
  meant_to_finish = board.scheduled(last_leg).arrives
  unused = broken.sum(id => Int(board.scheduled(id).fare))

  for instruction in instructions + last_resorts {
    budget = instruction.budget(unused, course.purse - position.spent)
    plan = plan_for(instruction.action, course, board, position, budget) else continue
    if instruction.max_late_minutes is some(limit)
        and plan.route.arrives - meant_to_finish > limit {
      continue
    }

    return plan
  }

  none
}

fn plan_for(
  action: Action,
  course: Course,
  board: Board,
  position: Position,
  budget: Int,
) -> NewPlan? {
  whole = earliest_arrival(course, board, position, budget)

  // A skip costs a penalty, so it has to gain something.
  if action is :skip_stop
      and without_next_stop(course, position) is some(further)
      and earliest_arrival(course, board, further, budget) is some(shortcut)
      and not (whole is some(route) and route.arrives <= shortcut.arrives) {
    return NewPlan { action, route: shortcut, next_stop: further.next_stop }
  }

  NewPlan { action, route: try whole, next_stop: position.next_stop }
}

// Returns none if the next stop is the finish, which can't be skipped.
fn without_next_stop(course: Course, position: Position) -> Position? {
  following = position.next_stop + 1
  if following >= course.stops.size { return none }
  Position { ..position, next_stop: course.stop_after(following, position.city) }
}
