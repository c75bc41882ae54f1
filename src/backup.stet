// A player's instructions for a missed connection, and the new plan that they lead to.
import json { Json }
import ./course { Course, Minutes, Money, Position, RunId }
import ./delays { Board }
import ./planner { Route, earliest_arrival }
import ./trips { Reached, fares, finish, stops_behind }

pub type Action = wait | pay_more | skip_stop

// `max_extra` limits what the new plan may cost beyond the broken plan's unused fares.
// `max_late_minutes` limits how much later it may finish than the broken plan was meant to.
pub data Instruction is Json {
  action: Action,
  max_extra: Money? = none,
  max_late_minutes: Minutes? = none,
} where action is not :wait or max_extra is none, "can't both wait and pay extra"

pub type Instructions = List<Instruction> where it.size <= 5

// What's tried when none of the player's instructions works. Money is no use to someone who doesn't
// finish, so a traveler would sooner empty the purse than give up.
const last_resorts: List<Instruction> = [
  Instruction { action: :wait },
  Instruction { action: :pay_more },
]

// The most that a new plan may cost, given the broken plan's unused fares and the money that's
// left.
fn Instruction.budget(self, unused: Int, left: Int) -> Int {
  claim result <= left
  claim if @action is :wait { result <= unused }
  claim if @max_extra is some(extra) { result <= unused + extra }

  // Nor does it hold back anything that the player allowed.
  claim result == left
    or (@action is :wait and result == unused)
    or (@max_extra is some(extra) and result == unused + extra)

  if @action is :wait { return min(unused, left) }
  extra = @max_extra else return left
  min(unused + extra, left)
}

// `next_stop` is further on than it was if the new plan skips a stop.
pub data NewPlan { action: Action, route: Route, next_stop: Size }

// For claims, what a traveler knows when they've missed the first run of `broken`.
pub spec data Stranded { course: Course, board: Board, position: Position, broken: List<RunId> }

pub spec fn Stranded.left(self) -> Int { @course.purse - @position.spent }

pub spec fn Stranded.allowance(self, instruction: Instruction) -> Int {
  unused = fares(@board.schedule(), @broken)
  match (instruction.action, instruction.max_extra) {
    (:wait, _) => min(unused, @left())
    (_, some(extra)) => min(unused + extra, @left())
    (_, none) => @left()
  }
}

// Only `skip_stop` leaves a stop out. That's the next one, and never the finish.
pub spec fn Stranded.may_make_for(self, action: Action, next_stop: Int) -> Bool {
  following = @position.next_stop + 1
  next_stop == @position.next_stop
    or (action is :skip_stop
      and following < @course.stops.size
      and next_stop == stops_behind(@course, following, @position.city))
}

// Returns none unless the instruction allows this way to the finish, and pays for it.
pub spec fn Stranded.way(
  self,
  instruction: Instruction,
  next_stop: Size,
  legs: [RunId],
) -> Reached? {
  if not @may_make_for(instruction.action, next_stop) { return none }
  finish(@course, @board, Position { ..@position, next_stop }, @allowance(instruction), legs)
}

pub spec fn Stranded.is_soon_enough(self, instruction: Instruction, arrives: Int) -> Bool {
  limit = instruction.max_late_minutes else return true
  arrives <= @board.schedule().planned_arrival(@broken.last() else 0) + limit
}

// When a way to the finish counts as arriving, with the penalty for any stop that it leaves out.
pub spec fn Stranded.total(self, next_stop: Int, arrives: Int) -> Int {
  if next_stop == @position.next_stop { arrives } else { arrives + @course.skip_penalty }
}

// No way that the instruction allows has a better total, and a tie goes to keeping the stop.
pub spec fn Stranded.is_best(self, instruction: Instruction, plan: NewPlan) -> Bool {
  plan.action == instruction.action
    and @way(instruction, plan.next_stop, plan.route.legs) is some(end)
    and end.arrives == plan.route.arrives
    and every next_stop: Size {
      every legs: List<RunId> {
        if @way(instruction, next_stop, legs) is some(other) {
          (@total(plan.next_stop, end.arrives), plan.next_stop)
            <= (@total(next_stop, other.arrives), next_stop)
        }
      }
    }
}

// The instruction allows no way to the finish, or its best one is too late.
pub spec fn Stranded.cannot_follow(self, instruction: Instruction) -> Bool {
  every next_stop: Size {
    every legs: List<RunId> { @way(instruction, next_stop, legs) is none }
  }
    or any plan: NewPlan {
      @is_best(instruction, plan) and not @is_soon_enough(instruction, plan.route.arrives)
    }
}

// The plan is the best for the first instruction that works.
pub spec fn Stranded.obeys(self, instructions: [Instruction], plan: NewPlan) -> Bool {
  tried = instructions + [Instruction { action: :wait }, Instruction { action: :pay_more }]
  any chosen in 0..tried.size {
    @is_best(tried[chosen], plan)
      and @is_soon_enough(tried[chosen], plan.route.arrives)
      and every earlier in 0..chosen { @cannot_follow(tried[earlier]) }
  }
}

// No instruction works, and nor would spending all the money that's left.
pub spec fn Stranded.has_no_way(self, instructions: [Instruction]) -> Bool {
  every instruction in instructions { @cannot_follow(instruction) }
    and every legs: List<RunId> { finish(@course, @board, @position, @left(), legs) is none }
}

// Follows the first instruction that works. `broken` is the rest of the old plan, from the run that
// was missed. Returns none if there's no way left to finish.
pub fn replan(
  course: Course,
  board: Board,
  position: Position,
  broken: [RunId],
  instructions: [Instruction],
) -> NewPlan? {
  spec stranded = Stranded { course, board, position, broken }
  claim if result is some(plan) { stranded.obeys(instructions, plan) }
  claim if result is none { stranded.has_no_way(instructions) }

  last_leg = broken.last() else panic("a broken plan includes the run that was missed")
  meant_to_finish = board.scheduled(last_leg).arrives
  unused = broken.sum(id => Int(board.scheduled(id).fare))

  tried = instructions + last_resorts
  for at, instruction in tried {
    invariant every earlier in 0..at { stranded.cannot_follow(tried[earlier]) }

    budget = instruction.budget(unused, course.purse - position.spent)
    prove budget == stranded.allowance(instruction)
    plan = plan_for(instruction.action, course, board, position, budget) else continue
    prove stranded.is_best(instruction, plan)
    if instruction.max_late_minutes is some(limit)
        and plan.route.arrives - meant_to_finish > limit {
      continue
    }

    return plan
  }

  none
}

fn plan_for(
  action: Action,
  course: Course,
  board: Board,
  position: Position,
  budget: Int,
) -> NewPlan? {
  // A skip never leaves a traveler worse off, or only as well off, as keeping the stop would.
  claim if result is some(plan) and plan.next_stop != position.next_stop {
    every legs: List<RunId> {
      if finish(course, board, position, budget, legs) is some(kept) {
        plan.route.arrives + course.skip_penalty < kept.arrives
      }
    }
  }

  whole = earliest_arrival(course, board, position, budget)

  // A skip has to gain more time than its penalty costs.
  if action is :skip_stop
      and without_next_stop(course, position) is some(further)
      and earliest_arrival(course, board, further, budget) is some(shortcut)
      and not (whole is some(route) and route.arrives <= shortcut.arrives + course.skip_penalty) {
    return NewPlan { action, route: shortcut, next_stop: further.next_stop }
  }

  NewPlan { action, route: try whole, next_stop: position.next_stop }
}

// Returns none if the next stop is the finish, which can't be skipped.
fn without_next_stop(course: Course, position: Position) -> Position? {
  following = position.next_stop + 1
  if following >= course.stops.size { return none }
  Position { ..position, next_stop: course.stop_after(following, position.city) }
}
