// What's true of a Scan as it goes.
part of planner

spec data Path { legs: List<RunId>, end: Reached }

spec fn extended(course: Course, board: Board, path: Path, id: RunId) -> Path {
  Path { legs: path.legs + [id], end: after_taking(course, board, path.end, id) }
}

spec fn legs_of(paths: [Path], trail: Trail) -> [RunId] {
  if trail.leg_count == 0 or trail.previous >= paths.size { return [] }
  paths[trail.previous].legs + [Int(trail.run)]
}

// Each Trail has its Path's legs and cost.
spec fn Scan.is_linked(self) -> Bool {
  @paths.size == @trails.size
    and every i, trail in @trails {
      trail.previous < @trails.size
        and @paths[i].legs == legs_of(@paths, trail)
        and @paths[i].end.fare == trail.fare
        and @paths[i].end.leg_count == trail.leg_count
    }
    and if @best is some(best) { best.trail.previous < @trails.size }
}

// Each Path is a trip that could be made, and the best one finishes.
spec fn Scan.is_real(self, course: Course, board: Board, start: Position, budget: Int) -> Bool {
  @is_linked()
    and every path in @paths { follow(course, board, start, path.legs) == path.end }
    and if @best is some(best) {
      finish(course, board, start, budget, legs_of(@paths, best.trail)) is some(end)
        and end.arrives == best.arrives
        and end.fare == best.trail.fare
        and end.leg_count == best.trail.leg_count
    }
}

spec fn leads_to(paths: [Path], trail: Int, city: Int, next_stop: Int, ready: Int) -> Bool {
  0 <= trail < paths.size
    and paths[trail].end.city == city
    and paths[trail].end.next_stop == next_stop
    and paths[trail].end.ready <= ready
}

spec fn holds_trails(paths: [Path], arrival: Arrival) -> Bool {
  every (next_stop, trail) in arrival.trails {
    leads_to(paths, trail, arrival.city, next_stop, arrival.ready)
  }
}

// Each Trail is filed under the place that it leads to, and is in `cheapest` only once it's ready.
spec fn Scan.is_filed(self, now: Int) -> Bool {
  every city, row in @cheapest {
    every next_stop, known in row {
      if known is some(trail) { leads_to(@paths, trail, city, next_stop, now) }
    }
  } and every arrival in @under_way.items() { holds_trails(@paths, arrival) }
}
