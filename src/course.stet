// What a race is run over, with every time already in race minutes.
import time
import ./race_time { Minute }

pub type Name = Text where 1 <= it.char_count() <= 80

// Whole coins of an invented currency.
pub type Money = Int where 0 <= it <= 1_000_000_000

// A length of time.
pub type Minutes = Int where 0 <= it <= 1_000_000

// Positions in a race's lists of cities and of runs.
pub type CityId = Size
pub type RunId = Size

// One service on one day. `service` is its position in the timetable, and `day` is the number of
// the local date on which it's meant to leave.
pub data Run {
  service: Size,
  day: time.DayNumber,
  from: CityId,
  to: CityId,
  departs: Minute,
  arrives: Minute,
  fare: Money,
} where departs < arrives

// Travelers set out from `origin`, and visit `stops` in order. The last stop is the finish.
pub data Course {
  transfer_minutes: List<Minutes>,  // by city
  origin: CityId,
  stops: List<CityId>,
  purse: Money,
  opens: Minute,
  closes: Minute,
  skip_penalty: Minutes,
}

// How far someone has got. They can leave `city` from the minute `ready` on, and `next_stop` is how
// many of the course's stops are behind them.
pub data Position { city: CityId, ready: Minute, next_stop: Size, spent: Size }

pub fn Course.start(self) -> Position {
  Position { city: @origin, ready: @opens, next_stop: 0, spent: 0 }
}

pub fn Course.is_finished(self, position: Position) -> Bool { position.next_stop >= @stops.size }

// Returns the stop that's next for someone who was making for `next_stop`, and is now in `city`.
pub fn Course.stop_after(self, next_stop: Size, city: CityId) -> Size {
  if @stops.get(next_stop) == city { next_stop + 1 } else { next_stop }
}

pub type Obstacle = elsewhere | too_soon | too_dear

// Returns why someone can't board this run, or none if they can.
pub fn Course.obstacle(self, position: Position, run: Run) -> Obstacle? {
  if run.from != position.city { return :elsewhere }
  if run.departs < position.ready { return :too_soon }
  if position.spent + run.fare > @purse { :too_dear } else { none }
}

// The first minute at which this run's passengers can board another.
pub fn Course.ready_after(self, run: Run) -> Minute { run.arrives + @transfer_minutes[run.to] }

// Returns where a passenger is once this run has arrived. They paid as they boarded.
pub fn Course.get_off(self, position: Position, run: Run) -> Position {
  Position {
    city: run.to,
    ready: @ready_after(run),
    next_stop: @stop_after(position.next_stop, run.to),
    spent: position.spent,
  }
}
