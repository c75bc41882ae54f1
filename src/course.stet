// What a race is run over, with every time already in race minutes.
import time
import ./race_time { Minute }

pub type Name = Text where 1 <= it.char_count() <= 80

// Whole coins of an invented currency.
pub type Money = Int where 0 <= it <= 1_000_000_000

// A length of time.
pub type Minutes = Int where 0 <= it <= 1_000_000

// Positions in a race's lists of cities and of runs.
pub type CityId = Size
pub type RunId = Size

// One service on one day. `service` is its position in the timetable, and `day` is the number of
// the local date on which it's meant to leave.
pub data Run {
  service: Size,
  day: time.DayNumber,
  from: CityId,
  to: CityId,
  departs: Minute,
  arrives: Minute,
  fare: Money,
} where departs < arrives

// Travelers set out from `origin`, and visit `stops` in order. The last stop is the finish.
pub data Course {
  transfer_minutes: List<Minutes>,  // by city
  origin: CityId,
  stops: List<CityId>,
  purse: Money,
  opens: Minute,
  closes: Minute,
  skip_penalty: Minutes,
}
