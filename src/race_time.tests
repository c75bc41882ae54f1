import time
import tzdata

fn at(text: Str) -> Moment { time.parse(text) else panic("that's a time") }

test "a race's first minute is the first whole one" {
  nine = at("2027-03-01T09:00:00Z")
  expect RaceClock { starts_at: nine, speed: 1 }.first_minute() == minute_of(nine)
  expect RaceClock { starts_at: nine + 1s, speed: 1 }.first_minute() == minute_of(nine) + 1
}

test "at speed 60 an hour passes each minute" {
  clock = RaceClock { starts_at: at("2027-03-01T09:00:00Z"), speed: 60 }
  expect clock.minute_at(clock.starts_at + 1m) == minute_of(at("2027-03-01T10:00:00Z"))
  expect clock.real_time_of(clock.first_minute() + 90) == clock.starts_at + 90s
}

test "a local time names the same instant in every zone" {
  place = tzdata.load(each(tzdata.names())) else panic("it's listed")
  for hour in 0..48 {
    moment = at("2027-03-27T12:00:00Z") + 1h * hour
    expect time.parse(local_text(minute_of(moment), place)) == moment
  }
}
