// A race counts time in whole minutes of UTC. Local times appear only where a timetable is read and
// where a reply is written, so nothing in between can be thrown off by a time zone.
import zone { Zone }

// Minutes since the start of 1970 in UTC.
pub type Minute = Int

const ms_per_minute = 60_000
pub const minutes_per_day = 1_440

pub fn minute_of(moment: Moment) -> Minute { moment.ms().floor_div(ms_per_minute) }

pub fn moment_of(minute: Minute) -> Moment { Moment.from_ms(minute * ms_per_minute) }

// RFC 3339 with the zone's offset, so that it gives both the local time and the instant.
pub fn local_text(minute: Minute, place: Zone) -> Text {
  place.format("%FT%T%:z", moment_of(minute))
}

// The time on the real clock. Only `present` makes one, so nobody can pass off a later time as it.
pub check Present { pub readonly moment: Moment }

pub fn present() -> Present { Present { moment: Clock.now() } }

// How many race minutes pass in a real one. The fastest runs a day each second.
pub type Speed = Int where 1 <= it <= 86_400

pub type StartTime = Moment where 0 <= it.ms() < 32_503_680_000_000, "must be from 1970 to 2999"

// Agrees with the real clock at `starts_at`, and runs `speed` times as fast.
pub data RaceClock { starts_at: StartTime, speed: Speed }

pub fn RaceClock.first_minute(self) -> Minute { @starts_at.ms().ceil_div(ms_per_minute) }

pub fn RaceClock.minute_at(self, real_time: Moment) -> Minute {
  claim if @speed == 1 { result == minute_of(real_time) }

  elapsed = real_time.ms() - @starts_at.ms()
  (@starts_at.ms() + elapsed * @speed).floor_div(ms_per_minute)
}

pub spec fn RaceClock.real_ms_of(self, minute: Int) -> Int {
  @starts_at.ms() + (minute * ms_per_minute - @starts_at.ms()).ceil_div(@speed)
}

pub fn RaceClock.real_time_of(self, minute: Minute) -> Moment {
  claim result.ms() == @real_ms_of(minute)

  ahead = minute * ms_per_minute - @starts_at.ms()
  Moment.from_ms(@starts_at.ms() + ahead.ceil_div(@speed))
}

// What's scheduled for a minute is due exactly when the race's clock reaches that minute.
pub proof fn is_due_on_time(clock: RaceClock, minute: Minute, now: Moment) {
  require 0 <= now.ms() <= horizon, 0 <= minute * ms_per_minute <= horizon

  claim (now >= clock.real_time_of(minute)) == (clock.minute_at(now) >= minute)
}

// In the year 3237, long after the last race. Until then, the clock's arithmetic stays in range.
const horizon = 40_000_000_000_000
