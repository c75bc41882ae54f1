// A stored race, and its calendar.
part of state

// The last four fields record a race's stages:
//
//   Stage               When                                     What's saved
//   1.  It starts       Its clock reaches its first minute       `has_started`
//   2a. Results are in  No traveler is still waiting or aboard   `week_starts`
//   2b. It closes       Its closing minute has passed            `has_closed`
//   3.  Its week ends   Seven real days after `week_starts`      `is_kept`, or the race is removed
//
// A race is over once both 2a and 2b have happened. The results usually come first, and then the
// week starts at the close. After an outage they can come second, and then it starts with them.
//
// The stages are saved so that a clock that's set back can't undo them. Only `is_kept` is ever
// taken back, if the organizer leaves.
pub data Race {
  organizer: Text,
  name: Name,
  clock: RaceClock,
  closes: Minute,
  has_started: Bool = false,
  has_closed: Bool = false,
  week_starts: Moment? = none,
  is_kept: Bool = false,
}

pub fn Race.closes_at(self) -> Moment { @clock.real_time_of(@closes) }

// The closing minute is part of the race.
pub fn Race.last_minute_ends(self) -> Moment { @clock.real_time_of(@closes + 1) }

// Players have a week of real time to see the results.
fn Race.week_ends(self) -> Moment? { @week_starts.map(start => start + 24h * 7) }

pub fn Race.has_had_its_week(self, now: Moment) -> Bool { @week_ends() is some(end) and end <= now }

pub fn Race.takes_entries(self, now: Moment) -> Bool {
  // The race's clock counts whole milliseconds, and `starts_at` may have a fraction of one.
  now.ms() < @clock.starts_at.ms() and not @has_started
}

// No delay is announced before a race's first minute, so none is known while a plan can change.
pub proof fn entries_close_before_the_first_minute(race: Race, now: Moment) {
  claim if race.takes_entries(now) and race.clock.minute_at(now) returns minute {
    minute < race.clock.first_minute()
  }
}

// What's known of the runs right now.
pub fn Race.board(self, setup: Setup, now: Present) -> Board {
  claim result.now == @clock.minute_at(now.moment)

  setup.schedule.board_at(@clock.minute_at(now.moment))
}

// Returns none until the race has closed.
pub fn Race.seed(self, setup: Setup, now: Present) -> Text? {
  setup.seed.open_at(@clock.minute_at(now.moment))
}

// A job waits on the time of each stage but 2a, which comes with a traveler's last step. With a
// type of its own for each index, the compiler checks that a job runs it.
pub data Close {}
pub data EndOfWeek {}

pub data RaceIndexes {
  organizer: store.Index<Text>,
  starts: store.Due,
  closes: store.Due<Close>,
  week_ends: store.Due<EndOfWeek>,
}

pub RaceIndexes is store.Indexes<Text, Race> {
  fn add_keys(edit self, _id: Text, race: Race) {
    @organizer.add(race.organizer)
    if not race.has_started {
      @starts.add(race.clock.real_time_of(race.clock.first_minute()))
    } else if not race.has_closed {
      @closes.add(race.last_minute_ends())
    }

    if not race.is_kept { @week_ends.add(race.week_ends()) }
  }
}
