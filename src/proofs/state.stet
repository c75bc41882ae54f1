// What the loops that remove rows have to keep true, for the proofs of `State.rules`. None of this
// runs.
part of state

spec fn State.has_no_new_entry(self, earlier: State) -> Bool {
  every key: EntryKey {
    @entries.row(key) is none or identical(@entries.row(key), earlier.entries.row(key))
  }
}

// The races are the same, but for weeks that have started.
spec fn State.has_races_of(self, earlier: State) -> Bool {
  every id: Text {
    match (earlier.races.row(id), @races.row(id)) {
      (some(was), some(race)) => race
        == Race { ..was, week_starts: was.week_starts else race.week_starts }
      (was, race) => was is none and race is none
    }
  }
}
