// What the loops that remove rows have to keep true, for the proofs of `State.rules`. None of this
// runs.
part of state

// The rules on who may save an entry, and until when, need this. They hold for a loop that only
// removes entries.
spec fn State.has_no_new_entry(self, earlier: State) -> Bool {
  every key: EntryKey {
    @entries.row(key) is none or identical(@entries.row(key), earlier.entries.row(key))
  }
}

// The rule on who may change a race needs this, since taking out a leaver's traveler can start the
// week of a race that isn't theirs.
spec fn State.has_same_races_but_for_weeks(self, earlier: State) -> Bool {
  every id: Text {
    match (earlier.races.row(id), @races.row(id)) {
      (some(was), some(race)) => race
        == Race { ..was, week_starts: was.week_starts else race.week_starts }
      (was, race) => was is none and race is none
    }
  }
}
