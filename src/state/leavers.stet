// What becomes of a member's races and travelers when they delete their account.
//
// A player who leaves before a race is over has no line in its standings. One who leaves later
// keeps their line, without its names. The account goes at once, and a job calls `remove_member` a
// moment later. So that nobody can tell, the standings and a race's end look for leavers too.
part of state

// The library calls this as the member who has left. A race that's in use goes on without them
// until its week ends.
pub fn State.remove_member(edit self, edit tx: Tx, _member_id: Str) {
  // A new table won't compile until it's listed here.
  State { races: _, setups: _, entries: _, journeys: _, postcards: _, discarded: _ } = self

  for key in @entries.all_with_key(it => it.player, tx.user_id).keys() {
    invariant @has_no_new_entry(old self)
    invariant @has_same_races_but_for_weeks(old self)

    @remove_entry(key, tx.now)
    @remove_traveler(tx, key)
  }

  for id in @races.all_with_key(it => it.organizer, tx.user_id).keys() {
    invariant @has_no_new_entry(old self)

    if @is_in_use(id, tx.now) {
      // Its week may have ended once already, if the clock has since been set back.
      _ = @races.update(id, race => { race.is_kept = false })
    } else {
      @remove_race(id, tx.now)
    }
  }
}

fn State.remove_traveler(edit self, tx: Tx, key: EntryKey) {
  race = @races.get(key.0) else panic("every entry has a race")
  if @is_over(key.0, race) {
    _ = @journeys.update(key, journey => { journey = journey.anonymous() })
  } else {
    had_results = @has_results(key.0, race)
    @journeys.remove(key)
    if not had_results { @note_results(tx, key.0) }
  }
}

// The change that makes a race over calls this, for those whom `remove_member` has yet to get to.
fn State.drop_leavers(edit self, tx: Tx, id: Str) {
  for key in @journeys.all().under(id).keys() {
    if tx.members.get(key.1) is none { @journeys.remove(key) }
  }
}

// Whether the standings list a traveler. `agent` is their player's name, or none for a leaver.
pub fn has_line(phase: Phase, agent: Text?) -> Bool { agent is not none or phase is :over }

pub data Names { traveler: Text, agent: Text }

// A line has both of its names or neither, though a leaver's two aren't erased in the same change.
pub fn names_on_line(traveler: Name?, agent: Text?) -> Names? {
  Names { traveler: try traveler, agent: try agent }
}
