// What becomes of a member's rows when they delete their account.
part of state

// For a player who has left. A race that's over keeps their line in its standings.
fn State.remove_traveler(edit self, tx: Tx, key: EntryKey) {
  race = @races.get(key.0) else panic("every entry has a race")
  if @is_over(key.0, race) {
    _ = @journeys.update(key, journey => { journey = journey.anonymous() })
  } else {
    had_results = @has_results(key.0, race)
    @journeys.remove(key)
    if not had_results { @settle(tx, key.0, results_in_by: tx.now) }
  }
}

// The library calls this as the member who has left. A race that's in use goes on without them
// until its week ends.
pub fn State.remove_member(edit self, edit tx: Tx, _member_id: Str) {
  // A new table won't compile until it's listed here.
  State { races: _, setups: _, entries: _, journeys: _, postcards: _, discarded: _ } = self

  for key in @entries.all_with_key(it => it.player, tx.user_id).keys() {
    invariant @has_no_new_entry(old self)
    invariant @has_races_of(old self)

    @remove_entry(key, tx.now)
    @remove_traveler(tx, key)
  }

  for id in @races.all_with_key(it => it.organizer, tx.user_id).keys() {
    invariant @has_no_new_entry(old self)

    if @is_in_use(id, tx.now) {
      // Its week may have ended once already, if the clock has since been set back.
      _ = @races.update(id, race => { race.is_kept = false })
    } else {
      @remove_race(id, tx.now)
    }
  }
}
