// How a race ends, and is removed.
part of state

pub type Phase = open | running | over

pub fn State.phase(self, id: Str, race: Race, now: Moment) -> Phase {
  // The results of a race that's over are final: its travelers have set out, and none is still on
  // the road.
  claim if result is :over {
    race.has_started and race.has_closed and every player: Text {
      if @journeys.row((id, player)) is some(journey) {
        journey.progress().status is :finished(_) | :gave_up | :out_of_time
      }
    }
  }

  if race.takes_entries(now) { return :open }
  if @is_over(id, race) { :over } else { :running }
}

// This goes by what's saved and not by the clock, so that every change comes either before a race's
// end or after it. Travelers can still be under way after the close, as they are after an outage.
fn State.is_over(self, id: Str, race: Race) -> Bool { race.has_closed and @has_results(id, race) }

fn State.has_results(self, id: Str, race: Race) -> Bool {
  race.has_started and @journeys.count_by(it => it.racing_in, id) == 0
}

// Call this after any edit that may have brought in a race's last result, or ended the race.
pub fn State.settle(edit self, tx: Tx, id: Str, results_in_by: Moment) {
  race = @races.get(id) else panic("only a stored race can end")
  if not @has_results(id, race) { return }
  if race.week_starts is none {
    @races.put(id, Race { ..race, week_starts: max(race.closes_at(), results_in_by) })
  }

  if not race.has_closed { return }

  // These players left before the end, and `remove_member` has yet to get to them.
  for key in @journeys.all().under(id).keys() {
    if tx.members.get(key.1) is none { @journeys.remove(key) }
  }
}

// A race that anyone but its organizer has entered is kept until its players have had a week to see
// the results.
pub fn State.is_in_use(self, id: Str, now: Moment) -> Bool {
  race = @races.get(id) else return false
  own_entries = if @entries.has((id, race.organizer)) { 1 } else { 0 }
  @entries.count_under(id) > own_entries and not race.has_had_its_week(now)
}

pub fn State.remove_race(edit self, id: Str, now: Moment) {
  for key in @entries.all().under(id).keys() {
    invariant @has_no_new_entry(old self)

    @remove_entry(key, now)
  }

  _ = @journeys.remove_range(:under(id))
  @races.remove(id)
  @setups.remove(id)
}
