// How a race ends, in order: its results come in and it closes, its week ends, and it's removed.
// `Race` in calendar.stet lays out those stages.
part of state

pub type Phase = open | running | over

pub fn State.phase(self, id: Str, race: Race, now: Moment) -> Phase {
  // The results of a race that's over are final: its travelers have set out, and none is still on
  // the road.
  claim if result is :over {
    race.has_started and race.has_closed and every player: Text {
      if @journeys.row((id, player)) is some(journey) {
        journey.progress().status is :finished(_) | :gave_up | :out_of_time
      }
    }
  }

  if race.takes_entries(now) { return :open }
  if @is_over(id, race) { :over } else { :running }
}

// This goes by what's saved and not by the clock, so that every change comes either before a race's
// end or after it. Travelers can still be under way after the close, as they are after an outage.
fn State.is_over(self, id: Str, race: Race) -> Bool { race.has_closed and @has_results(id, race) }

fn State.has_results(self, id: Str, race: Race) -> Bool {
  race.has_started and @journeys.count_by(it => it.racing_in, id) == 0
}

// Call this after an edit that may have taken a race's last traveler off the road.
pub fn State.note_results(edit self, tx: Tx, id: Str) {
  race = @races.get(id) else panic("only a stored race can end")
  if not @has_results(id, race) { return }
  @start_week(id, max(race.closes_at(), tx.now))
  if race.has_closed { @drop_leavers(tx, id) }
}

pub fn State.close_race(edit self, edit tx: Tx, id: Str) {
  (race, _) = @race(id)
  if tx.now < race.last_minute_ends() { panic("a race isn't closed early") }

  tx.allow_when_full()
  _ = @races.update(id, row => { row.has_closed = true })
  if not @has_results(id, race) { return }

  // If it had no travelers, then nobody's last step has started its week.
  @start_week(id, race.closes_at())
  @drop_leavers(tx, id)
}

// A week that has started keeps its start.
fn State.start_week(edit self, id: Str, start: Moment) {
  race = @races.get(id) else panic("only a stored race has a week")
  if race.week_starts is none { @races.put(id, Race { ..race, week_starts: start }) }
}

// A race whose organizer is still a member stays until they delete it or leave.
pub fn State.end_week(edit self, edit tx: Tx, id: Str) {
  (race, _) = @race(id)
  if not race.has_had_its_week(tx.now) { panic("a race's week isn't ended early") }

  if tx.members.get(race.organizer) is none {
    @remove_race(id, tx.now)
  } else {
    _ = @races.update(id, row => { row.is_kept = true })
  }
}

// A race that anyone but its organizer has entered is kept until its players have had a week to see
// the results.
pub fn State.is_in_use(self, id: Str, now: Moment) -> Bool {
  race = @races.get(id) else return false
  own_entries = if @entries.has((id, race.organizer)) { 1 } else { 0 }
  @entries.count_under(id) > own_entries and not race.has_had_its_week(now)
}

pub fn State.remove_race(edit self, id: Str, now: Moment) {
  for key in @entries.all().under(id).keys() {
    invariant @has_no_new_entry(old self)

    @remove_entry(key, now)
  }

  _ = @journeys.remove_range(:under(id))
  @races.remove(id)
  @setups.remove(id)
}
