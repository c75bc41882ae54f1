// The background work that starts each race, moves its travelers as its clock runs, closes it, and
// removes it if its organizer has left.
import server/http
import server/jobs
import server/private_rows { Private }
import server/rules
import server/saved_state { Tx }
import ./access
import ./journey { Postcard, set_out }
import ./state { database, EntryKey, State }

pub fn add_jobs(edit router: http.Router<Text>) {
  router.background(
    () => jobs.when_due(database, state => state.races.times(it => it.starts), start_race)
  )
  router.background(
    () => jobs.when_due(database, state => state.journeys.times(it => it.wakes), wake)
  )
  router.background(
    () => jobs.when_due(database, state => state.races.times(it => it.closes), close_race)
  )
  router.background(
    () => jobs.when_due(database, state => state.races.times(it => it.week_ends), end_week)
  )
  router.background(
    () => jobs.when_due(database, state => state.discarded.times(it => it.since), sweep)
  )
}

fn start_race(edit state: State, edit tx: Tx, id: Str) {
  (race, setup) = state.race(id)
  _ = state.races.update(id, row => { row.has_started = true })

  for (key, stored) in state.entries.all().under(id).to_list() {
    entry = access.entry_for_start(stored)
    (journey, postcard) =
      set_out(entry.traveler, entry.runs, entry.instructions, setup, race.clock, tx.now)
    state.journeys.insert(key, journey)
    send(edit state, key, postcard)
  }
}

fn wake(edit state: State, edit tx: Tx, key: EntryKey) {
  (race, setup) = state.race(key.0)
  var journey = state.journeys.get(key) else panic("a row that's due is there")
  for postcard in journey.wake(setup, race.clock, tx.now) { send(edit state, key, postcard) }
  state.journeys.put(key, journey)
  state.settle(tx, key.0, results_in_by: tx.now)
}

fn send(edit state: State, key: EntryKey, postcard: Postcard) {
  (race, player) = key
  state.postcards.insert(
    (race, player, state.postcards.count_under(key)),
    Private(player, postcard),
  )
}

fn close_race(edit state: State, edit tx: Tx, id: Str) {
  (race, _) = state.race(id)
  if tx.now < race.last_minute_ends() { panic("a race isn't closed early") }

  tx.allow_when_full()
  _ = state.races.update(id, row => { row.has_closed = true })

  // A race can have its results and no week yet, if it had no travelers or an older build ran it.
  state.settle(tx, id, results_in_by: race.closes_at())
}

// Call this before serving. Older builds didn't save `has_closed`, so their finished races would be
// running again until the job got to them.
pub fn close_overdue_races() {
  database.change(rules.no_caller(), (state, tx) => {
    for id in state.races.all_by(it => it.closes.index).through(tx.now).keys() {
      close_race(edit state, edit tx, id)
    }
  }) catch e {
    Log.line("couldn't close the overdue races, which are left to their job: {e}")
  }
}

fn end_week(edit state: State, edit tx: Tx, id: Str) {
  (race, _) = state.race(id)
  if not race.has_had_its_week(tx.now) { panic("a race's week isn't ended early") }

  if tx.members.get(race.organizer) is none {
    state.remove_race(id, tx.now)
  } else {
    _ = state.races.update(id, row => { row.is_kept = true })
  }
}

fn sweep(edit state: State, edit _tx: Tx, key: EntryKey) {
  _ = state.postcards.remove_range(:under(key))
  state.discarded.remove(key)
}
