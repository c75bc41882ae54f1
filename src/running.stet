// The background jobs. This file starts each race and moves its travelers as its clock runs, and
// src/state/ending.stet has how it ends.
import server/http
import server/jobs
import server/private_rows { Private }
import server/saved_state { Tx }
import ./access
import ./journey { Postcard, set_out }
import ./state { database, EntryKey, State }

pub fn add_jobs(edit router: http.Router<Text>) {
  router.background(
    () => jobs.when_due(database, state => state.races.times(it => it.starts), start_race)
  )
  router.background(
    () => jobs.when_due(database, state => state.journeys.times(it => it.wakes), wake)
  )
  router.background(
    () => jobs.when_due(database, state => state.races.times(it => it.closes), State.close_race)
  )
  router.background(
    () => jobs.when_due(database, state => state.races.times(it => it.week_ends), State.end_week)
  )
  router.background(
    () => jobs.when_due(database, state => state.discarded.times(it => it.since), sweep)
  )
}

fn start_race(edit state: State, edit tx: Tx, id: Str) {
  (race, setup) = state.race(id)
  _ = state.races.update(id, row => { row.has_started = true })

  for (key, stored) in state.entries.all().under(id).to_list() {
    entry = access.entry_for_start(stored)
    (journey, postcard) =
      set_out(entry.traveler, entry.runs, entry.instructions, setup, race.clock, tx.now)
    state.journeys.insert(key, journey)
    send(edit state, key, postcard)
  }
}

fn wake(edit state: State, edit tx: Tx, key: EntryKey) {
  (race, setup) = state.race(key.0)
  var journey = state.journeys.get(key) else panic("a row that's due is there")
  for postcard in journey.wake(setup, race.clock, tx.now) { send(edit state, key, postcard) }
  state.journeys.put(key, journey)
  state.note_results(tx, key.0)
}

fn send(edit state: State, key: EntryKey, postcard: Postcard) {
  (race, player) = key
  state.postcards.insert(
    (race, player, state.postcards.count_under(key)),
    Private(player, postcard),
  )
}

fn sweep(edit state: State, edit _tx: Tx, key: EntryKey) {
  _ = state.postcards.remove_range(:under(key))
  state.discarded.remove(key)
}
