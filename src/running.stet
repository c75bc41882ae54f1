// The background work that starts each race, and moves its travelers as its clock runs.
import server/http
import server/jobs
import server/private_rows { Private }
import server/saved_state { Tx }
import ./access
import ./course { CityId }
import ./delays { Board }
import ./state { database, EntryKey, Journey, Postcard, State }
import ./traveler { News, Traveler }

pub fn add_jobs(edit router: http.Router<Text>) {
  router.background(
    () => jobs.when_due(database, state => state.races.times(it => it.starts), start_race)
  )
  router.background(
    () => jobs.when_due(database, state => state.journeys.times(it => it.wakes), wake)
  )
  router.background(
    () => jobs.when_due(database, state => state.discarded.times(it => it.since), sweep)
  )
}

fn start_race(edit state: State, edit _tx: Tx, id: Str) {
  (race, setup) = state.race(id)
  _ = state.races.update(id, row => { row.has_started = true })

  board = setup.schedule.board_at(setup.course.opens)
  for (key, stored) in state.entries.all().under(id).to_list() {
    entry = access.entry_for_start(stored)
    traveler = Traveler(setup.course, entry.runs, entry.instructions)
    send_postcard(edit state, key, traveler, board, :set_out, skipped: none)
    state.journeys.insert(key, Journey {
      name: entry.traveler,
      traveler,
      wakes_at: race.clock.real_time_of(board.now),
    })
  }
}

// This goes by the time for which it was scheduled, and not by `tx.now`. After an outage it's
// called once for each step that was missed, and the race goes just as it would have.
fn wake(edit state: State, edit _tx: Tx, key: EntryKey) {
  (race, setup) = state.race(key.0)
  var journey = state.journeys.get(key) else panic("a row that's due is there")

  // Several steps can fall at one real time, and a job has to leave its row with another.
  woke_at = journey.wakes_at
  while journey.wakes_at == woke_at and journey.traveler.due is some(minute) {
    board = setup.schedule.board_at(minute)
    earlier_skips = journey.traveler.skipped.size
    if journey.traveler.step(setup.course, board) is some(news) {
      send_postcard(
        edit state,
        key,
        journey.traveler,
        board,
        news,
        journey.traveler.skipped.get(earlier_skips),
      )
    }

    journey.wakes_at = journey.traveler.due.map(next => race.clock.real_time_of(next))
  }

  state.journeys.put(key, journey)
}

fn send_postcard(
  edit state: State,
  key: EntryKey,
  traveler: Traveler,
  board: Board,
  news: News,
  skipped: CityId?,
) {
  postcard = Postcard {
    sent_at: board.now,
    news,
    skipped,
    city: traveler.position.city,
    spent: traveler.position.spent,
    next_departure: traveler.next_departure(board),
  }

  (race, player) = key
  state.postcards.insert(
    (race, player, state.postcards.count_under(key)),
    Private(player, postcard),
  )
}

fn sweep(edit state: State, edit _tx: Tx, key: EntryKey) {
  _ = state.postcards.remove_range(:under(key))
  state.discarded.remove(key)
}
