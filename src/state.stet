// The stored tables. The parts have a race's calendar, how a race ends, what a member who leaves
// takes with them, and the rules that every change has to pass.
part state/calendar, state/ending, state/leavers, state/rules, proofs/state

import error
import settings
import server/private_rows { Private }
import server/saved_state { Tx }
import server/store
import ./backup { Instructions }
import ./course { Name, RunId }
import ./delays { Board }
import ./itinerary { Itinerary }
import ./journey { Journey, JourneyIndexes, Postcard }
import ./race_time { Minute, Present, RaceClock }
import ./setup { Setup }

// The most that the sizes of all stored races may add up to.
pub data RaceRoom { size: Int }

// Every race has the same key, so that the index keeps one total.
pub data SetupIndexes { size: store.Index<Text> }

const all_races = ""

pub SetupIndexes is store.Indexes<Text, Frozen<Setup>> {
  fn add_keys(edit self, _id: Text, setup: Frozen<Setup>) {
    @size.add_amount(all_races, setup.size())
  }
}

// A race's id, and a player's.
pub type EntryKey = (Text, Text)

// `runs` has the run for each leg of the itinerary.
pub data Entry {
  traveler: Name,
  itinerary: Itinerary,
  runs: List<RunId>,
  instructions: Instructions,
}

pub data EntryIndexes { player: store.Index<Text> }

pub EntryIndexes is store.Indexes<EntryKey, Private<Entry>> {
  fn add_keys(edit self, key: EntryKey, _entry: Private<Entry>) { @player.add(key.1) }
}

// Removed entries can leave more postcards than one change should touch, so a job sweeps them up.
pub data DiscardedIndexes { since: store.Due }

pub DiscardedIndexes is store.Indexes<EntryKey, Moment> {
  fn add_keys(edit self, _key: EntryKey, since: Moment) { @since.add(since) }
}

// A race's setup can take megabytes, so it has a table of its own, with the same keys.
pub type State {
  pub races: store.Table<Text, Race, store.InMemory, RaceIndexes> = store.Table(),
  pub setups: store.Table<Text, Frozen<Setup>, store.InMemory, SetupIndexes> = store.Table(),
  pub entries: store.Table<EntryKey, Private<Entry>, store.InMemory, EntryIndexes> = store.Table(),
  pub journeys: store.Table<EntryKey, Journey, store.InMemory, JourneyIndexes> = store.Table(),

  // By race, player and the order in which they were sent.
  pub postcards: store.Table<(Text, Text, Int), Private<Postcard>> = store.Table(),
  pub discarded: store.Table<EntryKey, Moment, store.InMemory, DiscardedIndexes> = store.Table(),
}

pub State is store.Tables

pub const database = saved_state.Database<State>.new()

// Fails with 404 if there's no such race.
pub fn State.race(self, id: Str) -> (Race, Frozen<Setup>) {
  (error.found(@races.get(id)), @setups.get(id) else panic("every race has a setup"))
}

pub fn State.remove_entry(edit self, key: EntryKey, now: Moment) {
  @entries.remove(key)
  if @postcards.count_under(key) > 0 { @discarded.put(key, now) }
}
