// The stored data, and the rules that every change to it has to pass.
import error
import server/saved_state { Tx }
import server/store
import ./course { Name }
import ./race_time { Minute, RaceClock }
import ./setup { Setup }

pub data Race { organizer: Text, name: Name, clock: RaceClock, closes: Minute }

pub type Phase = open | running | over

pub fn Race.phase(self, now: Moment) -> Phase {
  if now < @clock.starts_at { return :open }
  if @clock.minute_at(now) <= @closes { :running } else { :over }
}

pub data RaceIndexes { organizer: store.Index<Text> }

pub RaceIndexes is store.Indexes<Text, Race> {
  fn add_keys(edit self, _id: Text, race: Race) { @organizer.add(race.organizer) }
}

// A race's setup can take megabytes, so it has a table of its own, with the same keys.
pub type State {
  pub races: store.Table<Text, Race, store.InMemory, RaceIndexes> = store.Table(),
  pub setups: store.Table<Text, Frozen<Setup>> = store.Table(),
}

pub State is store.Tables

pub const database = saved_state.Database<State>.new()

// Fails with 404 if there's no such race.
pub fn State.race(self, id: Str) -> (Race, Frozen<Setup>) {
  (error.found(@races.get(id)), @setups.get(id) else panic("every race has a setup"))
}

// The library calls this as the member who has left.
pub fn State.remove_member(edit self, edit tx: Tx, _member_id: Str) {
  State { races: _, setups: _ } = self  // A new table won't compile until it's listed here.
  for id in @races.all_with_key(it => it.organizer, tx.user_id).keys() {
    @races.remove(id)
    @setups.remove(id)
  }
}

pub State is saved_state.Stored {
  keeps_members = true

  fn rules(before: State, after: State, edit tx: Tx) {
    // A new table won't compile until it's listed here. Give it a rule, or write `name: _`.
    State { races, setups } = after

    only_organizer = races.all_old_rows(before.races, race => race.organizer == tx.user_id)
      and races.all_new_values(before.races, race => race.organizer, id => id == tx.user_id)
    tx.guard_rule("only its organizer adds or removes a race", only_organizer)

    setup_is_fixed =
      setups.all_changes(before.setups, (id, _, _) => races.has(id) != before.races.has(id))
    tx.guard_rule("a race keeps its timetable and its delays", setup_is_fixed)

    few_races = races.count_by(it => it.organizer, tx.user_id) <= 20
    tx.guard_rule("a member has at most 20 races", few_races, message: "You have too many races.")
  }
}
