// The stored data, and the rules that every change to it has to pass.
import server/saved_state { Tx }
import server/store

pub type Name = Text where 1 <= it.char_count() <= 80

pub data Race { organizer: Text, name: Name, starts_at: Moment }

pub data RaceIndexes { organizer: store.Index<Text> }

pub RaceIndexes is store.Indexes<Text, Race> {
  fn add_keys(edit self, _id: Text, race: Race) { @organizer.add(race.organizer) }
}

pub type State { pub races: store.Table<Text, Race, store.InMemory, RaceIndexes> = store.Table() }
pub State is store.Tables

pub const database = saved_state.Database<State>.new()

// The library calls this as the member who has left.
pub fn State.remove_member(edit self, edit tx: Tx, _member_id: Str) {
  State { races: _ } = self  // A new table won't compile until it's listed here.
  for id in @races.all_with_key(it => it.organizer, tx.user_id).keys() { @races.remove(id) }
}

pub State is saved_state.Stored {
  keeps_members = true

  fn rules(before: State, after: State, edit tx: Tx) {
    // A new table won't compile until it's listed here. Give it a rule, or write `name: _`.
    State { races } = after

    only_organizer = races.all_old_rows(before.races, race => race.organizer == tx.user_id)
      and races.all_new_values(before.races, race => race.organizer, id => id == tx.user_id)
    tx.guard_rule("only its organizer adds or removes a race", only_organizer)

    few_races = races.count_by(it => it.organizer, tx.user_id) <= 20
    tx.guard_rule("a member has at most 20 races", few_races, message: "You have too many races.")
  }
}
