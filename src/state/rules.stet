// The rules that every change to the stored data has to pass. A change that breaks one saves
// nothing. Each function here looks at the rows that differ between `before` and `after`. Those of
// the proved rules are `inline`, so that the proof can follow them.
part of state

pub State is saved_state.Stored {
  keeps_members = true

  fn rules(before: State, after: State, edit tx: Tx) {
    // A new table won't compile until it's listed here. See whether it needs a rule.
    State { races: _, setups: _, entries: _, journeys: _, postcards: _, discarded: _ } = after

    // Who may change what, and when. `keeps_rule` checks a rule at every save, as `guard_rule`
    // does. The `proved require` after it also proves that no route or job can break it.
    races_pass = tx.keeps_rule(
      "only its organizer adds or removes a race, until they and its week are gone",
      only_organizers_change_races(before, after, tx),
    )
    proved require races_pass

    setups_pass =
      tx.keeps_rule("a race keeps its timetable and its delays", setups_are_fixed(before, after))
    proved require setups_pass

    owners_pass = tx.keeps_rule(
      "a player changes only their own entry",
      only_players_change_entries(before, after, tx),
    )
    proved require owners_pass

    plans_pass = tx.keeps_rule(
      "no plan is saved once its race has started",
      plans_are_in_time(before, after, tx),
    )
    proved require plans_pass

    journeys_pass =
      tx.keeps_rule("no member moves a traveler", only_jobs_move_travelers(before, after, tx))
    proved require journeys_pass

    // What has to last. These have no proof, so they're only checked. A change that broke one would
    // be a bug, and get 500.
    tx.guard_rule("a race isn't taken from its players", races_in_use_stay(before, after, tx))
    tx.guard_rule(
      "a race's week doesn't start before its close or its results",
      weeks_are_whole(before, after, tx),
    )
    tx.guard_rule(
      "a race that's over keeps its results, but for a leaver's names",
      results_stand(before, after, tx),
    )
    tx.guard_rule(
      "a postcard stays as it was sent, for as long as its entry",
      postcards_stay(before, after),
    )

    // Limits. An honest request can break these, so there's nothing to prove. It gets 409, with the
    // message of the first one that it breaks.
    tx.guard_rule(
      "a race has at most 200 entries",
      no_race_is_overfull(before, after),
      message: "The race is full.",
    )
    tx.guard_rule(
      "a member has at most 1,000 entries",
      after.entries.count_by(it => it.player, tx.user_id) <= 1_000,
      message: "You have entered too many races.",
    )
    tx.guard_rule(
      "a member has at most 20 races",
      after.races.count_by(it => it.organizer, tx.user_id) <= 20,
      message: "You have too many races.",
    )
    tx.guard_rule(
      "a new race fits in RACE_ROOM",
      new_races_fit(before, after, settings.Given<RaceRoom>.get()),
      message: "The server has no room for this race.",
    )
  }
}

// The one edit that anyone may make is to move a race on through its stages. A job's user is "".
inline fn only_organizers_change_races(before: State, after: State, tx: Tx) -> Bool {
  after.races.all_changes(before.races, (_, old_race, new_race) => match (old_race, new_race) {
    (some(earlier), some(later)) => later == Race {
      ..earlier,
      has_started: earlier.has_started or later.has_started,
      has_closed: earlier.has_closed or later.has_closed,
      week_starts: earlier.week_starts else later.week_starts,
      is_kept: later.is_kept,
    }
    (none, some(race)) => race.organizer == tx.user_id
    (some(race), none) => race.organizer == tx.user_id
      or (tx.user_id == ""
        and tx.members.get(race.organizer) is none
        and race.has_had_its_week(tx.now))
    (none, none) => true
  })
}

// A setup comes and goes only with its race.
inline fn setups_are_fixed(before: State, after: State) -> Bool {
  after.setups.all_changes(before.setups, (id, _, _) => after.races.has(id) != before.races.has(id))
}

inline fn only_players_change_entries(before: State, after: State, tx: Tx) -> Bool {
  after.entries.all_changes(
    before.entries,
    ((id, player), _, _) => player == tx.user_id or not after.races.has(id),
  ) and after.entries.all_new_values(before.entries, entry => entry.owner, id => id == tx.user_id)
}

inline fn plans_are_in_time(before: State, after: State, tx: Tx) -> Bool {
  after.entries.all_changes(before.entries, ((id, _), _, entry) => {
    entry is none or after.races.get(id)?.takes_entries(tx.now) == true
  })
}

// A member's change may still remove a traveler, or erase their name and plan.
inline fn only_jobs_move_travelers(before: State, after: State, tx: Tx) -> Bool {
  after.journeys.all_changes(before.journeys, (_, earlier, later) => {
    later is none or tx.user_id == "" or later == earlier?.anonymous()
  })
}

fn races_in_use_stay(before: State, after: State, tx: Tx) -> Bool {
  after.races.all_changes(before.races, (id, _, race) => {
    race is not none or not before.is_in_use(id, tx.now)
  })
}

// A week may start in the past only if the results were in already.
fn weeks_are_whole(before: State, after: State, tx: Tx) -> Bool {
  after.races.all_changes(before.races, (id, old_race, new_race) => {
    race = new_race else return true
    start = race.week_starts else return true
    earlier = old_race else return false
    earlier.week_starts is not none
      or (after.has_results(id, race)
        and start >= race.closes_at()
        and (start >= tx.now or before.has_results(id, earlier)))
  })
}

fn results_stand(before: State, after: State, tx: Tx) -> Bool {
  after.journeys.all_changes(before.journeys, ((id, player), earlier, later) => {
    was_over = before.races.get(id) is some(race) and before.is_over(id, race)
    loses_names = tx.members.get(player) is none and later == earlier?.anonymous()
    not was_over or loses_names or not after.races.has(id)
  })
}

fn postcards_stay(before: State, after: State) -> Bool {
  after.postcards.all_changes(before.postcards, ((id, player, _), old_card, _) => {
    old_card is none or not after.entries.has((id, player))
  })
}

fn no_race_is_overfull(before: State, after: State) -> Bool {
  after.entries.all_changes(before.entries, ((id, _), _, _) => after.entries.count_under(id) <= 200)
}

// The stored races may be over the limit already, so only a new one is held to it.
fn new_races_fit(before: State, after: State, room: RaceRoom) -> Bool {
  after.setups.all_changes(before.setups, (_, _, setup) => {
    setup is none or after.setups.sum_by(it => it.size, all_races) <= room.size
  })
}
