// The rules that every change to the stored data has to pass.
part of state

pub State is saved_state.Stored {
  keeps_members = true

  fn rules(before: State, after: State, edit tx: Tx) {
    // A new table won't compile until it's listed here. Give it a rule, or write `name: _`.
    State { races, setups, entries, journeys, postcards, discarded: _ } = after

    only_organizer = races.all_changes(
      before.races,
      (_, old_race, new_race) => match (old_race, new_race) {
        (some(earlier), some(later)) => later == Race {
          ..earlier,
          has_started: earlier.has_started or later.has_started,
          has_closed: earlier.has_closed or later.has_closed,
          week_starts: earlier.week_starts else later.week_starts,
          is_kept: later.is_kept,
        }
        (none, some(race)) => race.organizer == tx.user_id
        (some(race), none) => race.organizer == tx.user_id
          or (tx.user_id == ""
            and tx.members.get(race.organizer) is none
            and race.has_had_its_week(tx.now))
        (none, none) => true
      },
    )
    kept_only_organizer = tx.keeps_rule(
      "only its organizer adds or removes a race, until they and its week are gone",
      only_organizer,
    )
    proved require kept_only_organizer

    race_is_kept = races.all_changes(
      before.races,
      (id, _, race) => race is not none or not before.is_in_use(id, tx.now),
    )
    tx.guard_rule("a race isn't taken from its players", race_is_kept)

    week_is_whole = races.all_changes(before.races, (id, old_race, new_race) => {
      race = new_race else return true
      start = race.week_starts else return true
      earlier = old_race else return false
      earlier.week_starts is not none
        or (after.has_results(id, race)
          and start >= race.closes_at()
          and (start >= tx.now or before.has_results(id, earlier)))
    })

    tx.guard_rule("a race's week doesn't start before its close or its results", week_is_whole)

    setup_is_fixed =
      setups.all_changes(before.setups, (id, _, _) => races.has(id) != before.races.has(id))
    kept_setup_is_fixed = tx.keeps_rule("a race keeps its timetable and its delays", setup_is_fixed)
    proved require kept_setup_is_fixed

    only_own_entry = entries.all_changes(
      before.entries,
      ((id, player), _, _) => player == tx.user_id or not races.has(id),
    ) and entries.all_new_values(before.entries, entry => entry.owner, id => id == tx.user_id)
    kept_only_own_entry = tx.keeps_rule("a player changes only their own entry", only_own_entry)
    proved require kept_only_own_entry

    in_time = entries.all_changes(before.entries, ((id, _), _, entry) => {
      entry is none or races.get(id)?.takes_entries(tx.now) == true
    })

    kept_in_time = tx.keeps_rule("no plan is saved once its race has started", in_time)
    proved require kept_in_time

    hands_off = journeys.all_changes(before.journeys, (_, earlier, later) => {
      later is none or tx.user_id == "" or later == earlier?.anonymous()
    })

    kept_hands_off = tx.keeps_rule("no member moves a traveler", hands_off)
    proved require kept_hands_off

    results_stand = journeys.all_changes(before.journeys, ((id, player), earlier, later) => {
      was_over = before.races.get(id) is some(race) and before.is_over(id, race)
      loses_names = tx.members.get(player) is none and later == earlier?.anonymous()
      not was_over or loses_names or not races.has(id)
    })

    tx.guard_rule("a race that's over keeps its results, but for a leaver's names", results_stand)

    cards_are_kept = postcards.all_changes(before.postcards, ((id, player, _), old_card, _) => {
      old_card is none or not entries.has((id, player))
    })

    tx.guard_rule("a postcard stays as it was sent, for as long as its entry", cards_are_kept)

    has_room =
      entries.all_changes(before.entries, ((id, _), _, _) => entries.count_under(id) <= 200)
    tx.guard_rule("a race has at most 200 entries", has_room, message: "The race is full.")

    few_entries = entries.count_by(it => it.player, tx.user_id) <= 1_000
    tx.guard_rule(
      "a member has at most 1,000 entries",
      few_entries,
      message: "You have entered too many races.",
    )

    few_races = races.count_by(it => it.organizer, tx.user_id) <= 20
    tx.guard_rule("a member has at most 20 races", few_races, message: "You have too many races.")

    // The stored races may be over the limit already, so only a new one is held to it.
    room = settings.Given<RaceRoom>.get().size
    race_fits = setups.all_changes(before.setups, (_, _, setup) => {
      setup is none or setups.sum_by(it => it.size, all_races) <= room
    })

    tx.guard_rule(
      "a new race fits in RACE_ROOM",
      race_fits,
      message: "The server has no room for this race.",
    )
  }
}
