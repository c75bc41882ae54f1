// The stored data, and the rules that every change to it has to pass.
import error
import settings
import server/private_rows { Private }
import server/saved_state { Tx }
import server/store
import ./backup { Instructions }
import ./course { Name, RunId }
import ./delays { Board }
import ./itinerary { Itinerary }
import ./journey { Journey, JourneyIndexes, Postcard }
import ./race_time { Minute, Present, RaceClock }
import ./setup { Setup }

// `has_started` keeps a race shut to entries even if the machine's clock is set back, and
// `has_closed` keeps it over. `week_starts` is none until its results are in. `is_kept` means that
// its organizer was still a member when its week ended, so it stays until they delete it or leave.
pub data Race {
  organizer: Text,
  name: Name,
  clock: RaceClock,
  closes: Minute,
  has_started: Bool = false,
  has_closed: Bool = false,
  week_starts: Moment? = none,
  is_kept: Bool = false,
}

pub fn Race.closes_at(self) -> Moment { @clock.real_time_of(@closes) }

// The closing minute is part of the race.
pub fn Race.last_minute_ends(self) -> Moment { @clock.real_time_of(@closes + 1) }

// Players have a week of real time to see the results.
fn Race.week_ends(self) -> Moment? { @week_starts.map(start => start + 24h * 7) }

pub fn Race.has_had_its_week(self, now: Moment) -> Bool { @week_ends() is some(end) and end <= now }

pub fn Race.takes_entries(self, now: Moment) -> Bool {
  // The race's clock counts whole milliseconds, and `starts_at` may have a fraction of one.
  now.ms() < @clock.starts_at.ms() and not @has_started
}

// No delay is announced before a race's first minute, so none is known while a plan can change.
pub proof fn entries_close_before_the_first_minute(race: Race, now: Moment) {
  claim if race.takes_entries(now) and race.clock.minute_at(now) returns minute {
    minute < race.clock.first_minute()
  }
}

// What's known of the runs right now.
pub fn Race.board(self, setup: Setup, now: Present) -> Board {
  claim result.now == @clock.minute_at(now.moment)

  setup.schedule.board_at(@clock.minute_at(now.moment))
}

// Returns none until the race has closed.
pub fn Race.seed(self, setup: Setup, now: Present) -> Text? {
  setup.seed.open_at(@clock.minute_at(now.moment))
}

// With a type of its own for each index, the compiler checks that a job runs it.
pub data Close {}
pub data EndOfWeek {}

pub data RaceIndexes {
  organizer: store.Index<Text>,
  starts: store.Due,
  closes: store.Due<Close>,
  week_ends: store.Due<EndOfWeek>,
}

pub RaceIndexes is store.Indexes<Text, Race> {
  fn add_keys(edit self, _id: Text, race: Race) {
    @organizer.add(race.organizer)
    if not race.has_started {
      @starts.add(race.clock.real_time_of(race.clock.first_minute()))
    } else if not race.has_closed {
      @closes.add(race.last_minute_ends())
    }

    if not race.is_kept { @week_ends.add(race.week_ends()) }
  }
}

// The most that the sizes of all stored races may add up to.
pub data RaceRoom { size: Int }

// Every race has the same key, so that the index keeps one total.
pub data SetupIndexes { size: store.Index<Text> }

const all_races = ""

pub SetupIndexes is store.Indexes<Text, Frozen<Setup>> {
  fn add_keys(edit self, _id: Text, setup: Frozen<Setup>) {
    @size.add_amount(all_races, setup.size())
  }
}

// A race's id, and a player's.
pub type EntryKey = (Text, Text)

// `runs` has the run for each leg of the itinerary.
pub data Entry {
  traveler: Name,
  itinerary: Itinerary,
  runs: List<RunId>,
  instructions: Instructions,
}

pub data EntryIndexes { player: store.Index<Text> }

pub EntryIndexes is store.Indexes<EntryKey, Private<Entry>> {
  fn add_keys(edit self, key: EntryKey, _entry: Private<Entry>) { @player.add(key.1) }
}

// Removed entries can leave more postcards than one change should touch, so a job sweeps them up.
pub data DiscardedIndexes { since: store.Due }

pub DiscardedIndexes is store.Indexes<EntryKey, Moment> {
  fn add_keys(edit self, _key: EntryKey, since: Moment) { @since.add(since) }
}

// A race's setup can take megabytes, so it has a table of its own, with the same keys.
pub type State {
  pub races: store.Table<Text, Race, store.InMemory, RaceIndexes> = store.Table(),
  pub setups: store.Table<Text, Frozen<Setup>, store.InMemory, SetupIndexes> = store.Table(),
  pub entries: store.Table<EntryKey, Private<Entry>, store.InMemory, EntryIndexes> = store.Table(),
  pub journeys: store.Table<EntryKey, Journey, store.InMemory, JourneyIndexes> = store.Table(),

  // By race, player and the order in which they were sent.
  pub postcards: store.Table<(Text, Text, Int), Private<Postcard>> = store.Table(),
  pub discarded: store.Table<EntryKey, Moment, store.InMemory, DiscardedIndexes> = store.Table(),
}

pub State is store.Tables

pub const database = saved_state.Database<State>.new()

// Fails with 404 if there's no such race.
pub fn State.race(self, id: Str) -> (Race, Frozen<Setup>) {
  (error.found(@races.get(id)), @setups.get(id) else panic("every race has a setup"))
}

pub type Phase = open | running | over

pub fn State.phase(self, id: Str, race: Race, now: Moment) -> Phase {
  // The results of a race that's over are final: its travelers have set out, and none is still on
  // the road.
  claim if result is :over {
    race.has_started and race.has_closed and every player: Text {
      if @journeys.row((id, player)) is some(journey) {
        journey.progress().status is :finished(_) | :gave_up | :out_of_time
      }
    }
  }

  if race.takes_entries(now) { return :open }
  if @is_over(id, race) { :over } else { :running }
}

// This goes by what's saved and not by the clock, so that every change comes either before a race's
// end or after it. Travelers can still be under way after the close, as they are after an outage.
fn State.is_over(self, id: Str, race: Race) -> Bool { race.has_closed and @has_results(id, race) }

fn State.has_results(self, id: Str, race: Race) -> Bool {
  race.has_started and @journeys.count_by(it => it.racing_in, id) == 0
}

// Call this after any edit that may have brought in a race's last result, or ended the race.
pub fn State.settle(edit self, tx: Tx, id: Str, results_in_by: Moment) {
  race = @races.get(id) else panic("only a stored race can end")
  if not @has_results(id, race) { return }
  if race.week_starts is none {
    @races.put(id, Race { ..race, week_starts: max(race.closes_at(), results_in_by) })
  }

  if not race.has_closed { return }

  // These players left before the end, and `remove_member` has yet to get to them.
  for key in @journeys.all().under(id).keys() {
    if tx.members.get(key.1) is none { @journeys.remove(key) }
  }
}

// A race that anyone but its organizer has entered is kept until its players have had a week to see
// the results.
pub fn State.is_in_use(self, id: Str, now: Moment) -> Bool {
  race = @races.get(id) else return false
  own_entries = if @entries.has((id, race.organizer)) { 1 } else { 0 }
  @entries.count_under(id) > own_entries and not race.has_had_its_week(now)
}

spec fn State.has_no_new_entry(self, earlier: State) -> Bool {
  every key: EntryKey {
    @entries.row(key) is none or identical(@entries.row(key), earlier.entries.row(key))
  }
}

// The races are the same, but for weeks that have started.
spec fn State.has_races_of(self, earlier: State) -> Bool {
  every id: Text {
    match (earlier.races.row(id), @races.row(id)) {
      (some(was), some(race)) => race
        == Race { ..was, week_starts: was.week_starts else race.week_starts }
      (was, race) => was is none and race is none
    }
  }
}

pub fn State.remove_race(edit self, id: Str, now: Moment) {
  for key in @entries.all().under(id).keys() {
    invariant @has_no_new_entry(old self)

    @remove_entry(key, now)
  }

  _ = @journeys.remove_range(:under(id))
  @races.remove(id)
  @setups.remove(id)
}

pub fn State.remove_entry(edit self, key: EntryKey, now: Moment) {
  @entries.remove(key)
  if @postcards.count_under(key) > 0 { @discarded.put(key, now) }
}

// For a player who has left. A race that's over keeps their line in its standings.
fn State.remove_traveler(edit self, tx: Tx, key: EntryKey) {
  race = @races.get(key.0) else panic("every entry has a race")
  if @is_over(key.0, race) {
    _ = @journeys.update(key, journey => { journey = journey.anonymous() })
  } else {
    had_results = @has_results(key.0, race)
    @journeys.remove(key)
    if not had_results { @settle(tx, key.0, results_in_by: tx.now) }
  }
}

// The library calls this as the member who has left. A race that's in use goes on without them
// until its week ends.
pub fn State.remove_member(edit self, edit tx: Tx, _member_id: Str) {
  // A new table won't compile until it's listed here.
  State { races: _, setups: _, entries: _, journeys: _, postcards: _, discarded: _ } = self

  for key in @entries.all_with_key(it => it.player, tx.user_id).keys() {
    invariant @has_no_new_entry(old self)
    invariant @has_races_of(old self)

    @remove_entry(key, tx.now)
    @remove_traveler(tx, key)
  }

  for id in @races.all_with_key(it => it.organizer, tx.user_id).keys() {
    invariant @has_no_new_entry(old self)

    if @is_in_use(id, tx.now) {
      // Its week may have ended once already, if the clock has since been set back.
      _ = @races.update(id, race => { race.is_kept = false })
    } else {
      @remove_race(id, tx.now)
    }
  }
}

pub State is saved_state.Stored {
  keeps_members = true

  fn rules(before: State, after: State, edit tx: Tx) {
    // A new table won't compile until it's listed here. Give it a rule, or write `name: _`.
    State { races, setups, entries, journeys, postcards, discarded: _ } = after

    only_organizer = races.all_changes(
      before.races,
      (_, old_race, new_race) => match (old_race, new_race) {
        (some(earlier), some(later)) => later == Race {
          ..earlier,
          has_started: earlier.has_started or later.has_started,
          has_closed: earlier.has_closed or later.has_closed,
          week_starts: earlier.week_starts else later.week_starts,
          is_kept: later.is_kept,
        }
        (none, some(race)) => race.organizer == tx.user_id
        (some(race), none) => race.organizer == tx.user_id
          or (tx.user_id == ""
            and tx.members.get(race.organizer) is none
            and race.has_had_its_week(tx.now))
        (none, none) => true
      },
    )
    kept_only_organizer = tx.keeps_rule(
      "only its organizer adds or removes a race, until they and its week are gone",
      only_organizer,
    )
    proved require kept_only_organizer

    race_is_kept = races.all_changes(
      before.races,
      (id, _, race) => race is not none or not before.is_in_use(id, tx.now),
    )
    tx.guard_rule("a race isn't taken from its players", race_is_kept)

    week_is_whole = races.all_changes(before.races, (id, old_race, new_race) => {
      race = new_race else return true
      start = race.week_starts else return true
      earlier = old_race else return false
      earlier.week_starts is not none
        or (after.has_results(id, race)
          and start >= race.closes_at()
          and (start >= tx.now or before.has_results(id, earlier)))
    })

    tx.guard_rule("a race's week doesn't start before its close or its results", week_is_whole)

    setup_is_fixed =
      setups.all_changes(before.setups, (id, _, _) => races.has(id) != before.races.has(id))
    kept_setup_is_fixed = tx.keeps_rule("a race keeps its timetable and its delays", setup_is_fixed)
    proved require kept_setup_is_fixed

    only_own_entry = entries.all_changes(
      before.entries,
      ((id, player), _, _) => player == tx.user_id or not races.has(id),
    ) and entries.all_new_values(before.entries, entry => entry.owner, id => id == tx.user_id)
    kept_only_own_entry = tx.keeps_rule("a player changes only their own entry", only_own_entry)
    proved require kept_only_own_entry

    in_time = entries.all_changes(before.entries, ((id, _), _, entry) => {
      entry is none or races.get(id)?.takes_entries(tx.now) == true
    })

    kept_in_time = tx.keeps_rule("no plan is saved once its race has started", in_time)
    proved require kept_in_time

    hands_off = journeys.all_changes(before.journeys, (_, earlier, later) => {
      later is none or tx.user_id == "" or later == earlier?.anonymous()
    })

    kept_hands_off = tx.keeps_rule("no member moves a traveler", hands_off)
    proved require kept_hands_off

    results_stand = journeys.all_changes(before.journeys, ((id, player), earlier, later) => {
      was_over = before.races.get(id) is some(race) and before.is_over(id, race)
      loses_names = tx.members.get(player) is none and later == earlier?.anonymous()
      not was_over or loses_names or not races.has(id)
    })

    tx.guard_rule("a race that's over keeps its results, but for a leaver's names", results_stand)

    cards_are_kept = postcards.all_changes(before.postcards, ((id, player, _), old_card, _) => {
      old_card is none or not entries.has((id, player))
    })

    tx.guard_rule("a postcard stays as it was sent, for as long as its entry", cards_are_kept)

    has_room =
      entries.all_changes(before.entries, ((id, _), _, _) => entries.count_under(id) <= 200)
    tx.guard_rule("a race has at most 200 entries", has_room, message: "The race is full.")

    few_entries = entries.count_by(it => it.player, tx.user_id) <= 1_000
    tx.guard_rule(
      "a member has at most 1,000 entries",
      few_entries,
      message: "You have entered too many races.",
    )

    few_races = races.count_by(it => it.organizer, tx.user_id) <= 20
    tx.guard_rule("a member has at most 20 races", few_races, message: "You have too many races.")

    // The stored races may be over the limit already, so only a new one is held to it.
    room = settings.Given<RaceRoom>.get().size
    race_fits = setups.all_changes(before.setups, (_, _, setup) => {
      setup is none or setups.sum_by(it => it.size, all_races) <= room
    })

    tx.guard_rule(
      "a new race fits in RACE_ROOM",
      race_fits,
      message: "The server has no room for this race.",
    )
  }
}
