// The seeded delays. They're all drawn when a race is set up, and stay private to this module.
// Other code learns of them only from a Board, which has those that were announced by some minute.
import json { Json }
import random
import sha256
import server/store
import ./course { Minutes, Run, RunId }
import ./race_time { Minute }

pub type Seed = Text where 1 <= it.size <= 200

// Whoever has the seed can work out every delay, so it's published only once the race has closed.
pub type SealedSeed { seed: Seed, until: Minute }
pub SealedSeed is store.Row
pub SealedSeed is Equal

pub fn SealedSeed.new(take seed: Seed, until: Minute) -> SealedSeed { SealedSeed { seed, until } }

pub fn SealedSeed.open_at(self, now: Minute) -> Text? {
  if now > @until { @seed } else { none }
}

// The two are the same, or `now` is too soon to open either.
pub spec fn SealedSeed.looks_like(self, other: SealedSeed, now: Int) -> Bool {
  @until == other.until and (now <= @until or @seed == other.seed)
}

pub type Percent = Int where 0 <= it <= 100

// How often runs are late, by how much at most, and how long before a run leaves that can be known.
pub data Odds is Json {
  percent: Percent = 20,
  max_minutes: Minutes = 120,
  max_notice_minutes: Minutes = 120,
}

pub data Delay { minutes: Minutes, announced_at: Minute }

data Fate { run: Run, delay: Delay? } where (delay?.announced_at else run.departs) < run.arrives

pub type Schedule { fates: List<Fate> }
pub Schedule is store.Row
pub Schedule is Equal

pub fn Schedule.new(runs: [Run], delay_of: fn(Run) -> Delay?) -> Schedule {
  Schedule { fates: runs.map(run => Fate { run, delay: delay_of(run) }) }
}

// Nothing is announced before `opens`, so a player gains nothing by entering late.
pub fn Odds.draw(self, seed: Seed, run: Run, opens: Minute) -> Delay? {
  require opens <= run.departs

  claim if result is some(delay) {
    1 <= delay.minutes <= @max_minutes
      and max(opens, run.departs - @max_notice_minutes) <= delay.announced_at < run.arrives
  }

  // Each run has its own keyed hash, so that the delays so far say nothing of those to come.
  hash = sha256.hmac(seed, "{run.service}/{run.day}").to_send()
  var rng = random.new(hash.load_le64(0))
  if rng.below(100) >= @percent or @max_minutes == 0 { return none }

  // This keeps to `below`, whose numbers the library promises not to change in a later release.
  earliest = max(run.departs - @max_notice_minutes, opens)
  Delay {
    minutes: 1 + rng.below(@max_minutes),
    announced_at: earliest + rng.below(run.arrives - earliest),
  }
}

// A run that's already under way when its delay is announced has left on time.
fn with_delay(run: Run, delay: Delay?) -> Run {
  Delay { minutes, announced_at } = delay else return run
  departs = if announced_at <= run.departs { run.departs + minutes } else { run.departs }
  Run { ..run, departs, arrives: run.arrives + minutes }
}

pub fn Schedule.run_count(self) -> Size { @fates.size }

// The run as the timetable has it.
pub fn Schedule.scheduled(self, id: RunId) -> Run { @fates[id].run }

// For claims, what the timetable says of a run. An id that's no run's gets 0.
pub spec fn Schedule.size(self) -> Int { @fates.size }
pub spec fn Schedule.service(self, id: Int) -> Int { @fates.get(id)?.run.service else 0 }
pub spec fn Schedule.day(self, id: Int) -> Int { @fates.get(id)?.run.day else 0 }
pub spec fn Schedule.from(self, id: Int) -> Int { @fates.get(id)?.run.from else 0 }
pub spec fn Schedule.to(self, id: Int) -> Int { @fates.get(id)?.run.to else 0 }
pub spec fn Schedule.fare(self, id: Int) -> Int { @fates.get(id)?.run.fare else 0 }
pub spec fn Schedule.planned_departure(self, id: Int) -> Int { @fates.get(id)?.run.departs else 0 }
pub spec fn Schedule.planned_arrival(self, id: Int) -> Int { @fates.get(id)?.run.arrives else 0 }

// When the run will really leave.
pub spec fn Schedule.actual_departure(self, id: Int) -> Int {
  Fate { run, delay } = @fates.get(id) else return 0
  late = delay else return run.departs
  if late.announced_at <= run.departs { run.departs + late.minutes } else { run.departs }
}

// When the run will really arrive.
pub spec fn Schedule.actual_arrival(self, id: Int) -> Int {
  Fate { run, delay } = @fates.get(id) else return 1
  run.arrives + (delay?.minutes else 0)
}

pub spec fn Schedule.is_quiet_before(self, minute: Int) -> Bool {
  every fate in @fates { fate.announced_by(minute - 1) is none }
}

// The two have the same runs, and differ only in delays that neither has announced by `now`.
pub spec fn Schedule.looks_like(self, other: Schedule, now: Int) -> Bool {
  @fates.size == other.fates.size and every id, fate in @fates {
    fate.run == other.fates[id].run and fate.announced_by(now) == other.fates[id].announced_by(now)
  }
}

pub spec fn Schedule.has_runs_of(self, other: Schedule) -> Bool {
  @fates.size == other.fates.size and every id, fate in @fates { fate.run == other.fates[id].run }
}

spec fn Fate.announced_by(self, now: Int) -> Delay? {
  if @delay is some(late) and late.announced_at <= now { late } else { none }
}

// What anyone can know of the runs at the minute `now`.
pub type Board { source: read Schedule, pub readonly now: Minute }

// src/main.stet lists the few functions that may choose the minute.
pub fn Schedule.board_at(self, now: Minute) -> Board { Board { source: self, now } }

pub spec fn Schedule.has_no_delays(self) -> Bool {
  every fate in @fates { fate.delay is none }
}

pub fn Schedule.without_delays(self) -> Schedule {
  claim result.has_runs_of(self) and result.has_no_delays()

  Schedule { fates: @fates.map(fate => Fate { run: fate.run, delay: none }) }
}

// With nothing to announce, the board is the same at every minute, so anyone may have it.
pub fn Schedule.on_time_board(self) -> Board {
  proved require @has_no_delays()

  Board { source: self, now: 0 }
}

pub fn Board.run_count(self) -> Size { @source.run_count() }

pub fn Board.scheduled(self, id: RunId) -> Run { @source.scheduled(id) }

pub spec fn Board.schedule(self) -> Schedule { @source }

// A delay shows in full once it's announced, and until then looks just like no delay.
pub spec fn Board.shown_departure(self, id: Int) -> Int {
  Fate { run, delay } = @source.fates.get(id) else return 0
  is_known = delay is some(late) and late.announced_at <= @now
  if is_known { @source.actual_departure(id) } else { run.departs }
}

pub spec fn Board.shown_arrival(self, id: Int) -> Int {
  claim result > @shown_departure(id)

  Fate { run, delay } = @source.fates.get(id) else return 1
  is_known = delay is some(late) and late.announced_at <= @now
  if is_known { @source.actual_arrival(id) } else { run.arrives }
}

// The run with its delay, if that has been announced.
pub fn Board.expected(self, id: RunId) -> Run {
  claim result.departs == @shown_departure(id) and result.arrives == @shown_arrival(id)
  claim result == Run { ..@scheduled(id), departs: result.departs, arrives: result.arrives }

  // The board is never wrong about the past, so a traveler can go by it alone.
  claim if result.departs <= @now { result.departs == @source.actual_departure(id) }
  claim if result.arrives <= @now { result.arrives == @source.actual_arrival(id) }

  Fate { run, delay } = @source.fates[id]
  if delay is some(known) and known.announced_at <= @now { with_delay(run, known) } else { run }
}
