fn run_on(day: Int) -> Run {
  departs = day * 1440 + 60
  Run { service: 0, day, from: 0, to: 1, departs, arrives: departs + 100, fare: 5 }
}

fn times_at(now: Minute, delay: Delay) -> (Minute, Minute) {
  schedule = Schedule([run_on(0)], _ => delay)
  run = schedule.board_at(now).expected(0)
  (run.departs, run.arrives)
}

fn drawn(odds: Odds, seed: Seed) -> List<Delay?> {
  List.filled_by(1000, day => odds.draw(seed, run_on(day), opens: 0))
}

test "a delay is on the board from the minute that it's announced" {
  delay = Delay { minutes: 30, announced_at: 60 }
  expect times_at(59, delay) == (60, 160) and times_at(60, delay) == (90, 190)
}

test "a delay on the way makes only the arrival late" {
  expect times_at(61, Delay { minutes: 30, announced_at: 61 }) == (60, 190)
}

test "the seed decides the delays" {
  expect drawn(Odds {}, "fogg") == drawn(Odds {}, "fogg")
  expect drawn(Odds {}, "fogg") != drawn(Odds {}, "fix")
}

// A published seed has to go on giving the same race, so never update these numbers. They were
// worked out apart from this program, from the definitions of HMAC, SplitMix64 and xoshiro256**.
test "a known seed gives known delays" {
  delays = drawn(Odds {}, "fogg")
  expect delays[..9].all(delay => delay is none)
  expect delays[9] == Delay { minutes: 64, announced_at: 13_112 }
  expect delays[10] == Delay { minutes: 111, announced_at: 14_479 }
  expect delays.count(delay => delay is not none) == 183
  expect delays.sum(delay => Int(delay?.minutes else 0)) == 10_698
  expect delays.sum(delay => delay?.announced_at else 0) == 130_855_863
}

test "runs are late as often as the odds say" {
  expect drawn(Odds { percent: 0 }, "fogg").all(delay => delay is none)
  expect drawn(Odds { percent: 100 }, "fogg").all(delay => delay is not none)
  expect 160 <= drawn(Odds { percent: 20 }, "fogg").count(delay => delay is not none) <= 240
}

test "a delay keeps to its limits, and is announced during the race" (
  odds: Odds,
  seed: Seed,
  day: u8,
) {
  run = run_on(day)
  delay = odds.draw(seed, run, opens: 0) else return
  expect 1 <= delay.minutes <= odds.max_minutes
  expect 0 <= delay.announced_at < run.arrives
  expect delay.announced_at >= run.departs - odds.max_notice_minutes
}
