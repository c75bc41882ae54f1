// A race's results, and what becomes of them when a player leaves.
import tasks
import server/scenarios { becomes_true, day, kill, set_disk_fault, start, stored_rows, wait }
import ../delays { Odds }
import ../samples {
  dash, dash_legs, lenient_round_trip, next_weeks_dash_legs, pay_more, plan, stormy_dash,
  tight_round_trip,
}
import ../setup { NewRace }
import ./club {
  Club, Day, enter, hasty_wins, leave, log_in, organize, patient_gives_up, patient_is_second,
  rivals, set_clock, sign_up, wait_until, with_server,
}

with scenarios

type Player = ann | bo | cy
type Happening = leaves(Player) | clock_set_to(Day) | crash
type Happenings = List<Happening> where it.size <= 4

fn without_names(standings: Str, traveler: Str, agent: Str) -> Text {
  standings.replace("\"traveler\":\"{traveler}\",\"agent\":\"{agent}\",", "")
}

// Ann and Bo end in a dead heat, so it shows if their lines change places.
fn check_results_stand(happenings: [Happening]) {
  with_server(() => {
    race = organize(sign_up("olga"), stormy_dash)
    for player in Player.all {
      entry = plan(dash_legs, if player is :cy { pay_more } else { "" }, player.name)
      enter(sign_up(player.name), race, entry)
    }

    var gone = List<Player>(), results: Text? = none
    for happening in happenings {
      match happening {
        :leaves(player) => if not gone.has(player) {
          leave(log_in(player.name))
          gone.push(player)
          results = results.map(body => without_names(body, player.name, player.name))
        }
        :clock_set_to(number) => {
          set_clock(dash.starts_at + day * number)
          wait(10s)
        }
        :crash => {
          kill()
          start([])
        }
      }

      shown = log_in("olga").get("{race}/standings")
      if results is some(body) {
        expect shown.body == body
      } else if shown.text_at("phase") == "over" {
        expect shown.int_at("travelers.size") == 3 - gone.size
        results = shown.body
      }
    }

    expect results is not none
  })
}

test "a race that nobody entered ends with empty standings" {
  with_server(() => {
    Club { race, starts_at, ann, .. } = Club(dash)
    wait_until(starts_at + day * 3 + 2m)
    expect ann.get("{race}/standings").body == `{"phase":"over","travelers":[]}`
  })
}

test "a race ends even if nobody finishes it, and whatever other races are doing" {
  with_server(() => {
    (olga, ann) = (sign_up("olga"), sign_up("ann"))

    // A day leaves no time for a missed connection, or for runs that are weeks late.
    (doomed, ending) = each(
      (stormy_dash, "gave_up"),
      (NewRace { ..dash, delays: Odds { percent: 100, max_minutes: 1_000_000 } }, "out_of_time"),
    )
    race = organize(olga, NewRace { ..doomed, days: 1, purse: 95 })
    other = organize(olga, NewRace { ..dash, days: 14 })
    enter(ann, race, plan(dash_legs))
    enter(ann, other, plan(next_weeks_dash_legs))

    wait(day + 2h)
    results = ann.get("{race}/standings")
    expect results.text_at("phase") == "over" and results.text_at("travelers.0.status") == ending
  })
}

test "a winner who leaves once the race is over keeps their line, without its names" {
  with_server(() => {
    Club { race, starts_at, .. } = rivals(lenient_round_trip)
    wait_until(starts_at + day * 16)
    bo = log_in("bo")
    lines = "[{without_names(hasty_wins, "Hasty", "ann")},{patient_is_second}]"

    set_disk_fault(:slow(100ms))  // so that her rows are still there at the first look
    leave(log_in("ann"))
    expect bo.get("{race}/standings").json_at("travelers") == lines
    set_disk_fault(:ok)
    kill()
    start([])
    expect bo.get("{race}/standings").json_at("travelers") == lines

    newcomer = sign_up("ann")
    expect becomes_true(1m, () => bo.get(race).int_at("entries") == 1)
    expect newcomer.get("{race}/standings").json_at("travelers") == lines
    for part in ["/entry", "/postcards"] { expect newcomer.get(race + part).status() == 404 }
  })
}

test "a player who leaves before the race is over has no line, even if they had finished" {
  with_server(() => {
    Club { race, starts_at, bo, .. } = rivals(lenient_round_trip)
    wait_until(starts_at + day * 2)
    expect bo.get("{race}/standings").json_at("travelers.0") == hasty_wins
    leave(log_in("ann"))
    wait_until(starts_at + day * 16)
    expect log_in("bo").get("{race}/standings").json_at("travelers")
      == "[{patient_is_second.replace(`"rank":2`, `"rank":1`)}]"
  })
}

test "a line with no rank stays too, and nothing else of its player's does" {
  with_server(() => {
    Club { race, starts_at, .. } = rivals(tight_round_trip)
    wait_until(starts_at + day * 12)
    expect stored_rows("journeys").all(row => not row.value.contains(`"instructions":[]`))
    for player in ["bo", "ann"] { leave(log_in(player)) }
    wait(1m)
    olga = log_in("olga")
    expect olga.get("{race}/standings").json_at("travelers.1")
      == without_names(patient_gives_up, "Patient", "bo")
    expect stored_rows("entries").is_empty() and stored_rows("postcards").is_empty()
    for row in stored_rows("journeys") {
      expect row.value.contains(`"legs":""`) and row.value.contains(`"instructions":[]`)
      expect not row.value.contains("Hasty") and not row.value.contains("Patient")
    }

    expect olga.delete(race).status() == 204 and stored_rows("journeys").is_empty()
  })
}

test "once a race is over, nothing changes its standings but the loss of a leaver's names" (
  earlier: Happenings,
  later: Happenings,
) {
  check_results_stand(earlier + [:clock_set_to(4)] + later)
}

test "results stand if a player leaves while the clock is set back" {
  check_results_stand([:clock_set_to(4), :clock_set_to(1), :leaves(each(Player.all))])
}

test "a player who leaves just as the race ends is in all of its results or in none" {
  lead = 100ms * each(-2..6)
  with_server(() => {
    Club { race, starts_at, olga, ann, bo } = Club(dash)
    for player in [ann, bo] { enter(player, race, plan(dash_legs, traveler: player.name)) }

    ends = starts_at + day * 3 + 1m
    set_clock(ends - 1m)
    leaver = log_in("ann")  // so that checking her password doesn't hold her up
    wait_until(ends - lead)

    set_disk_fault(:slow(100ms))
    (_, seen) = tasks.all(
      () => leave(leaver),
      () => List.filled_by(40, _ => {
        wait(50ms)
        olga.get("{race}/standings")
      }),
    )

    results = seen.last() else panic("she looked")
    expect results.text_at("phase") == "over" and not results.contains(`"ann"`)
    for shown in seen.filter(reply => reply.text_at("phase") == "over") {
      expect without_names(shown.body, "ann", "ann") == results.body
    }
  })
}
