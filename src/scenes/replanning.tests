// What travelers do about a missed connection, or a run that's put off past the close.
import json
import server/scenarios { day, move_clock, wait }
import ../samples {
  Late, dash_legs, day_legs, day_trip, lenient_round_trip, plan, round_trip, skip_stop, stormy_dash,
  tight_round_trip, time_of_day, train, with_service, without_service,
}
import ../setup { NewRace }
import ./club {
  Club, enter, hasty_wins, organize, patient_gives_up, patient_is_second, rivals, run_day_trip,
  sign_up, wait_until, with_server,
}

with scenarios

type RoundTripDays = Int where 11 <= it <= 100

const skip_unless_late = `{"action":"skip_stop","max_late_minutes":0}`

test "three travelers miss the same connection, and each follows their own instructions" {
  with_server(() => {
    var with_shortcut = NewRace { ..stormy_dash, skip_penalty_minutes: 60 }
    with_shortcut.services.push(
      train("Mail", "Calais", "Rome", "17:00", "05:00", fare: 150, arrival_day: 1)
    )
    race = organize(sign_up("olga"), with_shortcut)
    players = [("ann", "wait"), ("bo", "pay_more"), ("cy", "skip_stop")].map(((name, action)) => {
      player = sign_up(name)
      enter(player, race, plan(dash_legs, json.object().put("action", action).finish(), action))
      player
    })

    expect players[0].get("{race}/standings").body == `{"phase":"open","travelers":[]}`
    wait(14h)
    midway = players[0].get("{race}/standings")
    expect midway.text_at("travelers.0.aboard") == "Sleeper" and not midway.contains("rank")
    expect midway.text_at("travelers.1.status") == "waiting"
      and midway.text_at("travelers.1.location") == "Calais"

    wait(day * 3)
    results = players[0].get("{race}/standings")
    for i, (agent, spent, penalty) in [("cy", 170, 60), ("bo", 150, 0), ("ann", 95, 0)] {
      row = "travelers.{i}"
      expect results.int_at("{row}.rank") == i + 1 and results.text_at("{row}.agent") == agent
      expect results.int_at("{row}.spent") == spent
      expect results.int_at("{row}.total_minutes") == results.int_at("{row}.race_minutes") + penalty
    }

    expect results.json_at("travelers.0.skipped") == `["Paris"]`
    expect players[2].get("{race}/postcards").contains("Paris will have to wait")
  })
}

test "a stop is skipped only if that beats keeping it, penalty and all" {
  (penalty, skipped, spent, total) = each((1440, 0, 30, 840), (60, 0, 30, 840), (59, 1, 20, 839))
  race = NewRace { ..day_trip, skip_penalty_minutes: penalty }
  (results, cards) = run_day_trip(race, :first_20_at_0830, plan(day_legs, skip_stop))
  expect results.int_at("travelers.0.total_minutes") == total
  expect results.int_at("travelers.0.skipped.size") == skipped
  expect results.int_at("travelers.0.spent") == spent
  expect cards.text_at("items.2.sent_at") == "2027-03-08T09:30:00+00:00"
  expect cards.text_at("items.2.instruction") == "skip_stop"
  expect cards.text_at("items.2.next_departure.service") == ["Later", "Shortcut"][skipped]
}

test "a penalty that's left out is the race's length, so a missed train wins nothing" {
  with_server(() => {
    Club { race, starts_at, bo, .. } = rivals(round_trip)
    expect bo.get(race).int_at("skip_penalty_minutes") == 21_600
    wait_until(starts_at + day * 16)
    results = sign_up("cy").get("{race}/standings")
    for line in ["travelers.0", "travelers.1"] {
      expect results.int_at("{line}.rank") == 1 and results.int_at("{line}.total_minutes") == 17_040
      expect results.int_at("{line}.spent") == 30 and results.json_at("{line}.skipped") == "[]"
    }
  })
}

test "unless a penalty was sent, no finisher who skips a stop beats the time of one who doesn't" (
  days: RoundTripDays,
  seed: Int,
) {
  var trip = NewRace { ..round_trip, days, seed: "{seed}" }
  trip.delays.percent = 60
  with_server(() => {
    race = rivals(trip).race
    move_clock(day * (7 + days))
    wait(10s)
    results = json.parse(sign_up("cy").get("{race}/standings").body)
    finishers = results.at("travelers").items().filter_map(line => {
      (line.at("skipped").json() != "[]", try line.at("total_minutes").as_int())
    })

    for (has_skipped, total) in finishers {
      if has_skipped { expect finishers.all(((_, other)) => other <= total) }
    }
  })
}

test "a stop is still skipped for a small penalty, or if no route keeps it" {
  (trip, penalty, lines) = each(
    (lenient_round_trip, 1_440, "{hasty_wins},{patient_is_second}"),
    (tight_round_trip, 15_840, "{hasty_wins.replace("2400", "16800")},{patient_gives_up}"),
  )
  with_server(() => {
    Club { race, starts_at, bo, .. } = rivals(trip)
    expect bo.get(race).int_at("skip_penalty_minutes") == penalty
    wait_until(starts_at + day * 16)
    expect sign_up("cy").get("{race}/standings").json_at("travelers") == "[{lines}]"
  })
}

test "a skip's penalty doesn't count as lateness" {
  race = without_service(day_trip, "Later")
  (results, _) = run_day_trip(race, :first_20_at_0830, plan(day_legs, skip_unless_late))
  expect results.json_at("travelers.0.skipped") == `["C"]`
  expect results.int_at("travelers.0.total_minutes") == 2220
}

test "if keeping the stop is better but too late, the instruction fails" {
  race = with_service(day_trip, "Later", later => { later.arrives = time_of_day("12:00") })
  (results, cards) = run_day_trip(race, :first_20_at_0830, plan(day_legs, skip_unless_late))
  expect results.int_at("travelers.0.total_minutes") == 1200
  expect cards.text_at("items.2.instruction") == "wait"
  expect cards.text_at("items.2.next_departure.service") == "Later"
  expect cards.text_at("items.3.next_departure.service") == "Evening"
}

test "a run that's put off past the close is dropped as the transfer ends, or when it was to leave" {
  (late, dropped_at) = each((Late.last_601_at_1010, "10:10"), (Late.last_601_at_1011, "12:00"))
  (results, cards) = run_day_trip(day_trip, late, plan(day_legs))
  expect results.text_at("travelers.0.status") == "finished"
  expect results.int_at("travelers.0.total_minutes") == 1200
  expect results.int_at("travelers.0.spent") == 30
  expect cards.text_at("items.3.sent_at") == "2027-03-08T{dropped_at}:00+00:00"
  expect cards.text_at("items.3.instruction") == "wait"
  expect cards.text_at("items.3.message")
    == "The Last to D was put off too late, so I've made new plans. Next is the Evening to D, on Monday 8 March at 18:00."
}

test "a traveler who drops a run gives up if nothing else can finish" {
  race = without_service(day_trip, "Evening")
  (results, cards) = run_day_trip(race, :last_601_at_1010, plan(day_legs))
  expect results.text_at("travelers.0.status") == "gave_up"
  expect results.int_at("travelers.0.spent") == 20
  expect cards.text_at("items.3.sent_at") == "2027-03-08T10:10:00+00:00"
  expect cards.text_at("items.3.message")
    == "The Last to D was put off too late, and I can't see a way to finish. I'm staying in C."
}

test "a late run is waited for if it arrives in the closing minute" {
  (results, _) = run_day_trip(day_trip, :last_600_at_1010, plan(day_legs))
  expect results.int_at("travelers.0.total_minutes") == 1440
}

test "a run isn't dropped by a traveler who's already aboard" {
  (results, _) = run_day_trip(day_trip, :last_601_at_1201, plan(day_legs))
  expect results.text_at("travelers.0.status") == "out_of_time" and not results.contains(`"leg"`)
  expect results.int_at("travelers.0.spent") == 30
}
