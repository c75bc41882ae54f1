// Each test runs in two worlds that differ in a secret, and expects outsiders to see the same.
import server/scenarios { Reply, TestClient, anonymous, wait }
import server/two_worlds
import ../samples { dash, dash_legs, just_wait, pay_more, plan, stormy_dash, twin_dashes }
import ../setup { NewRace }
import ./club { Club, enter, post_race, sign_up, with_server }

with scenarios

const by_arrow = "Packet/1 Arrow/1 Sleeper/1"

fn organize_and_enter(organizer: TestClient, race: NewRace, if_missed: Str) -> Reply {
  created = post_race(organizer, race)
  _ = organizer.put("/races/{created.text_at("id")}/entry", plan(dash_legs, if_missed, "Fix"))
  created
}

test "before the start, nobody else can tell what Ann's plan is" {
  set_time_limit(5m)
  two_worlds.run(with_server, worlds => {
    Club { race, olga, ann, bo, .. } = Club(dash)
    enter(bo, race, plan(dash_legs, traveler: "Fix"))
    _ = worlds.secretly_either(
      owner: ann,
      outsiders: [olga, bo, anonymous()],
      () => ann.put("{race}/entry", plan(dash_legs)),
      () => ann.put("{race}/entry", plan(by_arrow, pay_more)),
    )
  })
}

// Both plans begin with the Packet, which is late. In one world Ann then misses the Local and
// replans, at minute 231. In the other she's waiting for the Arrow, which leaves at minute 300.
test "during the race, nobody else can tell what Ann means to do next" {
  set_time_limit(5m)
  two_worlds.run(with_server, worlds => {
    Club { race, olga, ann, bo, .. } = Club(stormy_dash)
    enter(bo, race, plan(dash_legs, traveler: "Fix"))
    _ = worlds.secretly_either(
      owner: ann,
      outsiders: [olga, bo, anonymous()],
      () => ann.put("{race}/entry", plan(dash_legs, just_wait)),
      () => ann.put("{race}/entry", plan(by_arrow, pay_more)),
    )

    wait(1h)
    for _ in 0..8 {
      wait(30m)
      expect bo.get("{race}/standings").int_at("travelers.size") == 2
    }

    outsiders = [olga, bo, anonymous()]
    expect outsiders.map(outsider => outsider.delete(race).status()) == [409, 403, 401]
    expect outsiders.map(outsider => outsider.delete("{race}/entry").status()) == [404, 409, 401]
  })
}

test "nobody can tell two seeds apart until a delay that differs is announced" {
  set_time_limit(5m)
  two_worlds.run(with_server, worlds => {
    (olga, ann) = (sign_up("olga"), sign_up("ann"))

    // Not even Olga can read the seed, so her own entry is how she tells the worlds apart.
    created = worlds.secretly_either(
      owner: olga,
      outsiders: [ann],
      () => organize_and_enter(olga, twin_dashes[0], ""),
      () => organize_and_enter(olga, twin_dashes[1], just_wait),
    )

    race = "/races/{created.text_at("id")}"
    enter(ann, race, plan(dash_legs, pay_more))
    for _ in 0..9 {
      wait(30m)
      for part in ["", "/departures?date=2027-03-01", "/postcards", "/standings"] {
        expect ann.get(race + part).status() == 200
      }
    }

    expect ann.get("{race}/postcards").contains("made new plans. Next is the Arrow")
    expect ann.delete(race).status() == 403 and ann.delete("{race}/entry").status() == 409
  })
}
