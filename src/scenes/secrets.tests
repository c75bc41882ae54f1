// Each test runs in two worlds that differ in a secret, and expects outsiders to see the same.
import server/scenarios { Reply, TestClient, anonymous, wait }
import server/two_worlds
import ../samples { plan, stormy_dash, twin_dashes }
import ./club { organize, sign_up, with_server }

with scenarios

fn organize_and_enter(organizer: TestClient, race: Str, if_missed: Str) -> Reply {
  created = organizer.post("/races", race)
  _ = organizer.put("/races/{created.text_at("id")}/entry", plan("Fix", if_missed))
  created
}

test "before the start, nobody else can tell what Ann's plan is" {
  set_time_limit(5m)
  two_worlds.run(with_server, worlds => {
    (olga, ann, bo) = (sign_up("olga"), sign_up("ann"), sign_up("bo"))
    race = organize(olga)
    _ = bo.put("{race}/entry", plan("Fix"))
    _ = worlds.secretly_either(
      owner: ann,
      outsiders: [olga, bo, anonymous()],
      () => ann.put("{race}/entry", plan("Fogg")),
      () => ann.put(
        "{race}/entry",
        plan("Fogg", `{"action":"pay_more"}`).replace("Local", "Arrow"),
      ),
    )
  })
}

// Both plans begin with the Packet, which is late. In one world Ann then misses the Local and
// replans, at minute 231. In the other she's waiting for the Arrow, which leaves at minute 300.
test "during the race, nobody else can tell what Ann means to do next" {
  set_time_limit(5m)
  two_worlds.run(with_server, worlds => {
    (olga, ann, bo) = (sign_up("olga"), sign_up("ann"), sign_up("bo"))
    race = organize(olga, stormy_dash)
    _ = bo.put("{race}/entry", plan("Fix"))
    _ = worlds.secretly_either(
      owner: ann,
      outsiders: [olga, bo, anonymous()],
      () => ann.put("{race}/entry", plan("Fogg", `{"action":"wait"}`)),
      () => ann.put(
        "{race}/entry",
        plan("Fogg", `{"action":"pay_more"}`).replace("Local", "Arrow"),
      ),
    )

    wait(1h)
    for _ in 0..8 {
      wait(30m)
      expect bo.get("{race}/standings").int_at("travelers.size") == 2
    }

    outsiders = [olga, bo, anonymous()]
    expect outsiders.map(outsider => outsider.delete(race).status()) == [409, 403, 401]
    expect outsiders.map(outsider => outsider.delete("{race}/entry").status()) == [404, 409, 401]
  })
}

test "nobody can tell two seeds apart until a delay that differs is announced" {
  set_time_limit(5m)
  two_worlds.run(with_server, worlds => {
    (olga, ann) = (sign_up("olga"), sign_up("ann"))

    // Not even Olga can read the seed, so her own entry is how she tells the worlds apart.
    created = worlds.secretly_either(
      owner: olga,
      outsiders: [ann],
      () => organize_and_enter(olga, twin_dashes[0], ""),
      () => organize_and_enter(olga, twin_dashes[1], `{"action":"wait"}`),
    )

    race = "/races/{created.text_at("id")}"
    expect ann.put("{race}/entry", plan("Fogg", `{"action":"pay_more"}`)).status() == 204
    for _ in 0..9 {
      wait(30m)
      for part in ["", "/departures?date=2027-03-01", "/postcards", "/standings"] {
        expect ann.get(race + part).status() == 200
      }
    }

    expect ann.get("{race}/postcards").contains("made new plans. Next is the Arrow")
    expect ann.delete(race).status() == 403 and ann.delete("{race}/entry").status() == 409
  })
}
