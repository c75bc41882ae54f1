// How long a race is kept, and who can remove it.
import tasks
import server/scenarios { day, kill, start, stored_rows, wait }
import ../samples { dash, dash_legs, day_legs, day_trip, plan, round_trip }
import ./club {
  Club, Day, enter, leave, log_in, organize, rivals, set_clock, sign_up, wait_until, with_server,
}

with scenarios

type Event =
  | olga_leaves
  | ann_leaves
  | olga_deletes
  | clock_set_to(Day)
  | outage_until(Day)
  | week_passes

type Events = List<Event> where it.size <= 6

// Ann has entered Olga's race. Checks that it stays for as long as either needs it, and no longer.
// Ann needs it for a week from its close, or from when the server could first show her result.
fn check_lifetime(events: Events) {
  with_server(() => {
    Club { race, ann, .. } = Club(dash)
    enter(ann, race, plan(dash_legs))

    var has_olga = true, has_ann = true, is_deleted = false, today = 0, latest = 0, week_ends = 10
    for event in events + [:clock_set_to(10), :clock_set_to(20), :week_passes] {
      match event {
        :olga_leaves => if has_olga {
          leave(log_in("olga"))
          _ = sign_up("olga")  // Someone else takes her name.
          has_olga = false
        }
        :ann_leaves => if has_ann {
          leave(log_in("ann"))
          has_ann = false
        }
        :olga_deletes => if has_olga and not is_deleted {
          is_deleted = not has_ann or today >= week_ends
          expect log_in("olga").delete(race).status() == if is_deleted { 204 } else { 409 }
        }
        :clock_set_to(number) | :outage_until(number) => {
          if event is :outage_until(_) { kill() }
          set_clock(dash.starts_at + day * number)
          if event is :outage_until(_) { start([]) }
          today = number
        }
        :week_passes => {
          today += 7
          set_clock(dash.starts_at + day * today)
        }
      }

      if has_ann and latest == 0 { week_ends = max(3, today) + 7 }
      latest = max(latest, today)
      wait(10s)
      status = log_in("bo").get(race).status()
      if not is_deleted and (has_olga or (has_ann and latest < week_ends)) {
        expect status == 200
      } else if is_deleted or today >= week_ends {
        expect status == 404
        for name in "races setups entries journeys postcards discarded".words() {
          expect stored_rows(name).is_empty()
        }
      }
    }
  })
}

test "an organizer can delete a race that's empty, or a week past its close" {
  with_server(() => {
    (olga, ann) = (sign_up("olga"), sign_up("ann"))
    (empty, entered) = (organize(olga), organize(olga))
    enter(ann, entered, plan(dash_legs))
    expect ann.delete(empty).status() == 403 and olga.delete(empty).status() == 204
    wait(day * 10)
    expect olga.delete(entered).status() == 409
    wait(1h)
    expect olga.delete(entered).status() == 204
    wait(1m)
    for part in ["", "/entry", "/postcards", "/standings"] {
      expect ann.get(entered + part).status() == 404
    }
  })
}

test "an organizer is told why a race that another has entered can't be deleted" {
  with_server(() => {
    Club { race, olga, ann, .. } = Club(dash)
    enter(ann, race, plan(dash_legs))
    refused = olga.delete(race)
    expect refused.status() == 409 and refused.text_at("error") == "race_in_use"
    expect refused.text_at("message")
      == "a race with entries is kept until a week after it closes and its results are in"
  })
}

test "when a race is entered and deleted at once, just one of the two succeeds" {
  with_server(() => {
    Club { race, olga, ann, .. } = Club(dash)
    statuses = simulate(only: [], () => tasks.map_index(2, i => {
      if i == 0 {
        ann.put("{race}/entry", plan(dash_legs)).status()
      } else {
        olga.delete(race).status()
      }
    }))

    expect statuses == [204, 409] or statuses == [404, 204]
  })
}

test "a race outlasts its organizer's account, and a player who leaves takes only their traveler" {
  with_server(() => {
    (olga, ann, bo) = (sign_up("olga"), sign_up("ann"), sign_up("bo"))
    (empty, race) = (organize(olga), organize(olga))
    for player in [ann, bo] { enter(player, race, plan(dash_legs)) }
    wait(3h)
    leave(olga)
    leave(bo)
    wait(day)
    expect ann.get(empty).status() == 404 and ann.get(race).int_at("entries") == 1
    results = ann.get("{race}/standings")
    expect results.int_at("travelers.size") == 1 and results.int_at("travelers.0.rank") == 1
    expect ann.get("{race}/postcards").int_at("items.size") == 4
  })
}

test "an organizer who was a race's only player takes it with them" {
  with_server(() => {
    olga = sign_up("olga")
    race = organize(olga)
    enter(olga, race, plan(dash_legs))
    leave(olga)
    wait(5m)
    expect sign_up("ann").get(race).status() == 404
  })
}

test "a race whose organizer has left goes a week after it closes" {
  with_server(() => {
    (olga, ann) = (sign_up("olga"), sign_up("ann"))
    (orphan, kept) = (organize(olga, day_trip), organize(sign_up("bo"), day_trip))
    for race in [orphan, kept] { enter(ann, race, plan(day_legs)) }

    leave(olga)

    parts = ["", "/entry", "/postcards", "/standings"]
    wait_until(day_trip.starts_at + day * 8 - 1m)
    for part in parts { expect ann.get(orphan + part).status() == 200 }

    is_down = each(false, true)
    if is_down { kill() }
    wait(110s)
    if is_down { start([]) }
    wait(10s)
    for part in parts {
      expect ann.get(orphan + part).status() == 404 and ann.get(kept + part).status() == 200
    }

    expect ann.get("/races").int_at("items.size") == 1
    expect stored_rows("entries").size == 1  // which is what her quota counts
  })
}

test "a race's week counts from its last result, if an outage put that off" {
  has_organizer = each(false, true)
  with_server(() => {
    Club { race, starts_at, .. } = rivals(round_trip)
    wait_until(starts_at + 1h)
    if not has_organizer { leave(log_in("olga")) }
    wait_until(starts_at + day * 2)
    kill()
    wait_until(starts_at + day * 23)
    start([])
    wait(10s)
    expect log_in("ann").get(race).text_at("phase") == "over"

    // Once begun, the week runs on while the server is down.
    kill()
    wait_until(starts_at + day * 30 - 1m)
    start([])
    (ann, parts) = (log_in("ann"), ["", "/standings", "/postcards"])
    for part in parts { expect ann.get(race + part).status() == 200 }
    if has_organizer {
      expect log_in("olga").delete(race).text_at("error") == "race_in_use"
    }

    wait(2m)
    if has_organizer { expect log_in("olga").delete(race).status() == 204 }
    for part in parts { expect ann.get(race + part).status() == 404 }
  })
}

test "a race's week counts from its close, if its results were in by then" {
  with_server(() => {
    Club { race, starts_at, .. } = rivals(round_trip)
    wait_until(starts_at + 1h)
    leave(log_in("olga"))
    (goes_down, phase) = each((day * 13, "running"), (day * 15 + 2m, "over"))
    wait_until(starts_at + goes_down)
    expect log_in("ann").get(race).text_at("phase") == phase
    kill()
    wait_until(starts_at + day * 23)
    start([])
    wait(10s)
    expect log_in("ann").get(race).status() == 404
  })
}

test "nothing is left of a race once its organizer and its week are gone" (events: Events) {
  check_lifetime(events)
}

test "a race still goes if its organizer leaves while the clock is set back" {
  check_lifetime([:clock_set_to(1), :clock_set_to(11), :clock_set_to(9), :olga_leaves])
}

test "a race that ran only after an outage has its week, whenever its organizer leaves" {
  check_lifetime(each([:olga_leaves, :outage_until(11)], [:outage_until(11), :olga_leaves]))
}

test "a race goes if its organizer leaves just as its week ends" {
  with_server(() => {
    Club { race, olga, ann, .. } = Club(dash)
    enter(ann, race, plan(dash_legs))
    wait(day)
    kill()
    wait(day * 10)
    simulate(only: [], () => {
      start([])  // The race's close and the end of its week are both due now.
      leave(olga)
    })

    wait(1m)
    expect ann.get(race).status() == 404 and stored_rows("postcards").is_empty()
  })
}
