// These tests find every route by themselves. Those of each feature are in src/scenes.
import server/access_test { Customer }
import server/request_search
import server/scenarios { day, wait }
import ./samples { next_weeks_dash_legs, plan, stormy_dash }
import ./scenes/club { enter, organize, sign_up, with_server }
import ./setup { NewRace }

// A member with an entry in one race that's running, and in one that's still open. The races use
// every optional field, so that the generated requests do too.
fn set_up_customer(name: Str) -> Customer {
  member = sign_up(name)
  for lead in [2s, day] {
    race = NewRace { ..stormy_dash, starts_at: Clock.now() + lead, days: 14 }
    next_week = plan(next_weeks_dash_legs, traveler: "{name}'s traveler")
    path = organize(member, race)
    enter(member, path, next_week)
    expect member.get("{path}/departures?date=2027-03-08&city=Dover").status() == 200
    wishes = `{"begin_with":[{"service":"Packet","date":"2027-03-08"}],"budget":150,"spare_minutes":0,"avoid":["Arrow"],"limit":3}`
    expect member.post("{path}/suggestions", wishes).int_at("suggestions.size") == 1
  }

  wait(2m)
  Customer { people: [member] }
}

test "each route keeps players apart" with scenarios {
  set_time_limit(5m)
  access_test.run(with_server, set_up_customer, [
    // Races and their standings are for every member to see, and any member may plan for one
    // or enter it.
    :shared_reply("GET /races"),
    :shared_input("GET /races/:id", "id"),
    :shared("GET /races/:id/departures"),
    :shared_input("GET /races/:id/standings", "id"),
    :shared("POST /races/:id/suggestions"),
    :shared_input("PUT /races/:id/entry", "id"),
  ])
}

test "no sequence of requests breaks a rule" (seed: request_search.Seed) with scenarios {
  request_search.run(with_server, seed, set_up_customer)
}
