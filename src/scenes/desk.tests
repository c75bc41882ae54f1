// The planning desk: previews, suggestions and the least purse.
import json
import tasks
import server/scenarios { Reply, anonymous, day, stored_rows, wait }
import ../delays { Odds }
import ../samples { day_legs, desk_trip, itinerary, moment, plan, with_finish_in_tokyo }
import ../setup { NewRace }
import ./club { Club, enter, organize, post_race, sign_up, wait_until, with_server }

with scenarios

const usual_three: List<Text> = [
  "Direct Flyer 720 90",
  "First Later Last 840 40",
  "First Later Evening 1440 25",
]

// The field that asks to begin with these legs.
fn begin_with(legs: Str) -> Text { "\"begin_with\":{itinerary(legs)}" }

// Writes each suggestion as its legs, its minutes and its fare, as in "Direct Flyer 720 90".
fn suggested(reply: Reply) -> List<Text> {
  List.filled_by(reply.int_at("suggestions.size"), i => {
    at = "suggestions.{i}"
    services = List.filled_by(reply.int_at("{at}.itinerary.size"), leg => {
      reply.text_at("{at}.itinerary.{leg}.service")
    })

    "{services.join(" ")} {reply.int_at("{at}.race_minutes")} {reply.int_at("{at}.fare")}"
  })
}

test "a player can see what their own plan comes to" {
  with_server(() => {
    Club { race, olga, ann, .. } = Club(desk_trip)
    enter(ann, race, plan(day_legs))
    preview = ann.get("{race}/entry/preview")
    expect preview.json_at("itinerary") == ann.get("{race}/entry").json_at("itinerary")
    expect preview.int_at("race_minutes") == 840 and preview.int_at("fare") == 60

    // Each leg is its line on the board, and then some.
    board = ann.get("{race}/departures?date=2027-03-08")
    legs = [
      (1, `"left":90`),
      (2, `"left":60,"spare_minutes":0`),
      (6, `"left":40,"spare_minutes":110`),
    ].map(((line, more)) => board.json_at("departures.{line}").replace("}", ",{more}}"))
    expect preview.json_at("legs") == "[{legs.join(",")}]"

    whole = ann.post("{race}/suggestions", "\{{begin_with(day_legs)}}")
    expect whole.json_at("suggestions") == "[{preview.body}]"

    expect olga.get("{race}/entry/preview").status() == 404
    expect ann.get("/races/unknown/entry/preview").status() == 404
    expect anonymous().get("{race}/entry/preview").status() == 401
  })
}

test "the desk suggests the soonest itinerary, and then ever cheaper ones" {
  with_server(() => {
    Club { race, ann, .. } = Club(desk_trip)
    by_second: List<Text> = [
      "First Second Flyer 720 90",
      "First Second Last 840 60",
      "First Second Evening 1440 45",
    ]
    not_later = begin_with("First/8") + `,"avoid":["Later"]`
    already_chosen = begin_with("First/8 Second/8") + `,"avoid":["Second"],"spare_minutes":21`
    cases: List<(Text, List<Text>)> = [
      ("", usual_three),
      (`"begin_with":[],"avoid":[]`, usual_three),
      (`"budget":90`, usual_three),
      (`"budget":5000`, usual_three),
      (`"budget":89`, usual_three[1..]),
      (`"budget":24`, []),
      (`"limit":1`, usual_three[..1]),
      (`"spare_minutes":20`, usual_three),
      (`"spare_minutes":21`, usual_three[1..]),
      (`"spare_minutes":51`, ["Direct Last 840 60", "Direct Evening 1440 45"]),
      (`"spare_minutes":1000000`, []),
      (not_later, by_second),
      (not_later + `,"spare_minutes":1`, []),
      (already_chosen, by_second[1..]),
      (already_chosen + `,"budget":39`, []),
      (begin_with(day_legs) + `,"budget":60,"spare_minutes":999`, by_second[1..2]),
      (begin_with(day_legs) + `,"budget":59`, []),
    ]

    for (fields, expected) in cases {
      expect suggested(ann.post("{race}/suggestions", "\{{fields}}")) == expected
    }
  })
}

test "the desk refuses bad input, with the field at fault" {
  with_server(() => {
    ann = sign_up("ann")
    race = organize(ann, NewRace { ..desk_trip, purse: 89 })
    for (fields, field) in [
      (begin_with("First/8 Flyer/8"), "begin_with[1]"),
      (begin_with("Direct/8 Flyer/8"), "begin_with[1]"),
      (begin_with("Direct/8 Last/8 Evening/8"), "begin_with[2]"),
      (begin_with("Zeppelin/8"), "begin_with[0].service"),
      (begin_with("First/9"), "begin_with[0].date"),
      (begin_with("First/8 ".repeat(501)), "begin_with"),
      (`"avoid":["Later","Zeppelin"]`, "avoid[1]"),
      (`"avoid":` + json.encode(List.filled(1001, "Later")), "avoid"),
      (`"limit":0`, "limit"),
      (`"limit":11`, "limit"),
      (`"budget":-1`, "budget"),
      (`"budget":1000000001`, "budget"),
      (`"spare_minutes":-1`, "spare_minutes"),
      (`"spare_minutes":1000001`, "spare_minutes"),
    ] {
      reply = ann.post("{race}/suggestions", "\{{fields}}")
      expect reply.status() == 400 and reply.text_at("field") == field
    }

    expect anonymous().post("{race}/suggestions", `{}`).status() == 401
    expect ann.post("/races/unknown/suggestions", `{}`).status() == 404
  })
}

test "a time zone changes a suggestion's local times, and none of its minutes" {
  with_server(() => {
    to_tokyo = with_finish_in_tokyo(desk_trip, "D")
    ann = sign_up("ann")
    reply = ann.post("{organize(ann, to_tokyo)}/suggestions", `{}`)
    expect suggested(reply) == usual_three
    expect reply.text_at("suggestions.0.legs.1.arrives") == "2027-03-08T21:00:00+09:00"
    expect reply.int_at("suggestions.0.legs.1.minutes") == 90
  })
}

test "the desk answers the same at any time, whatever the delays, the seed and others' plans" {
  with_server(() => {
    (olga, ann) = (sign_up("olga"), sign_up("ann"))
    calm = organize(olga, NewRace { ..desk_trip, delays: Odds { percent: 0 }, seed: "calm" })
    stormy = organize(olga, NewRace { ..desk_trip, delays: Odds { percent: 100 } })
    for race in [calm, stormy] { enter(ann, race, plan(day_legs)) }

    enter(olga, stormy, plan("Direct/8 Flyer/8"))
    (suggestions, preview) = (ann.post("{calm}/suggestions", `{}`), ann.get("{calm}/entry/preview"))
    expect suggested(suggestions) == usual_three and preview.int_at("fare") == 60

    for at in ["2027-03-07T23:59:00Z", "2027-03-08T12:00:00Z", "2027-03-10T00:00:00Z"] {
      wait_until(moment(at))
      expect ann.post("{stormy}/suggestions", `{}`).body == suggestions.body
      expect ann.get("{stormy}/entry/preview").body == preview.body
      expect ann.get(stormy).int_at("least_purse") == 25
    }

    expect ann.get("{stormy}/postcards").contains("Missed the Second")
  })
}

test "a suggestion can be entered as it is, and then ends as it said" {
  with_server(() => {
    ann = sign_up("ann")
    race = organize(ann, NewRace { ..desk_trip, delays: Odds { percent: 0 } })
    (reply, chosen) = (ann.post("{race}/suggestions", `{}`), "suggestions.{each(0..3)}")
    expect stored_rows("entries").is_empty()
    entry = "\{\"traveler\":\"Fogg\",\"itinerary\":{reply.json_at("{chosen}.itinerary")}}"
    enter(ann, race, entry)

    wait(day * 8)
    results = ann.get("{race}/standings")
    expect results.int_at("travelers.0.race_minutes") == reply.int_at("{chosen}.race_minutes")
    expect results.int_at("travelers.0.spent") == reply.int_at("{chosen}.fare")
  })
}

test "several members can use the desk at once, even as the race is deleted" {
  with_server(() => {
    members = ["olga", "ann", "bo"].map(name => sign_up(name))
    race = organize(members[0], desk_trip)
    replies = simulate(only: [], () => tasks.map_index(3, i => {
      if i == 0 {
        members[i].delete(race)
      } else {
        members[i].post("{race}/suggestions", "\{\"limit\":{i}}")
      }
    }))

    expect replies[0].status() == 204
    for i in 1..3 {
      expect replies[i].status() == 404 or suggested(replies[i]) == usual_three[..i]
    }
  })
}

test "a race says what the least purse is that could finish it, and whether its own could" {
  with_server(() => {
    (olga, ann) = (sign_up("olga"), sign_up("ann"))
    var dear = copy desk_trip, free = NewRace { ..desk_trip, purse: 0 }
    for edit service in dear.services { service.fare = 1_000_000_000 }
    for edit service in free.services { service.fare = 0 }
    cases: List<(NewRace, Int?, Bool)> = [
      (desk_trip, 25, true),
      (NewRace { ..desk_trip, purse: 25 }, 25, true),
      (NewRace { ..desk_trip, purse: 24 }, 25, false),
      (dear, 2_000_000_000, false),
      (free, 0, true),
      (
        NewRace {
          ..desk_trip,
          services: desk_trip.services.filter(service => service.from != "C"),
        },
        none,
        false,
      ),
    ]

    for (sent, least_purse, can_finish) in cases {
      created = post_race(olga, sent)
      expect created.status() == 201
      race = "/races/{created.text_at("id")}"
      for reply in [created, ann.get(race)] {
        expect reply.json_at("can_finish") == "{can_finish}"
        expect reply.contains("least_purse") == (least_purse is not none)
        expect json.parse(reply.body).at("least_purse").opt_int() == least_purse
      }

      expect suggested(ann.post("{race}/suggestions", `{}`)).is_empty() != can_finish
    }
  })
}
