// Entering a race, and changing or withdrawing the entry.
import server/scenarios { move_clock, wait }
import ../samples { dash, dash_legs, pay_more, plan, ring, ring_legs }
import ./club { Club, enter, organize, sign_up, with_server }

with scenarios

test "a player can change or withdraw an entry until the race starts" {
  with_server(() => {
    Club { race, ann, bo, .. } = Club(dash)
    entry = "{race}/entry"
    final_plan = plan(dash_legs, `{"action":"pay_more","max_extra":5}`, "Aouda")
    enter(ann, race, plan(dash_legs))
    enter(ann, race, final_plan)
    expect bo.get(entry).status() == 404
    enter(bo, race, plan(dash_legs, traveler: "Fix"))
    expect bo.delete(entry).status() == 204
    expect bo.get(race).int_at("entries") == 1

    wait(1h)
    for reply in [
      ann.put(entry, plan(dash_legs)),
      ann.delete(entry),
      bo.put(entry, plan(dash_legs, traveler: "Fix")),
    ] {
      expect reply.status() == 409 and reply.text_at("error") == "race_started"
    }

    expect ann.get(entry).body == final_plan
  })
}

test "a plan that can't work is refused" {
  with_server(() => {
    Club { race, ann, .. } = Club(dash)
    expect ann.put("{race}/entry", plan("Packet/1 Sleeper/1 Sleeper/1")).text_at("field")
      == "itinerary[1]"
    expect ann.put("{race}/entry", plan(dash_legs, `{"action":"wait","max_extra":5}`)).status()
      == 400
    expect ann.put("{race}/entry", plan(dash_legs, `{"action":"fly"}`)).status() == 400
    expect ann.put("/races/unknown/entry", plan(dash_legs)).status() == 404
    expect ann.get("{race}/entry").status() == 404
  })
}

test "an entry has at most five instructions" {
  with_server(() => {
    Club { race, ann, .. } = Club(dash)
    enter(ann, race, plan(dash_legs, List.filled(5, pay_more).join(",")))
    refused = ann.put("{race}/entry", plan(dash_legs, List.filled(6, pay_more).join(",")))
    expect refused.status() == 400 and refused.text_at("field") == "if_missed"
    expect ann.get("{race}/entry").int_at("if_missed.size") == 5
  })
}

test "an entry has at most 500 legs, even if the race takes more" {
  with_server(() => {
    ann = sign_up("ann")
    enter(ann, organize(ann, ring(500)), plan(ring_legs(500)))
    refused = ann.put("{organize(ann, ring(501))}/entry", plan(ring_legs(501)))
    expect refused.status() == 400 and refused.text_at("field") == "itinerary"
  })
}

test "a race that has started stays shut if the machine's clock is set back" {
  with_server(() => {
    Club { race, ann, .. } = Club(dash)
    enter(ann, race, plan(dash_legs))
    wait(3h)
    move_clock(-150m)
    expect ann.get("{race}/standings").text_at("phase") == "running"
    expect ann.put("{race}/entry", plan(dash_legs, traveler: "Fix")).status() == 409
    expect ann.delete("{race}/entry").status() == 409
  })
}
