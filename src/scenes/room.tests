// RACE_ROOM, which limits the size of all the stored races together.
import tasks
import server/scenarios { TestClient, anonymous, day, run_command, start, stored_rows, wait }
import ../main
import ../samples { dash, dash_legs, plan }
import ../setup { NewRace }
import ./club { enter, organize, post_race, sign_up, with_server }

with scenarios

const no_room = "The server has no room for this race."

fn dash_of(days: Int) -> NewRace { NewRace { ..dash, days } }

type SmallRoom = Int where 1 <= it <= 40
type FewServices = Int where 0 <= it <= 4
type FewDays = Int where 1 <= it <= 5
type Batch = List<(FewServices, FewDays)> where 1 <= it.size <= 3
type RoomStep = send_at_once(Batch) | delete_one | restart_with(SmallRoom) | two_days_pass
type RoomSteps = List<RoomStep> where it.size <= 5

test "a race is refused if there's no room, and those that are stored go on" {
  with_server(() => {
    start(["RACE_ROOM=100"])
    (olga, ann) = (sign_up("olga"), sign_up("ann"))
    long = organize(olga, dash_of(days: 15))
    refused = post_race(ann, dash_of(days: 11))
    expect refused.status() == 409 and refused.text_at("message") == no_room
    short = organize(ann, dash_of(days: 10))
    expect post_race(ann, NewRace { ..dash, starts_at: dash.starts_at - 2h }).text_at("field")
      == "starts_at"

    start(["RACE_ROOM=10"])
    expect post_race(ann, dash_of(days: 1)).text_at("message") == no_room
    for race in [long, short] { enter(ann, race, plan(dash_legs)) }

    wait(day * 11)
    expect ann.get("{short}/standings").int_at("travelers.0.rank") == 1
    expect ann.get(short).text_at("phase") == "over" and ann.delete(short).status() == 204
    wait(day * 5)
    expect ann.get("{long}/standings").int_at("travelers.0.rank") == 1
    expect ann.get(long).text_at("phase") == "over"
  })
}

test "the server doesn't start unless RACE_ROOM is a whole number in range" {
  scenarios.run(main.main, autostart: false, () => {
    for room in ["0", "-1", "1000000001", "1.5", "lots", ""] {
      ended = run_command("RACE_ROOM={room}")
      expect ended.exit_code == 2 and ended.stderr.contains("RACE_ROOM")
    }

    for room in [1, 1_000_000_000] {
      start(["RACE_ROOM={room}"])
      expect anonymous().get("/healthz").status() == 200
    }
  })
}

test "a member with too many races is told so, even if there's also no room" {
  scenarios.run(main.main, settings: ["RACE_ROOM=80"], () => {
    olga = sign_up("olga")
    for _ in 0..20 { _ = organize(olga, dash_of(days: 1)) }
    expect post_race(olga, dash).text_at("message") == "You have too many races."
  })
}

test "races are accepted just when they fit, whoever sends them and however many at once" (
  first_room: SmallRoom,
  steps: RoomSteps,
  last: Batch,
) {
  set_time_limit(5m)
  scenarios.run(main.main, settings: ["RACE_ROOM={first_room}"], () => {
    members = ["olga", "ann", "bo"].map(name => sign_up(name))
    var room = first_room, stored = List<(TestClient, Text, Int)>()
    for step in steps + [:send_at_once(last)] {
      match step {
        :send_at_once(batch) => {
          replies = tasks.map_index(batch.size, i => {
            var race = dash_of(days: batch[i].1)
            race.starts_at = Clock.now() + 1h
            race.services = race.services[..batch[i].0]
            post_race(members[i], race)
          })

          sizes = batch.map(((services, days)) => services * days)
          for i, reply in replies {
            if reply.status() == 201 { stored.push((members[i], reply.text_at("id"), sizes[i])) }
          }

          used = stored.sum(((_, _, size)) => size)
          for i, reply in replies {
            if reply.status() == 201 {
              expect used <= room
            } else {
              expect reply.status() == 409 and reply.text_at("message") == no_room
              expect used + sizes[i] > room
            }
          }
        }
        :delete_one => if stored.pop() is some((organizer, id, _)) {
          expect organizer.delete("/races/{id}").status() == 204
        }
        :restart_with(new_room) => {
          start(["RACE_ROOM={new_room}"])
          room = new_room
        }
        :two_days_pass => wait(day * 2, jumps: 2)
      }
    }

    expect stored_rows("races").size == stored.size
  })
}
