// The `leg` in a line of the standings.
import json
import time
import server/scenarios { TestClient, kill, start, wait }
import ../samples {
  day_legs, day_trip, moment, plan, short_legs, short_trip, with_finish_in_tokyo, with_late,
  without_service,
}
import ../setup { NewRace }
import ./club { Club, enter, wait_until, with_server }

with scenarios

const first_on_time = `{"service":"First","kind":"train","date":"2027-03-08","from":"A","to":"B","departs":"2027-03-08T08:00:00+00:00","arrives":"2027-03-08T09:00:00+00:00","minutes":60,"delay_minutes":0,"fare":10}`

const first_late = `{"service":"First","kind":"train","date":"2027-03-08","from":"A","to":"B","departs":"2027-03-08T08:00:00+00:00","arrives":"2027-03-08T09:40:00+00:00","minutes":100,"delay_minutes":40,"fare":10}`

const later_on_time = `{"service":"Later","kind":"train","date":"2027-03-08","from":"B","to":"C","departs":"2027-03-08T11:00:00+00:00","arrives":"2027-03-08T12:00:00+00:00","minutes":60,"delay_minutes":0,"fare":10}`

const later_late = `{"service":"Later","kind":"train","date":"2027-03-08","from":"B","to":"C","departs":"2027-03-08T11:48:00+00:00","arrives":"2027-03-08T12:48:00+00:00","minutes":60,"delay_minutes":48,"fare":10}`

// Ann has entered this race, and Bo hasn't.
fn with_ann_in(trip: NewRace = short_trip, legs: Str = short_legs) -> Club {
  club = Club(trip)
  enter(club.ann, club.race, plan(legs))
  club
}

// Waits until a second after this time on the race's first day, in UTC.
fn Club.wait_until_after(self, clock_time: Str) {
  wait_until(moment("{time.date(@starts_at)}T{clock_time}:01Z"))
}

// Returns Ann's line as the member sees it at that time.
fn Club.line_at(self, clock_time: Str, member: TestClient) -> json.Doc {
  @wait_until_after(clock_time)
  json.parse(member.get("{@race}/standings").json_at("travelers.0"))
}

fn leg_in(line: json.Doc) -> Text? { line.root().get("leg").map(leg => leg.json()) }

fn Club.board_line(self, index: Int) -> Text {
  @bo.get("{@race}/departures?date={time.date(@starts_at)}").json_at("departures.{index}")
}

test "any member sees the run that a traveler is aboard, as the board has it" {
  with_server(() => {
    club = with_ann_in()
    for (at, leg) in [
      ("08:30", first_on_time),
      ("08:41", first_on_time),
      ("08:42", first_late),
      ("08:45", first_late),
    ] {
      line = club.line_at(at, club.bo)
      expect line.at("location").text() == "A" and line.at("aboard").text() == "First"
      expect line.at("leg").json() == leg and club.board_line(0) == leg
    }
  })
}

test "only its player sees the run that a traveler is waiting for, unless they'll miss it" {
  with_server(() => {
    club = with_ann_in()
    cases: List<(Text, Text, Text?)> = [
      ("07:00", "A", first_on_time),
      ("09:45", "B", none),
      ("09:49", "B", none),
      ("09:50", "B", later_on_time),
      ("10:00", "B", later_on_time),
      ("10:13", "B", later_on_time),
      ("10:30", "B", later_late),
      ("11:47", "B", later_late),
    ]

    for (at, city, leg) in cases {
      line = club.line_at(at, club.ann)
      expect line.at("status").text() == "waiting" and line.at("location").text() == city
      expect leg_in(line) == leg and not line.at("aboard").has_value()
      for other in [club.olga, club.bo] {
        expect club.line_at(at, other).json() == line.json().replace(",\"leg\":{leg else ""}", "")
      }
    }
  })
}

test "a run that's to be dropped is the leg until the traveler has replanned" {
  with_server(() => {
    club = with_ann_in(with_late(day_trip, :last_601_at_1011), day_legs)
    expect club.line_at("11:59", club.ann).at("leg").at("delay_minutes").int() == 601
    expect club.line_at("12:00", club.ann).at("leg").at("service").text() == "Evening"
  })
}

test "whatever the delays, each leg is on the board, and is shown to those who may see it" (
  seed: Int,
) {
  with_server(() => {
    club = with_ann_in(NewRace { ..short_trip, seed: "{seed}" })
    enter(club.bo, club.race, plan("First/8 Later/8"))
    club.wait_until_after("07:00")
    for _ in 0..21 {
      board = List.filled_by(3, index => club.board_line(index))
      for (name, member) in [("ann", club.ann), ("bo", club.bo)] {
        standings = json.parse(member.get("{club.race}/standings").body)
        for line in standings.at("travelers").items() {
          leg = line.get("leg")
          if leg is some(run) { expect board.has(run.json()) }
          if line.at("status").text() != "waiting" or line.at("agent").text() != name {
            expect line.at("leg").at("service").as_text() == line.at("aboard").as_text()
          } else if leg is some(run) {
            expect run.at("from").text() == line.at("location").text()
          }
        }
      }

      wait(20m)
    }
  })
}

test "a leg outlasts a restart, and is gone at the finish" {
  with_server(() => {
    club = with_ann_in()
    line = club.line_at("12:00", club.olga)
    expect line.at("status").text() == "aboard" and line.at("leg").json() == later_late
    kill()
    start([])
    expect club.line_at("12:00", club.olga).json() == line.json()
    expect club.line_at("13:00", club.ann).json()
      == `{"rank":1,"traveler":"Fogg","agent":"ann","status":"finished","location":"C","stops_visited":1,"skipped":[],"spent":20,"race_minutes":768,"total_minutes":768}`
  })
}

test "a time zone changes a leg's local times, and none of its minutes" {
  with_server(() => {
    club = with_ann_in(with_finish_in_tokyo(short_trip, "C"))
    expect club.line_at("12:00", club.ann).at("leg").json()
      == later_late.replace("12:48:00+00:00", "21:48:00+09:00")
  })
}

test "a traveler who has given up has no leg" {
  with_server(() => {
    club = with_ann_in(without_service(short_trip, "Later"))
    line = club.line_at("10:00", club.ann)
    expect line.at("status").text() == "gave_up" and leg_in(line) is none
    expect club.ann.get("{club.race}/postcards").text_at("items.2.sent_at")
      == "2027-03-08T09:50:00+00:00"
  })
}
