fn entrant(traveler: Str, total_minutes: Int?, spent: Int, stops_visited: Int = 2) -> Standing {
  Standing {
    traveler,
    agent: "",
    status: "",
    location: "",
    stops_visited,
    skipped: [],
    spent,
    total_minutes,
  }
}

test "finishers rank by time and then by spending, and a dead heat shares its rank" {
  var travelers: List<Standing> = [
    entrant("behind", none, 0, stops_visited: 0),
    entrant("slow", 200, 1),
    entrant("lavish", 100, 9),
    entrant("ahead", none, 5, stops_visited: 1),
    entrant("thrifty", 100, 5),
    entrant("twin", 100, 5),
  ]

  rank(edit travelers)
  expect travelers.map(shown => "{shown.rank else 0} {shown.traveler else ""}")
    == ["1 thrifty", "1 twin", "3 lavish", "4 slow", "0 ahead", "0 behind"]
}
