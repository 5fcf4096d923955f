import ./helpers { customer, day, month, outage }

// Returns how many stayed, lapsed, returned, were still away and weren't observed in March.
fn in_march(coverage: Coverage) -> List<Size> {
  everyone = [
    customer("ads", "2024-01-05", ["2024-02-29", "2024-03-01", "2024-03-02"]),
    customer("search", "2024-02-29", ["2024-03-31"]),
    customer("ads", "2024-02-05"),
    customer("search", "2024-01-05", ["2024-03-09"]),
    customer("search", "2024-01-05", ["2024-04-01"]),
    customer("ads", "2024-03-01", ["2024-02-01"]),  // This one is new, so makes no move.
  ]
  movement = Movement.between(month("2024-02"), month("2024-03"), everyone, coverage, min_visits: 1)
  Move.all.map(move => movement.count(move))
}

test "each earlier customer makes one move" {
  expect in_march(Coverage(day("2024-03-31"))) == [2, 1, 1, 1, 0]
}

test "nobody lapses in an unfinished month" {
  expect in_march(Coverage(day("2024-03-30"))) == [0, 0, 0, 0, 5]
}

test "an outage in either month hides the moves of its source" {
  down = each("2024-02-01", "2024-03-31")
  outages = [outage(down, down, "ads")]
  expect in_march(Coverage(day("2024-03-31"), outages)) == [1, 0, 1, 1, 2]
}
