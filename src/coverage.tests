import ./helpers { day, month, outage }

test "a month isn't observed until its last day is complete" {
  expect not Coverage(day("2024-02-28")).during(month("2024-02")).observes("ads")
  expect Coverage(day("2024-02-29")).during(month("2024-02")).observes("ads")
}

fn observes_march(first: Str, last: Str, source: Text? = none) -> Bool {
  outages = [outage(first, last, source)]
  Coverage(day("2024-12-31"), outages).during(month("2024-03")).observes("ads")
}

test "an outage hides each period that it touches, and no other" {
  expect not observes_march("2024-02-20", "2024-03-01")
  expect not observes_march("2024-03-15", "2024-03-15")
  expect not observes_march("2024-03-31", "2024-04-02")
  expect not observes_march("2024-01-01", "9999-12-31")
  expect observes_march("2024-02-01", "2024-02-29")
  expect observes_march("2024-04-01", "2024-04-01")
}

test "an outage of one source leaves the others observed" {
  expect not observes_march("2024-03-15", "2024-03-15", "ads")
  expect observes_march("2024-03-15", "2024-03-15", "search")
}
