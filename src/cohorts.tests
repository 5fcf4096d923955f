import ./helpers { customer, day, month, outage }

test "customers are grouped by the ISO week of their sign-up, oldest first" {
  weeks = Timeline.between(:week, day("2020-12-31"), day("2021-01-31"))
  ann = customer("ads", "2021-01-11")
  bob = customer("ads", "2021-01-03")
  cy = customer("search", "2020-12-31")
  expect group([ann, bob, cy], weeks)
    == [Cohort { start: 0, members: [bob, cy] }, Cohort { start: 2, members: [ann] }]
  expect group([], weeks).is_empty()
}

fn in_february(coverage: Coverage) -> Retention {
  members = [
    customer("ads", "2024-01-05", ["2024-02-01", "2024-02-02"]),
    customer("ads", "2024-01-05"),
    customer("search", "2024-01-05", ["2024-02-29"]),
  ]
  retention(members, month("2024-02"), coverage, min_visits: 1)
}

test "a customer who is active twice counts once" {
  expect in_february(Coverage(day("2024-02-29"))) == Retention { active: 2, observed: 3 }
}

test "nobody is counted in an unfinished month" {
  expect in_february(Coverage(day("2024-02-28"))) == Retention {}
}

test "an outage leaves out its source's customers, even those who were seen" {
  outages = [outage("2024-02-10", "2024-02-10", "ads")]
  expect in_february(Coverage(day("2024-02-29"), outages)) == Retention { active: 1, observed: 1 }
}
