import ./coverage { Coverage, Outage }
import ./helpers { customer, day, days, outage }

// In each month, the customer from search comes back, and the one from ads doesn't.
fn steady_months(outages: [Outage]) -> List<Comparison> {
  everyone = [1, 2, 3, 4].flat_map(month => [
    customer("search", "2024-0{month}-10", ["2024-0{month + 1}-20"]),
    customer("ads", "2024-0{month}-10"),
  ])
  at_age(Study(:month, everyone, Coverage(day("2024-05-15"), outages), min_visits: 1), 1)
}

fn summary(comparison: Comparison) -> Text {
  "{comparison.earlier} {comparison.split.before}, {comparison.later} {comparison.split.after}"
}

test "a group whose month is unfinished isn't compared" {
  expect steady_months([]).map(summary)
    == ["2024-01 50.0, 2024-02 50.0", "2024-02 50.0, 2024-03 50.0"]
}

test "a group that an outage hides is passed over" {
  outages = [outage("2024-03-05", "2024-03-05")]
  expect steady_months(outages).map(summary) == ["2024-01 50.0, 2024-03 50.0"]
}

test "one source's outage doesn't look like a change of mix" {
  outages = [outage("2024-03-05", "2024-03-05", "search")]
  found = steady_months(outages)
  expect found.map(summary) == ["2024-01 0.0, 2024-02 0.0", "2024-02 0.0, 2024-03 0.0"]
  expect found.all(comparison => comparison.is_partial())
}

test "on chosen days, each member counts once, and other days don't count" {
  everyone = [
    customer("ads", "2024-01-10", ["2024-02-01", "2024-02-07", "2024-02-15"]),
    customer("ads", "2024-01-10", ["2024-01-31", "2024-02-08", "2024-03-01"]),
    customer("search", "2024-02-10", ["2024-03-21"]),
    customer("ads", "2024-02-15", ["2024-02-15", "2024-03-22"]),
  ]
  study = Study(:month, everyone, Coverage(day("2024-03-31")), min_visits: 1)
  before = [days("2024-02-01", "2024-02-07"), days("2024-02-15", "2024-02-21")]
  after = [days("2024-03-01", "2024-03-07"), days("2024-03-15", "2024-03-21")]

  found = on_days(study, study.cohorts[0], before, study.cohorts[1], after)
  expect summary(found) == "2024-01 50.0, 2024-02 50.0"
  expect found.sources == [
    SourceChange {
      source: "ads",
      before: Retention { active: 1, observed: 2 },
      after: Retention { active: 0, observed: 1 },
    },
    SourceChange {
      source: "search",
      before: Retention {},
      after: Retention { active: 1, observed: 1 },
    },
  ]
}
