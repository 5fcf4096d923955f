import ./coverage { Coverage, Outage }
import ./helpers { customer, day }

// In each month, the customer from search comes back, and the one from ads doesn't.
fn steady_months(outages: [Outage]) -> List<Comparison> {
  everyone = [1, 2, 3, 4].flat_map(month => [
    customer("search", "2024-0{month}-10", ["2024-0{month + 1}-20"]),
    customer("ads", "2024-0{month}-10"),
  ])
  at_age(Study(:month, everyone, Coverage { through: day("2024-05-15"), outages }), 1)
}

fn summary(comparison: Comparison) -> Text {
  "{comparison.earlier} {comparison.split.before}, {comparison.later} {comparison.split.after}"
}

test "a group whose month is unfinished isn't compared" {
  expect steady_months([]).map(summary)
    == ["2024-01 50.0, 2024-02 50.0", "2024-02 50.0, 2024-03 50.0"]
}

test "a group that an outage hides is passed over" {
  outage = Outage { first: day("2024-03-05"), last: day("2024-03-05") }
  expect steady_months([outage]).map(summary) == ["2024-01 50.0, 2024-03 50.0"]
}

test "one source's outage doesn't look like a change of mix" {
  outage = Outage { first: day("2024-03-05"), last: day("2024-03-05"), source: "search" }
  found = steady_months([outage])
  expect found.map(summary) == ["2024-01 0.0, 2024-02 0.0", "2024-02 0.0, 2024-03 0.0"]
  expect found.all(comparison => comparison.is_partial())
}
