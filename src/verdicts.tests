import ./coverage { Coverage, Outage }
import ./helpers { customer, day, outage }

// There's one customer from each month, from January to May. Only March's is from search.
fn pairs(through: Str, outages: [Outage] = [], age: Age = 1) -> List<Text> {
  everyone = [1, 2, 3, 4, 5].map(
    month => customer(if month == 3 { "search" } else { "ads" }, "2024-0{month}-05")
  )
  at_age(Study(:month, everyone, Coverage(day(through), outages), min_visits: 1), age).map(summary)
}

fn summary(row: Row) -> Text {
  match row {
    :open(label) => "{label} open"
    :outage(label) => "{label} outage"
    :compared(Finding { parts, comparison, .. }) =>
      "{comparison.earlier} {comparison.later} {period_parts.describe(parts, :month)}"
  }
}

test "a group gets a row once its period has begun, and figures once a part is over" {
  expect pairs("2024-02-29") == []
  expect pairs("2024-03-01") == ["2024-02 open"]
  expect pairs("2024-03-06") == ["2024-02 open"]
  expect pairs("2024-03-07") == ["2024-01 2024-02 1-7"]
  expect pairs("2024-04-14", age: 2) == ["2024-01 2024-02 1-14"]
  expect pairs("2024-04-14", age: Int.max_value()) == []
}

test "a first part that isn't over is open, even during an outage" {
  outages = [outage("2024-03-01", "2024-03-01")]
  expect pairs("2024-03-06", outages) == ["2024-02 open"]
  expect pairs("2024-03-07", outages) == ["2024-02 outage"]
  expect pairs("2024-03-14", outages) == ["2024-01 2024-02 8-14"]
}

test "an earlier group's outage can leave a group with nothing to be compared with" {
  expect pairs("2024-03-13", [outage("2024-02-07", "2024-02-07")]) == ["2024-02 outage"]
}

test "the latest group that shares a part is chosen, though an older one shares more" {
  expect pairs("2024-05-31", [outage("2024-04-08", "2024-05-31", "search")])
    == ["2024-01 2024-02 1-28", "2024-02 2024-03 1-7", "2024-03 2024-04 1-7"]
}

test "a group that shares no part is passed over" {
  outages = [outage("2024-03-08", "2024-04-07")]
  expect pairs("2024-04-30", outages) == ["2024-01 2024-02 1-7", "2024-01 2024-03 8-28"]
}

test "with no customers, there are no rows" {
  expect at_age(Study(:week, [], Coverage(day("2024-01-01")), min_visits: 1), 1) == []
}
