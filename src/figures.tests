import ./coverage { Coverage, Outage }
import ./customers { Customer }
import ./helpers { customer, day, outage }

fn january_group() -> List<Customer> {
  [customer("ads", "2024-01-05"), customer("search", "2024-01-31", ["2024-02-01"])]
}

fn down_on(date: Str, source: Text?) -> List<Outage> { [outage(date, date, source)] }

fn in_february(through: Str, outages: [Outage] = []) -> Figure? {
  everyone = january_group()
  study = Study(:month, everyone, Coverage(day(through), outages), min_visits: 1)
  retention_at(study, study.cohorts[0], 1)
}

const half = Figure.rate(Retention { active: 1, observed: 2 })

test "a month has no cell until it begins, and no figure until it's over" {
  expect in_february("2024-01-31") is none
  expect in_february(each("2024-02-01", "2024-02-28")) == :open
  expect in_february("2024-02-28", down_on("2024-02-10", none)) == :open
  expect in_february("2024-02-29") == half
}

test "a group has no figure if an outage hides any of its members" {
  expect in_february("2024-02-29", down_on("2024-02-29", "search")) == :outage
  expect in_february("2024-02-29", down_on("2024-02-29", "referral")) == half
  expect in_february("2024-02-29", down_on("2024-01-31", none)) == half
}

fn kept_each_month(through: Str, outages: [Outage] = []) -> List<Figure> {
  everyone = january_group()
  turnovers(Study(:month, everyone, Coverage(day(through), outages), min_visits: 1))
    .map(row => row.kept)
}

test "the share that's kept needs both of its months to be fully observed" {
  all_left = Figure.rate(Retention { active: 0, observed: 1 })
  expect kept_each_month("2024-01-31").is_empty()
  expect kept_each_month("2024-04-01") == [half, all_left, :open]
  expect kept_each_month("2024-04-01", down_on("2024-01-01", "ads")) == [:outage, all_left, :open]
  expect kept_each_month("2024-04-01", down_on("2024-02-29", "ads")) == [:outage, :outage, :open]
}
