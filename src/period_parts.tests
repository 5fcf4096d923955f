import ./coverage { Outage }
import ./helpers { customer, day, days, month, outage }

fn usable_in_march(through: Str, outages: [Outage] = []) -> List<Part> {
  members = [customer("ads", "2024-02-05"), customer("search", "2024-02-06")]
  march = Period { label: "2024-03", days: month("2024-03") }
  usable(members, :month, march, Coverage(day(through), outages))
}

test "a part isn't usable until its last day is complete" {
  expect usable_in_march("2024-03-06") == []
  expect usable_in_march("2024-03-07") == [0]
  expect usable_in_march("2024-03-27") == [0, 1, 2]
  expect usable_in_march("2024-03-28") == [0, 1, 2, 3]
}

test "an outage loses just the parts that it touches" {
  expect usable_in_march("2024-12-31", [outage("2024-03-08", "2024-03-14")]) == [0, 2, 3]
  expect usable_in_march("2024-12-31", [outage("2024-03-07", "2024-03-08")]) == [2, 3]
  expect usable_in_march("2024-12-31", [outage("2024-03-29", "2024-04-30")]) == [0, 1, 2, 3]
}

test "one source's outage loses a part if any member is from that source" {
  expect usable_in_march("2024-03-14", [outage("2024-03-01", "2024-03-01", "search")]) == [1]
  expect usable_in_march("2024-03-14", [outage("2024-03-01", "2024-03-01", "tv")]) == [0, 1]
}

test "a week's parts are its days" {
  week = Period { label: "2020-W53", days: days("2020-12-28", "2021-01-03") }
  coverage = Coverage(day("2021-01-02"), [outage("2020-12-29", "2020-12-31")])
  expect usable([customer("ads", "2020-12-22")], :week, week, coverage) == [0, 4, 5]
}

test describe {
  [0], :month                  => "1-7"
  [0, 2, 3], :month            => "1-7,15-28"
  [0, 1, 2, 3], :month         => "1-28"
  [0, 4, 5], :week             => "Mon,Fri-Sat"
  [1, 3, 6], :week             => "Tue,Thu,Sun"
  [2], :week                   => "Wed"
  [0, 1, 2, 3, 4, 5, 6], :week => "Mon-Sun"
}
