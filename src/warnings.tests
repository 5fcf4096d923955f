import ./helpers { customer, day }

// Twenty customers from each source are active on every other day, which leaves `gaps` silent days.
fn every_other_day(gaps: Int) -> List<Text> {
  dates = List.filled_by(gaps, at => "2024-01-{(3 + 2 * at).zero_pad(2)}")
  everyone = ["ads", "search"].flat_map(
    source => List.filled(20, customer(source, "2024-01-01", dates.map(date => date[..])))
  )
  possible_outages(everyone, Coverage(day(dates[gaps - 1]))).map(line => line.unquoted())
}

test "ten possible outages are shown, and any others are counted" {
  ten = every_other_day(10)
  expect ten.size == 10
  expect ten[9] == "possible outage from 2024-01-20 to 2024-01-20 for everybody"
  expect every_other_day(11) == ten + ["possible outages not shown: 1"]
}

test "a possible outage can reach either end of the calendar" {
  everyone = List.filled(20, customer("ads", "0001-01-01", ["2024-01-01"]))
    + [customer("search", "9999-12-31")]
  lines = possible_outages(everyone, Coverage(day("9999-12-31")))
  expect lines.map(line => line.unquoted()) == [
    "possible outage from 2024-01-02 to 9999-12-31 for everybody",
    "possible outage from 0001-01-02 to 2023-12-31 for everybody",
  ]
}
