// These tests call the real Python, except where they set its answer.
import time
import ./helpers { day }
import ./periods { Calendar }

fn labels(unit: Unit, first: Str, last: Str) -> Text {
  Timeline.between(unit, day(first), day(last)).periods.map(period => period.label).join(" ")
}

test "weeks belong to their ISO year" {
  expect labels(:week, "2020-12-27", "2021-01-04") == "2020-W52 2020-W53 2021-W01"
  expect labels(:week, "2021-01-03", "2021-01-03") == "2020-W53"
  expect labels(:week, "2024-12-29", "2024-12-30") == "2024-W52 2025-W01"
}

test "months cross New Year and have their leap days" {
  expect labels(:month, "2023-12-31", "2024-02-29") == "2023-12 2024-01 2024-02"
  expect labels(:month, "2100-02-28", "2100-03-01") == "2100-02 2100-03"
}

test "the first and last days that Python knows have periods" {
  expect labels(:week, "0001-01-01", "0001-01-01") == "0001-W01"
  expect labels(:week, "9999-12-31", "9999-12-31") == "9999-W52"
  expect labels(:month, "9999-12-31", "9999-12-31") == "9999-12"
}

test "Python agrees with Stet's own calendar on every day of a 28-year cycle" {
  first = day("2000-01-01")
  last = day("2028-12-31")
  weeks = Timeline.between(:week, first, last)
  months = Timeline.between(:month, first, last)
  for number in first..=last {
    date = time.Date.from_day_number(number)
    (year, week_number) = date.iso_week()
    week = weeks.periods[weeks.position_of(number) else panic("every day has a week")]
    month = months.periods[months.position_of(number) else panic("every day has a month")]
    expect week.label == "{year}-W{week_number.zero_pad(2)}"
    expect month.label == "{date.year_month()}"
  }

  expect months.position_of(first - 1) is none and months.position_of(last + 1) is none
}

test "an answer with an overlap, a gap or a missing end is refused" {
  (first, last) = each((6, 13), (8, 13), (7, 9))
  Calendar.periods_between.answer_next([("a", 0, 6), ("b", first, last)])
  expect Timeline.between(:week, 0, 10) fails BrokenCalendar {}

  Calendar.periods_between.answer_next([])
  expect Timeline.between(:week, 0, 10) fails BrokenCalendar {}
}
