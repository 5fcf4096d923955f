import system { FakeDisk }
import ./helpers { account, day, outage }

with Fs, Disk, FileInfo, FileControl = FakeDisk.new()

fn file(contents: [u8]) -> Path {
  Fs.files["data.csv"] = contents
  "data.csv"
}

fn just_ann() -> Roster {
  read_sign_ups(file("customer,date,source\nann,2024-01-05,ads\n"))
}

fn parse_day(text: Str) -> Day? { parse_when(text)?.day }

expect parse_day("2021-01-01T00:30:00+01:00") == day("2020-12-31")
expect parse_day(each("2016-12-31T23:59:60Z", "2017-01-01T08:59:60.5+09:00")) == day("2016-12-31")
expect parse_day(each("2023-02-29", "0000-12-31", "1/2/2021", "9999-12-31T23:00:00-05:00")) is none

type Minute = Int where 0 <= it < 24 * 60
type ZoneOffset = Int where -24 * 60 < it < 24 * 60  // in minutes

fn hours_and_minutes(minutes: Int) -> Text {
  "{(minutes / 60).zero_pad(2)}:{(minutes % 60).zero_pad(2)}"
}

fn timestamp(utc_day: Day, utc_minute: Minute, second: Str, offset: ZoneOffset) -> Text {
  local = utc_minute + offset
  date = time.Date.from_day_number(utc_day + local.floor_div(1440))
  zone = (if offset < 0 { "-" } else { "+" }) + hours_and_minutes(offset.abs())
  "{date}T{hours_and_minutes(local.floor_mod(1440))}:{second}{zone}"
}

test "any time of a UTC day counts on that day, in any zone" (minute: Minute, offset: ZoneOffset) {
  utc_day = day(each("1969-12-31", "2015-06-30", "2016-12-31"))
  (utc_minute, second) = each((0, "00"), (minute, "30"), (1439, "59.9999999999"), (1439, "60"))
  expect parse_day(timestamp(utc_day, utc_minute, second, offset)) == utc_day
}

test "columns are found by name, and cells are trimmed" {
  var roster = read_sign_ups(
    file("\u{feff}source,plan,date,customer\r\n\"a, b\",x,2024-01-05, ann\r\n\r\n,x,2024-01-06,bob")
  )
  read_activity(file("date,customer\n2024-02-01T10:00:00Z,ann\n"), edit roster)
  ann = roster.by_id["ann"]
  expect ann.source == "a, b" and ann.signed_up == day("2024-01-05")
  expect ann.records == [Visit { day: day("2024-02-01"), time: 10h.micros() * 1000 }]
  expect roster.by_id["bob"] == account("(none)", "2024-01-06")
}

test "other columns are ignored, even if two have the same name" {
  roster = read_sign_ups(file("id,customer,date,source,id\n1,ann,2024-01-05,ads,2\n"))
  expect roster.by_id == just_ann().by_id
}

type Column = customer | date | source | start | end | id | note

// Reads one row that has these columns, as outages or else as sign-ups.
fn read_row(columns: [Column], is_outage: Bool) -> (List<Outage>, Roster) {
  roster = just_ann()
  cells = columns.map(column => if column is :date | :start | :end { "2024-02-01" } else { "ads" })
  path = file("{columns.map(column => column.name).join(",")}\n{cells.join(",")}\n")
  if is_outage { (read_outages(path, roster), roster) } else { ([], read_sign_ups(path)) }
}

test "a header is refused just if it repeats a column that's read" (extra: List<Column>, at: u8) {
  is_outage = each(false, true)
  used: List<Column> = if is_outage { [:start, :end, :source] } else { [:customer, :date, :source] }
  cut = Int(at) % (extra.size + 1)
  columns = extra[..cut] + used + extra[cut..]
  if extra.any(column => used.has(column)) {
    expect read_row(columns, is_outage) fails BadInput { problem: :not_csv(:duplicate_column), .. }
  } else {
    expect read_row(columns, is_outage) == read_row(used, is_outage)
  }
}

test "a space of any kind around a cell makes no new customer or source" {
  space = each("\t", "\u{a0}", "\u{2009}", "\u{202f}", "\u{3000}")
  var roster = read_sign_ups(
    file("customer,date,source\nann,2024-01-05,ads{space}\n{space}ann,2024-02-05,search\n")
  )
  read_activity(file("customer,date\nann{space},2024-03-01\n"), edit roster)
  expect roster.by_id.values() == [account("ads", "2024-01-05", ["2024-03-01"])]
  expect read_outages(file("start,end,source\n2024-02-01,2024-02-01,{space}ads"), roster)
    == [outage("2024-02-01", "2024-02-01", "ads")]
}

test "a source is sorted in lower case, and an id keeps its case" {
  roster = read_sign_ups(
    file("customer,date,source\nann,2024-01-05,Search\nann,2024-01-05,ads\nAnn,2024-01-06,Straße")
  )
  expect roster.by_id["ann"] == account("ads", "2024-01-05")
  expect roster.by_id["Ann"] == account("straße", "2024-01-06")
}

fn with_third_line(row: Str) -> Roster {
  read_sign_ups(file("customer,date,source\nann,2024-01-05,ads\n{row}\n"))
}

test "a bad row is reported with its line" {
  expect with_third_line(" ,2024-01-05,ads") fails BadInput { line: 3, problem: :blank_customer }
  expect with_third_line(each("bob,,ads", "bob,2024-13-01,ads")) fails BadInput {
    line: 3,
    problem: :bad_date("date"),
  }

  expect with_third_line("bob,2024-01-05") fails BadInput {
    line: 3,
    problem: :not_csv(:wrong_cell_count),
  }

  expect with_third_line("bob,2024-01-05,\"ads") fails BadInput {
    line: 3,
    problem: :not_csv(:unclosed_quote),
  }
}

test "an empty or wrong export isn't taken to mean that nobody was active" {
  var roster = just_ann()
  expect read_activity(
    file(each("", "user,date\n", "user,date\nann,2024-01-05\n")),
    edit roster,
  ) fails BadInput { line: 1, problem: :missing_column("customer") }
}

test "an outage's source is optional" {
  roster = just_ann()
  (first, last) = ("2024-02-01", "2024-02-03")
  expect read_outages(file("start,end\n2024-02-01,2024-02-03"), roster) == [outage(first, last)]
  expect read_outages(
    file("start,end,source\n2024-02-01,2024-02-03,\n2024-02-01,2024-02-03,ads"),
    roster,
  ) == [outage(first, last), outage(first, last, "ads")]
}

test "an outage covers the whole UTC days of its start and its end" {
  roster = just_ann()
  times = file("start,end\n2024-02-01T00:30:00+01:00,2024-03-01T00:00:00Z")
  expect read_outages(times, roster) == [outage("2024-01-31", "2024-03-01")]
}

test "an outage that would hide nobody is refused" {
  roster = just_ann()
  expect read_outages(file("start,end\n2024-02-03,2024-02-01"), roster) fails BadInput {
    line: 2,
    problem: :backwards_outage,
  }

  expect read_outages(file("start,end,source\n2024-02-01,2024-02-03,Ad"), roster) fails BadInput {
    line: 2,
    problem: :unknown_source("ad"),
  }
}

// Each has its UTC date, minute and second. They go from the earliest to the latest.
const moments: List<(Text, Minute, Text)> = [
  ("2016-12-31", 120, "00"),
  ("2016-12-31", 120, "00.000000001"),
  ("2016-12-31", 120, "00.09"),
  ("2016-12-31", 120, "00.1"),
  ("2016-12-31", 1320, "00"),
  ("2016-12-31", 1439, "59.9"),
  ("2016-12-31", 1439, "60"),
  ("2016-12-31", 1439, "60.5"),
  ("2017-01-01", 0, "00"),
  ("2017-01-01", 0, "00.7"),
]

// With no zone, it's a plain date.
fn moment_cell(at: Int, zone: ZoneOffset?) -> Text {
  (date, minute, second) = moments[at]
  if zone is some(offset) { timestamp(day(date), minute, second, offset) } else { date }
}

test "an outage is refused just if it ends first" (zones: [ZoneOffset?; 2]) {
  ends = [each(0..moments.size), each(0..moments.size)]
  cells = [0, 1].map(at => moment_cell(ends[at], zones[at]))
  is_backwards = if zones.has(none) {
    moments[ends[1]].0 < moments[ends[0]].0
  } else {
    ends[1] < ends[0]
  }

  roster = just_ann()
  path = file("start,end\n{cells.join(",")}")
  if is_backwards {
    expect read_outages(path, roster) fails BadInput { line: 2, problem: :backwards_outage }
  } else {
    expect read_outages(path, roster).size == 1
  }
}

test "two records are one visit just if they're the same moment or the same plain date" (
  zones: [ZoneOffset?; 2],
) {
  picks = [each(0..moments.size), each(0..moments.size)]
  is_duplicate = match zones.count(zone => zone is none) {
    0 => picks[0] == picks[1]
    1 => false
    else => moments[picks[0]].0 == moments[picks[1]].0
  }

  var roster = just_ann()
  rows = [0, 1].map(at => "ann,{moment_cell(picks[at], zones[at])}\n")
  read_activity(file("customer,date\n{rows.join("")}"), edit roster)
  expect roster.in_sign_up_order()[0].visits.size == if is_duplicate { 1 } else { 2 }
}
