// Reads the three CSV files. A bad row stops the run, since skipping it could make a false drop.
import csv
import io
import time
import unicode
import ./coverage { Outage }
import ./customers { Roster, Visit }
import ./periods { Day, Run }

const seconds_per_day = 86_400

pub data BadInput { line: Int, problem: Problem }

pub type Problem =
  | not_csv(csv.ErrorKind)
  | missing_column(Text)
  | bad_date(column: Text)
  | blank_customer
  | backwards_outage
  | unknown_source(Text)

pub fn Problem.message(self) -> LogLine {
  match self {
    :not_csv(kind) => "{kind.message()}"
    :missing_column(column) => "there's no column named {column}"
    :bad_date(column) => "{column} must be like 2021-01-31 or 2021-01-31T09:30:00Z"
    :blank_customer => "customer is blank"
    :backwards_outage => "the outage ends before it starts"
    :unknown_source(source) => "no customer's first sign-up is from the source {source}"
  }
}

pub fn read_sign_ups(path: Path) -> Roster {
  var roster = Roster()
  each_row(path, ["customer", "date", "source"], optional: [], row => {
    roster.sign_up(customer_id(row), day_in(row, "date"), source_in(row) else "(none)")
  })

  roster
}

pub fn read_activity(path: Path, edit roster: Roster) {
  each_row(path, ["customer", "date"], optional: [], row => {
    roster.record_activity(customer_id(row), visit_in(row, "date"))
  })
}

// An outage of an unknown source is refused. If it were a misspelling, it would hide nobody.
pub fn read_outages(path: Path, roster: Roster) -> List<Outage> {
  sources = Set.of(roster.by_id.map((_, account) => account.source))
  var outages = List<Outage>()
  each_row(path, ["start", "end"], optional: ["source"], row => {
    first = day_in(row, "start")
    last = day_in(row, "end")
    source = source_in(row)
    if last < first or (last == first and has_backwards_times(row)) {
      fail Problem.backwards_outage
    }

    if source is some(name) and not sources.has(name) { fail Problem.unknown_source(name) }
    outages.push(Outage { days: Run { first, last }, source })
  })

  outages
}

// Ask this only within one day, because a leap second is parsed as the start of the next.
fn has_backwards_times(row: csv.LineReader) -> Bool {
  timestamp_in(row, "start") is some(start)
    and timestamp_in(row, "end") is some(end)
    and end < start
}

fn each_row(
  path: Path,
  required: [Str],
  optional: [Str],
  handle: fn(csv.LineReader) fails Problem,
) {
  // Other columns may share a name. check_header refuses a repeat of one that's read.
  var rows = csv.named_line_reader_with(csv.Options {
    header_rules: csv.HeaderRules { duplicate_names: :first },
  })

  var is_first_row = true
  io.reader(path).each_line(line => {
    match rows.add_line(line) {
      :need_input => {}
      :invalid(kind) => fail BadInput { line: rows.error_line(), problem: :not_csv(kind) }
      :row => {
        if is_first_row { check_header(rows.names, required, optional) }
        is_first_row = false
        handle(rows) catch problem { fail BadInput { line: rows.line, problem } }
      }
    }
  })

  if rows.end() is :invalid(kind) {
    fail BadInput { line: rows.error_line(), problem: :not_csv(kind) }
  }

  if is_first_row { check_header(rows.names, required, optional) }  // Even with no rows.
}

fn check_header(names: [Text], required: [Str], optional: [Str]) {
  for column in required {
    if not names.has(column) { fail BadInput { line: 1, problem: :missing_column(column) } }
  }

  for at, name in names {
    if (required.has(name) or optional.has(name)) and names[..at].has(name) {
      fail BadInput { line: 1, problem: :not_csv(:duplicate_column) }
    }
  }
}

// Returns none if the cell is blank or there's no such column.
fn cell(row: csv.LineReader, column: Str) -> Str? {
  text = unicode.trim(try row.get(column))
  if text.is_empty() { none } else { text }
}

fn customer_id(row: csv.LineReader) -> Str {
  cell(row, "customer") else fail Problem.blank_customer
}

fn source_in(row: csv.LineReader) -> Text? { unicode.lower(try cell(row, "source")) }

fn day_in(row: csv.LineReader, column: Str) -> Day { visit_in(row, column).day }

fn visit_in(row: csv.LineReader, column: Str) -> Visit {
  text = cell(row, column) else fail Problem.bad_date(column)
  parse_visit(text) else fail Problem.bad_date(column)
}

fn timestamp_in(row: csv.LineReader, column: Str) -> time.Timestamp? {
  time.Timestamp.parse(try cell(row, column)) catch _ { none }
}

// Reads a date, or an RFC 3339 timestamp as its date and time in UTC.
fn parse_visit(text: Str) -> Visit? {
  if time.Date.parse(text) is some(date) { return Visit { day: try Day.of(date.day_number()) } }
  timestamp = time.Timestamp.parse(text) catch _ { return none }
  (seconds, nanos) = timestamp.to_parts()

  // `parse` reads 23:59:60 as the second after it, which is on the next day.
  is_leap_second = text.slice(17, 19) == "60"
  day = try Day.of((seconds - Int(is_leap_second)).floor_div(seconds_per_day))
  Visit { day, time: (seconds - day * seconds_per_day) * 1_000_000_000 + nanos }
}
