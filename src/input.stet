// Reads the three CSV files. A bad row stops the run, since skipping it could make a false drop.
import csv
import io
import time
import unicode
import ./coverage { Outage }
import ./customers { Roster, Visit }
import ./periods { Day, Run }

const seconds_per_day = 86_400

pub data BadInput { line: Int, problem: Problem }

pub type Problem =
  | not_csv(csv.ErrorKind)
  | missing_column(Text)
  | bad_date(column: Text)
  | blank_customer
  | backwards_outage
  | unknown_source(Text)

pub fn Problem.message(self) -> LogLine {
  match self {
    :not_csv(kind) => "{kind.message()}"
    :missing_column(column) => "there's no column named {column}"
    :bad_date(column) => "{column} must be like 2021-01-31 or 2021-01-31T09:30:00Z"
    :blank_customer => "customer is blank"
    :backwards_outage => "the outage ends before it starts"
    :unknown_source(source) => "no customer's first sign-up is from the source {source}"
  }
}

// What a date cell says: a UTC day and, for a timestamp, the nanoseconds into it. A leap second
// makes its day a second longer.
data When { day: Day, time: Int? = none }

// If either is a plain date, only the days are compared.
fn When.is_before(self, other: When) -> Bool {
  if @day != other.day { return @day < other.day }
  @time is some(mine) and other.time is some(theirs) and mine < theirs
}

pub fn read_sign_ups(path: Path) -> Roster {
  var roster = Roster()
  each_row(path, ["customer", "date", "source"], optional: [], row => {
    roster.sign_up(customer_id(row), when_in(row, "date").day, source_in(row) else "(none)")
  })

  roster
}

pub fn read_activity(path: Path, edit roster: Roster) {
  each_row(path, ["customer", "date"], optional: [], row => {
    id = customer_id(row)
    when = when_in(row, "date")
    roster.record_activity(id, Visit(when.day, when.time))
  })
}

// An outage of an unknown source is refused. If it were a misspelling, it would hide nobody.
pub fn read_outages(path: Path, roster: Roster) -> List<Outage> {
  sources = Set.of(roster.by_id.map((_, account) => account.source))
  var outages = List<Outage>()
  each_row(path, ["start", "end"], optional: ["source"], row => {
    start = when_in(row, "start")
    end = when_in(row, "end")
    if end.is_before(start) { fail Problem.backwards_outage }

    source = source_in(row)
    if source is some(name) and not sources.has(name) { fail Problem.unknown_source(name) }
    outages.push(Outage { days: Run { first: start.day, last: end.day }, source })
  })

  outages
}

fn each_row(
  path: Path,
  required: [Str],
  optional: [Str],
  handle: fn(csv.LineReader) fails Problem,
) {
  // Other columns may share a name. check_header refuses a repeat of one that's read.
  var rows = csv.named_line_reader_with(csv.Options {
    header_rules: csv.HeaderRules { duplicate_names: :first },
  })

  var is_first_row = true
  io.reader(path).each_line(line => {
    match rows.add_line(line) {
      :need_input => {}
      :invalid(kind) => fail BadInput { line: rows.error_line(), problem: :not_csv(kind) }
      :row => {
        if is_first_row { check_header(rows.names, required, optional) }
        is_first_row = false
        handle(rows) catch problem { fail BadInput { line: rows.line, problem } }
      }
    }
  })

  if rows.end() is :invalid(kind) {
    fail BadInput { line: rows.error_line(), problem: :not_csv(kind) }
  }

  if is_first_row { check_header(rows.names, required, optional) }  // Even with no rows.
}

fn check_header(names: [Text], required: [Str], optional: [Str]) {
  for column in required {
    if not names.has(column) { fail BadInput { line: 1, problem: :missing_column(column) } }
  }

  for at, name in names {
    if (required.has(name) or optional.has(name)) and names[..at].has(name) {
      fail BadInput { line: 1, problem: :not_csv(:duplicate_column) }
    }
  }
}

// Returns none if the cell is blank or there's no such column.
fn cell(row: csv.LineReader, column: Str) -> Str? {
  text = unicode.trim(try row.get(column))
  if text.is_empty() { none } else { text }
}

fn customer_id(row: csv.LineReader) -> Str {
  cell(row, "customer") else fail Problem.blank_customer
}

fn source_in(row: csv.LineReader) -> Text? { unicode.lower(try cell(row, "source")) }

fn when_in(row: csv.LineReader, column: Str) -> When {
  text = cell(row, column) else fail Problem.bad_date(column)
  parse_when(text) else fail Problem.bad_date(column)
}

// Reads a date, or an RFC 3339 timestamp as its date and time in UTC.
fn parse_when(text: Str) -> When? {
  if time.Date.parse(text) is some(date) { return When { day: try Day.of(date.day_number()) } }
  timestamp = time.Timestamp.parse(text) catch _ { return none }
  (seconds, nanos) = timestamp.to_parts()

  // `parse` reads 23:59:60 as the second after it, which is on the next day.
  is_leap_second = text.slice(17, 19) == "60"
  day = try Day.of((seconds - Int(is_leap_second)).floor_div(seconds_per_day))
  When { day, time: (seconds - day * seconds_per_day) * 1_000_000_000 + nanos }
}
