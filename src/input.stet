// Reads the three CSV files. A bad row stops the run, since skipping it could make a false drop.
import csv
import io
import time
import unicode
import ./coverage { Outage }
import ./customers { Roster }
import ./periods { Day }

pub data BadInput { line: Int, problem: Problem }

pub type Problem =
  | not_csv(csv.ErrorKind)
  | missing_column(Text)
  | bad_date(column: Text)
  | blank_customer
  | backwards_outage
  | unknown_source(Text)

pub fn Problem.message(self) -> LogLine {
  match self {
    :not_csv(kind) => "{kind.message()}"
    :missing_column(column) => "there's no column named {column}"
    :bad_date(column) => "{column} must be like 2021-01-31 or 2021-01-31T09:30:00Z"
    :blank_customer => "customer is blank"
    :backwards_outage => "the outage ends before it starts"
    :unknown_source(source) => "no customer's first sign-up is from the source {source}"
  }
}

pub fn read_sign_ups(path: Path) -> Roster {
  var roster = Roster()
  each_row(path, ["customer", "date", "source"], row => {
    roster.sign_up(customer_id(row), day_in(row, "date"), cell(row, "source") else "(none)")
  })

  roster
}

pub fn read_activity(path: Path, edit roster: Roster) {
  each_row(path, ["customer", "date"], row => {
    roster.record_activity(customer_id(row), day_in(row, "date"))
  })
}

// An outage of an unknown source is refused. If it were a misspelling, it would hide nobody.
pub fn read_outages(path: Path, roster: Roster) -> List<Outage> {
  sources = Set.of(roster.by_id.map((_, customer) => customer.source))
  var outages = List<Outage>()
  each_row(path, ["start", "end"], row => {
    first = day_in(row, "start")
    last = day_in(row, "end")
    source = cell(row, "source")
    if last < first { fail Problem.backwards_outage }
    if source is some(name) and not sources.has(name) { fail Problem.unknown_source(name) }
    outages.push(Outage { first, last, source })
  })

  outages
}

fn each_row(path: Path, columns: [Str], handle: fn(csv.LineReader) fails Problem) {
  var rows = csv.named_line_reader(',')
  io.reader(path).each_line(line => {
    match rows.add_line(line) {
      :need_input => {}
      :invalid(kind) => fail BadInput { line: rows.error_line(), problem: :not_csv(kind) }
      :row => {
        check_header(rows.names, columns)
        handle(rows) catch problem { fail BadInput { line: rows.line, problem } }
      }
    }
  })

  if rows.end() is :invalid(kind) {
    fail BadInput { line: rows.error_line(), problem: :not_csv(kind) }
  }

  check_header(rows.names, columns)  // A file with no rows needs its header too.
}

fn check_header(names: [Text], columns: [Str]) {
  for column in columns {
    if not names.has(column) { fail BadInput { line: 1, problem: :missing_column(column) } }
  }
}

// Returns none if the cell is blank or there's no such column.
fn cell(row: csv.LineReader, column: Str) -> Str? {
  text = unicode.trim(try row.get(column))
  if text.is_empty() { none } else { text }
}

fn customer_id(row: csv.LineReader) -> Str {
  cell(row, "customer") else fail Problem.blank_customer
}

fn day_in(row: csv.LineReader, column: Str) -> Day {
  text = cell(row, column) else fail Problem.bad_date(column)
  parse_day(text) else fail Problem.bad_date(column)
}

// Reads a date, or an RFC 3339 timestamp as its date in UTC.
fn parse_day(text: Str) -> Day? {
  if time.Date.parse(text) is some(date) { return Day.of(date.day_number()) }
  moment = try time.parse(text)
  Day.of(time.date(moment).day_number())
}
