// Short ways for the tests to write their data.
import time
import ./cohorts { Retention }
import ./coverage { Outage }
import ./customers { Account, Customer, Visit }
import ./mix { SourceChange }
import ./periods { Day, Run }

pub fn day(text: Str) -> Day {
  date = time.Date.parse(text) else panic("a test's dates are valid")
  date.day_number()
}

pub fn days(first: Str, last: Str) -> Run { Run { first: day(first), last: day(last) } }

pub fn month(label: Str) -> Run {
  parsed = time.YearMonth.parse(label) else panic("a test's months are valid")
  Run { first: parsed.first_day().day_number(), last: parsed.last_day().day_number() }
}

pub fn outage(first: Str, last: Str, source: Text? = none) -> Outage {
  Outage { days: days(first, last), source }
}

pub fn account(source: Str, signed_up: Str, active: [Str] = []) -> Account {
  records = active.map(date => Visit { day: day(date) })
  Account { signed_up: day(signed_up), source, records }
}

pub fn customer(source: Str, signed_up: Str, active: [Str] = []) -> Customer {
  Customer(account(source, signed_up, active))
}

// Each side is the number who were active, and the number who were observed.
pub fn source_change(before: (Size, Size), after: (Size, Size)) -> SourceChange {
  SourceChange {
    source: "",
    before: Retention { active: before.0, observed: before.1 },
    after: Retention { active: after.0, observed: after.1 },
  }
}
