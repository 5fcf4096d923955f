// Signs that activity is missing from the files. We can't tell that from customers leaving, so the
// tables take the files at their word, and the user is told.
import time
import ./cohorts { Cohort }
import ./coverage { Coverage, Outage }
import ./customers { Customer, Roster }
import ./periods { Day, Period }
import ./silences
import ./study { Study }

const max_outages_shown = 10

// The last day looks unfinished if this many customers came later in the day a week before.
const min_latecomers = 20

const nanos_per_minute = 60_000_000_000

// A smaller group may well have nobody who came back.
const min_silent_group = 30

pub fn unknown_customers(roster: Roster) -> LogLine? {
  if roster.unknown_ids.is_empty() { return none }
  "ids that have activity but no sign-up are left out: {roster.unknown_ids.size} of them"
}

// A record from after `through` may be a placeholder or a slip, so it doesn't show that the export
// reaches that day.
pub fn early_end(customers: [Customer], coverage: Coverage) -> LogLine? {
  // If there's any activity to count, only a record on the last day itself holds the warning back.
  claim (result is not none)
    == (customers.any(customer => customer.visits.any(visit => visit.day <= coverage.through))
      and not customers.any(customer => customer.has_record_on(coverage.through)))

  through = coverage.through
  last = try customers
    .filter_map(customer => customer.visits.last_where(visit => visit.day <= through)?.day)
    .max()
  if last == through { return none }
  "the last activity that counts is on {time.Date.from_day_number(last)}, so check --through"
}

pub fn unfinished_day(customers: [Customer], through: Day) -> LogLine? {
  claim (result is not none) == (early_stop(customers, through) is not none)

  minutes = (try early_stop(customers, through)) / nanos_per_minute
  date = time.Date.from_day_number(through)
  "activity on {date} stops at {(minutes / 60).zero_pad(2)}:{(minutes % 60).zero_pad(2)} UTC, so check --through"
}

// Returns the time of the last day's latest timestamp, if that's suspiciously early.
fn early_stop(customers: [Customer], through: Day) -> Int? {
  claim every stop: Int { (result == stop) == stops_early_at(stop, customers, through) }

  stop = try customers.filter_map(customer => customer.last_time_on(through)).max()
  latecomers =
    customers.count(customer => customer.last_time_on(through - 7) is some(last) and last > stop)
  if latecomers >= min_latecomers { stop } else { none }
}

spec fn stops_early_at(stop: Int, customers: [Customer], through: Day) -> Bool {
  customers.any(customer => customer.was_seen_at(through, stop))
    and not customers.any(customer => was_seen_after(customer, through, stop))
    and customers.count(customer => was_seen_after(customer, through - 7, stop)) >= 20
}

spec fn was_seen_after(customer: Customer, day: Int, stop: Int) -> Bool {
  any visit in customer.visits { visit.time > stop and customer.was_seen_at(day, visit.time) }
}

pub fn possible_outages(customers: [Customer], coverage: Coverage) -> List<LogLine> {
  found = silences.possible_outages(customers, coverage)
  var lines = found.first_items(max_outages_shown).map(possible_outage)
  others = found.size - lines.size
  if others > 0 { lines.push("possible outages not shown: {others}") }
  lines
}

fn possible_outage(outage: Outage) -> LogLine {
  first = time.Date.from_day_number(outage.days.first)
  last = time.Date.from_day_number(outage.days.last)
  affected: LogLine = if outage.source is some(name) { "the source {name}" } else { "everybody" }
  "possible outage from {first} to {last} for {affected}"
}

pub fn silent_periods(study: Study) -> LogLine? {
  silent = study.timeline.periods.filter(period => is_silent(study, period))
  latest = try silent.last()
  "{study.unit}s with no activity and no listed outage: {silent.size}, the latest being {latest.label}"
}

// Whether earlier customers are counted in this period, though nobody has a record in it.
fn is_silent(study: Study, period: Period) -> Bool {
  // This spares a pass over everybody for each period up to a sign-up in the far future.
  if not study.coverage.has_finished(period.days) { return false }

  earlier = study.joined_by(period.days.first - 1)
  tracking = study.coverage.during(period.days)
  earlier.any(customer => tracking.observes(customer.source))
    and not study.joined_by(period.days.last).any(
      customer => customer.has_visits_between(period.days.first, period.days.last, min_visits: 1)
    )
}

pub fn silent_groups(study: Study) -> LogLine? {
  claim (result is not none) == study.cohorts.any(cohort => is_silent_group(study, cohort))

  latest = study.label_of(try study.cohorts.last_where(cohort => is_silent_group(study, cohort)))
  count = study.cohorts.count(cohort => is_silent_group(study, cohort))
  "{study.unit}ly groups with no activity after sign-up: {count}, the latest being {latest}"
}

// Whether nobody in the group ever came back, though we could have seen them do so.
fn is_silent_group(study: Study, cohort: Cohort) -> Bool {
  claim result
    == (cohort.members.size >= 30
      and (every member in cohort.members {
        not member.visits.any(visit => member.signed_up < visit.day <= study.coverage.through)
      })
      and study.timeline.periods.get(cohort.start + 1) is some(period)
      and any member in cohort.members {
        any day in period.days.first..=period.days.last {
          study.coverage.tracks(day, member.source)
        }
      })

  next = study.period_at(cohort, age: 1) else return false
  through = study.coverage.through
  cohort.members.size >= min_silent_group
    and not cohort.members.any(
      member => member.has_visits_between(member.signed_up + 1, through, min_visits: 1)
    )
    and study.coverage.tracks_any(
      next.days,
      Set.of(cohort.members.map(member => member.source)).keys(),
    )
}
