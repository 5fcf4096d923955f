// Words and orders the six warnings that activity may be missing from the files. We can't tell that
// from customers leaving, so the tables take the files at their word, and the user is told.
// missing_activity.stet and silences.stet have the rules for when to warn.
import time
import ./coverage { Coverage, Outage }
import ./customers { Customer }
import ./missing_activity { is_empty_period, is_inactive_group }
import ./periods { Day }
import ./silences
import ./study { Study }

const max_outages_shown = 10
const nanos_per_minute = 60_000_000_000

// These are the same for weeks and for months, so they're printed once.
pub fn about_files(
  customers: [Customer],
  coverage: Coverage,
  unknown_id_count: Size,
) -> List<LogLine> {
  raised([
    unknown_ids(unknown_id_count),
    empty_last_day(customers, coverage.through),
    unfinished_last_day(customers, coverage.through),
  ]) + possible_outages(customers, coverage)
}

pub fn about_study(study: Study) -> List<LogLine> {
  raised([empty_periods(study), inactive_groups(study)])
}

fn raised(warnings: [LogLine?]) -> List<LogLine> { warnings.filter_map(warning => warning) }

fn unknown_ids(count: Size) -> LogLine? {
  if count == 0 { return none }
  "ids that have activity but no sign-up are left out: {count} of them"
}

fn empty_last_day(customers: [Customer], through: Day) -> LogLine? {
  claim (result is none) == (missing_activity.empty_last_day(customers, through) is none)

  latest = try missing_activity.empty_last_day(customers, through)
  "the last activity that counts is on {time.Date.from_day_number(latest)}, so check --through"
}

fn unfinished_last_day(customers: [Customer], through: Day) -> LogLine? {
  claim (result is none) == (missing_activity.unfinished_last_day(customers, through) is none)

  minutes = (try missing_activity.unfinished_last_day(customers, through)) / nanos_per_minute
  date = time.Date.from_day_number(through)
  "activity on {date} stops at {(minutes / 60).zero_pad(2)}:{(minutes % 60).zero_pad(2)} UTC, so check --through"
}

fn possible_outages(customers: [Customer], coverage: Coverage) -> List<LogLine> {
  found = silences.possible_outages(customers, coverage)
  var lines = found.first_items(max_outages_shown).map(possible_outage)
  others = found.size - lines.size
  if others > 0 { lines.push("possible outages not shown: {others}") }
  lines
}

fn possible_outage(outage: Outage) -> LogLine {
  first = time.Date.from_day_number(outage.days.first)
  last = time.Date.from_day_number(outage.days.last)
  affected: LogLine = if outage.source is some(name) { "the source {name}" } else { "everybody" }
  "possible outage from {first} to {last} for {affected}"
}

fn empty_periods(study: Study) -> LogLine? {
  found = study.timeline.periods.filter(period => is_empty_period(study, period))
  latest = try found.last()
  "{study.unit}s with no activity and no listed outage: {found.size}, the latest being {latest.label}"
}

fn inactive_groups(study: Study) -> LogLine? {
  claim (result is not none) == study.cohorts.any(cohort => is_inactive_group(study, cohort))

  latest = study.label_of(try study.cohorts.last_where(cohort => is_inactive_group(study, cohort)))
  count = study.cohorts.count(cohort => is_inactive_group(study, cohort))
  "{study.unit}ly groups with no activity after sign-up: {count}, the latest being {latest}"
}
