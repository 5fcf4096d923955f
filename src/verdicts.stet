// The rows of --verdict, each of which compares two groups on the same days of their periods.
import ./chance { Judgment }
import ./cohorts { Cohort }
import ./comparisons { Comparison }
import ./mix { shows_no_new_behavior }
import ./period_parts { Part, is_in_part, is_usable }
import ./periods { Period, Run, Unit }
import ./study { Age, Study }

part proofs/verdicts

// A group that can't be compared has just its label.
pub type Row = open(Text) | outage(Text) | compared(Finding)

pub data Finding { parts: List<Part>, comparison: Comparison, judgment: Judgment }

// A group's period at the chosen age, and the parts of it in which all of the group was tracked.
data Window { period: Period, usable: List<Part> }

// Returns a row for each group whose period has begun, except the first, oldest first.
pub fn at_age(study: Study, age: Age) -> List<Row> {
  claim result.size == 0 or result.size < study.cohorts.size
  claim every at in 1..study.cohorts.size {
    (at <= result.size) == (study.period_at(study.cohorts[at], age) is not none)
  }

  claim every at, row in result { row.is_for(at + 1, study, age) }

  // A different mix of sources alone is never called worse or better.
  claim every row in result {
    if row is :compared(finding) { not finding.is_false_alarm() }
  }

  var windows = List<Window>(), rows = List<Row>()
  for at, cohort in study.cohorts {
    // Groups are paired by their windows, so the rows are right if those are.
    invariant are_windows_of(windows, study, age)
    invariant windows.size == at and rows.size == max(at - 1, 0)
    invariant every index, row in rows { row.is_for(index + 1, study, age) }

    period = study.period_at(cohort, age) else break
    usable = period_parts.usable(cohort.members, study.unit, period, study.coverage)
    windows.push(Window { period, usable })
    if at == 0 { continue }

    row = row_for(at, windows, study)
    proof row_is_right(row, at, windows, study, age)
    rows.push(row)
  }

  rows
}

// A group has the same position in `windows` as in the study.
fn row_for(later: Int, windows: [Window], study: Study) -> Row {
  require 0 <= later < windows.size <= study.cohorts.size
  claim result.follows_from(later, windows, study)
  claim if result is :compared(finding) { not finding.is_false_alarm() }

  window = windows[later]

  // Without this test, each group under a long outage would search all of those before it.
  if not window.usable.is_empty() {
    for earlier in reverse 0..later {
      invariant every passed in earlier..later { windows[passed].is_apart_from(window) }

      parts = window.usable.filter(part => windows[earlier].usable.has(part))
      if not parts.is_empty() {
        return :compared(compare(earlier, later, parts, windows, study))
      }
    }
  }

  label = study.label_of(study.cohorts[later])
  first_part = period_parts.days_of(0, study.unit, window.period)
  if study.coverage.has_finished(first_part) { :outage(label) } else { :open(label) }
}

fn compare(earlier: Int, later: Int, parts: [Part], windows: [Window], study: Study) -> Finding {
  require 0 <= earlier < later < windows.size <= study.cohorts.size
  claim result.parts == parts and not result.is_false_alarm()
  claim result.rests_on(
    study.cohorts[earlier],
    windows[earlier].period,
    study.cohorts[later],
    windows[later].period,
    study,
  )

  before = parts.map(part => period_parts.days_of(part, study.unit, windows[earlier].period))
  after = parts.map(part => period_parts.days_of(part, study.unit, windows[later].period))
  comparison =
    comparisons.on_days(study, study.cohorts[earlier], before, study.cohorts[later], after)
  judgment = chance.judge(comparison.split.behavior, comparison.sources)
  Finding { parts, comparison, judgment }
}

// A group is compared with the latest earlier one that shares a usable part, if there is one.
pub spec fn Row.is_for(self, at: Int, study: Study, age: Age) -> Bool {
  cohorts = study.cohorts
  later = cohorts.get(at) else return false
  period = study.timeline.periods.get(later.start + age) else return false
  if self is :compared(finding) {
    any earlier in 0..at {
      finding.compares(cohorts[earlier], later, study, age)
        and every passed in earlier + 1..at { share_nothing(cohorts[passed], later, study, age) }
    }
  } else {
    @explains(later, period, study)
      and every passed in 0..at { share_nothing(cohorts[passed], later, study, age) }
  }
}

// A row with no figures names its group, and is open just if the first part isn't over.
spec fn Row.explains(self, cohort: Cohort, period: Period, study: Study) -> Bool {
  name = study.timeline.periods.get(cohort.start)?.label
  first_part_ends = period.days.first + if study.unit == :week { 0 } else { 6 }
  match self {
    :open(label) => name == label and first_part_ends > study.coverage.through
    :outage(label) => name == label and first_part_ends <= study.coverage.through
    :compared(_) => false
  }
}

spec fn can_use(cohort: Cohort, part: Part, study: Study, age: Age) -> Bool {
  study.timeline.periods.get(cohort.start + age) is some(period)
    and is_usable(part, cohort.members, study.unit, period, study.coverage)
}

spec fn share_nothing(earlier: Cohort, later: Cohort, study: Study, age: Age) -> Bool {
  every part: Part {
    not (can_use(earlier, part, study, age) and can_use(later, part, study, age))
  }
}

// It lists exactly the parts that both groups can use, and its figures are from those.
spec fn Finding.compares(self, earlier: Cohort, later: Cohort, study: Study, age: Age) -> Bool {
  before = study.timeline.periods.get(earlier.start + age) else return false
  after = study.timeline.periods.get(later.start + age) else return false
  @parts.size > 0 and @rests_on(earlier, before, later, after, study) and every part: Part {
    @parts.has(part) == (can_use(earlier, part, study, age) and can_use(later, part, study, age))
  }
}

// Each member counts once, by whether they were active on the listed days of their group's period.
spec fn Finding.rests_on(
  self,
  earlier: Cohort,
  before: Period,
  later: Cohort,
  after: Period,
  study: Study,
) -> Bool {
  study.timeline.periods.get(earlier.start)?.label == @comparison.earlier
    and study.timeline.periods.get(later.start)?.label == @comparison.later
    and @judgment.fits(@comparison.split.behavior, @comparison.sources)
    and any days_before: List<Run> {
      any days_after: List<Run> {
        are_days_of(days_before, @parts, study.unit, before)
          and are_days_of(days_after, @parts, study.unit, after)
          and @comparison.counts_everybody(
            earlier, days_before, later, days_after, study.min_visits,
          )
      }
    }
}

spec fn are_days_of(days: [Run], parts: [Part], unit: Unit, period: Period) -> Bool {
  days.size == parts.size and every at, part in parts {
    every day: Int { days[at].has(day) == is_in_part(day, part, unit, period) }
  }
}

// It says that behavior changed, though no source's did, apart from those that are barely there.
pub spec fn Finding.is_false_alarm(self) -> Bool {
  @judgment.verdict is :worse | :better and shows_no_new_behavior(@comparison.sources)
}

// --min-visits never changes which rows say open or outage.
pub proof fn same_gaps_in_verdicts(
  one: Study,
  row: Row,
  other: Study,
  other_row: Row,
  at: Int,
  age: Age,
) {
  require one.is_laid_out_as(other), row.is_for(at, one, age), other_row.is_for(at, other, age)
  claim (row is :open(_)) == (other_row is :open(_))
  claim (row is :outage(_)) == (other_row is :outage(_))

  is_compared_if_any_shares(row, at, one, age)
  is_compared_if_any_shares(other_row, at, other, age)
  prove every earlier in 0..at {
    share_nothing(one.cohorts[earlier], one.cohorts[at], one, age)
      == share_nothing(other.cohorts[earlier], other.cohorts[at], other, age)
  } by {
    same_usable_parts(one, other, earlier, age)
    same_usable_parts(one, other, at, age)
  }
}
