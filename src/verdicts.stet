// The rows of --verdict, each of which compares two groups on the same days of their periods.
import ./chance { Judgment }
import ./comparisons { Comparison }
import ./period_parts { Part }
import ./periods { Period }
import ./study { Age, Study }

// A group that can't be compared has just its label.
pub type Row = open(Text) | outage(Text) | compared(Finding)

pub data Finding { parts: List<Part>, comparison: Comparison, judgment: Judgment }

// A group's period at the chosen age, and the parts of it in which all of the group was tracked.
data Window { period: Period, usable: List<Part> }

// Returns a row for each group whose period has begun, except the first, oldest first.
pub fn at_age(study: Study, age: Age) -> List<Row> {
  var windows = List<Window>(), rows = List<Row>()
  for at, cohort in study.cohorts {
    period = study.period_at(cohort, age) else break
    usable = period_parts.usable(cohort.members, study.unit, period, study.coverage)
    windows.push(Window { period, usable })
    if at > 0 { rows.push(row_for(at, windows, study)) }
  }

  rows
}

// A group has the same position in `windows` as in the study.
fn row_for(later: Int, windows: [Window], study: Study) -> Row {
  window = windows[later]

  // Without this test, each group under a long outage would search all of those before it.
  if not window.usable.is_empty() {
    for earlier in reverse 0..later {
      parts = window.usable.filter(part => windows[earlier].usable.has(part))
      if not parts.is_empty() {
        return :compared(compare(earlier, later, parts, windows, study))
      }
    }
  }

  label = study.label_of(study.cohorts[later])
  first_part = period_parts.days_of(0, study.unit, window.period)
  if study.coverage.has_finished(first_part) { :outage(label) } else { :open(label) }
}

fn compare(earlier: Int, later: Int, parts: [Part], windows: [Window], study: Study) -> Finding {
  before = parts.map(part => period_parts.days_of(part, study.unit, windows[earlier].period))
  after = parts.map(part => period_parts.days_of(part, study.unit, windows[later].period))
  comparison =
    comparisons.on_days(study, study.cohorts[earlier], before, study.cohorts[later], after)
  judgment = chance.judge(comparison.split.behavior, comparison.sources)
  Finding { parts, comparison, judgment }
}
