// Lays out the tables as text.
import unicode
import ./cohorts { Cohort, Retention }
import ./percent
import ./study { Age, Study }

pub fn retention_table(study: Study, max_age: Age) -> Text {
  ages = shown_ages(study, max_age)
  var rows: List<List<Text>> = [["Group", "Customers"]]
  rows[0].append(ages.map(age => "+{age}"))
  for cohort in study.cohorts {
    var row: List<Text> = [study.timeline.periods[cohort.start].label, "{cohort.members.size}"]
    row.append(ages.filter_map(age => retention_cell(study, cohort, age)))
    rows.push(row)
  }

  section(
    "Retention: the share of each starting group that's active, by {study.unit}s since sign-up",
    rows,
  )
    + "open: the {study.unit} isn't over. outage: tracking was down. *: only some sources were observed.\n"
}

// Stops at the age of the oldest group.
fn shown_ages(study: Study, max_age: Age) -> List<Age> {
  oldest = study.cohorts.first() else return []
  var ages = List<Age>()
  for age in 1..=max_age {
    if study.period_at(oldest, age) is none { break }
    ages.push(age)
  }

  ages
}

fn retention_cell(study: Study, cohort: Cohort, age: Age) -> Text? {
  period = try study.period_at(cohort, age)
  if not study.coverage.has_finished(period) { return "open" }

  retention = cohorts.retention(cohort.members, period, study.coverage)
  if retention.observed == 0 { return "outage" }
  if retention.observed < cohort.members.size { "*{rate(retention)}" } else { rate(retention) }
}

fn rate(retention: Retention) -> Text { share(retention.active, retention.observed) }

fn share(part: Size, whole: Size) -> Text {
  if whole == 0 { "-" } else { "{percent.of(part, whole)}%" }
}

// The first row is the heading, and the first column names each row.
fn section(title: Str, rows: [List<Text>]) -> Text {
  var alignments = List.filled(rows[0].size, unicode.Align.right)
  alignments[0] = :left
  "{title}\n{unicode.format_table(rows, alignments)}"
}
