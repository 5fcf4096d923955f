// Lays out the tables as text.
import unicode
import ./chance { Verdict }
import ./cohorts { Retention }
import ./comparisons { Comparison }
import ./customers { MinVisits }
import ./figures { Figure }
import ./mix { Split }
import ./movement { Move }
import ./percent { Percent }
import ./period_parts
import ./periods { Unit }
import ./study { Age, Study }
import ./verdicts { Row }

const nothing_to_compare = "No two groups can be compared at that age."

// Returns what goes before all of the tables, which is usually nothing.
pub fn preface(min_visits: MinVisits) -> List<Text> {
  if min_visits > 1 { ["Active means at least {min_visits} visits.\n"] } else { [] }
}

pub fn retention_table(study: Study, max_age: Age) -> Text {
  ages = shown_ages(study, max_age)
  var rows: List<List<Text>> = [["Group", "Customers"]]
  rows[0].append(ages.map(age => "+{age}"))
  for cohort in study.cohorts {
    var row: List<Text> = [study.label_of(cohort), "{cohort.members.size}"]
    row.append(ages.filter_map(age => figures.retention_at(study, cohort, age)).map(cell))
    rows.push(row)
  }

  section(
    "Retention: the share of each starting group that's active, by {study.unit}s since sign-up",
    rows,
  ) + "open: the {study.unit} isn't over. outage: tracking was down for some or all of the group.\n"
}

// Stops at the age of the oldest group.
fn shown_ages(study: Study, max_age: Age) -> List<Age> {
  oldest = study.cohorts.first() else return []
  var ages = List<Age>()
  for age in 1..=max_age {
    if study.period_at(oldest, age) is none { break }
    ages.push(age)
  }

  ages
}

fn cell(figure: Figure) -> Text {
  match figure {
    :open => "open"
    :outage => "outage"
    :rate(retention) => rate(retention)
  }
}

table move_heading(move: Move) -> Str {
  :stayed     => "Stayed"
  :lapsed     => "Lapsed"
  :returned   => "Returned"
  :still_away => "Still away"
  :unobserved => "Unobserved"
}

pub fn movement_table(study: Study) -> Text {
  var heading: List<Text> = ["Period", "New"]
  for move in Move.all { heading.push(move_heading(move)) }
  heading.push("Kept")

  var rows: List<List<Text>> = [heading]
  for turnover in figures.turnovers(study) {
    var row: List<Text> = [turnover.label, "{turnover.joined}"]
    for move in Move.all { row.push("{turnover.movement.count(move)}") }
    row.push(cell(turnover.kept))
    rows.push(row)
  }

  section("Movement: what earlier customers did, compared with the {study.unit} before", rows)
    + "Kept: stayed, out of stayed and lapsed. Unobserved: either {study.unit} is open or had an outage.\n"
}

// Lists each change, and then the sources behind the newest.
pub fn change_tables(study: Study, age: Age) -> Text {
  title = "Behavior or mix: changes in retention at {study.unit} +{age}, in percentage points"
  found = comparisons.at_age(study, age)
  newest = found.last() else return "{title}\n{nothing_to_compare}\n"

  var rows: List<List<Text>> = [["Groups", "Before", "After", "Change", "Behavior", "Mix"]]
  for comparison in found {
    rows.push([label(comparison)] + split_cells(comparison.split))
  }

  var changes = section(title, rows)
  if found.any(comparison => comparison.is_partial()) {
    changes.add("*: a source that an outage hid in one group is left out of both.\n")
  }

  "{changes}\n{source_table(newest, "Retention")}"
}

fn split_cells(split: Split) -> List<Text> {
  [
    "{split.before}%",
    "{split.after}%",
    signed(split.after - split.before),
    signed(split.behavior),
    signed(split.mix),
  ]
}

// Lists each verdict, and then the sources behind the newest that has figures.
pub fn verdict_tables(study: Study, age: Age) -> Text {
  title = "Verdict: the share active on the same days of {study.unit} +{age}"
  found = verdicts.at_age(study, age)
  if found.is_empty() { return "{title}\n{nothing_to_compare}\n" }

  var rows: List<List<Text>> = [
    ["Groups", "Days", "Before", "After", "Change", "Behavior", "Mix", "Margin", "Verdict"],
  ]
  for row in found { rows.push(verdict_cells(row, study.unit)) }

  shown = section(title, rows)
    + "The verdict is on Behavior alone. By chance, about one row in 20 goes beyond its Margin.\n"
  some(:compared(newest)) = found.last_where(row => row is :compared(_)) else return shown
  "{shown}\n{source_table(newest.comparison, "Active")}"
}

fn verdict_cells(row: Row, unit: Unit) -> List<Text> {
  match row {
    :open(group) => [group, "open"]
    :outage(group) => [group, "outage"]
    :compared(finding) => {
      var cells: List<Text> = [
        label(finding.comparison),
        period_parts.describe(finding.parts, unit),
      ]
      cells.append(split_cells(finding.comparison.split))
      cells.push("{finding.judgment.margin}")
      cells.push(verdict_text(finding.judgment.verdict))
      cells
    }
  }
}

table verdict_text(verdict: Verdict) -> Str {
  :too_few => "too few"
  :worse   => "worse"
  :better  => "better"
  :unclear => "unclear"
}

fn label(comparison: Comparison) -> Text {
  mark = if comparison.is_partial() { "*" } else { "" }
  "{comparison.earlier} to {comparison.later}{mark}"
}

fn source_table(comparison: Comparison, measure: Str) -> Text {
  (before, after) = mix.totals(comparison.sources)
  var rows: List<List<Text>> = [
    ["Source", "Share before", "Share after", "{measure} before", "{measure} after"],
  ]
  for change in comparison.sources {
    rows.push([
      change.source,
      share(change.before.observed, before.observed),
      share(change.after.observed, after.observed),
      rate_and_size(change.before),
      rate_and_size(change.after),
    ])
  }

  shown = section("Sources: {label(comparison)}", rows)
  if not comparison.is_partial() { return shown }

  // As a cell, the note has any control characters in its names replaced, just as the rows do.
  note = "*: the shares leave out these hidden sources: {comparison.hidden.join(", ")}"
  shown + unicode.format_table([[note]], [])
}

fn rate_and_size(retention: Retention) -> Text {
  if retention.observed == 0 { "-" } else { "{rate(retention)} of {retention.observed}" }
}

fn signed(points: Percent) -> Text {
  if points > 0 { "+{points}" } else { "{points}" }
}

fn rate(retention: Retention) -> Text { share(retention.active, retention.observed) }

fn share(part: Size, whole: Size) -> Text {
  if whole == 0 { "-" } else { "{percent.of(part, whole)}%" }
}

// The first row is the heading, and the first column names each row.
fn section(title: Str, rows: [List<Text>]) -> Text {
  var alignments = List.filled(rows[0].size, unicode.Align.right)
  alignments[0] = :left
  "{title}\n{unicode.format_table(rows, alignments)}"
}
