// Compares what the command prints with the slow model, on generated data.
import server/scenarios
import ../model { Change, World }
import ../periods { Unit }
import ../study { Age }
import ../worlds { with_repeat_visits }
import ./tool { lines_of, rows_of, run_on, tables_of, with_tool }

type SmallAge = Int where 1 <= it <= 4

fn expect_sources(section: Str, newest: Change) {
  lines = lines_of(section)
  expect lines[0] == "Sources: {newest.title}"
  expect lines[2..] == newest.source_lines()
}

fn expect_changes(sections: [Str], changes: [Change]) {
  newest = changes.last() else {
    expect sections.size == 1
    expect sections[0].ends_with("No two groups can be compared at that age.\n")
    return
  }

  rows = rows_of(sections[0])
  expect rows.size == changes.size
  for at, change in changes { expect change.allowed_rows().has(rows[at]) }
  expect sections[0].contains("\n*: ") == changes.any(change => change.left_out.size > 0)
  expect_sources(sections[1], newest)
}

fn expect_as_modeled(world: World, unit: Unit, age: Age, periods: Age = 99) {
  outcome = run_on(world, world.visits, "--by {unit} --age {age} --periods {periods}")
  printed = outcome.stdout
  if world.has_outage_of_unknown_source() {
    expect printed == ""
    return
  }

  is_weekly = unit == :week
  sections = tables_of(printed, world)
  rows = world.retention_rows(is_weekly, periods)
  expect rows_of(sections[0]) == rows
  ages = rows.first().map(oldest => oldest.words().count() - 2) else 0
  expect lines_of(sections[0])[1]
    == "Group Customers" + List.filled_by(ages, at => " +{at + 1}").join("")
  expect rows_of(sections[1]) == world.movement_rows(is_weekly)
  expect_changes(sections[2..], world.changes(is_weekly, age))
  expect outcome.stderr == world.warnings(is_weekly)
}

fn expect_verdicts_as_modeled(world: World, unit: Unit, age: Age) {
  outcome = run_on(world, world.visits, "--by {unit} --age {age} --verdict")
  if world.has_outage_of_unknown_source() {
    expect outcome.stdout == ""
    return
  }

  expect outcome.stderr == world.warnings(unit == :week)
  modeled = world.verdict_rows(unit == :week, age)
  sections = tables_of(outcome.stdout, world)
  rows = rows_of(sections[0])
  expect rows.size == modeled.size
  for at, row in modeled { expect row.allowed.has(rows[at]) }
  expect sections[0].contains("No two groups can be compared") == modeled.is_empty()

  changes = modeled.filter_map(row => row.change)
  expect sections.size == if changes.is_empty() { 1 } else { 2 }
  if changes.last() is some(newest) { expect_sources(sections[1], newest) }
}

test "the tables match a simple model" (world: World, unit: Unit, age: SmallAge) with scenarios {
  with_tool(() => expect_as_modeled(world, unit, age))
}

test "a crowd's tables match the model at each age" (seed: Int) with scenarios {
  world = with_repeat_visits(worlds.crowded(seed), seed)
  with_tool(() => {
    for age in 1..=2 { expect_as_modeled(world, :month, age) }
    expect_as_modeled(world, :week, age: 1)
    expect_as_modeled(world, :week, age: 2, periods: 7)
    expect_as_modeled(world, :week, age: 5, periods: 3)
  })
}

test "the verdicts match the model" (world: World, unit: Unit, age: SmallAge) with scenarios {
  with_tool(() => expect_verdicts_as_modeled(world, unit, age))
}

test "the verdicts on groups of about 30 match the model" (seed: Int, unit: Unit) with scenarios {
  world = with_repeat_visits(worlds.shifting(seed, unit == :week), seed)
  with_tool(() => {
    for age in 1..=2 { expect_verdicts_as_modeled(world, unit, age) }
  })
}

test "sources that are barely in a group match the model" (seed: Int) with scenarios {
  world = worlds.lopsided(seed)
  with_tool(() => {
    expect_as_modeled(world, :month, age: 1)
    expect_verdicts_as_modeled(world, :month, age: 1)
  })
}

test "the warnings for patchy activity match the model" (seed: Int, unit: Unit) with scenarios {
  world = with_repeat_visits(worlds.patchy(seed), seed)
  with_tool(() => {
    expect run_on(world, world.visits, "--by {unit}").stderr == world.warnings(unit == :week)
  })
}

test "the warnings for groups with hardly any activity match the model" (seed: Int, unit: Unit)
    with scenarios {
  world = with_repeat_visits(worlds.deserted(seed), seed)
  with_tool(() => expect_verdicts_as_modeled(world, unit, age: 2))
}

test "the warnings for a last day that's cut short match the model" (seed: Int) with scenarios {
  world = worlds.cut_short(seed)
  with_tool(() => {
    outcome = run_on(world, world.visits, "--by week")
    expect outcome.stderr == world.warnings(is_weekly: true)
    expect run_on(world, world.visits.reversed() + world.visits, "--by week") == outcome
  })
}
