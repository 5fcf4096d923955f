// Runs the command twice on generated data, with a difference that should have no effect, or just
// one effect.
import random
import unicode
import server/scenarios { run_command, write_file }
import ../model { Visit, World }
import ../periods { Unit }
import ../worlds { with_repeat_visits }
import ./tool { rows_of, run_on, tables_of, with_tool }

fn printed_for(world: World, visits: [Visit], unit: Unit) -> Text {
  run_on(world, visits, "--by {unit} --periods 99").stdout
}

test "neither duplicates nor activity that tracking missed change the report" (
  world: World,
  unit: Unit,
) with scenarios {
  with_tool(() => {
    printed = printed_for(world, world.visits, unit)
    expect printed_for(world, world.visits.reversed() + world.visits, unit) == printed
    expect printed_for(world, world.tracked_visits(), unit) == printed
  })
}

test "duplicates, the order of rows and activity that tracking missed change no verdict" (
  seed: Int,
  unit: Unit,
) with scenarios {
  world = with_repeat_visits(worlds.shifting(seed, unit == :week), seed)
  doubled = World { ..world, sign_ups: world.sign_ups.reversed() + world.sign_ups }
  with_tool(() => {
    printed = run_on(world, world.visits, "--verdict").stdout
    expect run_on(doubled, world.visits.reversed() + world.visits, "--verdict").stdout == printed
    expect run_on(world, world.tracked_visits(), "--verdict").stdout == printed
  })
}

test "duplicates and the order of rows change no warning" (seed: Int) with scenarios {
  world = with_repeat_visits(worlds.patchy(seed), seed)
  shuffled = World {
    ..world,
    sign_ups: world.sign_ups.reversed() + world.sign_ups,
    gaps: world.gaps.reversed(),
  }

  with_tool(() => {
    expect run_on(shuffled, world.visits.reversed() + world.visits, "")
      == run_on(world, world.visits, "")
  })
}

test "repeated sign-ups, their order and activity from before them change no figure" (
  world: World,
  unit: Unit,
) with scenarios {
  shuffled = World { ..world, sign_ups: world.sign_ups.reversed() + world.sign_ups }
  with_tool(() => {
    printed = printed_for(world, world.visits, unit)
    expect printed_for(shuffled, world.visits, unit) == printed
    expect printed_for(world, world.visits_since_sign_up(), unit) == printed
  })
}

test "a customer's activity after --through changes no table and no warning" (
  world: World,
  unit: Unit,
) with scenarios {
  with_tool(() => {
    expect run_on(world, world.visits, "--by {unit}")
      == run_on(world, world.without_late_visits(), "--by {unit}")
  })
}

test "splitting each outage into a row for each day changes nothing" (seed: Int) with scenarios {
  world = if each(true, false) { worlds.patchy(seed) } else { worlds.deserted(seed) }
  if world.has_outage_of_unknown_source() { return }

  with_tool(() => {
    for flag in ["", " --verdict"] {
      whole = run_on(world, world.visits, flag)
      write_file("o", world.daily_outages_csv())
      expect run_command("s a --outages o --through {world.through()}{flag}") == whole
    }
  })
}

test "a possible outage that's listed as printed is no longer reported" (seed: Int, pick: u8)
    with scenarios {
  world = worlds.patchy(seed)
  with_tool(() => {
    lines = run_on(world, world.visits, "--by month").stderr
      .lines()
      .filter(line => line.contains("possible outage from"))
    if lines.is_empty() { return }

    warning = lines[Int(pick) % lines.size]
    words = warning.words().list()
    write_file("o", "{world.outages_csv()}{words[5]},{words[7]},{words.get(11) else ""}\n")
    outcome = run_command("s a --outages o --through {world.through()} --by month")
    expect outcome.exit_code == 0 and not outcome.stderr.contains(warning)
  })
}

// Returns the figures in the retention table, row by row.
fn retention_figures(printed: Str, world: World) -> List<F64> {
  tables_of(printed, world)[0].words().filter_map(word => word.strip_suffix("%")?.to_float())
}

// Returns the row and the column of each cell that says open or outage, and which it says.
fn gaps_in(printed: Str) -> List<(Int, Int, Text)> {
  var gaps = List<(Int, Int, Text)>()
  for row, line in rows_of(printed) {
    for column, word in line.words().list() {
      if word is "open" | "outage" { gaps.push((row, column, word)) }
    }
  }

  gaps
}

test "raising --min-visits raises no retention, and changes no open, outage or warning" (
  seed: Int,
  unit: Unit,
) with scenarios {
  world = with_repeat_visits(worlds.crowded(seed), seed)
  if world.has_outage_of_unknown_source() { return }

  lower = World { ..world, min_visits: 1 + seed.floor_mod(3) }
  higher = World { ..world, min_visits: lower.min_visits + 1 }
  with_tool(() => {
    for flag in ["", " --verdict"] {
      before = run_on(lower, world.visits, "--by {unit}{flag}")
      after = run_on(higher, world.visits, "--by {unit}{flag}")
      expect after.stderr == before.stderr
      expect gaps_in(after.stdout) == gaps_in(before.stdout)
      if flag != "" { continue }

      lowered = retention_figures(after.stdout, higher)
      for at, figure in retention_figures(before.stdout, lower) { expect lowered[at] <= figure }
    }
  })
}

// Replaces the last cell of each row, which is its source in the sign-ups and in the outages.
fn with_sources(csv: Str, respell: fn(Str) -> Text) -> Text {
  lines = csv.lines()
  rows = lines[1..].map(row => {
    (others, some(source)) = row.cut_last(',') else panic("a row has several cells")
    "{others},{respell(source)}\n"
  })

  "{lines[0]}\n{rows.join("")}"
}

fn with_some_capitals(text: Str, edit rng: random.Rng) -> Text {
  text.char_list()
    .map(letter => if rng.below(2) == 0 { unicode.upper("{letter}") } else { "{letter}" })
    .join("")
}

test "capitals in a source change nothing, in any alphabet" (seed: Int) with scenarios {
  world = worlds.crowded(seed)
  var rng = random.new(seed)
  files = [("s", world.sign_ups_csv()), ("o", world.outages_csv())].map(((name, csv)) => {
    (name, with_sources(csv, source => source.replace("ads", "οδός").replace("search", "été")))
  })

  command = "s a --outages o --through {world.through()}"
  with_tool(() => {
    write_file("a", model.activity_csv(world.visits))
    for (name, csv) in files { write_file(name, csv) }
    in_lower_case = run_command(command)

    for (name, csv) in files {
      write_file(name, with_sources(csv, source => with_some_capitals(source, edit rng)))
    }

    expect run_command(command) == in_lower_case
  })
}
