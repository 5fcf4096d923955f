// These tests run the real main, and the real Python, on a simulated machine.
import random
import unicode
import server/scenarios { CommandResult, read_file, run_command, start_command, write_file }
import ./end_to_end/tool {
  activity, add_rows, run_on, tables_of, monthly, outages, rows_of, sign_ups, with_no_customers,
  with_tool,
}
import ./model { Visit, World }
import ./periods { Calendar }

test "--help says that --through is a UTC day" with scenarios {
  with_tool(() => {
    help = run_command("--help").stdout
    expect help.lines().any(line => line.contains("--through") and line.contains("UTC day"))
  })
}

test "a bad --min-visits is refused, just as a bad --age is" with scenarios {
  value = each("0", "-1", "1.5", "many", "9223372036854775808", "")
  with_tool(() => {
    message = run_command("{monthly} --age {value}").stderr.replace("--age", "--min-visits")
    expect run_command("{monthly} --min-visits {value}")
      == CommandResult { exit_code: 2, stderr: message }
    expect message.contains("--min-visits")
  })
}

test "--through is required, and has to be a day that's over" with scenarios {
  with_tool(() => {
    today = time.date(Clock.now())
    yesterday = time.date(Clock.now() - 24h)
    expect run_command("s a").exit_code == 2
    expect run_command("s a --through 0000-01-01").exit_code == 2
    expect run_command("s a --through {today}").exit_code == 2
    expect run_command("s a --through {yesterday}").exit_code == 0
    expect run_command("--help").stdout.contains("usage")
  })
}

test "an option that's given twice is refused, so that neither value is dropped" with scenarios {
  (name, value) = each(
    ("--outages", "more"),
    ("--through", "2021-02-28"),
    ("--by", "week"),
    ("--periods", "3"),
    ("--age", "2"),
    ("--min-visits", "2"),
  )
  with_tool(() => {
    write_file("more", "start,end\n2020-12-05,2020-12-06\n")
    expect run_command("{monthly} --periods 2 --age 1 --min-visits 1 {name} {value}")
      == CommandResult { exit_code: 2, stderr: "retention: {name} was given twice (see --help)\n" }
  })
}

test "--verdict is refused twice too, and changes no other refusal" with scenarios {
  with_tool(() => {
    expect run_command("{monthly} --verdict --verdict") == CommandResult {
      exit_code: 2,
      stderr: "retention: --verdict was given twice (see --help)\n",
    }

    for command in ["s a", "a s --through 2021-03-10", "s a --through 2021-03-10 --periods 0"] {
      expect run_command("{command} --verdict") == run_command(command)
    }
  })
}

test "a file that's missing or wrong is named, and nothing is printed" with scenarios {
  with_tool(() => {
    expect run_command("s x --through 2021-03-10")
      == CommandResult { exit_code: 1, stderr: "retention: \"x\": no such file or folder\n" }
    expect run_command("a s --through 2021-03-10") == CommandResult {
      exit_code: 1,
      stderr: "retention: a: line 1: there's no column named source\n",
    }
  })
}

test "a bad row stops the run, and the message says what's wrong" with scenarios {
  (name, row, problem) = each(
    ("s", " ,2021-01-05,ads", "line 6: customer is blank"),
    ("a", "ann,2021-02-29", `line 7: "date" must be like 2021-01-31 or 2021-01-31T09:30:00Z`),
    ("o", "2021-01-06,2021-01-05,", "line 3: the outage ends before it starts"),
    (
      "o",
      "2021-01-05,2021-01-06,Adds",
      "line 3: no customer's first sign-up is from the source adds",
    ),
  )
  with_tool(() => {
    valid = read_file(name) else panic("the tool starts with all three files")
    write_file(name, "{valid.trim()}\n{row}\n")
    expect run_command(monthly)
      == CommandResult { exit_code: 1, stderr: "retention: {name}: {problem}\n" }
  })
}

test "an outage that runs backwards within a day is refused" with scenarios {
  command = "s a --outages o --through 2024-02-29 --by month"
  with_tool(() => {
    write_file("s", "customer,date,source\na,2024-01-05,ads\nb,2024-01-06,ads\n")
    write_file("a", "customer,date\na,2024-02-29\n")
    write_file(
      "o",
      """
        start,end,source
        2024-01-31T22:00:00+09:00,2024-01-31T14:00:00Z,
        2024-01-30T22:00:00Z,2024-01-30,
        2024-01-29T22:00:00Z,2024-01-29T22:00:00Z,
        """,
    )
    expect rows_of(run_command(command).stdout) == ["2024-01 2 50.0%", "2024-02 0 0 0 0 0 2 outage"]

    write_file("o", "start,end,source\n2024-01-31T22:00:00Z,2024-01-31T02:00:00Z,\n")
    expect run_command(command) == CommandResult {
      exit_code: 1,
      stderr: "retention: o: line 2: the outage ends before it starts\n",
    }
  })
}

test "no table is printed from a broken calendar" with scenarios {
  Calendar.periods_between.answer_next([])
  with_tool(() => {
    expect run_command(monthly) == CommandResult {
      exit_code: 1,
      stderr: "retention: Python's calendar gave periods that don't fit together\n",
    }
  })
}

// Changes one byte of a valid file, or cuts the file there.
test "damaged input gives a report or a message" (position: u16, new_byte: u8?) with scenarios {
  (name, contents) = each(("s", sign_ups), ("a", activity), ("o", outages))
  var damaged = copy contents.bytes
  index = Int(position) % damaged.size
  if new_byte is some(byte) { damaged[index] = byte } else { damaged.truncate(index) }
  with_tool(() => {
    write_file(name, damaged)
    outcome = run_command(monthly)
    expect outcome.exit_code == if outcome.stdout.is_empty() { 1 } else { 0 }
  })
}

test "a reader that goes away ends the tool with 141" with scenarios {
  with_tool(() => {
    process = start_command(monthly)
    process.close_output()
    expect process.wait_for_exit(1m) == 141
  })
}

fn printed_for(world: World, visits: [Visit], unit: Unit) -> Text {
  run_on(world, visits, "--by {unit} --periods 99").stdout
}

test "duplicates, the order of rows and activity that tracking missed change no verdict" (
  seed: Int,
  unit: Unit,
) with scenarios {
  world = World.shifting(seed, unit == :week).with_repeat_visits(seed)
  doubled = World { ..world, sign_ups: world.sign_ups.reversed() + world.sign_ups }
  with_tool(() => {
    printed = run_on(world, world.visits, "--verdict").stdout
    expect run_on(doubled, world.visits.reversed() + world.visits, "--verdict").stdout == printed
    expect run_on(world, world.tracked_visits(), "--verdict").stdout == printed
  })
}

test "a possible outage that's listed as printed is no longer reported" (seed: Int, pick: u8)
    with scenarios {
  world = World.patchy(seed)
  with_tool(() => {
    lines = run_on(world, world.visits, "--by month").stderr
      .lines()
      .filter(line => line.contains("possible outage from"))
    if lines.is_empty() { return }

    warning = lines[Int(pick) % lines.size]
    words = warning.words().list()
    write_file("o", "{world.outages_csv()}{words[5]},{words[7]},{words.get(11) else ""}\n")
    outcome = run_command("s a --outages o --through {world.through()} --by month")
    expect outcome.exit_code == 0 and not outcome.stderr.contains(warning)
  })
}

test "duplicates and the order of rows change no warning" (seed: Int) with scenarios {
  world = World.patchy(seed).with_repeat_visits(seed)
  shuffled = World {
    ..world,
    sign_ups: world.sign_ups.reversed() + world.sign_ups,
    gaps: world.gaps.reversed(),
  }

  with_tool(() => {
    expect run_on(shuffled, world.visits.reversed() + world.visits, "")
      == run_on(world, world.visits, "")
  })
}

test "splitting each outage into a row for each day changes nothing" (seed: Int) with scenarios {
  world = if each(true, false) { World.patchy(seed) } else { World.deserted(seed) }
  if world.has_outage_of_unknown_source() { return }

  with_tool(() => {
    for flag in ["", " --verdict"] {
      whole = run_on(world, world.visits, flag)
      write_file("o", world.daily_outages_csv())
      expect run_command("s a --outages o --through {world.through()}{flag}") == whole
    }
  })
}

test "neither duplicates nor activity that tracking missed change the report" (
  world: World,
  unit: Unit,
) with scenarios {
  with_tool(() => {
    printed = printed_for(world, world.visits, unit)
    expect printed_for(world, world.visits.reversed() + world.visits, unit) == printed
    expect printed_for(world, world.tracked_visits(), unit) == printed
  })
}

test "a customer's activity after --through changes no table and no warning" (
  world: World,
  unit: Unit,
) with scenarios {
  with_tool(() => {
    expect run_on(world, world.visits, "--by {unit}")
      == run_on(world, world.without_late_visits(), "--by {unit}")
  })
}

test "repeated sign-ups, their order and activity from before them change no figure" (
  world: World,
  unit: Unit,
) with scenarios {
  shuffled = World { ..world, sign_ups: world.sign_ups.reversed() + world.sign_ups }
  with_tool(() => {
    printed = printed_for(world, world.visits, unit)
    expect printed_for(shuffled, world.visits, unit) == printed
    expect printed_for(world, world.visits_since_sign_up(), unit) == printed
  })
}

// Returns the figures in the retention table, row by row.
fn retention_figures(printed: Str, world: World) -> List<F64> {
  tables_of(printed, world)[0].words().filter_map(word => word.strip_suffix("%")?.to_float())
}

// Returns the row and the column of each cell that says open or outage, and which it says.
fn gaps_in(printed: Str) -> List<(Int, Int, Text)> {
  var gaps = List<(Int, Int, Text)>()
  for row, line in rows_of(printed) {
    for column, word in line.words().list() {
      if word is "open" | "outage" { gaps.push((row, column, word)) }
    }
  }

  gaps
}

test "raising --min-visits raises no retention, and changes no open, outage or warning" (
  seed: Int,
  unit: Unit,
) with scenarios {
  world = World.crowded(seed).with_repeat_visits(seed)
  if world.has_outage_of_unknown_source() { return }

  lower = World { ..world, min_visits: 1 + seed.floor_mod(3) }
  higher = World { ..world, min_visits: lower.min_visits + 1 }
  with_tool(() => {
    for flag in ["", " --verdict"] {
      before = run_on(lower, world.visits, "--by {unit}{flag}")
      after = run_on(higher, world.visits, "--by {unit}{flag}")
      expect after.stderr == before.stderr
      expect gaps_in(after.stdout) == gaps_in(before.stdout)
      if flag != "" { continue }

      lowered = retention_figures(after.stdout, higher)
      for at, figure in retention_figures(before.stdout, lower) { expect lowered[at] <= figure }
    }
  })
}

// Replaces the last cell of each row, which is its source in the sign-ups and in the outages.
fn with_sources(csv: Str, respell: fn(Str) -> Text) -> Text {
  lines = csv.lines()
  rows = lines[1..].map(row => {
    (others, some(source)) = row.cut_last(',') else panic("a row has several cells")
    "{others},{respell(source)}\n"
  })

  "{lines[0]}\n{rows.join("")}"
}

fn with_some_capitals(text: Str, edit rng: random.Rng) -> Text {
  text.char_list()
    .map(letter => if rng.below(2) == 0 { unicode.upper("{letter}") } else { "{letter}" })
    .join("")
}

test "capitals in a source change nothing, in any alphabet" (seed: Int) with scenarios {
  world = World.crowded(seed)
  var rng = random.new(seed)
  files = [("s", world.sign_ups_csv()), ("o", world.outages_csv())].map(((name, csv)) => {
    (name, with_sources(csv, source => source.replace("ads", "οδός").replace("search", "été")))
  })

  command = "s a --outages o --through {world.through()}"
  with_tool(() => {
    write_file("a", model.activity_csv(world.visits))
    for (name, csv) in files { write_file(name, csv) }
    in_lower_case = run_command(command)

    for (name, csv) in files {
      write_file(name, with_sources(csv, source => with_some_capitals(source, edit rng)))
    }

    expect run_command(command) == in_lower_case
  })
}
