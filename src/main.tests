// The command line, and the runs that end with no tables. end_to_end/ tests what the others print.
import server/scenarios { CommandResult, read_file, run_command, start_command, write_file }
import ./end_to_end/tool { activity, monthly, outages, rows_of, sign_ups, with_tool }
import ./periods { Calendar }

test "--help says that --through is a UTC day" with scenarios {
  with_tool(() => {
    help = run_command("--help").stdout
    expect help.lines().any(line => line.contains("--through") and line.contains("UTC day"))
  })
}

test "a bad --min-visits is refused, just as a bad --age is" with scenarios {
  value = each("0", "-1", "1.5", "many", "9223372036854775808", "")
  with_tool(() => {
    message = run_command("{monthly} --age {value}").stderr.replace("--age", "--min-visits")
    expect run_command("{monthly} --min-visits {value}")
      == CommandResult { exit_code: 2, stderr: message }
    expect message.contains("--min-visits")
  })
}

test "--through is required, and has to be a day that's over" with scenarios {
  with_tool(() => {
    today = time.date(Clock.now())
    yesterday = time.date(Clock.now() - 24h)
    expect run_command("s a").exit_code == 2
    expect run_command("s a --through 0000-01-01").exit_code == 2
    expect run_command("s a --through {today}").exit_code == 2
    expect run_command("s a --through {yesterday}").exit_code == 0
    expect run_command("--help").stdout.contains("usage")
  })
}

test "an option that's given twice is refused, so that neither value is dropped" with scenarios {
  (name, value) = each(
    ("--outages", "more"),
    ("--through", "2021-02-28"),
    ("--by", "week"),
    ("--periods", "3"),
    ("--age", "2"),
    ("--min-visits", "2"),
  )
  with_tool(() => {
    write_file("more", "start,end\n2020-12-05,2020-12-06\n")
    expect run_command("{monthly} --periods 2 --age 1 --min-visits 1 {name} {value}")
      == CommandResult { exit_code: 2, stderr: "retention: {name} was given twice (see --help)\n" }
  })
}

test "--verdict is refused twice too, and changes no other refusal" with scenarios {
  with_tool(() => {
    expect run_command("{monthly} --verdict --verdict") == CommandResult {
      exit_code: 2,
      stderr: "retention: --verdict was given twice (see --help)\n",
    }

    for command in ["s a", "a s --through 2021-03-10", "s a --through 2021-03-10 --periods 0"] {
      expect run_command("{command} --verdict") == run_command(command)
    }
  })
}

test "a file that's missing or wrong is named, and nothing is printed" with scenarios {
  with_tool(() => {
    expect run_command("s x --through 2021-03-10")
      == CommandResult { exit_code: 1, stderr: "retention: \"x\": no such file or folder\n" }
    expect run_command("a s --through 2021-03-10") == CommandResult {
      exit_code: 1,
      stderr: "retention: a: line 1: there's no column named source\n",
    }
  })
}

test "a bad row stops the run, and the message says what's wrong" with scenarios {
  (name, row, problem) = each(
    ("s", " ,2021-01-05,ads", "line 6: customer is blank"),
    ("a", "ann,2021-02-29", `line 7: "date" must be like 2021-01-31 or 2021-01-31T09:30:00Z`),
    ("o", "2021-01-06,2021-01-05,", "line 3: the outage ends before it starts"),
    (
      "o",
      "2021-01-05,2021-01-06,Adds",
      "line 3: no customer's first sign-up is from the source adds",
    ),
  )
  with_tool(() => {
    valid = read_file(name) else panic("the tool starts with all three files")
    write_file(name, "{valid.trim()}\n{row}\n")
    expect run_command(monthly)
      == CommandResult { exit_code: 1, stderr: "retention: {name}: {problem}\n" }
  })
}

test "an outage that runs backwards within a day is refused" with scenarios {
  command = "s a --outages o --through 2024-02-29 --by month"
  with_tool(() => {
    write_file("s", "customer,date,source\na,2024-01-05,ads\nb,2024-01-06,ads\n")
    write_file("a", "customer,date\na,2024-02-29\n")
    write_file(
      "o",
      """
        start,end,source
        2024-01-31T22:00:00+09:00,2024-01-31T14:00:00Z,
        2024-01-30T22:00:00Z,2024-01-30,
        2024-01-29T22:00:00Z,2024-01-29T22:00:00Z,
        """,
    )
    expect rows_of(run_command(command).stdout) == ["2024-01 2 50.0%", "2024-02 0 0 0 0 0 2 outage"]

    write_file("o", "start,end,source\n2024-01-31T22:00:00Z,2024-01-31T02:00:00Z,\n")
    expect run_command(command) == CommandResult {
      exit_code: 1,
      stderr: "retention: o: line 2: the outage ends before it starts\n",
    }
  })
}

test "no table is printed from a broken calendar" with scenarios {
  Calendar.periods_between.answer_next([])
  with_tool(() => {
    expect run_command(monthly) == CommandResult {
      exit_code: 1,
      stderr: "retention: Python's calendar gave periods that don't fit together\n",
    }
  })
}

// Changes one byte of a valid file, or cuts the file there.
test "damaged input gives a report or a message" (position: u16, new_byte: u8?) with scenarios {
  (name, contents) = each(("s", sign_ups), ("a", activity), ("o", outages))
  var damaged = copy contents.bytes
  index = Int(position) % damaged.size
  if new_byte is some(byte) { damaged[index] = byte } else { damaged.truncate(index) }
  with_tool(() => {
    write_file(name, damaged)
    outcome = run_command(monthly)
    expect outcome.exit_code == if outcome.stdout.is_empty() { 1 } else { 0 }
  })
}

test "a reader that goes away ends the tool with 141" with scenarios {
  with_tool(() => {
    process = start_command(monthly)
    process.close_output()
    expect process.wait_for_exit(1m) == 141
  })
}
