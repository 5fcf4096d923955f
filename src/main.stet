// retention SIGNUPS ACTIVITY --through DATE
//
// Prints retention tables that leave out unfinished periods and tracking outages.
import cli
import io
import time
import ./coverage { Coverage, Outage }
import ./customers { MinVisits }
import ./input
import ./periods { Day, Unit }
import ./report
import ./study { Age, Study }
import ./warnings

// Prints retention tables that leave out unfinished periods and tracking outages.
data Options {
  sign_ups: cli.File,  // a CSV file with the columns customer, date and source
  activity: cli.File,  // a CSV file with the columns customer and date
  through: time.Date,  // the last UTC day whose activity is complete
  outages: cli.File?,  // a CSV file with the columns start, end and, optionally, source
  unit: Unit?,  // print only the weekly or the monthly tables
  periods: Age = 12,  // follow each group for N periods
  age: Age = 1,  // compare groups N periods after they signed up
  min_visits: MinVisits = 1,  // count a customer as active only with N visits or more
  verdict: Bool,  // in place of the usual tables, say whether each change is more than chance
} where through.year >= 1, "--through is before the year 1"

Options is cli.Cli {
  sign_ups as "SIGNUPS", activity as "ACTIVITY", through as "--through DATE", unit as "--by"
}

type Failure { message: LogLine }

// Reads a file, and words any failure for the user.
fn reading<T: Owned>(
  file: cli.File,
  read_path: fn(Path) -> T fails input.BadInput | io.Error,
) -> T {
  read_path(file.path()) catch e {
    fail match e {
      input.BadInput(bad) => Failure { message: "{file}: line {bad.line}: {bad.problem.message()}" }
      io.Error(error) => Failure { message: "{error}" }
    }
  }
}

fn warn(warning: LogLine?) {
  if warning is some(message) { Log.line("retention: warning: {message}") }
}

fn run(options: Options) {
  var roster = reading(options.sign_ups, path => input.read_sign_ups(path))
  var outages = List<Outage>()
  if options.outages is some(file) {
    outages = reading(file, path => input.read_outages(path, roster))
  }

  coverage = Coverage(options.through.day_number(), outages)

  reading(options.activity, path => input.read_activity(path, edit roster))

  warn(warnings.unknown_ids(roster))
  customers = roster.in_sign_up_order()
  warn(warnings.empty_last_day(customers, coverage.through))
  warn(warnings.unfinished_last_day(customers, coverage.through))
  for warning in warnings.possible_outages(customers, coverage) { warn(warning) }

  var sections = List<Text>()
  if options.min_visits > 1 {
    sections.push("Active means at least {options.min_visits} visits.\n")
  }

  for unit in Unit.all {
    if options.unit is some(chosen) and chosen != unit { continue }
    study = Study(unit, customers, coverage, options.min_visits) catch _ {
      fail Failure { message: "Python's calendar gave periods that don't fit together" }
    }

    warn(warnings.empty_periods(study))
    warn(warnings.inactive_groups(study))
    if options.verdict {
      sections.push(report.verdict_tables(study, options.age))
    } else {
      sections.push(report.retention_table(study, options.periods))
      sections.push(report.movement_table(study))
      sections.push(report.change_tables(study, options.age))
    }
  }

  io.with_stdout(add => add(sections.join("\n"))) catch e {
    fail Failure { message: "the output is incomplete: {e}" }
  }
}

fn main() -> u8 {
  // Otherwise a second --outages would replace the first, whose outages would then look like drops.
  options = cli.read<Options>("retention", reject_repeats: true) catch e { return cli.report(e) }

  // `reject_repeats` lets a flag be repeated, so this one is counted.
  if options.verdict and Env.args().count(arg => arg == "--verdict") > 1 {
    return cli.report(cli.invalid("retention", "--verdict was given twice"))
  }

  if options.through >= time.date(Clock.now()) {
    return cli.report(cli.invalid("retention", "--through must be a day that's over, in UTC"))
  }

  run(options) catch failure { return io.report(1, "retention: {failure.message}") }
  0
}
