// retention SIGNUPS ACTIVITY --through DATE
//
// Prints retention tables that leave out unfinished periods and tracking outages.
import cli
import io
import time
import ./coverage { Coverage, Outage }
import ./customers { Customer, MinVisits }
import ./input
import ./periods { Day, Unit }
import ./report
import ./study { Age, Study }
import ./warnings

// Prints retention tables that leave out unfinished periods and tracking outages.
data Options {
  sign_ups: cli.File,  // a CSV file with the columns customer, date and source
  activity: cli.File,  // a CSV file with the columns customer and date
  through: time.Date,  // the last UTC day whose activity is complete
  outages: cli.File?,  // a CSV file with the columns start, end and, optionally, source
  unit: Unit?,  // print only the weekly or the monthly tables
  periods: Age = 12,  // follow each group for N periods
  age: Age = 1,  // compare groups N periods after they signed up
  min_visits: MinVisits = 1,  // count a customer as active only with N visits or more
  verdict: Bool,  // in place of the usual tables, say whether each change is more than chance
} where through.year >= 1, "--through is before the year 1"

Options is cli.Cli {
  sign_ups as "SIGNUPS", activity as "ACTIVITY", through as "--through DATE", unit as "--by"
}

type Failure { message: LogLine }

// Reads a file, and words any failure for the user.
fn reading<T: Owned>(
  file: cli.File,
  read_path: fn(Path) -> T fails input.BadInput | io.Error,
) -> T {
  read_path(file.path()) catch e {
    fail match e {
      input.BadInput(bad) => Failure { message: "{file}: line {bad.line}: {bad.problem.message()}" }
      io.Error(error) => Failure { message: "{error}" }
    }
  }
}

// What the files say.
data Facts { customers: List<Customer>, coverage: Coverage, unknown_id_count: Size }

fn read_files(options: Options) -> Facts {
  var roster = reading(options.sign_ups, path => input.read_sign_ups(path))
  var outages = List<Outage>()
  if options.outages is some(file) {
    outages = reading(file, path => input.read_outages(path, roster))
  }

  coverage = Coverage(options.through.day_number(), outages)
  reading(options.activity, path => input.read_activity(path, edit roster))
  unknown_id_count = roster.unknown_ids.size
  Facts { customers: roster.in_sign_up_order(), coverage, unknown_id_count }
}

fn Options.units(self) -> List<Unit> {
  if @unit is some(chosen) { [chosen] } else { Unit.all }
}

fn tables(study: Study, options: Options) -> List<Text> {
  if options.verdict { return [report.verdict_tables(study, options.age)] }

  [
    report.retention_table(study, options.periods),
    report.movement_table(study),
    report.change_tables(study, options.age),
  ]
}

fn warn(messages: [LogLine]) {
  for message in messages { Log.line("retention: warning: {message}") }
}

fn print(sections: [Text]) {
  io.with_stdout(add => add(sections.join("\n"))) catch e {
    fail Failure { message: "the output is incomplete: {e}" }
  }
}

fn run(options: Options) {
  Facts { customers, coverage, unknown_id_count } = read_files(options)
  warn(warnings.about_files(customers, coverage, unknown_id_count))

  var sections = report.preface(options.min_visits)
  for unit in options.units() {
    study = Study(unit, customers, coverage, options.min_visits) catch _ {
      fail Failure { message: "Python's calendar gave periods that don't fit together" }
    }

    warn(warnings.about_study(study))
    sections.append(tables(study, options))
  }

  print(sections)
}

fn main() -> u8 {
  // Otherwise a second --outages would replace the first, whose outages would then look like drops.
  options = cli.read<Options>("retention", reject_repeats: true) catch e { return cli.report(e) }

  // `reject_repeats` lets a flag be repeated, so this one is counted.
  if options.verdict and Env.args().count(arg => arg == "--verdict") > 1 {
    return cli.report(cli.invalid("retention", "--verdict was given twice"))
  }

  if options.through >= time.date(Clock.now()) {
    return cli.report(cli.invalid("retention", "--through must be a day that's over, in UTC"))
  }

  run(options) catch failure { return io.report(1, "retention: {failure.message}") }
  0
}
