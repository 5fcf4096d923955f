// What the tests in this folder share. They run the real main, and the real Python, on a simulated
// machine, where the sign-ups are in the file s, the activity in a, and the outages in o.
import server/scenarios { CommandResult, read_file, run_command, write_file }
import ../main
import ../model { Visit, World }

pub const sign_ups = """
  customer,date,source
  ann,2020-11-03,ads
  bob,2020-11-30,search
  cy,2020-12-31,ads
  di,2021-03-01,ads
  """

pub const activity = """
  customer,date
  ann,2020-12-01
  bob,2021-01-31
  ann,2021-02-01
  cy,2021-02-28
  cy,2021-03-10
  """

pub const outages = "start,end,source\n2021-01-05,2021-01-06,ads\n"
pub const monthly = "s a --outages o --through 2021-03-10 --by month"

// The three files start as above.
pub fn with_tool(scene: fn()) {
  scenarios.run(
    main.main,
    autostart: false,
    files: [("s", sign_ups), ("a", activity), ("o", outages)],
    scene,
  )
}

pub fn with_no_customers(scene: fn()) {
  with_tool(() => {
    write_file("s", "customer,date,source\n")
    write_file("a", "customer,date\n")
    scene()
  })
}

// Adds a row for each of the customers who are numbered from `first` to `last`.
pub fn add_rows(name: Str, first: Int, last: Int, cells: Str) {
  rows = List.filled_by(last - first + 1, at => "c{first + at},{cells}\n")
  existing = read_file(name) else panic("the file has its header")
  write_file(name, "{existing}{rows.join("")}")
}

// Returns the lines, with one space between their cells.
pub fn lines_of(section: Str) -> List<Text> {
  section.lines().map(line => line.words().list().join(" "))
}

// Returns the rows that begin with a period.
pub fn rows_of(section: Str) -> List<Text> {
  lines_of(section).filter(line => line.starts_with("20"))
}

// Writes a generated world's files, with these visits as its activity, and runs the command.
pub fn run_on(world: World, visits: [Visit], options: Str) -> CommandResult {
  write_file("s", world.sign_ups_csv())
  write_file("a", model.activity_csv(visits))
  write_file("o", world.outages_csv())
  outcome = run_command(
    "s a --outages o --through {world.through()} --min-visits {world.min_visits} {options}"
  )
  expect outcome.exit_code == if world.has_outage_of_unknown_source() { 1 } else { 0 }
  outcome
}

// Checks the line that says what active means, and returns the sections after it.
pub fn tables_of(printed: Str, world: World) -> List<Str> {
  var sections = printed.split_text("\n\n").list()
  if world.min_visits > 1 {
    first = sections.remove(0)
    expect first == "Active means at least {world.min_visits} visits."
  }

  sections
}
