// Cuts a week or a month into parts, so that an outage or an unfinished end doesn't lose all of it.
import ./coverage { Coverage }
import ./customers { Customer }
import ./periods { Period, Run, Unit }

// A part's position in its week or month.
pub type Part = Int where 0 <= it <= 6

// A month's parts are whole weeks, so that weekdays weigh alike. Days 29 to 31 are in none.
table part_count(unit: Unit) -> Int {
  :week  => 7
  :month => 4
}

table part_length(unit: Unit) -> Int {
  :week  => 1
  :month => 7
}

pub fn days_of(part: Part, unit: Unit, period: Period) -> Run {
  claim every day: Int { result.has(day) == is_in_part(day, part, unit, period) }

  first = period.days.first + part * part_length(unit)
  Run { first, last: first + part_length(unit) - 1 }
}

// Returns the parts in which every member was tracked on every day, in order.
pub fn usable(members: [Customer], unit: Unit, period: Period, coverage: Coverage) -> List<Part> {
  claim every part: Part {
    result.has(part) == is_usable(part, members, unit, period, coverage)
  }

  var parts = List<Part>()
  for part in 0..part_count(unit) {
    tracking = coverage.during(days_of(part, unit, period))
    if members.all(member => tracking.observes(member.source)) { parts.push(part) }
  }

  parts
}

pub spec fn is_in_part(day: Int, part: Int, unit: Unit, period: Period) -> Bool {
  match unit {
    :week => day - period.days.first == part
    :month => 7 * part <= day - period.days.first < 7 * part + 7
  }
}

pub spec fn is_usable(
  part: Int,
  members: [Customer],
  unit: Unit,
  period: Period,
  coverage: Coverage,
) -> Bool {
  (unit == :week or part < 4) and every member in members {
    every day: Int {
      if is_in_part(day, part, unit, period) { coverage.tracks(day, member.source) }
    }
  }
}

// Lists the days of parts that are in order, and joins neighbors, as in "1-7,15-28".
pub fn describe(parts: [Part], unit: Unit) -> Text {
  var runs = List<Text>()
  for start in parts.filter(part => not parts.any(other => other + 1 == part)) {
    var end: Int = start + 1
    while parts.any(part => part == end) { end += 1 }

    first = day_name(start * part_length(unit), unit)
    last = day_name(end * part_length(unit) - 1, unit)
    runs.push(if first == last { first } else { "{first}-{last}" })
  }

  runs.join(",")
}

// `offset` is 0 for a period's first day.
fn day_name(offset: Int, unit: Unit) -> Text {
  match unit {
    :week => ["Mon", "Tue", "Wed", "Thu", "Fri", "Sat", "Sun"][offset]
    :month => "{offset + 1}"
  }
}
