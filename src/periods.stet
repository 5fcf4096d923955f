// Asks Python where weeks and months begin and end. periods.py answers the port.

// A day, counted from 1970-01-01. The range is that of Python's dates: the years 1 to 9999.
pub type Day = Int where -719_162 <= it <= 2_932_896

pub type Unit = week | month

// Any run of days, with both ends included. `last` isn't a Day, because the last week of 9999 ends
// in the next year.
pub data Run { first: Day, last: Int } where first <= last

pub fn Run.has(self, day: Int) -> Bool { @first <= day <= @last }

// A whole week or month, as Python formed it. Code that doesn't need the label takes a Run.
pub data Period { label: Text, days: Run }

pub port Calendar {
  // Lists the periods in order, from the one that has `first` to the one that has `last`.
  // Each is its label, its first day and its last. Nested records are slow to come from Python, and
  // a placeholder date can make half a million periods.
  periods_between(unit: Unit, first: Day, last: Day) readonly -> List<(Text, Day, Int)>
}

pub fn between(unit: Unit, first: Day, last: Day) -> List<Period> {
  Calendar.periods_between(unit, first, last)
    .map(((label, from, to)) => Period { label, days: Run { first: from, last: to } })
}
