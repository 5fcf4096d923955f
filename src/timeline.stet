// An unbroken run of weeks or months. Nothing can be proved about the Python that forms them, so
// its answer is checked here.
import ./periods { Day, Period, Unit }

pub type Timeline { pub readonly periods: List<Period> }
  // No day is in two periods, and none falls between two.
  claim are_in_order(@periods)
  claim have_no_gaps(@periods)

spec fn are_in_order(periods: [Period]) -> Bool {
  every later in 0..periods.size {
    every earlier in 0..later { periods[earlier].days.last < periods[later].days.first }
  }
}

spec fn have_no_gaps(periods: [Period]) -> Bool {
  every at in 1..periods.size { periods[at - 1].days.last + 1 == periods[at].days.first }
}

pub spec fn Timeline.spans(self, day: Int) -> Bool {
  @periods.size > 0 and @periods[0].days.first <= day <= @periods[@periods.size - 1].days.last
}

// Python's periods overlap, have a gap, or don't reach the days that were asked for.
pub data BrokenCalendar {}

pub fn Timeline.between(unit: Unit, first: Day, last: Day) -> Timeline {
  require first <= last
  claim if succeeds { result.spans(first) and result.spans(last) }

  found = periods.between(unit, first, last)
  has_both_ends = found.first()?.days.has(first) == true and found.last()?.days.has(last) == true
  if not has_both_ends or not is_unbroken(found) { fail BrokenCalendar {} }
  Timeline { periods: found }
}

fn is_unbroken(periods: [Period]) -> Bool {
  claim result == have_no_gaps(periods)
  claim if result { are_in_order(periods) }

  for at, period in periods {
    if at > 0 and periods[at - 1].days.last != period.days.first - 1 { return false }
  }

  true
}

// Returns the position of the period that has this day, or none if it's outside the timeline.
pub fn Timeline.position_of(self, day: Day) -> Int? {
  claim (result is not none) == @spans(day)
  claim if result is some(at) { 0 <= at < @periods.size }
  claim every at, period in @periods { period.days.has(day) == (result == at) }

  at = @periods.partition_point(period => period.days.last < day)
  if at < @periods.size and @periods[at].days.has(day) { at } else { none }
}
