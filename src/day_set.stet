// A set of days that's quick to ask about, however many runs it was made from.
import ./periods { Day, Run }

part proofs/day_set

pub spec fn covers(runs: [Run], day: Int) -> Bool {
  any run in runs { run.first <= day <= run.last }
}

pub type DaySet { pub readonly runs: List<Run> }
  claim are_apart(@runs)

// They're in order, and none overlaps another.
spec fn are_apart(runs: [Run]) -> Bool {
  every later in 0..runs.size {
    every earlier in 0..later { runs[earlier].last < runs[later].first }
  }
}

// The runs may be in any order. Those that overlap or touch are joined.
pub fn DaySet.new(runs: [Run]) -> DaySet {
  claim every day: Int { covers(result.runs, day) == covers(runs, day) }

  var joined = List<Run>()
  in_order = runs.sorted_by(run => run.first)
  for at, run in in_order {
    invariant every done in joined { at > 0 and done.first <= in_order[at - 1].first }
    invariant every day: Int { covers(joined, day) == covers(in_order[..at], day) }

    if joined.last() is some(latest) and run.first <= latest.last + 1 {
      joined[joined.size - 1] = Run { first: latest.first, last: max(latest.last, run.last) }
    } else {
      joined.push(run)
    }
  }

  DaySet { runs: joined }
}

pub fn DaySet.overlaps(self, days: Run) -> Bool {
  claim result == any day in days.first..=days.last { covers(@runs, day) }

  at = @runs.partition_point(run => run.last < days.first)
  run = @runs.get(at) else return false
  prove run.first > days.last or covers(@runs, max(run.first, days.first))
  run.first <= days.last
}

// Returns the whole runs of days after `start`, up to `last`, that aren't in the set. It doesn't go
// a day at a time, since a placeholder sign-up can put `start` two thousand years back.
pub fn DaySet.gaps(self, start: Day, last: Day) -> List<Run> {
  claim every run: Run { result.has(run) == is_gap(run, @runs, start, last) }

  var gaps = List<Run>(), next = start + 1
  for at, run in @runs {
    invariant next > start and not is_free(next - 1, @runs, start, last)
    invariant every other in @runs[..at] { other.last < next }
    invariant every gap: Run {
      gaps.has(gap) == (gap.first < next and is_gap(gap, @runs, start, last))
    }

    if run.first > last { break }
    proof only_gap(next, run.first - 1, @runs, start, last)
    if next < run.first { gaps.push(Run { first: next, last: run.first - 1 }) }
    next = max(next, run.last + 1)
  }

  if next <= last { gaps.push(Run { first: next, last }) }
  gaps
}

pub spec fn is_free(day: Int, covered: [Run], start: Day, last: Day) -> Bool {
  start < day <= last and not covers(covered, day)
}

spec fn is_gap(run: Run, covered: [Run], start: Day, last: Day) -> Bool {
  (every day in run.first..=run.last { is_free(day, covered, start, last) })
    and not is_free(run.first - 1, covered, start, last)
    and not is_free(run.last + 1, covered, start, last)
}
