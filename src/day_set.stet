// A set of days that's quick to ask about, however many runs it was made from.
import ./periods { Run }

pub spec fn covers(runs: [Run], day: Int) -> Bool {
  any run in runs { run.first <= day <= run.last }
}

pub type DaySet { pub readonly runs: List<Run> }
  claim are_apart(@runs)

// They're in order, and none overlaps another.
spec fn are_apart(runs: [Run]) -> Bool {
  every later in 0..runs.size {
    every earlier in 0..later { runs[earlier].last < runs[later].first }
  }
}

// The runs may be in any order. Those that overlap or touch are joined.
pub fn DaySet.new(runs: [Run]) -> DaySet {
  claim every day: Int { covers(result.runs, day) == covers(runs, day) }

  var joined = List<Run>()
  in_order = runs.sorted_by(run => run.first)
  for at, run in in_order {
    invariant every done in joined { at > 0 and done.first <= in_order[at - 1].first }
    invariant every day: Int { covers(joined, day) == covers(in_order[..at], day) }

    if joined.last() is some(latest) and run.first <= latest.last + 1 {
      joined[joined.size - 1] = Run { first: latest.first, last: max(latest.last, run.last) }
    } else {
      joined.push(run)
    }
  }

  DaySet { runs: joined }
}

pub fn DaySet.overlaps(self, days: Run) -> Bool {
  claim result == any day in days.first..=days.last { covers(@runs, day) }

  at = @runs.partition_point(run => run.last < days.first)
  run = @runs.get(at) else return false
  prove run.first > days.last or covers(@runs, max(run.first, days.first))
  run.first <= days.last
}
