// What `gaps_in` finds, and why it misses none.
part of silences

spec fn is_free(day: Int, covered: [Run], start: Day, last: Day) -> Bool {
  start < day <= last and not covers(covered, day)
}

spec fn is_gap(run: Run, covered: [Run], start: Day, last: Day) -> Bool {
  (every day in run.first..=run.last { is_free(day, covered, start, last) })
    and not is_free(run.first - 1, covered, start, last)
    and not is_free(run.last + 1, covered, start, last)
}

// No other gap begins inside a gap.
proof fn only_gap(from: Int, to: Int, covered: [Run], start: Day, last: Day) {
  claim if (every day in from..=to { is_free(day, covered, start, last) })
      and not is_free(from - 1, covered, start, last)
      and not is_free(to + 1, covered, start, last) {
    every gap: Run {
      if from <= gap.first <= to {
        is_gap(gap, covered, start, last) == (gap.first == from and gap.last == to)
      }
    }
  }
}
