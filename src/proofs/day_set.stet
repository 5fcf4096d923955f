// Why `DaySet.gaps` misses none.
part of day_set

// No other gap begins inside a gap.
proof fn only_gap(from: Int, to: Int, covered: [Run], start: Day, last: Day) {
  claim if (every day in from..=to { is_free(day, covered, start, last) })
      and not is_free(from - 1, covered, start, last)
      and not is_free(to + 1, covered, start, last) {
    every gap: Run {
      if from <= gap.first <= to {
        is_gap(gap, covered, start, last) == (gap.first == from and gap.last == to)
      }
    }
  }
}
