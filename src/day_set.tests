fn run(first: Day, last: Day) -> Run { Run { first, last } }

test "runs that overlap or touch are joined, in any order" {
  runs = [run(9, 9), run(2, 3), run(1, 6), run(7, 7), run(9, 9)]
  expect DaySet(runs).runs == [run(1, 7), run(9, 9)]
}

test "a run overlaps it by either end, or by the days between" {
  days = DaySet([run(3, 4), run(8, 8)])
  expect days.overlaps(each(run(1, 3), run(4, 7), run(5, 9)))
  expect not days.overlaps(each(run(1, 2), run(5, 7), run(9, 99)))
  expect not DaySet([]).overlaps(run(1, 9))
}

test "its gaps are cut off at the two ends that are given" {
  days = DaySet([run(1, 1), run(3, 4), run(8, 8), run(20, 30)])
  expect days.gaps(start: 3, last: 10) == [run(5, 7), run(9, 10)]
  expect days.gaps(start: 20, last: 30) == []
  expect DaySet([]).gaps(start: 3, last: 10) == [run(4, 10)]
}
