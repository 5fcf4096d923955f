fn run(first: Day, last: Day) -> Run { Run { first, last } }

fn period(first: Day, last: Day) -> Period { Period { label: "", first, last } }

test "runs that overlap or touch are joined, in any order" {
  runs = [run(9, 9), run(2, 3), run(1, 6), run(7, 7), run(9, 9)]
  expect DaySet(runs).runs == [run(1, 7), run(9, 9)]
}

test "a period overlaps it by either end, or by the days between" {
  days = DaySet([run(3, 4), run(8, 8)])
  expect days.overlaps(each(period(1, 3), period(4, 7), period(5, 9)))
  expect not days.overlaps(each(period(1, 2), period(5, 7), period(9, 99)))
  expect not DaySet([]).overlaps(period(1, 9))
}
