import ./helpers { source_change }

test margin_of {
  [source_change((10, 20), (4, 20)), source_change((16, 20), (10, 20))] => 21.3
  [source_change((2, 10), (6, 30)), source_change((24, 30), (8, 10))]   => 20.7
  [source_change((0, 1), (1, 1))]                                       => 141.4
  [source_change((0, 50), (0, 70)), source_change((9, 9), (4, 4))]      => 0.0
  [source_change((500_000_000, 1_000_000_000), (500_000, 1_000_000))]   => 0.1
}

test "a source that's in just one group adds no margin, but counts in the others' shares" {
  expect margin_of([source_change((15, 20), (24, 30)), source_change((8, 10), (0, 0))]) == 19.9
  expect margin_of([source_change((3, 30), (0, 0)), source_change((0, 0), (27, 30))]) == 0.0
}

test "behavior has to go beyond the margin, and not just reach it" {
  sources = [source_change((20, 32), (12, 32))]
  expect judge(-25.1, sources) == Judgment { margin: 25.0, verdict: :worse }
  expect judge(-25.0, sources).verdict == :unclear
  expect judge(25.0, sources).verdict == :unclear
  expect judge(25.1, sources).verdict == :better
}

test "a margin that would be 0.0 is 0.1, for the verdict too" {
  sources = [source_change((10, 20_000), (9, 20_000))]
  expect margin_of(sources) == 0.0
  expect judge(each(-0.1, 0.0, 0.1), sources) == Judgment { margin: 0.1, verdict: :unclear }
  expect judge(-0.2, sources).verdict == :worse
  expect judge(0.2, sources).verdict == :better
}

test "each group needs 30 customers, from any sources" {
  expect judge(-100.0, [source_change((29, 29), (0, 30))]).verdict == :too_few
  expect judge(-100.0, [source_change((30, 30), (0, 29))]).verdict == :too_few
  expect judge(-98.3, [source_change((30, 30), (0, 29)), source_change((0, 0), (0, 1))]).verdict
    == :worse
}
