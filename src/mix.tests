import ./helpers { source_change }

test "more sign-ups from a weak source is all mix" {
  expect split([source_change((4, 20), (16, 80)), source_change((48, 80), (12, 20))])
    == Split { before: 52.0, after: 28.0, behavior: 0, mix: -24.0 }
}

test "the total can fall while every source improves" {
  expect split([source_change((4, 20), (24, 80)), source_change((48, 80), (14, 20))])
    == Split { before: 52.0, after: 38.0, behavior: 10.0, mix: -24.0 }
}

test "a source that starts or stops is all mix" {
  expect split([source_change((6, 10), (0, 0)), source_change((0, 0), (1, 10))])
    == Split { before: 60.0, after: 10.0, behavior: 0, mix: -50.0 }
}

test "rounding doesn't invent a change of mix" {
  expect split([source_change((1, 3), (2, 3))])
    == Split { before: 33.3, after: 66.7, behavior: 33.4, mix: 0 }
}

// The change is too small for nine places to show, but it tips the rounding.
test "nor does it in a huge group" {
  expect split([
    source_change((516_516, 1_032_001), (1501, 3000)),
    source_change((516_517, 1_032_001), (1502, 3000)),
  ]) == Split { before: 50.0, after: 50.1, behavior: 0.1, mix: 0 }
}

test "an empty group can't be compared" {
  expect split([]) is none and split([source_change((0, 0), (1, 2))]) is none
}

// How many customers of one source were active and absent in one group.
data Counts { active: u8, absent: u8 }

fn Counts.side(self) -> (Size, Size) { (Int(@active), Int(@active) + @absent + 1) }

test "the same shares give no change of mix" (drawn: List<(Counts, u16)>, growth: u8) {
  sources = drawn.map(((counts, active)) => {
    observed = counts.side().1 * (Int(growth) + 1)
    source_change(counts.side(), (Int(active) % (observed + 1), observed))
  })

  if split(sources) is some(parts) { expect parts.mix == 0 }
}

test "each part is within 0.15 points of the formula" (drawn: List<(Counts, Counts)>) {
  sources = drawn.map(((before, after)) => source_change(before.side(), after.side()))
  parts = split(sources) else return
  size_before = F64(sources.sum(each => each.before.observed))
  size_after = F64(sources.sum(each => each.after.observed))

  var behavior = 0.0, mix = 0.0
  for change in sources {
    share_before = F64(change.before.observed) / size_before
    share_after = F64(change.after.observed) / size_after
    rate_before = F64(change.before.active) / F64(change.before.observed)
    rate_after = F64(change.after.active) / F64(change.after.observed)
    (m, n) = (F64(change.before.observed), F64(change.after.observed))
    if (m < 30.0 and n * size_before > 10.0 * m * size_after)
        or (n < 30.0 and m * size_after > 10.0 * n * size_before) {
      mix += share_after * rate_after - share_before * rate_before
    } else {
      behavior += (rate_after - rate_before) * (share_before + share_after) / 2.0
      mix += (share_after - share_before) * (rate_before + rate_after) / 2.0
    }
  }

  expect (F64(parts.behavior.units) - behavior * 1000.0).abs() <= 1.5
  expect (F64(parts.mix.units) - mix * 1000.0).abs() <= 1.5
}
