// Splits a change in retention into changed behavior and a changed mix of sign-up sources, by
// Kitagawa's method:
//
//   behavior = the sum over sources of (change in retention) * (average share of the group)
//   mix      = the sum over sources of (change in share of the group) * (average retention)
//
// A source that's barely in one of the groups adds all of its effect to mix, and none to behavior.
// One that isn't in a group at all is barely in it, by the same rule.
import ./cohorts { Retention }
import ./percent { Percent, is_nearest }

part proofs/mix

// How one source's customers did in the earlier group and in the later one.
pub data SourceChange { source: Text, before: Retention, after: Retention }
  where before.observed > 0 or after.observed > 0

// Two retention figures, and the two parts of their difference in percentage points.
pub data Split { before: Percent, after: Percent, behavior: Percent, mix: Percent }

// Shares and rates are in billionths, so a product of two still fits in an Int.
const scale = 1_000_000_000

// A tenth of a point in the units of `split`'s sums, which leave their averages doubled.
const tenth_of_a_point = 2 * scale * scale / 1000

// A source is barely in a group if it has fewer customers than this there, and its share of the
// other group is more than `max_share_ratio` times as large.
const min_source_size = 30
const max_share_ratio = 10

// Returns none if either group has nobody.
pub fn split(sources: [SourceChange]) -> Split? {
  claim (result is none) == (size_before(sources) == 0 or size_after(sources) == 0)
  claim if result is some(parts) { parts.behavior + parts.mix == parts.after - parts.before }

  // A change of behavior alone is never blamed on the mix.
  claim if result is some(parts) and has_same_shares(sources) { parts.mix == 0 }

  // Behavior is never blamed for a change of mix alone, nor for what a handful of customers did in
  // a source that's barely there.
  claim if result is some(parts) and shows_no_new_behavior(sources) { parts.behavior == 0 }

  claim if result is some(parts) {
    is_nearest(parts.before, sources.sum(each => each.before.active), size_before(sources))
      and is_nearest(parts.after, sources.sum(each => each.after.active), size_after(sources))
  }

  claim if result is some(parts) {
    is_close(parts.behavior, sources.sum(each => behavior_from(each, sources)), sources.size)
      and is_close(parts.mix, sources.sum(each => mix_from(each, sources)), sources.size)
  }

  (before, after) = totals(sources)
  if before.observed == 0 or after.observed == 0 { return none }

  var behavior = 0, mix = 0
  for at, change in sources {
    invariant behavior == sources[..at].sum(each => behavior_from(each, sources))
    invariant mix == sources[..at].sum(each => mix_from(each, sources))
    invariant if shows_no_new_behavior(sources) { behavior == 0 }

    share_before = fraction(change.before.observed, before.observed)
    share_after = fraction(change.after.observed, after.observed)
    rate_before = fraction(change.before.active, change.before.observed)
    rate_after = fraction(change.after.active, change.after.observed)
    if change.is_barely_in_either(before.observed, after.observed) {
      mix += 2 * (share_after * rate_after - share_before * rate_before)
    } else {
      proof same_rates(change.before, change.after)
      behavior += (rate_after - rate_before) * (share_before + share_after)
      mix += (share_after - share_before) * (rate_before + rate_after)
    }
  }

  from = percent.of(before.active, before.observed)
  to = percent.of(after.active, after.observed)
  proof parts_add_up(sources, from, to)

  // Both sums can come to 0 for a tiny change that tips the rounding, so the shares are compared
  // exactly.
  is_same_mix = sources.all(
    each => i128(each.before.observed) * after.observed
      == i128(each.after.observed) * before.observed
  )
  prove is_same_mix == has_same_shares(sources)
  proof same_shares(sources, from, to)
  rounded(from, to, behavior, mix, is_same_mix)
}

// `before` and `after` are the sizes of the two groups.
pub fn SourceChange.is_barely_in_either(self, before: Size, after: Size) -> Bool {
  require before > 0, after > 0

  is_barely_in(@before.observed, before, @after.observed, after)
    or is_barely_in(@after.observed, after, @before.observed, before)
}

fn is_barely_in(part: Size, whole: Size, other_part: Size, other_whole: Size) -> Bool {
  part < min_source_size and i128(other_part) * whole > i128(part) * other_whole * max_share_ratio
}

pub spec fn size_before(sources: [SourceChange]) -> Int {
  sources.sum(each => each.before.observed)
}

pub spec fn size_after(sources: [SourceChange]) -> Int { sources.sum(each => each.after.observed) }

spec fn billionths(part: Int, whole: Int) -> Int {
  if whole > 0 { part * 1_000_000_000 / whole } else { 0 }
}

// One source's term in the first formula above, doubled. Shares and rates have nine places.
spec fn behavior_from(change: SourceChange, sources: [SourceChange]) -> Int {
  if is_barely_in_either(change, sources) { return 0 }
  (rate(change.after) - rate(change.before)) * (
    billionths(change.before.observed, size_before(sources))
      + billionths(change.after.observed, size_after(sources))
  )
}

// The same for the second formula.
spec fn mix_from(change: SourceChange, sources: [SourceChange]) -> Int {
  if is_barely_in_either(change, sources) {
    return 2 * weighted(change.after, size_after(sources))
      - 2 * weighted(change.before, size_before(sources))
  }

  (
    billionths(change.after.observed, size_after(sources))
      - billionths(change.before.observed, size_before(sources))
  ) * (rate(change.before) + rate(change.after))
}

// One source's retention, times its share of a group of this size.
spec fn weighted(part: Retention, size: Int) -> Int { billionths(part.observed, size) * rate(part) }

spec fn rate(retention: Retention) -> Int { billionths(retention.active, retention.observed) }

// Within 0.15 points, and a further 0.0000002 for each source.
spec fn is_close(shown: Percent, sum: Int, source_count: Int) -> Bool {
  (shown.units * 2_000_000_000_000_000 - sum).abs()
    <= 3_000_000_000_000_000 + 4_000_000_000 * source_count
}

pub spec fn behaves_the_same(change: SourceChange) -> Bool {
  change.before.active * change.after.observed == change.after.active * change.before.observed
}

// Each source behaves the same, unless it's barely in one of the groups.
pub spec fn shows_no_new_behavior(sources: [SourceChange]) -> Bool {
  every each in sources { behaves_the_same(each) or is_barely_in_either(each, sources) }
}

// The spec of the method with this name: the source has under 30 customers in one group, and more
// than ten times the share in the other.
spec fn is_barely_in_either(change: SourceChange, sources: [SourceChange]) -> Bool {
  // These are its two shares, over a common denominator.
  before = change.before.observed * size_after(sources)
  after = change.after.observed * size_before(sources)
  (change.before.observed < 30 and after > 10 * before)
    or (change.after.observed < 30 and before > 10 * after)
}

spec fn has_same_shares(sources: [SourceChange]) -> Bool {
  every each in sources {
    each.before.observed * size_after(sources) == each.after.observed * size_before(sources)
  }
}

// Returns the retention of the earlier group as a whole, and of the later one.
pub fn totals(sources: [SourceChange]) -> (Retention, Retention) {
  before = Retention {
    active: sources.sum(each => each.before.active),
    observed: sources.sum(each => each.before.observed),
  }

  after = Retention {
    active: sources.sum(each => each.after.active),
    observed: sources.sum(each => each.after.observed),
  }

  (before, after)
}

// Nobody out of nobody is 0. That's a source's rate in a group that it isn't in, which is only ever
// multiplied by its share of 0.
fn fraction(part: Size, whole: Size) -> Int {
  require part <= whole

  if whole == 0 { 0 } else { Int(i128(part) * scale / whole) }
}

// Rounds the smaller part and gives the rest to the larger, so that the printed figures add up and
// a part that's zero stays zero.
fn rounded(from: Percent, to: Percent, behavior: Int, mix: Int, is_same_mix: Bool) -> Split {
  is_mix_larger = behavior.abs() <= mix.abs() and not is_same_mix
  from_mix = if is_mix_larger { to - from - points(behavior) } else { points(mix) }
  Split { before: from, after: to, behavior: to - from - from_mix, mix: from_mix }
}

fn points(sum: Int) -> Percent {
  Percent.units(sum.mul_div(1, tenth_of_a_point, :half_even) else never)
}
