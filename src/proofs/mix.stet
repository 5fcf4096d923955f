// The lemmas behind the claims of `split`.
part of mix

// Behavior and mix add up to the change that's shown, but for the rounding of its two ends and the
// places that were cut off.
proof fn parts_add_up(sources: [SourceChange], from: Percent, to: Percent) {
  require size_before(sources) > 0, size_after(sources) > 0
  require is_nearest(from, sources.sum(each => each.before.active), size_before(sources))
  require is_nearest(to, sources.sum(each => each.after.active), size_after(sources))
  claim (
    sources.sum(each => behavior_from(each, sources))
      + sources.sum(each => mix_from(each, sources))
      - (to.units - from.units) * tenth_of_a_point
  ).abs() <= tenth_of_a_point + 4 * scale * sources.size

  prove every each in sources {
    behavior_from(each, sources) + mix_from(each, sources)
      == 2 * weighted(each.after, size_after(sources))
        - 2 * weighted(each.before, size_before(sources))
  }

  prove sources.sum(each => behavior_from(each, sources))
      + sources.sum(each => mix_from(each, sources))
    == 2 * sources.sum(each => weighted(each.after, size_after(sources)))
      - 2 * sources.sum(each => weighted(each.before, size_before(sources)))

  weights_add_up(sources.map(each => each.before), from)
  weights_add_up(sources.map(each => each.after), to)
}

proof fn weights_add_up(parts: [Retention], shown: Percent) {
  spec size = parts.sum(each => each.observed)

  require size > 0, is_nearest(shown, parts.sum(each => each.active), size)

  claim 2 * parts.sum(each => weighted(each, size))
    <= shown.units * tenth_of_a_point + tenth_of_a_point / 2
  claim 2 * parts.sum(each => weighted(each, size)) + 4 * scale * parts.size
    >= shown.units * tenth_of_a_point - tenth_of_a_point / 2

  sum_is_cut_slightly(parts, size)
}

proof fn sum_is_cut_slightly(parts: [Retention], size: Int) {
  require size > 0, every part in parts { part.observed <= size }
  claim size * parts.sum(each => weighted(each, size))
    <= scale * scale * parts.sum(each => each.active)
  claim size * (parts.sum(each => weighted(each, size)) + 2 * scale * parts.size)
    >= scale * scale * parts.sum(each => each.active)

  last = parts.last() else return
  sum_is_cut_slightly(parts[..parts.size - 1], size)
  weight_is_cut_slightly(last, size)
}

proof fn weight_is_cut_slightly(part: Retention, size: Int) {
  require size > 0, part.observed <= size
  claim size * weighted(part, size) <= scale * scale * part.active
  claim size * (weighted(part, size) + 2 * scale) >= scale * scale * part.active

  if part.observed == 0 { return }
  share = billionths(part.observed, size)
  prove 0 <= share <= scale and 0 <= rate(part) <= scale
  prove size * share * rate(part) <= part.observed * scale * rate(part)
}

// With the same shares, the sum for mix is 0. If behavior is the same too, there's no change at
// all.
proof fn same_shares(sources: [SourceChange], from: Percent, to: Percent) {
  spec before = size_before(sources)
  spec after = size_after(sources)
  spec active_before = sources.sum(each => each.before.active)
  spec active_after = sources.sum(each => each.after.active)

  require before > 0, after > 0
  require is_nearest(from, active_before, before), is_nearest(to, active_after, after)

  claim if has_same_shares(sources) { sources.sum(each => mix_from(each, sources)) == 0 }
  claim if has_same_shares(sources) and sources.all(each => behaves_the_same(each)) { from == to }

  if not has_same_shares(sources) { return }
  prove every each in sources { mix_from(each, sources) == 0 } by {
    equal_ratios(each.before.observed * scale, before, each.after.observed * scale, after)
  }

  if not sources.all(each => behaves_the_same(each)) { return }

  sum_scaled(sources, after, each => each.before.active, each => after * each.before.active)
  sum_scaled(sources, before, each => each.after.active, each => after * each.before.active)
  equal_ratios(2000 * active_before + before, 2 * before, 2000 * active_after + after, 2 * after)
  prove from.units == (2000 * active_before + before) / (2 * before)
}

// Two rates that are exactly the same are still the same when they're cut to nine places.
proof fn same_rates(before: Retention, after: Retention) {
  require before.observed > 0, after.observed > 0
  claim if before.active * after.observed == after.active * before.observed {
    rate(before) == rate(after)
  }

  equal_ratios(before.active * scale, before.observed, after.active * scale, after.observed)
}

proof fn equal_ratios(a: Int, b: Int, c: Int, d: Int) {
  require a >= 0, b > 0, c >= 0, d > 0
  claim if a * d == c * b { a / b == c / d }

  prove (a * d) / (b * d) == a / b
}
