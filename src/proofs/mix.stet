// Why the larger part, which takes what's left after rounding, is still close to its formula.
part of mix

// Behavior and mix add up to the change that's shown, but for the rounding of its two ends and the
// places that were cut off.
proof fn parts_add_up(sources: [SourceChange], from: Percent, to: Percent) {
  require size_before(sources) > 0, size_after(sources) > 0
  require is_nearest(from, sources.sum(each => each.before.active), size_before(sources))
  require is_nearest(to, sources.sum(each => each.after.active), size_after(sources))
  claim (
    sources.sum(each => behavior_from(each, sources))
      + sources.sum(each => mix_from(each, sources))
      - (to.units - from.units) * tenth_of_a_point
  ).abs() <= tenth_of_a_point + 4 * scale * sources.size

  prove every each in sources {
    behavior_from(each, sources) + mix_from(each, sources)
      == 2 * weighted(each.after, size_after(sources))
        - 2 * weighted(each.before, size_before(sources))
  }

  prove sources.sum(each => behavior_from(each, sources))
      + sources.sum(each => mix_from(each, sources))
    == 2 * sources.sum(each => weighted(each.after, size_after(sources)))
      - 2 * sources.sum(each => weighted(each.before, size_before(sources)))

  weights_add_up(sources.map(each => each.before), from)
  weights_add_up(sources.map(each => each.after), to)
}

// One source's retention, times its share of a group of this size.
spec fn weighted(part: Retention, size: Int) -> Int { billionths(part.observed, size) * rate(part) }

proof fn weights_add_up(parts: [Retention], shown: Percent) {
  spec size = parts.sum(each => each.observed)

  require size > 0, is_nearest(shown, parts.sum(each => each.active), size)

  claim 2 * parts.sum(each => weighted(each, size))
    <= shown.units * tenth_of_a_point + tenth_of_a_point / 2
  claim 2 * parts.sum(each => weighted(each, size)) + 4 * scale * parts.size
    >= shown.units * tenth_of_a_point - tenth_of_a_point / 2

  prove every part in parts { part.observed <= size }
  sum_is_cut_slightly(parts, size)
}

proof fn sum_is_cut_slightly(parts: [Retention], size: Int) {
  require size > 0, every part in parts { part.observed <= size }
  claim size * parts.sum(each => weighted(each, size))
    <= scale * scale * parts.sum(each => each.active)
  claim size * (parts.sum(each => weighted(each, size)) + 2 * scale * parts.size)
    >= scale * scale * parts.sum(each => each.active)

  last = parts.last() else return
  sum_is_cut_slightly(parts[..parts.size - 1], size)
  weight_is_cut_slightly(last, size)
}

proof fn weight_is_cut_slightly(part: Retention, size: Int) {
  require size > 0, part.observed <= size
  claim size * weighted(part, size) <= scale * scale * part.active
  claim size * (weighted(part, size) + 2 * scale) >= scale * scale * part.active

  if part.observed == 0 { return }
  share = billionths(part.observed, size)
  prove 0 <= share <= scale and 0 <= rate(part) <= scale
  prove size * share * rate(part) <= part.observed * scale * rate(part)
  prove (size * share + size) * rate(part) >= part.observed * scale * rate(part)
  prove size * rate(part) <= size * scale
}
