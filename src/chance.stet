// Says whether a change of behavior is more than chance would give.
import ./mix { SourceChange, size_after, size_before }
import ./percent { Percent }

const min_group_size = 30

// Against a margin of 0.0, the rounding of behavior would be enough for a verdict.
const min_margin: Percent = 0.1

pub type Verdict = too_few | worse | better | unclear

pub data Judgment { margin: Percent, verdict: Verdict }

// `behavior` is the printed figure, so that a reader can check the verdict against its row.
pub fn judge(behavior: Percent, sources: [SourceChange]) -> Judgment {
  claim result.fits(behavior, sources)

  (before, after) = mix.totals(sources)
  margin = max(margin_of(sources), min_margin)
  verdict: Verdict = if min(before.observed, after.observed) < min_group_size {
    :too_few
  } else if behavior < -margin {
    :worse
  } else if behavior > margin {
    :better
  } else {
    :unclear
  }

  Judgment { margin, verdict }
}

// The verdict follows from the groups' sizes, the behavior and the margin, which is at least 0.1.
pub spec fn Judgment.fits(self, behavior: Percent, sources: [SourceChange]) -> Bool {
  is_enough = size_before(sources) >= 30 and size_after(sources) >= 30
  @margin >= 0.1
    and (@verdict == :too_few) == (not is_enough)
    and (@verdict == :worse) == (is_enough and behavior.units < -@margin.units)
    and (@verdict == :better) == (is_enough and behavior > @margin)
}

// Two standard errors of behavior, in percentage points, if no source's true rate has changed.
fn margin_of(sources: [SourceChange]) -> Percent {
  (before, after) = mix.totals(sources)
  var variance = 0.0
  for change in sources {
    if change.is_barely_in_either(before.observed, after.observed) { continue }

    size_before = F64(change.before.observed)
    size_after = F64(change.after.observed)
    weight = (size_before / F64(before.observed) + size_after / F64(after.observed)) / 2.0
    rate = F64(change.before.active + change.after.active) / (size_before + size_after)
    variance += weight * weight * rate * (1.0 - rate) * (1.0 / size_before + 1.0 / size_after)
  }

  tenths = (2000.0 * variance.sqrt()).round()
  Percent.units(tenths.to_int(low: 0) else panic("the variance is between 0 and 1"))
}
