// Says in which periods we would have seen a customer, had they been active.
import ./periods { Day, Period }

// Tracking was down on these days, both included. With no source, it was down for everybody.
pub data Outage { first: Day, last: Day, source: Text? = none } where first <= last

fn Outage.overlaps(self, period: Period) -> Bool { @first <= period.last and period.first <= @last }

pub fn Outage.affects(self, source: Str) -> Bool { @source is none or @source == source }

// `through` is the last day whose activity is complete.
pub data Coverage { through: Day, outages: List<Outage> = [] }

pub fn Coverage.has_begun(self, period: Period) -> Bool { period.first <= @through }

pub fn Coverage.has_finished(self, period: Period) -> Bool { period.last <= @through }

// Whether the customers from this source were tracked for the whole of this period.
pub fn Coverage.observes(self, period: Period, source: Str) -> Bool {
  claim result == every day in period.first..=period.last { @tracks(day, source) }

  // If it isn't observed, its last day or the first that it shares with an outage wasn't tracked.
  prove @has_finished(period) or not @tracks(period.last, source)
  prove every outage in @outages {
    if outage.overlaps(period) and outage.affects(source) {
      not @tracks(max(outage.first, period.first), source)
    }
  }

  @has_finished(period)
    and not @outages.any(outage => outage.overlaps(period) and outage.affects(source))
}

// Whether they were tracked on any day of it.
pub fn Coverage.observes_some_of(self, period: Period, source: Str) -> Bool {
  claim result == any day in period.first..=period.last { @tracks(day, source) }

  for day in period.first..=min(period.last, @through) {
    if @observes(Period { label: "", first: day, last: day }, source) { return true }
  }

  false
}

// The same question for a single day, which is what the claims are worded in.
pub spec fn Coverage.tracks(self, day: Int, source: Str) -> Bool {
  day <= @through and every outage in @outages {
    if outage.first <= day <= outage.last { outage.source is some(other) and other != source }
  }
}

// Drops the outages at other times, so that asking about each customer is cheap.
pub fn Coverage.during(self, wanted: [Period]) -> Coverage {
  claim every period in wanted {
    every source: Text { result.observes(period, source) == @observes(period, source) }
  }

  outages = @outages.filter(outage => wanted.any(period => outage.overlaps(period)))
  Coverage { through: @through, outages }
}
