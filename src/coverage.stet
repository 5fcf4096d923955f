// Says on which days we would have seen a customer, had they been active.
import ./day_set { DaySet, covers }
import ./periods { Day, Run }

// Tracking was down on these days. With no source, it was down for everybody.
pub data Outage { days: Run, source: Text? = none }

// `through` is the last day whose activity is complete. There may be a great many outages, so their
// days are also kept in sets.
pub type Coverage {
  pub readonly through: Day,
  pub readonly outages: List<Outage>,
  down_for_everybody: DaySet,
  down_by_source: Map<Text, DaySet>,
}
  claim every day: Int {
    covers(@down_for_everybody.runs, day) == lists(@outages, day, none)
  }
  claim every source: Text {
    every day: Int {
      (@down_by_source.get(source) is some(days) and covers(days.runs, day))
        == lists(@outages, day, source)
    }
  }

spec fn lists(outages: [Outage], day: Int, source: Text?) -> Bool {
  any outage in outages { outage.days.has(day) and outage.source == source }
}

pub fn Coverage.new(through: Day, outages: [Outage] = []) -> Coverage {
  claim result.through == through and result.outages == outages

  var down_by_source = Map<Text, DaySet>()
  groups = outages.group_by(outage => outage.source)
  for source, group in groups {
    invariant every name: Text {
      every day: Int {
        (down_by_source.get(name) is some(days) and covers(days.runs, day))
          == (lists(outages, day, name) and not _rest.has(name))
      }
    }

    prove group == outages.filter(outage => outage.source == source)

    if source is some(name) { down_by_source[name] = DaySet(runs_of(group)) }
  }

  down_for_everybody = DaySet(runs_of(outages.filter(outage => outage.source is none)))
  Coverage { through, outages, down_for_everybody, down_by_source }
}

fn runs_of(outages: [Outage]) -> List<Run> {
  claim every day: Int {
    covers(result, day) == any outage in outages { outage.days.has(day) }
  }

  outages.map(outage => outage.days)
}

pub fn Coverage.has_begun(self, days: Run) -> Bool { days.first <= @through }

pub fn Coverage.has_finished(self, days: Run) -> Bool { days.last <= @through }

// Whether the customers from this source were tracked on this day.
pub spec fn Coverage.tracks(self, day: Int, source: Str) -> Bool {
  day <= @through and every outage in @outages {
    if outage.days.has(day) { outage.source is some(other) and other != source }
  }
}

// Whether they were tracked on all of these days. Code asks `during` instead.
pub spec fn Coverage.observes(self, days: Run, source: Str) -> Bool {
  every day in days.first..=days.last { @tracks(day, source) }
}

// Who was tracked for the whole of a run of days.
pub type Tracking = nobody | all_but(Set<Text>)

pub fn Tracking.observes(self, source: Str) -> Bool {
  // The test for an empty set spares hashing each customer's source in most periods.
  self is :all_but(hidden) and (hidden.is_empty() or not hidden.has(source))
}

// Call this once for a run, and then asking about each customer is cheap.
pub fn Coverage.during(self, days: Run) -> Tracking {
  claim every source: Text { result.observes(source) == @observes(days, source) }

  if not @has_finished(days) or @down_for_everybody.overlaps(days) { return :nobody }

  var hidden = Set<Text>()
  for source, down in @down_by_source {
    if down.overlaps(days) { hidden.add(source) }
  }

  :all_but(hidden)
}

// Whether any of these sources was tracked on any of these days.
pub fn Coverage.tracks_any(self, days: Run, sources: [Text]) -> Bool {
  claim result == any source in sources {
    any day in days.first..=days.last { @tracks(day, source) }
  }

  for day in days.first..=min(days.last, @through) {
    tracking = @during(Run { first: day, last: day })
    if sources.any(source => tracking.observes(source)) { return true }
  }

  false
}

// Returns the days on which an outage applied to this source, or with none, to anybody. The runs
// may overlap.
pub fn Coverage.listed_for(self, source: Text?) -> List<Run> {
  claim every day: Int { covers(result, day) == @is_listed(day, source) }

  name = source else return runs_of(@outages)

  own = @down_by_source.get(name) else return @down_for_everybody.runs
  @down_for_everybody.runs + own.runs
}

pub spec fn Coverage.is_listed(self, day: Int, source: Text?) -> Bool {
  any outage in @outages {
    outage.days.has(day) and (source is none or outage.source is none or outage.source == source)
  }
}
