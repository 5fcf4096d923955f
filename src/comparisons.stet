// Pairs each starting group with an earlier one, and compares them at the same age.
import ./cohorts { Cohort, Retention, are_counts_of, is_active_on, is_count_of }
import ./coverage { Coverage, Tracking }
import ./customers { Customer, MinVisits }
import ./mix { SourceChange, Split, size_after, size_before }
import ./periods { Period, Run }
import ./study { Age, Study }

part proofs/comparisons

pub data Comparison {
  earlier: Text,
  later: Text,
  sources: List<SourceChange>,
  hidden: List<Text>,  // An outage left these sources out.
  split: Split,
}

pub fn Comparison.is_partial(self) -> Bool { not @hidden.is_empty() }

// One group's retention on some days. An outage hid its members from the `hidden` sources, so their
// counts mustn't be used.
data Snapshot { label: Text, by_source: Map<Text, Retention>, hidden: Set<Text> }

fn Snapshot.new(study: Study, cohort: Cohort, days: [Run], tracking: Tracking) -> Snapshot {
  claim result.label == study.label_of(cohort)
    and are_counts_of(result.by_source, cohort.members, days, study.min_visits)
  claim every source: Text {
    result.hidden.has(source) == (has_source(cohort, source) and not tracking.observes(source))
  }

  by_source = cohorts.retention_by_source(cohort.members, days, study.min_visits)
  hidden = Set.of(by_source.keys().filter(source => not tracking.observes(source)))
  Snapshot { label: study.label_of(cohort), by_source, hidden }
}

fn Snapshot.hides(self, source: Str) -> Bool { @hidden.has(source) }

// A source that isn't in the group has 0 active out of 0.
fn Snapshot.retention_of(self, source: Str) -> Retention {
  @by_source.get(source) else Retention {}
}

// Compares each group with the latest earlier one that it can be compared with, oldest first.
pub fn at_age(study: Study, age: Age) -> List<Comparison> {
  claim every comparison in result { comparison.is_fair(study, age) }

  var snapshots = List<Snapshot>(), found = List<Comparison>()
  for at, cohort in study.cohorts {
    invariant snapshots.size == at
    invariant every index, snapshot in snapshots {
      snapshot.is_of(study.cohorts[index], study, age)
    }

    period = study.period_at(cohort, age) else break
    later = Snapshot(study, cohort, [period.days], study.coverage.during(period.days))

    // Without this test, each group under a long outage would search all of those before it.
    if later.by_source.any((source, _) => not later.hides(source)) {
      for index, earlier in reverse snapshots {
        comparison = compare(earlier, later) else continue
        proof fairness(comparison, earlier, later, index, at, study, age)
        found.push(comparison)
        break
      }
    }

    snapshots.push(later)
  }

  found
}

// Compares two whole groups, by who was active on any of the days that are given for their group.
// The caller has to choose days on which every member was tracked.
pub fn on_days(
  study: Study,
  earlier: Cohort,
  before: [Run],
  later: Cohort,
  after: [Run],
) -> Comparison {
  require earlier.members.size > 0, later.members.size > 0
  claim result.earlier == study.label_of(earlier) and result.later == study.label_of(later)
  claim result.counts_everybody(earlier, before, later, after, study.min_visits)

  everybody = Tracking.all_but(Set())
  first = Snapshot(study, earlier, before, everybody)
  second = Snapshot(study, later, after, everybody)
  found = compare(first, second) else panic("both groups have members, and none is hidden")
  proof nobody_is_left_out(found, first, earlier, before, second, later, after, study.min_visits)
  found
}

// A source that's hidden in one group is left out of both. Otherwise its outage would look like a
// change of mix. Returns none if that leaves either group with nobody.
fn compare(earlier: Snapshot, later: Snapshot) -> Comparison? {
  claim if result is some(found) { found.is_between(earlier, later) }

  names = sources_of(earlier, later)
  seen = names.filter(source => not earlier.hides(source) and not later.hides(source))
  sources = seen.map(source => SourceChange {
    source,
    before: earlier.retention_of(source),
    after: later.retention_of(source),
  })

  prove seen.all_distinct(source => source)
  prove every source: Text {
    seen.has(source)
      == (names.has(source) and not earlier.hides(source) and not later.hides(source))
  }

  prove every source: Text {
    sources.any(change => change.source == source) == seen.has(source)
  }

  Comparison {
    earlier: earlier.label,
    later: later.label,
    split: try mix.split(sources),
    sources,
    hidden: names.filter(source => earlier.hides(source) or later.hides(source)),
  }
}

fn sources_of(earlier: Snapshot, later: Snapshot) -> List<Text> {
  claim result.all_distinct(source => source)
  claim every source: Text {
    result.has(source) == (earlier.by_source.has(source) or later.by_source.has(source))
  }

  Set.of(earlier.by_source.keys() + later.by_source.keys()).keys().sorted()
}

// It sets one of the study's groups beside a later one, at the same age.
pub spec fn Comparison.is_fair(self, study: Study, age: Age) -> Bool {
  any later in 0..study.cohorts.size {
    any earlier in 0..later {
      @compares(study.cohorts[earlier], study.cohorts[later], study, age)
    }
  }
}

// Each source is listed once, with all of its members, unless it's hidden in either group. Then
// it's named as hidden.
spec fn Comparison.compares(self, earlier: Cohort, later: Cohort, study: Study, age: Age) -> Bool {
  periods = study.timeline.periods
  before = periods.get(earlier.start + age) else return false
  after = periods.get(later.start + age) else return false
  periods.get(earlier.start)?.label == @earlier
    and periods.get(later.start)?.label == @later
    and mix.split(@sources) == @split
    and @sources.all_distinct(change => change.source)
    and (every change in @sources {
      is_count_of(change.before, change.source, earlier.members, [before.days], study.min_visits)
        and is_count_of(change.after, change.source, later.members, [after.days], study.min_visits)
    })
    and (every source: Text {
      @hidden.has(source)
        == (is_hidden(source, earlier, before, study.coverage)
          or is_hidden(source, later, after, study.coverage))
    })
    and every source: Text {
      @sources.any(change => change.source == source)
        == ((has_source(earlier, source) or has_source(later, source))
          and not is_hidden(source, earlier, before, study.coverage)
          and not is_hidden(source, later, after, study.coverage))
    }
}

spec fn has_source(cohort: Cohort, source: Str) -> Bool {
  cohort.members.any(member => member.source == source)
}

// The group has members from this source, and they weren't tracked for the whole of the period.
spec fn is_hidden(source: Str, cohort: Cohort, period: Period, coverage: Coverage) -> Bool {
  has_source(cohort, source) and not coverage.observes(period.days, source)
}

// No source is left out, and each member counts once, both in their source and in the totals.
pub spec fn Comparison.counts_everybody(
  self,
  earlier: Cohort,
  before: [Run],
  later: Cohort,
  after: [Run],
  min_visits: MinVisits,
) -> Bool {
  @hidden.is_empty()
    and mix.split(@sources) == @split
    and @sources.all_distinct(change => change.source)
    and (every source: Text {
      @sources.any(change => change.source == source)
        == (has_source(earlier, source) or has_source(later, source))
    })
    and (every change in @sources {
      is_count_of(change.before, change.source, earlier.members, before, min_visits)
        and is_count_of(change.after, change.source, later.members, after, min_visits)
    })
    and size_before(@sources) == earlier.members.size
    and size_after(@sources) == later.members.size
    and @sources.sum(each => each.before.active)
      == earlier.members.count(member => is_active_on(member, before, min_visits))
    and @sources.sum(each => each.after.active)
      == later.members.count(member => is_active_on(member, after, min_visits))
}
