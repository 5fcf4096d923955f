// Pairs each starting group with an earlier one, and compares them at the same age.
import ./cohorts { Cohort, Retention }
import ./coverage { Coverage }
import ./customers { Customer, MinVisits }
import ./mix { SourceChange, Split, size_after, size_before }
import ./periods { Period, Run }
import ./study { Age, Study }

part proofs/comparisons

pub data Comparison {
  earlier: Text,
  later: Text,
  sources: List<SourceChange>,
  hidden: List<Text>,  // An outage left these sources out.
  split: Split,
}

pub fn Comparison.is_partial(self) -> Bool { not @hidden.is_empty() }

// One group's retention at one age. It has an entry for each source that has members.
data Snapshot { label: Text, by_source: Map<Text, Retention> }

fn Snapshot.new(study: Study, cohort: Cohort, period: Period) -> Snapshot {
  claim result.label == study.label_of(cohort)
    and result.shows(cohort, period, study.coverage, study.min_visits)

  tracking = study.coverage.during(period.days)
  groups = cohort.members.group_by(member => member.source)
  var by_source = Map<Text, Retention>()
  for source, members in groups {
    invariant every other: Text {
      by_source.has(other) == (groups.has(other) and not _rest.has(other))
    }

    invariant every other, retention in by_source {
      is_entry_of(retention, other, cohort, period, study.coverage, study.min_visits)
    }

    retention = if tracking.observes(source) {
      active = members.count(member => member.is_active_in(period.days, study.min_visits))
      Retention { active, observed: members.size }
    } else {
      Retention {}
    }

    proof one_source(retention, members, source, cohort, period, study.coverage, study.min_visits)
    by_source[source] = retention
  }

  Snapshot { label: study.label_of(cohort), by_source }
}

// Counts every member, so the caller has to choose days on which they were all tracked.
fn Snapshot.on_days(study: Study, cohort: Cohort, days: [Run]) -> Snapshot {
  claim result.label == study.label_of(cohort) and result.counts(cohort, days, study.min_visits)

  var by_source = Map<Text, Retention>()
  for at, member in cohort.members {
    invariant every source: Text {
      by_source.has(source) == cohort.members[..at].any(other => other.source == source)
        and is_count_of(
          by_source.get(source) else Retention {},
          source,
          cohort.members[..at],
          days,
          study.min_visits,
        )
    }

    is_active = member.is_active_on(days, study.min_visits)
    edit counted = by_source.get_or_insert(member.source, Retention {})
    counted = Retention { active: counted.active + Int(is_active), observed: counted.observed + 1 }
  }

  Snapshot { label: study.label_of(cohort), by_source }
}

fn Snapshot.hides(self, source: Str) -> Bool { @by_source.get(source)?.observed == 0 }

fn Snapshot.retention_of(self, source: Str) -> Retention {
  @by_source.get(source) else Retention {}
}

// Compares each group with the latest earlier one that it can be compared with, oldest first.
pub fn at_age(study: Study, age: Age) -> List<Comparison> {
  claim every comparison in result { comparison.is_fair(study, age) }

  var snapshots = List<Snapshot>(), found = List<Comparison>()
  for at, cohort in study.cohorts {
    invariant snapshots.size == at
    invariant every index, snapshot in snapshots {
      snapshot.is_of(study.cohorts[index], study, age)
    }

    period = study.period_at(cohort, age) else break
    later = Snapshot(study, cohort, period)

    // Without this test, each group under a long outage would search all of those before it.
    if later.by_source.any((_, retention) => retention.observed > 0) {
      for index, earlier in reverse snapshots {
        comparison = compare(earlier, later) else continue
        proof fairness(comparison, earlier, later, index, at, study, age)
        found.push(comparison)
        break
      }
    }

    snapshots.push(later)
  }

  found
}

// Compares two whole groups, by who was active on any of the days that are given for their group.
pub fn on_days(
  study: Study,
  earlier: Cohort,
  before: [Run],
  later: Cohort,
  after: [Run],
) -> Comparison {
  require earlier.members.size > 0, later.members.size > 0
  claim result.earlier == study.label_of(earlier) and result.later == study.label_of(later)
  claim result.counts_everybody(earlier, before, later, after, study.min_visits)

  first = Snapshot.on_days(study, earlier, before)
  second = Snapshot.on_days(study, later, after)
  found = compare(first, second) else panic("both groups have members, and none is hidden")
  proof nobody_is_left_out(found, first, earlier, before, second, later, after, study.min_visits)
  found
}

// A source that's hidden in one group is left out of both. Otherwise its outage would look like a
// change of mix. Returns none if that leaves either group with nobody.
fn compare(earlier: Snapshot, later: Snapshot) -> Comparison? {
  claim if result is some(found) { found.is_between(earlier, later) }

  names = sources_of(earlier, later)
  seen = names.filter(source => not earlier.hides(source) and not later.hides(source))
  sources = seen.map(source => SourceChange {
    source,
    before: earlier.retention_of(source),
    after: later.retention_of(source),
  })

  prove seen.all_distinct(source => source)
  prove every source: Text {
    seen.has(source)
      == (names.has(source) and not earlier.hides(source) and not later.hides(source))
  }

  prove every source: Text {
    sources.any(change => change.source == source) == seen.has(source)
  }

  Comparison {
    earlier: earlier.label,
    later: later.label,
    split: try mix.split(sources),
    sources,
    hidden: names.filter(source => earlier.hides(source) or later.hides(source)),
  }
}

fn sources_of(earlier: Snapshot, later: Snapshot) -> List<Text> {
  claim result.all_distinct(source => source)
  claim every source: Text {
    result.has(source) == (earlier.by_source.has(source) or later.by_source.has(source))
  }

  Set.of(earlier.by_source.keys() + later.by_source.keys()).keys().sorted()
}

// It sets one of the study's groups beside a later one, at the same age.
pub spec fn Comparison.is_fair(self, study: Study, age: Age) -> Bool {
  any later in 0..study.cohorts.size {
    any earlier in 0..later {
      @compares(study.cohorts[earlier], study.cohorts[later], study, age)
    }
  }
}

// Each source is listed once, with all of its members, unless it's hidden in either group. Then
// it's named as hidden.
spec fn Comparison.compares(self, earlier: Cohort, later: Cohort, study: Study, age: Age) -> Bool {
  periods = study.timeline.periods
  before = periods.get(earlier.start + age) else return false
  after = periods.get(later.start + age) else return false
  periods.get(earlier.start)?.label == @earlier
    and periods.get(later.start)?.label == @later
    and mix.split(@sources) == @split
    and @sources.all_distinct(change => change.source)
    and (every change in @sources {
      is_retention_of(change.before, change.source, earlier, before, study.min_visits)
        and is_retention_of(change.after, change.source, later, after, study.min_visits)
    })
    and (every source: Text {
      @hidden.has(source)
        == (is_hidden(source, earlier, before, study.coverage)
          or is_hidden(source, later, after, study.coverage))
    })
    and every source: Text {
      @sources.any(change => change.source == source)
        == ((has_source(earlier, source) or has_source(later, source))
          and not is_hidden(source, earlier, before, study.coverage)
          and not is_hidden(source, later, after, study.coverage))
    }
}

spec fn has_source(cohort: Cohort, source: Str) -> Bool {
  cohort.members.any(member => member.source == source)
}

// The group has members from this source, and they weren't tracked for the whole of the period.
spec fn is_hidden(source: Str, cohort: Cohort, period: Period, coverage: Coverage) -> Bool {
  has_source(cohort, source) and not coverage.observes(period.days, source)
}

// It counts each of the group's members from this source, once.
spec fn is_retention_of(
  retention: Retention,
  source: Str,
  cohort: Cohort,
  period: Period,
  min_visits: MinVisits,
) -> Bool {
  retention.observed == cohort.members.count(member => member.source == source)
    and retention.active == cohort.members.count(
      member => member.source == source and member.is_active_in(period.days, min_visits)
    )
}

// No source is left out, and each member counts once, both in their source and in the totals.
pub spec fn Comparison.counts_everybody(
  self,
  earlier: Cohort,
  before: [Run],
  later: Cohort,
  after: [Run],
  min_visits: MinVisits,
) -> Bool {
  @hidden.is_empty()
    and mix.split(@sources) == @split
    and @sources.all_distinct(change => change.source)
    and (every source: Text {
      @sources.any(change => change.source == source)
        == (has_source(earlier, source) or has_source(later, source))
    })
    and (every change in @sources {
      is_count_of(change.before, change.source, earlier.members, before, min_visits)
        and is_count_of(change.after, change.source, later.members, after, min_visits)
    })
    and size_before(@sources) == earlier.members.size
    and size_after(@sources) == later.members.size
    and @sources.sum(each => each.before.active)
      == earlier.members.count(member => is_active_on(member, before, min_visits))
    and @sources.sum(each => each.after.active)
      == later.members.count(member => is_active_on(member, after, min_visits))
}

spec fn is_count_of(
  counted: Retention,
  source: Str,
  members: [Customer],
  days: [Run],
  min_visits: MinVisits,
) -> Bool {
  counted.observed == members.count(member => member.source == source)
    and counted.active
      == members.count(member => member.source == source and is_active_on(member, days, min_visits))
}

spec fn is_active_on(member: Customer, days: [Run], min_visits: MinVisits) -> Bool {
  days.any(run => run.has(member.signed_up))
    or member.visits.count(visit => days.any(run => run.has(visit.day))) >= min_visits
}
