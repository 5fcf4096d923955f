// How the claims of `at_age` and `on_days` follow from what each snapshot holds.
part of comparisons

spec fn Snapshot.is_of(self, cohort: Cohort, study: Study, age: Age) -> Bool {
  study.timeline.periods.get(cohort.start)?.label == @label
    and study.timeline.periods.get(cohort.start + age) is some(period)
    and are_counts_of(@by_source, cohort.members, [period.days], study.min_visits)
    and every source: Text {
      @hides(source) == is_hidden(source, cohort, period, study.coverage)
    }
}

spec fn Comparison.is_between(self, earlier: Snapshot, later: Snapshot) -> Bool {
  @earlier == earlier.label
    and @later == later.label
    and mix.split(@sources) == @split
    and @sources.all_distinct(change => change.source)
    and (every change in @sources {
      change.before == earlier.retention_of(change.source)
        and change.after == later.retention_of(change.source)
    })
    and (every source: Text {
      @hidden.has(source)
        == ((earlier.by_source.has(source) or later.by_source.has(source))
          and (earlier.hides(source) or later.hides(source)))
    })
    and every source: Text {
      @sources.any(change => change.source == source)
        == ((earlier.by_source.has(source) or later.by_source.has(source))
          and not earlier.hides(source)
          and not later.hides(source))
    }
}

proof fn fairness(
  comparison: Comparison,
  earlier: Snapshot,
  later: Snapshot,
  earlier_at: Int,
  later_at: Int,
  study: Study,
  age: Age,
) {
  require 0 <= earlier_at < later_at < study.cohorts.size
  require earlier.is_of(study.cohorts[earlier_at], study, age),
    later.is_of(study.cohorts[later_at], study, age)
  require comparison.is_between(earlier, later)
  claim comparison.is_fair(study, age)

  prove comparison.compares(study.cohorts[earlier_at], study.cohorts[later_at], study, age)
}

proof fn nobody_is_left_out(
  found: Comparison,
  first: Snapshot,
  earlier: Cohort,
  before: [Run],
  second: Snapshot,
  later: Cohort,
  after: [Run],
  min_visits: MinVisits,
) {
  require are_counts_of(first.by_source, earlier.members, before, min_visits)
  require are_counts_of(second.by_source, later.members, after, min_visits)
  require every source: Text { not first.hides(source) and not second.hides(source) }
  require found.is_between(first, second)
  claim found.counts_everybody(earlier, before, later, after, min_visits)

  prove if found.hidden.size > 0 { found.hidden.has(found.hidden[0]) }

  whole_group(found.sources, change => change.before, earlier, before, min_visits)
  whole_group(found.sources, change => change.after, later, after, min_visits)
}

proof fn whole_group(
  sources: [SourceChange],
  side: fn(SourceChange) -> Retention,
  cohort: Cohort,
  days: [Run],
  min_visits: MinVisits,
) {
  require sources.all_distinct(change => change.source)
  require every change in sources {
    is_count_of(side(change), change.source, cohort.members, days, min_visits)
  }

  require every source: Text {
    if has_source(cohort, source) { is_listed(source, sources) }
  }

  claim sources.sum(change => side(change).observed) == cohort.members.size
  claim sources.sum(change => side(change).active)
    == cohort.members.count(member => is_active_on(member, days, min_visits))

  sources_add_up(sources, side, cohort.members, days, min_visits)
}

// The counts for different sources add up to the count for the members from any of them.
proof fn sources_add_up(
  sources: [SourceChange],
  side: fn(SourceChange) -> Retention,
  members: [Customer],
  days: [Run],
  min_visits: MinVisits,
) {
  require sources.all_distinct(change => change.source)
  require every change in sources {
    is_count_of(side(change), change.source, members, days, min_visits)
  }

  claim sources.sum(change => side(change).observed)
    == members.count(member => is_listed(member.source, sources))
  claim sources.sum(change => side(change).active) == members.count(
    member => is_listed(member.source, sources) and is_active_on(member, days, min_visits)
  )

  last = sources.last() else return
  others = sources[..sources.size - 1]
  sources_add_up(others, side, members, days, min_visits)
  counts_add_up(
    members,
    member => is_listed(member.source, others),
    member => member.source == last.source,
    member => is_listed(member.source, sources),
  )
}

spec fn is_listed(source: Str, sources: [SourceChange]) -> Bool {
  sources.any(change => change.source == source)
}

proof fn counts_add_up(
  members: [Customer],
  one: fn(Customer) -> Bool,
  other: fn(Customer) -> Bool,
  either: fn(Customer) -> Bool,
) {
  require every member in members { Int(one(member)) + Int(other(member)) == Int(either(member)) }
  claim members.count(one) + members.count(other) == members.count(either)
}
