// How the claim of `at_age` follows from what each snapshot holds.
part of comparisons

spec fn Snapshot.shows(self, cohort: Cohort, period: Period, coverage: Coverage) -> Bool {
  every source: Text {
    @by_source.has(source) == has_source(cohort, source)
      and @hides(source) == is_hidden(source, cohort, period, coverage)
      and (@hides(source) or is_retention_of(@retention_of(source), source, cohort, period))
  }
}

spec fn is_entry_of(
  retention: Retention,
  source: Str,
  cohort: Cohort,
  period: Period,
  coverage: Coverage,
) -> Bool {
  has_source(cohort, source)
    and (retention.observed > 0) == coverage.observes(period, source)
    and (retention.observed == 0 or is_retention_of(retention, source, cohort, period))
}

proof fn one_source(
  retention: Retention,
  members: [Customer],
  source: Str,
  cohort: Cohort,
  period: Period,
  coverage: Coverage,
) {
  require members.size > 0, members == cohort.members.filter(member => member.source == source)
  require retention.observed == members.count(member => coverage.observes(period, member.source))
  require retention.active == members.count(
    member => coverage.observes(period, member.source) and member.is_active_in(period)
  )
  claim is_entry_of(retention, source, cohort, period, coverage)

  prove every member in members { member.source == source }
  prove members[0].source == source and cohort.members.has(members[0])
}

spec fn Snapshot.is_of(self, cohort: Cohort, study: Study, age: Age) -> Bool {
  study.timeline.periods.get(cohort.start)?.label == @label
    and study.timeline.periods.get(cohort.start + age) is some(period)
    and @shows(cohort, period, study.coverage)
}

spec fn Comparison.is_between(self, earlier: Snapshot, later: Snapshot) -> Bool {
  @earlier == earlier.label
    and @later == later.label
    and mix.split(@sources) == @split
    and @sources.all_distinct(change => change.source)
    and (every change in @sources {
      change.before == earlier.retention_of(change.source)
        and change.after == later.retention_of(change.source)
    })
    and (every source: Text {
      @hidden.has(source) == (earlier.hides(source) or later.hides(source))
    })
    and every source: Text {
      @sources.any(change => change.source == source)
        == ((earlier.by_source.has(source) or later.by_source.has(source))
          and not earlier.hides(source)
          and not later.hides(source))
    }
}

proof fn fairness(
  comparison: Comparison,
  earlier: Snapshot,
  later: Snapshot,
  earlier_at: Int,
  later_at: Int,
  study: Study,
  age: Age,
) {
  require 0 <= earlier_at < later_at < study.cohorts.size
  require earlier.is_of(study.cohorts[earlier_at], study, age),
    later.is_of(study.cohorts[later_at], study, age)
  require comparison.is_between(earlier, later)
  claim comparison.is_fair(study, age)

  prove comparison.compares(study.cohorts[earlier_at], study.cohorts[later_at], study, age)
}
