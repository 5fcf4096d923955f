// Decides where the retention and movement tables show a figure, and what stands in its place.
import ./cohorts { Cohort, Retention, is_known_absent }
import ./study { Age, Study }

pub type Figure = open | outage | rate(Retention)

// A figure for part of a group isn't shown. With its best source hidden, it would look like a drop.
// Returns none if the group isn't this old yet.
pub fn retention_at(study: Study, cohort: Cohort, age: Age) -> Figure? {
  claim (result is none) == (study.period_at(cohort, age) is none)
  claim if study.period_at(cohort, age) is some(period) {
    (result == :open) == (period.last > study.coverage.through)
  }

  // There's a rate exactly when every member was tracked on every day, and only those who are known
  // to have been away lower it.
  claim if study.period_at(cohort, age) is some(period) and cohort.members.size > 0 {
    (result is some(:rate(_))) == every member in cohort.members {
      every day in period.first..=period.last { study.coverage.tracks(day, member.source) }
    }
  }

  claim if study.period_at(cohort, age) is some(period) and result is some(:rate(rate)) {
    rate.observed == cohort.members.size
      and rate.observed - rate.active
        == cohort.members.count(member => is_known_absent(member, period, study.coverage))
  }

  period = try study.period_at(cohort, age)
  if not study.coverage.has_finished(period) { return :open }

  retention = cohorts.retention(cohort.members, period, study.coverage)
  if retention.observed < cohort.members.size { :outage } else { :rate(retention) }
}
