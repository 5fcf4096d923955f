// Decides where the retention and movement tables show a figure, and what stands in its place.
import ./cohorts { Cohort, Retention, is_known_absent }
import ./movement { Move, Movement, all_are_observed, move_of }
import ./study { Age, Study }

pub type Figure = open | outage | rate(Retention)

// A figure for part of a group isn't shown. With its best source hidden, it would look like a drop.
// Returns none if the group isn't this old yet.
pub fn retention_at(study: Study, cohort: Cohort, age: Age) -> Figure? {
  claim (result is none) == (study.period_at(cohort, age) is none)
  claim if study.period_at(cohort, age) is some(period) {
    (result == :open) == (period.days.last > study.coverage.through)
  }

  // There's a rate exactly when every member was tracked on every day, and only those who are known
  // to have been away lower it.
  claim if study.period_at(cohort, age) is some(period) and cohort.members.size > 0 {
    (result is some(:rate(_))) == every member in cohort.members {
      every day in period.days.first..=period.days.last {
        study.coverage.tracks(day, member.source)
      }
    }
  }

  claim if study.period_at(cohort, age) is some(period) and result is some(:rate(rate)) {
    rate.observed == cohort.members.size
      and rate.observed - rate.active == cohort.members.count(
        member => is_known_absent(member, period.days, study.coverage, study.min_visits)
      )
  }

  period = try study.period_at(cohort, age)
  if not study.coverage.has_finished(period.days) { return :open }

  retention = cohorts.retention(cohort.members, period.days, study.coverage, study.min_visits)
  if retention.observed < cohort.members.size { :outage } else { :rate(retention) }
}

// One row of the movement table. `kept` is how many stayed, out of those who stayed or lapsed.
pub data Turnover { label: Text, joined: Size, movement: Movement, kept: Figure }

// Returns a row for each period that has begun, except the first.
pub fn turnovers(study: Study) -> List<Turnover> {
  claim study.timeline.position_of(study.coverage.through) == result.size
  claim every at, row in result { row == turnover(study, at + 1) }

  newest = study.timeline.position_of(study.coverage.through) else panic("a study has its last day")
  List.filled_by(newest, at => turnover(study, at + 1))
}

fn turnover(study: Study, at: Int) -> Turnover {
  require 1 <= at < study.timeline.periods.size
  spec before = study.timeline.periods[at - 1].days
  spec now = study.timeline.periods[at].days
  claim result.label == study.timeline.periods[at].label

  // Everybody in the study is counted, once.
  claim result.joined == study.customers.count(customer => now.has(customer.signed_up))
  claim every move: Move {
    result.movement.count(move) == study.customers.count(
      customer => move_of(customer, before, now, study.coverage, study.min_visits) == move
    )
  }

  claim result.movement.total() == study.customers.count(customer => customer.signed_up < now.first)

  // There's a rate exactly when both periods are over, and every earlier customer was tracked on
  // every day of them. Only those who are known to have left lower it.
  claim (result.kept is :open) == (now.last > study.coverage.through)
  claim (result.kept is :rate(_))
    == (now.last <= study.coverage.through
      and all_are_observed(study.customers, before, now, study.coverage))
  claim if result.kept is :rate(rate) {
    rate.active == result.movement.count(:stayed)
      and rate.observed - rate.active == result.movement.count(:lapsed)
  }

  periods = study.timeline.periods
  period = periods[at]
  earlier = study.joined_by(period.days.first - 1)
  movement =
    Movement.between(periods[at - 1].days, period.days, earlier, study.coverage, study.min_visits)
  prove all_are_observed(earlier, before, now, study.coverage)
    == all_are_observed(study.customers, before, now, study.coverage)
  Turnover {
    label: period.label,
    joined: study.joined_by(period.days.last).size - earlier.size,
    kept: if study.coverage.has_finished(period.days) { kept(movement) } else { :open },
    movement,
  }
}

fn kept(movement: Movement) -> Figure {
  if movement.count(:unobserved) > 0 { return :outage }
  stayed = movement.count(:stayed)
  :rate(Retention { active: stayed, observed: stayed + movement.count(:lapsed) })
}

// Raising --min-visits never raises a figure in the retention table.
pub proof fn stricter_is_never_higher(loose: Study, strict: Study, group: Int, age: Age) {
  require loose.is_laid_out_as(strict), loose.min_visits <= strict.min_visits
  require 0 <= group < loose.cohorts.size
  claim if retention_at(loose, loose.cohorts[group], age) is some(:rate(before))
      and retention_at(strict, strict.cohorts[group], age) is some(:rate(after)) {
    after.observed == before.observed and after.active <= before.active
  }
}

// --min-visits never changes which cells of the retention table say open or outage.
pub proof fn same_gaps_in_retention(one: Study, other: Study, group: Int, age: Age) {
  require one.is_laid_out_as(other), 0 <= group < one.cohorts.size
  claim if retention_at(one, one.cohorts[group], age) returns first
      and retention_at(other, other.cohorts[group], age) returns second {
    every gap in [Figure.open, Figure.outage] { (first == gap) == (second == gap) }
  }
}

// Nor does it change which rows of the movement table do.
pub proof fn same_gaps_in_movement(one: Study, other: Study, at: Int) {
  require one.is_laid_out_as(other), 1 <= at < one.timeline.periods.size
  claim every gap in [Figure.open, Figure.outage] {
    (turnover(one, at).kept == gap) == (turnover(other, at).kept == gap)
  }
}
