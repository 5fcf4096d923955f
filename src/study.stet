// The customers, laid out by week or by month. Every table is drawn from one of these.
import ./cohorts { Cohort, are_groups_of }
import ./coverage { Coverage }
import ./customers { Customer, MinVisits, are_in_sign_up_order }
import ./periods { Period, Unit }
import ./timeline { Timeline }

// A number of periods after a group's sign-up period.
pub type Age = Int where it >= 1, "must be at least 1"

pub type Study {
  pub readonly unit: Unit,
  pub readonly customers: [Customer],
  pub readonly coverage: Coverage,
  pub readonly min_visits: MinVisits,
  pub readonly timeline: Timeline,
  pub readonly cohorts: List<Cohort>,
}
  claim are_in_sign_up_order(@customers)
  claim @timeline.spans(@coverage.through)
  claim are_groups_of(@cohorts, @customers, @timeline)

pub fn Study.new(
  unit: Unit,
  customers: [Customer],
  coverage: Coverage,
  min_visits: MinVisits,
) -> Study {
  require customers.map(customer => customer.signed_up).is_sorted()
  claim if succeeds {
    result.unit == unit
      and result.customers == customers
      and result.coverage == coverage
      and result.min_visits == min_visits
  }

  through = coverage.through
  first = min(customers.first()?.signed_up else through, through)
  last = max(customers.last()?.signed_up else through, through)
  timeline = Timeline.between(unit, first, last)
  Study {
    unit,
    customers,
    coverage,
    min_visits,
    cohorts: cohorts.group(customers, timeline),
    timeline,
  }
}

pub fn Study.label_of(self, cohort: Cohort) -> Str { @timeline.periods[cohort.start].label }

// Returns the period in which a group is this old, or none if that period hasn't begun.
pub fn Study.period_at(self, cohort: Cohort, age: Age) -> Period? {
  // It's the period `age` places after the group's own, and none that has begun is passed over.
  claim if result is some(period) {
    @timeline.periods.get(cohort.start + age) == period and period.days.first <= @coverage.through
  }

  claim if @timeline.position_of(@coverage.through) is some(newest) {
    (result is not none) == (cohort.start + age <= newest)
  }

  period = try @timeline.periods[cohort.start..].get(age)
  if @coverage.has_begun(period.days) { period } else { none }
}

// Returns the customers who had signed up by the end of this day.
pub fn Study.joined_by(self, day: Int) -> [Customer] {
  claim result == @customers.filter(customer => customer.signed_up <= day)

  @customers[..@customers.partition_point(customer => customer.signed_up <= day)]
}

// The two differ at most in how many visits it takes to be active.
pub spec fn Study.is_laid_out_as(self, other: Study) -> Bool {
  @unit == other.unit
    and @coverage.through == other.coverage.through
    and @coverage.outages == other.coverage.outages
    and @timeline == other.timeline
    and @customers == other.customers
    and @cohorts == other.cohorts
}
