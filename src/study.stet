// The customers, laid out by week or by month. Every table is drawn from one of these.
import ./cohorts { Cohort }
import ./coverage { Coverage }
import ./customers { Customer }
import ./periods { Period, Unit }
import ./timeline { Timeline }

// A number of periods after a group's sign-up period.
pub type Age = Int where it >= 1, "must be at least 1"

pub data Study {
  unit: Unit,
  customers: [Customer],
  coverage: Coverage,
  timeline: Timeline,
  cohorts: List<Cohort>,
}

pub fn Study.new(unit: Unit, customers: [Customer], coverage: Coverage) -> Study {
  require customers.map(customer => customer.signed_up).is_sorted()

  through = coverage.through
  first = min(customers.first()?.signed_up else through, through)
  last = max(customers.last()?.signed_up else through, through)
  timeline = Timeline.between(unit, first, last)
  Study { unit, customers, coverage, cohorts: cohorts.group(customers, timeline), timeline }
}

pub fn Study.label_of(self, cohort: Cohort) -> Str { @timeline.periods[cohort.start].label }

// Returns the period in which a group is this old, or none if that period hasn't begun.
pub fn Study.period_at(self, cohort: Cohort, age: Age) -> Period? {
  period = try @timeline.periods[cohort.start..].get(age)
  if @coverage.has_begun(period) { period } else { none }
}

// Returns the customers who had signed up by the end of this day.
pub fn Study.joined_by(self, day: Int) -> [Customer] {
  @customers[..@customers.partition_point(customer => customer.signed_up <= day)]
}
