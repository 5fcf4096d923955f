// Starting groups, and how many of their members are active later on.
import ./coverage { Coverage }
import ./customers { Customer, MinVisits }
import ./periods { Run }
import ./timeline { Timeline }

// The customers who signed up in one period. `start` is that period's position in the timeline.
pub data Cohort { start: Int, members: List<Customer> }

// Returns the groups that have any members, oldest first.
pub fn group(customers: [Customer], timeline: Timeline) -> List<Cohort> {
  require customers.all(customer => timeline.position_of(customer.signed_up) is not none)
  claim are_groups_of(result, customers, timeline)

  by_start = customers.group_by(customer => timeline.position_of(customer.signed_up))
  var cohorts = List<Cohort>()
  for start in 0..timeline.periods.size {
    invariant every customer in customers {
      cohorts.count(cohort => cohort.members.has(customer))
        == Int(timeline.position_of(customer.signed_up) is some(at) and at < start)
    }

    members = by_start.get(start) else continue
    proof filter_same(
      customers,
      customer => timeline.position_of(customer.signed_up) == start,
      customer => timeline.periods[start].days.has(customer.signed_up),
    )
    cohorts.push(Cohort { start, members })
  }

  cohorts
}

// A group is just those who signed up in its period, and each customer is in exactly one group.
pub spec fn are_groups_of(cohorts: [Cohort], customers: [Customer], timeline: Timeline) -> Bool {
  (every cohort in cohorts { is_group_of(cohort, customers, timeline) })
    and (every customer in customers { cohorts.count(cohort => cohort.members.has(customer)) == 1 })
    and every later in 0..cohorts.size {
      every earlier in 0..later { cohorts[earlier].start < cohorts[later].start }
    }
}

pub spec fn is_group_of(cohort: Cohort, customers: [Customer], timeline: Timeline) -> Bool {
  timeline.periods.get(cohort.start) is some(period)
    and cohort.members.size > 0
    and cohort.members == customers.filter(customer => period.days.has(customer.signed_up))
}

// Of the customers who were fully observed in a period, how many were active.
pub data Retention { active: Size = 0, observed: Size = 0 } where active <= observed

// Counts one more customer.
fn Retention.add(edit self, is_active: Bool) {
  self = Retention { active: @active + Int(is_active), observed: @observed + 1 }
}

pub fn retention(
  members: [Customer],
  days: Run,
  coverage: Coverage,
  min_visits: MinVisits,
) -> Retention {
  claim result.observed == members.count(member => coverage.observes(days, member.source))
  claim result.active == members.count(
    member => coverage.observes(days, member.source) and member.is_active_in(days, min_visits)
  )

  // Only those who are known to have been away can lower the figure.
  claim result.observed - result.active
    == members.count(member => is_known_absent(member, days, coverage, min_visits))

  tracking = coverage.during(days)
  var counted = Retention {}
  for member in members {
    if tracking.observes(member.source) { counted.add(member.is_active_in(days, min_visits)) }
  }

  counted
}

// Has an entry for each source that has members. It counts them whether they were tracked or not,
// so the caller has to leave out any source that wasn't.
pub fn retention_by_source(
  members: [Customer],
  days: [Run],
  min_visits: MinVisits,
) -> Map<Text, Retention> {
  claim are_counts_of(result, members, days, min_visits)

  var by_source = Map<Text, Retention>()
  for at, member in members {
    invariant are_counts_of(by_source, members[..at], days, min_visits)

    by_source.get_or_insert(member.source, Retention {}).add(member.is_active_on(days, min_visits))
  }

  by_source
}

pub spec fn are_counts_of(
  by_source: Map<Text, Retention>,
  members: [Customer],
  days: [Run],
  min_visits: MinVisits,
) -> Bool {
  every source: Text {
    by_source.has(source) == members.any(member => member.source == source)
      and is_count_of(by_source.get(source) else Retention {}, source, members, days, min_visits)
  }
}

// It counts each of the members from this source, once.
pub spec fn is_count_of(
  counted: Retention,
  source: Str,
  members: [Customer],
  days: [Run],
  min_visits: MinVisits,
) -> Bool {
  counted.observed == members.count(member => member.source == source)
    and counted.active
      == members.count(member => member.source == source and is_active_on(member, days, min_visits))
}

pub spec fn is_active_on(member: Customer, days: [Run], min_visits: MinVisits) -> Bool {
  days.any(run => run.has(member.signed_up))
    or member.visits.count(visit => days.any(run => run.has(visit.day))) >= min_visits
}

// Each of these days is over and was tracked, and the customer made too few visits on them.
pub spec fn is_known_absent(
  customer: Customer,
  days: Run,
  coverage: Coverage,
  min_visits: MinVisits,
) -> Bool {
  not days.has(customer.signed_up)
    and customer.visits.count(visit => days.has(visit.day)) < min_visits
    and every day in days.first..=days.last { coverage.tracks(day, customer.source) }
}

// The tables treat a customer as absent exactly when they're known to have been.
pub proof fn known_absence(
  customer: Customer,
  days: Run,
  coverage: Coverage,
  min_visits: MinVisits,
) {
  claim is_known_absent(customer, days, coverage, min_visits)
    == (coverage.observes(days, customer.source) and not customer.is_active_in(days, min_visits))
}
