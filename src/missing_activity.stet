// Finds signs that activity is missing from the last day, from a period or from a group.
// silences.stet finds possible outages, and warnings.stet words them all.
import ./cohorts { Cohort }
import ./customers { Customer }
import ./periods { Day, Period }
import ./study { Study }

// The last day looks unfinished if this many customers came later in the day a week before.
const min_latecomers = 20

// A smaller group may well have nobody who came back.
const min_inactive_group = 30

// If the last day has no activity, returns the latest day before it that has. A record from after
// `through` may be a placeholder or a slip, so it doesn't show that the export reaches that day.
pub fn empty_last_day(customers: [Customer], through: Day) -> Day? {
  // If there's any activity to count, only a record on the last day itself holds the warning back.
  claim (result is not none)
    == (customers.any(customer => customer.visits.any(visit => visit.day <= through))
      and not customers.any(customer => customer.has_record_on(through)))

  latest = try customers
    .filter_map(customer => customer.visits.last_where(visit => visit.day <= through)?.day)
    .max()
  if latest < through { latest } else { none }
}

// If the last day's timestamps stop suspiciously early in the day, returns the time of the latest.
pub fn unfinished_last_day(customers: [Customer], through: Day) -> Int? {
  claim every stop: Int {
    (result == stop) == is_unfinished_at(stop, customers, through)
  }

  stop = try customers.filter_map(customer => customer.last_time_on(through)).max()
  latecomers =
    customers.count(customer => customer.last_time_on(through - 7) is some(last) and last > stop)
  if latecomers >= min_latecomers { stop } else { none }
}

spec fn is_unfinished_at(stop: Int, customers: [Customer], through: Day) -> Bool {
  customers.any(customer => customer.was_seen_at(through, stop))
    and not customers.any(customer => was_seen_after(customer, through, stop))
    and customers.count(customer => was_seen_after(customer, through - 7, stop)) >= 20
}

spec fn was_seen_after(customer: Customer, day: Int, stop: Int) -> Bool {
  any visit in customer.visits { visit.time > stop and customer.was_seen_at(day, visit.time) }
}

// Whether earlier customers are counted in this period, though nobody has a record in it.
pub fn is_empty_period(study: Study, period: Period) -> Bool {
  // This spares a pass over everybody for each period up to a sign-up in the far future.
  if not study.coverage.has_finished(period.days) { return false }

  earlier = study.joined_by(period.days.first - 1)
  tracking = study.coverage.during(period.days)
  earlier.any(customer => tracking.observes(customer.source))
    and not study.joined_by(period.days.last).any(
      customer => customer.has_visits_between(period.days.first, period.days.last, min_visits: 1)
    )
}

// Whether nobody in the group ever came back, though we could have seen them do so.
pub fn is_inactive_group(study: Study, cohort: Cohort) -> Bool {
  claim result
    == (cohort.members.size >= 30
      and (every member in cohort.members {
        not member.visits.any(visit => member.signed_up < visit.day <= study.coverage.through)
      })
      and study.timeline.periods.get(cohort.start + 1) is some(period)
      and any member in cohort.members {
        any day in period.days.first..=period.days.last {
          study.coverage.tracks(day, member.source)
        }
      })

  next = study.period_at(cohort, age: 1) else return false
  through = study.coverage.through
  cohort.members.size >= min_inactive_group
    and not cohort.members.any(
      member => member.has_visits_between(member.signed_up + 1, through, min_visits: 1)
    )
    and study.coverage.tracks_any(
      next.days,
      Set.of(cohort.members.map(member => member.source)).keys(),
    )
}
