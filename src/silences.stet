// Finds the runs of days on which tracking may have been down, though no outage is listed.
import ./coverage { Coverage, Outage }
import ./customers { Customer }
import ./day_set { DaySet, covers, is_free }
import ./periods { Day, Run }

// Silence stands out only near a day on which this many customers were active.
const busy_count = 20

// The longest comes first, then the earliest, then everybody's, then the sources' by name.
pub fn possible_outages(customers: [Customer], coverage: Coverage) -> List<Outage> {
  claim every outage: Outage {
    result.has(outage) == is_possible(outage, customers, coverage)
  }

  // Listing one always puts an end to it.
  claim every outage in result { not coverage.outages.has(outage) }

  everybodys = Set.of(suspect_runs(customers, none, coverage))
  var found = as_outages(everybodys.keys(), none)
  groups = customers.group_by(customer => customer.source)
  for source, members in groups {
    invariant every outage: Outage {
      found.has(outage)
        == (is_possible(outage, customers, coverage)
          and not (outage.source is some(name) and _rest.has(name)))
    }

    prove members == customers.filter(customer => customer.source == source)
    runs = suspect_runs(members, source, coverage).filter(run => not everybodys.has(run))
    added = as_outages(runs, source)
    prove every outage: Outage {
      added.has(outage) == (outage.source == source and is_possible(outage, customers, coverage))
    }

    found.append(added)
  }

  found.sorted_by(
    outage => (outage.days.first - outage.days.last, outage.days.first, outage.source else "")
  )
}

fn as_outages(runs: [Run], source: Text?) -> List<Outage> {
  claim every outage: Outage {
    result.has(outage) == (outage.source == source and runs.has(outage.days))
  }

  runs.map(days => Outage { days, source })
}

// `members` are the customers from `source`, or everybody if that's none.
fn suspect_runs(members: [Customer], source: Text?, coverage: Coverage) -> List<Run> {
  claim every run: Run {
    result.has(run) == is_suspect(run, members, source, coverage)
  }

  counts = daily_counts(members, coverage.through)

  // This spares each of many small sources a pass over the outages.
  if counts.all((_, count) => count < busy_count) { return [] }

  first_sign_up = members.map(member => member.signed_up).min() else return []
  active = counts.keys().map(day => Run { first: day, last: day })
  prove every day: Int {
    covers(active, day) == (count_on(day, members, coverage.through) > 0)
  }

  accounted_for = DaySet(active + coverage.listed_for(source))
  prove every day: Int {
    is_free(day, accounted_for.runs, first_sign_up, coverage.through)
      == is_silent(day, members, source, coverage)
  }

  accounted_for.gaps(first_sign_up, coverage.through).filter(run => {
    [run.first - 2, run.first - 1, run.last + 1, run.last + 2].any(
      day => (counts.get(day) else 0) >= busy_count
    )
  })
}

// Leaves out a customer's own sign-up day, since sign-up events may arrive while tracking is down.
// A day that has no entry has a count of 0.
fn daily_counts(members: [Customer], through: Day) -> Map<Int, Int> {
  claim every day: Int { (result.get(day) else 0) == count_on(day, members, through) }
  claim every _, count in result { count > 0 }

  var counts = Map<Int, Int>()
  for at, member in members {
    for done, visit in member.visits {
      invariant every other: Int {
        (counts.get(other) else 0)
          == count_on(other, members[..at], through) + Int(
            member.signed_up < other <= through
              and member.visits[..done].any(each => each.day == other)
          )
      }

      is_first_of_day = done == 0 or member.visits[done - 1].day < visit.day
      if is_first_of_day and member.signed_up < visit.day <= through { counts.increment(visit.day) }
    }
  }

  counts
}

pub spec fn is_possible(outage: Outage, customers: [Customer], coverage: Coverage) -> Bool {
  is_everybodys = is_suspect(outage.days, customers, none, coverage)
  source = outage.source else return is_everybodys
  members = customers.filter(customer => customer.source == source)
  is_suspect(outage.days, members, source, coverage) and not is_everybodys
}

// It's a whole run of silent days, within two days of a count of 20 or more.
spec fn is_suspect(run: Run, members: [Customer], source: Text?, coverage: Coverage) -> Bool {
  (every day in run.first..=run.last { is_silent(day, members, source, coverage) })
    and not is_silent(run.first - 1, members, source, coverage)
    and not is_silent(run.last + 1, members, source, coverage)
    and (count_on(run.first - 2, members, coverage.through) >= 20
      or count_on(run.first - 1, members, coverage.through) >= 20
      or count_on(run.last + 1, members, coverage.through) >= 20
      or count_on(run.last + 2, members, coverage.through) >= 20)
}

spec fn is_silent(day: Int, members: [Customer], source: Text?, coverage: Coverage) -> Bool {
  count_on(day, members, coverage.through) == 0
    and members.any(member => member.signed_up < day)
    and day <= coverage.through
    and not coverage.is_listed(day, source)
}

spec fn count_on(day: Int, members: [Customer], through: Day) -> Int {
  members.count(member => member.signed_up < day <= through and member.has_record_on(day))
}
