// Finds the runs of days on which tracking may have been down, though no outage is listed.
import ./coverage { Coverage, Outage }
import ./customers { Customer }
import ./periods { Day }

// Silence stands out only near a day on which this many customers were active.
const busy_count = 20

// Both ends are included.
data Run { first: Day, last: Day } where first <= last

// The longest comes first, then the earliest, then everybody's, then the sources' by name.
pub fn possible_outages(customers: [Customer], coverage: Coverage) -> List<Outage> {
  everybodys = Set.of(suspect_runs(customers, none, coverage))
  var found = everybodys.map(run => Outage { first: run.first, last: run.last })
  for source, members in customers.group_by(customer => customer.source) {
    runs = suspect_runs(members, source, coverage).filter(run => not everybodys.has(run))
    found.append(runs.map(run => Outage { first: run.first, last: run.last, source }))
  }

  found.sorted_by(outage => (outage.first - outage.last, outage.first, outage.source else ""))
}

// `members` are the customers from `source`, or everybody if that's none.
fn suspect_runs(members: [Customer], source: Text?, coverage: Coverage) -> List<Run> {
  counts = daily_counts(members, coverage.through)

  // This spares each of many small sources a pass over the outages.
  if counts.all((_, count) => count < busy_count) { return [] }

  first_sign_up = members.map(member => member.signed_up).min() else return []
  active = counts.keys().map(day => Run { first: day, last: day })
  listed = coverage.outages
    .filter(outage => if source is some(name) { outage.affects(name) } else { true })
    .map(outage => Run { first: outage.first, last: outage.last })
  gaps_in(active + listed, first_sign_up, coverage.through).filter(run => {
    [run.first - 2, run.first - 1, run.last + 1, run.last + 2].any(
      day => (counts.get(day) else 0) >= busy_count
    )
  })
}

// Leaves out a customer's own sign-up day, since sign-up events may arrive while tracking is down.
// A day that has no entry has a count of 0.
fn daily_counts(members: [Customer], through: Day) -> Map<Int, Int> {
  var counts = Map<Int, Int>()
  for member in members {
    for day in member.active_days {
      if member.signed_up < day <= through { counts.increment(day) }
    }
  }

  counts
}

// Returns the whole runs of days after `start`, up to `last`, that nothing covers. It doesn't go a
// day at a time, since a placeholder sign-up can put `start` two thousand years back.
fn gaps_in(covered: [Run], start: Day, last: Day) -> List<Run> {
  var gaps = List<Run>(), next = start + 1
  for run in covered.sorted_by(run => run.first) {
    if run.first > last { break }
    if next < run.first { gaps.push(Run { first: next, last: run.first - 1 }) }
    next = max(next, run.last + 1)
  }

  if next <= last { gaps.push(Run { first: next, last }) }
  gaps
}
