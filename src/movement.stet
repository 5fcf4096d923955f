// Who stayed, lapsed and returned from one period to the next.
import ./cohorts { is_known_absent }
import ./coverage { Coverage }
import ./customers { Customer, MinVisits }
import ./periods { Run }

// What became of a customer who had signed up by the end of the earlier period.
pub type Move = stayed | lapsed | returned | still_away | unobserved

table observed_move(was_active: Bool, is_active: Bool) -> Move {
  true  | true  => :stayed
  true  | false => :lapsed
  false | true  => :returned
  false | false => :still_away
}

// Both periods have to be fully observed, even for a customer who was seen in them. Counting just
// those who were seen would make it look as if nobody left during an outage.
pub spec fn move_of(
  customer: Customer,
  before: Run,
  now: Run,
  coverage: Coverage,
  min_visits: MinVisits,
) -> Move? {
  claim (result is none) == (customer.signed_up > before.last)

  // A move is reported exactly when we know what the customer did in both periods.
  claim if result is some(move) {
    (move is :stayed)
      == (is_known_active(customer, before, coverage, min_visits)
        and is_known_active(customer, now, coverage, min_visits))
  }

  claim if result is some(move) {
    (move is :lapsed)
      == (is_known_active(customer, before, coverage, min_visits)
        and is_known_absent(customer, now, coverage, min_visits))
  }

  claim if result is some(move) {
    (move is :returned)
      == (is_known_absent(customer, before, coverage, min_visits)
        and is_known_active(customer, now, coverage, min_visits))
  }

  claim if result is some(move) {
    (move is :still_away)
      == (is_known_absent(customer, before, coverage, min_visits)
        and is_known_absent(customer, now, coverage, min_visits))
  }

  is_observed =
    coverage.observes(before, customer.source) and coverage.observes(now, customer.source)
  move_between(customer, before, now, is_observed, min_visits)
}

fn move_between(
  customer: Customer,
  before: Run,
  now: Run,
  is_observed: Bool,
  min_visits: MinVisits,
) -> Move? {
  if not had_joined(customer, before) { return none }
  if not is_observed { return :unobserved }

  observed_move(customer.is_active_in(before, min_visits), customer.is_active_in(now, min_visits))
}

fn had_joined(customer: Customer, days: Run) -> Bool { customer.signed_up <= days.last }

spec fn is_known_active(
  customer: Customer,
  days: Run,
  coverage: Coverage,
  min_visits: MinVisits,
) -> Bool {
  coverage.observes(days, customer.source) and customer.is_active_in(days, min_visits)
}

// How many customers made each move.
pub type Movement { counts: [Size; 5] }

pub fn Movement.count(self, move: Move) -> Size { @counts[Int(move)] }

pub spec fn Movement.total(self) -> Int {
  @count(:stayed) + @count(:lapsed) + @count(:returned) + @count(:still_away) + @count(:unobserved)
}

pub fn Movement.between(
  before: Run,
  now: Run,
  customers: [Customer],
  coverage: Coverage,
  min_visits: MinVisits,
) -> Movement {
  claim every move: Move {
    result.count(move)
      == customers.count(customer => move_of(customer, before, now, coverage, min_visits) == move)
  }

  claim result.total() == customers.count(customer => customer.signed_up <= before.last)
  claim (result.count(:unobserved) == 0) == all_are_observed(customers, before, now, coverage)

  (tracked_before, tracked_now) = (coverage.during(before), coverage.during(now))
  var counts: [Size; 5] = [0; 5]
  for at, customer in customers {
    invariant counts[0] + counts[1] + counts[2] + counts[3] + counts[4]
      == customers[..at].count(other => other.signed_up <= before.last)

    is_observed = tracked_before.observes(customer.source) and tracked_now.observes(customer.source)
    if move_between(customer, before, now, is_observed, min_visits) is some(move) {
      counts[Int(move)] += 1
    }
  }

  Movement { counts }
}

// Everybody who had joined by the end of the earlier period was tracked for the whole of both.
pub spec fn all_are_observed(
  customers: [Customer],
  before: Run,
  now: Run,
  coverage: Coverage,
) -> Bool {
  every customer in customers {
    if customer.signed_up <= before.last {
      coverage.observes(before, customer.source) and coverage.observes(now, customer.source)
    }
  }
}
