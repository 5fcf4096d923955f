// Who signed up, and when they made their visits.
import ./periods { Day, Period }

// A plain date has this in place of a time, since an optional can't be ordered.
const no_time = -1

// A record of activity. Two that are equal are duplicates. `time` is nanoseconds into the UTC day.
pub data Visit { day: Day, time: Int = no_time }

pub Visit is Ordered

// How many visits make a customer active.
pub type MinVisits = Int where it >= 1, "must be at least 1"

pub type Customer {
  pub readonly signed_up: Day,
  pub readonly source: Text,
  pub readonly visits: List<Visit> = [],
}
  claim @visits.is_sorted()
  claim @visits.all_distinct(visit => visit)

// Signing up is enough by itself.
pub fn Customer.is_active_in(self, period: Period, min_visits: MinVisits) -> Bool {
  claim result
    == (period.has(@signed_up) or @visits.count(visit => period.has(visit.day)) >= min_visits)

  period.has(@signed_up) or @has_visits_between(period.first, period.last, min_visits)
}

// The visits on all of these days are counted together.
pub fn Customer.is_active_on(self, days: [Period], min_visits: MinVisits) -> Bool {
  is_among(@signed_up, days) or @visits.count(visit => is_among(visit.day, days)) >= min_visits
}

fn is_among(day: Day, days: [Period]) -> Bool { days.any(period => period.has(day)) }

// Both days are included.
pub fn Customer.has_visits_between(self, first: Int, last: Int, min_visits: MinVisits) -> Bool {
  claim result == (@visits.count(visit => first <= visit.day <= last) >= min_visits)

  at = @visits.partition_point(visit => visit.day < first)
  @visits[at..].get(min_visits - 1) is some(visit) and visit.day <= last
}

pub spec fn Customer.has_record_on(self, day: Int) -> Bool {
  @visits.any(visit => visit.day == day)
}

// A day keeps no more than `min_visits`, since more would change nothing. Otherwise a customer who
// is seen every minute would make each insertion slow.
fn Customer.record(edit self, visit: Visit, min_visits: MinVisits) {
  claim @has_recorded(visit, min_visits)
  claim if (old self).has_recorded(visit, min_visits) {
    identical(self, old self)
  } else {
    @only_adds(visit, old self)
  }

  if @has_visits_between(visit.day, visit.day, min_visits) { return }
  at = @visits.partition_point(known => known < visit)
  if @visits.get(at) != visit { @visits.insert(at, visit) }
}

// The visit is there, or its day has enough without it.
pub spec fn Customer.has_recorded(self, visit: Visit, min_visits: MinVisits) -> Bool {
  @visits.has(visit) or @visits.count(other => other.day == visit.day) >= min_visits
}

pub spec fn Customer.only_adds(self, visit: Visit, before: Customer) -> Bool {
  @signed_up == before.signed_up and @source == before.source and every other: Visit {
    @visits.has(other) == (other == visit or before.visits.has(other))
  }
}

// On any choice of days, the visits that were kept are enough exactly when all of the records are.
pub proof fn enough_are_kept(
  customer: Customer,
  records: [Visit],
  min_visits: MinVisits,
  is_chosen: fn(Day) -> Bool,
) {
  require customer.is_from(records, min_visits)
  claim (customer.visits.count(visit => is_chosen(visit.day)) >= min_visits)
    == (records.count(visit => is_chosen(visit.day)) >= min_visits)

  kept = customer.visits.filter(visit => is_chosen(visit.day))
  all = records.filter(visit => is_chosen(visit.day))
  pigeonhole(kept, visit => visit, all)

  // Either none was left out, or its day is enough by itself.
  if all.first_where(visit => not kept.has(visit)) is some(left_out) {
    prove customer.visits.count(visit => visit.day == left_out.day) <= kept.size
  } else {
    pigeonhole(all, visit => visit, kept)
  }
}

// `records` are all of the customer's, without duplicates.
pub spec fn Customer.is_from(self, records: [Visit], min_visits: MinVisits) -> Bool {
  records.all_distinct(visit => visit)
    and (every visit in records { @has_recorded(visit, min_visits) })
    and every visit in @visits { records.has(visit) }
}

pub type Roster {
  pub readonly by_id: Map<Text, Customer> = Map(),
  pub readonly unknown_ids: Set<Text> = Set(),  // These have activity but no sign-up.
}

pub fn Roster.new() -> Roster {
  claim result.by_id.is_empty() and result.unknown_ids.is_empty()

  Roster {}
}

// A customer who signs up again keeps the earliest sign-up. On the same day, the source that sorts
// first wins, so the order of the records doesn't matter.
pub fn Roster.sign_up(edit self, id: Str, day: Day, source: Str) {
  claim @by_id.has(id) and @differs_only_in(id, old self)
  claim identical(@unknown_ids, old @unknown_ids)
  claim if not (old @by_id).has(id) { @by_id[id] == Customer { signed_up: day, source } }
  claim if (old @by_id).get(id) is some(known) {
    @by_id[id]
      == if day < known.signed_up or (day == known.signed_up and source < known.source) {
        Customer { signed_up: day, source, visits: known.visits }
      } else {
        known
      }
  }

  edit customer = @by_id.get_or_insert(id, Customer { signed_up: day, source })
  if (day, source) < (customer.signed_up, customer.source[..]) {
    customer.signed_up = day
    customer.source = source
  }
}

// Call this only after all of the sign-ups, and with the `min_visits` that the tables will use.
pub fn Roster.record_activity(edit self, id: Str, visit: Visit, min_visits: MinVisits) {
  // A duplicate changes nothing, however many other records came between. Nor does a visit on a
  // day that has enough.
  claim if (old self).has_recorded(id, visit, min_visits) { identical(self, old self) }
  claim @has_recorded(id, visit, min_visits)
  claim every other_id: Text {
    every other_visit: Visit {
      if (old self).has_recorded(other_id, other_visit, min_visits) {
        @has_recorded(other_id, other_visit, min_visits)
      }
    }
  }

  // Any other record adds that one visit to that one customer, or else notes an unknown id.
  claim @by_id.has(id) == (old @by_id).has(id) and @differs_only_in(id, old self)
  claim if (old @by_id).get(id) is some(known) and not known.has_recorded(visit, min_visits) {
    @by_id[id].only_adds(visit, known)
  }

  claim every other: Text {
    @unknown_ids.has(other)
      == ((old @unknown_ids).has(other) or (other == id and not @by_id.has(id)))
  }

  if edit @by_id.get(id) is some(customer) {
    customer.record(visit, min_visits)
  } else {
    @unknown_ids.add(id)
  }
}

pub fn Roster.in_sign_up_order(take self) -> List<Customer> {
  // Nobody is lost or doubled.
  claim is_permutation(result, @by_id.values())
  claim are_in_sign_up_order(result)

  var customers = (take @by_id).values()
  customers.sort_by_int(customer => customer.signed_up)

  // This puts their visits in the same order in memory, which speeds up each pass over them.
  customers.map(customer => copy customer)
}

pub spec fn are_in_sign_up_order(customers: [Customer]) -> Bool {
  every later in 0..customers.size {
    every earlier in 0..later { customers[earlier].signed_up <= customers[later].signed_up }
  }
}

// They're the same people, whichever of their visits were kept.
pub spec fn have_same_sign_ups(these: [Customer], those: [Customer]) -> Bool {
  these.size == those.size and every at, customer in these {
    customer.signed_up == those[at].signed_up and customer.source == those[at].source
  }
}

pub spec fn Roster.has_recorded(self, id: Str, visit: Visit, min_visits: MinVisits) -> Bool {
  if @by_id.get(id) is some(customer) {
    customer.has_recorded(visit, min_visits)
  } else {
    @unknown_ids.has(id)
  }
}

// No other customer was added, lost or changed.
pub spec fn Roster.differs_only_in(self, id: Str, before: Roster) -> Bool {
  every other: Text { other == id or @by_id.get(other) == before.by_id.get(other) }
}
