// Who signed up, and when they made their visits.
import ./periods { Day, Run }

// A plain date has this in place of a time, since an optional can't be ordered.
const no_time = -1

// A record of activity. Two that are equal are duplicates. `time` is nanoseconds into the UTC day.
pub data Visit { day: Day, time: Int = no_time }

pub Visit is Ordered

pub fn Visit.new(day: Day, time: Int?) -> Visit { Visit { day, time: time else no_time } }

// How many visits make a customer active.
pub type MinVisits = Int where it >= 1, "must be at least 1"

// What the files say of one customer. `records` are as they were read, duplicates and all, since
// keeping them in order would be slow unless the file had the oldest first.
pub data Account { signed_up: Day, source: Text, records: List<Visit> = [] }

pub type Customer {
  pub readonly signed_up: Day,
  pub readonly source: Text,
  pub readonly visits: List<Visit>,
}
  claim @visits.is_sorted()
  claim @visits.all_distinct(visit => visit)

pub fn Customer.new(account: Account) -> Customer {
  claim result.signed_up == account.signed_up and result.source == account.source
  claim every visit: Visit { result.visits.has(visit) == account.records.has(visit) }

  var visits = account.records.sorted()
  visits.dedup()
  Customer { signed_up: account.signed_up, source: account.source, visits }
}

// Duplicate records and the order of records change nothing.
pub proof fn only_different_records_count(one: Account, other: Account) {
  require one.signed_up == other.signed_up, one.source == other.source
  require every visit: Visit { one.records.has(visit) == other.records.has(visit) }
  claim Customer(one) == Customer(other)

  same_members_sorted(Customer(one).visits, Customer(other).visits, (a, b) => a < b)
}

// Signing up is enough by itself.
pub fn Customer.is_active_in(self, days: Run, min_visits: MinVisits) -> Bool {
  claim result
    == (days.has(@signed_up) or @visits.count(visit => days.has(visit.day)) >= min_visits)

  days.has(@signed_up) or @has_visits_between(days.first, days.last, min_visits)
}

// The visits on all of these days are counted together.
pub fn Customer.is_active_on(self, days: [Run], min_visits: MinVisits) -> Bool {
  is_among(@signed_up, days) or @visits.count(visit => is_among(visit.day, days)) >= min_visits
}

fn is_among(day: Day, days: [Run]) -> Bool { days.any(run => run.has(day)) }

// Both days are included.
pub fn Customer.has_visits_between(self, first: Int, last: Int, min_visits: MinVisits) -> Bool {
  claim result == (@visits.count(visit => first <= visit.day <= last) >= min_visits)

  at = @visits.partition_point(visit => visit.day < first)
  @visits[at..].get(min_visits - 1) is some(visit) and visit.day <= last
}

pub spec fn Customer.has_record_on(self, day: Int) -> Bool {
  @visits.any(visit => visit.day == day)
}

// Returns the time of their latest timestamp on this day, unless it's before their sign-up day.
pub fn Customer.last_time_on(self, day: Int) -> Int? {
  claim if result is some(time) { @was_seen_at(day, time) }
  claim every time: Int {
    if @was_seen_at(day, time) { result is some(latest) and time <= latest }
  }

  if day < @signed_up { return none }
  visit = try @visits.last_where(visit => visit.day == day and visit.time != no_time)
  visit.time
}

pub spec fn Customer.was_seen_at(self, day: Int, time: Int) -> Bool {
  @signed_up <= day
    and time != no_time
    and @visits.any(visit => visit.day == day and visit.time == time)
}

pub type Roster {
  pub readonly by_id: Map<Text, Account> = Map(),
  pub readonly unknown_ids: Set<Text> = Set(),  // These have activity but no sign-up.
}

pub fn Roster.new() -> Roster {
  claim result.by_id.is_empty() and result.unknown_ids.is_empty()

  Roster {}
}

// A customer who signs up again keeps the earliest sign-up. On the same day, the source that sorts
// first wins, so the order of the records doesn't matter.
pub fn Roster.sign_up(edit self, id: Str, day: Day, source: Str) {
  claim @by_id.has(id) and @differs_only_in(id, old self)
  claim identical(@unknown_ids, old @unknown_ids)
  claim if not (old @by_id).has(id) { @by_id[id] == Account { signed_up: day, source } }
  claim if (old @by_id).get(id) is some(known) {
    @by_id[id]
      == if day < known.signed_up or (day == known.signed_up and source < known.source) {
        Account { signed_up: day, source, records: known.records }
      } else {
        known
      }
  }

  edit account = @by_id.get_or_insert(id, Account { signed_up: day, source })
  if (day, source) < (account.signed_up, account.source[..]) {
    account.signed_up = day
    account.source = source
  }
}

// Call this only after all of the sign-ups.
pub fn Roster.record_activity(edit self, id: Str, visit: Visit) {
  // It adds that one record to that one customer, or else notes an unknown id.
  claim @by_id.has(id) == (old @by_id).has(id) and @differs_only_in(id, old self)
  claim if (old @by_id).get(id) is some(known) {
    @by_id[id].signed_up == known.signed_up
      and @by_id[id].source == known.source
      and @by_id[id].records == known.records + [visit]
  }

  claim every other: Text {
    @unknown_ids.has(other)
      == ((old @unknown_ids).has(other) or (other == id and not @by_id.has(id)))
  }

  if edit @by_id.get(id) is some(account) {
    account.records.push(visit)
  } else {
    @unknown_ids.add(id)
  }
}

pub fn Roster.in_sign_up_order(take self) -> List<Customer> {
  // Nobody is lost or doubled.
  claim is_permutation(result, @by_id.values().map(account => Customer(account)))
  claim are_in_sign_up_order(result)

  var accounts = (take @by_id).values()
  accounts.sort_by_int(account => account.signed_up)

  // Their visits are copied into the same order in memory, which speeds up each pass over them.
  accounts.map(account => Customer(account))
}

pub spec fn are_in_sign_up_order(customers: [Customer]) -> Bool {
  every later in 0..customers.size {
    every earlier in 0..later { customers[earlier].signed_up <= customers[later].signed_up }
  }
}

// No other customer was added, lost or changed.
pub spec fn Roster.differs_only_in(self, id: Str, before: Roster) -> Bool {
  every other: Text { other == id or @by_id.get(other) == before.by_id.get(other) }
}
