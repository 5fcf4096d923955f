// A slow, obvious version of the tables, which end_to_end/against_model.tests compares with what
// the command prints. It calls none of the program's code, and uses Stet's calendar, not Python's.
import time

// The world is small, so that records collide. Its days straddle the end of a 53-week year.
pub type Name = ann | bob | cy | di | ed | numbered(u8)
pub type Source = ads | referral | search
pub type Offset = Int where 0 <= it <= 100
pub type Hour = Int where 0 <= it <= 3

pub data SignUp { name: Name, day: Offset, source: Source }
pub data Visit { name: Name, day: Offset, hour: Hour? = none }
pub data Gap { first: Offset, extra_days: Int where 0 <= it <= 3, source: Source? }

pub data World {
  sign_ups: List<SignUp>,
  visits: List<Visit>,
  gaps: List<Gap> where it.size <= 3,
  days_cut: Offset,
  min_visits: Int where 1 <= it <= 4 = 1,
}

fn date(offset: Int) -> time.Date {
  time.Date { year: 2020, month: 11, day: 25 }.plus_days(offset) else panic("offsets are small")
}

pub fn World.through(self) -> time.Date { date(100 - @days_cut) }

pub fn World.sign_ups_csv(self) -> Text {
  "customer,date,source\n"
    + @sign_ups.map(row => "{row.name},{date(row.day)},{row.source}\n").join("")
}

pub fn activity_csv(visits: [Visit]) -> Text {
  rows = visits.map(visit => {
    time_of_day: Text = if visit.hour is some(hour) { "T0{hour}:00:00Z" } else { "" }
    "{visit.name},{date(visit.day)}{time_of_day}\n"
  })

  "customer,date\n" + rows.join("")
}

pub fn World.outages_csv(self) -> Text {
  rows = @gaps.map(
    gap => "{date(gap.first)},{date(gap.first + gap.extra_days)},{gap.source?.name else ""}\n"
  )
  "start,end,source\n" + rows.join("")
}

pub fn World.daily_outages_csv(self) -> Text {
  rows = @gaps.flat_map(gap => {
    days = List.filled_by(gap.extra_days + 1, at => date(gap.first + at))
    days.map(day => "{day},{day},{gap.source?.name else ""}\n")
  })

  "start,end,source\n" + rows.join("")
}

fn World.first_sign_up(self, name: Name) -> SignUp? {
  @sign_ups.filter(row => row.name == name).min_by(row => (row.day, Int(row.source)))
}

fn World.was_tracked(self, day: Int, source: Source) -> Bool {
  date(day) <= @through() and not @gaps.any(gap => {
    gap.first <= day <= gap.first + gap.extra_days and (gap.source else source) == source
  })
}

// The visits that are dated on or after their customer's sign-up.
pub fn World.visits_since_sign_up(self) -> List<Visit> {
  @visits.filter(visit => @first_sign_up(visit.name) is some(who) and visit.day >= who.day)
}

// The visits that real tracking would have recorded.
pub fn World.tracked_visits(self) -> List<Visit> {
  @visits.filter(
    visit => @first_sign_up(visit.name) is some(who) and @was_tracked(visit.day, who.source)
  )
}

// Leaves out the customers' visits after --through. A stranger's are reported at any date.
pub fn World.without_late_visits(self) -> List<Visit> {
  @visits.filter(visit => date(visit.day) <= @through() or @first_sign_up(visit.name) is none)
}

data Span { label: Text, days: List<Int> }

fn spans(is_weekly: Bool) -> List<Span> {
  var days_by_label = Map<Text, List<Int>>()
  for day in -40..140 {
    (year, week) = date(day).iso_week()
    label: Text = if is_weekly { "{year}-W{week.zero_pad(2)}" } else { "{date(day).year_month()}" }
    days_by_label.get_or_insert(label, []).push(day)
  }

  days_by_label.map((label, days) => Span { label, days })
}

fn World.people(self) -> List<SignUp> {
  Set.of(@sign_ups.map(row => row.name)).keys().filter_map(name => @first_sign_up(name))
}

pub fn World.has_outage_of_unknown_source(self) -> Bool {
  @gaps.any(gap => gap.source is some(source) and @people().all(who => who.source != source))
}

fn World.sees(self, who: SignUp, span: Span) -> Bool {
  span.days.all(day => @was_tracked(day, who.source))
}

fn World.is_active(self, who: SignUp, span: Span) -> Bool {
  records = @visits.filter(visit => visit.name == who.name and span.days.has(visit.day))
  span.days.has(who.day) or Set.of(records).size >= @min_visits
}

fn World.has_begun(self, span: Span) -> Bool { span.days.any(day => date(day) <= @through()) }

fn World.is_open(self, span: Span) -> Bool { span.days.any(day => date(day) > @through()) }

fn tenths(part: Int, whole: Int) -> Int { (part * 2000 + whole) / (whole * 2) }

fn percentage(amount: Int) -> Text { "{amount / 10}.{amount % 10}%" }

fn figure(part: Int, whole: Int) -> Text { percentage(tenths(part, whole)) }

// Rows have one space between their cells.
pub fn World.retention_rows(self, is_weekly: Bool, max_age: Int) -> List<Text> {
  all = spans(is_weekly)
  var rows = List<Text>()
  for at, start in all {
    group = @people().filter(who => start.days.has(who.day))
    if group.is_empty() { continue }

    var cells: List<Text> = [start.label, "{group.size}"]
    for span in all[at + 1..].first_items(max_age).filter(each => @has_begun(each)) {
      seen = group.filter(who => @sees(who, span))
      active = seen.count(who => @is_active(who, span))
      cells.push(
        if @is_open(span) {
          "open"
        } else if seen != group {
          "outage"
        } else {
          figure(active, seen.size)
        }
      )
    }

    rows.push(cells.join(" "))
  }

  rows
}

pub fn World.movement_rows(self, is_weekly: Bool) -> List<Text> {
  all = spans(is_weekly)
  var rows = List<Text>()
  for at, span in all {
    earlier = @people().filter(who => who.day < span.days[0])
    if earlier.is_empty() or not @has_begun(span) { continue }

    before = all[at - 1]
    seen = earlier.filter(who => @sees(who, before) and @sees(who, span))
    pairs = seen.map(who => (@is_active(who, before), @is_active(who, span)))
    counts = [(true, true), (true, false), (false, true), (false, false)].map(
      kind => pairs.count(pair => pair == kind)
    )
    were_active = pairs.count(pair => pair.0)

    var cells: List<Text> = [span.label, "{@people().count(who => span.days.has(who.day))}"]
    cells.append(counts.map(count => "{count}"))
    cells.push("{earlier.size - seen.size}")
    cells.push(
      if @is_open(span) {
        "open"
      } else if seen != earlier {
        "outage"
      } else if were_active == 0 {
        "-"
      } else {
        figure(counts[0], were_active)
      }
    )
    rows.push(cells.join(" "))
  }

  rows
}

pub fn World.warnings(self, is_weekly: Bool) -> Text {
  var lines = List<Text>()
  known = @visits.filter(visit => @first_sign_up(visit.name) is not none)
  strangers = Set.of(@visits.filter(visit => not known.has(visit)).map(visit => visit.name))
  if not strangers.is_empty() {
    lines.push("ids that have activity but no sign-up are left out: {strangers.size} of them")
  }

  counted = known.map(visit => date(visit.day)).filter(day => day <= @through())
  if counted.max() is some(last) and last < @through() {
    lines.push("the last activity that counts is on {last}, so check --through")
  }

  if @unfinished_hour() is some(hour) {
    lines.push("activity on {@through()} stops at 0{hour}:00 UTC, so check --through")
  }

  possible = @possible_outages()
  lines.extend(possible.first_items(10))
  if possible.size > 10 {
    lines.push("possible outages not shown: {possible.size - 10}")
  }

  empty = spans(is_weekly).filter(span => @is_empty(span))
  if empty.last() is some(latest) {
    units = if is_weekly { "weeks" } else { "months" }
    lines.push(
      "{units} with no activity and no listed outage: {empty.size}, the latest being {latest.label}"
    )
  }

  inactive = @groups(is_weekly, age: 1).filter(group => @is_inactive(group))
  if inactive.last() is some(latest) {
    kind = if is_weekly { "weekly" } else { "monthly" }
    lines.push(
      "{kind} groups with no activity after sign-up: {inactive.size}, the latest being {latest.label}"
    )
  }

  lines.map(line => "retention: warning: {line}\n").join("")
}

// Returns the last day's latest hour, if 20 customers came later than that a week before.
fn World.unfinished_hour(self) -> Hour? {
  visits = @visits_since_sign_up()
  last_day = visits.filter(visit => date(visit.day) == @through())
  latest = try last_day.filter_map(visit => visit.hour).max()
  later = visits.filter(
    visit => date(visit.day + 7) == @through() and visit.hour is some(hour) and hour > latest
  )
  if Set.of(later.map(visit => visit.name)).size >= 20 { latest } else { none }
}

fn World.is_empty(self, span: Span) -> Bool {
  has_visit = @visits.any(visit => {
    span.days.has(visit.day)
      and @first_sign_up(visit.name) is some(who)
      and span.days.any(day => who.day <= day)
  })

  not has_visit and @people().any(who => who.day < span.days[0] and @sees(who, span))
}

fn World.is_inactive(self, group: Group) -> Bool {
  counted = @visits.filter(visit => date(visit.day) <= @through())
  group.members.size >= 30
    and group.members.all(who => not counted.any(row => row.name == who.name and row.day > who.day))
    and group.members.any(who => group.span.days.any(day => @was_tracked(day, who.source)))
}

// Tries every run of days, in the order in which they're to be printed.
fn World.possible_outages(self) -> List<Text> {
  everybody = @possible_runs(none)
  by_source = Source.all.map(source => (source, @possible_runs(source)))
  var lines = List<Text>()
  for extra_days in reverse 0..100 {
    for first in 0..=100 - extra_days {
      run = (first, first + extra_days)
      affected: List<Text> = if everybody.has(run) {
        ["everybody"]
      } else {
        by_source.filter(each => each.1.has(run)).map(each => "the source {each.0}")
      }

      for who in affected {
        lines.push("possible outage from {date(run.0)} to {date(run.1)} for {who}")
      }
    }
  }

  lines
}

// Returns the first and last days of a source's possible outages, or with none, of everybody's.
fn World.possible_runs(self, source: Source?) -> List<(Int, Int)> {
  people = @people().filter(who => source is none or who.source == source)
  counted = @visits.filter(visit => date(visit.day) <= @through())
  visits = Set.of(counted.map(visit => Visit { ..visit, hour: none }))
  var silent = List<Int>(), busy = List<Int>()
  for day in 0..=100 {
    count = people.count(who => who.day < day and visits.has(Visit { name: who.name, day }))
    is_tracked = Source.all.all(each => (source else each) != each or @was_tracked(day, each))
    if count == 0 and people.any(who => who.day < day) and is_tracked { silent.push(day) }
    if count >= 20 { busy.push(day) }
  }

  var runs = List<(Int, Int)>()
  for first in silent.filter(day => not silent.has(day - 1)) {
    var last = first
    while silent.has(last + 1) { last += 1 }
    if [first - 2, first - 1, last + 1, last + 2].any(day => busy.has(day)) {
      runs.push((first, last))
    }
  }

  runs
}

// The members of a starting group, and the period in which they're compared.
data Group { label: Text, members: List<SignUp>, span: Span }

fn World.groups(self, is_weekly: Bool, age: Int) -> List<Group> {
  all = spans(is_weekly)
  people = @people()
  var groups = List<Group>()
  for at, start in all {
    members = people.filter(who => start.days.has(who.day))
    span = all.get(at + age) else continue
    if not members.is_empty() { groups.push(Group { label: start.label, members, span }) }
  }

  groups
}

// One source's part of a group, which has `whole` members that can be compared.
data Part { active: Int, size: Int, whole: Int }

fn Part.share(self) -> F64 { F64(@size) / F64(@whole) }

fn Part.rate(self) -> F64 { F64(@active) / F64(@size) }

// `other` is the same source's part of the other group.
fn Part.is_barely_there(self, other: Part) -> Bool {
  @size < 30 and other.size * @whole > 10 * @size * other.whole
}

fn Part.share_active(self) -> F64 { F64(@active) / F64(@whole) }

fn is_barely_in_either(before: Part, after: Part) -> Bool {
  before.size == 0
    or after.size == 0
    or before.is_barely_there(after)
    or after.is_barely_there(before)
}

fn Part.rate_cell(self) -> Text {
  if @size == 0 { "-" } else { "{figure(@active, @size)} of {@size}" }
}

pub data Change { title: Text, left_out: List<Source>, parts: List<(Source, Part, Part)> }

fn World.part(self, group: Group, source: Source, hidden: [Source]) -> Part {
  members = group.members.filter(who => who.source == source)
  Part {
    active: members.count(who => @is_active(who, group.span)),
    size: members.size,
    whole: group.members.count(who => not hidden.has(who.source)),
  }
}

fn World.change(self, earlier: Group, later: Group) -> Change? {
  hidden = [earlier, later]
    .flat_map(group => group.members.filter(who => not @sees(who, group.span)))
    .map(who => who.source)
  if [earlier, later].any(group => group.members.all(who => hidden.has(who.source))) { return none }

  parts = Source.all
    .filter(source => not hidden.has(source))
    .map(source => (source, @part(earlier, source, hidden), @part(later, source, hidden)))
    .filter(((_, before, after)) => before.size + after.size > 0)

  // Any source that has a member and no row has to be named, whatever the reason.
  left_out = Source.all.filter(source => {
    (earlier.members + later.members).any(who => who.source == source)
      and parts.all(part => part.0 != source)
  })

  mark = if hidden.is_empty() { "" } else { "*" }
  Change { title: "{earlier.label} to {later.label}{mark}", left_out, parts }
}

pub fn World.changes(self, is_weekly: Bool, age: Int) -> List<Change> {
  groups = @groups(is_weekly, age)
  var changes = List<Change>()
  for at, later in groups {
    possible = groups[..at].filter_map(earlier => @change(earlier, later))
    if possible.last() is some(latest) { changes.push(latest) }
  }

  changes
}

// Returns behavior and mix, in tenths of a point and not rounded.
fn Change.formula(self) -> (F64, F64) {
  var behavior = 0.0, mix = 0.0
  for (_, before, after) in @parts {
    if is_barely_in_either(before, after) {
      mix += (after.share_active() - before.share_active()) * 1000.0
    } else {
      behavior += (after.rate() - before.rate()) * (before.share() + after.share()) * 500.0
      mix += (after.share() - before.share()) * (before.rate() + after.rate()) * 500.0
    }
  }

  (behavior, mix)
}

fn signed(amount: Int) -> Text {
  sign = if amount > 0 { "+" } else if amount < 0 { "-" } else { "" }
  "{sign}{amount.abs() / 10}.{amount.abs() % 10}"
}

// Two numbers that are this close are taken to be a tie.
const hair = 0.0001

fn nearest(amount: F64, tolerance: F64 = hair) -> List<Int> {
  [amount - tolerance, amount + tolerance].map(
    each => each.round().to_int() else panic("parts are small")
  )
}

// The smaller part is rounded, and the larger takes the rest. That allows just one row, unless the
// parts are the same size or the smaller is halfway between two tenths. Returns each behavior
// that's allowed, with the cells from Before to Mix.
fn Change.allowed_splits(self) -> List<(Int, Text)> {
  (_, first_before, first_after) = @parts[0]
  from = tenths(@parts.sum(((_, before, _)) => before.active), first_before.whole)
  to = tenths(@parts.sum(((_, _, after)) => after.active), first_after.whole)
  (behavior, mix) = @formula()

  var behaviors = List<Int>()
  if behavior.abs() <= mix.abs() + hair { behaviors.append(nearest(behavior)) }
  if mix.abs() <= behavior.abs() + hair {
    behaviors.append(nearest(mix).map(rounded => to - from - rounded))
  }

  start = "{percentage(from)} {percentage(to)} {signed(to - from)}"
  behaviors.map(part => (part, "{start} {signed(part)} {signed(to - from - part)}"))
}

pub fn Change.allowed_rows(self) -> List<Text> {
  @allowed_splits().map(((_, cells)) => "{@title} {cells}")
}

pub fn Change.source_lines(self) -> List<Text> {
  var lines = @parts.map(((source, before, after)) => {
    shares = "{figure(before.size, before.whole)} {figure(after.size, after.whole)}"
    "{source} {shares} {before.rate_cell()} {after.rate_cell()}"
  })

  if not @left_out.is_empty() {
    names = @left_out.map(source => source.name).join(", ")
    lines.push("*: the shares leave out these hidden sources: {names}")
  }

  lines
}

// The ways in which one row of --verdict may be printed, and the change behind it, if any.
pub data VerdictRow { allowed: List<Text>, change: Change? = none }

pub fn World.verdict_rows(self, is_weekly: Bool, age: Int) -> List<VerdictRow> {
  groups = @groups(is_weekly, age)
  var rows = List<VerdictRow>()
  for at, later in groups {
    if at == 0 or not @has_begun(later.span) { continue }

    possible = groups[..at].filter_map(earlier => @verdict_row(earlier, later, is_weekly))
    first_part_ends = later.span.days[if is_weekly { 0 } else { 6 }]
    reason = if date(first_part_ends) > @through() { "open" } else { "outage" }
    rows.push(possible.last() else VerdictRow { allowed: ["{later.label} {reason}"] })
  }

  rows
}

// Returns the days of a group's usable parts, counting its period's first day as 1.
fn World.usable_days(self, group: Group, is_weekly: Bool) -> List<Int> {
  parts: List<List<Int>> = if is_weekly {
    [[1], [2], [3], [4], [5], [6], [7]]
  } else {
    [1, 8, 15, 22].map(first => List.filled_by(7, at => first + at))
  }

  is_tracked = group.span.days.map(day => group.members.all(who => @was_tracked(day, who.source)))
  parts.filter(days => days.all(day => is_tracked[day - 1])).flat_map(days => days)
}

fn Group.on(self, days: [Int]) -> Group {
  Group { ..self, span: Span { label: @span.label, days: days.map(day => @span.days[day - 1]) } }
}

fn World.verdict_row(self, earlier: Group, later: Group, is_weekly: Bool) -> VerdictRow? {
  usable_later = @usable_days(later, is_weekly)
  days = @usable_days(earlier, is_weekly).filter(day => usable_later.has(day))
  if days.is_empty() { return none }

  change = @change(earlier.on(days), later.on(days)) else panic("nobody is hidden on those days")
  is_small = earlier.members.size < 30 or later.members.size < 30
  start = "{change.title} {day_list(days, is_weekly)}"
  var allowed = List<Text>()
  for (behavior, cells) in change.allowed_splits() {
    for rounded in nearest(change.margin(), tolerance: 0.00001) {
      margin = if rounded == 0 { 1 } else { rounded }
      word = if is_small { "too few" } else { verdict(behavior, margin) }
      allowed.push("{start} {cells} {margin / 10}.{margin % 10} {word}")
    }
  }

  VerdictRow { allowed, change }
}

// It's in tenths of a point, and not rounded.
fn Change.margin(self) -> F64 {
  var sum = 0.0
  for (_, before, after) in @parts.filter(each => not is_barely_in_either(each.1, each.2)) {
    w = (before.share() + after.share()) / 2.0
    p = F64(before.active + after.active) / F64(before.size + after.size)
    sum += w.powi(2) * p * (1.0 - p) * (1.0 / F64(before.size) + 1.0 / F64(after.size))
  }

  10.0 * 200.0 * sum.sqrt()
}

fn verdict(behavior: Int, margin: Int) -> Str {
  if behavior.abs() <= margin { "unclear" } else if behavior < 0 { "worse" } else { "better" }
}

fn day_list(days: [Int], is_weekly: Bool) -> Text {
  var listed = ""
  for day in days {
    name: Text = if is_weekly { "MonTueWedThuFriSatSun"[3 * day - 3..3 * day] } else { "{day}" }
    if not days.has(day - 1) {
      listed.add(",{name}")
    } else if not days.has(day + 1) {
      listed.add("-{name}")
    }
  }

  listed[1..]
}
