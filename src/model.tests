// A slow, obvious version of the tables, which main.tests compares with what the command prints. It
// calls none of the program's code, and uses Stet's calendar in place of Python's.
import time

// The world is small, so that records collide. Its days straddle the end of a 53-week year.
pub type Name = ann | bob | cy | di | ed
pub type Source = ads | search
pub type Offset = Int where 0 <= it <= 100

pub data SignUp { name: Name, day: Offset, source: Source }
pub data Visit { name: Name, day: Offset }
pub data Gap { first: Offset, extra_days: Int where 0 <= it <= 3, source: Source? }

pub data World {
  sign_ups: List<SignUp>,
  visits: List<Visit>,
  gaps: List<Gap> where it.size <= 3,
  days_cut: Offset,
}

fn date(offset: Int) -> time.Date {
  time.Date { year: 2020, month: 11, day: 25 }.plus_days(offset) else panic("offsets are small")
}

pub fn World.through(self) -> time.Date { date(100 - @days_cut) }

pub fn World.sign_ups_csv(self) -> Text {
  "customer,date,source\n"
    + @sign_ups.map(row => "{row.name},{date(row.day)},{row.source}\n").join("")
}

pub fn activity_csv(visits: [Visit]) -> Text {
  "customer,date\n" + visits.map(visit => "{visit.name},{date(visit.day)}\n").join("")
}

pub fn World.outages_csv(self) -> Text {
  rows = @gaps.map(
    gap => "{date(gap.first)},{date(gap.first + gap.extra_days)},{gap.source?.name else ""}\n"
  )
  "start,end,source\n" + rows.join("")
}

fn World.first_sign_up(self, name: Name) -> SignUp? {
  @sign_ups.filter(row => row.name == name).min_by(row => (row.day, Int(row.source)))
}

fn World.was_tracked(self, day: Int, source: Source) -> Bool {
  date(day) <= @through() and not @gaps.any(gap => {
    gap.first <= day <= gap.first + gap.extra_days and (gap.source else source) == source
  })
}

// The visits that real tracking would have recorded.
pub fn World.tracked_visits(self) -> List<Visit> {
  @visits.filter(
    visit => @first_sign_up(visit.name) is some(who) and @was_tracked(visit.day, who.source)
  )
}

data Span { label: Text, days: List<Int> }

fn spans(is_weekly: Bool) -> List<Span> {
  var days_by_label = Map<Text, List<Int>>()
  for day in -40..140 {
    (year, week) = date(day).iso_week()
    label: Text = if is_weekly { "{year}-W{week.zero_pad(2)}" } else { "{date(day).year_month()}" }
    days_by_label.get_or_insert(label, []).push(day)
  }

  days_by_label.map((label, days) => Span { label, days })
}

fn World.people(self) -> List<SignUp> { Name.all.filter_map(name => @first_sign_up(name)) }

pub fn World.has_outage_of_unknown_source(self) -> Bool {
  @gaps.any(gap => gap.source is some(source) and @people().all(who => who.source != source))
}

fn World.sees(self, who: SignUp, span: Span) -> Bool {
  span.days.all(day => @was_tracked(day, who.source))
}

fn World.is_active(self, who: SignUp, span: Span) -> Bool {
  span.days.any(
    day => who.day == day or @visits.any(visit => visit.name == who.name and visit.day == day)
  )
}

fn World.has_begun(self, span: Span) -> Bool { span.days.any(day => date(day) <= @through()) }

fn World.is_open(self, span: Span) -> Bool { span.days.any(day => date(day) > @through()) }

fn figure(part: Int, whole: Int) -> Text {
  tenths = (part * 2000 + whole) / (whole * 2)
  "{tenths / 10}.{tenths % 10}%"
}

// Rows have one space between their cells.
pub fn World.retention_rows(self, is_weekly: Bool) -> List<Text> {
  all = spans(is_weekly)
  var rows = List<Text>()
  for at, start in all {
    group = @people().filter(who => start.days.has(who.day))
    if group.is_empty() { continue }

    var cells: List<Text> = [start.label, "{group.size}"]
    for span in all[at + 1..].filter(each => @has_begun(each)) {
      seen = group.filter(who => @sees(who, span))
      active = seen.count(who => @is_active(who, span))
      cells.push(
        if @is_open(span) {
          "open"
        } else if seen != group {
          "outage"
        } else {
          figure(active, seen.size)
        }
      )
    }

    rows.push(cells.join(" "))
  }

  rows
}

pub fn World.movement_rows(self, is_weekly: Bool) -> List<Text> {
  all = spans(is_weekly)
  var rows = List<Text>()
  for at, span in all {
    earlier = @people().filter(who => who.day < span.days[0])
    if earlier.is_empty() or not @has_begun(span) { continue }

    before = all[at - 1]
    seen = earlier.filter(who => @sees(who, before) and @sees(who, span))
    pairs = seen.map(who => (@is_active(who, before), @is_active(who, span)))
    counts = [(true, true), (true, false), (false, true), (false, false)].map(
      kind => pairs.count(pair => pair == kind)
    )
    were_active = pairs.count(pair => pair.0)

    var cells: List<Text> = [span.label, "{@people().count(who => span.days.has(who.day))}"]
    cells.append(counts.map(count => "{count}"))
    cells.push("{earlier.size - seen.size}")
    cells.push(
      if @is_open(span) {
        "open"
      } else if seen != earlier {
        "outage"
      } else if were_active == 0 {
        "-"
      } else {
        figure(counts[0], were_active)
      }
    )
    rows.push(cells.join(" "))
  }

  rows
}
