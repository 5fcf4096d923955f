import ./helpers { day, month }

test "a customer is active where they signed up, and where they have a record" {
  var roster = Roster()
  roster.sign_up("ann", day("2024-01-15"), "ads")
  for date in ["2024-05-01", "2024-03-31", "2024-05-01"] {
    roster.record_activity("ann", Visit { day: day(date) })
  }

  months = ["2024-01", "2024-02", "2024-03", "2024-04", "2024-05", "2024-06"]
  ann = roster.by_id["ann"]
  expect months.filter(label => ann.is_active_in(month(label))) == ["2024-01", "2024-03", "2024-05"]
  expect ann.visits.map(visit => visit.day) == [day("2024-03-31"), day("2024-05-01")]
}

test "the earliest sign-up wins, in any order" {
  var sign_ups: List<(Day, Text)> = [(9, "ads"), (3, "search"), (3, "referral")]
  sign_ups.swap(0, each(0..3))
  sign_ups.swap(1, each(1..3))

  var roster = Roster()
  for (date, source) in sign_ups { roster.sign_up("ann", date, source) }
  expect roster.by_id.values() == [Customer { signed_up: 3, source: "referral" }]
}

test "activity without a sign-up makes no customer" {
  var roster = Roster()
  roster.record_activity("bob", Visit { day: 1 })
  roster.record_activity("bob", Visit { day: 2 })
  expect roster.by_id.is_empty() and roster.unknown_ids.keys() == ["bob"]
}
