import ./helpers { customer, day, month }

test "a customer is active where they signed up, and where they have a record" {
  var roster = Roster()
  roster.sign_up("ann", day("2024-01-15"), "ads")
  for date in ["2024-05-01", "2024-03-31", "2024-05-01"] {
    roster.record_activity("ann", Visit { day: day(date) })
  }

  months = ["2024-01", "2024-02", "2024-03", "2024-04", "2024-05", "2024-06"]
  ann = Customer(roster.by_id["ann"])
  expect months.filter(label => ann.is_active_in(month(label), 1))
    == ["2024-01", "2024-03", "2024-05"]
  expect ann.visits.map(visit => visit.day) == [day("2024-03-31"), day("2024-05-01")]
}

test "it takes enough visits within the period, except in the one of the sign-up" {
  ann = customer("ads", "2024-01-15", ["2024-02-01", "2024-02-29", "2024-03-01", "2024-04-01"])
  (min_visits, months) = each((1, "1 2 3 4"), (2, "1 2"), (3, "1"), (Int.max_value(), "1"))
  active = ["1", "2", "3", "4", "5"].filter(
    number => ann.is_active_in(month("2024-0{number}"), min_visits)
  )
  expect active.join(" ") == months
}

test "visits on the chosen days add up, and those between them don't count" {
  ann = customer("ads", "2024-01-15", ["2024-02-29", "2024-03-01", "2024-04-01"])
  days = [month("2024-02"), month("2024-04")]
  expect ann.is_active_on(days, 2) and not ann.is_active_on(days, 3)
}

test "visits are put in order, and a duplicate takes up no room" {
  var roster = Roster()
  roster.sign_up("ann", 0, "ads")
  for (date, time) in [(5, 9), (5, 9), (6, 1), (5, 7), (5, 8), (4, 1)] {
    roster.record_activity("ann", Visit { day: date, time })
  }

  expect roster.in_sign_up_order()[0].visits.map(visit => (visit.day, visit.time))
    == [(4, 1), (5, 7), (5, 8), (5, 9), (6, 1)]
}

test "the earliest sign-up wins, in any order" {
  var sign_ups: List<(Day, Text)> = [(9, "ads"), (3, "search"), (3, "referral")]
  sign_ups.swap(0, each(0..3))
  sign_ups.swap(1, each(1..3))

  var roster = Roster()
  for (date, source) in sign_ups { roster.sign_up("ann", date, source) }
  expect roster.by_id.values() == [Account { signed_up: 3, source: "referral" }]
}

test "activity without a sign-up makes no customer" {
  var roster = Roster()
  roster.record_activity("bob", Visit { day: 1 })
  roster.record_activity("bob", Visit { day: 2 })
  expect roster.by_id.is_empty() and roster.unknown_ids.keys() == ["bob"]
}
