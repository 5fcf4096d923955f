// The warnings: all together, and then of the last day, of possible outages and of whole groups.
import time
import server/scenarios { run_command, write_file }
import ./tool { activity, add_rows, monthly, rows_of, with_no_customers, with_tool }

test "signs of missing activity are pointed out" with scenarios {
  with_tool(() => {
    expect run_command(monthly).stderr == ""
    write_file("a", "customer,date\nann,2020-12-01\nANN,2021-01-01\nANN,2021-02-01\n")
    expect run_command(monthly).stderr.lines() == [
      "retention: warning: ids that have activity but no sign-up are left out: 1 of them",
      "retention: warning: the last activity that counts is on 2020-12-01, so check --through",
      "retention: warning: months with no activity and no listed outage: 2, the latest being 2021-02",
    ]

    write_file("o", "start,end\n2021-01-01,2021-02-28\n")
    expect not run_command(monthly).stderr.contains("no listed outage")
  })
}

test "the weekly warnings all come before the monthly ones" with scenarios {
  with_no_customers(() => {
    add_rows("s", 1, 30, "2024-01-31,web")
    expect run_command("s a --through 2024-02-29 --age 9").stderr.lines() == [
      "retention: warning: weeks with no activity and no listed outage: 3, the latest being 2024-W08",
      "retention: warning: weekly groups with no activity after sign-up: 1, the latest being 2024-W05",
      "retention: warning: months with no activity and no listed outage: 1, the latest being 2024-02",
      "retention: warning: monthly groups with no activity after sign-up: 1, the latest being 2024-01",
    ]
  })
}

test "a stray record after --through doesn't hide a stale export" with scenarios {
  tomorrow = time.date(Clock.now() + 24h)
  stray = each("2021-04-01", "2022-03-01", "{tomorrow}", "9999-12-31")
  with_tool(() => {
    write_file("a", "{activity}\ncy,{stray}\n")
    expect run_command("s a --through 2021-03-31 --by month").stderr
      == "retention: warning: the last activity that counts is on 2021-03-10, so check --through\n"
  })
}

test "a last day that's over in Tokyo but not in UTC is pointed out" with scenarios {
  with_no_customers(() => {
    add_rows("s", 1, 30, "2024-01-01,ads")
    add_rows("s", 31, 60, "2024-01-08,ads")
    for date in ["2024-01-08", "2024-01-09"] {
      add_rows("a", 1, 20, "{date}T08:00:00+09:00")
      add_rows("a", 21, 30, "{date}T12:00:00+09:00")
    }

    add_rows("a", 31, 50, "2024-01-15T08:00:00+09:00")
    add_rows("a", 51, 60, "2024-01-15T12:00:00+09:00")

    outcome = run_command("s a --through 2024-01-15 --by week --verdict")
    expect outcome.exit_code == 0
    expect outcome.stderr.lines() == [
      "retention: warning: activity on 2024-01-15 stops at 03:00 UTC, so check --through",
      "retention: warning: possible outage from 2024-01-02 to 2024-01-06 for everybody",
      "retention: warning: possible outage from 2024-01-10 to 2024-01-13 for everybody",
    ]
    expect outcome.stdout == """
      Verdict: the share active on the same days of week +1
      Groups                Days  Before  After  Change  Behavior  Mix  Margin  Verdict
      2024-W01 to 2024-W02   Mon  100.0%  33.3%   -66.7     -66.7  0.0    24.3    worse
      The verdict is on Behavior alone. By chance, about one row in 20 goes beyond its Margin.

      Sources: 2024-W01 to 2024-W02
      Source  Share before  Share after  Active before  Active after
      ads           100.0%       100.0%   100.0% of 30   33.3% of 30

      """
  })
}

test "the last day's end is compared exactly, and printed without its seconds" with scenarios {
  with_no_customers(() => {
    add_rows("s", 1, 20, "2024-01-01,web")
    for time_of_day in ["06:00:00", "07:00:00", "09:30:59.6"] {
      add_rows("a", 1, 20, "2024-01-14T{time_of_day}Z")
    }

    add_rows("a", 1, 1, "2024-01-22T10:00:00Z")
    add_rows("a", 1, 1, "2024-01-21")
    add_rows("a", 1, 1, "2024-01-21T08:00:00Z")
    add_rows("a", 1, 1, "2024-01-21T04:30:59.5-05:00")
    add_rows("a", 99, 99, "2024-01-21T23:00:00Z")

    command = "s a --through 2024-01-21 --by week"
    outcome = run_command("{command} --min-visits 2")
    expect outcome.exit_code == 0
    expect outcome.stderr.lines()[1]
      == "retention: warning: activity on 2024-01-21 stops at 09:30 UTC, so check --through"
    expect outcome.stdout == """
      Active means at least 2 visits.

      Retention: the share of each starting group that's active, by weeks since sign-up
      Group     Customers      +1    +2
      2024-W01         20  100.0%  5.0%
      open: the week isn't over. outage: tracking was down for some or all of the group.

      Movement: what earlier customers did, compared with the week before
      Period    New  Stayed  Lapsed  Returned  Still away  Unobserved    Kept
      2024-W02    0      20       0         0           0           0  100.0%
      2024-W03    0       1      19         0           0           0    5.0%
      Kept: stayed, out of stayed and lapsed. Unobserved: either week is open or had an outage.

      Behavior or mix: changes in retention at week +1, in percentage points
      No two groups can be compared at that age.

      """
    expect run_command(command).stderr == outcome.stderr

    add_rows("a", 2, 2, "2024-01-21T09:30:59.6Z")
    expect not run_command(command).stderr.contains("stops at")
  })
}

// Twenty customers are just enough to make the silence beside their activity stand out.
test "an export that starts late is pointed out once, whatever --by says" with scenarios {
  with_no_customers(() => {
    add_rows("s", 1, 20, "2024-01-01,ads")
    add_rows("a", 1, 20, "2024-02-29")
    warning = "retention: warning: possible outage from 2024-01-02 to 2024-02-28 for everybody\n"
    outcome = run_command("s a --through 2024-02-29 --by month")
    expect (outcome.exit_code, outcome.stderr) == (0, warning)
    expect rows_of(outcome.stdout) == ["2024-01 20 100.0%", "2024-02 0 20 0 0 0 0 100.0%"]
    expect run_command("s a --through 2024-02-29 --by week").stderr.count(warning) == 1
    expect run_command("s a --through 2024-02-29").stderr.count(warning) == 1
  })
}

test "one source's silence is pointed out, though its sign-up events still arrive" with scenarios {
  with_no_customers(() => {
    add_rows("s", 1, 20, "2024-01-06,ads")
    add_rows("s", 21, 21, "2024-01-11,ads")
    add_rows("s", 22, 22, "2024-01-06,search")
    add_rows("a", 1, 20, "2024-01-07")
    add_rows("a", 1, 1, "2024-01-08")
    add_rows("a", 21, 21, "2024-01-11")
    for day in 7..=14 { add_rows("a", 22, 22, "2024-01-{day.zero_pad(2)}") }

    outcome = run_command("s a --through 2024-01-14 --by week")
    expect outcome.stderr
      == "retention: warning: possible outage from 2024-01-09 to 2024-01-14 for the source ads\n"
    expect rows_of(outcome.stdout)
      == ["2024-W01 21 9.5%", "2024-W02 1", "2024-W02 1 2 19 0 0 0 9.5%"]
  })
}

test "silence that outlasts a listed outage is pointed out" with scenarios {
  with_no_customers(() => {
    add_rows("s", 1, 20, "2024-01-05,ads")
    add_rows("a", 1, 20, "2024-01-06")
    add_rows("a", 1, 1, "2024-01-15")
    write_file("o", "start,end,source\n2024-01-07,2024-01-07,\n")
    outcome = run_command("s a --outages o --through 2024-01-15 --by week")
    expect outcome.stderr.lines() == [
      "retention: warning: possible outage from 2024-01-08 to 2024-01-14 for everybody",
      "retention: warning: weeks with no activity and no listed outage: 1, the latest being 2024-W02",
    ]
    expect rows_of(outcome.stdout)
      == ["2024-W01 20 0.0% open", "2024-W02 0 0 0 0 0 20 outage", "2024-W03 0 0 0 0 0 20 open"]
  })
}

test "a possible outage's source is quoted as in other messages, and can be listed so"
    with scenarios {
  (written, printed) = each(("Ads", "ads"), ("", `"(none)"`), (`"Été, TV"`, `"été, tv"`))
  command = "s a --outages o --through 2024-01-03"
  with_no_customers(() => {
    add_rows("s", 1, 20, "2024-01-01,{written}")
    add_rows("s", 21, 21, "2024-01-01,search")
    add_rows("a", 1, 20, "2024-01-02")
    add_rows("a", 21, 21, "2024-01-03")
    write_file("o", "start,end,source\n")
    expect run_command(command).stderr
      == "retention: warning: possible outage from 2024-01-03 to 2024-01-03 for the source {printed}\n"
    write_file("o", "start,end,source\n2024-01-03,2024-01-03,{printed}\n")
    expect run_command(command).stderr == ""
  })
}

test "a group that a cut-off export leaves with no activity is pointed out" with scenarios {
  with_no_customers(() => {
    add_rows("s", 1, 30, "2024-01-01,web")
    add_rows("s", 31, 60, "2024-02-01,web")
    add_rows("a", 1, 15, "2024-02-02")
    add_rows("a", 31, 33, "2024-02-01")
    add_rows("a", 35, 35, "2024-03-08")
    add_rows("a", 1, 5, "2024-03-07")

    outcome = run_command("s a --through 2024-03-07 --by month --verdict")
    expect outcome.exit_code == 0
    expect outcome.stderr
      == "retention: warning: monthly groups with no activity after sign-up: 1, the latest being 2024-02\n"
    expect outcome.stdout == """
      Verdict: the share active on the same days of month +1
      Groups              Days  Before  After  Change  Behavior  Mix  Margin  Verdict
      2024-01 to 2024-02   1-7   50.0%   0.0%   -50.0     -50.0  0.0    22.4    worse
      The verdict is on Behavior alone. By chance, about one row in 20 goes beyond its Margin.

      Sources: 2024-01 to 2024-02
      Source  Share before  Share after  Active before  Active after
      web           100.0%       100.0%    50.0% of 30    0.0% of 30

      """
  })
}

test "a group with no activity isn't pointed out if it's small or wasn't tracked" with scenarios {
  with_no_customers(() => {
    add_rows("s", 1, 30, "2024-01-01,web")
    add_rows("s", 31, 60, "2024-01-08,web")
    add_rows("s", 61, 89, "2024-01-15,web")
    add_rows("s", 91, 120, "2024-01-22,web")
    add_rows("s", 121, 150, "2024-01-29,web")
    add_rows("s", 151, 180, "2024-02-05,web")
    add_rows("a", 91, 91, "2024-01-23")
    write_file("o", "start,end,source\n2024-02-05,2024-02-11,\n")

    outcome = run_command("s a --outages o --through 2024-02-11 --by week")
    expect outcome.exit_code == 0
    expect outcome.stderr.lines() == [
      "retention: warning: the last activity that counts is on 2024-01-23, so check --through",
      "retention: warning: weeks with no activity and no listed outage: 3, the latest being 2024-W05",
      "retention: warning: weekly groups with no activity after sign-up: 2, the latest being 2024-W02",
    ]
    expect outcome.stdout == """
      Retention: the share of each starting group that's active, by weeks since sign-up
      Group     Customers      +1      +2      +3      +4      +5
      2024-W01         30    0.0%    0.0%    0.0%    0.0%  outage
      2024-W02         30    0.0%    0.0%    0.0%  outage
      2024-W03         29    0.0%    0.0%  outage
      2024-W04         30    0.0%  outage
      2024-W05         30  outage
      2024-W06         30
      open: the week isn't over. outage: tracking was down for some or all of the group.

      Movement: what earlier customers did, compared with the week before
      Period    New  Stayed  Lapsed  Returned  Still away  Unobserved    Kept
      2024-W02   30       0      30         0           0           0    0.0%
      2024-W03   29       0      30         0          30           0    0.0%
      2024-W04   30       0      29         0          60           0    0.0%
      2024-W05   30       0      30         0          89           0    0.0%
      2024-W06   30       0       0         0           0         149  outage
      Kept: stayed, out of stayed and lapsed. Unobserved: either week is open or had an outage.

      Behavior or mix: changes in retention at week +1, in percentage points
      Groups                Before  After  Change  Behavior  Mix
      2024-W01 to 2024-W02    0.0%   0.0%     0.0       0.0  0.0
      2024-W02 to 2024-W03    0.0%   0.0%     0.0       0.0  0.0
      2024-W03 to 2024-W04    0.0%   0.0%     0.0       0.0  0.0

      Sources: 2024-W03 to 2024-W04
      Source  Share before  Share after  Retention before  Retention after
      web           100.0%       100.0%        0.0% of 29       0.0% of 30

      """
  })
}
