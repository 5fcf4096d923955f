// How --min-visits changes the tables.
import server/scenarios { run_command, write_file }
import ./tool { rows_of, with_tool }

fn write_six_customers() {
  write_file(
    "s",
    """
      customer,date,source
      a,2024-01-05,ads
      b,2024-01-10,ads
      c,2024-01-15,search
      d,2024-01-20,search
      e,2024-02-03,ads
      f,2024-02-09,search
      """,
  )
  write_file(
    "a",
    """
      customer,date
      a,2024-02-05T09:00:00Z
      a,2024-02-05T17:30:00Z
      b,2024-02-29
      b,2024-03-01
      c,2024-02-02
      c,2024-02-12
      c,2024-02-22
      c,2024-03-04
      c,2024-03-31
      d,2024-03-10
      d,2024-03-11
      e,2024-03-15
      f,2024-03-02T08:00:00Z
      f,2024-03-20T08:00:00Z
      """,
  )
}

test "every table goes by --min-visits, and a day may have several visits" with scenarios {
  with_tool(() => {
    write_six_customers()
    outcome = run_command("s a --through 2024-03-31 --by month --min-visits 2")
    expect outcome.exit_code == 0
    expect outcome.stdout == """
      Active means at least 2 visits.

      Retention: the share of each starting group that's active, by months since sign-up
      Group    Customers     +1     +2
      2024-01          4  50.0%  50.0%
      2024-02          2  50.0%
      open: the month isn't over. outage: tracking was down for some or all of the group.

      Movement: what earlier customers did, compared with the month before
      Period   New  Stayed  Lapsed  Returned  Still away  Unobserved   Kept
      2024-02    2       2       2         0           0           0  50.0%
      2024-03    0       2       2         1           1           0  50.0%
      Kept: stayed, out of stayed and lapsed. Unobserved: either month is open or had an outage.

      Behavior or mix: changes in retention at month +1, in percentage points
      Groups              Before  After  Change  Behavior  Mix
      2024-01 to 2024-02   50.0%  50.0%     0.0       0.0  0.0

      Sources: 2024-01 to 2024-02
      Source  Share before  Share after  Retention before  Retention after
      ads            50.0%        50.0%        50.0% of 2        0.0% of 1
      search         50.0%        50.0%        50.0% of 2      100.0% of 1

      """
  })
}

test "with --min-visits 1, one visit is enough" with scenarios {
  with_tool(() => {
    write_six_customers()
    outcome = run_command("s a --through 2024-03-31 --by month --min-visits 1")
    expect outcome.exit_code == 0
    expect outcome.stdout == """
      Retention: the share of each starting group that's active, by months since sign-up
      Group    Customers      +1     +2
      2024-01          4   75.0%  75.0%
      2024-02          2  100.0%
      open: the month isn't over. outage: tracking was down for some or all of the group.

      Movement: what earlier customers did, compared with the month before
      Period   New  Stayed  Lapsed  Returned  Still away  Unobserved   Kept
      2024-02    2       3       1         0           0           0  75.0%
      2024-03    0       4       1         1           0           0  80.0%
      Kept: stayed, out of stayed and lapsed. Unobserved: either month is open or had an outage.

      Behavior or mix: changes in retention at month +1, in percentage points
      Groups              Before   After  Change  Behavior  Mix
      2024-01 to 2024-02   75.0%  100.0%   +25.0     +25.0  0.0

      Sources: 2024-01 to 2024-02
      Source  Share before  Share after  Retention before  Retention after
      ads            50.0%        50.0%       100.0% of 2      100.0% of 1
      search         50.0%        50.0%        50.0% of 2      100.0% of 1

      """
  })
}

test "a visit counts in the week of its UTC day, across New Year too" with scenarios {
  with_tool(() => {
    write_file("s", "customer,date,source\na,2020-12-21,ads\nb,2020-12-27,ads\nc,2020-12-30,ads\n")
    write_file(
      "a",
      """
        customer,date
        a,2020-12-28
        a,2020-12-31
        a,2021-01-04T07:00:00+09:00
        a,2021-01-05
        a,2021-01-06
        b,2020-12-29
        b,2021-01-02
        b,2021-01-03T20:00:00-08:00
        b,2021-01-07T10:00:00Z
        b,2021-01-07T15:00:00Z
        c,2021-01-04
        c,2021-01-08
        c,2021-01-10
        c,2021-01-12
        """,
    )

    outcome = run_command("s a --through 2021-01-12 --by week --min-visits 3")
    expect outcome.exit_code == 0
    expect outcome.stdout == """
      Active means at least 3 visits.

      Retention: the share of each starting group that's active, by weeks since sign-up
      Group     Customers      +1     +2    +3
      2020-W52          2   50.0%  50.0%  open
      2020-W53          1  100.0%   open
      open: the week isn't over. outage: tracking was down for some or all of the group.

      Movement: what earlier customers did, compared with the week before
      Period    New  Stayed  Lapsed  Returned  Still away  Unobserved   Kept
      2020-W53    1       1       1         0           0           0  50.0%
      2021-W01    0       1       1         1           0           0  50.0%
      2021-W02    0       0       0         0           0           3   open
      Kept: stayed, out of stayed and lapsed. Unobserved: either week is open or had an outage.

      Behavior or mix: changes in retention at week +1, in percentage points
      Groups                Before   After  Change  Behavior  Mix
      2020-W52 to 2020-W53   50.0%  100.0%   +50.0     +50.0  0.0

      Sources: 2020-W52 to 2020-W53
      Source  Share before  Share after  Retention before  Retention after
      ads           100.0%       100.0%        50.0% of 2      100.0% of 1

      """
  })
}

test "too few visits in an outage or an open month isn't leaving" with scenarios {
  with_tool(() => {
    write_file(
      "s",
      """
        customer,date,source
        a,2024-01-05,ads
        b,2024-01-10,search
        c,2024-02-15,search
        """,
    )
    write_file(
      "a",
      """
        customer,date
        a,2024-02-02
        b,2024-02-03
        b,2024-02-04
        a,2024-03-03
        a,2024-03-09
        b,2024-03-07
        c,2024-03-01
        c,2024-03-02
        c,2024-04-08
        """,
    )
    write_file("o", "start,end,source\n2024-02-10,2024-02-20,ads\n")

    outcome = run_command("s a --outages o --through 2024-04-10 --by month --min-visits 2")
    expect outcome.exit_code == 0
    expect outcome.stderr.contains("the last activity that counts is on 2024-04-08")
    expect outcome.stdout == """
      Active means at least 2 visits.

      Retention: the share of each starting group that's active, by months since sign-up
      Group    Customers      +1     +2    +3
      2024-01          2  outage  50.0%  open
      2024-02          1  100.0%   open
      open: the month isn't over. outage: tracking was down for some or all of the group.

      Movement: what earlier customers did, compared with the month before
      Period   New  Stayed  Lapsed  Returned  Still away  Unobserved    Kept
      2024-02    1       1       0         0           0           1  outage
      2024-03    0       1       1         0           0           1  outage
      2024-04    0       0       0         0           0           3    open
      Kept: stayed, out of stayed and lapsed. Unobserved: either month is open or had an outage.

      Behavior or mix: changes in retention at month +1, in percentage points
      Groups               Before   After  Change  Behavior  Mix
      2024-01 to 2024-02*  100.0%  100.0%     0.0       0.0  0.0
      *: a source that an outage hid in one group is left out of both.

      Sources: 2024-01 to 2024-02*
      Source  Share before  Share after  Retention before  Retention after
      search        100.0%       100.0%       100.0% of 1      100.0% of 1
      *: the shares leave out these hidden sources: ads

      """
  })
}

test "a duplicate record isn't another visit, though a record at another time is" with scenarios {
  (first, second, figure) = each(
    ("2024-02-05", "2024-02-05", "0.0%"),
    ("2024-02-05T09:00:00Z", "2024-02-05T09:00:00Z", "0.0%"),
    ("2024-02-05T20:00:00Z", "2024-02-06T05:00:00.000+09:00", "0.0%"),
    ("2024-02-05T09:00:00Z", "2024-02-05T09:00:00.000000001Z", "100.0%"),
    ("2024-02-05T00:00:00Z", "2024-02-05", "100.0%"),
  )
  with_tool(() => {
    write_file("s", "customer,date,source\na,2024-01-05,ads\n")
    write_file("a", "customer,date,batch\na,{first},1\na,{second},2\na,{first},3\n")
    printed = run_command("s a --through 2024-02-29 --by month --min-visits 2").stdout
    expect rows_of(printed)[0] == "2024-01 1 {figure}"
  })
}

test "a verdict adds up the visits on all of its days, and on no others" with scenarios {
  with_tool(() => {
    write_file(
      "s",
      """
        customer,date,source
        a,2024-01-05,ads
        b,2024-01-10,ads
        c,2024-01-15,ads
        d,2024-01-20,ads
        e,2024-02-03,ads
        f,2024-02-09,ads
        """,
    )
    write_file(
      "a",
      """
        customer,date
        a,2024-02-03
        a,2024-02-20
        b,2024-02-03
        b,2024-02-12
        c,2024-02-28
        c,2024-02-29
        e,2024-03-16T09:00:00Z
        e,2024-03-16T18:00:00Z
        f,2024-03-05
        f,2024-03-31
        """,
    )
    write_file("o", "start,end,source\n2024-03-10,2024-03-10,\n")

    outcome =
      run_command("s a --outages o --through 2024-03-31 --by month --verdict --min-visits 2")
    expect outcome.exit_code == 0
    expect outcome.stdout == """
      Active means at least 2 visits.

      Verdict: the share active on the same days of month +1
      Groups                   Days  Before  After  Change  Behavior  Mix  Margin  Verdict
      2024-01 to 2024-02  1-7,15-28   25.0%  50.0%   +25.0     +25.0  0.0    81.6  too few
      The verdict is on Behavior alone. By chance, about one row in 20 goes beyond its Margin.

      Sources: 2024-01 to 2024-02
      Source  Share before  Share after  Active before  Active after
      ads           100.0%       100.0%     25.0% of 4    50.0% of 2

      """
  })
}

test "a --min-visits above 1 is stated once, before all of the tables" with scenarios {
  command = "s a --through 2021-03-10{each("", " --verdict")}"
  with_tool(() => {
    expect run_command("{command} --min-visits 1") == run_command(command)
    for min_visits in [2, Int.max_value()] {
      printed = run_command("{command} --min-visits {min_visits}").stdout
      expect printed.starts_with("Active means at least {min_visits} visits.\n\n")
      expect printed.count("Active means") == 1
    }
  })
}

test "the verdicts for weeks and months share one line about --min-visits" with scenarios {
  with_tool(() => {
    write_file("s", "customer,date,source\na,2024-01-29,ads\nb,2024-02-05,ads\n")
    write_file("a", "customer,date\na,2024-02-05\na,2024-02-06\nb,2024-02-13\n")

    outcome = run_command("s a --through 2024-02-13 --verdict --min-visits 2")
    expect outcome.exit_code == 0
    expect outcome.stdout == """
      Active means at least 2 visits.

      Verdict: the share active on the same days of week +1
      Groups                   Days  Before  After  Change  Behavior  Mix  Margin  Verdict
      2024-W05 to 2024-W06  Mon-Tue  100.0%   0.0%  -100.0    -100.0  0.0   141.4  too few
      The verdict is on Behavior alone. By chance, about one row in 20 goes beyond its Margin.

      Sources: 2024-W05 to 2024-W06
      Source  Share before  Share after  Active before  Active after
      ads           100.0%       100.0%    100.0% of 1     0.0% of 1

      Verdict: the share active on the same days of month +1
      No two groups can be compared at that age.

      """
  })
}
