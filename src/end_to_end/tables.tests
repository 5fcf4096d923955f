// The usual tables: retention, movement, behavior or mix, and sources.
import server/scenarios { CommandResult, run_command, write_file }
import ./tool { add_rows, monthly, rows_of, sign_ups, with_no_customers, with_tool }

test "the retention table has no figure for what wasn't observed" with scenarios {
  with_tool(() => {
    expect run_command(monthly).stdout.lines()[1..5].join("\n") == """
      Group    Customers      +1      +2     +3    +4
      2020-11          2   50.0%  outage  50.0%  open
      2020-12          1  outage  100.0%   open
      2021-03          1
      """
    expect run_command("{monthly} --periods 1").stdout.lines()[2] == "2020-11          2   50.0%"
    expect run_command("{monthly} --periods {Int.max_value()}") == run_command(monthly)
  })
}

test "the movement table counts only those observed in both months" with scenarios {
  with_tool(() => {
    expect run_command(monthly).stdout.lines()[8..13].join("\n") == """
      Period   New  Stayed  Lapsed  Returned  Still away  Unobserved    Kept
      2020-12    1       1       1         0           0           0   50.0%
      2021-01    0       0       0         1           0           2  outage
      2021-02    0       0       1         0           0           2  outage
      2021-03    1       0       0         0           0           3    open
      """
  })
}

test "groups are compared at the chosen age, if two were observed at it" with scenarios {
  with_tool(() => {
    expect run_command(monthly).stdout.ends_with("No two groups can be compared at that age.\n")
    lines = run_command("s a --through 2021-03-10 --by month --age 2").stdout.lines()
    expect lines.last_items(8).join("\n") == """
      Behavior or mix: changes in retention at month +2, in percentage points
      Groups              Before   After  Change  Behavior    Mix
      2020-11 to 2020-12   50.0%  100.0%   +50.0     +75.0  -25.0

      Sources: 2020-11 to 2020-12
      Source  Share before  Share after  Retention before  Retention after
      ads            50.0%       100.0%         0.0% of 1      100.0% of 1
      search         50.0%         0.0%       100.0% of 1                -
      """
    expect run_command("{monthly} --age 0").exit_code == 2
  })
}

test "the weekly tables come first, and then the monthly ones" with scenarios {
  with_tool(() => {
    weeks = run_command("s a --through 2021-03-10 --by week")
    months = run_command("s a --through 2021-03-10 --by month")
    expect weeks.stdout.contains("2020-W53")
    expect run_command("s a --through 2021-03-10") == CommandResult {
      stdout: "{weeks.stdout}\n{months.stdout}",
      stderr: weeks.stderr + months.stderr,
    }
  })
}

test "the Sources table names the sources that it leaves out" with scenarios {
  with_tool(() => {
    write_file(
      "s",
      """
        customer,date,source
        a,2024-01-05,search
        b,2024-01-06,search
        c,2024-01-07,ads
        d,2024-02-05,search
        e,2024-02-06,ads
        f,2024-02-07,referral
        """,
    )
    write_file("a", "customer,date\na,2024-02-10\nc,2024-02-11\nd,2024-03-31\n")
    write_file("o", "start,end,source\n2024-03-04,2024-03-05,REFERRAL\n2024-03-10,2024-03-10,ads\n")
    printed = run_command("s a --outages o --through 2024-03-31 --by month").stdout
    expect printed.lines().last_items(7).join("\n") == """
      2024-01 to 2024-02*   50.0%  100.0%   +50.0     +50.0  0.0
      *: a source that an outage hid in one group is left out of both.

      Sources: 2024-01 to 2024-02*
      Source  Share before  Share after  Retention before  Retention after
      search        100.0%       100.0%        50.0% of 2      100.0% of 1
      *: the shares leave out these hidden sources: ads, referral
      """
  })
}

test "a hidden source's name can't break its line or reach the terminal" with scenarios {
  odd = "\"a\nb\u{1b}\""
  with_tool(() => {
    write_file("s", "{sign_ups}\ned,2020-11-05,{odd}")
    write_file("o", "start,end,source\n2020-12-05,2020-12-05,{odd}")
    expect run_command(monthly).stdout.ends_with("hidden sources: a\u{fffd}b\u{fffd}\n")
  })
}

test "an outage hides its source, with or without capitals" with scenarios {
  with_tool(() => {
    write_file("s", "customer,date,source\na,2024-01-05,Referral\nb,2024-01-06,referral\n")
    write_file("a", "customer,date\na,2024-03-31\nb,2024-03-02\n")
    write_file("o", "start,end,source\n2024-02-01,2024-02-29,referral\n")
    expect rows_of(run_command("s a --outages o --through 2024-03-31 --by month").stdout)
      == ["2024-01 2 outage 100.0%", "2024-02 0 0 0 0 0 2 outage", "2024-03 0 0 0 0 0 2 outage"]
  })
}

test "a source that gains a capital isn't a change of mix" with scenarios {
  with_tool(() => {
    write_file(
      "s",
      """
        customer,date,source
        a,2024-01-05,ads
        b,2024-01-06,ads
        c,2024-02-05,Ads
        d,2024-02-06,Ads
        """,
    )
    write_file("a", "customer,date\na,2024-02-10\nb,2024-02-11\nc,2024-03-31\n")
    printed = run_command("s a --through 2024-03-31 --by month").stdout
    expect printed.lines().last_items(6).join("\n") == """
      Groups              Before  After  Change  Behavior  Mix
      2024-01 to 2024-02  100.0%  50.0%   -50.0     -50.0  0.0

      Sources: 2024-01 to 2024-02
      Source  Share before  Share after  Retention before  Retention after
      ads           100.0%       100.0%       100.0% of 2       50.0% of 2
      """
  })
}

test "hidden sources are left out of the shares that say who is barely there" with scenarios {
  with_no_customers(() => {
    add_rows("s", 1, 20, "2024-01-01,web")
    add_rows("s", 21, 40, "2024-01-01,tv")
    add_rows("s", 41, 80, "2024-01-01,app")
    add_rows("s", 101, 124, "2024-02-01,web")
    add_rows("s", 125, 125, "2024-02-01,tv")
    add_rows("a", 9, 24, "2024-02-02")
    add_rows("a", 41, 60, "2024-02-02")
    add_rows("a", 113, 125, "2024-03-02")
    write_file("o", "start,end,source\n2024-02-10,2024-02-10,app\n")

    outcome = run_command("s a --outages o --through 2024-03-31 --by month")
    expect outcome.exit_code == 0
    expect outcome.stdout == """
      Retention: the share of each starting group that's active, by months since sign-up
      Group    Customers      +1    +2
      2024-01         80  outage  0.0%
      2024-02         25   52.0%
      open: the month isn't over. outage: tracking was down for some or all of the group.

      Movement: what earlier customers did, compared with the month before
      Period   New  Stayed  Lapsed  Returned  Still away  Unobserved    Kept
      2024-02   25      16      24         0           0          40  outage
      2024-03    0      13      28         0          24          40  outage
      Kept: stayed, out of stayed and lapsed. Unobserved: either month is open or had an outage.

      Behavior or mix: changes in retention at month +1, in percentage points
      Groups               Before  After  Change  Behavior    Mix
      2024-01 to 2024-02*   40.0%  52.0%   +12.0      -7.3  +19.3
      *: a source that an outage hid in one group is left out of both.

      Sources: 2024-01 to 2024-02*
      Source  Share before  Share after  Retention before  Retention after
      tv             50.0%         4.0%       20.0% of 20      100.0% of 1
      web            50.0%        96.0%       60.0% of 20      50.0% of 24
      *: the shares leave out these hidden sources: app

      """
  })
}

test "a sign-up after --through joins its group, and is new if its month has begun" with scenarios {
  with_tool(() => {
    write_file(
      "s",
      """
        customer,date,source
        a,2024-01-05,ads
        b,2024-01-06,search
        c,2024-02-05,ads
        d,2024-02-06,ads
        e,2024-02-07,search
        f,2024-05-20,ads
        g,2024-07-01,ads
        """,
    )
    write_file(
      "a",
      """
        customer,date
        a,2024-02-10
        b,2024-03-10
        c,2024-04-01
        e,2024-04-30
        a,2024-05-10
        """,
    )

    outcome = run_command("s a --through 2024-05-10 --by month --periods 2 --age 2")
    expect outcome.exit_code == 0
    expect outcome.stdout == """
      Retention: the share of each starting group that's active, by months since sign-up
      Group    Customers     +1     +2
      2024-01          2  50.0%  50.0%
      2024-02          3   0.0%  66.7%
      2024-05          1
      2024-07          1
      open: the month isn't over. outage: tracking was down for some or all of the group.

      Movement: what earlier customers did, compared with the month before
      Period   New  Stayed  Lapsed  Returned  Still away  Unobserved   Kept
      2024-02    3       1       1         0           0           0  50.0%
      2024-03    0       0       4         1           0           0   0.0%
      2024-04    0       0       1         2           2           0   0.0%
      2024-05    1       0       0         0           0           5   open
      Kept: stayed, out of stayed and lapsed. Unobserved: either month is open or had an outage.

      Behavior or mix: changes in retention at month +2, in percentage points
      Groups              Before  After  Change  Behavior    Mix
      2024-01 to 2024-02   50.0%  66.7%   +16.7     +29.2  -12.5

      Sources: 2024-01 to 2024-02
      Source  Share before  Share after  Retention before  Retention after
      ads            50.0%        66.7%         0.0% of 1       50.0% of 2
      search         50.0%        33.3%       100.0% of 1      100.0% of 1

      """
  })
}

test "weeks and months both cross New Year" with scenarios {
  with_tool(() => {
    write_file(
      "s",
      """
        customer,date,source
        a,2020-12-27,ads
        b,2020-12-31,ads
        c,2021-01-03,search
        d,2021-01-03T23:30:00-01:00,ads
        """,
    )
    write_file("a", "customer,date\na,2021-01-03\nb,2021-01-04\nd,2021-01-12\n")

    outcome = run_command("s a --through 2021-01-12")
    expect outcome.exit_code == 0
    expect outcome.stdout == """
      Retention: the share of each starting group that's active, by weeks since sign-up
      Group     Customers      +1    +2    +3
      2020-W52          1  100.0%  0.0%  open
      2020-W53          2   50.0%  open
      2021-W01          1    open
      open: the week isn't over. outage: tracking was down for some or all of the group.

      Movement: what earlier customers did, compared with the week before
      Period    New  Stayed  Lapsed  Returned  Still away  Unobserved    Kept
      2020-W53    2       1       0         0           0           0  100.0%
      2021-W01    1       1       2         0           0           0   33.3%
      2021-W02    0       0       0         0           0           4    open
      Kept: stayed, out of stayed and lapsed. Unobserved: either week is open or had an outage.

      Behavior or mix: changes in retention at week +1, in percentage points
      Groups                Before  After  Change  Behavior    Mix
      2020-W52 to 2020-W53  100.0%  50.0%   -50.0       0.0  -50.0

      Sources: 2020-W52 to 2020-W53
      Source  Share before  Share after  Retention before  Retention after
      ads           100.0%        50.0%       100.0% of 1      100.0% of 1
      search          0.0%        50.0%                 -        0.0% of 1

      Retention: the share of each starting group that's active, by months since sign-up
      Group    Customers    +1
      2020-12          2  open
      2021-01          2
      open: the month isn't over. outage: tracking was down for some or all of the group.

      Movement: what earlier customers did, compared with the month before
      Period   New  Stayed  Lapsed  Returned  Still away  Unobserved  Kept
      2021-01    2       0       0         0           0           2  open
      Kept: stayed, out of stayed and lapsed. Unobserved: either month is open or had an outage.

      Behavior or mix: changes in retention at month +1, in percentage points
      No two groups can be compared at that age.

      """
  })
}
