// How what's written in the files reaches the tables. input.tests tries more ways of writing it.
import server/scenarios { run_command, write_file }
import ./tool { with_tool }

test "the earliest sign-up wins, and on one day the source that sorts first" with scenarios {
  with_tool(() => {
    write_file(
      "s",
      """
        customer,date,source
        a,2024-02-03,search
        a,2024-01-20,ads
        b,2024-01-09T09:00:00Z,app
        b,2024-01-09T17:00:00Z,
        c,2024-02-11,search
        c,2024-02-11,ads
        d,2024-02-12,
        A,2024-02-13,ads
        """,
    )
    write_file(
      "a",
      """
        customer,date
        a,2024-02-03
        c,2024-01-15
        c,2024-03-31
        d,2024-03-01
        zed,2024-02-05
        zed,2024-03-05
        """,
    )

    outcome = run_command("s a --through 2024-03-31 --by month")
    expect outcome.exit_code == 0
    expect outcome.stderr.contains("ids that have activity but no sign-up are left out: 1 of them")
    expect outcome.stdout == """
      Retention: the share of each starting group that's active, by months since sign-up
      Group    Customers     +1    +2
      2024-01          2  50.0%  0.0%
      2024-02          3  66.7%
      open: the month isn't over. outage: tracking was down for some or all of the group.

      Movement: what earlier customers did, compared with the month before
      Period   New  Stayed  Lapsed  Returned  Still away  Unobserved   Kept
      2024-02    3       1       1         0           0           0  50.0%
      2024-03    0       2       2         0           1           0  50.0%
      Kept: stayed, out of stayed and lapsed. Unobserved: either month is open or had an outage.

      Behavior or mix: changes in retention at month +1, in percentage points
      Groups              Before  After  Change  Behavior   Mix
      2024-01 to 2024-02   50.0%  66.7%   +16.7     +12.5  +4.2

      Sources: 2024-01 to 2024-02
      Source  Share before  Share after  Retention before  Retention after
      (none)         50.0%        33.3%         0.0% of 1      100.0% of 1
      ads            50.0%        66.7%       100.0% of 1       50.0% of 2

      """
  })
}

test "a spreadsheet's export is read, with its quotes, line ends and extra columns" with scenarios {
  with_tool(() => {
    write_file(
      "s",
      "\u{feff}source,note,date,customer\r\n"
        + "\"TV, local\",\"said \"\"hi\"\"\r\n"
        + "and left\",2024-01-05,\"a,1\"\r\n"
        + " ads ,,2024-01-06,b\r\n"
        + "\"tv, local\",, 2024-02-05 ,c\r\n"
        + "ads,,2024-02-06,d\r\n",
    )
    write_file(
      "a",
      "date,page,customer\r\n"
        + "2024-02-10,home,\"a,1\"\r\n"
        + "2024-03-31,home, c\r\n"
        + "2024-03-02,,d",
    )

    outcome = run_command("s a --through 2024-03-31 --by month")
    expect outcome.exit_code == 0
    expect outcome.stdout == """
      Retention: the share of each starting group that's active, by months since sign-up
      Group    Customers      +1    +2
      2024-01          2   50.0%  0.0%
      2024-02          2  100.0%
      open: the month isn't over. outage: tracking was down for some or all of the group.

      Movement: what earlier customers did, compared with the month before
      Period   New  Stayed  Lapsed  Returned  Still away  Unobserved   Kept
      2024-02    2       1       1         0           0           0  50.0%
      2024-03    0       2       1         0           1           0  66.7%
      Kept: stayed, out of stayed and lapsed. Unobserved: either month is open or had an outage.

      Behavior or mix: changes in retention at month +1, in percentage points
      Groups              Before   After  Change  Behavior  Mix
      2024-01 to 2024-02   50.0%  100.0%   +50.0     +50.0  0.0

      Sources: 2024-01 to 2024-02
      Source     Share before  Share after  Retention before  Retention after
      ads               50.0%        50.0%         0.0% of 1      100.0% of 1
      tv, local         50.0%        50.0%       100.0% of 1      100.0% of 1

      """
  })
}

test "a leap second is on its own day, in a visit and in an outage" with scenarios {
  with_tool(() => {
    write_file("s", "customer,date,source\na,2016-11-05,ads\nb,2016-11-06,search\n")
    write_file("a", "customer,date\na,2016-12-31T23:59:60Z\nb,2017-01-31\n")
    write_file("o", "start,end,source\n2016-12-31T23:59:59Z,2016-12-31T23:59:60Z,search\n")

    outcome = run_command("s a --outages o --through 2017-01-31 --by month")
    expect outcome.exit_code == 0
    expect outcome.stdout == """
      Retention: the share of each starting group that's active, by months since sign-up
      Group    Customers      +1     +2
      2016-11          2  outage  50.0%
      open: the month isn't over. outage: tracking was down for some or all of the group.

      Movement: what earlier customers did, compared with the month before
      Period   New  Stayed  Lapsed  Returned  Still away  Unobserved    Kept
      2016-12    0       1       0         0           0           1  outage
      2017-01    0       0       1         0           0           1  outage
      Kept: stayed, out of stayed and lapsed. Unobserved: either month is open or had an outage.

      Behavior or mix: changes in retention at month +1, in percentage points
      No two groups can be compared at that age.

      """
  })
}
