// The tables that --verdict prints.
import server/scenarios { run_command, write_file }
import ./tool { add_rows, rows_of, with_no_customers }

test "a real drop is called worse before its month is over" with scenarios {
  with_no_customers(() => {
    add_rows("s", 1, 20, "2024-01-10,ads")
    add_rows("s", 21, 40, "2024-01-20,search")
    add_rows("s", 41, 60, "2024-02-10,ads")
    add_rows("s", 61, 80, "2024-02-20,search")
    add_rows("a", 1, 10, "2024-02-01")
    add_rows("a", 1, 10, "2024-02-14")
    add_rows("a", 1, 10, "2024-02-14")
    add_rows("a", 11, 20, "2024-02-15")
    add_rows("a", 21, 36, "2024-02-14")
    add_rows("a", 37, 40, "2024-01-31")
    add_rows("a", 41, 44, "2024-03-07")
    add_rows("a", 45, 60, "2024-03-15")
    add_rows("a", 61, 70, "2024-03-08")
    add_rows("a", 71, 80, "2024-03-16")

    outcome = run_command("s a --through 2024-03-16 --by month --verdict")
    expect outcome.exit_code == 0
    expect outcome.stdout == """
      Verdict: the share active on the same days of month +1
      Groups              Days  Before  After  Change  Behavior  Mix  Margin  Verdict
      2024-01 to 2024-02  1-14   65.0%  35.0%   -30.0     -30.0  0.0    21.3    worse
      The verdict is on Behavior alone. By chance, about one row in 20 goes beyond its Margin.

      Sources: 2024-01 to 2024-02
      Source  Share before  Share after  Active before  Active after
      ads            50.0%        50.0%    50.0% of 20   20.0% of 20
      search         50.0%        50.0%    80.0% of 20   50.0% of 20

      """
  })
}

test "a drop that's all mix is unclear, and days 29 to 31 don't count" with scenarios {
  with_no_customers(() => {
    add_rows("s", 1, 10, "2023-11-10,ads")
    add_rows("s", 11, 40, "2023-11-10,search")
    add_rows("s", 41, 70, "2023-12-10,ads")
    add_rows("s", 71, 80, "2023-12-10,search")
    add_rows("s", 81, 83, "2024-01-10,ads")
    add_rows("s", 84, 84, "2024-02-02,ads")
    add_rows("a", 1, 2, "2023-12-28")
    add_rows("a", 3, 10, "2023-12-29")
    add_rows("a", 11, 34, "2023-12-01")
    add_rows("a", 35, 40, "2023-12-31")
    add_rows("a", 41, 46, "2024-01-22")
    add_rows("a", 71, 78, "2024-01-09")
    add_rows("a", 79, 80, "2024-01-30")
    add_rows("a", 81, 83, "2024-02-06")

    outcome = run_command("s a --through 2024-02-06 --by month --verdict")
    expect outcome.exit_code == 0
    expect outcome.stdout == """
      Verdict: the share active on the same days of month +1
      Groups              Days  Before  After  Change  Behavior    Mix  Margin  Verdict
      2023-11 to 2023-12  1-28   65.0%  35.0%   -30.0       0.0  -30.0    20.7  unclear
      2024-01             open
      The verdict is on Behavior alone. By chance, about one row in 20 goes beyond its Margin.

      Sources: 2023-11 to 2023-12
      Source  Share before  Share after  Active before  Active after
      ads            25.0%        75.0%    20.0% of 10   20.0% of 30
      search         75.0%        25.0%    80.0% of 30   80.0% of 10

      """
  })
}

test "behavior that only equals the margin is unclear" with scenarios {
  with_no_customers(() => {
    add_rows("s", 1, 32, "2024-01-01,ads")
    add_rows("s", 33, 64, "2024-01-08,ads")
    add_rows("s", 65, 96, "2024-01-15,ads")
    add_rows("a", 1, 20, "2024-01-08")
    add_rows("a", 33, 44, "2024-01-15")
    add_rows("a", 65, 85, "2024-01-28")

    outcome = run_command("s a --through 2024-01-28 --by week --verdict")
    expect outcome.exit_code == 0
    expect outcome.stdout == """
      Verdict: the share active on the same days of week +1
      Groups                   Days  Before  After  Change  Behavior  Mix  Margin  Verdict
      2024-W01 to 2024-W02  Mon-Sun   62.5%  37.5%   -25.0     -25.0  0.0    25.0  unclear
      2024-W02 to 2024-W03  Mon-Sun   37.5%  65.6%   +28.1     +28.1  0.0    25.0   better
      The verdict is on Behavior alone. By chance, about one row in 20 goes beyond its Margin.

      Sources: 2024-W02 to 2024-W03
      Source  Share before  Share after  Active before  Active after
      ads           100.0%       100.0%    37.5% of 32   65.6% of 32

      """
  })
}

test "29 customers are too few, and a new source is all mix" with scenarios {
  with_no_customers(() => {
    add_rows("s", 1, 29, "2024-01-01,ads")
    add_rows("s", 30, 59, "2024-01-08,ads")
    add_rows("s", 60, 89, "2024-01-15,tv")
    add_rows("a", 1, 29, "2024-01-08")
    add_rows("a", 30, 32, "2024-01-15")
    add_rows("a", 60, 86, "2024-01-22")

    outcome = run_command("s a --through 2024-01-22 --by week --verdict")
    expect outcome.exit_code == 0
    expect outcome.stdout == """
      Verdict: the share active on the same days of week +1
      Groups                   Days  Before  After  Change  Behavior    Mix  Margin  Verdict
      2024-W01 to 2024-W02  Mon-Sun  100.0%  10.0%   -90.0     -90.0    0.0    25.9  too few
      2024-W02 to 2024-W03      Mon   10.0%  90.0%   +80.0       0.0  +80.0     0.1  unclear
      The verdict is on Behavior alone. By chance, about one row in 20 goes beyond its Margin.

      Sources: 2024-W02 to 2024-W03
      Source  Share before  Share after  Active before  Active after
      ads           100.0%         0.0%    10.0% of 30             -
      tv              0.0%       100.0%              -   90.0% of 30

      """
  })
}

test "a source's outage loses just its days, and only for a group that has that source"
    with scenarios {
  with_no_customers(() => {
    add_rows("s", 1, 20, "2020-12-22,ads")
    add_rows("s", 21, 30, "2020-12-22,referral")
    add_rows("s", 31, 50, "2020-12-31,ads")
    add_rows("s", 51, 60, "2021-01-03,referral")
    add_rows("s", 61, 90, "2021-01-05,ads")
    add_rows("a", 1, 6, "2020-12-28")
    add_rows("a", 7, 20, "2020-12-29")
    add_rows("a", 21, 24, "2021-01-03")
    add_rows("a", 25, 30, "2020-12-31")
    add_rows("a", 31, 45, "2021-01-08")
    add_rows("a", 46, 50, "2021-01-06")
    add_rows("a", 51, 58, "2021-01-04")
    add_rows("a", 61, 78, "2021-01-11")
    add_rows("a", 79, 84, "2021-01-16")
    add_rows("a", 85, 90, "2021-01-13")
    write_file(
      "o",
      """
        start,end,source
        2021-01-05,2021-01-07,Referral
        2021-01-11,2021-01-11,referral
        """,
    )

    outcome = run_command("s a --outages o --through 2021-01-16 --by week --verdict")
    expect outcome.exit_code == 0
    expect outcome.stdout == """
      Verdict: the share active on the same days of week +1
      Groups                       Days  Before  After  Change  Behavior   Mix  Margin  Verdict
      2020-W52 to 2020-W53  Mon,Fri-Sun   33.3%  76.7%   +43.4     +43.4   0.0    25.6   better
      2020-W53 to 2021-W01  Mon,Fri-Sat   76.7%  80.0%    +3.3      +4.1  -0.8    19.9  unclear
      The verdict is on Behavior alone. By chance, about one row in 20 goes beyond its Margin.

      Sources: 2020-W53 to 2021-W01
      Source    Share before  Share after  Active before  Active after
      ads              66.7%       100.0%    75.0% of 20   80.0% of 30
      referral         33.3%         0.0%    80.0% of 10             -

      """
  })
}

test "a verdict reaches back past the groups that outages hid" with scenarios {
  with_no_customers(() => {
    add_rows("s", 1, 4, "2024-01-05,ads")
    add_rows("s", 5, 8, "2024-02-05,ads")
    add_rows("s", 9, 10, "2024-03-05,ads")
    add_rows("s", 11, 14, "2024-04-05,ads")
    add_rows("s", 15, 16, "2024-05-05,ads")
    add_rows("a", 1, 2, "2024-02-03")
    add_rows("a", 3, 3, "2024-02-20")
    add_rows("a", 5, 5, "2024-03-07")
    add_rows("a", 6, 8, "2024-03-30")
    add_rows("a", 9, 10, "2024-04-29")
    add_rows("a", 11, 12, "2024-05-28")
    add_rows("a", 13, 14, "2024-05-02")
    add_rows("a", 13, 14, "2024-05-10")
    add_rows("a", 15, 16, "2024-06-10")
    write_file(
      "o",
      """
        start,end,source
        2024-02-08T10:00:00Z,2024-02-08T11:00:00Z,
        2024-03-14,2024-03-22,
        2024-04-07,2024-04-22,
        2024-05-01,2024-05-01,
        2024-06-03,2024-06-03,
        """,
    )

    outcome = run_command("s a --outages o --through 2024-06-10 --by month --verdict")
    expect outcome.exit_code == 0
    expect outcome.stdout == """
      Verdict: the share active on the same days of month +1
      Groups                Days  Before  After  Change  Behavior  Mix  Margin  Verdict
      2024-01 to 2024-02     1-7   50.0%  25.0%   -25.0     -25.0  0.0    68.5  too few
      2024-03             outage
      2024-01 to 2024-04   15-28   25.0%  50.0%   +25.0     +25.0  0.0    68.5  too few
      2024-05             outage
      The verdict is on Behavior alone. By chance, about one row in 20 goes beyond its Margin.

      Sources: 2024-01 to 2024-04
      Source  Share before  Share after  Active before  Active after
      ads           100.0%       100.0%     25.0% of 4    50.0% of 4

      """
  })
}

test "verdicts are for weeks and months, at any age, whatever --periods says" with scenarios {
  with_no_customers(() => {
    add_rows("s", 1, 2, "2024-01-01,ads")
    add_rows("s", 3, 4, "2024-01-08,ads")
    add_rows("s", 5, 5, "2024-01-15,ads")
    add_rows("a", 1, 1, "2024-01-16")
    add_rows("a", 2, 2, "2024-01-08")
    add_rows("a", 2, 2, "2024-01-17")
    add_rows("a", 3, 4, "2024-01-23")
    add_rows("a", 5, 5, "2024-01-22")

    outcome = run_command("s a --through 2024-01-23 --age 2 --periods 1 --verdict")
    expect outcome.exit_code == 0
    expect outcome.stdout == """
      Verdict: the share active on the same days of week +2
      Groups                   Days  Before   After  Change  Behavior  Mix  Margin  Verdict
      2024-W01 to 2024-W02  Mon-Tue   50.0%  100.0%   +50.0     +50.0  0.0    86.6  too few
      The verdict is on Behavior alone. By chance, about one row in 20 goes beyond its Margin.

      Sources: 2024-W01 to 2024-W02
      Source  Share before  Share after  Active before  Active after
      ads           100.0%       100.0%     50.0% of 2   100.0% of 2

      Verdict: the share active on the same days of month +2
      No two groups can be compared at that age.

      """
  })
}

test "verdicts with no figures have no Sources table, and still have warnings" with scenarios {
  with_no_customers(() => {
    add_rows("s", 1, 1, "2024-01-05,ads")
    add_rows("s", 2, 2, "2024-02-05,ads")
    add_rows("a", 1, 1, "2024-02-02")
    add_rows("a", 2, 2, "2024-03-02")

    outcome = run_command("s a --through 2024-03-03 --by month --verdict")
    expect outcome.exit_code == 0
    expect outcome.stderr.contains("so check --through")
    expect outcome.stdout == """
      Verdict: the share active on the same days of month +1
      Groups   Days  Before  After  Change  Behavior  Mix  Margin  Verdict
      2024-02  open
      The verdict is on Behavior alone. By chance, about one row in 20 goes beyond its Margin.

      """
  })
}

test "one tester doesn't turn a new source's mix into behavior" with scenarios {
  with_no_customers(() => {
    add_rows("s", 1, 1000, "2024-01-01,web")
    add_rows("s", 1001, 2000, "2024-02-01,web")
    add_rows("s", 2001, 3000, "2024-02-01,tv")
    add_rows("s", 3001, 3001, "2024-01-01,tv")
    add_rows("a", 1, 500, "2024-02-02")
    add_rows("a", 1501, 2100, "2024-03-02")
    add_rows("a", 3001, 3001, "2024-02-02")

    command = "s a --through 2024-03-31 --by month"
    expect rows_of(run_command(command).stdout).last()
      == "2024-01 to 2024-02 50.0% 30.0% -20.0 0.0 -20.0"
    expect rows_of(run_command("{command} --verdict").stdout)
      == ["2024-01 to 2024-02 1-28 50.0% 30.0% -20.0 0.0 -20.0 3.4 unclear"]
  })
}

test "a source that's barely in a group still counts in every other figure" with scenarios {
  with_no_customers(() => {
    add_rows("s", 1, 100, "2024-01-01,web")
    add_rows("s", 101, 101, "2024-01-01,tv")
    add_rows("s", 201, 300, "2024-02-01,web")
    add_rows("s", 301, 400, "2024-02-01,tv")
    add_rows("a", 51, 101, "2024-02-02")
    add_rows("a", 251, 310, "2024-03-02")

    outcome = run_command("s a --through 2024-03-31 --by month --verdict")
    expect outcome.exit_code == 0
    expect outcome.stdout == """
      Verdict: the share active on the same days of month +1
      Groups              Days  Before  After  Change  Behavior    Mix  Margin  Verdict
      2024-01 to 2024-02  1-28   50.5%  30.0%   -20.5       0.0  -20.5    10.5  unclear
      The verdict is on Behavior alone. By chance, about one row in 20 goes beyond its Margin.

      Sources: 2024-01 to 2024-02
      Source  Share before  Share after  Active before  Active after
      tv              1.0%        50.0%    100.0% of 1  10.0% of 100
      web            99.0%        50.0%   50.0% of 100  50.0% of 100

      """
  })
}

test "a source with exactly a tenth of its share isn't barely there" with scenarios {
  with_no_customers(() => {
    add_rows("s", 1, 38, "2024-01-01,web")
    add_rows("s", 39, 40, "2024-01-01,tv")
    add_rows("s", 101, 120, "2024-02-01,web")
    add_rows("s", 121, 140, "2024-02-01,tv")
    add_rows("s", 201, 239, "2024-03-01,web")
    add_rows("s", 240, 241, "2024-03-01,tv")
    add_rows("a", 20, 40, "2024-02-02")
    add_rows("a", 111, 124, "2024-03-02")
    add_rows("a", 214, 241, "2024-04-02")

    outcome = run_command("s a --through 2024-04-30 --by month --verdict")
    expect outcome.exit_code == 0
    expect outcome.stdout == """
      Verdict: the share active on the same days of month +1
      Groups              Days  Before  After  Change  Behavior    Mix  Margin  Verdict
      2024-01 to 2024-02  1-28   52.5%  35.0%   -17.5     -22.0   +4.5    27.0  unclear
      2024-02 to 2024-03  1-28   35.0%  68.3%   +33.3     +12.1  +21.2    19.5  unclear
      The verdict is on Behavior alone. By chance, about one row in 20 goes beyond its Margin.

      Sources: 2024-02 to 2024-03
      Source  Share before  Share after  Active before  Active after
      tv             50.0%         4.9%    20.0% of 20   100.0% of 2
      web            50.0%        95.1%    50.0% of 20   66.7% of 39

      """
  })
}

test "a source with 30 customers isn't barely there, though one with 29 may be" with scenarios {
  with_no_customers(() => {
    add_rows("s", 1, 370, "2024-01-01,web")
    add_rows("s", 371, 400, "2024-01-01,tv")
    add_rows("s", 401, 404, "2024-02-01,web")
    add_rows("s", 405, 440, "2024-02-01,tv")
    add_rows("s", 501, 871, "2024-03-01,web")
    add_rows("s", 872, 900, "2024-03-01,tv")
    add_rows("a", 351, 394, "2024-02-02")
    add_rows("a", 404, 413, "2024-03-02")
    add_rows("a", 835, 891, "2024-04-02")

    outcome = run_command("s a --through 2024-04-30 --by month --verdict")
    expect outcome.exit_code == 0
    expect outcome.stdout == """
      Verdict: the share active on the same days of month +1
      Groups              Days  Before  After  Change  Behavior    Mix  Margin  Verdict
      2024-01 to 2024-02  1-28   11.0%  25.0%   +14.0     -16.8  +30.8    16.9  unclear
      2024-02 to 2024-03  1-28   25.0%  14.3%   -10.7      -7.7   -3.0    15.6  unclear
      The verdict is on Behavior alone. By chance, about one row in 20 goes beyond its Margin.

      Sources: 2024-02 to 2024-03
      Source  Share before  Share after  Active before  Active after
      tv             90.0%         7.3%    25.0% of 36   69.0% of 29
      web            10.0%        92.8%     25.0% of 4  10.0% of 371

      """
  })
}
