# Retention Without False Drops

This command shows how many of your customers come back, week by week and month by month. It's for a product manager who sees the newest figure fall and needs to know whether customers are really leaving.

A fall often has another cause. The month may not be over, tracking may have been down, or more customers may have come from a source whose customers never stayed long. So the tables leave out unfinished periods and tracking outages, and they split each change into changed behavior and a changed mix of sign-up sources.

## The files that it reads
You give it two or three CSV files in UTF-8, each with a header. Their rows may be in any order.

| File | Columns | What a row says |
|-|-|-|
| Sign-ups | `customer`, `date`, `source` | This customer signed up on this date, and came from this source. |
| Activity | `customer`, `date` | This customer made a visit on this date. |
| Outages (optional) | `start`, `end` and optionally `source` | Tracking was down from the start to the end, both included, for the customers from this source. A blank source means everybody. |

- **Headers must match exactly,** and other columns are ignored. An outages column headed `Source` is ignored too, so its outages hide everybody.
- A date is `2021-01-31`, or an RFC 3339 timestamp, which counts on its day in UTC. For another zone, give plain dates in that zone.
- A customer who signs up twice keeps the earlier day. Of two sign-ups on one day, the source that sorts first wins. A blank source is called `(none)`, so it beats a name such as `app`.
- Customer ids keep their case, and sources are put in lower case, by Unicode's rules. Two ways of encoding an accent make two sources.
- If your activity starts later than your sign-ups, list that time as an outage.
- A row may have 1 MiB at most.

## Run it
Building needs Stet, Python 3.11 or later and a C compiler. From the top of the project, these commands build the program, make up the three files, and print the monthly tables. `--through` is the last day whose activity is complete.

    stet build
    python3 demo/make_data.py tmp/demo
    tmp/main tmp/demo/signups.csv tmp/demo/activity.csv --outages tmp/demo/outages.csv --through 2021-03-10 --by month

```text
Retention: the share of each starting group that's active, by months since sign-up
Group    Customers      +1      +2      +3      +4      +5     +6    +7
2020-08       5000   60.4%   44.0%  outage   24.1%  outage  13.8%  open
2020-09       5000   62.3%  outage   32.2%  outage   17.9%   open
2020-10       5000  outage   43.8%  outage   23.6%    open
2020-11       5000   61.8%  outage   31.4%    open
2020-12       5000  outage   42.8%    open
2021-01       5000   44.1%    open
2021-02       5000    open
2021-03       1563
open: the month isn't over. outage: tracking was down for some or all of the group.

Movement: what earlier customers did, compared with the month before
Period    New  Stayed  Lapsed  Returned  Still away  Unobserved    Kept
2020-09  5000    3020    1980         0           0           0   60.4%
2020-10  5000    5053    2967       262        1718           0   63.0%
2020-11  5000       0       0         0           0       15000  outage
2020-12  5000       0       0         0           0       20000  outage
2021-01  5000    4600    3524       349        9118        7409  outage
2021-02  5000    4503    4700       352       12290        8155  outage
2021-03  1563       0       0         0           0       35000    open
Kept: stayed, out of stayed and lapsed. Unobserved: either month is open or had an outage.

Behavior or mix: changes in retention at month +1, in percentage points
Groups               Before  After  Change  Behavior    Mix
2020-08 to 2020-09    60.4%  62.3%    +1.9      +1.9    0.0
2020-09 to 2020-11    62.3%  61.8%    -0.5      -1.0   +0.5
2020-11 to 2020-12*   54.9%  55.6%    +0.7      +1.1   -0.4
2020-12 to 2021-01*   55.6%  38.6%   -17.0      -1.3  -15.7
*: a source that an outage hid in one group is left out of both.

Sources: 2020-12 to 2021-01*
Source  Share before  Share after  Retention before  Retention after
ads            28.1%        69.5%      27.4% of 999    27.4% of 2956
search         71.9%        30.5%     66.6% of 2554    64.1% of 1298
*: the shares leave out these hidden sources: referral
```

If you move the program, keep the folder main.foreign beside it.

### Reading the tables
- **Retention** follows each starting group, which is the customers who signed up in one month or week. Of August's 5,000, 60.4% were active a month later. Signing up counts as activity.
- **Movement** says how many of all the earlier customers stayed, lapsed, returned or are still away.
- **Behavior or mix** splits the change from one group to the next. Leaving out referrals, which an outage hid, January's group is 17.0 points down, but 15.7 of them come from having more sign-ups from ads. The split is Kitagawa's, and doesn't say whether a change is more than chance.
- **Sources** shows what's behind the newest of those changes.

A source is *barely in* a group if it has under 30 customers there, and its exact share of the other group is more than ten times its share of this one. Shares leave out hidden sources. Such a source counts wholly as mix, like one that's in only one group, so that one tester can't stand for a whole source. Its customers still count in every other figure. This misses a handful of customers whose share changes tenfold or less, and it hides any real change in the behavior of a source that's barely there.

### Options
The command is `tmp/main SIGNUPS ACTIVITY --through DATE`, followed by any of the other options.

| Option | Meaning |
|-|-|
| `--through DATE` | This is the last day whose activity is complete, and it's required. It's a UTC day, so an export that ends at midnight in Tokyo is complete only through the day before. |
| `--outages FILE` | Reads the outages from this file. |
| `--by week`, `--by month` | Prints just those tables, and not both. Weeks are ISO weeks. |
| `--periods N` | Follows each group for N periods. The default is 12. |
| `--age N` | Compares groups N periods after they signed up. The default is 1. |
| `--min-visits N` | Counts a customer as active only with N visits or more. N is a whole number, at least 1. The default is 1. |
| `--verdict` | Prints the verdicts in place of the usual tables. `--periods` then has no effect. |

## Is a drop real?
`--verdict` compares groups on the same days of their periods, and allows for chance. So it needn't wait for a month to end, and an outage loses only part of one.

    tmp/main tmp/demo/signups.csv tmp/demo/activity.csv --outages tmp/demo/outages.csv --through 2021-03-10 --by month --verdict

```text
Verdict: the share active on the same days of month +1
Groups                   Days  Before  After  Change  Behavior    Mix  Margin  Verdict
2020-08 to 2020-09       1-28   59.8%  60.7%    +0.9      +0.9    0.0     1.8  unclear
2020-09 to 2020-10        1-7   29.3%  28.8%    -0.5      -0.7   +0.2     1.8  unclear
2020-10 to 2020-11        1-7   28.8%  30.6%    +1.8      +1.7   +0.1     1.8  unclear
2020-11 to 2020-12  1-7,15-28   53.3%  53.5%    +0.2      +0.8   -0.6     1.9  unclear
2020-12 to 2021-01  1-7,15-28   53.5%  37.9%   -15.6      -0.1  -15.5     2.0  unclear
2021-01 to 2021-02        1-7   21.2%  22.1%    +0.9      +0.9    0.0     1.6  unclear
The verdict is on Behavior alone. By chance, about one row in 20 goes beyond its Margin.

Sources: 2021-01 to 2021-02
Source    Share before  Share after  Active before   Active after
ads              59.1%        59.1%  13.4% of 2956  14.0% of 2954
referral         14.9%        15.6%   34.6% of 746   36.3% of 779
search           26.0%        25.3%  31.4% of 1298  32.3% of 1267
```
January's fall of 15.6 points is nearly all mix, and the 0.1 from behavior is well within the margin. February's group already has a figure, from March 1 to 7.

A week's parts are its seven days, and a month's are days 1-7, 8-14, 15-21 and 22-28. A group can use a part if it's over, and no outage in it applies to any member. Each group is compared with the latest earlier one that shares such a part, on all that they share. If there's none, its row says `open` until its first part is over, and then `outage`.

Margin is two standard errors of Behavior, and at least 0.1. The verdict is `worse` or `better` if the printed Behavior goes beyond it, `unclear` if not, and `too few` if either group has under 30 customers.

A verdict has these limits:
- `unclear` doesn't mean unchanged. A real change may be too small to tell from chance.
- Holidays aren't allowed for.
- Nor is the length of a month. Those who sign up in a short one are a little newer in the next, which can give `worse` or `better` in very large groups.
- A group that signs up late in its period, as after a launch, can make the next one look `worse`.
- Chance gives more than one row in 20 if there are very many tiny sources. Rounding can tip a verdict when Margin is near 0.1.
- Before and After count who was active on the listed days. They don't mean that the others left, and rows with different days can't be compared.
- A source that's barely in one of the groups, or not in it at all, counts wholly as mix and adds nothing to Margin. So renaming a source hides a change in its behavior.

## Following the regulars
By default, one visit makes a customer active in a week or a month. With `--min-visits N` it takes N, in every table. Of August's group, 60.4% came back in September, but only 22.2% came three times.

    tmp/main tmp/demo/signups.csv tmp/demo/activity.csv --outages tmp/demo/outages.csv --through 2021-03-10 --by month --min-visits 3

The output begins like this:

```text
Active means at least 3 visits.

Retention: the share of each starting group that's active, by months since sign-up
Group    Customers      +1      +2      +3      +4      +5    +6    +7
2020-08       5000   22.2%   16.4%  outage    8.8%  outage  4.7%  open
2020-09       5000   21.5%  outage   12.7%  outage    6.2%  open
...
```
Signing up still makes a customer active in their starting period. With `--verdict`, it takes N visits over all of the row's days together. The warnings are the same whatever N is.

Each record in the activity file is a visit, but duplicates still change nothing. Two records are duplicates if they have the same customer, and the same plain date or the same moment in any zone, whatever their other columns say. **So several visits in a day need timestamps.** In a file of plain dates, N counts days.

With `--min-visits`, a short month or a wave of sign-ups can show as a drop, though nobody's habits changed. And a row of `--verdict` may have too few days for anybody to reach N.

## Warnings
The tool takes `--through` and the outages at their word, so missing activity looks like customers leaving. It prints six kinds of warning on standard error when it sees signs of that. No warning changes a table or the exit code.

**Unknown ids.** Some ids have activity but no sign-up, and are left out.

**An empty last day.** Customers have records before the `--through` day and none on it, whatever comes after. A quiet last day sets this off too.

**An unfinished last day.** The last day may be unfinished in UTC, though it's over where you are:

    retention: warning: activity on 2024-01-15 stops at 03:00 UTC, so check --through

The tool takes the latest timestamp on the `--through` day, and warns if 20 or more customers have a timestamp at a later time of day one week earlier. Days and times are in UTC. They're compared to the nanosecond, and printed with the seconds cut off. Plain dates, unknown ids and records from before the sign-up day are ignored, and outages and later records make no difference. This misses a last day with no timestamp, a week before that was quiet or untracked, and a day that's only partly cut off: one late record is enough to hold it back. A quiet evening can set it off.

**Possible outages.** Activity stops for some days, though no outage is listed:

    retention: warning: possible outage from 2021-01-12 to 2021-01-14 for the source referral

The tables still count those days until you list them as an outage. The tool looks at everybody, and at each source's customers:
- A day's count is how many of them have a record on it and signed up on an earlier day. After `--through` it's 0.
- A day is silent if its count is 0, it's after the first of them signed up and not after `--through`, and no listed outage on it applies to them. Any listed outage applies to everybody.
- A whole run of silent days is a possible outage if one of the two days before it, or of the two after it, has a count of 20 or more. A source's is left out if everybody has one with the same dates.

The ten longest are printed, and any others are counted. This misses gaps in thin data and tracking that's only partly down, and a silent weekend can set it off. Any listed outage, even a tiny source's, silences the possible outage for everybody on its days.

**Empty periods.** A week or a month has no activity at all, though earlier customers were tracked throughout it.

**Inactive groups.** An export that's cut off can lose a whole group's activity, so there's one warning for the weekly tables, and one for the monthly:

    retention: warning: monthly groups with no activity after sign-up: 1, the latest being 2021-02

It counts a starting group of 30 or more if no member has a record after their sign-up day, up to `--through`, and some member was tracked on some day of the group's next period. This misses smaller groups, and a group that lost only some of its records: one record is enough to hold it back. A group in which nobody really came back sets it off.

## What is proved and what is only tested
What's called proved here holds for every input, and Stet's compiler checks that. The proofs run from the rows that were read to the numbers that go into the tables. They take your files at their word: a customer is *tracked* on any day up to `--through` on which no listed outage applies to them. **So activity that's missing for any other reason still looks like customers leaving,** and there may be no warning. Nor do the proofs rule out a crash or a slow run.

**Proved of customers:**
- A customer who signs up twice keeps the earlier day. A sign-up or a visit changes no other customer.
- Neither a duplicate record of activity nor the order of the records changes anything.
- A customer is active in a period exactly if they signed up in it, or made at least `--min-visits` different visits in it.
- Each customer is in exactly one starting group, that of their sign-up, and counts at most once in a period.

**Proved of the tables:**
- Who was tracked in a period follows from just which days the outages cover, and for whom, however they're split into rows.
- A retention cell under +N is about the Nth period after the group's own. It has a figure exactly when every member was tracked on every day of it, and is `open` exactly when the period has begun and isn't over. Only those who made too few visits in it lower the figure.
- A movement row counts each earlier customer once. If they were tracked throughout both periods, they stayed, lapsed, returned or are still away, according to when they were active. Otherwise they're unobserved. `Kept` is `open` until the period is over, and then `outage` exactly if somebody was unobserved.
- With the same groups and records, raising `--min-visits` never raises a figure in the retention table. Nor does it change which cells and rows say `open` or `outage`, in any table.
- "Behavior or mix" compares a group with an earlier one at the same age. It leaves a source out of both exactly when its members in either weren't tracked throughout. Every other member counts once.
- Behavior and Mix add up to Change. If no source's retention changed, Behavior is 0, and if no source's share of the group changed, Mix is 0. Behavior is also 0 if the only sources whose retention changed are barely in one of the groups.
- Behavior and Mix are each within about 0.15 points of Kitagawa's formula, with any source that's barely in a group, or not in it, counted wholly as mix. Percentages are rounded to the nearest tenth.

**Proved of `--verdict`:**
- Each group but the first gets a row, oldest first, exactly when its period has begun. It's compared with the latest earlier group that shares a usable part, on exactly the parts that they share. If there's none, it's `open` until its first part is over, and then `outage`.
- On a row's days, every member of each group was tracked. Each counts once, in their source and in the totals, and is active exactly if they made enough visits on those days together.
- The verdict follows from the groups' sizes and the printed Behavior and Margin. If each source has exactly the same rate of activity in both groups, or is barely in one of them, it's never `worse` or `better`.
- Margin is at least 0.1. Its value is only tested, so it isn't proved that `worse` or `better` is more than chance.

**Proved of the warnings:**
- The warning of an empty last day is raised exactly when customers have records before the `--through` day and none on it.
- The warning of an unfinished last day is raised exactly when the rule under "Warnings" says so.
- A group counts as inactive exactly if the rule under "Warnings" says so, and that warning is raised exactly when some group does.
- The possible outages that are found are exactly those that the rule under "Warnings" gives, and none of them is already listed.

**Checked on every run:** Python's periods have no gap or overlap, and reach every sign-up and `--through`. It's proved that periods which pass have each of those days exactly once.

**Only tested:**
- Reading the files and the options, and handing them to the proved code, is only tested. That includes which day a timestamp is on, and which ids, sources and moments are the same, and so which records are duplicates.
- Python's `calendar` and `date.isocalendar` form the periods, and only tests show that those are the real weeks and months.
- Tests check which groups "Behavior or mix" pairs, and that it skips none. They also check which of Behavior and Mix takes the rounding, and the shares in the Sources table.
- The warnings of unknown ids and of empty periods are only tested, as is the rule that `--min-visits` changes no warning. So are the time that's printed for an unfinished last day, and the count and the latest of the inactive groups. For possible outages, tests check their order, that none comes twice, and the cut after ten.
- Tests check that splitting an outage into a row for each day changes nothing that's printed, and that neither the order of the activity nor a long list of outages makes a run slow.
- All printing is only tested. That covers which ages are shown, putting the numbers in their rows and columns, the wording of Days, the `*` mark with its list of hidden sources, and printing each warning that's raised, in the right words and order.

The tests compare every printed table and the warnings with a slow model (src/model.tests), on generated data. They take `--min-visits` from 1 to 4, and ages from 1 to 5, or to 4 with `--verdict`.

## Time and memory
A million customers with three million records over eight months take about 3 seconds and 420 MB. The time grows with customers times weeks: five years with 999 sources take about 6 seconds, or 3 with `--verdict`. A long list of outages adds little, even with a row for each day or each source. Thirty customers with 105,000 records each take about a second, in any order and with any `--min-visits`. Every record is kept in memory, at about 50 bytes each.

## Changing the program
Start at src/main.stet. Python forms the periods in src/periods.py, and the rest is Stet. Each module's tests are beside it, src/end_to_end/ has the tests of what the whole command prints, and the scripts in test/ try the built program on large files. NOTES.md has the rules that must always hold, and the smaller ones that this page leaves out.

To check a change, run `stet prove --thorough` and then `stet test --thorough --scripts`.
