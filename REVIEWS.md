# Reviews

## 2027-01-08, at 0a21092 (after `--min-visits`)
One bug, in speed. I found no figure that breaks the rules in SPEC.md, README.md or NOTES.md.

### What I tried
- 600 random data sets against my own model in exact fractions, by week and by month, with and without `--verdict`, and with `--min-visits` up to 5. They had duplicates, zones, repeated sign-ups, listed and unlisted outages, and New Years. Every table agreed, and so did the dates of the possible outages.
- Odd files: byte-order marks, CR and CR LF, other encodings, stray quotes, rows inside a quoted cell, control characters, and files that were empty, doubled, swapped or cut short.
- Odd dates, the years 1 and 9999, and the smallest and largest value of each option that takes a number.
- Pipes, a link, a file replaced during the run, a full disk, and the program's output as its input.
- README.md's three examples, a million customers (3 seconds), and the gaps below.

### Bugs
**1. `--min-visits 100` takes minutes on three million records, unless they're oldest first.** This makes 30 accounts that are each seen every 15 minutes for three years:

```python
from datetime import datetime, timedelta
open("s.csv", "w").write("customer,date,source\n" + "".join(f"c{c},2021-01-01,ads\n" for c in range(30)))
rows = [f"c{c},{datetime(2021, 1, 1) + timedelta(minutes=15 * i)}Z\n" for i in range(96 * 1095) for c in range(30)]
open("oldest.csv", "w").writelines(["customer,date\n"] + rows)
open("newest.csv", "w").writelines(["customer,date\n"] + rows[::-1])
```

    tmp/main s.csv newest.csv --through 2023-12-31 --by month --min-visits 100

- Right: a few seconds. README.md allows any order of rows, and oldest.csv gives the same output in 1.7 seconds.
- Seen: 211 seconds, or 108 with the rows shuffled. Newest first, it's 42 seconds with N = 50, 18 with 30, and 0.9 with 3.
- README.md knew of this only for a "very high" N, and gave 0.2 seconds for 100. But 100 visits a month is a fair bar for a company's account, and many exports are newest first.

### For the owner to decide
Each of these follows the written rules, but could hurt a user. The worst come first.

1. **Missing activity can be a drop with no warning.** Should a large group with no later activity at all get one? That would catch the first two cases.
   - Keep the first 90% of the lines of the demo's activity.csv. With `--by month --verdict`, February's 5,000 customers are 0.0% active, and the last two rows are `worse`.
   - Give the demo's signups.csv as both files, as if only sign-up events had been exported. Retention is 0.0%.
   - Drop every other record from March 1 on. February's row goes from +0.9 `unclear` to -8.0 `worse`.
2. **Listing a tiny source's outage silences the warning for everybody.** Take 100 customers from ten sources, a third of them active each day, and an unlisted gap from 2024-02-05 to 02-10. It's reported. Now list an outage from January to March for an eleventh source, which has one customer. The warning goes, and the week still shows 30.0% in place of 100.0%.
3. **When in the month people sign up is called behavior.** Everybody comes on just the ten days after signing up. 700 sign up on January 25 to 31, as after a launch, and 700 on February 1 to 28. The row has Behavior -67.9, Margin 5.1, `worse`. README.md's limits name only the length of the month.
4. **Rounding alone can still give a verdict.** Before, 39 of 15,000 from ads are active, and 53 of 5,000 from web. After, it's 59 of 10,000 and 30 of 10,000. The exact Behavior is -0.079, well within the exact Margin of 0.139. They print as -0.2 and 0.1, so the row is `worse`. The ticket's floor of 0.1 doesn't reach this case.
5. **Three records with one plain date are one visit** (the open question in NOTES.md). With `--min-visits 3` that customer isn't active, and nothing says that records were merged. The other way round, one visit that's exported both as a date and as a timestamp counts twice.
6. **"About one row in 20" is too low if the sources are tiny.** With 140 sign-ups a week and nothing changing, 44 of 1,000 rows were `worse` or `better` with 3 sources. It was 76 with 70 sources, and 140 with 140.
7. **Groups that share no source get the smallest Margin.** 60.0% of 1,000 from `ads`, and then 10.0% of 1,000 from `paid`, is Behavior 0.0, Margin 0.1, `unclear`, though no behavior was compared.
8. **Two sources can look the same.** `café` with a combining accent is apart from `café` without one, so it escapes the other's outage, and shows 0.0%.
9. **Placeholder sign-ups flood the tables.** 20,000 of them dated 0001-01-01 make the demo print 130,000 lines, in 16 seconds.

## 2027-01-08, at f71ab39 (a second look, with the same code)
One more bug, again in speed. I found no figure that breaks the written rules.

### What I tried
- Long outages files, and the same outages written in different ways.
- The call to Python: a `calendar.py` in the current folder or on `PYTHONPATH`, another zone and locale, and a bad `PATH`, `HOME` or `TMPDIR`. Also the program moved, reached by a link, run 16 times at once, and paused for 70 seconds. The tables never changed.
- Closed standard streams, 2,000 columns, huge cells, 300,000 sources, and `--periods 1000000` with a sign-up in the year 1.
- Greek and Turkish capitals in sources, and pasting a warning's source into the outages file. Of eight odd names, only one with a direction mark was refused, since the warning escapes it.
- Where two rules meet, as in the cases for the owner below.

### Bugs
**1. A million customers take minutes if the outages file has many rows, even with `--verdict`.** This makes five years of data from 999 sources, with three million records:

```python
from datetime import date, timedelta
D = [str(date(2019, 1, 7) + timedelta(i)) for i in range(2000)]
def write(name, head, rows): open(name, "w").write(head + "\n" + "\n".join(rows) + "\n")
write("s.csv", "customer,date,source", (f"c{c},{D[c % 1820]},campaign{c % 999}" for c in range(10**6)))
write("a.csv", "customer,date", (f"c{c},{D[c % 1820 + k]}" for c in range(10**6) for k in (1, 8, 30)))
write("one.csv", "start,end", [f"{D[0]},{D[1455]}"])
write("daily.csv", "start,end", (f"{d},{d}" for d in D[:1456]))
write("blank.csv", "start,end", (f"{d},{d}" for d in D[45:1820:91]))
write("by_source.csv", "start,end,source", (f"{d},{d},campaign{s}" for d in D[45:1820:91] for s in range(999)))
write("weekly.csv", "start,end", (f"{d},{d}" for d in D[6:1820:7]))
```

    tmp/main s.csv a.csv --through 2023-12-31 --outages daily.csv --verdict

| Outages | Rows | Seconds |
|-|-|-|
| one.csv: the first four years | 1 | 7 |
| daily.csv: the same, with a row for each day | 1,456 | **129** |
| blank.csv: one day in each quarter | 20 | 8 |
| by_source.csv: the same, with a row for each source | 19,980 | **392** |
| weekly.csv: every Sunday | 260 | 38 |

- Right: seconds. The two files of each pair mean the same, and give the same output, byte for byte. A query for untracked days, or for untracked days and sources, would give the long form.
- Seen: the times above. Without `--verdict`, daily.csv takes 150 seconds against one.csv's 15.
- README.md warns only of an outage that lasts for years, and says that `--verdict` then takes about 2 seconds. It sets no limit on the number of outages.

### For the owner to decide
None of these breaks a written rule, but each could hurt a user. The worst come first.

1. **East of UTC, an unfinished day can give `worse`, with no warning.** 100 customers sign up on 2024-01-01, and 100 on 01-08. All come on every later day: 40 of each group at `08:00:00+09:00`, and the rest at noon. The export is complete through January 15 in Tokyo. `--through 2024-01-15 --by week --verdict` shows 100.0% and then 60.0%, `worse`, since the UTC day had nine hours to run. README.md says that timestamps count in UTC, but its line on `--through` doesn't mention UTC, nor does `--help`.
2. **One customer can turn mix into behavior, and give `worse`.** January and February each have 1,000 from web, half of them active. February also has 1,000 from a new source, tv, 100 of them active. `--verdict` gives Behavior 0.0, Mix -20.0, `unclear`. Add one active tv customer to January, such as a tester. Now it's Behavior -22.5, Mix +2.5, Margin 15.5, `worse`. Should `too few` look at each source too?
3. **With `--min-visits`, the usual tables show drops where nobody's habits changed.** README.md warns of neither of these.
   - A short month: 100 customers from December 2022 come every third day, staggered. With N = 10, January is 100.0%, February 34.0% and March 100.0%, and 66 of them lapse.
   - New customers: 100 come daily. In February 400 more sign up, who come once a month. With N = 3, March's Kept falls from 100.0% to 20.0%, though no regular left.
4. **A column headed `Source`, or ` source`, turns one source's outage into everybody's.** It's ignored as another column, with no warning. With that header in the demo's outages.csv, January's Unobserved goes from 7,409 to 25,000, and December's comparisons vanish.
5. **`--verdict` prints a rate when nobody could have reached N.** With plain dates, `--by week --min-visits 3` and `--through` a Tuesday, a group that comes every day and a group that never comes are both 0.0%. The row is `unclear`, with a Margin of 0.1. A day later it's -100.0, `worse`.
6. **A later sign-up with a blank source wins on the same day.** 100 sign up from `app` at 09:00, and 15 of them are logged again at 17:00 with no source. Those 15 become `(none)`, so in a listed week-long outage of `app` they count as lapsed.
7. **A row of over 1 MiB stops the run,** even if the long cell is in a column that's ignored. The message is clear, but README.md doesn't give the limit.
