# Reviews

## 2027-01-08, at 0a21092 (after `--min-visits`)
One bug, in speed. I found no figure that breaks the rules in SPEC.md, README.md or NOTES.md.

### What I tried
- 600 random data sets against my own model in exact fractions, by week and by month, with and without `--verdict`, and with `--min-visits` up to 5. They had duplicates, zones, repeated sign-ups, listed and unlisted outages, and New Years. Every table agreed, and so did the dates of the possible outages.
- Odd files: byte-order marks, CR and CR LF, other encodings, stray quotes, rows inside a quoted cell, control characters, and files that were empty, doubled, swapped or cut short.
- Odd dates, the years 1 and 9999, and the smallest and largest value of each option that takes a number.
- Pipes, a link, a file replaced during the run, a full disk, and the program's output as its input.
- README.md's three examples, a million customers (3 seconds), and the gaps below.

### Bugs
**1. `--min-visits 100` takes minutes on three million records, unless they're oldest first.** This makes 30 accounts that are each seen every 15 minutes for three years:

```python
from datetime import datetime, timedelta
open("s.csv", "w").write("customer,date,source\n" + "".join(f"c{c},2021-01-01,ads\n" for c in range(30)))
rows = [f"c{c},{datetime(2021, 1, 1) + timedelta(minutes=15 * i)}Z\n" for i in range(96 * 1095) for c in range(30)]
open("oldest.csv", "w").writelines(["customer,date\n"] + rows)
open("newest.csv", "w").writelines(["customer,date\n"] + rows[::-1])
```

    tmp/main s.csv newest.csv --through 2023-12-31 --by month --min-visits 100

- Right: a few seconds. README.md allows any order of rows, and oldest.csv gives the same output in 1.7 seconds.
- Seen: 211 seconds, or 108 with the rows shuffled. Newest first, it's 42 seconds with N = 50, 18 with 30, and 0.9 with 3.
- README.md knew of this only for a "very high" N, and gave 0.2 seconds for 100. But 100 visits a month is a fair bar for a company's account, and many exports are newest first.

### For the owner to decide
Each of these follows the written rules, but could hurt a user. The worst come first.

1. **Missing activity can be a drop with no warning.** Should a large group with no later activity at all get one? That would catch the first two cases.
   - Keep the first 90% of the lines of the demo's activity.csv. With `--by month --verdict`, February's 5,000 customers are 0.0% active, and the last two rows are `worse`.
   - Give the demo's signups.csv as both files, as if only sign-up events had been exported. Retention is 0.0%.
   - Drop every other record from March 1 on. February's row goes from +0.9 `unclear` to -8.0 `worse`.
2. **Listing a tiny source's outage silences the warning for everybody.** Take 100 customers from ten sources, a third of them active each day, and an unlisted gap from 2024-02-05 to 02-10. It's reported. Now list an outage from January to March for an eleventh source, which has one customer. The warning goes, and the week still shows 30.0% in place of 100.0%.
3. **When in the month people sign up is called behavior.** Everybody comes on just the ten days after signing up. 700 sign up on January 25 to 31, as after a launch, and 700 on February 1 to 28. The row has Behavior -67.9, Margin 5.1, `worse`. README.md's limits name only the length of the month.
4. **Rounding alone can still give a verdict.** Before, 39 of 15,000 from ads are active, and 53 of 5,000 from web. After, it's 59 of 10,000 and 30 of 10,000. The exact Behavior is -0.079, well within the exact Margin of 0.139. They print as -0.2 and 0.1, so the row is `worse`. The ticket's floor of 0.1 doesn't reach this case.
5. **Three records with one plain date are one visit** (the open question in NOTES.md). With `--min-visits 3` that customer isn't active, and nothing says that records were merged. The other way round, one visit that's exported both as a date and as a timestamp counts twice.
6. **"About one row in 20" is too low if the sources are tiny.** With 140 sign-ups a week and nothing changing, 44 of 1,000 rows were `worse` or `better` with 3 sources. It was 76 with 70 sources, and 140 with 140.
7. **Groups that share no source get the smallest Margin.** 60.0% of 1,000 from `ads`, and then 10.0% of 1,000 from `paid`, is Behavior 0.0, Margin 0.1, `unclear`, though no behavior was compared.
8. **Two sources can look the same.** `café` with a combining accent is apart from `café` without one, so it escapes the other's outage, and shows 0.0%.
9. **Placeholder sign-ups flood the tables.** 20,000 of them dated 0001-01-01 make the demo print 130,000 lines, in 16 seconds.
