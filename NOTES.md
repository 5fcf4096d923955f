# Notes

## Open questions about the spec
None.

## Rules that must always hold
1. A week or month that isn't over, or in which tracking was down, never counts as a customer leaving.
2. Everybody who could be fully observed is counted as staying, lapsing, returning or still away.
3. Each customer belongs to exactly one starting group, and each day is in exactly one week and one month, across New Year too.
4. A customer counts at most once in a period, and each member of the two groups counts exactly once in a row of `--verdict`. Duplicate records and the order of rows change no figure and no warning.
5. Behavior and mix add up to the change that's shown. A different mix of sources alone is never blamed on behavior or called `worse` or `better`, and changed behavior alone is never blamed on the mix.
6. Neither writing a source with capitals nor splitting an outage into a row for each day changes anything that's printed.
7. No table leaves out a source without saying so.
8. A possible outage that's listed as it was printed is no longer reported, so long as its source is spelled as in the sign-ups.
9. A row of `--verdict` rests only on the days that it lists, and on those every member of both groups was tracked, each in their own group's period. Activity on any other day never changes it.
10. Raising `--min-visits` never raises a figure in the retention table. It changes no warning, nor which cells and rows say `open` or `outage`.

## Other rules
These are the rules that neither SPEC.md nor README.md gives.

### Sign-ups and activity
- Years run from 1 to 9999, as Python's do. A placeholder sign-up date, such as 0001-01-01, is taken as real.
- Sign-ups are taken to be complete even during an outage. One after `--through` still joins its starting group, and is counted as new if its period has begun.
- Activity before a customer's sign-up changes no figure.
- Timestamps are compared to the nanosecond. A plain date and a timestamp are two visits, even at midnight.
- Ids and sources are trimmed of every kind of space.
- Two sources are the same only if their lower cases are. So `STRASSE` and `straße` are two, as are the Turkish `IŞIK` and `ışık`.

### Outages
- An outage covers the whole UTC days of its start and its end, even if it ends at midnight. It has no allowance: one hour leaves out its whole week and its whole month, or with `--verdict`, its whole part of each.
- The outages file spells a source as the sign-ups do. A message writes a quote, a backslash or a control character as `\x22` or the like, and cuts a name at 1,000 bytes, and that spelling is refused as an unknown source.
- To tell whether an outage ends before it starts, two timestamps are compared as moments, and may be equal. If either end is a plain date, the days are compared.

### Tables
- If `--min-visits` is above 1, the output begins with `Active means at least N visits.` and a blank line, once for the whole run.
- Without `--verdict`, a group is compared with the one before it, at the same age, even when a source is hidden and however few customers are left. If either would have nobody, it's compared with the latest group that it can be.
- A source that's barely in a group adds this to mix: its share times its retention after, less the same before.
- Of behavior and mix, the smaller is rounded and the larger takes the rest, so it may be off by 0.15 points.
- Margin is 200 times the square root of the sum of w² × p × (1 − p) × (1/m + 1/n), to the nearest tenth. If that's 0.0, it's 0.1, both as printed and for the verdict. The sum is over the sources that are more than barely in both groups: m and n are a source's customers, w is the mean of its shares, and p is the share of those m + n who were active.

### Warnings
- The warnings about the files come once, whatever `--by` says: unknown ids, then an empty or unfinished last day, then possible outages. After them come empty periods and then inactive groups, for the weeks and then for the months, if they're shown.
- The longest possible outage comes first, then the earliest, then everybody's, then the sources' by name.
- In the warning of inactive groups, a group's next period is always +1, whatever `--age` says, and a record counts even if it's from an outage.

### Refusals
- A `--through` day that isn't over yet is refused, even for made-up data.
- An option that's given twice is refused, so all outages go in one file. A bad `--periods` is refused even with `--verdict`.
- A bad row, a file with no header, two columns with a name that the tool reads, an outage that ends before it starts, and an outage of a source that no customer has all stop the run. Skipping one could make a false drop.
- The exit code is 1 for a bad file or lost output, and 2 for a bad command line.
