# Notes

## Open questions about the spec
None.

## Rules that must always hold
1. A week or month that isn't over, or in which tracking was down, never counts as a customer leaving.
2. Everybody who could be fully observed is counted as staying, lapsing, returning or still away.
3. Each customer belongs to exactly one starting group.
4. A customer counts at most once in a period, and duplicate activity records change nothing.
5. Each day is in exactly one week and one month, across New Year too.
6. Behavior and mix add up to the change that's shown. A different mix of sources alone is never blamed on behavior, and changed behavior alone is never blamed on the mix.
7. Whether a source is written with capitals changes nothing that's printed.
8. No table leaves out a source without saying so.
9. A possible outage that's listed as it was printed is no longer reported, so long as its source is spelled as in the sign-ups. Duplicate records, the order of rows and `--min-visits` change no warning.
10. A row of `--verdict` rests only on the days that it lists, and on those every member of both groups was tracked, each in their own group's period. Activity on any other day never changes it.
11. Each member of the two groups counts exactly once in such a row, however many records they have.
12. A different mix of sources alone is never called `worse` or `better`.
13. Raising `--min-visits` never raises a figure in the retention table.
14. `--min-visits` never changes which cells and rows say `open` or `outage`.
15. Splitting an outage into a row for each day changes nothing that's printed.

## Other rules
- Days are UTC days. For another zone, give plain dates in that zone.
- `--through` is required. A day that isn't over yet is refused, even for made-up data.
- A customer with several sign-ups keeps the earliest, and only the day counts. On the same day, the source that sorts first wins.
- A placeholder sign-up date, such as 0001-01-01, is taken as real.
- Activity before a customer's sign-up changes no figure.
- In every table, a customer is active in their starting period, and in any other in which they made at least `--min-visits` visits. With `--verdict`, it takes that many over all of the row's days together.
- Each record is a visit, unless it's a duplicate: it has the same customer as another, and the same plain date or the same moment, to the nanosecond, in any zone, whatever the other columns say. A plain date and a timestamp are two visits, even at midnight.
- If `--min-visits` is above 1, the output begins with `Active means at least N visits.` and a blank line, once for the whole run.
- The warning that activity stops early comes when there's activity before the `--through` day and none on it, whatever comes after. So a quiet last day sets it off too.
- Possible outages are printed once, whatever `--by` says, after the warning that activity stops early or that the last day is unfinished, and before those of empty weeks and months. The longest comes first, then the earliest, then everybody's, then the sources' by name.
- The warning of groups with no activity after sign-up comes just after that of empty weeks or months, for each kind that's shown. A group's next period is always +1, whatever `--age` says, and a record counts even if it's from an outage.
- A sign-up after `--through` still joins its starting group, and is counted as new if its period has begun.
- Sign-ups are taken to be complete even during an outage.
- An outage has no allowance: one hour leaves out its whole week and its whole month, or with `--verdict`, its whole part of each.
- An outage may name one source, and otherwise hides everybody. A group that's partly hidden gets no rate in the retention table, however few are hidden.
- An outage covers the whole UTC days of its start and its end, even if it ends at midnight.
- Ids and sources are trimmed of every kind of space. A blank source in the sign-ups is called `(none)`.
- Two sources are the same only if their lower cases are. So `STRASSE` and `straße` are two, as are the Turkish `IŞIK` and `ışık`.
- The outages file spells a source as the sign-ups do. A message writes a quote, a backslash or a control character as `\x22` or the like, and cuts a name at 1,000 bytes, and that spelling is refused as an unknown source.
- A bad row, a file with no header, two columns with a name that the tool reads, an outage that ends before it starts, and an outage of a source that no customer has all stop the run. Skipping one could make a false drop.
- To tell whether an outage ends before it starts, two timestamps are compared as moments, to the nanosecond, and may be equal. If either end is a plain date, the days are compared.
- Years run from 1 to 9999, as Python's do.
- Without `--verdict`, a group is compared with the one before it, at the same age, even when a source is hidden and however few customers are left. If either would have nobody, it's compared with the latest group that it can be.
- A source that's barely in one of two groups, or not in it at all, counts wholly as mix: its share times its retention after, less the same before. README.md says what "barely" means.
- Of behavior and mix, the smaller is rounded and the larger takes the rest, so it may be off by 0.15 points.
- `--verdict` cuts a week into its seven days, and a month into days 1-7, 8-14, 15-21 and 22-28. A part is usable for a group if none of its days is after `--through`, or in an outage that applies to any member.
- With `--verdict`, each group but the first gets a row once its period has begun. It's compared with the latest earlier group that shares a usable part, on all that they share. If there's none, the row says `open` if its first part isn't over, or else `outage`, even if the outage was the earlier groups'.
- Margin is 200 times the square root of the sum of w² × p × (1 − p) × (1/m + 1/n), to the nearest tenth. If that's 0.0, it's 0.1, both as printed and for the verdict. The sum is over the sources that are more than barely in both groups: m and n are a source's customers, w is the mean of its shares, and p is the share of those m + n who were active.
- The verdict is `too few` if either group has under 30 customers. Otherwise it goes by the printed figures, and a Behavior that only equals the Margin is `unclear`.
- `--verdict` doesn't allow for the length of a month.
- With `--verdict`, `--periods` has no effect, though a bad value is still refused.
- An option that's given twice is refused, so all outages go in one file.
- The exit code is 1 for a bad file or lost output, and 2 for a bad command line. Warnings leave it 0.
