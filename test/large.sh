#!/bin/sh
# Runs the built program, $PROGRAM, on the demo's data at a large size.
set -eu

python3 "$(dirname "$0")/../demo/make_data.py" . 30000

# Placeholder dates stretch the calendar as far as it goes.
printf 'early,0001-01-01,ads\nlate,9999-12-31,ads\n' >> signups.csv
"$PROGRAM" signups.csv activity.csv --outages outages.csv --through 2021-03-10 > once

# Nobody's behavior changes in this data, so January's drop has to be put down to the mix.
awk '/^2020-12 to 2021-01/ && $7 > -2 && $7 < 2 && $8 < -14 { found = 1 } END { exit !found }' once

# The weekly groups have every customer once, and so do the monthly ones.
customers=$(($(wc -l < signups.csv) - 1))
awk '/^Group /, /^open:/ { sum += $2 } /^open:/ { print sum; sum = 0 }' once > sums
printf '%s\n%s\n' "$customers" "$customers" | diff - sums

{ cat activity.csv; tail -n +2 activity.csv | sort -r; } > doubled.csv
"$PROGRAM" signups.csv doubled.csv --outages outages.csv --through 2021-03-10 > twice
cmp once twice

# If the demo's two outages aren't listed, both are found.
"$PROGRAM" signups.csv activity.csv --through 2021-03-10 --by month > unlisted 2> warnings
grep -q 'possible outage from 2020-11-09 to 2020-11-27 for everybody$' warnings
grep -q 'possible outage from 2021-01-12 to 2021-01-14 for the source referral$' warnings

# An export that's cut off loses all of February's customers.
head -n $(($(wc -l < activity.csv) * 9 / 10)) activity.csv > cut.csv
"$PROGRAM" signups.csv cut.csv --outages outages.csv --through 2021-03-10 --by month --verdict \
  > verdicts 2> warnings
grep -q 'monthly groups with no activity after sign-up: 1, the latest being 2021-02$' warnings

# With --verdict, neither outage loses a month, and March's first week is compared already.
"$PROGRAM" signups.csv activity.csv --outages outages.csv --through 2021-03-10 --verdict > verdicts
grep -Eq '^2020-09 to 2020-10 +1-7 ' verdicts
grep -Eq '^2020-12 to 2021-01 +1-7,15-28 .* unclear$' verdicts
grep -Eq '^2021-01 to 2021-02 +1-7 ' verdicts

"$PROGRAM" signups.csv doubled.csv --outages outages.csv --through 2021-03-10 --verdict > twice
cmp verdicts twice

# Out of 20,000 each, 10 active and then 9 are printed as 0.1% and 0.0%, which is just rounding.
{ echo customer,date,source; seq -f 'a%g,2024-01-01,ads' 20000; seq -f 'b%g,2024-01-08,ads' 20000; } > many.csv
{ echo customer,date; seq -f 'a%g,2024-01-08' 10; seq -f 'b%g,2024-01-15' 9; } > few.csv
"$PROGRAM" many.csv few.csv --through 2024-01-15 --by week --verdict > verdicts
grep -Eq ' 0\.1% +0\.0% +-0\.1 +-0\.1 +0\.0 +0\.1 +unclear$' verdicts

# Duplicates make nobody a regular. The demo's own records are all different, so awk can count them.
"$PROGRAM" signups.csv doubled.csv --outages outages.csv --through 2021-03-10 --by month \
  --min-visits 3 > regulars
stayed=$(awk -F, '$2 ~ /^2020-09/ && substr($1, 2) + 0 < 30000 && ++visits[$1] == 3' activity.csv | wc -l)
grep -Eq "^2020-09 +30000 +$((stayed)) " regulars
