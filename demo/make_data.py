"""Writes made-up signups.csv, activity.csv and outages.csv.

usage: make_data.py FOLDER [SIGNUPS_PER_MONTH]

Each source's odds of coming back never change, yet a naive table shows three drops: tracking is down
for most of November, an ad campaign starts in January, and the export ends on March 10.
"""
import calendar
import random
import sys
from datetime import date, timedelta
from pathlib import Path

THROUGH = date(2021, 3, 10)
MONTHS = [(2020, 8), (2020, 9), (2020, 10), (2020, 11), (2020, 12), (2021, 1), (2021, 2), (2021, 3)]
SOURCES = ["ads", "referral", "search"]
WEIGHTS_BY_YEAR = {2020: [20, 30, 50], 2021: [60, 15, 25]}
ODDS_OF_ANOTHER_VISIT = {"ads": 0.5, "referral": 0.92, "search": 0.85}
OUTAGES = [(date(2020, 11, 9), date(2020, 11, 27), ""), (date(2021, 1, 12), date(2021, 1, 14), "referral")]


def was_tracked(day, source):
    return not any(start <= day <= end and affected in ("", source) for start, end, affected in OUTAGES)


def visits(rng, day, source):
    while rng.random() < ODDS_OF_ANOTHER_VISIT[source]:
        day += timedelta(days=1 + int(rng.expovariate(1 / 12)))
        if day > THROUGH:
            return
        if was_tracked(day, source):
            yield day


def main(folder, per_month):
    rng = random.Random(1)
    folder.mkdir(parents=True, exist_ok=True)
    rows = [f"{start},{end},{source}\n" for start, end, source in OUTAGES]
    (folder / "outages.csv").write_text("start,end,source\n" + "".join(rows))

    with open(folder / "signups.csv", "w") as signups, open(folder / "activity.csv", "w") as activity:
        signups.write("customer,date,source\n")
        activity.write("customer,date\n")
        for number in range(per_month * len(MONTHS)):
            year, month = MONTHS[number // per_month]
            joined = date(year, month, rng.randint(1, calendar.monthrange(year, month)[1]))
            if joined > THROUGH:
                continue
            [source] = rng.choices(SOURCES, WEIGHTS_BY_YEAR[year])
            signups.write(f"c{number},{joined},{source}\n")
            activity.writelines(f"c{number},{day}\n" for day in visits(rng, joined, source))


if __name__ == "__main__":
    if len(sys.argv) not in (2, 3):
        sys.exit(__doc__)
    main(Path(sys.argv[1]), int(sys.argv[2]) if len(sys.argv) == 3 else 5000)
