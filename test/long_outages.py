#!/usr/bin/env python3
"""A long list of outages takes about as long as a short one, and prints the same if it means the same.

usage: long_outages.py [CUSTOMERS]
"""
import random
import sys
from datetime import date, timedelta

from timing import run, run_about_as_fast, write

CUSTOMERS = range(int(sys.argv[1]) if len(sys.argv) > 1 else 100_000)
SOURCES = [f"campaign{number}" for number in range(999)]
DAYS = [str(date(2019, 1, 7) + timedelta(at)) for at in range(2000)]


def write_customers(batch):
    """They sign up over five years, `batch` at a time from one source, and each comes back three times."""
    joined = [(c, c // batch % 1820, SOURCES[c // batch % 999]) for c in CUSTOMERS]
    write("signups.csv", "customer,date,source", (f"c{c},{DAYS[day]},{source}" for c, day, source in joined))
    write("activity.csv", "customer,date", (f"c{c},{DAYS[day + wait]}" for c, day, _ in joined for wait in (1, 8, 30)))


def by_day(outages):
    return [(day, day, source) for first, last, source in outages for day in range(first, last + 1)]


def by_source(outages):
    return [(first, last, each) for first, last, source in outages for each in ([source] if source else SOURCES)]


def command(outages, flag):
    write("outages.csv", "start,end,source", (f"{DAYS[first]},{DAYS[last]},{source}" for first, last, source in outages))
    return f"signups.csv activity.csv --outages outages.csv --through 2023-12-31 {flag}"


four_years = [(0, 1455, "")]
twenty_days = [(day, day, "") for day in range(45, 1820, 91)]
sundays = [(day, day, "") for day in range(6, 1820, 7)]

write_customers(batch=1)
for flag in "--verdict", "":
    printed, seconds = run(command(twenty_days, flag))
    assert run_about_as_fast(command(by_source(twenty_days), flag), seconds) == printed

    printed = run_about_as_fast(command(four_years, flag), seconds)
    assert run_about_as_fast(command(by_day(four_years), flag), seconds) == printed

    run_about_as_fast(command(sundays, flag), seconds)

# Any outages may be written in any of these ways. With 20 at a time, each source is also searched
# for possible outages.
write_customers(batch=20)
rng = random.Random(1)
for flag in "--verdict", "":
    _, seconds = run(command([], flag))
    for count, max_days, sources in (200, 2, [""]), (2000, 170, SOURCES), (50_000, 3, SOURCES):
        starts = [rng.randrange(1820) for _ in range(count)]
        outages = [(start, start + rng.randrange(max_days), rng.choice(sources)) for start in starts]
        split = by_day(by_source(outages))
        forms = outages, outages * 3, rng.sample(split, len(split))
        assert len({run_about_as_fast(command(form, flag), seconds) for form in forms}) == 1, (flag, count)
