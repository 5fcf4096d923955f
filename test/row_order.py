#!/usr/bin/env python3
"""The order of the activity file changes nothing that's printed, and hardly changes the time."""
import random
import re
from datetime import datetime, timedelta

from timing import run, run_about_as_fast, write

# Thirty accounts are each seen every 15 minutes for three years.
write("signups.csv", "customer,date,source", (f"c{number},2021-01-01,ads" for number in range(30)))
moments = [f"{datetime(2021, 1, 1) + timedelta(minutes=15 * at)}Z" for at in range(96 * 1095)]
rows = [f"c{number},{moment}" for moment in moments for number in range(30)]
write("oldest.csv", "customer,date", rows)
write("newest.csv", "customer,date", reversed(rows))

options = "--through 2023-12-31 --by month --min-visits 100"
printed, seconds = run(f"signups.csv oldest.csv {options}")
assert run_about_as_fast(f"signups.csv newest.csv {options}", seconds) == printed

# One customer comes every minute, and the export has the newest first.
write("signups.csv", "customer,date,source", ["bot,2021-01-31,ads"])
write("newest.csv", "customer,date", (f"bot,{datetime(2021, 3, 10) - timedelta(minutes=at)}Z" for at in range(300_000)))
(tables, _), _ = run("signups.csv newest.csv --through 2021-03-10 --by month --min-visits 3")
assert re.search(r"^2021-01 +1 +100\.0% +open$", tables.decode(), re.MULTILINE)

# One customer's records may be within a day or spread over centuries, in any order, with any N.
write("signups.csv", "customer,date,source", ["bot,2021-01-01,ads"])
rng = random.Random(1)
for step in timedelta(milliseconds=100), timedelta(minutes=5), timedelta(days=1):
    rows = [f"bot,{datetime(2023, 12, 31, 23) - step * at}Z" for at in reversed(range(200_000))]
    orders = {
        "oldest": rows,
        "newest": rows[::-1],
        "shuffled": rng.sample(rows, len(rows)),
        "halves_swapped": rows[100_000:] + rows[:100_000],
        "doubled": rows[::-1] + rows,
    }
    for order, ordered in orders.items():
        write(f"{order}.csv", "customer,date", ordered)

    command = "signups.csv {}.csv --through 2023-12-31 --by month --min-visits {}"
    _, seconds = run(command.format("oldest", 1))
    for min_visits in 1, 100, 200_000, 200_001:
        outputs = {run_about_as_fast(command.format(order, min_visits), seconds) for order in orders}
        assert len(outputs) == 1, (step, min_visits)
