#!/usr/bin/env python3
"""The order of the activity file changes nothing that's printed, and hardly changes the time."""
from datetime import datetime, timedelta

from timing import run, run_about_as_fast, write

# Thirty accounts are each seen every 15 minutes for three years.
write("signups.csv", "customer,date,source", (f"c{number},2021-01-01,ads" for number in range(30)))
moments = [f"{datetime(2021, 1, 1) + timedelta(minutes=15 * at)}Z" for at in range(96 * 1095)]
rows = [f"c{number},{moment}" for moment in moments for number in range(30)]
write("oldest.csv", "customer,date", rows)
write("newest.csv", "customer,date", reversed(rows))

options = "--through 2023-12-31 --by month --min-visits 100"
printed, seconds = run(f"signups.csv oldest.csv {options}")
assert run_about_as_fast(f"signups.csv newest.csv {options}", seconds) == printed
