"""The Python side of periods.stet: ISO weeks and calendar months."""
import calendar
from datetime import date, timedelta

from stet import Unit

EPOCH = date(1970, 1, 1)

Period = tuple[str, int, int]  # its label, its first day and its last


def week_of(day: int) -> Period:
    # Near New Year, the ISO year isn't the date's own: 2021-01-03 is in 2020-W53.
    year, week, weekday = (EPOCH + timedelta(days=day)).isocalendar()
    monday = day - (weekday - 1)
    return f"{year:04}-W{week:02}", monday, monday + 6


def month_of(day: int) -> Period:
    when = EPOCH + timedelta(days=day)
    _, length = calendar.monthrange(when.year, when.month)
    first = day - (when.day - 1)
    return f"{when.year:04}-{when.month:02}", first, first + length - 1


def periods_between(unit: Unit, first: int, last: int) -> list[Period]:
    period_of = week_of if unit == Unit.week else month_of
    periods = []
    while first <= last:
        label, start, end = period_of(first)
        periods.append((label, start, end))
        first = end + 1
    return periods
