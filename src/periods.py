"""The Python side of periods.stet: ISO weeks and calendar months."""
import calendar
from datetime import date, timedelta

from stet import Period, Run, Unit

EPOCH = date(1970, 1, 1)


def week_of(day: int) -> Period:
    # Near New Year, the ISO year isn't the date's own: 2021-01-03 is in 2020-W53.
    year, week, weekday = (EPOCH + timedelta(days=day)).isocalendar()
    monday = day - (weekday - 1)
    return Period(f"{year:04}-W{week:02}", Run(monday, monday + 6))


def month_of(day: int) -> Period:
    when = EPOCH + timedelta(days=day)
    _, length = calendar.monthrange(when.year, when.month)
    first = day - (when.day - 1)
    return Period(f"{when.year:04}-{when.month:02}", Run(first, first + length - 1))


def periods_between(unit: Unit, first: int, last: int) -> list[Period]:
    period_of = week_of if unit == Unit.week else month_of
    periods = [period_of(first)]
    while periods[-1].days.last < last:
        periods.append(period_of(periods[-1].days.last + 1))
    return periods
