"""Reads the agency's roster files.

A roster is lines of tab-separated fields:

    ROSTER      2027-03-01  6       the first Monday, and the number of weeks
    DUTY        Maria       Acme    an assistant and a client, followed by their weeks
    BASE        <bitmap>            the week that applies unless it's replaced
    2027-03-15  <bitmap>            a replacement for the whole week that starts on that Monday
    END

A bitmap is 168 hex digits, with a bit for each of a Manila week's 672 quarter hours. The highest
bit of the first digit is Monday 00:00 to 00:15.
"""

import re
from dataclasses import dataclass
from datetime import date, datetime, time, timedelta, timezone

MANILA = timezone(timedelta(hours=8))
QUARTER = timedelta(minutes=15)
QUARTERS_PER_WEEK = 7 * 96


class RosterError(ValueError):
    """The text isn't a whole, valid roster."""


@dataclass
class Duty:
    assistant: str
    client: str
    base: str  # A week is a string of 672 ones and zeros.
    replacements: dict[date, str]


@dataclass
class Roster:
    mondays: list[date]
    duties: list[Duty]

    def shifts(self, duty):
        """Returns the start and end of each unbroken stretch of a duty, in Manila time."""
        bits = "".join(duty.replacements.get(monday, duty.base) for monday in self.mondays)
        start = datetime.combine(self.mondays[0], time(), MANILA)
        return [
            (start + run.start() * QUARTER, start + run.end() * QUARTER)
            for run in re.finditer("1+", bits)
        ]


def read_roster(text):
    header, *rows = [line.split("\t") for line in text.removesuffix("\n").split("\n")]
    mondays = _read_header(header)
    if not rows or rows.pop() != ["END"]:
        raise RosterError("the roster has no END line, so it may have been cut short")

    weeks = set(mondays)
    duties = {}
    duty = None
    remaining = iter(rows)
    for row in remaining:
        match row:
            case ["DUTY", assistant, client]:
                if (assistant, client) in duties:
                    raise RosterError(f"{assistant} has two duties for {client}")
                duty = Duty(assistant, client, _read_base(next(remaining, None)), {})
                duties[assistant, client] = duty
            case [day, bitmap] if duty:
                monday = _read_date(day)
                if monday not in weeks:
                    raise RosterError(f"{day} doesn't start one of the roster's weeks")
                if monday in duty.replacements:
                    raise RosterError(f"the week of {day} is replaced twice")
                duty.replacements[monday] = _read_bitmap(bitmap)
            case _:
                raise RosterError(f"unexpected line: {' '.join(row)}")
    return Roster(mondays, list(duties.values()))


def _read_header(row):
    match row:
        case ["ROSTER", day, weeks] if re.fullmatch("[1-9][0-9]*", weeks):
            first = _read_date(day)
            if first.weekday() != 0:
                raise RosterError(f"{day} isn't a Monday")
            return [first + timedelta(weeks=week) for week in range(int(weeks))]
    raise RosterError("the first line must be ROSTER, a Monday and a number of weeks")


def _read_base(row):
    match row:
        case ["BASE", bitmap]:
            return _read_bitmap(bitmap)
    raise RosterError("a DUTY line must be followed by a BASE line")


def _read_date(text):
    try:
        return date.fromisoformat(text)
    except ValueError:
        raise RosterError(f"{text} isn't a date") from None


def _read_bitmap(text):
    if not re.fullmatch("[0-9a-f]{168}", text):
        raise RosterError("a bitmap must be 168 hex digits")
    return format(int(text, 16), f"0{QUARTERS_PER_WEEK}b")
