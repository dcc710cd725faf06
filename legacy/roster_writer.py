"""Writes the agency's roster files, in the format that roster_reader describes.

Each client's clock is assumed to stay a fixed distance from Manila's all year. The base week is the
client's ordinary week, and each week that loses a shift to a holiday gets a replacement.
"""

from dataclasses import dataclass
from datetime import date, timedelta

MANILA_OFFSET_MINUTES = 8 * 60
MINUTES_PER_DAY = 24 * 60
QUARTERS_PER_WEEK = 7 * 96


@dataclass
class Hours:
    """A weekly shift by the client's clock. Unless it ends after it starts, it ends the next day."""

    weekday: int  # Monday is 1.
    start_minute: int
    end_minute: int


@dataclass
class Duty:
    assistant: str
    client: str
    utc_offset_minutes: int
    hours: list[Hours]
    holidays: set[date]


def write_roster(first_monday, weeks, duties):
    lines = [f"ROSTER\t{first_monday}\t{weeks}"]
    for duty in duties:
        base = _bitmap(duty, first_monday, holidays=set())
        lines += [f"DUTY\t{duty.assistant}\t{duty.client}", f"BASE\t{base}"]
        for week in range(weeks):
            monday = first_monday + timedelta(weeks=week)
            bitmap = _bitmap(duty, monday, duty.holidays)
            if bitmap != base:
                lines.append(f"{monday}\t{bitmap}")
    return "\n".join([*lines, "END", ""])


def _bitmap(duty, monday, holidays):
    minutes_behind_manila = MANILA_OFFSET_MINUTES - duty.utc_offset_minutes
    bits = 0
    for hours in duty.hours:
        length = (hours.end_minute - hours.start_minute) % MINUTES_PER_DAY or MINUTES_PER_DAY

        # A shift in the client's previous or next week can reach into this Manila week.
        for day in (hours.weekday - 8, hours.weekday - 1, hours.weekday + 6):
            start = day * MINUTES_PER_DAY + hours.start_minute + minutes_behind_manila
            first = max(start // 15, 0)
            end = min((start + length) // 15, QUARTERS_PER_WEEK)
            if first < end and monday + timedelta(days=day) not in holidays:
                bits |= ((1 << (end - first)) - 1) << (QUARTERS_PER_WEEK - end)
    return f"{bits:0168x}"
