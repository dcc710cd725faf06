#!/usr/bin/env python3
"""Checks a year of random bookings in real time zones against Python's zoneinfo.

The model works backward from each Manila quarter hour, where the command works forward from each
local one. It predicts both rosters, the flagged times, what each decision does, and every clash.
"""

import json
import os
import random
import re
import subprocess
import sys
import zoneinfo
from datetime import datetime, timedelta, timezone
from itertools import combinations, cycle
from pathlib import Path

sys.dont_write_bytecode = True
sys.path.insert(0, str(Path(__file__).resolve().parent.parent))
from legacy.roster_reader import read_roster

# Among these are changes at midnight, by half an hour, by two hours and for Ramadan.
ZONES = """America/New_York America/Los_Angeles America/St_Johns America/Santiago America/Havana
    America/Nuuk Europe/London Africa/Cairo Africa/Casablanca Asia/Kathmandu Australia/Sydney
    Australia/Lord_Howe Pacific/Chatham Pacific/Kiritimati Pacific/Pago_Pago Antarctica/Troll""".split()
DAYS = "mon tue wed thu fri sat sun".split()
CHOICES = {"skipped": ["drop", "earlier", "later"], "repeated": ["first", "second", "both"]}
QUARTER = timedelta(minutes=15)
MANILA = timezone(timedelta(hours=8))
START = datetime(2026, 12, 28, tzinfo=MANILA)
WEEKS = 53
INSTANTS = [START + slot * QUARTER for slot in range(WEEKS * 672)]
DATES = [START.date() + timedelta(days=day) for day in range(-3, WEEKS * 7 + 3)]


def clock_table(readings):
    offsets = [reading.isoformat()[-6:] for reading in readings]
    changes = [
        {"at": instant.isoformat(), "offset": after}
        for instant, before, after in zip(INSTANTS[1:], offsets, offsets[1:])
        if before != after
    ]
    covers = {"from": START.isoformat(), "until": (START + timedelta(weeks=WEEKS)).isoformat()}
    return {"offset": offsets[0], "covers": covers, "changes": changes}


def random_booking(rng, assistant, client):
    start, end = (f"{rng.randrange(24):02}:{rng.choice([0, 15, 30, 45]):02}" for _ in range(2))
    days = rng.sample(DAYS, rng.randint(1, 5))
    return {"assistant": assistant, "client": client, "days": days, "from": start, "to": end}


def booking_in_jump(readings, assistant, client):
    """Books just the times that the clock jumps over, so that there's room to move them."""
    for before, after in zip(readings, readings[1:]):
        if after.utcoffset() > before.utcoffset():
            start = before.replace(tzinfo=None) + QUARTER
            hours = {"days": [DAYS[start.weekday()]], "from": f"{start:%H:%M}", "to": f"{after:%H:%M}"}
            return {"assistant": assistant, "client": client, **hours}


def booked_times(bookings, holidays):
    times = set()
    for booking in bookings:
        for day in DATES:
            if DAYS[day.weekday()] in booking["days"] and str(day) not in holidays:
                at, end = (datetime.fromisoformat(f"{day} {booking[key]}") for key in ("from", "to"))
                end += timedelta(days=end <= at)
                times.update(at + step * QUARTER for step in range((end - at) // QUARTER))
    return times


def anomaly(local, zone):
    first, second = (local.replace(tzinfo=zone, fold=fold).utcoffset() for fold in (0, 1))
    return None if first == second else "repeated" if first > second else "skipped"


def chosen_instants(local, zone, choice):
    # zoneinfo places a time by the offset from before the change, or with fold=1 by the one after.
    folds = {"drop": [], "later": [0], "earlier": [1], "first": [0], "second": [1], "both": [0, 1]}
    return {local.replace(tzinfo=zone, fold=fold).astimezone(MANILA) for fold in folds[choice]}


def decide(times, zone, choice, worked):
    """Returns the hours after a decision about one date's times, or None if it would lose some."""
    others = {at for at in worked if at.astimezone(zone).replace(tzinfo=None) not in times}
    chosen = {at for local in times for at in chosen_instants(local, zone, choice)}
    return None if others & chosen else others | chosen


def quarters_between(start, end):
    return {start + step * QUARTER for step in range((end - start) // QUARTER)}


def roster_hours(path):
    roster = read_roster(Path(path).read_text())
    return {
        (duty.assistant, duty.client): {at for shift in roster.shifts(duty) for at in quarters_between(*shift)}
        for duty in roster.duties
    }


def reported_times(report, title):
    """Returns each quarter hour in a section of the report, with the names that start its line."""
    section = next(part for part in report.split("\n\n") if part.startswith(f"{title}:"))
    found = set()
    for line in section.splitlines()[1:]:
        names, text = line.strip().split(": ")
        for day, start, end_day, end in re.findall(r"(\S+) (\S+) to (?:\w+ (\S+) )?(\d\d:\d\d)", text):
            until = datetime.fromisoformat(end_day or day) + timedelta(hours=int(end[:2]), minutes=int(end[3:]))
            found |= {(names, at) for at in quarters_between(datetime.fromisoformat(f"{day} {start}"), until)}
    return found


def clashes(hours):
    return {
        (f"{assistant} for {one} and {other}", instant.replace(tzinfo=None))
        for (assistant, one), (other_assistant, other) in combinations(hours, 2)
        if assistant == other_assistant
        for instant in hours[assistant, one] & hours[assistant, other]
    }


def main():
    if not zoneinfo.available_timezones() >= set(ZONES):
        Path(os.environ["SKIP_FILE"]).write_text("this machine has no time zone database")
        return

    rng = random.Random(2027)
    zones = {name: zoneinfo.ZoneInfo(name) for name in ZONES}
    readings = {name: [instant.astimezone(zone) for instant in INSTANTS] for name, zone in zones.items()}
    holidays = {name: [str(day) for day in rng.sample(DATES, 20)] for name in ZONES}
    assistants = [f"Assistant {number}" for number in range(20)]
    turns = {kind: cycle([*choices, None]) for kind, choices in CHOICES.items()}

    bookings, decisions, new, old, to_decide, decided = [], [], {}, {}, set(), set()
    for assistant in assistants:
        for client in rng.sample(ZONES, 3):
            own = [random_booking(rng, assistant, client) for _ in range(rng.randint(1, 2))]
            if rng.random() < 0.25 and (in_jump := booking_in_jump(readings[client], assistant, client)):
                own = [in_jump]
            bookings += own
            booked = booked_times(own, holidays[client])
            fixed = timezone(readings[client][0].utcoffset())
            new[assistant, client] = {
                instant
                for instant, reading in zip(INSTANTS, readings[client])
                if reading.replace(tzinfo=None) in booked and not reading.fold
            }
            old[assistant, client] = {at for at in INSTANTS if at.astimezone(fixed).replace(tzinfo=None) in booked}

            flagged = {at for at in booked if anomaly(at, zones[client])}
            for day in sorted({at.date() for at in flagged}):
                times = {at for at in flagged if at.date() == day}
                listed = {(f"{assistant} for {client}", at) for at in times}
                choice = next(turns[anomaly(min(times), zones[client])])
                if choice and (hours := decide(times, zones[client], choice, new[assistant, client])):
                    decisions.append({"assistant": assistant, "client": client, "date": str(day), "choice": choice})
                    new[assistant, client] = hours
                    decided |= listed
                else:
                    to_decide |= listed

    assert len({decision["choice"] for decision in decisions}) == 6, "some choice isn't tried"

    plan = {
        "first_week": str(START.date()),
        "weeks": WEEKS,
        "assistants": assistants,
        "clients": [{"name": name, "zone": name, "holidays": holidays[name]} for name in ZONES],
        "bookings": bookings,
        "decisions": decisions,
    }
    Path("plan.json").write_text(json.dumps(plan))
    Path("clocks.json").write_text(json.dumps({name: clock_table(readings[name]) for name in ZONES}))
    run = subprocess.run([os.environ["PROGRAM"], "plan.json", "clocks.json", "out"], capture_output=True, text=True)

    assert (run.returncode, run.stderr) == (1, ""), run.stderr
    assert roster_hours("out/roster.txt") == new
    assert roster_hours("out/old-roster.txt") == old
    new_clashes, old_clashes = clashes(new), clashes(old)
    for title, expected in [
        ("To decide", to_decide),
        ("Decided", decided),
        ("New clashes", new_clashes - old_clashes),
        ("Clashes in both rosters", new_clashes & old_clashes),
        ("Clashes only in the old roster", old_clashes - new_clashes),
    ]:
        assert expected, f"the bookings don't try {title}"
        assert reported_times(run.stdout, title) == expected, title


main()
