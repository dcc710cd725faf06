#!/usr/bin/env python3
"""Runs a year's roster for a large agency: 500 assistants, with a client in each of three zones."""

import json
import os
import subprocess
import sys
from datetime import date, timedelta
from pathlib import Path

ASSISTANTS = int(sys.argv[1]) if len(sys.argv) > 1 else 500
WEEKDAYS = ["mon", "tue", "wed", "thu", "fri"]
HOURS = {"Sydney": ("09:00", "12:00"), "London": ("11:00", "14:00"), "New York": ("09:00", "12:00")}

plan = {
    "first_week": "2027-01-04",
    "weeks": 52,
    "assistants": [f"Assistant {number}" for number in range(ASSISTANTS)],
    "clients": [{"name": zone, "zone": zone} for zone in HOURS],
    "bookings": [
        {"assistant": f"Assistant {number}", "client": zone, "days": WEEKDAYS, "from": start, "to": end}
        for number in range(ASSISTANTS)
        for zone, (start, end) in HOURS.items()
    ],
}
Path("plan.json").write_text(json.dumps(plan))

# The last week runs into 2028, past the example's tables. None of their clocks changes in January.
clocks = json.loads((Path(__file__).resolve().parent.parent / "example" / "clocks.json").read_text())
for table in clocks.values():
    table["covers"]["until"] = "2028-02-01T00:00:00Z"
Path("clocks.json").write_text(json.dumps(clocks))

run = subprocess.run([os.environ["PROGRAM"], "plan.json", "clocks.json", "out"], capture_output=True, text=True)

assert (run.returncode, run.stderr) == (1, ""), run.stderr
assert run.stdout.count("780:00 hours, and 780:00 in the old roster") == 3 * ASSISTANTS

# New York is on summer time while London isn't for two weeks in March, and one in November.
assert run.stdout.count("for London and New York") == 15 * ASSISTANTS

# Each of those clashes lasts an hour, which the clients now allow.
rosters = {path: path.read_bytes() for path in (Path("out/roster.txt"), Path("out/old-roster.txt"))}
lenient = [{**client, "max_overlap": "01:00"} for client in plan["clients"]]
Path("plan.json").write_text(json.dumps({**plan, "clients": lenient}))
agreed = subprocess.run(run.args, capture_output=True, text=True)

assert (agreed.returncode, agreed.stderr) == (0, ""), agreed.stderr
assert agreed.stdout.count(" (agreed)\n") == 15 * ASSISTANTS
assert agreed.stdout.replace(" (agreed)\n", "\n") == run.stdout
assert all(path.read_bytes() == saved for path, saved in rosters.items())

# Everyone is on leave each Friday, with an entry for each. A stand-in covers all but the last.
fridays = [str(date(2027, 1, 8) + timedelta(weeks=week)) for week in range(52)]
stand_ins = {name: f"Stand-in of {name}" for name in plan["assistants"]}
leave = [{"assistant": name, "first": day, "last": day} for name in stand_ins for day in fridays]
handovers = [{**entry, "stand_in": stand_ins[entry["assistant"]]} for entry in leave if entry["first"] != fridays[-1]]
everyone = [*stand_ins, *stand_ins.values()]
Path("plan.json").write_text(json.dumps({**plan, "assistants": everyone, "handovers": handovers, "leave": leave}))
run = subprocess.run(run.args, capture_output=True, text=True)

assert (run.returncode, run.stderr) == (1, ""), run.stderr
assert run.stdout.count(": 09:00 hours\n") == 51 * ASSISTANTS
assert run.stdout.count("153:00 hours, and 00:00 in the old roster") == 3 * ASSISTANTS

# In winter, New York's shifts cross Manila's midnight, so Friday has a part of two of them.
on_leave = run.stdout.partition("Working on leave:\n")[2].partition("\n\n")[0].splitlines()
assert len(on_leave) == 4 * ASSISTANTS and all("Fri 2027-12-31" in line for line in on_leave)

# A mistyped number of weeks is refused before any of them is worked out, which would take hours.
Path("plan.json").write_text(json.dumps({**plan, "weeks": 52000}))
run = subprocess.run(run.args, capture_output=True, text=True, timeout=10)
assert (run.returncode, run.stdout) == (2, ""), run.stderr
assert all(run.stderr.count(zone) == 1 for zone in HOURS), run.stderr
