// These tests run the real main on a simulated machine.
import file_details
import json
import server/scenarios {
  CommandResult, check_concurrent, power_loss, read_file, run_command, set_disk_fault, write_file,
}
import ./command_tests/inputs { Clocks, example_clocks, example_clocks_json, example_plan_json }
import ./old_system { OldSystem }

pub const example_report: Str = embed "../example/report.txt"

// Runs the scene on a machine that has the example's two files, as "plan" and "clocks".
pub fn with_example(scene: fn()) {
  files = [("plan", example_plan_json.bytes), ("clocks", example_clocks_json.bytes)]
  scenarios.run(main, autostart: false, files: files, scene)
}

// Replaces both of those files, and runs the command with "out" as its folder.
pub fn run_plan(given: inputs.Plan, clocks: Clocks = example_clocks) -> CommandResult {
  write_file("plan", json.encode(given))
  write_file("clocks", json.encode(clocks))
  run_command("plan clocks out")
}

// Expects a run to exit with 2, print no report and change neither roster. Returns its message.
pub fn refusal_of(given: inputs.Plan, clocks: Clocks = example_clocks) -> Text {
  before = rosters_in("out")
  CommandResult { exit_code, stdout, stderr } = run_plan(given, clocks)
  expect (exit_code, stdout) == (2, "")
  expect rosters_in("out") == before
  stderr
}

pub fn rosters_in(folder: Str) -> (Text?, Text?) {
  (read_file("{folder}/old-roster.txt"), read_file("{folder}/roster.txt"))
}

// Returns a roster's lines for Maria and Acme, with only the hours of the week that each has.
fn acme_weeks(path: Str) -> List<Text> {
  (_, some(rest)) =
    (read_file(path) else panic("no roster")).cut_text("DUTY\tMaria\tAcme\n") else panic("no duty")
  rest.cut_text("DUTY").0.lines().map(line => {
    (label, some(digits)) = line.cut('\t') else panic("no bitmap")
    "{label} {List.filled_by(168, hour => hour).filter(hour => digits[hour] == 'f')}"
  })
}

test "the new roster follows New York's change, and the old one doesn't" with scenarios {
  with_example(() => {
    expect run_command("plan clocks out").stderr == ""
    expect acme_weeks("out/roster.txt") == ["BASE [45, 46, 47, 48]", "2027-03-08 [46, 47, 48, 49]"]
    expect acme_weeks("out/old-roster.txt") == ["BASE [46, 47, 48, 49]"]
  })
}

test "the example has new clashes and a time to decide, so it exits with 1" with scenarios {
  with_example(() => {
    expect run_command("plan clocks out") == CommandResult { exit_code: 1, stdout: example_report }
  })
}

test "the example exits with 0 once its clash is mended and its time is decided" with scenarios {
  decision = `{"assistant": "Paolo", "client": "Coral", "date": "2027-04-04", "choice": "both"}`
  mended = example_plan_json
    .replace("14:00", "13:00")
    .replace(`"bookings"`, `"decisions": [` + decision + `], "bookings"`)
  with_example(() => {
    write_file("plan", mended)
    expect run_command("plan clocks out").exit_code == 0
  })
}

test "bad input exits with 2, and writes nothing" with scenarios {
  with_example(() => {
    write_file("typo", example_plan_json.replace(`"London"`, `"Londn"`))
    write_file("list", "[]")
    for (arguments, message) in [
      ("missing clocks out", `"missing": no such file or folder`),
      ("typo clocks out", `typo: clients[1]: there's no clock table for "Londn"`),
      ("plan list out", "list: must be an object"),
    ] {
      expect run_command(arguments)
        == CommandResult { exit_code: 2, stderr: "coverage: {message}\n" }
    }

    expect run_command("plan clocks").exit_code == 2
    expect read_file("out/roster.txt") is none
  })
}

test "a roster never overwrites an input" with scenarios {
  name = each("roster.txt", "old-roster.txt")
  (input, arguments) =
    each((example_plan_json, "{name} clocks ."), (example_clocks_json, "plan {name} ."))
  with_example(() => {
    write_file(name, input)
    expect run_command(arguments).exit_code == 2
    expect read_file(name) == input
  })
}

fn link(at: Path, to: Path) {
  scenarios.main_host().edit_disk((edit disk) => {
    with Fs, Disk, FileInfo, FileControl = edit disk {
      file_details.make_symlink(to, at) catch e { panic("{e}") }
    }
  })
}

test "a handover mends the example's clashes, but work on leave still exits with 1" with scenarios {
  lists = """
    "decisions": [
      \{"assistant": "Paolo", "client": "Coral", "date": "2027-04-04", "choice": "both"}
    ],
    "handovers": [
      \{"assistant": "Maria", "stand_in": "Paolo", "client": "Acme",
        "first": "2027-03-15", "last": "2027-03-26", "from": "21:00", "to": "22:00"}
    ],
    "leave": [
      \{"assistant": "Maria", "first": "2027-04-01", "last": "2027-04-02"}
    ]
    """
  expected = """
    Roster of 4 weeks from 2027-03-08, in Manila time

    To decide: none

    Decided:
      Paolo for Coral: the client's Sun 2027-04-04 02:00 to 03:00 is repeated. Chose both.

    Handed over:
      Maria to Paolo for Acme, 2027-03-15 to 2027-03-26: 02:00 hours

    Working on leave:
      Maria for Brill: Fri 2027-04-02 16:00 to 21:00

    New clashes: none

    Clashes in both rosters: none

    Clashes only in the old roster: none

    Hours that differ from the old roster:
      Maria for Brill: 35:00 hours, and 35:00 in the old roster
        + Tue 2027-03-30 16:00 to 17:00
        - Tue 2027-03-30 21:00 to 22:00
        + Fri 2027-04-02 16:00 to 17:00
        - Fri 2027-04-02 21:00 to 22:00
      Maria for Acme: 14:00 hours, and 16:00 in the old roster
        - Wed 2027-03-17 01:00 to 02:00
        - Wed 2027-03-24 01:00 to 02:00
        + Tue 2027-03-30 21:00 to 22:00
        - Wed 2027-03-31 01:00 to 02:00
      Paolo for Coral: 33:00 hours, and 32:00 in the old roster
        + Sun 2027-04-04 03:00 to 04:00
      Paolo for Acme: 02:00 hours, and 00:00 in the old roster
        + Tue 2027-03-16 21:00 to 22:00
        + Tue 2027-03-23 21:00 to 22:00

    """
  plan = example_plan_json.replace(`"bookings"`, lists + `, "bookings"`)
  with_example(() => {
    _ = run_command("plan clocks before")
    write_file("plan", plan)
    expect run_command("plan clocks out") == CommandResult { exit_code: 1, stdout: expected }
    expect read_file("out/old-roster.txt") == read_file("before/old-roster.txt")

    // Without the leave, this is the mend that README.md shows.
    mend = lists.cut_text(`"leave"`).0
    write_file("plan", example_plan_json.replace(`"bookings"`, mend + `"bookings"`))
    expect run_command("plan clocks out").exit_code == 0
  })
}

// Runs a week for the example's clients, with no holidays. `lists` has the plan's other fields.
fn run_week_of(monday: Str, lists: Str) -> CommandResult {
  plan = """
    \{
      "first_week": "{monday}",
      "weeks": 1,
      "assistants": ["Maria", "Paolo", "Ana"],
      "clients": [
        \{"name": "Acme", "zone": "New York"},
        \{"name": "Brill", "zone": "London"},
        \{"name": "Coral", "zone": "Sydney"}
      ],
      {lists}
    }
    """
  write_file("plan", plan)
  run_command("plan clocks out")
}

test "the first handover listed gets the hours, and leave that's covered exits with 0"
    with scenarios {
  lists = """
    "bookings": [
      \{"assistant": "Maria", "client": "Brill", "days": ["tue"], "from": "09:00", "to": "14:00"},
      \{"assistant": "Maria", "client": "Acme", "days": ["tue"], "from": "09:00", "to": "13:00"}
    ],
    "handovers": [
      \{"assistant": "Maria", "stand_in": "Ana", "client": "Acme",
        "first": "2027-03-01", "last": "2027-03-26", "from": "21:00", "to": "22:00"},
      \{"assistant": "Maria", "stand_in": "Paolo", "first": "2027-03-16", "last": "2027-03-17"},
      \{"assistant": "Maria", "stand_in": "Ana", "client": "Brill",
        "first": "2027-05-03", "last": "2027-05-07"}
    ],
    "leave": [
      \{"assistant": "Maria", "first": "2027-03-16", "last": "2027-03-17"}
    ]
    """
  expected = """
    Roster of 1 week from 2027-03-15, in Manila time

    To decide: none

    Decided: none

    Handed over:
      Maria to Ana for Acme, 2027-03-01 to 2027-03-26: 01:00 hours
      Maria to Paolo for all clients, 2027-03-16 to 2027-03-17: 08:00 hours
      Maria to Ana for Brill, 2027-05-03 to 2027-05-07: 00:00 hours

    Working on leave: none

    New clashes: none

    Clashes in both rosters: none

    Clashes only in the old roster: none

    Hours that differ from the old roster:
      Maria for Brill: 00:00 hours, and 05:00 in the old roster
        - Tue 2027-03-16 17:00 to 22:00
      Maria for Acme: 00:00 hours, and 04:00 in the old roster
        - Tue 2027-03-16 22:00 to Wed 2027-03-17 02:00
      Paolo for Acme: 03:00 hours, and 00:00 in the old roster
        + Tue 2027-03-16 22:00 to Wed 2027-03-17 01:00
      Paolo for Brill: 05:00 hours, and 00:00 in the old roster
        + Tue 2027-03-16 17:00 to 22:00
      Ana for Acme: 01:00 hours, and 00:00 in the old roster
        + Tue 2027-03-16 21:00 to 22:00

    """
  with_example(() => {
    expect run_week_of("2027-03-15", lists) == CommandResult { exit_code: 0, stdout: expected }
  })
}

test "received hours aren't passed on, and can clash or fall in the stand-in's leave"
    with scenarios {
  lists = """
    "bookings": [
      \{"assistant": "Maria", "client": "Brill", "days": ["tue"], "from": "12:00", "to": "15:00"},
      \{"assistant": "Maria", "client": "Acme", "days": ["tue"], "from": "09:00", "to": "13:00"},
      \{"assistant": "Paolo", "client": "Acme", "days": ["wed"], "from": "09:00", "to": "10:00"}
    ],
    "handovers": [
      \{"assistant": "Maria", "stand_in": "Paolo", "first": "2027-02-02", "last": "2027-02-02"},
      \{"assistant": "Paolo", "stand_in": "Ana", "client": "Acme",
        "first": "2027-02-02", "last": "2027-02-03"}
    ],
    "leave": [
      \{"assistant": "Paolo",
        "first": "2027-02-02", "last": "2027-02-02", "from": "22:30", "to": "23:30"},
      \{"assistant": "Paolo",
        "first": "2027-02-02", "last": "2027-02-03", "from": "23:00", "to": "06:00"}
    ]
    """
  expected = """
    Roster of 1 week from 2027-02-01, in Manila time

    To decide: none

    Decided: none

    Handed over:
      Maria to Paolo for all clients, 2027-02-02 to 2027-02-02: 05:00 hours
      Paolo to Ana for Acme, 2027-02-02 to 2027-02-03: 01:00 hours

    Working on leave:
      Paolo for Acme: Tue 2027-02-02 22:30 to 24:00
      Paolo for Brill: Tue 2027-02-02 22:30 to 23:00

    New clashes:
      Paolo for Acme and Brill: Tue 2027-02-02 22:00 to 23:00

    Clashes in both rosters: none

    Clashes only in the old roster:
      Maria for Brill and Acme: Tue 2027-02-02 22:00 to 23:00

    Hours that differ from the old roster:
      Maria for Brill: 00:00 hours, and 03:00 in the old roster
        - Tue 2027-02-02 20:00 to 23:00
      Maria for Acme: 02:00 hours, and 04:00 in the old roster
        - Tue 2027-02-02 22:00 to 24:00
      Paolo for Acme: 02:00 hours, and 01:00 in the old roster
        + Tue 2027-02-02 22:00 to 24:00
        - Wed 2027-02-03 22:00 to 23:00
      Paolo for Brill: 03:00 hours, and 00:00 in the old roster
        + Tue 2027-02-02 20:00 to 23:00
      Ana for Acme: 01:00 hours, and 00:00 in the old roster
        + Wed 2027-02-03 22:00 to 23:00

    """
  with_example(() => {
    expect run_week_of("2027-02-01", lists) == CommandResult { exit_code: 1, stdout: expected }
  })
}

test "two assistants swap a night that starts before the roster" with scenarios {
  lists = """
    "bookings": [
      \{"assistant": "Maria", "client": "Acme", "days": ["sun"], "from": "09:00", "to": "14:00"},
      \{"assistant": "Paolo", "client": "Acme", "days": ["sun"], "from": "12:00", "to": "16:00"}
    ],
    "handovers": [
      \{"assistant": "Maria", "stand_in": "Paolo", "client": "Acme",
        "first": "2027-01-31", "last": "2027-01-31", "from": "20:00", "to": "04:00"},
      \{"assistant": "Paolo", "stand_in": "Maria", "client": "Acme",
        "first": "2027-01-31", "last": "2027-01-31", "from": "20:00", "to": "04:00"}
    ]
    """
  expected = """
    Roster of 1 week from 2027-02-01, in Manila time

    To decide: none

    Decided: none

    Handed over:
      Maria to Paolo for Acme, 2027-01-31 to 2027-01-31: 03:00 hours
      Paolo to Maria for Acme, 2027-01-31 to 2027-01-31: 03:00 hours

    Working on leave: none

    New clashes: none

    Clashes in both rosters: none

    Clashes only in the old roster: none

    Hours that differ from the old roster:
      Maria for Acme: 05:00 hours, and 05:00 in the old roster
        - Mon 2027-02-01 00:00 to 01:00
        + Mon 2027-02-01 03:00 to 04:00
      Paolo for Acme: 04:00 hours, and 04:00 in the old roster
        + Mon 2027-02-01 00:00 to 01:00
        - Mon 2027-02-01 03:00 to 04:00

    """
  with_example(() => {
    expect run_week_of("2027-02-01", lists) == CommandResult { exit_code: 0, stdout: expected }
  })
}

test "a stand-in who would work a quarter hour twice exits with 2" with scenarios {
  lists = """
    "bookings": [
      \{"assistant": "Maria", "client": "Acme", "days": ["sun"], "from": "09:00", "to": "12:15"},
      \{"assistant": "Paolo", "client": "Acme", "days": ["sun"], "from": "12:00", "to": "16:00"}
    ],
    "handovers": [
      \{"assistant": "Maria", "stand_in": "Paolo", "client": "Acme",
        "first": "2027-01-31", "last": "2027-01-31", "from": "20:00", "to": "04:00"}
    ]
    """
  with_example(() => {
    refused = run_week_of("2027-02-01", lists)
    expect (refused.exit_code, refused.stdout) == (2, "")
    expect refused.stderr.contains("Paolo would work twice for Acme at Mon 2027-02-01 01:00")
    expect rosters_in("out") is (none, none)
  })
}

test "a flag stays under the booked assistant's name" with scenarios {
  lists = """
    "bookings": [
      \{"assistant": "Paolo", "client": "Coral", "days": ["sat"], "from": "22:00", "to": "06:00"}
    ],
    "handovers": [
      \{"assistant": "Paolo", "stand_in": "Ana", "client": "Coral",
        "first": "2027-04-03", "last": "2027-04-03", "from": "12:00", "to": "12:00"}
    ]
    """
  expected = """
    Roster of 1 week from 2027-03-29, in Manila time

    To decide:
      Paolo for Coral: the client's Sun 2027-04-04 02:00 to 03:00 is repeated. Choose first, second or both.

    Decided: none

    Handed over:
      Paolo to Ana for Coral, 2027-04-03 to 2027-04-03: 08:00 hours

    Working on leave: none

    New clashes: none

    Clashes in both rosters: none

    Clashes only in the old roster: none

    Hours that differ from the old roster:
      Paolo for Coral: 00:00 hours, and 08:00 in the old roster
        - Sat 2027-04-03 19:00 to Sun 2027-04-04 03:00
      Ana for Coral: 08:00 hours, and 00:00 in the old roster
        + Sat 2027-04-03 19:00 to 24:00
        + Sun 2027-04-04 01:00 to 04:00

    """
  with_example(() => {
    expect run_week_of("2027-03-29", lists) == CommandResult { exit_code: 1, stdout: expected }
  })
}

test "a wrong handover exits with 2, even outside the roster's weeks" with scenarios {
  lists = """
    "bookings": [
      \{"assistant": "Maria", "client": "Acme", "days": ["tue"], "from": "09:00", "to": "13:00"}
    ],
    "handovers": [
      \{"assistant": "Maria", "stand_in": "Paolo", "client": "Acme",
        "first": "2027-02-01", "last": "2027-02-07"},
      \{"assistant": "Maria", "stand_in": "Paolo", "client": "Brill",
        "first": "2027-06-01", "last": "2027-06-02"}
    ]
    """
  with_example(() => {
    refused = run_week_of("2027-02-01", lists)
    expect (refused.exit_code, refused.stdout) == (2, "")
    expect refused.stderr.contains("handovers[1]")
    expect rosters_in("out") is (none, none)
  })
}

test "leave that ends before it starts exits with 2" with scenarios {
  lists = """
    "bookings": [
      \{"assistant": "Maria", "client": "Acme", "days": ["tue"], "from": "09:00", "to": "13:00"}
    ],
    "leave": [
      \{"assistant": "Maria", "first": "2027-02-03", "last": "2027-02-02"}
    ]
    """
  with_example(() => {
    refused = run_week_of("2027-02-01", lists)
    expect (refused.exit_code, refused.stdout) == (2, "")
    expect refused.stderr.contains("leave[0]")
    expect rosters_in("out") is (none, none)
  })
}

fn with_max_overlaps(plan: Str, of_acme: Str, of_brill: Str) -> Text {
  plan
    .replace(`"New York"`, "\"New York\", \"max_overlap\": \"{of_acme}\"")
    .replace(`"London"`, "\"London\", \"max_overlap\": \"{of_brill}\"")
}

fn example_with_bookings(bookings: Str) -> Text {
  example_plan_json.cut_text(`"bookings"`).0 + "\"bookings\": [{bookings}]}"
}

test "an hour's clash is agreed, and exits with 0, only if both clients allow it" with scenarios {
  (of_acme, of_brill, mark, exit_code) =
    each(("01:00", "01:00", " (agreed)", 0), ("02:00", "00:45", "", 1))

  bookings = """
    \{"assistant": "Maria", "client": "Brill", "days": ["tue", "fri"], "from": "09:00", "to": "14:00"},
    \{"assistant": "Maria", "client": "Acme", "days": ["tue"], "from": "09:00", "to": "13:00"}
    """
  expected = """
    Roster of 4 weeks from 2027-03-08, in Manila time

    To decide: none

    Decided: none

    New clashes:
      Maria for Brill and Acme: Tue 2027-03-16 21:00 to 22:00{mark}
      Maria for Brill and Acme: Tue 2027-03-23 21:00 to 22:00{mark}

    Clashes in both rosters: none

    Clashes only in the old roster: none

    Hours that differ from the old roster:
      Maria for Brill: 35:00 hours, and 35:00 in the old roster
        + Tue 2027-03-30 16:00 to 17:00
        - Tue 2027-03-30 21:00 to 22:00
        + Fri 2027-04-02 16:00 to 17:00
        - Fri 2027-04-02 21:00 to 22:00
      Maria for Acme: 16:00 hours, and 16:00 in the old roster
        + Tue 2027-03-16 21:00 to 22:00
        - Wed 2027-03-17 01:00 to 02:00
        + Tue 2027-03-23 21:00 to 22:00
        - Wed 2027-03-24 01:00 to 02:00
        + Tue 2027-03-30 21:00 to 22:00
        - Wed 2027-03-31 01:00 to 02:00

    """
  with_example(() => {
    write_file("plan", with_max_overlaps(example_with_bookings(bookings), of_acme, of_brill))
    expect run_command("plan clocks out") == CommandResult { exit_code, stdout: expected }
  })
}

test "a clash is judged whole, even where the report splits it" with scenarios {
  (of_acme, of_brill, mark, exit_code) =
    each(("01:00", "01:00", "", 1), ("01:30", "23:45", " (agreed)", 0))

  bookings = """
    \{"assistant": "Maria", "client": "Brill", "days": ["tue"], "from": "09:00", "to": "14:30"},
    \{"assistant": "Maria", "client": "Acme", "days": ["tue"], "from": "09:00", "to": "13:00"}
    """
  expected = """
    Roster of 4 weeks from 2027-03-08, in Manila time

    To decide: none

    Decided: none

    New clashes:
      Maria for Brill and Acme: Tue 2027-03-16 21:00 to 22:00{mark}
      Maria for Brill and Acme: Tue 2027-03-23 21:00 to 22:00{mark}
      Maria for Brill and Acme: Tue 2027-03-30 21:00 to 21:30 (agreed)

    Clashes in both rosters:
      Maria for Brill and Acme: Tue 2027-03-09 22:00 to 22:30 (agreed)
      Maria for Brill and Acme: Tue 2027-03-16 22:00 to 22:30{mark}
      Maria for Brill and Acme: Tue 2027-03-23 22:00 to 22:30{mark}

    Clashes only in the old roster:
      Maria for Brill and Acme: Tue 2027-03-30 22:00 to 22:30

    Hours that differ from the old roster:
      Maria for Brill: 22:00 hours, and 22:00 in the old roster
        + Tue 2027-03-30 16:00 to 17:00
        - Tue 2027-03-30 21:30 to 22:30
      Maria for Acme: 16:00 hours, and 16:00 in the old roster
        + Tue 2027-03-16 21:00 to 22:00
        - Wed 2027-03-17 01:00 to 02:00
        + Tue 2027-03-23 21:00 to 22:00
        - Wed 2027-03-24 01:00 to 02:00
        + Tue 2027-03-30 21:00 to 22:00
        - Wed 2027-03-31 01:00 to 02:00

    """
  with_example(() => {
    write_file("plan", with_max_overlaps(example_with_bookings(bookings), of_acme, of_brill))
    expect run_command("plan clocks out") == CommandResult { exit_code, stdout: expected }
  })
}

test "agreeing to the example's clashes changes only their lines, since a time is undecided"
    with scenarios {
  var expected: Text = example_report
  for day in [16, 23] {
    line = "Maria for Brill and Acme: Tue 2027-03-{day} 21:00 to 22:00"
    expected = expected.replace(line, "{line} (agreed)")
  }

  with_example(() => {
    _ = run_command("plan clocks before")
    write_file("plan", with_max_overlaps(example_plan_json, "01:00", "01:00"))
    expect run_command("plan clocks out") == CommandResult { exit_code: 1, stdout: expected }
    expect rosters_in("out") == rosters_in("before")
  })
}

test "a clash is measured across a week's end, and isn't agreed at the roster's" with scenarios {
  bookings = """
    \{"assistant": "Maria", "client": "Brill", "days": ["sun"], "from": "12:00", "to": "16:45"},
    \{"assistant": "Maria", "client": "Acme", "days": ["sun"], "from": "10:15", "to": "14:00"}
    """
  expected = """
    Roster of 2 weeks from 2027-02-01, in Manila time

    To decide: none

    Decided: none

    New clashes: none

    Clashes in both rosters:
      Maria for Brill and Acme: Mon 2027-02-01 00:00 to 00:45 (not agreed: roster's edge)
      Maria for Brill and Acme: Sun 2027-02-07 23:15 to Mon 2027-02-08 00:45
      Maria for Brill and Acme: Sun 2027-02-14 23:15 to 24:00 (not agreed: roster's edge)

    Clashes only in the old roster: none

    Hours that differ from the old roster: none

    """
  plan = example_with_bookings(bookings)
    .replace("2027-03-08", "2027-02-01")
    .replace(`"weeks": 4`, `"weeks": 2`)
  with_example(() => {
    write_file("plan", with_max_overlaps(plan, "01:00", "01:00"))
    expect run_command("plan clocks out") == CommandResult { exit_code: 1, stdout: expected }
  })
}

// Runs the week from 2027-01-11, in which Maria works for Acme on Sunday from 10:00 to 12:00, and
// for Brill at these times. Both allow an hour.
fn run_sunday_nights(for_brill: [(Str, Str)]) -> CommandResult {
  on_sunday = `{"assistant": "Maria", "days": ["sun"], `
  var bookings = on_sunday + `"client": "Acme", "from": "10:00", "to": "12:00"}`
  for (from, to) in for_brill {
    bookings.add(", {on_sunday}\"client\": \"Brill\", \"from\": \"{from}\", \"to\": \"{to}\"}")
  }

  plan = example_with_bookings(bookings)
    .replace("2027-03-08", "2027-01-11")
    .replace(`"weeks": 4`, `"weeks": 1`)
  write_file("plan", with_max_overlaps(plan, "01:00", "01:00"))
  run_command("plan clocks out")
}

fn sunday_nights_report(first: Str, last: Str) -> Text {
  """
    Roster of 1 week from 2027-01-11, in Manila time

    To decide: none

    Decided: none

    New clashes: none

    Clashes in both rosters:
      Maria for Acme and Brill: Mon 2027-01-11 {first}
      Maria for Acme and Brill: Sun 2027-01-17 {last}

    Clashes only in the old roster: none

    Hours that differ from the old roster: none

    """
}

test "a two-hour clash isn't agreed by the rosters that each have an hour of it" with scenarios {
  mark = "(not agreed: roster's edge)"
  stdout = sunday_nights_report("00:00 to 01:00 {mark}", "23:00 to 24:00 {mark}")
  with_example(() => {
    expect run_sunday_nights([("15:00", "17:00")]) == CommandResult { exit_code: 1, stdout }
  })
}

test "a clash that stops a quarter hour short of the roster's edge is agreed" with scenarios {
  stdout = sunday_nights_report("00:15 to 01:00 (agreed)", "23:00 to 23:45 (agreed)")
  with_example(() => {
    expect run_sunday_nights([("15:00", "15:45"), ("16:15", "17:00")])
      == CommandResult { exit_code: 0, stdout }
  })
}

test "a stand-in's short clash exits with 1, and its line says why" with scenarios {
  bookings = """
    \{"assistant": "Maria", "client": "Brill", "days": ["tue", "fri"], "from": "09:00", "to": "14:00"},
    \{"assistant": "Maria", "client": "Acme", "days": ["tue"], "from": "09:00", "to": "13:00"}
    """
  handover =
    `{"assistant": "Maria", "stand_in": "Paolo", "first": "2027-03-15", "last": "2027-03-21"}`
  plan = example_with_bookings(bookings)
    .replace(`"bookings"`, `"handovers": [` + handover + `], "bookings"`)
  with_example(() => {
    write_file("plan", with_max_overlaps(plan, "01:00", "01:00"))
    ran = run_command("plan clocks out")
    expect ran.exit_code == 1
    expect ran.stdout.contains(
      "New clashes:\n"
        + "  Maria for Brill and Acme: Tue 2027-03-23 21:00 to 22:00 (agreed)\n"
        + "  Paolo for Acme and Brill: Tue 2027-03-16 21:00 to 22:00 (not agreed: stand-in)\n\n"
    )
  })
}

test "a stand-in's mark is on all of that stretch, even at the edge, and on no other"
    with scenarios {
  bookings = """
    \{"assistant": "Maria", "client": "Brill", "days": ["tue"], "from": "09:00", "to": "14:30"},
    \{"assistant": "Maria", "client": "Acme", "days": ["tue"], "from": "09:00", "to": "13:00"},
    \{"assistant": "Paolo", "client": "Acme", "days": ["tue"], "from": "08:30", "to": "09:00"},
    \{"assistant": "Maria", "client": "Brill", "days": ["sun"], "from": "15:00", "to": "16:00"},
    \{"assistant": "Paolo", "client": "Acme", "days": ["sun"], "from": "10:30", "to": "11:00"}
    """
  handovers = """
    \{"assistant": "Paolo", "stand_in": "Maria", "first": "2027-02-02", "last": "2027-02-02"},
    \{"assistant": "Paolo", "stand_in": "Maria", "first": "2027-02-14", "last": "2027-02-14"}
    """
  expected = """
    Roster of 2 weeks from 2027-02-01, in Manila time

    To decide: none

    Decided: none

    Handed over:
      Paolo to Maria for all clients, 2027-02-02 to 2027-02-02: 00:30 hours
      Paolo to Maria for all clients, 2027-02-14 to 2027-02-14: 00:30 hours

    Working on leave: none

    New clashes:
      Maria for Brill and Acme: Tue 2027-02-02 21:30 to 22:00 (not agreed: stand-in)
      Maria for Brill and Acme: Sun 2027-02-14 23:30 to 24:00 (not agreed: stand-in)

    Clashes in both rosters:
      Maria for Brill and Acme: Tue 2027-02-02 22:00 to 22:30 (not agreed: stand-in)
      Maria for Brill and Acme: Tue 2027-02-09 22:00 to 22:30 (agreed)

    Clashes only in the old roster: none

    Hours that differ from the old roster:
      Maria for Acme: 09:00 hours, and 08:00 in the old roster
        + Tue 2027-02-02 21:30 to 22:00
        + Sun 2027-02-14 23:30 to 24:00
      Paolo for Acme: 01:00 hours, and 02:00 in the old roster
        - Tue 2027-02-02 21:30 to 22:00
        - Sun 2027-02-14 23:30 to 24:00

    """
  plan = example_with_bookings(bookings)
    .replace("2027-03-08", "2027-02-01")
    .replace(`"weeks": 4`, "\"weeks\": 2, \"handovers\": [{handovers}]")
  with_example(() => {
    write_file("plan", with_max_overlaps(plan, "01:00", "01:00"))
    expect run_command("plan clocks out") == CommandResult { exit_code: 1, stdout: expected }
  })
}

test "with three clients at once, each pair is judged alone" with scenarios {
  bookings = """
    \{"assistant": "Maria", "client": "Brill", "days": ["tue"], "from": "09:00", "to": "14:30"},
    \{"assistant": "Maria", "client": "Acme", "days": ["tue"], "from": "09:00", "to": "13:00"},
    \{"assistant": "Maria", "client": "Coral", "days": ["wed"], "from": "01:15", "to": "01:30"}
    """
  expected = """
    Roster of 1 week from 2027-02-01, in Manila time

    To decide: none

    Decided: none

    New clashes: none

    Clashes in both rosters:
      Maria for Brill and Acme: Tue 2027-02-02 22:00 to 22:30 (agreed)
      Maria for Brill and Coral: Tue 2027-02-02 22:15 to 22:30
      Maria for Acme and Coral: Tue 2027-02-02 22:15 to 22:30

    Clashes only in the old roster: none

    Hours that differ from the old roster: none

    """
  plan = example_with_bookings(bookings)
    .replace("2027-03-08", "2027-02-01")
    .replace(`"weeks": 4`, `"weeks": 1`)
  with_example(() => {
    write_file("plan", with_max_overlaps(plan, "00:30", "00:30"))
    expect run_command("plan clocks out") == CommandResult { exit_code: 1, stdout: expected }
  })
}

test "a wrong max_overlap exits with 2, even for a client with no booking" with scenarios {
  bookings = """
    \{"assistant": "Maria", "client": "Brill", "days": ["tue", "fri"], "from": "09:00", "to": "14:00"},
    \{"assistant": "Maria", "client": "Acme", "days": ["tue"], "from": "09:00", "to": "13:00"}
    """
  plan = example_with_bookings(bookings).replace(`"Sydney"`, `"Sydney", "max_overlap": "00:20"`)
  with_example(() => {
    write_file("plan", with_max_overlaps(plan, "01:00", "01:00"))
    expect run_command("plan clocks out") == CommandResult {
      exit_code: 2,
      stderr: "coverage: plan: \"clients[2].max_overlap\": must be on a quarter hour\n",
    }

    expect rosters_in("out") is (none, none)
  })
}

test "a max_overlap that isn't a length is refused as one" with scenarios {
  reason = "must be a length from 00:00 to 23:45, such as 01:00"
  with_example(() => {
    write_file("plan", with_max_overlaps(example_plan_json, each("24:00", "1:00"), "01:00"))
    expect run_command("plan clocks out") == CommandResult {
      exit_code: 2,
      stderr: "coverage: plan: \"clients[0].max_overlap\": {reason}\n",
    }
  })
}

test "a roster that links to the other isn't saved over it" with scenarios {
  with_example(() => {
    write_file("old-roster.txt", "last week's")
    link("roster.txt", to: "old-roster.txt")
    expect run_command("plan clocks .").exit_code == 3
    expect read_file("old-roster.txt") == "last week's"
  })
}

test "an input that the system denies isn't blamed on a link" with scenarios {
  with_example(() => {
    scenarios.main_host().edit_disk((edit disk) => disk.denied = ["clocks"])
    expect run_command("plan clocks out")
      == CommandResult { exit_code: 2, stderr: "coverage: \"clocks\": access is denied\n" }
  })
}

test "a link that loops or leads nowhere isn't said to lead out" with scenarios {
  (target, reason): (Path, Str) =
    each(("in", "the path or the operation is invalid"), ("gone", "no such file or folder"))
  with_example(() => {
    link("in", to: target)
    expect run_command("plan in .")
      == CommandResult { exit_code: 2, stderr: "coverage: \"in\": {reason}\n" }
  })
}

type InFolder = nothing | file | link_to_other | link_to_spare

fn put_in_folder(kind: InFolder, at: Path, other: Path) {
  match kind {
    :nothing => {}
    :file => write_file(at.display(), "an earlier {at.display()}")
    :link_to_other => link(at, to: other)
    :link_to_spare => link(at, to: "spare")
  }
}

test "whatever is in the folder, each name gets its own roster, or neither changes" with scenarios {
  (as_old, as_new, has_spare) = (each(InFolder.all), each(InFolder.all), each(false, true))
  with_example(() => {
    _ = run_command("plan clocks fresh")
    if has_spare { write_file("spare", "a spare") }
    put_in_folder(as_old, "old-roster.txt", other: "roster.txt")
    put_in_folder(as_new, "roster.txt", other: "old-roster.txt")

    has_link = [as_old, as_new].any(kind => kind is :link_to_other | :link_to_spare)
    expected = if has_link { (3, rosters_in(".")) } else { (1, rosters_in("fresh")) }
    expect (run_command("plan clocks .").exit_code, rosters_in(".")) == expected
  })
}

test "two runs into one folder leave both rosters from the same run" with scenarios {
  with_example(() => {
    write_file("other", example_plan_json.replace("14:00", "13:00"))
    check_concurrent("plan clocks out", "other clocks out")
  })
}

test "whatever fails, each roster is whole, and roster.txt is replaced last" with scenarios {
  with_example(() => {
    write_file("other", example_plan_json.replace("14:00", "13:00"))
    _ = run_command("plan clocks ahead")
    _ = run_command("other clocks out")
    (before, after) = (rosters_in("out"), rosters_in("ahead"))

    var exit_code = 0
    simulate(() => { exit_code = run_command("plan clocks out").exit_code })
    power_loss()
    left = rosters_in("out")
    expect left == after or (exit_code != 1 and (left == before or left == (after.0, before.1)))
  })
}

test "a roster that the old reader refuses exits with 3, and isn't saved" with scenarios {
  OldSystem.write_roster.answer_next("ROSTER\t2027-03-08\t4\n")
  with_example(() => {
    reason = "the roster has no END line, so it may have been cut short"
    expect run_command("plan clocks out") == CommandResult {
      exit_code: 3,
      stderr: "coverage: the old reader's check failed: {reason}\n",
    }

    expect read_file("out/roster.txt") is none and read_file("out/old-roster.txt") is none
  })
}

test "a full disk exits with 3, and keeps the last roster" with scenarios {
  with_example(() => {
    write_file("roster.txt", "last week's")
    set_disk_fault(:full)
    expect run_command("plan clocks .").exit_code == 3
    expect read_file("roster.txt") == "last week's"
  })
}

test "a date at either end of the calendar does nothing to this year's rosters" with scenarios {
  day = each("0000-01-01", "0000-12-31", "0001-01-01", "9999-12-31")
  decision = `{"assistant": "Paolo", "client": "Coral", "choice": "both", "date": "` + day + `"}`
  zone = `{"covers": {"from": "0000-01-01T00:00:00+23:45", "until": "9999-12-31T23:45:00-23:45"}, `
    + `"offset": "+01:00", "changes": [{"offset": "+02:00", "at": "`
    + day
    + `T00:00:00Z"}]}`
  with_example(() => {
    (path, text) = each(
      ("plan", example_plan_json.replace(`"holidays": [`, `"holidays": ["` + day + `", `)),
      (
        "plan",
        example_plan_json.replace(`"bookings"`, `"decisions": [` + decision + `], "bookings"`),
      ),
      ("clocks", example_clocks_json.replace(`"London"`, `"Paris": ` + zone + `, "London"`)),
    )

    write_file(path, text)
    expect run_command("plan clocks out") == CommandResult { exit_code: 1, stdout: example_report }
  })
}
