// These tests run the real main on a simulated machine.
import file_details
import json
import server/scenarios {
  CommandResult, check_concurrent, power_loss, read_file, run_command, set_disk_fault, write_file,
}
import ./command_tests/inputs { Clocks, example_clocks, example_clocks_json, example_plan_json }
import ./old_system { OldSystem }

pub const example_report: Str = embed "../example/report.txt"

// Runs the scene on a machine that has the example's two files, as "plan" and "clocks".
pub fn with_example(scene: fn()) {
  files = [("plan", example_plan_json.bytes), ("clocks", example_clocks_json.bytes)]
  scenarios.run(main, autostart: false, files: files, scene)
}

// Replaces both of those files, and runs the command with "out" as its folder.
pub fn run_plan(given: inputs.Plan, clocks: Clocks = example_clocks) -> CommandResult {
  write_file("plan", json.encode(given))
  write_file("clocks", json.encode(clocks))
  run_command("plan clocks out")
}

// Expects a run to exit with 2, print no report and change neither roster. Returns its message.
pub fn refusal_of(given: inputs.Plan, clocks: Clocks = example_clocks) -> Text {
  before = rosters_in("out")
  CommandResult { exit_code, stdout, stderr } = run_plan(given, clocks)
  expect (exit_code, stdout) == (2, "")
  expect rosters_in("out") == before
  stderr
}

pub fn rosters_in(folder: Str) -> (Text?, Text?) {
  (read_file("{folder}/old-roster.txt"), read_file("{folder}/roster.txt"))
}

// Returns a roster's lines for Maria and Acme, with only the hours of the week that each has.
fn acme_weeks(path: Str) -> List<Text> {
  (_, some(rest)) =
    (read_file(path) else panic("no roster")).cut_text("DUTY\tMaria\tAcme\n") else panic("no duty")
  rest.cut_text("DUTY").0.lines().map(line => {
    (label, some(digits)) = line.cut('\t') else panic("no bitmap")
    "{label} {List.filled_by(168, hour => hour).filter(hour => digits[hour] == 'f')}"
  })
}

test "the new roster follows New York's change, and the old one doesn't" with scenarios {
  with_example(() => {
    expect run_command("plan clocks out").stderr == ""
    expect acme_weeks("out/roster.txt") == ["BASE [45, 46, 47, 48]", "2027-03-08 [46, 47, 48, 49]"]
    expect acme_weeks("out/old-roster.txt") == ["BASE [46, 47, 48, 49]"]
  })
}

test "the example has new clashes and a time to decide, so it exits with 1" with scenarios {
  with_example(() => {
    expect run_command("plan clocks out") == CommandResult { exit_code: 1, stdout: example_report }
  })
}

test "the example exits with 0 once its clash is mended and its time is decided" with scenarios {
  decision = `{"assistant": "Paolo", "client": "Coral", "date": "2027-04-04", "choice": "both"}`
  mended = example_plan_json
    .replace("14:00", "13:00")
    .replace(`"bookings"`, `"decisions": [` + decision + `], "bookings"`)
  with_example(() => {
    write_file("plan", mended)
    expect run_command("plan clocks out").exit_code == 0
  })
}

test "bad input exits with 2, and writes nothing" with scenarios {
  with_example(() => {
    write_file("typo", example_plan_json.replace(`"London"`, `"Londn"`))
    write_file("list", "[]")
    for (arguments, message) in [
      ("missing clocks out", `"missing": no such file or folder`),
      ("typo clocks out", `typo: clients[1]: there's no clock table for "Londn"`),
      ("plan list out", "list: must be an object"),
    ] {
      expect run_command(arguments)
        == CommandResult { exit_code: 2, stderr: "coverage: {message}\n" }
    }

    expect run_command("plan clocks").exit_code == 2
    expect read_file("out/roster.txt") is none
  })
}

test "a roster never overwrites an input" with scenarios {
  name = each("roster.txt", "old-roster.txt")
  (input, arguments) =
    each((example_plan_json, "{name} clocks ."), (example_clocks_json, "plan {name} ."))
  with_example(() => {
    write_file(name, input)
    expect run_command(arguments).exit_code == 2
    expect read_file(name) == input
  })
}

fn link(at: Path, to: Path) {
  scenarios.main_host().edit_disk((edit disk) => {
    with Fs, Disk, FileInfo, FileControl = edit disk {
      file_details.make_symlink(to, at) catch e { panic("{e}") }
    }
  })
}

fn with_max_overlaps(plan: Str, of_acme: Str, of_brill: Str) -> Text {
  plan
    .replace(`"New York"`, "\"New York\", \"max_overlap\": \"{of_acme}\"")
    .replace(`"London"`, "\"London\", \"max_overlap\": \"{of_brill}\"")
}

fn example_with_bookings(bookings: Str) -> Text {
  example_plan_json.cut_text(`"bookings"`).0 + "\"bookings\": [{bookings}]}"
}

test "an hour's clash is agreed, and exits with 0, only if both clients allow it" with scenarios {
  (of_acme, of_brill, mark, exit_code) =
    each(("01:00", "01:00", " (agreed)", 0), ("02:00", "00:45", "", 1))

  bookings = """
    \{"assistant": "Maria", "client": "Brill", "days": ["tue", "fri"], "from": "09:00", "to": "14:00"},
    \{"assistant": "Maria", "client": "Acme", "days": ["tue"], "from": "09:00", "to": "13:00"}
    """
  expected = """
    Roster of 4 weeks from 2027-03-08, in Manila time

    To decide: none

    Decided: none

    New clashes:
      Maria for Brill and Acme: Tue 2027-03-16 21:00 to 22:00{mark}
      Maria for Brill and Acme: Tue 2027-03-23 21:00 to 22:00{mark}

    Clashes in both rosters: none

    Clashes only in the old roster: none

    Hours that differ from the old roster:
      Maria for Brill: 35:00 hours, and 35:00 in the old roster
        + Tue 2027-03-30 16:00 to 17:00
        - Tue 2027-03-30 21:00 to 22:00
        + Fri 2027-04-02 16:00 to 17:00
        - Fri 2027-04-02 21:00 to 22:00
      Maria for Acme: 16:00 hours, and 16:00 in the old roster
        + Tue 2027-03-16 21:00 to 22:00
        - Wed 2027-03-17 01:00 to 02:00
        + Tue 2027-03-23 21:00 to 22:00
        - Wed 2027-03-24 01:00 to 02:00
        + Tue 2027-03-30 21:00 to 22:00
        - Wed 2027-03-31 01:00 to 02:00

    """
  with_example(() => {
    write_file("plan", with_max_overlaps(example_with_bookings(bookings), of_acme, of_brill))
    expect run_command("plan clocks out") == CommandResult { exit_code, stdout: expected }
  })
}

test "a clash is judged whole, even where the report splits it" with scenarios {
  (of_acme, of_brill, mark, exit_code) =
    each(("01:00", "01:00", "", 1), ("01:30", "23:45", " (agreed)", 0))

  bookings = """
    \{"assistant": "Maria", "client": "Brill", "days": ["tue"], "from": "09:00", "to": "14:30"},
    \{"assistant": "Maria", "client": "Acme", "days": ["tue"], "from": "09:00", "to": "13:00"}
    """
  expected = """
    Roster of 4 weeks from 2027-03-08, in Manila time

    To decide: none

    Decided: none

    New clashes:
      Maria for Brill and Acme: Tue 2027-03-16 21:00 to 22:00{mark}
      Maria for Brill and Acme: Tue 2027-03-23 21:00 to 22:00{mark}
      Maria for Brill and Acme: Tue 2027-03-30 21:00 to 21:30 (agreed)

    Clashes in both rosters:
      Maria for Brill and Acme: Tue 2027-03-09 22:00 to 22:30 (agreed)
      Maria for Brill and Acme: Tue 2027-03-16 22:00 to 22:30{mark}
      Maria for Brill and Acme: Tue 2027-03-23 22:00 to 22:30{mark}

    Clashes only in the old roster:
      Maria for Brill and Acme: Tue 2027-03-30 22:00 to 22:30

    Hours that differ from the old roster:
      Maria for Brill: 22:00 hours, and 22:00 in the old roster
        + Tue 2027-03-30 16:00 to 17:00
        - Tue 2027-03-30 21:30 to 22:30
      Maria for Acme: 16:00 hours, and 16:00 in the old roster
        + Tue 2027-03-16 21:00 to 22:00
        - Wed 2027-03-17 01:00 to 02:00
        + Tue 2027-03-23 21:00 to 22:00
        - Wed 2027-03-24 01:00 to 02:00
        + Tue 2027-03-30 21:00 to 22:00
        - Wed 2027-03-31 01:00 to 02:00

    """
  with_example(() => {
    write_file("plan", with_max_overlaps(example_with_bookings(bookings), of_acme, of_brill))
    expect run_command("plan clocks out") == CommandResult { exit_code, stdout: expected }
  })
}

test "agreeing to the example's clashes changes only their lines, since a time is undecided"
    with scenarios {
  var expected: Text = example_report
  for day in [16, 23] {
    line = "Maria for Brill and Acme: Tue 2027-03-{day} 21:00 to 22:00"
    expected = expected.replace(line, "{line} (agreed)")
  }

  with_example(() => {
    _ = run_command("plan clocks before")
    write_file("plan", with_max_overlaps(example_plan_json, "01:00", "01:00"))
    expect run_command("plan clocks out") == CommandResult { exit_code: 1, stdout: expected }
    expect rosters_in("out") == rosters_in("before")
  })
}

test "a clash is measured across a week's end, and isn't agreed at the roster's" with scenarios {
  bookings = """
    \{"assistant": "Maria", "client": "Brill", "days": ["sun"], "from": "12:00", "to": "16:45"},
    \{"assistant": "Maria", "client": "Acme", "days": ["sun"], "from": "10:15", "to": "14:00"}
    """
  expected = """
    Roster of 2 weeks from 2027-02-01, in Manila time

    To decide: none

    Decided: none

    New clashes: none

    Clashes in both rosters:
      Maria for Brill and Acme: Mon 2027-02-01 00:00 to 00:45 (not agreed: roster's edge)
      Maria for Brill and Acme: Sun 2027-02-07 23:15 to Mon 2027-02-08 00:45
      Maria for Brill and Acme: Sun 2027-02-14 23:15 to 24:00 (not agreed: roster's edge)

    Clashes only in the old roster: none

    Hours that differ from the old roster: none

    """
  plan = example_with_bookings(bookings)
    .replace("2027-03-08", "2027-02-01")
    .replace(`"weeks": 4`, `"weeks": 2`)
  with_example(() => {
    write_file("plan", with_max_overlaps(plan, "01:00", "01:00"))
    expect run_command("plan clocks out") == CommandResult { exit_code: 1, stdout: expected }
  })
}

// Runs the week from 2027-01-11, in which Maria works for Acme on Sunday from 10:00 to 12:00, and
// for Brill at these times. Both allow an hour.
fn run_sunday_nights(for_brill: [(Str, Str)]) -> CommandResult {
  on_sunday = `{"assistant": "Maria", "days": ["sun"], `
  var bookings = on_sunday + `"client": "Acme", "from": "10:00", "to": "12:00"}`
  for (from, to) in for_brill {
    bookings.add(", {on_sunday}\"client\": \"Brill\", \"from\": \"{from}\", \"to\": \"{to}\"}")
  }

  plan = example_with_bookings(bookings)
    .replace("2027-03-08", "2027-01-11")
    .replace(`"weeks": 4`, `"weeks": 1`)
  write_file("plan", with_max_overlaps(plan, "01:00", "01:00"))
  run_command("plan clocks out")
}

fn sunday_nights_report(first: Str, last: Str) -> Text {
  """
    Roster of 1 week from 2027-01-11, in Manila time

    To decide: none

    Decided: none

    New clashes: none

    Clashes in both rosters:
      Maria for Acme and Brill: Mon 2027-01-11 {first}
      Maria for Acme and Brill: Sun 2027-01-17 {last}

    Clashes only in the old roster: none

    Hours that differ from the old roster: none

    """
}

test "a two-hour clash isn't agreed by the rosters that each have an hour of it" with scenarios {
  mark = "(not agreed: roster's edge)"
  stdout = sunday_nights_report("00:00 to 01:00 {mark}", "23:00 to 24:00 {mark}")
  with_example(() => {
    expect run_sunday_nights([("15:00", "17:00")]) == CommandResult { exit_code: 1, stdout }
  })
}

test "a clash that stops a quarter hour short of the roster's edge is agreed" with scenarios {
  stdout = sunday_nights_report("00:15 to 01:00 (agreed)", "23:00 to 23:45 (agreed)")
  with_example(() => {
    expect run_sunday_nights([("15:00", "15:45"), ("16:15", "17:00")])
      == CommandResult { exit_code: 0, stdout }
  })
}

test "a stand-in's short clash exits with 1, and its line says why" with scenarios {
  bookings = """
    \{"assistant": "Maria", "client": "Brill", "days": ["tue", "fri"], "from": "09:00", "to": "14:00"},
    \{"assistant": "Maria", "client": "Acme", "days": ["tue"], "from": "09:00", "to": "13:00"}
    """
  handover =
    `{"assistant": "Maria", "stand_in": "Paolo", "first": "2027-03-15", "last": "2027-03-21"}`
  plan = example_with_bookings(bookings)
    .replace(`"bookings"`, `"handovers": [` + handover + `], "bookings"`)
  with_example(() => {
    write_file("plan", with_max_overlaps(plan, "01:00", "01:00"))
    ran = run_command("plan clocks out")
    expect ran.exit_code == 1
    expect ran.stdout.contains(
      "New clashes:\n"
        + "  Maria for Brill and Acme: Tue 2027-03-23 21:00 to 22:00 (agreed)\n"
        + "  Paolo for Acme and Brill: Tue 2027-03-16 21:00 to 22:00 (not agreed: stand-in)\n\n"
    )
  })
}

test "a stand-in's mark is on all of that stretch, even at the edge, and on no other"
    with scenarios {
  bookings = """
    \{"assistant": "Maria", "client": "Brill", "days": ["tue"], "from": "09:00", "to": "14:30"},
    \{"assistant": "Maria", "client": "Acme", "days": ["tue"], "from": "09:00", "to": "13:00"},
    \{"assistant": "Paolo", "client": "Acme", "days": ["tue"], "from": "08:30", "to": "09:00"},
    \{"assistant": "Maria", "client": "Brill", "days": ["sun"], "from": "15:00", "to": "16:00"},
    \{"assistant": "Paolo", "client": "Acme", "days": ["sun"], "from": "10:30", "to": "11:00"}
    """
  handovers = """
    \{"assistant": "Paolo", "stand_in": "Maria", "first": "2027-02-02", "last": "2027-02-02"},
    \{"assistant": "Paolo", "stand_in": "Maria", "first": "2027-02-14", "last": "2027-02-14"}
    """
  expected = """
    Roster of 2 weeks from 2027-02-01, in Manila time

    To decide: none

    Decided: none

    Handed over:
      Paolo to Maria for all clients, 2027-02-02 to 2027-02-02: 00:30 hours
      Paolo to Maria for all clients, 2027-02-14 to 2027-02-14: 00:30 hours

    Working on leave: none

    New clashes:
      Maria for Brill and Acme: Tue 2027-02-02 21:30 to 22:00 (not agreed: stand-in)
      Maria for Brill and Acme: Sun 2027-02-14 23:30 to 24:00 (not agreed: stand-in)

    Clashes in both rosters:
      Maria for Brill and Acme: Tue 2027-02-02 22:00 to 22:30 (not agreed: stand-in)
      Maria for Brill and Acme: Tue 2027-02-09 22:00 to 22:30 (agreed)

    Clashes only in the old roster: none

    Hours that differ from the old roster:
      Maria for Acme: 09:00 hours, and 08:00 in the old roster
        + Tue 2027-02-02 21:30 to 22:00
        + Sun 2027-02-14 23:30 to 24:00
      Paolo for Acme: 01:00 hours, and 02:00 in the old roster
        - Tue 2027-02-02 21:30 to 22:00
        - Sun 2027-02-14 23:30 to 24:00

    """
  plan = example_with_bookings(bookings)
    .replace("2027-03-08", "2027-02-01")
    .replace(`"weeks": 4`, "\"weeks\": 2, \"handovers\": [{handovers}]")
  with_example(() => {
    write_file("plan", with_max_overlaps(plan, "01:00", "01:00"))
    expect run_command("plan clocks out") == CommandResult { exit_code: 1, stdout: expected }
  })
}

test "with three clients at once, each pair is judged alone" with scenarios {
  bookings = """
    \{"assistant": "Maria", "client": "Brill", "days": ["tue"], "from": "09:00", "to": "14:30"},
    \{"assistant": "Maria", "client": "Acme", "days": ["tue"], "from": "09:00", "to": "13:00"},
    \{"assistant": "Maria", "client": "Coral", "days": ["wed"], "from": "01:15", "to": "01:30"}
    """
  expected = """
    Roster of 1 week from 2027-02-01, in Manila time

    To decide: none

    Decided: none

    New clashes: none

    Clashes in both rosters:
      Maria for Brill and Acme: Tue 2027-02-02 22:00 to 22:30 (agreed)
      Maria for Brill and Coral: Tue 2027-02-02 22:15 to 22:30
      Maria for Acme and Coral: Tue 2027-02-02 22:15 to 22:30

    Clashes only in the old roster: none

    Hours that differ from the old roster: none

    """
  plan = example_with_bookings(bookings)
    .replace("2027-03-08", "2027-02-01")
    .replace(`"weeks": 4`, `"weeks": 1`)
  with_example(() => {
    write_file("plan", with_max_overlaps(plan, "00:30", "00:30"))
    expect run_command("plan clocks out") == CommandResult { exit_code: 1, stdout: expected }
  })
}

test "a wrong max_overlap exits with 2, even for a client with no booking" with scenarios {
  bookings = """
    \{"assistant": "Maria", "client": "Brill", "days": ["tue", "fri"], "from": "09:00", "to": "14:00"},
    \{"assistant": "Maria", "client": "Acme", "days": ["tue"], "from": "09:00", "to": "13:00"}
    """
  plan = example_with_bookings(bookings).replace(`"Sydney"`, `"Sydney", "max_overlap": "00:20"`)
  with_example(() => {
    write_file("plan", with_max_overlaps(plan, "01:00", "01:00"))
    expect run_command("plan clocks out") == CommandResult {
      exit_code: 2,
      stderr: "coverage: plan: \"clients[2].max_overlap\": must be on a quarter hour\n",
    }

    expect rosters_in("out") is (none, none)
  })
}

test "a max_overlap that isn't a length is refused as one" with scenarios {
  reason = "must be a length from 00:00 to 23:45, such as 01:00"
  with_example(() => {
    write_file("plan", with_max_overlaps(example_plan_json, each("24:00", "1:00"), "01:00"))
    expect run_command("plan clocks out") == CommandResult {
      exit_code: 2,
      stderr: "coverage: plan: \"clients[0].max_overlap\": {reason}\n",
    }
  })
}

test "a roster that links to the other isn't saved over it" with scenarios {
  with_example(() => {
    write_file("old-roster.txt", "last week's")
    link("roster.txt", to: "old-roster.txt")
    expect run_command("plan clocks .").exit_code == 3
    expect read_file("old-roster.txt") == "last week's"
  })
}

test "an input that the system denies isn't blamed on a link" with scenarios {
  with_example(() => {
    scenarios.main_host().edit_disk((edit disk) => disk.denied = ["clocks"])
    expect run_command("plan clocks out")
      == CommandResult { exit_code: 2, stderr: "coverage: \"clocks\": access is denied\n" }
  })
}

test "a link that loops or leads nowhere isn't said to lead out" with scenarios {
  (target, reason): (Path, Str) =
    each(("in", "the path or the operation is invalid"), ("gone", "no such file or folder"))
  with_example(() => {
    link("in", to: target)
    expect run_command("plan in .")
      == CommandResult { exit_code: 2, stderr: "coverage: \"in\": {reason}\n" }
  })
}

type InFolder = nothing | file | link_to_other | link_to_spare

fn put_in_folder(kind: InFolder, at: Path, other: Path) {
  match kind {
    :nothing => {}
    :file => write_file(at.display(), "an earlier {at.display()}")
    :link_to_other => link(at, to: other)
    :link_to_spare => link(at, to: "spare")
  }
}

test "whatever is in the folder, each name gets its own roster, or neither changes" with scenarios {
  (as_old, as_new, has_spare) = (each(InFolder.all), each(InFolder.all), each(false, true))
  with_example(() => {
    _ = run_command("plan clocks fresh")
    if has_spare { write_file("spare", "a spare") }
    put_in_folder(as_old, "old-roster.txt", other: "roster.txt")
    put_in_folder(as_new, "roster.txt", other: "old-roster.txt")

    has_link = [as_old, as_new].any(kind => kind is :link_to_other | :link_to_spare)
    expected = if has_link { (3, rosters_in(".")) } else { (1, rosters_in("fresh")) }
    expect (run_command("plan clocks .").exit_code, rosters_in(".")) == expected
  })
}

test "two runs into one folder leave both rosters from the same run" with scenarios {
  with_example(() => {
    write_file("other", example_plan_json.replace("14:00", "13:00"))
    check_concurrent("plan clocks out", "other clocks out")
  })
}

test "whatever fails, each roster is whole, and roster.txt is replaced last" with scenarios {
  with_example(() => {
    write_file("other", example_plan_json.replace("14:00", "13:00"))
    _ = run_command("plan clocks ahead")
    _ = run_command("other clocks out")
    (before, after) = (rosters_in("out"), rosters_in("ahead"))

    var exit_code = 0
    simulate(() => { exit_code = run_command("plan clocks out").exit_code })
    power_loss()
    left = rosters_in("out")
    expect left == after or (exit_code != 1 and (left == before or left == (after.0, before.1)))
  })
}

test "a roster that the old reader refuses exits with 3, and isn't saved" with scenarios {
  OldSystem.write_roster.answer_next("ROSTER\t2027-03-08\t4\n")
  with_example(() => {
    reason = "the roster has no END line, so it may have been cut short"
    expect run_command("plan clocks out") == CommandResult {
      exit_code: 3,
      stderr: "coverage: the old reader's check failed: {reason}\n",
    }

    expect read_file("out/roster.txt") is none and read_file("out/old-roster.txt") is none
  })
}

test "a full disk exits with 3, and keeps the last roster" with scenarios {
  with_example(() => {
    write_file("roster.txt", "last week's")
    set_disk_fault(:full)
    expect run_command("plan clocks .").exit_code == 3
    expect read_file("roster.txt") == "last week's"
  })
}

test "a date at either end of the calendar does nothing to this year's rosters" with scenarios {
  day = each("0000-01-01", "0000-12-31", "0001-01-01", "9999-12-31")
  decision = `{"assistant": "Paolo", "client": "Coral", "choice": "both", "date": "` + day + `"}`
  zone = `{"covers": {"from": "0000-01-01T00:00:00+23:45", "until": "9999-12-31T23:45:00-23:45"}, `
    + `"offset": "+01:00", "changes": [{"offset": "+02:00", "at": "`
    + day
    + `T00:00:00Z"}]}`
  with_example(() => {
    (path, text) = each(
      ("plan", example_plan_json.replace(`"holidays": [`, `"holidays": ["` + day + `", `)),
      (
        "plan",
        example_plan_json.replace(`"bookings"`, `"decisions": [` + decision + `], "bookings"`),
      ),
      ("clocks", example_clocks_json.replace(`"London"`, `"Paris": ` + zone + `, "London"`)),
    )

    write_file(path, text)
    expect run_command("plan clocks out") == CommandResult { exit_code: 1, stdout: example_report }
  })
}
