// These tests run the real main on a simulated machine.
import file_details
import json
import server/scenarios {
  CommandResult, check_concurrent, power_loss, read_file, run_command, set_disk_fault, write_file,
}
import ./command_tests/inputs { Clocks, example_clocks, example_clocks_json, example_plan_json }
import ./old_system { OldSystem }

pub const example_report: Str = embed "../example/report.txt"

// Runs the scene on a machine that has the example's two files, as "plan" and "clocks".
pub fn with_example(scene: fn()) {
  files = [("plan", example_plan_json.bytes), ("clocks", example_clocks_json.bytes)]
  scenarios.run(main, autostart: false, files: files, scene)
}

// Replaces both of those files, and runs the command with "out" as its folder.
pub fn run_plan(given: inputs.Plan, clocks: Clocks = example_clocks) -> CommandResult {
  write_file("plan", json.encode(given))
  write_file("clocks", json.encode(clocks))
  run_command("plan clocks out")
}

// Expects a run to exit with 2, print no report and change neither roster. Returns its message.
pub fn refusal_of(given: inputs.Plan, clocks: Clocks = example_clocks) -> Text {
  before = rosters_in("out")
  CommandResult { exit_code, stdout, stderr } = run_plan(given, clocks)
  expect (exit_code, stdout) == (2, "")
  expect rosters_in("out") == before
  stderr
}

pub fn rosters_in(folder: Str) -> (Text?, Text?) {
  (read_file("{folder}/old-roster.txt"), read_file("{folder}/roster.txt"))
}

// Returns a roster's lines for Maria and Acme, with only the hours of the week that each has.
fn acme_weeks(path: Str) -> List<Text> {
  (_, some(rest)) =
    (read_file(path) else panic("no roster")).cut_text("DUTY\tMaria\tAcme\n") else panic("no duty")
  rest.cut_text("DUTY").0.lines().map(line => {
    (label, some(digits)) = line.cut('\t') else panic("no bitmap")
    "{label} {List.filled_by(168, hour => hour).filter(hour => digits[hour] == 'f')}"
  })
}

test "the new roster follows New York's change, and the old one doesn't" with scenarios {
  with_example(() => {
    expect run_command("plan clocks out").stderr == ""
    expect acme_weeks("out/roster.txt") == ["BASE [45, 46, 47, 48]", "2027-03-08 [46, 47, 48, 49]"]
    expect acme_weeks("out/old-roster.txt") == ["BASE [46, 47, 48, 49]"]
  })
}

test "the example has new clashes and a time to decide, so it exits with 1" with scenarios {
  with_example(() => {
    expect run_command("plan clocks out") == CommandResult { exit_code: 1, stdout: example_report }
  })
}

test "the example exits with 0 once its clash is mended and its time is decided" with scenarios {
  decision = `{"assistant": "Paolo", "client": "Coral", "date": "2027-04-04", "choice": "both"}`
  mended = example_plan_json
    .replace("14:00", "13:00")
    .replace(`"bookings"`, `"decisions": [` + decision + `], "bookings"`)
  with_example(() => {
    write_file("plan", mended)
    expect run_command("plan clocks out").exit_code == 0
  })
}

test "bad input exits with 2, and writes nothing" with scenarios {
  with_example(() => {
    write_file("typo", example_plan_json.replace(`"London"`, `"Londn"`))
    write_file("list", "[]")
    for (arguments, message) in [
      ("missing clocks out", `"missing": no such file or folder`),
      ("typo clocks out", `typo: clients[1]: there's no clock table for "Londn"`),
      ("plan list out", "list: must be an object"),
    ] {
      expect run_command(arguments)
        == CommandResult { exit_code: 2, stderr: "coverage: {message}\n" }
    }

    expect run_command("plan clocks").exit_code == 2
    expect read_file("out/roster.txt") is none
  })
}

test "a roster never overwrites an input" with scenarios {
  name = each("roster.txt", "old-roster.txt")
  (input, arguments) =
    each((example_plan_json, "{name} clocks ."), (example_clocks_json, "plan {name} ."))
  with_example(() => {
    write_file(name, input)
    expect run_command(arguments).exit_code == 2
    expect read_file(name) == input
  })
}

fn link(at: Path, to: Path) {
  scenarios.main_host().edit_disk((edit disk) => {
    with Fs, Disk, FileInfo, FileControl = edit disk {
      file_details.make_symlink(to, at) catch e { panic("{e}") }
    }
  })
}

test "a roster that links to the other isn't saved over it" with scenarios {
  with_example(() => {
    write_file("old-roster.txt", "last week's")
    link("roster.txt", to: "old-roster.txt")
    expect run_command("plan clocks .").exit_code == 3
    expect read_file("old-roster.txt") == "last week's"
  })
}

test "an input that the system denies isn't blamed on a link" with scenarios {
  with_example(() => {
    scenarios.main_host().edit_disk((edit disk) => disk.denied = ["clocks"])
    expect run_command("plan clocks out")
      == CommandResult { exit_code: 2, stderr: "coverage: \"clocks\": access is denied\n" }
  })
}

test "a link that loops or leads nowhere isn't said to lead out" with scenarios {
  (target, reason): (Path, Str) =
    each(("in", "the path or the operation is invalid"), ("gone", "no such file or folder"))
  with_example(() => {
    link("in", to: target)
    expect run_command("plan in .")
      == CommandResult { exit_code: 2, stderr: "coverage: \"in\": {reason}\n" }
  })
}

type InFolder = nothing | file | link_to_other | link_to_spare

fn put_in_folder(kind: InFolder, at: Path, other: Path) {
  match kind {
    :nothing => {}
    :file => write_file(at.display(), "an earlier {at.display()}")
    :link_to_other => link(at, to: other)
    :link_to_spare => link(at, to: "spare")
  }
}

test "whatever is in the folder, each name gets its own roster, or neither changes" with scenarios {
  (as_old, as_new, has_spare) = (each(InFolder.all), each(InFolder.all), each(false, true))
  with_example(() => {
    _ = run_command("plan clocks fresh")
    if has_spare { write_file("spare", "a spare") }
    put_in_folder(as_old, "old-roster.txt", other: "roster.txt")
    put_in_folder(as_new, "roster.txt", other: "old-roster.txt")

    has_link = [as_old, as_new].any(kind => kind is :link_to_other | :link_to_spare)
    expected = if has_link { (3, rosters_in(".")) } else { (1, rosters_in("fresh")) }
    expect (run_command("plan clocks .").exit_code, rosters_in(".")) == expected
  })
}

test "two runs into one folder leave both rosters from the same run" with scenarios {
  with_example(() => {
    write_file("other", example_plan_json.replace("14:00", "13:00"))
    check_concurrent("plan clocks out", "other clocks out")
  })
}

test "whatever fails, each roster is whole, and roster.txt is replaced last" with scenarios {
  with_example(() => {
    write_file("other", example_plan_json.replace("14:00", "13:00"))
    _ = run_command("plan clocks ahead")
    _ = run_command("other clocks out")
    (before, after) = (rosters_in("out"), rosters_in("ahead"))

    var exit_code = 0
    simulate(() => { exit_code = run_command("plan clocks out").exit_code })
    power_loss()
    left = rosters_in("out")
    expect left == after or (exit_code != 1 and (left == before or left == (after.0, before.1)))
  })
}

test "a roster that the old reader refuses exits with 3, and isn't saved" with scenarios {
  OldSystem.write_roster.answer_next("ROSTER\t2027-03-08\t4\n")
  with_example(() => {
    reason = "the roster has no END line, so it may have been cut short"
    expect run_command("plan clocks out") == CommandResult {
      exit_code: 3,
      stderr: "coverage: the old reader's check failed: {reason}\n",
    }

    expect read_file("out/roster.txt") is none and read_file("out/old-roster.txt") is none
  })
}

test "a full disk exits with 3, and keeps the last roster" with scenarios {
  with_example(() => {
    write_file("roster.txt", "last week's")
    set_disk_fault(:full)
    expect run_command("plan clocks .").exit_code == 3
    expect read_file("roster.txt") == "last week's"
  })
}

test "a date at either end of the calendar does nothing to this year's rosters" with scenarios {
  day = each("0000-01-01", "0000-12-31", "0001-01-01", "9999-12-31")
  decision = `{"assistant": "Paolo", "client": "Coral", "choice": "both", "date": "` + day + `"}`
  zone = `{"covers": {"from": "0000-01-01T00:00:00+23:45", "until": "9999-12-31T23:45:00-23:45"}, `
    + `"offset": "+01:00", "changes": [{"offset": "+02:00", "at": "`
    + day
    + `T00:00:00Z"}]}`
  with_example(() => {
    (path, text) = each(
      ("plan", example_plan_json.replace(`"holidays": [`, `"holidays": ["` + day + `", `)),
      (
        "plan",
        example_plan_json.replace(`"bookings"`, `"decisions": [` + decision + `], "bookings"`),
      ),
      ("clocks", example_clocks_json.replace(`"London"`, `"Paris": ` + zone + `, "London"`)),
    )

    write_file(path, text)
    expect run_command("plan clocks out") == CommandResult { exit_code: 1, stdout: example_report }
  })
}
