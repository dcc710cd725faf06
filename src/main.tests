// Runs the real main on a simulated machine. This file tries the example, and the files in
// command_tests/ use its helpers to try one subject each.
import json
import server/scenarios { CommandResult, read_file, run_command, write_file }
import ./command_tests/inputs {
  Booking, Change, Clocks, Covers, Zone, booking, decision, example_clocks, example_clocks_and,
  example_clocks_json, example_plan, example_plan_json, maria_for_acme, maria_for_brill,
}
import ./old_system { OldSystem }

pub const example_report: Str = embed "../example/report.txt"

// Runs the scene on a machine that has the example's two files, as "plan" and "clocks".
pub fn with_example(scene: fn()) {
  files = [("plan", example_plan_json.bytes), ("clocks", example_clocks_json.bytes)]
  scenarios.run(main, autostart: false, files: files, scene)
}

// Replaces both of those files, and runs the command with "out" as its folder.
pub fn run_plan(plan: inputs.Plan, clocks: Clocks = example_clocks) -> CommandResult {
  write_file("plan", json.encode(plan))
  write_file("clocks", json.encode(clocks))
  run_command("plan clocks out")
}

// Expects a run to exit with 2, print no report and change neither roster. Returns its message.
pub fn refusal_of(plan: inputs.Plan, clocks: Clocks = example_clocks) -> Text {
  before = rosters_in("out")
  CommandResult { exit_code, stdout, stderr } = run_plan(plan, clocks)
  expect (exit_code, stdout) == (2, "")
  expect rosters_in("out") == before
  stderr
}

pub fn rosters_in(folder: Str) -> (Text?, Text?) {
  (read_file("{folder}/old-roster.txt"), read_file("{folder}/roster.txt"))
}

// Returns a roster's lines for Maria and Acme, with only the hours of the week that each has.
fn acme_weeks(path: Str) -> List<Text> {
  (_, some(rest)) =
    (read_file(path) else panic("no roster")).cut_text("DUTY\tMaria\tAcme\n") else panic("no duty")
  rest.cut_text("DUTY").0.lines().map(line => {
    (label, some(digits)) = line.cut('\t') else panic("no bitmap")
    "{label} {List.filled_by(168, hour => hour).filter(hour => digits[hour] == 'f')}"
  })
}

test "the new roster follows New York's change, and the old one doesn't" with scenarios {
  with_example(() => {
    expect run_command("plan clocks out").stderr == ""
    expect acme_weeks("out/roster.txt") == ["BASE [45, 46, 47, 48]", "2027-03-08 [46, 47, 48, 49]"]
    expect acme_weeks("out/old-roster.txt") == ["BASE [46, 47, 48, 49]"]
  })
}

test "the example has new clashes and a time to decide, so it exits with 1" with scenarios {
  with_example(() => {
    expect run_command("plan clocks out") == CommandResult { exit_code: 1, stdout: example_report }
  })
}

test "the example exits with 0 once its clash is mended and its time is decided" with scenarios {
  mended = inputs.Plan {
    ..example_plan,
    bookings: [
      Booking { ..maria_for_brill, to: "13:00" },
      maria_for_acme,
      booking("Paolo", "Coral", "sat", "22:00", "06:00"),
    ],
    decisions: [decision("Paolo", "Coral", "2027-04-04", "both")],
  }

  with_example(() => { expect run_plan(mended).exit_code == 0 })
}

test "bad input exits with 2, and writes nothing" with scenarios {
  var with_typo = copy example_plan
  with_typo.clients[1].zone = "Londn"
  with_example(() => {
    write_file("typo", json.encode(with_typo))
    write_file("list", "[]")
    for (arguments, message) in [
      ("missing clocks out", `"missing": no such file or folder`),
      ("typo clocks out", `typo: clients[1]: there's no clock table for "Londn"`),
      ("plan list out", "list: must be an object"),
    ] {
      expect run_command(arguments)
        == CommandResult { exit_code: 2, stderr: "coverage: {message}\n" }
    }

    expect run_command("plan clocks").exit_code == 2
    expect read_file("out/roster.txt") is none
  })
}

test "a roster that the old reader refuses exits with 3, and isn't saved" with scenarios {
  OldSystem.write_roster.answer_next("ROSTER\t2027-03-08\t4\n")
  with_example(() => {
    reason = "the roster has no END line, so it may have been cut short"
    expect run_command("plan clocks out") == CommandResult {
      exit_code: 3,
      stderr: "coverage: the old reader's check failed: {reason}\n",
    }

    expect read_file("out/roster.txt") is none and read_file("out/old-roster.txt") is none
  })
}

test "a date at either end of the calendar does nothing to this year's rosters" with scenarios {
  day = each("0000-01-01", "0000-12-31", "0001-01-01", "9999-12-31")

  var with_holiday = copy example_plan
  with_holiday.clients[1].holidays.insert(0, day)
  with_decision = inputs.Plan {
    ..example_plan,
    decisions: [decision("Paolo", "Coral", day, "both")],
  }

  paris = Zone {
    offset: "+01:00",
    covers: Covers { from: "0000-01-01T00:00:00+23:45", until: "9999-12-31T23:45:00-23:45" },
    changes: [Change { at: "{day}T00:00:00Z", offset: "+02:00" }],
  }

  (plan, clocks) = each(
    (with_holiday, example_clocks),
    (with_decision, example_clocks),
    (example_plan, example_clocks_and("Paris", paris)),
  )

  with_example(() => {
    expect run_plan(plan, clocks) == CommandResult { exit_code: 1, stdout: example_report }
  })
}
