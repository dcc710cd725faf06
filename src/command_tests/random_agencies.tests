// Random agencies go through the whole command, which has to do just what the model predicts.
import json
import server/scenarios { CommandResult, read_file, run_command, write_file }
import ../main { rosters_in, with_example }
import ./model { Agency, Outcome, predict }
import ./odd_agencies {
  client_names, clients_of, clocks_file, draw_agency, draw_agency_with_any_covers,
  draw_agency_with_unlikely_changes, draw_agency_with_max_overlaps, draw_agency_with_short_clashes,
  draw_agency_with_stand_ins, plan_file,
}

// Expects the roster, the report and the exit code to be the model's.
fn run_against_model(agency: Agency) -> CommandResult {
  write_file("plan", plan_file(agency))
  write_file("clocks", clocks_file(agency))
  ran = run_command("plan clocks out")
  roster = read_file("out/roster.txt")
  expect Outcome { exit_code: ran.exit_code, report: ran.stdout, roster } == predict(agency)
  ran
}

test "on odd input, the roster, the report and the exit code are the model's" (seed: u64)
    with scenarios {
  with_example(() => {
    CommandResult { exit_code, stderr, .. } = run_against_model(draw_agency(seed))
    expect if exit_code == 2 { stderr.contains("a decision moves") } else { stderr == "" }
  })
}

test "whatever the tables cover, a roster is refused just when the model's is" (seed: u64)
    with scenarios {
  agency = draw_agency_with_any_covers(seed)
  with_example(() => {
    ran = run_against_model(agency)
    named_zones = client_names.filter(name => ran.stderr.contains(json.quote(name)))
    expect Set.of(named_zones) == agency.uncovered_clients()
  })
}

test "whatever is confirmed, the outcome is the model's, and the first typo is named" (seed: u64)
    with scenarios {
  agency = draw_agency_with_unlikely_changes(seed)
  places = clients_of(agency).filter_map(client => {
    client.zone.first_unconfirmed().map(index => "{client.name}.changes[{index}]")
  })

  with_example(() => {
    ran = run_against_model(agency)
    if places.first() is some(place) {
      expect ran.stderr.starts_with("coverage: clocks: {place}: ")
    }
  })
}

test "with any handovers and leave, the outcome is the model's" (seed: u64) with scenarios {
  with_example(() => { _ = run_against_model(draw_agency_with_stand_ins(seed)) })
}

test "with any max_overlaps, the outcome is the model's, and neither roster changes" (seed: u64)
    with scenarios {
  agency = draw_agency_with_max_overlaps(seed)
  with_example(() => {
    _ = run_against_model(agency)

    write_file("plan", plan_file(Agency { ..agency, max_overlaps: Map() }))
    _ = run_command("plan clocks without")
    expect rosters_in("out") == rosters_in("without")
  })
}

test "wherever a short clash falls, its marks and the exit code are the model's" (seed: u64)
    with scenarios {
  with_example(() => { _ = run_against_model(draw_agency_with_short_clashes(seed)) })
}
