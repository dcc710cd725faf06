// Reading the inputs and saving the rosters, with links, other runs and a disk that fails.
import file_details
import json
import server/scenarios {
  CommandResult, check_concurrent, power_loss, read_file, run_command, set_disk_fault, write_file,
}
import ../main { rosters_in, with_example }
import ./inputs { example_clocks_json, example_plan_json, maria_alone }

fn link(at: Path, to: Path) {
  scenarios.main_host().edit_disk((edit disk) => {
    with Fs, Disk, FileInfo, FileControl = edit disk {
      file_details.make_symlink(to, at) catch e { panic("{e}") }
    }
  })
}

test "an input that the system denies isn't blamed on a link" with scenarios {
  with_example(() => {
    scenarios.main_host().edit_disk((edit disk) => disk.denied = ["clocks"])
    expect run_command("plan clocks out")
      == CommandResult { exit_code: 2, stderr: "coverage: \"clocks\": access is denied\n" }
  })
}

test "a link that loops or leads nowhere isn't said to lead out" with scenarios {
  (target, reason): (Path, Str) =
    each(("in", "the path or the operation is invalid"), ("gone", "no such file or folder"))
  with_example(() => {
    link("in", to: target)
    expect run_command("plan in .")
      == CommandResult { exit_code: 2, stderr: "coverage: \"in\": {reason}\n" }
  })
}

test "a roster never overwrites an input" with scenarios {
  name = each("roster.txt", "old-roster.txt")
  (input, arguments) =
    each((example_plan_json, "{name} clocks ."), (example_clocks_json, "plan {name} ."))
  with_example(() => {
    write_file(name, input)
    expect run_command(arguments).exit_code == 2
    expect read_file(name) == input
  })
}

test "a roster that links to the other isn't saved over it" with scenarios {
  with_example(() => {
    write_file("old-roster.txt", "last week's")
    link("roster.txt", to: "old-roster.txt")
    expect run_command("plan clocks .").exit_code == 3
    expect read_file("old-roster.txt") == "last week's"
  })
}

type InFolder = nothing | file | link_to_other | link_to_spare

fn put_in_folder(kind: InFolder, at: Path, other: Path) {
  match kind {
    :nothing => {}
    :file => write_file(at.display(), "an earlier {at.display()}")
    :link_to_other => link(at, to: other)
    :link_to_spare => link(at, to: "spare")
  }
}

test "whatever is in the folder, each name gets its own roster, or neither changes" with scenarios {
  (as_old, as_new, has_spare) = (each(InFolder.all), each(InFolder.all), each(false, true))
  with_example(() => {
    _ = run_command("plan clocks fresh")
    if has_spare { write_file("spare", "a spare") }
    put_in_folder(as_old, "old-roster.txt", other: "roster.txt")
    put_in_folder(as_new, "roster.txt", other: "old-roster.txt")

    has_link = [as_old, as_new].any(kind => kind is :link_to_other | :link_to_spare)
    expected = if has_link { (3, rosters_in(".")) } else { (1, rosters_in("fresh")) }
    expect (run_command("plan clocks .").exit_code, rosters_in(".")) == expected
  })
}

test "two runs into one folder leave both rosters from the same run" with scenarios {
  with_example(() => {
    write_file("other", json.encode(maria_alone))
    check_concurrent("plan clocks out", "other clocks out")
  })
}

test "whatever fails, each roster is whole, and roster.txt is replaced last" with scenarios {
  with_example(() => {
    write_file("other", json.encode(maria_alone))
    _ = run_command("plan clocks ahead")
    _ = run_command("other clocks out")
    (before, after) = (rosters_in("out"), rosters_in("ahead"))

    var exit_code = 0
    simulate(() => { exit_code = run_command("plan clocks out").exit_code })
    power_loss()
    left = rosters_in("out")
    expect left == after or (exit_code != 1 and (left == before or left == (after.0, before.1)))
  })
}

test "a full disk exits with 3, and keeps the last roster" with scenarios {
  with_example(() => {
    write_file("roster.txt", "last week's")
    set_disk_fault(:full)
    expect run_command("plan clocks .").exit_code == 3
    expect read_file("roster.txt") == "last week's"
  })
}
