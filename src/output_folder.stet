// Saves the two rosters. No other module changes a file.
import file_details
import io
import ./bad_input { BadInput }
import ./links { leads_out }
import ./writers { Written }

// A roster's name is a symbolic link. A save follows one, so both rosters could end up in one file.
pub data LinkedRoster { message: Text }

fn old_path_in(folder: Path) -> Path { "{folder}/old-roster.txt" }
fn new_path_in(folder: Path) -> Path { "{folder}/roster.txt" }

// The roster in use is replaced last, so a run that fails to save leaves it as it was.
pub fn save_rosters(folder: Path, new_roster: Written, old_roster: Written, inputs: [Path]) {
  claim never uses files except [files.read, io.make_folders, io.lock, io.save]

  // If this returns, each roster's text is in its own file.
  claim if succeeds {
    io.save.calls.size == 2
      and (any io.save(path, saved, _) returned _ {
        path == old_path_in(folder) and saved == old_roster.text.bytes
      })
      and last io.save(path, saved, _) returned _
      and path == new_path_in(folder)
      and saved == new_roster.text.bytes
  }

  claim if fails BadInput(_) { io.save never called }

  (old_path, new_path) = (old_path_in(folder), new_path_in(folder))
  check_safe_to_replace([old_path, new_path], folder, inputs)

  // Runs take turns, or the folder could end up with a roster from each.
  io.make_folders(folder)
  _lock = io.lock("{folder}/")
  io.save(old_path, old_roster.text)
  io.save(new_path, new_roster.text)
}

fn check_safe_to_replace(outputs: [Path], folder: Path, inputs: [Path]) {
  if outputs.any(output => would_overwrite(output, folder, inputs)) {
    fail BadInput { message: "a roster would overwrite an input, so choose another OUT" }
  }

  for output in outputs {
    if file_details.metadata(output, follow: false)?.kind == :link {
      fail LinkedRoster { message: "{output.display()} is a symbolic link, so nothing was saved" }
    }
  }
}

// The limits let nothing be saved, or even looked at, through a link that leads out of the folder.
fn would_overwrite(output: Path, folder: Path, inputs: [Path]) -> Bool {
  not leads_out(output, folder) and inputs.any(input => io.is_same_file(input, output))
}
