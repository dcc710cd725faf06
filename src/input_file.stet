// Reads an input file from the disk.
import io
import unix { FileInfo }
import ./bad_input { BadInput }
import ./links { leads_out }

// Returns what `parse` makes of the file, and names the file in any refusal.
pub fn load<T: Owned>(input: Path, out: Path, parse: fn([u8]) -> T fails BadInput) -> T {
  parse(read_source(input, out, parse)) catch BadInput { message } {
    fail BadInput { message: "{input.display()}: {message}" }
  }
}

const linked_out = BadInput {
  message: "a link in the output folder leads out of it, "
    + "so name the real file or choose another output folder",
}

// The limits in package.stet deny a read through a link that leads out of the output folder. It
// takes two checks to refuse that well:
// - The one before the read spares the user the line that the runtime prints on a denial, with its
//   advice to edit package.stet, which isn't shipped. It can't see whether a link outside leads
//   back in, which is allowed, so it only refuses if there's no input in the folder to come back
//   to.
// - The one after the read catches the rest. The limits list each input, so if they denied it and
//   the system didn't, it was for such a link.
fn read_source<T>(input: Path, out: Path, parse: fn([u8]) -> T fails BadInput) -> List<u8> {
  if leads_out(input, out) and not may_hold_input(out, parse) { fail linked_out }

  FileInfo.forget_causes()
  io.read(input) catch e {
    if e.reason is :denied and FileInfo.take_cause(:denied) is none { fail linked_out }
    fail e
  }
}

// False only if the folder surely holds no file that `parse` accepts.
fn may_hold_input<T>(folder: Path, parse: fn([u8]) -> T fails BadInput) -> Bool {
  {
    opened = io.Folder.open_to_read(folder)
    opened.walk(enter: _ => true).any(entry => {
      if entry.stat.kind is :folder | :link or not may_be_json(opened.open(entry.name)) {
        return false
      }

      _ = parse(opened.read(entry.name)) catch BadInput(_) { return false }
      true
    })
  } catch io.Error(_) {
    true
  }
}

// This saves reading the whole of a large file. A byte-order mark begins with 0xef.
fn may_be_json(file: io.File) -> Bool {
  file.read_exact(0, 1) is some([first]) and (first == '{' or first == 0xef or first.is_space())
}
