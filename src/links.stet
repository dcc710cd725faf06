// The limits in package.stet don't let a link lead out of the output folder. The runtime answers
// any try with advice to edit that file, which isn't shipped, so this finds such links without
// trying.
import file_details
import io
import system

// Systems take a longer chain than this for a loop.
const max_links = 40

// True if a link in the folder is on the way, and the path ends outside it. Nothing outside can be
// looked at, so this misses a path that enters by another name, and takes no name there for a link.
pub fn leads_out(path: Path, folder: Path) -> Bool {
  :ok(real_folder) = Disk.real_path(folder) else return false
  (given, top) = (names_in(path.display()), names_in(real_folder))
  rest = below(top, given) else below(names_in(folder.display()), given) else return false

  var pending = rest.reversed(), reached = copy top, links = 0
  while pending.pop() is some(name) {
    if name == "/" {
      reached = [name]
    } else if name == ".." {
      if reached.size > 1 { _ = reached.pop() }
    } else if below(top, reached) is some(inner) and target_in(folder, inner + [name]) is some(to) {
      links += 1
      if links > max_links { return false }
      pending.append(names_in(to).reversed())
    } else {
      reached.push(name)
      if links == 0 and below(top, reached) is none { return false }
    }
  }

  links > 0 and below(top, reached) is none
}

// An absolute path's first name is "/".
fn names_in(path: Str) -> List<Text> {
  var names: List<Text> = if path.starts_with("/") { ["/"] } else { [] }
  for name in path.split('/') {
    if name != "" and name != "." { names.push(name) }
  }

  names
}

fn below(top: [Text], names: [Text]) -> List<Text>? {
  if names.first_items(top.size) == top { copy names[top.size..] } else { none }
}

// Returns none unless there's a link there that can be read.
fn target_in(folder: Path, names: [Text]) -> Text? {
  target = file_details.link_target_in(io.Folder.open_to_read(folder), names.join("/")) catch _ {
    return none
  }

  system.decode_file_name(target)
}
