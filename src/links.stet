// Finds whether a path leads out of the output folder through a symbolic link. The limits in
// package.stet deny any try at following such a path, so this reads the links one by one.
import file_details
import io
import system

// Systems take a longer chain than this for a loop.
const max_links = 40

// True if a link in the folder is on the way, and the path ends outside it. Nothing outside can be
// looked at, so this misses a path that enters by another name, and takes no name there for a link.
pub fn leads_out(path: Path, folder: Path) -> Bool {
  var walk = Walk.from(folder) else return false
  rest = walk.names_after_folder(path) else return false

  // `pending` is a stack of the names that are still to be followed.
  var pending = rest.reversed(), links = 0
  while pending.pop() is some(name) {
    if name == "/" {
      walk.go_to_root()
    } else if name == ".." {
      walk.go_up()
    } else if walk.link_target(name) is some(target) {
      // The target's names take the link's place, and are followed from the folder that it's in.
      pending.append(names_in(target).reversed())
      links += 1
      if links > max_links { return false }
    } else {
      walk.go_into(name)

      // A path that goes elsewhere by itself, as out/../example does, isn't led there by a link.
      if links == 0 and walk.is_outside() { return false }
    }
  }

  links > 0 and walk.is_outside()
}

// How far a path has been followed. `top` has the names in the folder's real path, and `reached`
// has those of the place that the walk has come to.
type Walk { folder: Path, top: List<Text>, reached: List<Text> }

fn Walk.from(folder: Path) -> Walk? {
  :ok(real_folder) = Disk.real_path(folder) else return none
  top = names_in(real_folder)
  Walk { folder, top, reached: top }
}

// Returns none unless the path begins with the folder, by its real path or as it was given.
fn Walk.names_after_folder(self, path: Path) -> List<Text>? {
  given = names_in(path.display())
  names_after(@top, given) else names_after(names_in(@folder.display()), given)
}

fn Walk.go_to_root(edit self) { @reached = ["/"] }

fn Walk.go_into(edit self, name: Str) { @reached.push(name) }

// The root is its own parent.
fn Walk.go_up(edit self) {
  if @reached.size > 1 { _ = @reached.pop() }
}

fn Walk.is_outside(self) -> Bool { names_after(@top, @reached) is none }

// Returns none unless the walk is inside the folder, and the name is a link there that can be read.
fn Walk.link_target(self, name: Text) -> Text? {
  inner = try names_after(@top, @reached)
  link = (inner + [name]).join("/")
  target = file_details.link_target_in(io.Folder.open_to_read(@folder), link) catch _ {
    return none
  }

  system.decode_file_name(target)
}

// An absolute path's first name is "/".
fn names_in(path: Str) -> List<Text> {
  var names: List<Text> = if path.starts_with("/") { ["/"] } else { [] }
  for name in path.split('/') {
    if name != "" and name != "." { names.push(name) }
  }

  names
}

fn names_after(prefix: [Text], names: [Text]) -> List<Text>? {
  if names.first_items(prefix.size) == prefix { copy names[prefix.size..] } else { none }
}
