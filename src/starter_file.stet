// Where on the disk a starter file may go, and what it may replace. starter.stet has what's in it.
import file_details
import io
import system
import ./decisions { Decisions }
import ./findings { Plan }
import ./places { folder_of, is_in_folder, work_folder }
import ./starter
import ./stop { Stop }
import ./tree { Tree }

// Refuses a path at which a starter file could change one of the run's inputs, or a file in use.
pub fn check_place(
  path: Path,
  tree_path: Path,
  older_path: Path?,
  decisions_path: Path?,
  is_dry_run: Bool,
) {
  // There's no telling which folder a write through such a link would end in.
  if io.exists(path) and io.stat(path) is none { fail unwritable(path, "it's a broken link") }
  if older_path is some(older) and is_in_folder(path, older) {
    fail unwritable(path, "it's in the older release")
  }

  if decisions_path is some(given) and io.is_same_file(path, given) {
    fail unwritable(path, "it's the file of decisions")
  }

  if is_dry_run and is_in_folder(path, tree_path) {
    fail unwritable(path, "it's in the tree, which a dry run doesn't change")
  }

  if not is_stream(path) { check_unused(path) }
}

// The plan was made for `scanned`, with these decisions.
pub fn save(path: Path, tree_path: Path, plan: Plan, scanned: Tree, decided: Decisions) {
  claim never uses files except [files.read, io.save_or_print, io.update, io.save_new]
  claim if succeeds {
    io.save_or_print returned _ or io.update returned _ or io.save_new returned _
  }

  bytes = starter.render(plan, scanned, decided)
  if not is_in_folder(path, tree_path) {
    if is_stream(path) { return io.save_or_print(path, add => add(bytes)) }

    // A line may have been picked while the plan was being made.
    return io.update(path, f: held => {
      if not starter.is_unused(held else []) { fail in_use(path) }
      copy bytes
    })
  }

  // In the tree it mustn't get in the repair's way, or take the place of one of the tree's files.
  for folder in [work_folder] + starter.compared_folders(plan, scanned) {
    if is_in_folder(path, tree_path.inside(folder) else panic("it's an entry's path")) {
      fail unwritable(path, "the repair needs {folder} as it is")
    }
  }

  io.save_new(path, bytes)
}

// Whether it's no file to replace, as a pipe or a device isn't. Nor is a name such as /dev/stdout,
// wherever the shell has sent that.
fn is_stream(path: Path) -> Bool {
  stat = io.stat(path) else return false
  if stat.kind is not :file or is_descriptor(path.display()) { return true }

  io.stat_no_follow(path)?.kind == :link
    and is_descriptor(system.decode_file_name(file_details.link_target(path)))
}

fn is_descriptor(path: Str) -> Bool {
  path is "/dev/stdout" | "/dev/stderr" or folder_of(path) is "/dev/fd" | "/proc/self/fd"
}

// Refuses before any work is done, and without reading all of a large file that's no starter.
fn check_unused(path: Path) {
  if (io.stat(path)?.size else 0) == 0 { return }

  file = io.open(path) catch io.Error { reason: :denied, .. } {
    fail unwritable(path, "it's already there, and can't be read")
  }

  start = file.read_exact(0, starter.opening.size) else fail in_use(path)
  if start != starter.opening.bytes or not starter.is_unused(file.read_all()) { fail in_use(path) }
}

fn in_use(path: Path) -> Stop {
  unwritable(path, "it's already there, and isn't an unused starter file")
}

fn unwritable(path: Path, reason: Str) -> Stop { Stop("can't write {path.display()}: {reason}") }
