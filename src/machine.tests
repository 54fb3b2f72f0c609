// Makes and lists trees on a test's simulated machine, in the notation of sketch.tests.
import file_details
import io
import system
import server/scenarios { main_host }

pub fn make_tree(name: Str, lines: [Text]) {
  main_host().run_function(() => {
    top = io.Folder.open_or_create("./{name}")
    for line in lines { add_entry(top, line) }
    top.sync_tree()
  })
}

// Adds an entry as `cp` or `ln` would, so that a power cut may take it away again.
pub fn add_unsynced(name: Str, line: Str) {
  main_host().run_function(() => add_entry(io.Folder.open_to_edit("./{name}"), line))
}

fn add_entry(top: io.Folder, line: Str) {
  (link, target) = line.cut_text(" -> ")
  (path, text) = link.cut_text(" = ")
  if path.cut_last('/') is (folder, some(_)) { top.make_folders(folder, durable: false) }
  if target is some(to) {
    file_details.make_symlink(system.any_path(to), system.any_path(top.name_of(path)))
  }

  if text is some(bytes) { top.save(path, bytes, durable: false) }
}

// Lists every file, link and empty folder, sorted by path.
pub fn list_tree(name: Str) -> List<Text> {
  main_host().run_function(() => {
    top = io.Folder.open_to_read("./{name}")
    var lines = List<Text>()
    for entry in top.walk(enter: _ => true) {
      path = entry.name
      match entry.stat.kind {
        :file => lines.push("{path} = {top.read_text(path)}")
        :link => {
          lines.push("{path} -> {system.decode_file_name(file_details.link_target_in(top, path))}")
        }
        else => if top.list_names(path).is_empty() { lines.push("{path}/") }
      }
    }

    lines
  })
}
