// Sets up a test's simulated machine, and makes and lists trees on it, in the notation of
// sketch.tests.
import file_details
import io
import system
import server/scenarios { CommandResult, main_host, run_command }
import ./main

// Plays the scene on a new machine that has the real main, and this tree in the folder `t`.
pub fn with_tree(lines: [Text], scene: fn()) {
  scenarios.run(main.main, autostart: false, () => {
    make_tree("t", lines)
    scene()
  })
}

pub fn make_tree(name: Str, lines: [Text]) {
  main_host().run_function(() => {
    top = io.Folder.open_or_create("./{name}")
    for line in lines { add_entry(top, line) }
    top.sync_tree()
  })
}

// Adds an entry as `cp` or `ln` would, so that a power cut may take it away again.
pub fn add_unsynced(name: Str, line: Str) {
  main_host().run_function(() => add_entry(io.Folder.open_to_edit("./{name}"), line))
}

fn add_entry(top: io.Folder, line: Str) {
  (link, target) = line.cut_text(" -> ")
  (path, text) = link.cut_text(" = ")
  if path.cut_last('/') is (folder, some(_)) { top.make_folders(folder, durable: false) }
  if target is some(to) {
    file_details.make_symlink(system.any_path(to), system.any_path(top.name_of(path)))
  }

  if text is some(bytes) { top.save(path, bytes, durable: false) }
}

// Lists every file, link and empty folder, sorted by path.
pub fn list_tree(name: Str) -> List<Text> {
  main_host().run_function(() => {
    top = io.Folder.open_to_read("./{name}")
    var lines = List<Text>()
    for entry in top.walk(enter: _ => true) {
      path = entry.name
      match entry.stat.kind {
        :file => lines.push("{path} = {top.read_text(path)}")
        :link => {
          lines.push("{path} -> {system.decode_file_name(file_details.link_target_in(top, path))}")
        }
        else => if top.list_names(path).is_empty() { lines.push("{path}/") }
      }
    }

    lines
  })
}

// Returns a repair's journal for these links, each given as "path -> text". The format is written
// out here, so that a change to the program's can't go unseen.
pub fn journal_of(links: [Text]) -> Text {
  swaps = links.map(link => {
    (path, some(text)) = link.cut_text(" -> ") else panic("{link} isn't a link")
    `{"path":"` + path + `","text":"` + text + `"}`
  })

  `{"swaps":[` + swaps.join(",") + `]}`
}

pub fn kept_message(path: Str) -> Text {
  "relink: {path} may be the only copy of something, so it was kept; move or remove it, and run again\n"
}

// Expects this report of doubtful cases, and no change to the tree.
pub fn expect_only_listed(command: Str, stdout: Str) {
  before = list_tree("t")
  expect run_command(command) == CommandResult { exit_code: 1, stdout }
  expect list_tree("t") == before
}
