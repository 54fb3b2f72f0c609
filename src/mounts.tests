// Runs the real main on trees in which a folder is mounted twice. The simulated disk has no bind
// mounts, so two like folders are given the same inodes, which is how a bind mount shows itself.
import io
import system
import unix { FileInfo, Metadata }
import server/scenarios { CommandResult, run_command }
import ./machine { journal_of, list_tree, make_tree }
import ./main

// What each inode is reported as.
type Bound { inodes: Map<Int, Int> }

fn Bound.shown(self, details: Metadata) -> Metadata {
  Metadata { ..details, inode: @inodes.get(details.inode) else details.inode }
}

Bound is FileInfo {
  forward id_of,
    open_parent,
    read_folder,
    read_names,
    read_link_in,
    disk_space,
    get_attribute,
    read_attributes,
    check_access,
    has_writer_in,
    real_path_of,
    take_cause,
    forget_causes,
    are_new_files_private

  fn stat(self, at: system.At, follow: Bool) -> FileInfo.stat {
    answer = FileInfo.stat(at, follow)
    if answer is :ok(details) { :ok(@shown(details)) } else { answer }
  }

  fn stat_of(self, f: system.OpenFile) -> FileInfo.stat_of {
    answer = FileInfo.stat_of(f)
    if answer is :ok(details) { :ok(@shown(details)) } else { answer }
  }
}

// The file `mount` has the path of a folder, and of the place where it's mounted again.
fn bound_inodes() -> Map<Int, Int> {
  here = io.Folder.open_to_read(".")
  [source, place] = here.read_text("mount").lines() else panic("it has two lines")
  var inodes = Map<Int, Int>()
  for below in [""] + here.walk(place, enter: _ => true).map(entry => "/{entry.name}") {
    if here.stat(source + below) is some(real) and here.stat(place + below) is some(shown) {
      inodes[shown.inode] = real.inode
    }
  }

  inodes
}

fn main_with_mount() -> u8 {
  inodes = bound_inodes() catch e { panic("{e}") }
  with FileInfo = Bound { inodes } { main.main() }
}

fn with_mount(lines: [Text], source: Str, place: Str, scene: fn()) {
  scenarios.run(main_with_mount, autostart: false, files: [("mount", "{source}\n{place}")], () => {
    make_tree("t", lines)
    scene()
  })
}

fn expect_refused(first: Str, second: Str) {
  before = list_tree("t")
  stderr = "relink: {first} and {second} are the same folder\n"
  expect run_command(each("t", "t --dry-run")) == CommandResult { exit_code: 2, stderr }
  expect list_tree("t") == before
}

test "an original that's a bind mount of its duplicate is refused" with scenarios {
  with_mount(["v/d/f = 1", "v-1.2/d/f = 1"], "t/v", "t/v-1.2", () => expect_refused("v", "v-1.2"))
}

// In byte order, which isn't the order in which a walk finds them.
const places: List<Text> = [".git", "B", "a-z/x", "a/x", "b", "v", "v-1.2"]

test "any folder that appears twice is refused, whether or not a link is due" with scenarios {
  second = each(1..places.size)
  first = each(0..second)
  (source, place) = each((first, second), (second, first))
  lines = places.map(folder => "{folder}/d/f = 1") + ["x.so = X", "x.so.1 = X"]
  with_mount(lines, "t/{places[source]}", "t/{places[place]}", () => {
    expect_refused(places[first], places[second])
  })
}

test "if the tree's top appears twice, the refusal calls it ." with scenarios {
  with_mount(["v/again/v/again/"], "t", "t/v/again", () => expect_refused(".", "v/again"))
}

test "a folder's two paths are named in byte order, even if one isn't UTF-8" with scenarios {
  latin = system.decode_file_name([0x80])
  with_mount(["é/f = 1", "{latin}/f = 1"], "t/é", "t/{latin}", () => expect_refused(`\x{80}`, "é"))
}

test "an interrupted repair isn't settled if what it set aside is mounted in the tree"
    with scenarios {
  lines: List<Text> = [
    ".relink-work/{each("committed", "journal")} = {journal_of(["v -> v-1.2"])}",
    ".relink-work/0/v/f = 1",
    "v -> v-1.2",
    "v-1.2/f = 1",
  ]
  with_mount(lines, "t/.relink-work/0/v", "t/v-1.2", () => {
    expect_refused(".relink-work/0/v", "v-1.2")
  })
}

test "the older release is only read, so it may have a folder twice" with scenarios {
  with_mount(["a.so = A", "a.so.1 = A"], "old/x", "old/y", () => {
    make_tree("old", ["x/f = 1", "y/f = 1"])
    expect run_command("t --older old").exit_code == 0
  })
}
