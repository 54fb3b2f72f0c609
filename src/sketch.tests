// Builds trees for tests, from a line for each entry: "a/file = bytes", "a/link -> target",
// "a/folder/" or "a/pipe|". The folders above an entry are made as needed.
import sha256
import ./path_files
import ./tree { File, Id, Kind, Owner, Tree, root }

fn parse(line: Str) -> (Str, Kind) {
  if line.cut_text(" -> ") is (path, some(target)) { return (path, :link(target)) }
  if line.cut_text(" = ") is (path, some(text)) {
    digest = sha256.sha256(text)
    return (path, :file(File { size: text.size, digest, text: path_files.as_path_text(text) }))
  }

  if line.strip_suffix("|") is some(path) {
    (path, :opaque)
  } else {
    (line.trim_suffix("/"), :folder)
  }
}

pub const usual_owner = Owner { user: 1, group: 1 }

// An entry whose path isn't in `modes` has 755. `owners` has users and groups.
pub fn tree_of(
  lines: [Text],
  modes: Map<Text, Int> = Map(),
  owners: Map<Text, (Int, Int)> = Map(),
) -> Tree {
  var made = Tree.new()
  for line in lines {
    (path, kind) = parse(line)
    names = path.split('/').list()
    var folder = root
    for depth, name in names[..names.size - 1] {
      above = names[..=depth].join("/")
      folder = made.child(folder, name)
        else made.add(folder, name, :folder, modes.get(above) else 0o755, owner_of(above, owners))
    }

    _ = made.add(
      folder,
      names[names.size - 1],
      kind,
      modes.get(path) else 0o755,
      owner_of(path, owners),
    )
  }

  made
}

fn owner_of(path: Str, owners: Map<Text, (Int, Int)>) -> Owner {
  (user, group) = owners.get(path) else return usual_owner
  Owner { user, group }
}

// Finds an entry without following links.
pub fn id_of(within: Tree, path: Str) -> Id {
  var at = root
  for name in path.split('/') { at = within.child(at, name) else panic("no entry {path}") }
  at
}
