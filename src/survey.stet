// Reads a tree from the disk. It follows no link, and fails if any part can't be read.
import file_details
import io
import sha256 { Sha256 }
import system
import ./path_files
import ./places
import ./tree { File, Id, Kind, Tree, root }

// Version control has its own reasons for duplicates and for files that hold a path. A work folder
// further down belongs to a repair of that part of the tree.
const skipped_names: List<Text> = [".git", ".hg", ".svn", places.work_folder]

// Reads the names, sizes, modes and links, and opens no file.
pub fn layout(top: io.Folder) -> Tree {
  device = file_details.metadata_of(top).device
  var found = Tree.new()
  var pending: List<Id> = [root]
  while pending.pop() is some(parent) {
    folder = found.path(parent)
    for name in top.list_names(folder) {
      path = if parent == root { name } else { "{folder}/{name}" }
      details = file_details.metadata_in(top, path) else fail top.error(path, :changed)
      kind: Kind = match details.kind {
        _ if skipped_names.has(name) => :opaque
        :file => :file(File { size: details.size })
        :folder if details.device == device => :folder
        :link => :link(system.decode_file_name(file_details.link_target_in(top, path)))
        else => :opaque
      }

      id = found.add(parent, name, kind, details.mode)
      if found.is_folder(id) { pending.push(id) }
    }
  }

  found
}

// Reads the layout, and as much of the files as it takes to tell them apart and to see
// which hold a path.
pub fn with_contents(top: io.Folder) -> Tree {
  var found = layout(top)
  var files_by_size = Map<Int, Int>()
  for entry in found.entries {
    if entry.kind is :file(file) { files_by_size.increment(file.size) }
  }

  for id in 0..found.entries.size {
    :file(File { size, .. }) = found.entries[id].kind else continue
    var file = File { size }
    if size <= path_files.max_size {
      bytes = top.read(found.path(id))
      file.digest = sha256.sha256(bytes)
      file.text = path_files.as_path_text(bytes)
    } else if files_by_size.get(size) != 1 {
      file.digest = digest_of(top.open(found.path(id)))
    }

    _ = found.replace_kind(id, :file(file))
  }

  found
}

fn digest_of(file: io.File) -> [u8; 32] {
  var hash = Sha256.new()
  file.read_with(chunk => hash.add(chunk))
  hash.digest()
}
