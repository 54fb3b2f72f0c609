// Reads a tree from the disk. It follows no link, and fails if any part can't be read.
import file_details
import io
import sha256 { Sha256 }
import system
import unix { FileInfo }
import ./path_files
import ./places
import ./tree { File, Id, Kind, Owner, Tree, root }

const chunk_size = 1 << 16

// Version control has its own reasons for duplicates and for files that hold a path. A work folder
// further down belongs to a repair of that part of the tree.
const skipped_names: List<Text> = [".git", ".hg", ".svn", places.work_folder]

// Reads the names, sizes, modes, owners and links, and opens no file.
pub fn layout(top: io.Folder, real_path: Str = "") -> Tree {
  device = file_details.metadata_of(top).device
  var found = Tree.new(real_path)
  var pending: List<Id> = [root]
  while pending.pop() is some(parent) {
    folder = found.path(parent)
    for name in top.list_names(folder) {
      path = if parent == root { name } else { "{folder}/{name}" }
      details = file_details.metadata_in(top, path) else fail top.error(path, :changed)
      kind: Kind = match details.kind {
        _ if skipped_names.has(name) => :opaque
        :file => :file(File { size: details.size })
        :folder if details.device == device => :folder
        :link => :link(system.decode_file_name(file_details.link_target_in(top, path)))
        else => :opaque
      }

      owner = Owner { user: details.user, group: details.group }
      id = found.add(parent, name, kind, details.mode, owner)
      if found.is_folder(id) { pending.push(id) }
    }
  }

  found
}

// Returns two paths that name one folder, as a bind mount and its source do. It looks wherever
// `layout` does, and in the tree's own work folder.
pub fn same_folder(top: io.Folder) -> (Text, Text)? {
  details = file_details.metadata_of(top)
  var paths = Map<(Int, Int), Text>()
  paths[(details.device, details.inode)] = "."

  // A folder is seen before what's in it, so the first pair is the mount and its source.
  var pending: List<Text> = [""]
  while pending.pop() is some(folder) {
    for name in possible_folders(top, folder) {
      path = places.child_path(folder, name)
      stat = top.stat(path) else continue
      if stat.kind is not :folder { continue }

      earlier = paths.get_or_insert((stat.device, stat.inode), path)
      if earlier != path { return (earlier, path) }

      is_skipped = skipped_names.has(name) and path != places.work_folder
      if stat.device == details.device and not is_skipped { pending.push(path) }
    }
  }

  none
}

// The listing itself says what most entries are, which saves looking up every file again.
fn possible_folders(top: io.Folder, folder: Str) -> List<Text> {
  answer = if folder.is_empty() {
    FileInfo.read_folder(top.handle)
  } else {
    FileInfo.read_folder(top.subfolder(folder).handle)
  }

  entries = match answer {
    :ok(listed) => listed
    :failed(reason) => fail top.error(folder, reason)
  }

  entries
    .filter(entry => entry.kind is :folder | :unknown)
    .map(entry => system.decode_file_name(entry.name))
    .sorted()
}

// Reads the layout, and as much of the files as it takes to tell them apart and to see
// which hold a path.
pub fn with_contents(top: io.Folder, real_path: Str) -> Tree {
  // Two files can't look alike because neither was read.
  claim if succeeds {
    every a, first in result.entries {
      every b, second in result.entries {
        if a != b and first.kind is :file(one) and second.kind is :file(other) {
          one.size != other.size or one.digest is not none
        }
      }
    }
  }

  // What's recorded for a file was read from its own path.
  claim before Tree.replace_kind(within, id, kind) {
    last read_file(_, path, _, _) returned file and kind == :file(file) and path == within.path(id)
  }

  var found = layout(top, real_path)
  spec laid_out = found.entries
  shared = shared_sizes(found)
  for id in 0..found.entries.size {
    invariant every at in 0..laid_out.size {
      if found.entries[at].kind is :file(file) {
        laid_out[at].kind is :file(was)
          and was.size == file.size
          and (at >= id or file.digest is not none or not shared.has(file.size))
      }
    }

    :file(File { size, .. }) = found.entries[id].kind else continue
    file = read_file(top, found.path(id), size, shared.has(size))
    _ = found.replace_kind(id, :file(file))
  }

  found
}

// Adds to a layout the texts of those of these files that could be paths. One that can't be read,
// for whatever reason, has none, and so can't take a case off the report.
pub fn add_texts(top: io.Folder, edit found: Tree, ids: [Id]) {
  claim never uses files except [files.read]

  for id in ids {
    :file(File { size, .. }) = found.entries[id].kind else continue
    bytes = top.read(found.path(id), path_files.max_size) catch _ { continue }
    _ = found.replace_kind(id, :file(File { size, text: path_files.as_path_text(bytes) }))
  }
}

// Returns the sizes that more than one file has.
fn shared_sizes(within: Tree) -> Set<Int> {
  claim every b in 0..within.entries.size {
    every a in 0..b {
      if within.entries[a].kind is :file(one) and within.entries[b].kind is :file(other) {
        one.size != other.size or result.has(one.size)
      }
    }
  }

  var seen = Set<Int>(), shared = Set<Int>()
  for id, entry in within.entries {
    invariant every a in 0..id {
      if within.entries[a].kind is :file(one) { seen.has(one.size) }
    }

    invariant every b in 0..id {
      every a in 0..b {
        if within.entries[a].kind is :file(one) and within.entries[b].kind is :file(other) {
          one.size != other.size or shared.has(one.size)
        }
      }
    }

    if entry.kind is :file(file) and not seen.add(file.size) { shared.add(file.size) }
  }

  shared
}

fn read_file(top: io.Folder, path: Str, size: Int, is_size_shared: Bool) -> File {
  claim never uses files except [files.read]
  claim if succeeds {
    result.size == size and (result.digest is not none or not is_size_shared)
  }

  // A digest is of all the file's bytes, unless it changed while it was read.
  claim if succeeds and result.digest is some(digest) {
    (any io.Folder.read(_, read_from, _) returned bytes {
      read_from == path and digest == sha256.sha256_of(bytes)
    })
      or (any io.Folder.open(_, opened) returned file {
        opened == path and is_digest_of(file.name, digest)
      })
  }

  if size <= path_files.max_size {
    bytes = top.read(path)
    return File { size, digest: sha256.sha256(bytes), text: path_files.as_path_text(bytes) }
  }

  if is_size_shared { File { size, digest: digest_of(top.open(path)) } } else { File { size } }
}

spec fn is_digest_of(name: Str, digest: [u8]) -> Bool {
  every contents: List<u8> {
    if io.holds(name, contents) { digest == sha256.sha256_of(contents) }
  }
}

fn digest_of(file: io.File) -> [u8; 32] {
  claim never uses files except [files.read]
  claim if succeeds { is_digest_of(file.name, result) }

  var hash = Sha256.new()
  size = file.size()
  var at: Size = 0
  while at < size {
    invariant every contents: List<u8> {
      if io.holds(file.name, contents) { contents.size == size and hash.has_input(contents[..at]) }
    }

    count = min(chunk_size, size - at)
    chunk = file.read_exact(at, count) else fail file.error(:changed)
    hash.add(chunk)

    at += count
  }

  // The chunks add up to the file, so their running digest is the file's.
  prove every contents: List<u8> {
    if io.holds(file.name, contents) { hash.digest_spec() == sha256.sha256_of(contents) }
  }

  hash.digest()
}
