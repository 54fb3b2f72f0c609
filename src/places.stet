// Finds where paths lead in the tree on the disk.
import file_details
import io
import system
import ./names
import ./tree { max_hops }

// A repair keeps what it has replaced here, until it's sure of every link.
pub const work_folder = ".relink-work"

// The tree that's being repaired. `path` names the same folder as `top`.
pub data Site { top: io.Folder, path: Path }

pub fn Site.kind_at(self, path: Str) -> system.FileKind? {
  file_details.metadata_in(@top, path)?.kind
}

// Returns the path, free of links, at which a route ends. Fails if the route loops or leaves the
// tree, or ends among what's about to be removed.
pub fn Site.reach(self, route: Str) -> Text {
  end = file_details.resolve_inside_text(@path, route, :follow)
  if end.cut('/').0 == work_folder { fail @top.error(route, :denied) }
  end
}

// Returns where the entry with this name leads. The folder's path is free of links.
pub fn Site.reach_child(self, folder: Str, name: Str) -> Text {
  child = child_path(folder, name)
  if @kind_at(child) == :link { @reach(child) } else { child }
}

// Whether a path from the command line goes into the tree, and a link there leads it outside. The
// limits deny a look through such a link, and say so at length, so this only reads the links'
// texts.
pub fn Site.is_way_out(self, path: Str) -> Bool {
  top = names.path_parts(io.real_path(@path))
  var at = copy top, hops = 0
  var pending = (@part_below(path, top) else return false).reversed()
  while pending.pop() is some(name) {
    if name == ".." {
      _ = at.pop()
      continue
    }

    at.push(name)
    if at.size <= top.size or at[..top.size] != top { continue }
    entry = at[top.size..].join("/")
    if @kind_at(entry) != :link { continue }

    hops += 1
    if hops > max_hops { return false }
    text = system.decode_file_name(file_details.link_target_in(@top, entry))
    at.truncate(if text.starts_with("/") { 0 } else { at.size - 1 })
    pending.append(names.path_parts(text).reversed())
  }

  hops > 0 and at.first_items(top.size) != top
}

// Returns what's left of a path that begins with the tree's name, or with `top`, its real path.
fn Site.part_below(self, path: Str, top: [Text]) -> List<Text>? {
  given = @path.display()
  var starts = List<List<Text>>()
  if path.starts_with("/") == given.starts_with("/") { starts.push(names.path_parts(given)) }
  if path.starts_with("/") {
    starts.push(copy top)
  } else if given.starts_with("/") {
    // The working folder can't be looked at either, so it may be any that's above the tree.
    for depth in 0..top.size { starts.push(copy top[depth..]) }
  }

  parts = names.path_parts(path)
  start = try starts.first_where(each => parts.first_items(each.size) == each)
  copy parts[start.size..]
}

// The limits deny a look at where a pipe such as /dev/fd/3 leads, but at nothing in the tree or the
// older release.
pub fn is_in_folder(file: Path, folder: Path) -> Bool {
  io.is_within(file, folder) catch io.Error { reason: :denied, .. } { false }
}

// The slots of the entries that have been set aside, by their paths. It shows the tree as it was
// before, since a link in a branch only makes sense in the place that it came from.
pub data Moves { slots: Map<Text, Text> = Map() }

// Returns where the entry that was at this path is now.
pub fn Moves.place_of(self, path: Str) -> Text {
  claim if @slots.is_empty() { result == path }
  claim if @slots.get(path) is some(slot) { result == slot }

  if @slots.get(path) is some(slot) { return slot }

  var above = folder_of(path)
  while not above.is_empty() {
    if @slots.get(above) is some(slot) { return slot + path[above.size..] }
    above = folder_of(above)
  }

  path
}

// Does what `Site.reach_child` would have done before the moves.
pub fn Moves.reach_child(self, site: Site, folder: Str, name: Str) -> Text {
  start = child_path(folder, name)
  var at: Text = folder, hops = 0
  var pending: List<Text> = [name]
  while pending.pop() is some(next) {
    if next == "" or next == "." { continue }
    if next == ".." {
      if at.is_empty() { fail site.top.error(start, :denied) }
      at = "{folder_of(at)}"
      continue
    }

    child = child_path(at, next)
    place = @place_of(child)
    kind = site.kind_at(place) else fail site.top.error(start, :missing)
    if kind == :link {
      hops += 1
      if hops > max_hops { fail site.top.error(start, :invalid) }
      text = system.decode_file_name(file_details.link_target_in(site.top, place))
      if text.starts_with("/") { fail site.top.error(start, :denied) }
      pending.append(text.split('/').map(part => "{part}").reversed())
    } else if kind == :folder or pending.is_empty() {
      at = child
    } else {
      fail site.top.error(start, :not_folder)
    }
  }

  at
}

// The tree's top is "".
pub fn child_path(folder: Str, name: Str) -> Text {
  if folder.is_empty() { name } else { "{folder}/{name}" }
}

pub fn folder_of(path: Str) -> Str {
  if path.cut_last('/') is (folder, some(_)) { folder } else { "" }
}

pub fn name_of(path: Str) -> Str { path.cut_last('/').1 else path }
