// Finds where paths lead in the tree on the disk.
import file_details
import io
import system

// A repair keeps what it has replaced here, until it's sure of every link.
pub const work_folder = ".relink-work"

// The tree that's being repaired. `path` names the same folder as `top`.
pub data Site { top: io.Folder, path: Path }

pub fn Site.kind_at(self, path: Str) -> system.FileKind? {
  file_details.metadata_in(@top, path)?.kind
}

// Returns the path, free of links, at which a route ends. Fails if the route loops or leaves the
// tree, or ends among what's about to be removed.
pub fn Site.reach(self, route: Str) -> Text {
  end = file_details.resolve_inside_text(@path, route, :follow)
  if end.cut('/').0 == work_folder { fail @top.error(route, :denied) }
  end
}

// Returns where the entry with this name leads. The folder's path is free of links.
pub fn Site.reach_child(self, folder: Str, name: Str) -> Text {
  child = child_path(folder, name)
  if @kind_at(child) == :link { @reach(child) } else { child }
}

// The tree's top is "".
pub fn child_path(folder: Str, name: Str) -> Text {
  if folder.is_empty() { name } else { "{folder}/{name}" }
}

pub fn folder_of(path: Str) -> Str {
  if path.cut_last('/') is (folder, some(_)) { folder } else { "" }
}
