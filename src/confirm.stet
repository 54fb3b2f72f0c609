// Checks a link against the disk as it is now, without trusting the plan or its digests.
import file_details
import io
import system
import ./findings { Link }

const chunk_size = 1 << 18

// The tree that's being repaired. `path` names the same folder as `top`.
pub data Site { top: io.Folder, path: Path }

// Whether the entry at `held` is still as the plan found it, and so can give way to a link that
// leads along `route`. Fails if that route loops or leaves the tree.
pub fn is_replaceable(site: Site, link: Link, held: Str, route: Str) -> Bool {
  claim never uses files except [files.read]

  target = reach(site, route)
  if not site.top.exists(target) { return false }

  match link.damage {
    :path_file(text) =>
      is_closed_file(site.top, held) and site.top.read(held) == system.raw_name_bytes(text)
    :copied_file => is_same_file_content(site.top, held, target)
    :copied_folder => is_same_branch(site, held, target)
  }
}

// Returns the path, free of links, at which a route ends.
fn reach(site: Site, route: Str) -> Text {
  file_details.resolve_inside_text(site.path, route, :follow)
}

fn kind_at(top: io.Folder, path: Str) -> system.FileKind? {
  file_details.metadata_in(top, path)?.kind
}

// What's written to an open file later would be lost with it.
fn is_closed_file(top: io.Folder, path: Str) -> Bool {
  if top.is_open_for_writing(path) == true { fail top.error(path, :busy) }
  kind_at(top, path) == :file
}

fn is_same_file_content(top: io.Folder, held: Str, target: Str) -> Bool {
  is_closed_file(top, held)
    and kind_at(top, target) == :file
    and have_same_bytes(top.open(held), top.open(target))
}

fn is_same_branch(site: Site, held: Str, target: Str) -> Bool {
  var folders: List<(Text, Text)> = [(held, target)]
  while folders.pop() is some((duplicate, original)) {
    if kind_at(site.top, duplicate) != :folder or kind_at(site.top, original) != :folder {
      return false
    }

    names = site.top.list_names(duplicate)
    if names != site.top.list_names(original) { return false }

    for name in names {
      child = "{duplicate}/{name}"
      kind = kind_at(site.top, child)
      if kind == :link { continue }  // It has no bytes to lose, and only made sense in its place.

      var twin = "{original}/{name}"
      if kind_at(site.top, twin) == :link { twin = reach(site, twin) }
      if kind == :folder {
        folders.push((child, twin))
      } else if not is_same_file_content(site.top, child, twin) {
        return false
      }
    }
  }

  true
}

fn have_same_bytes(a: io.File, b: io.File) -> Bool {
  claim never uses files except [files.read]
  claim every in_a: List<u8> {
    every in_b: List<u8> {
      if succeeds and io.holds(a.name, in_a) and io.holds(b.name, in_b) { result == (in_a == in_b) }
    }
  }

  size = a.size()
  if b.size() != size { return false }

  var at: Size = 0
  while at < size {
    invariant every in_a: List<u8> {
      every in_b: List<u8> {
        if io.holds(a.name, in_a) and io.holds(b.name, in_b) {
          in_a.size == size and in_b.size == size and in_a[..at] == in_b[..at]
        }
      }
    }

    count = min(chunk_size, size - at)
    from_a = a.read_exact(at, count) else fail a.error(:changed)
    from_b = b.read_exact(at, count) else fail b.error(:changed)
    if from_a != from_b { return false }
    at += count
  }

  true
}
