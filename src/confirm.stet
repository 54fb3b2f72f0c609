// Checks a link against the disk as it is now, without trusting the plan or its digests.
import io
import system
import ./findings { Link }
import ./places { Site, child_path }

const chunk_size = 1 << 18

// Whether the entry at `held` is still as the plan found it, and so can give way to a link that
// leads along `route`. Fails if that route loops or leaves the tree.
pub fn is_replaceable(site: Site, link: Link, held: Str, route: Str) -> Bool {
  claim never uses files except [files.read]

  target = site.reach(route)
  if not site.top.exists(target) { return false }

  match link.damage {
    :path_file(text) =>
      is_closed_file(site, held) and site.top.read(held) == system.raw_name_bytes(text)
    :copied_file => is_same_file_content(site, held, target)
    :copied_folder => is_same_branch(site, held, target)
  }
}

// Whether all that's left of the entry at `held` is also where `route` leads. Part of a branch may
// have been removed already, so its links are only matched by name.
pub fn is_duplicated(site: Site, held: Str, route: Str) -> Bool {
  claim never uses files except [files.read]

  var pending: List<(Text, Text)> = [(held, site.reach(route))]
  while pending.pop() is some((left, kept)) {
    kind = site.kind_at(left)
    if kind == :folder {
      for name in site.top.list_names(left) {
        pending.push((child_path(left, name), site.reach_child(kept, name)))
      }
    } else if kind == :link and left != held {
      if not site.top.exists(kept) { return false }
    } else if not is_same_file_content(site, left, kept) {
      return false
    }
  }

  true
}

// What's written to an open file later would be lost with it.
fn is_closed_file(site: Site, path: Str) -> Bool {
  if site.top.is_open_for_writing(path) == true { fail site.top.error(path, :busy) }
  site.kind_at(path) == :file
}

fn is_same_file_content(site: Site, held: Str, target: Str) -> Bool {
  is_closed_file(site, held)
    and site.kind_at(target) == :file
    and have_same_bytes(site.top.open(held), site.top.open(target))
}

fn is_same_branch(site: Site, held: Str, target: Str) -> Bool {
  var folders: List<(Text, Text)> = [(held, target)]
  while folders.pop() is some((duplicate, original)) {
    if site.kind_at(duplicate) != :folder or site.kind_at(original) != :folder { return false }

    names = site.top.list_names(duplicate)
    if names != site.top.list_names(original) { return false }

    for name in names {
      child = child_path(duplicate, name)
      kind = site.kind_at(child)
      if kind == :link { continue }  // It has no bytes to lose, and only made sense in its place.

      twin = site.reach_child(original, name)
      if kind == :folder {
        folders.push((child, twin))
      } else if not is_same_file_content(site, child, twin) {
        return false
      }
    }
  }

  true
}

fn have_same_bytes(a: io.File, b: io.File) -> Bool {
  claim never uses files except [files.read]
  claim every in_a: List<u8> {
    every in_b: List<u8> {
      if succeeds and io.holds(a.name, in_a) and io.holds(b.name, in_b) { result == (in_a == in_b) }
    }
  }

  size = a.size()
  if b.size() != size { return false }

  var at: Size = 0
  while at < size {
    invariant every in_a: List<u8> {
      every in_b: List<u8> {
        if io.holds(a.name, in_a) and io.holds(b.name, in_b) {
          in_a.size == size and in_b.size == size and in_a[..at] == in_b[..at]
        }
      }
    }

    count = min(chunk_size, size - at)
    from_a = a.read_exact(at, count) else fail a.error(:changed)
    from_b = b.read_exact(at, count) else fail b.error(:changed)
    if from_a != from_b { return false }
    at += count
  }

  true
}
