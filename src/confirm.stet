// Checks a link against the disk as it is now, without trusting the plan or its digests.
import io
import system
import ./findings { Link }
import ./places { Moves, Site, child_path }

const chunk_size = 1 << 18

// Two paths that are free of links, and should show a reader the same. `duplicate` is a path from
// before the moves.
data Pair { duplicate: Text, original: Text }

// Whether the link's entry is still as the plan found it, and so can give way to a link that leads
// along `route`. Fails if that route, or a link in either branch, loops or leaves the tree.
pub fn is_replaceable(site: Site, link: Link, moves: Moves, route: Str) -> Bool {
  claim never uses files except [files.read]

  held = moves.place_of(link.path)
  target = site.reach(route)
  if not site.top.exists(target) { return false }

  match link.damage {
    :path_file(text) =>
      is_closed_file(site, held) and site.top.read(held) == system.raw_name_bytes(text)
    :copied_file => is_same_file_content(site, held, target)
    :copied_folder => site.kind_at(held) == :folder
      and is_same_branch(site, moves, Pair { duplicate: link.path, original: target })
  }
}

// Whether all that's left of the entry at `held` is also where `route` leads. Part of a branch may
// have been removed already, so its links are only matched by name.
pub fn is_duplicated(site: Site, held: Str, route: Str) -> Bool {
  claim never uses files except [files.read]

  var pending: List<(Text, Text)> = [(held, site.reach(route))]
  while pending.pop() is some((left, kept)) {
    kind = site.kind_at(left)
    if kind == :folder {
      for name in site.top.list_names(left) {
        pending.push((child_path(left, name), site.reach_child(kept, name)))
      }
    } else if kind == :link and left != held {
      if not site.top.exists(kept) { return false }
    } else if not is_same_file_content(site, left, kept) {
      return false
    }
  }

  true
}

// What's written to an open file later would be lost with it.
fn is_closed_file(site: Site, path: Str) -> Bool {
  if site.kind_at(path) != :file { return false }
  if site.top.is_open_for_writing(path) == true { fail site.top.error(path, :busy) }
  true
}

fn is_same_file_content(site: Site, held: Str, target: Str) -> Bool {
  is_closed_file(site, held)
    and site.kind_at(target) == :file
    and have_same_bytes(site.top.open(held), site.top.open(target))
}

// Follows the links in both branches.
fn is_same_branch(site: Site, moves: Moves, tops: Pair) -> Bool {
  var pending: List<Pair> = [tops]
  var matched = Set<Pair>()
  while pending.pop() is some(pair) {
    if matched.has(pair) { continue }
    below = match_pair(site, moves, pair) else return false
    pending.append(below)
    matched.add(pair)
  }

  true
}

// Returns none if the two differ, or else the pairs below them that have yet to be compared.
fn match_pair(site: Site, moves: Moves, pair: Pair) -> List<Pair>? {
  held = moves.place_of(pair.duplicate)
  if held == pair.original or is_same_file_content(site, held, pair.original) { return [] }
  if site.kind_at(held) != :folder or site.kind_at(pair.original) != :folder { return none }

  names = site.top.list_names(held)
  if names != site.top.list_names(pair.original) { return none }

  var below = List<Pair>()
  for name in names {
    below.push(Pair {
      duplicate: moves.reach_child(site, pair.duplicate, name),
      original: site.reach_child(pair.original, name),
    })
  }

  below
}

fn have_same_bytes(a: io.File, b: io.File) -> Bool {
  claim never uses files except [files.read]
  claim every in_a: List<u8> {
    every in_b: List<u8> {
      if succeeds and io.holds(a.name, in_a) and io.holds(b.name, in_b) { result == (in_a == in_b) }
    }
  }

  size = a.size()
  if b.size() != size { return false }

  var at: Size = 0
  while at < size {
    invariant every in_a: List<u8> {
      every in_b: List<u8> {
        if io.holds(a.name, in_a) and io.holds(b.name, in_b) {
          in_a.size == size and in_b.size == size and in_a[..at] == in_b[..at]
        }
      }
    }

    count = min(chunk_size, size - at)
    from_a = a.read_exact(at, count) else fail a.error(:changed)
    from_b = b.read_exact(at, count) else fail b.error(:changed)
    if from_a != from_b { return false }
    at += count
  }

  true
}
