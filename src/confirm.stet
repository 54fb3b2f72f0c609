// Checks a link against the disk as it is now, without trusting the plan or its digests.
import file_details
import io
import system
import ./findings { Link }
import ./places { Moves, Site, child_path }

const chunk_size = 1 << 18

// Two paths that are free of links, and should show a reader the same. `duplicate` is a path from
// before the moves.
data Pair { duplicate: Text, original: Text }

// Both files were opened, and all their bytes are the same, unless one changed while it was read.
pub spec fn had_same_bytes(a: Str, b: Str) -> Bool {
  any io.Folder.open(_, path_a) returned file_a {
    path_a == a and any io.Folder.open(_, path_b) returned file_b {
      path_b == b and were_equal(file_a.name, file_b.name)
    }
  }
}

spec fn were_equal(name_a: Str, name_b: Str) -> Bool {
  every in_a: List<u8> {
    every in_b: List<u8> {
      if io.holds(name_a, in_a) and io.holds(name_b, in_b) { in_a == in_b }
    }
  }
}

spec fn was_matched(pair: Pair) -> Bool {
  any match_pair(_, _, tried) returned some(_) { tried == pair }
}

// Every pair that was tried has matched, and so has every pair below those.
spec fn was_all_matched() -> Bool {
  every match_pair(_, _, _) returned outcome {
    outcome is some(below) and every pair in below { was_matched(pair) }
  }
}

// Whether the link's entry is still as the plan found it, and so can give way to a link that leads
// along `route`. Fails if that route, or a link in either branch, loops or leaves the tree.
pub fn is_replaceable(site: Site, link: Link, moves: Moves, route: Str) -> Bool {
  claim never uses files except [files.read]

  // After a yes, the route ends at something in the tree. A path file still has the plan's text, a
  // file has its target's bytes, and a branch matches its target all the way down.
  claim if succeeds and result {
    any file_details.resolve_inside_text(top, followed, last_link) returned target {
      top == site.path
        and followed == route
        and last_link == :follow
        and (any io.Folder.exists(_, path) returned true { path == target })
        and match link.damage {
          :path_file(text) => any io.Folder.read(_, path, _) returned bytes {
            path == moves.place_of(link.path) and bytes == system.raw_name_bytes(text)
          }
          :copied_file => had_same_bytes(moves.place_of(link.path), target)
          :copied_folder =>
            was_matched(Pair { duplicate: link.path, original: target }) and was_all_matched()
        }
    }
  }

  claim before match_pair(_, seen_through, _) { identical(seen_through, moves) }

  held = moves.place_of(link.path)
  target = site.reach(route)
  if not site.top.exists(target) { return false }

  match link.damage {
    :path_file(text) =>
      is_closed_file(site, held) and site.top.read(held) == system.raw_name_bytes(text)
    :copied_file => is_same_file_content(site, held, target)
    :copied_folder => site.kind_at(held) == :folder
      and is_same_branch(site, moves, Pair { duplicate: link.path, original: target })
  }
}

// Whether all that's left of the entry at `held` is also where `route` leads. Part of a branch may
// have been removed already, so its links are only matched by name.
pub fn is_duplicated(site: Site, held: Str, route: Str) -> Bool {
  claim never uses files except [files.read]

  var pending: List<(Text, Text)> = [(held, site.reach(route))]
  while pending.pop() is some((left, kept)) {
    kind = site.kind_at(left)
    if kind == :folder {
      for name in site.top.list_names(left) {
        pending.push((child_path(left, name), site.reach_child(kept, name)))
      }
    } else if kind == :link and left != held {
      if not site.top.exists(kept) { return false }
    } else if not is_same_file_content(site, left, kept) {
      return false
    }
  }

  true
}

// Whether a file has its twin's bytes, and is still as it was `listed`. That comes last, since a
// long file can be written to while it's being compared.
pub fn is_unchanged_copy(site: Site, held: Str, listed: system.Stat, twin: Str) -> Bool {
  claim never uses files except [files.read]
  claim if succeeds and result { had_same_bytes(held, twin) }

  listed.kind == :file
    and site.kind_at(twin) == :file
    and have_same_bytes(site.top.open(held), site.top.open(twin))
    and site.top.is_open_for_writing(held) != true
    and site.top.stat(held) == listed
}

// What's written to an open file later would be lost with it.
fn is_closed_file(site: Site, path: Str) -> Bool {
  if site.kind_at(path) != :file { return false }
  if site.top.is_open_for_writing(path) == true { fail site.top.error(path, :busy) }
  true
}

fn is_same_file_content(site: Site, held: Str, target: Str) -> Bool {
  claim never uses files except [files.read]
  claim if succeeds and result { had_same_bytes(held, target) }

  is_closed_file(site, held)
    and site.kind_at(target) == :file
    and have_same_bytes(site.top.open(held), site.top.open(target))
}

// Follows the links in both branches.
fn is_same_branch(site: Site, moves: Moves, tops: Pair) -> Bool {
  claim if succeeds and result { was_matched(tops) and was_all_matched() }

  var pending: List<Pair> = [tops]
  var matched = Set<Pair>()
  while pending.pop() is some(pair) {
    invariant every done in matched { was_matched(done) }
    invariant matched.has(tops) or pending.has(tops)
    invariant every match_pair(_, _, _) returned outcome {
      outcome is some(found) and every next in found { matched.has(next) or pending.has(next) }
    }

    if matched.has(pair) { continue }
    below = match_pair(site, moves, pair) else return false
    pending.append(below)
    matched.add(pair)
  }

  true
}

spec fn was_listed(folder: Str, names: [Text]) -> Bool {
  any io.Folder.list_names(_, listed) returned found { listed == folder and found == names }
}

// `child` is where this name led in each of the two folders.
spec fn was_reached(child: Pair, folders: Pair, name: Str) -> Bool {
  (any Moves.reach_child(_, _, folder, followed) returned end {
    folder == folders.duplicate and followed == name and end == child.duplicate
  })
    and (any Site.reach_child(_, folder, followed) returned end {
      folder == folders.original and followed == name and end == child.original
    })
}

// Returns none if the two differ, or else the pairs below them that have yet to be compared.
fn match_pair(site: Site, moves: Moves, pair: Pair) -> List<Pair>? {
  claim never uses files except [files.read]

  // A match is one entry, two files with the same bytes, or two folders with the same names. Then
  // there's a pair below for each name, be it a link or not.
  claim if succeeds and result is some(below) {
    moves.place_of(pair.duplicate) == pair.original
      or had_same_bytes(moves.place_of(pair.duplicate), pair.original)
      or any io.Folder.list_names(_, listed) returned names {
        listed == moves.place_of(pair.duplicate)
          and was_listed(pair.original, names)
          and below.size == names.size
          and every at, name in names { was_reached(below[at], pair, name) }
      }
  }

  held = moves.place_of(pair.duplicate)
  if held == pair.original or is_same_file_content(site, held, pair.original) { return [] }
  if site.kind_at(held) != :folder or site.kind_at(pair.original) != :folder { return none }

  names = site.top.list_names(held)
  if names != site.top.list_names(pair.original) { return none }

  var below = List<Pair>()
  for at, name in names {
    invariant below.size == at and every i in 0..at { was_reached(below[i], pair, names[i]) }

    below.push(Pair {
      duplicate: moves.reach_child(site, pair.duplicate, name),
      original: site.reach_child(pair.original, name),
    })
  }

  below
}

fn have_same_bytes(a: io.File, b: io.File) -> Bool {
  claim never uses files except [files.read]
  claim every in_a: List<u8> {
    every in_b: List<u8> {
      if succeeds and io.holds(a.name, in_a) and io.holds(b.name, in_b) { result == (in_a == in_b) }
    }
  }

  size = a.size()
  if b.size() != size { return false }

  var at: Size = 0
  while at < size {
    invariant every in_a: List<u8> {
      every in_b: List<u8> {
        if io.holds(a.name, in_a) and io.holds(b.name, in_b) {
          in_a.size == size and in_b.size == size and in_a[..at] == in_b[..at]
        }
      }
    }

    count = min(chunk_size, size - at)
    from_a = a.read_exact(at, count) else fail a.error(:changed)
    from_b = b.read_exact(at, count) else fail b.error(:changed)
    if from_a != from_b { return false }
    at += count
  }

  true
}
