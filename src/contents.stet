// Sorts a tree's entries by what someone who reads them would see.
import ./tree { Id, Tree, root }

// Two entries have the same Content if they're files with the same bytes, or folders with the same
// names for the same Contents. A link has the Content of what it leads to.
pub data Content { number: Size, has_bytes: Bool }

type Description = file(Int, [u8; 32]?) | folder(List<(Text, Size)>)

// An entry has none if it's opaque, broken or endless, or has such an entry below it.
pub type Contents { by_entry: List<Content?> }

// Both have a Content, and it has the same number.
pub spec fn Contents.are_matched(self, a: Id, b: Id) -> Bool {
  number_at(@by_entry, a) is not none and number_at(@by_entry, a) == number_at(@by_entry, b)
}

spec fn number_at(by_entry: [Content?], id: Id) -> Size? { (try try by_entry.get(id)).number }

// What a match means. A link matches what it leads to in the tree, a file only matches one with its
// size and digest, and a folder only one with a match for each of its names.
pub spec fn Contents.is_right_about(self, within: Tree, a: Id, b: Id) -> Bool {
  first = within.entries.get(a) else return false
  second = within.entries.get(b) else return false
  match (first.kind, second.kind) {
    (:link(_), _) => within.target_inside(a) is some(target) and @are_matched(target, b)
    (_, :link(_)) => within.target_inside(b) is some(target) and @are_matched(a, target)
    (:file(one), :file(other)) => one.size == other.size and one.digest == other.digest
    (:folder, :folder) => every name, child in first.children {
      second.children.get(name) is some(twin) and @are_matched(child, twin)
    }
    else => false
  }
}

pub fn Contents.of(within: Tree) -> Contents {
  claim every a: Id {
    every b: Id {
      if result.are_matched(a, b) { result.is_right_about(within, a, b) }
    }
  }

  var contents = Contents { by_entry: List.filled(within.entries.size, none) }
  var known = Map<Description, Size>()
  order = within.walk(root).order
  for at, id in order {
    invariant contents.by_entry.size == within.entries.size and is_numbered(known)
    invariant every other: Id {
      if number_at(contents.by_entry, other) is some(number) {
        order[..at].has(other) and is_described(within, contents.by_entry, known, other, number)
      }
    }

    contents.by_entry[id] = contents.work_out(within, id, edit known)
  }

  contents
}

// Each description's number is its position, so no two have the same.
spec fn is_numbered(known: Map<Description, Size>) -> Bool {
  every at, entry in known.entry_list() { entry.value == at }
}

// Whether the description with this number is true of the entry.
spec fn is_described(
  within: Tree,
  by_entry: [Content?],
  known: Map<Description, Size>,
  id: Id,
  number: Size,
) -> Bool {
  entry = within.entries.get(id) else return false
  description = known.entry_list().get(number)?.key else return false
  match entry.kind {
    :opaque => false
    :link(_) => within.target_inside(id) is some(target) and number_at(by_entry, target) == number
    :file(file) =>
      description is :file(size, digest) and size == file.size and digest == file.digest
    :folder => description is :folder(listing) and is_listing_of(entry.children, by_entry, listing)
  }
}

spec fn is_listing_of(
  children: Map<Text, Id>,
  by_entry: [Content?],
  listing: [(Text, Size)],
) -> Bool {
  (every name, child in children {
    any item in listing { item.0 == name and number_at(by_entry, child) == item.1 }
  })
    and (every item in listing {
      children.get(item.0) is some(child) and number_at(by_entry, child) == item.1
    })
}

// All that the entry leads to has been worked out already, unless it leads back here.
fn Contents.work_out(self, within: Tree, id: Id, edit known: Map<Description, Size>) -> Content? {
  proved require is_numbered(known)
  proved require every other: Id {
    if number_at(@by_entry, other) is some(number) { number < known.size }
  }

  claim is_numbered(known) and (old known).entry_list().is_prefix_of(known.entry_list())
  claim if result is some(content) { is_described(within, @by_entry, known, id, content.number) }

  match within.entries[id].kind {
    :opaque => none
    :link(_) => if within.follow(id).end is :found(target) { @at(target) } else { none }
    :file(file) => {
      number = number_for(edit known, :file(file.size, file.digest))
      Content { number, has_bytes: file.size > 0 }
    }
    :folder => {
      var listing = List<(Text, Size)>(), has_bytes = false
      children = within.children(id)
      for at, child in children {
        invariant listing.size == at
        invariant every i in 0..at {
          listing[i].0 == within.entries[children[i]].name
            and number_at(@by_entry, children[i]) == listing[i].1
        }

        content = try @at(child)
        listing.push((within.name(child), content.number))
        has_bytes = has_bytes or content.has_bytes
      }

      Content { number: number_for(edit known, :folder(listing.sorted())), has_bytes }
    }
  }
}

fn number_for(edit known: Map<Description, Size>, description: Description) -> Size {
  proved require is_numbered(known)
  claim is_numbered(known) and (old known).entry_list().is_prefix_of(known.entry_list())
  claim result < known.size and known.entry_list()[result].key == description

  next = known.size
  known.get_or_insert(description, next)
}

pub fn Contents.at(self, id: Id) -> Content? { @by_entry[id] }

pub fn Contents.are_same(self, a: Id, b: Id) -> Bool {
  claim if result { @are_matched(a, b) }

  @at(a) is not none and @at(a) == @at(b)
}

// Empty files are all alike, so it means nothing that two of them match.
pub fn Contents.has_bytes(self, id: Id) -> Bool { @at(id) is some(content) and content.has_bytes }
