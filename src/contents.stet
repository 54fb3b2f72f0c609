// Sorts a tree's entries by what someone who reads them would see.
import ./tree { Id, Tree, root }

// Two entries have the same Content if they're files with the same bytes, or folders with the same
// names for the same Contents. A link has the Content of what it leads to.
pub data Content { number: Size, has_bytes: Bool }

type Description = file(Int, [u8; 32]?) | folder(List<(Text, Size)>)

// An entry has none if it's opaque, broken or endless, or has such an entry below it.
pub type Contents { by_entry: List<Content?> }

pub fn Contents.of(within: Tree) -> Contents {
  var contents = Contents { by_entry: List.filled(within.entries.size, none) }
  var known = Map<Description, Size>()
  for id in within.walk(root).order {
    contents.by_entry[id] = contents.work_out(within, id, edit known)
  }

  contents
}

// All that the entry leads to has been worked out already, unless it leads back here.
fn Contents.work_out(self, within: Tree, id: Id, edit known: Map<Description, Size>) -> Content? {
  match within.entries[id].kind {
    :opaque => none
    :link(_) => if within.follow(id).end is :found(target) { @at(target) } else { none }
    :file(file) => {
      number = number_for(edit known, :file(file.size, file.digest))
      Content { number, has_bytes: file.size > 0 }
    }
    :folder => {
      var listing = List<(Text, Size)>(), has_bytes = false
      for child in within.children(id) {
        content = try @at(child)
        listing.push((within.name(child), content.number))
        has_bytes = has_bytes or content.has_bytes
      }

      Content { number: number_for(edit known, :folder(listing.sorted())), has_bytes }
    }
  }
}

fn number_for(edit known: Map<Description, Size>, description: Description) -> Size {
  next = known.size
  known.get_or_insert(description, next)
}

pub fn Contents.at(self, id: Id) -> Content? { @by_entry[id] }

pub fn Contents.are_same(self, a: Id, b: Id) -> Bool { @at(a) is not none and @at(a) == @at(b) }

// Empty files are all alike, so it means nothing that two of them match.
pub fn Contents.has_bytes(self, id: Id) -> Bool { @at(id) is some(content) and content.has_bytes }
