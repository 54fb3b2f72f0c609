// A duplicate branch stands for the folder that its link led to, where `..` may lead elsewhere.
import ./names
import ./tree { Id, Tree, root }

// A folder of the tree that has the links, by its Id, or else a place that isn't in that tree.
type Place = Size

pub type Branches {
  // The place that each of the damaged tree's folders stands for, where that's known.
  originals: Map<Id, Place>,
  parents: List<Place>,
  outside: Place,
}

// `originals` leads from the damaged tree's folders to those of `healthy`.
pub fn Branches.of(take originals: Map<Id, Id>, healthy: Tree) -> Branches {
  outside = healthy.entries.size
  var parents = healthy.entries.map(entry => entry.parent)
  parents[root] = outside
  parents.push(outside)
  Branches { originals, parents, outside }
}

// Takes each of these folders for a link with its text, be that link possible or not.
pub fn Branches.supposing(texts: Map<Id, Text>, take within: Tree) -> Branches {
  for id, text in texts { _ = within.replace_kind(id, :link(text)) }

  var branches = Branches.of(Map.of_pairs([(root, root)]), within)
  for id in 1..within.entries.size {
    if not within.is_folder(id) and not texts.has(id) { continue }

    text = texts.get(id) else within.name(id)
    above = branches.originals.get(within.parent(id)) else panic("a parent comes first")
    var at = if text.starts_with("/") { branches.outside } else { above }
    for name in names.path_parts(text) { at = branches.step(within, at, name) }
    branches.originals[id] = at
  }

  branches
}

// A name that leads to nothing gets a new place, since it's still clear where a climb from it ends.
fn Branches.step(edit self, healthy: Tree, from: Place, name: Str) -> Place {
  if name == ".." { return @parents[from] }
  if from < @outside {
    route = healthy.resolve(from, name)
    if route.end is :found(reached) { return reached }
    if route.hops > 0 and route.end is :outside | :missing { return @outside }
  }

  @parents.push(from)
  @parents.size - 1
}

// Returns the folder that this one stands for, in the tree that has the links.
pub fn Branches.original(self, folder: Id) -> Id? {
  place = try @originals.get(folder)
  if place < @outside { place } else { none }
}

// Whether going up this many levels from a folder would have ended somewhere else when the links
// were there, as it does from a duplicate branch whose original is in another folder.
pub fn Branches.climbed_elsewhere(self, within: Tree, folder: Id, levels: Int) -> Bool {
  var now = folder, before = @originals.get(folder), has_left = false
  for _ in 0..levels {
    has_left = has_left or now == root
    now = within.parent(now)
    before = before.map(below => @parents[below]) else @originals.get(now)
  }

  before != @originals.get(now) and not (has_left and before == @outside)
}
