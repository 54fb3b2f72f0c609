// A duplicate branch stands for the folder that its link led to, where `..` may lead elsewhere.
import ./names
import ./tree { Id, Tree, root }

// A folder of the tree that has the links, by its Id, or else a place that isn't in that tree.
type Place = Size

pub type Branches {
  // The place that each of the damaged tree's folders stands for, where that's known.
  originals: Map<Id, Place>,
  parents: List<Place>,
  outside: Place,
}

// `originals` leads from the damaged tree's folders to those of `healthy`.
pub fn Branches.of(take originals: Map<Id, Id>, healthy: Tree) -> Branches {
  outside = healthy.entries.size
  var parents = healthy.entries.map(entry => entry.parent)
  parents[root] = outside
  parents.push(outside)
  Branches { originals, parents, outside }
}

// Takes each of these folders for a link with its text, be that link possible or not.
pub fn Branches.supposing(texts: Map<Id, Text>, take within: Tree) -> Branches {
  for id, text in texts { _ = within.replace_kind(id, :link(text)) }

  var branches = Branches.of(Map.of_pairs([(root, root)]), within)
  for id in 1..within.entries.size {
    if not within.is_folder(id) and not texts.has(id) { continue }

    text = texts.get(id) else within.name(id)
    above = branches.originals.get(within.parent(id)) else panic("a parent comes first")
    var at = if text.starts_with("/") { branches.outside } else { above }
    for name in names.path_parts(text) { at = branches.step(within, at, name) }
    branches.originals[id] = at
  }

  branches
}

// A name that leads to nothing gets a new place, since it's still clear where a climb from it ends.
fn Branches.step(edit self, healthy: Tree, from: Place, name: Str) -> Place {
  if name == ".." { return @parents[from] }
  if from < @outside {
    route = healthy.resolve(from, name)
    if route.end is :found(reached) { return reached }
    if route.hops > 0 and route.end is :outside | :missing { return @outside }
  }

  @parents.push(from)
  @parents.size - 1
}

// Returns the folder that this one stands for, in the tree that has the links.
pub fn Branches.original(self, folder: Id) -> Id? {
  place = try @originals.get(folder)
  if place < @outside { place } else { none }
}

// Where a run of `..` ended when the links were there, and the place that its end stands for now.
// Either is none if it isn't known.
data Climb { before: Place?, now: Place? }

fn Branches.climb(self, within: Tree, folder: Id, levels: Int) -> Climb {
  var at = folder, before = @originals.get(folder), has_left = false
  for _ in 0..levels {
    has_left = has_left or at == root
    at = within.parent(at)
    before = before.map(below => @parents[below]) else @originals.get(at)
  }

  Climb { before, now: if has_left { some(@outside) } else { @originals.get(at) } }
}

// Whether going up this many levels from a folder would have ended somewhere else when the links
// were there, as it does from a duplicate branch whose original is in another folder.
pub fn Branches.climbed_elsewhere(self, within: Tree, folder: Id, levels: Int) -> Bool {
  Climb { before, now } = @climb(within, folder, levels)

  // One that ended at the top, and goes past it now, is refused for leaving the tree instead.
  before != now and not (before == root and now == @outside)
}

// How to get from a folder to what a link's text named when the links were there.
pub type Way =
  | as_written
  | detour(path: Text)  // A `..` in the text would be misread. The path has the healthy names.
  | outside             // The text left the tree.

// The link was in the folder of `healthy` that `folder` stands for.
pub fn Branches.way_from(self, within: Tree, folder: Id, text: Str, healthy: Tree) -> Way {
  if text.starts_with("/") { return :outside }

  parts = names.path_parts(text)
  turn_at = (parts.find_last_where(name => name == "..") else return :as_written) + 1
  if turn_at == parts.size { return :as_written }

  // After its last `..` the text only goes down, from this place.
  turn = if names.doubles_back(parts) {
    match healthy.resolve(@known_original(folder), parts[..turn_at].join("/")).end {
      :found(reached) => reached
      :outside => @outside
      :missing | :looped | :opaque => return :as_written
    }
  } else {
    Climb { before, now } = @climb(within, folder, turn_at)
    if before == now and before != @outside { return :as_written }
    before else panic("the folder stands for one")
  }

  if turn == @outside { return :outside }
  :detour((@steps_to(turn, healthy, within, folder) + parts[turn_at..]).join("/"))
}

// Returns the names that lead from a folder to `goal`, which is in `healthy`. They go up to the
// first folder from which the way was only down.
fn Branches.steps_to(self, goal: Id, healthy: Tree, within: Tree, from: Id) -> List<Text> {
  down = names.path_parts(healthy.path(goal))
  var folder = from, up = List<Text>()
  loop {
    start = names.path_parts(healthy.path(@known_original(folder)))
    if down.first_items(start.size) == start { return up + down[start.size..] }

    folder = within.parent(folder)
    up.push("..")
  }
}

fn Branches.known_original(self, folder: Id) -> Id {
  @original(folder) else panic("the link was found through it")
}
