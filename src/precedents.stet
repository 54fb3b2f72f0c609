// What an older, healthy release had in each entry's place. Versions change between releases, so a
// name that isn't there is looked for under other version numbers.
import ./branches { Branches, Way }
import ./findings { Reason }
import ./names
import ./tree { Id, Tree, root }

// The link that the older release has in an entry's place.
pub data OlderLink {
  path: Text,
  text: Text,
  // From the entry's own folder, which may be in a duplicate branch.
  way: Way,
  // Whether the entry's path differs in a version from this link's.
  is_renumbered: Bool,
}

pub fn OlderLink.reason(self) -> Reason { :older_link(@path, @text) }

// Returns a path from the entry's folder to what the link named, unless that was outside.
pub fn OlderLink.path_to_target(self) -> Str? {
  match @way {
    :as_written => @text
    :detour(path) => path
    :outside => none
  }
}

// `id` and `path` are in the older release.
pub type Precedent = link(OlderLink) | real(id: Id, path: Text)

// The entries that have a version, by their folder and the shape of their name.
pub type Versioned { ids: Map<(Id, Text), List<Id>> }

spec fn has_shape(name: Str, shape: Str) -> Bool {
  if names.shape(name) returns masked { masked == shape }
}

spec fn are_filed_right(ids: Map<(Id, Text), List<Id>>, within: Tree) -> Bool {
  every key, filed in ids {
    every id in filed {
      within.entries.get(id) is some(entry)
        and entry.parent == key.0
        and has_shape(entry.name, key.1)
    }
  }
}

fn Versioned.of(within: Tree) -> Versioned {
  claim are_filed_right(result.ids, within)

  var ids = Map<(Id, Text), List<Id>>()
  for id, entry in within.entries {
    if names.has_version(entry.name) {
      ids.get_or_insert((entry.parent, names.shape(entry.name)), []).push(id)
    }
  }

  Versioned { ids }
}

fn Versioned.like(self, folder: Id, name: Str) -> List<Id> {
  @ids.get((folder, names.shape(name))) else []
}

// Returns the entry with this name, or else the only one that differs just in its version.
pub fn Versioned.closest(self, within: Tree, folder: Id, name: Str) -> Id? {
  if within.child(folder, name) is some(exact) { return exact }
  [only] = @like(folder, name) else return none
  only
}

// Returns the entry with this name, and then those that differ just in their versions.
pub fn Versioned.all_like(self, within: Tree, folder: Id, name: Str) -> List<Id> {
  var ids = List<Id>()
  if within.child(folder, name) is some(exact) { ids.push(exact) }
  ids + @like(folder, name).filter(id => within.name(id) != name)
}

pub type Precedents {
  by_entry: Map<Id, Precedent>,
  // The damaged tree's entries, among which an older link's target is looked for.
  pub readonly versioned: Versioned,
  pub readonly branches: Branches,
}

// Whether two names differ at most in their version numbers.
spec fn are_alike(name: Str, other: Str) -> Bool {
  name == other or if names.shape(name) returns shape { has_shape(other, shape) }
}

// Whether the entry's path, version numbers apart, leads to `before` in the older release.
spec fn is_in_place_of(damaged: Tree, id: Id, older: Tree, before: Id) -> Bool {
  decreases id

  entry = damaged.entries.get(id) else return false
  was = older.entries.get(before) else return false
  if id == root or not are_alike(entry.name, was.name) { return false }
  if entry.parent == root { return was.parent == root }

  any above: Id {
    is_in_place_of(damaged, entry.parent, older, above) and older.target_inside(above) == was.parent
  }
}

spec fn had_link(damaged: Tree, id: Id, older: Tree, text: Str) -> Bool {
  any before, was in older.entries {
    is_in_place_of(damaged, id, older, before) and was.kind is :link(held) and held == text
  }
}

// The older release's entry in the place of one of the damaged tree's. It's renumbered if their
// paths differ in a version.
data Counterpart { id: Id, is_renumbered: Bool }

// Both go by the damaged tree's entries. `originals` has what each counterpart leads to, since a
// duplicate branch stands for the folder that its link led to.
data Pairing { counterparts: Map<Id, Counterpart>, originals: Map<Id, Id> }

fn Pairing.of(damaged: Tree, older: Tree) -> Pairing {
  claim every id, before in result.counterparts { is_in_place_of(damaged, id, older, before.id) }

  older_versioned = Versioned.of(older)
  var counterparts = Map<Id, Counterpart>(), originals = Map.of_pairs([(root, root)])
  for id in 1..damaged.entries.size {
    invariant every done, found in counterparts { is_in_place_of(damaged, done, older, found.id) }
    invariant every done, stand_in in originals {
      if done == root {
        stand_in == root
      } else {
        any above: Id {
          is_in_place_of(damaged, done, older, above) and older.target_inside(above) == stand_in
        }
      }
    }

    folder = originals.get(damaged.parent(id)) else continue
    before = older_versioned.closest(older, folder, damaged.name(id)) else continue
    prove is_in_place_of(damaged, id, older, before)
    is_renumbered = counterparts.get(damaged.parent(id))?.is_renumbered == true
      or older.name(before) != damaged.name(id)
      or (older.entries[before].kind is :link(_)
        and names.differ_in_versions(damaged.path(id), older.path(before)))
    counterparts[id] = Counterpart { id: before, is_renumbered }
    if older.follow(before).end is :found(reached) { originals[id] = reached }
  }

  Pairing { counterparts, originals }
}

// Returns the older release's entries in the places of these, where it has any.
pub fn counterparts_of(ids: [Id], damaged: Tree, older: Tree) -> List<Id> {
  pairing = Pairing.of(damaged, older)
  ids.filter_map(id => pairing.counterparts.get(id)?.id)
}

// With no older release, pass an empty tree.
pub fn Precedents.of(damaged: Tree, older: Tree) -> Precedents {
  // An older link is only cited if the older release has it, in the entry's place.
  claim every id: Id {
    if result.of_entry(id) is some(:link(link)) { had_link(damaged, id, older, link.text) }
  }

  Pairing { counterparts, originals } = Pairing.of(damaged, older)
  branches = Branches.of(originals, older)
  var by_entry = Map<Id, Precedent>()
  for id, before in counterparts {
    path = older.path(before.id)
    match older.entries[before.id].kind {
      :link(text) => {
        way = branches.way_from(damaged, damaged.parent(id), text, older)
        by_entry[id] = :link(OlderLink { path, text, way, is_renumbered: before.is_renumbered })
      }
      :file(_) | :folder => by_entry[id] = :real(before.id, path)
      :opaque => {}
    }
  }

  Precedents { by_entry, versioned: Versioned.of(damaged), branches }
}

pub spec fn Precedents.of_entry(self, id: Int) -> Precedent? { @by_entry.get(id) }

pub fn Precedents.at(self, id: Id) -> read Precedent? { @by_entry.get(id) }

pub fn Precedents.was_real(self, id: Id) -> Bool { @at(id) is some(:real(_, _)) }
