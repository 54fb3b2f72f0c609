// What an older, healthy release had in each entry's place. Versions change between releases, so a
// name that isn't there is looked for under other version numbers.
import ./branches { Branches }
import ./names
import ./tree { Id, Tree, root }

// `path` is in the older release.
pub type Precedent =
  | link(path: Text, text: Text)
  | real(path: Text, could_be_path: Bool)  // It could if it's a file whose text was read, and fits.

// The entries that have a version, by their folder and the shape of their name.
type Versioned { ids: Map<(Id, Text), List<Id>> }

spec fn has_shape(name: Str, shape: Str) -> Bool {
  if names.shape(name) returns masked { masked == shape }
}

spec fn are_filed_right(ids: Map<(Id, Text), List<Id>>, within: Tree) -> Bool {
  every key, filed in ids {
    every id in filed {
      within.entries.get(id) is some(entry)
        and entry.parent == key.0
        and has_shape(entry.name, key.1)
    }
  }
}

fn Versioned.of(within: Tree) -> Versioned {
  claim are_filed_right(result.ids, within)

  var ids = Map<(Id, Text), List<Id>>()
  for id, entry in within.entries {
    if names.has_version(entry.name) {
      ids.get_or_insert((entry.parent, names.shape(entry.name)), []).push(id)
    }
  }

  Versioned { ids }
}

fn Versioned.like(self, folder: Id, name: Str) -> List<Id> {
  @ids.get((folder, names.shape(name))) else []
}

// Returns the entry with this name, or else the only one that differs just in its version.
fn Versioned.closest(self, within: Tree, folder: Id, name: Str) -> Id? {
  if within.child(folder, name) is some(exact) { return exact }
  [only] = @like(folder, name) else return none
  only
}

// Returns the entry with this name, and then those that differ just in their versions.
fn Versioned.all_like(self, within: Tree, folder: Id, name: Str) -> List<Id> {
  var ids = List<Id>()
  if within.child(folder, name) is some(exact) { ids.push(exact) }
  ids + @like(folder, name).filter(id => within.name(id) != name)
}

pub type Precedents {
  by_entry: Map<Id, Precedent>,
  // The entries whose path differs in a version from that of what the older release had.
  renumbered: Set<Id>,
  // Where an older link's text would be misread from the entry's folder, a path to what it named.
  detours: Map<Id, Text>,
  versioned: Versioned,
  pub readonly branches: Branches,
}

// Whether two names differ at most in their version numbers.
spec fn are_alike(name: Str, other: Str) -> Bool {
  name == other or if names.shape(name) returns shape { has_shape(other, shape) }
}

// Whether the entry's path, version numbers apart, leads to `before` in the older release.
spec fn is_in_place_of(damaged: Tree, id: Id, older: Tree, before: Id) -> Bool {
  decreases id

  entry = damaged.entries.get(id) else return false
  was = older.entries.get(before) else return false
  if id == root or not are_alike(entry.name, was.name) { return false }
  if entry.parent == root { return was.parent == root }

  any above: Id {
    is_in_place_of(damaged, entry.parent, older, above) and older.target_inside(above) == was.parent
  }
}

spec fn had_link(damaged: Tree, id: Id, older: Tree, text: Str) -> Bool {
  any before, was in older.entries {
    is_in_place_of(damaged, id, older, before) and was.kind is :link(held) and held == text
  }
}

// With no older release, pass an empty tree.
pub fn Precedents.of(damaged: Tree, older: Tree) -> Precedents {
  // An older link is only cited if the older release has it, in the entry's place.
  claim every id: Id {
    if result.of_entry(id) is some(:link(_, text)) { had_link(damaged, id, older, text) }
  }

  older_versioned = Versioned.of(older)
  var by_entry = Map<Id, Precedent>(), renumbered = Set<Id>(), detours = Map<Id, Text>()

  // A duplicate branch stands for the folder that its link led to.
  var older_folders = Map.of_pairs([(root, root)])
  for id in 1..damaged.entries.size {
    invariant every cited, precedent in by_entry {
      if precedent is :link(_, text) { had_link(damaged, cited, older, text) }
    }

    invariant every done, stand_in in older_folders {
      if done == root {
        stand_in == root
      } else {
        any above: Id {
          is_in_place_of(damaged, done, older, above) and older.target_inside(above) == stand_in
        }
      }
    }

    folder = older_folders.get(damaged.parent(id)) else continue
    before = older_versioned.closest(older, folder, damaged.name(id)) else continue
    prove is_in_place_of(damaged, id, older, before)
    match older.entries[before].kind {
      :link(text) => by_entry[id] = :link(older.path(before), text)
      :file(file) => by_entry[id] = :real(older.path(before), file.text is not none)
      :folder => by_entry[id] = :real(older.path(before), false)
      :opaque => {}
    }

    if detour(damaged, id, older, before, older_folders) is some(path) { detours[id] = path }
    if renumbered.has(damaged.parent(id))
        or older.name(before) != damaged.name(id)
        or (older.entries[before].kind is :link(_)
          and names.differ_in_versions(damaged.path(id), older.path(before))) {
      renumbered.add(id)
    }

    if older.follow(before).end is :found(reached) { older_folders[id] = reached }
  }

  branches = Branches.of(older_folders, older)
  Precedents { by_entry, renumbered, detours, versioned: Versioned.of(damaged), branches }
}

// A `..` in an older link's text may end elsewhere now, if it follows a folder that was a link. If
// so, this returns a path from the entry to what that text named, in the older release's names.
fn detour(damaged: Tree, id: Id, older: Tree, before: Id, older_folders: Map<Id, Id>) -> Text? {
  :link(text) = older.entries[before].kind else return none
  parts = names.path_parts(text)
  rest = parts[(try parts.find_last_where(name => name == "..")) + 1..]
  if text.starts_with("/") or rest.is_empty() { return none }

  climb = parts[..parts.size - rest.size].join("/")
  turn = match older.resolve(older.parent(before), climb).end {
    :found(folder) => folder
    :outside => return "../".repeat(names.path_parts(damaged.path(id)).size)
    else => return none
  }

  if not names.doubles_back(parts)
      and damaged.resolve(damaged.parent(id), climb).end is :found(own_turn)
      and older_folders.get(own_turn) == turn {
    return none
  }

  // Goes up to the first folder from which the way was only down.
  goal = names.path_parts(older.path(turn))
  var folder = damaged.parent(id), up = ""
  loop {
    stand_in = older_folders.get(folder) else panic("the entry was found through it")
    start = names.path_parts(older.path(stand_in))
    if goal.first_items(start.size) == start { return up + (goal[start.size..] + rest).join("/") }

    folder = damaged.parent(folder)
    up.add("../")
  }
}

pub spec fn Precedents.of_entry(self, id: Int) -> Precedent? { @by_entry.get(id) }

pub fn Precedents.at(self, id: Id) -> Precedent? { @by_entry.get(id) }

pub fn Precedents.was_real(self, id: Id) -> Bool { @at(id) is some(:real(_, _)) }

pub fn Precedents.is_renumbered(self, id: Id) -> Bool { @renumbered.has(id) }

// Returns a path from the entry's folder to what its older link, with this text, named.
pub fn Precedents.way_from(self, link: Id, text: Str) -> Str { @detours.get(link) else text }

// An entry in the damaged tree, and the text for a link to it. It's preferred if neither it nor the
// link has changed version.
pub data Target { id: Id, text: Text, is_preferred: Bool }

// Returns the wanted entries that an older link's text may name now, from `link`. One that's
// preferred comes first.
pub fn Precedents.targets(
  self,
  within: Tree,
  link: Id,
  text: Str,
  is_wanted: fn(Id) -> Bool,
) -> List<Target> {
  parts = names.path_parts(@way_from(link, text))
  if text.starts_with("/") or parts.is_empty() { return [] }

  // The folders that the text may have reached so far, each with the likeliest way there.
  var ways = Map<Id, Text>.of_pairs([(within.parent(link), "")])
  for name in parts[..parts.size - 1] { ways = @ways_on(within, link, ways, name) }

  is_direct = not names.doubles_back(names.path_parts(text))
  is_kept = is_direct and not @detours.has(link)
  exact = parts.join("/")
  var found = List<Target>()
  for folder, way in ways {
    for id in @versioned.all_like(within, folder, parts[parts.size - 1]) {
      if not is_wanted(id) { continue }

      path = way + within.name(id)
      is_preferred = is_direct and not @is_renumbered(link) and path == exact
      found.push(Target {
        id,
        text: if is_kept { path } else { within.link_text(link, id) },
        is_preferred,
      })
    }
  }

  // Where an old version is only a link to the new one, the new one comes first.
  if @is_renumbered(link) { found.sort_by_int(target => within.follow(target.id).hops) }
  found
}

// Takes one more name of an older link's text. From a link that has changed version, any version of
// a folder will do.
fn Precedents.ways_on(
  self,
  within: Tree,
  link: Id,
  ways: Map<Id, Text>,
  name: Str,
) -> Map<Id, Text> {
  var further = Map<Id, Text>()
  for folder, way in ways {
    if name == ".." {
      if folder != root { further[within.parent(folder)] = "{way}../" }
      continue
    }

    var choices: List<Id> = if @is_renumbered(link) {
      @versioned.all_like(within, folder, name)
    } else {
      [@versioned.closest(within, folder, name) else continue]
    }

    choices.sort_by_int(id => within.follow(id).hops)
    for next in choices {
      if within.follow(next).end is :found(reached) and within.is_folder(reached) {
        _ = further.get_or_insert(reached, "{way}{within.name(next)}/")
      }
    }
  }

  further
}
