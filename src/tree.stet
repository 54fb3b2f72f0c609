// A file tree in memory, in which paths are resolved as Linux resolves them.

// An entry's position in its tree. A folder always comes before what's in it.
pub type Id = Size

pub const root: Id = 0

// Linux gives up on a path once it has followed this many links.
pub const max_hops = 40

pub data File {
  size: Int,
  // The SHA-256 of its bytes. It may be left out if no other file in the tree has this size.
  digest: [u8; 32]? = none,
  // All of its bytes, if they could be a path.
  text: Text? = none,
}

// `opaque` is anything that isn't looked into, such as a pipe or another disk.
pub type Kind = file(File) | folder | link(Text) | opaque

pub data Entry { name: Text, parent: Id, kind: Kind, mode: Int, children: Map<Text, Id> }

// Where a path ends. It's only `found` at a file or a folder.
pub type End = found(Id) | missing | outside | looped | opaque

// `passed` has each entry that was looked up on the way, and `hops` counts the links among them.
pub data Route { end: End, passed: List<Id>, hops: Int }

pub type Tree { pub readonly entries: List<Entry> }

pub fn Tree.new() -> Tree {
  Tree { entries: [Entry { name: "", parent: root, kind: :folder, mode: 0o755, children: Map() }] }
}

pub fn Tree.add(edit self, parent: Id, name: Str, take kind: Kind, mode: Int) -> Id {
  require @entries[parent].kind is :folder

  id = @entries.size
  @entries.push(Entry { name, parent, kind, mode, children: Map() })
  @entries[parent].children[name] = id
  id
}

// Returns the kind that it had. A folder keeps its children out of sight, so that this can be
// undone.
pub fn Tree.replace_kind(edit self, id: Id, take kind: Kind) -> Kind {
  replace(edit @entries[id].kind, kind)
}

pub fn Tree.name(self, id: Id) -> Str { @entries[id].name }
pub fn Tree.parent(self, id: Id) -> Id { @entries[id].parent }
pub fn Tree.is_folder(self, id: Id) -> Bool { @entries[id].kind is :folder }

// Whether it holds data of its own, as a link doesn't.
pub fn Tree.is_real(self, id: Id) -> Bool { @entries[id].kind is :folder | :file(_) }

pub fn Tree.child(self, folder: Id, name: Str) -> Id? {
  if @is_folder(folder) { @entries[folder].children.get(name) } else { none }
}

pub fn Tree.children(self, id: Id) -> List<Id> {
  if @is_folder(id) { @entries[id].children.values() } else { [] }
}

// Returns the entries on the way down to this one, with it and without the root.
fn Tree.lineage(self, id: Id) -> List<Id> {
  var upward = List<Id>(), at = id
  while at != root {
    upward.push(at)
    at = @parent(at)
  }

  upward.reversed()
}

// It's false once a folder above the entry has been replaced.
pub fn Tree.is_present(self, id: Id) -> Bool { @lineage(id).all(at => @is_folder(@parent(at))) }

pub fn Tree.path(self, id: Id) -> Text { @lineage(id).map(at => @name(at)).join("/") }

// Returns the text for a link at `link` that names `target` by the shortest way.
pub fn Tree.link_text(self, link: Id, target: Id) -> Text {
  from = @lineage(@parent(link))
  to = @lineage(target)
  var common = 0
  while common < from.size and common < to.size and from[common] == to[common] { common += 1 }

  var parts = List<Text>()
  for _ in common..from.size { parts.push("..") }
  for id in to[common..] { parts.push(@name(id)) }
  if parts.is_empty() { "." } else { parts.join("/") }
}

// Resolves a path from a folder. One that climbs above the root is outside, even if it comes back.
pub fn Tree.resolve(self, folder: Id, path: Str) -> Route {
  var passed = List<Id>(), hops = 0, at = folder
  if path.starts_with("/") { return Route { end: :outside, passed, hops } }

  var pending = path.split('/').list().reversed()
  while pending.pop() is some(name) {
    if not @is_folder(at) { return Route { end: :missing, passed, hops } }
    if name == "" or name == "." { continue }
    if name == ".." {
      if at == root { return Route { end: :outside, passed, hops } }
      at = @parent(at)
      continue
    }

    next = @child(at, name) else return Route { end: :missing, passed, hops }
    passed.push(next)
    match @entries[next].kind {
      :file(_) | :folder => at = next
      :opaque => return Route { end: :opaque, passed, hops }
      :link(text) => {
        hops += 1
        if hops > max_hops { return Route { end: :looped, passed, hops } }
        if text.starts_with("/") { return Route { end: :outside, passed, hops } }
        pending.append(text.split('/').list().reversed())
      }
    }
  }

  Route { end: :found(at), passed, hops }
}

// Returns what opening the entry would reach.
pub fn Tree.follow(self, id: Id) -> Route { @resolve(@parent(id), @name(id)) }

// Returns where a walk that follows links goes next.
fn Tree.successors(self, id: Id) -> List<Id> {
  if @entries[id].kind is not :link(_) { return @children(id) }
  if @follow(id).end is :found(target) { [target] } else { [] }
}

// `order` has each entry after all that it leads to, apart from those that lead back to it.
pub data Walk { order: List<Id>, has_cycle: Bool }

type Visit = enter(Id) | leave(Id)

// Visits all that can be reached from an entry, through links too.
pub fn Tree.walk(self, from: Id) -> Walk {
  var order = List<Id>(), has_cycle = false
  var is_done = Map<Id, Bool>()
  var visits: List<Visit> = [:enter(from)]
  while visits.pop() is some(visit) {
    match visit {
      :enter(id) => if is_done.get(id) is some(done) {
        if not done { has_cycle = true }
      } else {
        is_done[id] = false
        visits.push(:leave(id))
        for next in @successors(id) { visits.push(:enter(next)) }
      }
      :leave(id) => {
        is_done[id] = true
        order.push(id)
      }
    }
  }

  Walk { order, has_cycle }
}
