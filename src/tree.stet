// A file tree in memory, in which paths are resolved as Linux resolves them.
import ./names

// An entry's position in its tree. A folder always comes before what's in it.
pub type Id = Size

pub const root: Id = 0

// Linux gives up on a path once it has followed this many links.
pub const max_hops = 40

pub data File {
  size: Int,
  // The SHA-256 of its bytes. It may be left out if no other file in the tree has this size.
  digest: [u8; 32]? = none,
  // All of its bytes, if they could be a path.
  text: Text? = none,
}

// `opaque` is anything that isn't looked into, such as a pipe or another disk.
pub type Kind = file(File) | folder | link(Text) | opaque

pub data Owner { user: Int, group: Int }

pub data Entry {
  name: Text,
  parent: Id,
  kind: Kind,
  mode: Int,
  owner: Owner,
  children: Map<Text, Id>,
}

// Where a path ends. It's only `found` at a file or a folder.
pub type End = found(Id) | missing | outside | looped | opaque

// `passed` has each entry that was looked up on the way, and `hops` counts the links among them.
// If it ends outside, `beyond` has the names that were still to follow.
pub data Route { end: End, passed: List<Id>, hops: Int, beyond: List<Text> = [] }

// `location` has the names on the way from / to its top.
pub type Tree { pub readonly entries: List<Entry>, location: List<Text> }
  // It's really a tree, so going up from a child leads back to the folder that lists it.
  claim @entries.size > 0
  claim every id in 1..@entries.size { @entries[id].parent < id }
  claim every id, entry in @entries {
    every name, child in entry.children {
      id < child < @entries.size and @entries[child].parent == id and @entries[child].name == name
    }
  }

pub fn Tree.new(real_path: Str = "") -> Tree {
  // Every way into the tree enters its top, so that may as well let everyone in.
  owner = Owner { user: 0, group: 0 }
  top = Entry { name: "", parent: root, kind: :folder, mode: 0o755, owner, children: Map() }
  Tree { entries: [top], location: names.path_parts(real_path) }
}

pub fn Tree.add(edit self, parent: Id, name: Str, take kind: Kind, mode: Int, owner: Owner) -> Id {
  require @entries[parent].kind is :folder

  id = @entries.size
  @entries.push(Entry { name, parent, kind, mode, owner, children: Map() })
  @entries[parent].children[name] = id
  id
}

// Returns the kind that it had. A folder keeps its children out of sight, so that this can be
// undone.
pub fn Tree.replace_kind(edit self, id: Id, take kind: Kind) -> Kind {
  claim @names() == (old self).names()

  replace(edit @entries[id].kind, kind)
}

pub spec fn Tree.names(self) -> [Text] { @entries.map(entry => entry.name) }

pub fn Tree.name(self, id: Id) -> Str { @entries[id].name }
pub fn Tree.parent(self, id: Id) -> Id { @entries[id].parent }
pub fn Tree.is_folder(self, id: Id) -> Bool { @entries[id].kind is :folder }

// Whether it holds data of its own, as a link doesn't.
pub fn Tree.is_real(self, id: Id) -> Bool { @entries[id].kind is :folder | :file(_) }

pub fn Tree.child(self, folder: Id, name: Str) -> Id? {
  if @is_folder(folder) { @entries[folder].children.get(name) } else { none }
}

pub fn Tree.children(self, id: Id) -> List<Id> {
  if @is_folder(id) { @entries[id].children.values() } else { [] }
}

// Returns the entries on the way down to this one, with it and without the root.
fn Tree.lineage(self, id: Id) -> List<Id> {
  claim id == root or result.last() == id

  var upward = List<Id>(), at = id
  while at != root {
    invariant (upward.first() else at) == id

    upward.push(at)
    at = @parent(at)
  }

  upward.reversed()
}

// It's false once a folder above the entry has been replaced.
pub fn Tree.is_present(self, id: Id) -> Bool { @lineage(id).all(at => @is_folder(@parent(at))) }

// Whether the path ends with this name.
pub spec fn is_path_to(path: Str, name: Str) -> Bool {
  opaque
  start = path.size - name.size
  start >= 0 and path.bytes[start..] == name.bytes and (start == 0 or path[start - 1] == '/')
}

pub fn Tree.path(self, id: Id) -> Text {
  claim id == root or is_path_to(result, @name(id))

  @lineage(id).map(at => @name(at)).join("/")
}

// Returns the entry whose `path` this is, even if a folder above it has been replaced.
pub fn Tree.id_at(self, path: Str) -> Id {
  var at = root
  for name in path.split('/') {
    at = @entries[at].children.get(name) else panic("it's an entry's path")
  }

  at
}

// Returns the text for a link at `link` that names `target` by the shortest way.
pub fn Tree.link_text(self, link: Id, target: Id) -> Text {
  from = @lineage(@parent(link))
  to = @lineage(target)
  var common = 0
  while common < from.size and common < to.size and from[common] == to[common] { common += 1 }

  var parts = List<Text>()
  for _ in common..from.size { parts.push("..") }
  for id in to[common..] { parts.push(@name(id)) }
  if parts.is_empty() { "." } else { parts.join("/") }
}

// Where a path leads from a folder, if every step of the way is in the tree. So there's no answer
// if it or a link on the way is absolute, climbs above the root or follows over 40 links.
pub spec fn Tree.end_inside(self, folder: Id, path: Str) -> Id? {
  if path.starts_with("/") { none } else { @end_after(folder, path.parts('/').reversed(), 0) }
}

// The name to take next is the last.
spec fn Tree.end_after(self, at: Id, pending: [[u8]], hops: Int) -> Id? {
  decreases (max(40 - hops, 0), pending.size)

  name = pending.last() else return at
  rest = pending[..pending.size - 1]
  entry = try @entries.get(at)
  if entry.kind is not :folder { return none }
  if name == "" or name == "." { return @end_after(at, rest, hops) }
  if name == ".." {
    return if at == root { none } else { @end_after(entry.parent, rest, hops) }
  }

  if name.size > Size.max_items() or not is_utf8(name) { return none }  // No entry has that name.

  next = try entry.children.get(name)
  match (try @entries.get(next)).kind {
    :file(_) | :folder => @end_after(next, rest, hops)
    :link(text) if hops < 40 and not text.starts_with("/") =>
      @end_after(at, rest + text.parts('/').reversed(), hops + 1)
    else => none
  }
}

// Resolves a path from a folder. One that climbs above the root is outside, even if it comes back.
pub fn Tree.resolve(self, folder: Id, path: Str) -> Route {
  claim match result.end {
    :found(id) => @end_inside(folder, path) == id
    else => @end_inside(folder, path) is none
  }

  var passed = List<Id>(), hops = 0, at = folder
  var pending = path.split('/').list().reversed()
  if path.starts_with("/") {
    return Route { end: :outside, passed, hops, beyond: names_left(pending) }
  }

  while pending.pop() is some(name) {
    invariant 0 <= hops <= max_hops and @end_after(at, pending, hops) == @end_inside(folder, path)

    if not @is_folder(at) { return Route { end: :missing, passed, hops } }
    if name == "" or name == "." { continue }
    if name == ".." {
      if at == root {
        return Route { end: :outside, passed, hops, beyond: names_left(pending) }
      }

      at = @parent(at)
      continue
    }

    next = @child(at, name) else return Route { end: :missing, passed, hops }
    passed.push(next)
    match @entries[next].kind {
      :file(_) | :folder => at = next
      :opaque => return Route { end: :opaque, passed, hops }
      :link(text) => {
        hops += 1
        if hops > max_hops { return Route { end: :looped, passed, hops } }
        pending.append(text.split('/').list().reversed())
        if text.starts_with("/") {
          return Route { end: :outside, passed, hops, beyond: names_left(pending) }
        }
      }
    }
  }

  Route { end: :found(at), passed, hops }
}

fn names_left(pending: [Str]) -> List<Text> { names.path_parts(pending.reversed().join("/")) }

// A path that leaves the tree may come back, as /build/tree/a does. Links outside may give the tree
// other names than its own, so this tries each name as the first one inside.
pub fn Tree.ways_back(self, route: Route) -> List<Route> {
  var ways = List<Route>()
  if route.end != :outside { return ways }

  var exits: List<List<Text>> = [route.beyond]
  for _ in 0..max_hops {
    beyond = exits.pop() else break
    if @may_end_above(beyond) { ways.push(@resolve(root, ".")) }
    for start in 0..beyond.size {
      way = @resolve(root, beyond[start..].join("/"))
      if way.end == :outside and way.hops > 0 { exits.push(way.beyond) }
      ways.push(way)
    }
  }

  ways
}

// Whether a path outside may end at the tree's top, or at a folder from which a walk gets there.
fn Tree.may_end_above(self, beyond: [Text]) -> Bool {
  last = beyond.last() else return true
  last == ".." or @location.has(last)
}

// What opening the entry would reach, if the way there stays in the tree.
pub spec fn Tree.target_inside(self, id: Id) -> Id? {
  entry = try @entries.get(id)
  @end_inside(entry.parent, entry.name)
}

// Returns what opening the entry would reach.
pub fn Tree.follow(self, id: Id) -> Route {
  claim match result.end {
    :found(target) => @target_inside(id) == target
    else => @target_inside(id) is none
  }

  @resolve(@parent(id), @name(id))
}

// Whether a walk that follows links goes straight from one entry to the other.
pub spec fn Tree.is_step(self, from: Id, to: Id) -> Bool {
  opaque
  entry = @entries.get(from) else return false
  match entry.kind {
    :folder => any _, child in entry.children { child == to }
    :link(_) => @target_inside(from) == to
    else => false
  }
}

// Returns where a walk that follows links may go next.
fn Tree.successors(self, id: Id, with_guesses: Bool) -> List<Id> {
  claim every next: Id {
    if @is_step(id, next) { result.has(next) }
  }

  if @entries[id].kind is not :link(_) { return @children(id) }

  route = @follow(id)
  if route.end is :found(target) { return [target] }
  if not with_guesses { return [] }
  @ways_back(route).filter_map(way => if way.end is :found(end) { some(end) } else { none })
}

// `order` has each entry after all that it leads to, apart from those that lead back to it.
// `cycle` has the entries on the first cycle that was found.
pub data Walk { order: List<Id>, has_cycle: Bool, cycle: List<Id> }

type Visit = enter(Id) | leave(Id)

// Each entry comes after all that it leads to.
pub spec fn Tree.is_ordered(self, order: [Id]) -> Bool {
  every at, id in order {
    every next: Id {
      if @is_step(id, next) { order[..at].has(next) }
    }
  }
}

// Whether the entry has a visit that will be made before the one at `at`.
spec fn is_due(visits: [Visit], at: Int, id: Id) -> Bool {
  any sooner, visit in visits { sooner > at and (visit == :enter(id) or visit == :leave(id)) }
}

// Visits all that can be reached from an entry, through links too. The guesses are the ways back in
// for links that leave the tree.
pub fn Tree.walk(self, from: Id, with_guesses: Bool = true) -> Walk {
  claim result.has_cycle or (result.order.has(from) and @is_ordered(result.order))
  claim every j in 0..result.order.size {
    every i in 0..j { result.order[i] != result.order[j] }
  }

  var order = List<Id>(), has_cycle = false, cycle = List<Id>()
  var is_done = Map<Id, Bool>()
  var visits: List<Visit> = [:enter(from)]
  while visits.pop() is some(visit) {
    invariant every id: Id { order.has(id) == (is_done.get(id) == true) }
    invariant every j in 0..order.size {
      every i in 0..j { order[i] != order[j] }
    }

    invariant every at, waiting in visits {
      if waiting is :leave(id) {
        is_done.get(id) == false and every earlier in 0..at { visits[earlier] != waiting }
      }
    }

    invariant has_cycle or @is_ordered(order)
    invariant has_cycle or order.has(from) or is_due(visits, -1, from)
    invariant has_cycle or every at, waiting in visits {
      if waiting is :leave(id) {
        every next: Id {
          if @is_step(id, next) { order.has(next) or is_due(visits, at, next) }
        }
      }
    }

    match visit {
      :enter(id) => if is_done.get(id) is some(done) {
        if not done and not has_cycle {
          has_cycle = true
          cycle = entered_since(visits, id)
        }
      } else {
        is_done[id] = false
        visits.push(:leave(id))
        visits.append(@successors(id, with_guesses).map(next => Visit.enter(next)))
      }
      :leave(id) => {
        is_done[id] = true
        order.push(id)
      }
    }
  }

  Walk { order, has_cycle, cycle }
}

// Returns the entries that a walk is still inside, from this one down.
fn entered_since(visits: [Visit], first: Id) -> List<Id> {
  start = visits.find(:leave(first)) else panic("the walk is still inside it")
  visits[start..].filter_map(visit => if visit is :leave(id) { some(id) } else { none })
}

// Whether a walk that follows links has to end, whichever way it goes from this entry.
pub spec fn Tree.is_free_of_loops(self, from: Id) -> Bool {
  any order: List<Id> { order.has(from) and @is_ordered(order) }
}

// That's because each step is to an entry that's earlier in the order.
pub proof fn Tree.every_trail_ends(self, order: [Id], trail: [Id]) {
  require @is_ordered(order), trail.size > 0, order.has(trail[0])
  require every at in 1..trail.size { @is_step(trail[at - 1], trail[at]) }
  decreases trail.size
  claim trail.size <= order.size

  if trail.size > 1 and order.find(trail[0]) is some(at) {
    @every_trail_ends(order[..at], trail[1..])
  }
}
