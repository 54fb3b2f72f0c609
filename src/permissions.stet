// Decides whether anyone would lose the right to read or run something, or run it with other
// rights. A set of people is written as the bits of a mode that let them do both, so everyone is
// 555 and the owner alone is 500. Who those bits stand for depends on an Owner, which is always the
// copy's.
import ./findings { Obstacle }
import ./tree { Entry, Id, Owner, Route, Tree, root }

const everyone = 0o555
const setuid_and_setgid = 0o6000

// An entry that would go and the one that would be seen instead. `had_access` has all who may get
// to the first, and `has_access` those whom no further folder on the way to the second would stop.
data Handover { lost: Id, had_access: Int, kept: Id, has_access: Int }

// Linux gives a person the rights at this place in the mode.
spec fn place_for(owner: Owner, user: Int, groups: [Int]) -> Int {
  if user == owner.user { 6 } else if groups.has(owner.group) { 3 } else { 0 }
}

spec fn reads_and_runs_as_much(had: Int, had_at: Int, has: Int, has_at: Int) -> Bool {
  opaque
  ((had >> had_at) & 5 & ~(has >> has_at)) == 0
}

spec fn locks_nobody_out(lost: Entry, kept: Entry) -> Bool {
  opaque
  every user: Int {
    every groups: List<Int> {
      reads_and_runs_as_much(
        lost.mode,
        place_for(lost.owner, user, groups),
        kept.mode,
        place_for(kept.owner, user, groups),
      )
    }
  }
}

// The user and the group that a file takes on when it's run.
spec fn runs_as(entry: Entry) -> (Int?, Int?) {
  (
    if (entry.mode & 0o4000) != 0 { some(entry.owner.user) } else { none },
    if (entry.mode & 0o2000) != 0 { some(entry.owner.group) } else { none },
  )
}

// This is about two entries' own modes and owners, and not the folders on the way to them.
pub spec fn keeps_own_rights(lost: Entry, kept: Entry) -> Bool {
  locks_nobody_out(lost, kept) and (lost.kind is :folder or runs_as(lost) == runs_as(kept))
}

// Says how anyone's rights would change, if a link along this route took the duplicate's place. The
// route ends at the same contents.
pub fn obstacle_to_link(within: Tree, route: Route, duplicate: Id) -> Obstacle? {
  claim if result is none and route.end is :found(original) {
    original < within.entries.size
      and keeps_own_rights(within.entries[duplicate], within.entries[original])
  }

  above = folders_above(within, duplicate)
  further = folders_along(within, route).filter(id => not above.has(id))
  owner = within.entries[duplicate].owner
  var seen = Set<Handover>(), obstacle: Obstacle? = none
  first = Handover {
    lost: duplicate,
    had_access: who_may_pass(within, above, owner),
    kept: end_of(route),
    has_access: who_surely_passes(within, further, owner),
  }

  var pending: List<Handover> = [first]
  while pending.pop() is some(next) {
    invariant obstacle is not none or every done in seen {
      keeps_own_rights(within.entries[done.lost], within.entries[done.kept])
    }

    invariant seen.has(first) or pending.has(first)

    if not seen.add(next) { continue }

    lost = within.entries[next.lost]
    kept = within.entries[next.kept]
    if not allows_as_much(lost, kept) { return :fewer_permissions }
    if (lost.mode & next.had_access & ~next.has_access) != 0 { return :fewer_permissions }
    if not within.is_folder(next.lost) {
      if not run_alike(lost, kept) { obstacle = :other_rights }
      continue
    }

    // Whoever got into the lost folder gets into the kept one, so only further folders can stop
    // them.
    inside = next.had_access & who_enters(lost.mode)
    var entered = Set.of(above)
    entered.extend(folders_above(within, next.lost) + [next.lost])
    for child in within.children(next.lost) {
      twin = within.child(next.kept, within.name(child)) else panic("twins have the same names")
      before = within.follow(child)
      after = within.follow(twin)
      old_way = folders_along(within, before)
      new_way =
        folders_along(within, after).filter(id => not entered.has(id) and not old_way.has(id))
      child_owner = within.entries[end_of(before)].owner
      pending.push(Handover {
        lost: end_of(before),
        had_access: regrouped(inside, lost.owner, child_owner)
          & who_may_pass(within, old_way, child_owner),
        kept: end_of(after),
        has_access: who_surely_passes(within, new_way, child_owner),
      })
    }
  }

  obstacle
}

fn allows_as_much(lost: Entry, kept: Entry) -> Bool {
  claim if result { locks_nobody_out(lost, kept) }

  is_enough = (lost.mode & everyone & ~granted_by(kept, lost.owner)) == 0
  prove every i in 0..3 {
    every j in 0..3 {
      if is_enough and (i == j or lost.owner != kept.owner) {
        reads_and_runs_as_much(lost.mode, 3 * i, kept.mode, 3 * j)
      }
    }
  } by bits

  is_enough
}

fn run_alike(one: Entry, other: Entry) -> Bool {
  claim if result { runs_as(one) == runs_as(other) }

  bits = one.mode & setuid_and_setgid
  bits == (other.mode & setuid_and_setgid) and (bits == 0 or one.owner == other.owner)
}

// An entry with another owner or group only counts as allowing what it allows everyone.
fn granted_by(entry: Entry, owner: Owner) -> Int {
  mode = entry.mode
  if entry.owner == owner { mode } else { (mode & (mode >> 3) & (mode >> 6) & 7) * 0o111 }
}

// Rewrites a set of people for another Owner. Anyone may be in any group, so it can only grow.
fn regrouped(people: Int, from: Owner, to: Owner) -> Int {
  user = (people >> 6) & 7
  group = (people >> 3) & 7
  others = people & 7
  (members, outsiders) = if from.group == to.group {
    (group, others)
  } else {
    (group | others, group | others)
  }

  if from.user == to.user { return (user << 6) | (members << 3) | outsiders }
  ((group | others) << 6) | ((members | user) << 3) | outsiders | user
}

fn end_of(route: Route) -> Id {
  :found(end) = route.end else panic("what has contents can be followed")
  end
}

fn who_enters(mode: Int) -> Int {
  search = mode & 0o111
  search | (search << 2)
}

fn who_may_pass(within: Tree, folders: [Id], owner: Owner) -> Int {
  var people = everyone
  for id in folders {
    folder = within.entries[id]
    people &= regrouped(who_enters(folder.mode), folder.owner, owner)
  }

  people
}

fn who_surely_passes(within: Tree, folders: [Id], owner: Owner) -> Int {
  var people = everyone
  for id in folders { people &= who_enters(granted_by(within.entries[id], owner)) }
  people
}

fn folders_above(within: Tree, id: Id) -> List<Id> {
  var folders = List<Id>(), at = id
  while at != root {
    at = within.parent(at)
    folders.push(at)
  }

  folders
}

// Nobody has to enter the folder at which a route ends.
fn folders_along(within: Tree, route: Route) -> List<Id> {
  var folders = List<Id>()
  for at, id in route.passed {
    is_end = at == route.passed.size - 1 and route.end == :found(id)
    if within.is_folder(id) and not is_end { folders.push(id) }
  }

  folders
}
