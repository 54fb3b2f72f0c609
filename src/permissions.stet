// Decides whether anyone would lose the right to read or run something. A set of people is written
// as the bits of a mode that let them do both, so everyone is 555 and the owner alone is 500.
import ./tree { Id, Route, Tree, root }

const everyone = 0o555

// An entry that would go and the one that would be seen instead, with who can get to each.
data Handover { lost: Id, had_access: Int, kept: Id, has_access: Int }

// Whether a link along this route would let people read and run all that the duplicate does. The
// route ends at the same contents.
pub fn grants_as_much(within: Tree, route: Route, duplicate: Id) -> Bool {
  audience = who_gets_to(within, duplicate)
  var seen = Set<Handover>()
  var pending: List<Handover> = [
    Handover {
      lost: duplicate,
      had_access: audience,
      kept: end_of(route),
      has_access: audience & who_gets_along(within, route),
    },
  ]

  while pending.pop() is some(next) {
    if not seen.add(next) { continue }

    rights = within.entries[next.lost].mode & everyone
    if (rights & ~within.entries[next.kept].mode) != 0 { return false }
    if (rights & next.had_access & ~next.has_access) != 0 { return false }

    for child in within.children(next.lost) {
      twin = within.child(next.kept, within.name(child)) else panic("twins have the same names")
      before = within.follow(child)
      after = within.follow(twin)
      pending.push(Handover {
        lost: end_of(before),
        had_access: next.had_access
          & who_enters(within, next.lost)
          & who_gets_along(within, before),
        kept: end_of(after),
        has_access: next.has_access & who_enters(within, next.kept) & who_gets_along(within, after),
      })
    }
  }

  true
}

fn end_of(route: Route) -> Id {
  :found(end) = route.end else panic("what has contents can be followed")
  end
}

fn who_enters(within: Tree, folder: Id) -> Int {
  search = within.entries[folder].mode & 0o111
  search | (search << 2)
}

fn who_gets_to(within: Tree, id: Id) -> Int {
  var people = everyone, at = id
  while at != root {
    at = within.parent(at)
    people &= who_enters(within, at)
  }

  people
}

// Nobody has to enter the folder at which a route ends.
fn who_gets_along(within: Tree, route: Route) -> Int {
  var people = everyone
  for at, id in route.passed {
    is_end = at == route.passed.size - 1 and route.end == :found(id)
    if within.is_folder(id) and not is_end { people &= who_enters(within, id) }
  }

  people
}
