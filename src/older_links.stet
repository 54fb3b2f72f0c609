// Reads an older link from the entry that's in its place: what it may name now, and which of those
// is the entry's original.
import ./choices { Candidate, Verdict, clues_for, judge_by_link_text, leads_elsewhere }
import ./contents { Contents }
import ./names
import ./precedents { OlderLink, Versioned }
import ./tree { Id, Tree, root }

spec fn cites(candidate: Candidate, older: OlderLink) -> Bool {
  candidate.reason is :older_link(path, text) and path == older.path and text == older.text
}

spec fn all_cite(found: [Candidate], older: OlderLink) -> Bool {
  every candidate in found { cites(candidate, older) }
}

// Says what the older link makes of the entry. `by_name` is what the names alone make of it.
pub fn judge(
  within: Tree,
  contents: Contents,
  versioned: Versioned,
  id: Id,
  older: OlderLink,
  by_name: Verdict,
) -> Verdict {
  require id < within.entries.size
  claim if result is :link(chosen) { cites(chosen, older) }

  path = older.path_to_target() else return :doubt(:would_leave, [])

  // Thousands of versions may fit a text, and those with other contents are only needed as clues.
  var fitting = candidates(within, versioned, id, older, other => contents.are_same(id, other))
  if not fitting.any(twin => leads_elsewhere(within, twin.id, id)) {
    fitting = candidates(within, versioned, id, older, _ => true)
  }

  others = fitting.filter(each => leads_elsewhere(within, each.id, id))
  verdict = judge_by_link_text(within, contents, id, path, others)
  if older.is_renumbered and verdict is :link(first) {
    return choose_for_new_version(within, contents, id, fitting, first, by_name)
  }

  verdict
}

// Returns the other wanted entries that the older link may name now. The likeliest comes first.
pub fn candidates(
  within: Tree,
  versioned: Versioned,
  id: Id,
  older: OlderLink,
  is_wanted: fn(Id) -> Bool,
) -> List<Candidate> {
  claim all_cite(result, older)

  if older.is_renumbered {
    return candidates_for_new_version(within, versioned, id, older, is_wanted)
  }

  search(within, versioned, id, older, is_wanted, (folder, name) => {
    if versioned.closest(within, folder, name) is some(only) { [only] } else { [] }
  })
}

// This and the next function are the rule for a new version. Its older link was about the previous
// one, so any version of each folder on the way will do, and the older text gets no preference.
fn candidates_for_new_version(
  within: Tree,
  versioned: Versioned,
  id: Id,
  older: OlderLink,
  is_wanted: fn(Id) -> Bool,
) -> List<Candidate> {
  claim all_cite(result, older)

  var found = search(within, versioned, id, older, is_wanted, (folder, name) => {
    var versions = versioned.all_like(within, folder, name)
    versions.sort_by_int(version => within.follow(version).hops)
    versions
  })

  for edit candidate in found { candidate.is_preferred = false }

  // Where an old version is only a link to the new one, the new one comes first.
  found.sort_by_int(candidate => within.follow(candidate.id).hops)
  found
}

// `first` is the likeliest of the twins that lead elsewhere, which are all one file.
fn choose_for_new_version(
  within: Tree,
  contents: Contents,
  id: Id,
  fitting: [Candidate],
  first: Candidate,
  by_name: Verdict,
) -> Verdict {
  // If a new version is already a link to this entry, that's no reason to pick the previous one.
  if fitting.any(each => within.follow(each.id).end == :found(id)) {
    twins = fitting.filter(each => contents.are_same(id, each.id))
    return :doubt(:several_originals, clues_for(within, contents, id, twins))
  }

  // The names know best what to call that file.
  :link(named) = by_name else return :link(first)
  :link(fitting.first_where(each => each.id == named.id) else first)
}

// Follows the older link's way to any version of its last name. `folders_for` says which of a
// folder's entries may stand for each name before that.
fn search(
  within: Tree,
  versioned: Versioned,
  id: Id,
  older: OlderLink,
  is_wanted: fn(Id) -> Bool,
  folders_for: fn(Id, Str) -> List<Id>,
) -> List<Candidate> {
  claim all_cite(result, older)

  parts = names.path_parts(older.path_to_target() else return [])
  last = parts.last() else return []

  // The folders that may have been reached so far, each with the likeliest way there.
  var ways = Map<Id, Text>.of_pairs([(within.parent(id), "")])
  for name in parts[..parts.size - 1] { ways = ways_on(within, ways, name, folders_for) }

  is_direct = not names.doubles_back(names.path_parts(older.text))
  can_follow_text = is_direct and older.way is :as_written
  exact = parts.join("/")
  var found = List<Candidate>()
  for folder, way in ways {
    for other in versioned.all_like(within, folder, last) {
      if other == id or not is_wanted(other) { continue }

      path = way + within.name(other)
      is_preferred = is_direct and path == exact
      text = if can_follow_text { path } else { within.link_text(id, other) }
      found.push(Candidate { id: other, text, reason: older.reason(), is_preferred })
    }
  }

  found
}

// Takes each way one name further.
fn ways_on(
  within: Tree,
  ways: Map<Id, Text>,
  name: Str,
  folders_for: fn(Id, Str) -> List<Id>,
) -> Map<Id, Text> {
  var further = Map<Id, Text>()
  for folder, way in ways {
    if name == ".." {
      if folder != root { further[within.parent(folder)] = "{way}../" }
      continue
    }

    for next in folders_for(folder, name) {
      if within.follow(next).end is :found(reached) and within.is_folder(reached) {
        _ = further.get_or_insert(reached, "{way}{within.name(next)}/")
      }
    }
  }

  further
}
