// Finds the links that became full copies of files or folders.
import ./contents { Contents }
import ./draft { Draft }
import ./findings { Clue, Doubt, Obstacle, Reason }
import ./names
import ./tree { Id, Tree, root }

// An entry that another may be a copy of.
data Candidate { id: Id, reason: Reason }

type Verdict = leave | link(Candidate) | doubt(Obstacle, List<Clue>)

// Links what it can, and returns the doubtful cases. `suspects` may be path files, so a name
// doesn't make one a copy.
pub fn link_all(edit draft: Draft, contents: Contents, suspects: Set<Id>) -> Map<Id, Doubt> {
  // One link can settle which original another entry has, so go on until nothing changes.
  loop {
    count = draft.links.size
    doubts = sweep(edit draft, contents, suspects)
    if draft.links.size == count { return doubts }
  }
}

// Works from the top down, so that a duplicate branch becomes one link and not many.
fn sweep(edit draft: Draft, contents: Contents, suspects: Set<Id>) -> Map<Id, Doubt> {
  var doubts = Map<Id, Doubt>()
  var folders: List<Id> = [root]
  while folders.pop() is some(folder) {
    fuller = fuller_names(draft.tree, folder)
    for id in fullest_first(draft.tree, folder) {
      if not draft.tree.is_real(id) or suspects.has(id) { continue }

      candidates = candidates_by_name(draft.tree, id, fuller)
      verdict = judge_by_name(draft.tree, contents, id, candidates)
      if settle(edit draft, contents, id, verdict) is some(doubt) { doubts[id] = doubt }
      if draft.tree.is_folder(id) { folders.push(id) }
    }
  }

  doubts
}

// In this order libblas.so.3 is settled before libblas.so, which may then lead through it.
fn fullest_first(within: Tree, folder: Id) -> List<Id> {
  within.children(folder).sorted_by(id => (names.is_alias(within.name(id)), -within.name(id).size))
}

// For each shortened name, returns the entries in the folder that it's short for.
fn fuller_names(within: Tree, folder: Id) -> Map<Text, List<Id>> {
  var fuller = Map<Text, List<Id>>()
  for id in within.children(folder) {
    for short in names.shortenings(within.name(id)) { fuller.get_or_insert(short, []).push(id) }
  }

  fuller
}

// The likeliest comes first: the next longer name, or for an alias the fullest one.
fn candidates_by_name(within: Tree, id: Id, fuller: Map<Text, List<Id>>) -> List<Candidate> {
  var candidates = List<Candidate>()
  if fuller.get(within.name(id)) is some(siblings) {
    for sibling in siblings.sorted_by(other => within.name(other).size) {
      candidates.push(Candidate { id: sibling, reason: :shorter_than(within.name(sibling)) })
    }
  } else if names.is_alias(within.name(id)) {
    for sibling in fullest_first(within, within.parent(id)) {
      if names.has_version(within.name(sibling)) {
        candidates.push(Candidate { id: sibling, reason: :alias_for(within.name(sibling)) })
      }
    }
  }

  // A name that's already a link to this entry shows that this is the original.
  candidates.filter(each => within.follow(each.id).end is :found(end) and end != id)
}

fn judge_by_name(within: Tree, contents: Contents, id: Id, candidates: [Candidate]) -> Verdict {
  twins = candidates.filter(each => contents.are_same(id, each.id))
  best = twins.first() else {
    // An alias that matches none of the versions is just a name.
    versions = candidates.filter(each => each.reason is :shorter_than(_))
    if versions.is_empty() { return :leave }
    return :doubt(:other_bytes, clues_for(within, contents, id, versions))
  }

  if not contents.has_bytes(id) {
    return :doubt(:no_bytes, clues_for(within, contents, id, twins))
  }

  original = within.follow(best.id).end
  if twins.any(each => within.follow(each.id).end != original) {
    return :doubt(:several_originals, clues_for(within, contents, id, twins))
  }

  :link(best)
}

fn clues_for(within: Tree, contents: Contents, id: Id, candidates: [Candidate]) -> List<Clue> {
  var clues = List<Clue>()
  for candidate in candidates {
    path = within.path(candidate.id)
    clues.push(:suggests(candidate.reason))
    clues.push(if contents.are_same(id, candidate.id) { :same_bytes(path) } else { :differs(path) })
  }

  clues
}

// Acts on a verdict, and returns the doubt that's left.
fn settle(edit draft: Draft, contents: Contents, id: Id, verdict: Verdict) -> Doubt? {
  match verdict {
    :leave => none
    :doubt(obstacle, clues) => Doubt { path: draft.tree.path(id), obstacle, clues }
    :link(candidate) => {
      obstacle = try draft.link_copy(id, candidate.id, contents, candidate.reason)
      clues = clues_for(draft.tree, contents, id, [candidate])
      Doubt { path: draft.tree.path(id), obstacle, clues }
    }
  }
}

// Returns the groups of real entries that still have the same contents. It doesn't look into a
// folder that repeats an earlier one, where everything would match again.
pub fn remaining_twins(within: Tree, contents: Contents) -> List<List<Id>> {
  var groups = Map<Size, List<Id>>()
  var pending = within.children(root).reversed()
  while pending.pop() is some(id) {
    if within.is_real(id) and contents.at(id) is some(content) and content.has_bytes {
      edit group = groups.get_or_insert(content.number, [])
      group.push(id)
      if group.size > 1 { continue }
    }

    pending.append(within.children(id).reversed())
  }

  groups.values().filter(group => group.size > 1)
}
