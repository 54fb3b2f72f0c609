// Chooses a copy's original among the candidates that its name, a line or an older link suggests.
import ./contents { Contents }
import ./draft { obstacle_at }
import ./findings { Clue, Obstacle, Reason }
import ./names
import ./tree { Id, Tree }

// In a folder of many versions each can be a candidate for every other, so a case only lists the
// likeliest.
const max_listed = 10

// An entry that another may be a copy of, and the text for a link to it. One that's preferred wins
// a tie.
pub data Candidate { id: Id, text: Text, reason: Reason, is_preferred: Bool = false }

pub type Verdict = leave | link(Candidate) | doubt(Obstacle, List<Clue>)

// A name that's already a link to this entry shows that this is the original.
pub fn leads_elsewhere(within: Tree, candidate: Id, id: Id) -> Bool {
  within.follow(candidate).end is :found(end) and end != id
}

// The candidates are what the text may name.
pub fn judge_by_link_text(
  within: Tree,
  contents: Contents,
  id: Id,
  text: Str,
  candidates: [Candidate],
) -> Verdict {
  claim if result is :link(chosen) { candidates.has(chosen) }

  if candidates.is_empty() {
    end = within.resolve(within.parent(id), text).end
    if end is :found(_) and names.doubles_back(names.path_parts(text)) {
      return :doubt(:doubles_back, [])
    }

    // What's found is this entry, or above it.
    return :doubt(obstacle_at(end) else :would_loop, [])
  }

  twins = candidates.filter(each => contents.are_same(id, each.id))
  if twins.is_empty() {
    return :doubt(:other_bytes, clues_for(within, contents, id, candidates))
  }

  if twins[0].is_preferred { :link(twins[0]) } else { choose(within, contents, id, twins) }
}

// Picks the first of the twins, unless they're separate files and so any could be the original.
pub fn choose(within: Tree, contents: Contents, id: Id, twins: [Candidate]) -> Verdict {
  require not twins.is_empty()

  original = within.follow(twins[0].id).end
  if twins.any(each => within.follow(each.id).end != original) {
    return :doubt(:several_originals, clues_for(within, contents, id, twins))
  }

  :link(twins[0])
}

pub fn clues_for(within: Tree, contents: Contents, id: Id, candidates: [Candidate]) -> List<Clue> {
  var clues = List<Clue>()
  for candidate in candidates.first_items(max_listed) {
    // An older link gives all of its candidates the same reason.
    if clues.first() != :suggests(candidate.reason) { clues.push(:suggests(candidate.reason)) }
    clues.push(compare(within, contents, id, candidate.id))
  }

  if candidates.size > max_listed { clues.push(:more_candidates(candidates.size - max_listed)) }
  clues
}

fn compare(within: Tree, contents: Contents, id: Id, other: Id) -> Clue {
  path = within.path(other)
  if contents.at(id) is none or contents.at(other) is none { return :incomparable(path) }
  if contents.are_same(id, other) { :same_bytes(path) } else { :differs(path) }
}
