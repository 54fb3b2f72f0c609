// Finds the links that became full copies of files or folders.
import ./choices { Candidate, Verdict, choose, clues_for, judge_by_link_text, leads_elsewhere }
import ./contents { Contents }
import ./decisions { Decision, Decisions }
import ./draft { Draft }
import ./evidence { are_justified, is_evidence }
import ./findings { Doubt }
import ./names
import ./older_links
import ./places { folder_of, name_of }
import ./precedents { Precedents }
import ./tree { Id, Tree, root }

// Whether the names alone give a true reason to link the entry to this candidate.
spec fn is_named_for(entry_names: [Text], id: Id, candidate: Candidate) -> Bool {
  entry_names.get(id) is some(name) and is_evidence(candidate.reason, name, candidate.text, none)
}

spec fn is_backed(
  entry_names: [Text],
  precedents: Precedents,
  id: Id,
  candidate: Candidate,
) -> Bool {
  entry_names.get(id) is some(name)
    and is_evidence(candidate.reason, name, candidate.text, precedents.of_entry(id))
    and precedents.of_entry(id) is not some(:real(_, _))
}

spec fn are_fuller(fuller: Map<Text, List<Id>>, entry_names: [Text]) -> Bool {
  every short, ids in fuller {
    every id in ids {
      entry_names.get(id) is some(name) and names.is_short_for(short, name)
    }
  }
}

// Links what it can, and returns the doubtful cases. `suspects` may be path files, so a name
// doesn't make one a copy.
pub fn link_all(
  edit draft: Draft,
  contents: Contents,
  precedents: Precedents,
  suspects: Set<Id>,
) -> Map<Id, Doubt> {
  proved require are_justified(draft.links, draft.tree.names(), precedents)
  claim draft.tree.names() == (old draft).tree.names()
  claim are_justified(draft.links, draft.tree.names(), precedents)

  // One link can settle which original another entry has, so go on until nothing changes.
  var refusals = Map<Id, Doubt>()
  loop {
    count = draft.links.size
    link_asked(edit draft, contents, edit refusals)
    if draft.links.size > count { continue }

    doubts = sweep(edit draft, contents, precedents, suspects)
    if draft.links.size > count { continue }

    for id, doubt in doubts { refusals[id] = doubt }
    return refusals
  }
}

// Tries the links that the decisions ask for, in their order. A line keeps its first refusal, since
// a later one may only be due to a link that was inferred in the meantime.
fn link_asked(edit draft: Draft, contents: Contents, edit refusals: Map<Id, Doubt>) {
  claim draft.tree.names() == (old draft).tree.names()
  claim every link in draft.links { (old draft).links.has(link) or link.reason is :asked(_, _) }

  for Decision { line, id, wish } in draft.decisions.by_path.values() {
    :link(text) = wish else continue
    if not draft.tree.is_real(id) { continue }

    verdict = judge_by_line(draft.tree, contents, id, line, text)
    if settle(edit draft, contents, id, verdict) is some(doubt) {
      _ = refusals.get_or_insert(id, doubt)
    }
  }
}

// A line is judged as an older link is, but its text is never rewritten.
fn judge_by_line(within: Tree, contents: Contents, id: Id, line: Int, text: Str) -> Verdict {
  claim if result is :link(chosen) { chosen.reason is :asked(_, _) }

  if names.doubles_back(names.path_parts(text)) { return :doubt(:doubles_back, []) }

  var candidates = List<Candidate>()
  if not text.starts_with("/")
      and within.resolve(within.parent(id), folder_of(text)).end is :found(folder)
      and within.child(folder, name_of(text)) is some(target)
      and leads_elsewhere(within, target, id) {
    candidates.push(Candidate { id: target, text, reason: :asked(line, text) })
  }

  judge_by_link_text(within, contents, id, text, candidates)
}

// Works from the top down, so that a duplicate branch becomes one link and not many.
fn sweep(
  edit draft: Draft,
  contents: Contents,
  precedents: Precedents,
  suspects: Set<Id>,
) -> Map<Id, Doubt> {
  proved require are_justified(draft.links, draft.tree.names(), precedents)
  claim draft.tree.names() == (old draft).tree.names()
  claim are_justified(draft.links, draft.tree.names(), precedents)

  var doubts = Map<Id, Doubt>()
  var folders: List<Id> = [root]
  while folders.pop() is some(folder) {
    fuller = fuller_names(draft.tree, folder)
    for id in fullest_first(draft.tree, folder) {
      invariant draft.tree.names() == (old draft).tree.names()
      invariant are_justified(draft.links, draft.tree.names(), precedents)

      if not draft.tree.is_real(id) { continue }
      if draft.is_decided(id) {
        if draft.tree.is_folder(id) { folders.push(id) }
        continue
      }

      candidates = candidates_by_name(draft.tree, id, fuller)
      by_name = judge_by_name(draft.tree, contents, id, candidates)
      verdict =
        weigh(draft.tree, contents, precedents, id, if suspects.has(id) { :leave } else { by_name })
      if settle(edit draft, contents, id, verdict) is some(doubt) { doubts[id] = doubt }
      if draft.tree.is_folder(id) { folders.push(id) }
    }
  }

  doubts
}

// In this order libblas.so.3 is settled before libblas.so, which may then lead through it.
fn fullest_first(within: Tree, folder: Id) -> List<Id> {
  claim every id in result { id != root }

  within.children(folder).sorted_by(id => (names.is_alias(within.name(id)), -within.name(id).size))
}

// For each shortened name, returns the entries in the folder that it's short for.
fn fuller_names(within: Tree, folder: Id) -> Map<Text, List<Id>> {
  claim are_fuller(result, within.names())

  var fuller = Map<Text, List<Id>>()
  for id in within.children(folder) {
    invariant are_fuller(fuller, within.names())

    for short in names.shortenings(within.name(id)) {
      invariant are_fuller(fuller, within.names())

      fuller.get_or_insert(short, []).push(id)
    }
  }

  fuller
}

// The likeliest comes first: the next longer name, or for an alias the fullest one.
fn candidates_by_name(within: Tree, id: Id, fuller: Map<Text, List<Id>>) -> List<Candidate> {
  proved require are_fuller(fuller, within.names())
  claim every candidate in result { is_named_for(within.names(), id, candidate) }

  var candidates = List<Candidate>()
  if fuller.get(within.name(id)) is some(siblings) {
    for sibling in siblings.sorted_by(other => within.name(other).size) {
      candidates.push(Candidate {
        id: sibling,
        text: within.name(sibling),
        reason: :shorter_than(within.name(sibling)),
      })
    }
  } else if names.is_alias(within.name(id)) {
    for sibling in fullest_first(within, within.parent(id)) {
      if names.has_version(within.name(sibling)) {
        candidates.push(Candidate {
          id: sibling,
          text: within.name(sibling),
          reason: :alias_for(within.name(sibling)),
        })
      }
    }
  }

  candidates.filter(each => leads_elsewhere(within, each.id, id))
}

fn judge_by_name(within: Tree, contents: Contents, id: Id, candidates: [Candidate]) -> Verdict {
  claim if result is :link(chosen) { candidates.has(chosen) }

  twins = candidates.filter(each => contents.are_same(id, each.id))
  if twins.is_empty() {
    // An alias that matches none of the versions is just a name.
    versions = candidates.filter(each => each.reason is :shorter_than(_))
    if versions.is_empty() { return :leave }
    return :doubt(:other_bytes, clues_for(within, contents, id, versions))
  }

  if not contents.has_bytes(id) {
    return :doubt(:no_bytes, clues_for(within, contents, id, twins))
  }

  choose(within, contents, id, twins)
}

// Weighs what the name says against what the older release had.
fn weigh(
  within: Tree,
  contents: Contents,
  precedents: Precedents,
  id: Id,
  take by_name: Verdict,
) -> Verdict {
  proved require if by_name is :link(chosen) { is_named_for(within.names(), id, chosen) }
  claim if result is :link(chosen) { is_backed(within.names(), precedents, id, chosen) }

  match precedents.at(id) {
    none => by_name
    some(:real(_, _)) => match by_name {
      :link(candidate) => :doubt(:was_real, clues_for(within, contents, id, [candidate]))
      :doubt(_, _) | :leave => :leave
    }
    some(:link(older)) => {
      by_older = older_links.judge(within, contents, precedents.versioned, id, older, by_name)
      match (by_older, by_name) {
        (:link(candidate), _) | (_, :link(candidate)) => :link(candidate)
        (:doubt(obstacle, clues), :doubt(_, more)) => :doubt(obstacle, clues + more)
        (verdict, _) => verdict
      }
    }
  }
}

// Acts on a verdict, and returns the doubt that's left.
fn settle(edit draft: Draft, contents: Contents, id: Id, verdict: Verdict) -> Doubt? {
  match verdict {
    :leave => none
    :doubt(obstacle, clues) => Doubt { path: draft.tree.path(id), obstacle, clues }
    :link(candidate) => {
      obstacle = try draft.link_copy(id, candidate.text, contents, candidate.reason)
      clues = clues_for(draft.tree, contents, id, [candidate])
      Doubt { path: draft.tree.path(id), obstacle, clues }
    }
  }
}

// Returns the groups of real entries that still have the same contents. In a folder that repeats an
// earlier one, everything would match again, so it leaves out what has a real counterpart there.
pub fn remaining_twins(
  within: Tree,
  contents: Contents,
  precedents: Precedents,
  decisions: Decisions,
) -> List<List<Id>> {
  var groups = Map<Size, List<Id>>(), were_real = Set<Size>()
  var pending: List<(Id, Id?)> = [(root, none)]
  while pending.pop() is some((id, counterpart)) {
    if not within.is_real(id) { continue }

    var repeated = counterpart
    if repeated is none and contents.at(id) is some(content) and content.has_bytes {
      edit group = groups.get_or_insert(content.number, [])

      // Two folders that were both real won't be listed, so they can't speak for what's in them.
      // One that a line names can, as a listed one does.
      is_its_own = precedents.was_real(id)
        and decisions.about(within, id) is none
        and not were_real.add(content.number)
      if not is_its_own { repeated = group.first() }
      group.push(id)
    }

    for child in reverse within.children(id) {
      pending.push((child, real_child(within, repeated, within.name(child))))
    }
  }

  groups.values().filter(group => group.size > 1)
}

fn real_child(within: Tree, folder: Id?, name: Str) -> Id? {
  child = try within.child(try folder, name)
  if within.is_real(child) { child } else { none }
}
