// Finds the links that became small files holding a path.
import system
import ./branches { Branches }
import ./decisions { Decision }
import ./draft { Draft, obstacle_at }
import ./findings { Clue, Doubt, Obstacle, Reason }
import ./names
import ./older_links
import ./precedents { Precedent, Precedents, counterparts_of }
import ./tree { Id, Tree }

// The longest target that Linux stores in a link, and a CR LF.
pub const max_size = 4095 + 2

// Returns a file's bytes as text, if they're one line that could be a path.
pub fn as_path_text(bytes: [u8]) -> Text? {
  text = system.decode_file_name(bytes)
  path = without_line_ending(text)
  if path.is_empty() or path.bytes.any(byte => byte < ' ') { none } else { text }
}

// Whether a file with these bytes says no more than a link with this text does.
pub fn holds_path(bytes: [u8], link_text: Str) -> Bool {
  text = as_path_text(bytes) else return false
  names.path_parts(without_line_ending(text)) == names.path_parts(link_text)
}

fn without_line_ending(text: Str) -> Str { text.strip_suffix("\r\n") else text.trim_suffix("\n") }

// A file that could be a path.
data Pointer { id: Id, text: Text, path: Text, parts: List<Text> }

fn pointer_at(within: Tree, id: Id) -> Pointer? {
  :file(file) = within.entries[id].kind else return none
  text = try file.text
  path = without_line_ending(text)
  Pointer { id, text, path, parts: names.path_parts(path) }
}

fn Pointer.link_text(self) -> Text { names.plain_path(@path) }

fn Pointer.doubt(self, within: Tree, obstacle: Obstacle, reason: Reason?) -> Doubt {
  var clues: List<Clue> = [:holds(@path)]
  if reason is some(given) { clues.push(:suggests(given)) }
  Doubt { path: within.path(@id), obstacle, clues }
}

// What a file that could be a path is taken for.
type Verdict =
  | link(Reason)
  | doubt(Obstacle, Reason)
  | text  // It's an ordinary file, though it may be listed if its path leads somewhere.

data Case { pointer: Pointer, verdict: Verdict }

// The bytes of the files that could be paths but won't be rebuilt, and of those among them that the
// older release had as real files.
data OrdinaryTexts { all: Set<Text> = Set(), real: Set<Text> = Set() }

// Links what it can, and returns the doubtful cases.
pub fn link_all(edit draft: Draft, precedents: Precedents, older: Tree) -> Map<Id, Doubt> {
  proved require draft.links.is_empty()
  claim draft.tree.names() == (old draft).tree.names()
  claim every link in draft.links { link.damage is :path_file(_) }

  (weighed, ordinary) = weigh_all(draft, precedents)
  after_climbs = hold_back_climbs(weighed, draft, precedents)
  (cases, supposed) = set_copies_apart(after_climbs, draft.tree, precedents, ordinary)
  var doubts = doubts_among(cases, supposed, precedents, older)
  propose_links(edit draft, cases, supposed, edit doubts)
  doubts
}

// Judges each file that could be a path on its own, by its line or else by its evidence.
fn weigh_all(draft: Draft, precedents: Precedents) -> (List<Case>, OrdinaryTexts) {
  var cases = List<Case>(), ordinary = OrdinaryTexts {}
  for id in 0..draft.tree.entries.size {
    pointer = pointer_at(draft.tree, id) else continue
    evidence = pointer.reason(draft.tree.name(id), precedents.at(id))
    was_real = precedents.was_real(id)
    if was_real { ordinary.real.add(pointer.text) }
    if was_real or evidence is none { ordinary.all.add(pointer.text) }

    verdict: Verdict = match (draft.decisions.about(draft.tree, id), evidence) {
      (some(decision), _) => pointer.verdict_for(pointer.reason_in(decision) else continue)
      (none, none) => :text
      (none, some(reason)) if was_real => :doubt(:was_real, reason)
      (none, some(reason)) => pointer.verdict_for(reason)
    }

    cases.push(Case { pointer, verdict })
  }

  (cases, ordinary)
}

// That its path leads somewhere isn't enough, or a file VERSION would become a link to 3.12.
fn Pointer.reason(self, name: Str, precedent: Precedent?) -> Reason? {
  if precedent is some(:link(older))
      and older.text.starts_with("/") == @path.starts_with("/")
      and names.path_parts(older.text).map(part => names.shape(part))
        == @parts.map(part => names.shape(part)) {
    return older.reason()
  }

  target = try @parts.last()
  if names.shortenings(target).any(short => short == name) { return :shorter_than(target) }

  // People and scripts end a line, and a flattened link seldom does.
  if @path.size < @text.size { return none }
  if target == name and @parts.size > 1 { return :same_name }
  if names.is_alias(name) and names.has_version(target) { return :alias_for(target) }
  if @parts[0] == ".." { :climbs } else { none }
}

// A line outranks all other evidence. Unless it asks for this very path, this is no path file.
fn Pointer.reason_in(self, decision: Decision) -> Reason? {
  if decision.wish == :link(@link_text()) { decision.reason() } else { none }
}

// Where a/.. leads depends on whether `a` was a link, which is just what has been lost.
fn Pointer.verdict_for(self, take reason: Reason) -> Verdict {
  if names.doubles_back(@parts) { :doubt(:doubles_back, reason) } else { :link(reason) }
}

// Doubts each link that climbs out of a branch and so led elsewhere, unless a line asks for it.
fn hold_back_climbs(take cases: List<Case>, draft: Draft, precedents: Precedents) -> List<Case> {
  by_lines = asked_branches(draft, cases)
  for edit case in cases {
    if case.verdict is :link(reason)
        and reason is not :asked(_, _)
        and case.pointer.climbed_elsewhere(draft.tree, precedents.branches, by_lines) {
      case.verdict = :doubt(:climbs_out_of_branch, reason)
    }
  }

  cases
}

// Returns the branches that the decisions ask links for. Their texts may lead through path files.
fn asked_branches(draft: Draft, cases: [Case]) -> Branches {
  var texts = Map<Id, Text>()
  for _, decision in draft.decisions.by_path {
    if decision.wish is :link(text) and draft.tree.is_folder(decision.id) {
      texts[decision.id] = text
    }
  }

  if texts.is_empty() { return Branches.supposing(texts, Tree.new()) }
  Branches.supposing(texts, with_links(draft.tree, cases, (_, _) => true))
}

// A line may lead to a folder that's itself a duplicate branch, by the older release.
fn Pointer.climbed_elsewhere(self, within: Tree, by_older: Branches, by_lines: Branches) -> Bool {
  folder = within.parent(@id)
  levels = @parts.count(name => name == "..")
  by_older.climbed_elsewhere(within, folder, levels)
    or by_lines.climbed_elsewhere(within, folder, levels)
    or by_older.climbed_elsewhere(within, by_lines.original(folder) else folder, levels)
}

// A copy of a file that looks like a path looks like one too, so this takes those for text. It also
// returns the tree with all the links that are left.
fn set_copies_apart(
  take cases: List<Case>,
  within: Tree,
  precedents: Precedents,
  ordinary: OrdinaryTexts,
) -> (List<Case>, Tree) {
  // The way to a copy's original may lead through other path files, but not through another copy.
  partly_linked =
    with_links(within, cases, (pointer, reason) => not pointer.may_be_copy(reason, ordinary))
  for edit case in cases {
    if case.verdict is :link(reason)
        and case.pointer.may_be_copy(reason, ordinary)
        and case.pointer.is_copy(partly_linked, precedents, reason, ordinary) {
      case.verdict = :text
    }
  }

  supposed = with_links(partly_linked, cases, (_, _) => true)
  (cases, supposed)
}

// Whether it has an ordinary file's bytes, and isn't just the link that a line asks for or that the
// older release had.
fn Pointer.may_be_copy(self, reason: Reason, ordinary: OrdinaryTexts) -> Bool {
  if reason is :asked(_, _) { return false }
  if reason is :older_link(_, text) and names.path_parts(text) == @parts { return false }
  ordinary.all.has(@text)
}

// Whether the older release shows that these are a file's bytes, and not a link's text.
fn Pointer.is_copy(
  self,
  within: Tree,
  precedents: Precedents,
  reason: Reason,
  ordinary: OrdinaryTexts,
) -> Bool {
  if reason is not :older_link(_, _) and ordinary.real.has(@text) { return true }

  some(:link(older)) = precedents.at(@id) else return false
  originals = older_links.candidates(within, precedents.versioned, @id, older, other => {
    :found(end) = within.follow(other).end else return false
    end != @id and within.entries[end].kind is :file(file) and file.text == @text
  })

  not originals.is_empty()
}

// Path files lead through one another. This returns the tree as it would be with the chosen links,
// safe or not, which shows where each would end.
fn with_links(take within: Tree, cases: [Case], is_chosen: fn(Pointer, Reason) -> Bool) -> Tree {
  for Case { pointer, verdict } in cases {
    if verdict is :link(reason) and is_chosen(pointer, reason) {
      text = if reason is :asked(_, asked) { asked } else { pointer.path }
      _ = within.replace_kind(pointer.id, :link(text))
    }
  }

  within
}

// Returns the cases that are doubtful before any link is tried.
fn doubts_among(
  cases: [Case],
  supposed: Tree,
  precedents: Precedents,
  older: Tree,
) -> Map<Id, Doubt> {
  var doubts = Map<Id, Doubt>()
  for Case { pointer, verdict } in cases {
    match verdict {
      :doubt(obstacle, reason) => doubts[pointer.id] = pointer.doubt(supposed, obstacle, reason)
      :text if pointer.is_worth_listing(supposed, precedents, older) => {
        doubts[pointer.id] = pointer.doubt(supposed, :path_only, none)
      }
      :text | :link(_) => {}
    }
  }

  doubts
}

// Whether its path leads somewhere, and the older release doesn't show it to be ordinary text.
fn Pointer.is_worth_listing(self, within: Tree, precedents: Precedents, older: Tree) -> Bool {
  :found(target) = within.resolve(within.parent(@id), @path).end else return false
  target != @id and not @looked_like_path_before(precedents, older)
}

// Returns the older release's entries whose text `looked_like_path_before` needs. Each is in the
// place of a file whose path may lead somewhere.
pub fn older_entries_to_read(within: Tree, older: Tree) -> List<Id> {
  var wanted = List<Id>()
  for id in 0..within.entries.size {
    first = (pointer_at(within, id) else continue).parts.first() else ".."
    if first == ".." or within.child(within.parent(id), first) is not none { wanted.push(id) }
  }

  if wanted.is_empty() { [] } else { counterparts_of(wanted, within, older) }
}

// Whether the older release had a file here whose text could also be a path, as VERSION's could.
// Only ask this if the path leads somewhere, since an older file has no text unless
// `older_entries_to_read` chose it.
fn Pointer.looked_like_path_before(self, precedents: Precedents, older: Tree) -> Bool {
  some(:real(before, _)) = precedents.at(@id) else return false
  older.entries[before].kind is :file(file) and file.text is not none
}

// Proposes each link to the draft, and adds those that it refuses to `doubts`.
fn propose_links(
  edit draft: Draft,
  take cases: List<Case>,
  supposed: Tree,
  edit doubts: Map<Id, Doubt>,
) {
  proved require draft.links.is_empty()
  claim draft.tree.names() == (old draft).tree.names()
  claim every link in draft.links { link.damage is :path_file(_) }

  var due = List<(Pointer, Reason)>()
  for case in take cases {
    if case.verdict is :link(reason) { due.push((case.pointer, reason)) }
  }

  // A link takes more hops than any that it leads through, so those are made first.
  due.sort_by(((each, reason)) => (supposed.follow(each.id).hops, turn_for(reason)))
  for (pointer, reason) in due {
    obstacle = match supposed.follow(pointer.id).end {
      :found(target) => draft.link_path_file(pointer.id, pointer.link_text(), target, reason)
      end => obstacle_at(end)
    }

    if obstacle is some(found) { doubts[pointer.id] = pointer.doubt(supposed, found, reason) }
  }
}

// The lines of the decisions go first, in their order.
fn turn_for(reason: Reason) -> Int {
  if reason is :asked(line, _) { line } else { Int.max_value() }
}
