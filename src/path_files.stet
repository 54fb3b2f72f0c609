// Finds the links that became small files holding a path.
import system
import ./branches { Branches }
import ./draft { Draft, obstacle_at }
import ./findings { Clue, Doubt, Obstacle, Reason }
import ./names
import ./older_links
import ./precedents { Precedent, Precedents, counterparts_of }
import ./tree { Id, Tree }

// The longest target that Linux stores in a link, and a CR LF.
pub const max_size = 4095 + 2

// Returns a file's bytes as text, if they're one line that could be a path.
pub fn as_path_text(bytes: [u8]) -> Text? {
  text = system.decode_file_name(bytes)
  path = without_line_ending(text)
  if path.is_empty() or path.bytes.any(byte => byte < ' ') { none } else { text }
}

// Whether a file with these bytes says no more than a link with this text does.
pub fn holds_path(bytes: [u8], link_text: Str) -> Bool {
  text = as_path_text(bytes) else return false
  names.path_parts(without_line_ending(text)) == names.path_parts(link_text)
}

fn without_line_ending(text: Str) -> Str { text.strip_suffix("\r\n") else text.trim_suffix("\n") }

// A file that could be a path.
data Pointer { id: Id, text: Text, path: Text, parts: List<Text> }

fn pointer_at(within: Tree, id: Id) -> Pointer? {
  :file(file) = within.entries[id].kind else return none
  text = try file.text
  path = without_line_ending(text)
  Pointer { id, text, path, parts: names.path_parts(path) }
}

fn Pointer.link_text(self) -> Text { names.plain_path(@path) }

fn Pointer.suppose_link(self, edit within: Tree, reason: Reason) {
  _ = within.replace_kind(@id, :link(if reason is :asked(_, text) { text } else { @path }))
}

// A line may lead to a folder that's itself a duplicate branch, by the older release.
fn Pointer.climbed_elsewhere(self, within: Tree, by_older: Branches, by_lines: Branches) -> Bool {
  folder = within.parent(@id)
  levels = @parts.count(name => name == "..")
  by_older.climbed_elsewhere(within, folder, levels)
    or by_lines.climbed_elsewhere(within, folder, levels)
    or by_older.climbed_elsewhere(within, by_lines.original(folder) else folder, levels)
}

// Returns the branches that the decisions ask links for. Their texts may lead through path files.
fn asked_branches(draft: Draft, path_files: [(Pointer, Reason)]) -> Branches {
  var texts = Map<Id, Text>()
  for _, decision in draft.decisions.by_path {
    if decision.wish is :link(text) and draft.tree.is_folder(decision.id) {
      texts[decision.id] = text
    }
  }

  if texts.is_empty() { return Branches.supposing(texts, Tree.new()) }

  var supposed = copy draft.tree
  for (pointer, reason) in path_files { pointer.suppose_link(edit supposed, reason) }
  Branches.supposing(texts, supposed)
}

// That its path leads somewhere isn't enough, or a file VERSION would become a link to 3.12.
fn Pointer.reason(self, name: Str, precedent: Precedent?) -> Reason? {
  if precedent is some(:link(older))
      and older.text.starts_with("/") == @path.starts_with("/")
      and names.path_parts(older.text).map(part => names.shape(part))
        == @parts.map(part => names.shape(part)) {
    return older.reason()
  }

  target = try @parts.last()
  if names.shortenings(target).any(short => short == name) { return :shorter_than(target) }

  // People and scripts end a line, and a flattened link seldom does.
  if @path.size < @text.size { return none }
  if target == name and @parts.size > 1 { return :same_name }
  if names.is_alias(name) and names.has_version(target) { return :alias_for(target) }
  if @parts[0] == ".." { :climbs } else { none }
}

fn Pointer.doubt(self, within: Tree, obstacle: Obstacle, reason: Reason?) -> Doubt {
  var clues: List<Clue> = [:holds(@path)]
  if reason is some(given) { clues.push(:suggests(given)) }
  Doubt { path: within.path(@id), obstacle, clues }
}

// The bytes of the files that could be paths but won't be rebuilt, and of those among them that the
// older release had as real files.
data OrdinaryTexts { all: Set<Text> = Set(), real: Set<Text> = Set() }

// Whether it has an ordinary file's bytes, and isn't just the link that a line asks for or that the
// older release had.
fn Pointer.may_be_copy(self, reason: Reason, ordinary: OrdinaryTexts) -> Bool {
  if reason is :asked(_, _) { return false }
  if reason is :older_link(_, text) and names.path_parts(text) == @parts { return false }
  ordinary.all.has(@text)
}

// Whether the older release shows that these are a file's bytes, and not a link's text.
fn Pointer.is_copy(
  self,
  within: Tree,
  precedents: Precedents,
  reason: Reason,
  ordinary: OrdinaryTexts,
) -> Bool {
  if reason is not :older_link(_, _) and ordinary.real.has(@text) { return true }

  some(:link(older)) = precedents.at(@id) else return false
  originals = older_links.candidates(within, precedents.versioned, @id, older, other => {
    :found(end) = within.follow(other).end else return false
    end != @id and within.entries[end].kind is :file(file) and file.text == @text
  })

  not originals.is_empty()
}

// Returns the older release's entries whose text `looked_like_path_before` needs. Each is in the
// place of a file whose path may lead somewhere.
pub fn older_entries_to_read(within: Tree, older: Tree) -> List<Id> {
  var wanted = List<Id>()
  for id in 0..within.entries.size {
    first = (pointer_at(within, id) else continue).parts.first() else ".."
    if first == ".." or within.child(within.parent(id), first) is not none { wanted.push(id) }
  }

  if wanted.is_empty() { [] } else { counterparts_of(wanted, within, older) }
}

// Whether the older release had a file here whose text could also be a path, as VERSION's could.
// Only ask this if the path leads somewhere, since an older file has no text unless
// `older_entries_to_read` chose it.
fn Pointer.looked_like_path_before(self, precedents: Precedents, older: Tree) -> Bool {
  some(:real(before, _)) = precedents.at(@id) else return false
  older.entries[before].kind is :file(file) and file.text is not none
}

// The lines of the decisions go first, in their order.
fn turn_for(reason: Reason) -> Int {
  if reason is :asked(line, _) { line } else { Int.max_value() }
}

// Links what it can, and returns the doubtful cases.
pub fn link_all(edit draft: Draft, precedents: Precedents, older: Tree) -> Map<Id, Doubt> {
  proved require draft.links.is_empty()
  claim draft.tree.names() == (old draft).tree.names()
  claim every link in draft.links { link.damage is :path_file(_) }

  var doubts = Map<Id, Doubt>()
  var likely = List<(Pointer, Reason)>(), unlikely = List<Pointer>()
  var ordinary = OrdinaryTexts {}
  for id in 0..draft.tree.entries.size {
    pointer = pointer_at(draft.tree, id) else continue
    evidence = pointer.reason(draft.tree.name(id), precedents.at(id))
    if precedents.was_real(id) { ordinary.real.add(pointer.text) }
    if precedents.was_real(id) or evidence is none { ordinary.all.add(pointer.text) }

    // A line outranks all other evidence. Unless it asks for this very path, this is no path file.
    if draft.decisions.about(draft.tree, id) is some(decision) {
      if decision.reason() is some(reason) and decision.wish == :link(pointer.link_text()) {
        if names.doubles_back(pointer.parts) {
          doubts[id] = pointer.doubt(draft.tree, :doubles_back, reason)
        } else {
          likely.push((pointer, reason))
        }
      }

      continue
    }

    match evidence {
      none => unlikely.push(pointer)
      some(reason) if precedents.was_real(id) => {
        doubts[id] = pointer.doubt(draft.tree, :was_real, reason)
      }
      // Where a/.. leads depends on whether `a` was a link, which is just what has been lost.
      some(reason) if names.doubles_back(pointer.parts) => {
        doubts[id] = pointer.doubt(draft.tree, :doubles_back, reason)
      }
      some(reason) => likely.push((pointer, reason))
    }
  }

  by_lines = asked_branches(draft, likely)
  for (pointer, reason) in likely {
    if reason is not :asked(_, _)
        and pointer.climbed_elsewhere(draft.tree, precedents.branches, by_lines) {
      doubts[pointer.id] = pointer.doubt(draft.tree, :climbs_out_of_branch, reason)
    }
  }

  likely.retain(((pointer, _)) => not doubts.has(pointer.id))

  // Path files lead through one another, so see where each would end if all were links.
  var supposed = copy draft.tree
  for (pointer, reason) in likely {
    if not pointer.may_be_copy(reason, ordinary) { pointer.suppose_link(edit supposed, reason) }
  }

  // A copy of a file that looks like a path looks like one too.
  var sure = List<(Pointer, Reason)>()
  for (pointer, reason) in likely {
    if pointer.may_be_copy(reason, ordinary)
        and pointer.is_copy(supposed, precedents, reason, ordinary) {
      unlikely.push(pointer)
    } else {
      sure.push((pointer, reason))
    }
  }

  for (pointer, reason) in sure { pointer.suppose_link(edit supposed, reason) }

  for pointer in unlikely {
    end = supposed.resolve(supposed.parent(pointer.id), pointer.path).end
    if end is :found(target)
        and target != pointer.id
        and not pointer.looked_like_path_before(precedents, older) {
      doubts[pointer.id] = pointer.doubt(supposed, :path_only, none)
    }
  }

  // A link takes more hops than any that it leads through, so those are made first.
  sure.sort_by(((each, reason)) => (supposed.follow(each.id).hops, turn_for(reason)))
  for (pointer, reason) in sure {
    obstacle = match supposed.follow(pointer.id).end {
      :found(target) => draft.link_path_file(pointer.id, pointer.link_text(), target, reason)
      end => obstacle_at(end)
    }

    if obstacle is some(found) { doubts[pointer.id] = pointer.doubt(supposed, found, reason) }
  }

  doubts
}
