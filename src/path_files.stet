// Finds the links that became small files holding a path.
import system
import ./draft { Draft, obstacle_at }
import ./findings { Clue, Doubt, Obstacle, Reason }
import ./names
import ./precedents { Precedent, Precedents }
import ./tree { Id, Tree }

// The longest target that Linux stores in a link, and a CR LF.
pub const max_size = 4095 + 2

// Returns a file's bytes as text, if they're one line that could be a path.
pub fn as_path_text(bytes: [u8]) -> Text? {
  text = system.decode_file_name(bytes)
  path = without_line_ending(text)
  if path.is_empty() or path.bytes.any(byte => byte < ' ') { none } else { text }
}

// Whether a file with these bytes says no more than a link with this text does.
pub fn holds_path(bytes: [u8], link_text: Str) -> Bool {
  text = as_path_text(bytes) else return false
  names.path_parts(without_line_ending(text)) == names.path_parts(link_text)
}

fn without_line_ending(text: Str) -> Str { text.strip_suffix("\r\n") else text.trim_suffix("\n") }

// A file that could be a path.
data Pointer { id: Id, path: Text, parts: List<Text>, has_line_ending: Bool }

fn pointer_at(within: Tree, id: Id) -> Pointer? {
  :file(file) = within.entries[id].kind else return none
  text = try file.text
  path = without_line_ending(text)
  Pointer { id, path, parts: names.path_parts(path), has_line_ending: path.size < text.size }
}

fn Pointer.link_text(self) -> Text {
  if @parts.is_empty() { "." } else { @parts.join("/") }
}

// That its path leads somewhere isn't enough, or a file VERSION would become a link to 3.12.
fn Pointer.reason(self, name: Str, precedent: Precedent?) -> Reason? {
  if precedent is some(:link(path, text))
      and text.starts_with("/") == @path.starts_with("/")
      and names.path_parts(text).map(part => names.shape(part))
        == @parts.map(part => names.shape(part)) {
    return :older_link(path, text)
  }

  target = try @parts.last()
  if names.shortenings(target).any(short => short == name) { return :shorter_than(target) }

  // People and scripts end a line, and a flattened link seldom does.
  if @has_line_ending { return none }
  if target == name and @parts.size > 1 { return :same_name }
  if names.is_alias(name) and names.has_version(target) { return :alias_for(target) }
  if @parts[0] == ".." { :climbs } else { none }
}

fn Pointer.doubt(self, within: Tree, obstacle: Obstacle, reason: Reason?) -> Doubt {
  var clues: List<Clue> = [:holds(@path)]
  if reason is some(given) { clues.push(:suggests(given)) }
  Doubt { path: within.path(@id), obstacle, clues }
}

// Links what it can, and returns the doubtful cases.
pub fn link_all(edit draft: Draft, precedents: Precedents) -> Map<Id, Doubt> {
  proved require draft.links.is_empty()
  claim draft.tree.names() == (old draft).tree.names()
  claim every link in draft.links { link.damage is :path_file(_) }

  var doubts = Map<Id, Doubt>()
  var likely = List<(Pointer, Reason)>(), unlikely = List<Pointer>()
  for id in 0..draft.tree.entries.size {
    pointer = pointer_at(draft.tree, id) else continue
    match pointer.reason(draft.tree.name(id), precedents.at(id)) {
      none => if not precedents.was_real(id) { unlikely.push(pointer) }
      some(reason) if precedents.was_real(id) => {
        doubts[id] = pointer.doubt(draft.tree, :was_real, reason)
      }
      // Where a/.. leads depends on whether `a` was a link, which is just what has been lost.
      some(reason) if names.doubles_back(pointer.parts) => {
        doubts[id] = pointer.doubt(draft.tree, :doubles_back, reason)
      }
      some(reason) => likely.push((pointer, reason))
    }
  }

  // Path files lead through one another, so see where each would end if all were links.
  var supposed = copy draft.tree
  for (pointer, _) in likely { _ = supposed.replace_kind(pointer.id, :link(pointer.path)) }

  for pointer in unlikely {
    end = supposed.resolve(supposed.parent(pointer.id), pointer.path).end
    if end is :found(target) and target != pointer.id {
      doubts[pointer.id] = pointer.doubt(supposed, :path_only, none)
    }
  }

  // A link takes more hops than any that it leads through, so those are made first.
  for (pointer, reason) in likely.sorted_by(((each, _)) => supposed.follow(each.id).hops) {
    obstacle = match supposed.follow(pointer.id).end {
      :found(target) => draft.link_path_file(pointer.id, pointer.link_text(), target, reason)
      end => obstacle_at(end)
    }

    if obstacle is some(found) { doubts[pointer.id] = pointer.doubt(supposed, found, reason) }
  }

  doubts
}
