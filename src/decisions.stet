// What the user has decided about a tree's entries, from a file that has a line for each.
import system
import ./findings { Reason }
import ./names
import ./places { folder_of }
import ./tree { Id, Tree, root }

// `text` is what the link is to hold.
pub type Wish = keep | link(text: Text)

// Lines are counted from 1.
pub data Decision { line: Int, id: Id, wish: Wish }

// A path here starts at the tree's top, and has no needless parts.
pub type Decisions {
  // In the file's order.
  pub readonly by_path: Map<Text, Decision>,
  // For each folder, the first line that names something inside it.
  first_inside: Map<Text, Int>,
}

pub data Mistake { line: Int, problem: Text }

// All the mistakes in a file, in its order.
pub data Mistakes { all: List<Mistake> } where not all.is_empty()

// What's wrong with a line, in words for the user.
data Problem { message: Text }

// Returns the evidence that the line is, if it asks for a link.
pub fn Decision.reason(self) -> Reason? {
  if @wish is :link(text) { some(:asked(@line, text)) } else { none }
}

pub fn Decisions.new() -> Decisions { Decisions { by_path: Map(), first_inside: Map() } }

// Fails unless every line is right, since a mistyped `keep` would leave its entry unprotected.
pub fn parse(file: [u8], within: Tree) -> Decisions {
  var decisions = Decisions.new(), mistakes = List<Mistake>()
  text = system.decode_file_name(file)
  for index, words in text.lines() {
    if words.is_blank() or words.starts_with("#") { continue }

    line = index + 1
    decisions.add_line(line, words, within) catch problem {
      mistakes.push(Mistake { line, problem: problem.message })
    }
  }

  if not mistakes.is_empty() { fail Mistakes { all: mistakes } }
  decisions
}

fn Decisions.add_line(edit self, line: Int, words: Str, within: Tree) {
  (written, wish) = split(words)
    else fail Problem { message: "expected `link PATH -> TEXT` or `keep PATH`" }
  id = look_up(within, written)
  path = within.path(id)
  if @by_path.get(path) is some(earlier) {
    fail Problem { message: "line {earlier.line} has already named {path}" }
  }

  @add(path, Decision { line, id, wish })
  if wish is :link(text)
      and within.entries[id].kind is :link(held)
      and names.plain_path(held) != text {
    fail Problem { message: "{path} is already a link to {held}" }
  }
}

// Returns a line's path as it's written, and what the line asks for.
fn split(words: Str) -> (Str, Wish)? {
  if words.strip_prefix("keep ") is some(path) { return (path, :keep) }

  (start, some(text)) = words.cut_text(" -> ") else return none
  if text.is_empty() { return none }
  (try start.strip_prefix("link "), :link(names.plain_path(text)))
}

fn Decisions.add(edit self, path: Str, decision: Decision) {
  var folder = folder_of(path)
  while not folder.is_empty() {
    _ = @first_inside.get_or_insert(folder, decision.line)
    folder = folder_of(folder)
  }

  @by_path[path] = decision
}

// Follows no link, so that each entry has just one path.
fn look_up(within: Tree, path: Str) -> Id {
  parts = names.path_parts(path)
  if path.starts_with("/") { fail Problem { message: "{path} is absolute" } }
  if parts.is_empty() { fail Problem { message: "the path names the tree's top" } }
  if parts.has("..") { fail Problem { message: "{path} goes through .." } }

  var at = root
  for name in parts {
    if within.entries[at].kind is :link(_) {
      fail Problem { message: "{path} goes through the link {within.path(at)}" }
    }

    at = within.child(at, name) else fail Problem { message: "{path} isn't in the tree" }
    if within.entries[at].kind is :opaque { fail Problem { message: "{path} isn't examined" } }
  }

  at
}

// Returns the line that names this entry, if any does.
pub fn Decisions.about(self, within: Tree, id: Id) -> Decision? {
  if @by_path.is_empty() { none } else { @by_path.get(within.path(id)) }
}

// Returns the first line that names something inside the folder at this path.
pub fn Decisions.line_inside(self, folder: Str) -> Int? { @first_inside.get(folder) }
