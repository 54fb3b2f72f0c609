// What the user has decided about a tree's entries, from a file that has a line for each.
import system
import ./findings { Link, Reason }
import ./names
import ./tree { Id, Tree, root }

// `text` is what the link is to hold.
pub type Wish = keep | link(text: Text)

// Lines are counted from 1.
pub data Decision { line: Int, id: Id, wish: Wish }

// A path here starts at the tree's top, and has no needless parts.
pub type Decisions {
  // In the file's order.
  pub readonly by_path: Map<Text, Decision>,
  // For each folder, the first line that names something inside it.
  first_inside: Map<Text, Int>,
}
  claim every path, _ in @by_path {
    every folder: Text {
      if is_inside(path, folder) { @first_inside.has(folder) }
    }
  }

spec fn is_inside(path: Str, folder: Str) -> Bool {
  folder.size < path.size and path[folder.size] == '/' and path.bytes[..folder.size] == folder.bytes
}

pub data Mistake { line: Int, problem: Text }

// All the mistakes in a file, in its order.
pub data Mistakes { all: List<Mistake> } where not all.is_empty()

// What's wrong with a line, in words for the user.
data Problem { message: Text }

// Returns the evidence that the line is, if it asks for a link.
pub fn Decision.reason(self) -> Reason? {
  if @wish is :link(text) { some(:asked(@line, text)) } else { none }
}

pub fn Decisions.new() -> Decisions { Decisions { by_path: Map(), first_inside: Map() } }

pub fn is_skipped(line: Str) -> Bool { line.is_blank() or line.starts_with("#") }

// Fails unless every line is right, since a mistyped `keep` would leave its entry unprotected.
pub fn parse(file: [u8], within: Tree) -> Decisions {
  var decisions = Decisions.new(), mistakes = List<Mistake>()
  text = system.decode_file_name(file)
  for index, words in text.lines() {
    if is_skipped(words) { continue }

    line = index + 1
    decisions.add_line(line, words, within) catch problem {
      mistakes.push(Mistake { line, problem: problem.message })
    }
  }

  if not mistakes.is_empty() { fail Mistakes { all: mistakes } }
  decisions
}

fn Decisions.add_line(edit self, line: Int, words: Str, within: Tree) {
  (written, wish) = split(words)
    else fail Problem { message: "expected `link PATH -> TEXT` or `keep PATH`" }
  id = look_up(within, written)
  path = within.path(id)
  if @by_path.get(path) is some(earlier) {
    fail Problem { message: "line {earlier.line} has already named {path}" }
  }

  @add(path, Decision { line, id, wish })
  if wish is :link(text)
      and within.entries[id].kind is :link(held)
      and names.plain_path(held) != text {
    fail Problem { message: "{path} is already a link to {held}" }
  }
}

// Returns a line's path as it's written, and what the line asks for.
fn split(words: Str) -> (Str, Wish)? {
  if words.strip_prefix("keep ") is some(path) { return (path, :keep) }

  (start, some(text)) = words.cut_text(" -> ") else return none
  if text.is_empty() { return none }
  (try start.strip_prefix("link "), :link(names.plain_path(text)))
}

// Returns a line that says this, unless none can or it would be a mistake in this tree.
pub fn line_for(path: Str, wish: Wish, within: Tree) -> Text? {
  claim if result is some(line) { not line.has('\n') }

  (words, meant): (Text, Wish) = match wish {
    :keep => ("keep {path}", :keep)
    :link(text) => ("link {without_false_arrow(path)} -> {text}", :link(names.plain_path(text)))
  }

  line = if words.ends_with("\r") { "{words}/" } else { words }
  if line.has('\n') { return none }

  // The reader is the judge of what a line says.
  read_back = parse(system.raw_name_bytes("{line}\n"), within) catch _ { return none }
  if read_back.by_path.get(path)?.wish == meant { line } else { none }
}

// With the spaces around it in a line, a -> at either end of a path would be taken for the arrow.
fn without_false_arrow(path: Str) -> Text {
  before = if path.starts_with("-> ") { "./" } else { "" }
  after = if path == "->" or path.ends_with(" ->") { "/" } else { "" }
  "{before}{path}{after}"
}

fn Decisions.add(edit self, path: Str, decision: Decision) {
  for at in 0..path.size {
    invariant every folder: Text {
      if (old @first_inside).has(folder) or (is_inside(path, folder) and folder.size < at) {
        @first_inside.has(folder)
      }
    }

    if path[at] == '/' { _ = @first_inside.get_or_insert(path[..at], decision.line) }
  }

  @by_path[path] = decision
}

// Follows no link, so that each entry has just one path.
fn look_up(within: Tree, path: Str) -> Id {
  parts = names.path_parts(path)
  if path.starts_with("/") { fail Problem { message: "{path} is absolute" } }
  if parts.is_empty() { fail Problem { message: "the path names the tree's top" } }
  if parts.has("..") { fail Problem { message: "{path} goes through .." } }

  var at = root
  for name in parts {
    if within.entries[at].kind is :link(_) {
      fail Problem { message: "{path} goes through the link {within.path(at)}" }
    }

    at = within.child(at, name) else fail Problem { message: "{path} isn't in the tree" }
    if within.entries[at].kind is :opaque { fail Problem { message: "{path} isn't examined" } }
  }

  at
}

// Returns the line that names this entry, if any does.
pub fn Decisions.about(self, within: Tree, id: Id) -> Decision? {
  if @by_path.is_empty() { none } else { @by_path.get(within.path(id)) }
}

// Returns the first line that names something inside the folder at this path.
pub fn Decisions.line_inside(self, folder: Str) -> Int? { @first_inside.get(folder) }

// The link replaces nothing that a line names, alone or with a branch above it, unless it's just
// the link that the line asks for.
pub spec fn Decisions.are_obeyed_by(self, link: Link) -> Bool {
  every path, decision in @by_path {
    not is_inside(path, link.path)
      and (path != link.path or decision.wish is :link(text) and text == link.text)
  }
}

// If the link cites a line, that line asks for this text at this path.
pub spec fn Decisions.are_cited_truly_by(self, link: Link) -> Bool {
  if link.reason is :asked(line, text) {
    @by_path.get(link.path) is some(decision)
      and decision.line == line
      and decision.wish is :link(wanted)
      and wanted == text
      and text == link.text
  }
}

pub fn Decisions.allow(self, link: Link) -> Bool {
  claim if result { @are_obeyed_by(link) and @are_cited_truly_by(link) }

  if @first_inside.has(link.path) { return false }
  decision = @by_path.get(link.path) else return link.reason is not :asked(_, _)
  decision.wish == :link(link.text) and decision.reason() == link.reason
}
