// Writes the decisions that could settle each doubtful case, all commented out.
import system
import ./decisions { Decisions, Wish }
import ./findings { Doubt, Plan }
import ./report
import ./tree { Id, Tree }

// How every starter file begins, unless it's empty.
pub const opening = "# doubtful "

// Whether a file with these bytes is empty, or a starter in which no line has been picked.
pub fn is_unused(bytes: [u8]) -> Bool {
  text = system.decode_file_name(bytes)
  bytes.is_empty()
    or (bytes.starts_with(opening) and text.lines().all(line => decisions.is_skipped(line)))
}

// The plan was made for `scanned`, with these decisions.
pub fn render(plan: Plan, take scanned: Tree, decided: Decisions) -> List<u8> {
  var repaired = scanned
  for link in plan.links {
    _ = repaired.replace_kind(repaired.id_at(link.path), :link(link.text))
  }

  cases = plan.doubts.map(doubt => case_lines(doubt, repaired, decided).join("\n") + "\n")
  system.raw_name_bytes(cases.join("\n"))
}

fn case_lines(doubt: Doubt, repaired: Tree, decided: Decisions) -> List<Text> {
  // Each is one comment, whatever is in a name.
  claim every line in result { line.starts_with("#") and not line.has('\n') }

  var lines = List<Text>()
  for line in report.render_doubt(doubt).lines() { lines.push("# {line}") }
  for (path, wish) in choices(doubt, repaired) {
    if decided.by_path.has(path) { continue }
    if decisions.line_for(path, wish, repaired) is some(line) { lines.push("#{line}") }
  }

  lines
}

fn choices(doubt: Doubt, within: Tree) -> List<(Text, Wish)> {
  var found: List<(Text, Wish)> = [(doubt.path, :keep)]
  if doubt.clues.first_where(clue => clue is :holds(_)) is some(:holds(text)) {
    found.push((doubt.path, :link(text)))
    return found
  }

  id = within.id_at(doubt.path)
  for clue in doubt.clues {
    :same_bytes(other) = clue else continue
    twin = within.id_at(other)
    found.push((other, :keep))
    found.push((doubt.path, :link(within.link_text(id, twin))))
    found.push((other, :link(within.link_text(twin, id))))
  }

  found
}

// Returns the folders in which one more file could keep a branch from matching its original.
pub fn compared_folders(plan: Plan, take scanned: Tree) -> List<Text> {
  var now = scanned, compared = Set<Id>()
  for link in plan.links {
    id = now.id_at(link.path)
    compared.extend(folders_from(now, id))
    _ = now.replace_kind(id, :link(link.text))
    if link.damage is :copied_folder { compared.extend(folders_from(now, id)) }
  }

  compared.keys().sorted().map(id => now.path(id))
}

fn folders_from(within: Tree, id: Id) -> List<Id> {
  within.walk(id, with_guesses: false).order.filter(each => within.is_folder(each))
}
