// Checks the starter file on random trees, against a separate account of its lines.
import random
import system
import ./decisions
import ./drawn { carry_out, telling_names }
import ./drawn_lines { Line, plan_with, random_lines }
import ./findings { Doubt }
import ./model { Model, flatten, random_tree, split, with_random_rights }
import ./sketch { tree_of }
import ./starter

fn way_between(link: [Text], target: [Text]) -> Text {
  var folder = link[..link.size - 1], rest = target
  while folder.size > 0 and rest.size > 1 and folder[0] == rest[0] {
    folder = folder[1..]
    rest = rest[1..]
  }

  "../".repeat(folder.size) + rest.join("/")
}

// The lines that a starter file has for a case, before any is left out.
fn ways_to_settle(doubt: Doubt) -> List<Line> {
  path = split(doubt.path)
  var held = List<Line>(), twins = List<Line>()
  for clue in doubt.clues {
    if clue is :holds(text) { held.push(Line { path, text }) }
    if clue is :same_bytes(name) {
      other = split(name)
      twins.push(Line { path: other, text: none })
      twins.push(Line { path, text: way_between(path, other) })
      twins.push(Line { path: other, text: way_between(other, path) })
    }
  }

  var lines: List<Line> = [Line { path, text: none }]
  lines + if held.is_empty() { twins } else { held }
}

fn is_mistake(line: Line, within: Model) -> Bool {
  node = within.nodes.get(line.path) else return true
  node is :link(held) and line.text is some(text) and text != held
}

test "a starter file decides nothing, and has just the lines that would be no mistake" (seed: u64) {
  var rng = random.new(seed)
  healthy = random_tree(edit rng, telling_names)
  damaged = with_random_rights(edit rng, flatten(edit rng, healthy), 6)
  scanned = tree_of(damaged.lines(), damaged.modes, damaged.owners)
  for older in [Model {}, healthy, random_tree(edit rng, telling_names)] {
    mine = random_lines(edit rng, healthy, damaged).first_items(rng.below(7)).map(line => line)
    plan = plan_with(mine, damaged, older)
    repaired = carry_out(plan, damaged)
    decided = decisions.parse(mine.map(line => line.written()).join(""), scanned)
    file = starter.render(plan, scanned, decided)
    expect decisions.parse(file, scanned).by_path.is_empty()

    expected = plan.doubts
      .flat_map(doubt => ways_to_settle(doubt))
      .filter(line => not is_mistake(line, repaired) and mine.all(own => own.path != line.path))
    text = system.decode_file_name(file)
    offered = text.lines().filter(line => line != "" and not line.starts_with("# "))
    expect offered.map(line => "{line}\n") == expected.map(line => "#{line.written()}")

    // After a dry run, a line meets the tree as it was.
    for within in [scanned, tree_of(repaired.lines())] {
      for line in offered { expect decisions.parse(line[1..], within).by_path.size == 1 }
    }
  }
}
