// Makes plans for tests, and puts them in a form that's easy to compare.
import ./decisions
import ./findings { Obstacle, Plan }
import ./model { Model }
import ./planner
import ./sketch { tree_of }
import ./tree { Tree }

// The trees are in the notation of sketch.tests, and `file` has the decisions.
pub fn plan_for(
  lines: [Text],
  file: Str = "",
  older: [Text] = [],
  modes: [(Text, Int)] = [],
) -> Plan {
  plan_for_tree(tree_of(lines, Map.of_pairs(modes)), file, older)
}

pub fn plan_for_model(damaged: Model, older: Model, file: Str = "") -> Plan {
  plan_for_tree(tree_of(damaged.lines(), damaged.modes, damaged.owners), file, older.lines())
}

fn plan_for_tree(scanned: Tree, file: Str, older: [Text]) -> Plan {
  planner.plan(scanned, tree_of(older), decisions.parse(file, scanned))
}

pub fn links(made: Plan) -> List<Text> { made.links.map(link => "{link.path} -> {link.text}") }

pub fn doubts(made: Plan) -> List<(Text, Obstacle)> {
  made.doubts.map(each => (each.path, each.obstacle))
}
