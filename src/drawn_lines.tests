// Draws random lines of decisions for a model.
import random
import ./findings { Plan }
import ./model { Model }
import ./plans { plan_for_model }

// A line of the decisions. One with no text keeps its entry.
pub data Line { path: List<Text>, text: Text? }

pub fn Line.written(self) -> Text {
  match @text {
    some(text) => "link {@path.join("/")} -> {text}\n"
    none => "keep {@path.join("/")}\n"
  }
}

pub fn plan_with(lines: [Line], damaged: Model, older: Model) -> Plan {
  plan_for_model(damaged, older, lines.map(line => line.written()).join(""))
}

pub fn shuffled_paths(edit rng: random.Rng, within: Model) -> List<List<Text>> {
  var paths = within.nodes.keys()
  rng.shuffle(edit paths)
  paths
}

// A line may ask for the link that was there, for a twin or for any entry at all.
pub fn random_lines(edit rng: random.Rng, healthy: Model, damaged: Model) -> List<Line> {
  var lines = List<Line>()
  for path in shuffled_paths(edit rng, damaged).first_items(1 + rng.below(6)) {
    others = shuffled_paths(edit rng, damaged)
    twin = others.first_where(other => other != path and damaged.view(other) == damaged.view(path))
    up = "../".repeat(path.size - 1)
    text: Text? = match (damaged.nodes.get(path), healthy.nodes.get(path), rng.below(6)) {
      (_, _, 0) => none
      (some(:link(held)), _, _) => held
      (_, _, 1) => up + others[0].join("/")
      (_, some(:link(held)), 2 | 3 | 4) => held
      else => up + (twin else path).join("/")
    }

    lines.push(Line { path, text })
  }

  lines
}
