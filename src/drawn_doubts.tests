// Checks on random trees that the doubtful cases are all listed, and for true reasons.
import random
import ./drawn { carry_out, without_some_links }
import ./findings { Plan }
import ./model { Model, flatten, is_sound, random_nest, random_tree, split, with_sound_links }
import ./plans { plan_for_model }

// Whether the report names the entry, or a folder that it's in.
fn is_reported(plan: Plan, path: [Text]) -> Bool {
  any size in 1..=path.size {
    named = path[..size].join("/")
    plan.doubts.any(doubt => doubt.path == named or doubt.clues.has(:same_bytes(named)))
  }
}

fn was_real(older: Model, path: [Text]) -> Bool {
  folder = older.reach([], path[..path.size - 1].join("/")) else return false
  older.nodes.get(folder + [path[path.size - 1]]) is some(:file(_) | :folder)
}

// With so few names, whole folders often match.
const few_names: List<Text> = ["a", "a.so", "a.so.1"]

test "every twin that's left is reported, unless it was real in the older release" (seed: u64) {
  var rng = random.new(seed)
  for _ in 0..10 {
    healthy = with_sound_links(random_tree(edit rng, few_names))
    damaged = flatten(edit rng, healthy)
    for older in [Model {}, without_some_links(edit rng, healthy)] {
      plan = plan_for_model(damaged, older)
      repaired = carry_out(plan, damaged)
      for path, node in repaired.nodes {
        if node is not :file(_) or node == :file("") or was_real(older, path) { continue }
        if repaired.nodes.count((_, other) => other == node) > 1 { expect is_reported(plan, path) }
      }
    }
  }
}

test "however a sound link was spelled, it isn't said to loop, leave or dangle" (seed: u64) {
  var rng = random.new(seed)
  for _ in 0..5 {
    var healthy = random_nest(edit rng)
    healthy.nodes.retain((_, node) => node is not :link(_))
    target = rng.choice(healthy.nodes.keys()) else panic("it has folders")
    text = target.join("/") + (rng.choice(["", "/", "/.", "/..", "/../x", "/../.."]) else "")
    healthy.put(["l"], :link(text))
    if not is_sound(healthy, ["l"]) { continue }

    var damaged = copy healthy
    damaged.put_copy(["l"], healthy, ["l"])
    for doubt in plan_for_model(damaged, healthy).doubts {
      expect doubt.obstacle is not :would_loop | :would_leave | :would_dangle
    }
  }
}

// Makes path files of the links, and adds links that leave the tree. Those called `out` end in the
// name of one of its folders.
fn with_ways_out(edit rng: random.Rng, healthy: Model) -> Model {
  var damaged = copy healthy
  for path, node in healthy.nodes {
    if node is :link(text) { damaged.put(path, :file(text)) }
    if node is not :folder { continue }

    damaged.put(path + ["away"], :link("/etc/nothing"))
    if rng.below(3) == 0 { damaged.put(path + ["out"], :link("/usr/d{rng.below(4)}")) }
  }

  damaged
}

test "a loop is only given as a fact if it's inside the tree, and no harmless link is blamed" (
  seed: u64,
) {
  var rng = random.new(seed)
  healthy = random_nest(edit rng)
  damaged = with_ways_out(edit rng, healthy)
  plan = plan_for_model(damaged, healthy)
  repaired = carry_out(plan, damaged)
  for doubt in plan.doubts {
    path = split(doubt.path)
    var tried = copy repaired
    tried.put(path, healthy.nodes.get(path) else continue)
    if doubt.obstacle is :would_loop { expect tried.view(path) is none }
    if doubt.obstacle is :may_loop(link) { expect link.ends_with("/out") }
  }
}
