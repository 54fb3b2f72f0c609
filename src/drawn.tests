// Carries out plans for random trees in a separate model, and checks the rules in NOTES.md as it
// goes.
import random
import ./findings { Link, Plan }
import ./model { Model, everybody, is_sound, split, with_sound_links }

pub const telling_names: List<Text> = [
  "a.so", "a.so.1", "a.so.1.2", "a.so.2", "latest", "v", "v-1.0", "x",
]

// Some of the links are new since the older release, so there are only names to go by.
pub fn without_some_links(edit rng: random.Rng, take release: Model) -> Model {
  release.nodes.retain((_, node) => node is not :link(_) or rng.below(3) > 0)
  with_sound_links(release)
}

// Makes the links one at a time, and checks the rules after each.
pub fn carry_out(plan: Plan, damaged: Model) -> Model {
  var now = copy damaged
  for count, link in plan.links {
    before = copy now
    expect now.nodes.get(split(link.path)) is some(:file(_) | :folder)
    now.put(split(link.path), :link(link.text))
    check_step(before, link, now)
    for made in plan.links[..=count] { expect is_sound(now, split(made.path)) }
  }

  now
}

fn check_step(before: Model, link: Link, after: Model) {
  if link.damage is :path_file(text) { expect before.nodes.get(split(link.path)) == :file(text) }
  if link.damage is not :path_file(_) { check_rights(before, split(link.path), after) }

  for path, _ in before.nodes {
    if before.reach([], path.join("/")) is none { continue }
    expect after.reach([], path.join("/")) is not none
    if link.damage is not :path_file(_) { expect after.view(path) == before.view(path) }
  }
}

pub fn check_rights(before: Model, path: [Text], after: Model) {
  for who in everybody() {
    left = Map.of_pairs(after.rights(path, who))
    for (below, had) in before.rights(path, who) {
      expect (had.bits & ~(left.get(below)?.bits else 0)) == 0
      if left.get(below) is some(has) { expect has.runs_as == had.runs_as }
    }
  }
}

pub fn check_path_files(plan: Plan, healthy: Model, damaged: Model) {
  repaired = carry_out(plan, damaged)
  for path, node in damaged.nodes {
    if node is not :file(_) { continue }

    // It may end at a doubtful path file, which stands for what its own link showed.
    end = repaired.reach([], path.join("/")) else panic("carry_out has followed it")
    expect healthy.view(end) == healthy.view(path)
  }
}
