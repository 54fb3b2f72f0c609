// Checks on random trees that a plan does no harm, and brings back what it should.
import random
import ./drawn { carry_out, check_path_files, check_rights, telling_names, without_some_links }
import ./model {
  Model, flatten, flatten_by_kind, model_of, random_nest, random_tree, with_misleading_files,
  with_random_modes, with_random_rights, with_sound_links,
}
import ./plans { plan_for_model }

// Bytes, loops and ways out.

test "no plan changes what a reader sees, loops or leaves the tree" (seed: u64) {
  var rng = random.new(seed)
  healthy = random_tree(edit rng, telling_names)
  damaged = flatten(edit rng, healthy)
  for older in [Model {}, healthy, random_tree(edit rng, telling_names)] {
    repaired = carry_out(plan_for_model(damaged, older), damaged)
    expect plan_for_model(repaired, older).links.is_empty()
  }
}

test "the random trees reach each kind of damage, and the dangerous cases" {
  var seen = Set<Text>()
  for seed in 0..1000 {
    var rng = random.new(u64(seed))
    healthy = random_tree(edit rng, telling_names)
    made = plan_for_model(flatten(edit rng, healthy), healthy)
    for link in made.links { seen.add("{link.damage}".cut('(').0) }
    for doubt in made.doubts { seen.add("{doubt.obstacle}".cut('(').0) }
  }

  expect seen.has(each("copied_file", "copied_folder", "path_file", "would_loop", "would_leave"))
}

const plain_names: List<Text> = ["a", "b", "c", "d1", "e.1"]

test "without a version or an older release, no duplicate becomes a link" (seed: u64) {
  var rng = random.new(seed)
  healthy = random_tree(edit rng, plain_names)
  expect plan_for_model(flatten(edit rng, healthy), Model {}).links
    .all(link => link.damage is :path_file(_))
}

test "given the tree as it was, every sound link comes back" (seed: u64) {
  var rng = random.new(seed)
  healthy = with_sound_links(random_tree(edit rng, telling_names))
  damaged = flatten(edit rng, healthy)
  expect carry_out(plan_for_model(damaged, healthy), damaged).lines() == healthy.lines()
}

test "a copy of a real file keeps its bytes, whatever they look like" (seed: u64) {
  var rng = random.new(seed)
  sound = with_sound_links(random_tree(edit rng, telling_names))
  healthy = with_misleading_files(edit rng, sound, telling_names)
  damaged = flatten(edit rng, healthy)
  for older in [healthy, without_some_links(edit rng, healthy)] {
    repaired = carry_out(plan_for_model(damaged, older), damaged)
    for path, node in damaged.nodes {
      is_path_file = healthy.nodes.get(path) is some(:link(text)) and node == :file(text)
      if node is :file(_) and not is_path_file { expect repaired.view(path) == damaged.view(path) }
    }
  }
}

test "a path file leads where its link did, even in a duplicate branch" (seed: u64) {
  var rng = random.new(seed)
  healthy = with_sound_links(random_nest(edit rng))
  damaged = flatten_by_kind(healthy)
  check_path_files(plan_for_model(damaged, healthy), healthy, damaged)
}

// People's rights.

test "whatever the modes, nobody loses the right to read or run a copy" (seed: u64) {
  var rng = random.new(seed)
  healthy = with_sound_links(random_tree(edit rng, telling_names))
  damaged = with_random_modes(edit rng, flatten(edit rng, healthy))
  _ = carry_out(plan_for_model(damaged, healthy), damaged)
}

test "whoever owns what, nobody loses a right, and nothing runs with other rights" (seed: u64) {
  var rng = random.new(seed)
  healthy = with_sound_links(random_tree(edit rng, telling_names))
  damaged = with_random_rights(edit rng, flatten(edit rng, healthy), 4)
  _ = carry_out(plan_for_model(damaged, healthy), damaged)
}

// In each of these p/a is a duplicate, and some way to its bytes goes through other folders.
const crossings: List<List<Text>> = [
  ["p/a = 1", "p/a-1.2 -> ../d/f", "d/f = 1"],
  ["p/a/f = 1", "p/a-1.2 -> ../d/e", "d/e/f = 1"],
  ["p/a/f = 1", "p/a-1.2/f -> ../../d/f", "d/f = 1"],
  ["p/a/f -> ../../e/f", "e/f = 1", "p/a-1.2/f -> ../../d/f", "d/f = 1"],
  ["p/a/f = 1", "p/a-1.2 -> ../d/e", "d/e/f = 1", "p/y = 2", "d/y = 2", "l -> p/a/../y"],
  ["p/a/f = 1", "p/a-1.2 -> ../d/e", "d/e/f = 1", "d/a/f = 1", "l -> p/a/../a/f"],
]

test "nobody loses a right by way of other people's folders, or of an existing link" (seed: u64) {
  var rng = random.new(seed)
  for lines in crossings {
    for _ in 0..10 {
      damaged = with_random_rights(edit rng, model_of(lines), 2)
      repaired = carry_out(plan_for_model(damaged, Model {}), damaged)
      check_rights(damaged, [], repaired)
    }
  }
}
