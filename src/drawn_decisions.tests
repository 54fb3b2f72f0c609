// Checks on random trees that the decisions are obeyed, and can do no harm.
import random
import ./drawn { carry_out, check_path_files, telling_names }
import ./drawn_lines { Line, plan_with, random_lines, shuffled_paths }
import ./findings { Plan }
import ./model {
  Model, flatten, flatten_by_kind, random_nest, random_tree, split, with_random_rights,
  with_sound_links,
}
import ./plans { plan_for_model }

test "whatever I decide, the rules hold, and I get what I asked for or am told why not" (
  seed: u64,
) {
  var rng = random.new(seed)
  healthy = random_tree(edit rng, telling_names)
  damaged = with_random_rights(edit rng, flatten(edit rng, healthy), 12)
  for older in [Model {}, healthy, random_tree(edit rng, telling_names)] {
    lines = random_lines(edit rng, healthy, damaged)
    plan = plan_with(lines, damaged, older)
    repaired = carry_out(plan, damaged)
    for line in lines {
      now = repaired.nodes.get(line.path)
      is_listed = plan.doubts.any(doubt => split(doubt.path) == line.path)
      if now == damaged.nodes.get(line.path) {
        expect is_listed == (line.text is not none and now is not some(:link(_)))
      } else {
        expect line.text is some(text) and now == :link(text) and not is_listed
      }
    }

    // The file works again. Path files are judged before copies, so one that was listed may find
    // its way clear by now. Nothing else does.
    again = plan_with(lines, repaired, older).links
    expect again.first_items(1).all(
      link => link.damage is :path_file(_) and plan.doubts.any(doubt => doubt.path == link.path)
    )
  }
}

test "the random lines reach each kind of damage, and the dangerous cases" {
  var seen = Set<Text>()
  for seed in 0..1000 {
    var rng = random.new(u64(seed))
    healthy = random_tree(edit rng, telling_names)
    damaged = with_random_rights(edit rng, flatten(edit rng, healthy), 12)
    made = plan_with(random_lines(edit rng, healthy, damaged), damaged, healthy)
    for link in made.links {
      if link.reason is :asked(_, _) { seen.add("{link.damage}".cut('(').0) }
    }

    for doubt in made.doubts {
      if doubt.clues.any(clue => clue is :suggests(:asked(_, _))) {
        seen.add("{doubt.obstacle}".cut('(').0)
      }
    }
  }

  expect seen.has_all(Set.of<Text>([
    "copied_file", "copied_folder", "path_file", "other_bytes", "would_loop", "would_leave",
    "fewer_permissions", "named_inside",
  ]))
}

test "with a line for each sound link and a keep for the rest, the tree comes back" (seed: u64) {
  var rng = random.new(seed)
  healthy = with_sound_links(random_tree(edit rng, telling_names))
  damaged = flatten(edit rng, healthy)
  lines = shuffled_paths(edit rng, healthy).map(path => Line {
    path,
    text: if healthy.nodes.get(path) is some(:link(text)) { some(text) } else { none },
  })

  for older in [Model {}, healthy] {
    plan = plan_with(lines, damaged, older)
    expect carry_out(plan, damaged).lines() == healthy.lines() and plan.doubts.is_empty()
  }
}

// Leaves out what goes with a branch that only the other plan has evidence to replace.
fn climbers(plan: Plan, other: Plan) -> List<Text> {
  plan.doubts
    .filter(doubt => doubt.obstacle is :climbs_out_of_branch)
    .map(doubt => doubt.path)
    .filter(path => not other.links.any(link => path.starts_with("{link.path}/")))
}

test "my lines for branches hold back the same path files as an older release does" (seed: u64) {
  var rng = random.new(seed)
  for _ in 0..10 {
    healthy = with_sound_links(random_nest(edit rng))
    damaged = flatten_by_kind(healthy)
    lines = shuffled_paths(edit rng, healthy).filter_map(path => match healthy.nodes.get(path) {
      some(:link(text)) if not healthy.is_file(path) => some(Line { path, text })
      else => none
    })

    plan = plan_with(lines, damaged, Model {})
    check_path_files(plan, healthy, damaged)
    by_older = plan_for_model(damaged, healthy)
    expect climbers(plan, by_older) == climbers(by_older, plan)
  }
}
