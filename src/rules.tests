// Checks the rules in NOTES.md on random trees, by carrying out each plan in a separate model.
import random
import system
import ./decisions
import ./findings { Doubt, Link, Plan }
import ./model {
  Model, everybody, flatten, flatten_by_kind, is_sound, model_of, random_nest, random_tree, split,
  with_misleading_files, with_random_modes, with_random_rights, with_sound_links,
}
import ./plans { plan_for_model }
import ./sketch { tree_of }
import ./starter

const telling_names: List<Text> = [
  "a.so", "a.so.1", "a.so.1.2", "a.so.2", "latest", "v", "v-1.0", "x",
]

const plain_names: List<Text> = ["a", "b", "c", "d1", "e.1"]

fn check_rights(before: Model, path: [Text], after: Model) {
  for who in everybody() {
    left = Map.of_pairs(after.rights(path, who))
    for (below, had) in before.rights(path, who) {
      expect (had.bits & ~(left.get(below)?.bits else 0)) == 0
      if left.get(below) is some(has) { expect has.runs_as == had.runs_as }
    }
  }
}

fn check_step(before: Model, link: Link, after: Model) {
  if link.damage is :path_file(text) { expect before.nodes.get(split(link.path)) == :file(text) }
  if link.damage is not :path_file(_) { check_rights(before, split(link.path), after) }

  for path, _ in before.nodes {
    if before.reach([], path.join("/")) is none { continue }
    expect after.reach([], path.join("/")) is not none
    if link.damage is not :path_file(_) { expect after.view(path) == before.view(path) }
  }
}

// Makes the links one at a time, and checks the rules after each.
fn carry_out(plan: Plan, damaged: Model) -> Model {
  var now = copy damaged
  for count, link in plan.links {
    before = copy now
    expect now.nodes.get(split(link.path)) is some(:file(_) | :folder)
    now.put(split(link.path), :link(link.text))
    check_step(before, link, now)
    for made in plan.links[..=count] { expect is_sound(now, split(made.path)) }
  }

  now
}

test "no plan changes what a reader sees, loops or leaves the tree" (seed: u64) {
  var rng = random.new(seed)
  healthy = random_tree(edit rng, telling_names)
  damaged = flatten(edit rng, healthy)
  for older in [Model {}, healthy, random_tree(edit rng, telling_names)] {
    repaired = carry_out(plan_for_model(damaged, older), damaged)
    expect plan_for_model(repaired, older).links.is_empty()
  }
}

test "whatever the modes, nobody loses the right to read or run a copy" (seed: u64) {
  var rng = random.new(seed)
  healthy = with_sound_links(random_tree(edit rng, telling_names))
  damaged = with_random_modes(edit rng, flatten(edit rng, healthy))
  _ = carry_out(plan_for_model(damaged, healthy), damaged)
}

test "whoever owns what, nobody loses a right, and nothing runs with other rights" (seed: u64) {
  var rng = random.new(seed)
  healthy = with_sound_links(random_tree(edit rng, telling_names))
  damaged = with_random_rights(edit rng, flatten(edit rng, healthy), 4)
  _ = carry_out(plan_for_model(damaged, healthy), damaged)
}

// In each of these p/a is a duplicate, and some way to its bytes goes through other folders.
const crossings: List<List<Text>> = [
  ["p/a = 1", "p/a-1.2 -> ../d/f", "d/f = 1"],
  ["p/a/f = 1", "p/a-1.2 -> ../d/e", "d/e/f = 1"],
  ["p/a/f = 1", "p/a-1.2/f -> ../../d/f", "d/f = 1"],
  ["p/a/f -> ../../e/f", "e/f = 1", "p/a-1.2/f -> ../../d/f", "d/f = 1"],
  ["p/a/f = 1", "p/a-1.2 -> ../d/e", "d/e/f = 1", "p/y = 2", "d/y = 2", "l -> p/a/../y"],
  ["p/a/f = 1", "p/a-1.2 -> ../d/e", "d/e/f = 1", "d/a/f = 1", "l -> p/a/../a/f"],
]

test "nobody loses a right by way of other people's folders, or of an existing link" (seed: u64) {
  var rng = random.new(seed)
  for lines in crossings {
    for _ in 0..10 {
      damaged = with_random_rights(edit rng, model_of(lines), 2)
      repaired = carry_out(plan_for_model(damaged, Model {}), damaged)
      check_rights(damaged, [], repaired)
    }
  }
}

test "without a version or an older release, no duplicate becomes a link" (seed: u64) {
  var rng = random.new(seed)
  healthy = random_tree(edit rng, plain_names)
  expect plan_for_model(flatten(edit rng, healthy), Model {}).links
    .all(link => link.damage is :path_file(_))
}

test "given the tree as it was, every sound link comes back" (seed: u64) {
  var rng = random.new(seed)
  healthy = with_sound_links(random_tree(edit rng, telling_names))
  damaged = flatten(edit rng, healthy)
  expect carry_out(plan_for_model(damaged, healthy), damaged).lines() == healthy.lines()
}

// Some of the links are new since the older release, so there are only names to go by.
fn without_some_links(edit rng: random.Rng, take release: Model) -> Model {
  release.nodes.retain((_, node) => node is not :link(_) or rng.below(3) > 0)
  with_sound_links(release)
}

test "a copy of a real file keeps its bytes, whatever they look like" (seed: u64) {
  var rng = random.new(seed)
  sound = with_sound_links(random_tree(edit rng, telling_names))
  healthy = with_misleading_files(edit rng, sound, telling_names)
  damaged = flatten(edit rng, healthy)
  for older in [healthy, without_some_links(edit rng, healthy)] {
    repaired = carry_out(plan_for_model(damaged, older), damaged)
    for path, node in damaged.nodes {
      is_path_file = healthy.nodes.get(path) is some(:link(text)) and node == :file(text)
      if node is :file(_) and not is_path_file { expect repaired.view(path) == damaged.view(path) }
    }
  }
}

fn check_path_files(plan: Plan, healthy: Model, damaged: Model) {
  repaired = carry_out(plan, damaged)
  for path, node in damaged.nodes {
    if node is not :file(_) { continue }

    // It may end at a doubtful path file, which stands for what its own link showed.
    end = repaired.reach([], path.join("/")) else panic("carry_out has followed it")
    expect healthy.view(end) == healthy.view(path)
  }
}

test "a path file leads where its link did, even in a duplicate branch" (seed: u64) {
  var rng = random.new(seed)
  healthy = with_sound_links(random_nest(edit rng))
  damaged = flatten_by_kind(healthy)
  check_path_files(plan_for_model(damaged, healthy), healthy, damaged)
}

// Leaves out what goes with a branch that only the other plan has evidence to replace.
fn climbers(plan: Plan, other: Plan) -> List<Text> {
  plan.doubts
    .filter(doubt => doubt.obstacle is :climbs_out_of_branch)
    .map(doubt => doubt.path)
    .filter(path => not other.links.any(link => path.starts_with("{link.path}/")))
}

test "my lines for branches hold back the same path files as an older release does" (seed: u64) {
  var rng = random.new(seed)
  for _ in 0..10 {
    healthy = with_sound_links(random_nest(edit rng))
    damaged = flatten_by_kind(healthy)
    lines = shuffled_paths(edit rng, healthy).filter_map(path => match healthy.nodes.get(path) {
      some(:link(text)) if not healthy.is_file(path) => some(Line { path, text })
      else => none
    })

    plan = plan_with(lines, damaged, Model {})
    check_path_files(plan, healthy, damaged)
    by_older = plan_for_model(damaged, healthy)
    expect climbers(plan, by_older) == climbers(by_older, plan)
  }
}

// Whether the report names the entry, or a folder that it's in.
fn is_reported(plan: Plan, path: [Text]) -> Bool {
  any size in 1..=path.size {
    named = path[..size].join("/")
    plan.doubts.any(doubt => doubt.path == named or doubt.clues.has(:same_bytes(named)))
  }
}

fn was_real(older: Model, path: [Text]) -> Bool {
  folder = older.reach([], path[..path.size - 1].join("/")) else return false
  older.nodes.get(folder + [path[path.size - 1]]) is some(:file(_) | :folder)
}

// With so few names, whole folders often match.
const few_names: List<Text> = ["a", "a.so", "a.so.1"]

test "every twin that's left is reported, unless it was real in the older release" (seed: u64) {
  var rng = random.new(seed)
  for _ in 0..10 {
    healthy = with_sound_links(random_tree(edit rng, few_names))
    damaged = flatten(edit rng, healthy)
    for older in [Model {}, without_some_links(edit rng, healthy)] {
      plan = plan_for_model(damaged, older)
      repaired = carry_out(plan, damaged)
      for path, node in repaired.nodes {
        if node is not :file(_) or node == :file("") or was_real(older, path) { continue }
        if repaired.nodes.count((_, other) => other == node) > 1 { expect is_reported(plan, path) }
      }
    }
  }
}

test "however a sound link was spelled, it isn't said to loop, leave or dangle" (seed: u64) {
  var rng = random.new(seed)
  for _ in 0..5 {
    var healthy = random_nest(edit rng)
    healthy.nodes.retain((_, node) => node is not :link(_))
    target = rng.choice(healthy.nodes.keys()) else panic("it has folders")
    text = target.join("/") + (rng.choice(["", "/", "/.", "/..", "/../x", "/../.."]) else "")
    healthy.put(["l"], :link(text))
    if not is_sound(healthy, ["l"]) { continue }

    var damaged = copy healthy
    damaged.put_copy(["l"], healthy, ["l"])
    for doubt in plan_for_model(damaged, healthy).doubts {
      expect doubt.obstacle is not :would_loop | :would_leave | :would_dangle
    }
  }
}

// Makes path files of the links, and adds links that leave the tree. Those called `out` end in the
// name of one of its folders.
fn with_ways_out(edit rng: random.Rng, healthy: Model) -> Model {
  var damaged = copy healthy
  for path, node in healthy.nodes {
    if node is :link(text) { damaged.put(path, :file(text)) }
    if node is not :folder { continue }

    damaged.put(path + ["away"], :link("/etc/nothing"))
    if rng.below(3) == 0 { damaged.put(path + ["out"], :link("/usr/d{rng.below(4)}")) }
  }

  damaged
}

test "a loop is only given as a fact if it's inside the tree, and no harmless link is blamed" (
  seed: u64,
) {
  var rng = random.new(seed)
  healthy = random_nest(edit rng)
  damaged = with_ways_out(edit rng, healthy)
  plan = plan_for_model(damaged, healthy)
  repaired = carry_out(plan, damaged)
  for doubt in plan.doubts {
    path = split(doubt.path)
    var tried = copy repaired
    tried.put(path, healthy.nodes.get(path) else continue)
    if doubt.obstacle is :would_loop { expect tried.view(path) is none }
    if doubt.obstacle is :may_loop(link) { expect link.ends_with("/out") }
  }
}

test "the random trees reach each kind of damage, and the dangerous cases" {
  var seen = Set<Text>()
  for seed in 0..1000 {
    var rng = random.new(u64(seed))
    healthy = random_tree(edit rng, telling_names)
    made = plan_for_model(flatten(edit rng, healthy), healthy)
    for link in made.links { seen.add("{link.damage}".cut('(').0) }
    for doubt in made.doubts { seen.add("{doubt.obstacle}".cut('(').0) }
  }

  expect seen.has(each("copied_file", "copied_folder", "path_file", "would_loop", "would_leave"))
}

// A line of the decisions. One with no text keeps its entry.
data Line { path: List<Text>, text: Text? }

fn Line.written(self) -> Text {
  match @text {
    some(text) => "link {@path.join("/")} -> {text}\n"
    none => "keep {@path.join("/")}\n"
  }
}

fn plan_with(lines: [Line], damaged: Model, older: Model) -> Plan {
  plan_for_model(damaged, older, lines.map(line => line.written()).join(""))
}

fn shuffled_paths(edit rng: random.Rng, within: Model) -> List<List<Text>> {
  var paths = within.nodes.keys()
  rng.shuffle(edit paths)
  paths
}

// A line may ask for the link that was there, for a twin or for any entry at all.
fn random_lines(edit rng: random.Rng, healthy: Model, damaged: Model) -> List<Line> {
  var lines = List<Line>()
  for path in shuffled_paths(edit rng, damaged).first_items(1 + rng.below(6)) {
    others = shuffled_paths(edit rng, damaged)
    twin = others.first_where(other => other != path and damaged.view(other) == damaged.view(path))
    up = "../".repeat(path.size - 1)
    text: Text? = match (damaged.nodes.get(path), healthy.nodes.get(path), rng.below(6)) {
      (_, _, 0) => none
      (some(:link(held)), _, _) => held
      (_, _, 1) => up + others[0].join("/")
      (_, some(:link(held)), 2 | 3 | 4) => held
      else => up + (twin else path).join("/")
    }

    lines.push(Line { path, text })
  }

  lines
}

test "whatever I decide, the rules hold, and I get what I asked for or am told why not" (
  seed: u64,
) {
  var rng = random.new(seed)
  healthy = random_tree(edit rng, telling_names)
  damaged = with_random_rights(edit rng, flatten(edit rng, healthy), 12)
  for older in [Model {}, healthy, random_tree(edit rng, telling_names)] {
    lines = random_lines(edit rng, healthy, damaged)
    plan = plan_with(lines, damaged, older)
    repaired = carry_out(plan, damaged)
    for line in lines {
      now = repaired.nodes.get(line.path)
      is_listed = plan.doubts.any(doubt => split(doubt.path) == line.path)
      if now == damaged.nodes.get(line.path) {
        expect is_listed == (line.text is not none and now is not some(:link(_)))
      } else {
        expect line.text is some(text) and now == :link(text) and not is_listed
      }
    }

    // The file works again. Path files are judged before copies, so one that was listed may find
    // its way clear by now. Nothing else does.
    again = plan_with(lines, repaired, older).links
    expect again.first_items(1).all(
      link => link.damage is :path_file(_) and plan.doubts.any(doubt => doubt.path == link.path)
    )
  }
}

test "with a line for each sound link and a keep for the rest, the tree comes back" (seed: u64) {
  var rng = random.new(seed)
  healthy = with_sound_links(random_tree(edit rng, telling_names))
  damaged = flatten(edit rng, healthy)
  lines = shuffled_paths(edit rng, healthy).map(path => Line {
    path,
    text: if healthy.nodes.get(path) is some(:link(text)) { some(text) } else { none },
  })

  for older in [Model {}, healthy] {
    plan = plan_with(lines, damaged, older)
    expect carry_out(plan, damaged).lines() == healthy.lines() and plan.doubts.is_empty()
  }
}

test "the random lines reach each kind of damage, and the dangerous cases" {
  var seen = Set<Text>()
  for seed in 0..1000 {
    var rng = random.new(u64(seed))
    healthy = random_tree(edit rng, telling_names)
    damaged = with_random_rights(edit rng, flatten(edit rng, healthy), 12)
    made = plan_with(random_lines(edit rng, healthy, damaged), damaged, healthy)
    for link in made.links {
      if link.reason is :asked(_, _) { seen.add("{link.damage}".cut('(').0) }
    }

    for doubt in made.doubts {
      if doubt.clues.any(clue => clue is :suggests(:asked(_, _))) {
        seen.add("{doubt.obstacle}".cut('(').0)
      }
    }
  }

  expect seen.has_all(Set.of<Text>([
    "copied_file", "copied_folder", "path_file", "other_bytes", "would_loop", "would_leave",
    "fewer_permissions", "named_inside",
  ]))
}

fn way_between(link: [Text], target: [Text]) -> Text {
  var folder = link[..link.size - 1], rest = target
  while folder.size > 0 and rest.size > 1 and folder[0] == rest[0] {
    folder = folder[1..]
    rest = rest[1..]
  }

  "../".repeat(folder.size) + rest.join("/")
}

// The lines that a starter file has for a case, before any is left out.
fn ways_to_settle(doubt: Doubt) -> List<Line> {
  path = split(doubt.path)
  var held = List<Line>(), twins = List<Line>()
  for clue in doubt.clues {
    if clue is :holds(text) { held.push(Line { path, text }) }
    if clue is :same_bytes(name) {
      other = split(name)
      twins.push(Line { path: other, text: none })
      twins.push(Line { path, text: way_between(path, other) })
      twins.push(Line { path: other, text: way_between(other, path) })
    }
  }

  var lines: List<Line> = [Line { path, text: none }]
  lines + if held.is_empty() { twins } else { held }
}

fn is_mistake(line: Line, within: Model) -> Bool {
  node = within.nodes.get(line.path) else return true
  node is :link(held) and line.text is some(text) and text != held
}

test "a starter file decides nothing, and has just the lines that would be no mistake" (seed: u64) {
  var rng = random.new(seed)
  healthy = random_tree(edit rng, telling_names)
  damaged = with_random_rights(edit rng, flatten(edit rng, healthy), 6)
  scanned = tree_of(damaged.lines(), damaged.modes, damaged.owners)
  for older in [Model {}, healthy, random_tree(edit rng, telling_names)] {
    mine = random_lines(edit rng, healthy, damaged).first_items(rng.below(7)).map(line => line)
    plan = plan_with(mine, damaged, older)
    repaired = carry_out(plan, damaged)
    decided = decisions.parse(mine.map(line => line.written()).join(""), scanned)
    file = starter.render(plan, scanned, decided)
    expect decisions.parse(file, scanned).by_path.is_empty()

    expected = plan.doubts
      .flat_map(doubt => ways_to_settle(doubt))
      .filter(line => not is_mistake(line, repaired) and mine.all(own => own.path != line.path))
    text = system.decode_file_name(file)
    offered = text.lines().filter(line => line != "" and not line.starts_with("# "))
    expect offered.map(line => "{line}\n") == expected.map(line => "#{line.written()}")

    // After a dry run, a line meets the tree as it was.
    for within in [scanned, tree_of(repaired.lines())] {
      for line in offered { expect decisions.parse(line[1..], within).by_path.size == 1 }
    }
  }
}
