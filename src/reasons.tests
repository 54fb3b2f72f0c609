// Checks that the reason given for each link is true, on random trees. What the names mean is
// written out by hand here, so that a slip in the program's reading of them can't hide.
import random
import ./findings { Link, Plan, Reason }
import ./model { Model, flatten, random_nest, random_tree, split, with_sound_links }
import ./plans { plan_for, plan_for_model }

// Each name with a version, and what it was called in the older release.
const renumbered: List<(Text, Text)> = [
  ("a.so.1", "a.so.0"),
  ("a.so.1.2", "a.so.0.19"),
  ("v-1.0", "v-0.9"),
]

const shortened: List<(Text, Text)> = [
  ("a.so", "a.so.1"),
  ("a.so", "a.so.1.2"),
  ("a.so.1", "a.so.1.2"),
  ("v", "v-1.0"),
]

const aliases: List<Text> = ["latest", "Current", "default", "stable"]

// These are what people call real copies, or only look as if they had a version.
const decoys: List<Text> = [
  "backup", "old", "new", "copy", "latest.bak", "a.so.bak", "v.1.orig", "v.1", "v-2", "v2", "V",
  "v~", "b.so", "a",
]

// A few at a time, so that they meet in one folder.
fn random_names(edit rng: random.Rng) -> List<Text> {
  [
    "a.so",
    "a.so.1",
    "a.so.1.2",
    "v",
    "v-1.0",
    aliases[rng.below(aliases.size)],
    decoys[rng.below(decoys.size)],
    decoys[rng.below(decoys.size)],
  ]
}

fn older_name(name: Str) -> Text { renumbered.first_where(pair => pair.0 == name)?.1 else name }

fn older_path(path: Str) -> Text { split(path).map(name => older_name(name)).join("/") }

fn older_release(healthy: Model) -> Model {
  var older = Model {}
  for path, node in healthy.nodes {
    older.nodes[path.map(name => older_name(name))] = match node {
      :file(_) => :file("older")
      :folder => :folder
      :link(text) => :link(older_path(text))
    }
  }

  older
}

// Returns the path that the older release has in this entry's place.
fn place_in(older: Model, path: Str) -> List<Text>? {
  names = split(older_path(path))
  (try older.reach([], names[..names.size - 1].join("/"))) + [names[names.size - 1]]
}

fn is_true(link: Link, older: Model) -> Bool {
  name = split(link.path).last() else return false
  parts = split(link.text)
  target = parts.last() else return false
  is_path_file = link.damage is :path_file(_)
  if not is_path_file and link.reason is not :older_link(_, _) and parts.size > 1 { return false }

  match link.reason {
    :shorter_than(fuller) => fuller == target and shortened.has((name, fuller))
    :alias_for(version) => version == target and aliases.has(name) and older_name(target) != target
    :same_name => is_path_file and parts.size > 1 and target == name
    :climbs => is_path_file and parts[0] == ".."
    :asked(_, _) => false  // These plans have no decisions.
    :older_link(path, text) => place_in(older, link.path) == split(path)
      and older.nodes.get(split(path)) == :link(text)
      and (older_path(link.text) == text
        or text.trim_chars(ascii_set("./")).contains("..")
        or is_detour(link, older, path, text))
  }
}

// From a branch that was a link, it takes another text to name what the older link named.
fn is_detour(link: Link, older: Model, path: Str, text: Str) -> Bool {
  older_path(link.path) != path
    and older_path(named_by(link)) == named_by(Link { ..link, path, text })
}

test "every link has a reason that's true" (seed: u64) {
  var rng = random.new(seed)
  names = random_names(edit rng)
  healthy = random_tree(edit rng, names)
  damaged = flatten(edit rng, healthy)
  for older in [Model {}, older_release(healthy), older_release(random_tree(edit rng, names))] {
    for link in plan_for_model(damaged, older).links {
      expect is_true(link, older)
      if link.damage is :path_file(held) { expect held == link.text }
      if place_in(older, link.path) is some(place) {
        expect older.nodes.get(place) is none | some(:link(_))
      }
    }
  }
}

test "an older release with other version numbers brings every sound link back" (seed: u64) {
  var rng = random.new(seed)
  healthy = with_sound_links(random_tree(edit rng, random_names(edit rng)))
  var tree = flatten(edit rng, healthy)
  for link in plan_for_model(tree, older_release(healthy)).links {
    tree.put(split(link.path), :link(link.text))
  }

  expect tree.lines() == healthy.lines()
}

test "no decoy is linked to its twin, whatever that's called" {
  for decoy in decoys {
    for twin in decoys + aliases + ["a.so", "a.so.1", "a.so.1.2", "v", "v-1.0"] {
      if twin == decoy { continue }
      for ending in [" = same", "/x = same"] {
        expect plan_for([decoy + ending, twin + ending]).links == []
      }
    }
  }
}

test "the random trees reach each kind of reason" {
  var seen = Set<Text>()
  for seed in 0..1500 {
    var rng = random.new(u64(seed))
    healthy = random_tree(edit rng, random_names(edit rng))
    damaged = flatten(edit rng, healthy)
    for older in [Model {}, older_release(healthy)] {
      for link in plan_for_model(damaged, older).links {
        seen.add("{"{link.damage}".cut('(').0} {"{link.reason}".cut('(').0}")
      }
    }
  }

  for damage in ["copied_file", "copied_folder", "path_file"] {
    for reason in ["shorter_than", "alias_for", "older_link"] {
      expect seen.has("{damage} {reason}")
    }
  }

  expect seen.has("path_file same_name") and seen.has("path_file climbs")
}

// Returns the path that a link's text names, if each folder above the link is a real one.
fn named_by(link: Link) -> Text {
  var path = split(link.path)
  _ = path.pop()
  for name in split(link.text) {
    if name == ".." { _ = path.pop() } else { path.push(name) }
  }

  path.join("/")
}

// A link that cites an older link leads to the very entry that the lost link led to.
fn check_targets(plan: Plan, healthy: Model) {
  for link in plan.links {
    if link.reason is :older_link(_, _) {
      expect healthy.reach([], named_by(link)) == healthy.reach([], link.path)
    }
  }
}

// The release before had the same files, and this one has its entries beside their new versions.
fn side_by_side(newer: Model) -> (Model, Model) {
  var older = older_release(newer)
  for path, node in newer.nodes {
    if node is :file(_) { older.nodes[path.map(name => older_name(name))] = node }
  }

  var both = copy newer
  for path, node in older.nodes { both.nodes[path] = node }
  (older, with_sound_links(both))
}

const versioned_names: List<Text> = ["a.so", "a.so.1", "a.so.1.2", "v-1.0", "v-1.0", "x"]

test "with both versions in the tree, no older link leads a copy to the wrong one" (seed: u64) {
  var rng = random.new(seed)
  for _ in 0..5 {
    (older, healthy) = side_by_side(with_sound_links(random_tree(edit rng, versioned_names)))
    check_targets(plan_for_model(flatten(edit rng, healthy), older), healthy)
  }
}

// Every file has the same bytes, so they give no hint, and some links go through others and climb.
fn misleading_nest(edit rng: random.Rng) -> Model {
  var healthy = with_sound_links(random_nest(edit rng))
  for path, node in copy healthy.nodes {
    if node is :file(_) { healthy.put(path, :file("same!")) }
    if node is :link(_) and not healthy.is_file(path) and rng.below(2) == 0 {
      healthy.put(
        path[..path.size - 1] + ["via-{path[path.size - 1]}"],
        :link("{path[path.size - 1]}/../x"),
      )
    }
  }

  healthy
}

test "in a branch that stays, each copy of a file gets a link to where its own led" (seed: u64) {
  var rng = random.new(seed)
  healthy = misleading_nest(edit rng)
  var damaged = copy healthy
  for path, node in healthy.nodes {
    if node is not :link(_) { continue }

    damaged.put_copy(path, healthy, path)
    if not healthy.is_file(path) { damaged.put(path + ["extra"], :file("in {path}!")) }
  }

  plan = plan_for_model(damaged, healthy)
  check_targets(plan, healthy)
  for link in plan.links { damaged.put(split(link.path), :link(link.text)) }
  for path, node in damaged.nodes {
    if node is :file(_) and place_in(healthy, path.join("/")) is some(place) {
      expect healthy.nodes.get(place) is not some(:link(_))
    }
  }
}
