import ./sketch { id_of, tree_of, usual_owner }
import ./tree { root }

// Proposes that `a` is a copy of `b`, and checks that a refusal changes nothing.
fn propose_copy(sample: Tree) -> Obstacle? {
  var draft = Draft.new(sample)
  a = id_of(sample, "a")
  obstacle = draft.link_copy(a, "b", Contents.of(sample), :alias_for("b"))
  if obstacle is none {
    expect draft.tree.entries[a].kind == :link("b")
    expect draft.links.map(link => link.path) == ["a"]
  } else {
    expect draft.tree.entries == sample.entries and draft.links.is_empty()
  }

  obstacle
}

test "a copy is linked only to the same bytes" {
  expect propose_copy(tree_of(["a = one", "b = one"])) is none
  expect propose_copy(tree_of(["a/x = 1", "b/x = 1"])) is none
  expect propose_copy(tree_of(["a = one", "b = two"])) == :other_bytes
  expect propose_copy(tree_of(["a/x = 1", "b/x = 2"])) == :other_bytes
}

test "the only real copy isn't replaced" {
  expect propose_copy(tree_of(["a = one", "b -> a"])) == :would_loop
  expect propose_copy(tree_of(["a/x = 1", "b/x -> ../a/x"])) == :would_disturb("b/x")
}

test "links into a duplicate branch have to reach the same bytes afterward" {
  expect propose_copy(tree_of(["a/x = 1", "b/x = 1", "l -> a/x", "broken -> a/y"])) is none

  // With a link at a, a/.. would be the folder c.
  sample = tree_of(["a/x = 1", "c/d/x = 1", "b -> c/d", "y = 2", "c/y = 3", "l -> a/../y"])
  expect propose_copy(sample) == :would_disturb("l")
}

test "a branch stays if a link that leaves the tree may come back and climb out of it" {
  lines: List<Text> = ["a/x = 1", "c/d/x = 1", "b -> c/d", "y = 2", "c/y = 3", "back -> /t/a"]
  doubling = each("../t/a/../y", "/build/t/a/../y", "back/../y")
  expect propose_copy(tree_of(lines + ["l -> {doubling}"])) == :would_disturb("l")
  expect propose_copy(tree_of(lines + ["l -> {each("/build/t/a/x", "/usr/lib/../y")}"])) is none
}

test "a link isn't made if it takes another past forty hops" {
  var sample = tree_of(["a = x", "b = x", "1 -> a"])
  for n in 2..=39 {
    _ = sample.add(root, "{n}", :link("{n - 1}"), 0o777, usual_owner)
  }

  expect propose_copy(sample) is none

  _ = sample.add(root, "40", :link("39"), 0o777, usual_owner)
  expect propose_copy(sample) == :would_disturb("40")
}

fn folders_with_modes(copy_mode: Int, original_mode: Int) -> Tree {
  var sample = tree_of(["a/", "b/"])
  _ = sample.add(id_of(sample, "a"), "run", :file(File { size: 1 }), copy_mode, usual_owner)
  _ = sample.add(id_of(sample, "b"), "run", :file(File { size: 1 }), original_mode, usual_owner)
  sample
}

test "nobody loses the right to read or run a file" {
  expect propose_copy(folders_with_modes(0o755, 0o644)) == :fewer_permissions
  expect propose_copy(folders_with_modes(0o644, 0o600)) == :fewer_permissions
  expect propose_copy(folders_with_modes(0o644, 0o555)) is none
}

fn propose_with_modes(lines: [Text], modes: [(Text, Int)]) -> Obstacle? {
  propose_copy(tree_of(lines, Map.of_pairs(modes)))
}

test "a copy isn't linked to an original in a folder that its readers can't enter" {
  trees: List<List<Text>> = [
    ["a = 1", "b -> d/x", "d/x = 1"],
    ["a/x = 1", "b/x -> ../d/x", "d/x = 1"],
    ["a/x -> ../y", "y = 1", "b/x -> ../d/../y", "d/"],
  ]
  lines = trees[each(0..trees.size)]
  expect propose_with_modes(lines, [("d", each(0o700, 0o744))]) == :fewer_permissions
  expect propose_with_modes(lines, [("d", 0o711)]) is none
}

test "a link in a duplicate branch counts as what it lets people read" {
  lines: List<Text> = ["a/x -> ../y", "y = 1", "b/x = 1"]
  expect propose_with_modes(lines, [("b/x", 0o700)]) == :fewer_permissions
}

test "those who couldn't reach a copy have nothing to lose" {
  lines: List<Text> = ["a/x = 1", "b/x -> ../d/x", "d/x = 1"]
  expect propose_with_modes(lines, [("a", 0o700), ("d", 0o700)]) is none
}
