import ./sketch { id_of, tree_of }

fn a_matches_b(lines: [Text]) -> Bool {
  sample = tree_of(lines)
  Contents.of(sample).are_same(id_of(sample, "a"), id_of(sample, "b"))
}

test "files match by their bytes" {
  expect a_matches_b(["a = one", "b = one"])
  expect not a_matches_b(["a = one", "b = two"])
  expect not a_matches_b(["a = ", "b/"])
}

test "folders match by names and bytes, in any order" {
  expect a_matches_b(["a/x = 1", "a/d/y = 2", "b/d/y = 2", "b/x = 1"])
  expect not a_matches_b(["a/x = 1", "b/y = 1"])
  expect not a_matches_b(["a/d/x = 1", "b/d/x = 2"])
  expect not a_matches_b(["a/x = 1", "a/empty/", "b/x = 1"])
}

test "a link counts as what it leads to" {
  expect a_matches_b(["a/x = 1", "a/y = 1", "b/x = 1", "b/y -> x"])
  expect not a_matches_b(["a -> c/d", "c/d/y -> ../x", "c/x = 1", "b/y -> ../x", "x = 2"])
}

test "what can't be read to its end matches nothing" {
  expect not a_matches_b(["a/p|", "b/p|"])
  expect not a_matches_b(["a/l -> nothing", "b/l -> nothing"])
  expect not a_matches_b(["a/l -> ..", "b/l -> .."])
}
