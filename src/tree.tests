import ./sketch { id_of, tree_of, usual_owner }

fn end_of(sample: Tree, path: Str) -> Text {
  match sample.resolve(root, path).end {
    :found(id) => "/{sample.path(id)}"
    :missing => "missing"
    :outside => "outside"
    :looped => "looped"
    :opaque => "opaque"
  }
}

test "a path is resolved through links, and .. leaves the folder that was really reached" {
  sample = tree_of(["a/b/file = x", "short -> a/b", "a/again -> ../short/file"])
  expect end_of(sample, "a/again") == "/a/b/file"
  expect end_of(sample, "./short//file") == "/a/b/file"
  expect end_of(sample, "short/..") == "/a"
  expect end_of(sample, "short/") == "/a/b"
}

test "each way that a path can fail is told apart" {
  sample = tree_of(["file = x", "up -> ..", "abs -> /file", "a -> b", "b -> a", "pipe|"])
  expect end_of(sample, each("nothing", "file/", "file/..")) == "missing"
  expect end_of(sample, each("..", "up/file", "abs", "/file")) == "outside"
  expect end_of(sample, "a") == "looped"
  expect end_of(sample, each("pipe", "pipe/x")) == "opaque"
}

test "forty links are followed, and no more" {
  var sample = tree_of(["0 = x"])
  for n in 1..=41 {
    _ = sample.add(root, "{n}", :link("{n - 1}"), 0o777, usual_owner)
  }

  expect end_of(sample, "40") == "/0"
  expect end_of(sample, "41") == "looped"
}

test "a link's text leads to its target" {
  sample = tree_of(["a/b/x = 1", "a/b/y = 2", "a/c/z = 3", "top = 4"])
  expect sample.link_text(id_of(sample, "a/b/x"), id_of(sample, "a/c/z")) == "../c/z"

  link = each(1..sample.entries.size)
  target = each(0..sample.entries.size)
  expect sample.resolve(sample.parent(link), sample.link_text(link, target)).end == :found(target)
}

test "a walk finds cycles, and two ways to one folder aren't one" {
  expect tree_of(["a/up -> .."]).walk(root).has_cycle
  expect tree_of(["a/x -> ../b", "b/y -> ../a"]).walk(root).has_cycle
  expect not tree_of(["a/x -> ../c", "b/y -> ../c", "c/f = 1"]).walk(root).has_cycle
}

test "what's in a replaced folder is gone" {
  var sample = tree_of(["a/b/f = 1", "c/"])
  file = id_of(sample, "a/b/f")
  expect sample.is_present(file)
  _ = sample.replace_kind(id_of(sample, "a"), :link("c"))
  expect not sample.is_present(file)
  expect end_of(sample, "a/b/f") == "missing"
}
