// Checks which path files a plan rebuilds, with no older release and no decisions.
import ./plans { doubts, links, plan_for }

// What counts as evidence.

test "path files become links, each after those that it leads through" {
  made = plan_for([
    "lib/liba.so = liba.so.3",
    "lib/liba.so.3 = ./liba.so.3.1\r\n",
    "lib/liba.so.3.1 = A",
    "a.h = latest/a.h",
    "latest = 3.1/",
    "3.1/a.h = H",
    "doc/COPYING = ../LICENSE",
    "LICENSE = L",
  ])
  expect links(made) == [
    "lib/liba.so.3 -> liba.so.3.1",
    "latest -> 3.1",
    "doc/COPYING -> ../LICENSE",
    "lib/liba.so -> liba.so.3",
    "a.h -> latest/a.h",
  ]
  expect made.doubts.is_empty()
}

test "a file that merely names its neighbor is listed, and other text is ignored" {
  made = plan_for(["VERSION = 3.1", "latest = 3.1\n", "3.1/x = 1", "prefix = /usr", "me = me"])
  expect made.links.is_empty()
  expect doubts(made) == [("VERSION", :path_only), ("latest", :path_only)]
}

test "no form of a path is evidence if it has a line ending" {
  (name, path) = each(("d/up", "../x"), ("f", "v-1.0/f"), ("latest", "v-1.0"))
  ending = each("", "\n", "\r\n")
  made = plan_for(["{name} = {path}{ending}", "x = 1", "v-1.0/f = 2"])
  if ending == "" {
    expect links(made) == ["{name} -> {path}"]
  } else {
    expect made.links.is_empty() and doubts(made) == [(name, :path_only)]
  }
}

// Paths that lead outside or to nothing.

test "a path file isn't rebuilt if it leaves the tree, or leads to nothing" {
  made = plan_for([
    "liba.so = /usr/lib/liba.so.3",
    "b = ../t/x",
    "x = 1",
    "d/c = ../out/x",
    "out -> /tmp",
    "d/e = ../gone",
    "d/f = ../x/",
    "d/g = ../pipe",
    "pipe|",
    "d/h = ../d/../x",
  ])
  expect made.links.is_empty()
  expect doubts(made) == [
    ("b", :would_leave),
    ("d/c", :would_leave),
    ("d/e", :would_dangle),
    ("d/f", :would_dangle),
    ("d/g", :opaque_target),
    ("d/h", :doubles_back),
    ("liba.so", :would_leave),
  ]
}

test "two files with the same broken path aren't copies of each other" {
  made = plan_for(["liba.so = liba.so.3.1", "liba.so.3 = liba.so.3.1"])
  expect made.links.is_empty()
  expect doubts(made) == [("liba.so", :would_dangle), ("liba.so.3", :would_dangle)]
}

// Loops.

test "path files that lead to each other, or to a folder above, are loops" {
  made = plan_for(["a/x = ../b/x", "b/x = ../a/x", "c/up = ..", "d/up = ../c/up"])
  expect made.links.is_empty()
  expect doubts(made) == [
    ("a/x", :would_loop),
    ("b/x", :would_loop),
    ("c/up", :would_loop),
    ("d/up", :through_doubtful),
  ]
}

test "the link that would close a cycle of folders is left out" {
  made = plan_for(["a/x = ../b", "b/y = ../a"])
  expect links(made) == ["a/x -> ../b"]
  expect doubts(made) == [("b/y", :would_loop)]

  revived = plan_for(["a/x = ../b", "b/f = 1", "c/l -> ../a/x/../c"])
  expect doubts(revived) == [("a/x", :would_loop)]
}

test "a path file stays if it may close a cycle through a link that leaves the tree" {
  back = each("/build/t/a", "../../t/a", "../out/a", "/build/t/alias")
  made = plan_for(["a/x = ../b", "b/y -> {back}", "out -> /build/t", "alias -> /build/t/a"])
  expect made.links.is_empty()
  expect doubts(made) == [("a/x", :may_loop("b/y"))]
  expect links(plan_for(["a/x = ../b", "b/y -> /usr/lib"])) == ["a/x -> ../b"]
}

test "a loop inside the tree is certain, whatever else may loop" {
  guess = "b/{each("g", "z")} -> /usr/b"
  certain = each("b/y -> ../a", "c/l -> ../a/x/../c")
  expect doubts(plan_for(["a/x = ../b", guess, certain].sorted())) == [("a/x", :would_loop)]
}

test "the link that's blamed for a possible loop is on it, and not just on the way to it" {
  made = plan_for(["a/x = ../b", "b/first -> /usr/c", "c/second -> /usr/c"])
  expect doubts(made) == [("a/x", :may_loop("c/second"))]
}
