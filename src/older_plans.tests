// Checks what an older release does to a plan.
import ./findings { Obstacle, Plan }
import ./plans { doubts, links, plan_for }

// Older links.

test "the older release settles what names can't" {
  made = plan_for(
    ["lib/a = A", "lib64/a = A", "LICENSE = L", "COPYING = L", "NEWS = CHANGES\n", "CHANGES = C"],
    older: ["lib/a = 1", "lib64 -> lib/", "LICENSE = 2", "COPYING -> LICENSE", "NEWS -> ./CHANGES"],
  )
  expect links(made) == ["NEWS -> CHANGES", "COPYING -> LICENSE", "lib64 -> lib"]
  expect made.doubts.is_empty()
}

test "the older release breaks a tie, but the bytes say when a link has moved on" {
  older: List<Text> = ["a.so -> a.so.3", "a.so.3 = 3", "a.so.4 = 4"]
  tie = plan_for(["a.so = A", "a.so.3 = A", "a.so.4 = A"], older: older)
  expect links(tie) == ["a.so -> a.so.3"] and tie.doubts.is_empty()
  expect links(plan_for(["a.so = 4", "a.so.3 = 3", "a.so.4 = 4"], older: older))
    == ["a.so -> a.so.4"]
}

test "an older link isn't rebuilt over other bytes, out of the tree or in a loop" {
  made = plan_for(["a = 1", "b = 2", "c = 3", "d = 4", "e = 5", "x = 6", "y = 6"], older: [
    "a -> b", "c -> /etc/c", "d -> ../d", "e -> gone", "x -> y", "y -> x",
  ])
  expect links(made) == ["x -> y"]
  expect doubts(made) == [
    ("a", :other_bytes),
    ("c", :would_leave),
    ("d", :would_leave),
    ("e", :would_dangle),
    ("y", :would_loop),
  ]
  expect made.doubts[0].clues == [:suggests(:older_link("a", "b")), :differs("b")]
}

test "an older link that doubles back is rebuilt by the direct way" {
  made = plan_for(["a = 1", "b = 1", "d/"], older: ["a -> d/../b", "b = 0", "d/"])
  expect links(made) == ["a -> b"]
}

test "an older link that ends by going up isn't called a loop unless it is one" {
  lines: List<Text> = ["l/e/x = 1", "d/e/x = 1"]
  expect doubts(plan_for(lines, older: ["l -> d/e/..", "d/e/x = 0"])) == [("l", :doubles_back)]
  expect doubts(plan_for(["d/l = 1"], older: ["d/l -> {each("..", ".", "l")}"]))
    == [("d/l", :would_loop)]
}

// Entries that were real.

test "what was real in the older release isn't linked" {
  lines: List<Text> = ["a.so = A", "a.so.1 = A", "d/up = ../x", "x = X", "y = X", "VERSION = d"]
  made = plan_for(lines, older: lines)
  expect made.links.is_empty()
  expect doubts(made) == [("a.so", :was_real), ("d/up", :was_real)]
}

test "a new twin of an older file is listed" {
  expect doubts(plan_for(["a = 1", "b = 1"], older: ["a = 0"])) == [("b", :contents_only)]
}

// Targets whose version has changed.

test "an older link is carried over to the new version numbers" {
  made = plan_for(["v2.0/libgoto.so.2 = G", "v2.0/libgotop-r2.0.so = G", "blas = G"], older: [
    "v1.9/libgoto.so.1 -> libgotop-r1.9.so",
    "v1.9/libgotop-r1.9.so = 1",
    "blas -> v1.9/libgoto.so.1",
  ])
  expect links(made) == ["blas -> v2.0/libgoto.so.2", "v2.0/libgoto.so.2 -> libgotop-r2.0.so"]
  expect made.doubts.is_empty()
}

test "two versions that fit an older link aren't a tie if they're one file" {
  made = plan_for(["a = 1", "b-1.1 = 1", "b-1.2 -> b-1.1"], older: ["a -> b-1.0", "b-1.0 = 0"])
  expect links(made) == ["a -> b-1.1"]
}

test "an older link isn't carried over into one of two new versions of a folder" {
  made = plan_for(["a = 1", "v-1.1/x = 1", "v-1.2/x = 1"], older: ["a -> v-1.0/x", "v-1.0/x = 0"])
  expect made.links.is_empty()
}

// Copies that are new versions themselves.

test "two older versions don't speak for a third, whichever of them had the link" {
  (linked, real) = each(("v-1.0", "v-1.1"), ("v-1.1", "v-1.0"))
  older: List<Text> = ["{linked}/a -> ../b", "{real}/a = 0", "b = 0"]
  made = plan_for(["v-1.2/a = 1", "b = 1"], older: older.sorted())
  expect made.links.is_empty()
  expect doubts(made) == [("v-1.2/a", :contents_only)]
}

test "from a new version, the older text may fit another version in any of its parts" {
  older: List<Text> = ["sdk-1.0/a -> ../v-1.0/w-1.0/b-1.0", "v-1.0/w-1.0/b-1.0 = 0"]
  other = each("v-2.0/w-1.0/b-1.0", "v-1.0/w-2.0/b-1.0", "v-1.0/w-1.0/b-2.0", "v-2.0/w-2.0/b-2.0")
  lines: List<Text> = ["sdk-2.0/a = A", "{other} = A"]
  expect links(plan_for(lines + ["v-1.0/w-1.0/b-1.0 = 0"], older: older))
    == ["sdk-2.0/a -> ../{other}"]

  tie = plan_for(lines + ["v-1.0/w-1.0/b-1.0 = A"], older: older)
  expect tie.links.is_empty() and doubts(tie).has(("sdk-2.0/a", :several_originals))
}

test "in a branch that was a link, the older text is preferred unless the version differs" {
  branch = each("sdk", "sdk-2.0")
  made = plan_for(["{branch}/a = A", "{branch}/own = 1", "v-1.0/a = A", "v-2.0/a = A"], older: [
    "{branch} -> sdk-1.0",
    "sdk-1.0/a -> ../v-1.0/a",
    "v-1.0/a = 0",
  ])
  expect links(made) == if branch == "sdk" { ["sdk/a -> ../v-1.0/a"] } else { [] }
}

test "two versions that are one file are no tie, and a new version gets the new name" {
  older: List<Text> = ["a-1.0 -> a-1.0.0", "a-1.0.0 = 0", "s-1.0 -> v-1.0/b-1.0"]
  (real, link) = each(("a-1.0.0", "a-2.0.0"), ("a-2.0.0", "a-1.0.0"))
  made = plan_for(["a-2.0 = A", "{real} = A", "{link} -> {real}"], older: older)
  expect links(made) == ["a-2.0 -> a-2.0.0"] and made.doubts.is_empty()

  lines: List<Text> = ["s-2.0 = B", "v-1.0 -> v-2.0", "v-2.0/b-1.0 -> b-2.0", "v-2.0/b-2.0 = B"]
  expect links(plan_for(lines, older: older)) == ["s-2.0 -> v-2.0/b-2.0"]
}

test "a new version that fits still makes a tie if it's already a link to the copy" {
  made = plan_for(["a.so.0 = A", "a.so.1 -> a.so.1.2", "a.so.1.2 = A"], older: [
    "a.so.0 = 0",
    "a.so.0.19 -> a.so.0",
  ])
  expect made.links.is_empty() and doubts(made) == [("a.so.1.2", :several_originals)]
}

test "a new version that fits makes a tie if the names have just linked it to the copy" {
  made = plan_for(
    ["a.so.0 = v-0.9", "a.so.1 = A", "a.so.1.2 = A", "v-0.9 = A", "v-1.0 = A"],
    older: ["a.so.0 -> v-0.9", "a.so.0.19 -> a.so.0", "v-0.9 = 0"],
  )
  expect links(made) == ["a.so.0 -> v-0.9", "a.so.1 -> a.so.1.2"]
}

// Copies in a branch that stays.

// With its own file `inc` stays, and the c at the top is only there to mislead.
fn plan_for_branch(lines: [Text], text: Str) -> Plan {
  tree: List<Text> = ["c = C", "inc/l = C", "inc/own = 1"]
  plan_for(tree + lines, older: ["inc -> p-1.0/inc", "p-1.0/inc/l -> {text}", "p-1.0/c = 0"])
}

test "a copy in a branch that stays gets the shortest path to what its older link named" {
  cases: List<(Text, List<Text>, Text)> = [
    ("../c", ["p-1.0/c = C", "p-2.0/c = C"], "../p-1.0/c"),
    ("../c", ["p-2.0/c = C"], "../p-2.0/c"),
    ("../c-1.0", ["p-1.0/c-1.0 = C", "p-1.0/c-2.0 = C"], "../p-1.0/c-1.0"),
    ("../../c", [], "../c"),
    ("../../inc/d", ["inc/d = C"], "d"),
    ("../inc/../c", ["p-1.0/c = C"], "../p-1.0/c"),
    ("d", ["inc/d = C", "p-1.0/inc/d = C"], "d"),
  ]
  for (older_text, lines, text) in cases {
    expect links(plan_for_branch(lines, older_text)) == ["inc/l -> {text}"]
  }
}

test "a copy in a branch stays if its older target is gone, differs or was outside the tree" {
  cases: List<(Text, Text, Obstacle)> = [
    ("../c", "p-1.0/", :would_dangle),
    ("../c", "p-1.0/c = other", :other_bytes),
    ("../../../c", "p-1.0/c = C", :would_leave),
  ]
  for (older_text, line, obstacle) in cases {
    made = plan_for_branch([line], older_text)
    expect made.links.is_empty() and doubts(made).has(("inc/l", obstacle))
  }

  deeper = plan_for(["c = C", "d/b/l = C"], older: ["a/l -> ../../c", "d/b -> ../a"])
  expect deeper.links.is_empty() and doubts(deeper).has(("d/b/l", :would_leave))
}

// Path files, and copies that look like them.

test "an older link that was absolute says nothing for a relative path" {
  made = plan_for(["note = bin", "bin/x = 1"], older: ["note -> /bin"])
  expect made.links.is_empty()
  expect doubts(made) == [("note", :path_only)]
}

test "a copy that happens to hold a path is linked to its original" {
  made = plan_for(["VERSION = 3.1", "3.1/VERSION = 3.1"], older: [
    "VERSION -> 3.0/VERSION",
    "3.0/VERSION = 3.0",
  ])
  expect links(made) == ["VERSION -> 3.1/VERSION"]
  expect made.doubts.is_empty()
}

test "a copy of a file that only looks like a path isn't linked along that path" {
  copied = plan_for(["sub/c.pth = ../data", "shared/c.pth = ../data", "data/x = 1"], older: [
    "sub/c.pth -> ../shared/c.pth",
    "shared/c.pth = ../data",
    "data/x = 0",
  ])
  expect links(copied) == ["sub/c.pth -> ../shared/c.pth"]

  // With two older versions, neither says what 3.1/VERSION was.
  alias = plan_for(["latest = 3.1", "3.1/VERSION = 3.1"], older: [
    "latest -> 3.0/VERSION",
    "3.0/VERSION = 3.0",
    "2.9/VERSION = 2.9",
  ])
  expect links(alias) == ["latest -> 3.1/VERSION"]

  branch = plan_for(["latest/p = ../x", "v-1.0/p = ../x", "x = 1"], older: ["v-0.9/p = ../x"])
  expect links(branch) == ["latest -> v-1.0"]
}

test "an ordinary file with a link's text doesn't overrule the older link, or a name on its own" {
  lines: List<Text> = ["latest = 3.1", "VERSION = 3.1", "3.0/x = 0", "3.1/x = 1"]
  older: List<Text> = ["latest -> 3.0", "VERSION = 3.0", "3.0/x = 0"]
  expect links(plan_for(lines, older: older)) == ["latest -> 3.1"]
  expect links(plan_for(lines)) == ["latest -> 3.1"]
  expect doubts(plan_for(lines, older: older[1..])) == [("latest", :path_only)]
}

test "two path files with one text are both rebuilt, though one used to lead to the other" {
  made = plan_for(["a.so = a.so.3.2", "a.so.3 = a.so.3.2", "a.so.3.2 = A"], older: [
    "a.so -> a.so.3", "a.so.3 -> a.so.3.1", "a.so.3.1 = 0",
  ])
  expect links(made) == ["a.so -> a.so.3.2", "a.so.3 -> a.so.3.2"]
}

// Path files in a duplicate branch.

test "path files in a duplicate branch are read as those in its original are" {
  made =
    plan_for(["a/x = y", "a/y = Y", "b/x = y", "b/y = Y"], older: ["a/x -> y", "a/y = 0", "b -> a"])
  expect links(made) == ["a/x -> y", "b/x -> y", "b -> a"]
}

test "a path that climbs out of a duplicate branch isn't read from the wrong place" {
  made = plan_for(["b/up = ../x", "deep/a/up = ../x", "deep/x = right", "x = wrong"], older: [
    "b -> deep/a", "deep/a/up -> ../x", "deep/x = 1", "x = 2",
  ])
  expect links(made) == ["deep/a/up -> ../x"]
  expect made.doubts.map(doubt => doubt.path) == ["b", "b/up"]

  copied = plan_for(["x = ../x", "a/up -> ../x", "deep/x = wrong", "deep/b/up = ../x"], older: [
    "x = ../x", "a/up -> ../x", "deep/x = 1", "deep/b -> ../a",
  ])
  expect links(copied) == ["deep/b -> ../a"]
}

test "a path file is rebuilt if it ends in one place from its branch and from the original" {
  made = plan_for(["c/b/up = ../../x", "deep/a/up = ../../x", "x = X"], older: [
    "c/b -> ../deep/a",
    "deep/a/up -> ../../x",
    "x = 1",
  ])
  expect links(made).sorted() == ["c/b -> ../deep/a", "c/b/up -> ../../x", "deep/a/up -> ../../x"]
}

test "a path file that once ended at the top, and now goes past it, is listed as leaving" {
  made = plan_for(["c = C", "inc/l = ../../c"], older: ["inc -> p/inc", "p/inc/l -> ../../c"])
  expect made.links.is_empty() and doubts(made).has(("inc/l", :would_leave))
}
