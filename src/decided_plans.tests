// Checks what each kind of decision does to a plan.
import ./findings { Obstacle, Plan }
import ./plans { doubts, links, plan_for }

fn nothing() -> Plan { Plan { links: [], doubts: [] } }

test "a kept entry is neither linked nor listed, whatever the evidence" {
  lines: List<Text> = ["a.so = {each("a.so.1", "./a.so.1\n", "../a.so.1", "other")}", "a.so.1 = A"]
  expect plan_for(lines, "keep a.so", [each("z/", "a.so -> a.so.1", "a.so = 0")]) == nothing()
}

test "a kept entry can still be an original" {
  expect links(plan_for(["a.so = A", "a.so.1 = A"], "keep a.so.1")) == ["a.so -> a.so.1"]
  expect links(plan_for(["a.so = a.so.1", "a.so.1 = a.so.1.2", "a.so.1.2 = A"], "keep a.so.1"))
    == ["a.so -> a.so.1"]
}

test "twins are listed under the first that's neither kept nor real in the older release" {
  lines: List<Text> = ["a = T", "b = T", "c = T"]
  made = plan_for(lines, "keep a", ["b = 0"])
  expect doubts(made) == [("c", :contents_only)]
  expect made.doubts[0].clues == [:same_bytes("a"), :same_bytes("b")]
  expect plan_for(lines, "keep a\nkeep c", ["b = 0"]) == nothing()
  expect doubts(plan_for(["a.so = A", "a.so.1 = A"], "keep a.so")) == [("a.so.1", :contents_only)]
}

test "a kept file that holds a path says nothing about another that holds the same" {
  expect links(plan_for(["a/x = ../y", "b/x = ../y", "y = 1"], "keep a/x")) == ["b/x -> ../y"]
}

test "a kept folder speaks for the twins in it, and its entries are judged as usual" {
  lines: List<Text> = ["v/a.so = A", "v/a.so.1 = A", "v-1.0/a.so = A", "v-1.0/a.so.1 = A"]
  made = plan_for(lines, "keep v\nkeep v-1.0")
  expect links(made).sorted() == ["v-1.0/a.so -> a.so.1", "v/a.so -> a.so.1"]
  expect made.doubts.is_empty()

  twins: List<Text> = ["a/new = 1", "b/new = 1"]
  expect doubts(plan_for(twins, "", ["a/", "b/"])) == [("a/new", :contents_only)]
  expect plan_for(twins, each("keep a", "keep b"), ["a/", "b/"]) == nothing()
}

test "every branch above a named entry stays, and cites the first line that's inside it" {
  lines: List<Text> = ["v", "v-1.0"].flat_map(top => [
    "{top}/w/x = 1",
    "{top}/w/l -> x",
    "{top}/w-1.0/x = 1",
    "{top}/w-1.0/l -> x",
  ])
  made = plan_for(lines, "keep v/w-1.0\nkeep v/w/l\nkeep v/w/x")
  expect links(made) == ["v-1.0/w -> w-1.0"]
  expect doubts(made) == [("v", :named_inside(1)), ("v/w", :named_inside(2))]
}

test "a line isn't blamed for a branch that would have stayed anyway" {
  expect doubts(plan_for(["v/x = 1", "v-1.0/x = 2"], "keep v/x")) == [("v", :other_bytes)]
  expect doubts(plan_for(["v/x = 1", "v-1.0/x = 1"], "keep v/x", modes: [("v-1.0", 0o700)]))
    == [("v", :fewer_permissions)]
  expect doubts(plan_for(["v/x = 1", "v-1.0/x -> ../v/x"], "keep v/x"))
    == [("v", :would_disturb("v-1.0/x"))]
}

test "a name that only starts as a branch's does isn't inside it" {
  expect links(plan_for(["v/x = 1", "v-1.0/x = 1"], "keep v-1.0/x")) == ["v -> v-1.0"]
}

test "a line gets its own link or none, whatever the names and the older release say" {
  lines: List<Text> = ["a.so = A", "a.so.1 = A", "b = A", "c = C"]
  older: List<Text> = [each("z/", "a.so -> a.so.1", "a.so = 0")]
  expect links(plan_for(lines, "link a.so -> b", older)) == ["a.so -> b"]

  refused = plan_for(lines, "link a.so -> c", older)
  expect refused.links.is_empty() and refused.doubts[0].obstacle == :other_bytes
  expect refused.doubts[0].clues
    == [:suggests(:asked(1, "c")), :differs("c"), :same_bytes("a.so.1")]
}

test "a line's text is taken as written, and not as a version to look for" {
  lines: List<Text> = ["a = A", "d/b.so.2 = A", "e -> d", "f -> d/b.so.2"]
  expect links(plan_for(lines, "link a -> e/b.so.2")) == ["a -> e/b.so.2"]
  expect links(plan_for(lines, "link a -> f")) == ["a -> f"]
  expect doubts(plan_for(lines, "link a -> d/b.so.1")) == [("a", :would_dangle)]
}

test "a line can't get past any check" {
  lines: List<Text> = [
    "d/a = A", "d/b = A", "d/back -> a", "d/pipe|", "d/private = A", "d/setuid = A", "out -> /d",
  ]
  modes: List<(Text, Int)> = [("d/private", 0o700), ("d/setuid", 0o4755)]
  cases: List<(Text, Obstacle)> = [
    ("/b", :would_leave),
    ("/d/b", :would_leave),
    ("../../t/d/b", :would_leave),
    ("../out/b", :would_leave),
    ("../d/../d/b", :doubles_back),
    ("a", :would_loop),
    ("back", :would_loop),
    (".", :would_loop),
    ("..", :would_loop),
    ("b/x", :would_dangle),
    ("pipe", :opaque_target),
    ("private", :fewer_permissions),
    ("setuid", :other_rights),
  ]
  for (text, obstacle) in cases {
    made = plan_for(lines, "link d/a -> {text}", modes: modes)
    expect made.links.is_empty() and doubts(made)[0] == ("d/a", obstacle)
    expect made.doubts[0].clues.count(clue => clue == :suggests(:asked(1, text))) == 1
  }

  expect doubts(plan_for(["a/x = 1", "b/x -> ../a/x"], "link a -> b"))
    == [("a", :would_disturb("b/x"))]
}

test "lines go in the file's order, wherever their entries are" {
  lines: List<Text> = ["a = T", "d/b = T"]
  expect links(plan_for(lines, "link a -> d/b\nlink d/b -> ../a")) == ["a -> d/b"]
  expect links(plan_for(lines, "link d/b -> ../a\nlink a -> d/b")) == ["d/b -> ../a"]
}

test "a refused line is tried again once another has cleared its way, and before any name" {
  lines: List<Text> = ["a.so.1 = A", "private = A", "a.so = A"]
  made =
    plan_for(lines, "link a.so.1 -> private\nlink private -> a.so", modes: [("private", 0o700)])
  expect links(made) == ["private -> a.so", "a.so.1 -> private"] and made.doubts.is_empty()
}

test "a refused line is listed with its own obstacle, and not one that a later link added" {
  made = plan_for(["a.so = A", "a.so.1 = A"], "link a.so.1 -> a.so", modes: [("a.so", 0o644)])
  expect links(made) == ["a.so -> a.so.1"] and doubts(made) == [("a.so.1", :fewer_permissions)]
}

test "a branch stays for a line inside it, even if another asks for its link" {
  lines: List<Text> = ["a/x = 1", "a/y = 1", "a/l -> x", "b/x = 1", "b/y = 1", "b/l -> x"]
  inside = each("keep a/x", "link a/y -> x", "link a/y -> gone", "link a/l -> x")
  made = plan_for(lines, "link a -> b\n{inside}")
  expect doubts(made)[0] == ("a", :named_inside(2))
  expect made.doubts[0].clues == [:suggests(:asked(1, "b")), :same_bytes("b")]
  expect links(made) == if inside == "link a/y -> x" { ["a/y -> x"] } else { [] }
}

test "a text that leads into a branch doesn't keep it" {
  expect links(plan_for(["a = 1", "v/x = 1", "v-1.0/x = 1"], "link a -> v/x"))
    == ["a -> v/x", "v -> v-1.0"]
}

test "a file that holds a line's text is a path file, whatever the older release had" {
  lines: List<Text> = ["d/a = {each("b", "b\n", "./b/\r\n")}", "d/b = B", "d/c = C"]
  made = plan_for(lines, "link d/a -> b", [each("z/", "d/a = 0", "d/a -> c")])
  expect links(made) == ["d/a -> b"] and made.doubts.is_empty()
  expect made.links[0].damage is :path_file(_) and made.links[0].reason == :asked(1, "b")
}

test "a path file with its own line is rebuilt even if it climbs out of a linked folder" {
  lines: List<Text> = ["a/l = ../x", "d/e/l = ../x", "d/x = 1", "x = 2"]
  older: List<Text> = ["a -> d/e", "d/e/l -> ../x", "d/x = 0", "x = 0"]
  expect doubts(plan_for(lines, "", older)).has(("a/l", :climbs_out_of_branch))
  expect links(plan_for(lines, "link a/l -> ../x", older)).has("a/l -> ../x")
}

test "a file that holds another path is only linked if it's a copy" {
  lines: List<Text> = ["a.so = {each("a.so.1", "/b")}", "a.so.1 = B", "b = B"]
  made = plan_for(lines, "link a.so -> b")
  expect made.links.is_empty() and doubts(made)[0] == ("a.so", :other_bytes)
  expect made.doubts[0].clues == [:suggests(:asked(1, "b")), :differs("b")]

  copied = plan_for(["a.so = a.so.1", "a.so.1 = B", "b = a.so.1"], "link a.so -> b\nkeep b")
  expect links(copied) == ["a.so -> b"] and copied.links[0].damage == :copied_file
}

test "a refused path file has the usual obstacle, and no clue but its path and the line" {
  cases: List<(Text, Obstacle)> = [
    ("/a.so.1", :would_leave),
    ("../a.so.1", :would_leave),
    ("d/../a.so.1", :doubles_back),
    ("a.so.2", :would_dangle),
    (".", :would_loop),
  ]
  for (text, obstacle) in cases {
    made = plan_for(["a.so = {text}", "a.so.1 = A", "d/"], "link a.so -> {text}", ["a.so = 0"])
    expect made.links.is_empty() and doubts(made) == [("a.so", obstacle)]
    expect made.doubts[0].clues == [:holds(text), :suggests(:asked(1, text))]
  }
}

test "path files come before copies, and after those that they lead through" {
  lines: List<Text> = ["a = b/x", "b = d", "c = 1", "d/x = 1"]
  expect links(plan_for(lines, "link c -> a\nlink a -> b/x\nlink b -> d"))
    == ["b -> d", "a -> b/x", "c -> a"]
}

test "of two path files that close a loop, the later line is refused" {
  lines: List<Text> = ["a/p = ../b", "b/q = ../a"]
  made = plan_for(lines, "link b/q -> ../a{each("", "\nlink a/p -> ../b")}")
  expect links(made) == ["b/q -> ../a"] and doubts(made) == [("a/p", :would_loop)]
  expect doubts(plan_for(["a = b", "b = a"], "link a -> b\nlink b -> a"))
    == [("a", :would_loop), ("b", :would_loop)]
}

test "a line that outranks the older release does so for its own entry alone" {
  made = plan_for(["a = v-1.0", "latest = v-1.0", "v-1.0 = V"], "link a -> v-1.0", ["a = 0"])
  expect links(made) == ["a -> v-1.0"] and doubts(made) == [("latest", :path_only)]
}

test "a path file isn't tried again once a line's copy has cleared its way" {
  lines: List<Text> = ["d/e/", "d/f/p = ../e", "d/f/l -> p/../f", "x/e/"]
  made = plan_for(lines, "link d/e -> ../x/e")
  expect links(made) == ["d/e -> ../x/e"] and doubts(made) == [("d/f/p", :would_loop)]
}

// With its extra file `a` always stays, so what happens inside it shows.
const climbing: List<Text> = [
  "a/extra = 0", "a/l = ../x", "b/l = ../x", "d/e/l = ../x", "d/x = 1", "f = d/f", "d/f/",
  "g -> d/e", "x = 2",
]

test "a path file stays if a line's branch led elsewhere, by whatever way, or may have" {
  file = each(
    "link a -> d/e",
    "link a -> b\nlink b -> d/e",
    "link a -> f",
    "link a -> g",
    "link a -> d/gone",
    "link a -> b\nlink b -> d/gone",
    "link a -> /a",
    "link a -> ../a",
  )
  expect doubts(plan_for(climbing, file)).has(("a/l", :climbs_out_of_branch))
  expect links(plan_for(climbing, "{file}\nlink a/l -> ../x")).has("a/l -> ../x")
}

test "a line's branch may lead elsewhere by an older link, or by a line inside another branch" {
  made = plan_for(climbing, "link a -> b", ["b -> d/e", "d/e/"])
  expect doubts(made).has(("a/l", :climbs_out_of_branch))

  lines: List<Text> = ["a/i/l = ../x", "a/x = 1", "b/i/l = ../x", "b/x = 1", "a/d/i/", "b/d/i/"]
  expect doubts(plan_for(lines, "link a -> b\nlink a/i -> d/i"))
    .has(("a/i/l", :climbs_out_of_branch))
}

test "a path file may climb out of a branch whose line names a neighbor, even if that's refused" {
  file = each("link a -> b", "link a -> gone", "link a -> b\nlink b -> a", "keep a")
  expect links(plan_for(climbing, file)).has("a/l -> ../x")
}

test "a path that left the tree from a branch's original doesn't come to lead into it" {
  lines: List<Text> = ["a/l = ../../x", "d/b/l = ../../x", "x = 1"]
  made = if each(true, false) {
    plan_for(lines, "link d/b -> ../a")
  } else {
    plan_for(lines, "", ["a/l -> ../../x", "d/b -> ../a"])
  }

  expect links(made) == ["d/b -> ../a"] and doubts(made) == [("a/l", :would_leave)]
}

test "a branch that a kept path file makes differ is listed, unless it has an alias's name" {
  branch = each("v", "latest")
  lines = [branch, "v-1.0"].flat_map(top => ["{top}/a.so = a.so.1", "{top}/a.so.1 = A"])
  made = plan_for(lines, "keep {branch}/a.so")
  expect links(made) == ["v-1.0/a.so -> a.so.1"]
  obstacle = made.doubts.first_where(doubt => doubt.path == branch)?.obstacle
  expect obstacle == if branch == "v" { some(Obstacle.other_bytes) } else { none }
}
