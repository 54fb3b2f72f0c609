// Checks what each kind of decision does to a plan.
import ./decisions
import ./findings { Obstacle, Plan }
import ./planner
import ./sketch { tree_of }

fn plan_for(lines: [Text], file: Str, older: [Text] = [], modes: [(Text, Int)] = []) -> Plan {
  scanned = tree_of(lines, Map.of_pairs(modes))
  planner.plan(scanned, tree_of(older), decisions.parse(file, scanned))
}

fn links(made: Plan) -> List<Text> { made.links.map(link => "{link.path} -> {link.text}") }

fn doubts(made: Plan) -> List<(Text, Obstacle)> {
  made.doubts.map(each => (each.path, each.obstacle))
}

fn nothing() -> Plan { Plan { links: [], doubts: [] } }

test "a kept entry is neither linked nor listed, whatever the evidence" {
  lines: List<Text> = ["a.so = {each("a.so.1", "./a.so.1\n", "../a.so.1", "other")}", "a.so.1 = A"]
  expect plan_for(lines, "keep a.so", [each("z/", "a.so -> a.so.1", "a.so = 0")]) == nothing()
}

test "it can still be an original" {
  expect links(plan_for(["a.so = A", "a.so.1 = A"], "keep a.so.1")) == ["a.so -> a.so.1"]
  expect links(plan_for(["a.so = a.so.1", "a.so.1 = a.so.1.2", "a.so.1.2 = A"], "keep a.so.1"))
    == ["a.so -> a.so.1"]
}

test "its twins are listed under the first that's neither kept nor real in the older release" {
  lines: List<Text> = ["a = T", "b = T", "c = T"]
  made = plan_for(lines, "keep a", ["b = 0"])
  expect doubts(made) == [("c", :contents_only)]
  expect made.doubts[0].clues == [:same_bytes("a"), :same_bytes("b")]
  expect plan_for(lines, "keep a\nkeep c", ["b = 0"]) == nothing()
  expect doubts(plan_for(["a.so = A", "a.so.1 = A"], "keep a.so")) == [("a.so.1", :contents_only)]
}

test "a kept file that holds a path says nothing about another that holds the same" {
  expect links(plan_for(["a/x = ../y", "b/x = ../y", "y = 1"], "keep a/x")) == ["b/x -> ../y"]
}

test "a kept folder speaks for the twins in it, and its entries are judged as usual" {
  lines: List<Text> = ["v/a.so = A", "v/a.so.1 = A", "v-1.0/a.so = A", "v-1.0/a.so.1 = A"]
  made = plan_for(lines, "keep v\nkeep v-1.0")
  expect links(made).sorted() == ["v-1.0/a.so -> a.so.1", "v/a.so -> a.so.1"]
  expect made.doubts.is_empty()

  twins: List<Text> = ["a/new = 1", "b/new = 1"]
  expect doubts(plan_for(twins, "", ["a/", "b/"])) == [("a/new", :contents_only)]
  expect plan_for(twins, each("keep a", "keep b"), ["a/", "b/"]) == nothing()
}

test "every branch above a named entry stays, and cites the first line that's inside it" {
  lines: List<Text> = ["v", "v-1.0"].flat_map(top => [
    "{top}/w/x = 1",
    "{top}/w/l -> x",
    "{top}/w-1.0/x = 1",
    "{top}/w-1.0/l -> x",
  ])
  made = plan_for(lines, "keep v/w-1.0\nkeep v/w/l\nkeep v/w/x")
  expect links(made) == ["v-1.0/w -> w-1.0"]
  expect doubts(made) == [("v", :named_inside(1)), ("v/w", :named_inside(2))]
}

test "a line isn't blamed for a branch that would have stayed anyway" {
  expect doubts(plan_for(["v/x = 1", "v-1.0/x = 2"], "keep v/x")) == [("v", :other_bytes)]
  expect doubts(plan_for(["v/x = 1", "v-1.0/x = 1"], "keep v/x", modes: [("v-1.0", 0o700)]))
    == [("v", :fewer_permissions)]
  expect doubts(plan_for(["v/x = 1", "v-1.0/x -> ../v/x"], "keep v/x"))
    == [("v", :would_disturb("v-1.0/x"))]
}

test "a name that only starts as a branch's does isn't inside it" {
  expect links(plan_for(["v/x = 1", "v-1.0/x = 1"], "keep v-1.0/x")) == ["v -> v-1.0"]
}
