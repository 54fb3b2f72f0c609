import ./planner
import ./sketch { tree_of }

fn starter_for(lines: [Text], file: Str = "", older: [Text] = []) -> Text {
  scanned = tree_of(lines)
  decided = decisions.parse(file, scanned)
  plan = planner.plan(scanned, tree_of(older), decided)
  system.decode_file_name(render(plan, scanned, decided))
}

// Leaves out the report's lines.
fn offers(starter: Str) -> List<Text> {
  starter.lines().filter(line => not line.starts_with("# ")).map(line => "{line}")
}

test "each case has its lines from the report, and then the ways to settle it" {
  lines: List<Text> = [
    "LICENSE = BSD\nterms\n",
    "doc/LICENSE = BSD\nterms\n",
    "lib/libblas.so = elf\ncode\n",
    "lib/libblas.so.3 = elf\ncode\n",
    "lib64 = lib",
  ]
  expected = """
    # doubtful LICENSE: only the contents match
    #   it has the same contents as doc/LICENSE
    #keep LICENSE
    #keep doc/LICENSE
    #link LICENSE -> doc/LICENSE
    #link doc/LICENSE -> ../LICENSE

    # doubtful lib64: it holds a path, but may be ordinary text
    #   it holds the path lib
    #keep lib64
    #link lib64 -> lib

    """
  expect starter_for(lines) == expected
}

test "with no doubtful case the starter is empty" {
  expect starter_for(["a.so = A", "a.so.1 = A"]) == ""
}

test "a case with no twin and no path can only be kept" {
  expect offers(starter_for(["a.so = A", "a.so.1 = B"])) == ["#keep a.so"]
}

test "each twin gets three lines, with the shortest paths" {
  expect offers(starter_for(["d/e/a = T", "d/e/b = T", "d/f/g/c = T"])) == [
    "#keep d/e/a",
    "#keep d/e/b",
    "#link d/e/a -> b",
    "#link d/e/b -> a",
    "#keep d/f/g/c",
    "#link d/e/a -> ../f/g/c",
    "#link d/f/g/c -> ../../e/a",
  ]
}

test "a file that holds a path is offered that path as it's held, and not its twins" {
  starter = starter_for(["a = ./d//\r\n", "b = ./d//\r\n", "d/x = 1"])
  expect starter.contains("#   it has the same contents as b\n")
  expect offers(starter) == ["#keep a", "#link a -> ./d//", "", "#keep b", "#link b -> ./d//"]
}

test "a line is left out if my decisions name its own path, however they spell it" {
  expect offers(starter_for(["a = T", "b = T"], "keep ./a/")) == ["#keep b", "#link b -> a"]
  expect offers(starter_for(["a = T", "b = T"], "link a -> gone")) == ["#keep b", "#link b -> a"]
  expect offers(starter_for(["a = gone"], "link a -> gone")) == []
}

test "a twin that is or will be a link isn't offered another" {
  lines: List<Text> = ["a.so = A", each("a.so.1 = A", "a.so.1 -> a.so.1.2"), "a.so.1.2 = A"]
  expect offers(starter_for(lines, older: ["a.so = 0"])) == [
    "#keep a.so",
    "#keep a.so.1",
    "#link a.so -> a.so.1",
    "#keep a.so.1.2",
    "#link a.so -> a.so.1.2",
    "#link a.so.1.2 -> a.so",
  ]
}

test "a twin in a branch that's replaced isn't named" {
  scanned = tree_of(["a = T", "v/x = T", "v-1.0/x = T"], Map.of_pairs([("a", 0o4755)]))
  decided = decisions.parse("link a -> v/x", scanned)
  starter =
    system.decode_file_name(render(planner.plan(scanned, Tree.new(), decided), scanned, decided))
  expect starter.contains("#   it has the same contents as v/x\n")
  expect offers(starter) == ["#keep v-1.0/x", "#link v-1.0/x -> ../a"]
}

test "a name can't forge a decision" {
  expected = """
    # doubtful a: only the contents match
    #   it has the same contents as b\u{fffd}keep a
    #keep a

    """
  expect starter_for(["a = T", "b\nkeep a = T"]) == expected
}

test "a name that isn't UTF-8 is written as its own bytes" {
  name: List<u8> = ['c', 0xe9]
  scanned = tree_of(["a = T", "{system.decode_file_name(name)} = T"])
  bytes = render(planner.plan(scanned, Tree.new()), scanned, Decisions.new())
  expect bytes.ends_with(concat(["#link a -> ", name, "\n#link ", name, " -> a\n"]))
}
