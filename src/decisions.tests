import ./sketch { id_of, tree_of, usual_owner }

fn sample() -> Tree {
  tree_of(["a = 1", "my docs/read me = 2", "d/e/f = 3", "d/g = 4", "l -> ./d/", ".git|", "#x = 5"])
}

fn paths_in(file: Str) -> List<(Int, Text)> {
  parse(file, sample()).by_path.map((path, decision) => (decision.line, path))
}

fn mistakes_in(file: Str) -> List<Text> {
  _ = parse(file, sample()) catch mistakes {
    return mistakes.all.map(each => "{each.line}: {each.problem}")
  }

  []
}

test "blank lines and comments are skipped but counted, whatever ends a line" {
  file = ["# why", "keep a", "", " \t", "keep my docs/read me"].join(each("\n", "\r\n"))
  expect paths_in(each("", "\u{feff}") + file + each("", "\n", "\r\n"))
    == [(2, "a"), (5, "my docs/read me")]
  expect paths_in("") == []
}

test "a path loses its needless parts, and may name a link" {
  expect paths_in("keep ./d//e/./\nkeep l/\nkeep #x") == [(1, "d/e"), (2, "l"), (3, "#x")]
  expect parse("keep ./d//g", sample()).by_path.get("d/g")?.id == id_of(sample(), "d/g")
}

test "a link line splits at its first arrow, and its text loses needless parts" {
  expect parse("link ./my docs/ -> ./x -> y//z/", sample()).by_path.get("my docs")?.wish
    == :link("x -> y/z")
  expect mistakes_in("keep a -> b") == ["1: a -> b isn't in the tree"]
}

test "a name needn't be UTF-8" {
  name: List<u8> = ['c', 0xe9]
  within = tree_of(["{system.decode_file_name(name)} = 1"])
  expect parse(concat(["keep ", name, "\n"]), within).by_path.size == 1
}

test "each folder knows the first line that names something in it" {
  decisions = parse("keep d/e\nkeep d/g\nkeep d/e/f\nkeep my docs", sample())
  expect decisions.line_inside("d") == 1 and decisions.line_inside("d/e") == 3
  expect decisions.line_inside(each("my docs", "a", "d/g")) is none
}

test "a line that's neither a link nor a keep is a mistake" {
  line = each(
    "keep",
    "Keep a",
    " keep a",
    "keep\ta",
    "keepa",
    "a",
    " # why",
    "link a",
    "link a -> ",
    "link a->b",
    "link -> a -> b",
    "lnk a -> b",
  )
  expect mistakes_in(line) == ["1: expected `link PATH -> TEXT` or `keep PATH`"]
}

test "a path that doesn't plainly name an entry is a mistake" {
  expect mistakes_in("keep b") == ["1: b isn't in the tree"]
  expect mistakes_in("keep a ") == ["1: a  isn't in the tree"]
  expect mistakes_in("keep a/x") == ["1: a/x isn't in the tree"]
  expect mistakes_in("keep /a") == ["1: /a is absolute"]
  expect mistakes_in(each("keep .", "keep ./", "keep ")) == ["1: the path names the tree's top"]
  expect mistakes_in("keep .git") == ["1: .git isn't examined"]
  expect mistakes_in("keep .git/config") == ["1: .git/config isn't examined"]
  expect mistakes_in("keep d/../a") == ["1: d/../a goes through .."]
  expect mistakes_in("keep l/g") == ["1: l/g goes through the link l"]
}

test "every mistake is found, and a path can only be named once, however it's spelled" {
  expect mistakes_in("keep d/g\nkeep b\n\nkeep ./d//g/\nkeep a")
    == ["2: b isn't in the tree", "4: line 1 has already named d/g"]
}

test "a link that's there can only be asked for with its own text" {
  expect mistakes_in("link l -> {each("d", "./d/", "d/.")}") == []
  expect mistakes_in("link l -> {each("a", "/d", "d/e/..")}\nkeep l")
    == ["1: l is already a link to ./d/", "2: line 1 has already named l"]
}

test "a line is only written if it's no mistake" {
  expect line_for("my docs/read me", :keep, sample()) == "keep my docs/read me"
  expect line_for("a", :link("./gone/"), sample()) == "link a -> ./gone/"
  expect line_for("l", :link("d"), sample()) == "link l -> d"
  expect line_for("l", :link("a"), sample()) is none
  expect line_for(each("l/g", "b", ".git"), each(Wish.keep, :link("a")), sample()) is none
}

// Has an entry with this name, beside others that a misread line could name.
fn beside_others(name: Str) -> Tree {
  var within = tree_of(["a = 1", "b = 2"])
  if within.child(root, name) is none { _ = within.add(root, name, :folder, 0o755, usual_owner) }
  within
}

test "a name gets a slash or a dot only where it would be misread" {
  cases: List<(Text, Text?, Text?)> = [
    ("a\r", "keep a\r/", "link a\r -> b"),
    ("a ->", "keep a ->", "link a ->/ -> b"),
    ("->", "keep ->", "link ->/ -> b"),
    ("-> a", "keep -> a", "link ./-> a -> b"),
    ("a->", "keep a->", "link a-> -> b"),
    ("a -> b", "keep a -> b", none),
    ("a\n#", none, none),
  ]
  for (name, keep, link) in cases {
    expect line_for(name, :keep, beside_others(name)) == keep
    expect line_for(name, :link("b"), beside_others(name)) == link
  }

  expect line_for("a", :link("b\r"), sample()) == "link a -> b\r/"
  expect line_for("a", :link("b -> c"), sample()) == "link a -> b -> c"
  expect line_for("a", :link("b\n#"), sample()) is none
}

type Piece = letter | space | arrow | cr | lf | hash | latin

fn spelled(pieces: [Piece]) -> Text {
  parts: List<Text> = pieces.map(piece => match piece {
    :letter => "a"
    :space => " "
    :arrow => "->"
    :cr => "\r"
    :lf => "\n"
    :hash => "#"
    :latin => system.decode_file_name([0xe9])
  })

  parts.join("")
}

test "only a line feed, or an arrow in a link's path, can't be written" (pieces: List<Piece>) {
  name = spelled(pieces)
  if name.is_empty() { return }

  within = beside_others(name)
  expect (line_for(name, :keep, within) is none) == name.has('\n')
  expect (line_for("b", :link(name), within) is none) == name.has('\n')
  expect (line_for(name, :link("b"), within) is none) == (name.has('\n') or name.contains(" -> "))
}
