// A slow and obvious file system, which shares no code with the program's, and random trees in it.
import random

pub type Node = file(Text) | folder | link(Text)

// Each path is a list of names. The top is [], and isn't a key.
pub data Model {
  nodes: Map<List<Text>, Node> = Map(),
  modes: Map<Text, Int> = Map(),
  owners: Map<Text, (Int, Int)> = Map(),  // a user and a group
}

pub data Person { user: Int, groups: List<Int> }

// Entries only belong to users and groups 1 and 2, so this is every kind of person.
pub fn everybody() -> List<Person> {
  memberships: List<List<Int>> = [[], [1], [2], [1, 2]]
  [1, 2, 3].flat_map(user => memberships.map(groups => Person { user, groups }))
}

fn Model.mode(self, path: [Text]) -> Int { @modes.get(path.join("/")) else 0o755 }

fn Model.owner(self, path: [Text]) -> (Int, Int) { @owners.get(path.join("/")) else (1, 1) }

// Returns the three bits of the mode that Linux applies to this person.
fn Model.bits_for(self, path: [Text], who: Person) -> Int {
  (user, group) = @owner(path)
  shift = if who.user == user { 6 } else if who.groups.has(group) { 3 } else { 0 }
  (@mode(path) >> shift) & 7
}

// Returns the user and the group that a file takes on when it's run.
fn Model.runs_as(self, path: [Text]) -> (Int?, Int?) {
  if @nodes.get(path) is not some(:file(_)) { return (none, none) }
  (user, group) = @owner(path)
  (
    if (@mode(path) & 0o4000) != 0 { some(user) } else { none },
    if (@mode(path) & 0o2000) != 0 { some(group) } else { none },
  )
}

pub fn split(path: Str) -> List<Text> { path.split('/').map(name => "{name}") }

// Returns where the path ends, or none if it's broken, loops or leaves the tree. `who` is the
// reader, who may be stopped at a folder.
pub fn Model.reach(
  self,
  folder: [Text],
  path: Str,
  depth: Int = 0,
  who: Person? = none,
) -> List<Text>? {
  if depth > 12 or path.starts_with("/") { return none }

  var at = copy folder
  for name in split(path) {
    if @nodes.get(at) is some(:file(_)) { return none }
    if who is some(reader) and name != "" and (@bits_for(at, reader) & 1) == 0 { return none }
    if name == ".." {
      _ = try at.pop()
    } else if name != "." and name != "" {
      next = at + [name]
      at = if (try @nodes.get(next)) is :link(text) {
        try @reach(at, text, depth + 1, who)
      } else {
        next
      }
    }
  }

  at
}

pub fn Model.is_file(self, path: [Text]) -> Bool {
  @reach([], path.join("/")) is some(end) and @nodes.get(end) is some(:file(_))
}

pub fn Model.names_in(self, folder: [Text]) -> List<Text> {
  paths =
    @nodes.keys().filter(path => path.size == folder.size + 1 and path[..folder.size] == folder)
  paths.map(path => path[folder.size]).sorted()
}

// Returns all that a reader finds at and below the path, or none if following links never ends.
pub fn Model.view(self, path: [Text], above: [List<Text>] = []) -> Text? {
  at = @reach([], path.join("/")) else return "broken"
  if @nodes.get(at) is some(:file(text)) { return "<{text}>" }
  if above.has(at) { return none }

  var listing = ""
  for name in @names_in(at) {
    listing.add("{name}:{try @view(at + [name], copy above + [at])} ")
  }

  "({listing})"
}

// `bits` has 4 for reading and 1 for running.
pub data Rights { bits: Int, runs_as: (Int?, Int?) }

// Returns the rights that someone has, for each path at or below this one.
// Following links from there has to end.
pub fn Model.rights(self, path: [Text], who: Person) -> List<(Text, Rights)> {
  at = @reach([], path.join("/"), who: who) else return []
  here = Rights { bits: @bits_for(at, who) & 5, runs_as: @runs_as(at) }
  var rights: List<(Text, Rights)> = [(path.join("/"), here)]
  for name in @names_in(at) { rights.append(@rights(copy path + [name], who)) }
  rights
}

// Replaces what's at the path, with all that's below it.
pub fn Model.put(edit self, path: [Text], node: Node) {
  @nodes.retain((other, _) => other.first_items(path.size) != path)
  @nodes[copy path] = node
}

// Does what `cp -RL` does, taking the bytes from `source`.
pub fn Model.put_copy(edit self, path: [Text], source: Model, from: [Text]) {
  at = source.reach([], from.join("/")) else return
  @put(path, source.nodes.get(at) else :folder)
  for name in source.names_in(at) { @put_copy(copy path + [name], source, at + [name]) }
}

// Returns the tree in the notation of sketch.tests.
pub fn Model.lines(self) -> List<Text> {
  @nodes.keys().sorted().map(path => match @nodes.get(path) else panic("it's a key") {
    :file(text) => "{path.join("/")} = {text}"
    :folder => "{path.join("/")}/"
    :link(text) => "{path.join("/")} -> {text}"
  })
}

// Reads files and links in that notation.
pub fn model_of(lines: [Text]) -> Model {
  var model = Model {}
  for line in lines {
    [name, sign, text] = line.words().list() else panic("a line has three words")
    path = split(name)
    for size in 1..path.size { model.nodes[copy path[..size]] = :folder }
    model.nodes[path] = if sign == "=" { :file(text) } else { :link(text) }
  }

  model
}

fn pick<T: Copy>(edit rng: random.Rng, choices: [T]) -> T { choices[rng.below(choices.size)] }

// Returns a tree whose links may be sound, broken, endless or on their way out.
pub fn random_tree(edit rng: random.Rng, names: [Text]) -> Model {
  var model = Model {}
  var folders: List<List<Text>> = [[]]
  for _ in 0..14 {
    folder = pick(edit rng, folders)
    path = folder + [pick(edit rng, names)]
    if model.nodes.has(path) { continue }

    roll = rng.below(10)
    if roll < 2 and path.size < 3 {
      folders.push(path)
      model.put(path, :folder)
    } else if roll < 6 or model.nodes.is_empty() {
      model.put(path, :file(pick(edit rng, ["one!", "one!", "two!", ""])))
    } else {
      target = pick(edit rng, model.nodes.keys())
      model.put(path, :link(random_text(edit rng, folder, target, names)))
    }
  }

  model
}

// Every folder has its own file x, so a path that's read from the wrong one still finds something.
pub fn random_nest(edit rng: random.Rng) -> Model {
  var model = Model {}
  var folders: List<List<Text>> = [[]]
  for n in 0..4 { folders.push(pick(edit rng, folders) + ["d{n}"]) }
  for folder in folders[1..] { model.put(folder, :folder) }
  for folder in folders { model.put(folder + ["x"], :file("in {folder}!")) }
  for n in 0..5 {
    folder = pick(edit rng, folders)
    target = pick(edit rng, model.nodes.keys())
    var common = 0
    while common < min(folder.size, target.size - 1) and folder[common] == target[common] {
      common += 1
    }

    model.put(
      folder + ["l{n}"],
      :link("../".repeat(folder.size - common) + target[common..].join("/")),
    )
  }

  model
}

fn random_text(edit rng: random.Rng, folder: [Text], target: [Text], names: [Text]) -> Text {
  is_below = target.size > folder.size and target[..folder.size] == folder
  direct = if is_below {
    target[folder.size..].join("/")
  } else {
    "../".repeat(folder.size) + target.join("/")
  }

  match rng.below(16) {
    0 => "../{direct}"
    1 => "/{direct}"
    2 => ".."
    3 => pick(edit rng, names)
    4 | 5 => "{direct}/{pick(edit rng, names)}"
    6 => "{direct}/../{pick(edit rng, names)}"
    else => direct
  }
}

// Turns each link into a copy or a path file, or leaves it.
pub fn flatten(edit rng: random.Rng, healthy: Model) -> Model {
  var damaged = copy healthy
  for path, node in healthy.nodes {
    :link(text) = node else continue
    match rng.below(4) {
      0 => {}
      1 => damaged.put(path, :file(text))
      else => if healthy.view(path) is not none { damaged.put_copy(path, healthy, path) }
    }
  }

  damaged
}

// Does what an archiver does that goes into linked folders, and stores the text of any other link.
pub fn flatten_by_kind(healthy: Model) -> Model {
  var with_path_files = copy healthy
  for path, node in healthy.nodes {
    if node is :link(text) and healthy.is_file(path) { with_path_files.put(path, :file(text)) }
  }

  var damaged = copy with_path_files
  for path, node in with_path_files.nodes {
    if node is :link(_) { damaged.put_copy(path, with_path_files, path) }
  }

  damaged
}

// Gives some real files a text that a flattened link in their place could have.
pub fn with_misleading_files(edit rng: random.Rng, healthy: Model, names: [Text]) -> Model {
  var model = copy healthy
  for path, node in healthy.nodes {
    if node is :file(_) and rng.below(2) == 0 {
      model.put(path, :file(pick(edit rng, ["", "../"]) + pick(edit rng, names)))
    }
  }

  model
}

// Most stay as they are, or hardly any copy could be linked.
pub fn with_random_modes(edit rng: random.Rng, take model: Model) -> Model {
  for path in model.nodes.keys() {
    if rng.below(4) == 0 {
      model.modes[path.join("/")] = pick(edit rng, [0o700, 0o750, 0o711, 0o744, 0o644, 0o555])
    }
  }

  model
}

// Gives one entry in `rarity` any owner and group, and one in `rarity` any mode.
pub fn with_random_rights(edit rng: random.Rng, take model: Model, rarity: Int) -> Model {
  for path in model.nodes.keys() {
    if rng.below(rarity) == 0 {
      model.owners[path.join("/")] = (1 + rng.below(2), 1 + rng.below(2))
    }

    if rng.below(rarity) == 0 {
      model.modes[path.join("/")] =
        pick(edit rng, [0o700, 0o700, 0o750, 0o750, 0o705, 0o055, 0o711, 0o644, 0o4755, 0o2755])
    }
  }

  model
}

pub fn is_sound(within: Model, path: [Text]) -> Bool {
  within.reach([], path.join("/")) is not none and within.view(path) is not none
}

// Removes the links that no repair may make, and so can't be expected back.
pub fn with_sound_links(take within: Model) -> Model {
  loop {
    unsound = within.nodes.filter_map((path, node) => match node {
      :link(text)
        if not is_sound(within, path) or text.trim_chars(ascii_set("./")).contains("..") =>
          some(path)
      else => none
    })

    if unsound.is_empty() { return within }
    within.nodes.retain((path, _) => not unsound.has(path))
  }
}
