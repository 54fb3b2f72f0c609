import server/scenarios { main_host }
import ./findings { Damage }
import ./machine { with_tree }

fn a_can_lead_to(route: Str, damage: Damage) -> Bool {
  link = Link { path: "a", text: route, damage, reason: :same_name }
  main_host().run_function(() => {
    is_replaceable(Site { top: io.Folder.open_to_read("t"), path: "t" }, link, Moves {}, route)
  })
}

fn failure_along(route: Str, damage: Damage = :copied_file) -> system.FsError? {
  link = Link { path: "a", text: route, damage, reason: :same_name }
  main_host().run_function(() => {
    site = Site { top: io.Folder.open_to_read("t"), path: "t" }
    _ = is_replaceable(site, link, Moves {}, route) catch e { return e.reason }
    none
  })
}

test "a file is compared to its last byte" with scenarios {
  long = "x".repeat(chunk_size + 1)
  with_tree(
    ["a = {long}1", "b = {long}1", "l -> b", "last = {long}2", "longer = {long}11", "d/"],
    () => {
      expect a_can_lead_to(each("b", "l"), :copied_file)
      expect not a_can_lead_to(each("last", "longer", "d", "gone"), :copied_file)
    },
  )
}

test "a branch is compared by its names and bytes, through the original's links" with scenarios {
  lines: List<Text> = [
    "a/d/x = 1", "b/d/x = 1", "linked/d -> ../b/d", "other/d/x = 2", "more/d/x = 1", "more/d/y = 1",
    "fewer/d/", "flat/d = 1",
  ]
  with_tree(lines, () => {
    expect a_can_lead_to(each("b", "linked"), :copied_folder)
    expect not a_can_lead_to(each("other", "more", "fewer", "flat"), :copied_folder)
  })
}

test "a path file has to hold what it held, and lead somewhere inside the tree" with scenarios {
  with_tree(["a = b\n", "b = B", "loop -> loop"], () => {
    expect a_can_lead_to("b", :path_file("b\n"))
    expect not a_can_lead_to("b", :path_file("b"))
    expect not a_can_lead_to("gone", :path_file("b\n"))
    expect failure_along("../t/b") == :denied
    expect failure_along("loop") == :invalid
  })
}

test "a link in a duplicate branch has to lead to the same bytes as its twin" with scenarios {
  (link, twin, is_same) = each(
    ("../one", "l = 1", true),
    ("../one", "l -> ../one", true),
    ("../via", "l -> x", true),
    ("x", "l -> ../one", true),
    ("../d", "l/y = 1", true),
    (".", "l -> .", true),
    ("../two", "l = 1", false),
    ("../two", "l -> ../one", false),
    ("../d/../two", "l -> x", false),
    ("../d", "l = 1", false),
    ("../d", "l/y = 2", false),
    ("../one", "l/", false),
  )
  lines: List<Text> = ["one = 1", "two = 2", "via -> one", "d/y = 1", "a/x = 1", "b/x = 1"]
  with_tree(lines + ["a/l -> {link}", "b/{twin}"], () => {
    expect a_can_lead_to("b", :copied_folder) == is_same
  })
}

test "a link in a duplicate branch can't be broken, loop or leave the tree" with scenarios {
  (link, reason) = each(
    ("gone", system.FsError.missing),
    ("x/../x", system.FsError.not_folder),
    ("l", system.FsError.invalid),
    ("../../t/a/x", system.FsError.denied),
    ("/t/a/x", system.FsError.denied),
  )
  with_tree(["a/x = 1", "a/l -> {link}", "b/x = 1", "b/l = 1"], () => {
    expect failure_along("b", :copied_folder) == reason
  })
}

test "a link in a branch that's been set aside is followed from its old place" with scenarios {
  // Through the new links, a/../y and c/../y would both be d/y.
  lines: List<Text> = [
    "a -> d/b",
    "c -> d/b",
    "d/b/l = 1",
    "d/y = 2",
    "y = {each(1, 2)}",
    "slot/c/l = 1",
    "slot/a/l -> {each("../y", "../c/../y")}",
  ]
  with_tree(lines, () => {
    link = Link { path: "a", text: "d/b", damage: :copied_folder, reason: :same_name }
    moves = Moves { slots: Map.of_pairs([("a", "slot/a"), ("c", "slot/c")]) }
    is_same = main_host().run_function(() => {
      is_replaceable(Site { top: io.Folder.open_to_read("t"), path: "t" }, link, moves, "a")
    })

    expect is_same == lines.has("y = 1")
  })
}
