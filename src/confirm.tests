import server/scenarios { main_host }
import ./findings { Damage }
import ./machine { make_tree }

fn no_program() -> u8 { 0 }

fn a_can_lead_to(route: Str, damage: Damage) -> Bool {
  link = Link { path: "a", text: route, damage, reason: :same_name }
  main_host().run_function(() => {
    is_replaceable(Site { top: io.Folder.open_to_read("t"), path: "t" }, link, "a", route)
  })
}

fn failure_along(route: Str) -> system.FsError? {
  link = Link { path: "a", text: route, damage: :copied_file, reason: :same_name }
  main_host().run_function(() => {
    site = Site { top: io.Folder.open_to_read("t"), path: "t" }
    _ = is_replaceable(site, link, "a", route) catch e { return e.reason }
    none
  })
}

fn with_tree(lines: [Text], scene: fn()) {
  scenarios.run(no_program, autostart: false, () => {
    make_tree("t", lines)
    scene()
  })
}

test "a file is compared to its last byte" with scenarios {
  long = "x".repeat(chunk_size + 1)
  with_tree(
    ["a = {long}1", "b = {long}1", "l -> b", "last = {long}2", "longer = {long}11", "d/"],
    () => {
      expect a_can_lead_to(each("b", "l"), :copied_file)
      expect not a_can_lead_to(each("last", "longer", "d", "gone"), :copied_file)
    },
  )
}

test "a branch is compared by its names and bytes, through the original's links" with scenarios {
  lines: List<Text> = [
    "a/d/x = 1", "b/d/x = 1", "linked/d -> ../b/d", "other/d/x = 2", "more/d/x = 1", "more/d/y = 1",
    "fewer/d/", "flat/d = 1",
  ]
  with_tree(lines, () => {
    expect a_can_lead_to(each("b", "linked"), :copied_folder)
    expect not a_can_lead_to(each("other", "more", "fewer", "flat"), :copied_folder)
  })
}

test "a path file has to hold what it held, and lead somewhere inside the tree" with scenarios {
  with_tree(["a = b\n", "b = B", "loop -> loop"], () => {
    expect a_can_lead_to("b", :path_file("b\n"))
    expect not a_can_lead_to("b", :path_file("b"))
    expect not a_can_lead_to("gone", :path_file("b\n"))
    expect failure_along("../t/b") == :denied
    expect failure_along("loop") == :invalid
  })
}
