// Runs the real main on trees whose entries have several owners, or setuid bits.
import file_details
import io
import server/scenarios { CommandResult, main_host, run_command }
import ./machine { list_tree, with_tree }

// A path, and its mode, user and group.
type Setting = (Text, Int, Int, Int)

const allows_less = "the original's permissions allow less"
const other_rights = "it would run with other rights"

// Returns the first line of the report. The tree has to be as it was unless that's a link.
fn first_line(lines: [Text], settings: [Setting]) -> Text {
  var line = ""
  with_tree(lines, () => {
    main_host().edit_disk(disk => { disk.ignores_modes = true })
    main_host().run_function(() => {
      top = io.Folder.open_to_edit("t")
      for (path, mode, user, group) in settings {
        file_details.set_metadata(top, path, mode: mode, user: user, group: group)
      }
    })

    before = list_tree("t")
    CommandResult { exit_code, stdout, .. } = run_command("t")
    line = stdout.cut('\n').0
    if not line.starts_with("linked ") { expect exit_code == 1 and list_tree("t") == before }
  })

  line
}

// Expects the same answer for two files on their own, and for two that are deep in branches.
fn expect_for_files(of_copy: (Int, Int, Int), of_original: (Int, Int, Int), obstacle: Str?) {
  below = each("", "/d/f")
  line = first_line(
    ["a{below} = A", "a-1.2{below} = A"],
    [
      ("a{below}", of_copy.0, of_copy.1, of_copy.2),
      ("a-1.2{below}", of_original.0, of_original.1, of_original.2),
    ],
  )
  expect line == if obstacle is some(given) { "doubtful a: {given}" } else { "linked a -> a-1.2" }
}

test "a private copy isn't linked to someone else's private original" with scenarios {
  expect_for_files((0o600, 1, 1), each((0o600, 2, 1), (0o600, 1, 2), (0o604, 2, 2)), allows_less)
}

test "files with different owners are linked if the original lets everyone in" with scenarios {
  expect_for_files((each(0o644, 0o600), 1, 1), (0o644, 2, 2), none)
}

test "a file that's setuid or setgid isn't linked to one that runs otherwise, nor the reverse"
    with scenarios {
  (one, other) = each(
    ((0o4755, 1, 1), (0o755, 1, 1)),
    ((0o2755, 1, 1), (0o755, 1, 1)),
    ((0o4755, 1, 1), (0o6755, 1, 1)),
    ((0o4755, 1, 1), (0o4755, 2, 1)),
    ((0o4755, 1, 1), (0o4755, 1, 2)),
    ((0o2755, 1, 1), (0o2755, 2, 1)),
  )
  (of_copy, of_original) = each((one, other), (other, one))
  expect_for_files(of_copy, of_original, other_rights)
}

test "two setuid or setgid files that agree in those bits, owner and group are linked"
    with scenarios {
  mode = each(0o4755, 0o2755, 0o6750)
  expect_for_files((mode, 1, 2), (mode, 1, 2), none)
}

test "an original that both runs otherwise and allows less is said to allow less" with scenarios {
  expect_for_files((0o4755, 1, 1), (0o750, 1, 1), allows_less)

  (setuid, private) = each(("x", "y"), ("y", "x"))
  settings: List<Setting> = [("a/{setuid}", 0o4644, 0, 0), ("a-1.2/{private}", 0o600, 0, 0)]
  expect first_line(["a/x = 1", "a/y = 2", "a-1.2/x = 1", "a-1.2/y = 2"], settings)
    == "doubtful a: {allows_less}"
}

test "setuid and setgid mean nothing on a folder" with scenarios {
  settings: List<Setting> = [(each("a", "a-1.2", "a/d"), each(0o2755, 0o4755), 1, 1)]
  expect first_line(["a/d/x = 1", "a-1.2/d/x = 1"], settings) == "linked a -> a-1.2"
}

test "someone else's folder stands in the way, unless it stood in the copy's way too"
    with scenarios {
  settings: List<Setting> = [("d", 0o750, 2, 2), ("d/f", 0o600, 1, 1), ("e/a", 0o600, 1, 1)]
  expect first_line(["e/a = A", "e/a-1.2 -> ../d/f", "d/f = A"], settings)
    == "doubtful e/a: {allows_less}"

  shared: List<Setting> = [("d", 0o750, 2, 2), ("d/f", 0o600, 1, 1), ("d/a", 0o600, 1, 1)]
  expect first_line(["d/a = A", "d/a-1.2 -> ../d/f", "d/f = A"], shared) == "linked d/a -> a-1.2"
}

test "a private folder above the copy only keeps out those whom it really does" with scenarios {
  lines: List<Text> = ["e/a = A", "e/a-1.2 -> ../d/f", "d/f = A"]
  settings: List<Setting> = [("d", 0o700, 1, 1), ("d/f", 0o644, 1, 1), ("e/a", 0o644, 1, 1)]
  expect first_line(lines, settings + [("e", 0o700, 2, 1)]) == "doubtful e/a: {allows_less}"
  expect first_line(lines, settings + [("e", 0o700, 1, each(1, 2))]) == "linked e/a -> a-1.2"
}

test "in a branch, a folder on the way to a file is judged by that file's owner" with scenarios {
  lines: List<Text> = ["a/f = 1", "a-1.2/f -> ../d/f", "d/f = 1"]
  private_file: List<Setting> = [("a/f", 0o600, 2, 0), ("d/f", 0o600, 2, 0), ("d", 0o700, 0, 0)]
  expect first_line(lines, private_file) == "doubtful a: {allows_less}"

  // Here it's the branch's owner who would be locked out.
  private_branch: List<Setting> = [("a", 0o700, 1, 0), ("a/f", 0o644, 2, 0), ("d", 0o700, 2, 0)]
  expect first_line(lines, private_branch) == "doubtful a: {allows_less}"
}

test "someone else's folder doesn't keep a branch whose own way to the file entered it too"
    with scenarios {
  settings: List<Setting> = [("d", 0o750, 2, 2)]
  expect first_line(["a/f -> ../d/f", "a-1.2/f -> ../d/f", "d/f = 1"], settings)
    == "linked a -> a-1.2"
  expect first_line(["d/a/f = 1", "d/a-1.2/f -> ../../d/f", "d/f = 1"], settings)
    == "linked d/a -> a-1.2"
}

test "two branches with the same mix of owners are linked" with scenarios {
  var settings = List<Setting>()
  for top in ["a", "a-1.2"] {
    settings.append([(top, 0o750, 1, 1), ("{top}/d", 0o710, 2, 1), ("{top}/d/f", 0o600, 3, 3)])
  }

  expect first_line(["a/d/f = 1", "a-1.2/d/f = 1"], settings) == "linked a -> a-1.2"
}

test "a link that climbs out of a branch doesn't come to lead to a twin with other rights"
    with scenarios {
  // With a link at a, a/../y would be c/y.
  lines: List<Text> = ["a/x = 1", "a-1.2 -> c/d", "c/d/x = 1", "y = 2", "c/y = 2", "l -> a/../y"]
  expect first_line(lines, [("c/y", each(0o600, 0o4644), 0, 0)])
    == "doubtful a: a link here would break or redirect the link l"
  expect first_line(lines, []) == "linked a -> a-1.2"
}
