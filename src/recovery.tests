// Runs the real main on work folders that it didn't leave, or that have changed since it did.
import server/scenarios { CommandResult, remove_file, run_command }
import ./machine { journal_of, kept_message, list_tree, with_tree }

// Expects a run to name the stray, and to leave every file and link as it was.
fn expect_kept(stray: Str) {
  before = list_tree("t")
  stderr = kept_message(".relink-work/{stray}")
  expect run_command("t") == CommandResult { exit_code: 2, stderr }
  expect list_tree("t") == before
}

test "a file isn't taken for a journal because of its name" with scenarios {
  lines: List<Text> = [
    ".relink-work/0/x = mine too",
    ".relink-work/{each("committed", "journal")} = {each("mine", "", `{}`)}",
  ]
  with_tree(lines, () => {
    outcome = run_command("t")
    expect outcome.exit_code == 2
    expect outcome.stderr.starts_with("relink: the journal in .relink-work is damaged")
    expect list_tree("t") == lines
  })
}

test "what a journal doesn't list isn't removed with it" with scenarios {
  journal = ".relink-work/{each("committed", "journal")} = {journal_of(["d/a -> b"])}"
  stray = each("notes", "1/d/a", "0/x", "0/d/x")
  with_tree([journal, ".relink-work/{stray} = mine", "d/b = B"], () => {
    expect_kept(stray.cut('/').0)
  })
}

test "a committed repair is finished, even if it's half cleared away" with scenarios {
  left = each("v/d/x = 1", "v/l -> d/x", "v/d/", "v = ./v-1.2\n", "v -> v-1.2")
  tree: List<Text> = ["v -> v-1.2", "v-1.2/d/x = 1", "v-1.2/l -> d/x"]
  work: List<Text> = [
    ".relink-work/committed = {journal_of(["v -> v-1.2"])}",
    ".relink-work/0/{left}",
  ]
  with_tree(tree + work, () => {
    expect run_command("t").stderr == "relink: finished an interrupted repair\n"
    expect list_tree("t") == tree
  })
}

test "a commit isn't believed about a file that the tree has no copy of" with scenarios {
  in_tree = each(
    "a -> b",
    "a -> gone",
    "a -> a",
    "a -> .relink-work/0/a",
    "a = edited",
    "a/",
    "elsewhere = A",
  )
  lines: List<Text> = [
    ".relink-work/committed = {journal_of(["a -> b"])}",
    ".relink-work/0/a = A",
    "b = B",
    in_tree,
  ]
  with_tree(lines, () => {
    expect_kept("0/a")
    remove_file("t/.relink-work/0/a")
    expect run_command("t").stderr == "relink: finished an interrupted repair\n"
  })
}

test "a commit isn't believed about a branch with more in it than its original" with scenarios {
  left = each("v/d/x = 2", "v/d/new = 1", "v/new/x = 1", "v/d/x/x = 1", "v/l -> d", "v -> v-1.2/d")
  lines: List<Text> = [
    ".relink-work/committed = {journal_of(["v -> v-1.2"])}",
    ".relink-work/0/{left}",
    "v -> v-1.2",
    "v-1.2/d/x = 1",
  ]
  with_tree(lines, () => expect_kept("0/v"))
}

test "a commit isn't believed about a path file whose link is gone" with scenarios {
  with_tree([".relink-work/committed = {journal_of(["a -> b"])}", ".relink-work/0/a = b"], () => {
    expect_kept("0/a")
  })
}

test "a stray commit doesn't finish a repair that has to be undone" with scenarios {
  lines: List<Text> = [
    ".relink-work/journal = {journal_of(["a -> b"])}",
    ".relink-work/committed = {journal_of([])}",
    ".relink-work/0/a = A",
    "a -> b",
    "b = B",
  ]
  with_tree(lines, () => {
    expect_kept("committed")
    remove_file("t/.relink-work/committed")
    expect run_command("t").stderr == "relink: undid an interrupted repair\n"
    expect list_tree("t") == ["a = A", "b = B"]
  })
}

test "a commit that left the journal under both names is finished" with scenarios {
  journal = journal_of(["a -> b"])
  lines: List<Text> = [
    ".relink-work/journal = {journal}",
    ".relink-work/committed = {journal}",
    ".relink-work/0/a = A",
    "a -> b",
    "b = A",
  ]
  with_tree(lines, () => {
    expect run_command("t").stderr == "relink: finished an interrupted repair\n"
    expect list_tree("t") == ["a -> b", "b = A"]
  })
}

test "a dry run refuses an interrupted repair, and a repair undoes it and starts again"
    with scenarios {
  lines: List<Text> = [
    ".relink-work/0/libblas.so = elf\ncode\n",
    ".relink-work/journal = {journal_of(["libblas.so -> libblas.so.3"])}",
    "libblas.so.3 = elf\ncode\n",
  ]
  with_tree(lines, () => {
    stderr = "relink: an earlier repair was interrupted; run without --dry-run to settle it\n"
    expect run_command("t --dry-run") == CommandResult { exit_code: 2, stderr }
    expect list_tree("t") == lines

    stdout = """
      linked libblas.so -> libblas.so.3
        a copy with the same bytes, and its name is libblas.so.3 with less of the version
      1 link rebuilt, 0 doubtful cases

      """
    expect run_command("t")
      == CommandResult { stdout, stderr: "relink: undid an interrupted repair\n" }
  })
}
