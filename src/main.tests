// Runs the real main on a simulated machine.
import file_details
import server/scenarios { CommandResult, main_host, run_command }
import ./machine { expect_only_listed, list_tree, with_tree }

// The report.

test "a dry run gives each link and each doubtful case with its evidence" with scenarios {
  lines: List<Text> = [
    "COPYING = L", "LICENSE = L", "lib/liba.so = A", "lib/liba.so.3 = A", "z = B",
  ]
  with_tree(lines, () => {
    stdout = """
      would link lib/liba.so -> liba.so.3
        a copy with the same bytes, and its name is liba.so.3 with less of the version
      doubtful COPYING: only the contents match
        it has the same contents as LICENSE
      1 link to rebuild, 1 doubtful case

      """
    expect run_command("t --dry-run") == CommandResult { exit_code: 1, stdout }
    expect list_tree("t") == lines
  })
}

test "a short name or an alias makes a link, and a counter or an empty file doesn't"
    with scenarios {
  lines: List<Text> = [
    "libblas.dylib = mach\ncode\n",
    "libblas.3.dylib = mach\ncode\n",
    "stable/index = index\npage\n",
    "v-1.2/index = index\npage\n",
    "log = all\npassed\n",
    "log.1 = all\npassed\n",
    "libstub.so = ",
    "libstub.so.1 = ",
    ".git/refs/v3.1 = abc\n",
    ".git/refs/v3.1.0 = abc\n",
  ]
  with_tree(lines, () => {
    stdout = """
      linked libblas.dylib -> libblas.3.dylib
        a copy with the same bytes, and its name is libblas.3.dylib with less of the version
      linked stable -> v-1.2
        a duplicate branch with the same names and bytes, and its name is a usual alias for a version such as v-1.2
      doubtful libstub.so: it's empty, so a match means nothing
        its name is libstub.so.1 with less of the version
        it has the same contents as libstub.so.1
      doubtful log: only the contents match
        it has the same contents as log.1
      2 links rebuilt, 2 doubtful cases

      """
    expect run_command("t") == CommandResult { exit_code: 1, stdout }
  })
}

test "a path file that can't be rebuilt is listed with its obstacle and its evidence"
    with scenarios {
  lines: List<Text> = [
    "LICENSE = BSD\nterms\n",
    "doc/COPYING = ../doc/../LICENSE",
    "doc/NEWS = ../CHANGES",
    "include/top = ..",
    "libblas.so = /usr/lib/libblas.so.3",
    "share/top = ../include/top",
  ]
  with_tree(lines, () => {
    stdout = """
      doubtful doc/COPYING: the path goes into a folder and out again, so it can be read in two ways
        it holds the path ../doc/../LICENSE
        the path starts with .. and has no line ending
      doubtful doc/NEWS: a link would lead to nothing
        it holds the path ../CHANGES
        the path starts with .. and has no line ending
      doubtful include/top: a link would form a loop
        it holds the path ..
        the path starts with .. and has no line ending
      doubtful libblas.so: a link would leave the tree
        it holds the path /usr/lib/libblas.so.3
        its name is libblas.so.3 with less of the version
      doubtful share/top: the path leads through another doubtful case
        it holds the path ../include/top
        the path ends in its own name
      0 links rebuilt, 5 doubtful cases

      """
    expect_only_listed("t", stdout)
  })
}

test "a name can't forge a line of the report" with scenarios {
  with_tree(["a = x", "b\nlinked c = x"], () => {
    expect run_command("t").stdout.lines().size == 3
  })
}

// What a run reads.

test "version control's files are left out" with scenarios {
  with_tree([".git/refs/tags/v3.1 = abc", ".git/refs/tags/v3.1.0 = abc"], () => {
    expect run_command("t") == CommandResult { stdout: "0 links rebuilt, 0 doubtful cases\n" }
  })
}

const overlay_file_system = 0x794c7630

test "version control's files needn't be readable, even where a sync enters every folder"
    with scenarios {
  with_tree([".git/objects/x = 1", "a.so = A", "a.so.1 = A"], () => {
    main_host().edit_disk(disk => {
      disk.file_system = overlay_file_system
      disk.denied = ["t/.git/objects"]
    })

    expect run_command("t").exit_code == 0
  })
}

test "a tree that can't be read in full is an error" with scenarios {
  with_tree(["liba.so = A", "liba.so.1 = A", "secret/x = 1"], () => {
    expect run_command("x")
      == CommandResult { exit_code: 2, stderr: "relink: \"x\": no such file or folder\n" }

    main_host().edit_disk(disk => { disk.denied = ["t/secret"] })
    expect run_command("t")
      == CommandResult { exit_code: 2, stderr: "relink: \"t/secret\": access is denied\n" }
  })
}

// Links that leave the tree.

test "a path file isn't rebuilt if a link to the tree's top, or above, makes it a loop"
    with scenarios {
  back = each("/here/t", "../../t/", "../..", "/here", "/", "/here/t/..")
  with_tree(["a/x = ../b", "b/y -> {back}"], () => {
    expect run_command("t").stdout
      .starts_with("doubtful a/x: a link may form a loop through b/y, which leaves the tree\n")
  })
}

test "a path file isn't rebuilt if it revives an absolute link, and so closes a loop"
    with scenarios {
  lines: List<Text> = [
    "m/k/e = ../../c",
    "c/l -> /here/t/z/p/../k",
    "z/p = ../m/w",
    "m/w -> q",
    "m/q/f = 1",
  ]
  with_tree(lines, () => {
    stdout = run_command("t").stdout
    expect stdout.starts_with("linked m/k/e -> ../../c\n")
    expect stdout.contains(
      "doubtful z/p: a link may form a loop through c/l, which leaves the tree\n"
    )
  })
}

// A repair, and what stops one.

const damaged: List<Text> = [
  "doc/api/COPYING = ../../LICENSE",
  "LICENSE = L",
  "v/liba.so = liba.so.1",
  "v/liba.so.1 = A",
  "v/liba.so.1.2 = A",
  "v-1.2/liba.so = liba.so.1",
  "v-1.2/liba.so.1 = A",
  "v-1.2/liba.so.1.2 = A",
]

const repaired: List<Text> = [
  "LICENSE = L",
  "doc/api/COPYING -> ../../LICENSE",
  "v -> v-1.2",
  "v-1.2/liba.so -> liba.so.1",
  "v-1.2/liba.so.1 -> liba.so.1.2",
  "v-1.2/liba.so.1.2 = A",
]

test "a repair rebuilds every kind of link, even on a disk that can't swap" with scenarios {
  with_tree(damaged, () => {
    can_swap = each(true, false)
    main_host().edit_disk(disk => { disk.supports_swaps = can_swap })
    first = run_command("t")
    expect first.exit_code == 0 and first.stderr == ""
    expect first.stdout.starts_with("linked doc/api/COPYING -> ../../LICENSE\n")
    expect list_tree("t") == repaired
    expect run_command("t") == CommandResult { stdout: "0 links rebuilt, 0 doubtful cases\n" }
  })
}

test "a duplicate branch is removed even if parts of it are read-only" with scenarios {
  with_tree(["v/d/x = 1", "v-1.2/d/x = 1"], () => {
    main_host().run_function(() => file_details.chmod("t/v/d", 0o555))
    expect run_command("t").exit_code == 0
    expect list_tree("t") == ["v -> v-1.2", "v-1.2/d/x = 1"]
  })
}

test "a disk without links is left as it was" with scenarios {
  with_tree(damaged, () => {
    before = list_tree("t")
    main_host().edit_disk(disk => { disk.supports_links = false })
    outcome = run_command("t")
    expect outcome.exit_code == 2 and outcome.stderr.ends_with("; nothing was changed\n")
    expect list_tree("t") == before
  })
}

test "a read-only folder stops the repair, and the links before it are undone" with scenarios {
  with_tree(damaged, () => {
    before = list_tree("t")
    main_host().run_function(() => file_details.chmod("t/v", 0o555))
    outcome = run_command("t")
    expect outcome.exit_code == 2 and outcome.stderr.contains("t/v/liba.so")
    expect list_tree("t") == before
  })
}

test "a repair can't reach into the older release" with scenarios {
  with_tree(damaged, () => {
    stderr = "relink: the tree and the older release can't overlap\n"
    expect run_command("t --older {each("t", "t/v", ".")}")
      == CommandResult { exit_code: 2, stderr }
  })
}

test "someone else's files in the work folder aren't removed" with scenarios {
  with_tree([".relink-work/notes = mine"], () => {
    expect run_command(each("t", "t -n")).exit_code == 2
    expect list_tree("t") == [".relink-work/notes = mine"]
  })
}
