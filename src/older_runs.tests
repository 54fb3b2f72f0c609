// Runs the real main with --older, on a simulated machine.
import file_details
import server/scenarios { CommandResult, main_host, run_command, write_file }
import ./machine { expect_only_listed, list_tree, make_tree, with_tree }

test "an older release is evidence for a link, and against one" with scenarios {
  with_tree(["a.so = A", "a.so.2 = A", "lib/x = 1", "lib64/x = 1"], () => {
    make_tree("old", ["a.so = script", "a.so.1 = 0", "lib/x = 0", "lib64 -> lib"])
    stdout = """
      would link lib64 -> lib
        a duplicate branch with the same names and bytes, and the older release has the link lib64 -> lib
      doubtful a.so: the older release had no link here
        its name is a.so.2 with less of the version
        it has the same contents as a.so.2
        in the older release, a.so isn't a link
      1 link to rebuild, 1 doubtful case

      """
    expect run_command("t -n --older old") == CommandResult { exit_code: 1, stdout }
  })
}

test "a loop that rests on a guess isn't given as a fact" with scenarios {
  with_tree(["lib/a = A", "lib/conf -> /etc/conf", "lib/system -> /usr/lib", "lib64 = lib"], () => {
    make_tree("old", ["lib/a = 0", "lib64 -> lib"])
    stdout = """
      doubtful lib64: a link may form a loop through lib/system, which leaves the tree
        it holds the path lib
        the older release has the link lib64 -> lib
      0 links rebuilt, 1 doubtful case

      """
    expect_only_listed("t --older old", stdout)
  })
}

// Entries that were real in the older release.

test "a linker script is listed for its name, unless it was real in the older release"
    with scenarios {
  lines: List<Text> = [
    "libblas.so = INPUT\n(-lblas)\n",
    "libblas.so.3 = third\nelf\n",
    "libblas.so.4 = fourth\nelf\n",
  ]
  with_tree(lines, () => {
    make_tree("old", ["libblas.so = old\nscript\n", "libblas.so.3 = old\nelf\n"])
    stdout = """
      doubtful libblas.so: no original with the same bytes was found
        its name is libblas.so.3 with less of the version
        its contents differ from those of libblas.so.3
        its name is libblas.so.4 with less of the version
        its contents differ from those of libblas.so.4
      0 links rebuilt, 1 doubtful case

      """
    expect_only_listed("t", stdout)
    expect run_command("t --older old")
      == CommandResult { stdout: "0 links rebuilt, 0 doubtful cases\n" }
  })
}

test "a path in place of a library or a folder is listed, and a new VERSION isn't" with scenarios {
  lines: List<Text> = [
    "3.12/NEWS = more\nnews\n",
    "VERSION = 3.12\n",
    "lib/libblas.so.3 = libopenblas.so.0",
    "lib/libopenblas.so.0 = elf\ncode\n",
    "lib64 = lib",
  ]
  with_tree(lines, () => {
    make_tree("old", [
      "lib/libblas.so.3 = old elf\ncode\n",
      "lib64/libblas.a = old ar\ncode\n",
      "VERSION = 3.11\n",
      "3.11/NEWS = old\nnews\n",
    ])
    stdout = """
      doubtful lib/libblas.so.3: it holds a path, but may be ordinary text
        it holds the path libopenblas.so.0
        in the older release, lib/libblas.so.3 isn't a link
      doubtful lib64: it holds a path, but may be ordinary text
        it holds the path lib
        in the older release, lib64 isn't a link
      0 links rebuilt, 2 doubtful cases

      """
    expect_only_listed("t --older old", stdout)
  })
}

test "only a readable older file that could be a path takes a case off the report" with scenarios {
  set_time_limit(120s)
  (entry, is_quiet) = each(
    (" = gone", true),
    (" = /some where\r\n", true),
    (" = {"x".repeat(4095)}\r\n", true),
    (" = {"x".repeat(5000)}", false),
    (" = two\nlines", false),
    (" = \0ELF", false),
    (" = ", false),
    (" = locked", false),
    ("/inner = gone", false),
  )
  (place, path) =
    each(("d/a-1.1", "b"), ("d/a-1.0", "../e/c\n"), ("d/a-1.1", "./l/c"), ("d/a-1.1", "."))
  with_tree(["{place} = {path}", "d/b = 1\n\n", "d/l -> ../e", "e/c = 2\n\n"].sorted(), () => {
    make_tree("old", ["d/a-1.1{entry}"])
    if entry == " = locked" {
      main_host().run_function(() => file_details.chmod("old/d/a-1.1", 0))
    }

    alone = run_command("t")
    expect alone.stdout.starts_with("doubtful {place}: it holds a path, but may be ordinary text")
    expect run_command("t --older old")
      == if is_quiet {
        CommandResult { stdout: "0 links rebuilt, 0 doubtful cases\n" }
      } else {
        clue = "  in the older release, d/a-1.1 isn't a link\n"
        CommandResult { ..alone, stdout: alone.stdout.replace("0 links", "{clue}0 links") }
      }
  })
}

// How far an older link is evidence.

// Makes the tree, and beside it an older release whose links a repair has brought back.
fn with_repaired_older(lines: [Text], scene: fn()) {
  with_tree(lines, () => {
    make_tree("old", [
      "LICENSE = terms\n",
      "v-1.0/COPYING = ../LICENSE",
      "v-1.1/COPYING = own terms\n",
      "NEWS-1.0 = first news\n",
      "doc/NEWS = ../NEWS-1.0",
    ])
    stdout = """
      linked doc/NEWS -> ../NEWS-1.0
        a file that holds this path, and its name is NEWS-1.0 with less of the version
      linked v-1.0/COPYING -> ../LICENSE
        a file that holds this path, and the path starts with .. and has no line ending
      2 links rebuilt, 0 doubtful cases

      """
    expect run_command("old") == CommandResult { stdout }
    scene()
  })
}

test "if several older entries differ from a name only in version, none speaks for it"
    with scenarios {
  with_repaired_older(["LICENSE = terms\n", "v-1.2/COPYING = terms\n"], () => {
    stdout = """
      doubtful v-1.2/COPYING: only the contents match
        it has the same contents as LICENSE
      0 links rebuilt, 1 doubtful case

      """
    expect_only_listed("t --older old", stdout)
  })
}

test "if an older link's target has changed version, two files that fit make it doubtful"
    with scenarios {
  lines: List<Text> = ["NEWS-1.1 = more news\n", "NEWS-1.2 = more news\n", "doc/NEWS = more news\n"]
  with_repaired_older(lines, () => {
    stdout = """
      doubtful doc/NEWS: there's more than one possible original
        the older release has the link doc/NEWS -> ../NEWS-1.0
        it has the same contents as NEWS-1.1
        it has the same contents as NEWS-1.2
      0 links rebuilt, 1 doubtful case

      """
    expect_only_listed("t --older old", stdout)
  })
}

test "a path that ends in CR LF needs more evidence than its form" with scenarios {
  with_repaired_older(["LICENSE = terms\n", "v-1.0/COPYING = ../LICENSE\r\n"], () => {
    listed = """
      doubtful v-1.0/COPYING: it holds a path, but may be ordinary text
        it holds the path ../LICENSE
      0 links rebuilt, 1 doubtful case

      """
    expect_only_listed("t", listed)

    stdout = """
      linked v-1.0/COPYING -> ../LICENSE
        a file that holds this path, and the older release has the link v-1.0/COPYING -> ../LICENSE
      1 link rebuilt, 0 doubtful cases

      """
    expect run_command("t --older old") == CommandResult { stdout }
    expect list_tree("t") == ["LICENSE = terms\n", "v-1.0/COPYING -> ../LICENSE"]
  })
}

// New versions, and branches that stay.

// Makes the tree, and an older release with a short name, a header in a version and a branch.
fn with_older_layout(lines: [Text], scene: fn()) {
  with_tree(lines, () => {
    make_tree("old", [
      "lapack-3.11 = lapack-3.11.0",
      "lapack-3.11.0/lapack.h = int\ndgemm();\n",
      "sdk-1.0/a.h = ../v-1.0/a.h",
      "sdk-1.0/NEWS = news of\nsdk-1.0\n",
      "v-1.0/a.h = int\na;\n",
      "conf.h = top\nheader\n",
      "pkg/conf.h = pkg\nheader\n",
      "pkg/inc/conf.h = ../conf.h",
      "inc = pkg/inc",
    ])
    stdout = """
      linked inc -> pkg/inc
        a file that holds this path, and the path ends in its own name
      linked lapack-3.11 -> lapack-3.11.0
        a file that holds this path, and its name is lapack-3.11.0 with less of the version
      linked pkg/inc/conf.h -> ../conf.h
        a file that holds this path, and the path ends in its own name
      linked sdk-1.0/a.h -> ../v-1.0/a.h
        a file that holds this path, and the path ends in its own name
      4 links rebuilt, 0 doubtful cases

      """
    expect run_command("old") == CommandResult { stdout }
    scene()
  })
}

test "a new version isn't linked to the previous one" with scenarios {
  lapacks = ["3.11", "3.11.0", "3.12", "3.12.0"].map(n => "lapack-{n}/lapack.h = int\ndgemm();\n")
  others = ["sdk-1.0", "sdk-2.0", "v-1.0", "v-2.0"].flat_map(top => [
    "{top}/a.h = int\na;\n",
    "{top}/NEWS = news of\n{top}\n",
  ])
  with_older_layout(lapacks + others, () => {
    stdout = """
      linked lapack-3.11 -> lapack-3.11.0
        a duplicate branch with the same names and bytes, and the older release has the link lapack-3.11 -> lapack-3.11.0
      linked lapack-3.12 -> lapack-3.12.0
        a duplicate branch with the same names and bytes, and its name is lapack-3.12.0 with less of the version
      linked sdk-1.0/a.h -> ../v-1.0/a.h
        a copy with the same bytes, and the older release has the link sdk-1.0/a.h -> ../v-1.0/a.h
      doubtful sdk-2.0/a.h: there's more than one possible original
        the older release has the link sdk-1.0/a.h -> ../v-1.0/a.h
        it has the same contents as v-1.0/a.h
        it has the same contents as v-2.0/a.h
      3 links rebuilt, 1 doubtful case

      """
    expect run_command("t --older old") == CommandResult { exit_code: 1, stdout }
  })
}

test "a copy in a branch that stays leads where its older link led" with scenarios {
  lines =
    ["conf.h", "inc/conf.h", "pkg/conf.h", "pkg/inc/conf.h"].map(path => "{path} = same\nheader\n")
  with_older_layout(lines, () => {
    write_file("decisions", "keep inc\n")
    stdout = """
      linked inc/conf.h -> ../pkg/conf.h
        a copy with the same bytes, and the older release has the link pkg/inc/conf.h -> ../conf.h
      linked pkg/inc/conf.h -> ../conf.h
        a copy with the same bytes, and the older release has the link pkg/inc/conf.h -> ../conf.h
      2 links rebuilt, 0 doubtful cases

      """
    expect run_command("t --older old --decisions decisions") == CommandResult { stdout }
  })
}

test "in a branch that stays, an older link that doesn't climb out leads to the branch's own entry"
    with scenarios {
  lines: List<Text> = [
    "lib/libopenblas.so.0 = elf\ncode\n",
    "lib/libblas.so = elf\ncode\n",
    "lib64/libopenblas.so.0 = elf\ncode\n",
    "lib64/libblas.so = elf\ncode\n",
  ]
  with_tree(lines, () => {
    make_tree("old", [
      "lib/libopenblas.so.0 = old\nelf\n",
      "lib/libblas.so = libopenblas.so.0",
      "lib64 = lib",
    ])
    write_file("for-old", "link lib64 -> lib\nlink lib/libblas.so -> libopenblas.so.0\n")
    older_report = """
      linked lib/libblas.so -> libopenblas.so.0
        a file that holds this path, and line 2 of the decisions asks for a link to libopenblas.so.0
      linked lib64 -> lib
        a file that holds this path, and line 1 of the decisions asks for a link to lib
      2 links rebuilt, 0 doubtful cases

      """
    expect run_command("old --decisions for-old") == CommandResult { stdout: older_report }

    write_file("mine", "keep lib64\n")
    stdout = """
      linked lib/libblas.so -> libopenblas.so.0
        a copy with the same bytes, and the older release has the link lib/libblas.so -> libopenblas.so.0
      linked lib64/libblas.so -> libopenblas.so.0
        a copy with the same bytes, and the older release has the link lib/libblas.so -> libopenblas.so.0
      2 links rebuilt, 0 doubtful cases

      """
    expect run_command("t --older old --decisions mine") == CommandResult { stdout }
  })
}
