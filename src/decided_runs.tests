// Runs the real main with a file of decisions, on a simulated machine.
import server/scenarios { CommandResult, run_command, write_file }
import ./machine { journal_of, list_tree, make_tree, with_tree }

fn with_decisions(lines: [Text], file: Str, scene: fn()) {
  with_tree(lines, () => {
    write_file("decisions", file)
    scene()
  })
}

test "a branch with a kept file in it is listed, and what's inside is judged as usual"
    with scenarios {
  lines = ["lapack", "lapack-3.12"].flat_map(top => [
    "{top}/make.inc = CC = cc\nFC = f77\n",
    "{top}/liblapack.so = elf\ncode\n",
    "{top}/liblapack.so.3 = elf\ncode\n",
  ])
  with_decisions(lines, "keep lapack/make.inc\n", () => {
    stdout = """
      linked lapack-3.12/liblapack.so -> liblapack.so.3
        a copy with the same bytes, and its name is liblapack.so.3 with less of the version
      linked lapack/liblapack.so -> liblapack.so.3
        a copy with the same bytes, and its name is liblapack.so.3 with less of the version
      doubtful lapack: line 1 of the decisions names something in it
        its name is lapack-3.12 with less of the version
        it has the same contents as lapack-3.12
      2 links rebuilt, 1 doubtful case

      """
    expect run_command("t --decisions decisions") == CommandResult { exit_code: 1, stdout }
    expect list_tree("t").has("lapack/make.inc = CC = cc\nFC = f77\n")
  })
}

const library: List<Text> = ["a.so = A", "a.so.1 = A"]

test "each mistake is named, and then there's no report and no link" with scenarios {
  with_decisions(library, "keep a.os\n# fine\nkeep a.so.1\nkepe a.so\n", () => {
    stderr = """
      relink: decisions:1: a.os isn't in the tree
      relink: decisions:4: expected `link PATH -> TEXT` or `keep PATH`

      """
    expect run_command("t --decisions decisions{each("", " --dry-run")}")
      == CommandResult { exit_code: 2, stderr }
    expect list_tree("t") == library
  })
}

test "a file of decisions that can't be read stops the run" with scenarios {
  with_decisions(library, "", () => {
    outcome = run_command("t --decisions {each("gone", "t")}{each("", " --dry-run")}")
    expect outcome.exit_code == 2
      and outcome.stdout == ""
      and outcome.stderr.starts_with("relink: ")
    expect list_tree("t") == library
  })
}

test "an interrupted repair is settled before paths are looked up" with scenarios {
  lines: List<Text> = [
    ".relink-work/journal = {journal_of(["v -> v-1.0"])}",
    ".relink-work/0/v/x = 1",
    "v -> v-1.0",
    "v-1.0/x = 1",
  ]
  with_decisions(lines, "keep v/x", () => {
    outcome = run_command("t --decisions decisions")
    expect outcome.exit_code == 1 and outcome.stderr == "relink: undid an interrupted repair\n"
    expect list_tree("t").sorted() == ["v-1.0/x = 1", "v/x = 1"]
  })
}

test "decisions settle every doubtful case, and work again after the repair" with scenarios {
  libraries = ["lib", "lib64"].flat_map(top => [
    "{top}/libopenblas_haswellp-r0.3.27.so = elf\ncode\n",
    "{top}/libblas.so.3 = elf\ncode\n",
    "{top}/libblas.so = elf\ncode\n",
  ])
  file = """
    # OpenBLAS 0.3.27
    link lib64 -> lib

    link lib/libblas.so.3 -> libopenblas_haswellp-r0.3.27.so
    keep LICENSE
    keep doc/LICENSE

    """
  with_decisions(libraries + ["LICENSE = BSD\nterms\n", "doc/LICENSE = BSD\nterms\n"], file, () => {
    stdout = """
      linked lib/libblas.so -> libblas.so.3
        a copy with the same bytes, and its name is libblas.so.3 with less of the version
      linked lib/libblas.so.3 -> libopenblas_haswellp-r0.3.27.so
        a copy with the same bytes, and line 4 of the decisions asks for a link to libopenblas_haswellp-r0.3.27.so
      linked lib64 -> lib
        a duplicate branch with the same names and bytes, and line 2 of the decisions asks for a link to lib
      3 links rebuilt, 0 doubtful cases

      """
    expect run_command("t --decisions decisions") == CommandResult { stdout }
    expect run_command("t --decisions decisions")
      == CommandResult { stdout: "0 links rebuilt, 0 doubtful cases\n" }
  })
}

test "a line outranks the names and the older release, even for an empty file" with scenarios {
  branches = ["latest", "v-1.0", "v-1.1"].flat_map(top => [
    "{top}/index = index\npage\n",
    "{top}/intro = intro\npage\n",
  ])
  files: List<Text> = [
    "COPYING = BSD\nterms\n",
    "NOTICE = BSD\nterms\n",
    "libblas.so = elf\ncode\n",
    "libblas.so.3 = elf\ncode\n",
    "built = ",
    "stamp = ",
  ]
  file = """
    link NOTICE -> COPYING
    link libblas.so.3 -> libblas.so
    link stamp -> built
    link latest -> v-1.1
    keep v-1.0

    """
  with_decisions(files + branches, file, () => {
    make_tree("old", ["COPYING = old\nterms\n", "NOTICE = old\nnotice\n"])
    stdout = """
      linked NOTICE -> COPYING
        a copy with the same bytes, and line 1 of the decisions asks for a link to COPYING
      linked latest -> v-1.1
        a duplicate branch with the same names and bytes, and line 4 of the decisions asks for a link to v-1.1
      linked libblas.so.3 -> libblas.so
        a copy with the same bytes, and line 2 of the decisions asks for a link to libblas.so
      linked stamp -> built
        a copy with the same bytes, and line 3 of the decisions asks for a link to built
      doubtful v-1.1: only the contents match
        it has the same contents as v-1.0
      4 links rebuilt, 1 doubtful case

      """
    expect run_command("t --decisions decisions --older old")
      == CommandResult { exit_code: 1, stdout }
  })
}

test "a refused line is listed with its obstacle, and other links are still made" with scenarios {
  lines: List<Text> = [
    "libblas.so = elf\ncode\n",
    "libblas.so.3 = elf\ncode\n",
    "libref.so.2 = other\ncode\n",
    "a = one\ntwin\n",
    "b = one\ntwin\n",
    "c = see\nthis\n",
    "d = and\nthis\n",
  ]
  file =
    "link libblas.so -> libref.so.2\nlink b -> a\nlink a -> b\nlink c -> ../c\nlink d -> gone\n"
  with_decisions(lines, file, () => {
    write_file("c", "see\nthis\n")
    stdout = """
      linked b -> a
        a copy with the same bytes, and line 2 of the decisions asks for a link to a
      doubtful a: a link would form a loop
        line 3 of the decisions asks for a link to b
      doubtful c: a link would leave the tree
        line 4 of the decisions asks for a link to ../c
      doubtful d: a link would lead to nothing
        line 5 of the decisions asks for a link to gone
      doubtful libblas.so: no original with the same bytes was found
        line 1 of the decisions asks for a link to libref.so.2
        its contents differ from those of libref.so.2
        it has the same contents as libblas.so.3
      1 link rebuilt, 4 doubtful cases

      """
    expect run_command("t --decisions decisions") == CommandResult { exit_code: 1, stdout }
  })
}

test "a mistyped keep doesn't cost the entry, or let the other lines through" with scenarios {
  lines: List<Text> = [
    "blas.pc = Name:\nblas\n",
    "libblas.so = elf\ncode\n",
    "libblas.so.3 = elf\ncode\n",
    "openblas.pc = Name:\nblas\n",
  ]
  with_decisions(lines, "link blas.pc -> openblas.pc\nkeep libblas.so\nkeep libblas.so.3\n", () => {
    write_file("typo", "link blas.pc -> openblas.pc\nkeep libbals.so\n")
    expect run_command("t --decisions typo")
      == CommandResult { exit_code: 2, stderr: "relink: typo:2: libbals.so isn't in the tree\n" }
    expect list_tree("t") == lines

    stdout = """
      linked blas.pc -> openblas.pc
        a copy with the same bytes, and line 1 of the decisions asks for a link to openblas.pc
      1 link rebuilt, 0 doubtful cases

      """
    expect run_command("t --decisions decisions") == CommandResult { stdout }
  })
}

test "lines settle files that hold a path, on a dry run too" with scenarios {
  lines: List<Text> = [
    "data/matrix = 1\n2\n",
    "lib/libblas.so.3 = libopenblas.so.0\n",
    "lib/libopenblas.so.0 = elf\ncode\n",
    "lib64 = lib",
    "my tests/data folder = ../data",
  ]
  file =
    "link ./lib64 -> lib/\r\nkeep my tests/data folder\r\nlink lib/libblas.so.3 -> libopenblas.so.0"
  with_decisions(lines, file, () => {
    stdout = """
      would link lib/libblas.so.3 -> libopenblas.so.0
        a file that holds this path, and line 3 of the decisions asks for a link to libopenblas.so.0
      would link lib64 -> lib
        a file that holds this path, and line 1 of the decisions asks for a link to lib
      2 links to rebuild, 0 doubtful cases

      """
    expect run_command("t --decisions decisions --dry-run") == CommandResult { stdout }
    expect list_tree("t") == lines

    expect run_command("t --decisions decisions").exit_code == 0
    expect list_tree("t").filter(line => not lines.has(line))
      == ["lib/libblas.so.3 -> libopenblas.so.0", "lib64 -> lib"]
  })
}

test "the file of decisions may be in the tree, but is never replaced" with scenarios {
  (file, entry) = each(("d", "d"), ("v/d", "v"))
  lines: List<Text> = ["d = # one", "d-1.0 = # one", "v/d = # two", "v-1.0/d = # two"]
  with_decisions(lines, "", () => {
    before = list_tree("t")
    stderr =
      "relink: t/{file} would go when {entry} becomes a link; keep it, or move it out of the tree\n"
    expect run_command("t --decisions t/{file}{each("", " --dry-run")}")
      == CommandResult { exit_code: 2, stderr }
    expect list_tree("t") == before

    expect run_command("t --decisions t/{each("d-1.0", "v-1.0/d")}").exit_code == 0
  })
}

test "a path file that climbs out of a line's branch stays, unless it ends in the same folder"
    with scenarios {
  lines: List<Text> = [
    "LICENSE = BSD\nterms\n",
    "conf.h = wrong\nheader\n",
    "inc/conf.h = ../conf.h",
    "lib/LICENSE = ../LICENSE",
    "lib/libblas.a = ar\ncode\n",
    "lib64/LICENSE = ../LICENSE",
    "lib64/libblas.a = ar\ncode\n",
    "pkg/conf.h = right\nheader\n",
    "pkg/inc/conf.h = ../conf.h",
  ]
  with_decisions(lines, "link inc -> pkg/inc\nlink lib64 -> lib\n", () => {
    stdout = """
      linked lib/LICENSE -> ../LICENSE
        a file that holds this path, and the path ends in its own name
      linked lib64 -> lib
        a duplicate branch with the same names and bytes, and line 2 of the decisions asks for a link to lib
      linked lib64/LICENSE -> ../LICENSE
        a file that holds this path, and the path ends in its own name
      linked pkg/inc/conf.h -> ../conf.h
        a file that holds this path, and the path ends in its own name
      doubtful inc: no original with the same bytes was found
        line 1 of the decisions asks for a link to pkg/inc
        its contents differ from those of pkg/inc
      doubtful inc/conf.h: the path climbs out of what was a linked folder, so it led elsewhere
        it holds the path ../conf.h
        the path ends in its own name
      4 links rebuilt, 2 doubtful cases

      """
    expect run_command("t --decisions decisions") == CommandResult { exit_code: 1, stdout }
    expect list_tree("t").has("inc/conf.h = ../conf.h")
  })
}
