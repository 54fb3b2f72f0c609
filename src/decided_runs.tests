// Runs the real main with a file of decisions, on a simulated machine.
import server/scenarios { CommandResult, run_command, write_file }
import ./machine { list_tree, make_tree }
import ./main

fn with_decisions(lines: [Text], file: Str, scene: fn()) {
  scenarios.run(main.main, autostart: false, () => {
    make_tree("t", lines)
    write_file("decisions", file)
    scene()
  })
}

test "a branch with a kept file in it is listed, and what's inside is judged as usual"
    with scenarios {
  lines = ["lapack", "lapack-3.12"].flat_map(top => [
    "{top}/make.inc = CC = cc\nFC = f77\n",
    "{top}/liblapack.so = elf\ncode\n",
    "{top}/liblapack.so.3 = elf\ncode\n",
  ])
  with_decisions(lines, "keep lapack/make.inc\n", () => {
    stdout = """
      linked lapack-3.12/liblapack.so -> liblapack.so.3
        a copy with the same bytes, and its name is liblapack.so.3 with less of the version
      linked lapack/liblapack.so -> liblapack.so.3
        a copy with the same bytes, and its name is liblapack.so.3 with less of the version
      doubtful lapack: line 1 of the decisions names something in it
        its name is lapack-3.12 with less of the version
        it has the same contents as lapack-3.12
      2 links rebuilt, 1 doubtful case

      """
    expect run_command("t --decisions decisions") == CommandResult { exit_code: 1, stdout }
    expect list_tree("t").has("lapack/make.inc = CC = cc\nFC = f77\n")
  })
}

const library: List<Text> = ["a.so = A", "a.so.1 = A"]

test "each mistake is named, and then there's no report and no link" with scenarios {
  with_decisions(library, "keep a.os\n# fine\nkeep a.so.1\nkepe a.so\n", () => {
    stderr = """
      relink: decisions:1: a.os isn't in the tree
      relink: decisions:4: expected `keep PATH`

      """
    expect run_command("t --decisions decisions{each("", " --dry-run")}")
      == CommandResult { exit_code: 2, stderr }
    expect list_tree("t") == library
  })
}

test "a file that can't be read stops the run" with scenarios {
  with_decisions(library, "", () => {
    outcome = run_command("t --decisions {each("gone", "t")}{each("", " --dry-run")}")
    expect outcome.exit_code == 2
      and outcome.stdout == ""
      and outcome.stderr.starts_with("relink: ")
    expect list_tree("t") == library
  })
}

test "an interrupted repair is settled before paths are looked up" with scenarios {
  lines: List<Text> = [
    `.relink-work/journal = {"swaps":[{"path":"v","text":"v-1.0"}]}`,
    ".relink-work/0/v/x = 1",
    "v -> v-1.0",
    "v-1.0/x = 1",
  ]
  with_decisions(lines, "keep v/x", () => {
    outcome = run_command("t --decisions decisions")
    expect outcome.exit_code == 1 and outcome.stderr == "relink: undid an interrupted repair\n"
    expect list_tree("t").sorted() == ["v-1.0/x = 1", "v/x = 1"]
  })
}
