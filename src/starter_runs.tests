// Runs the real main with --starter, on a simulated machine.
import file_details
import random
import sim
import server/scenarios {
  CommandResult, check_concurrent, main_host, read_file, run_command, write_file,
}
import ./machine { list_tree, make_tree, with_tree }

const release: List<Text> = [
  "LICENSE = BSD\nterms\n",
  "doc/LICENSE = BSD\nterms\n",
  "lib/libblas.so = elf\ncode\n",
  "lib/libblas.so.3 = elf\ncode\n",
  "lib64 = lib",
]

const repair_report = """
  linked lib/libblas.so -> libblas.so.3
    a copy with the same bytes, and its name is libblas.so.3 with less of the version
  doubtful LICENSE: only the contents match
    it has the same contents as doc/LICENSE
  doubtful lib64: it holds a path, but may be ordinary text
    it holds the path lib
  1 link rebuilt, 2 doubtful cases

  """

const release_starter = """
  # doubtful LICENSE: only the contents match
  #   it has the same contents as doc/LICENSE
  #keep LICENSE
  #keep doc/LICENSE
  #link LICENSE -> doc/LICENSE
  #link doc/LICENSE -> ../LICENSE

  # doubtful lib64: it holds a path, but may be ordinary text
  #   it holds the path lib
  #keep lib64
  #link lib64 -> lib

  """

test "a dry run writes the starter file, which decides nothing" with scenarios {
  with_tree(release, () => {
    stdout = repair_report.replace("linked", "would link").replace("rebuilt", "to rebuild")
    expect run_command("t --dry-run --starter starter") == CommandResult { exit_code: 1, stdout }
    expect read_file("starter") == release_starter and list_tree("t") == release
    expect run_command("t --decisions starter")
      == CommandResult { exit_code: 1, stdout: repair_report }
  })
}

test "a starter works with the other options, and is emptied if nothing is doubtful"
    with scenarios {
  with_tree(release, () => {
    make_tree("old", ["LICENSE = old\nterms\n", "doc/LICENSE = old\nterms\n"])
    write_file("mine", "link lib64 -> lib\n")
    if each(true, false) { write_file("next", release_starter) }
    stdout = """
      linked lib/libblas.so -> libblas.so.3
        a copy with the same bytes, and its name is libblas.so.3 with less of the version
      linked lib64 -> lib
        a file that holds this path, and line 1 of the decisions asks for a link to lib
      2 links rebuilt, 0 doubtful cases

      """
    expect run_command("t --older old --decisions mine --starter next") == CommandResult { stdout }
    expect read_file("next") == ""
    expect run_command("t --older old --decisions next")
      == CommandResult { stdout: "0 links rebuilt, 0 doubtful cases\n" }
  })
}

test "no link is made if the starter can't be written, and a mistake leaves no starter"
    with scenarios {
  with_tree(release, () => {
    write_file("typo", "keep LICENCE\n")
    expect run_command("t --starter missing/starter") == CommandResult {
      exit_code: 2,
      stderr: "relink: \"missing/starter\": no such file or folder\n",
    }

    expect run_command("t --decisions typo --starter starter")
      == CommandResult { exit_code: 2, stderr: "relink: typo:1: LICENCE isn't in the tree\n" }
    expect run_command("t --decisions starter")
      == CommandResult { exit_code: 2, stderr: "relink: \"starter\": no such file or folder\n" }
    expect list_tree("t") == release

    expect run_command("t --starter starter")
      == CommandResult { exit_code: 1, stdout: repair_report }
    expect read_file("starter") == release_starter
  })
}

fn refusal(file: Str, reason: Str) -> CommandResult {
  CommandResult { exit_code: 2, stderr: "relink: can't write {file}: {reason}\n" }
}

test "a starter never changes the older release or my decisions, however they're named"
    with scenarios {
  with_tree(release, () => {
    make_tree("old", ["NEWS = old"])
    write_file("mine", "keep lib64\n")
    main_host().run_function(() => {
      file_details.make_symlink("old", "door")
      file_details.make_symlink("old/new", "broken")
      file_details.make_symlink("mine", "alias")
    })

    (file, reason) = each(
      ("old/NEWS", "it's in the older release"),
      ("old/new", "it's in the older release"),
      ("door/new", "it's in the older release"),
      ("broken", "it's a broken link"),
      ("mine", "it's the file of decisions"),
      ("alias", "it's the file of decisions"),
    )
    expect run_command("t --older old --decisions mine --starter {file}{each("", " --dry-run")}")
      == refusal(file, reason)
    expect list_tree("t") == release and list_tree("old") == ["NEWS = old"]
    expect read_file("mine") == "keep lib64\n"
  })
}

test "a dry run doesn't write a starter in the tree" with scenarios {
  with_tree(release, () => {
    file = each("t/starter", "t/LICENSE", "t/doc/starter")
    expect run_command("t --dry-run --starter {file}")
      == refusal(file, "it's in the tree, which a dry run doesn't change")
    expect list_tree("t") == release
  })
}

test "a repair may add a starter to the tree, but not in place of a file there" with scenarios {
  with_tree(release, () => {
    taken = each("t/LICENSE", "t/lib/libblas.so", "t/lib/libblas.so.3")
    outcome = run_command("t --starter {taken}")
    expect outcome.exit_code == 2 and outcome.stdout == "" and outcome.stderr.contains(taken)
    expect list_tree("t") == release

    file = each("t/starter", "t/lib/starter")
    expect run_command("t --starter {file}")
      == CommandResult { exit_code: 1, stdout: repair_report }
    expect read_file(file) == release_starter
  })
}

test "a starter isn't added to the tree where it would spoil the repair" with scenarios {
  lines: List<Text> = [
    "d/f = F",
    "e/f = F",
    "v-1.0/p/f = F",
    "v-1.0/q -> ../e",
    "v/p = ../d",
    "v/q/f = F",
    "way -> v",
  ]
  with_tree(lines, () => {
    (file, folder) = each(
      ("t/v/s", "v"),
      ("t/way/q/s", "v"),
      ("t/v-1.0/s", "v-1.0"),
      ("t/d/s", "d"),
      ("t/e/s", "e"),
      ("t/.relink-work", ".relink-work"),
    )
    expect run_command("t --starter {file}") == refusal(file, "the repair needs {folder} as it is")
    expect list_tree("t") == lines
    expect run_command("t --starter t/s").stdout.starts_with("linked v -> v-1.0\n")
  })
}

test "two runs that write one starter act as if one came after the other" with scenarios {
  set_time_limit(120s)
  with_tree(["a.so = A", "a.so.1 = A", "b = A"], () => {
    check_concurrent("t --starter s{each("", " --dry-run")}", "t --starter s")
  })
}

test "whatever fails, the starter is whole or absent, and no link comes before it" with scenarios {
  set_time_limit(120s)
  with_tree(release, () => {
    outcome = simulate(() => run_command("t --starter starter"))
    if read_file("starter") is some(written) {
      expect written == release_starter
    } else {
      expect outcome.exit_code != 1 and outcome.stdout == "" and list_tree("t") == release
    }
  })
}

const picked_starter = """
  # doubtful LICENSE: only the contents match
  #   it has the same contents as doc/LICENSE
  #keep LICENSE
  #keep doc/LICENSE
  #link LICENSE -> doc/LICENSE
  link doc/LICENSE -> ../LICENSE

  """

const not_unused = "it's already there, and isn't an unused starter file"

test "a starter replaces an unused one, but not one with a picked line, or my notes"
    with scenarios {
  lines: List<Text> = [
    "LICENSE = BSD\nterms\n",
    "doc/LICENSE = BSD\nterms\n",
    "libblas.so = elf\ncode\n",
    "libblas.so.3 = elf\ncode\n",
  ]
  with_tree(lines, () => {
    notes = "# Release notes\n\n# To do\n"
    write_file("picked", picked_starter)
    write_file("notes", notes)
    write_file("unused", release_starter.split_text("\n\n").list()[1])
    expect run_command("t --starter picked") == refusal("picked", not_unused)
    expect run_command("t --dry-run --starter notes") == refusal("notes", not_unused)
    expect read_file("picked") == picked_starter and read_file("notes") == notes
    expect list_tree("t") == lines

    stdout = """
      linked doc/LICENSE -> ../LICENSE
        a copy with the same bytes, and line 6 of the decisions asks for a link to ../LICENSE
      linked libblas.so -> libblas.so.3
        a copy with the same bytes, and its name is libblas.so.3 with less of the version
      2 links rebuilt, 0 doubtful cases

      """
    expect run_command("t --decisions picked --starter unused") == CommandResult { stdout }
    expect read_file("unused") == ""
  })
}

// Each line that a file may have, and whether it may be in an unused starter.
const kinds_of_line: List<(Text, Bool)> = [
  ("# doubtful a: only the contents match", true),
  ("#keep a", true),
  ("# my own remark", true),
  ("#", true),
  ("", true),
  (" \t", true),
  ("keep a", false),
  ("link a -> b", false),
  (" #keep a", false),
  ("doubtful a", false),
  ("\0", false),
]

// Returns what's in a file, and whether a starter may take its place.
fn random_file(edit rng: random.Rng) -> (Text, Bool) {
  if rng.below(10) == 0 { return ("", true) }

  openings: List<Text> = ["# doubtful", "#doubtful a", "# Notes", "", "\u{feff}# doubtful a"]
  var is_unused = rng.below(3) > 0
  var text: Text = if is_unused { "# doubtful a" } else { copy openings[rng.below(openings.size)] }
  for _ in 0..rng.below(4) {
    (line, is_harmless) = kinds_of_line[rng.below(kinds_of_line.size)]
    text.add((if rng.below(3) == 0 { "\r\n" } else { "\n" }) + line)
    is_unused = is_unused and is_harmless
  }

  text.add("\n".repeat(rng.below(2)))
  (text, is_unused or text.is_empty())
}

test "only an empty file or an unused starter is ever replaced" (seed: u64) with scenarios {
  var rng = random.new(seed)
  (held, is_unused) = random_file(edit rng)
  file = if rng.below(2) == 0 { "mine" } else { "alias" }
  option = if rng.below(2) == 0 { "" } else { " --dry-run" }
  with_tree(release, () => {
    write_file("mine", held)
    main_host().run_function(() => file_details.make_symlink("mine", "alias"))
    outcome = run_command("t --starter {file}{option}")
    if is_unused {
      expect outcome.exit_code == 1 and read_file("mine") == release_starter
    } else {
      expect read_file("mine") == held and list_tree("t") == release
      expect outcome == refusal(file, not_unused)
    }
  })
}

test "a line that I pick during a run is kept, but for the instant of the rename" with scenarios {
  set_time_limit(120s)
  before: Text? = each(none, "", "# doubtful gone\n")
  var losses = 0
  for operation in 1..1000 {
    var is_over = false
    with_tree(["a = T\n\n", "b = T\n\n"], () => {
      if before is some(text) { write_file("s", text) }
      (outcome, picking) = sim.pause_at_file_operation(
        operation,
        1m,
        () => run_command("t --dry-run --starter s"),
        _ => write_file("s", picked_starter),
      )

      is_over = picking is none
      if not is_over and read_file("s") != picked_starter { losses += 1 }
      expect outcome.exit_code == 1 or outcome == refusal("s", not_unused)
    })

    if is_over { break }
  }

  // From its last look at the old file, io.update takes this many operations to rename the new one.
  expect losses <= 5
}
