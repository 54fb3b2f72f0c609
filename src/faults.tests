// Runs the real main while the machine fails, or while someone else works in the tree.
import file_details
import io
import sim
import system
import server/scenarios { check_concurrent, main_host, power_loss, remove_file, run_command }
import ./machine { add_unsynced, journal_of, list_tree, make_tree, with_tree }
import ./places { Site }
import ./repair

// A path file inside a duplicate branch makes one swap depend on another.
const damaged: List<Text> = [
  "a.so = A",
  "a.so.1 = A",
  "v-1.2/f = F",
  "v-1.2/up = ../a.so.1",
  "v/f = F",
  "v/up = ../a.so.1",
]

const repaired: List<Text> = [
  "a.so -> a.so.1",
  "a.so.1 = A",
  "v -> v-1.2",
  "v-1.2/f = F",
  "v-1.2/up -> ../a.so.1",
]

fn with_damaged_tree(can_swap: Bool, scene: fn()) {
  with_tree(damaged, () => {
    main_host().edit_disk(disk => { disk.supports_swaps = can_swap })
    scene()
  })
}

fn read_through_links(path: Str) -> Text {
  main_host().run_function(() => io.read_text(system.any_path("t/{path}")))
}

test "whatever fails, the tree stays readable and the next run completes the repair"
    with scenarios {
  set_time_limit(120s)
  can_swap = each(true, false)
  with_damaged_tree(can_swap, () => {
    outcome = simulate(() => run_command("t"))
    if outcome.stderr.ends_with("nothing was changed\n") { expect list_tree("t") == damaged }
    if can_swap {
      expect read_through_links("a.so") == "A" and read_through_links("v/f") == "F"
    }

    if outcome.exit_code == 0 {
      power_loss()
      expect list_tree("t") == repaired
    }

    expect run_command("t").exit_code == 0
    expect list_tree("t") == repaired
  })
}

test "a recovery can fail too" with scenarios {
  set_time_limit(120s)
  with_damaged_tree(each(true, false), () => {
    simulate(() => for _ in 0..2 { _ = run_command("t") })
    expect run_command("t").exit_code == 0
    power_loss()
    expect list_tree("t") == repaired
  })
}

test "an entry that an earlier run put back without a sync survives a power cut" with scenarios {
  with_damaged_tree(false, () => {
    make_tree("t", [
      ".relink-work/journal = {journal_of(["v/up -> ../a.so.1"])}",
      ".relink-work/0/v/",
    ])
    main_host().run_function(() => {
      top = io.Folder.open_to_edit("t")
      top.rename("v/up", ".relink-work/0/v/up")
      top.rename(".relink-work/0/v/up", "v/up", durable: false)
      _ = repair.settle(Site { top, path: "t" })
    })

    main_host().edit_disk(disk => disk.restart(each(0..10)))
    expect list_tree("t") == damaged
  })
}

test "an original that wasn't on the disk yet survives a power cut after the repair"
    with scenarios {
  with_tree(["a.so = A"], () => {
    main_host().run_function(() => io.save("t/a.so.1", "A", durable: false))
    expect run_command("t").exit_code == 0
    main_host().edit_disk(disk => disk.restart(0))
    expect list_tree("t") == ["a.so -> a.so.1", "a.so.1 = A"]
  })
}

// What the copies a.so and v give way to, directly or through other links.
const originals: List<Text> = [
  "a.so.1 -> d/a",
  "d/a = A",
  "e/g = G",
  "v-1.2/g -> ../e/g",
  "v-1.2/s/f = F",
]

test "whatever a new link relies on is on the disk before the copy goes" with scenarios {
  set_time_limit(120s)
  with_tree([], () => {
    recent = originals[each(0..originals.size)]
    journal = journal_of(["a.so -> a.so.1", "v -> v-1.2"])
    copies: List<Text> = if each(true, false) {
      ["a.so = A", "v/g = G", "v/s/f = F"]
    } else {
      [
        ".relink-work/committed = {journal}",
        ".relink-work/0/a.so = A",
        ".relink-work/1/v/g = G",
        ".relink-work/1/v/s/f = F",
        "a.so -> a.so.1",
        "v -> v-1.2",
      ]
    }

    make_tree("t", copies + originals.filter(line => line != recent))
    add_unsynced("t", recent)
    expect run_command("t").exit_code == 0
    main_host().edit_disk(disk => disk.restart(each(0..4)))
    expect list_tree("t").sorted() == (originals + ["a.so -> a.so.1", "v -> v-1.2"]).sorted()
  })
}

test "two runs at once act as if one came after the other" with scenarios {
  set_time_limit(120s)
  with_damaged_tree(true, () => check_concurrent(each("t", "t -n"), "t"))
}

const last_operation = 750

test "an edit during a repair is never lost" with scenarios {
  set_time_limit(120s)
  with_damaged_tree(true, () => {
    path = each("a.so", "v/f", "v/new", "v/up")
    operation = each(1..=last_operation)
    (outcome, edit_made) = sim.pause_at_file_operation(
      operation,
      1m,
      () => run_command("t"),
      _ => main_host().run_function(() => {
        target = file_details.resolve_inside_text("t", path, :follow)
        io.Folder.open_to_edit("t").save(target, "edited")
        target
      }),
    )

    if operation == last_operation { expect edit_made is none }  // So no operation was left out.
    target = edit_made else return
    expect read_through_links(target) == "edited"

    // Only a repair that's undone takes away the link through which the edit was made.
    if outcome.exit_code != 2 { expect read_through_links(path) == "edited" }
  })
}

test "a branch stays if a link in it has come to lead elsewhere" with scenarios {
  set_time_limit(120s)
  with_tree(["v/l -> ../x", "v-1.2/l = X", "x = X"], () => {
    operation = each(1..=last_operation)
    (_, was_in_time) = sim.pause_at_file_operation(
      operation,
      1m,
      () => run_command("t"),
      _ => main_host().run_function(() => {
        top = io.Folder.open_to_edit("t")
        top.save("x", "edited")
        file_details.metadata_in(top, "v")?.kind == :folder
      }),
    )

    if operation == last_operation { expect was_in_time is none }
    if was_in_time == true { expect read_through_links("v/l") == "edited" }
  })
}

test "a file that's saved over a new link is kept, and so is the one that was set aside"
    with scenarios {
  with_damaged_tree(true, () => {
    journal = journal_of(["a.so -> a.so.1"])
    make_tree("t", [".relink-work/journal = {journal}", ".relink-work/0/a.so = before"])
    before = list_tree("t")
    outcome = run_command("t")
    expect outcome.exit_code == 2 and outcome.stderr.contains(".relink-work/0/a.so")
    expect list_tree("t") == before

    remove_file("t/.relink-work/0/a.so")
    expect run_command("t").stderr == "relink: undid an interrupted repair\n"
    expect list_tree("t") == repaired
  })
}
