// Runs the real main while a build works inside a duplicate branch. The build keeps its hold on the
// folder, so it goes on writing there after the branch is set aside.
import file_details
import io
import sim
import system { FakeDisk }
import server/scenarios { CommandResult, run_command, main_host }
import ./machine { journal_of, kept_message, list_tree, make_tree, with_tree }
import ./places { Site, folder_of }
import ./planner
import ./repair
import ./survey
import ./tree { Tree }

const last_operation = 500

test "a log that's written just after the commit is kept and named, and the link stays"
    with scenarios {
  set_time_limit(120s)
  with_tree(["lapack/a.f = A", "lapack-3.12/a.f = A"], () => {
    log = ".relink-work/0/lapack/build.log"
    operation = each(1..=last_operation)
    (outcome, was_written) = sim.pause_at_file_operation(
      operation,
      1m,
      () => run_command("t"),
      _ => main_host().run_function(() => {
        top = io.Folder.open_to_edit("t")
        is_due = top.exists(".relink-work/committed") and top.exists(".relink-work/0/lapack/a.f")
        if is_due { top.save(log, "built") }
        is_due
      }),
    )

    if operation == last_operation { expect was_written is none }  // So no operation was left out.
    if was_written != true { return }

    expect outcome == CommandResult { exit_code: 2, stderr: kept_message(log) }
    expect list_tree("t").filter(line => not line.starts_with(".relink-work/committed"))
      == ["{log} = built", "lapack -> lapack-3.12", "lapack-3.12/a.f = A"]
  })
}

type Change = create | overwrite | append | save_over | link_over

// Makes the change if it can, as a program inside the branch would, and returns the line that
// `list_tree` should give for it.
fn make_change(top: io.Folder, branch: Str, change: Change, name: Str) -> Text? {
  path = "{branch}/{name}"
  if not top.exists(if change == :create { branch } else { path }) { return none }

  match change {
    :create | :save_over => {
      top.remove(path)
      top.make_folders(folder_of(path))
      top.save(path, "late")
    }
    :overwrite => top.open_to_write(path).write_at(0, "late")
    :append => {
      top.open_to_write(path).write_at(4, "late")
      return "{path} = samelate"
    }
    :link_over => {
      top.remove(path)
      file_details.make_symlink_below(top, path, "late")
      return "{path} -> late"
    }
  }

  "{path} = late"
}

const slot = ".relink-work/0/v"

fn branch_at(folder: Str) -> List<Text> {
  ["d/f = same", "f = same", "l -> f"].map(line => "{folder}/{line}")
}

fn tree_to_clear(is_recovery: Bool) -> List<Text> {
  if not is_recovery { return branch_at("v") + branch_at("v-1.2") }

  journal = journal_of(["v -> v-1.2"])
  branch_at(slot) + branch_at("v-1.2") + ["v -> v-1.2", ".relink-work/committed = {journal}"]
}

type Fate = too_late | kept | lost

// Makes the change just before this operation of a run. If it's kept in the work folder, the run
// has to say so.
fn fate_of(change: Change, name: Str, is_recovery: Bool, operation: Int) -> Fate {
  main_host().run_function(() => io.remove_tree("t"))
  make_tree("t", tree_to_clear(is_recovery))
  (outcome, made) = sim.pause_at_file_operation(
    operation,
    1m,
    () => run_command("t"),
    _ => main_host().run_function(() => {
      top = io.Folder.open_to_edit("t")
      make_change(top, if top.stat("v")?.kind == :folder { "v" } else { slot }, change, name)
    }),
  )

  some(some(line)) = made else return :too_late
  left = list_tree("t")
  if left.has(line.trim_prefix(".relink-work/0/")) { return :kept }
  if not left.has(line) { return :lost }

  expect outcome.exit_code == 2 and left.has("v -> v-1.2")
  if outcome.stderr == kept_message("{slot}/{name}") { return :kept }

  // A recovery first looks over the whole branch, and names that if the change came before.
  expect is_recovery and outcome.stderr == kept_message(slot)
  :kept
}

test "a change in a branch is kept whenever it comes, but for the instant before a file's removal"
    with scenarios {
  set_time_limit(120s)
  is_recovery = each(false, true)
  (change, name) = each(
    (Change.create, "new"),
    (Change.create, "d/new"),
    (Change.create, "d/e/new"),
    (Change.overwrite, "f"),
    (Change.append, "d/f"),
    (Change.save_over, "d/f"),
    (Change.save_over, "l"),
    (Change.link_over, "f"),
    (Change.link_over, "l"),
  )

  // A recovery can't know what a link used to hold, so it only matches links by name.
  if is_recovery and change == :link_over { return }

  with_tree([], () => {
    var fates = List<Fate>()
    while fates.last() != :too_late {
      fates.push(fate_of(change, name, is_recovery, fates.size + 1))
    }

    // A removal opens the entry's folder, and then takes the name out of it.
    instant = if change == :create { 0 } else { 2 }
    expect fates.size > 50
    expect not fates[..fates.size - 1 - instant].has(:lost)
  })
}

// Repairs a tree of like files, calls `work` after the commit, and returns what is kept.
fn kept_after(files: [Text], work: fn(io.Folder) -> io.File? fails io.Error) -> List<Text> {
  site = Site { top: io.Folder.open_or_create("t"), path: "t" }
  for path in files {
    site.top.make_folders(folder_of(path))
    site.top.save(path, "same")
  }

  links = planner.plan(survey.with_contents(site.top, "/here/t"), Tree.new()).links
  held_links = repair.make_links(site, links)
  _still_open = work(site.top)
  repair.finish(site, links, held_links) catch repair.Stray { paths } { return paths }
  []
}

test "every late file is named, in every branch, and so is one that's still open"
    with Fs, Disk, FileInfo, FileControl = FakeDisk.new() {
  kept = kept_after(["v/f", "v/g", "v-1.2/f", "v-1.2/g", "w/f", "w-1.2/f"], top => {
    top.save(".relink-work/0/v/a.log", "late")
    top.save(".relink-work/1/w/b.log", "late")
    top.open_to_write(".relink-work/0/v/g")
  })

  expect kept == ["0/v/a.log", "0/v/g", "1/w/b.log"].map(path => ".relink-work/{path}")
}

test "a late file is named if it's written just above a branch, by way of .."
    with Fs, Disk, FileInfo, FileControl = FakeDisk.new() {
  kept = kept_after(["d/v/f", "d/v-1.2/f"], top => {
    top.save(".relink-work/0/d/build.log", "late")
    none
  })

  expect kept == [".relink-work/0/d/build.log"]
}

test "a copy is kept if its original is edited just before its turn, and not if it's only rewritten"
    with Fs, Disk, FileInfo, FileControl = FakeDisk.new() {
  kept = kept_after(["d/a.so", "d/a.so.1", "v/f", "v/g", "v-1.2/f", "v-1.2/g"], top => {
    top.save("d/a.so.1", "edit")
    top.save("v-1.2/f", "edit")
    top.save(".relink-work/0/v/g", "same")
    none
  })

  expect kept == [".relink-work/0/v/f", ".relink-work/1/d/a.so"]
}

test "nothing is removed from under a mount point in a branch" with scenarios {
  with_tree(tree_to_clear(is_recovery: true), () => {
    main_host().edit_disk(disk => disk.mount("t/{slot}/d"))
    expect run_command("t").exit_code == 2
    expect list_tree("t").has("{slot}/d/f = same")
  })
}
