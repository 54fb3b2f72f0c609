// relink TREE [--older DIR] [--decisions FILE] [--starter FILE] [--dry-run]
//
// Exits with 0 if nothing is doubtful, with 1 if something is, and with 2 after an error.
import cli
import io
import json
import system
import ./decisions { Decisions }
import ./findings { Plan }
import ./names
import ./path_files
import ./places { Site, is_in_folder, name_of, work_folder }
import ./planner
import ./repair { Conflict, Stray }
import ./report
import ./starter_file
import ./stop { Stop }
import ./survey
import ./tree { Tree }

// Rebuilds the symbolic links in TREE that were flattened into copies or into files that hold a
// path, and lists the doubtful cases.
data Options {
  tree: cli.File,
  older: cli.File?,      // an older release whose links are intact
  decisions: cli.File?,  // lines that say `link PATH -> TEXT` or `keep PATH`
  starter: cli.File?,    // write such lines for the doubtful cases, commented out
  dry_run: Bool,         // only list what would be done
}

Options is cli.Cli {
  tree as "TREE",
  older as "--older DIR",
  decisions as "--decisions FILE",
  starter as "--starter FILE",
  dry_run as "-n --dry-run"
}

// A file of decisions, whose paths have yet to be looked up.
data DecisionsFile { path: Path, bytes: List<u8> }

// An older release, none of whose files has been read yet.
data Older { top: io.Folder, layout: Tree }

// What the options name, once it has been read or checked.
data Inputs { tree_path: Path, older: Older?, decisions_file: DecisionsFile?, starter_path: Path? }

fn read_inputs(options: Options) -> Inputs {
  claim if succeeds { (result.starter_path is none) == (options.starter is none) }

  check_ways_out(options)
  decisions_file = read_decisions(options)
  older = read_older(options)
  starter_path = checked_starter_path(options)
  Inputs { tree_path: options.tree.path(), older, decisions_file, starter_path }
}

fn check_ways_out(options: Options) {
  for (option, verb) in [
    (options.decisions, "read"),
    (options.older, "read"),
    (options.starter, "write"),
  ] {
    given = option else continue
    site = Site { top: io.Folder.open_to_read(options.tree.path()), path: options.tree.path() }
    if site.is_way_out(given.text()) {
      fail Stop("can't {verb} {given.text()}: a link in the tree leads it outside")
    }
  }
}

fn read_decisions(options: Options) -> DecisionsFile? {
  path = (try options.decisions).path()
  DecisionsFile { path, bytes: io.read(path) }
}

fn read_older(options: Options) -> Older? {
  older = try options.older
  if io.is_within(older.path(), options.tree.path())
      or io.is_within(options.tree.path(), older.path()) {
    fail Stop("the tree and the older release can't overlap")
  }

  top = io.Folder.open_to_read(older.path())
  layout = survey.layout(top)
  Older { top, layout }
}

fn checked_starter_path(options: Options) -> Path? {
  path = (try options.starter).path()
  starter_file.check_place(
    path,
    options.tree.path(),
    options.older?.path(),
    options.decisions?.path(),
    options.dry_run,
  )
  path
}

// A folder that's mounted twice looks like its own duplicate, and clearing one away would empty
// both.
fn check_mounts(top: io.Folder) {
  (one, other) = survey.same_folder(top) else return
  paths = [one, other].sorted_by(path => system.raw_name_bytes(path))
  fail Stop("{paths[0]} and {paths[1]} are the same folder")
}

// Also writes the starter file, so that no link is made if that fails.
fn make_plan(top: io.Folder, take inputs: Inputs) -> Plan {
  Inputs { tree_path, older, decisions_file, starter_path } = take inputs
  scanned = survey.with_contents(top, io.real_path(tree_path))
  decided = decisions_in(decisions_file, scanned)

  // The planner uses the tree up, and only a starter file is worth a copy.
  as_found: Tree? = if starter_path is none { none } else { copy scanned }
  before = older_tree(older, scanned)
  plan = planner.plan(scanned, before, decided)
  if decisions_file is some(given) { check_decisions_stay(given.path, tree_path, plan) }
  if starter_path is some(path) and as_found is some(found) {
    starter_file.save(path, tree_path, plan, found, decided)
  }

  plan
}

fn decisions_in(file: DecisionsFile?, scanned: Tree) -> Decisions {
  given = file else return Decisions.new()
  decisions.parse(given.bytes, scanned) catch mistakes {
    lines = mistakes.all.map(each => "{given.path.display()}:{each.line}: {each.problem}")
    fail Stop { lines }
  }
}

// Reads just the files that a plan for this tree depends on.
fn older_tree(take older: Older?, scanned: Tree) -> Tree {
  Older { top, layout } = take older else return Tree.new()
  var found = layout
  survey.add_texts(top, edit found, path_files.older_entries_to_read(scanned, found))
  found
}

// The file of decisions is only to be read, even if it's in the tree.
fn check_decisions_stay(file: Path, tree_path: Path, plan: Plan) {
  if not is_in_folder(file, tree_path) { return }

  depth = names.path_parts(io.real_path(tree_path)).size
  place = names.path_parts(io.real_path(file))[depth..]
  for link in plan.links {
    replaced = names.path_parts(link.path)
    if place.first_items(replaced.size) == replaced {
      fail Stop(
        "{file.display()} would go when {link.path} becomes a link; keep it, or move it out of the tree"
      )
    }
  }
}

fn preview(take inputs: Inputs) -> Plan {
  claim never uses files except [files.read, io.Folder.lock, starter_file.save]

  top = io.Folder.open_to_read(inputs.tree_path)
  _lock = top.lock(shared: true)
  check_mounts(top)
  if repair.is_unsettled(top) {
    fail Stop("an earlier repair was interrupted; run without --dry-run to settle it")
  }

  make_plan(top, inputs)
}

fn rebuild(take inputs: Inputs) -> Plan {
  // The links that are made are the planner's, so its claims are about them.
  claim before repair.make_links(_, links) {
    last planner.plan(_, _, _) returned planned and links == planned.links
  }

  // What was set aside is only removed a file at a time, and by this run once it has committed.
  claim never uses io.Folder.remove_tree
  claim never uses repair.discard except [repair.settle, repair.finish]
  claim before repair.finish(_, links, _) {
    last repair.make_links(_, made) returned _ and made == links
  }

  // Nothing is changed until the search for a folder that appears twice has found none.
  claim never uses files except [
    files.read,
    io.Folder.open_to_edit,
    io.Folder.lock,
    repair.settle,
    starter_file.save,
    repair.make_links,
    repair.finish,
  ]
  claim before repair.settle(_) { survey.same_folder returned none }
  claim before starter_file.save(_, _, _, _, _) { survey.same_folder returned none }
  claim before repair.make_links(_, _) { survey.same_folder returned none }

  site = Site { top: io.Folder.open_to_edit(inputs.tree_path), path: inputs.tree_path }
  _lock = site.top.lock()
  check_mounts(site.top)
  match settle(site) {
    :nothing => {}
    :undone => Log.line("relink: undid an interrupted repair")
    :finished => Log.line("relink: finished an interrupted repair")
  }

  plan = make_plan(site.top, inputs)
  if plan.links.is_empty() { return plan }
  check_name_lasts(site.path, plan)

  held_links = repair.make_links(site, plan.links) catch cause {
    outcome = settle(site) catch e { fail e.after("{cause}") }
    if outcome is :finished { return plan }
    fail Stop("{cause}; nothing was changed")
  }

  explaining(() => repair.finish(site, plan.links, held_links))
  plan
}

// A name such as release/latest/.. stops working when that branch is replaced, and then the repair
// could neither go on nor be undone. This goes by names, since it can't look outside the tree.
fn check_name_lasts(tree_path: Path, plan: Plan) {
  parts = names.path_parts(tree_path.display())
  last_climb = parts.find_last_where(name => name == "..") else return
  for link in plan.links {
    if link.damage is :copied_folder and parts[..last_climb].has(name_of(link.path)) {
      fail Stop(
        "name the tree without going through {link.path}, which is to become a link; nothing was changed"
      )
    }
  }
}

fn settle(site: Site) -> repair.Settled { explaining(() => repair.settle(site)) }

// Says what the user can do if the work folder can't be cleared away.
fn explaining<T>(step: fn() -> T fails io.Error | json.Error | Conflict | Stray) -> T {
  step() catch e {
    lines: List<Text> = match e {
      io.Error(cause) => ["the repair is unfinished, so run again once this is mended: {cause}"]
      json.Error(cause) => ["the journal in {work_folder} is damaged: {cause}"]
      Conflict { path, slot } => [
        "{path} was replaced during a repair, and what was there before is in {slot}; move or remove that, and run again",
      ]
      Stray { paths } => paths.map(
        path => "{path} may be the only copy of something, so it was kept; move or remove it, and run again"
      )
    }

    fail Stop { lines }
  }
}

fn run(options: Options) -> Plan {
  claim if options.dry_run { rebuild never called }
  claim if options.starter is none { starter_file.save never called }
  claim never uses files except [files.read, io.Folder.lock, starter_file.save, rebuild]

  // If a starter file is asked for and can't be written, no link is made.
  claim before repair.make_links(_, _) { options.starter is none or starter_file.save returned _ }

  inputs = read_inputs(options)
  if options.dry_run { preview(inputs) } else { rebuild(inputs) }
}

fn main() -> u8 {
  options = cli.read<Options>("relink") catch e { return cli.report(e) }
  plan = run(options) catch e {
    return match e {
      io.Error(cause) => io.report(2, "relink: {cause}")
      Stop { lines } => {
        for line in lines { Log.line("relink: {system.unquoted_line(line)}") }
        2
      }
    }
  }

  io.write_stdout(report.render(plan, options.dry_run)) catch e {
    return io.report(2, "relink: the report is incomplete: {e}")
  }

  if plan.doubts.is_empty() { 0 } else { 1 }
}
