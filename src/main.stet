// relink TREE [--older DIR]
//
// Exits with 0 if nothing is doubtful, with 1 if something is, and with 2 after an error.
import cli
import io
import ./findings { Plan }
import ./planner
import ./report
import ./survey
import ./tree { Tree }

// Lists the symbolic links in TREE that were flattened into copies, and the doubtful cases.
data Options {
  tree: cli.File,
  older: cli.File?,  // an older release whose links are intact
}

Options is cli.Cli { tree as "TREE", older as "--older DIR" }

fn read_older(options: Options) -> Tree {
  older = options.older else return Tree.new()
  survey.layout(io.Folder.open_to_read(older.path()))
}

fn run(options: Options) -> Plan {
  top = io.Folder.open_to_read(options.tree.path())
  planner.plan(survey.with_contents(top), read_older(options))
}

fn main() -> u8 {
  options = cli.read<Options>("relink") catch e { return cli.report(e) }
  plan = run(options) catch e { return io.report(2, "relink: {e}") }
  io.write_stdout(report.render(plan, true)) catch e {
    return io.report(2, "relink: the report is incomplete: {e}")
  }

  if plan.doubts.is_empty() { 0 } else { 1 }
}
