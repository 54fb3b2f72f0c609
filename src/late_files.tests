// Runs the real main while a build works inside a duplicate branch. The build keeps its hold on the
// folder, so it goes on writing there after the branch is set aside.
import io
import sim
import server/scenarios { CommandResult, run_command, main_host }
import ./machine { list_tree, make_tree }
import ./main

const last_operation = 300

fn kept_message(path: Str) -> Text {
  "relink: {path} may be the only copy of something, so it was kept; move or remove it, and run again\n"
}

test "a log that's written just after the commit is kept and named, and the link stays"
    with scenarios {
  set_time_limit(120s)
  scenarios.run(main.main, autostart: false, () => {
    make_tree("t", ["lapack/a.f = A", "lapack-3.12/a.f = A"])
    log = ".relink-work/0/lapack/build.log"
    operation = each(1..=last_operation)
    (outcome, was_written) = sim.pause_at_file_operation(
      operation,
      1m,
      () => run_command("t"),
      _ => main_host().run_function(() => {
        top = io.Folder.open_to_edit("t")
        is_due = top.exists(".relink-work/committed") and top.exists(".relink-work/0/lapack/a.f")
        if is_due { top.save(log, "built") }
        is_due
      }),
    )

    if operation == last_operation { expect was_written is none }  // So no operation was left out.
    if was_written != true { return }

    expect outcome == CommandResult { exit_code: 2, stderr: kept_message(log) }
    expect list_tree("t").filter(line => not line.starts_with(".relink-work/committed"))
      == ["{log} = built", "lapack -> lapack-3.12", "lapack-3.12/a.f = A"]
  })
}
