// Changes a simulated machine's files just before each of a command's file operations in turn.
import io
import server/scenarios { CommandResult, main_host, run_command }
import sim

pub fn on_machine<R: Owned>(work: fn() -> R fails io.Error) -> R {
  main_host().run_function(() => work() catch e { panic("a test's own files can be used: {e}") })
}

// Runs the command once for each of its file operations, between `prepare` and `check`.
pub fn at_each_moment(
  arguments: Str,
  prepare: fn() fails io.Error,
  meddle: concurrent fn() fails io.Error,
  check: fn(CommandResult),
) {
  var moment = 1
  loop {
    on_machine(prepare)
    (result, meddled) =
      sim.pause_at_file_operation(moment, 1m, () => run_command(arguments), _ => on_machine(meddle))
    if meddled is none {
      expect moment > 1 and result.exit_code == 0
      return
    }

    check(result)
    moment += 1
  }
}
