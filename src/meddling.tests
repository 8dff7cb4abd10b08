// Changes a simulated machine's files just before each of a command's file operations in turn.
import file_details
import io { Folder }
import random { Rng }
import sim
import server/scenarios { CommandResult, main_host, run_command }
import ./model { Model }

pub fn on_machine<R: Owned>(work: fn() -> R fails io.Error) -> R {
  main_host().run_function(() => work() catch e { panic("a test's own files can be used: {e}") })
}

// Runs the command once for each of its file operations, between `prepare` and `check`.
pub fn at_each_moment(
  arguments: Str,
  prepare: fn() fails io.Error,
  meddle: concurrent fn() fails io.Error,
  check: fn(CommandResult),
) {
  var moment = 1
  loop {
    on_machine(prepare)
    (result, meddled) =
      sim.pause_at_file_operation(moment, 1m, () => run_command(arguments), _ => on_machine(meddle))
    if meddled is none {
      expect moment > 1 and result.exit_code == 0
      return
    }

    check(result)
    moment += 1
  }
}

// `append` writes in place, and creates the file if it's missing.
pub type Change = rename(Text, Text) | link(Text, Text) | remove(Text) | mkdir(Text) | append(Text)

pub fn make(folder: Folder, change: Change) {
  match change {
    :rename(from, to) => folder.rename(from, to)
    :link(existing, added) => file_details.make_hard_link_in(folder, existing, added)
    :remove(path) => folder.remove(path)
    :mkdir(path) => folder.make_folders(path)
    :append(path) => file_details.append_in(folder, path, "mine")
  }
}

// Returns changes that can be made to these files, one after another.
pub fn random_changes(take files: Model, edit rng: Rng, count: Size) -> List<Change> {
  var changes = List<Change>()
  while changes.size < count {
    operation = files.random_operation(edit rng, 1)
    change: Change = match operation {
      :move(from, to) => :rename(from, to)
      :link(existing, added) => :link(existing, added)
      :remove(path) => :remove(path)
      :create(path, id) if id.kind() == :folder => :mkdir(path)
      :create(path, id) if id.kind() == :file => :append(path)
      :write(path, _, _) if files.kind_at(path) == :file => :append(path)
      else => continue
    }

    if files.apply(operation) { changes.push(change) }
  }

  changes
}
