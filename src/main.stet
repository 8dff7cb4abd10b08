// The `carry` command.
import cli
import io
import system
import ./volume as volumes
import ./words { quote }

// Keeps simulated volumes in step by carrying only the changes between their snapshots.
type Command =
  | init(volume: cli.File)                          // create an empty volume
  | snapshot(volume: cli.File, name: Text)          // freeze the working tree
  | snapshots(volume: cli.File)                     // list the snapshots and their digests
  | restore(volume: cli.File, name: Text, Restore)  // make the working tree match a snapshot

data Restore {
  discard: Bool,  // go ahead even if the working tree is in no snapshot
}

Command is cli.Cli

fn run(command: Command) {
  match command {
    :init(file) => volumes.create(file.path())
    :snapshot(file, name) => volumes.change(file.path(), (edit volume) => {
      volume.add_snapshot(name, volume.head.working)
    })
    :snapshots(file) => print_snapshots(file.path())
    :restore(file, name, options) =>
      volumes.change(file.path(), (edit volume) => { volume.restore(name, options.discard) })
  }
}

fn print_snapshots(path: Path) {
  var volume = volumes.open(path)
  io.with_stdout(
    add => for snapshot in volume.snapshots() {
      add("{volumes.short_id(snapshot.root.digest)} {quote(snapshot.name)}\n")
    }
  )
}

fn main() -> u8 {
  command = cli.read<Command>("carry") catch e { return cli.report(e) }
  run(command) catch e {
    exit_code: u8 = if e is io.Error(_) { 2 } else { 1 }
    return io.report(exit_code, "carry: {system.unquoted_line("{e}")}")
  }

  0
}
