// The `carry` command.
import cli
import io
import system
import ./editing
import ./exporting
import ./importing
import ./listing
import ./node
import ./real_files
import ./receiving
import ./script
import ./sending
import ./skipping { Skips }
import ./store { short_id }
import ./stream
import ./tree
import ./volume as volumes
import ./words { quote }

// Blocks are read only by the two functions that are proved to check their digests.
claim never uses store.Store.read_unchecked except [store.Store.read_each, node.Shelf.read]
claim never uses io.File.read_at except [store.Store.read_unchecked, volumes.head_pages]

claim never uses Disk.read_at except [
  store.Store.read_unchecked,
  volumes.head_pages,
  io.Reader.fill,  // This reads a script, a stream or a file that's put.
  real_files.read_piece,
]

// A volume's file is changed only by appending to it, cutting that off again, or writing its head.
claim never uses files except [
  files.read,
  io.open_to_write,
  io.File.lock,
  io.Folder.lock,
  io.File.sync,
  store.EarlySync.run,
  store.Store.write,
  store.Store.cut_back,
  volumes.Volume.commit,
  volumes.create,
  io.save_or_print,
  exporting.export_tree,  // This has its own list.
]

claim never uses io.save_or_print except [send]
claim never uses exporting.export_tree except [export_to]
claim never uses store.Store.new except [volumes.load]
claim never uses volumes.Volume.commit except [volumes.change]

// The working tree is replaced only by editing it, or by the three functions that claim when they
// do.
claim never uses volumes.Volume.set_working except [
  editing.run_script,
  editing.put,
  importing.import_folder,
  receiving.receive,
  volumes.Volume.restore,
]

// Keeps simulated volumes in step by carrying only the changes between their snapshots.
type Command =
  | init(volume: cli.File)                                    // create an empty volume
  | change(volume: cli.File, script: cli.FileOrDash?)         // run a script of file operations
  | put(volume: cli.File, path: Name, file: cli.FileOrDash?)  // copy a real file's bytes in
  // make the working tree match a real folder
  | import_folder(volume: cli.File, folder: cli.File, Import)
  | export_tree(volume: cli.File, folder: cli.File, Export)  // bring a real folder up to a tree
  | list(volume: cli.File, View)  // list every name, with its id, kind and size
  | cat(volume: cli.File, path: Name, View)  // print a file, or a symbolic link's target
  | snapshot(volume: cli.File, name: Name)  // freeze the working tree
  | snapshots(volume: cli.File)  // list the snapshots and their digests
  | restore(volume: cli.File, name: Name, Discard)  // make the working tree match a snapshot
  | send(volume: cli.File, snapshot: Name, stream: cli.FileOrDash, Send)  // write a stream
  | show(stream: cli.FileOrDash)  // print a stream's operations
  | receive(volume: cli.File, stream: cli.FileOrDash, Receive)  // replay a stream

data View {
  snapshot: Name?,  // look at this snapshot, and not the working tree
}

data Discard {
  discard: Bool,  // go ahead even if the working tree is in no snapshot
}

data Import {
  discard: Bool,   // go ahead even if the working tree is in no snapshot
  skip: Patterns,  // leave out items with this name, in which * stands for any bytes
}

data Export {
  snapshot: Name?,  // export this snapshot, and not the working tree
  from: Name?,      // the snapshot that the folder has; without it, the start is an empty tree
  skip: Patterns,   // pass over items with this name, in which * stands for any bytes
}

data Send {
  from: Name?,  // the snapshot that the other side has; without it, everything is sent
}

data Receive {
  onto: Name?,       // replay it on this snapshot, and leave the working tree alone
  onto_empty: Bool,  // replay it on an empty tree, and leave the working tree alone
  name: Name?,       // what to call the new snapshot, in place of the sender's name for it
} where onto is none or not onto_empty, "--onto and --onto-empty can't both be given"

fn Receive.start(self) -> receiving.Onto {
  if @onto_empty { return :empty_tree }
  if @onto is some(name) { :snapshot(name.typed) } else { :working_tree }
}

type Patterns = List<cli.AnyText>
  where it.all(each => not (each.text().is_empty() or each.text().has('/'))),
    "can't be empty, or have a slash"

fn skips_for(patterns: Patterns) -> Skips {
  Skips { patterns: patterns.map(pattern => system.raw_name_bytes(pattern.text())) }
}

// A path in a volume, or a snapshot's name. A plain Text would have std's escapes in it.
type Name { typed: Text }

Name is Shown {
  fn text(self) -> Text { @typed }
}

Name is FromText {
  misfit = "has to be UTF-8"

  fn read(text: Str) -> Name? { Name { typed: try system.raw_name_bytes(text).into_text() } }
}

Command is cli.Cli {
  change as "edit", import_folder as "import", export_tree as "export"
}

Import is cli.Cli { skip as "--skip PATTERN" }

Export is cli.Cli {
  snapshot as "-s --snapshot SNAPSHOT", from as "--from NAME", skip as "--skip PATTERN"
}

Send is cli.Cli { from as "--from NAME" }
Receive is cli.Cli { onto as "--onto NAME", name as "--as NAME" }
View is cli.Cli { snapshot as "-s --snapshot NAME" }

type OutputIsVolume = the_same | another

OutputIsVolume is Shown {
  fn text(self) -> Text {
    "the stream would overwrite {if self == :the_same { "the" } else { "a" }} volume"
  }
}

fn run(command: Command) {
  claim before volumes.Volume.restore(_, _, may_discard) {
    command is :restore(_, _, options) and may_discard == options.discard
  }

  claim before importing.import_folder(_, _, may_discard, _) {
    command is :import_folder(_, _, options) and may_discard == options.discard
  }

  claim before receiving.receive(_, _, onto, _) {
    command is :receive(_, _, options) and (onto is :empty_tree) == options.onto_empty
  }

  // Whatever else `--onto-empty` does, it never sets the working tree.
  claim before volumes.Volume.set_working(_, _) {
    not (command is :receive(_, _, options) and options.onto_empty)
  }

  match command {
    :init(file) => volumes.create(file.path())
    :change(file, source) => volumes.change(file.path(), (edit volume) => {
      is_typed = source?.path() is none and Terminal.is_terminal(:input)
      editing.run_script(edit volume, io.reader_or_stdin(source?.path()), is_typed)
    })
    :put(file, path, source) => volumes.change(file.path(), (edit volume) => {
      editing.put(edit volume, path.typed, io.reader_or_stdin(source?.path()))
    })
    :import_folder(file, place, options) => volumes.change(file.path(), (edit volume) => {
      folder = io.Folder.open_to_read(place.path())
      _lock = folder.lock(shared: true)
      importing.import_folder(edit volume, folder, options.discard, skips_for(options.skip))
    })
    :export_tree(file, place, options) => export_to(file.path(), place.path(), options)
    :list(file, view) => print_names(file.path(), view)
    :cat(file, path, view) => print_contents(file.path(), path.typed, view)
    :snapshot(file, name) => volumes.change(file.path(), (edit volume) => {
      volume.add_snapshot(name.typed, volume.head.working)
    })
    :snapshots(file) => print_snapshots(file.path())
    :restore(file, name, options) =>
      volumes.change(file.path(), (edit volume) => volume.restore(name.typed, options.discard))
    :send(file, name, out, options) =>
      send(file.path(), options.from?.typed, name.typed, out.path())
    :show(source) => print_stream(source.path())
    :receive(file, source, options) => {
      var reader = stream.Reader.new(io.reader_or_stdin(source.path()))
      volumes.change(file.path(), (edit volume) => {
        receiving.receive(edit volume, edit reader, options.start(), options.name?.typed)
      })
    }
  }
}

fn export_to(file: Path, place: Path, options: Export) {
  // The volume is opened only to be read.
  claim never uses files except [files.read, exporting.export_tree]

  var volume = volumes.open(file)
  start = if options.from is some(name) { volume.root(name.typed) } else { tree.empty }
  end = volume.root(options.snapshot?.typed)
  staying = exporting.export_tree(edit volume.forest, start, end, place, skips_for(options.skip))
  for path in staying {
    io.print_error("carry: {quote(path)}: kept, since it holds skipped items")
  }
}

fn print_names(file: Path, view: View) {
  var volume = volumes.open(file)
  root = volume.root(view.snapshot?.typed)
  io.with_stdout(add => listing.each_entry(edit volume.forest, root, entry => {
    add("#{entry.id.serial()} {entry.id.kind().name} {entry.record.size} {quote(entry.path)}\n")
  }))
}

fn print_contents(file: Path, path: Str, view: View) {
  var volume = volumes.open(file)
  root = volume.root(view.snapshot?.typed)
  var files = volume.draft(root)
  id = files.find_file(edit volume.forest, path)
  io.with_stdout(add => listing.read(edit volume.forest, root, id, add))
}

fn print_snapshots(file: Path) {
  var volume = volumes.open(file)
  io.with_stdout(
    add => for snapshot in volume.snapshots() {
      add("{short_id(snapshot.root.digest)} {quote(snapshot.name)}\n")
    }
  )
}

fn send(file: Path, start_name: Str?, end_name: Str, out: Path?) {
  // A stream goes to a file only if that has been looked at, and isn't a volume.
  claim before io.save_or_print(target, _) {
    if target is some(path) {
      any volumes.is_at(seen) returned false { identical(seen, path) }
    }
  }

  if out is some(path) {
    if io.is_same_file(path, file) { fail OutputIsVolume.the_same }
    if volumes.is_at(path) { fail OutputIsVolume.another }
  }

  var volume = volumes.open(file)
  io.print_error("{sending.send(edit volume, start_name, end_name, out)}")
}

fn print_stream(source: Path?) {
  var reader = stream.Reader.new(io.reader_or_stdin(source))
  io.with_stdout(add => {
    add("# from {reader.header.start_label()} to {reader.header.end_label()}\n")
    reader.each_operation(operation => add("{script.line_for(operation)}\n"))
  })
}

fn main() -> u8 {
  command = cli.read<Command>("carry") catch e { return cli.report(e) }
  run(command) catch e {
    exit_code: u8 = if e is io.Error(_) { 2 } else { 1 }
    return io.report(exit_code, "carry: {system.unquoted_line("{e}")}")
  }

  0
}
