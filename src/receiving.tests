// Journeys between volumes that have met hostile streams, or have names from before the limit.
import io
import random { Rng }
import system { FakeDisk }
import tasks
import ./editing
import ./layout { Id }
import ./listing { Entry }
import ./model { Model, entries_in, seen_in }
import ./old_trees { with_long_names }
import ./operation { Operation }
import ./sending
import ./stream_samples { encoded, encoded_by }
import ./volume as volumes

with Fs, Disk, FileInfo, FileControl = FakeDisk.new()

fn run_script(file: Path, script: Str) {
  Fs.files["script"] = script.bytes
  volumes.change(file, (edit volume) => editing.run_script(edit volume, io.reader("script"), false))
}

fn put(file: Path, path: Str) {
  Fs.files["real"] = "text".bytes
  volumes.change(file, (edit volume) => editing.put(edit volume, path, io.reader("real")))
}

fn take_snapshot(file: Path, name: Str) {
  volumes.change(file, (edit volume) => volume.add_snapshot(name, volume.head.working))
}

fn receive_stick(file: Path) {
  var reader = Reader.new(io.reader("stick"))
  volumes.change(file, (edit volume) => receive(edit volume, edit reader, :working_tree, none))
}

fn working_entries(file: Path) -> List<Entry> {
  var volume = volumes.open(file)
  entries_in(edit volume.forest, volume.head.working)
}

fn send_stick(file: Path, start: Str?, end: Str) {
  var volume = volumes.open(file)
  _ = sending.send(edit volume, start, end, "stick")
}

// Calls the sender's working tree `end`, and expects the receiver's to follow it there.
fn expect_carried(sender: Path, receiver: Path, start: Str?, end: Str) {
  take_snapshot(sender, end)
  send_stick(sender, start, end)
  receive_stick(receiver)
  expect working_entries(receiver) == working_entries(sender)
}

// Writes a stream of these operations that the volume's working tree will accept.
fn forge_stick(file: Path, end_name: Str, operations: [Operation]) {
  io.save("scratch", io.read(file))
  volumes.change("scratch", (edit volume) => {
    var draft = volume.draft(volume.head.working)
    draft.apply(edit volume.forest, operations)
    end = volume.keep(draft).digest
    start = volume.head.working.digest
    header = Header { start_name: "start", start, end_name, end }
    Fs.files["stick"] = encoded(header, operations)
  })
}

test "a stream that creates and removes one of the last ids doesn't stop new files" {
  volumes.create("home")
  volumes.create("away")
  forge_stick("home", "bad", [
    :create("f", Id { number: (1 << 56) - each(0, 1, 2, 3001) }),
    :remove("f"),
  ])
  receive_stick("home")

  many = List.filled_by(1001, at => "create {at}\n").join("")
  run_script("home", "symlink s g\ncreate g\nmkdir d\n{many}")
  put("home", "d/p")
  expect Set.of(working_entries("home").map(entry => entry.id.serial())).size == 1005
  expect_carried("home", "away", none, "after")
}

// Creates a run of ids that's at either end of the range, at a power of two, anywhere, or beside
// one that's in use. Some are removed again.
fn hostile_run(edit rng: Rng, entries: [Entry], prefix: Str) -> List<Operation> {
  used = entries.map(entry => entry.id.number)
  starts: [Int] = [
    1,
    1 << 56,
    1 << 56,
    1 << rng.below(56),
    rng.below(1 << 56),
    rng.choice(used) else 1,
  ]
  first = starts[rng.below(starts.size)] - rng.below(20)
  var operations = List<Operation>()
  for number in max(first, 1)..=min(first + rng.below(20), 1 << 56) {
    if used.has(number) { continue }
    operations.push(:create("{prefix}-{number}", Id { number }))
    if rng.below(3) == 0 { operations.push(:remove("{prefix}-{number}")) }
  }

  operations
}

// Expects the volume to take one of each kind, each with a number of its own, and to keep the rest.
fn expect_takes_new_files(file: Path, folder: Str) {
  before = working_entries(file)
  run_script(file, "mkdir {folder}\nsymlink {folder}/s f\ncreate {folder}/f text")
  put(file, "{folder}/p")
  after = working_entries(file)
  added = after.filter(entry => not before.has(entry))
  expect added.size == 4 and after.size == before.size + 4
  for entry in added {
    expect after.count(other => other.id.serial() == entry.id.serial()) == 1
  }
}

test "whatever ids two volumes receive, they take new files and carry them both ways" (seed: u64) {
  set_time_limit(120s)
  var rng = random.new(seed)
  volumes.create("home")
  volumes.create("away")
  for day in 0..3 {
    forge_stick("home", "bad{day}", hostile_run(edit rng, working_entries("home"), "bad{day}"))
    receive_stick("home")
    receive_stick("away")
    expect_takes_new_files("home", "mine{day}")
    expect_carried("home", "away", "bad{day}", "there{day}")
    expect_takes_new_files("away", "theirs{day}")
    expect_carried("away", "home", "there{day}", "back{day}")
  }
}

test "a small stream of many long names is refused in little memory" {
  volumes.create("home")
  run_script("home", each("", "create f"))
  volume = volumes.open("home")
  start = volume.head.working.digest
  prefix = "n".repeat(150_000)
  header = Header { start_name: "start", start, end_name: "bad", end: [0; 32] }
  Fs.files["stick"] =
    encoded_by(header, 1000, at => :create("{prefix}{at}", Id { number: 3 * at + 7 }))
  expect Fs.files["stick"].size < 170_000

  before = io.read("home")
  message = tasks.isolated(limits: tasks.Limits { memory: 50 << 20 }, () => {
    receive_stick("home") catch e { return "{e}" }
    "accepted"
  })

  expect message.contains("255 bytes") and io.read("home") == before
}

const long = "n".repeat(256)

fn apply(file: Path, operations: [Operation]) {
  volumes.change(file, (edit volume) => {
    var draft = volume.draft(volume.head.working)
    draft.apply(edit volume.forest, operations)
    root = volume.keep(draft)
    volume.set_working(root)
  })
}

// Makes each of home's names that's "a" too long, in the snapshot `old`, and copies it to `away`.
fn make_volumes_old() {
  volumes.change("home", (edit volume) => {
    root = with_long_names(edit volume.forest, volume.head.working, "a", long)
    volume.set_working(root)
    volume.add_snapshot("old", root)
  })

  io.save("away", io.read("home"))
}

test "an older volume's long names can be used, shortened and removed, also by a stream" {
  volumes.create("home")
  run_script("home", "mkdir a\ncreate a/a old\nmkdir d\ncreate d/a")
  make_volumes_old()
  put("home", "{long}/{long}")
  run_script("home", "create {long}/new\nlink {long}/{long} linked\nmove d e\nwrite e/{long} 9 x")
  expect_carried("home", "away", "old", "used")

  before = io.read("stick")
  expect send_stick("home", none, "used") fails Refusal { reason: :long_name, .. }
  expect io.read("stick") == before
  expect apply("home", [
    :create("f", Id { number: 99 }),
    :move("e/{long}", "f/{long}"),
  ]) fails Refusal { reason: :long_name, .. }

  run_script("home", "remove e/{long}\nmove {long}/{long} {long}/file\nmove {long} folder")
  expect_carried("home", "away", "used", "short")
  expect working_entries("away").map(entry => entry.path).join(" ")
    == "e folder folder/file folder/new linked"
  volumes.create("new")
  expect_carried("home", "new", none, "short")
}

// Returns what has each long name, and the folder that it's in.
fn long_names(entries: [Entry]) -> Set<(Id, Id?)> {
  Set.of(entries.filter(entry => entry.path.ends_with(long)).map(entry => {
    (entry.id, entries.first_where(folder => "{folder.path}/{long}" == entry.path)?.id)
  }))
}

test "send refuses a stream that has to give a long name, and any other is accepted" (seed: u64) {
  set_time_limit(120s)
  var rng = random.new(seed), model = Model {}
  volumes.create("home")
  apply("home", model.make_random_edits(edit rng, 1, 60))
  make_volumes_old()
  model.names = Map.of_pairs(model.names.map((path, object) => {
    (path.split('/').map(name => if name == "a" { long[..] } else { name }).join("/"), object)
  }))

  old_entries = working_entries("home")
  apply("home", model.make_random_edits(edit rng, 100, 30))
  expect_carried("home", "away", "old", "new")
  var away = volumes.open("away")
  expect seen_in(edit away.forest, away.head.working) == model.seen()

  if long_names(working_entries("home")) == long_names(old_entries) {
    send_stick("home", "new", "old")
    receive_stick("away")
    expect working_entries("away") == old_entries
  } else {
    expect send_stick("home", "new", "old") fails Refusal { reason: :long_name, .. }
  }
}
