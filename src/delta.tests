import io
import random
import system { FakeDisk }
import tasks
import ./draft { Draft }
import ./histories { Version }
import ./model { seen_in }
import ./old_trees { with_long_names }
import ./plain_delta
import ./script
import ./store { Damaged, Store }
import ./tree
import ./tree_edits { applied, tree_after, trees_for }
import ./tree_samples { plain_forest, reopened, tall_forest }

with Fs, Disk, FileInfo, FileControl = FakeDisk.new()

fn operations(edit forest: Forest, before: Pointer, after: Pointer) -> List<Operation> {
  var found = List<Operation>()
  _ = each_operation(edit forest, before, after, operation => found.push(operation))
  expect found.filter(each => each is :write(_, _, _) | :zero(_, _, _) | :resize(_, _))
    == plain_delta.content_operations(edit forest, before, after)
  found
}

// Replays the operations on the plain model, and on the real tree.
fn expect_replays(edit forest: Forest, before: Version, after: Version) {
  var model = copy before.model
  sent_operations = operations(edit forest, before.root, after.root)
  for operation in sent_operations { expect model.apply(operation) }

  root = applied(edit forest, before.root, sent_operations)
  expect model.seen() == after.model.seen() and seen_in(edit forest, root) == model.seen()
  expect root.digest == after.root.digest
}

test "the operations reproduce any version from any other" (seed: u64) {
  var rng = random.new(seed), forest = tall_forest(2)
  first = Version {}.after_any_edits(edit forest, edit rng, 80)
  second = first.after_any_edits(edit forest, edit rng, 60)

  // This one gives the same serial numbers to different objects.
  sibling = first.after_any_edits(edit forest, edit rng, 60)
  for (before, after) in [
    (Version {}, first),
    (first, second),
    (second, first),
    (second, sibling),
  ] {
    expect_replays(edit forest, before, after)
  }
}

test "any edit that a user could see changes the digest" (seed: u64) {
  var rng = random.new(seed), forest = tall_forest(2)
  var version = Version {}.after_any_edits(edit forest, edit rng, 40)
  var seen = Map.of_pairs([(version.root.digest, version.model.seen())])
  for _ in 0..30 {
    version = version.after_any_edits(edit forest, edit rng, 1)
    files = version.model.seen()
    expect seen.get_or_insert(version.root.digest, files) == files
  }
}

test "moving, linking and removing send no contents" (seed: u64) {
  var rng = random.new(seed), forest = tall_forest(2)
  first = Version {}.after_any_edits(edit forest, edit rng, 80)
  var model = copy first.model, draft = Draft.new(first.root)
  for _ in 0..60 {
    operation = model.random_operation(edit rng, 0)
    if is_about_names(operation) and model.apply(operation) {
      draft.apply(edit forest, [operation])
    }
  }

  expect operations(edit forest, first.root, draft.finish(edit forest)).all(is_about_names)
}

test "among other edits, a file whose bytes are the same sends none, wherever it went" (seed: u64) {
  var rng = random.new(seed), forest = tall_forest(2)
  first = Version {}.after_any_edits(edit forest, edit rng, 80)
  second = first.after_any_edits(edit forest, edit rng, 40)
  for operation in operations(edit forest, first.root, second.root) {
    :write(path, _, _) | :zero(path, _, _) | :resize(path, _) = operation else continue
    object = second.model.names[path]
    expect first.model.objects.get(object) != second.model.objects[object]
  }
}

fn is_about_names(operation: Operation) -> Bool {
  operation is :move(_, _) | :link(_, _) | :remove(_)
}

// Returns what's sent for some edits. All three have their lines joined by semicolons.
fn sent(setup: Str, edits: Str) -> Text {
  var forest = tall_forest()
  (before, after) = trees_for(edit forest, setup.replace("; ", "\n"), edits.replace("; ", "\n"))
  operations(edit forest, before, after).map(script.line_for).join("; ")
}

test "swapped and nested renames are sent as moves that can be made in order" {
  expect sent("create a 1; create b 2", "move a t; move b a; move t b")
    == "move a .carry-1; move b a; move .carry-1 b"
  expect sent("create a 1; create b 2; mkdir .carry-1", "move a t; move b a; move t b")
    == "move a .carry-2; move b a; move .carry-2 b"
  expect sent("mkdir a; mkdir a/b; create a/b/f 1", "move a/b b; move a b/a")
    == "move a/b b; move a b/a"
  expect sent("mkdir a; mkdir a/b", "move a/b t; move a t/b; move t a")
    == "move a .carry-1; move .carry-1/b a; move .carry-1 a/b"
  expect sent("mkdir a; create a/f 1", "move a/f t; remove a; move t a")
    == "move a .carry-1; move .carry-1/f a; remove .carry-1"
  expect sent("create a 1", "mkdir t; move a t/a; move t a")
    == "move a .carry-1; mkdir a; move .carry-1 a/a"
  expect sent("create a 1; create b 2", "remove a; move b a") == "remove a; move b a"
}

test "a new link sends no contents, and an edit sends just its changed ranges" {
  expect sent("create a text", "link a b; link a c; remove a") == "move a b; link b c"
  expect sent("create a text", "create t 1; remove t; write a 0 text") == ""
  expect sent("create a 0123456789abcdef", "write a 0 0x23456789abcdey; move a b")
    == "move a b; write b 1 x; write b 15 y"
  expect sent("create a text; write a 9000 more", "resize a 2") == "resize a 2"
  expect sent("create a text", "zero a 1 2; resize a 99999999999")
    == "zero a 1 2; resize a 99999999999"
  expect sent("", "create f; write f 5000 y") == "create f; write f 5000 y"
  expect sent("create a text", "symlink s a") == "symlink s; write s 0 a"
}

// The nodes that sending some edits reads, and what receiving them reads and writes.
data Work { sender_nodes: Int, receiver_nodes: Int, bytes_stored: Int }

fn work_for(edit forest: Forest, before: Pointer, edits: Str) -> Work {
  after = tree_after(edit forest, before, edits, first_serial: 100_000)
  var found = List<Operation>(), sender = reopened(edit forest)
  _ = each_operation(edit sender, before, after, operation => found.push(operation))

  forest = reopened(edit forest, may_write: true)
  expect applied(edit forest, before, found).digest == after.digest
  Work {
    sender_nodes: sender.nodes_read(),
    receiver_nodes: forest.nodes_read(),
    bytes_stored: forest.store.end - forest.store.start,
  }
}

// The folder `big` has this many files, the file `long` as many blocks, and `linked` as many names.
fn volume_of(edit forest: Forest, count: Int) -> Pointer {
  var lines = "mkdir big\nmkdir other\ncreate long\ncreate linked text"
  for at in 0..count {
    lines.add("\ncreate big/{at} text\nwrite long {at * block_size} x\nlink linked other/{at}")
  }

  tree_after(edit forest, tree.empty, lines)
}

test "a small change takes little work to send and to receive, whatever is around it" {
  set_time_limit(120s)
  var forest = plain_forest()
  root = volume_of(edit forest, 10_000)
  expect forest.store.end > 1_500_000
  for edits in [
    "move big other/big",
    "move big t\nmove other big\nmove t other",
    "move big/5 t\nmove big/6 big/5\nmove t big/6",
    "create big/new text",
    "remove big/77",
    "move long big/long",
    "write long 20000000 y",
    "resize long 40950000",
    "zero long 8192 8192",
    "link linked big/linked",
    "remove other/500",
    "write linked 0 T",
  ] {
    work = work_for(edit forest, root, edits)
    expect work.sender_nodes <= 30 and work.receiver_nodes <= 16 and work.bytes_stored <= 20_000
  }
}

// The work is stopped, and the test fails, if it takes more than a few megabytes.
fn in_little_memory(
  forest: Forest,
  work: concurrent fn(edit Forest) -> Int fails Damaged | io.Error,
) -> Int {
  end = forest.store.end
  tasks.isolated(limits: tasks.Limits { memory: 6 << 20 }, () => {
    var opened = Forest.new(Store.new(io.open("trees"), end))
    work(edit opened)
  })
}

fn count_operations(edit forest: Forest, before: Pointer, after: Pointer) -> Int {
  var count = 0
  _ = each_operation(edit forest, before, after, _ => count += 1)
  count
}

fn count_names(edit forest: Forest, root: Pointer) -> Int {
  var count = 0
  listing.each_entry(edit forest, root, _ => count += 1)
  count
}

// Returns bytes that take this many writes, since each is far from the next.
fn scattered(count: Int) -> Text { (`\x00`.repeat(15) + "x").repeat(count) }

test "a long path isn't held once for each change to its file" {
  var forest = plain_forest()
  short = tree_after(edit forest, tree.empty, "create n \"{scattered(10_000)}\"")
  root = with_long_names(edit forest, short, "n", "n".repeat(4000))
  expect in_little_memory(forest, (edit opened) => count_operations(edit opened, tree.empty, root))
    == 10_001
}

// The path of 8 KB has few names or many, and the 2,048 writes are to few files or many.
test "memory doesn't grow with the length of a path times what's under it" {
  (depth, file_count) = (each(1, 8, 64), each(1, 32, 2048))
  var lines = "mkdir d", forest = plain_forest()
  for at in 0..file_count {
    lines.add("\ncreate d/{at} \"{scattered(2048 / file_count)}\"")
  }

  for _ in 0..depth { lines.add("\nmkdir t\nmove d t/n\nmove t d") }

  short = tree_after(edit forest, tree.empty, lines)
  root = with_long_names(edit forest, short, "n", "n".repeat(8192 / depth))
  names = 1 + depth + file_count
  expect in_little_memory(forest, (edit opened) => count_names(edit opened, root)) == names
  expect in_little_memory(forest, (edit opened) => count_operations(edit opened, root, tree.empty))
    == names
  expect in_little_memory(forest, (edit opened) => count_operations(edit opened, tree.empty, root))
    == names + 2048
}
