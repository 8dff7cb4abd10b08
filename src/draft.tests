import random
import system { FakeDisk }
import ./listing
import ./model { Model, entries_in, seen_in }
import ./store { Digest, Store }
import ./tree { Scale }
import ./tree_edits { applied }
import ./tree_samples { tall_forest }

with Fs, Disk, FileInfo, FileControl = FakeDisk.new()

fn id(serial: Size, kind: Kind) -> Id { Id.of(serial, kind) else panic("it's small") }

fn is_accepted(edit draft: Draft, edit forest: Forest, operation: Operation) -> Bool {
  draft.apply(edit forest, [operation]) catch Refusal(_) { return false }
  true
}

test "drafts agree with a plain model, and removing everything leaves the empty tree" (seed: u64) {
  var rng = random.new(seed), forest = tall_forest(2), model = Model {}, root = tree.empty
  for round in 0..4 {
    var draft = Draft.new(root)
    for step in 1..=30 {
      operation = model.random_operation(edit rng, round * 30 + step)
      expect is_accepted(edit draft, edit forest, operation) == model.apply(operation)
    }

    root = draft.finish(edit forest)
    expect seen_in(edit forest, root) == model.seen()
  }

  var draft = Draft.new(root)
  for entry in reverse entries_in(edit forest, root) {
    draft.apply(edit forest, [:remove(entry.path)])
  }

  expect draft.finish(edit forest) == tree.empty
}

// Applies an operation to a tree that holds the folder d and the file d/f. It has to end the same
// way by itself as in a batch, whose paths are followed ahead.
fn refusal_of(operation: Operation) -> Reason? {
  var forest = tall_forest()
  base =
    applied(edit forest, tree.empty, [:create("d", id(1, :folder)), :create("d/f", id(2, :file))])
  reason = refusal_in(edit forest, base, [operation])
  expect refusal_in(edit forest, base, [:resize("d/f", 0), operation]) == reason
  reason
}

fn refusal_in(edit forest: Forest, base: Pointer, operations: [Operation]) -> Reason? {
  var draft = Draft.new(base)
  draft.apply(edit forest, operations) catch Refusal(refusal) { return refusal.reason }
  none
}

test "a batch is refused at the same operation as a plain model's" (seed: u64) {
  var rng = random.new(seed), forest = tall_forest(2), model = Model {}
  var steps = List<Operation>(), root = tree.empty
  for serial in 1..=120 {
    operation = model.random_operation(edit rng, serial)
    if model.apply(operation) {
      steps.push(operation)
    } else if serial > 60 and rng.below(4) == 0 {
      var draft = Draft.new(root)
      expect draft.apply(edit forest, steps + [operation]) fails Refusal { .. }
      expect draft.applied == steps.size
    }

    if serial == 60 { root = applied(edit forest, root, steps.take()) }
  }
}

test "each refusal of an operation says why" {
  expect refusal_of(:remove("d/g")) == :missing
  expect refusal_of(:remove("d")) == :not_empty
  expect refusal_of(:move("d/f", "d")) == :exists
  expect refusal_of(:move("d", "d/e")) == :into_itself
  expect refusal_of(:move("d", "de")) is none
  expect refusal_of(:link("d", "e")) == :is_folder
  expect refusal_of(:resize("d", 1)) == :is_folder
  expect refusal_of(:write("d/f", 1 << 56, [1])) == :too_large
  expect refusal_of(:link("d/f", "d/f/g")) == :not_folder
  expect refusal_of(:create("g", each(id(2, :file), layout.root))) == :id_in_use
  expect refusal_of(:move("d/f", each("", "/g", "d/", "d//g", ".", "d/../g", "g\0"))) == :bad_path
  expect refusal_of(:remove(each("e/../g", "d/f/", "e/g\0"))) == :bad_path
}

test "the largest file can be written, zeroed and removed" {
  var forest = tall_forest()
  largest: Size = 1 << 56
  written =
    applied(edit forest, tree.empty, [:create("f", id(1, :file)), :write("f", largest - 1, [1])])
  expect listing.record(edit forest, written, id(1, :file)).size == largest

  hollow = applied(edit forest, tree.empty, [:create("f", id(1, :file)), :resize("f", largest)])
  expect applied(edit forest, written, [:zero("f", 0, largest)]).digest == hollow.digest
  expect applied(edit forest, written, [:remove("f")]) == tree.empty
}

test "many writes to a block store it once, and writing the same bytes again stores no block" {
  var forest = tall_forest(5)
  writes = List.filled_by(block_size, at => Operation.write("f", at, [7]))
  root = applied(edit forest, tree.empty, [Operation.create("f", id(1, :file))] + writes)
  _ = applied(edit forest, root, writes)
  expect forest.store.end < block_size + 500
}

test "a block that's dropped in a batch loses the writes before, and keeps those after" {
  var forest = tall_forest()
  base =
    applied(edit forest, tree.empty, [:create("f", id(1, :file)), :write("f", 4096, "old".bytes)])
  (before, after) =
    (Operation.write("f", 4100, "lost".bytes), Operation.write("f", 4097, "new".bytes))
  dropped = applied(edit forest, base, [before, :resize("f", 0), after])
  expect dropped.digest
    == applied(edit forest, tree.empty, [:create("f", id(1, :file)), after]).digest
}

test "ranges that are dropped may overlap, touch, and be written again" (seed: u64) {
  var rng = random.new(seed), forest = tall_forest(2), model = Model {}, steps = List<Operation>()
  for serial, path in ["f", "g"] {
    steps.push(:create(path, id(serial + 1, :file)))
    for index in 0..12 { steps.push(:write(path, index * block_size, "old".bytes)) }
  }

  for step in steps { expect model.apply(step) }
  var draft = Draft.new(applied(edit forest, tree.empty, steps))
  for _ in 0..12 {
    (path, offset) = (["f", "g"][rng.below(2)], rng.below(12) * block_size)
    step: Operation = if rng.below(3) == 0 {
      :write(path, offset + 1, [7])
    } else {
      :zero(path, offset, rng.below(5) * block_size)
    }

    expect model.apply(step)
    draft.apply(edit forest, [step])
  }

  root = draft.finish(edit forest)
  expect seen_in(edit forest, root) == model.seen()
}

// Returns the new root's digest, or none if the operations run into damage.
fn after_damage(end: Size, base: Pointer, batches: [[Operation]]) -> Digest? {
  var forest = Forest.new(Store.new(io.open_to_write("trees"), end), Scale { bits: 1, job_size: 3 })
  var draft = Draft.new(base)
  {
    for batch in batches { draft.apply(edit forest, batch) }
    some(draft.finish(edit forest).digest)
  } catch Damaged(_) {
    none
  }
}

test "damage that only looking ahead would meet stops no change" (position: u16) {
  var forest = tall_forest()
  files = List.filled_by(30, at => Operation.create("f{at}", id(at + 1, :file)))
  base = applied(edit forest, tree.empty, files)
  end = forest.store.end
  Fs.files["trees"][Int(position) % end] ^= 1

  moves = [Operation.move("f1", "g"), :move("g", "f1")].repeat(10) + [:remove("f2")]
  expect after_damage(end, base, [moves[..]]) == after_damage(end, base, moves.chunks(1).list())
}

// A stream can hold any numbers at all.
test "any offsets and sizes are applied or refused" (
  steps: List<(u8, Size, Size)>,
  other: Operation,
) {
  var forest = tall_forest(), draft = Draft.new(tree.empty), size = 0
  draft.apply(edit forest, [:create("f", id(1, :file))])
  for (choice, first, second) in steps {
    (operation, size_after) = match choice % 3 {
      0 => (Operation.write("f", first, [1, 2]), max(size, first + 2))
      1 => (
        Operation.zero("f", first, second),
        if second == 0 { size } else { max(size, first + second) },
      )
      else => (Operation.resize("f", first), Int(first))
    }

    expect is_accepted(edit draft, edit forest, operation) == (size_after <= 1 << 56)
    if size_after <= 1 << 56 { size = size_after }
  }

  expect draft.record(edit forest, id(1, :file)).size == size
  _ = is_accepted(edit draft, edit forest, other)
  _ = draft.finish(edit forest)
}

// Its paths may be unsound, its ids may be taken or were once, and its numbers may be at the limit.
fn hostile_operation(edit rng: random.Rng, paths: [Text]) -> Operation {
  var words = List<Text>(), numbers = List<Size>()
  for _ in 0..2 {
    start = if rng.below(4) == 0 { "" } else { rng.choice(paths) else "" }
    words.push(start + ["", "", "", "", "/a", "/b", "a", "/", "/.", "//a", "\0"][rng.below(11)])
    numbers.push(
      [0, 1, 4095, 4096, 1 << 32, (1 << 56) - 4097, (1 << 56) - 1, 1 << 56][rng.below(8)]
    )
  }

  match rng.below(9) {
    0 => :create(words[0], Id { number: numbers[0] })
    1 => :create(words[0], Id { number: rng.below(40) })
    2 | 3 => :move(words[0], words[1])
    4 => :link(words[0], words[1])
    5 => :remove(words[0])
    6 => :write(words[0], numbers[0], List.filled([0, 1, 5000][rng.below(3)], u8(rng.below(2))))
    7 => :zero(words[0], numbers[0], numbers[1])
    else => :resize(words[0], numbers[0])
  }
}

test "hostile operations end the same way in a batch as singly, and leave a sound tree" (
  seed: u64,
) {
  var rng = random.new(seed), forest = tall_forest(2), root = tree.empty
  for _ in 0..4 {
    paths = entries_in(edit forest, root).map(entry => entry.path) + ["a", "a", "b"]
    var draft = Draft.new(root), accepted = List<Operation>()
    for _ in 0..60 {
      operation = hostile_operation(edit rng, paths)
      if is_accepted(edit draft, edit forest, operation) {
        accepted.push(operation)
      } else if rng.below(10) == 0 {
        expect refusal_in(edit forest, root, accepted + [operation]) is not none
      }
    }

    in_a_batch = applied(edit forest, root, accepted)
    root = draft.finish(edit forest)
    expect in_a_batch.digest == root.digest
  }

  removals = entries_in(edit forest, root).reversed().map(entry => Operation.remove(entry.path))
  expect applied(edit forest, root, removals) == tree.empty
}

test "a name that its Record doesn't count is reported as damage" {
  var forest = tall_forest()
  base = applied(edit forest, tree.empty, [:create("f", id(1, :file))])
  key = layout.record_key(each(layout.root, id(1, :file)))
  unsound = updating.update(edit forest, base, [updating.Update { key, value: none }])
  expect applied(edit forest, unsound, [:remove("f")]) fails Damaged { .. }
}
