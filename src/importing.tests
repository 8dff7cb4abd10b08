import random
import system { FakeDisk }
import ./delta
import ./histories { Version, random_pair }
import ./model { Model, entries_in, random_skips, seen_in }
import ./plain_matching { paths_in_order }
import ./real_folders { write_folder }
import ./store { Pointer }
import ./tree_samples { tall_forest }
import ./volume as volumes

with Fs, Disk, FileInfo, FileControl = FakeDisk.new()

// Imports the folder "work" into the volume "v", and returns the working tree.
fn import_work(skips: Skips = Skips {}) -> Pointer {
  volumes.change(
    "v",
    (edit volume) => import_folder(edit volume, Folder.open_to_read("work"), true, skips),
  )
  volumes.open("v").head.working
}

fn import_model(model: Model, skips: Skips = Skips {}) -> Pointer {
  write_folder("work", model)
  import_work(skips)
}

fn operations(before: Pointer, after: Pointer) -> List<Operation> {
  var volume = volumes.open("v"), found = List<Operation>()
  _ = delta.each_operation(edit volume.forest, before, after, operation => found.push(operation))
  found
}

test "an import gives the folder's files, with the numbers that the steps say" (seed: u64) {
  var rng = random.new(seed), forest = tall_forest(2), version = Version {}
  var numbers = Map<Size, Size>(), last_number: Size = 0
  volumes.create("v")
  for count in [100, 10, 50] {
    earlier = copy version.model
    version = version.after_holdable_edits(edit forest, edit rng, count)
    root = import_model(version.model)
    var volume = volumes.open("v")
    expect seen_in(edit volume.forest, root) == version.model.seen()

    origins = plain_matching.origins(earlier, version.model)
    numbers = Map.of_pairs(origins.map((now, was) => (now, numbers[was])))
    expected = paths_in_order(version.model).map(path => {
      numbers.get_or_insert_by(version.model.names[path], () => {
        last_number += 1
        last_number
      })
    })

    expect entries_in(edit volume.forest, root).map(entry => entry.id.serial()) == expected
    expect import_model(version.model) == root and volumes.open("v").head.end == volume.head.end
  }
}

test "an import acts as if skipped items weren't in the folder" (seed: u64) {
  var rng = random.new(seed), forest = tall_forest(2)
  (before, after) = random_pair(edit forest, edit rng, 100)
  skips = random_skips(edit rng)
  volumes.create("v")
  _ = import_model(before.model)
  io.copy_file("v", "start")

  root = import_model(after.model, skips)
  var volume = volumes.open("v")
  expect seen_in(edit volume.forest, root) == after.model.without(skips).seen()

  // Even the numbers are the same as from a folder that never had them.
  io.rename("start", "v")
  expect import_model(after.model.without(skips)).digest == root.digest
}

test "files that are only moved, linked or removed send no contents" (seed: u64) {
  var rng = random.new(seed), forest = tall_forest(2)
  var model = Version {}.after_holdable_edits(edit forest, edit rng, 120).model
  volumes.create("v")
  before = import_model(model)
  for serial in 1..=60 {
    operation = model.random_operation(edit rng, serial)
    is_mkdir = operation is :create(_, id) and id.kind() == :folder
    if is_mkdir or operation is :move(_, _) | :link(_, _) | :remove(_) {
      _ = model.apply(operation)
    }
  }

  expect operations(before, import_model(model))
    .all(each => each is not (:write(_, _, _) | :zero(_, _, _) | :resize(_, _)))
}

test "a renamed folder is one move, even if its files are alike" {
  volumes.create("v")
  folder = Folder.open_or_create("work")
  for path in ["old/a", "old/empty", "other"] { folder.make_folders(path) }
  for path in ["old/a/x", "old/a/y", "old/x", "other/x"] { folder.save(path, "same") }
  before = import_work()
  folder.rename("old", "renamed")
  expect operations(before, import_work()) == [:move("old", "renamed")]
}

test "an edit to a long file stores and sends only what changed" {
  volumes.create("v")
  var bytes = "0123456789".repeat(60_000).into_bytes()
  Folder.open_or_create("work").save("long", bytes)
  before = import_work()
  end = volumes.open("v").head.end

  size = each(bytes.size, 2 * piece_size, piece_size + 1)
  bytes.truncate(size)
  bytes[piece_size - 1] = 'x'
  io.save("work/long", bytes)
  resize: List<Operation> = if size < 600_000 { [:resize("long", size)] } else { [] }
  expect operations(before, import_work())
    == [Operation.write("long", piece_size - 1, ['x'])] + resize
  expect volumes.open("v").head.end - end < 20_000
}
