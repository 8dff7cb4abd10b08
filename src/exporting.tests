import random
import system { FakeDisk }
import ./histories { Version, differing_paths, random_pair }
import ./model { Seen }
import ./real_folders { seen_at, write_folder }
import ./survey { OwnWork }
import ./tree_samples { tall_forest }

with Fs, Disk, FileInfo, FileControl = FakeDisk.new()

fn stat_of(path: Str) -> Stat? { Folder.open_to_read("work").stat(path) }

test "an export gives the later tree's files, and touches no others" (seed: u64) {
  var rng = random.new(seed), forest = tall_forest(2)
  (before, after) = random_pair(edit forest, edit rng, 100)
  io.make_folders("outside")
  export_tree(edit forest, tree.empty, before.root, "work")
  expect seen_at("work") == before.model.seen()

  differing = differing_paths(before.model, after.model)
  others = before.model.names.keys()
    .filter(path => before.model.kind_at(path) != :folder and not differing.has(path))
  stats = others.map(path => stat_of(path))
  export_tree(edit forest, before.root, after.root, "work")
  expect seen_at("work") == after.model.seen() and seen_at("outside").is_empty()
  expect others.map(path => stat_of(path)) == stats

  // Once it's up to date, nothing is written again, whichever start is given.
  files = after.model.names.keys().filter(path => after.model.kind_at(path) != :folder)
  finished = files.map(path => stat_of(path))
  for start in [before.root, tree.empty] {
    export_tree(edit forest, start, after.root, "work")
    expect seen_at("work") == after.model.seen() and files.map(path => stat_of(path)) == finished
  }
}

fn is_in(version: Version, seen: Seen) -> Bool {
  version.model.names.get(seen.path) is some(object)
    and version.model.objects[object].kind == seen.kind
    and version.model.objects[object].bytes == seen.bytes
}

test "whatever I've done in the folder, nothing of mine is lost" (seed: u64) {
  var rng = random.new(seed), forest = tall_forest(2)
  (before, after) = random_pair(edit forest, edit rng, 100)
  mine = before.after_random_edits(edit forest, edit rng, rng.below(20)).model
  write_folder("work", mine)
  io.make_folders("outside")
  is_done = {
    export_tree(edit forest, before.root, after.root, "work")
    true
  } catch OwnWork(_) {
    false
  }

  result = seen_at("work")
  expect seen_at("outside").is_empty()
  if not is_done {
    expect result == mine.seen()
    return
  }

  differing = differing_paths(before.model, after.model)
  for seen in mine.seen() {
    expect (differing.has(seen.path) and (is_in(before, seen) or is_in(after, seen)))
      or result.any(now => (now.path, now.kind, now.bytes) == (seen.path, seen.kind, seen.bytes))
  }

  for path in differing {
    seen = result.first_where(each => each.path == path)
    expect if seen is some(now) { is_in(after, now) } else { not after.model.names.has(path) }
  }
}
