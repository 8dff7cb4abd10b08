import random
import system { FakeDisk }
import ./filling { fill }
import ./histories { random_pair }
import ./modes { Modes }
import ./real_folders { seen_at, write_folder }
import ./skipping { Skips }
import ./tree_edits { tree_after }
import ./tree_samples { tall_forest }
import ./tree

with Fs, Disk, FileInfo, FileControl = FakeDisk.new()

test "staging adds only temporary names, which hold what's wanted, and are cleared" (seed: u64) {
  var rng = random.new(seed), forest = tall_forest(2)
  (before, after) = random_pair(edit forest, edit rng, 100)
  write_folder("work", before.model)
  folder = Folder.open_to_edit("work")
  changed = sites.between(edit forest, before.root, after.root, Skips {})
  disk_limits.check_holdable(edit forest, after.root, changed)
  found = survey.survey(folder, changed, Skips {})
  stage = Stage.new(folder, changed, found, before.root, after.root)
  modes = Modes.new(stage)
  _ = fill(stage, modes, edit forest, after.root)

  staged = seen_at("work")
  for position in stage.positions(at => at != top and changed[at].is_wanted) {
    object = after.model.objects[after.model.names[path_of(changed, position)]]
    seen = try staged.first_where(each => each.path == stage.staged_path(position))
    expect (seen.kind, seen.bytes) == (object.kind, object.bytes)
  }

  modes.clear_spare_notes()
  stage.clear()
  expect seen_at("work") == before.model.seen()
}

test "what I've put in a temporary folder isn't cleared with it" {
  var forest = tall_forest()
  after = tree_after(edit forest, tree.empty, "mkdir d\nmkdir d/e\ncreate d/e/f text\nmkdir d/g")
  folder = Folder.open_or_create("work")
  changed = sites.between(edit forest, tree.empty, after, Skips {})
  found = survey.survey(folder, changed, Skips {})
  stage = Stage.new(folder, changed, found, tree.empty, after)
  _ = fill(stage, Modes.new(stage), edit forest, after)

  temporary = stage.temporary_path(1)
  folder.save("{temporary}/e/.env", "own")
  stage.clear()
  expect seen_at("work").map(seen => seen.path)
    == [temporary, "{temporary}/e", "{temporary}/e/.env"]
}
