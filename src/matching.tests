import random
import system { FakeDisk }
import ./histories { Version }
import ./plain_matching
import ./tree_samples { tall_forest }

with Fs, Disk, FileInfo, FileControl = FakeDisk.new()

test "an import's matches are those of a plain version" (seed: u64) {
  var rng = random.new(seed), forest = tall_forest(2)
  first = Version {}.after_holdable_edits(edit forest, edit rng, 120)
  second = first.after_holdable_edits(edit forest, edit rng, rng.below(60))
  (before, after) =
    (outline.of_tree(edit forest, first.root), outline.of_tree(edit forest, second.root))

  origins = between(before, after).origins
  expected = plain_matching.origins(first.model, second.model)
  objects = Map.of_pairs(List.filled_by(before.items.size, was => {
    (before.items[was].object, first.model.names.get(before.path(was)))
  }))

  expect origins[after.items[top].object].number == before.items[top].object
  for now in 1..after.items.size {
    found = if origins.get(after.items[now].object) is some(origin) {
      objects[origin.number]
    } else {
      none
    }

    expect found == expected.get(second.model.names[after.path(now)])
  }
}
