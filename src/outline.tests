import random
import system { FakeDisk }
import ./histories { Version }
import ./model { entries_in }
import ./tree_samples { tall_forest }

with Fs, Disk, FileInfo, FileControl = FakeDisk.new()

fn Outline.names(self) -> List<(Text, Size)> {
  List.filled_by(@items.size - 1, at => (@path(at + 1), @items[at + 1].object))
}

test "a tree's outline has what `list` shows, and equal fingerprints for equal files" (seed: u64) {
  var rng = random.new(seed), forest = tall_forest(2)
  Version { root, model, .. } = Version {}.after_holdable_edits(edit forest, edit rng, 150)
  outline = of_tree(edit forest, root)
  expect outline.names() == entries_in(edit forest, root).map(each => (each.path, each.id.number))

  objects = outline.names().map(((path, _)) => model.objects[model.names[path]])
  for at, object in objects {
    for other in 0..at {
      is_alike = outline.items[at + 1].fingerprint == outline.items[other + 1].fingerprint
      expect is_alike == (object == objects[other])
    }
  }
}

test "part of an outline has the objects asked for, and what's above and below them" (seed: u64) {
  var rng = random.new(seed), forest = tall_forest(2)
  root = Version {}.after_holdable_edits(edit forest, edit rng, 150).root
  entries = entries_in(edit forest, root)
  asked = entries.filter(_ => rng.below(6) == 0)
  below = entries.filter(each => asked.any(other => "{each.path}/".starts_with("{other.path}/")))
  named = entries.filter(each => below.any(other => other.id == each.id))
  expected = entries.filter(each => named.any(other => "{other.path}/".starts_with("{each.path}/")))

  lacking = Id { number: 1 << 30 }
  outline = of_objects(edit forest, root, asked.map(each => each.id) + [lacking])
  expect outline.names() == expected.map(each => (each.path, each.id.number))
}

test "two outlines' paths are paired, in `list`'s order" (seed: u64) {
  var rng = random.new(seed), forest = tall_forest(2)
  first = Version {}.after_holdable_edits(edit forest, edit rng, 100)
  second = first.after_holdable_edits(edit forest, edit rng, 40)
  (before, after) = (of_tree(edit forest, first.root), of_tree(edit forest, second.root))

  var paths = Set.of(first.model.names.keys() + second.model.names.keys() + [""]).keys()
  paths.sort_by(path => path.split('/').list())
  pairs = pair_up(before, after)
  expect pairs.size == paths.size
  for at in 1..pairs.size {
    (pair, path) = (pairs[at], paths[at])
    expect pair.was.map(was => before.path(was)) == first.model.names.get(path).map(_ => path)
    expect pair.now.map(now => after.path(now)) == second.model.names.get(path).map(_ => path)
    expect paths[pair.above] == path[..path.find_last('/') else 0]
  }
}
