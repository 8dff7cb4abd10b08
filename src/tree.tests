import system { FakeDisk }
import ./plain_tree { plain_digest }
import ./tree_samples {
  Edit, KeyNumber, Sample, key_count, key_of, large_tree, tall_forest, value_of,
}
import ./updating { Update }

with Fs, Disk, FileInfo, FileControl = FakeDisk.new()

test "every version of a tree goes on agreeing with a plain array" (
  batches: List<List<Edit>>,
  low: KeyNumber,
  high: KeyNumber,
) {
  var forest = tall_forest(), versions: List<Sample> = [Sample {}]
  for batch in batches {
    versions.push(versions[versions.size - 1].after(edit forest, batch))
  }

  for version in versions {
    keys = List.filled_by(key_count, key_of)
    expect forest.map(keys, (edit reader, job) => reader.get_each(version.root, job))
      == version.numbers.map(value_of)
    for at, number in version.numbers {
      expect forest.get(version.root, key_of(at)) == value_of(number)
    }

    in_range = version.items().filter(item => key_of(low) <= item.key < key_of(high))
    expect forest.scan(version.root, key_of(low), key_of(high)) == in_range
    expect forest.scan(version.root, key_of(low), key_of(high), limit: 2) == in_range.first_items(2)
  }
}

test "the digest depends on the contents, and not on how they came about" (
  batches: List<List<Edit>>,
) {
  var forest = tall_forest(), sample = Sample {}
  for batch in batches {
    earlier = sample
    sample = sample.after(edit forest, batch)
    expect sample.root.digest == plain_digest(sample.items(), 1)
    expect (sample.root.digest == earlier.root.digest) == (sample.numbers == earlier.numbers)
  }
}

test "removing any run of keys, and putting it back, gives the right digests" {
  var forest = tall_forest()
  full = Sample {}.after(edit forest, [Edit { first: 0, last: key_count - 1, number: 1 }])
  for first in 0..key_count {
    for last in first..key_count {
      cut = full.after(edit forest, [Edit { first, last, number: none }])
      expect cut.root.digest == plain_digest(cut.items(), 1)
      expect cut.after(edit forest, [Edit { first, last, number: 1 }]).root.digest
        == full.root.digest
    }
  }
}

test "changing one value reads and writes just the path to it" {
  var forest = tall_forest(fanout_bits)
  root = large_tree(edit forest, 20_000)
  size_before = forest.store.end
  _ = updating.update(edit forest, root, [Update { key: key_of(12_345), value: value_of(1) }])
  expect forest.nodes_read() == Int(forest.level_of(root)) + 1
  expect forest.store.end - size_before < size_before / 20
}

test "a node that fails its check is never kept, and doesn't spoil those that pass" {
  var forest = tall_forest()
  root = large_tree(edit forest, 10)
  cache = Cache.new()
  var wrong = root, reader = Reader.new(forest.store, cache)
  wrong.digest[each(0, 31)] ^= 1
  for _ in 0..2 {
    expect reader.fetch([root, wrong]) fails store.Damaged { .. }
  }

  ids = reader.fetch([root, root])
  expect ids[0] == ids[1] and reader.node(ids[0]).first_key() == key_of(0)
}
