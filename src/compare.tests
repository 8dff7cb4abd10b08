import system { FakeDisk }
import ./plain_compare
import ./store { Digest }
import ./updating { Update }
import ./tree_samples {
  Edit, Sample, items_of, key_count, key_of, large_tree, reopened, tall_forest, value_of,
}

with Fs, Disk, FileInfo, FileControl = FakeDisk.new()

data Found { key: List<u8>, before: Value?, after: Value? }

// It also checks that the plain comparison finds and skips as much.
fn listed(edit forest: Forest, before: Pointer, after: Pointer) -> List<Found> {
  (parts, skipped) = differences(
    edit forest,
    before,
    after,
    List<Found>(),
    (edit part, key, was, now) => part.push(Found { key, before: was, after: now }),
  )

  var plain = List<Found>()
  expect skipped == plain_compare.differences(edit forest, before, after, (key, was, now) => {
    plain.push(Found { key, before: was, after: now })
  })

  expect parts.flatten() == plain
  plain
}

fn blocks_of(edit forest: Forest, root: Pointer) -> Set<Digest> {
  var digests = Set<Digest>()
  if root.size > 0 { digests.add(root.digest) }
  (level, items) = items_of(edit forest, root)
  for item in items {
    if level > 0 and item.value is :block(child) { digests.add_all(blocks_of(edit forest, child)) }
  }

  digests
}

fn expect_exact(edit forest: Forest, before: Sample, after: Sample) {
  var expected = List<Found>()
  for at in 0..key_count {
    (was, now) = (before.numbers[at], after.numbers[at])
    if was != now {
      expected.push(Found { key: key_of(at), before: value_of(was), after: value_of(now) })
    }
  }

  var fresh = reopened(edit forest)
  expect listed(edit fresh, before.root, after.root) == expected

  // It reads the blocks that only one tree has, and the roots unless they're equal.
  (ours, theirs) = (blocks_of(edit forest, before.root), blocks_of(edit forest, after.root))
  var needed = ours.union(theirs).difference(ours.intersection(theirs))
  for root in [before.root, after.root] {
    if root.size > 0 and not expected.is_empty() { needed.add(root.digest) }
  }

  expect fresh.nodes_read() == needed.size
}

test "comparing two trees finds every difference, and reads no shared block" (
  first: List<Edit>,
  second: List<Edit>,
) {
  var forest = tall_forest()
  before = Sample {}.after(edit forest, first)
  after = before.after(edit forest, second)
  expect_exact(edit forest, before, after)
  expect_exact(edit forest, after, before)
}

test "comparing finds any short run that's changed or removed in a full tree, and reads no more" {
  var forest = tall_forest()
  full = Sample {}.after(edit forest, [Edit { first: 0, last: key_count - 1, number: 1 }])
  for first in 0..key_count - 3 {
    for edited in [
      Edit { first, last: first, number: 2 },
      Edit { first, last: first + 3, number: none },
    ] {
      changed = full.after(edit forest, [edited])
      expect_exact(edit forest, full, changed)
      expect_exact(edit forest, changed, full)
    }
  }
}

test "one change among 20,000 keys takes two paths down" {
  var forest = tall_forest(5)
  before = large_tree(edit forest, 20_000)
  after = updating.update(edit forest, before, [Update { key: key_of(777), value: value_of(9) }])
  var fresh = reopened(edit forest)
  expect listed(edit fresh, before, after)
    == [Found { key: key_of(777), before: value_of(0), after: value_of(9) }]
  expect fresh.nodes_read() == 2 * (Int(forest.level_of(before)) + 1)
}
