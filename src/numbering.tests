import system { FakeDisk }
import ./draft { Draft }
import ./tree
import ./tree_samples { tall_forest }

with Fs, Disk, FileInfo, FileControl = FakeDisk.new()

const last_serial = (1 << 56) / 3

// A stream can't aim at where the spare numbers begin, so this puts them among its ids by hand.
test "spare numbers skip those that the working tree has, of any kind" (
  taken: List<Kind?>,
  kind: Kind,
) {
  var forest = tall_forest(), draft = Draft.new(tree.empty), unused = List<Int>()
  for at, holder in taken + [none] {
    if holder is some(other) {
      draft.apply(edit forest, [:create("{at}", try Id.of(lowest_spare + at, other))])
    } else {
      unused.push(lowest_spare + at)
    }
  }

  head = Head { working: draft.finish(edit forest), next_serial: last_serial + 1 }
  var numbering = Numbering { ..Numbering.new(head), spare: lowest_spare }
  for serial in unused {
    expect numbering.new_id(edit forest, kind) == Id.of(serial, kind)
  }
}

test "a file that's removed and created again gets another spare number" {
  var forest = tall_forest(), ids = Set<Id>()
  for generation in 0..100 {
    var numbering = Numbering.new(Head { generation, next_serial: last_serial + 1 })
    ids.add(numbering.new_id(edit forest, :file))
  }

  expect ids.size == 100
}
