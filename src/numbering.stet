// Gives ids to what one change creates in the working tree.
//
// Serial numbers count on from the highest that the volume has seen. A stream can take that to the
// end of the range, but can't fill the range. So from then on, a change takes spare numbers from
// the middle, and skips any that the working tree has. A snapshot may have them, since two trees
// that give one id to different files are compared just as if the file had changed.
import io
import xxh
import ./head { Head }
import ./layout { Id, Kind }
import ./store { Damaged, Pointer }
import ./tree { Forest }

must only panic explicitly

// A change's spare numbers begin between this and twice this, and stay below `spares_end`.
const lowest_spare = 1 << 52
const spares_end = 1 << 54

// It has counted from `first` up to `next`, and `spare` is the next spare number to try.
pub type Numbering { working: Pointer, first: Size, next: Size, spare: Size }
  claim @first <= @next

pub fn Numbering.new(head: Head) -> Numbering {
  claim result.working == head.working and result.next == head.next_serial

  // Each change begins somewhere else, so it needn't skip all that the earlier ones created.
  hash = xxh.xxh64(head.working.digest, seed: u64(head.generation))
  spare = lowest_spare + Int(hash % lowest_spare)
  Numbering { working: head.working, first: head.next_serial, next: head.next_serial, spare }
}

// Whether it may still give out this serial number.
spec fn Numbering.has_left(self, serial: Size) -> Bool {
  @next <= serial or @spare <= serial < @first
}

// It fails only if the volume can't be read.
pub fn Numbering.new_id(edit self, edit forest: Forest, kind: Kind) -> Id fails Damaged | io.Error {
  claim if succeeds { result.kind() == kind }

  // It counts for as long as it can, and then gives only a number that it has found unused.
  claim if Id.of(old @next, kind) is some(id) {
    succeeds and result == id and @next == old @next + 1
  } else if succeeds {
    any is_in_use(_, root, serial) returned false { root == @working and serial == result.serial() }
  }

  // No number is given twice.
  claim if succeeds {
    (old self).has_left(result.serial()) and not @has_left(result.serial())
  }

  claim every serial: Size {
    if @has_left(serial) { (old self).has_left(serial) }
  }

  if Id.of(@next, kind) is some(id) {
    @next += 1
    return id
  }

  while @spare < min(@first, spares_end) {
    serial = @spare
    @spare += 1
    if not is_in_use(edit forest, @working, serial) and Id.of(serial, kind) is some(id) {
      return id
    }
  }

  panic("no volume has, and no change creates, 2^52 files")
}

// Every kind counts, since a listing shows the same number only for names of the same file.
fn is_in_use(edit forest: Forest, root: Pointer, serial: Size) -> Bool {
  Kind.all.any(kind => {
    Id.of(serial, kind) is some(id) and forest.get(root, layout.record_key(id)) is not none
  })
}
