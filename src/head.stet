// The record that says what a volume holds now. It's the only thing in the file that's ever written
// over, so there are two copies, a page apart, and at most one is being written at any time.
import crc
import cursor
import ./store { Pointer }
import ./tree

must only panic explicitly

pub const magic = "carryvl1"
pub const copy_spacing = 4096
pub const first_block = 2 * copy_spacing

pub data Head {
  generation: Size = 0,             // how many changes have been committed
  end: Size = first_block,          // where the committed blocks end
  next_serial: Size = 1,            // no file or folder has had this number, or a higher one
  working: Pointer = tree.empty,    // the tree that edits apply to
  snapshots: Pointer = tree.empty,  // a tree from each snapshot's name to its root
}

pub fn Head.encode(self) -> List<u8> {
  var out = copy magic.bytes
  for number in [@generation, @end, @next_serial] { out.put_le64(u64(number)) }
  for pointer in [@working, @snapshots] {
    out.put_le64(u64(pointer.address))
    out.put_le64(u64(pointer.size))
    out.extend(pointer.digest)
  }

  out.put_le32(crc.crc32c(0, out))
  out
}

// Reads the head that `page` begins with. Returns none if it's torn or damaged.
pub fn decode(page: [u8]) -> Head? {
  parse(page) catch cursor.Error { .. } { none }
}

fn parse(page: [u8]) -> Head? {
  var input = cursor.new(page)
  if input.bytes(magic.size) != magic.bytes { return none }

  head = Head {
    generation: try Size.of(input.le64()),
    end: try Size.of(input.le64()),
    next_serial: try Size.of(input.le64()),
    working: try read_pointer(edit input),
    snapshots: try read_pointer(edit input),
  }

  checksum = crc.crc32c(0, page[..input.position()])
  if input.le32() == checksum { head } else { none }
}

fn read_pointer(edit input: cursor.Cursor) -> Pointer? {
  Pointer {
    address: try Size.of(input.le64()),
    size: try Size.of(input.le64()),
    digest: store.read_digest(edit input),
  }
}

test "a head reads back, unless any byte of it has changed" (head: Head, at: u8) {
  var page = head.encode()
  expect decode(page) == head
  page[Int(at) % page.size] ^= 0x40
  expect decode(page) is none
}
