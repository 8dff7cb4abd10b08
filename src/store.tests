import sha256
import system { FakeDisk }

with Fs, Disk, FileInfo, FileControl = FakeDisk.new()

fn Store.add(edit self, block: [u8]) -> Pointer {
  (address, _) = @append_each([block], (_, bytes) => (copy bytes, ()))[0]
  Pointer { address, size: block.size, digest: sha256.sha256(block) }
}

fn Store.read(self, pointer: Pointer) -> List<u8> { @read_each([pointer]).block(0) }

test "blocks read back, before and after a sync" {
  var store = Store.new(io.open_to_write("volume"), 100)
  blocks = [List.filled(10, u8(1)), List.filled(1 << 18, u8(2)), List.filled(7, u8(3))]
  pointers = blocks.map(block => store.add(block))
  expect pointers.map(pointer => store.read(pointer)) == blocks

  store.sync()
  reopened = Store.new(io.open("volume"), store.end)
  expect pointers.map(pointer => reopened.read(pointer)) == blocks
}

test "any blocks can be read together, in any order" (blocks: List<List<u8>>, choices: List<u8>) {
  var store = Store.new(io.open_to_write("volume"), 0)
  placed = store.append_each(blocks, (_, block) => (copy block, sha256.sha256(block)))
  if blocks.is_empty() { return }

  wanted = List.filled_by(blocks.size, at => at) + choices.map(at => Int(at) % blocks.size)
  found = store.read_each(wanted.map(at => Pointer {
    address: placed[at].0,
    size: blocks[at].size,
    digest: placed[at].1,
  }))

  for position, at in wanted { expect found.block(position) == blocks[at] }
}

test "a block that has changed, or lies past the end, is reported" {
  var store = Store.new(io.open_to_write("volume"), 0)
  pointer = store.add("hello")
  store.sync()
  expect store.read(Pointer { ..pointer, size: 1 << 50 }) fails Damaged { .. }

  store.file.write_at(1, "a")
  expect store.read(pointer) fails Damaged { .. }
  store.file.resize(3)
  expect store.read(pointer) fails Damaged { .. }
}
