import system { FakeDisk }

with Fs, Disk, FileInfo, FileControl = FakeDisk.new()

fn Store.add(edit self, block: [u8]) -> Pointer {
  Pointer { address: @append(block), size: block.size, digest: sha256.sha256(block) }
}

test "blocks read back, before and after a sync" {
  var store = Store.new(io.open_to_write("volume"), 100)
  blocks = [List.filled(10, u8(1)), List.filled(1 << 18, u8(2)), List.filled(7, u8(3))]
  pointers = blocks.map(block => store.add(block))
  expect pointers.map(pointer => store.read(pointer)) == blocks

  store.sync()
  reopened = Store.new(io.open("volume"), store.end)
  expect pointers.map(pointer => reopened.read(pointer)) == blocks
}

test "a block that has changed, or lies past the end, is reported" {
  var store = Store.new(io.open_to_write("volume"), 0)
  pointer = store.add("hello")
  store.sync()
  expect store.read(Pointer { ..pointer, size: 1 << 50 }) fails Damaged { .. }

  store.file.write_at(1, "a")
  expect store.read(pointer) fails Damaged { .. }
  store.file.resize(3)
  expect store.read(pointer) fails Damaged { .. }
}
