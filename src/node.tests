fn sample(address: Size) -> Node {
  var node = Node.new(0)
  node.push("apple", :numbers(1, 300))
  node.push("apply", :block(Pointer { address, size: 5, digest: [7; 32] }))
  node
}

fn Node.encode(self) -> (List<u8>, Digest) {
  var writer = Writer.new(@level)
  writer.copy_entries(self, 0, @size())
  (block, items) = writer.finish()
  :block(pointer) = items[0].value else panic("a writer gives pointers")
  (block, pointer.digest)
}

fn checked(block: [u8], digest: Digest) -> Node? { decode_each([copy block], [digest])[0] }

test "a node reads back" (first: (List<u8>, Value), rest: List<(List<u8>, Value)>) {
  var node = Node.new(0)
  for (key, value) in [first] + rest { node.push(key, value) }
  (block, digest) = node.encode()
  expect checked(block, digest) == node
}

test "the digest doesn't depend on addresses" {
  expect sample(10).encode().1 == sample(9000).encode().1
}

test "damage to any byte but an address is noticed" {
  (block, digest) = sample(10).encode()
  for at in 0..block.size - 8 {
    var damaged = copy block
    damaged[at] ^= 1
    expect checked(damaged, digest) is none
  }

  for size in 0..block.size { expect checked(block[..size], digest) is none }
}

test "floor finds the last key that isn't after the given one" {
  node = sample(10)
  expect node.floor("a") is none
  expect node.floor("apple") == 0 and node.floor("applf") == 0
  expect node.floor("apply") == 1 and node.floor("z") == 1
}
