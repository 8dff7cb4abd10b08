import ./plain_tree { plain_block }

fn encoded(items: [Item]) -> (List<u8>, Digest) {
  var writer = Writer.new(0)
  for item in items { writer.push(item.key, item.value) }
  only_block(writer)
}

fn only_block(take writer: Writer) -> (List<u8>, Digest) {
  (block, written) = writer.finish(:singly)
  [Item { value: :block(pointer), .. }] = written else panic("it has one node")
  (block, pointer.digest)
}

fn checked(block: [u8], digest: Digest) -> Shelf? {
  pointer = Pointer { address: 0, size: block.size, digest }
  Shelf.of(Blocks.of([block]), [pointer], :singly) catch store.Damaged(_) { return none }
}

fn shelf_of(items: [Item]) -> Shelf {
  (block, digest) = encoded(items)
  checked(block, digest) else panic("what was written can be read")
}

fn sample(address: Size) -> List<Item> {
  [
    Item { key: "apple".bytes, value: :numbers(1, 300) },
    Item { key: "apply".bytes, value: :block(Pointer { address, size: 5, digest: [7; 32] }) },
  ]
}

test "a node is written as the format says, and reads back" (first: Item, rest: List<Item>) {
  items = [first] + rest
  expect encoded(items) == plain_block(0, items)
  shelf = shelf_of(items)
  node = shelf.node(0)
  expect List.filled_by(node.size(), at => Item { key: node.key(at), value: node.value(at) })
    == items
}

test "the digest doesn't depend on addresses" {
  expect encoded(sample(10)).1 == encoded(sample(9000)).1
}

test "damage to any byte but an address is noticed" {
  (block, digest) = encoded(sample(10))
  for at in 0..block.size - 8 {
    var damaged = copy block
    damaged[at] ^= 1
    expect checked(damaged, digest) is none
  }

  for size in 0..block.size { expect checked(block[..size], digest) is none }
}

test "nonsense under a sound digest is read or refused" (at: u8, byte: u8) {
  var (block, _) = encoded(sample(10))
  block[4 + Int(at) % (block.size - 4)] = byte
  shelf = checked(block, digests.of_each([block[4..block.size - 8]], :singly)[0]) else return
  node = shelf.node(0)
  for position in 0..node.size() { _ = (node.seek(node.key(position)), node.value(position)) }
}

test "floor finds the last key that isn't after the given one" {
  shelf = shelf_of(sample(10))
  node = shelf.node(0)
  expect node.floor("a") is none
  expect node.floor("apple") == 0 and node.floor("applf") == 0
  expect node.floor("apply") == 1 and node.floor("z") == 1
}

// The keys have few different bytes, and some share more than a lead can count.
fn crowded_key(seed: u16) -> List<u8> {
  var key = List.filled([0, 0, 124, 300][Int(seed) % 4], u8(1)), rest = seed / 4
  while rest > 0 {
    key.push([u8(0), 1, 255][Int(rest) % 3])
    rest /= 7
  }

  key
}

test "seeking and copying agree with a plain list" (
  entries: List<(u16, Value)>,
  others: List<u16>,
) {
  var items = entries.map(((seed, value)) => Item { key: crowded_key(seed), value })
  items.sort_by(item => item.key[..])
  items.dedup_by(item => item.key[..])
  if items.is_empty() { return }

  shelf = shelf_of(items)
  node = shelf.node(0)
  for key in others.map(crowded_key) + items.map(item => item.key) {
    place = Place {
      index: items.count(item => item.key < key),
      is_found: items.any(item => item.key == key),
    }

    expect node.seek(key) == place

    // This leaves out the entry at that place.
    var writer = Writer.new(0)
    for (start, end) in [(0, place.index), (place.index + 1, items.size)] {
      if start < end { writer.copy_entries(node, start, end) }
    }

    var kept = copy items
    if place.index < kept.size { kept.remove(place.index) }
    if not kept.is_empty() { expect only_block(writer) == plain_block(0, kept) }
  }
}
