// The format of a tree, written out plainly. It shares no code with the real one.
import leb128
import sha256
import xxh
import ./node { Item, Value }
import ./store { Digest, Pointer }

// Returns the digest of the tree that holds these items.
pub fn plain_digest(items: [Item], bits: Int) -> Digest {
  if items.is_empty() { return sha256.sha256([]) }

  var entries = copy items, level: u8 = 0
  loop {
    var nodes = List<List<Item>>()
    for entry in entries {
      rank = xxh.xxh64(entry.key).trailing_zeros() / bits
      if nodes.is_empty() or rank > level { nodes.push([]) }
      nodes[nodes.size - 1].push(entry)
    }

    if nodes.size == 1 { return plain_pointer(level, nodes[0]).digest }
    entries =
      nodes.map(node => Item { key: node[0].key, value: :block(plain_pointer(level, node)) })
    level += 1
  }
}

fn plain_pointer(level: u8, items: [Item]) -> Pointer {
  (block, digest) = plain_block(level, items)
  Pointer { address: 0, size: block.size, digest }
}

// Returns the block of a node that holds these items, and its digest.
pub fn plain_block(level: u8, items: [Item]) -> (List<u8>, Digest) {
  var body: List<u8> = [level], addresses = List<u8>()
  for index, item in items {
    shared = if index == 0 { 0 } else { item.key.common_prefix(items[index - 1].key).size }
    for number in [shared, item.key.size - shared] { leb128.put(edit body, u64(number)) }
    body.extend(item.key[shared..])
    match item.value {
      :numbers(first, second) => for number in [0, first, second] {
        leb128.put(edit body, u64(number))
      }
      :block(pointer) => {
        for number in [1, pointer.size] { leb128.put(edit body, u64(number)) }
        body.extend(pointer.digest)
        addresses.put_le64(u64(pointer.address))
      }
    }
  }

  (concat([u32(body.size).le_bytes(), body, addresses]), sha256.sha256(body))
}
