// What the hashed bytes of a node say, for claims to use. It shares no code with node.stet.
part proofs/format

import leb128

// A value as it's hashed, which is without any address.
pub spec type Value = numbers(Int, Int) | block(size: Int, digest: List<u8>)

pub spec data Item { key: List<u8>, value: Value }

// Each of these is read from the start of some bytes, and takes `size` of them.
pub spec data Number { value: Int, size: Int }
pub spec data Tagged { value: Value, size: Int }
pub spec data Entry { shared: Int, suffix: List<u8>, value: Value, size: Int }

pub spec fn number(bytes: [u8]) -> Number? {
  opaque

  claim if result is some(found) { found.value >= 0 and 0 < found.size <= bytes.size }

  size = leb128.end(bytes, 0)
  if size == 0 { none } else { Number { value: leb128.first(bytes), size } }
}

pub spec fn tagged(bytes: [u8]) -> Tagged? {
  opaque

  claim if result is some(found) { 0 < found.size <= bytes.size }

  tag = bytes.first() else return none
  first = number(bytes[1..]) else return none
  at = 1 + first.size
  if tag == 0 {
    second = number(bytes[at..]) else return none
    return Tagged { value: :numbers(first.value, second.value), size: at + second.size }
  }

  if tag != 1 or at + 32 > bytes.size { return none }
  Tagged { value: :block(first.value, bytes[at..at + 32]), size: at + 32 }
}

pub spec fn entry(bytes: [u8]) -> Entry? {
  opaque

  claim if result is some(found) {
    found.shared >= 0 and found.suffix.size < found.size <= bytes.size
  }

  shared = number(bytes) else return none
  length = number(bytes[shared.size..]) else return none
  start = shared.size + length.size
  end = start + length.value
  if end > bytes.size { return none }
  rest = tagged(bytes[end..]) else return none
  Entry {
    shared: shared.value,
    suffix: bytes[start..end],
    value: rest.value,
    size: end + rest.size,
  }
}

// Returns the items of some entries that follow the key `previous`, or none if one is unsound.
pub spec fn items(bytes: [u8], previous: [u8]) -> List<Item>? {
  decreases bytes.size

  if bytes.size == 0 { return some([]) }
  first = entry(bytes) else return none
  if first.shared > previous.size { return none }
  key = previous[..first.shared] + first.suffix
  rest = items(bytes[first.size..], key) else return none
  [Item { key, value: first.value }] + rest
}

// A body is its level and then its entries. The empty tree's has neither.
pub spec fn items_in(body: [u8]) -> List<Item>? { items(body[min(1, body.size)..], []) }

pub spec fn last_key(items: [Item], previous: [u8]) -> [u8] {
  if items.last() is some(last) { last.key } else { previous }
}

// The bytes that a volume has hashed for each digest: a node's body, or a block of contents.
pub spec data Hashed { by_digest: SpecMap<List<u8>, List<u8>> }

// A key of a tree of files, with its numbers or else the bytes of its block.
pub spec data Fact { key: List<u8>, numbers: (Int, Int)?, bytes: List<u8> }

// Returns all that a tree of at most `height` levels holds, or none if a block is missing.
pub spec fn facts(hashed: Hashed, root: [u8], height: Int) -> List<Fact>? {
  decreases (height, 1, 0)

  if height <= 0 { return none }
  body = hashed.by_digest.get(root) else return none
  entries = items_in(body) else return none
  facts_below(hashed, entries, (body.first() else 0) == 0, height)
}

pub spec fn facts_below(
  hashed: Hashed,
  entries: [Item],
  is_leaf: Bool,
  height: Int,
) -> List<Fact>? {
  decreases (height, 0, entries.size)

  first = entries.first() else return some([])
  rest = facts_below(hashed, entries[1..], is_leaf, height) else return none
  match first.value {
    :numbers(one, other) => [Fact { key: first.key, numbers: (one, other), bytes: [] }] + rest
    :block(_, digest) => {
      if height <= 0 { return none }
      if not is_leaf {
        below = facts(hashed, digest, height - 1) else return none
        return below + rest
      }

      bytes = hashed.by_digest.get(digest) else return none
      [Fact { key: first.key, numbers: none, bytes }] + rest
    }
  }
}

// Whether two volumes have hashed different bytes to the same digest.
pub spec fn has_collision(ours: Hashed, theirs: Hashed) -> Bool {
  any digest, bytes in ours.by_digest {
    theirs.by_digest.get(digest) is some(other) and other != bytes
  }
}

// Two trees with the same digest hold the same keys, numbers and bytes, unless SHA-256 collides.
pub proof fn same_digest_means_same_tree(ours: Hashed, theirs: Hashed, root: [u8], height: Int) {
  require not has_collision(ours, theirs)
  decreases (height, 1, 0)
  claim if facts(ours, root, height) is some(sent)
      and facts(theirs, root, height) is some(received) {
    sent == received
  }

  if height > 0 and ours.by_digest.get(root) is some(body) and items_in(body) is some(entries) {
    same_entries_mean_same_facts(ours, theirs, entries, (body.first() else 0) == 0, height)
  }
}
