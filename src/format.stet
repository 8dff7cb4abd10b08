// What the hashed bytes of a node say, for claims to use. It shares no code with node.stet.
part proofs/format

import leb128

// A value as it's hashed, which is without any address.
pub spec type Value = numbers(Int, Int) | block(size: Int, digest: List<u8>)

pub spec data Item { key: List<u8>, value: Value }

// Each of these is read from the start of some bytes, and takes `size` of them.
pub spec data Number { value: Int, size: Int }
pub spec data Tagged { value: Value, size: Int }
pub spec data Entry { shared: Int, suffix: List<u8>, value: Value, size: Int }

pub spec fn number(bytes: [u8]) -> Number? {
  opaque

  claim if result is some(found) { found.value >= 0 and 0 < found.size <= bytes.size }

  size = leb128.end(bytes, 0)
  if size == 0 { none } else { Number { value: leb128.first(bytes), size } }
}

pub spec fn tagged(bytes: [u8]) -> Tagged? {
  opaque

  claim if result is some(found) { 0 < found.size <= bytes.size }

  tag = bytes.first() else return none
  first = number(bytes[1..]) else return none
  at = 1 + first.size
  if tag == 0 {
    second = number(bytes[at..]) else return none
    return Tagged { value: :numbers(first.value, second.value), size: at + second.size }
  }

  if tag != 1 or at + 32 > bytes.size { return none }
  Tagged { value: :block(first.value, bytes[at..at + 32]), size: at + 32 }
}

pub spec fn entry(bytes: [u8]) -> Entry? {
  opaque

  claim if result is some(found) {
    found.shared >= 0 and found.suffix.size < found.size <= bytes.size
  }

  shared = number(bytes) else return none
  length = number(bytes[shared.size..]) else return none
  start = shared.size + length.size
  end = start + length.value
  if end > bytes.size { return none }
  rest = tagged(bytes[end..]) else return none
  Entry {
    shared: shared.value,
    suffix: bytes[start..end],
    value: rest.value,
    size: end + rest.size,
  }
}

// Returns the items of some entries that follow the key `previous`, or none if one is unsound.
pub spec fn items(bytes: [u8], previous: [u8]) -> List<Item>? {
  decreases bytes.size

  if bytes.size == 0 { return some([]) }
  first = entry(bytes) else return none
  if first.shared > previous.size { return none }
  key = previous[..first.shared] + first.suffix
  rest = items(bytes[first.size..], key) else return none
  [Item { key, value: first.value }] + rest
}

// A body is its level and then its entries. The empty tree's has neither.
pub spec fn items_in(body: [u8]) -> List<Item>? { items(body[min(1, body.size)..], []) }

pub spec fn last_key(items: [Item], previous: [u8]) -> [u8] {
  if items.last() is some(last) { last.key } else { previous }
}
