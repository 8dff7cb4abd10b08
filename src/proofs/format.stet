// Why entries can be cut apart and joined, and why what's written is read back.
part of format

// What's read from the start of some bytes doesn't depend on those that follow it.
proof fn end_is_local(bytes: [u8], others: [u8], from: Int) {
  require 0 <= from, leb128.end(bytes, from) > 0
  require bytes[..leb128.end(bytes, from)].is_prefix_of(others)
  decreases 10 - from
  claim leb128.end(bytes, from) > from and leb128.end(others, from) == leb128.end(bytes, from)

  if bytes[from] >= 128 { end_is_local(bytes, others, from + 1) }
}

proof fn value_is_local(bytes: [u8], others: [u8], size: Int) {
  require 0 <= size <= bytes.size, bytes[..size].is_prefix_of(others)
  claim leb128.value(others, size) == leb128.value(bytes, size)

  if size > 0 { value_is_local(bytes, others, size - 1) }
}

proof fn number_is_local(bytes: [u8], others: [u8]) {
  require number(bytes) is some(found) and bytes[..found.size].is_prefix_of(others)
  claim number(others) == number(bytes)

  end_is_local(bytes, others, 0)
  value_is_local(bytes, others, leb128.end(bytes, 0))
}

proof fn tagged_is_local(bytes: [u8], others: [u8]) {
  require tagged(bytes) is some(found) and bytes[..found.size].is_prefix_of(others)
  claim tagged(others) == tagged(bytes)

  number_is_local(bytes[1..], others[1..])
  if number(bytes[1..]) is some(first) and bytes[0] == 0 {
    number_is_local(bytes[1 + first.size..], others[1 + first.size..])
  }
}

pub proof fn entry_is_local(bytes: [u8], others: [u8]) {
  require entry(bytes) is some(found) and bytes[..found.size].is_prefix_of(others)
  claim entry(others) == entry(bytes)

  number_is_local(bytes, others)
  if number(bytes) is some(shared) and number(bytes[shared.size..]) is some(length) {
    number_is_local(bytes[shared.size..], others[shared.size..])
    end = shared.size + length.size + length.value
    tagged_is_local(bytes[end..], others[end..])
  }
}

// Entries can be read in two parts.
pub proof fn items_of_both(front: [u8], back: [u8], previous: [u8], ours: [Item], theirs: [Item]) {
  require items(front, previous) == some(ours),
    items(back, last_key(ours, previous)) == some(theirs)
  decreases front.size
  claim items(front + back, previous) == some(ours + theirs)

  if front.size > 0 and entry(front) is some(first) {
    entry_is_local(front, front + back)
    items_of_both(front[first.size..], back, ours[0].key, ours[1..], theirs)
  }
}

// Whatever is written in the shortest way is read back.
pub spec fn value_bytes(value: Value) -> [u8] {
  match value {
    :numbers(first, second) => [0] + number_bytes(first) + number_bytes(second)
    :block(size, digest) => [1] + number_bytes(size) + digest
  }
}

pub spec fn number_bytes(value: Int) -> [u8] { leb128.encoding(max(value, 0)) }

pub spec fn is_small(value: Value) -> Bool {
  match value {
    :numbers(first, second) => 0 <= first <= 1 << 56 and 0 <= second <= 1 << 56
    :block(size, digest) => 0 <= size <= 1 << 56 and digest.size == 32
  }
}

proof fn value_reads_back(value: Value) {
  require is_small(value)
  claim tagged(value_bytes(value)) == Tagged { value, size: value_bytes(value).size }
}

pub proof fn entry_reads_back(bytes: [u8], shared: Int, suffix: [u8], value: Value) {
  require 0 <= shared <= 1 << 56, suffix.size <= 1 << 56, is_small(value)
  require bytes == number_bytes(shared) + number_bytes(suffix.size) + suffix + value_bytes(value)
  claim entry(bytes) == Entry { shared, suffix, value, size: bytes.size }

  value_reads_back(value)
}

proof fn same_entries_mean_same_facts(
  ours: Hashed,
  theirs: Hashed,
  entries: [Item],
  is_leaf: Bool,
  height: Int,
) {
  require not has_collision(ours, theirs)
  decreases (height, 0, entries.size)
  claim if facts_below(ours, entries, is_leaf, height) is some(sent)
      and facts_below(theirs, entries, is_leaf, height) is some(received) {
    sent == received
  }

  if entries.first() is some(first) {
    same_entries_mean_same_facts(ours, theirs, entries[1..], is_leaf, height)
  }
}
