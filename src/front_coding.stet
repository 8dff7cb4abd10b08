// Writes a series of byte strings that tend to begin alike. Each is the number of bytes that it
// shares with the one before, the number that follow, and those bytes.
import cursor
import leb128

must not panic

pub fn put(edit out: List<u8>, item: [u8], previous: [u8]) {
  spec length = item.common_prefix(previous).size
  claim out
    == old out + leb128.encoding(length) + leb128.encoding(item.size - length) + item[length..]

  shared = item.common_prefix(previous).size
  leb128.put(edit out, u64(shared))
  cursor.put_length_prefixed(edit out, item[shared..])
}

// Replaces `item`, which holds the previous string, with the next one.
pub fn read(edit input: cursor.Cursor, edit item: List<u8>) {
  offset = input.position()
  shared = input.varint_size()
  if shared > item.size { fail cursor.Error { offset, kind: :too_large } }
  item.truncate(shared)
  item.extend(input.length_prefixed())
}

test "a front-coded series reads back" (items: List<List<u8>>) {
  var out = List<u8>()
  for index, item in items {
    put(edit out, item, if index > 0 { items[index - 1][..] } else { [] })
  }

  var input = cursor.new(out), latest = List<u8>()
  for item in items {
    read(edit input, edit latest)
    expect latest == item
  }

  expect input.is_at_end()
}

test "a front-coded string can't share more than the one before has" {
  var input = cursor.new([3, 0]), latest: List<u8> = [1, 2]
  expect read(edit input, edit latest) fails cursor.Error { kind: :too_large, .. }
}
