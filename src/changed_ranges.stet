// Finds the bytes that differ between two versions of a block.
must not panic

// Changes with fewer than this many equal bytes between them are sent as one range, since starting
// another would cost about as much.
const gap = 8

pub data Range { start: Size, end: Size } where start < end

pub fn between(before: [u8], after: [u8]) -> List<Range> {
  require before.size == after.size

  // No changed byte is left out.
  claim every at in 0..after.size {
    if before[at] != after[at] { result.any(range => range.start <= at < range.end) }
  }

  // Each range begins and ends with a changed byte.
  claim every range in result {
    range.end <= after.size
      and before[range.start] != after[range.start]
      and before[range.end - 1] != after[range.end - 1]
  }

  var ranges = List<Range>(), done: Size = 0
  loop {
    start = done + before[done..].common_prefix(after[done..]).size
    if start == after.size { return ranges }

    done = end_of_change(before, after, start)
    ranges.push(Range { start, end: done })
  }
}

// It looks at the far end of each gap first, so it tests few bytes of a block that's all new.
fn end_of_change(before: [u8], after: [u8], start: Size) -> Size {
  require before.size == after.size, start < after.size, before[start] != after[start]
  claim start < result <= after.size and before[result - 1] != after[result - 1]

  var end = start + 1
  loop {
    var next = min(end + gap, after.size)
    while next > end and before[next - 1] == after[next - 1] { next -= 1 }
    if next == end { return end }
    end = next
  }
}

test "the changed ranges are those of a version that takes a byte at a time" (
  runs: List<(u8, Bool)>,
) {
  var before = List<u8>(), after = List<u8>(), expected = List<Range>()
  for (size, is_changed) in runs {
    before.grow_by(size % 12, 1)
    after.grow_by(size % 12, if is_changed { 2 } else { 1 })
  }

  for at in 0..after.size {
    if before[at] == after[at] { continue }
    var start = at
    if expected.last() is some(last) and at - last.end < 8 {
      start = last.start
      _ = expected.pop()
    }

    expected.push(Range { start, end: at + 1 })
  }

  expect between(before, after) == expected
}
