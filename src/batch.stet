// Collects operations, or what they're made from, into batches for a draft to apply.
must only panic explicitly

// A batch ends at about this many operations or bytes.
pub const batch_operations = 4096
pub const batch_bytes = 4 << 20

pub type Batch<T> { items: List<T> = [], bytes: Size = 0 }

pub fn Batch.new() -> Batch<T> { Batch {} }

// Adds an item that stands for `size` bytes. If that fills the batch, it returns all its items.
pub fn Batch.add(edit self, size: Int, take item: T) -> List<T>? {
  require size >= 0

  @items.push(item)
  if @items.size >= batch_operations or size >= batch_bytes - @bytes { return @take_all() }
  @bytes += size
  none
}

// Returns all that it has, and starts again.
pub fn Batch.take_all(edit self) -> List<T> {
  @bytes = 0
  @items.take()
}

test "a batch ends with the item that fills it, by count or by bytes, and the next starts afresh" {
  (size, count) = each((0, batch_operations), (batch_bytes / 4, 4), (batch_bytes + 1, 1))
  var batch = Batch<Int>()
  for _ in 0..2 {
    for item in 0..count - 1 { expect batch.add(size, item) is none }
    expect batch.add(size, count - 1) == List.filled_by(count, item => item)
  }

  expect batch.add(0, 7) is none
  expect batch.take_all() == [7]
}
