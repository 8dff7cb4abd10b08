// The blocks of a volume. They're only ever appended to its file, so a block that a snapshot uses
// is never written again.
import codec
import cursor
import io
import system { FileId }
import tasks
import ./digests
import ./jobs

must only panic explicitly

// An early sync is worth starting once this many bytes have been appended.
const early_sync_bytes = 1 << 18

pub type Digest = digests.Digest

// Returns enough of a digest for a person to tell snapshots apart.
pub fn short_id(digest: Digest) -> Text { codec.hex(digest[..8]) }

pub fn read_digest(edit input: cursor.Cursor) -> Digest {
  var digest = [u8(0); 32]
  digest.copy_from(input.bytes(32))
  digest
}

// Adds two counts of what's really in a file or in memory.
pub inline fn plus(first: Size, second: Size) -> Size {
  Size.of(first + second) else panic("no file holds 2^56 bytes")
}

// Where a block is, and the hash that vouches for it. Two blocks with one digest are the same
// block, wherever they are.
pub data Pointer { address: Size, size: Size, digest: Digest }

pub fn Pointer.moved_by(self, distance: Size) -> Pointer {
  Pointer { ..self, address: plus(@address, distance) }
}

// The volume's bytes aren't the ones that were written.
pub data Damaged { problem: Text }

Damaged is Shown {
  fn text(self) -> Text { "the volume is damaged: {@problem}" }
}

// - `start`: where the blocks ended when the store was opened. Nothing before that is ever changed.
// - `end`: where the next block will go.
// - `hashing`: the quicker way to hash blocks, once there has been enough work to find that out.
// - `last_wake`: what `end` was when `has_grown` was last woken.
pub type Store {
  pub readonly file: io.File,
  pub readonly start: Size,
  pub readonly end: Size,
  hashing: digests.Method? = none,
  is_writing: Bool = false,
  has_grown: tasks.Notify,
  last_wake: Size,
}
  claim @start <= @end
  claim every method { @start == old @start and @end >= old @end }

pub fn Store.new(take file: io.File, end: Size) -> Store {
  claim result.start == end

  Store { file, start: end, end, has_grown: tasks.Notify.new(), last_wake: end }
}

pub fn Store.method(self) -> digests.Method { @hashing else :singly }

// Says that this many jobs are about to read or write blocks.
pub fn Store.prepare_for(edit self, job_count: Int) {
  if job_count > 1 and @hashing is none { @hashing = digests.quickest_method() }
}

// Gets the disk to write a store's blocks while more are being made, so that `Store.sync` has
// little left to wait for.
pub type EarlySync { file: FileId, has_grown: tasks.Notify }

pub fn Store.early_sync(self) -> EarlySync {
  EarlySync { file: @file.handle.id(), has_grown: @has_grown }
}

// Runs until it's canceled, but never leaves a sync under way. If one fails, so does every later
// write and sync of the file, so it's those that report it.
pub fn EarlySync.run(self) {
  while @has_grown.wait() is :woke {
    _ = tasks.uncanceled(forever, () => Disk.sync_yielding(@file, false))
  }
}

// Runs the jobs on all cores, and appends the bytes that each returns, in order. Returns where each
// job's bytes went, with its other result. They aren't durable until `sync`.
pub fn Store.append_each<T: Any, R: Copy + Owned, E: Copy>(
  edit self,
  all_jobs: [T],
  work: concurrent fn(Store, T) -> (List<u8>, R) fails E,
) -> List<(Size, R)> {
  @prepare_for(all_jobs.size)
  @begin_writing()
  (size, results) = jobs.fold(
    all_jobs,
    (Size(0), List<(Size, R)>()),
    job => work(self, job),
    (edit total, take done) => {
      address = @write(total.0, done.0)
      total.0 = plus(total.0, done.0.size)
      total.1.push((address, take done.1))
    },
  )

  @end = plus(@end, size)
  if @end - @last_wake >= early_sync_bytes {
    @last_wake = @end
    @has_grown.wake_all()
    _ = tasks.sleep(0s)
  }

  results
}

// Writes the bytes this far past the end, and returns their address.
fn Store.write(self, distance: Size, bytes: [u8]) -> Size {
  claim before io.File.write_at(_, address, _) { address >= @end }

  place = plus(@end, distance)
  @file.write_at(place, bytes)
  place
}

// Blocks that were read together. Block `i` is `bytes[bounds[i]..bounds[i + 1]]`.
pub type Blocks { bytes: List<u8>, bounds: List<Size> }
  claim @bounds.size > 0
  claim every at in 0..@bounds.size { @bounds[at] <= @bytes.size }
  claim every at in 1..@bounds.size { @bounds[at - 1] <= @bounds[at] }

pub fn Blocks.count(self) -> Int { @bounds.size - 1 }

pub fn Blocks.byte_count(self) -> Size { @bytes.size }

pub fn Blocks.block(self, index: Int) -> [u8] {
  require 0 <= index < @count()

  @bytes[@bounds[index]..@bounds[index + 1]]
}

pub fn Blocks.of(blocks: [[u8]]) -> Blocks {
  claim result.count() == blocks.size
  claim every at in 0..blocks.size { result.block(at) == blocks[at] }

  var joined = Blocks { bytes: [], bounds: [0] }
  for block in blocks {
    joined.bytes.extend(block)
    joined.bounds.push(joined.bytes.size)
  }

  joined
}

// Returns blocks whose digests are the hashes of all their bytes.
pub fn Store.read_each(self, pointers: [Pointer]) -> Blocks {
  claim if succeeds {
    result.count() == pointers.size
      and every at in 0..pointers.size { digests.is_sha256(pointers[at].digest, result.block(at)) }
  }

  blocks = @read_unchecked(pointers)
  found = digests.of_each(List.filled_by(pointers.size, at => blocks.block(at)), @method())
  for at, pointer in pointers {
    if found[at] != pointer.digest { fail bad_block(pointer) }
  }

  blocks
}

// Returns blocks for the caller to check against the pointers' digests. Those that lie one after
// another take one read.
pub fn Store.read_unchecked(self, pointers: [Pointer]) -> Blocks {
  claim if succeeds { result.count() == pointers.size }

  var bounds: List<Size> = [0], total: Size = 0
  for pointer in pointers {
    if pointer.address + pointer.size > @end { fail bad_block(pointer) }
    total = plus(total, pointer.size)
    bounds.push(total)
  }

  var bytes = List.filled(total, u8(0)), first = 0
  for at, pointer in pointers {
    if pointers.get(at + 1)?.address == pointer.address + pointer.size { continue }

    (start, end) = (bounds[first], bounds[at + 1])
    reached = start + @file.read_at(pointers[first].address, edit bytes[start..end])
    if reached < end {
      fail bad_block(pointers[bounds.partition_point(bound => bound <= reached) - 1])
    }

    first = at + 1
  }

  Blocks { bytes, bounds }
}

pub fn Store.sync(edit self) {
  claim if succeeds { io.File.sync returned _ }

  @begin_writing()
  @file.sync()
}

// Cuts off all that was appended. The store is then of no more use.
pub fn Store.discard(self) {
  if @is_writing { @cut_back() }
}

fn Store.begin_writing(edit self) {
  if @is_writing { return }

  // An earlier run may have left blocks that it didn't commit. If their sync had failed, writing
  // over them wouldn't reach the disk.
  if @file.size() > @start { @cut_back() }
  @is_writing = true
}

fn Store.cut_back(self) {
  claim before io.File.resize(_, size) { size == @start }

  @file.resize(@start)
}

pub fn bad_block(pointer: Pointer) -> Damaged {
  Damaged { problem: "the block at byte {pointer.address} isn't the one that was written" }
}
