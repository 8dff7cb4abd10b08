// The blocks of a volume. They're only ever appended to its file, so a block that a snapshot uses
// is never written again.
import codec
import io
import sha256
import ./digests
import ./jobs

pub type Digest = digests.Digest

// Returns enough of a digest for a person to tell snapshots apart.
pub fn short_id(digest: Digest) -> Text { codec.hex(digest[..8]) }

// Where a block is, and the hash that vouches for it. Two blocks with one digest are the same
// block, wherever they are.
pub data Pointer { address: Size, size: Size, digest: Digest }

// The volume's bytes aren't the ones that were written.
pub data Damaged { problem: Text }

Damaged is Shown {
  fn text(self) -> Text { "the volume is damaged: {@problem}" }
}

// `end` is where the next block will go. `first_write` is where this store began to write, if it
// has.
pub type Store { pub readonly file: io.File, pub readonly end: Size, first_write: Size? = none }

pub fn Store.new(take file: io.File, end: Size) -> Store { Store { file, end } }

// Runs the jobs on all cores, and appends the bytes that each returns, in order. Returns where each
// job's bytes went, with its other result. They aren't durable until `sync`.
pub fn Store.append_each<T: Any, R: Copy + Owned, E: Copy>(
  edit self,
  all_jobs: [T],
  work: concurrent fn(Store, T) -> (List<u8>, R) fails E,
) -> List<(Size, R)> {
  @begin_writing()
  (end, results) = jobs.fold(
    all_jobs,
    (@end, List<(Size, R)>()),
    job => work(self, job),
    (edit total, take done) => {
      @file.write_at(total.0, done.0)
      address = total.0
      total.0 += done.0.size
      total.1.push((address, take done.1))
    },
  )

  @end = end
  results
}

// Adds a block, and returns its address.
pub fn Store.append(edit self, block: [u8]) -> Size {
  @append_each([block], (_, bytes) => (copy bytes, ()))[0].0
}

// Returns a block's bytes, for the caller to check against the pointer's digest.
pub fn Store.read_unchecked(self, pointer: Pointer) -> List<u8> {
  if pointer.address + pointer.size > @end { fail bad_block(pointer) }

  var block = List.filled(pointer.size, u8(0))
  if @file.read_at(pointer.address, edit block) < block.size { fail bad_block(pointer) }
  block
}

// Returns a block whose digest is the hash of all its bytes.
pub fn Store.read(self, pointer: Pointer) -> List<u8> {
  claim if succeeds { sha256.sha256(result) == pointer.digest }

  block = @read_unchecked(pointer)
  if sha256.sha256(block) != pointer.digest { fail bad_block(pointer) }
  block
}

pub fn Store.sync(edit self) {
  @begin_writing()
  @file.sync()
}

// Cuts off all that was appended. The store is then of no more use.
pub fn Store.discard(self) {
  if @first_write is some(start) { @file.resize(start) }
}

fn Store.begin_writing(edit self) {
  if @first_write is not none { return }

  // An earlier run may have left blocks that it didn't commit. If their sync had failed, writing
  // over them wouldn't reach the disk.
  if @file.size() > @end { @file.resize(@end) }
  @first_write = @end
}

pub fn bad_block(pointer: Pointer) -> Damaged {
  Damaged { problem: "the block at byte {pointer.address} isn't the one that was written" }
}
