// The blocks of a volume. They're only ever appended to its file, so a block that a snapshot uses
// is never written again.
import codec
import io
import sha256

// Appended blocks are written out in batches of about this many bytes.
const batch_size = 1 << 18

pub type Digest = [u8; 32]

// Returns enough of a digest for a person to tell snapshots apart.
pub fn short_id(digest: Digest) -> Text { codec.hex(digest[..8]) }

// Where a block is, and the hash that vouches for it. Two blocks with one digest are the same
// block, wherever they are.
pub data Pointer { address: Size, size: Size, digest: Digest }

// The volume's bytes aren't the ones that were written.
pub data Damaged { problem: Text }

Damaged is Shown {
  fn text(self) -> Text { "the volume is damaged: {@problem}" }
}

// `unwritten` holds the appended bytes that belong at `written`. `first_write` is where this store
// began to write, if it has.
pub type Store {
  pub readonly file: io.File,
  written: Size,
  unwritten: List<u8> = [],
  first_write: Size? = none,
}

// Returns a store whose next block will go at `end`.
pub fn Store.new(take file: io.File, end: Size) -> Store { Store { file, written: end } }

pub fn Store.end(self) -> Size { @written + @unwritten.size }

// Adds a block, and returns its address. It isn't durable until `sync`.
pub fn Store.append(edit self, block: [u8]) -> Size {
  address = @end()
  @unwritten.extend(block)
  if @unwritten.size >= batch_size { @flush() }
  address
}

// Returns a block's bytes, for the caller to check against the pointer's digest.
pub fn Store.read_unchecked(self, pointer: Pointer) -> List<u8> {
  if pointer.address + pointer.size > @end() { fail bad_block(pointer) }
  if pointer.address >= @written {
    start = pointer.address - @written
    return copy @unwritten[start..start + pointer.size]
  }

  var block = List.filled(pointer.size, u8(0))
  if @file.read_at(pointer.address, edit block) < block.size { fail bad_block(pointer) }
  block
}

// Returns a block whose digest is the hash of all its bytes.
pub fn Store.read(self, pointer: Pointer) -> List<u8> {
  claim if succeeds { sha256.sha256(result) == pointer.digest }

  block = @read_unchecked(pointer)
  if sha256.sha256(block) != pointer.digest { fail bad_block(pointer) }
  block
}

pub fn Store.sync(edit self) {
  @flush()
  @file.sync()
}

// Cuts off all that was appended. The store is then of no more use.
pub fn Store.discard(self) {
  if @first_write is some(start) { @file.resize(start) }
}

fn Store.flush(edit self) {
  if @first_write is none {
    // An earlier run may have left blocks that it didn't commit. If their sync had failed, writing
    // over them wouldn't reach the disk.
    if @file.size() > @written { @file.resize(@written) }
    @first_write = @written
  }

  @file.write_at(@written, @unwritten)
  @written = @end()
  @unwritten.clear()
}

pub fn bad_block(pointer: Pointer) -> Damaged {
  Damaged { problem: "the block at byte {pointer.address} isn't the one that was written" }
}
