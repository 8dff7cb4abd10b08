// SHA-256 of many blocks at once. With AVX-512 it hashes 16 side by side, one in each lane of a
// vector, which is twice as fast as the processor's SHA instructions are on one block at a time.
import sha256
import ./lanes { Chunk, chunk_size, compress, lane_count }

pub type Digest = [u8; 32]

// A step takes as long however many lanes are busy, and with fewer than this it doesn't pay.
const fewest_busy_lanes = 8

// Both give the same digests. Without AVX-512, the lanes can be several times slower.
pub type Method = singly | in_lanes

// Returns the digest of each block.
pub fn of_each(blocks: [[u8]], method: Method) -> List<Digest> {
  if method == :in_lanes and blocks.size >= fewest_busy_lanes {
    side_by_side(blocks)
  } else {
    one_by_one(blocks)
  }
}

// Times both methods on this processor, which takes about 0.1 ms. The wide instructions start
// slowly, so the lanes get several tries.
pub fn quickest_method() -> Method {
  var bytes = List.filled(1024, u8(0)), singly = forever, in_lanes = forever
  for tries in 1..=6 {
    singly = min(singly, time_taken(edit bytes, :singly))
    in_lanes = min(in_lanes, time_taken(edit bytes, :in_lanes))
    if tries > 1 and in_lanes <= singly { return :in_lanes }
  }

  :singly
}

// It keeps part of each digest in `bytes`, so that the work can't be left out.
fn time_taken(edit bytes: List<u8>, method: Method) -> Duration {
  start = Clock.monotonic()
  found = of_each(List.filled_by(lane_count, lane => bytes[lane..]), method)
  for lane, digest in found { bytes[lane] = digest[0] }
  Clock.monotonic() - start
}

fn one_by_one(blocks: [[u8]]) -> List<Digest> { blocks.map(block => sha256.sha256(block)) }

fn side_by_side(blocks: [[u8]]) -> List<Digest> {
  tested claim same as one_by_one

  var digests = List.filled(blocks.size, [u8(0); 32])

  // The longest go first, so that the lanes run out of work together. One that would go on long
  // after the rest had ended is hashed by itself.
  var waiting = List.filled_by(blocks.size, index => index)
  waiting.sort_by_int(index => chunk_count(blocks[index]))
  var chunks_left = blocks.sum(chunk_count)
  while waiting.last() is some(longest)
      and chunk_count(blocks[longest]) * fewest_busy_lanes > chunks_left {
    digests[longest] = sha256.sha256(blocks[longest])
    chunks_left -= chunk_count(blocks[longest])
    _ = waiting.pop()
  }

  hash_in_lanes(blocks, edit waiting, edit digests)
  digests
}

// A block is padded with a 1 bit, zeros, and 8 bytes that give its size.
fn chunk_count(block: [u8]) -> Int { (block.size + 9).ceil_div(chunk_size) }

// Each lane takes the last of the `waiting` blocks whenever it's free.
simd fn hash_in_lanes(blocks: [[u8]], edit waiting: List<Int>, edit digests: [Digest]) {
  var state = [[u32(0); lane_count]; 8], chunks = [[u8(0); chunk_size]; lane_count]

  // For each lane: its block or -1, how far it has read, and where the block's padding ends.
  var current = [-1; lane_count], done = [0; lane_count], end = [0; lane_count]
  loop {
    var is_any_busy = false
    for lane in 0..lane_count {
      if done[lane] == end[lane] {
        if current[lane] >= 0 {
          for word in 0..8 {
            digests[current[lane]].store_be32(4 * word, state[word][lane])
          }
        }

        current[lane] = waiting.pop() else -1
        if current[lane] < 0 { continue }
        for word in 0..8 { state[word][lane] = initial_state[word] }
        (done[lane], end[lane]) = (0, chunk_size * chunk_count(blocks[current[lane]]))
      }

      load_chunk(edit chunks[lane], blocks[current[lane]], done[lane])
      done[lane] += chunk_size
      is_any_busy = true
    }

    if not is_any_busy { return }
    compress(edit state, chunks)
  }
}

// Copies the chunk at this offset of the padded block.
inline fn load_chunk(edit chunk: Chunk, block: [u8], at: Int) {
  rest = block.size - at
  if rest >= chunk_size { return chunk.copy_from(block[at..at + chunk_size]) }

  chunk.fill(0)
  if rest >= 0 {
    chunk[..rest].copy_from(block[at..])
    chunk[rest] = 0x80
  }

  if rest + 9 <= chunk_size { chunk.store_be64(chunk_size - 8, u64(block.size) * 8) }
}

const initial_state: [u32; 8] = [
  0x6a09e667, 0xbb67ae85, 0x3c6ef372, 0xa54ff53a, 0x510e527f, 0x9b05688c, 0x1f83d9ab, 0x5be0cd19,
]

test "blocks of every size up to three chunks, and one far longer" {
  bytes = List.filled_by(10_000, at => u8.wrap(at * at + at / 256))
  var blocks = List.filled_by(3 * chunk_size, size => bytes[size..2 * size])
  blocks.push(bytes)
  expect side_by_side(blocks) == one_by_one(blocks)
  expect of_each(blocks, each(Method.all)) == one_by_one(blocks)
}

test "any blocks" (pieces: List<List<u8>>, copies: u8) {
  blocks = pieces.map(piece => piece[..]).repeat(copies % 8)
  expect side_by_side(blocks) == one_by_one(blocks)
}
