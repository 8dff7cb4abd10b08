// SHA-256 of many blocks at once. With AVX-512 it hashes 16 side by side, one in each lane of a
// vector, which is twice as fast as the processor's SHA instructions are on one block at a time.
part proofs/digests

import sha256
import ./fips
import ./lanes { Chunk, Row, chunk_size, compress, lane_count, lane_of }

must only panic explicitly

pub type Digest = [u8; 32]

// A step takes as long however many lanes are busy, and with fewer than this it doesn't pay.
const fewest_busy_lanes = 8

// Both give the same digests. Without AVX-512, the lanes can be several times slower.
pub type Method = singly | in_lanes

// Whether this is the block's SHA-256, by std's definition of that or by the one in fips.stet.
pub spec fn is_sha256(digest: Digest, block: [u8]) -> Bool {
  opaque

  digest == sha256.sha256_of(block) or fips.is_digest(digest, block)
}

// Returns the digest of each block.
pub fn of_each(blocks: [[u8]], method: Method) -> List<Digest> {
  claim result.size == blocks.size
  claim every at in 0..blocks.size { is_sha256(result[at], blocks[at]) }

  if method == :in_lanes and blocks.size >= fewest_busy_lanes {
    side_by_side(blocks)
  } else {
    one_by_one(blocks)
  }
}

// Times both methods on this processor, which takes about 0.1 ms. The wide instructions start
// slowly, so the lanes get several tries.
pub fn quickest_method() -> Method {
  var bytes = List.filled(1024, u8(0)), singly = forever, in_lanes = forever
  for tries in 1..=6 {
    singly = min(singly, time_taken(edit bytes, :singly))
    in_lanes = min(in_lanes, time_taken(edit bytes, :in_lanes))
    if tries > 1 and in_lanes <= singly { return :in_lanes }
  }

  :singly
}

// It keeps part of each digest in `bytes`, so that the work can't be left out.
fn time_taken(edit bytes: List<u8>, method: Method) -> Duration {
  require bytes.size >= 16

  start = Clock.monotonic()
  found = of_each(List.filled_by(lane_count, lane => bytes[lane..]), method)
  for lane, digest in found { bytes[lane] = digest[0] }
  Clock.monotonic() - start
}

fn one_by_one(blocks: [[u8]]) -> List<Digest> { blocks.map(block => of_one(block)) }

pub fn of_one(block: [u8]) -> Digest {
  claim is_sha256(result, block)

  sha256.sha256(block)
}

fn side_by_side(blocks: [[u8]]) -> List<Digest> {
  claim result.size == blocks.size
  claim every at in 0..blocks.size { is_sha256(result[at], blocks[at]) }

  var digests = List.filled(blocks.size, [u8(0); 32])

  // The longest go first, so that the lanes run out of work together. One that would go on long
  // after the rest had ended is hashed by itself.
  var waiting = List.filled_by(blocks.size, index => Size(index))
  waiting.sort_by_int(index => chunk_count(blocks[index]))
  var chunks_left: i128 = 0
  for block in blocks { chunks_left += chunk_count(block) }
  while waiting.last() is some(longest)
      and chunk_count(blocks[longest]) * fewest_busy_lanes > chunks_left {
    digests[longest] = of_one(blocks[longest])
    chunks_left -= chunk_count(blocks[longest])
    _ = waiting.pop()
  }

  hash_in_lanes(blocks, edit waiting, edit digests)
  digests
}

// A block is padded with a 1 bit, zeros, and 8 bytes that give its size.
fn chunk_count(block: [u8]) -> Int { (block.size + 9).ceil_div(chunk_size) }

// Whether a lane has hashed the first `done` bytes of the padded block.
spec fn has_hashed(hash: [u32; 8], block: [u8], done: Int) -> Bool {
  opaque

  done % 64 == 0
    and 0 <= done <= fips.padded(block).size
    and hash == fips.hash_after(fips.padded(block), done / 64)
}

// Whether it will have, once it has hashed this chunk.
spec fn is_loaded(hash: [u32; 8], chunk: Chunk, block: [u8], done: Int) -> Bool {
  has_hashed(fips.compressed(hash, chunk), block, done)
}

// Each lane takes the last of the `waiting` blocks whenever it's free.
simd fn hash_in_lanes(blocks: [[u8]], edit waiting: List<Size>, edit digests: [Digest]) {
  proved require digests.size == blocks.size and every index in waiting { index < blocks.size }
  proved require every at in 0..blocks.size {
    is_sha256(digests[at], blocks[at]) or waiting.has(at)
  }

  claim every at in 0..blocks.size { is_sha256(digests[at], blocks[at]) }

  var state = [[u32(0); lane_count]; 8], chunks = [[u8(0); chunk_size]; lane_count]

  // For each lane: its block or -1, how far it has read, and where the block's padding ends.
  var current = [-1; lane_count], done = [0; lane_count], end = [0; lane_count]
  loop {
    invariant every at in 0..blocks.size {
      is_sha256(digests[at], blocks[at]) or waiting.has(at) or current.has(at)
    }

    invariant every k in 0..lane_count {
      if current[k] < 0 {
        done[k] == end[k]
      } else {
        current[k] < blocks.size
          and end[k] == fips.padded(blocks[current[k]]).size
          and has_hashed(lane_of(state, k, 0), blocks[current[k]], done[k])
      }
    }

    invariant every index in waiting { index < blocks.size }

    var is_any_busy = false
    for lane in 0..lane_count {
      invariant every at in 0..blocks.size {
        is_sha256(digests[at], blocks[at]) or waiting.has(at) or current.has(at)
      }

      invariant every index in waiting { index < blocks.size }
      invariant is_any_busy or lane == 0 or waiting.is_empty()
      invariant every k in 0..lane_count {
        if current[k] < 0 {
          done[k] == end[k]
        } else {
          current[k] < blocks.size
            and end[k] == fips.padded(blocks[current[k]]).size
            and if k < lane {
              is_any_busy
                and is_loaded(lane_of(state, k, 0), chunks[k], blocks[current[k]], done[k])
            } else {
              has_hashed(lane_of(state, k, 0), blocks[current[k]], done[k])
            }
        }
      }

      if done[lane] == end[lane] {
        if current[lane] >= 0 {
          digests[current[lane]] = digest_in(state, lane)
          proof is_finished(lane_of(state, lane, 0), blocks[current[lane]], digests[current[lane]])
        }

        current[lane] = waiting.pop().map(next => Int(next)) else -1
        if current[lane] < 0 { continue }
        restart(edit state, lane)
        (done[lane], end[lane]) = (0, chunk_size * chunk_count(blocks[current[lane]]))
        prove has_hashed(lane_of(state, lane, 0), blocks[current[lane]], 0)
      }

      proof has_room(lane_of(state, lane, 0), blocks[current[lane]], done[lane])
      load_chunk(edit chunks[lane], blocks[current[lane]], done[lane])
      proof advances(lane_of(state, lane, 0), chunks[lane], blocks[current[lane]], done[lane])
      done[lane] += chunk_size
      is_any_busy = true
    }

    if not is_any_busy { return }
    compress(edit state, chunks)
  }
}

inline fn restart(edit state: [Row; 8], lane: Int) {
  proved require 0 <= lane < lane_count
  claim lane_of(state, lane, 0) == fips.initial_hash
  claim every other in 0..lane_count {
    other == lane or lane_of(state, other, 0) == lane_of(old state, other, 0)
  }

  for word in 0..8 { state[word][lane] = initial_state[word] }
}

inline fn digest_in(state: [Row; 8], lane: Int) -> Digest {
  proved require 0 <= lane < lane_count
  claim every word in 0..8 { result.load_be32(4 * word) == lane_of(state, lane, 0)[word] }

  var digest = [u8(0); 32]
  for word in 0..8 { digest.store_be32(4 * word, state[word][lane]) }

  digest
}

// Copies the chunk at this offset of the padded block.
inline fn load_chunk(edit chunk: Chunk, block: [u8], at: Int) {
  proved require at % 64 == 0 and 0 <= at < fips.padded(block).size
  claim chunk == fips.padded(block)[at..at + 64]

  rest = block.size - at
  if rest >= chunk_size { return chunk.copy_from(block[at..at + chunk_size]) }

  chunk.fill(0)
  if rest >= 0 {
    chunk[..rest].copy_from(block[at..])
    chunk[rest] = 0x80
  }

  if rest + 9 <= chunk_size { chunk.store_be64(chunk_size - 8, u64(block.size) * 8) }
}

const initial_state: [u32; 8] = [
  0x6a09e667, 0xbb67ae85, 0x3c6ef372, 0xa54ff53a, 0x510e527f, 0x9b05688c, 0x1f83d9ab, 0x5be0cd19,
]
