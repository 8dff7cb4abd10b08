// SHA-256 of many blocks at once. With AVX-512 it hashes 16 side by side, one in each lane of a
// vector, which is twice as fast as the processor's SHA instructions are on one block at a time.
import sha256

pub type Digest = [u8; 32]

const lane_count = 16
const chunk_size = 64

// A step takes as long however many lanes are busy, and with fewer than this it doesn't pay.
const fewest_busy_lanes = 8

// One number for each lane.
type Row = [u32; lane_count]

type Chunk = [u8; chunk_size]

// Both give the same digests. Without AVX-512, the lanes can be several times slower.
pub type Method = singly | in_lanes

// Returns the digest of each block.
pub fn of_each(blocks: [[u8]], method: Method) -> List<Digest> {
  if method == :in_lanes and blocks.size >= fewest_busy_lanes {
    side_by_side(blocks)
  } else {
    one_by_one(blocks)
  }
}

// Times both methods on this processor, which takes about 0.1 ms. The wide instructions start
// slowly, so the lanes get several tries.
pub fn quickest_method() -> Method {
  var bytes = List.filled(1024, u8(0)), singly = forever, in_lanes = forever
  for tries in 1..=6 {
    singly = min(singly, time_taken(edit bytes, :singly))
    in_lanes = min(in_lanes, time_taken(edit bytes, :in_lanes))
    if tries > 1 and in_lanes <= singly { return :in_lanes }
  }

  :singly
}

// It keeps part of each digest in `bytes`, so that the work can't be left out.
fn time_taken(edit bytes: List<u8>, method: Method) -> Duration {
  start = Clock.monotonic()
  found = of_each(List.filled_by(lane_count, lane => bytes[lane..]), method)
  for lane, digest in found { bytes[lane] = digest[0] }
  Clock.monotonic() - start
}

fn one_by_one(blocks: [[u8]]) -> List<Digest> { blocks.map(block => sha256.sha256(block)) }

fn side_by_side(blocks: [[u8]]) -> List<Digest> {
  tested claim same as one_by_one

  var digests = List.filled(blocks.size, [u8(0); 32])

  // The longest go first, so that the lanes run out of work together. One that would go on long
  // after the rest had ended is hashed by itself.
  var waiting = List.filled_by(blocks.size, index => index)
  waiting.sort_by_int(index => chunk_count(blocks[index]))
  var chunks_left = blocks.sum(chunk_count)
  while waiting.last() is some(longest)
      and chunk_count(blocks[longest]) * fewest_busy_lanes > chunks_left {
    digests[longest] = sha256.sha256(blocks[longest])
    chunks_left -= chunk_count(blocks[longest])
    _ = waiting.pop()
  }

  hash_in_lanes(blocks, edit waiting, edit digests)
  digests
}

// A block is padded with a 1 bit, zeros, and 8 bytes that give its size.
fn chunk_count(block: [u8]) -> Int { (block.size + 9).ceil_div(chunk_size) }

// Each lane takes the last of the `waiting` blocks whenever it's free.
simd fn hash_in_lanes(blocks: [[u8]], edit waiting: List<Int>, edit digests: [Digest]) {
  var state = [[u32(0); lane_count]; 8], chunks = [[u8(0); chunk_size]; lane_count]

  // For each lane: its block or -1, how far it has read, and where the block's padding ends.
  var current = [-1; lane_count], done = [0; lane_count], end = [0; lane_count]
  loop {
    var is_any_busy = false
    for lane in 0..lane_count {
      if done[lane] == end[lane] {
        if current[lane] >= 0 {
          for word in 0..8 {
            digests[current[lane]].store_be32(4 * word, state[word][lane])
          }
        }

        current[lane] = waiting.pop() else -1
        if current[lane] < 0 { continue }
        for word in 0..8 { state[word][lane] = initial_state[word] }
        (done[lane], end[lane]) = (0, chunk_size * chunk_count(blocks[current[lane]]))
      }

      load_chunk(edit chunks[lane], blocks[current[lane]], done[lane])
      done[lane] += chunk_size
      is_any_busy = true
    }

    if not is_any_busy { return }
    compress(edit state, chunks)
  }
}

// Copies the chunk at this offset of the padded block.
inline fn load_chunk(edit chunk: Chunk, block: [u8], at: Int) {
  rest = block.size - at
  if rest >= chunk_size { return chunk.copy_from(block[at..at + chunk_size]) }

  chunk.fill(0)
  if rest >= 0 {
    chunk[..rest].copy_from(block[at..])
    chunk[rest] = 0x80
  }

  if rest + 9 <= chunk_size { chunk.store_be64(chunk_size - 8, u64(block.size) * 8) }
}

// The compression function of FIPS 180-4, section 6.2.2, in every lane. In place of moving its
// eight variables along in each round, it moves their names.
inline fn compress(edit state: [Row; 8], chunks: [Chunk; lane_count]) {
  var schedule = [[u32(0); lane_count]; 16]
  for lane in 0..lane_count {
    for word in 0..16 { schedule[lane][word] = chunks[lane].load_be32(4 * word) }
  }

  // Four shuffles transpose it, from a row for each lane to a row for each word.
  schedule = shuffled(shuffled(shuffled(shuffled(schedule))))

  var rows = copy state
  for round in 0..64 {
    if round >= 16 {
      for lane in 0..lane_count {
        schedule[round % 16][lane] = schedule[round % 16][lane]
          +% small_sigma(schedule[(round + 1) % 16][lane], 7, 18, 3)
          +% schedule[(round + 9) % 16][lane]
          +% small_sigma(schedule[(round + 14) % 16][lane], 17, 19, 10)
      }
    }

    for lane in 0..lane_count {
      a = rows[(64 - round) % 8][lane]
      b = rows[(65 - round) % 8][lane]
      c = rows[(66 - round) % 8][lane]
      d = rows[(67 - round) % 8][lane]
      e = rows[(68 - round) % 8][lane]
      f = rows[(69 - round) % 8][lane]
      g = rows[(70 - round) % 8][lane]
      h = rows[(71 - round) % 8][lane]
      choice = (e & f) ^ (~e & g)
      majority = (a & b) ^ (a & c) ^ (b & c)
      sum = h
        +% round_constants[round]
        +% schedule[round % 16][lane]
        +% choice
        +% sigma(e, 6, 11, 25)
      rows[(67 - round) % 8][lane] = d +% sum
      rows[(71 - round) % 8][lane] = sum +% sigma(a, 2, 13, 22) +% majority
    }
  }

  for word in 0..8 {
    for lane in 0..lane_count { state[word][lane] = state[word][lane] +% rows[word][lane] }
  }
}

type Shift = Int where 0 <= it < 32

inline fn sigma(word: u32, first: Shift, second: Shift, third: Shift) -> u32 {
  word.rotate_right(first) ^ word.rotate_right(second) ^ word.rotate_right(third)
}

inline fn small_sigma(word: u32, first: Shift, second: Shift, shift: Shift) -> u32 {
  word.rotate_right(first) ^ word.rotate_right(second) ^ (word >> shift)
}

// Interleaves the first half of the numbers with the second, as in shuffling cards.
inline fn shuffled(rows: [Row; 16]) -> [Row; 16] {
  var out = [[u32(0); lane_count]; 16]
  for row in 0..16 {
    for lane in 0..lane_count {
      out[row][lane] = if lane % 2 == 0 {
        rows[row / 2][row % 2 * 8 + lane / 2]
      } else {
        rows[row / 2 + 8][row % 2 * 8 + lane / 2]
      }
    }
  }

  out
}

const initial_state: [u32; 8] = [
  0x6a09e667, 0xbb67ae85, 0x3c6ef372, 0xa54ff53a, 0x510e527f, 0x9b05688c, 0x1f83d9ab, 0x5be0cd19,
]

const round_constants: [u32; 64] = [
  0x428a2f98, 0x71374491, 0xb5c0fbcf, 0xe9b5dba5, 0x3956c25b, 0x59f111f1, 0x923f82a4, 0xab1c5ed5,
  0xd807aa98, 0x12835b01, 0x243185be, 0x550c7dc3, 0x72be5d74, 0x80deb1fe, 0x9bdc06a7, 0xc19bf174,
  0xe49b69c1, 0xefbe4786, 0x0fc19dc6, 0x240ca1cc, 0x2de92c6f, 0x4a7484aa, 0x5cb0a9dc, 0x76f988da,
  0x983e5152, 0xa831c66d, 0xb00327c8, 0xbf597fc7, 0xc6e00bf3, 0xd5a79147, 0x06ca6351, 0x14292967,
  0x27b70a85, 0x2e1b2138, 0x4d2c6dfc, 0x53380d13, 0x650a7354, 0x766a0abb, 0x81c2c92e, 0x92722c85,
  0xa2bfe8a1, 0xa81a664b, 0xc24b8b70, 0xc76c51a3, 0xd192e819, 0xd6990624, 0xf40e3585, 0x106aa070,
  0x19a4c116, 0x1e376c08, 0x2748774c, 0x34b0bcb5, 0x391c0cb3, 0x4ed8aa4a, 0x5b9cca4f, 0x682e6ff3,
  0x748f82ee, 0x78a5636f, 0x84c87814, 0x8cc70208, 0x90befffa, 0xa4506ceb, 0xbef9a3f7, 0xc67178f2,
]

test "blocks of every size up to three chunks, and one far longer" {
  bytes = List.filled_by(10_000, at => u8.wrap(at * at + at / 256))
  var blocks = List.filled_by(3 * chunk_size, size => bytes[size..2 * size])
  blocks.push(bytes)
  expect side_by_side(blocks) == one_by_one(blocks)
  expect of_each(blocks, each(Method.all)) == one_by_one(blocks)
}

test "any blocks" (pieces: List<List<u8>>, copies: u8) {
  blocks = pieces.map(piece => piece[..]).repeat(copies % 8)
  expect side_by_side(blocks) == one_by_one(blocks)
}
