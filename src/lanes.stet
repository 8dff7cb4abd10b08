// SHA-256's compression function on 16 chunks side by side, one in each lane of a vector.
import ./fips

must only panic explicitly

pub const lane_count = 16
pub const chunk_size = 64

// One number for each lane.
pub type Row = [u32; lane_count]

pub type Chunk = [u8; chunk_size]

// One lane's eight variables, whose names have moved along for this many rounds.
pub spec fn lane_of(rows: [Row; 8], lane: Int, rounds: Int) -> [u32; 8] {
  require 0 <= lane < lane_count, 0 <= rounds <= 64

  [
    rows[(64 - rounds) % 8][lane],
    rows[(65 - rounds) % 8][lane],
    rows[(66 - rounds) % 8][lane],
    rows[(67 - rounds) % 8][lane],
    rows[(68 - rounds) % 8][lane],
    rows[(69 - rounds) % 8][lane],
    rows[(70 - rounds) % 8][lane],
    rows[(71 - rounds) % 8][lane],
  ]
}

// Whether `schedule` has the last 16 of each chunk's first `count` words, in a ring.
spec fn has_words(schedule: [Row; 16], chunks: [Chunk; lane_count], count: Int) -> Bool {
  require count >= 16

  every lane in 0..lane_count {
    every t in count - 16..count { schedule[t % 16][lane] == fips.schedule(chunks[lane], t) }
  }
}

// The compression function of FIPS 180-4, section 6.2.2, in every lane.
pub inline fn compress(edit state: [Row; 8], chunks: [Chunk; lane_count]) {
  claim every lane in 0..lane_count {
    lane_of(state, lane, 0) == fips.compressed(lane_of(old state, lane, 0), chunks[lane])
  }

  var schedule = first_words(chunks), rows = copy state
  for round in 0..64 {
    invariant has_words(schedule, chunks, max(round, 16))
    invariant every lane in 0..lane_count {
      lane_of(rows, lane, round) == fips.variables(lane_of(state, lane, 0), chunks[lane], round)
    }

    if round >= 16 {
      spec before = schedule
      add_word(edit schedule, round)
      proof word_is_added(before, schedule, chunks, round)
    }

    run_round(edit rows, round, schedule[round % 16])
  }

  add_rows(edit state, rows)
}

inline fn add_rows(edit state: [Row; 8], rows: [Row; 8]) {
  claim every word in 0..8 {
    every lane in 0..lane_count {
      state[word][lane] == (old state)[word][lane] +% rows[word][lane]
    }
  }

  for word in 0..8 {
    for lane in 0..lane_count { state[word][lane] = state[word][lane] +% rows[word][lane] }
  }
}

inline fn first_words(chunks: [Chunk; lane_count]) -> [Row; 16] {
  claim has_words(result, chunks, 16)

  var words = [[u32(0); lane_count]; 16]
  for lane in 0..lane_count {
    for word in 0..16 { words[lane][word] = chunks[lane].load_be32(4 * word) }
  }

  // Four shuffles transpose it, from a row for each lane to a row for each word.
  shuffled(shuffled(shuffled(shuffled(words))))
}

// Whether the first `lanes` have this round's word in place of their oldest, and all else is kept.
spec fn has_next_word(before: [Row; 16], after: [Row; 16], round: Int, lanes: Int) -> Bool {
  require round >= 16, 0 <= lanes <= lane_count

  every row in 0..16 {
    every lane in 0..lane_count {
      after[row][lane]
        == if row == round % 16 and lane < lanes {
          fips.next_word(
            before[(round + 14) % 16][lane],
            before[(round + 9) % 16][lane],
            before[(round + 1) % 16][lane],
            before[row][lane],
          )
        } else {
          before[row][lane]
        }
    }
  }
}

proof fn word_is_added(
  before: [Row; 16],
  after: [Row; 16],
  chunks: [Chunk; lane_count],
  round: Int,
) {
  require round >= 16,
    has_words(before, chunks, round),
    has_next_word(before, after, round, lane_count)
  claim has_words(after, chunks, round + 1)
}

inline fn add_word(edit schedule: [Row; 16], round: Int) {
  proved require 16 <= round < 64
  claim has_next_word(old schedule, schedule, round, lane_count)

  for lane in 0..lane_count {
    schedule[round % 16][lane] = next_word(
      schedule[(round + 14) % 16][lane],
      schedule[(round + 9) % 16][lane],
      schedule[(round + 1) % 16][lane],
      schedule[round % 16][lane],
    )
  }
}

inline fn next_word(back2: u32, back7: u32, back15: u32, back16: u32) -> u32 {
  claim result == fips.next_word(back2, back7, back15, back16)

  back16 +% small_sigma(back15, 7, 18, 3) +% back7 +% small_sigma(back2, 17, 19, 10)
}

// In place of moving its eight variables along, it moves their names.
inline fn run_round(edit rows: [Row; 8], round: Int, words: Row) {
  proved require 0 <= round < 64
  claim every lane in 0..lane_count {
    lane_of(rows, lane, round + 1)
      == fips.after_round(lane_of(old rows, lane, round), fips.constants[round], words[lane])
  }

  for lane in 0..lane_count {
    invariant every row in 0..8 {
      every other in 0..lane_count {
        if other >= lane or (row != (67 - round) % 8 and row != (71 - round) % 8) {
          rows[row][other] == (old rows)[row][other]
        }
      }
    }

    invariant every other in 0..lane {
      (rows[(71 - round) % 8][other], rows[(67 - round) % 8][other])
        == new_variables(lane_of(old rows, other, round), round_constants[round], words[other])
    }

    variables = [
      rows[(64 - round) % 8][lane],
      rows[(65 - round) % 8][lane],
      rows[(66 - round) % 8][lane],
      rows[(67 - round) % 8][lane],
      rows[(68 - round) % 8][lane],
      rows[(69 - round) % 8][lane],
      rows[(70 - round) % 8][lane],
      rows[(71 - round) % 8][lane],
    ]

    prove variables == lane_of(old rows, lane, round)
    (a, e) = new_variables(variables, round_constants[round], words[lane])
    rows[(67 - round) % 8][lane] = e
    rows[(71 - round) % 8][lane] = a
  }
}

// Returns the next `a` and `e`.
inline fn new_variables(v: [u32; 8], constant: u32, word: u32) -> (u32, u32) {
  claim fips.after_round(v, constant, word)
    == [result.0, v[0], v[1], v[2], result.1, v[4], v[5], v[6]]

  choice = (v[4] & v[5]) ^ (~v[4] & v[6])
  majority = (v[0] & v[1]) ^ (v[0] & v[2]) ^ (v[1] & v[2])
  sum = v[7] +% constant +% word +% choice +% sigma(v[4], 6, 11, 25)
  (sum +% sigma(v[0], 2, 13, 22) +% majority, v[3] +% sum)
}

type Shift = Int where 0 <= it < 32

inline fn sigma(word: u32, first: Shift, second: Shift, third: Shift) -> u32 {
  word.rotate_right(first) ^ word.rotate_right(second) ^ word.rotate_right(third)
}

inline fn small_sigma(word: u32, first: Shift, second: Shift, shift: Shift) -> u32 {
  word.rotate_right(first) ^ word.rotate_right(second) ^ (word >> shift)
}

// Interleaves the first half of the numbers with the second, as in shuffling cards.
inline fn shuffled(rows: [Row; 16]) -> [Row; 16] {
  claim every row in 0..16 {
    every lane in 0..lane_count {
      result[row][lane] == rows[row / 2 + lane % 2 * 8][row % 2 * 8 + lane / 2]
    }
  }

  var out = [[u32(0); lane_count]; 16]
  for row in 0..16 {
    for lane in 0..lane_count {
      out[row][lane] = if lane % 2 == 0 {
        rows[row / 2][row % 2 * 8 + lane / 2]
      } else {
        rows[row / 2 + 8][row % 2 * 8 + lane / 2]
      }
    }
  }

  out
}

const round_constants: [u32; 64] = [
  0x428a2f98, 0x71374491, 0xb5c0fbcf, 0xe9b5dba5, 0x3956c25b, 0x59f111f1, 0x923f82a4, 0xab1c5ed5,
  0xd807aa98, 0x12835b01, 0x243185be, 0x550c7dc3, 0x72be5d74, 0x80deb1fe, 0x9bdc06a7, 0xc19bf174,
  0xe49b69c1, 0xefbe4786, 0x0fc19dc6, 0x240ca1cc, 0x2de92c6f, 0x4a7484aa, 0x5cb0a9dc, 0x76f988da,
  0x983e5152, 0xa831c66d, 0xb00327c8, 0xbf597fc7, 0xc6e00bf3, 0xd5a79147, 0x06ca6351, 0x14292967,
  0x27b70a85, 0x2e1b2138, 0x4d2c6dfc, 0x53380d13, 0x650a7354, 0x766a0abb, 0x81c2c92e, 0x92722c85,
  0xa2bfe8a1, 0xa81a664b, 0xc24b8b70, 0xc76c51a3, 0xd192e819, 0xd6990624, 0xf40e3585, 0x106aa070,
  0x19a4c116, 0x1e376c08, 0x2748774c, 0x34b0bcb5, 0x391c0cb3, 0x4ed8aa4a, 0x5b9cca4f, 0x682e6ff3,
  0x748f82ee, 0x78a5636f, 0x84c87814, 0x8cc70208, 0x90befffa, 0xa4506ceb, 0xbef9a3f7, 0xc67178f2,
]
