// SHA-256 as FIPS 180-4 defines it, for claims to use. It shares nothing with the real code.
//
// std has a definition too, but keeps its rounds private, so a proof of other code can't follow
// them. That the two definitions agree is tested, by way of `digests.side_by_side`.

// Whether `digest` is the message's final hash value, in big-endian words.
pub spec fn is_digest(digest: [u8; 32], message: [u8]) -> Bool {
  opaque

  hash = hash_after(padded(message), padded(message).size / 64)
  every word in 0..8 { digest.load_be32(4 * word) == hash[word] }
}

// Section 5.1.1.
pub spec fn padded(message: [u8]) -> [u8] {
  claim result.size == (message.size + 72) / 64 * 64

  zeros = repeated_byte(0, (55 - message.size).floor_mod(64))
  message + [0x80] + zeros + big_endian_bytes(8 * message.size, 8)
}

// Section 6.2.2: the hash value after this many blocks.
pub spec fn hash_after(blocks: [u8], count: Int) -> [u32; 8] {
  require 0 <= 64 * count <= blocks.size

  if count == 0 { return initial_hash }
  compressed(hash_after(blocks, count - 1), blocks[64 * count - 64..64 * count])
}

// Its step 4.
pub spec fn compressed(hash: [u32; 8], block: [u8]) -> [u32; 8] {
  opaque

  require block.size == 64

  v = variables(hash, block, 64)
  [
    v[0] +% hash[0],
    v[1] +% hash[1],
    v[2] +% hash[2],
    v[3] +% hash[3],
    v[4] +% hash[4],
    v[5] +% hash[5],
    v[6] +% hash[6],
    v[7] +% hash[7],
  ]
}

// Its steps 2 and 3: the working variables a to h, after this many rounds.
pub spec fn variables(hash: [u32; 8], block: [u8], rounds: Int) -> [u32; 8] {
  require block.size == 64, 0 <= rounds <= 64

  if rounds == 0 { return hash }
  t = rounds - 1
  after_round(variables(hash, block, t), constants[t], schedule(block, t))
}

pub spec fn after_round(v: [u32; 8], constant: u32, word: u32) -> [u32; 8] {
  opaque

  (a, b, c, d, e, f, g, h) = (v[0], v[1], v[2], v[3], v[4], v[5], v[6], v[7])
  t1 = h +% big_sigma1(e) +% ((e & f) ^ (~e & g)) +% constant +% word
  t2 = big_sigma0(a) +% ((a & b) ^ (a & c) ^ (b & c))
  [t1 +% t2, a, b, c, d +% t1, e, f, g]
}

// Its step 1.
pub spec fn schedule(block: [u8], t: Int) -> u32 {
  require block.size == 64, t >= 0

  if t < 16 { return block.load_be32(4 * t) }
  next_word(
    schedule(block, t - 2),
    schedule(block, t - 7),
    schedule(block, t - 15),
    schedule(block, t - 16),
  )
}

pub spec fn next_word(back2: u32, back7: u32, back15: u32, back16: u32) -> u32 {
  opaque

  sigma1(back2) +% back7 +% sigma0(back15) +% back16
}

// Section 4.1.2.
spec fn big_sigma0(x: u32) -> u32 { x.rotate_right(2) ^ x.rotate_right(13) ^ x.rotate_right(22) }
spec fn big_sigma1(x: u32) -> u32 { x.rotate_right(6) ^ x.rotate_right(11) ^ x.rotate_right(25) }
spec fn sigma0(x: u32) -> u32 { x.rotate_right(7) ^ x.rotate_right(18) ^ (x >> 3) }
spec fn sigma1(x: u32) -> u32 { x.rotate_right(17) ^ x.rotate_right(19) ^ (x >> 10) }

// Sections 5.3.3 and 4.2.2.
pub const initial_hash = fractions_of_roots<8>(2)
pub const constants = fractions_of_roots<64>(3)

// The first 32 bits after the point, in the square or cube roots of the first primes.
fn fractions_of_roots<count>(degree: Int) -> [u32; count] {
  var fractions = [u32(0); count], primes = List<Int>(), number = 2
  while primes.size < count {
    if primes.all(prime => number % prime != 0) {
      var root: i128 = 0
      for bit in reverse 0..36 {
        tried = root + (i128(1) << bit)
        power = if degree == 2 { tried * tried } else { tried * tried * tried }
        if power <= i128(number) << (32 * degree) { root = tried }
      }

      fractions[primes.size] = u32(root % (1 << 32))
      primes.push(number)
    }

    number += 1
  }

  fractions
}
