// The lanes are proved to follow fips.stet, so these also test that it agrees with std.
import random

test "the lanes agree with std on blocks of every size up to three chunks, and one far longer" {
  bytes = List.filled_by(10_000, at => u8.wrap(at * at + at / 256))
  var blocks = List.filled_by(3 * chunk_size, size => bytes[size..2 * size])
  blocks.push(bytes)
  expect side_by_side(blocks) == one_by_one(blocks)
  expect of_each(blocks, each(Method.all)) == one_by_one(blocks)
}

test "the lanes agree with std on enough long blocks to fill them" (seed: u64) {
  var rng = random.new(seed)
  pieces = List.filled_by(
    16 + rng.below(24),
    _ => List.filled_by(rng.below(4200), _ => u8(rng.below(256))),
  )
  blocks = pieces.map(piece => piece[..])
  expect side_by_side(blocks) == one_by_one(blocks)
}

test "the lanes agree with std on any blocks" (pieces: List<List<u8>>, copies: u8) {
  blocks = pieces.map(piece => piece[..]).repeat(copies % 8)
  expect side_by_side(blocks) == one_by_one(blocks)
}
