// The steps of one lane's progress through its block.
part of digests

proof fn has_room(hash: [u32; 8], block: [u8], done: Int) {
  require has_hashed(hash, block, done)
  claim done % 64 == 0 and 0 <= done <= fips.padded(block).size
}

proof fn advances(hash: [u32; 8], chunk: Chunk, block: [u8], done: Int) {
  require has_hashed(hash, block, done), 0 <= done, done + 64 <= fips.padded(block).size
  require chunk == fips.padded(block)[done..done + 64]
  claim is_loaded(hash, chunk, block, done + 64)
}

proof fn is_finished(hash: [u32; 8], block: [u8], digest: Digest) {
  require has_hashed(hash, block, fips.padded(block).size)
  require every word in 0..8 { digest.load_be32(4 * word) == hash[word] }
  claim is_sha256(digest, block)
}
