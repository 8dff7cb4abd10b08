// Says what a name holds, in a way that's the same for a tree and for a real folder. A tree's
// fingerprints come from its blocks' pointers, so none of its contents have to be read.
import sha256 { Sha256 }
import ./layout { Kind }
import ./store { Digest }

pub data Fingerprint { kind: Kind, size: Size, digest: Digest }

// A folder's own fingerprint says nothing about what's in it.
pub const of_folder = Fingerprint { kind: :folder, size: 0, digest: [0; 32] }

// Takes the digests of a file's blocks, in order, as a tree would store them.
pub type Hasher { hash: Sha256 }

pub fn Hasher.new() -> Hasher { Hasher { hash: Sha256.new() } }

pub fn Hasher.add_block(edit self, index: Size, digest: Digest) {
  @hash.add(u64(index).be_bytes())
  @hash.add(digest)
}

pub fn Hasher.finish(self, kind: Kind, size: Size) -> Fingerprint {
  if kind == :folder { of_folder } else { Fingerprint { kind, size, digest: @hash.digest() } }
}
