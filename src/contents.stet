// The changes that a draft makes to files' bytes. A batch of operations leaves a list of patches,
// and then all cores read, patch, hash and store the blocks. So many small writes to one block in a
// batch take one block's space.
import sorted { SortedMap }
import ./digests
import ./jobs
import ./layout { Id, block_size, zeros }
import ./reading { Reader }
import ./store { Pointer }
import ./tree { Forest }

must only panic explicitly

// A file's id number, and a block's index in the file.
pub type BlockKey = (Size, Size)

// New bytes for part of one block.
data Patch { key: BlockKey, start: Size, bytes: [u8] }

// `reach` has each file's lowest and highest patched block.
pub type Patches { items: List<Patch> = [], reach: Map<Id, (Size, Size)> = Map() }

pub fn Patches.new() -> Patches { Patches {} }

pub fn Patches.write(edit self, id: Id, offset: Size, bytes: [u8]) {
  from bytes

  if bytes.is_empty() { return }

  (first, last) = (offset / block_size, (offset + bytes.size - 1) / block_size)
  edit reach = @reach.get_or_insert(id, (first, last))
  reach = (min(reach.0, first), max(reach.1, last))

  var done = 0
  for index in first..=last {
    start = (offset + done) % block_size
    piece = bytes[done..].first_items(block_size - start)
    @items.push(Patch { key: (id.number, index), start, bytes: piece })
    done += piece.size
  }
}

// Whether any block of the file from `first` up to `end` has a patch.
fn Patches.has_any(self, id: Id, first: Size, end: Size) -> Bool {
  (low, high) = @reach.get(id) else return false
  low < end
    and first <= high
    and @items.any(patch => patch.key.0 == id.number and first <= patch.key.1 < end)
}

// - `cleared`: the ranges in which `base`'s blocks have been dropped, from each one's first block
//   to the index where it ends. No two of them touch.
// - `changed`: the blocks that differ from what's left of `base`.
pub type Contents {
  base: Pointer,
  cleared: SortedMap<BlockKey, Size> = SortedMap.new(),
  changed: SortedMap<BlockKey, Pointer?> = SortedMap.new(),
}

pub fn Contents.new(base: Pointer) -> Contents { Contents { base } }

// Sets the bytes from `start` up to `end` to zero. Whole blocks are dropped as one range, so a
// vast hole costs nothing.
pub fn Contents.zero(
  edit self,
  edit forest: Forest,
  edit patches: Patches,
  id: Id,
  start: Size,
  end: Size,
) {
  require start <= end

  whole_start = min(start.round_up(block_size), end)
  whole_end = max(end - end % block_size, whole_start)
  (first, after) = (whole_start / block_size, whole_end / block_size)
  if first < after {
    // An earlier patch mustn't land on a block after it has been dropped.
    if patches.has_any(id, first, after) { @store(edit forest, edit patches) }
    @drop_blocks(id, first, after)
  }

  patches.write(id, start, zeros[..whole_start - start])
  patches.write(id, whole_end, zeros[..end - whole_end])
}

fn Contents.drop_blocks(edit self, id: Id, first: Size, end: Size) {
  // `remove_range` would take time for the whole map, on every call.
  in_range = @changed.iter().at_least((id.number, first)).less_than((id.number, end))
  for key in in_range.map((key, _) => key) { _ = @changed.remove(key) }

  var joined = (first, end)
  while @last_cleared((id.number, end)) is some((start, stop)) and stop >= first {
    _ = @cleared.remove((id.number, start))
    joined = (min(joined.0, start), max(joined.1, stop))
  }

  _ = @cleared.put((id.number, joined.0), joined.1)
}

// Returns the file's last cleared range that doesn't start after this block.
fn Contents.last_cleared(self, key: BlockKey) -> (Size, Size)? {
  var ranges = @cleared.iter().at_least((key.0, 0)).at_most(key).descending().pairs()
  ((_, start), end) = try ranges.next()
  (start, end)
}

fn Contents.is_cleared(self, key: BlockKey) -> Bool {
  @last_cleared(key) is some((_, end)) and key.1 < end
}

// Returns every block that differs from the base's.
pub fn Contents.finish(take self, edit forest: Forest) -> SortedMap<BlockKey, Pointer?> {
  for ((number, first), end) in @cleared.pairs() {
    id = Id { number }
    for item in forest.scan(@base, layout.block_key(id, first), layout.block_key(id, end)) {
      (_, :block(index)) = layout.parse_key(item.key) else fail layout.bad_layout()
      _ = @changed.get_or_insert((number, index), none)
    }
  }

  take @changed
}

// Makes the patches, and leaves none.
pub fn Contents.store(edit self, edit forest: Forest, edit patches: Patches) {
  if patches.items.is_empty() { return }

  // The sorts are stable, so each block's patches stay in order.
  if not patches.items.is_sorted_by(patch => patch.key) {
    patches.items.sort_by_int(patch => patch.key.1)
    patches.items.sort_by_int(patch => patch.key.0)
  }

  by_block = patches.items.chunks_by(patch => patch.key)
  for (address, blocks) in forest.append_each(
    jobs.cut(by_block, forest.scale.blocks_per_job),
    (edit reader, job) => @patch_blocks(edit reader, job),
  ) {
    for (key, block) in blocks {
      _ = @changed.put(key, block.map(pointer => pointer.moved_by(address)))
    }
  }

  patches = Patches {}
}

// Returns the bytes to store, and each block that has changed, with its address in those bytes.
fn Contents.patch_blocks(
  self,
  edit reader: Reader,
  by_block: [[Patch]],
) -> (List<u8>, List<(BlockKey, Pointer?)>) {
  require every patches in by_block { patches.size > 0 }
  claim if succeeds {
    every (_, block) in result.1 {
      if block is some(pointer) { is_in(result.0, pointer) }
    }
  }

  stored = @find_blocks(edit reader, by_block.map(patches => patches[0].key))

  // A block that's all replaced needn't be read.
  needed = List.filled_by(by_block.size, at => {
    if by_block[at].any(patch => patch.bytes.size == block_size) { none } else { stored[at] }
  })

  before = reader.store.read_each(needed.filter_map(block => block))
  prove before.count() == needed.count(block => block is not none)
  var bytes = List<u8>(), bounds: List<Size> = [0], next_before = 0
  bytes.reserve(by_block.size * block_size)
  for at, patches in by_block {
    invariant next_before == needed[..at].count(block => block is not none)
    invariant bounds.size == at + 1 and bounds[at] == bytes.size
    invariant every i in 0..at { bounds[i] <= bounds[i + 1] <= bytes.size }

    add_patched(
      edit bytes,
      if needed[at] is none { [] } else { before.block(next_before) },
      patches,
    )
    next_before += Int(needed[at] is not none)
    bounds.push(bytes.size)
  }

  var changed = List<(BlockKey, Pointer?)>(), kept: Size = 0
  found = digests.of_each(
    List.filled_by(by_block.size, at => bytes[bounds[at]..bounds[at + 1]]),
    reader.store.method(),
  )
  spec patched = bytes
  for at, digest in found {
    invariant kept <= bounds[at] and bytes.size == patched.size
    invariant bytes[bounds[at]..] == patched[bounds[at]..]
    invariant every (_, block) in changed {
      if block is some(pointer) { is_in(bytes[..kept], pointer) }
    }

    (key, size) = (by_block[at][0].key, bounds[at + 1] - bounds[at])
    if size == 0 {
      if stored[at] is not none { changed.push((key, none)) }
    } else if stored[at]?.digest != digest {
      if kept < bounds[at] { bytes.copy_items(bounds[at], kept, size) }
      prove bytes[kept..kept + size] == patched[bounds[at]..bounds[at + 1]]
      changed.push((key, Pointer { address: kept, size, digest }))
      kept += size
    }
  }

  bytes.truncate(kept)
  (bytes, changed)
}

// Whether the bytes at a pointer's place have its digest.
spec fn is_in(bytes: [u8], pointer: Pointer) -> Bool {
  pointer.address + pointer.size <= bytes.size
    and digests.is_sha256(pointer.digest, bytes[pointer.address..pointer.address + pointer.size])
}

fn Contents.find_blocks(self, edit reader: Reader, keys: [BlockKey]) -> List<Pointer?> {
  claim if succeeds { result.size == keys.size }

  in_base =
    reader.get_each(@base, keys.map(((number, index)) => layout.block_key(Id { number }, index)))

  List.filled_by(keys.size, at => {
    if @changed.get(keys[at]) is some(block) { return block }
    if @is_cleared(keys[at]) { none } else { layout.as_block(in_base[at]) }
  })
}

// Adds a block to `out` with its patches made, and without the zeros at its end.
fn add_patched(edit out: List<u8>, block: [u8], patches: [Patch]) {
  claim out.size >= old out.size

  start = out.size
  out.extend(block)
  for patch in patches {
    at = start + patch.start
    out.grow_to(at, 0)
    overlap = min(patch.bytes.size, out.size - at)
    out[at..at + overlap].copy_from(patch.bytes[..overlap])
    out.extend(patch.bytes[overlap..])
  }

  out.truncate(start + (out[start..].find_last_where(byte => byte != 0) else -1) + 1)
}
