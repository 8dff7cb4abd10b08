// The changes that a draft has made to files' bytes, a block at a time.
import sha256
import sorted { SortedMap }
import ./layout { Id, block_size }
import ./node { Value }
import ./store { Pointer }
import ./tree { Forest }
import ./updating { Update }

// The block that's being changed. It's stored only when another is needed, so that many small
// writes to it take one block's space. `stored` is what it was before.
data OpenBlock { id: Id, index: Size, bytes: List<u8>, stored: Pointer? }

// `changed` has the blocks that differ from those in `base`, by id number and index.
pub type Contents {
  base: Pointer,
  changed: SortedMap<(Size, Size), Pointer?> = SortedMap.new(),
  open: OpenBlock? = none,
}

pub fn Contents.new(base: Pointer) -> Contents { Contents { base } }

pub fn Contents.write(edit self, edit forest: Forest, id: Id, offset: Size, bytes: [u8]) {
  var done = 0
  while done < bytes.size {
    at = offset + done
    start = at % block_size
    piece = bytes[done..min(bytes.size, done + block_size - start)]
    var block = @take_block(edit forest, id, at / block_size, is_replaced: piece.size == block_size)
    if block.bytes.size < start + piece.size { block.bytes.grow_to(start + piece.size, 0) }
    block.bytes[start..start + piece.size].copy_from(piece)
    @open = block
    done += piece.size
  }
}

// Sets the bytes from `start` up to `end` to zero. It visits only the blocks that are stored, so a
// vast hole costs nothing.
pub fn Contents.zero(edit self, edit forest: Forest, id: Id, start: Size, end: Size) {
  require start <= end

  whole_start = min(start.round_up(block_size), end)
  whole_end = max(end - end % block_size, whole_start)
  @write(edit forest, id, start, List.filled(whole_start - start, u8(0)))
  @drop_blocks(edit forest, id, whole_start / block_size, whole_end / block_size)
  @write(edit forest, id, whole_end, List.filled(end - whole_end, u8(0)))
}

fn Contents.drop_blocks(edit self, edit forest: Forest, id: Id, first: Size, end: Size) {
  if first == end { return }

  @close(edit forest)

  // `remove_range` would take time for the whole map, on every call.
  in_range = @changed.iter().at_least((id.number, first)).less_than((id.number, end))
  for key in in_range.map((key, _) => key) { _ = @changed.remove(key) }
  for item in forest.scan(@base, layout.block_key(id, first), layout.block_key(id, end)) {
    (_, :block(index)) = layout.parse_key(item.key) else fail layout.bad_layout()
    _ = @changed.put((id.number, index), none)
  }
}

// Returns a block to change and put back in `open`. One that `is_replaced` needn't be read.
fn Contents.take_block(
  edit self,
  edit forest: Forest,
  id: Id,
  index: Size,
  is_replaced: Bool,
) -> OpenBlock {
  if @open is some(block) and (block.id != id or block.index != index) { @close(edit forest) }
  if @open.take() is some(block) { return block }

  stored = if @changed.get((id.number, index)) is some(pointer) {
    pointer
  } else {
    layout.as_block(forest.get(@base, layout.block_key(id, index)))
  }

  bytes: List<u8> = if stored is some(pointer) and not is_replaced {
    forest.store.read(pointer)
  } else {
    []
  }

  OpenBlock { id, index, bytes, stored }
}

fn Contents.close(edit self, edit forest: Forest) {
  block = @open.take() else return
  key = (block.id.number, block.index)
  last_nonzero = block.bytes.find_last_where(byte => byte != 0) else {
    if block.stored is not none { _ = @changed.put(key, none) }
    return
  }

  bytes = block.bytes[..last_nonzero + 1]
  digest = sha256.sha256(bytes)
  if block.stored?.digest == digest { return }
  _ = @changed.put(key, Pointer { address: forest.store.append(bytes), size: bytes.size, digest })
}

// Returns the updates that the tree needs.
pub fn Contents.finish(edit self, edit forest: Forest) -> List<Update> {
  @close(edit forest)
  @changed.iter().map(((number, index), pointer) => Update {
    key: layout.block_key(Id { number }, index),
    value: pointer.map(block => Value.block(block)),
  })
}
