// Turns the differences between two trees into the operations that lead from one to the other:
// first all the names, and then the contents, under their final paths.
import ./changed_ranges
import ./compare
import ./jobs
import ./layout { Id, block_size, zeros }
import ./listing
import ./node { Value }
import ./operation { Operation }
import ./places { Places }
import ./plan { NameChange, Plan, places_for, temporary_prefix }
import ./reading { Reader }
import ./store { Pointer }
import ./tree { Forest }

pub data Summary { subtrees_skipped: Int, temporary_names: Int }

type BlockLength = u16

// What one key says about a file's contents. A block's lengths are 0 in a tree that lacks it.
type Note =
  | deleted
  | size(after: Size, has_grown: Bool)
  | block(index: Size, before: BlockLength, after: BlockLength)

// The differences in one range of keys.
data Changes { names: List<NameChange> = [], contents: List<(Id, Note)> = [] }

// Part of what has to be sent for a file. Of a block, only the first `length` bytes matter.
data Piece { id: Id, part: Part }

type Part = block(index: Size, length: BlockLength, is_before: Bool, is_after: Bool) | resize(Size)

// An operation on a file's contents, without its path. A batch can have millions, so each gets its
// copy of the path only as it's sent.
type Edit = write(offset: Size, bytes: List<u8>) | zero(offset: Size, count: Size) | resize(Size)

pub fn each_operation<E>(
  edit forest: Forest,
  before: Pointer,
  after: Pointer,
  emit: fn(Operation) fails E,
) -> Summary {
  (parts, subtrees_skipped) =
    compare.differences(edit forest, before, after, Changes {}, Changes.note)
  (names, pieces) = sort_out(parts)
  old_places = places_for(edit forest, before, names)
  reserved = if names.is_empty() { Set<Text>() } else { reserved_names(edit forest, before, after) }
  var plan = Plan.new(names, old_places, reserved)
  while plan.next() is some(operation) { emit(operation) }

  temporary_names = plan.parked_count
  var places = plan.into_places()
  scale = forest.scale
  for batch in pieces.chunks(scale.blocks_per_job * scale.jobs_at_once) {
    places.load(edit forest, after, batch.map(piece => piece.id))
    for edits in take forest.run_each(
      jobs.cut(batch, scale.blocks_per_job),
      (edit reader, job) => edits_for(edit reader, before, after, job),
    ) {
      emit_edits(edits, places, emit)
    }
  }

  Summary { subtrees_skipped, temporary_names }
}

// Returns the changes to names, and the pieces of contents to send.
fn sort_out(take parts: List<Changes>) -> (List<List<NameChange>>, List<Piece>) {
  // A piece is sent only for a block, or a size, that the comparison noted.
  claim every id: Id {
    every index: Size? {
      if has_piece(result.1, id, index) {
        any part in parts { has_note(part.contents, id, index) }
      }
    }
  }

  // No change to a name is left out.
  claim every part in parts { part.names.is_empty() or result.0.has(part.names) }

  var names = List<List<NameChange>>(), pieces = Pieces {}
  pieces.items.reserve_exact(parts.sum(part => part.contents.size))
  for done, part in take parts {
    invariant every id: Id {
      every index: Size? {
        if pieces.sends(id, index) {
          any earlier in (old parts)[..done] { has_note(earlier.contents, id, index) }
        }
      }
    }

    pieces.add_all(part.contents)
    if not part.names.is_empty() { names.push(take part.names) }
  }

  pieces.end_file()
  (names, take pieces.items)
}

// In these, `index` is a block's, or none for the file's size.
spec fn has_piece(pieces: [Piece], id: Id, index: Size?) -> Bool {
  any piece in pieces {
    piece.id == id and if piece.part is :block(own, _, _, _) { index == own } else { index is none }
  }
}

spec fn has_note(notes: [(Id, Note)], id: Id, index: Size?) -> Bool {
  any (owner, note) in notes { owner == id and note.is_about(index) }
}

spec fn Note.is_about(self, index: Size?) -> Bool {
  match self {
    :deleted => false
    :size(_, _) => index is none
    :block(own, _, _) => index == own
  }
}

fn Changes.note(edit self, key: [u8], was: Value?, now: Value?) {
  // A key about a name says nothing about contents, and nor does a Record that keeps its size.
  claim if succeeds {
    @contents == old @contents or match layout.parse_key(key).1 {
      :name(_) | :entry(_) => false
      :record => now is none or layout.as_record(was).size != layout.as_record(now).size
      :block(_) => true
    }
  }

  claim if succeeds and @contents != old @contents {
    @contents.last() is some((id, note))
      and @contents == old @contents + [(id, note)]
      and id == layout.parse_key(key).0
      and (note is :block(_, _, _)) == (layout.parse_key(key).1 is :block(_))
  }

  // No name that was gained or lost is left out.
  claim if succeeds and layout.parse_key(key) is (id, :name(slot)) {
    @names == old @names + [NameChange { id, slot, is_added: now is not none }]
  }

  (id, about) = layout.parse_key(key)
  match take about {
    :record => {
      (size_before, size) = (layout.as_record(was).size, layout.as_record(now).size)
      if now is none {
        @contents.push((id, :deleted))
      } else if id.kind() != :folder and size != size_before {
        @contents.push((id, :size(size, size > size_before)))
      }
    }
    :name(slot) => @names.push(NameChange { id, slot, is_added: now is not none })
    :entry(_) => {}  // It repeats what the entry's own name says.
    :block(index) => @contents.push((id, :block(index, length_of(was), length_of(now))))
  }
}

fn length_of(block: Value?) -> BlockLength { u16(layout.as_block(block)?.size else 0) }

// Turns notes into pieces. Each file's notes are together, and the one about its Record is first.
// - `size`: the latest file's new size if that has changed, and 0 if it has been deleted.
// - `has_grown`: whether that's larger than it was.
// - `needs_resize`: whether its pieces so far leave it with the wrong size.
type Pieces {
  items: List<Piece> = [],
  file: Id = layout.root,
  size: Size? = none,
  has_grown: Bool = false,
  needs_resize: Bool = false,
}

// Whether it will send this block of a file, or the file's size if `index` is none.
spec fn Pieces.sends(self, id: Id, index: Size?) -> Bool {
  has_piece(@items, id, index) or (index is none and @needs_resize and @file == id)
}

fn Pieces.add_all(edit self, notes: [(Id, Note)]) {
  claim every id: Id {
    every index: Size? {
      if @sends(id, index) { (old self).sends(id, index) or has_note(notes, id, index) }
    }
  }

  for (id, note) in notes { @add(id, note) }
}

fn Pieces.add(edit self, id: Id, note: Note) {
  claim every other: Id {
    every index: Size? {
      if @sends(other, index) {
        (old self).sends(other, index) or (other == id and note.is_about(index))
      }
    }
  }

  if id != @file {
    @end_file()
    @file = id
  }

  match note {
    :deleted => @size = 0
    :size(after, has_grown) => (@size, @has_grown, @needs_resize) = (after, has_grown, true)
    :block(index, before, after) => {
      var length = max(before, after)
      if @size is some(size) {
        // What lies past the new size is left for the resize to drop.
        if index * block_size >= size { return }
        length = u16(min(Int(length), size - index * block_size))

        // If a file has grown and its last byte isn't zero, writing that byte gives it its size.
        if @has_grown and index * block_size + after == size { @needs_resize = false }
      }

      @items.push(Piece { id, part: :block(index, length, before > 0, after > 0) })
    }
  }
}

fn Pieces.end_file(edit self) {
  claim not @needs_resize
  claim every id: Id {
    every index: Size? {
      if @sends(id, index) { (old self).sends(id, index) }
    }
  }

  if @needs_resize and @size is some(size) { @items.push(Piece { id: @file, part: :resize(size) }) }
  (@size, @has_grown, @needs_resize) = (none, false, false)
}

// Returns the names at the top of either tree that a plan might otherwise take for its own.
fn reserved_names(edit forest: Forest, before: Pointer, after: Pointer) -> Set<Text> {
  var names = Set<Text>()
  for root in [before, after] {
    names.extend(listing.top_names(edit forest, root, temporary_prefix))
  }

  names
}

fn emit_edits<E>(take edits: List<(Id, Edit)>, places: Places, emit: fn(Operation) fails E) {
  // Each edit is sent under its own file's path.
  claim before Edit.operation(sent, name) {
    any (id, other) in edits { other == sent and name == places.path_of(id) }
  }

  var latest: Id? = none, path = ""
  for (id, each) in take edits {
    invariant if latest is some(file) { path == places.path_of(file) }

    if latest != id { (latest, path) = (id, places.path_of(id)) }
    emit(each.operation(path))
  }
}

fn Edit.operation(take self, path: Str) -> Operation {
  // The operation is the edit, whole and unchanged, under this path.
  claim match self {
    :write(offset, bytes) => result == :write(path, offset, bytes)
    :zero(offset, count) => result == :zero(path, offset, count)
    :resize(size) => result == :resize(path, size)
  }

  match take self {
    :write(offset, bytes) => :write(path, offset, bytes)
    :zero(offset, count) => :zero(path, offset, count)
    :resize(size) => :resize(path, size)
  }
}

fn edits_for(
  edit reader: Reader,
  before: Pointer,
  after: Pointer,
  pieces: [Piece],
) -> List<(Id, Edit)> {
  // Bytes are sent only for a file that has a piece which is a block.
  claim if succeeds {
    every (id, each) in result {
      if each is :write(_, _) {
        any piece in pieces { piece.id == id and piece.part is :block(_, _, _, _) }
      }
    }
  }

  // The comparison has read the leaves of all these blocks.
  var keys_before = List<List<u8>>(), keys_after = List<List<u8>>()
  for piece in pieces {
    :block(index, _, is_before, is_after) = piece.part else continue
    if is_before { keys_before.push(layout.block_key(piece.id, index)) }
    if is_after { keys_after.push(layout.block_key(piece.id, index)) }
  }

  values = reader.get_each(before, keys_before) + reader.get_each(after, keys_after)
  blocks = reader.store.read_each(
    values.map(value => layout.as_block(value) else fail layout.bad_layout())
  )

  var edits = List<(Id, Edit)>(), next_before = 0, next_after = keys_before.size
  var padded_was = List<u8>(), padded_now = List<u8>()
  for piece in pieces {
    match piece.part {
      :resize(size) => edits.push((piece.id, :resize(size)))
      :block(index, length, is_before, is_after) => {
        was: [u8] = if is_before { blocks.block(next_before) } else { zeros }
        now: [u8] = if is_after { blocks.block(next_after) } else { zeros }
        next_before += Int(is_before)
        next_after += Int(is_after)
        if was.size < length { pad(edit padded_was, was, length) }
        if now.size < length { pad(edit padded_now, now, length) }
        add_writes(
          edit edits,
          piece.id,
          index * block_size,
          if was.size < length { padded_was[..] } else { was[..length] },
          if now.size < length { padded_now[..] } else { now[..length] },
        )
      }
    }
  }

  edits
}

fn pad(edit padded: List<u8>, bytes: [u8], length: Size) {
  padded.clear()
  padded.extend(bytes)
  padded.grow_to(length, 0)
}

// Whether an edit gives its file this byte.
spec fn Edit.sets_byte(self, at: Int, byte: u8) -> Bool {
  match self {
    :write(start, bytes) => bytes.get(at - start) == byte
    :zero(start, count) => start <= at < start + count and byte == 0
    :resize(_) => false
  }
}

// Whether all that it does is to put bytes of `now` in their places, and the first has changed.
spec fn Edit.is_true_to(self, offset: Size, was: [u8], now: [u8]) -> Bool {
  match self {
    :write(start, bytes) => offset <= start
      and start - offset + bytes.size <= now.size
      and bytes == now[start - offset..start - offset + bytes.size]
      and was.get(start - offset) != now.get(start - offset)
    :zero(start, count) => every at in start..start + count { now.get(at - offset) == 0 }
    :resize(_) => false
  }
}

fn add_writes(edit edits: List<(Id, Edit)>, id: Id, offset: Size, was: [u8], now: [u8]) {
  spec first = old edits.size
  claim (old edits).is_prefix_of(edits)
  claim every at in first..edits.size {
    edits[at].0 == id and edits[at].1.is_true_to(offset, was, now)
  }

  // Every byte that differs is sent.
  claim every at in 0..now.size {
    was.get(at) == now[at]
      or any i in first..edits.size { edits[i].1.sets_byte(offset + at, now[at]) }
  }

  ranges = changed_ranges.between(was, now)
  for done, range in ranges {
    invariant (old edits).is_prefix_of(edits) and edits.size == first + done

    invariant every i in 0..done {
      every at in ranges[i].start..ranges[i].end {
        edits[first + i].1.sets_byte(offset + at, now[at])
      }
    }

    bytes = now[range.start..range.end]
    start = offset + range.start
    is_zeros = bytes.all(byte => byte == 0)
    edits.push((id, if is_zeros { :zero(start, bytes.size) } else { :write(start, copy bytes) }))
  }
}
