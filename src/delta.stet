// Turns the differences between two trees into the operations that lead from one to the other:
// first all the names, and then the contents, under their final paths.
import ./changed_ranges
import ./compare
import ./jobs
import ./layout { Id, block_size, zeros }
import ./listing
import ./node { Value }
import ./operation { Operation }
import ./places { Places }
import ./plan { NameChange, Plan, temporary_prefix }
import ./reading { Reader }
import ./store { Pointer }
import ./tree { Forest }

pub data Summary { subtrees_skipped: Int, temporary_names: Int }

type BlockLength = u16

// What one key says about a file's contents. A block's lengths are 0 in a tree that lacks it.
type Note =
  | deleted
  | size(after: Size, has_grown: Bool)
  | block(index: Size, before: BlockLength, after: BlockLength)

// The differences in one range of keys.
data Changes { names: List<NameChange> = [], contents: List<(Id, Note)> = [] }

// Part of what has to be sent for a file. Of a block, only the first `length` bytes matter.
data Piece { id: Id, part: Part }

type Part = block(index: Size, length: BlockLength, is_before: Bool, is_after: Bool) | resize(Size)

pub fn each_operation<E>(
  edit forest: Forest,
  before: Pointer,
  after: Pointer,
  emit: fn(Operation) fails E,
) -> Summary {
  (parts, subtrees_skipped) =
    compare.differences(edit forest, before, after, Changes {}, Changes.note)
  var names = List<List<NameChange>>(), pieces = Pieces {}
  pieces.items.reserve_exact(parts.sum(part => part.contents.size))
  for part in take parts {
    for (id, note) in part.contents { pieces.add(id, note) }
    if not part.names.is_empty() { names.push(take part.names) }
  }

  pieces.end_file()

  var plan = plan_names(edit forest, before, after, names)
  while plan.next() is some(operation) { emit(operation) }

  temporary_names = plan.parked_count
  var places = plan.into_places()
  scale = forest.scale
  for batch in pieces.items.chunks(scale.blocks_per_job * scale.jobs_at_once) {
    places.load(edit forest, after, batch.map(piece => piece.id))
    for operations in forest.run_each(
      jobs.cut(batch, scale.blocks_per_job),
      (edit reader, job) => operations_for(edit reader, before, after, places, job),
    ) {
      for operation in operations { emit(operation) }
    }
  }

  Summary { subtrees_skipped, temporary_names }
}

fn Changes.note(edit self, key: [u8], was: Value?, now: Value?) {
  (id, about) = layout.parse_key(key)
  match take about {
    :record => {
      (size_before, size) = (layout.as_record(was).size, layout.as_record(now).size)
      if now is none {
        @contents.push((id, :deleted))
      } else if id.kind() != :folder and size != size_before {
        @contents.push((id, :size(size, size > size_before)))
      }
    }
    :name(slot) => @names.push(NameChange { id, slot, is_added: now is not none })
    :entry(_) => {}  // It repeats what the entry's own name says.
    :block(index) => @contents.push((id, :block(index, length_of(was), length_of(now))))
  }
}

fn length_of(block: Value?) -> BlockLength { u16(layout.as_block(block)?.size else 0) }

// Turns notes into pieces. Each file's notes are together, and the one about its Record is first.
// - `size`: the latest file's new size if that has changed, and 0 if it has been deleted.
// - `has_grown`: whether that's larger than it was.
// - `needs_resize`: whether its pieces so far leave it with the wrong size.
type Pieces {
  items: List<Piece> = [],
  file: Id = layout.root,
  size: Size? = none,
  has_grown: Bool = false,
  needs_resize: Bool = false,
}

fn Pieces.add(edit self, id: Id, note: Note) {
  if id != @file {
    @end_file()
    @file = id
  }

  match note {
    :deleted => @size = 0
    :size(after, has_grown) => (@size, @has_grown, @needs_resize) = (after, has_grown, true)
    :block(index, before, after) => {
      var length = max(before, after)
      if @size is some(size) {
        // What lies past the new size is left for the resize to drop.
        if index * block_size >= size { return }
        length = u16(min(Int(length), size - index * block_size))

        // If a file has grown and its last byte isn't zero, writing that byte gives it its size.
        if @has_grown and index * block_size + after == size { @needs_resize = false }
      }

      @items.push(Piece { id, part: :block(index, length, before > 0, after > 0) })
    }
  }
}

fn Pieces.end_file(edit self) {
  if @needs_resize and @size is some(size) { @items.push(Piece { id: @file, part: :resize(size) }) }
  (@size, @has_grown, @needs_resize) = (none, false, false)
}

fn plan_names(
  edit forest: Forest,
  before: Pointer,
  after: Pointer,
  take changes: List<List<NameChange>>,
) -> Plan {
  var places = Places.new(), ids = List<Id>()
  if before.size > 0 {
    for part in changes {
      for change in part { ids.extend([change.id, change.slot.folder]) }
    }

    places.load(edit forest, before, ids)
  }

  var reserved_names = Set<Text>()
  if not changes.is_empty() {
    for root in [before, after] {
      reserved_names.extend(listing.top_names(edit forest, root, temporary_prefix))
    }
  }

  Plan.new(changes, places, reserved_names)
}

fn operations_for(
  edit reader: Reader,
  before: Pointer,
  after: Pointer,
  places: Places,
  pieces: [Piece],
) -> List<Operation> {
  // The comparison has read the leaves of all these blocks.
  var keys_before = List<List<u8>>(), keys_after = List<List<u8>>()
  for piece in pieces {
    :block(index, _, is_before, is_after) = piece.part else continue
    if is_before { keys_before.push(layout.block_key(piece.id, index)) }
    if is_after { keys_after.push(layout.block_key(piece.id, index)) }
  }

  values = reader.get_each(before, keys_before) + reader.get_each(after, keys_after)
  blocks = reader.store.read_each(
    values.map(value => layout.as_block(value) else fail layout.bad_layout())
  )

  var operations = List<Operation>(), next_before = 0, next_after = keys_before.size
  var path = "", padded_was = List<u8>(), padded_now = List<u8>()
  for at, piece in pieces {
    if at == 0 or piece.id != pieces[at - 1].id { path = places.path_of(piece.id) }
    match piece.part {
      :resize(size) => operations.push(:resize(path, size))
      :block(index, length, is_before, is_after) => {
        was: [u8] = if is_before { blocks.block(next_before) } else { zeros }
        now: [u8] = if is_after { blocks.block(next_after) } else { zeros }
        next_before += Int(is_before)
        next_after += Int(is_after)
        if was.size < length { pad(edit padded_was, was, length) }
        if now.size < length { pad(edit padded_now, now, length) }
        add_writes(
          edit operations,
          path,
          index * block_size,
          if was.size < length { padded_was[..] } else { was[..length] },
          if now.size < length { padded_now[..] } else { now[..length] },
        )
      }
    }
  }

  operations
}

fn pad(edit padded: List<u8>, bytes: [u8], length: Size) {
  padded.clear()
  padded.extend(bytes)
  padded.grow_to(length, 0)
}

fn add_writes(edit operations: List<Operation>, path: Str, offset: Size, was: [u8], now: [u8]) {
  for range in changed_ranges.between(was, now) {
    bytes = now[range.start..range.end]
    start = offset + range.start
    operations.push(
      if bytes.all(byte => byte == 0) {
        :zero(path, start, bytes.size)
      } else {
        :write(path, start, copy bytes)
      }
    )
  }
}
