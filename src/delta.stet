// Turns the differences between two trees into the operations that lead from one to the other:
// first all the names, and then the contents, under their final paths.
import ./changed_ranges
import ./compare
import ./layout { Id, block_size }
import ./listing
import ./node { Value }
import ./operation { Operation }
import ./places { Places }
import ./plan { NameChange, Plan, temporary_prefix }
import ./store { Pointer }
import ./tree { Forest }

pub data Summary { subtrees_skipped: Int, temporary_names: Int }

// `sizes` has the file's size before and after, or none if that hasn't changed.
data FileChange { id: Id, sizes: (Size, Size)? = none, blocks: List<BlockChange> = [] }

data BlockChange { index: Size, before: Pointer?, after: Pointer? }

// `deleted` is the latest object that the later tree doesn't have.
data Changes { names: List<NameChange> = [], files: List<FileChange> = [], deleted: Id? = none }

pub fn each_operation<E>(
  edit forest: Forest,
  before: Pointer,
  after: Pointer,
  emit: fn(Operation) fails E,
) -> Summary {
  var changes = Changes {}
  (parts, subtrees_skipped) = compare.differences(
    edit forest,
    before,
    after,
    List<(List<u8>, Value?, Value?)>(),
    (edit part, key, was, now) => part.push((key, was, now)),
  )

  for part in take parts {
    for (key, was, now) in part { changes.note(key, was, now) }
  }

  var plan = plan_names(edit forest, before, after, take changes.names)
  while plan.next() is some(operation) { emit(operation) }

  var places = Places {}
  for file in changes.files {
    places.load(edit forest, after, file.id)
    (size_before, size) = file.sizes else {
      same_size = listing.record(edit forest, after, file.id).size
      (same_size, same_size)
    }

    emit_contents(forest, places.path_of(file.id), file.blocks, size_before, size, emit)
  }

  Summary { subtrees_skipped, temporary_names: plan.parked_count }
}

// Keys arrive in order, so each object's are together, and its Record is the first.
fn Changes.note(edit self, key: [u8], was: Value?, now: Value?) {
  (id, about) = layout.parse_key(key)
  match about {
    :record => {
      (size_before, size) = (layout.as_record(was).size, layout.as_record(now).size)
      if now is none {
        @deleted = id
      } else if id.kind() != :folder and size != size_before {
        @files.push(FileChange { id, sizes: (size_before, size) })
      }
    }
    :name(slot) => {
      if @names.last()?.id != id { @names.push(NameChange { id }) }
      edit change = @names[@names.size - 1]
      if now is none { change.removed.push(slot) } else { change.added.push(slot) }
    }
    :entry(_) => {}  // It repeats what the entry's own name says.
    :block(index) => if @deleted != id {
      if @files.last()?.id != id { @files.push(FileChange { id }) }
      block = BlockChange { index, before: layout.as_block(was), after: layout.as_block(now) }
      @files[@files.size - 1].blocks.push(block)
    }
  }
}

fn plan_names(
  edit forest: Forest,
  before: Pointer,
  after: Pointer,
  take changes: List<NameChange>,
) -> Plan {
  var places = Places {}
  for change in changes {
    places.load(edit forest, before, change.id)
    for slot in change.removed { places.load(edit forest, before, slot.folder) }
    for slot in change.added { places.load(edit forest, before, slot.folder) }
  }

  var reserved_names = Set<Text>()
  if not changes.is_empty() {
    for root in [before, after] {
      reserved_names.extend(listing.top_names(edit forest, root, temporary_prefix))
    }
  }

  Plan.new(changes, places, reserved_names)
}

fn emit_contents<E>(
  forest: Forest,
  path: Str,
  blocks: [BlockChange],
  size_before: Size,
  size: Size,
  emit: fn(Operation) fails E,
) {
  var size_so_far = size_before
  for block in blocks {
    offset = block.index * block_size
    if offset >= size { break }

    // What lies past the new size is left for the resize to drop.
    length = min(block_size, size - offset)
    was = padded(listing.block_bytes(forest, block.before), length)
    now = padded(listing.block_bytes(forest, block.after), length)
    for range in changed_ranges.between(was, now) {
      bytes = now[range.start..range.end]
      start = offset + range.start
      emit(
        if bytes.all(byte => byte == 0) {
          :zero(path, start, bytes.size)
        } else {
          :write(path, start, copy bytes)
        }
      )
      size_so_far = max(size_so_far, offset + range.end)
    }
  }

  if size_so_far != size { emit(:resize(path, size)) }
}

fn padded(take bytes: List<u8>, size: Size) -> List<u8> {
  bytes.truncate(size)
  bytes.grow_to(size, 0)
  bytes
}
