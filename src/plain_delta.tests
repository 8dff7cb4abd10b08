// The plain way to find the operations on files' contents, a file and a block at a time, which the
// real one has to agree with.
import ./changed_ranges
import ./layout { Id, block_size }
import ./listing
import ./node { Value }
import ./operation { Operation }
import ./plain_compare
import ./store { Pointer }
import ./tree { Forest }

// `sizes` has the file's size before and after, or none if that hasn't changed.
data FileChange { id: Id, sizes: (Size, Size)? = none, blocks: List<BlockChange> = [] }

data BlockChange { index: Size, before: Pointer?, after: Pointer? }

// `deleted` is the latest object that the later tree doesn't have.
data Changes { files: List<FileChange> = [], deleted: Id? = none }

pub fn content_operations(edit forest: Forest, before: Pointer, after: Pointer) -> List<Operation> {
  var changes = Changes {}, operations = List<Operation>()
  _ = plain_compare.differences(edit forest, before, after, (key, was, now) => {
    changes.note(key, was, now)
  })

  for file in changes.files {
    (size_before, size) = file.sizes else {
      same_size = listing.record(edit forest, after, file.id).size
      (same_size, same_size)
    }

    path = first_path(edit forest, after, file.id)
    emit_contents(forest, path, file.blocks, size_before, size, each => operations.push(each))
  }

  operations
}

fn first_path(edit forest: Forest, root: Pointer, id: Id) -> Text {
  var names = List<Text>(), next = id
  while next != layout.root {
    low = layout.prefix(next, layout.name_tag)
    items = forest.scan(root, low, layout.prefix(next, layout.name_tag + 1))
    (_, :name(slot)) = layout.parse_key(items[0].key) else panic("it's the key of a name")
    names.insert(0, slot.name)
    next = slot.folder
  }

  names.join("/")
}

// Keys arrive in order, so each object's are together, and its Record is the first.
fn Changes.note(edit self, key: [u8], was: Value?, now: Value?) {
  (id, about) = layout.parse_key(key)
  match about {
    :record => {
      (size_before, size) = (layout.as_record(was).size, layout.as_record(now).size)
      if now is none {
        @deleted = id
      } else if id.kind() != :folder and size != size_before {
        @files.push(FileChange { id, sizes: (size_before, size) })
      }
    }
    :name(_) | :entry(_) => {}
    :block(index) => if @deleted != id {
      if @files.last()?.id != id { @files.push(FileChange { id }) }
      block = BlockChange { index, before: layout.as_block(was), after: layout.as_block(now) }
      @files[@files.size - 1].blocks.push(block)
    }
  }
}

fn emit_contents<E>(
  forest: Forest,
  path: Str,
  blocks: [BlockChange],
  size_before: Size,
  size: Size,
  emit: fn(Operation) fails E,
) {
  var size_so_far = size_before
  for block in blocks {
    offset = block.index * block_size
    if offset >= size { break }

    // What lies past the new size is left for the resize to drop.
    length = min(block_size, size - offset)
    was = padded(block_bytes(forest, block.before), length)
    now = padded(block_bytes(forest, block.after), length)
    for range in changed_ranges.between(was, now) {
      bytes = now[range.start..range.end]
      start = offset + range.start
      emit(
        if bytes.all(byte => byte == 0) {
          :zero(path, start, bytes.size)
        } else {
          :write(path, start, copy bytes)
        }
      )
      size_so_far = max(size_so_far, offset + range.end)
    }
  }

  if size_so_far != size { emit(:resize(path, size)) }
}

fn block_bytes(forest: Forest, block: Pointer?) -> List<u8> {
  forest.store.read_each([block else return []]).block(0)
}

fn padded(take bytes: List<u8>, size: Size) -> List<u8> {
  bytes.truncate(size)
  bytes.grow_to(size, 0)
  bytes
}
