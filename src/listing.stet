// Reads what a finished tree of files holds.
import ./layout { Id, Record, block_size, zeros }
import ./node { Item }
import ./reading { Reader }
import ./store { Pointer, Store }
import ./tree { Forest }

// `each_run` holds at most this many blocks at a time.
const blocks_per_run = 64

pub data Entry { path: Text, id: Id, record: Record }

// A name that hasn't been visited yet. `start` is where it goes in its path.
data Child { start: Size, name: Text, id: Id }

// Visits every name in the tree, with each folder just before what's in it. It holds one path at a
// time, since all of them together can be far larger than the tree.
pub fn each_entry<E>(edit forest: Forest, root: Pointer, visit: fn(Entry) fails E) {
  var path = "", unvisited = children(edit forest, root, layout.root, 0).reversed()
  while unvisited.pop() is some(child) {
    path.truncate(child.start)
    path.add(child.name)
    visit(Entry { path, id: child.id, record: record(edit forest, root, child.id) })
    if child.id.kind() == :folder {
      path.add("/")
      unvisited.append(children(edit forest, root, child.id, path.size).reversed())
    }
  }
}

fn children(edit forest: Forest, root: Pointer, folder: Id, start: Size) -> List<Child> {
  low = layout.prefix(folder, layout.entry_tag)
  high = layout.prefix(folder, layout.entry_tag + 1)
  forest.scan(root, low, high).map(item => {
    Child { start, name: entry_name(item.key), id: layout.as_id(item.value) }
  })
}

// Returns the names at the top of the tree that begin with `prefix`.
pub fn top_names(edit forest: Forest, root: Pointer, prefix: Str) -> List<Text> {
  low = layout.entry_key(layout.root, prefix)
  forest.scan(root, low, low + [0xff]).map(item => entry_name(item.key))
}

fn entry_name(key: [u8]) -> Text {
  (_, :entry(name)) = layout.parse_key(key) else fail layout.bad_layout()
  name
}

pub fn record(edit forest: Forest, root: Pointer, id: Id) -> Record {
  layout.as_record(forest.get(root, layout.record_key(id)))
}

// Passes the bytes of a file or a symbolic link to `add`, in order.
pub fn read<E>(edit forest: Forest, root: Pointer, id: Id, add: fn([u8]) fails E) {
  size = record(edit forest, root, id).size
  blocks =
    forest.scan(root, layout.block_key(id, 0), layout.block_key(id, size.ceil_div(block_size)))
  forest.store.prepare_for(blocks.size.ceil_div(forest.scale.blocks_per_job))
  var done = 0
  read_blocks(forest.store, blocks, forest.scale.blocks_per_job, group => {
    for (offset, bytes) in group {
      add_zeros(offset - done, add)
      add(bytes)
      done = offset + bytes.size
    }
  })

  add_zeros(size - done, add)
}

fn add_zeros<E>(count: Int, add: fn([u8]) fails E) {
  for done in 0..count by block_size { add(zeros[..min(count - done, block_size)]) }
}

// Calls `visit` with runs of a file's blocks, and their offsets. The rest of the file is zeros.
pub fn each_run<E>(edit reader: Reader, root: Pointer, id: Id, visit: fn(Size, [u8]) fails E) {
  var blocks = List<Item>()
  reader.scan(edit blocks, root, layout.block_key(id, 0), layout.prefix(id, 0xff), Int.max_value())
  read_blocks(reader.store, blocks, blocks_per_run, group => {
    var start: Size = 0, run = List<u8>()
    for (offset, bytes) in group {
      if offset > start + run.size.round_up(block_size) {
        if not run.is_empty() { visit(start, run) }
        start = offset
        run.clear()
      }

      run.grow_to(offset - start, 0)
      run.extend(bytes)
    }

    visit(start, run)
  })
}

// Reads the blocks that a file's items point to, in groups of `count`. `visit` gets each block's
// offset in the file, and its bytes, which lack the zeros at its end.
fn read_blocks<E>(store: Store, blocks: [Item], count: Int, visit: fn([(Size, [u8])]) fails E) {
  for items in blocks.chunks(count) {
    stored = store.read_each(items.filter_map(item => layout.as_block(item.value)))
    visit(List.filled_by(items.size, at => (offset_of(items[at]), stored.block(at))))
  }
}

fn offset_of(block: Item) -> Size {
  (_, :block(index)) = layout.parse_key(block.key) else fail layout.bad_layout()
  index * block_size
}
