// Makes a new tree from an old one and some updates, sharing every node that it can.
//
// It works a level at a time, from the leaves up. Rewriting some of one level's nodes gives the
// updates for the level above: each old node's first key goes, and each new node's is set. A
// level's updates are cut into runs at keys that begin nodes, so each run is a job of its own.
import xxh
import ./node { Place, Value, Writer }
import ./reading { NodeId, Reader }
import ./store { Pointer, plus }
import ./tree { FanoutBits, Forest }

must only panic explicitly

// Sets a key's value, or removes the key if `value` is none.
pub data Update { key: List<u8>, value: Value? }

// Returns the tree with these updates made. Their keys have to be in rising order.
pub fn update(edit forest: Forest, root: Pointer, updates: [Update]) -> Pointer {
  var updater = Updater.new(root)
  for each in updates { updater.add(edit forest, each.key, each.value) }
  updater.finish(edit forest)
}

// The updates for one level of a tree. `open` is the run that's being added to, `waiting` has the
// finished runs that haven't been made yet, and `above` has what the others gave.
pub type Updater {
  root: Pointer,
  level: u8 = 0,
  open: Run = Run { is_first: true },
  waiting: List<Run> = [],
  above: List<Update> = [],
}

pub fn Updater.new(root: Pointer) -> Updater { Updater { root } }

// Sets or removes a key, which has to come after all the earlier ones.
pub fn Updater.add(edit self, edit forest: Forest, key: [u8], value: Value?) {
  scale = forest.scale
  if @open.values.size >= scale.job_size and value is not none and rank(key, scale.bits) > @level {
    @open.end = copy key
    @waiting.push(replace(edit @open, Run { is_first: false }))
    if @waiting.size >= scale.jobs_at_once { @rewrite_waiting(edit forest) }
  }

  @open.add(key, value)
}

// Returns the new root, which is the lowest node that covers every key.
pub fn Updater.finish(take self, edit forest: Forest) -> Pointer {
  if @open.values.is_empty() { return @root }

  old_top = forest.level_of(@root)
  var has_lost_child = false
  loop {
    @waiting.push(replace(edit @open, Run { is_first: true }))
    @rewrite_waiting(edit forest)
    var updates = @above.take()
    if @level >= old_top {
      // These are all of the level's nodes, and the old tree has nothing above them.
      updates.retain(each => each.value is not none)
      if updates.is_empty() { return tree.empty }
      if updates is [Update { value: some(:block(only)), .. }] {
        return if has_lost_child { forest.trim_root(only) } else { only }
      }

      @root = tree.empty
    }

    has_lost_child = updates.any(each => each.value is none)
    @level = @level.checked_add(1) else panic("no key has a rank above 64")
    for each in updates { @add(edit forest, each.key, each.value) }
  }
}

fn Updater.rewrite_waiting(edit self, edit forest: Forest) {
  (root, level, bits) = (@root, @level, forest.scale.bits)
  runs = @waiting.take()
  for (address, updates) in take forest.append_each(
    runs,
    (edit reader, run) => run.rewrite(edit reader, root, level, bits),
  ) {
    for each in take updates {
      value = if each.value is some(:block(pointer)) {
        some(Value.block(pointer.moved_by(address)))
      } else {
        none
      }

      @above.push(Update { key: take each.key, value })
    }
  }
}

// A key begins a node at every level below its rank. This is part of the format.
fn rank(key: [u8], bits: FanoutBits) -> Int { xxh.xxh64(key).trailing_zeros() / bits }

// The updates to one range of keys. It starts at the run's first key, or before every key if it
// `is_first`, and stops before `end` if it has one. Key `i` is
// `key_bytes[bounds[i]..bounds[i + 1]]`.
type Run {
  is_first: Bool,
  key_bytes: List<u8> = [],
  bounds: List<Size> = [0],
  values: List<Value?> = [],
  end: List<u8>? = none,
}
  claim @bounds.size == @values.size + 1
  claim every at in 0..@values.size { @bounds[at] <= @bounds[at + 1] }
  claim every bound in @bounds { bound <= @key_bytes.size }

fn Run.add(edit self, key: [u8], value: Value?) {
  @key_bytes.extend(key)
  @bounds.push(@key_bytes.size)
  @values.push(value)
}

fn Run.key(self, index: Int) -> [u8] {
  require 0 <= index < @values.size

  @key_bytes[@bounds[index]..@bounds[index + 1]]
}

// An old node that has to be rewritten, and how many of the run's updates are for it.
data Touched { id: NodeId, update_count: Size }

fn Run.touched_nodes(self, edit reader: Reader, root: Pointer, level: u8) -> List<Touched> {
  claim if succeeds { result.sum(each => each.update_count) == @values.size }

  var keys = List.filled_by(@values.size, index => @key(index))
  if @end is some(end) { keys.push(end) }

  var touched = List<Touched>()
  for index, id in reader.nodes_for(root, keys, level) {
    invariant touched.sum(each => each.update_count) == min(index, @values.size)

    is_update = index < @values.size
    if touched.last()?.id == id {
      touched[touched.size - 1].update_count += Int(is_update)
    } else if is_update {
      // If a node's first key goes, the keys that followed it join the node before.
      if @values[index] is none and reader.node(id).first_key() == keys[index] {
        before = reader.node_before(root, keys[index], level)
        if before != id and touched.last()?.id != before {
          touched.push(Touched { id: before, update_count: 0 })
        }
      }

      touched.push(Touched { id, update_count: 1 })
    } else if reader.node(id).first_key() != keys[index] {
      // The next run begins inside this node, and leaves its first part to this one.
      touched.push(Touched { id, update_count: 0 })
    }
  }

  touched
}

// Returns the new nodes' blocks, and the updates for the level above, with addresses in the blocks.
fn Run.rewrite(
  self,
  edit reader: Reader,
  root: Pointer,
  level: u8,
  bits: FanoutBits,
) -> (List<u8>, List<Update>) {
  if @values.is_empty() { return ([], []) }

  touched = @touched_nodes(edit reader, root, level)
  var room: Size = 64 * @values.size
  for each in touched { room = plus(room, reader.node(each.id).block_size()) }
  var writer = Writer.new(level, room), removals = List<Update>(), next = 0
  for position, Touched { id, update_count } in touched {
    // Of its entries, those from `done` up to `end` are in this run's range and still to be copied.
    old_node = reader.node(id)
    var done = if position == 0 and not @is_first { old_node.seek(@key(0)).index } else { 0 }
    end = if position == touched.size - 1 and @end is some(key) {
      old_node.seek(key).index
    } else {
      old_node.size()
    }

    if done == 0 and end > 0 {
      removals.push(Update { key: old_node.first_key(), value: none })
    }

    // Each pass copies the entries before an update, and the last pass copies those that are left.
    for index in next..=next + update_count {
      is_update = index < next + update_count
      place = if is_update and done < end {
        old_node.seek(@key(index))
      } else {
        Place { index: end }
      }

      if done < place.index {
        if done == 0 and rank(old_node.first_key(), bits) > level { writer.close() }
        writer.copy_entries(old_node, done, place.index)
      }

      done = place.index + Int(place.is_found)
      if is_update and @values[index] is some(value) {
        if rank(@key(index), bits) > level { writer.close() }
        writer.push(@key(index), value)
      }
    }

    next += update_count
  }

  (blocks, written) = writer.finish(reader.store.method())
  var updates = written.map(item => Update { key: item.key, value: item.value })
  updates.append(removals)

  // The sort is stable and the first of equal keys stays, so one that's also removed is set.
  updates.sort_by(each => each.key[..])
  updates.dedup_by(each => each.key[..])
  (blocks, updates)
}
