// Reads nodes for one job, while other jobs do the same on other cores. They all share the nodes
// that had been read when they began, and each keeps those that it reads for itself.
import ./digests
import ./node { Item, Node, Shelf, Value }
import ./store { Digest, Pointer, Store, plus }

must only panic explicitly

// Where a node is in a Cache. A Reader numbers its own shelves after the shared ones.
pub data NodeId { shelf: Size, index: Size }

pub type Cache { shelves: List<Shelf> = [], ids: Map<Digest, NodeId> = Map() }
  // A digest leads only to a node that has it.
  claim every digest, id in @ids { holds(@shelves, id, digest) }

spec fn holds(shelves: [Shelf], id: NodeId, digest: Digest) -> Bool {
  id.shelf < shelves.size and shelves[id.shelf].holds(id.index, digest)
}

pub spec fn Cache.holds(self, id: NodeId, digest: Digest) -> Bool { holds(@shelves, id, digest) }

// Returns a cache that has just the empty tree's node.
pub fn Cache.new() -> Cache {
  ids = Map.of_pairs([(digests.of_one([]), NodeId { shelf: 0, index: 0 })])
  Cache { shelves: [Shelf.with_empty_node()], ids }
}

pub fn Cache.blocks_read(self) -> Int { @ids.size - 1 }

pub fn Cache.find(self, pointer: Pointer) -> NodeId? { @ids.get(pointer.digest) }

pub inline fn Cache.node(self, id: NodeId) -> Node {
  claim every digest: Digest {
    if @holds(id, digest) { result.has_digest(digest) }
  }

  node_in(@shelves, id.shelf, id.index)
}

inline fn node_in(shelves: [Shelf], shelf: Int, index: Size) -> Node {
  if shelves.get(shelf) is some(found) and index < found.count() { return found.node(index) }
  panic("a NodeId is used with the Reader or the Forest that gave it")
}

// Adds the nodes that a Reader has read.
pub fn Cache.add_all(edit self, take fetched: Cache) {
  claim @shelves == old @shelves + fetched.shelves

  first = @shelves.size
  @shelves.append(take fetched.shelves)
  for digest, id in fetched.ids { _ = @ids.get_or_insert(digest, id.after(first)) }
}

fn Cache.read_shelf(edit self, store: Store, pointers: [Pointer]) {
  claim (old @shelves).is_prefix_of(@shelves)
  claim if succeeds {
    every at in 0..pointers.size {
      @holds(NodeId { shelf: old @shelves.size, index: at }, pointers[at].digest)
    }
  }

  shelf = @shelves.size
  @shelves.push(Shelf.read(store, pointers))
  for index, pointer in pointers { @ids[pointer.digest] = NodeId { shelf, index } }
}

fn NodeId.after(self, shelves: Size) -> NodeId { NodeId { ..self, shelf: plus(shelves, @shelf) } }

pub type Reader { pub readonly store: read Store, shared: read Cache, own: Cache = Cache {} }

pub fn Reader.new(store: Store, shared: Cache) -> Reader { Reader { store, shared } }

// Returns the nodes that it has read.
pub fn Reader.finish(take self) -> Cache { take @own }

pub spec fn Reader.holds(self, id: NodeId, digest: Digest) -> Bool {
  holds(@shared.shelves + @own.shelves, id, digest)
}

pub inline fn Reader.node(self, id: NodeId) -> Node {
  claim every digest: Digest {
    if @holds(id, digest) { result.has_digest(digest) }
  }

  own = id.shelf - @shared.shelves.size
  if own < 0 { @shared.node(id) } else { node_in(@own.shelves, own, id.index) }
}

fn Reader.find(self, pointer: Pointer) -> NodeId? {
  claim if result is some(id) { @holds(id, pointer.digest) }

  @shared.find(pointer) else (try @own.find(pointer)).after(@shared.shelves.size)
}

// Reads and checks the nodes that it doesn't have yet.
pub fn Reader.fetch(edit self, pointers: [Pointer]) -> List<NodeId> {
  claim if succeeds {
    result.size == pointers.size
      and every at in 0..pointers.size { @holds(result[at], pointers[at].digest) }
  }

  // It reads only what it was asked for and doesn't have.
  claim before Cache.read_shelf(_, _, wanted) {
    every pointer in wanted { pointers.has(pointer) and (old self).find(pointer) is none }
  }

  shelf = @shared.shelves.size + @own.shelves.size
  var missing = Map<Digest, Pointer>(), ids = List<NodeId>()
  for at, pointer in pointers {
    invariant every digest, wanted in missing {
      wanted.digest == digest and pointers.has(wanted) and @find(wanted) is none
    }

    invariant ids.size == at
    invariant every i in 0..at {
      @holds(ids[i], pointers[i].digest)
        or (ids[i].shelf == shelf
          and ids[i].index < missing.size
          and missing.entry_list()[ids[i].index].key == pointers[i].digest)
    }

    ids.push(@find(pointer)
      else NodeId { shelf, index: missing.position_or_insert(pointer.digest, pointer) })
  }

  if not missing.is_empty() { @own.read_shelf(@store, missing.values()) }
  ids
}

pub fn Reader.load(edit self, pointer: Pointer) -> NodeId {
  claim if succeeds { @holds(result, pointer.digest) }

  @find(pointer) else @fetch([pointer])[0]
}

// Returns the node at this level that each key is in, or would go in. The keys have to be in order.
// They all go down a level at a time, so that the nodes can be hashed together.
pub fn Reader.nodes_for(edit self, root: Pointer, keys: [[u8]], level: u8 = 0) -> List<NodeId> {
  claim if succeeds { result.size == keys.size }

  if any at in 1..keys.size { keys[at].less(keys[at - 1]) } { panic("the keys are in order") }
  if keys.is_empty() { return [] }

  // Node `i` has the keys from `bounds[i]` up to `bounds[i + 1]`.
  var ids: List<NodeId> = [@load(root)], bounds: List<Int> = [0, keys.size]
  var choices = List.filled(keys.size, 0)
  for _ in level..@node(ids[0]).level {
    invariant choices.size == keys.size and are_bounds(bounds, ids.size, keys.size)

    var children = List<Pointer>(), child_bounds = List<Int>()
    for position, id in ids {
      invariant choices.size == keys.size and children.size == child_bounds.size
      invariant if position == 0 {
        child_bounds.is_empty()
      } else {
        are_bounds(child_bounds + [bounds[position]], children.size, bounds[position])
      }

      (parent, start, end) = (@node(id), bounds[position], bounds[position + 1])
      choose_children(parent, keys[start..end], edit choices[start..end])
      for at in start..end {
        invariant if at == 0 {
          child_bounds.is_empty()
        } else {
          are_bounds(child_bounds + [at], children.size, at)
        }

        if at > start and choices[at] == choices[at - 1] { continue }
        children.push(parent.child(choices[at]))
        child_bounds.push(at)
      }
    }

    child_bounds.push(keys.size)
    (ids, bounds) = (@fetch(children), child_bounds)
  }

  var homes = List<NodeId>()
  for position, id in ids {
    invariant homes.size == bounds[position]

    homes.grow_to(bounds[position + 1], id)
  }

  homes
}

// Whether these cut `size` keys into `count` runs, of which none is empty.
spec fn are_bounds(bounds: [Int], count: Int, size: Int) -> Bool {
  bounds.size == count + 1
    and count > 0
    and bounds[0] == 0
    and bounds[count] == size
    and every at in 0..count { 0 <= bounds[at] < bounds[at + 1] <= size }
}

// Finds the child that each key is under. Keys between two that have the same one aren't sought.
fn choose_children(parent: Node, keys: [[u8]], edit choices: [Int]) {
  require keys.size > 0, choices.size == keys.size

  last = keys.size - 1
  choices[0] = parent.floor(keys[0]) else 0
  if last > 0 { choices[last] = parent.floor(keys[last]) else 0 }
  choose_between(parent, keys, edit choices)
}

fn choose_between(parent: Node, keys: [[u8]], edit choices: [Int]) {
  require choices.size == keys.size

  if keys.size <= 2 { return }
  if choices[0] == choices[keys.size - 1] { return choices.fill(choices[0]) }

  middle = keys.size / 2
  choices[middle] = parent.floor(keys[middle]) else 0
  choose_between(parent, keys[..=middle], edit choices[..=middle])
  choose_between(parent, keys[middle..], edit choices[middle..])
}

// Returns the node at this level that has the last key before `key`, or else the level's first.
pub fn Reader.node_before(edit self, root: Pointer, key: [u8], level: u8) -> NodeId {
  var id = @load(root)
  while @node(id).level > level {
    child = @node(id).child(max(@node(id).seek(key).index - 1, 0))
    id = @load(child)
  }

  id
}

// The keys have to be in order.
pub fn Reader.get_each(edit self, root: Pointer, keys: [List<u8>]) -> List<Value?> {
  claim if succeeds { result.size == keys.size }

  leaves = @nodes_for(root, keys.map(key => key[..]))
  List.filled_by(keys.size, at => @node(leaves[at]).get(keys[at]))
}

// Returns the first key that begins with each prefix, for those that have one. They have to be in
// order.
pub fn Reader.first_keys(edit self, root: Pointer, prefixes: [List<u8>]) -> List<List<u8>> {
  require every prefix in prefixes { prefix.size > 0 and prefix[prefix.size - 1] < 255 }

  var keys = List<List<u8>>()
  for at, id in @nodes_for(root, prefixes.map(prefix => prefix[..])) {
    index = @node(id).seek(prefixes[at]).index
    if index < @node(id).size() {
      key = @node(id).key(index)
      if key.starts_with(prefixes[at]) { keys.push(key) }
    } else {
      var next_prefix = copy prefixes[at], items = List<Item>()
      next_prefix[next_prefix.size - 1] += 1
      @scan(edit items, root, prefixes[at], next_prefix, limit: 1)
      for item in take items { keys.push(take item.key) }
    }
  }

  keys
}

// Adds the items from `low` up to but not including `high`, until there are `limit` in all.
pub fn Reader.scan(
  edit self,
  edit items: List<Item>,
  root: Pointer,
  low: [u8],
  high: [u8],
  limit: Int,
) {
  id = @load(root)
  (first, end) = (@node(id).seek(low), @node(id).seek(high).index)
  if @node(id).level == 0 {
    for index in first.index..end {
      if items.size >= limit { return }
      items.push(Item { key: @node(id).key(index), value: @node(id).value(index) })
    }
  } else {
    for index in max(first.index - Int(not first.is_found), 0)..end {
      if items.size >= limit { return }
      child = @node(id).child(index)
      @scan(edit items, child, low, high, limit)
    }
  }
}
