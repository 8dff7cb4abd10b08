// Reads nodes for one job, while other jobs do the same on other cores. They all share the nodes
// that had been read when they began, and each keeps those that it reads for itself.
import ./node as nodes { Item, Node, Value }
import ./store as stores { Digest, Pointer, Store }
import ./tree

// A node's position in a Cache. A Reader numbers its own nodes after the shared ones.
pub type NodeId = Size

pub type Cache { nodes: List<Node> = [], ids: Map<Digest, NodeId> = Map() }

// Returns a cache that has just the empty tree's node, which is in no block.
pub fn Cache.new() -> Cache {
  Cache { nodes: [Node.empty()], ids: Map.of_pairs([(tree.empty.digest, NodeId(0))]) }
}

pub fn Cache.blocks_read(self) -> Int { @nodes.size - 1 }

pub fn Cache.find(self, pointer: Pointer) -> NodeId? { @ids.get(pointer.digest) }

pub fn Cache.node(self, id: NodeId) -> read Node { @nodes[id] }

// Adds the nodes that a Reader has read, unless another has read them too.
pub fn Cache.add_all(edit self, take other: Cache) {
  var position = 0
  for node in take other.nodes {
    id = @ids.get_or_insert(other.ids.key_at(position), @nodes.size)
    if id == @nodes.size { @nodes.push(node) }
    position += 1
  }
}

pub type Reader { pub readonly store: read Store, shared: read Cache, own: Cache = Cache {} }

pub fn Reader.new(store: Store, shared: Cache) -> Reader { Reader { store, shared } }

// Returns the nodes that it has read.
pub fn Reader.finish(take self) -> Cache { take @own }

pub fn Reader.node(self, id: NodeId) -> read Node {
  if id < @shared.nodes.size { @shared.nodes[id] } else { @own.nodes[id - @shared.nodes.size] }
}

// Reads and checks the nodes that it doesn't have yet. After a failure it's of no more use.
pub fn Reader.fetch(edit self, pointers: [Pointer]) -> List<NodeId> {
  var ids = List<NodeId>(), missing = List<Pointer>()
  for pointer in pointers {
    ids.push(@shared.find(pointer) else {
      next: NodeId = @shared.nodes.size + @own.ids.size
      id: NodeId = @own.ids.get_or_insert(pointer.digest, next)
      if id == next { missing.push(pointer) }
      id
    })
  }

  blocks = missing.map(pointer => @store.read_unchecked(pointer))
  var position = 0
  for node in take nodes.decode_each(blocks, missing.map(pointer => pointer.digest)) {
    @own.nodes.push(node else fail stores.bad_block(missing[position]))
    position += 1
  }

  ids
}

pub fn Reader.load(edit self, pointer: Pointer) -> NodeId {
  @shared.find(pointer) else @fetch([pointer])[0]
}

// Returns the node at this level that each key is in, or would go in. All the keys go down a level
// at a time, so that the nodes can be hashed together. It's quickest if they're in order.
pub fn Reader.nodes_for(edit self, root: Pointer, keys: [[u8]], level: u8 = 0) -> List<NodeId> {
  top = @load(root)
  var ids = List.filled(keys.size, top), children = List<Pointer>()
  for _ in level..@node(top).level {
    children.clear()
    var latest = (-1, 0)
    for at, key in keys {
      parent = @node(ids[at])
      index = parent.floor(key) else 0
      if (Int(ids[at]), index) != latest { children.push(parent.child(index)) }
      latest = (ids[at], index)
      ids[at] = children.size - 1
    }

    fetched = @fetch(children)
    for edit id in ids { id = fetched[id] }
  }

  ids
}

// Returns the node at this level that has the last key before `key`, or else the level's first.
pub fn Reader.node_before(edit self, root: Pointer, key: [u8], level: u8) -> NodeId {
  var id = @load(root)
  while @node(id).level > level {
    child = @node(id).child(max(@node(id).seek(key).index - 1, 0))
    id = @load(child)
  }

  id
}

pub fn Reader.get_each(edit self, root: Pointer, keys: [List<u8>]) -> List<Value?> {
  leaves = @nodes_for(root, keys.map(key => key[..]))
  List.filled_by(keys.size, at => @node(leaves[at]).get(keys[at]))
}

// Returns the first key that begins with each prefix, for those that have one. No prefix may end
// with the byte 255.
pub fn Reader.first_keys(edit self, root: Pointer, prefixes: [List<u8>]) -> List<List<u8>> {
  var keys = List<List<u8>>()
  for at, id in @nodes_for(root, prefixes.map(prefix => prefix[..])) {
    index = @node(id).seek(prefixes[at]).index
    if index < @node(id).size() {
      key = @node(id).key(index)
      if key.starts_with(prefixes[at]) { keys.push(key) }
    } else {
      var next_prefix = copy prefixes[at], items = List<Item>()
      next_prefix[next_prefix.size - 1] += 1
      @scan(edit items, root, prefixes[at], next_prefix, limit: 1)
      for item in take items { keys.push(take item.key) }
    }
  }

  keys
}

// Adds the items from `low` up to but not including `high`, until there are `limit` in all.
pub fn Reader.scan(
  edit self,
  edit items: List<Item>,
  root: Pointer,
  low: [u8],
  high: [u8],
  limit: Int,
) {
  id = @load(root)
  (first, end) = (@node(id).seek(low), @node(id).seek(high).index)
  if @node(id).level == 0 {
    for index in first.index..end {
      if items.size >= limit { return }
      items.push(Item { key: @node(id).key(index), value: @node(id).value(index) })
    }
  } else {
    for index in max(first.index - Int(not first.is_found), 0)..end {
      if items.size >= limit { return }
      child = @node(id).child(index)
      @scan(edit items, child, low, high, limit)
    }
  }
}
