// A sorted map that's stored as a copy-on-write tree of nodes. A tree is just a pointer to its
// root, and an update makes a new root that shares every node it didn't have to change.
//
// The keys alone decide the tree's shape: each has a rank that comes from its hash, and starts a
// new node at every level below that rank. So equal contents always give equal digests, whatever
// series of updates led to them. That's what lets two machines agree on a snapshot by one digest.
import io
import sha256
import xxh
import ./node as nodes { Node, Value }
import ./store as stores { Digest, Pointer, Store }

// A node has 2^5 entries on average. This is part of the format, since it decides the digests.
const fanout_bits = 5

pub type FanoutBits = Int where 1 <= it <= 8

// The tree with no keys. It has no block.
pub const empty = Pointer { address: 0, size: 0, digest: sha256.sha256([]) }

pub data Item { key: List<u8>, value: Value }

// Sets a key's value, or removes the key if `value` is none.
pub data Update { key: List<u8>, value: Value? }

// All the trees in one store. `nodes_read` counts the nodes that were fetched from it.
pub type Forest {
  pub store: Store,
  pub readonly nodes_read: Int = 0,
  fanout_bits: FanoutBits,
  cache: Map<Digest, Frozen<Node>> = Map(),
}

// Tests pass a smaller `bits`, to get tall trees from a few keys.
pub fn Forest.new(take store: Store, bits: FanoutBits = fanout_bits) -> Forest {
  Forest { store, fanout_bits: bits }
}

// Returns a node, and keeps it for later calls.
pub fn Forest.node(edit self, pointer: Pointer) -> Frozen<Node> {
  if pointer.size == 0 { return Frozen.of(Node.new(0)) }
  if @cache.get(pointer.digest) is some(cached) { return cached }

  block = @store.read_unchecked(pointer)
  node = Frozen.of(nodes.decode(block, pointer.digest) else fail stores.bad_block(pointer))
  @nodes_read += 1
  @cache[pointer.digest] = node
  node
}

pub fn Forest.get(edit self, root: Pointer, key: [u8]) -> Value? {
  var node = @node(root)
  loop {
    index = try node.floor(key)
    if node.level == 0 {
      return if node.key(index) == key { node.values[index] } else { none }
    }

    node = @node(node.child(index))
  }
}

// Returns the items from `low` up to but not including `high`, or just the first `limit` of them.
pub fn Forest.scan(
  edit self,
  root: Pointer,
  low: [u8],
  high: [u8],
  limit: Int = Int.max_value(),
) -> List<Item> {
  var items = List<Item>()
  @scan_into(edit items, root, low, high, limit)
  items
}

fn Forest.scan_into(
  edit self,
  edit items: List<Item>,
  at: Pointer,
  low: [u8],
  high: [u8],
  limit: Int,
) {
  node = @node(at)
  for index in (node.floor(low) else 0)..node.size() {
    key = node.key(index)
    if items.size >= limit or not key.less(high) { break }
    if node.level > 0 {
      @scan_into(edit items, node.child(index), low, high, limit)
    } else if not key.less(low) {
      items.push(Item { key, value: node.values[index] })
    }
  }
}

// Returns the tree with these updates made. Their keys have to be in rising order.
pub fn Forest.update(edit self, root: Pointer, updates: [Update]) -> Pointer {
  if updates.is_empty() { return root }

  var builder = Builder { rest: updates }
  builder.rewrite(edit self, root, none)
  builder.finish(edit self)
}

fn Forest.rank(self, key: [u8]) -> Int { xxh.xxh64(key).trailing_zeros() / @fanout_bits }

fn Forest.write(edit self, node: Node) -> Pointer {
  (block, digest) = node.encode()
  Pointer { address: @store.append(block), size: block.size, digest }
}

// Builds a tree from left to right. `open` has the unfinished node at each level, and `rest` has
// the updates that are still to be made.
type Builder { open: List<Node> = [], rest: [Update] }

// Adds an old node's contents, with their updates. `next_key` is the old tree's key after them.
fn Builder.rewrite(edit self, edit forest: Forest, at: Pointer, next_key: [u8]?) {
  node = forest.node(at)
  for index, value in node.values {
    key = node.key(index)
    if node.level == 0 {
      @insert_before(edit forest, key)
      if @rest.first() is some(update) and update.key == key { continue }
      @add(edit forest, 0, key, value)
      continue
    }

    key_after_child: [u8]? = if index + 1 < node.size() { node.key(index + 1) } else { next_key }
    if @has_work_before(key_after_child) {
      @rewrite(edit forest, node.child(index), key_after_child)
    } else {
      for level in 0..Int(node.level) { @close(edit forest, level) }
      @add(edit forest, node.level, key, value)
    }
  }

  if node.level == 0 { @insert_before(edit forest, next_key) }
}

// Whether the subtree that ends at `next_key` changes. Removing that key changes it too, as the
// keys that followed then have no node of their own.
fn Builder.has_work_before(self, next_key: [u8]?) -> Bool {
  update = @rest.first() else return false
  end = next_key else return true
  update.key.less(end) or (update.key == end and update.value is none)
}

// Makes the updates that come before `end`, or all of them if it's none.
fn Builder.insert_before(edit self, edit forest: Forest, end: [u8]?) {
  while @rest.size > 0 {
    update = @rest[0]
    if end is some(key) and not update.key.less(key) { break }
    if update.value is some(value) { @add(edit forest, 0, update.key, value) }
    @rest = @rest[1..]
  }
}

fn Builder.add(edit self, edit forest: Forest, level: Int, key: [u8], value: Value) fails io.Error {
  while @open.size <= level { @open.push(Node.new(u8(@open.size))) }
  if forest.rank(key) > level { @close(edit forest, level) }
  @open[level].push(key, value)
}

// Writes the unfinished node at this level, if there is one, and adds it to the level above.
fn Builder.close(edit self, edit forest: Forest, level: Int) fails io.Error {
  if level >= @open.size or @open[level].size() == 0 { return }

  pointer = forest.write(@open[level])
  first_key = copy @open[level].key(0)
  @open[level].clear()
  @add(edit forest, level + 1, first_key, :block(pointer))
}

// Returns the root, which is the lowest node that covers every key.
fn Builder.finish(edit self, edit forest: Forest) -> Pointer {
  if @open.is_empty() { return empty }

  var level = 0
  while level < @open.size - 1 {
    @close(edit forest, level)
    level += 1
  }

  top = @open[level]
  if level == 0 or top.size() > 1 { return forest.write(top) }

  var root = top.child(0)
  loop {
    node = forest.node(root)
    if node.level == 0 or node.size() > 1 { return root }
    root = node.child(0)
  }
}
