// A sorted map that's stored as a copy-on-write tree of nodes. A tree is just a pointer to its
// root, and an update makes a new root that shares every node it didn't have to change.
//
// The keys alone decide the tree's shape: each has a rank that comes from its hash, and starts a
// new node at every level below that rank. So equal contents always give equal digests, whatever
// series of updates led to them. That's what lets two machines agree on a snapshot by one digest.
import io
import sha256
import xxh
import ./jobs
import ./node { Node, Value }
import ./reading { Cache, NodeId, Reader }
import ./store { Pointer, Store }

// A node has 2^5 entries on average. This is part of the format, since it decides the digests.
const fanout_bits = 5

pub type FanoutBits = Int where 1 <= it <= 8

// The tree with no keys. It has no block.
pub const empty = Pointer { address: 0, size: 0, digest: sha256.sha256([]) }

pub data Item { key: List<u8>, value: Value }

// Sets a key's value, or removes the key if `value` is none.
pub data Update { key: List<u8>, value: Value? }

// How the work on a tree is cut up. Tests use small numbers, so that a few keys make a tall tree
// and many jobs.
// - `bits`: a node has 2^bits entries on average.
// - `job_size`: the most items that one job takes. A job with far fewer isn't worth another core.
pub data Scale { bits: FanoutBits = fanout_bits, job_size: JobSize = 256 }

pub type JobSize = Int where 1 <= it <= 1 << 20

// All the trees in one store, and every node that has been read from it.
pub type Forest { pub store: Store, pub readonly scale: Scale, cache: Cache = Cache.new() }

pub fn Forest.new(take store: Store, scale: Scale = Scale {}) -> Forest { Forest { store, scale } }

pub fn Forest.nodes_read(self) -> Int { @cache.blocks_read() }

// Cuts the items into jobs, and joins what `work` returns for each. The jobs run on all cores.
pub fn Forest.map<T: Any, R: Copy + Owned, E: Copy>(
  edit self,
  items: [T],
  work: concurrent fn(edit Reader, [T]) -> List<R> fails E,
) -> List<R> {
  var results = List<R>()
  for (part, nodes) in take jobs.map(jobs.cut(items, @scale.job_size), job => {
    var reader = Reader.new(@store, @cache)
    part = work(edit reader, job)
    (part, reader.finish())
  }) {
    results.append(part)
    @cache.add_all(nodes)
  }

  results
}

// Returns a copy of a node.
pub fn Forest.node(edit self, pointer: Pointer) -> Node {
  id = @load(pointer)
  @cache.node(id)
}

fn Forest.load(edit self, pointer: Pointer) -> NodeId {
  if @cache.find(pointer) is some(id) { return id }

  var reader = Reader.new(@store, @cache)
  id = reader.fetch([pointer])[0]
  @cache.add_all(reader.finish())
  id
}

pub fn Forest.get(edit self, root: Pointer, key: [u8]) -> Value? {
  var pointer = root
  loop {
    id = @load(pointer)
    node = @cache.node(id)
    if node.level == 0 { return node.get(key) }
    pointer = node.child(try node.floor(key))
  }
}

// Returns the value of each item's key. It's quickest if the keys are nearly in order.
pub fn Forest.get_each<T: Any>(
  edit self,
  root: Pointer,
  items: [T],
  key_of: concurrent fn(T) -> List<u8>,
) -> List<Value?> {
  @map(items, (edit reader, job) => reader.get_each(root, job.map(key_of)))
}

// Returns the items from `low` up to but not including `high`, or just the first `limit` of them.
pub fn Forest.scan(
  edit self,
  root: Pointer,
  low: [u8],
  high: [u8],
  limit: Int = Int.max_value(),
) -> List<Item> {
  var items = List<Item>()
  @scan_into(edit items, root, low, high, limit)
  items
}

fn Forest.scan_into(
  edit self,
  edit items: List<Item>,
  at: Pointer,
  low: [u8],
  high: [u8],
  limit: Int,
) {
  id = @load(at)
  for index in (@cache.node(id).floor(low) else 0)..@cache.node(id).size() {
    node = @cache.node(id)
    key = node.key(index)
    if items.size >= limit or not key.less(high) { break }
    if node.level > 0 {
      child = node.child(index)
      @scan_into(edit items, child, low, high, limit)
    } else if not key.less(low) {
      items.push(Item { key, value: node.values[index] })
    }
  }
}

// Returns the tree with these updates made. Their keys have to be in rising order.
pub fn Forest.update(edit self, root: Pointer, updates: [Update]) -> Pointer {
  if updates.is_empty() { return root }

  var builder = Builder { rest: updates }
  builder.rewrite(edit self, root, none)
  builder.finish(edit self)
}

fn Forest.rank(self, key: [u8]) -> Int { xxh.xxh64(key).trailing_zeros() / @scale.bits }

fn Forest.write(edit self, node: Node) -> Pointer {
  (block, digest) = node.encode()
  Pointer { address: @store.append(block), size: block.size, digest }
}

// Builds a tree from left to right. `open` has the unfinished node at each level, and `rest` has
// the updates that are still to be made.
type Builder { open: List<Node> = [], rest: [Update] }

// Adds an old node's contents, with their updates. `next_key` is the old tree's key after them.
fn Builder.rewrite(edit self, edit forest: Forest, at: Pointer, next_key: [u8]?) {
  node = forest.node(at)
  for index, value in node.values {
    key = node.key(index)
    if node.level == 0 {
      @insert_before(edit forest, key)
      if @rest.first() is some(update) and update.key == key { continue }
      @add(edit forest, 0, key, value)
      continue
    }

    key_after_child: [u8]? = if index + 1 < node.size() { node.key(index + 1) } else { next_key }
    if @has_work_before(key_after_child) {
      @rewrite(edit forest, node.child(index), key_after_child)
    } else {
      for level in 0..Int(node.level) { @close(edit forest, level) }
      @add(edit forest, node.level, key, value)
    }
  }

  if node.level == 0 { @insert_before(edit forest, next_key) }
}

// Whether the subtree that ends at `next_key` changes. Removing that key changes it too, as the
// keys that followed then have no node of their own.
fn Builder.has_work_before(self, next_key: [u8]?) -> Bool {
  update = @rest.first() else return false
  end = next_key else return true
  update.key.less(end) or (update.key == end and update.value is none)
}

// Makes the updates that come before `end`, or all of them if it's none.
fn Builder.insert_before(edit self, edit forest: Forest, end: [u8]?) {
  while @rest.size > 0 {
    update = @rest[0]
    if end is some(key) and not update.key.less(key) { break }
    if update.value is some(value) { @add(edit forest, 0, update.key, value) }
    @rest = @rest[1..]
  }
}

fn Builder.add(edit self, edit forest: Forest, level: Int, key: [u8], value: Value) fails io.Error {
  while @open.size <= level { @open.push(Node.new(u8(@open.size))) }
  if forest.rank(key) > level { @close(edit forest, level) }
  @open[level].push(key, value)
}

// Writes the unfinished node at this level, if there is one, and adds it to the level above.
fn Builder.close(edit self, edit forest: Forest, level: Int) fails io.Error {
  if level >= @open.size or @open[level].size() == 0 { return }

  pointer = forest.write(@open[level])
  first_key = copy @open[level].key(0)
  @open[level].clear()
  @add(edit forest, level + 1, first_key, :block(pointer))
}

// Returns the root, which is the lowest node that covers every key.
fn Builder.finish(edit self, edit forest: Forest) -> Pointer {
  if @open.is_empty() { return empty }

  var level = 0
  while level < @open.size - 1 {
    @close(edit forest, level)
    level += 1
  }

  top = @open[level]
  if level == 0 or top.size() > 1 { return forest.write(top) }

  var root = top.child(0)
  loop {
    node = forest.node(root)
    if node.level == 0 or node.size() > 1 { return root }
    root = node.child(0)
  }
}
