// A sorted map that's stored as a copy-on-write tree of nodes. A tree is just a pointer to its
// root, and an update makes a new root that shares every node it didn't have to change.
//
// The keys alone decide the tree's shape: each has a rank that comes from its hash, and starts a
// new node at every level below that rank. So equal contents always give equal digests, whatever
// series of updates led to them. That's what lets two machines agree on a snapshot by one digest.
import sha256
import ./jobs
import ./node { Item, Node, Value }
import ./reading { Cache, NodeId, Reader }
import ./store { Pointer, Store }

must only panic explicitly

// A node has 2^5 entries on average. This is part of the format, since it decides the digests.
const fanout_bits = 5

pub type FanoutBits = Int where 1 <= it <= 8

// The tree with no keys. It has no block.
pub const empty = Pointer { address: 0, size: 0, digest: sha256.sha256([]) }

// How the work on a tree is cut up. Tests use small numbers, so that a few keys make a tall tree
// and many jobs.
// - `bits`: a node has 2^bits entries on average.
// - `job_size`: about how many keys one job takes.
// - `blocks_per_job`: the same, for blocks of contents.
// - `jobs_at_once`: how many jobs are prepared before they're run, which bounds their memory.
pub data Scale {
  bits: FanoutBits = fanout_bits,
  job_size: JobSize = 256,
  blocks_per_job: JobSize = 64,
  jobs_at_once: JobSize = 64,
}

pub type JobSize = Int where 1 <= it <= 1 << 20

// All the trees in one store, and every node that has been read from it.
pub type Forest { pub store: Store, pub readonly scale: Scale, cache: Cache = Cache.new() }

pub fn Forest.new(take store: Store, scale: Scale = Scale {}) -> Forest { Forest { store, scale } }

pub fn Forest.nodes_read(self) -> Int { @cache.blocks_read() }

// Runs the jobs on all cores, and returns their results in order.
pub fn Forest.run_each<T: Any, R: Copy + Owned, E: Copy>(
  edit self,
  all_jobs: [T],
  work: concurrent fn(edit Reader, T) -> R fails E,
) -> List<R> {
  claim if succeeds { result.size == all_jobs.size }

  @store.prepare_for(all_jobs.size)
  done = jobs.map(all_jobs, job => {
    var reader = Reader.new(@store, @cache)
    result = work(edit reader, job)
    (result, reader.finish())
  })

  var results = List<R>()
  for (result, nodes) in take done {
    results.push(result)
    @cache.add_all(nodes)
  }

  results
}

// Cuts the items into jobs, and joins what `work` returns for each.
pub fn Forest.map<T: Any, R: Copy + Owned, E: Copy>(
  edit self,
  items: [T],
  work: concurrent fn(edit Reader, [T]) -> List<R> fails E,
) -> List<R> {
  var results = List<R>()
  results.reserve(items.size)
  for part in take @run_each(jobs.cut(items, @scale.job_size), work) { results.append(part) }
  results
}

// Runs the jobs on all cores, and appends the bytes that each returns, in order. Returns where each
// job's bytes went, with its other result.
pub fn Forest.append_each<T: Any, R: Copy + Owned, E: Copy>(
  edit self,
  all_jobs: [T],
  work: concurrent fn(edit Reader, T) -> (List<u8>, R) fails E,
) -> List<(Size, R)> {
  var results = List<(Size, R)>()
  for (address, (rest, nodes)) in take @store.append_each(all_jobs, (store, job) => {
    var reader = Reader.new(store, @cache)
    (bytes, rest) = work(edit reader, job)
    (bytes, (rest, reader.finish()))
  }) {
    results.push((address, rest))
    @cache.add_all(nodes)
  }

  results
}

// Reads a node, unless it has been read already.
pub fn Forest.load(edit self, pointer: Pointer) -> NodeId {
  claim if succeeds { @cache.holds(result, pointer.digest) }

  if @cache.find(pointer) is some(id) { return id }

  var reader = Reader.new(@store, @cache)
  id = reader.load(pointer)
  @cache.add_all(reader.finish())
  id
}

pub fn Forest.node(self, id: NodeId) -> Node { @cache.node(id) }

pub fn Forest.get(edit self, root: Pointer, key: [u8]) -> Value? {
  var pointer = root
  loop {
    id = @load(pointer)
    node = @cache.node(id)
    if node.level == 0 { return node.get(key) }
    pointer = node.child(try node.floor(key))
  }
}

// Reads the levels above the leaves, from the top down, while each has at most this many nodes.
pub fn Forest.load_upper_levels(edit self, root: Pointer, most_nodes: Int) {
  claim before Forest.map<Pointer>(_, wanted, _) { wanted.size <= max(most_nodes, 0) }

  var pointers: List<Pointer> = [root]
  for _ in 1..@level_of(root) {
    parents = pointers.map(pointer => @load(pointer))
    pointers.clear()
    for id in parents {
      parent = @node(id)
      if pointers.size + parent.size() > most_nodes { return }
      pointers.append(List.filled_by(parent.size(), at => parent.child(at)))
    }

    missing = pointers.filter(pointer => @cache.find(pointer) is none)
    _ = @map(missing, (edit reader, job) => reader.fetch(job))
  }
}

// Returns the items from `low` up to but not including `high`, or just the first `limit` of them.
pub fn Forest.scan(
  edit self,
  root: Pointer,
  low: [u8],
  high: [u8],
  limit: Int = Int.max_value(),
) -> List<Item> {
  var items = List<Item>(), reader = Reader.new(@store, @cache)
  reader.scan(edit items, root, low, high, limit)
  @cache.add_all(reader.finish())
  items
}

// Returns the lowest node that covers all that this one does.
pub fn Forest.trim_root(edit self, root: Pointer) -> Pointer {
  var top = root
  loop {
    id = @load(top)
    node = @cache.node(id)
    if node.level == 0 or node.size() > 1 { return top }
    top = node.child(0)
  }
}

pub fn Forest.level_of(edit self, pointer: Pointer) -> u8 {
  id = @load(pointer)
  @cache.node(id).level
}
