// Finds the differences between two trees without reading the blocks that they share.
//
// It works a level at a time, from the roots down. The entries that differ at one level are the
// nodes to open at the next, so no block below the roots is read if both trees have it.
import ./jobs
import ./node { Node, Value }
import ./reading { NodeId, Reader }
import ./store { Pointer }
import ./tree { Forest }

// A node that only one of the trees has, and its first key.
data Subtree { key: List<u8>, pointer: Pointer }

// The nodes to open at one level of the earlier tree, and of the later one.
data Unshared { before: List<Subtree> = [], after: List<Subtree> = [] }

// Calls `note` with each key that differs, and its values in the two trees. The keys are shared out
// among copies of `blank`, which are returned in order, along with how many shared subtrees were
// skipped.
pub fn differences<R: Copy + Owned, E: Copy>(
  edit forest: Forest,
  before: Pointer,
  after: Pointer,
  blank: R,
  note: concurrent fn(edit R, [u8], Value?, Value?) fails E,
) -> (List<R>, Int) {
  if before.digest == after.digest { return ([], 1) }

  (root_before, root_after) = (Root.of(edit forest, before), Root.of(edit forest, after))
  var open = Unshared {}, skipped = 0, level = max(root_before.level, root_after.level)
  loop {
    // The shorter tree joins in at its root's level, and may be a subtree of the other.
    if root_before.level == level {
      skipped += join(edit open.before, edit open.after, root_before.subtree)
    }

    if root_after.level == level {
      skipped += join(edit open.after, edit open.before, root_after.subtree)
    }

    if level == 0 { break }

    parts = compare_level(edit forest, open, Unshared {}, Unshared.note)
    open = Unshared {}
    for (part, equal_count) in take parts {
      open.before.append(part.before)
      open.after.append(part.after)
      skipped += equal_count
    }

    level -= 1
  }

  var notes = List<R>()
  for (part, _) in take compare_level(edit forest, open, blank, note) { notes.push(part) }
  (notes, skipped)
}

data Root { level: u8, subtree: Subtree }

fn Root.of(edit forest: Forest, pointer: Pointer) -> Root {
  id = forest.load(pointer)
  node = forest.node(id)
  Root { level: node.level, subtree: Subtree { key: node.first_key(), pointer } }
}

// Adds a tree's root to its side, unless the other side has it too. Returns 1 if it's skipped.
fn join(edit ours: List<Subtree>, edit theirs: List<Subtree>, root: Subtree) -> Int {
  if theirs.find_where(other => other.pointer.digest == root.pointer.digest) is some(at) {
    theirs.remove(at)
    return 1
  }

  if root.pointer.size > 0 { ours.push(root) }
  0
}

fn Unshared.note(edit self, key: [u8], was: Value?, now: Value?) {
  if was is some(:block(pointer)) { @before.push(Subtree { key, pointer }) }
  if now is some(:block(pointer)) { @after.push(Subtree { key, pointer }) }
}

// The keys from `low` up to but not including `high`. Either end may be open.
data KeyRange { low: [u8]?, high: [u8]? }

// Compares the nodes' entries on all cores. Returns each job's notes, and how many were equal.
fn compare_level<R: Copy + Owned, E: Copy>(
  edit forest: Forest,
  open: Unshared,
  blank: R,
  note: concurrent fn(edit R, [u8], Value?, Value?) fails E,
) -> List<(R, Int)> {
  longer: [Subtree] = if open.before.size > open.after.size { open.before } else { open.after }
  runs = jobs.cut(longer, forest.scale.job_size.ceil_div(2))
  ranges = List.filled_by(runs.size, at => KeyRange {
    low: if at > 0 { runs[at][0].key[..] } else { none },
    high: if at + 1 < runs.size { runs[at + 1][0].key[..] } else { none },
  })

  forest.run_each(ranges, (edit reader, range) => {
    (before, after) = (range.pointers_in(open.before), range.pointers_in(open.after))
    ids = reader.fetch(before + after)
    var notes = copy blank
    equal_count = merge(
      Walk.new(reader, ids[..before.size], range),
      Walk.new(reader, ids[before.size..], range),
      (key, was, now) => note(edit notes, key, was, now),
    )

    (notes, equal_count)
  })
}

// Returns the nodes that may have keys in the range.
fn KeyRange.pointers_in(self, nodes: [Subtree]) -> List<Pointer> {
  start = if @low is some(low) { nodes.partition_point(node => not low.less(node.key)) } else { 0 }
  end = if @high is some(high) {
    nodes.partition_point(node => node.key.less(high))
  } else {
    nodes.size
  }

  nodes[max(start - 1, 0)..end].map(node => node.pointer)
}

// Calls `visit` with each key that differs, and returns how many don't.
fn merge<E>(take left: Walk, take right: Walk, visit: fn([u8], Value?, Value?) fails E) -> Int {
  var equal_count = 0
  while not (left.is_done() and right.is_done()) {
    if left.is_behind(right) {
      visit(left.key, left.value(), none)
      left.skip(1)
    } else if right.is_behind(left) {
      visit(right.key, none, right.value())
      right.skip(1)
    } else {
      (was, now) = (left.value(), right.value())
      if is_same(was, now) { equal_count += 1 } else { visit(left.key, was, now) }

      // After the same key, the same bytes mean the same entries.
      count = left.node().equal_entries(left.index + 1, left.end, right.node(), right.index + 1)
      equal_count += count
      left.skip(1 + count)
      right.skip(1 + count)
    }
  }

  equal_count
}

fn is_same(first: Value, second: Value) -> Bool {
  if first is :block(a) and second is :block(b) { a.digest == b.digest } else { first == second }
}

// Goes through the entries of some nodes that are in a range. It's at entry `index` of the node
// at `position`, whose entries in the range stop at `end`, and `key` is that entry's.
type Walk {
  nodes: List<Node>,
  range: KeyRange,
  position: Size = 0,
  index: Int = 0,
  end: Int = 0,
  key: List<u8> = [],
}

fn Walk.new(reader: Reader, ids: [NodeId], range: KeyRange) -> Walk {
  var walk = Walk { nodes: ids.map(id => reader.node(id)), range }
  walk.enter_node()
  walk
}

fn Walk.is_done(self) -> Bool { @position == @nodes.size }

fn Walk.node(self) -> Node { @nodes[@position] }

fn Walk.value(self) -> Value { @node().value(@index) }

fn Walk.is_behind(self, other: Walk) -> Bool {
  not @is_done() and (other.is_done() or @key.less(other.key))
}

fn Walk.skip(edit self, count: Int) {
  @index += count
  if @index == @end {
    @position += 1
    @enter_node()
  } else if count == 1 {
    @nodes[@position].advance_key(@index, edit @key)
  } else {
    @nodes[@position].load_key(@index, edit @key)
  }
}

// Goes to the first entry in the range, in this node or a later one.
fn Walk.enter_node(edit self) {
  while not @is_done() {
    node = @nodes[@position]
    @index = if @position == 0 and @range.low is some(low) { node.seek(low).index } else { 0 }
    @end = if @position + 1 == @nodes.size and @range.high is some(high) {
      node.seek(high).index
    } else {
      node.size()
    }

    if @index < @end { return node.load_key(@index, edit @key) }
    @position += 1
  }
}
