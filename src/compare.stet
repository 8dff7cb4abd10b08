// Finds the differences between two trees without reading the blocks that they share.
//
// It works a level at a time, from the roots down. The entries that differ at one level are the
// nodes to open at the next, so no block below the roots is read if both trees have it.
part proofs/compare

import ./format
import ./jobs
import ./node { Node, Value }
import ./store { Pointer, plus }
import ./tree { Forest }

must only panic explicitly

// A node that only one of the trees has, and its first key.
data Subtree { key: List<u8>, pointer: Pointer }

// The nodes to open at one level of the earlier tree, and of the later one.
data Unshared { before: List<Subtree> = [], after: List<Subtree> = [] }

// Calls `note` with each key that differs, and its values in the two trees. The keys are shared out
// among copies of `blank`, which are returned in order, along with how many shared subtrees were
// skipped.
pub fn differences<R: Copy + Owned, E: Copy>(
  edit forest: Forest,
  before: Pointer,
  after: Pointer,
  blank: R,
  note: concurrent fn(edit R, [u8], Value?, Value?) fails E,
) -> (List<R>, Int) {
  // Equal trees aren't read at all. Otherwise it reads the roots, and what `compare_level` asks
  // for.
  claim never uses files except [Root.of, compare_level]
  claim if before.digest == after.digest { Root.of never called and compare_level never called }

  if before.digest == after.digest { return ([], 1) }

  (root_before, root_after) = (Root.of(edit forest, before), Root.of(edit forest, after))
  var open = Unshared {}, skipped: Size = 0, level = max(root_before.level, root_after.level)
  loop {
    // The shorter tree joins in at its root's level, and may be a subtree of the other.
    if root_before.level == level {
      skipped = plus(skipped, join(edit open.before, edit open.after, root_before.subtree))
    }

    if root_after.level == level {
      skipped = plus(skipped, join(edit open.after, edit open.before, root_after.subtree))
    }

    if level == 0 { break }

    parts = compare_level(edit forest, open, Unshared {}, Unshared.note)
    open = Unshared {}
    for (part, equal_count) in take parts {
      open.before.append(part.before)
      open.after.append(part.after)
      skipped = plus(skipped, equal_count)
    }

    level -= 1
  }

  var notes = List<R>()
  for (part, _) in take compare_level(edit forest, open, blank, note) { notes.push(part) }
  (notes, skipped)
}

data Root { level: u8, subtree: Subtree }

fn Root.of(edit forest: Forest, pointer: Pointer) -> Root {
  id = forest.load(pointer)
  node = forest.node(id)
  Root { level: node.level, subtree: Subtree { key: node.first_key(), pointer } }
}

// Adds a tree's root to its side, unless the other side has it too. Returns 1 if it's skipped.
fn join(edit ours: List<Subtree>, edit theirs: List<Subtree>, root: Subtree) -> Size {
  if theirs.find_where(other => other.pointer.digest == root.pointer.digest) is some(at) {
    theirs.remove(at)
    return 1
  }

  if root.pointer.size > 0 { ours.push(root) }
  0
}

fn Unshared.note(edit self, key: [u8], was: Value?, now: Value?) {
  // The nodes to open are just those that the entry points to.
  claim @before == old @before + subtrees_at(key, was)
    and @after == old @after + subtrees_at(key, now)

  if was is some(:block(pointer)) { @before.push(Subtree { key, pointer }) }
  if now is some(:block(pointer)) { @after.push(Subtree { key, pointer }) }
}

spec fn subtrees_at(key: [u8], value: Value?) -> [Subtree] {
  if value is some(:block(pointer)) { [Subtree { key, pointer }] } else { [] }
}

// The keys from `low` up to but not including `high`. Either end may be open.
data KeyRange { low: [u8]?, high: [u8]? }

spec fn KeyRange.has(self, key: [u8]) -> Bool {
  (if @low is some(low) { not key.less(low) }) and if @high is some(high) { key.less(high) }
}

// Compares the nodes' entries on all cores. Returns each job's notes, and how many were equal.
fn compare_level<R: Copy + Owned, E: Copy>(
  edit forest: Forest,
  open: Unshared,
  blank: R,
  note: concurrent fn(edit R, [u8], Value?, Value?) fails E,
) -> List<(R, Size)> {
  longer: [Subtree] = if open.before.size > open.after.size { open.before } else { open.after }
  runs = jobs.cut(longer, forest.scale.job_size.ceil_div(2))
  ranges = List.filled_by(runs.size, at => KeyRange {
    low: if at > 0 { runs[at][0].key[..] } else { none },
    high: if at + 1 < runs.size { runs[at + 1][0].key[..] } else { none },
  })

  forest.run_each(ranges, (edit reader, range) => {
    (before, after) = (range.pointers_in(open.before), range.pointers_in(open.after))
    ids = reader.fetch(before + after)
    nodes = ids.map(id => reader.node(id))
    var notes = copy blank
    equal_count = merge(
      Walk.new(nodes[..before.size], range),
      Walk.new(nodes[before.size..], range),
      (key, was, now) => note(edit notes, key, was, now),
    )

    (notes, equal_count)
  })
}

// Returns the nodes that may have keys in the range.
fn KeyRange.pointers_in(self, nodes: [Subtree]) -> List<Pointer> {
  claim every pointer in result {
    any node in nodes { node.pointer == pointer }
  }

  // Each key in the range is in the last node that doesn't begin after it, which isn't left out.
  claim if every later in 0..nodes.size {
    every at in 0..later { nodes[at].key.less(nodes[later].key) }
  } {
    every at, node in nodes {
      every key: List<u8> {
        if @has(key)
            and not key.less(node.key)
            and (at + 1 == nodes.size or key.less(nodes[at + 1].key)) {
          result.has(node.pointer)
        }
      }
    }
  }

  start = if @low is some(low) { nodes.partition_point(node => not low.less(node.key)) } else { 0 }
  end = if @high is some(high) {
    nodes.partition_point(node => node.key.less(high))
  } else {
    nodes.size
  }

  if end < start - 1 { panic("the keys are in order") }
  nodes[max(start - 1, 0)..end].map(node => node.pointer)
}

// A key, and its values in the two trees.
pub spec data Difference { key: List<u8>, was: format.Value?, now: format.Value? }

// The plain way to compare two sorted lists. `finds_just_the_changes` says what it finds.
pub spec fn plain_merge(left: [format.Item], right: [format.Item]) -> [Difference] {
  decreases left.size + right.size

  if left.size == 0 and right.size == 0 { return [] }
  if right.size == 0 or (left.size > 0 and left[0].key.less(right[0].key)) {
    return [Difference { key: left[0].key, was: left[0].value, now: none }]
      + plain_merge(left[1..], right)
  }

  if left.size == 0 or right[0].key.less(left[0].key) {
    return [Difference { key: right[0].key, was: none, now: right[0].value }]
      + plain_merge(left, right[1..])
  }

  rest = plain_merge(left[1..], right[1..])
  if left[0].value == right[0].value { return rest }
  [Difference { key: left[0].key, was: left[0].value, now: right[0].value }] + rest
}

pub spec fn is_sorted(items: [format.Item]) -> Bool {
  every later in 0..items.size {
    every at in 0..later { items[at].key.less(items[later].key) }
  }
}

pub spec fn value_in(items: [format.Item], key: [u8]) -> format.Value? {
  first = items.first() else return none
  if first.key == key { first.value } else { value_in(items[1..], key) }
}

// A key is found, with the right values, if and only if those differ.
pub proof fn finds_just_the_changes(left: [format.Item], right: [format.Item], found: Difference) {
  require is_sorted(left), is_sorted(right)
  decreases left.size + right.size
  claim plain_merge(left, right).has(found)
    == (found.was == value_in(left, found.key)
      and found.now == value_in(right, found.key)
      and found.was != found.now)

  is_absent_below(left, found.key)
  if left.size > 0 { finds_just_the_changes(left[1..], right, found) }

  if right.size > 0 { finds_just_the_changes(left, right[1..], found) }

  if left.size > 0 and right.size > 0 { finds_just_the_changes(left[1..], right[1..], found) }
}

// Calls `visit` with each key that differs, and returns how many don't.
fn merge<E>(take left: Walk, take right: Walk, visit: fn([u8], Value?, Value?) fails E) -> Size {
  spec expected = plain_merge((old left).rest(), (old right).rest())
  claim before report(key, was, now, _) { expected.has(difference(key, was, now)) }
  claim if succeeds {
    every each in expected { was_reported(each) }
  }

  var equal_count: Size = 0
  spec var reported = List<Difference>()
  while not (left.is_done() and right.is_done()) {
    invariant expected == reported + plain_merge(left.rest(), right.rest())
    invariant every each in reported { was_reported(each) }

    proof unfold plain_merge(left.rest(), right.rest())
    if left.is_behind(right) {
      was = left.value()
      report(left.key, was, none, visit)
      spec reported = reported + [difference(left.key, was, none)]
      left.skip(1)
    } else if right.is_behind(left) {
      now = right.value()
      report(right.key, none, now, visit)
      spec reported = reported + [difference(right.key, none, now)]
      right.skip(1)
    } else {
      (was, now) = (left.value(), right.value())
      if is_same(was, now) {
        equal_count = plus(equal_count, 1)
      } else {
        report(left.key, was, now, visit)
        spec reported = reported + [difference(left.key, was, now)]
      }

      count = left.equal_entries(right)
      proof skips_equal_items(left.rest()[1..], right.rest()[1..], count)
      equal_count = plus(equal_count, Size(count))
      left.skip(1 + count)
      right.skip(1 + count)
    }
  }

  equal_count
}

// Claims can speak of its calls, as they can't of a closure's.
fn report<E>(key: [u8], was: Value?, now: Value?, visit: fn([u8], Value?, Value?) fails E) {
  visit(key, was, now)
}

spec fn was_reported(wanted: Difference) -> Bool {
  any report(key, was, now, _) returned _ { difference(key, was, now) == wanted }
}

spec fn difference(key: [u8], was: Value?, now: Value?) -> Difference {
  Difference { key, was: was?.hashed(), now: now?.hashed() }
}

// Where a block is doesn't matter.
fn is_same(first: Value, second: Value) -> Bool {
  claim result == (first.hashed() == second.hashed())

  if first is :block(a) and second is :block(b) {
    a.digest == b.digest and a.size == b.size
  } else {
    first == second
  }
}

// A node's entries from `start` up to `end`.
type Span { node: Node, start: Size, end: Size }
  claim @start < @end <= @node.items().size

spec fn items_in(spans: [Span]) -> [format.Item] {
  claim (result.size == 0) == (spans.size == 0)

  first = spans.first() else return []
  first.node.items()[first.start..first.end] + items_in(spans[1..])
}

// Goes through some entries. It's at the start of the span at `position`, and has that entry's key.
type Walk { spans: List<Span>, position: Size = 0, key: List<u8> = [] }
  claim @position <= @spans.size
  claim if @spans.get(@position) is some(span) { @key == span.node.items()[span.start].key }

// The entries that it hasn't passed yet.
spec fn Walk.rest(self) -> [format.Item] {
  opaque

  claim (result.size == 0) == (@position == @spans.size)
  claim if @spans.get(@position) is some(span) {
    span.node.items()[span.start..span.end].is_prefix_of(result)
      and result[0] == span.node.items()[span.start]
  }

  items_in(@spans[@position..])
}

// Only the first node can have keys before the range, and only the last can have keys after it.
fn Walk.new(nodes: [Node], range: KeyRange) -> Walk {
  // No entry in the range is left out.
  claim every node in nodes {
    every item in node.items() {
      if node.is_in_order() and range.has(item.key) { result.rest().has(item) }
    }
  }

  var spans = List<Span>(), key = List<u8>()
  for at, node in nodes {
    invariant every earlier in nodes[..at] {
      every item in earlier.items() {
        if earlier.is_in_order() and range.has(item.key) { items_in(spans).has(item) }
      }
    }

    start = if at == 0 and range.low is some(low) { node.seek(low).index } else { 0 }
    end = if at + 1 == nodes.size and range.high is some(high) {
      node.seek(high).index
    } else {
      node.size()
    }

    if start < end {
      span = Span { node, start: Size(start), end: Size(end) }
      proof one_more_span(spans, span)
      spans.push(span)
    }
  }

  if spans.first() is some(first) { first.node.load_key(first.start, edit key) }
  Walk { spans, key }
}

fn Walk.is_done(self) -> Bool { @position == @spans.size }

fn Walk.value(self) -> Value {
  require not @is_done()
  claim result.hashed() == @rest()[0].value

  @spans[@position].node.value(@spans[@position].start)
}

fn Walk.is_behind(self, other: Walk) -> Bool {
  not @is_done() and (other.is_done() or @key.less(other.key))
}

// Counts some entries after this one that the other has too. After the same key, the same bytes
// mean the same entries.
fn Walk.equal_entries(self, other: Walk) -> Int {
  require not @is_done(), not other.is_done()
  proved require @key == other.key
  claim 0 <= result < min(@left_in_span(), other.left_in_span())
  claim @rest()[1..1 + result] == other.rest()[1..1 + result]

  (ours, theirs) = (@spans[@position], other.spans[other.position])
  ours.node.equal_entries(ours.start + 1, ours.end, theirs.node, theirs.start + 1, theirs.end)
}

spec fn Walk.left_in_span(self) -> Int {
  if @spans.get(@position) is some(span) { span.end - span.start } else { 0 }
}

fn Walk.skip(edit self, count: Int) {
  proved require 0 < count <= @left_in_span()
  claim @rest() == (old self).rest()[count..]

  edit span = @spans[@position]
  if span.start + count == span.end {
    @position += 1
    if @spans.get(@position) is some(next) { next.node.load_key(next.start, edit @key) }
  } else {
    span.start += count
    if count == 1 {
      span.node.advance_key(span.start, edit @key)
    } else {
      span.node.load_key(span.start, edit @key)
    }
  }
}
