// The plain way to compare two trees, an entry at a time, which the real one has to agree with.
import ./node { Item, Value }
import ./store { Pointer }
import ./tree { Forest }
import ./tree_samples { items_of }

// Calls `visit` with each key that differs, in order, and its values in the two trees. Returns how
// many shared subtrees it skipped.
//
// The two walks advance together. The one whose next key is lower can't be at anything that the
// other tree has, so it goes deeper. If the keys tie, equal digests are skipped, and otherwise the
// taller subtree is opened. So no block below the roots is read if both trees have it.
pub fn differences<E>(
  edit forest: Forest,
  before: Pointer,
  after: Pointer,
  visit: fn([u8], Value?, Value?) fails E,
) -> Int {
  if before.digest == after.digest { return 1 }

  var left = Walk.new(edit forest, before)
  var right = Walk.new(edit forest, after)
  var skipped = 0
  while not (left.is_done() and right.is_done()) {
    if left.is_behind(right) {
      if left.level() == 0 { visit(left.key(), left.value(), none) }
      left.step_in(edit forest)
    } else if right.is_behind(left) {
      if right.level() == 0 { visit(right.key(), none, right.value()) }
      right.step_in(edit forest)
    } else if left.level() > right.level() {
      left.step_in(edit forest)
    } else if right.level() > left.level() {
      right.step_in(edit forest)
    } else if is_same(left.value(), right.value()) {
      if left.level() > 0 { skipped += 1 }
      left.step_over()
      right.step_over()
    } else {
      if left.level() == 0 { visit(left.key(), left.value(), right.value()) }
      left.step_in(edit forest)
      right.step_in(edit forest)
    }
  }

  skipped
}

fn is_same(first: Value, second: Value) -> Bool {
  if first is :block(a) and second is :block(b) { a.digest == b.digest } else { first == second }
}

data Position { level: u8, items: List<Item>, index: Size = 0 }

// The path down to a tree's next entry, which is an item at level 0 and a subtree above that.
type Walk { path: List<Position> }

// The walk starts at an entry for the root itself, which may be a subtree of the other tree.
fn Walk.new(edit forest: Forest, root: Pointer) -> Walk {
  (level, items) = items_of(edit forest, root)
  if items.is_empty() { return Walk { path: [] } }

  entry = Item { key: items[0].key, value: :block(root) }
  Walk { path: [Position { level: level + 1, items: [entry] }] }
}

fn Walk.is_done(self) -> Bool { @path.is_empty() }

fn Walk.position(self) -> read Position { @path[@path.size - 1] }

fn Walk.level(self) -> u8 { @position().level }

fn Walk.key(self) -> [u8] { @position().items[@position().index].key }

fn Walk.value(self) -> Value { @position().items[@position().index].value }

fn Walk.is_behind(self, other: Walk) -> Bool {
  not @is_done() and (other.is_done() or @key().less(other.key()))
}

// Opens the next entry if it's a subtree, and passes it if it's an item.
fn Walk.step_in(edit self, edit forest: Forest) {
  if @level() == 0 { return @step_over() }

  :block(pointer) = @value() else panic("there are only pointers above level 0")
  (level, items) = items_of(edit forest, pointer)
  @path.push(Position { level, items })
}

fn Walk.step_over(edit self) {
  while not @is_done() {
    edit position = @path[@path.size - 1]
    position.index += 1
    if position.index < position.items.size { return }
    _ = @path.pop()
  }
}
