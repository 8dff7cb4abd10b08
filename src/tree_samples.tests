// Trees for tests, each with a plain array that says what it should hold.
import io
import ./node { Item, Value }
import ./store { Pointer, Store }
import ./tree { FanoutBits, Forest, Scale }
import ./updating { Update }

pub const key_count = 48

pub type KeyNumber = Int where 0 <= it < key_count

// Sets a run of keys to one number, or removes them.
pub data Edit { first: KeyNumber, last: KeyNumber, number: u8? }

pub data Sample { root: Pointer = tree.empty, numbers: [u8?; key_count] = [none; key_count] }

// Its nodes have two entries on average, so a few dozen keys make a tall tree.
pub fn tall_forest(bits: FanoutBits = 1) -> Forest {
  Forest.new(Store.new(io.open_to_write("trees", durable: false), 0), Scale {
    bits,
    job_size: 3,
    blocks_per_job: 2,
    jobs_at_once: 4,
  })
}

// Its nodes and jobs are the size that a real volume's are.
pub fn plain_forest() -> Forest {
  Forest.new(Store.new(io.open_to_write("trees", durable: false), 0))
}

// Returns the same trees, with no node read yet.
pub fn reopened(edit forest: Forest, may_write: Bool = false) -> Forest {
  forest.store.sync()
  file = if may_write { io.open_to_write("trees", durable: false) } else { io.open("trees") }
  Forest.new(Store.new(file, forest.store.end), forest.scale)
}

pub fn key_of(number: Int) -> List<u8> { copy u32(number).be_bytes()[..] }

pub fn value_of(number: u8?) -> Value? { Value.numbers(try number, 0) }

pub fn Sample.after(self, edit forest: Forest, edits: [Edit]) -> Sample {
  var numbers = @numbers, is_edited = [false; key_count]
  for change in edits {
    for at in change.first..=max(change.first, change.last) {
      numbers[at] = change.number
      is_edited[at] = true
    }
  }

  var updates = List<Update>()
  for at, number in numbers {
    if is_edited[at] {
      updates.push(Update { key: key_of(at), value: value_of(number) })
    }
  }

  Sample { root: updating.update(edit forest, @root, updates), numbers }
}

pub fn Sample.items(self) -> List<Item> {
  var items = List<Item>()
  for at, number in @numbers {
    if value_of(number) is some(value) { items.push(Item { key: key_of(at), value }) }
  }

  items
}

pub fn large_tree(edit forest: Forest, size: Size) -> Pointer {
  updating.update(edit forest, tree.empty, List.filled_by(size, at => Update {
    key: key_of(at),
    value: value_of(0),
  }))
}

// Returns a node's level and what it holds.
pub fn items_of(edit forest: Forest, pointer: Pointer) -> (u8, List<Item>) {
  id = forest.load(pointer)
  node = forest.node(id)
  (node.level, List.filled_by(node.size(), at => Item { key: node.key(at), value: node.value(at) }))
}
