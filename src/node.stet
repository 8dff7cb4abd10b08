// One block of a tree: sorted keys, each with a value. Above level 0, each value points to a node
// one level down, and its key is that node's first.
//
//   4 bytes     the size of the body
//   the body    the level, and then each key (front coded) and its value
//   8 bytes     for each pointer in the body, its address
//
// The digest covers only the body. So it depends on what the tree holds, and not on where its
// blocks lie, and is the same in every volume. A damaged address is caught when it's followed.
import cursor
import leb128
import ./digests
import ./front_coding
import ./store { Digest, Pointer }

pub type Value = numbers(Size, Size) | block(Pointer)

pub data Item { key: List<u8>, value: Value }

const numbers_tag: u8 = 0
const block_tag: u8 = 1

// Key `i` is `key_bytes[bounds[i]..bounds[i + 1]]`, so a node takes three allocations in all.
pub type Node {
  pub readonly level: u8,
  key_bytes: List<u8> = [],
  bounds: List<Size> = [0],
  pub readonly values: List<Value> = [],
}

pub fn Node.new(level: u8) -> Node { Node { level } }

pub fn Node.size(self) -> Size { @values.size }

pub fn Node.key(self, index: Int) -> [u8] { @key_bytes[@bounds[index]..@bounds[index + 1]] }

// Returns the pointer in a node above level 0.
pub fn Node.child(self, index: Int) -> Pointer {
  :block(pointer) = @values[index] else panic("`decode` allows only pointers above level 0")
  pointer
}

// The empty tree's node has no keys, and gives an empty one.
pub fn Node.first_key(self) -> [u8] {
  if @size() == 0 { [] } else { @key(0) }
}

// Adds a key that comes after all the others.
pub fn Node.push(edit self, key: [u8], value: Value) {
  @key_bytes.extend(key)
  @bounds.push(@key_bytes.size)
  @values.push(value)
}

// Where a key is in a node, or where it would go.
pub data Place { index: Int, is_found: Bool = false }

pub fn Node.seek(self, key: [u8]) -> Place {
  index = @floor(key) else return Place { index: 0 }
  if @key(index) == key { Place { index, is_found: true } } else { Place { index: index + 1 } }
}

// Returns the position of the last key that isn't after `key`.
pub fn Node.floor(self, key: [u8]) -> Int? {
  var low = 0, high = @size()
  while low < high {
    middle = (low + high) / 2
    if key.less(@key(middle)) { high = middle } else { low = middle + 1 }
  }

  if low > 0 { low - 1 } else { none }
}

pub fn Node.get(self, key: [u8]) -> Value? {
  index = try @floor(key)
  if @key(index) == key { @values[index] } else { none }
}

// Writes a series of nodes of one level. `blocks` has those that are closed, and then the start of
// the open one, whose `addresses` are added when it's closed.
pub type Writer {
  level: u8,
  blocks: List<u8> = [],
  closed: List<Written> = [],
  open: Written? = none,
  addresses: List<u8> = [],
  last_key: List<u8> = [],
}

// A node's first key, and where it is in a Writer's blocks.
data Written { key: List<u8>, start: Size, body_end: Size = 0, end: Size = 0 }

pub fn Writer.new(level: u8) -> Writer { Writer { level } }

// Adds a key to the open node, or else opens one.
pub fn Writer.push(edit self, key: [u8], value: Value) {
  if @open is none {
    @open = Written { key, start: @blocks.size }
    @blocks.extend([0, 0, 0, 0, @level])
    @last_key.clear()
  }

  front_coding.put(edit @blocks, key, @last_key)
  @last_key.clear()
  @last_key.extend(key)
  match value {
    :numbers(first, second) => {
      @blocks.push(numbers_tag)
      leb128.put(edit @blocks, u64(first))
      leb128.put(edit @blocks, u64(second))
    }
    :block(pointer) => {
      @blocks.push(block_tag)
      leb128.put(edit @blocks, u64(pointer.size))
      @blocks.extend(pointer.digest)
      @addresses.put_le64(u64(pointer.address))
    }
  }
}

// Adds another node's entries from `start` up to `end`.
pub fn Writer.copy_entries(edit self, source: Node, start: Int, end: Int) {
  for index in start..end { @push(source.key(index), source.values[index]) }
}

// Ends the open node, if there is one.
pub fn Writer.close(edit self) {
  var written = @open.take() else return
  written.body_end = @blocks.size
  @blocks.store_le32(written.start, u32(written.body_end - written.start - 4))
  @blocks.extend(@addresses)
  @addresses.clear()
  written.end = @blocks.size
  @closed.push(written)
}

// Returns the blocks, and an item for each node, whose address counts from the blocks' start.
pub fn Writer.finish(take self) -> (List<u8>, List<Item>) {
  @close()
  found = digests.of_each(@closed.map(each => @blocks[each.start + 4..each.body_end]))
  var items = List<Item>()
  for each in take @closed {
    pointer = Pointer {
      address: each.start,
      size: each.end - each.start,
      digest: found[items.size],
    }

    items.push(Item { key: take each.key, value: :block(pointer) })
  }

  (take @blocks, items)
}

// Returns the nodes that the blocks hold, or none for each that isn't a node with the right digest.
pub fn decode_each(take blocks: List<List<u8>>, expected: [Digest]) -> List<Node?> {
  found = digests.of_each(blocks.map(block => body_of(block) else []))
  List.filled_by(blocks.size, at => if found[at] == expected[at] {
    decode(blocks[at])
  } else {
    none
  })
}

fn body_of(block: [u8]) -> [u8]? { block.slice(4, 4 + Int(try block.le32(0))) }

fn decode(block: [u8]) -> Node? {
  body = try body_of(block)
  parse(body, block[4 + body.size..]) catch cursor.Error { .. } { none }
}

fn parse(body: [u8], address_bytes: [u8]) -> Node? {
  var input = cursor.new(body), addresses = cursor.new(address_bytes)
  var node = Node.new(input.u8()), key = List<u8>()
  while not input.is_at_end() {
    front_coding.read(edit input, edit key)
    tag = input.u8()
    if tag == numbers_tag and node.level == 0 {
      node.push(key, :numbers(input.varint_size(), input.varint_size()))
    } else if tag == block_tag {
      size = input.varint_size()
      digest = read_digest(edit input)
      node.push(key, :block(Pointer { address: try Size.of(addresses.le64()), size, digest }))
    } else {
      return none
    }
  }

  if node.size() == 0 or not addresses.is_at_end() { return none }
  node
}

pub fn read_digest(edit input: cursor.Cursor) -> Digest {
  var digest = [u8(0); 32]
  digest.copy_from(input.bytes(32))
  digest
}
