// How files and folders are laid out as the keys of one tree. Every key begins with an object's id,
// so all that's known about an object is together, and none of it mentions a path. Moving a folder
// changes a few keys, however much is in it.
//
//   id 0                 its Record
//   id 1 folder name     one of its names
//   id 2 name            for a folder, the id of an entry
//   id 3 index           for a file or a symbolic link, one block of its contents
//
// The same files always give the same keys and values: a block is stored without the zeros at its
// end, and neither an empty block nor an all-zero Record is stored at all.
import ./node { Value }
import ./store { Damaged, Pointer }

must only panic explicitly

pub const block_size = 4096
pub const zeros = [u8(0); block_size]

// A symbolic link's contents are its target.
pub type Kind = folder | file | symlink

// An object keeps its id when it moves. The kind is part of it, so that one id can't be a file in
// one snapshot and a folder in another.
pub data Id { number: Size }

pub const root = Id { number: 0 }

pub fn Id.of(serial: Size, kind: Kind) -> Id? { Id { number: try Size.of(serial * 3 + Int(kind)) } }

pub fn Id.serial(self) -> Size { @number / 3 }

pub fn Id.kind(self) -> Kind { Kind.all[@number % 3] }

// A name in a folder.
pub data Slot { folder: Id, name: Text }

// A folder's size is its number of entries.
pub data Record { name_count: Size = 0, size: Size = 0 }

// What a key says about its object.
pub type Part = record | name(Slot) | entry(Text) | block(Size)

pub const name_tag: u8 = 1
pub const entry_tag: u8 = 2
const record_tag: u8 = 0
const block_tag: u8 = 3

// Makes `key` what the object's keys with this tag begin with.
fn set_prefix(edit key: List<u8>, id: Id, tag: u8, room: Size = 0) {
  claim key.size == 9 and key.be64(0) == u64(id.number) and key[8] == tag

  key.clear()
  key.reserve(9 + room)
  key.put_be64(u64(id.number))
  key.push(tag)
}

// Each key reads back as what it was made for, so different facts never share a key.
pub fn set_record_key(edit key: List<u8>, id: Id) {
  claim parse_key(key) == (id, :record)

  set_prefix(edit key, id, record_tag)
}

pub fn set_name_key(edit key: List<u8>, id: Id, folder: Id, name: [u8]) {
  claim if name.utf8() is not none {
    parse_key(key) is (owner, :name(slot))
      and owner == id
      and slot.folder == folder
      and slot.name.bytes == name
  }

  set_prefix(edit key, id, name_tag, room: 8 + name.size)
  key.put_be64(u64(folder.number))
  key.extend(name)
}

pub fn set_entry_key(edit key: List<u8>, folder: Id, name: [u8]) {
  claim if name.utf8() is not none {
    parse_key(key) is (owner, :entry(found)) and owner == folder and found.bytes == name
  }

  set_prefix(edit key, folder, entry_tag, room: name.size)
  key.extend(name)
}

pub fn set_block_key(edit key: List<u8>, id: Id, index: Size) {
  claim parse_key(key) == (id, :block(index))

  set_prefix(edit key, id, block_tag, room: 8)
  key.put_be64(u64(index))
}

fn new_key(set: fn(edit List<u8>)) -> List<u8> {
  var key = List<u8>()
  set(edit key)
  key
}

pub fn prefix(id: Id, tag: u8) -> List<u8> { new_key((edit key) => set_prefix(edit key, id, tag)) }

pub fn record_key(id: Id) -> List<u8> { prefix(id, record_tag) }

pub fn entry_key(folder: Id, name: [u8]) -> List<u8> {
  new_key((edit key) => set_entry_key(edit key, folder, name))
}

pub fn block_key(id: Id, index: Size) -> List<u8> {
  new_key((edit key) => set_block_key(edit key, id, index))
}

pub fn parse_key(key: [u8]) -> (Id, Part) { try_parse_key(key) else fail bad_layout() }

fn try_parse_key(key: [u8]) -> (Id, Part)? {
  tag = try key.get(8)
  rest = key[9..]
  part: Part = if tag == record_tag {
    :record
  } else if tag == name_tag {
    :name(Slot { folder: try read_id(rest), name: try rest[8..].utf8() })
  } else if tag == entry_tag {
    :entry(try rest.utf8())
  } else if tag == block_tag {
    :block(try Size.of(try rest.be64(0)))
  } else {
    return none
  }

  (try read_id(key), part)
}

fn read_id(bytes: [u8]) -> Id? { Id { number: try Size.of(try bytes.be64(0)) } }

pub fn Record.value(self) -> Value? {
  claim as_record(result) == self

  if self == Record {} { none } else { :numbers(@name_count, @size) }
}

pub fn as_record(value: Value?) -> Record {
  :numbers(name_count, size) = (value else return Record {}) else fail bad_layout()
  Record { name_count, size }
}

pub fn as_id(value: Value) -> Id {
  :numbers(number, _) = value else fail bad_layout()
  Id { number }
}

pub fn as_block(value: Value?) -> Pointer? {
  :block(pointer) = try value else fail bad_layout()
  if pointer.size > block_size { fail bad_layout() }
  pointer
}

pub fn bad_layout() -> Damaged {
  Damaged { problem: "a tree doesn't describe files and folders" }
}

test "keys read back" (id: Id, slot: Slot, index: Size) {
  expect parse_key(record_key(id)) == (id, :record)
  name_key = new_key((edit key) => set_name_key(edit key, id, slot.folder, slot.name))
  expect parse_key(name_key) == (id, :name(slot))
  expect parse_key(entry_key(id, slot.name)) == (id, :entry(slot.name))
  expect parse_key(block_key(id, index)) == (id, :block(index))
}

test "an id holds its serial number and its kind" (serial: u32, kind: Kind) {
  id = try Id.of(serial, kind)
  expect id.serial() == serial and id.kind() == kind and root.kind() == :folder
}
