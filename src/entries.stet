// The entries of folders that a draft has looked at or changed, in a hash table. Following a path
// looks up each of its names here, so a lookup builds no key and a name takes no allocation.
import xxh
import ./layout { Id }

must only panic explicitly

// A name in a folder. `stored` is what has that name in the draft's base, and `now` is what has it
// in the draft. The name's bytes are in `Entries.names`.
pub data Entry { folder: Id, stored: Id?, now: Id?, name_start: Size, name_end: Size }

// A bucket is 0, or has an entry's position plus 1 in its low bits, below part of the entry's hash.
const position_bits = 40
const position_mask: u64 = (1 << position_bits) - 1

// `salt` keeps a stream from choosing names that collide.
pub type Entries {
  pub readonly items: List<Entry> = [],
  names: List<u8> = [],
  buckets: List<u64> = List.filled(64, 0),
  salt: u64,
}
  claim @buckets.size > 0
  claim every entry in @items { entry.name_start <= entry.name_end <= @names.size }
  claim every contents in @buckets { contents & position_mask <= @items.size }
  claim every method { @items.size >= old @items.size }

pub fn Entries.new() -> Entries { Entries { salt: u64(Random.below(Int.max_value())) } }

pub fn Entries.name(self, position: Int) -> [u8] {
  require 0 <= position < @items.size

  @names[@items[position].name_start..@items[position].name_end]
}

// Returns an entry's position in `items`.
pub fn Entries.find(self, folder: Id, name: [u8]) -> Size? {
  claim if result is some(position) { position < @items.size }

  position_in(@buckets[@bucket_for(@hash(folder, name), folder, name)])
}

// Adds an entry as the base has it, unless it's here already. Returns its position.
pub fn Entries.learn(edit self, folder: Id, name: [u8], stored: Id?) -> Size {
  claim result < @items.size

  @find_or_add(folder, name, () => stored)
}

// The same, but it asks what the base has only if it needs to.
pub fn Entries.find_or_add<E>(
  edit self,
  folder: Id,
  name: [u8],
  look_up: fn() -> Id? fails E,
) -> Size {
  claim if succeeds { result < @items.size }

  hash = @hash(folder, name)
  at = @bucket_for(hash, folder, name)
  if position_in(@buckets[at]) is some(position) { return position }

  stored = look_up()
  (position, name_start) = (@items.size, @names.size)
  @buckets[at] = bucket(hash, position)
  @names.extend(name)
  @items.push(Entry { folder, stored, now: stored, name_start, name_end: @names.size })
  if 2 * @items.size > @buckets.size { @grow() }
  position
}

// Returns the bucket that has this entry, or else the empty one where it would go.
fn Entries.bucket_for(self, hash: u64, folder: Id, name: [u8]) -> Int {
  claim 0 <= result < @buckets.size

  var at = @first_bucket(hash)
  while position_in(@buckets[at]) is some(position) {
    if (@buckets[at] ^ hash) >> position_bits == 0
        and @items[position].folder == folder
        and @name(position) == name {
      break
    }

    at = (at + 1) & (@buckets.size - 1)
  }

  at
}

fn position_in(contents: u64) -> Size? { Size.of(Int(contents & position_mask) - 1) }

pub fn Entries.set(edit self, position: Int, id: Id?) {
  require 0 <= position < @items.size

  @items[position].now = id
}

// Returns the positions of the entries that differ from the base's, in the order of their keys.
pub fn Entries.changed(self) -> List<Size> {
  claim every position in result { position < @items.size }

  var positions = List<Size>()
  for position, entry in @items {
    if entry.now != entry.stored { positions.push(position) }
  }

  positions.sort_by_int(position => @items[position].folder.number)
  var start = 0
  for end in 1..=positions.size {
    invariant 0 <= start < end
    invariant every position in positions { position < @items.size }

    if end == positions.size or @items[positions[end]].folder != @items[positions[start]].folder {
      positions[start..end].sort_with((first, second) => @name(first).less(@name(second)))
      start = end
    }
  }

  positions
}

fn Entries.hash(self, folder: Id, name: [u8]) -> u64 { xxh.xxh64(name, @salt ^ u64(folder.number)) }

fn Entries.first_bucket(self, hash: u64) -> Int { Int(hash & u64(@buckets.size - 1)) }

fn bucket(hash: u64, position: Size) -> u64 { (hash & ~position_mask) | u64(position + 1) }

fn Entries.grow(edit self) {
  @buckets = List.filled(4 * @buckets.size, 0)
  for position, entry in @items {
    hash = @hash(entry.folder, @name(position))
    var at = @first_bucket(hash)
    while @buckets[at] != 0 { at = (at + 1) & (@buckets.size - 1) }
    @buckets[at] = bucket(hash, position)
  }
}

test "the table of entries gives the positions that a Map does" (slots: List<(u8, List<u8>)>) {
  var entries = Entries.new(), plain = Map<(u8, List<u8>), ()>()
  for round in 0..40 {
    for (number, name) in slots {
      folder = number +% u8(round % 20)
      position = entries.learn(Id { number: folder }, name, none)
      expect position == plain.position_or_insert((folder, name), ())
      expect entries.name(position) == name
        and entries.find(Id { number: folder }, name) == position
    }
  }
}
