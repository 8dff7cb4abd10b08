// The entries of folders that a draft has looked at or changed, in a hash table. Following a path
// looks up each of its names here, so a lookup builds no key and a name takes no allocation.
import xxh
import ./layout { Id }
import ./node { Value }
import ./store { Pointer }
import ./tree { Forest }

// A name in a folder. `stored` is what has that name in the draft's base, and `now` is what has it
// in the draft. Neither means anything until `is_known`.
pub data Entry { folder: Id, stored: Id? = none, now: Id? = none, is_known: Bool = false }

// A bucket is 0, or has an entry's position plus 1 in its low bits, below part of the entry's hash.
const position_bits = 40
const position_mask: u64 = (1 << position_bits) - 1

// - `names`: entry `i` has the name `names[bounds[i]..bounds[i + 1]]`.
// - `salt`: keeps a stream from choosing names that collide.
pub type Entries {
  pub readonly items: List<Entry> = [],
  names: List<u8> = [],
  bounds: List<Size> = [0],
  buckets: List<u64> = List.filled(64, 0),
  salt: u64,
}

pub fn Entries.new() -> Entries { Entries { salt: u64(Random.below(Int.max_value())) } }

pub fn Entries.name(self, position: Int) -> [u8] {
  @names[@bounds[position]..@bounds[position + 1]]
}

// Returns an entry's position in `items`. If it isn't there, it's added, and isn't known yet.
pub fn Entries.position(edit self, folder: Id, name: [u8]) -> Size {
  hash = @hash(folder, name)
  var at = @first_bucket(hash)
  while @buckets[at] != 0 {
    if (@buckets[at] ^ hash) >> position_bits == 0 {
      position = Size((@buckets[at] & position_mask) - 1)
      if @items[position].folder == folder and @name(position) == name { return position }
    }

    at = (at + 1) & (@buckets.size - 1)
  }

  position = @items.size
  @buckets[at] = bucket(hash, position)
  @items.push(Entry { folder })
  @names.extend(name)
  @bounds.push(@names.size)
  if 2 * @items.size > @buckets.size { @grow() }
  position
}

// Returns what has this name now. It reads the base if it has to.
pub fn Entries.id_at(edit self, edit forest: Forest, base: Pointer, position: Int) -> Id? {
  if not @items[position].is_known { @learn(position, forest.get(base, @key(position))) }
  @items[position].now
}

pub fn Entries.set(edit self, position: Int, id: Id?) {
  require @items[position].is_known

  @items[position].now = id
}

// Reads these entries from the base, on all cores. None of them may be known yet.
pub fn Entries.load(edit self, edit forest: Forest, base: Pointer, take positions: List<Size>) {
  positions.sort_by_int(position => position)
  positions.dedup()
  @sort(edit positions)
  values = forest.get_each(base, positions, position => @key(position))
  for at, position in positions { @learn(position, values[at]) }
}

// Returns the positions of the entries that differ from the base's, in the order of their keys.
pub fn Entries.changed(self) -> List<Size> {
  var positions = List<Size>()
  for position, entry in @items {
    if entry.now != entry.stored { positions.push(position) }
  }

  @sort(edit positions)
  positions
}

// Puts entries in the order of their keys.
fn Entries.sort(self, edit positions: [Size]) {
  positions.sort_by_int(position => @items[position].folder.number)
  var start = 0
  for end in 1..=positions.size {
    if end == positions.size or @items[positions[end]].folder != @items[positions[start]].folder {
      positions[start..end].sort_with((first, second) => @name(first).less(@name(second)))
      start = end
    }
  }
}

fn Entries.key(self, position: Int) -> List<u8> {
  layout.entry_key(@items[position].folder, @name(position))
}

fn Entries.learn(edit self, position: Int, value: Value?) {
  stored = value.map(found => layout.as_id(found))
  @items[position] = Entry { folder: @items[position].folder, stored, now: stored, is_known: true }
}

fn Entries.hash(self, folder: Id, name: [u8]) -> u64 { xxh.xxh64(name, @salt ^ u64(folder.number)) }

fn Entries.first_bucket(self, hash: u64) -> Int { Int(hash & u64(@buckets.size - 1)) }

fn bucket(hash: u64, position: Size) -> u64 { (hash & ~position_mask) | u64(position + 1) }

fn Entries.grow(edit self) {
  @buckets = List.filled(4 * @buckets.size, 0)
  for position, entry in @items {
    hash = @hash(entry.folder, @name(position))
    var at = @first_bucket(hash)
    while @buckets[at] != 0 { at = (at + 1) & (@buckets.size - 1) }
    @buckets[at] = bucket(hash, position)
  }
}

test "it gives the positions that a Map does" (slots: List<(u8, List<u8>)>) {
  var entries = Entries.new(), plain = Map<(u8, List<u8>), ()>()
  for round in 0..40 {
    for (number, name) in slots {
      folder = number +% u8(round % 20)
      position = entries.position(Id { number: folder }, name)
      expect position == plain.position_or_insert((folder, name), ())
      expect entries.name(position) == name
    }
  }
}
