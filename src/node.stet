// One block of a tree: sorted keys, each with a value. Above level 0, each value points to a node
// one level down, and its key is that node's first.
//
//   4 bytes     the size of the body
//   the body    the level, and then each key (front coded) and its value
//   8 bytes     for each pointer in the body, its address
//
// The digest covers only the body. So it depends on what the tree holds, and not on where its
// blocks lie, and is the same in every volume. A damaged address is caught when it's followed.
part proofs/node

import leb128
import masks
import ./digests
import ./format
import ./front_coding
import ./store { Blocks, Digest, Pointer, Store }

must only panic explicitly

pub type Value = numbers(Size, Size) | block(Pointer)

pub spec fn Value.hashed(self) -> format.Value {
  match self {
    :numbers(first, second) => :numbers(first, second)
    :block(pointer) => :block(pointer.size, pointer.digest)
  }
}

pub data Item { key: List<u8>, value: Value }

// A node's body has to fit in 4 GB. Keys alone decide where nodes end, so even short names can
// exceed that, if millions of them are chosen to fall in one node.
pub data TooLarge {}

TooLarge is Shown {
  fn text(self) -> Text { "the names are too long to store" }
}

const numbers_tag: u8 = 0
const block_tag: u8 = 1

const address_size = 8

// A node is searched and copied in its block, without decoding its keys.
// - `starts`: where each entry begins in the body, and then where the body ends.
// - `leads`: for each entry, enough to pass over most without looking at the block. They're
//   followed by `last_lead`, and by enough others to fill a vector.
pub type Node { pub readonly level: u8, body: [u8], addresses: [u8], starts: [u32], leads: [Lead] }
  claim @starts.size + leads_at_once - 1 <= @leads.size
  claim is_indexed(@body, @starts, @leads[..@starts.size])
  claim has_addresses(@addresses, @level, @leads[..@starts.size - 1])
  claim @level == (@body.first() else 0)

// What its hashed bytes say that it holds.
pub spec fn Node.items(self) -> [format.Item] {
  claim result.size == @starts.size - 1

  items_of(@body)
}

// From the highest bits down: how far the bytes that a key shares with the one before fall short of
// `long_prefix`, the first byte that it doesn't share, and whether its value is a pointer.
type Lead = u16

const long_prefix = 127
const last_lead: Lead = 0xffff
const leads_at_once = 32

fn lead_of(shared: Size, first_new_byte: u8) -> Lead {
  claim result == plain_lead(shared, first_new_byte)

  (u16(max(long_prefix - shared, 0)) << 9) | (u16(first_new_byte) << 1)
}

pub fn Node.size(self) -> Int { @starts.size - 1 }

// Whether this is the SHA-256 of its body.
pub spec fn Node.has_digest(self, digest: Digest) -> Bool { digests.is_sha256(digest, @body) }

spec fn is_digest_of(digest: Digest, block: [u8]) -> Bool {
  has_body(block) and digests.is_sha256(digest, body_in(block))
}

pub fn Node.block_size(self) -> Size { 4 + @body.size + @addresses.size }

// Returns the bytes of the entries from `start` up to `end`.
fn Node.entry_bytes(self, start: Int, end: Int) -> [u8] {
  require 0 <= start <= end <= @size()
  claim format.items(result, key_before(@items(), start)) == some(@items()[start..end])

  proof entries_between(@body, @starts, @leads[..@starts.size][..@size()], @items(), start, end)
  @body[@starts[start]..@starts[end]]
}

// Returns the addresses that go with those entries.
fn Node.address_bytes(self, start: Int, end: Int) -> [u8] {
  require 0 <= start <= end <= @size()

  first = address_size * @pointers_among(0, start)
  @addresses[first..first + address_size * @pointers_among(start, end)]
}

fn Node.pointers_among(self, start: Int, end: Int) -> Int {
  require 0 <= start <= end <= @size()
  claim 0 <= result <= end
  claim result == pointer_count(@leads[start..end])

  if @level > 0 { end - start } else { @leads[start..end].count(lead => lead & 1 == 1) }
}

// An entry's key is `shared` bytes of the key before, and then `suffix`. `rest` holds its value.
data Entry { shared: Size, suffix: [u8], rest: [u8] }

inline fn Node.entry(self, index: Int) -> Entry {
  proved require 0 <= index < @size()
  spec previous = key_before(@items(), index)
  claim result.shared <= previous.size and result.shared == @shared_at(index)
  claim @items()[index].key == previous[..result.shared] + result.suffix
  claim format.tagged(result.rest)?.value == @items()[index].value
  claim @leads[index] == lead_for(result.shared, result.suffix, @items()[index].value)

  proof @show_entry(index)
  bytes = @body[@starts[index]..]
  var at = 0
  shared = checked_number(bytes, edit at)
  size = checked_number(bytes, edit at)
  Entry { shared, suffix: bytes[at..at + size], rest: bytes[at + size..] }
}

inline fn checked_number(bytes: [u8], edit at: Int) -> Size {
  proved require 0 <= at <= bytes.size
  claim format.number(bytes[old at..]) == format.Number { value: result, size: at - old at }

  read_number(bytes, edit at) else panic("`Shelf.of` has checked every entry")
}

inline fn read_number(bytes: [u8], edit at: Int) -> Size? {
  proved require 0 <= at <= bytes.size
  claim if result is some(value) {
    format.number(bytes[old at..]) == format.Number { value, size: at - old at }
  }

  first = try bytes.get(at)
  if first >= 0x80 { return Size.of(try leb128.read(bytes, edit at)) }
  at += 1
  first
}

// The empty tree's node has no keys, and gives an empty one.
pub fn Node.first_key(self) -> [u8] {
  claim result == (@items().first()?.key else [])

  if @size() == 0 { [] } else { @entry(0).suffix }
}

pub fn Node.key(self, index: Int) -> List<u8> {
  require 0 <= index < @size()
  claim result == @items()[index].key

  var key = List<u8>()
  @load_key(index, edit key)
  key
}

// Makes `key` this entry's, working back through the entries that it shares bytes with.
pub fn Node.load_key(self, index: Int, edit key: List<u8>) {
  require 0 <= index < @size()
  spec wanted = @items()[index].key
  claim key == wanted

  last = @entry(index)
  key.clear()
  key.grow_to(last.shared, 0)
  key.extend(last.suffix)

  var missing = last.shared, at = index
  while missing > 0 {
    invariant key[missing..] == wanted[missing..]

    // The bytes that are still missing begin the key before this one.
    invariant wanted[..missing].is_prefix_of(key_before(@items(), at))

    at -= 1
    least_lead = lead_of(missing - 1, 0)
    while @leads[at] < least_lead {
      invariant 0 <= at < index and wanted[..missing].is_prefix_of(@items()[at].key)

      proof @show_entry(at)
      at -= 1
    }

    earlier = @entry(at)
    if earlier.shared < missing {
      key[earlier.shared..missing].copy_from(earlier.suffix[..missing - earlier.shared])
      missing = earlier.shared
    }
  }
}

// Does the same more quickly, for a `key` that's the previous entry's.
pub fn Node.advance_key(self, index: Int, edit key: List<u8>) {
  require 0 < index < @size()
  claim if old key == @items()[index - 1].key { key == @items()[index].key }

  entry = @entry(index)
  key.truncate(entry.shared)
  key.extend(entry.suffix)
}

pub fn Node.value(self, index: Int) -> Value {
  require 0 <= index < @size()
  claim result.hashed() == @items()[index].value

  bytes = @entry(index).rest
  var at = 1
  first = checked_number(bytes, edit at)
  if bytes[0] == numbers_tag { return :numbers(first, checked_number(bytes, edit at)) }

  var digest = [u8(0); 32]
  digest.copy_from(bytes[at..at + 32])
  address = Size(@address_bytes(index, index + 1).load_le64(0))
  :block(Pointer { address, size: first, digest })
}

// Returns the pointer in a node above level 0. Only a forged tree has anything else there.
pub fn Node.child(self, index: Int) -> Pointer {
  if 0 <= index < @size() and @value(index) is :block(pointer) { return pointer }
  panic("a node above the leaves points to one that's a level down")
}

// Counts the entries from `start`, up to `end`, that have the same bytes as the other node's from
// `other_start`, up to `other_end`.
pub fn Node.equal_entries(
  self,
  start: Int,
  end: Int,
  other: Node,
  other_start: Int,
  other_end: Int,
) -> Int {
  require 0 < start <= end <= @size(), 0 < other_start <= other_end <= other.size()
  claim 0 <= result <= end - start and result <= other_end - other_start
  claim if @items()[start - 1].key == other.items()[other_start - 1].key {
    @items()[start..start + result] == other.items()[other_start..other_start + result]
  }

  same = @entry_bytes(start, end).common_prefix(other.entry_bytes(other_start, other_end)).size
  last_byte = Int(@starts[start]) + same
  count = @starts[start + 1..end + 1].partition_point(next => next <= last_byte)
  proof @same_bytes_mean_same_items(start, count, other, other_start, other_end, same)
  count
}

// Where a key is in a node, or where it would go.
pub data Place { index: Int, is_found: Bool = false }

// Whether its keys rise, and each is written as sharing all that it can with the one before.
pub spec fn Node.is_in_order(self) -> Bool {
  opaque

  every at in 1..@items().size {
    parts_at(@items()[at - 1].key, @items()[at].key, @shared_at(at))
  }
}

pub simd fn Node.seek(self, key: [u8]) -> Place {
  claim 0 <= result.index and result.index + Int(result.is_found) <= @size()
  claim every item in @items()[..result.index] { item.key.less(key) }
  claim if result.is_found { @items()[result.index].key == key }
  claim if @is_in_order() {
    every item in @items()[result.index + Int(result.is_found)..] { key.less(item.key) }
  }

  place = @find_place(key)
  proof if @is_in_order() { @keys_rise(place.index) }
  place
}

inline fn Node.find_place(self, key: [u8]) -> Place {
  claim 0 <= result.index and result.index + Int(result.is_found) <= @size()
  claim every at in 0..result.index { @items()[at].key.less(key) }
  claim if result.is_found { @items()[result.index].key == key }
  claim if @is_in_order() and not result.is_found and result.index < @size() {
    key.less(@items()[result.index].key)
  }

  // `matched` is how many bytes `key` shares with the last key that was passed. An entry that
  // shares more with that one, or as many and then has a lower byte, is also before `key`. One that
  // shares fewer, or as many and then has a higher byte, is after it.
  var matched: Size = 0, index = 0
  loop {
    invariant @has_passed(index, key, matched)

    if matched < min(key.size, long_prefix) {
      lead = lead_of(matched, key[matched])
      skipped = first_at_least(@leads[index..], lead)
      proof @low_leads_pass(index, index + skipped, key, matched)
      index += skipped
      proof if index < @size() { @compare_entry(index, key, matched) }
      if @leads[index] > (lead | 1) { return Place { index } }
    }

    if index == @size() { return Place { index } }
    entry = @entry(index)
    if entry.shared < matched { return Place { index } }
    if entry.shared == matched {
      common = entry.suffix.common_prefix(key[matched..]).size
      matched += common
      prove @items()[index].key[..matched] == key[..matched]
      if matched == key.size {
        return Place { index, is_found: common == entry.suffix.size }
      }

      if common < entry.suffix.size and entry.suffix[common] > key[matched] {
        return Place { index }
      }
    }

    index += 1
  }
}

inline fn first_at_least(leads: [Lead], least: Lead) -> Int {
  proved require any stop in 0..=leads.size - leads_at_once { leads[stop] >= least }
  claim 0 <= result < leads.size and leads[result] >= least
  claim every at in 0..result { leads[at] < least }

  var start = 0
  loop {
    row = leads[start..start + leads_at_once]
    found = masks.bitmask_x32(k => row[k] >= least)
    if found != 0 { return start + found.trailing_zeros() }
    start += leads_at_once
  }
}

// Returns the position of the last key that isn't after `key`.
pub fn Node.floor(self, key: [u8]) -> Int? {
  claim if result is some(index) { 0 <= index < @size() }

  Place { index, is_found } = @seek(key)
  if is_found { index } else if index > 0 { index - 1 } else { none }
}

pub fn Node.get(self, key: [u8]) -> Value? {
  claim if result is some(value) { @items().has(format.Item { key, value: value.hashed() }) }
  claim if result is none and @is_in_order() {
    every item in @items() { item.key != key }
  }

  Place { index, is_found } = @seek(key)
  if is_found { @value(index) } else { none }
}

// Writes a series of nodes of one level. `blocks` has those that are closed, and then the start of
// the open one, whose `addresses` are added when it's closed. `given` has each one's items.
pub type Writer {
  level: u8,
  blocks: List<u8> = [],
  closed: List<Written> = [],
  open: Written? = none,
  addresses: List<u8> = [],
  last_key: List<u8> = [],
  spare_key: List<u8> = [],
  pub readonly given: ProofOnly<List<List<format.Item>>> = proof_only([]),
}
  claim @given.size == @closed.size + Int(@open is not none)
  claim every at, written in @closed {
    written.end <= (@open?.start else @blocks.size) and written.holds(@blocks, @given[at])
  }
  claim if @open is some(written) {
    written.start + 5 <= @blocks.size
      and format.items(@blocks[written.start + 5..], []) == some(@given[@closed.size])
      and @last_key == format.last_key(@given[@closed.size], [])
  }

// What it will have been given, once it has these items too.
pub spec fn Writer.given_with(self, items: [format.Item]) -> [List<format.Item>] {
  if @open is none {
    @given + [items]
  } else {
    @given[..@closed.size] + [@given[@closed.size] + items]
  }
}

// A node's first key, and where it is in a Writer's blocks.
data Written { key: List<u8>, start: Size, body_end: Size = 0, end: Size = 0 }

spec fn Written.holds(self, blocks: [u8], items: [format.Item]) -> Bool {
  @start + 4 <= @body_end <= @end <= blocks.size
    and is_node(blocks[@start..@end], @body_end - @start - 4, items)
}

spec fn is_node(block: [u8], body_size: Int, items: [format.Item]) -> Bool {
  opaque

  has_body(block)
    and body_in(block).size == body_size
    and format.items_in(body_in(block)) == some(items)
}

// `room` is a guess at how many bytes the blocks will take.
pub fn Writer.new(level: u8, room: Int = 0) -> Writer {
  var writer = Writer { level }
  writer.blocks.reserve(room)
  writer
}

// Adds a key to the open node, or else opens one.
pub fn Writer.push(edit self, key: [u8], value: Value) {
  claim @open is not none
    and @given == (old self).given_with([format.Item { key, value: value.hashed() }])

  if @open is none {
    @open = Written { key, start: @blocks.size }
    @blocks.extend([0, 0, 0, 0, @level])
    @last_key.clear()
    @given = proof_only(@given + [[]])
  }

  spec item = format.Item { key, value: value.hashed() }
  spec before = @blocks
  put_entry(edit @blocks, key, @last_key, value)
  proof is_extended(before, @blocks, (@open?.start else 0) + 5, @given[@closed.size], [item])
  @given = proof_only(@given[..@closed.size] + [@given[@closed.size] + [item]])
  @last_key.clear()
  @last_key.extend(key)
  if value is :block(pointer) { @addresses.put_le64(u64(pointer.address)) }
}

inline fn put_entry(edit out: List<u8>, key: [u8], previous: [u8], value: Value) {
  claim (old out).is_prefix_of(out)
  claim format.items(out[old out.size..], previous)
    == some([format.Item { key, value: value.hashed() }])

  front_coding.put(edit out, key, previous)
  match value {
    :numbers(first, second) => {
      out.push(numbers_tag)
      leb128.put(edit out, u64(first))
      leb128.put(edit out, u64(second))
    }
    :block(pointer) => {
      out.push(block_tag)
      leb128.put(edit out, u64(pointer.size))
      out.extend(pointer.digest)
    }
  }

  spec shared = key.common_prefix(previous).size
  proof format.entry_reads_back(out[old out.size..], shared, key[shared..], value.hashed())
}

// Adds another node's entries from `start` up to `end`.
pub fn Writer.copy_entries(edit self, source: Node, start: Int, end: Int) {
  require 0 <= start < end <= source.size()
  claim @given == (old self).given_with(source.items()[start..end])

  var key = @spare_key.take()
  source.load_key(start, edit key)
  @push(key, source.value(start))
  @spare_key = key

  // The rest follow the same keys as they did, so their bytes are the same.
  spec before = @blocks
  spec rest = source.items()[start + 1..end]
  @blocks.extend(source.entry_bytes(start + 1, end))
  proof is_extended(before, @blocks, (@open?.start else 0) + 5, @given[@closed.size], rest)
  @given = proof_only(@given[..@closed.size] + [@given[@closed.size] + rest])
  @addresses.extend(source.address_bytes(start + 1, end))
  source.load_key(end - 1, edit @last_key)
}

// Ends the open node, if there is one.
pub fn Writer.close(edit self) {
  claim @given == old @given and (fails or @open is none)

  start = @open?.start else return
  body_size = u32.of(@blocks.size - start - 4) else fail TooLarge {}
  var written = @open.take() else return
  written.body_end = @blocks.size
  @blocks.store_le32(start, body_size)
  @blocks.extend(@addresses)
  @addresses.clear()
  written.end = @blocks.size
  @closed.push(written)
}

// Returns the blocks, and an item for each node, whose address counts from the blocks' start.
pub fn Writer.finish(take self, method: digests.Method) -> (List<u8>, List<Item>) {
  // Each digest is the SHA-256 of the node's body, which says just what that node was given.
  claim if succeeds {
    result.1.size == @given.size
      and every at, item in result.1 { leads_to(item.value, result.0, @given[at]) }
  }

  @close()
  found = digests.of_each(@closed.map(each => @blocks[each.start + 4..each.body_end]), method)
  var items = List<Item>()
  for at, each in @closed {
    pointer = Pointer { address: each.start, size: each.end - each.start, digest: found[at] }
    items.push(Item { key: each.key, value: :block(pointer) })
  }

  (take @blocks, items)
}

spec fn leads_to(value: Value, blocks: [u8], items: [format.Item]) -> Bool {
  opaque

  :block(pointer) = value else return false
  if pointer.address + pointer.size > blocks.size { return false }
  block = blocks[pointer.address..pointer.address + pointer.size]
  is_digest_of(pointer.digest, block) and format.items_in(body_in(block)) == some(items)
}

// Nodes that were read together, in a few allocations. Node `i` has the starts and the leads from
// `firsts[i]` up to `firsts[i + 1]`.
pub type Shelf { blocks: Blocks, firsts: List<Size>, starts: List<u32>, leads: List<Lead> }
  claim @firsts.size == @blocks.count() + 1 and @leads.size == @starts.size + leads_at_once
  claim every at in 0..@blocks.count() {
    is_shelved(@blocks.block(at), @starts, @leads, @firsts[at], @firsts[at + 1])
  }

pub fn Shelf.count(self) -> Int { @firsts.size - 1 }

// Whether the node at this index has the digest.
pub spec fn Shelf.holds(self, index: Int, digest: Digest) -> Bool {
  opaque

  claim if result { 0 <= index < @count() }

  0 <= index < @blocks.count() and is_digest_of(digest, @blocks.block(index))
}

// Returns a shelf with just the empty tree's node, which isn't stored anywhere.
pub fn Shelf.with_empty_node() -> Shelf {
  claim result.holds(0, digests.of_one([]))

  leads = List.filled(1 + leads_at_once, last_lead)
  blocks = Blocks.of([[0, 0, 0, 0]])
  Shelf { blocks, firsts: [0, 1], starts: [0], leads }
}

// Fails unless each block is a node that has its pointer's digest.
pub fn Shelf.read(source: Store, pointers: [Pointer]) -> Shelf {
  claim if succeeds {
    every at in 0..pointers.size { result.holds(at, pointers[at].digest) }
  }

  Shelf.of(source.read_unchecked(pointers), pointers, source.method())
}

fn Shelf.of(take blocks: Blocks, pointers: [Pointer], method: digests.Method) -> Shelf {
  proved require blocks.count() == pointers.size
  claim if succeeds {
    every at in 0..pointers.size { result.holds(at, pointers[at].digest) }
  }

  found =
    digests.of_each(List.filled_by(pointers.size, at => body_of(blocks.block(at)) else []), method)
  var firsts: List<Size> = [0], starts = List<u32>(), leads = List<Lead>()
  likely_count = blocks.byte_count() / 24 + leads_at_once
  starts.reserve_exact(likely_count)
  leads.reserve_exact(likely_count)
  for at, pointer in pointers {
    invariant firsts.size == at + 1 and firsts[at] == starts.size and leads.size == starts.size
    invariant every i in 0..at {
      is_shelved(blocks.block(i), starts, leads, firsts[i], firsts[i + 1])
    }

    invariant every i in 0..at { is_digest_of(pointers[i].digest, blocks.block(i)) }

    if found[at] != pointer.digest { fail store.bad_block(pointer) }
    _ = index_entries(blocks.block(at), edit starts, edit leads) else fail store.bad_block(pointer)
    firsts.push(starts.size)
  }

  leads.grow_by(leads_at_once, last_lead)
  Shelf { blocks, firsts, starts, leads }
}

pub inline fn Shelf.node(self, index: Int) -> Node {
  require 0 <= index < @count()
  claim every digest: Digest {
    if @holds(index, digest) { result.has_digest(digest) }
  }

  (block, first) = (@blocks.block(index), @firsts[index])
  body = block[4..4 + Int(block.load_le32(0))]
  Node {
    level: body.first() else 0,
    body,
    addresses: block[4 + body.size..],
    starts: @starts[first..@firsts[index + 1]],
    leads: @leads[first..],
  }
}

fn body_of(block: [u8]) -> [u8]? { block.slice(4, 4 + Int(try block.le32(0))) }

// Checks every entry of a block, and adds its start and its lead. Returns none if one is unsound.
fn index_entries(block: [u8], edit starts: List<u32>, edit leads: List<Lead>) -> ()? {
  proved require starts.size == leads.size
  spec first = old starts.size
  claim if result is not none {
    has_body(block)
      and starts.size == leads.size
      and (old starts).is_prefix_of(starts)
      and (old leads).is_prefix_of(leads)
      and is_sound(block, starts[first..], leads[first..])
  }

  body = try body_of(block)
  level = try body.first()
  var at = 1, key_size: Size = 0, pointers = 0
  spec var items = List<format.Item>()
  starts.push(1)
  while at < body.size {
    invariant starts[first] == 1 and starts[starts.size - 1] == at and 1 <= at <= body.size

    // The starts and leads so far describe the items so far.
    invariant has_entries(body, starts[first..], leads[first..], items)
    invariant key_size == key_before(items, items.size).size and key_size <= at
    invariant pointers == pointer_count(leads[first..]) and (level == 0 or pointers == items.size)

    checked = try check_entry(body[at..], key_size, level)
    spec item = item_at(body, at, key_before(items, items.size))
    spec items = items + [item]
    (at, key_size) = (at + checked.size, checked.key_size)
    pointers += Int(checked.lead & 1)
    starts.push(u32(at))
    leads.push(checked.lead)
  }

  addresses = block[4 + body.size..]
  if body.size == 1 or addresses.size != address_size * pointers { return none }
  for number in 0..pointers { _ = try Size.of(addresses.load_le64(address_size * number)) }

  proof prove_sound(block, starts[first..], leads[first..], items)
  leads.push(last_lead)
  ()
}

data Checked { size: Size, key_size: Size, lead: Lead }

// Checks the entry that the bytes begin with, which follows a key of `key_size` bytes.
inline fn check_entry(bytes: [u8], key_size: Size, level: u8) -> Checked? {
  proved require key_size + bytes.size <= 1 << 32
  claim if result is some(checked) {
    format.entry(bytes) is some(entry)
      and entry.shared <= key_size
      and checked.size == entry.size
      and checked.key_size == entry.shared + entry.suffix.size
      and checked.lead == lead_for(entry.shared, entry.suffix, entry.value)
      and (level == 0 or checked.lead % 2 == 1)
  }

  proof unfold format.entry(bytes)
  var at = 0
  shared = try read_number(bytes, edit at)
  suffix_size = try read_number(bytes, edit at)
  if shared > key_size { return none }

  tag = try bytes.get(at + suffix_size)
  var lead = lead_of(shared, if suffix_size > 0 { bytes[at] } else { 0 })
  at += suffix_size + 1
  _ = try read_number(bytes, edit at)
  if tag == numbers_tag and level == 0 {
    _ = try read_number(bytes, edit at)
  } else if tag == block_tag and at + 32 <= bytes.size {
    at += 32
    lead += 1
  } else {
    return none
  }

  Checked { size: Size(at), key_size: shared + suffix_size, lead }
}
