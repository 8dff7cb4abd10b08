// What a node's starts and leads say about its body, and why that's what format.stet reads there.
part of node

spec fn has_body(block: [u8]) -> Bool { block.le32(0) is some(size) and 4 + size <= block.size }

spec fn body_in(block: [u8]) -> [u8] {
  require has_body(block)

  block[4..4 + Int(block.load_le32(0))]
}

spec fn items_of(body: [u8]) -> [format.Item] {
  opaque

  format.items_in(body) else []
}

spec fn key_before(items: [format.Item], index: Int) -> [u8] {
  if 0 < index <= items.size { items[index - 1].key } else { [] }
}

spec fn plain_lead(shared: Int, first_new_byte: u8) -> Int {
  512 * max(long_prefix - shared, 0) + 2 * first_new_byte
}

spec fn lead_for(shared: Int, suffix: [u8], value: format.Value) -> Int {
  plain_lead(shared, suffix.first() else 0) + Int(value is :block(_, _))
}

spec fn pointer_count(leads: [Lead]) -> Int { leads.count(lead => lead & 1 == 1) }

spec fn has_addresses(addresses: [u8], level: u8, leads: [Lead]) -> Bool {
  addresses.size == 8 * pointer_count(leads)
    and (level == 0 or pointer_count(leads) == leads.size)
    and every number in 0..addresses.size / 8 { addresses.load_le64(8 * number) <= 1 << 56 }
}

// Whether the body has this item from `start` up to `end`, after the key `previous`.
spec fn is_entry(
  body: [u8],
  start: Int,
  end: Int,
  lead: Lead,
  previous: [u8],
  item: format.Item,
) -> Bool {
  opaque

  0 <= start < end <= body.size
    and format.entry(body[start..]) is some(entry)
    and entry.size == end - start
    and entry.shared <= previous.size
    and item == format.Item { key: previous[..entry.shared] + entry.suffix, value: entry.value }
    and lead == lead_for(entry.shared, entry.suffix, entry.value)
}

spec fn item_at(body: [u8], start: Int, previous: [u8]) -> format.Item {
  require 0 <= start <= body.size

  entry = format.entry(body[start..]) else return format.Item { key: [], value: :numbers(0, 0) }
  format.Item {
    key: previous[..min(entry.shared, previous.size)] + entry.suffix,
    value: entry.value,
  }
}

spec fn has_entries(body: [u8], starts: [u32], leads: [Lead], items: [format.Item]) -> Bool {
  opaque

  starts.size == items.size + 1 and leads.size == items.size and every at in 0..items.size {
    is_entry(body, starts[at], starts[at + 1], leads[at], key_before(items, at), items[at])
  }
}

spec fn is_indexed(body: [u8], starts: [u32], leads: [Lead]) -> Bool {
  starts.size == items_of(body).size + 1
    and leads.size == starts.size
    and starts[0] == min(1, body.size)
    and starts[starts.size - 1] == body.size
    and leads[leads.size - 1] == last_lead
    and has_entries(body, starts, leads[..leads.size - 1], items_of(body))
}

spec fn is_sound(block: [u8], starts: [u32], leads: [Lead]) -> Bool {
  opaque

  has_body(block)
    and is_indexed(body_in(block), starts, leads)
    and has_addresses(
      block[4 + body_in(block).size..],
      body_in(block).first() else 0,
      leads[..leads.size - 1],
    )
}

spec fn is_shelved(block: [u8], starts: [u32], leads: [Lead], first: Int, end: Int) -> Bool {
  0 <= first <= end <= min(starts.size, leads.size)
    and is_sound(block, starts[first..end], leads[first..end])
}

// The bytes of any run of entries say just what those entries hold.
proof fn entries_between(
  body: [u8],
  starts: [u32],
  leads: [Lead],
  items: [format.Item],
  start: Int,
  end: Int,
) {
  require has_entries(body, starts, leads, items),
    0 <= start <= end <= items.size,
    items.size < starts.size
  require starts[items.size] <= body.size
  decreases end - start
  claim starts[start] <= starts[end] <= body.size
    and format.items(body[starts[start]..starts[end]], key_before(items, start))
      == some(items[start..end])

  if start < end {
    entries_between(body, starts, leads, items, start + 1, end)
    run = body[starts[start]..starts[end]]
    format.entry_is_local(body[starts[start]..], run)
  }
}

proof fn prove_sound(block: [u8], starts: [u32], leads: [Lead], items: [format.Item]) {
  require has_body(block), has_entries(body_in(block), starts, leads, items)
  require starts.size == items.size + 1, leads.size == items.size
  require body_in(block).size > 0, starts[0] == 1, starts[items.size] == body_in(block).size
  require has_addresses(block[4 + body_in(block).size..], body_in(block)[0], leads)
  claim is_sound(block, starts, leads + [last_lead])

  entries_between(body_in(block), starts, leads, items, 0, items.size)
}

proof fn Node.show_entry(self, index: Int) {
  require 0 <= index < @items().size

  spec previous = key_before(@items(), index)
  claim @starts[index] < @starts[index + 1] <= @body.size
    and format.entry(@body[@starts[index]..]) is some(entry)
    and entry.size == @starts[index + 1] - @starts[index]
    and entry.shared <= previous.size
    and @items()[index]
      == format.Item { key: previous[..entry.shared] + entry.suffix, value: entry.value }
    and @leads[index] == lead_for(entry.shared, entry.suffix, entry.value)

  unfold has_entries(@body, @starts, @leads[..@starts.size][..@starts.size - 1], @items())
}

proof fn is_extended(
  before: [u8],
  after: [u8],
  start: Int,
  items: [format.Item],
  added: [format.Item],
) {
  require 0 <= start <= before.size, before.is_prefix_of(after)
  require format.items(before[start..], []) == some(items)
  require format.items(after[before.size..], format.last_key(items, [])) == some(added)
  claim format.items(after[start..], []) == some(items + added)

  format.items_of_both(before[start..], after[before.size..], [], items, added)
}

spec fn Node.shared_at(self, index: Int) -> Int {
  opaque

  start = @starts.get(index) else return 0
  if start > @body.size { 0 } else { format.entry(@body[start..])?.shared else 0 }
}

// Whether `low` is before `high`, and they share just this many bytes.
spec fn parts_at(low: [u8], high: [u8], shared: Int) -> Bool {
  0 <= shared <= low.size
    and shared < high.size
    and low[..shared] == high[..shared]
    and (shared == low.size or low[shared] < high[shared])
}

// Whether the first `count` keys are before `key`, and the last shares `matched` bytes with it.
spec fn Node.has_passed(self, count: Int, key: [u8], matched: Int) -> Bool {
  0 <= count <= @items().size
    and (every at in 0..count { @items()[at].key.less(key) })
    and if count == 0 { matched == 0 } else { parts_at(@items()[count - 1].key, key, matched) }
}

// What an entry's lead, and how much it shares, say about its key.
proof fn Node.compare_entry(self, index: Int, key: [u8], matched: Int) {
  require 0 <= index < @items().size, 0 <= matched <= key.size, @has_passed(index, key, matched)

  spec own = @items()[index].key
  spec shared = @shared_at(index)
  claim if shared > matched { parts_at(own, key, matched) }
  claim if shared < matched and @is_in_order() { key.less(own) }
  claim if matched < min(key.size, long_prefix) {
    lead = plain_lead(matched, key[matched])
    (@leads[index] >= lead or parts_at(own, key, matched))
      and (@leads[index] <= lead + 1 or not @is_in_order() or key.less(own))
  }

  @show_entry(index)
}

proof fn Node.low_leads_pass(self, start: Int, end: Int, key: [u8], matched: Int) {
  require 0 <= start <= end <= @items().size, 0 <= matched < min(key.size, long_prefix)
  require @has_passed(start, key, matched)
  require every at in start..end { @leads[at] < plain_lead(matched, key[matched]) }
  decreases end - start
  claim @has_passed(end, key, matched)

  if start < end {
    @compare_entry(start, key, matched)
    @low_leads_pass(start + 1, end, key, matched)
  }
}

proof fn Node.keys_rise(self, index: Int) {
  require @is_in_order(), index >= 0
  decreases @items().size - index
  claim every at in index + 1..@items().size { @items()[index].key.less(@items()[at].key) }

  if index + 1 < @items().size {
    unfold @is_in_order()
    less_past(@items()[index].key, @items()[index + 1].key, @shared_at(index + 1))
    @keys_rise(index + 1)
  }
}

proof fn Node.starts_rise(self, start: Int, end: Int) {
  require 0 <= start <= end <= @items().size
  claim @starts[start] <= @starts[end] <= @body.size

  entries_between(@body, @starts, @leads[..@starts.size][..@items().size], @items(), start, end)
}

proof fn Node.same_bytes_mean_same_items(
  self,
  start: Int,
  count: Int,
  other: Node,
  other_start: Int,
  other_end: Int,
  same: Int,
) {
  require 0 < start, 0 <= count, start + count <= @items().size, same >= 0
  require 0 < other_start <= other_end <= other.items().size
  require @starts[start + count] <= @starts[start] + same <= @body.size
  require other.starts[other_start] + same <= other.starts[other_end] <= other.body.size
  require @body[@starts[start]..@starts[start] + same]
    == other.body[other.starts[other_start]..other.starts[other_start] + same]
  decreases count
  claim count <= other_end - other_start
    and if @items()[start - 1].key == other.items()[other_start - 1].key {
      @items()[start..start + count] == other.items()[other_start..other_start + count]
    }

  if count > 0 {
    @show_entry(start)
    @starts_rise(start + 1, start + count)
    other.show_entry(other_start)
    format.entry_is_local(@body[@starts[start]..], other.body[other.starts[other_start]..])
    size = @starts[start + 1] - @starts[start]
    @same_bytes_mean_same_items(
      start + 1,
      count - 1,
      other,
      other_start + 1,
      other_end,
      same - size,
    )
  }
}
