// Lemmas about merging two lists of items.
part of compare

proof fn is_absent_below(items: [format.Item], key: [u8]) {
  require is_sorted(items)
  claim if items.size > 0 and key.less(items[0].key) { value_in(items, key) is none }

  if items.size > 0 { is_absent_below(items[1..], key) }
}

proof fn skips_equal_items(left: [format.Item], right: [format.Item], count: Int) {
  require 0 <= count <= min(left.size, right.size), left[..count] == right[..count]
  claim plain_merge(left, right) == plain_merge(left[count..], right[count..])

  if count > 0 { skips_equal_items(left[1..], right[1..], count - 1) }
}

proof fn one_more_span(spans: [Span], span: Span) {
  claim items_in(spans + [span]) == items_in(spans) + span.node.items()[span.start..span.end]

  if spans.size > 0 { one_more_span(spans[1..], span) }
}
