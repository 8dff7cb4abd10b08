// Trees as they could be before names had a limit.
import ./layout
import ./store { Pointer }
import ./tree { Forest }
import ./updating { Update }

// Returns the tree with `long` in place of every name that's `short`. It edits the keys themselves.
pub fn with_long_names(edit forest: Forest, root: Pointer, short: Str, long: Str) -> Pointer {
  var updates = List<Update>()
  for item in forest.scan(root, [], [0xff]) {
    (_, about) = layout.parse_key(item.key)
    if about == :entry(short) or (about is :name(slot) and slot.name == short) {
      key = concat([item.key[..item.key.size - short.size], long])
      updates.push(Update { key: item.key, value: none })
      updates.push(Update { key, value: item.value })
    }
  }

  updating.update(edit forest, root, updates.sorted_by(update => update.key[..]))
}
