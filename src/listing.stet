// Reads what a finished tree of files holds.
import ./layout { Id, Record }
import ./store { Pointer }
import ./tree { Forest }

pub data Entry { path: Text, id: Id, record: Record }

// Returns every name in the tree, with each folder just before what's in it.
pub fn entries(edit forest: Forest, root: Pointer) -> List<Entry> {
  var found = List<Entry>(), unvisited = children(edit forest, root, layout.root, "").reversed()
  while unvisited.pop() is some(entry) {
    if entry.id.kind() == :folder {
      unvisited.append(children(edit forest, root, entry.id, "{entry.path}/").reversed())
    }

    found.push(entry)
  }

  found
}

fn children(edit forest: Forest, root: Pointer, folder: Id, path_prefix: Str) -> List<Entry> {
  low = layout.prefix(folder, layout.entry_tag)
  high = layout.prefix(folder, layout.entry_tag + 1)
  forest.scan(root, low, high).map(item => {
    (_, :entry(name)) = layout.parse_key(item.key) else fail layout.bad_layout()
    id = layout.as_id(item.value)
    Entry { path: "{path_prefix}{name}", id, record: record(edit forest, root, id) }
  })
}

pub fn record(edit forest: Forest, root: Pointer, id: Id) -> Record {
  layout.as_record(forest.get(root, layout.record_key(id)))
}
