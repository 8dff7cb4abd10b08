// Reads what some operations are likely to need from a draft's base, on all cores, before they're
// applied. It follows each path through the draft as it is now, so it can guess wrong, as it does
// below a folder that an earlier one of the operations moves. That only costs time.
part of draft

// A path that has been followed as far as `slot`, with the names that come after that.
data Walk { slot: Slot, rest: [u8]?, changes_folder: Bool }

fn Draft.look_ahead(edit self, edit forest: Forest, operations: [Operation]) {
  if operations.size <= 1 or @base.size == 0 { return }

  // If the operations do need a damaged block, applying them reports it.
  @load_objects(edit forest, @follow_paths(edit forest, operations)) catch Damaged(_) {}
}

// Follows all the paths together, with one round of reading for each name that isn't known.
// Returns the objects whose Records the operations will need.
fn Draft.follow_paths(edit self, edit forest: Forest, operations: [Operation]) -> List<Id> {
  var walks = List<Walk>(), ids = List<Id>(), latest: Str = ""
  for operation in operations {
    match operation {
      :create(path, id) => {
        walks.push(@step(layout.root, path, true))
        ids.push(id)
        latest = path
      }
      :move(from, to) =>
        walks.extend([@step(layout.root, from, true), @step(layout.root, to, true)])
      :link(existing, added) =>
        walks.extend([@step(layout.root, existing, false), @step(layout.root, added, true)])
      :remove(path) => walks.push(@step(layout.root, path, true))
      :write(path, _, _) | :zero(path, _, _) | :resize(path, _) => if path != latest {
        walks.push(@step(layout.root, path, false))
        latest = path
      }
    }
  }

  while not walks.is_empty() {
    walks = walks.filter_map(walk => @advance(walk, edit ids))
    @entries.load(edit forest, @base, walks.map(walk => walk.slot))
  }

  ids
}

// Takes a path's first name in `folder`.
fn Draft.step(edit self, folder: Id, path: [u8], changes_folder: Bool) -> Walk {
  from path

  (name, rest) = path.cut('/')
  Walk { slot: @entries.position(folder, name), rest, changes_folder }
}

// Goes on to the next entry that isn't known. If the path ends first, it adds to `ids`.
fn Draft.advance(edit self, take walk: Walk, edit ids: List<Id>) -> Walk? {
  from walk

  loop {
    entry = @entries.items[walk.slot]
    if not entry.is_known { return walk }
    rest = walk.rest else {
      if entry.now is some(id) { ids.push(id) }
      if walk.changes_folder { ids.push(entry.folder) }
      return none
    }

    walk = @step(try entry.now, rest, walk.changes_folder)
  }
}

fn Draft.load_objects(edit self, edit forest: Forest, take ids: List<Id>) {
  ids.retain(id => not @objects.has(id))
  ids.sort_by_int(id => id.number)
  ids.dedup()
  values = forest.get_each(@base, ids, id => layout.record_key(id))
  for at, id in ids { @objects[id] = Object.of(values[at]) }
}
