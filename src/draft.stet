// A tree of files that's being changed. The changes collect in memory, and `finish` merges them
// into the tree in one pass, so that each node is rewritten at most once.
part look_ahead

import io
import ./contents { Contents, Patches }
import ./entries { Entries, Entry }
import ./jobs
import ./layout { Id, Kind, Record, block_size }
import ./node { Value }
import ./operation { Operation }
import ./reading { Reader }
import ./store { Damaged, Pointer }
import ./tree { Forest }
import ./updating { Updater }
import ./words { quote }

must only panic explicitly

pub const max_name_bytes = 255

pub table Reason | message: Str {
  bad_path       | "a name in a path can't be empty, . or .., or hold a NUL"
  long_name      | "a name can't be longer than 255 bytes"
  missing        | "there's no such file or folder"
  exists         | "that name is taken"
  not_folder     | "part of that path isn't a folder"
  is_folder      | "it's a folder"
  not_empty      | "the folder isn't empty"
  into_itself    | "a folder can't move into itself"
  too_large      | "a file can't be larger than 2^56 bytes"
  id_in_use      | "its id is already in use"
}

pub data Refusal { path: Text, reason: Reason }

Refusal is Shown {
  fn text(self) -> Text { "{quote(@path)}: {@reason.message}" }
}

// An object's Record in the draft's base, and in the draft.
data Object { stored: Record, now: Record }

// The folders above the latest path, so that the next can skip those lookups. `path` has their
// names, each followed by a slash, and `folders` has each one's id and where its slash ends.
type LatestPath { path: List<u8> = [], folders: List<(Id, Size)> = [] }

// An entry's position in `Draft.entries`.
type EntryIndex = Size

// - `next_serial`: no object in the volume or the draft has this serial number, or a higher one.
// - `applied`: how many operations have been applied.
// - `objects`: every object that has been looked at or changed.
pub type Draft {
  base: Pointer,
  pub readonly next_serial: Size,
  pub readonly applied: Int = 0,
  objects: Map<Id, Object> = Map(),
  entries: Entries,
  contents: Contents,
  latest: LatestPath = LatestPath {},
}
  claim every method except [object] { @entries.items.size >= old @entries.items.size }

spec fn Draft.has(self, entry: EntryIndex?) -> Bool { is_below(entry, @entries.items.size) }

fn is_below(position: Size?, count: Int) -> Bool {
  if position is some(number) { number < count } else { true }
}

pub fn Draft.new(base: Pointer, next_serial: Size = 1) -> Draft {
  Draft { base, next_serial, entries: Entries.new(), contents: Contents.new(base) }
}

// Returns the root of the changed tree.
pub fn Draft.finish(take self, edit forest: Forest) -> Pointer {
  var ids = @objects.keys()
  ids.sort_by_int(id => id.number)
  (names, entries) = @changed_names()
  changed_blocks = (take @contents).finish(edit forest)
  var blocks = changed_blocks.pairs(), block = blocks.next(), next_name = 0, next_entry = 0

  // Each object's keys are together, and in this order.
  var updater = Updater.new(@base), key = List<u8>()
  for id in ids {
    object = @objects[id]
    if object.now != object.stored {
      layout.set_record_key(edit key, id)
      updater.add(edit forest, key, object.now.value())
    }

    while names.get(next_name) is some((owner, entry)) and owner == id {
      Entry { folder, now, .. } = @entries.items[entry]
      layout.set_name_key(edit key, id, folder, @entries.name(entry))
      updater.add(edit forest, key, if now == id { :numbers(0, 0) } else { none })
      next_name += 1
    }

    while entries.get(next_entry) is some(entry) and @entries.items[entry].folder == id {
      layout.set_entry_key(edit key, id, @entries.name(entry))
      updater.add(edit forest, key, @entries.items[entry].now.map(now => :numbers(now.number, 0)))
      next_entry += 1
    }

    while block is some(((number, index), pointer)) and number == id.number {
      layout.set_block_key(edit key, id, index)
      updater.add(edit forest, key, pointer.map(found => Value.block(found)))
      block = blocks.next()
    }
  }

  updater.finish(edit forest)
}

// Returns each name that an object has gained or lost, and each entry that has changed. Both are
// in the order of their keys.
fn Draft.changed_names(self) -> (List<(Id, EntryIndex)>, List<EntryIndex>) {
  claim every (_, entry) in result.0 { @has(entry) }
  claim every entry in result.1 { @has(entry) }

  entries = @entries.changed()
  var names = List<(Id, EntryIndex)>()
  for entry in entries {
    if @entries.items[entry].stored is some(id) { names.push((id, entry)) }
    if @entries.items[entry].now is some(id) { names.push((id, entry)) }
  }

  names.sort_by_int(((id, _)) => id.number)
  (names, entries)
}

// Applies the operations in order. Many at once are much quicker than one at a time. If one is
// refused, those before it may be only partly done, so the draft mustn't be kept.
pub fn Draft.apply(edit self, edit forest: Forest, operations: [Operation]) {
  // No operation goes through a range of the base's keys, which a later one could ask for again.
  claim never uses Reader.scan

  claim if succeeds {
    every operation in operations { not operation.gives_long_name() }
  }

  trails = @look_ahead(edit forest, operations)
  var patches = Patches.new()
  for at, operation in operations {
    (first, second) = trails.ends.get(at) else (none, none)
    hints = (trails.entry_at(@entries, first), trails.entry_at(@entries, second))
    @apply_one(edit forest, edit patches, operation, hints)
    @applied += 1
  }

  @contents.store(edit forest, edit patches)
}

// `hints` has the entries that its paths lead to, where that's known.
fn Draft.apply_one(
  edit self,
  edit forest: Forest,
  edit patches: Patches,
  operation: Operation,
  hints: (EntryIndex?, EntryIndex?),
) {
  from operation
  proved require @has(hints.0) and @has(hints.1)

  // Moving and linking touch no file's blocks.
  claim if operation is :move(_, _) | :link(_, _) {
    identical(@contents, old @contents) and identical(patches, old patches)
  }

  check_new_name(operation)
  match operation {
    :create(path, id) => {
      entry = @free_entry(edit forest, path, hints.0)
      if id == layout.root or @record(edit forest, id).name_count > 0 {
        fail Refusal { path, reason: :id_in_use }
      }

      @next_serial = max(@next_serial, id.serial() + 1)
      @attach(edit forest, id, entry)
    }
    :move(from, to) => {
      (id, source) = @find(edit forest, from, hints.0)
      target = @free_entry(edit forest, to, hints.1)
      if to.strip_prefix(from) is some(rest) and rest.starts_with("/") {
        fail Refusal { path: from, reason: :into_itself }
      }

      @detach(edit forest, id, source)
      @attach(edit forest, id, target)
    }
    :link(existing, added) => {
      id = @find_file(edit forest, existing, hints.0)
      @attach(edit forest, id, @free_entry(edit forest, added, hints.1))
    }
    :remove(path) => {
      (id, entry) = @find(edit forest, path, hints.0)
      record = @record(edit forest, id)
      if id.kind() == :folder and record.size > 0 { fail Refusal { path, reason: :not_empty } }
      if record.name_count == 1 { @resize(edit forest, edit patches, id, 0) }
      @detach(edit forest, id, entry)
    }
    :write(path, offset, bytes) => {
      id = @find_file(edit forest, path, hints.0)
      @make_room(edit forest, id, path, offset, bytes.size)
      patches.write(id, offset, bytes)
    }
    :zero(path, offset, count) => {
      id = @find_file(edit forest, path, hints.0)
      @make_room(edit forest, id, path, offset, count)
      @contents.zero(edit forest, edit patches, id, offset, offset + count)
    }
    :resize(path, size) =>
      @resize(edit forest, edit patches, @find_file(edit forest, path, hints.0), size)
  }
}

// Only the name that an operation gives is limited, since an older volume may have longer ones.
pub fn check_new_name(operation: Operation) {
  claim if operation.gives_long_name() {
    fails Refusal { reason: :long_name, .. }
  } else {
    succeeds
  }

  :create(path, _) | :move(_, path) | :link(_, path) = operation else return
  name_start = (path.find_last('/') else -1) + 1
  if path.size - name_start > max_name_bytes { fail Refusal { path, reason: :long_name } }
}

// Grows a file to hold `count` bytes at `offset`.
fn Draft.make_room(edit self, edit forest: Forest, id: Id, path: Str, offset: Size, count: Size) {
  end = Size.of(offset + count) else fail Refusal { path, reason: :too_large }
  if count > 0 {
    @edit_record(edit forest, id, (edit record) => record.size = max(record.size, end))
  }
}

fn Draft.resize(edit self, edit forest: Forest, edit patches: Patches, id: Id, size: Size) {
  size_before = @record(edit forest, id).size

  // Going on to the block's end lets the last block be dropped without being read.
  if size < size_before {
    @contents.zero(edit forest, edit patches, id, size, size_before.round_up(block_size))
  }

  @edit_record(edit forest, id, (edit record) => record.size = size)
}

// Returns the id of a file or a symbolic link.
pub fn Draft.find_file(edit self, edit forest: Forest, path: Str, hint: Size? = none) -> Id {
  proved require @has(hint)

  (id, _) = @find(edit forest, path, hint)
  if id.kind() == :folder { fail Refusal { path, reason: :is_folder } }
  id
}

fn Draft.find(edit self, edit forest: Forest, path: Str, hint: EntryIndex?) -> (Id, EntryIndex) {
  proved require @has(hint)
  claim if succeeds { @has(result.1) }

  if hint is some(entry) and @entries.items[entry].now is some(id) { return (id, entry) }

  entry = @follow(edit forest, path)
  (@entries.items[entry].now else fail Refusal { path, reason: :missing }, entry)
}

fn Draft.free_entry(edit self, edit forest: Forest, path: Str, hint: EntryIndex?) -> EntryIndex {
  proved require @has(hint)
  claim if succeeds { @has(result) }

  entry = hint else @follow(edit forest, path)

  // A hint's folders exist, so their names are sound, but its own name hasn't been checked.
  if not is_sound(@entries.name(entry)) { fail Refusal { path, reason: :bad_path } }
  if @entries.items[entry].now is not none { fail Refusal { path, reason: :exists } }
  entry
}

// Returns the entry for a path's last name.
fn Draft.follow(edit self, edit forest: Forest, path: Str) -> EntryIndex {
  claim if succeeds { @has(result) }

  base = @base
  var (folder, done) = @latest.back_up_to(path)
  loop {
    (name, rest) = path.bytes[done..].cut('/')
    if not is_sound(name) { fail Refusal { path, reason: :bad_path } }
    entry = @entries.find_or_add(folder, name, () => {
      if base.size == 0 { return none }
      layout.as_id(try forest.get(base, layout.entry_key(folder, name)))
    })

    below = rest else return entry
    found = @entries.items[entry].now
    if found is some(id) and id.kind() == :folder {
      folder = id
    } else if not below.split('/').all(is_sound) {
      fail Refusal { path, reason: :bad_path }
    } else {
      fail Refusal { path, reason: if found is none { :missing } else { :not_folder } }
    }

    @latest.path.extend(path.bytes[done..=done + name.size])
    done += name.size + 1
    @latest.folders.push((folder, done))
  }
}

fn is_sound(name: [u8]) -> Bool {
  not (name.has(0) or (name.size <= 2 and name.all(byte => byte == '.')))
}

// Drops the folders that `path` isn't in. Returns the last that's left, and where its slash ends.
fn LatestPath.back_up_to(edit self, path: [u8]) -> (Id, Size) {
  claim result.1 <= path.size

  shared = @path.common_prefix(path).size
  while @folders.last() is some((_, end)) and end > shared { _ = @folders.pop() }
  (folder, end) = @folders.last() else (layout.root, Size(0))
  @path.truncate(end)
  (folder, end)
}

fn Draft.attach(edit self, edit forest: Forest, id: Id, entry: EntryIndex) {
  proved require @has(entry)

  @entries.set(entry, id)
  @edit_record(
    edit forest,
    id,
    (edit record) => record.name_count = recounted(record.name_count, 1),
  )
  folder = @entries.items[entry].folder
  @edit_record(edit forest, folder, (edit record) => record.size = recounted(record.size, 1))
}

fn Draft.detach(edit self, edit forest: Forest, id: Id, entry: EntryIndex) {
  proved require @has(entry)

  if id.kind() == :folder { _ = @latest.back_up_to([]) }
  @entries.set(entry, none)
  @edit_record(
    edit forest,
    id,
    (edit record) => record.name_count = recounted(record.name_count, -1),
  )
  folder = @entries.items[entry].folder
  @edit_record(edit forest, folder, (edit record) => record.size = recounted(record.size, -1))
}

// A count comes from the volume, where it may disagree with the names.
fn recounted(count: Size, change: i8) -> Size {
  Size.of(count + change) else fail layout.bad_layout()
}

fn Draft.record(edit self, edit forest: Forest, id: Id) -> Record { @object(edit forest, id).now }

fn Draft.edit_record(
  edit self,
  edit forest: Forest,
  id: Id,
  change: fn(edit Record) fails Damaged,
) {
  change(edit @object(edit forest, id).now)
}

fn Draft.object(edit self, edit forest: Forest, id: Id) -> edit Object fails Damaged | io.Error {
  base = @base
  @objects.get_or_insert_by(id, () => {
    Object.of(if base.size == 0 { none } else { forest.get(base, layout.record_key(id)) })
  })
}

fn Object.of(value: Value?) -> Object {
  stored = layout.as_record(value)
  Object { stored, now: stored }
}
