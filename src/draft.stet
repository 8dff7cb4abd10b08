// A tree of files that's being changed. The changes collect in memory, and `finish` merges them
// into the tree in one pass, so that each node is rewritten at most once.
import ./contents { Contents }
import ./layout { Id, Kind, Record, Slot, block_size }
import ./node { Value }
import ./operation { Operation }
import ./store { Pointer }
import ./tree { Forest, Update }
import ./words { quote }

pub table Reason | message: Str {
  bad_path       | "a name in a path can't be empty, . or .., or hold a NUL"
  missing        | "there's no such file or folder"
  exists         | "that name is taken"
  not_folder     | "part of that path isn't a folder"
  is_folder      | "it's a folder"
  not_empty      | "the folder isn't empty"
  into_itself    | "a folder can't move into itself"
  too_large      | "a file can't be larger than 2^56 bytes"
  id_in_use      | "its id is already in use"
}

pub data Refusal { path: Text, reason: Reason }

Refusal is Shown {
  fn text(self) -> Text { "{quote(@path)}: {@reason.message}" }
}

pub data OutOfIds {}

OutOfIds is Shown {
  fn text(self) -> Text { "the volume has no ids left for new files" }
}

// - `next_serial`: no object in the volume or the draft has this serial number, or a higher one.
// - `pending`: the changed keys, apart from those of blocks, which are in `contents`.
// - `trail`: the folders above the latest path, so that the next can skip those lookups.
pub type Draft {
  base: Pointer,
  pub readonly next_serial: Size,
  pending: Map<List<u8>, Value?> = Map(),
  contents: Contents,
  trail: List<(Text, Id)> = [],
}

pub fn Draft.new(base: Pointer, next_serial: Size = 1) -> Draft {
  Draft { base, next_serial, contents: Contents.new(base) }
}

// Returns the id for the next object to be created.
pub fn Draft.new_id(self, kind: Kind) -> Id { Id.of(@next_serial, kind) else fail OutOfIds {} }

// Returns the root of the changed tree.
pub fn Draft.finish(take self, edit forest: Forest) -> Pointer {
  var updates = @contents.finish(edit forest)
  for key, value in take @pending { updates.push(Update { key, value }) }
  updates.sort_by(update => update.key[..])
  forest.update(@base, updates)
}

pub fn Draft.apply(edit self, edit forest: Forest, operation: Operation) {
  match operation {
    :create(path, id) => {
      slot = @free_slot(edit forest, path)
      if id == layout.root or @record(edit forest, id).name_count > 0 {
        fail Refusal { path, reason: :id_in_use }
      }

      @next_serial = max(@next_serial, id.serial() + 1)
      @attach(edit forest, id, slot)
    }
    :move(from, to) => {
      (id, source) = @find(edit forest, from)
      target = @free_slot(edit forest, to)
      if to.strip_prefix(from) is some(rest) and rest.starts_with("/") {
        fail Refusal { path: from, reason: :into_itself }
      }

      @detach(edit forest, id, source)
      @attach(edit forest, id, target)
    }
    :link(existing, added) => {
      id = @find_file(edit forest, existing)
      @attach(edit forest, id, @free_slot(edit forest, added))
    }
    :remove(path) => {
      (id, slot) = @find(edit forest, path)
      record = @record(edit forest, id)
      if id.kind() == :folder and record.size > 0 { fail Refusal { path, reason: :not_empty } }
      if record.name_count == 1 { @resize(edit forest, id, 0) }
      @detach(edit forest, id, slot)
    }
    :write(path, offset, bytes) => {
      id = @make_room(edit forest, path, offset, bytes.size)
      @contents.write(edit forest, id, offset, bytes)
    }
    :zero(path, offset, count) => {
      id = @make_room(edit forest, path, offset, count)
      @contents.zero(edit forest, id, offset, offset + count)
    }
    :resize(path, size) => @resize(edit forest, @find_file(edit forest, path), size)
  }
}

// Grows a file to hold `count` bytes at `offset`, and returns its id.
fn Draft.make_room(edit self, edit forest: Forest, path: Str, offset: Size, count: Size) -> Id {
  id = @find_file(edit forest, path)
  end = Size.of(offset + count) else fail Refusal { path, reason: :too_large }
  if count > 0 {
    @edit_record(edit forest, id, (edit record) => record.size = max(record.size, end))
  }

  id
}

fn Draft.resize(edit self, edit forest: Forest, id: Id, size: Size) {
  size_before = @record(edit forest, id).size

  // Going on to the block's end lets the last block be dropped without being read.
  if size < size_before {
    @contents.zero(edit forest, id, size, size_before.round_up(block_size))
  }

  @edit_record(edit forest, id, (edit record) => record.size = size)
}

// Returns the id of a file or a symbolic link.
pub fn Draft.find_file(edit self, edit forest: Forest, path: Str) -> Id {
  (id, _) = @find(edit forest, path)
  if id.kind() == :folder { fail Refusal { path, reason: :is_folder } }
  id
}

fn Draft.find(edit self, edit forest: Forest, path: Str) -> (Id, Slot) {
  slot = @slot(edit forest, path)
  id = @entry(edit forest, slot.folder, slot.name) else fail Refusal { path, reason: :missing }
  (id, slot)
}

fn Draft.free_slot(edit self, edit forest: Forest, path: Str) -> Slot {
  slot = @slot(edit forest, path)
  if @entry(edit forest, slot.folder, slot.name) is not none {
    fail Refusal { path, reason: :exists }
  }

  slot
}

// Follows a path as far as its last name. It leaves only the folders above that name in `trail`, so
// the trail never holds a folder that's about to move or be removed.
fn Draft.slot(edit self, edit forest: Forest, path: Str) -> Slot {
  names = path.split('/').list()
  if names.any(name => name is "" | "." | ".." or name.has(0)) {
    fail Refusal { path, reason: :bad_path }
  }

  depth = names.size - 1
  var known = 0
  while known < min(depth, @trail.size) and @trail[known].0 == names[known] { known += 1 }
  @trail.truncate(known)

  var folder = if @trail.last() is some((_, id)) { id } else { layout.root }
  for name in names[known..depth] {
    folder = @entry(edit forest, folder, name) else fail Refusal { path, reason: :missing }
    if folder.kind() != :folder { fail Refusal { path, reason: :not_folder } }
    @trail.push((name, folder))
  }

  Slot { folder, name: names[depth] }
}

fn Draft.attach(edit self, edit forest: Forest, id: Id, slot: Slot) {
  @pending.put(layout.entry_key(slot.folder, slot.name), :numbers(id.number, 0))
  @pending.put(layout.name_key(id, slot), :numbers(0, 0))
  @edit_record(edit forest, id, (edit record) => record.name_count += 1)
  @edit_record(edit forest, slot.folder, (edit record) => record.size += 1)
}

fn Draft.detach(edit self, edit forest: Forest, id: Id, slot: Slot) {
  @pending.put(layout.entry_key(slot.folder, slot.name), none)
  @pending.put(layout.name_key(id, slot), none)
  @edit_record(edit forest, id, (edit record) => record.name_count -= 1)
  @edit_record(edit forest, slot.folder, (edit record) => record.size -= 1)
}

fn Draft.entry(self, edit forest: Forest, folder: Id, name: Str) -> Id? {
  layout.as_id(try @get(edit forest, layout.entry_key(folder, name)))
}

fn Draft.record(self, edit forest: Forest, id: Id) -> Record {
  layout.as_record(@get(edit forest, layout.record_key(id)))
}

fn Draft.edit_record(edit self, edit forest: Forest, id: Id, change: fn(edit Record)) {
  key = layout.record_key(id)
  var record = layout.as_record(@get(edit forest, key))
  change(edit record)
  @pending.put(key, record.value())
}

fn Draft.get(self, edit forest: Forest, key: [u8]) -> Value? {
  if @pending.get(key) is some(value) { value } else { forest.get(@base, key) }
}
