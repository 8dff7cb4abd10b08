// A slow, plain file system to compare the real one with, and random operations for both.
import random { Rng }
import ./layout { Id, Kind }
import ./listing
import ./operation { Operation }
import ./script
import ./skipping { Skips }
import ./store { Pointer }
import ./tree { Forest }

// `names` maps each whole path to a position in `objects`.
pub data Model { names: Map<Text, Size> = Map(), objects: List<Object> = [] }

pub data Object { kind: Kind, bytes: List<u8> = [] }

// All that a user can see of one name. `links` has every path of the same file.
pub data Seen { path: Text, kind: Kind, links: List<Text>, bytes: List<u8> }

fn is_below(path: Str, folder: Str) -> Bool { path.starts_with("{folder}/") }

pub fn Model.kind_at(self, path: Str) -> Kind? { @objects[try @names.get(path)].kind }

fn Model.can_add(self, path: Str) -> Bool {
  (folder, name) = path.cut_last('/')
  (name else path).size <= 255
    and not @names.has(path)
    and (name is none or @kind_at(folder) == :folder)
}

// Returns false, and changes nothing, if the operation isn't possible.
pub fn Model.apply(edit self, operation: Operation) -> Bool {
  match operation {
    :create(path, id) => {
      if not @can_add(path) { return false }
      @names[path] = @objects.size
      @objects.push(Object { kind: id.kind() })
    }
    :move(from, to) => {
      if not @names.has(from) or not @can_add(to) or is_below(to, from) { return false }
      @names = Map.of_pairs(@names.map((path, object) => {
        is_moved = path == from or is_below(path, from)
        (if is_moved { to + path[from.size..] } else { copy path }, object)
      }))
    }
    :link(existing, added) => {
      if @kind_at(existing) is none | some(:folder) or not @can_add(added) { return false }
      @names[added] = @names[existing]
    }
    :remove(path) => {
      if not @names.has(path) or @names.any((other, _) => is_below(other, path)) { return false }
      _ = @names.swap_remove(path)
    }
    :write(path, offset, bytes) => {
      if @kind_at(path) is none | some(:folder) { return false }
      edit file = @objects[@names[path]].bytes
      if bytes.size > 0 {
        file.grow_to(offset + bytes.size, 0)
        file[offset..offset + bytes.size].copy_from(bytes)
      }
    }
    :zero(path, offset, count) => return @apply(:write(path, offset, List.filled(count, u8(0))))
    :resize(path, size) => {
      if @kind_at(path) is none | some(:folder) { return false }
      edit file = @objects[@names[path]].bytes
      file.truncate(size)
      file.grow_to(size, 0)
    }
  }

  true
}

pub fn Model.seen(self) -> List<Seen> {
  paths = @names.keys().sorted()
  paths.map(path => Seen {
    path,
    kind: @objects[@names[path]].kind,
    links: paths.filter(other => @names[other] == @names[path]),
    bytes: @objects[@names[path]].bytes,
  })
}

// Returns the model without any path that has a skipped name in it.
pub fn Model.without(self, skips: Skips) -> Model {
  var rest = copy self
  rest.names.retain((path, _) => not path.split('/').any(name => skips.has(name)))
  rest
}

// Returns patterns that match some of the names in random operations.
pub fn random_skips(edit rng: Rng) -> Skips {
  patterns = ["a", "b", "ab", "*b", "a*", ".*", "é*", "*"]
  Skips { patterns: List.filled_by(1 + rng.below(2), _ => copy patterns[rng.below(8)].bytes) }
}

pub fn entries_in(edit forest: Forest, root: Pointer) -> List<listing.Entry> {
  var entries = List<listing.Entry>()
  listing.each_entry(edit forest, root, entry => entries.push(entry))
  entries
}

// Returns the same as `Model.seen`, for a real tree.
pub fn seen_in(edit forest: Forest, root: Pointer) -> List<Seen> {
  entries = entries_in(edit forest, root).sorted_by(entry => entry.path[..])
  entries.map(entry => {
    links = entries.filter(other => other.id == entry.id).map(other => other.path)
    expect entry.record.name_count == links.size
    var bytes = List<u8>()
    if entry.id.kind() != :folder {
      listing.read(edit forest, root, entry.id, piece => bytes.extend(piece))
    }

    Seen { path: entry.path, kind: entry.id.kind(), links, bytes }
  })
}

// Returns an operation that's often possible. There are few names, so that they're often reused.
pub fn Model.random_operation(self, edit rng: Rng, serial: Size) -> Operation {
  existing = @random_path(edit rng)
  added = @random_place(edit rng)
  match rng.below(15) {
    0..=2 => {
      kind = [Kind.folder, :folder, :file, :file, :symlink][rng.below(5)]
      :create(added, Id.of(serial, kind) else panic("tests use small serial numbers"))
    }
    3..=7 => :move(existing, added)
    8 => :link(existing, added)
    9 => :remove(existing)
    10..=12 => {
      pattern: [u8] = [u8(rng.below(3)), 0, u8(rng.below(256))]
      :write(
        existing,
        random_size(edit rng),
        pattern.repeat(4200).first_items(random_size(edit rng)),
      )
    }
    13 => :zero(existing, random_size(edit rng), random_size(edit rng))
    else => :resize(existing, random_size(edit rng))
  }
}

// Tries this many random operations, and returns those that were possible.
pub fn Model.make_random_edits(
  edit self,
  edit rng: Rng,
  first_serial: Size,
  count: Size,
) -> List<Operation> {
  var edits = List<Operation>()
  for serial in first_serial..first_serial + count {
    operation = @random_operation(edit rng, serial)
    if @apply(operation) { edits.push(operation) }
  }

  edits
}

// Most are at or near the edge of a block.
fn random_size(edit rng: Rng) -> Size {
  rng.below(3) * 4096 + [0, 0, 1, 4095, rng.below(40), rng.below(4096)][rng.below(6)]
}

fn Model.random_path(self, edit rng: Rng) -> Text {
  paths = @names.keys()
  if paths.is_empty() or rng.below(20) == 0 { "a/missing" } else { paths[rng.below(paths.size)] }
}

fn Model.random_place(self, edit rng: Rng) -> Text {
  name: Text = if rng.below(16) == 0 {
    "é".repeat(127) + ["a", "é"][rng.below(2)]  // This is the longest name, or a byte more.
  } else {
    ["a", "ab", "b", ".carry-1"][rng.below(4)]
  }

  if rng.below(4) == 0 { name } else { "{@random_path(edit rng)}/{name}" }
}

pub fn Model.after_script(self, lines: Str) -> Model {
  var model = copy self
  for line in lines.lines() {
    operations = script.parse_line(line, kind => Id.of(1, kind) else panic("it's small"))
    for operation in operations { expect model.apply(operation) }
  }

  model
}
