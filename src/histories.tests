// Versions of a tree, each with a model of what it should hold.
import random { Rng }
import ./draft { Draft }
import ./layout { Id }
import ./model { Model }
import ./operation { Operation }
import ./store { Pointer }
import ./tree { Forest }
import ./tree_edits { applied, tree_after }

pub data Version { root: Pointer = tree.empty, model: Model = Model {}, next_serial: Size = 1 }

// These may be any that a volume takes, so a symbolic link may get a target that no disk holds.
// They're applied in batches of a random size.
pub fn Version.after_any_edits(self, edit forest: Forest, edit rng: Rng, count: Size) -> Version {
  var model = copy @model, draft = Draft.new(@root, @next_serial)
  edits = model.make_random_edits(edit rng, @next_serial, count)
  for batch in edits.chunks(1 + rng.below(count)) { draft.apply(edit forest, batch) }
  next_serial = draft.next_serial
  Version { root: draft.finish(edit forest), model, next_serial }
}

// Some of the targets lead out of a folder, to where a test can watch for changes.
const texts: List<Text> = ["a", "b", "../outside", "/here/outside"]

// These leave a tree that a real disk could hold, in which many files are alike.
pub fn Version.after_holdable_edits(
  self,
  edit forest: Forest,
  edit rng: Rng,
  count: Size,
) -> Version {
  var model = copy @model, edits = List<Operation>()
  for step in 0..count {
    operation = model.random_operation(edit rng, @next_serial + step)
    is_on_symlink = operation is :write(path, _, _) | :zero(path, _, _) | :resize(path, _)
      and model.kind_at(path) == :symlink
    if is_on_symlink or not model.apply(operation) { continue }

    edits.push(operation)
    if operation is :create(path, id) and id.kind() != :folder {
      filling = Operation.write(path, 0, texts[rng.below(texts.size)].bytes)
      expect model.apply(filling)
      edits.push(filling)
    }
  }

  Version { root: applied(edit forest, @root, edits), model, next_serial: @next_serial + count }
}

// Returns a version with the same paths and bytes, in which some files are copies of what they
// were. So they have other ids, and are parted from their other names.
pub fn Version.after_copying(self, edit forest: Forest, edit rng: Rng) -> Version {
  var model = copy @model, edits = List<Operation>(), next_serial = @next_serial
  for seen in @model.seen() {
    if seen.kind == :folder or rng.below(4) > 0 { continue }
    id = Id.of(next_serial, seen.kind) else panic("tests use small serial numbers")
    edits.extend([:remove(seen.path), :create(seen.path, id), :write(seen.path, 0, seen.bytes)])
    next_serial += 1
  }

  for operation in edits { expect model.apply(operation) }
  Version { root: applied(edit forest, @root, edits), model, next_serial }
}

pub fn Version.after_script(self, edit forest: Forest, lines: Str) -> Version {
  Version {
    root: tree_after(edit forest, @root, lines),
    model: @model.after_script(lines),
    next_serial: @next_serial + lines.lines().size,
  }
}

// Returns two versions, of which either may have been made from the other.
pub fn random_pair(edit forest: Forest, edit rng: Rng, size: Size) -> (Version, Version) {
  first = Version {}.after_holdable_edits(edit forest, edit rng, size)
  var second = first.after_holdable_edits(edit forest, edit rng, rng.below(size / 2))
  if rng.below(2) == 0 { second = second.after_copying(edit forest, edit rng) }
  if rng.below(2) == 0 { (first, second) } else { (second, first) }
}

// Returns the paths at which two models differ, as NOTES.md words that, in `list`'s order.
pub fn differing_paths(before: Model, after: Model) -> List<Text> {
  (old_names, new_names) = (before.seen(), after.seen())
  steady = new_names.filter(now => {
    old_names.any(was => (was.path, was.kind, was.bytes) == (now.path, now.kind, now.bytes))
  })

  same = steady.filter(now => old_names.any(was => {
    was.path == now.path
      and now.links == was.links.filter(link => steady.any(other => other.path == link))
  }))

  Set.of(before.names.keys() + after.names.keys())
    .keys()
    .filter(path => not same.any(each => each.path == path))
    .sorted_by(path => path.split('/').list())
}
