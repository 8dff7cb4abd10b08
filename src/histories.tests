// Random versions of a tree that a real disk could hold, in which many files are alike.
import random { Rng }
import ./draft { Draft }
import ./model { Model }
import ./operation { Operation }
import ./store { Pointer }
import ./tree { Forest }

pub data Version { root: Pointer = tree.empty, model: Model = Model {}, next_serial: Size = 1 }

// Some of the targets lead out of a folder, to where a test can watch for changes.
const texts: List<Text> = ["a", "b", "../outside", "/here/outside"]

pub fn Version.after_random_edits(
  self,
  edit forest: Forest,
  edit rng: Rng,
  count: Size,
) -> Version {
  var model = copy @model, edits = List<Operation>()
  for step in 0..count {
    operation = model.random_operation(edit rng, @next_serial + step)
    is_on_symlink = operation is :write(path, _, _) | :zero(path, _, _) | :resize(path, _)
      and model.kind_at(path) == :symlink
    if is_on_symlink or not model.apply(operation) { continue }

    edits.push(operation)
    if operation is :create(path, id) and id.kind() != :folder {
      filling = Operation.write(path, 0, texts[rng.below(texts.size)].bytes)
      expect model.apply(filling)
      edits.push(filling)
    }
  }

  var draft = Draft.new(@root)
  draft.apply(edit forest, edits)
  Version { root: draft.finish(edit forest), model, next_serial: @next_serial + count }
}
