// Makes trees of files from operations and from scripts.
import ./draft { Draft }
import ./head { Head }
import ./model { entries_in }
import ./numbering { Numbering }
import ./operation { Operation }
import ./script
import ./store { Pointer }
import ./tree { Forest }

// Returns the tree that one batch of operations makes of `base`.
pub fn applied(edit forest: Forest, base: Pointer, operations: [Operation]) -> Pointer {
  var draft = Draft.new(base)
  draft.apply(edit forest, operations)
  draft.finish(edit forest)
}

// Returns the tree that a script makes of `base`. What it creates is numbered from `first_serial`,
// or else after all that `base` has.
pub fn tree_after(
  edit forest: Forest,
  base: Pointer,
  lines: Str,
  first_serial: Size? = none,
) -> Pointer {
  next_serial = first_serial else (last_serial(edit forest, base) + 1)
  var draft = Draft.new(base), numbering = Numbering.new(Head { working: base, next_serial })
  for line in lines.lines() {
    operations = script.parse_line(line, kind => numbering.new_id(edit forest, kind))
    draft.apply(edit forest, operations)
  }

  draft.finish(edit forest)
}

fn last_serial(edit forest: Forest, root: Pointer) -> Size {
  entries_in(edit forest, root).map(entry => entry.id.serial()).max() else 0
}

// Returns the tree that the first script gives, and the one that the second then gives.
pub fn trees_for(edit forest: Forest, start: Str, change: Str) -> (Pointer, Pointer) {
  before = tree_after(edit forest, tree.empty, start)
  (before, tree_after(edit forest, before, change))
}
