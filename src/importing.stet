// Makes the working tree match a real folder.
import io { Folder }
import ./batch { Batch }
import ./draft { Draft }
import ./jobs
import ./layout { Id, Slot }
import ./matching { Matches }
import ./numbering { Numbering }
import ./operation { Operation }
import ./outline { Outline, top }
import ./plan { NameChange, Plan, places_for, temporary_prefix }
import ./real_files { piece_size }
import ./scanning { Scan }
import ./skipping { Skips }
import ./tree { Forest }
import ./volume { Volume }
import ./store

pub fn import_folder(edit volume: Volume, folder: Folder, may_discard: Bool, skips: Skips) {
  // Work that's in no snapshot is replaced only if that was asked for.
  spec work = old volume.head.working
  claim before Volume.set_working(_, _) {
    any Volume.check_discard(checked, asked) returned _ {
      checked.head.working == work and asked == may_discard
    }
  }

  // It writes to nothing but the volume.
  claim never uses files except [files.read, store.Store.write, store.Store.cut_back]

  scan = scanning.scan(folder, volume.forest.store.file.stat(), skips)
  base = volume.head.working
  before = outline.of_tree(edit volume.forest, base)
  matches = matching.between(before, scan.outline)
  ids = give_ids(edit volume, scan.outline, matches)
  names = changed_names(before, scan.outline, ids)
  files = changed_files(scan.outline, matches)
  if names.is_empty() and files.is_empty() { return }

  volume.check_discard(may_discard)
  var draft = volume.draft(base)
  changes: List<List<NameChange>> = [names]
  places = places_for(edit volume.forest, base, changes)
  plan = Plan.new(changes, places, reserved_names(before, scan.outline))
  apply_plan(edit draft, edit volume.forest, plan)
  copy_files(edit draft, edit volume.forest, folder, scan, files)
  root = volume.keep(draft)
  volume.set_working(root)
}

// Returns the id for each of the folder's items.
fn give_ids(edit volume: Volume, after: Outline, matches: Matches) -> List<Id> {
  var numbering = Numbering.new(volume.head), ids = List<Id>()
  for position, item in after.items {
    id = if item.object < position {
      ids[item.object]
    } else if matches.origins.get(position) is some(origin) {
      Id { number: origin.number }
    } else {
      numbering.new_id(edit volume.forest, item.fingerprint.kind)
    }

    ids.push(id)
  }

  ids
}

// Returns the names that objects gain and lose, with each object's together.
fn changed_names(before: Outline, after: Outline, ids: [Id]) -> List<NameChange> {
  var lost = Map<Slot, Id>(), gained = List<NameChange>()
  for item in before.items[top + 1..] {
    folder = Id { number: before.items[item.above].object }
    lost[Slot { folder, name: item.name }] = Id { number: item.object }
  }

  for position in top + 1..after.items.size {
    slot = Slot { folder: ids[after.items[position].above], name: after.items[position].name }
    if lost.get(slot) == ids[position] {
      _ = lost.swap_remove(slot)
    } else {
      gained.push(NameChange { id: ids[position], slot, is_added: true })
    }
  }

  var changes = lost.map((slot, id) => NameChange { id, slot, is_added: false })
  changes.append(gained)
  changes.sort_by_int(change => change.id.number)
  changes
}

// Returns the position of the first name of each file or link that's new or edited.
fn changed_files(after: Outline, matches: Matches) -> List<Size> {
  var positions = List<Size>()
  for position, item in after.items {
    if item.object != position or item.fingerprint.kind == :folder { continue }
    if matches.origins.get(position)?.fingerprint != item.fingerprint { positions.push(position) }
  }

  positions
}

// Returns the names at the top of either outline that a plan might otherwise take for its own.
fn reserved_names(before: Outline, after: Outline) -> Set<Text> {
  var names = Set<Text>()
  for items in [before.items[..], after.items[..]] {
    for item in items {
      if item.above == top and item.name.starts_with(temporary_prefix) { names.add(item.name) }
    }
  }

  names
}

fn apply_plan(edit draft: Draft, edit forest: Forest, take plan: Plan) {
  var batch = Batch<Operation>()
  while plan.next() is some(operation) {
    if batch.add(operation.size(), operation) is some(full) { draft.apply(edit forest, full) }
  }

  draft.apply(edit forest, batch.take_all())
}

// Part of a real file. Even an empty file has one.
data Piece { path: Text, stat: io.Stat, offset: Size }

// Writes the files whole, since a draft stores only the blocks that differ from what it has.
fn copy_files(edit draft: Draft, edit forest: Forest, folder: Folder, scan: Scan, files: [Size]) {
  var batch = Batch<Piece>()
  for position in files {
    (path, stat) = (scan.outline.path(position), scan.stats[position])
    for offset in 0..max(stat.size, 1) by piece_size {
      size = path.size + min(stat.size - offset, piece_size)
      if batch.add(size, Piece { path, stat, offset }) is some(full) {
        draft.apply(edit forest, read_pieces(folder, full))
      }
    }
  }

  draft.apply(edit forest, read_pieces(folder, batch.take_all()))
}

// Returns the operations that put the pieces in their files. It reads them on all cores.
fn read_pieces(folder: Folder, pieces: [Piece]) -> List<Operation> {
  var all = List<Operation>()
  for part in take jobs.map(jobs.cut_for_each_core(pieces, 1), run => {
    var operations = List<Operation>()
    for Piece { path, stat, offset } in run {
      operations.push(:write(path, offset, real_files.read_piece(folder, path, stat, offset)))
      if stat.size - offset <= piece_size { operations.push(:resize(path, stat.size)) }
    }

    operations
  }) {
    all.append(part)
  }

  all
}
