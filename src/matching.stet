// Works out which of the working tree's files and folders each of a real folder's used to be.
import sha256
import ./fingerprint { Fingerprint }
import ./outline { Item, Outline, top }

// An object of the tree, and what it held.
pub data Origin { number: Size, fingerprint: Fingerprint }

// `origins` has an entry for each of the folder's objects that isn't new.
pub type Matches { pub readonly origins: Map<Size, Origin> = Map(), taken: Set<Size> = Set() }
  claim every _, origin in @origins { @taken.has(origin.number) }

  // No number is taken twice.
  claim every object, origin in @origins {
    every other, its_origin in @origins { object == other or origin.number != its_origin.number }
  }

// Does nothing if either object has been matched already.
fn Matches.add(edit self, was: Item, now: Item) -> Bool {
  if @origins.has(now.object) or @taken.has(was.object) { return false }
  @taken.add(was.object)
  @origins[now.object] = Origin { number: was.object, fingerprint: was.fingerprint }
  true
}

pub fn between(before: Outline, after: Outline) -> Matches {
  (old_items, new_items) = (with_folders_summed(before), with_folders_summed(after))
  var same_paths = List<(Size, Size)>()
  for pair in outline.pair_up(before, after) {
    if pair.was is some(was) and pair.now is some(now) { same_paths.push((was, now)) }
  }

  var matches = Matches {}
  _ = matches.add(old_items[top], new_items[top])
  for (was, now) in same_paths {
    if old_items[was].fingerprint == new_items[now].fingerprint {
      _ = matches.add(old_items[was], new_items[now])
    }
  }

  matches.add_moves(old_items, new_items, of_folders: true)
  matches.add_moves(old_items, new_items, of_folders: false)
  for (was, now) in same_paths {
    if old_items[was].fingerprint.kind == new_items[now].fingerprint.kind {
      _ = matches.add(old_items[was], new_items[now])
    }
  }

  matches
}

// Gives each item that's left the first that's left with the same contents.
fn Matches.add_moves(edit self, old_items: [Item], new_items: [Item], of_folders: Bool) {
  // Each list is in reverse, so that its first is popped first.
  var candidates = Map<Fingerprint, List<Size>>()
  for was, item in reverse old_items {
    if (item.fingerprint.kind == :folder) == of_folders and not @taken.has(item.object) {
      candidates.get_or_insert(item.fingerprint, []).push(was)
    }
  }

  for now, item in new_items {
    if @origins.has(item.object) { continue }
    edit alike = candidates.get(item.fingerprint) else continue
    while alike.pop() is some(was) {
      if not @add(old_items[was], item) { continue }

      // The same names follow both folders, in the same order.
      for step in 1..=(if of_folders { item.fingerprint.size } else { 0 }) {
        _ = @add(old_items[was + step], new_items[now + step])
      }

      break
    }
  }
}

// Returns the items, with each folder's fingerprint covering all the names and bytes below it. Its
// size is the number of those names.
fn with_folders_summed(outline: Outline) -> List<Item> {
  var items = copy outline.items
  for position in reverse 1..items.size {
    Fingerprint { kind, size, digest } = items[position].fingerprint
    edit folder = items[outline.items[position].above].fingerprint
    folder.size += 1 + if kind == :folder { size } else { 0 }
    folder.digest = sha256.sha256(concat([
      folder.digest,
      [u8(Int(kind))],
      u64(size).be_bytes(),
      digest,
      outline.items[position].name,
    ]))
  }

  items
}
