// Outlines all of a real folder that isn't skipped, for `import`.
import file_trees
import io { Folder, Stat }
import unix
import ./draft
import ./fingerprint
import ./outline { Item, Outline }
import ./real_files
import ./skipping { Skips }
import ./words { quote }

pub table Reason | message: Str {
  special        | "a volume can't hold a pipe, a socket or a device"
  not_utf8       | "a name has to be UTF-8"
  long_name      | draft.Reason.long_name.message
  own_volume     | "it's the volume's own file"
}

// `path` is below the folder.
pub data Refusal { path: List<u8>, reason: Reason }

Refusal is Shown {
  fn text(self) -> Text { "{quote(@path)}: {@reason.message}" }
}

// An item's `object` is the position of its first name. There's a Stat for each item.
pub data Scan { outline: Outline, stats: List<Stat> }

pub fn scan(folder: Folder, volume_file: Stat, skips: Skips) -> Scan {
  claim if succeeds { has_none_skipped(result.outline.items, skips) }

  var found = find_names(folder, volume_file, skips), files = List<(Size, Stat)>()
  for position, item in found.outline.items {
    stat = found.stats[position]
    if item.object == position and stat.kind != :folder { files.push((position, stat)) }
  }

  fingerprints = real_files.fingerprints(folder, files, position => found.outline.path(position))
  edit items = found.outline.items
  for at, (position, _) in files { items[position].fingerprint = fingerprints[at] }
  for position in 0..items.size {
    items[position].fingerprint = items[items[position].object].fingerprint
  }

  found
}

spec fn has_none_skipped(items: [Item], skips: Skips) -> Bool {
  every position in outline.top + 1..items.size { not skips.covers(items[position].name) }
}

// It reads no file, so every item has a folder's fingerprint.
fn find_names(folder: Folder, volume_file: Stat, skips: Skips) -> Scan {
  claim if succeeds { has_none_skipped(result.outline.items, skips) }

  var found = Scan {
    outline: Outline {},
    stats: [folder.stat() else fail folder.error("", :missing)],
  }

  var above = outline.top, first_names = Map<(Int, Int), Size>()
  file_trees.walk_in(folder, entry => {
    if skips.has(entry.name) { return :skip }
    if entry.event is :failed(reason) { fail file_trees.error_at(entry, reason) }
    if entry.event is :leaving(..) {
      above = found.outline.items[above].above
      return :enter
    }

    details = file_trees.metadata_of(entry) else fail file_trees.error_at(entry, :changed)
    unix.Metadata { kind, size, modified, device, inode, links, .. } = details
    stat = Stat { kind, size, modified, device, inode }
    if refusal_of(entry.name, stat, volume_file) is some(reason) {
      fail Refusal { path: entry.relative_path, reason }
    }

    position: Size = found.stats.size
    is_linked = kind != :folder and links > 1
    found.stats.push(stat)
    found.outline.items.push(Item {
      above,
      name: entry.name.utf8() else panic("it would have been refused"),
      object: if is_linked {
        first_names.get_or_insert((device, inode), position)
      } else {
        position
      },
      fingerprint: fingerprint.of_folder,
    })

    if entry.event is :found(:folder) { above = position }
    :enter
  })

  found
}

fn refusal_of(name: [u8], stat: Stat, volume_file: Stat) -> Reason? {
  if name.utf8() is none { return :not_utf8 }
  if name.size > draft.max_name_bytes { return :long_name }
  if real_files.kind_of(stat.kind) is none { return :special }
  if stat.is_same_file(volume_file) { :own_volume } else { none }
}
