// Plain ways to make a real folder from a model, and to see what one holds.
import file_details
import io { Folder }
import system
import unix { FileControl }
import ./layout { Kind }
import ./model { Model, Seen }

pub fn make_symlink(folder: Folder, path: Str, target: [u8]) {
  folder.with_parent(path, (parent, name) => {
    expect FileControl.any_link_in(target, parent.handle, system.raw_name_bytes(name)) is :done
  })
}

// Replaces whatever is at `place`.
pub fn write_folder(place: Path, model: Model) {
  io.remove_tree(place)
  folder = Folder.open_or_create(place)
  for seen in model.seen() {
    if seen.links[0] != seen.path {
      file_details.make_hard_link_in(folder, seen.links[0], seen.path)
      continue
    }

    match seen.kind {
      :folder => folder.make_folders(seen.path, durable: false)
      :file => folder.save(seen.path, seen.bytes, durable: false)
      :symlink => make_symlink(folder, seen.path, seen.bytes)
    }
  }

  folder.sync_tree()
}

// Returns the same as `Model.seen`, for a real folder.
pub fn seen_at(place: Path) -> List<Seen> {
  folder = Folder.open_to_read(place)
  entries = folder.walk(enter: _ => true).sorted_by(entry => entry.name[..])
  entries.map(entry => {
    (kind, bytes): (Kind, List<u8>) = match entry.stat.kind {
      :folder => (:folder, [])
      :link => (:symlink, file_details.link_target_in(folder, entry.name))
      else => (:file, folder.read(entry.name))
    }

    links = entries.filter(other => other.stat.is_same_file(entry.stat)).map(other => other.name)
    Seen { path: entry.name, kind, links, bytes }
  })
}
