// The four steps of an import as the ticket words them, on whole paths and bytes.
import ./layout { Kind }
import ./model { Model }

pub fn paths_in_order(model: Model) -> List<Text> {
  model.names.keys().sorted_by(path => path.split('/').list())
}

// Returns what's at `path` and below it, each by the rest of its path.
fn contents(model: Model, path: Str) -> List<(Text, Kind, List<u8>)> {
  paths_in_order(model).filter(other => "{other}/".starts_with("{path}/")).map(other => {
    object = model.objects[model.names[other]]
    (copy other[path.size..], object.kind, object.bytes)
  })
}

// Returns, for each object of `after` that isn't new, the object of `before` that it was.
pub fn origins(before: Model, after: Model) -> Map<Size, Size> {
  var found = Map<Size, Size>()
  (old_paths, new_paths) = (paths_in_order(before), paths_in_order(after))
  old_contents = old_paths.map(path => contents(before, path))
  new_contents = new_paths.map(path => contents(after, path))
  for now, path in new_paths {
    if old_paths.find(path) is some(was) and old_contents[was] == new_contents[now] {
      _ = take_number(edit found, before.names[path], after.names[path])
    }
  }

  for wants_folders in [true, false] {
    for now, path in new_paths {
      for was, old_path in old_paths {
        if (after.kind_at(path) == :folder) == wants_folders
            and old_contents[was] == new_contents[now]
            and take_number(edit found, before.names[old_path], after.names[path]) {
          for (rest, _, _) in new_contents[now] {
            _ = take_number(edit found, before.names[old_path + rest], after.names[path + rest])
          }
        }
      }
    }
  }

  for path in new_paths {
    if before.kind_at(path) == after.kind_at(path) {
      _ = take_number(edit found, before.names[path], after.names[path])
    }
  }

  found
}

fn take_number(edit found: Map<Size, Size>, was: Size, now: Size) -> Bool {
  if found.has(now) or found.values().has(was) { return false }
  found[now] = was
  true
}
