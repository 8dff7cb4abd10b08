import file_details
import system { FakeDisk }
import ./histories { Version }
import ./real_folders { make_symlink, write_folder }
import ./tree_samples { tall_forest }

with Fs, Disk, FileInfo, FileControl = FakeDisk.new()

const start = """
  mkdir a
  create a/edited old
  create a-z old
  mkdir gone
  create gone/b text
  create gone/y text
  mkdir kept
  create kept/removed text
  create same text
  """

const change = """
  write a/edited 0 new
  write a-z 0 new
  remove gone/b
  remove gone/y
  remove gone
  remove kept/removed
  create new text
  """

// Gives "work" the files of `start`, lets `meddle` change them, and surveys them for `change`.
fn refusal_after(skips: Skips = Skips {}, meddle: fn(Folder) fails io.Error) -> Text? {
  var forest = tall_forest()
  before = Version {}.after_script(edit forest, start)
  after = before.after_script(edit forest, change)
  write_folder("work", before.model)
  folder = Folder.open_to_edit("work")
  meddle(folder)
  changed = sites.between(edit forest, before.root, after.root, skips)
  _ = survey(folder, changed, skips) catch OwnWork(work) { return work.path().utf8_lossy() }

  none
}

test "a path may be missing, or as either tree has it, and other paths don't matter" {
  expect refusal_after(folder => {
    folder.save("a/edited", "new")
    folder.remove_tree(each("gone", "gone/b", "a", "kept"))
    folder.save("same", "mine")
    folder.save("mine", "mine")
    file_details.chmod("work/same", 0)
  }) is none
}

test "what neither tree has at a path that differs is the user's own work" {
  (path, kind) = (each("a/edited", "gone/b", "new"), each(0..5))
  expect refusal_after(folder => {
    folder.remove(path)
    match kind {
      0 => folder.save(path, "")
      1 => folder.save(path, if path == "a/edited" { "own" } else { "mine" })
      2 => folder.make_folders(path)
      3 => make_symlink(folder, path, if path == "a/edited" { "new" } else { "text" })
      else => {
        file_details.make_pipe("work/pipe", 0o600)
        folder.rename("pipe", path, durable: false)
      }
    }
  }) == path
}

test "the first path in `list`'s order is the one that's named" {
  in_order = ["a/edited", "a-z", "gone/a", "gone/b", "gone/c", "gone/y", "gone/z", "new"]
  first = each(0..8)
  expect refusal_after(folder => for path in in_order[first..] { folder.save(path, "mine") })
    == in_order[first]
}

const products = Skips { patterns: [['x', '*']] }

test "a removed folder may hold skipped items and folders of them, but nothing else of mine" {
  mine: Text? = each(none, "a", "m/a", "m/deep/a", "m/deep/z", "m/z", "z")
  is_file = each(true, false)
  expect refusal_after(products, folder => {
    for path in ["gone/x/deep", "gone/m/deep/x"] { folder.make_folders(path) }
    for path in ["gone/x/deep/f", "gone/x-file"] { folder.save(path, "built") }
    path = mine else return
    if is_file { folder.save("gone/{path}", "") } else { folder.make_folders("gone/{path}") }
  }) == mine.map(path => "gone/{path[..1]}")
}

fn lock_away(folder: Folder, path: Str) {
  folder.make_folders(path)
  file_details.set_metadata(folder.subfolder(path), mode: 0)
}

test "a skipped folder isn't opened, and any other that can't be is my own work" {
  path = each("gone/x", "gone/m/x", "gone/m", "gone/m/deep")
  expect refusal_after(products, folder => lock_away(folder, path))
    == if path.ends_with("x") { none } else { "gone/m" }
}

test "a link in place of a folder is never gone through, and nor is a file that's in the way" {
  (way, is_link) = (each("a", "kept"), each(true, false))
  refusal = refusal_after(folder => {
    folder.rename(way, "aside")
    if is_link { make_symlink(folder, way, "aside") } else { folder.save(way, "mine") }
  })

  // With a file there, what was to be removed from the folder is just missing.
  expect refusal == if way == "a" { "a/edited" } else if is_link { "kept/removed" } else { none }
}
