import file_details
import io { Stat }
import random { Rng }
import system { FakeDisk }
import tasks
import unix { Process }
import ./disk_limits { Obstacle }
import ./histories { Version, differing_paths, random_pair }
import ./layout { Kind }
import ./model { Model, Seen, entries_in, random_skips }
import ./old_trees { with_long_names }
import ./real_folders { make_symlink, seen_at, write_folder }
import ./survey { OwnWork }
import ./tree_edits { tree_after, trees_for }
import ./tree_samples { tall_forest }

with Fs, Disk, FileInfo, FileControl = FakeDisk.new()

fn stat_of(path: Str) -> Stat? { Folder.open_to_read("work").stat(path) }

test "an export gives the later tree's files, and touches no others" (seed: u64) {
  var rng = random.new(seed), forest = tall_forest(2)
  (before, after) = random_pair(edit forest, edit rng, 100)
  io.make_folders("outside")
  _ = export_tree(edit forest, tree.empty, before.root, "work")
  expect seen_at("work") == before.model.seen()

  differing = differing_paths(before.model, after.model)
  others = before.model.names.keys()
    .filter(path => before.model.kind_at(path) != :folder and not differing.has(path))
  stats = others.map(path => stat_of(path))
  _ = export_tree(edit forest, before.root, after.root, "work")
  expect seen_at("work") == after.model.seen() and seen_at("outside").is_empty()
  expect others.map(path => stat_of(path)) == stats

  // Once it's up to date, nothing is written again, whichever start is given.
  files = after.model.names.keys().filter(path => after.model.kind_at(path) != :folder)
  finished = files.map(path => stat_of(path))
  for start in [before.root, tree.empty] {
    _ = export_tree(edit forest, start, after.root, "work")
    expect seen_at("work") == after.model.seen() and files.map(path => stat_of(path)) == finished
  }
}

fn is_in(version: Version, seen: Seen) -> Bool {
  version.model.names.get(seen.path) is some(object)
    and version.model.objects[object].kind == seen.kind
    and version.model.objects[object].bytes == seen.bytes
}

// Returns what's skipped or below a skipped item, and the folders that lead to that.
fn skipped_in(model: Model, skips: Skips) -> List<Seen> {
  paths = model.names.keys().filter(path => path.split('/').any(name => skips.has(name)))
  model.seen().filter(seen => paths.any(path => "{path}/".starts_with("{seen.path}/")))
}

// Returns whether the export went ahead.
fn try_export(edit forest: Forest, before: Version, after: Version, skips: Skips) -> Bool {
  _ = export_tree(edit forest, before.root, after.root, "work", skips) catch OwnWork(_) {
    return false
  }

  true
}

test "skipped items stay as they are, with just the folders that lead to them" (seed: u64) {
  var rng = random.new(seed), forest = tall_forest(2)
  (before, after) = random_pair(edit forest, edit rng, 100)
  skips = random_skips(edit rng)
  write_folder("work", before.model)
  io.make_folders("outside")
  wanted = after.model.without(skips)
  kept = skipped_in(before.model, skips).filter(seen => wanted.kind_at(seen.path) != :folder)
  files = kept.filter(seen => seen.kind != :folder)
  stats = files.map(seen => stat_of(seen.path))

  is_done = try_export(edit forest, before, after, skips)
  expect is_done == not kept.any(seen => wanted.names.has(seen.path))
  if not is_done {
    expect seen_at("work") == before.model.seen()
    return
  }

  expect seen_at("outside").is_empty() and files.map(seen => stat_of(seen.path)) == stats
  for seen in reverse kept {
    expect stat_of(seen.path) is not none
    Folder.open_to_edit("work").remove(seen.path)
  }

  expect seen_at("work") == wanted.seen()
}

test "whatever I've done in the folder, nothing of mine is lost" (seed: u64) {
  var rng = random.new(seed), forest = tall_forest(2)
  (before, after) = random_pair(edit forest, edit rng, 100)
  skips = if each(false, true) { random_skips(edit rng) } else { Skips {} }
  mine = before.after_holdable_edits(edit forest, edit rng, rng.below(20)).model
  write_folder("work", mine)
  io.make_folders("outside")
  is_done = try_export(edit forest, before, after, skips)
  result = seen_at("work")
  expect seen_at("outside").is_empty()
  if not is_done {
    expect result == mine.seen()
    return
  }

  differing = differing_paths(before.model.without(skips), after.model.without(skips))
  for seen in mine.seen() {
    expect (differing.has(seen.path) and (is_in(before, seen) or is_in(after, seen)))
      or result.any(now => (now.path, now.kind, now.bytes) == (seen.path, seen.kind, seen.bytes))
  }

  staying = skipped_in(mine, skips).map(seen => seen.path)
  for path in differing {
    seen = result.first_where(each => each.path == path)
    expect if after.model.names.has(path) {
      seen is some(now) and is_in(after, now)
    } else {
      seen?.kind == if staying.has(path) { Kind.folder } else { none }
    }
  }
}

fn mode_of(path: Str) -> Int? {
  file_details.metadata_in(Folder.open_to_read("work"), path)?.mode
}

test "a file that's rewritten or moved keeps its mode, and my own link keeps the old bytes" {
  var forest = tall_forest()
  (before, after) = trees_for(
    edit forest,
    "create run old\nmkdir d\ncreate d/secret text\ncreate locked old",
    "write run 0 new\nlink run alias\nmove d e\nwrite locked 0 new\ncreate fresh",
  )
  _ = export_tree(edit forest, tree.empty, before, "work")
  file_details.chmod("work/run", 0o775)
  file_details.chmod("work/d/secret", 0o600)
  file_details.chmod("work/locked", 0o444)
  file_details.make_hard_link("work/run", "outside")

  _ = export_tree(edit forest, before, after, "work")
  expect ["alias", "run", "e/secret", "locked", "fresh"].map(path => mode_of(path) else 0)
    == [0o775, 0o775, 0o600, 0o444, 0o644]
  expect io.read_text("work/run") == "new" and io.read_text("outside") == "old"
}

test "a file that's both moved and edited keeps its mode" {
  var forest = tall_forest()
  (before, after) = trees_for(
    edit forest,
    "mkdir bin\ncreate bin/run one\ncreate bin/key k",
    "move bin tools\nwrite tools/run 3 two\nwrite tools/key 1 two",
  )
  _ = export_tree(edit forest, tree.empty, before, "work")
  file_details.chmod("work/bin/run", 0o755)
  file_details.chmod("work/bin/key", 0o600)
  _ = export_tree(edit forest, before, after, "work")
  expect mode_of("tools/run") == 0o755 and mode_of("tools/key") == 0o600
}

// A `kill` lets no more changes through, so the export can't clear up after itself.
type Stop = kill | failure

// Stops an export after this many changes to the disk. Returns false if it needed no more.
fn stop_export(
  edit forest: Forest,
  before: Pointer,
  after: Pointer,
  stop: Stop,
  changes: Size,
) -> Bool {
  Fs.failing_changes = [changes] + List.filled(if stop == :kill { 1000 } else { 0 }, 0)
  start = Fs.changes_tried
  _ = export_tree(edit forest, before, after, "work") catch io.Error(_) { [] }
  Fs.failing_changes = []
  Fs.changes_tried - start > changes
}

test "a moved file keeps its mode when a killed export is run again" {
  var forest = tall_forest()
  (before, after) = trees_for(edit forest, "mkdir d\ncreate run text", "remove d\nmove run d")
  _ = export_tree(edit forest, tree.empty, before, "work")
  file_details.chmod("work/run", 0o755)
  changes = each(0..30)
  is_stopped = stop_export(edit forest, before, after, :kill, changes)
  if changes == 29 { expect not is_stopped }

  _ = export_tree(edit forest, before, after, "work")
  expect mode_of("d") == 0o755 and io.list_names("work") == ["d"]
}

// Gives each file in "work" a mode of its own. Returns those that each later file may then have:
// that of a file at one of its names, or else that of the file with its number, or else the
// default.
fn vary_modes(edit forest: Forest, before: Version, after: Version) -> Map<Text, List<Int>> {
  was = entries_in(edit forest, before.root).filter(entry => entry.id.kind() == :file)
  now = entries_in(edit forest, after.root).filter(entry => entry.id.kind() == :file)
  for at, entry in was {
    file_details.set_metadata(Folder.open_to_edit("work"), entry.path, mode: 0o4700 + at % 64)
  }

  differing = differing_paths(before.model, after.model)
  Map.of(now, entry => {
    replaced =
      was.filter(other => now.any(name => (name.id, name.path[..]) == (entry.id, other.path[..])))
    moved = was.filter(other => other.id == entry.id and differing.has(other.path))
    modes =
      (if replaced.is_empty() { moved } else { replaced }).filter_map(other => mode_of(other.path))
    (copy entry.path, if modes.is_empty() { [0o644] } else { modes })
  })
}

// Stops the export at each of its changes in turn, and then once more at random.
fn expect_modes_kept(
  edit forest: Forest,
  before: Version,
  after: Version,
  stop: Stop,
  edit rng: Rng,
) {
  var changes: Size = 0
  loop {
    write_folder("work", before.model)
    allowed = vary_modes(edit forest, before, after)
    is_stopped = stop_export(edit forest, before.root, after.root, stop, changes)
    _ = stop_export(edit forest, before.root, after.root, stop, rng.below(changes + 1))
    _ = export_tree(edit forest, before.root, after.root, "work")
    expect seen_at("work") == after.model.seen()
    for path, modes in allowed { expect modes.has(try mode_of(path)) }
    if not is_stopped { return }
    changes += 1
  }
}

test "every file keeps its mode, wherever its export is stopped" (seed: u64, stop: Stop) {
  set_time_limit(120s)
  var rng = random.new(seed), forest = tall_forest(2)
  (before, after) = random_pair(edit forest, edit rng, 100)
  expect_modes_kept(edit forest, before, after, stop, edit rng)
}

test "a file whose old name has to go first keeps its mode, wherever its export is stopped" {
  set_time_limit(120s)
  var rng = random.new(1), forest = tall_forest()
  before = Version {}.after_script(edit forest, "mkdir d\ncreate d/f 1\ncreate g 2\ncreate h 3")
  after = before.after_script(
    edit forest,
    each(
      "move d/f t\nremove d\nmove t d",
      "move g t\nmkdir g\nmove t g/g\nwrite g/g 0 new",
      "move d t\nmove g d\nmove t g",
      "move g z\nsymlink g z",
      "move g z\nlink h g",
      "move g z\ncreate g 2\nlink g a",
    ),
  )
  expect_modes_kept(edit forest, before, after, each(Stop.all), edit rng)
}

const objects = Skips { patterns: [['*', '.', 'o']] }

test "skipped paths are neither checked nor written" {
  var forest = tall_forest()
  (before, after) = trees_for(
    edit forest,
    "create a.c old\ncreate edited.o old\ncreate removed.o old\nmkdir d.o\nmkdir out",
    """
      write edited.o 0 new
      remove removed.o
      link a.c alias.o
      create d.o/inside new
      create out/new.o new
      symlink empty.o
      """,
  )
  _ = export_tree(edit forest, tree.empty, before, "work")
  folder = Folder.open_to_edit("work")
  folder.remove("out")
  for path in ["a.c", "edited.o", "d.o/inside", "out"] { folder.save(path, "own") }

  mine = seen_at("work")
  _ = export_tree(edit forest, before, after, "work", objects)
  expect seen_at("work") == mine
}

test "skipped items of any kind stay in their folder, and no link is followed" {
  var forest = tall_forest()
  (before, after) =
    trees_for(edit forest, "mkdir d\ncreate d/a.c text", each("move d e", "remove d/a.c\nremove d"))
  _ = export_tree(edit forest, tree.empty, before, "work")
  _ = export_tree(edit forest, tree.empty, after, "expected")
  Folder.open_or_create("outside").save("f", "own")
  folder = Folder.open_to_edit("work")
  folder.make_folders("d/cache.o/deep")
  folder.save(system.decode_file_name(concat(["d/", [0xe9], ".o"])), "built")
  file_details.make_pipe("work/d/pipe.o", 0o600)
  file_details.make_hard_link("outside/f", "work/d/hard.o")
  for path in ["d/link.o", "d/cache.o/link"] { make_symlink(folder, path, "/here/outside") }

  skipped = folder.list("d").filter(entry => entry.name != "a.c")
  expect export_tree(edit forest, before, after, "work", objects) == ["d"]
  expect folder.list("d") == skipped and folder.list_names("d/cache.o") == ["deep", "link"]
  folder.remove_tree("d")
  expect seen_at("work") == seen_at("expected") and io.read_text("outside/f") == "own"
}

test "each outermost folder that stays is named, on every run" {
  var forest = tall_forest()
  (before, after) = trees_for(
    edit forest,
    "mkdir a\nmkdir a/b\nmkdir a/c\nmkdir k\nmkdir k/d\nmkdir k/e\ncreate z text",
    "move a moved\nremove k/d\nremove k/e\nremove z",
  )
  _ = export_tree(edit forest, tree.empty, before, "work")
  folder = Folder.open_to_edit("work")
  folder.remove("z")
  for path in ["a/b/x.o", "k/d/mine/x.o", "k/mine/x.o", "z/x.o"] { folder.make_folders(path) }
  for _ in 0..2 {
    expect export_tree(edit forest, before, after, "work", objects) == ["a", "k/d", "z"]
    expect folder.list_names("a") == ["b"] and folder.list_names("k") == ["d", "mine"]
  }
}

test "a file or a link can't take the place of a folder that holds skipped items" {
  var forest = tall_forest()
  (before, after) = trees_for(
    edit forest,
    "mkdir d\nmkdir d/e\ncreate d/f text",
    "move d moved\n{each("create", "symlink")} d text\ncreate new text",
  )
  _ = export_tree(edit forest, tree.empty, before, "work")
  folder = Folder.open_to_edit("work")
  folder.remove("d/f")
  path = each("d/x.o", "d/e/x.o", "d/f/x.o", "d/mine/deep/x.o", "new/x.o")
  folder.make_folders(path)

  mine = seen_at("work")
  expect export_tree(edit forest, before, after, "work", objects) fails OwnWork(
    :holds_skipped(named)
  ) and named == path.cut('/').0.bytes
  expect seen_at("work") == mine
}

test "what no disk can hold is refused before the folder is even created" {
  var forest = tall_forest()
  (line, obstacle) = each(
    ("symlink z", Obstacle.empty_target),
    (`symlink z "a\x00b"`, :nul_in_target),
    ("symlink z a\nresize z 2", :nul_in_target),
    ("symlink z a\nwrite z 4095 b", :long_target),
    ("mkdir long", :long_name),
  )
  made = tree_after(edit forest, tree.empty, "create a text\n{line}")
  root = with_long_names(edit forest, made, "long", "z".repeat(256))
  expect export_tree(edit forest, tree.empty, root, "work") fails CantHold(refusal)
    and refusal.obstacle == obstacle
    and refusal.path.starts_with("z")
  expect not io.exists("work")

  // It's no obstacle in the tree that the folder starts from.
  _ = export_tree(edit forest, root, tree.empty, "work")
}

test "what this disk can't hold is refused, and leaves the folder as it was" {
  var forest = tall_forest()
  line = each("create z\nresize z 2000000000", "symlink z a", "link a z")
  (before, after) = trees_for(edit forest, "create a old", "write a 0 new\n{line}")
  _ = export_tree(edit forest, tree.empty, before, "work")
  Fs.supports_links = false
  if line.contains("resize") {
    for _ in 0..2 {
      Process.resource_limit.answer_next(:ok(unix.unlimited, unix.unlimited))
    }
  }

  expect export_tree(edit forest, before, after, "work") fails CantHold { path: "z", .. }
  expect io.list_names("work") == ["a"] and io.read_text("work/a") == "old"
  expect export_tree(edit forest, tree.empty, after, "new") fails CantHold { path: "z", .. }
  expect not io.exists("new")
}

// Exports from `before` to `after`, and lets `meddle` change the folder once staging is over.
fn export_around(
  edit forest: Forest,
  before: Pointer,
  after: Pointer,
  meddle: fn(Folder) fails io.Error,
) {
  _ = export_tree(edit forest, tree.empty, before, "work")
  folder = Folder.open_to_edit("work")
  changed = sites.between(edit forest, before, after, objects)
  found = survey.survey(folder, changed, objects)
  stage = Stage.new(folder, changed, found, before, after)
  modes = Modes.new(stage)
  links = filling.fill(stage, modes, edit forest, after)
  meddle(folder)
  _ = commit(stage, modes, links, objects)
}

test "a file that I save while the export is staging isn't replaced or removed" {
  var forest = tall_forest()
  (before, after) = trees_for(
    edit forest,
    "create edited old\ncreate removed old\nmkdir gone",
    "write edited 0 new\nremove removed\nremove gone\ncreate added new",
  )
  path = each("edited", "removed", "added", "gone/mine")
  expect export_around(
    edit forest,
    before,
    after,
    folder => folder.save(path, "own"),
  ) fails io.Error { reason: :changed | :exists, .. }
  expect Folder.open_to_read("work").read_text(path) == "own"
}

test "a file that I edit during staging, and give its old size and time, isn't replaced or removed" {
  var forest = tall_forest()
  (before, after) = trees_for(edit forest, "create f old", each("write f 0 new", "remove f"))
  expect export_around(edit forest, before, after, folder => {
    _ = tasks.sleep(1s)  // A change within one tick of the disk's clock leaves no trace.
    file = folder.open_to_write("f")
    modified = file.stat().modified
    file.write_at(0, "own")
    file_details.set_metadata(file, modified: modified)
  }) fails io.Error { reason: :changed, .. }

  expect io.read_text("work/f") == "own"
}

test "a chmod while the export is staging stops it, and the next run keeps that mode" {
  var forest = tall_forest()
  (change, path) = each(("write key 1 more", "key"), ("move key a", "a"))
  (before, after) = trees_for(edit forest, "create key k", change)
  expect export_around(
    edit forest,
    before,
    after,
    _ => file_details.chmod("work/key", 0o600),
  ) fails io.Error { reason: :changed, .. }
  expect mode_of("key") == 0o600 and io.read_text("work/key") == "k"

  _ = export_tree(edit forest, before, after, "work")
  expect mode_of(path) == 0o600
}

test "on a disk that ignores case, a file that's renamed to its capitals isn't silently dropped" {
  var forest = tall_forest()
  Fs.ignores_case = true
  (before, after) = trees_for(edit forest, "create notes text", "move notes NOTES")
  _ = export_tree(edit forest, tree.empty, before, "work")
  expect export_tree(edit forest, before, after, "work") fails io.Error { reason: :changed, .. }
  _ = export_tree(edit forest, before, after, "work")
  expect io.list_names("work") == ["NOTES"]
}
