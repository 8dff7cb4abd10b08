import file_details
import random
import system { FakeDisk }
import ./histories { Version }
import ./real_folders { make_symlink, seen_at, write_folder }
import ./tree_samples { tall_forest }

with Fs, Disk, FileInfo, FileControl = FakeDisk.new()

fn scan_work(skips: Skips = Skips {}) -> Scan {
  scan(Folder.open_to_read("work"), io.open_to_write("volume").stat(), skips)
}

test "a real folder has the outline of a tree with the same files" (seed: u64) {
  var rng = random.new(seed), forest = tall_forest(2)
  Version { root, model, .. } = Version {}.after_holdable_edits(edit forest, edit rng, 150)
  write_folder("work", model)
  expect seen_at("work") == model.seen()

  items = outline.of_tree(edit forest, root).items
  expect scan_work().outline.items == items.map(item => Item {
    ..item,
    object: items.find_where(other => other.object == item.object) else panic("it has itself"),
  })
}

test "what a volume can't hold is refused by its path" {
  folder = Folder.open_or_create("work/d")
  _ = io.open_to_write("volume")
  make_symlink(folder, "to the volume", "../../volume")
  _ = scan_work()

  reason = each(Reason.special, :not_utf8, :own_volume)
  name: List<u8> = if reason == :not_utf8 { ['x', 0xe9] } else { ['x'] }
  match reason {
    :special => file_details.make_pipe("work/d/x", 0o600)
    :own_volume => file_details.make_hard_link("volume", "work/d/x")
    else => folder.save(system.decode_file_name(name), "")
  }

  expected = Refusal { path: concat(["d/", name]), reason }
  expect scan_work() fails Refusal(refusal) and refusal == expected
}

test "a file or a folder that can't be read is a failure, and isn't left out" {
  Folder.open_or_create("work/d").save("f", "text")
  file_details.chmod(if each(true, false) { "work/d" } else { "work/d/f" }, 0)
  expect scan_work() fails io.Error { reason: :denied, .. }
}

test "skipped items aren't opened, and refuse nothing" {
  folder = Folder.open_or_create("work/d")
  expected = scan_work().outline

  file_details.make_pipe("work/d/x-pipe", 0o600)
  file_details.make_hard_link("volume", "work/d/x-volume")
  folder.save(system.decode_file_name(['x', 0xe9]), "")
  folder.save("x-file", "text")
  folder.make_folders("x-folder/inside")
  file_details.chmod("work/d/x-file", 0)
  file_details.chmod("work/d/x-folder", 0)
  expect scan_work(Skips { patterns: [['x', '*']] }).outline == expected
}

test "a file that has changed since the scan isn't read" {
  folder = Folder.open_or_create("work")
  folder.save("f", "text")
  stat = scan_work().stats[1]
  expect real_files.read_piece(folder, "f", stat, 0) == "text".bytes
  folder.save("f", each("", "next", "longer"))
  expect real_files.read_piece(folder, "f", stat, 0) fails io.Error { reason: :changed, .. }
}
