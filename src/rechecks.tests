import system { FakeDisk, FileKind }

with Fs, Disk, FileInfo, FileControl = FakeDisk.new()

type Difference = kind | device | inode | size | time

// Returns the differences that a question notices, in an item of this kind.
fn noticed(kind: FileKind, is_same: fn(Stat, Stat) -> Bool) -> List<Difference> {
  was = Stat { kind, size: 1, modified: FileTime.from_seconds(1), device: 1, inode: 1 }
  expect is_same(was, was)
  Difference.all.filter(difference => not is_same(was, match difference {
    :kind => Stat { ..was, kind: :link }
    :device => Stat { ..was, device: 2 }
    :inode => Stat { ..was, inode: 2 }
    :size => Stat { ..was, size: 2 }
    :time => Stat { ..was, modified: FileTime.from_seconds(2) }
  }))
}

test "each question about a real item notices just the differences that it's meant to" {
  expect noticed(:file, (was, now) => is_same_file(was, now)) == [:device, :inode]
  expect noticed(:file, (was, now) => is_same_entry(was, now)) == Difference.all
  expect noticed(:folder, (was, now) => is_same_entry(was, now)) == [:kind, :device, :inode]
  expect noticed(:file, is_link_alike) == [:size, :time]
  expect noticed(:file, (was, now) => is_same_version(was, now)) == Difference.all
}

test "a real item that has gone has changed, whatever the question" {
  folder = Folder.open_or_create("work")
  folder.save("f", "text")
  details = try file_details.metadata_in(folder, "f")
  (stat, marks) = (stat_from(details), marks_of(details))
  check_untouched(folder, "f", stat, marks)

  folder.remove("f")
  expect check_untouched(folder, "f", stat, marks) fails io.Error { reason: :changed, .. }
  expect not (is_same_file(stat, none) or is_same_entry(stat, none) or is_same_version(stat, none))
}
