// Tells whether a real item has changed since it was seen.
//
// Each question compares all that its asker relies on, but nothing that can change harmlessly,
// since a false alarm stops a command. `now` is none if the item has gone.
//
//                     kind   inode   size and time     Marks
//   is_same_file      no     yes     no                no
//   is_same_entry     yes    yes     unless a folder   no
//   is_link_alike     no     no      yes               no
//   is_same_version   yes    yes     yes               no
//   check_untouched   yes    yes     yes               yes
import file_details
import io { Folder, Stat }
import system { FileTime }
import unix { Metadata }

// What a Stat leaves out. `changed` moves with any change at all, so it's none for a file with
// other names, which the export itself may add or remove.
pub data Marks { mode: Int, user: Int, group: Int, changed: FileTime? }

pub fn marks_of(details: Metadata) -> Marks {
  Metadata { mode, user, group, changed, links, .. } = details
  Marks { mode, user, group, changed: if links == 1 { changed } else { none } }
}

pub fn stat_from(details: Metadata) -> Stat {
  Metadata { kind, size, modified, device, inode, .. } = details
  Stat { kind, size, modified, device, inode }
}

// An export asks this before it drops the note of a file's mode. However the file has been edited,
// it has a mode for the next run to use.
pub fn is_same_file(was: Stat, now: Stat?) -> Bool { now is some(stat) and stat.is_same_file(was) }

// An import asks this as it lists its folders again. A folder's own size and time change with its
// skipped items, which mustn't stop it.
pub fn is_same_entry(was: Stat, now: Stat?) -> Bool {
  if was.kind != :folder { return is_same_version(was, now) }
  now?.kind == :folder and is_same_file(was, now)
}

// An export asks this of a hard link that it has just made to a file that `was` so. The link's own
// inode isn't compared, since some network disks give each name another.
pub fn is_link_alike(was: Stat, link: Stat) -> Bool {
  (link.size, link.modified) == (was.size, was.modified)
}

// This is asked of a file that has just been read, or that a new hard link shares. Only its bytes
// matter there, and a new mode or a new name does them no harm.
pub fn is_same_version(was: Stat, now: Stat?) -> Bool { now == was }

// An export calls this before it replaces or removes a file, or relies on the mode that it copied
// from one. Any change of the user's would be lost then, even a `chmod`, or an edit that put the
// time back.
pub fn check_untouched(folder: Folder, path: Str, stat: Stat, marks: Marks) {
  claim never uses files except [files.read]
  claim if succeeds {
    any file_details.metadata_in(_, asked) returned some(now) {
      asked == path
        and (now.kind, now.size, now.modified, now.device, now.inode)
          == (stat.kind, stat.size, stat.modified, stat.device, stat.inode)
        and (now.mode, now.user, now.group) == (marks.mode, marks.user, marks.group)
    }
  }

  details = file_details.metadata_in(folder, path) else fail folder.error(path, :changed)
  if not (is_same_version(stat, stat_from(details)) and has_same_marks(marks, marks_of(details))) {
    fail folder.error(path, :changed)
  }
}

fn has_same_marks(was: Marks, now: Marks) -> Bool {
  (now.mode, now.user, now.group) == (was.mode, was.user, was.group)
    and (now.changed is none or was.changed is none or now.changed == was.changed)
}
