// Brings a real folder from one tree up to another.
//
// At every moment each path is missing or as one of the trees has it, and that's all that an export
// asks of it. So one that was cut short is finished by running it again.
import io { Folder }
import unix { FileControl }
import ./disk_limits { CantHold }
import ./filling
import ./jobs
import ./modes { Modes }
import ./new_links { NewLinks }
import ./outline { path_of }
import ./real_files { files_per_job }
import ./rechecks { check_untouched }
import ./sites { is_in_later_folder }
import ./skipping { Skips }
import ./staging { Stage }
import ./store { Pointer }
import ./survey { Found }
import ./tree { Forest }

// With more to sync than this, it's quicker to sync the whole disk.
const most_single_syncs = 32

// Returns the outermost folders that would have gone, but hold skipped items.
pub fn export_tree(
  edit forest: Forest,
  before: Pointer,
  after: Pointer,
  place: Path,
  skips: Skips = Skips {},
) -> List<Text> {
  // Apart from FOLDER itself, it changes only what a Folder reaches, which follows no link.
  claim never uses files except [
    files.read,
    Folder.open_or_create,
    io.remove_folder_if_empty,
    Folder.lock,
    Stage.clear,
    Modes.clear_spare_notes,
    Modes.clear_all_notes,
    filling.fill,
    commit,
    Folder.sync_all,
    FileControl.sync_filesystem,
  ]

  claim before Folder.open_or_create(opened) {
    identical(opened, place) and disk_limits.check_holdable returned _
  }

  claim before io.remove_folder_if_empty(removed, _) { identical(removed, place) }

  // Nothing in FOLDER changes until the survey has passed, and nothing is replaced until all that's
  // new has been written.
  claim before Stage.clear(_) { survey.survey returned _ }
  claim before Modes.clear_spare_notes(_) { survey.survey returned _ }
  claim before filling.fill(_, _, _, _) { survey.survey returned _ }
  claim before Modes.clear_all_notes(_) { survey.survey returned _ and commit returned _ }
  claim before commit(_, _, _, _) { filling.fill returned _ }
  claim if succeeds { commit returned _ }

  // What's replaced and removed is decided from the findings that passed.
  claim before commit(stage, _, _, spared) {
    spared == skips and any survey.survey(_, surveyed, allowed) returned found {
      identical(surveyed, stage.sites) and identical(found, stage.found) and allowed == skips
    }
  }

  changed = sites.between(edit forest, before, after, skips)
  disk_limits.check_holdable(edit forest, after, changed)

  was_missing = not io.exists(place)
  folder = Folder.open_or_create(place)
  _lock = folder.lock()
  found = survey.survey(folder, changed, skips)
  stage = Stage.new(folder, changed, found, before, after)
  modes = Modes.new(stage)
  staying = {
    clear_temporaries(stage, modes)
    links = filling.fill(stage, modes, edit forest, after)
    made =
      stage.positions(at => stage.makings[at] is not none and changed[at].new_kind() != :symlink)
    sync(folder, made, at => stage.staged_path(at))
    commit(stage, modes, links, skips)
  } catch e {
    // The first failure is the one to report. If these fail too, the next run clears up.
    clear_temporaries(stage, modes) catch _ {}
    if was_missing and e is CantHold(_) {
      _ = io.remove_folder_if_empty(place) catch _ { false }
    }

    fail e
  }

  modes.clear_all_notes()
  folders = stage.positions(at => changed[at].new_kind() == :folder)
  sync(folder, folders, at => stage.real_path(at))
  staying.map(at => path_of(changed, at))
}

fn clear_temporaries(stage: Stage, modes: Modes) {
  modes.clear_spare_notes()
  stage.clear()
}

// What's new goes in before the old goes out, so a file that has moved is never in neither place.
// But a rename can't put a folder in place of a file, or a file in place of a folder.
//
// Returns the outermost folders that stay because of their skipped items.
fn commit(stage: Stage, modes: Modes, links: NewLinks, skips: Skips) -> List<Size> {
  // It removes no folder that has anything in it.
  claim never uses files except [files.read, put, remove_file, Folder.remove_folder_if_empty]

  modes.check_old_names()
  removed = stage.positions(at => stage.is_to_remove(at))
  unblocked = stage.positions(at => stage.has_temporary(at) and not stage.is_to_remove(at))
  put_in_place(stage, links, unblocked)
  _ = jobs.map(
    jobs.cut(removed, files_per_job),
    run => for position in run {
      if stage.found[position] is some(found) and found.stat.kind != :folder {
        remove_file(stage.folder, stage.real_path(position), found)
      }
    },
  )

  staying =
    remove_folders(stage, removed.filter(at => stage.found[at]?.stat.kind == :folder), skips)
  put_in_place(stage, links, removed.filter(at => stage.has_temporary(at)))
  if not removed.is_empty() { check_kept(stage) }
  staying
}

// On a disk that ignores case, removing one path can take away another that needed nothing new.
fn check_kept(stage: Stage) {
  for position in stage.positions(at => stage.sites[at].is_wanted and stage.makings[at] is none) {
    path = stage.real_path(position)
    if stage.folder.stat(path) is none { fail stage.folder.error(path, :changed) }
  }
}

fn put_in_place(stage: Stage, links: NewLinks, positions: [Size]) {
  _ = jobs.map(
    jobs.cut(positions, files_per_job),
    run => for position in run { put(stage, links, position) },
  )
}

fn put(stage: Stage, links: NewLinks, position: Size) {
  claim never uses files except [files.read, Folder.rename_new, replace_file]
  claim before Folder.rename(_, _, _, _, _) { NewLinks.check(_, _, position) returned _ }
  claim before Folder.rename_new(_, _, _, _, _) { NewLinks.check(_, _, position) returned _ }

  (temporary, path) = (stage.temporary_path(position), stage.real_path(position))
  links.check(stage, position)
  if stage.found[position] is some(found) and not stage.is_to_remove(position) {
    replace_file(stage.folder, temporary, path, found)
  } else {
    stage.folder.rename_new(temporary, path, durable: false)
  }
}

// Staging takes a while, and the user may have saved a file since the survey. So these look again.
fn replace_file(folder: Folder, temporary: Str, path: Str, surveyed: Found) {
  claim never uses files except [files.read, Folder.rename]
  claim before Folder.rename(_, _, to, _, _) { was_seen(to, surveyed) }

  check_untouched(folder, path, surveyed.stat, surveyed.marks)
  folder.rename(temporary, path, durable: false)
}

fn remove_file(folder: Folder, path: Str, surveyed: Found) {
  claim never uses files except [files.read, Folder.remove]
  claim before Folder.remove(_, removed, _) { was_seen(removed, surveyed) }

  check_untouched(folder, path, surveyed.stat, surveyed.marks)
  folder.remove(path, durable: false)
}

spec fn was_seen(path: Str, surveyed: Found) -> Bool {
  any check_untouched(_, asked, stat, marks) returned _ {
    asked == path and stat == surveyed.stat and marks == surveyed.marks
  }
}

// Removes those that are empty, and returns the outermost of the rest.
fn remove_folders(stage: Stage, positions: [Size], skips: Skips) -> List<Size> {
  var staying = List<Size>()
  for position in reverse positions {
    path = stage.real_path(position)
    is_gone = stage.folder.remove_folder_if_empty(path, durable: false)
    if is_gone or not is_in_later_folder(stage.sites, position) { continue }
    if stage.has_temporary(position) or not survey.holds_only_skipped(stage.folder, path, skips) {
      fail stage.folder.error(path, :changed)
    }

    staying.push(position)
  }

  staying.reversed()
}

// On a disk that can't be synced whole, many files are left unsynced, since that would take
// minutes.
fn sync(folder: Folder, positions: [Size], path_at: fn(Size) -> Text) {
  if positions.size <= most_single_syncs { return folder.sync_all(positions.map(path_at)) }

  match FileControl.sync_filesystem(folder.handle) {
    :done | :failed(:invalid) => {}
    :failed(reason) => fail folder.error("", reason)
    :timed_out | :canceled | :malformed => fail folder.error("", :other)
  }
}
