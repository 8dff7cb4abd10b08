// Keeps files' modes across an export, which writes a file again even if it has only moved.
//
// A new file takes its mode from the real file that it replaces, or else from the one at its old
// name. If that name may go before the new one is in place, a kill between the two would lose the
// mode. So it's first copied to a note, which is an empty file with a temporary name, for the next
// run to find.
import file_details
import io { Folder }
import ./jobs
import ./layout { Id }
import ./real_files { files_per_job }
import ./rechecks
import ./sites { is_in_later_folder }
import ./staging { Stage, is_temporary }

// What has a new file's mode: the real file at a site, or an earlier run's note of that file.
type Source = file(Size) | note(Size)

// - `sources`: for each site that gets new contents, where its mode comes from. With none, the file
//   gets the default mode.
// - `earlier_notes`: the sites that an earlier run left a note for.
// - `new_notes`: the sites that this run makes a note for.
pub type Modes {
  stage: read Stage,
  sources: List<Source?>,
  earlier_notes: List<Size>,
  new_notes: List<Size>,
}

pub fn Modes.new(stage: Stage) -> Modes {
  claim never uses files except [files.read]

  earlier_notes = find_notes(stage)
  by_id = choose_sources(stage, earlier_notes)
  sources = List.filled_by(stage.sites.size, at => {
    if stage.makings[at] is some(:contents) { by_id.get(try stage.sites[at].now?.id) } else { none }
  })

  var new_notes = List<Size>()
  for position, source in sources {
    if source is some(:file(site)) and needs_note(stage, site, position) { new_notes.push(site) }
  }

  Modes { stage, sources, earlier_notes, new_notes }
}

// Returns the source for each id. The first that's offered for it wins.
fn choose_sources(stage: Stage, notes: [Size]) -> Map<Id, Source> {
  var sources = Map<Id, Source>()
  files = stage.positions(at => stage.found[at]?.stat.kind == :file)

  // First comes a file at one of its later names.
  for at in files {
    if stage.sites[at].now is some(now) { _ = sources.get_or_insert(now.id, :file(at)) }
  }

  // Then an earlier name that has a note. Unless its file is still to go, whatever is there now may
  // be another, which the earlier run put there.
  for at in notes {
    source: Source = if is_file_leaving(stage, at) { :file(at) } else { :note(at) }
    if stage.sites[at].was is some(was) { _ = sources.get_or_insert(was.id, source) }
  }

  // Last comes a file at any earlier name.
  for at in files {
    if stage.sites[at].was is some(was) { _ = sources.get_or_insert(was.id, :file(at)) }
  }

  sources
}

// Whether the file at `source` moves to `position`, and may go before it's in place there.
fn needs_note(stage: Stage, source: Size, position: Size) -> Bool {
  is_moved = stage.sites[source].now?.id != stage.sites[position].now?.id
  goes_after = stage.is_to_remove(source) and not stage.is_to_remove(stage.outermost_made(position))
  is_moved and is_file_leaving(stage, source) and not goes_after
}

// Whether the site has a real file that this run replaces or removes.
fn is_file_leaving(stage: Stage, position: Size) -> Bool {
  stage.found[position]?.stat.kind == :file
    and (stage.is_to_remove(position) or stage.makings[position] is not none)
}

// Returns the real file whose mode the site's new file is to have.
pub fn Modes.source_path(self, position: Size) -> Text? {
  match try @sources[position] {
    :file(site) => @stage.real_path(site)
    :note(site) => note_path(@stage, site)
  }
}

// Gives a file the rest of the source's mode, once it has been written. `create_new` leaves out
// set-user-ID and the like, and a write would clear them. They'd give away other rights if the
// owner or the group couldn't be kept.
pub fn keep_special_bits(folder: Folder, source: Str, file: io.File) {
  was = file_details.metadata_in(folder, source) else fail folder.error(source, :changed)
  if was.mode <= 0o777 { return }

  now = file_details.metadata_of(file)
  if (now.user, now.group) == (was.user, was.group) {
    file_details.set_metadata(file, mode: was.mode)
  }
}

// Fails if a moved file's old name has changed since the survey. That's looked at again as it goes,
// but by then the new name is in place, with a mode that the user may no longer want.
pub fn Modes.check_old_names(self) {
  var old_names = List<Size>()
  for position, each in @sources {
    if each is some(:file(site) | :note(site)) and site != position { old_names.push(site) }
  }

  _ = jobs.map(
    jobs.cut(old_names, files_per_job),
    run => for site in run {
      if @stage.found[site] is some(found) {
        rechecks.check_untouched(@stage.folder, @stage.real_path(site), found.stat, found.marks)
      }
    },
  )
}

// A note is in the nearest folder that the export doesn't remove.
fn note_path(stage: Stage, position: Size) -> Text {
  "{stage.temporary_path(outermost_removed(stage, position))}-{position}"
}

fn outermost_removed(stage: Stage, position: Size) -> Size {
  var outermost = position
  while not is_in_later_folder(stage.sites, outermost) { outermost = stage.sites[outermost].above }
  outermost
}

fn find_notes(stage: Stage) -> List<Size> {
  later_ids = Set.of(stage.sites.filter_map(site => site.now?.id))
  stage.positions(at => {
    was = stage.sites[at].was else return false
    was.id.kind() == :file
      and was.id != stage.sites[at].now?.id
      and later_ids.has(was.id)
      and stage.found[stage.sites[outermost_removed(stage, at)].above]?.stat.kind == :folder
      and stage.folder.exists(note_path(stage, at))
  })
}

pub fn Modes.make_notes(self) {
  for position in @new_notes {
    @stage.attempt(position, () => {
      source = @stage.real_path(position)
      note = @stage.folder.create_new(note_path(@stage, position), source)
      keep_special_bits(@stage.folder, source, note)
      note.close()
    })
  }
}

// Removes the notes whose files are still there. The rest are needed until the export has finished.
pub fn Modes.clear_spare_notes(self) {
  claim never uses files except [files.read, Folder.remove]
  claim before Folder.remove(_, removed, _) { is_temporary(removed) }

  for position in @earlier_notes + @new_notes {
    if still_has_file(@stage, position) { remove_note(@stage, position) }
  }
}

pub fn Modes.clear_all_notes(self) {
  claim never uses files except [files.read, Folder.remove]
  claim before Folder.remove(_, removed, _) { is_temporary(removed) }

  for position in @earlier_notes + @new_notes { remove_note(@stage, position) }
}

fn remove_note(stage: Stage, position: Size) {
  stage.folder.remove(note_path(stage, position), durable: false)
}

fn still_has_file(stage: Stage, position: Size) -> Bool {
  is_file_leaving(stage, position)
    and stage.found[position] is some(surveyed)
    and rechecks.is_same_file(surveyed.stat, stage.folder.stat(stage.real_path(position)))
}
