// A moved file gets its mode from its old name. If that name may go before the new one is in place,
// a kill between the two would lose the mode. So it's first copied to a note, which is an empty
// file with a temporary name, for the next run to find.
part of staging

// It's in the nearest folder that the export doesn't remove.
fn Stage.note_path(self, position: Size) -> Text {
  "{@temporary_path(@outermost_removed(position))}-{position}"
}

fn Stage.outermost_removed(self, position: Size) -> Size {
  var outermost = position
  while not is_in_later_folder(@sites, outermost) { outermost = @sites[outermost].above }
  outermost
}

// Returns the sites that an earlier run left a note for.
fn Stage.find_notes(self) -> Set<Size> {
  later_ids = Set.of(@sites.filter_map(site => site.now?.id))
  Set.of(@positions(at => {
    was = @sites[at].was else return false
    was.id.kind() == :file
      and was.id != @sites[at].now?.id
      and later_ids.has(was.id)
      and @found[@sites[@outermost_removed(at)].above]?.stat.kind == :folder
      and @folder.exists(@note_path(at))
  }))
}

// Returns the sites that this run makes a note for.
fn Stage.notes_to_make(self) -> List<Size> {
  var needed = List<Size>()
  for position, each in @makings {
    some(:contents(some(source))) = each else continue
    is_moved = @sites[source].now?.id != @sites[position].now?.id
    goes_after = @is_to_remove(source) and not @is_to_remove(@outermost_made(position))
    if is_moved and @is_file_leaving(source) and not goes_after { needed.push(source) }
  }

  needed
}

// Whether the site has a real file that this run replaces or removes.
fn Stage.is_file_leaving(self, position: Size) -> Bool {
  @found[position]?.stat.kind == :file
    and (@is_to_remove(position) or @makings[position] is not none)
}

// Returns the real file that has a site's mode.
fn Stage.mode_path(self, position: Size) -> Text {
  is_noted = @earlier_notes.has(position) and not @is_file_leaving(position)
  if is_noted { @note_path(position) } else { @real_path(position) }
}

fn Stage.make_note(self, position: Size) {
  @attempt(position, () => {
    note = @folder.create_new(@note_path(position), @real_path(position))
    keep_special_bits(@folder, @real_path(position), note)
    note.close()
  })
}

// Until the export `is_finished`, a note stays if its file has gone.
pub fn Stage.clear_notes(self, is_finished: Bool) {
  claim never uses files except [files.read, Folder.remove]
  claim before Folder.remove(_, removed, _) { is_temporary(removed) }

  for position in @earlier_notes.keys() + @notes_to_make() {
    if is_finished or @still_has_file(position) {
      @folder.remove(@note_path(position), durable: false)
    }
  }
}

fn Stage.still_has_file(self, position: Size) -> Bool {
  @is_file_leaving(position)
    and @found[position] is some(surveyed)
    and @folder.stat(@real_path(position)) is some(stat)
    and stat.is_same_file(surveyed.stat)
}
