// Outlines all of a real folder that isn't skipped, for `import`.
import file_details
import io { Folder, Stat }
import system { FileTime }
import ./draft
import ./fingerprint
import ./jobs
import ./outline { Item, Outline, top }
import ./real_files { Opener, spelled }
import ./rechecks { is_same_entry, stat_from }
import ./skipping { Skips }
import ./words { quote }

// A build can keep folders' times changing for ever, so `confirm` ends once it has had both of
// these. In a small tree, a dozen looks are over so soon that a moving file can keep in step with
// them.
const enough_looks = 12
const enough_time = 250ms

const folders_per_job = 64
const names_per_job = 5000

pub table Reason | message: Str {
  special        | "a volume can't hold a pipe, a socket or a device"
  not_utf8       | "a name has to be UTF-8"
  long_name      | draft.Reason.long_name.message
  own_volume     | "it's the volume's own file"
}

// `path` is below the folder.
pub data Refusal { path: List<u8>, reason: Reason }

Refusal is Shown {
  fn text(self) -> Text { "{quote(@path)}: {@reason.message}" }
}

// An item's `object` is the position of its first name. There's a Stat for each item.
pub data Scan { outline: Outline, stats: List<Stat> }

// Returns the folder as it was at one moment, or fails if what isn't skipped is seen to change.
pub fn scan(folder: Folder, volume_file: Stat, skips: Skips) -> Scan {
  claim if succeeds { has_none_skipped(result.outline.items, skips) }

  var found = Scan {
    outline: Outline {},
    stats: [folder.stat() else fail folder.error("", :missing)],
  }

  {
    find_names(edit found, folder, volume_file, skips)
    confirm(folder, found, skips)
  } catch e {
    check_ways(folder, found)
    fail e
  }

  var files = List<(Size, Stat)>()
  for position, item in found.outline.items {
    stat = found.stats[position]
    if item.object == position and stat.kind != :folder { files.push((position, stat)) }
  }

  fingerprints = real_files.fingerprints(folder, files, position => found.outline.path(position))
  edit items = found.outline.items
  for at, (position, _) in files { items[position].fingerprint = fingerprints[at] }
  for position in 0..items.size {
    items[position].fingerprint = items[items[position].object].fingerprint
  }

  found
}

spec fn has_none_skipped(items: [Item], skips: Skips) -> Bool {
  every position in top + 1..items.size { not skips.covers(items[position].name) }
}

// One of a real folder's items. `above` is that folder's position.
data Entry { above: Size, name: List<u8>, stat: Stat, is_linked: Bool }

// Returns those that aren't skipped, in `list`'s order.
fn entries_in(here: Folder, position: Size, skips: Skips) -> List<Entry> {
  claim if succeeds {
    every entry in result { not skips.covers(entry.name) }
  }

  names = real_files.names_in(here).filter(name => not skips.has(name))
  stats = jobs
    .map(jobs.cut(names, names_per_job), run => run.map(name => {
      real_name = system.decode_file_name(name)
      details = file_details.metadata_in(here, real_name) else fail here.error(real_name, :changed)
      (stat_from(details), details.kind != :folder and details.links > 1)
    }))
    .flatten()

  List.filled_by(names.size, at => {
    Entry { above: position, name: names[at], stat: stats[at].0, is_linked: stats[at].1 }
  })
}

// It reads no file, so every item has a folder's fingerprint.
fn find_names(edit found: Scan, folder: Folder, volume_file: Stat, skips: Skips) {
  require found.outline.items.size == 1
  claim if succeeds { has_none_skipped(found.outline.items, skips) }

  var opener = Opener.new(folder), linked = Set<(Int, Int)>()
  var unvisited = entries_in(folder, top, skips).reversed()
  while unvisited.pop() is some(entry) {
    invariant has_none_skipped(found.outline.items, skips)
    invariant every each in unvisited { not skips.covers(each.name) }

    Entry { above, name, stat, is_linked } = take entry
    if refusal_of(name, stat, volume_file) is some(reason) {
      path = if above == top { name } else { concat([found.outline.path(above), "/", name]) }
      fail Refusal { path, reason }
    }

    position: Size = found.stats.size
    found.stats.push(stat)
    found.outline.items.push(Item {
      above,
      name: name.into_text() else panic("it would have been refused"),
      object: position,
      fingerprint: fingerprint.of_folder,
    })

    if is_linked { linked.add((stat.device, stat.inode)) }
    if stat.kind == :folder {
      here = opener.open(spelled(found.outline.path(position)))
      unvisited.append(entries_in(here, position, skips).reversed())
    }
  }

  // A file may have gained its second name after its first was seen.
  var first_names = Map<(Int, Int), Size>()
  for position, stat in found.stats {
    invariant has_none_skipped(found.outline.items, skips)

    if linked.has((stat.device, stat.inode)) {
      found.outline.items[position].object =
        first_names.get_or_insert((stat.device, stat.inode), position)
    }
  }
}

// Fails at the first folder that's no longer where it was found. If one moved while it was being
// listed, the paths below it may never have existed, so a message mustn't name those.
fn check_ways(folder: Folder, found: Scan) {
  var opener = Opener.new(folder)
  for position, stat in found.stats {
    if position == top or stat.kind != :folder { continue }
    here = opener.open(spelled(found.outline.path(position)))
    if not is_same_entry(stat, here.stat()) { fail here.error("", :changed) }
  }
}

// A folder's position and those of its items, and its time of change when it was last listed.
data Listing { position: Size, inside: List<Size> = [], changed: FileTime? = none }

// A walk takes time, so it may have seen parts of two states. This lists every folder again, and
// then those whose times have changed, until none has. There was then a moment at which all were as
// the scan has them. Skipped items change those times too, so with patterns it has to settle for
// having seen the same at every look.
fn confirm(folder: Folder, found: Scan, skips: Skips) {
  var listings = listings_for(found), looks = 0
  start = Clock.monotonic()
  loop {
    times =
      jobs.map(jobs.cut(listings, folders_per_job), run => check_folders(folder, found, run, skips))
    var restless: Size? = none
    for at, changed in times.flatten() {
      if listings[at].changed != changed { restless = listings[at].position }
      listings[at].changed = changed
    }

    position = restless else return
    looks += 1
    if looks < enough_looks or Clock.monotonic() - start < enough_time { continue }
    if not skips.patterns.is_empty() { return }
    fail folder.error(spelled(found.outline.path(position)), :changed)
  }
}

fn listings_for(found: Scan) -> List<Listing> {
  var listings = Map<Size, Listing>()
  for position, item in found.outline.items {
    if found.stats[position].kind == :folder { listings[position] = Listing { position } }
    if position != top { listings[item.above].inside.push(position) }
  }

  listings.values()
}

fn check_folders(folder: Folder, found: Scan, listings: [Listing], skips: Skips) -> List<FileTime> {
  var opener = Opener.new(folder)
  listings.map(listing => {
    if listing.position == top { return check_folder(folder, found, listing, skips) }
    check_folder(opener.open(spelled(found.outline.path(listing.position))), found, listing, skips)
  })
}

// Fails unless the folder holds just what the scan found. Returns its time from before that look.
fn check_folder(here: Folder, found: Scan, listing: Listing, skips: Skips) -> FileTime {
  details = file_details.metadata_of(here)
  if not is_same_entry(found.stats[listing.position], stat_from(details)) {
    fail here.error("", :changed)
  }

  if details.changed == listing.changed { return details.changed }

  entries = entries_in(here, listing.position, skips)
  if entries.size != listing.inside.size { fail here.error("", :changed) }
  for at, position in listing.inside {
    name = found.outline.items[position].name
    if entries[at].name != name.bytes { fail here.error("", :changed) }
    if not is_same_entry(found.stats[position], entries[at].stat) {
      fail here.error(spelled(name), :changed)
    }
  }

  details.changed
}

fn refusal_of(name: [u8], stat: Stat, volume_file: Stat) -> Reason? {
  if name.utf8() is none { return :not_utf8 }
  if name.size > draft.max_name_bytes { return :long_name }
  if real_files.kind_of(stat.kind) is none { return :special }
  if stat.is_same_file(volume_file) { :own_volume } else { none }
}
