// Outlines all of a real folder that isn't skipped, for `import`.
import file_details
import io { Folder, Stat }
import system { FileTime }
import ./draft
import ./fingerprint { Fingerprint }
import ./jobs
import ./outline { Item, Nested, Outline, path_of, top }
import ./real_files { Opener, spelled }
import ./rechecks { is_same_entry, stat_from }
import ./skipping { Skips }
import ./words { quote }

// A build can keep folders' times changing for ever, so `confirm` ends once it has had both of
// these. In a small tree, a dozen looks are over so soon that a moving file can keep in step with
// them.
const enough_looks = 12
const enough_time = 250ms

const folders_per_job = 64
const names_per_job = 5000

pub table Reason | message: Str {
  special        | "a volume can't hold a pipe, a socket or a device"
  not_utf8       | "a name has to be UTF-8"
  long_name      | draft.Reason.long_name.message
  own_volume     | "it's the volume's own file"
}

// `path` is below the folder.
pub data Refusal { path: List<u8>, reason: Reason }

Refusal is Shown {
  fn text(self) -> Text { "{quote(@path)}: {@reason.message}" }
}

// An item's `object` is the position of its first name. There's a Stat for each item.
pub data Scan { outline: Outline, stats: List<Stat> }

// Returns the folder as it was at one moment, or fails if what isn't skipped is seen to change.
pub fn scan(folder: Folder, volume_file: Stat, skips: Skips) -> Scan {
  claim if succeeds { has_none_skipped(result.outline.items, skips) }

  top_stat = folder.stat() else fail folder.error("", :missing)
  var walk = Walk { names: [Name { above: top, text: "" }], stats: [top_stat] }
  {
    find_names(edit walk, folder, volume_file, skips)
    confirm(folder, walk, skips)
  } catch e {
    check_ways(folder, walk)
    fail e
  }

  objects = first_names(walk)
  fingerprints = real_files.fingerprints(folder, files_in(walk, objects), at => walk.path(at))
  into_scan(walk, objects, fingerprints)
}

spec fn has_none_skipped(items: [Item], skips: Skips) -> Bool {
  every position in top + 1..items.size { not skips.covers(items[position].name) }
}

// The names that have been seen so far, in `list`'s order, and a Stat for each. `linked` has the
// device and inode of each file that was seen to have several names.
data Walk { names: List<Name>, stats: List<Stat>, linked: Set<(Int, Int)> = Set() }

// `above` is its folder's position.
data Name { above: Size, text: Text }

Name is Nested {
  fn folder_position(self) -> Size { @above }
  fn own_name(self) -> Str { @text }
}

fn Walk.path(self, position: Size) -> Text { path_of(@names, position) }

spec fn Walk.has_none_skipped(self, skips: Skips) -> Bool {
  every position in top + 1..@names.size { not skips.covers(@names[position].text) }
}

// One of a real folder's items. `above` is that folder's position.
data Entry { above: Size, name: List<u8>, stat: Stat, is_linked: Bool }

// Returns those that aren't skipped, in `list`'s order.
fn entries_in(here: Folder, position: Size, skips: Skips) -> List<Entry> {
  claim if succeeds {
    every entry in result { not skips.covers(entry.name) }
  }

  names = real_files.names_in(here).filter(name => not skips.has(name))
  stats = jobs
    .map(jobs.cut(names, names_per_job), run => run.map(name => {
      real_name = system.decode_file_name(name)
      details = file_details.metadata_in(here, real_name) else fail here.error(real_name, :changed)
      (stat_from(details), details.kind != :folder and details.links > 1)
    }))
    .flatten()

  List.filled_by(names.size, at => {
    Entry { above: position, name: names[at], stat: stats[at].0, is_linked: stats[at].1 }
  })
}

// If it fails, `walk` has all that it saw until then.
fn find_names(edit walk: Walk, folder: Folder, volume_file: Stat, skips: Skips) {
  require walk.names.size == 1
  claim if succeeds { walk.has_none_skipped(skips) }

  var opener = Opener.new(folder), unvisited = entries_in(folder, top, skips).reversed()
  while unvisited.pop() is some(entry) {
    invariant walk.has_none_skipped(skips)
    invariant every each in unvisited { not skips.covers(each.name) }

    check_holdable(walk, entry, volume_file)
    Entry { above, name, stat, is_linked } = take entry
    position: Size = walk.names.size
    walk.names.push(Name { above, text: name.into_text() else panic("it would have been refused") })
    walk.stats.push(stat)
    if is_linked { walk.linked.add((stat.device, stat.inode)) }
    if stat.kind == :folder {
      here = opener.open(spelled(walk.path(position)))
      unvisited.append(entries_in(here, position, skips).reversed())
    }
  }
}

// Refuses what a volume can't hold.
fn check_holdable(walk: Walk, entry: Entry, volume_file: Stat) {
  Entry { above, name, stat, .. } = entry
  reason = refusal_of(name, stat, volume_file) else return
  path = if above == top { copy name } else { concat([walk.path(above), "/", name]) }
  fail Refusal { path, reason }
}

fn refusal_of(name: [u8], stat: Stat, volume_file: Stat) -> Reason? {
  if name.utf8() is none { return :not_utf8 }
  if name.size > draft.max_name_bytes { return :long_name }
  if real_files.kind_of(stat.kind) is none { return :special }
  if stat.is_same_file(volume_file) { :own_volume } else { none }
}

// Fails at the first folder that's no longer where it was found. If one moved while it was being
// listed, the paths below it may never have existed, so a message mustn't name those.
fn check_ways(folder: Folder, walk: Walk) {
  var opener = Opener.new(folder)
  for position, stat in walk.stats {
    if position == top or stat.kind != :folder { continue }
    here = opener.open(spelled(walk.path(position)))
    if not is_same_entry(stat, here.stat()) { fail here.error("", :changed) }
  }
}

// A folder's position and those of its items, and its time of change when it was last listed.
data Listing { position: Size, inside: List<Size> = [], changed: FileTime? = none }

// A walk takes time, so it may have seen parts of two states. This lists every folder again, and
// then those whose times have changed, until none has. There was then a moment at which all were as
// the walk has them. Skipped items change those times too, so with patterns it has to settle for
// having seen the same at every look.
fn confirm(folder: Folder, walk: Walk, skips: Skips) {
  var listings = listings_for(walk), looks = 0
  start = Clock.monotonic()
  loop {
    times =
      jobs.map(jobs.cut(listings, folders_per_job), run => check_folders(folder, walk, run, skips))
    var restless: Size? = none
    for at, changed in times.flatten() {
      if listings[at].changed != changed { restless = listings[at].position }
      listings[at].changed = changed
    }

    position = restless else return
    looks += 1
    if looks < enough_looks or Clock.monotonic() - start < enough_time { continue }
    if not skips.patterns.is_empty() { return }
    fail folder.error(spelled(walk.path(position)), :changed)
  }
}

fn listings_for(walk: Walk) -> List<Listing> {
  var listings = Map<Size, Listing>()
  for position, name in walk.names {
    if walk.stats[position].kind == :folder { listings[position] = Listing { position } }
    if position != top { listings[name.above].inside.push(position) }
  }

  listings.values()
}

fn check_folders(folder: Folder, walk: Walk, listings: [Listing], skips: Skips) -> List<FileTime> {
  var opener = Opener.new(folder)
  listings.map(listing => {
    if listing.position == top { return check_folder(folder, walk, listing, skips) }
    check_folder(opener.open(spelled(walk.path(listing.position))), walk, listing, skips)
  })
}

// Fails unless the folder holds just what the walk found. Returns its time from before that look.
fn check_folder(here: Folder, walk: Walk, listing: Listing, skips: Skips) -> FileTime {
  details = file_details.metadata_of(here)
  if not is_same_entry(walk.stats[listing.position], stat_from(details)) {
    fail here.error("", :changed)
  }

  if details.changed == listing.changed { return details.changed }

  entries = entries_in(here, listing.position, skips)
  if entries.size != listing.inside.size { fail here.error("", :changed) }
  for at, position in listing.inside {
    name = walk.names[position].text
    if entries[at].name != name.bytes { fail here.error("", :changed) }
    if not is_same_entry(walk.stats[position], entries[at].stat) {
      fail here.error(spelled(name), :changed)
    }
  }

  details.changed
}

// Returns the position of each item's first name. This waits for the whole walk, since a file may
// have gained its second name after its first was seen.
fn first_names(walk: Walk) -> List<Size> {
  var firsts = Map<(Int, Int), Size>()
  List.filled_by(walk.stats.size, position => {
    file = (walk.stats[position].device, walk.stats[position].inode)
    if walk.linked.has(file) { firsts.get_or_insert(file, position) } else { position }
  })
}

// Returns the files and links to read, each by its first name.
fn files_in(walk: Walk, objects: [Size]) -> List<(Size, Stat)> {
  var files = List<(Size, Stat)>()
  for position, stat in walk.stats {
    if objects[position] == position and stat.kind != :folder { files.push((position, stat)) }
  }

  files
}

// `fingerprints` has one for each of those files, in order.
fn into_scan(take walk: Walk, objects: [Size], fingerprints: [Fingerprint]) -> Scan {
  claim every skips: Skips {
    if walk.has_none_skipped(skips) { has_none_skipped(result.outline.items, skips) }
  }

  Walk { names, stats, .. } = take walk
  var items = List<Item>(), files_done = 0
  items.reserve_exact(names.size)
  for position, name in take names {
    object = objects[position]
    found = if object < position {
      items[object].fingerprint
    } else if stats[position].kind == :folder {
      fingerprint.of_folder
    } else {
      files_done += 1
      fingerprints[files_done - 1]
    }

    items.push(Item { above: name.above, name: take name.text, object, fingerprint: found })
  }

  Scan { outline: Outline { items }, stats }
}
