// Looks at what a real folder has at an export's sites, and refuses to touch the user's own work.
import file_details
import io { Folder, Stat }
import system
import unix { Metadata }
import ./draft
import ./fingerprint { Fingerprint }
import ./outline { path_of, top }
import ./real_files { Opener, spelled }
import ./rechecks { Marks, marks_of, stat_from }
import ./sites { Site, end_of, is_in_later_folder }
import ./skipping { Skips }
import ./words { quote }

// What's at a site. It has no fingerprint if its kind and size show that it's neither tree's.
pub data Found { stat: Stat, marks: Marks, fingerprint: Fingerprint? = none }

// Each has a path below the folder, and the last two have that of the folder concerned.
pub type OwnWork =
  | changed(path: List<u8>)
  | holds_skipped(path: List<u8>)
  | in_removed_folder(path: List<u8>, folder: Text)
  | behind(path: List<u8>, folder: Text)

OwnWork is Shown {
  fn text(self) -> Text {
    harm = "so the export would touch your own work"
    problem = match self {
      :changed(_) => "neither tree has it like this, {harm}"
      :holds_skipped(_) => "it holds skipped items, so a file or a link can't take its place"
      :in_removed_folder(_, folder) => "it's in {quote(folder)}, which would be removed, {harm}"
      :behind(_, folder) => "{quote(folder)} is no longer a folder, {harm}"
    }

    "{quote(@path())}: {problem}"
  }
}

pub fn OwnWork.path(self) -> [u8] {
  match self {
    :changed(path) | :holds_skipped(path) | :in_removed_folder(path, _) | :behind(path, _) => path
  }
}

// Returns what's at each site. Nothing is at one that's below a file or a symbolic link.
pub fn survey(folder: Folder, sites: [Site], skips: Skips) -> List<Found?> {
  claim never uses files except [files.read]

  // It passes only if all that it found at a path that differs is something that a tree has there,
  // or else a folder at a path that the later tree doesn't use.
  claim if succeeds {
    every position, site in sites {
      if site.differs and result.get(position) is some(some(here)) {
        (site.was is some(was) and here.fingerprint == was.fingerprint)
          or (site.now is some(now) and here.fingerprint == now.fingerprint)
          or (site.now is none and here.stat.kind == :folder and not skips.patterns.is_empty())
      }
    }
  }

  found = look_at(folder, sites)
  var first: OwnWork? = none, outermost = top
  for position, site in sites {
    here = found[position] else continue
    if site.differs and not is_a_trees(site, here) {
      path = path_of(sites, position)
      if not (here.stat.kind == :folder and holds_only_skipped(folder, spelled(path), skips)) {
        fail earlier(first, :changed(path.into_bytes()))
      }

      if site.now is not none { fail earlier(first, :holds_skipped(path.into_bytes())) }
    }

    if is_in_the_way(site, here) { fail earlier(first, first_behind(sites, position)) }
    if not is_removed_folder(site, here) { continue }

    if is_in_later_folder(sites, position) { outermost = position }
    if own_work_in(folder, sites, position, outermost, skips) is some(work) {
      first = earlier(first, work)
    }
  }

  if first is some(work) { fail work }
  found
}

fn earlier(first: OwnWork?, second: OwnWork) -> OwnWork {
  other = first else return second
  if other.path().split('/').list() < second.path().split('/').list() { other } else { second }
}

// Whether it's as one of the two trees has it.
fn is_a_trees(site: Site, found: Found) -> Bool {
  found.fingerprint is not none
    and (found.fingerprint == site.was?.fingerprint or found.fingerprint == site.now?.fingerprint)
}

// Whether both trees have a folder here, and what's in its place keeps the export from going below.
// What's behind a link can't be known without following it.
fn is_in_the_way(site: Site, found: Found) -> Bool {
  not site.differs and found.stat.kind != :folder and (site.is_wanted or found.stat.kind == :link)
}

fn first_behind(sites: [Site], way: Size) -> OwnWork {
  steps = sites[way..].find_where(site => site.differs) else panic("a way leads to a difference")
  :behind(path_of(sites, way + steps).into_bytes(), path_of(sites, way))
}

fn is_removed_folder(site: Site, found: Found) -> Bool {
  found.stat.kind == :folder and site.new_kind() != :folder
}

// Returns what keeps the export from emptying a real folder. Skipped items just stay, unless the
// `outermost` folder that's removed with this one has to make way for something.
fn own_work_in(
  folder: Folder,
  sites: [Site],
  position: Size,
  outermost: Size,
  skips: Skips,
) -> OwnWork? {
  var known = Set<List<u8>>()
  for site in sites[position + 1..end_of(sites, position)] {
    if site.above == position { known.add(site.name.bytes) }
  }

  path = path_of(sites, position)
  names = folder.list_names(spelled(path)).map(name => system.raw_name_bytes(name))
  others = names.filter(name => not known.has(name)).sorted()
  for name in others {
    item = concat([path, "/", name])
    if not (skips.has(name) or holds_only_skipped(folder, system.decode_file_name(item), skips)) {
      return :in_removed_folder(item, path)
    }
  }

  if others.is_empty() or sites[outermost].now is none { return none }
  :holds_skipped(path_of(sites, outermost).into_bytes())
}

// Whether `path` is a folder that has skipped items, and nothing else but the folders that lead to
// them. It opens no skipped item.
pub fn holds_only_skipped(folder: Folder, path: Str, skips: Skips) -> Bool {
  claim if succeeds and result { not skips.patterns.is_empty() }

  if skips.patterns.is_empty() or folder.stat(path)?.kind != :folder { return false }

  var opener = Opener.new(folder), unvisited: List<Text> = [path]
  while unvisited.pop() is some(way) {
    folders = folders_among_skipped(
      opener.open(way),
      skips,
    ) catch io.Error { reason: :denied, .. } {
      none
    }

    for name in folders else return false { unvisited.push("{way}/{name}") }
  }

  true
}

// Returns the names that aren't skipped, or none if the folder is empty or one isn't a folder's.
fn folders_among_skipped(here: Folder, skips: Skips) -> List<Text>? {
  names = here.list_names()
  others = names.filter(name => not skips.has(system.raw_name_bytes(name)))
  if names.is_empty() or others.any(name => here.stat(name)?.kind != :folder) {
    none
  } else {
    others
  }
}

fn look_at(folder: Folder, sites: [Site]) -> List<Found?> {
  var found = stat_each(folder, sites)

  // A file is read once, however many of its names are sites.
  var to_read = Map<(Int, Int), (Size, Stat)>()
  for position, site in sites {
    if found[position]?.stat is some(stat) and is_worth_reading(site, stat) {
      _ = to_read.get_or_insert((stat.device, stat.inode), (position, stat))
    }
  }

  fingerprints = real_files.fingerprints(folder, to_read.values(), at => path_of(sites, at))
  for edit each in found {
    edit here = each else continue
    here.fingerprint = if here.stat.kind == :folder {
      fingerprint.of_folder
    } else {
      to_read.position((here.stat.device, here.stat.inode)).map(at => fingerprints[at])
    }
  }

  found
}

// It reads no file, so nothing has a fingerprint.
fn stat_each(folder: Folder, sites: [Site]) -> List<Found?> {
  var found: List<Found?> = [found_from(file_details.metadata_of(folder))]
  for position in top + 1..sites.size {
    site = sites[position]
    can_exist = found[site.above]?.stat.kind == :folder and site.name.size <= draft.max_name_bytes
    details = if can_exist {
      file_details.metadata_in(folder, spelled(path_of(sites, position)))
    } else {
      none
    }

    found.push(details.map(found_from))
  }

  found
}

fn found_from(details: Metadata) -> Found {
  Found { stat: stat_from(details), marks: marks_of(details) }
}

fn is_worth_reading(site: Site, stat: Stat) -> Bool {
  stat.kind != :folder and [site.was?.fingerprint, site.now?.fingerprint].any(each => {
    each?.kind == real_files.kind_of(stat.kind) and each?.size == stat.size
  })
}
