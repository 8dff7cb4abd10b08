// Looks at what a real folder has at an export's sites, and refuses to touch the user's own work.
import file_trees
import io { Folder, Stat }
import system
import ./draft
import ./fingerprint { Fingerprint }
import ./outline { top }
import ./real_files { spelled }
import ./sites { Site, path_of }
import ./skipping { Skips }
import ./words { quote }

// What's at a site. It has no fingerprint if its kind and size show that it's neither tree's.
pub data Found { stat: Stat, fingerprint: Fingerprint? }

// Each has a path below the folder, and all but the first have that of the folder concerned.
pub type OwnWork =
  | changed(path: List<u8>)
  | in_removed_folder(path: List<u8>, folder: Text)
  | own_volume(path: List<u8>, folder: Text)
  | behind(path: List<u8>, folder: Text)

OwnWork is Shown {
  fn text(self) -> Text {
    problem = match self {
      :changed(_) => "neither tree has it like this"
      :in_removed_folder(_, folder) => "it's in {quote(folder)}, which would be removed"
      :own_volume(_, folder) => "it's the volume's own file, and {quote(folder)} would be removed"
      :behind(_, folder) => "{quote(folder)} is no longer a folder"
    }

    "{quote(@path())}: {problem}, so the export would touch your own work"
  }
}

pub fn OwnWork.path(self) -> [u8] {
  match self {
    :changed(path) | :in_removed_folder(path, _) | :own_volume(path, _) | :behind(path, _) => path
  }
}

// Returns what's at each site. Nothing is at one that's below a file or a symbolic link.
pub fn survey(folder: Folder, sites: [Site], skips: Skips, volume_file: Stat) -> List<Found?> {
  claim never uses files except [files.read]

  // It passes only if all that it found at a path that differs is something that a tree has there.
  claim if succeeds {
    every position, site in sites {
      if site.differs and result.get(position) is some(some(here)) {
        (site.was is some(was) and here.fingerprint == was.fingerprint)
          or (site.now is some(now) and here.fingerprint == now.fingerprint)
      }
    }
  }

  found = look_at(folder, sites)
  var first: OwnWork? = none
  for position, site in sites {
    here = found[position] else continue
    if site.differs and not is_a_trees(site, here) {
      fail earlier(first, :changed(path_of(sites, position).into_bytes()))
    }

    if is_in_the_way(site, here) { fail earlier(first, first_behind(sites, position)) }
    if is_removed_folder(site, here)
        and stranger_in(folder, sites, position, skips, volume_file) is some(work) {
      first = earlier(first, work)
    }
  }

  if first is some(work) { fail work }
  found
}

fn earlier(first: OwnWork?, second: OwnWork) -> OwnWork {
  other = first else return second
  if other.path().split('/').list() < second.path().split('/').list() { other } else { second }
}

// Whether it's as one of the two trees has it.
fn is_a_trees(site: Site, found: Found) -> Bool {
  found.fingerprint is not none
    and (found.fingerprint == site.was?.fingerprint or found.fingerprint == site.now?.fingerprint)
}

// Whether both trees have a folder here, and what's in its place keeps the export from going below.
// What's behind a link can't be known without following it.
fn is_in_the_way(site: Site, found: Found) -> Bool {
  not site.differs and found.stat.kind != :folder and (site.is_wanted or found.stat.kind == :link)
}

fn first_behind(sites: [Site], way: Size) -> OwnWork {
  steps = sites[way..].find_where(site => site.differs) else panic("a way leads to a difference")
  :behind(path_of(sites, way + steps).into_bytes(), path_of(sites, way))
}

fn is_removed_folder(site: Site, found: Found) -> Bool {
  found.stat.kind == :folder and site.new_kind() != :folder
}

// Returns the first thing in a real folder that can't go with it. Only its sites and its skipped
// items can, and never the volume.
fn stranger_in(
  folder: Folder,
  sites: [Site],
  position: Size,
  skips: Skips,
  volume_file: Stat,
) -> OwnWork? {
  var known = Set<List<u8>>()
  for site in sites[position + 1..] {
    if site.above < position { break }
    if site.above == position { known.add(site.name.bytes) }
  }

  path = path_of(sites, position)
  names = folder.list_names(spelled(path)).map(name => system.raw_name_bytes(name))
  for name in names.filter(each => not known.has(each)).sorted() {
    item = concat([path, "/", name])
    if not skips.has(name) { return :in_removed_folder(item, path) }
    if find_file(folder, item, volume_file) is some(found) { return :own_volume(found, path) }
  }

  none
}

// Returns a name that the file has at `path`, or below it.
fn find_file(folder: Folder, path: [u8], file: Stat) -> List<u8>? {
  real_path = system.decode_file_name(path)
  stat = try folder.stat(real_path)
  if stat.is_same_file(file) { return copy path }
  if stat.kind != :folder { return none }

  var found: List<u8>? = none
  file_trees.walk_in(folder.subfolder(real_path), entry => {
    if entry.event is :failed(reason) { fail file_trees.error_at(entry, reason) }
    details = file_trees.metadata_of(entry) else return :enter
    if (details.device, details.inode) != (file.device, file.inode) { return :enter }
    found = concat([path, "/", entry.relative_path])
    :stop
  })

  found
}

fn look_at(folder: Folder, sites: [Site]) -> List<Found?> {
  stats = stat_each(folder, sites)

  // A file is read once, however many of its names are sites.
  var to_read = Map<(Int, Int), (Size, Stat)>()
  for position, site in sites {
    if stats[position] is some(stat) and is_worth_reading(site, stat) {
      _ = to_read.get_or_insert((stat.device, stat.inode), (position, stat))
    }
  }

  fingerprints = real_files.fingerprints(folder, to_read.values(), at => path_of(sites, at))
  stats.map(each => {
    stat = try each
    if stat.kind == :folder { return Found { stat, fingerprint: fingerprint.of_folder } }
    Found {
      stat,
      fingerprint: to_read.position((stat.device, stat.inode)).map(at => fingerprints[at]),
    }
  })
}

fn stat_each(folder: Folder, sites: [Site]) -> List<Stat?> {
  var stats: List<Stat?> = [folder.stat()]
  for position in top + 1..sites.size {
    site = sites[position]
    can_exist = stats[site.above]?.kind == :folder and site.name.size <= draft.max_name_bytes
    stats.push(if can_exist { folder.stat(spelled(path_of(sites, position))) } else { none })
  }

  stats
}

fn is_worth_reading(site: Site, stat: Stat) -> Bool {
  stat.kind != :folder and [site.was?.fingerprint, site.now?.fingerprint].any(each => {
    each?.kind == real_files.kind_of(stat.kind) and each?.size == stat.size
  })
}
