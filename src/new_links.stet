// The hard links that an export makes. Each shares its file with another name, by which the user
// may write to it before the link is in place.
import file_details
import io { Stat }
import ./rechecks { is_link_alike, is_same_version }
import ./sites { end_of }
import ./staging { Stage }

// It has each link's file, by its site, as it was when it was known to have the right bytes.
pub type NewLinks { stats: Map<Size, Stat> }

// All the other files have to be staged first.
pub fn NewLinks.make(stage: Stage) -> NewLinks {
  var stats = Map<Size, Stat>()
  for position, making in stage.makings {
    if making is some(:link(source)) { stats[position] = make_link(stage, position, source) }
  }

  NewLinks { stats }
}

fn make_link(stage: Stage, position: Size, source: Size) -> Stat {
  folder = stage.folder
  (from, path) = (stage.staged_path(source), stage.staged_path(position))
  stage.attempt(position, () => file_details.make_hard_link_in(folder, from, path))
  stat = folder.stat(path) else fail folder.error(stage.real_path(position), :changed)

  // If it's a file that was there already, the user may have saved it since it was read.
  if stage.makings[source] is none and stage.found[source]?.stat is some(surveyed) {
    if not (is_link_alike(surveyed, stat) and is_same_version(surveyed, folder.stat(from))) {
      fail folder.error(from, :changed)
    }
  }

  stat
}

// Fails if a link at or below the site has been written to, by another of its names.
pub fn NewLinks.check(self, stage: Stage, outermost: Size) {
  for position in outermost..end_of(stage.sites, outermost) {
    some(:link(source)) = stage.makings[position] else continue
    if not is_same_version(@stats[position], stage.folder.stat(stage.staged_path(position))) {
      fail stage.folder.error(stage.real_path(source), :changed)
    }
  }
}
