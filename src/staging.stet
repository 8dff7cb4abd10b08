// Says what an export makes and removes at each site, and names and clears its temporaries.
//
// What's new goes beside the path that it's for, and a new folder is filled there, under its
// temporary name. The names depend only on the two trees, so the same export finds those that a
// kill left.
import codec
import io { Folder }
import sha256
import ./disk_limits
import ./making { Making }
import ./outline { path_of, top }
import ./real_files { spelled }
import ./sites { Site, end_of }
import ./store { Pointer }
import ./survey { Found }

// Each temporary name is `prefix` and a site's position.
pub type Stage {
  pub readonly folder: read Folder,
  pub readonly sites: [Site],
  pub readonly found: [Found?],
  pub readonly makings: List<Making?>,
  prefix: Text,
}

pub fn Stage.new(
  folder: Folder,
  sites: [Site],
  found: [Found?],
  before: Pointer,
  after: Pointer,
) -> Stage {
  claim never uses files

  // Neither tree can have a name that's made from its own digest.
  digest = sha256.sha256(concat([before.digest, after.digest]))
  prefix = ".carry-{codec.hex(digest[..16])}-"
  Stage { folder, sites, found, makings: making.makings(sites, found), prefix }
}

pub fn Stage.positions<E>(self, is_chosen: fn(Size) -> Bool fails E) -> List<Size> {
  var chosen = List<Size>()
  for position in 0..@sites.size {
    if is_chosen(position) { chosen.push(position) }
  }

  chosen
}

// Whether something is made for the site under a temporary name of its own.
pub fn Stage.has_temporary(self, position: Size) -> Bool {
  @makings[position] is not none and @makings[@sites[position].above] is none
}

// Whether what's at the site is removed, and not just replaced.
pub fn Stage.is_to_remove(self, position: Size) -> Bool {
  (site, found) = (@sites[position], @found[position] else return false)
  site.differs
    and (site.now is none or (site.new_kind() == :folder) != (found.stat.kind == :folder))
}

// These three return paths as the Folder spells them.
pub fn Stage.real_path(self, position: Size) -> Text { spelled(path_of(@sites, position)) }

pub fn Stage.temporary_path(self, position: Size) -> Text {
  above = @sites[position].above
  if above == top { "{@prefix}{position}" } else { "{@real_path(above)}/{@prefix}{position}" }
}

// Returns where the later tree's item is, once it has been staged.
pub fn Stage.staged_path(self, position: Size) -> Text {
  if @makings[position] is none { return @real_path(position) }

  outermost = @outermost_made(position)
  @temporary_path(outermost) + @way_down(outermost, position)
}

pub fn Stage.outermost_made(self, position: Size) -> Size {
  var outermost = position
  while not @has_temporary(outermost) { outermost = @sites[outermost].above }
  outermost
}

// Returns what has to be added to one site's path, to make that of a site at or below it.
fn Stage.way_down(self, start: Size, position: Size) -> Text {
  if position == start { "" } else { "/{spelled(path_of(@sites, position, start))}" }
}

// Removes the temporary names that this export could have made, in this run or an earlier one. If
// the user has put something in a temporary folder, that folder stays, and is used again.
pub fn Stage.clear(self) {
  claim never uses files except [files.read, Folder.remove, Folder.remove_folder_if_empty]
  claim before Folder.remove(_, removed, _) { is_temporary(removed) }
  claim before Folder.remove_folder_if_empty(_, removed, _) { is_temporary(removed) }

  for position, site in @sites {
    if position == top or not site.is_wanted or @makings[site.above] is not none { continue }
    temporary = @temporary_path(position)
    if not @folder.exists(temporary) { continue }

    for inner in reverse position..end_of(@sites, position) {
      if not @sites[inner].is_wanted { continue }
      path = temporary + @way_down(position, inner)
      if @sites[inner].new_kind() == :folder {
        _ = @folder.remove_folder_if_empty(path, durable: false)
      } else {
        @folder.remove(path, durable: false)
      }
    }
  }
}

pub spec fn is_temporary(path: Str) -> Bool {
  any Stage.temporary_path(_, _) returned start { path.starts_with(start) }
}

// Takes a step in making a site's item, and reports a failure as the site's.
pub fn Stage.attempt<T: Owned>(self, position: Size, step: fn() -> T fails io.Error) -> T {
  step() catch e { disk_limits.fail_at(@folder, @sites, position, e) }
}
