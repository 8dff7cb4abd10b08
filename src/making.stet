// Decides what an export has to make at each site, given what's there already.
import io { Stat }
import ./layout { Id }
import ./sites { Site }
import ./survey { Found }

// A hard link is made `to` the file of the site at that position.
pub type Making = folder | contents | link(to: Size)

// Returns none for a site that needs nothing new.
pub fn makings(sites: [Site], found: [Found?]) -> List<Making?> {
  kept = files_to_keep(sites, found)
  var first_names = Map<Id, Size>()
  List.filled_by(sites.size, position => {
    if not sites[position].is_wanted { return none }

    (now, stat) = (try sites[position].now, found[position]?.stat)
    if now.id.kind() == :folder {
      return if stat?.kind == :folder { none } else { :folder }
    }

    if kept.get(now.id) is some((source, file)) {
      return if stat is some(own) and own.is_same_file(file) { none } else { :link(source) }
    }

    first = first_names.get_or_insert(now.id, position)
    if first == position { :contents } else { :link(first) }
  })
}

// Returns a real file for each of the later tree's that has one with the right bytes at one of its
// names. No real file stands for two. One that had the same id in the earlier tree comes first.
fn files_to_keep(sites: [Site], found: [Found?]) -> Map<Id, (Size, Stat)> {
  var kept = Map<Id, (Size, Stat)>(), used = Set<(Int, Int)>()
  for needs_same_id in [true, false] {
    for position, site in sites {
      (some(now), some(Found { stat, fingerprint, .. })) = (site.now, found[position]) else continue
      if fingerprint == now.fingerprint
          and (site.was == now or not needs_same_id)
          and not kept.has(now.id)
          and used.add((stat.device, stat.inode)) {
        kept[now.id] = (position, stat)
      }
    }
  }

  kept
}
