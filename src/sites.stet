// Finds the paths at which two trees differ, with work that grows with the change.
import ./compare
import ./fingerprint { Fingerprint }
import ./layout { Id, Kind }
import ./node { Value }
import ./outline { Nested, Outline, top }
import ./skipping { Skips }
import ./store { Pointer }
import ./tree { Forest }

// What a tree has at a path.
pub data Held { id: Id, fingerprint: Fingerprint }

// A path that `differs`, or else a folder on the way to one. `above` is its folder's position. It
// `is_wanted` if the later tree has a path that differs here, or below here.
pub data Site {
  above: Size,
  name: Text,
  was: Held?,
  now: Held?,
  differs: Bool = false,
  is_wanted: Bool = false,
}

pub Site is Nested {
  fn folder_position(self) -> Size { @above }
  fn own_name(self) -> Str { @name }
}

pub fn Site.new_kind(self) -> Kind? { @now?.fingerprint.kind }

// Returns the sites in `list`'s order, beginning with the top folder. They're as if neither tree
// had its skipped paths.
pub fn between(edit forest: Forest, before: Pointer, after: Pointer, skips: Skips) -> List<Site> {
  claim if succeeds { has_none_skipped(result, skips) }

  // Any other object has the same contents and paths in both trees, unless it's below one of these.
  (parts, _) = compare.differences(edit forest, before, after, List<Id>(), note_object)
  ids = parts.flatten()
  old_outline = outline.of_objects(edit forest, before, ids)
  new_outline = outline.of_objects(edit forest, after, ids)
  var sites = outline.pair_up(old_outline, new_outline).map(pair => Site {
    above: pair.above,
    name: name_in(old_outline, pair.was)
      else name_in(new_outline, pair.now)
      else panic("one has it"),
    was: held_in(old_outline, pair.was),
    now: held_in(new_outline, pair.now),
  })

  fill_in_ways(edit sites, Set.of(ids))
  sites = without_skipped(sites, skips)
  mark_differences(edit sites)
  without_the_rest(sites)
}

spec fn has_none_skipped(sites: [Site], skips: Skips) -> Bool {
  every position in top + 1..sites.size { not skips.covers(sites[position].name) }
}

// What happens to a folder's entries shows in the names of the objects that they're for.
fn note_object(edit ids: List<Id>, key: [u8], _was: Value?, _now: Value?) {
  (id, about) = layout.parse_key(key)
  if (id.kind() != :folder or about is :name(_)) and ids.last() != id { ids.push(id) }
}

fn name_in(outline: Outline, position: Size?) -> Text? { outline.items[try position].name }

fn held_in(outline: Outline, position: Size?) -> Held? {
  item = outline.items[try position]
  Held { id: Id { number: item.object }, fingerprint: item.fingerprint }
}

// A folder that hasn't moved is in both trees, even if only one outline has anything below it.
fn fill_in_ways(edit sites: [Site], changed: Set<Id>) {
  for position in top + 1..sites.size {
    above = sites[position].above
    held = sites[position].was else sites[position].now else continue
    if sites[above].was == sites[above].now and not changed.has(held.id) {
      (sites[position].was, sites[position].now) = (held, held)
    }
  }
}

fn without_skipped(take sites: List<Site>, skips: Skips) -> List<Site> {
  claim has_none_skipped(result, skips)

  var is_kept: List<Bool> = [true]
  for position in top + 1..sites.size {
    invariant is_kept.size == position
    invariant every at in top + 1..position { not (is_kept[at] and skips.covers(sites[at].name)) }

    site = sites[position]
    is_kept.push(is_kept[site.above] and not skips.has(site.name))
  }

  only_kept(sites, is_kept)
}

// Returns the ids that a path has in both trees, if its kind and bytes are the same in both.
fn Site.steady_ids(self) -> (Id, Id)? {
  (was, now) = (try @was, try @now)
  if was.fingerprint == now.fingerprint { (was.id, now.id) } else { none }
}

// A path that keeps its bytes still differs if its file gains a name, or is parted from another
// that keeps them.
fn mark_differences(edit sites: [Site]) {
  claim every position, site in sites { site.name == (old sites)[position].name }

  var new_names = Map<Id, Int>(), steady_names = Map<Id, Int>(), shared_names = Map<(Id, Id), Int>()
  for site in sites {
    if site.now is some(now) { new_names.increment(now.id) }
    if site.steady_ids() is some(ids) {
      steady_names.increment(ids.0)
      shared_names.increment(ids)
    }
  }

  for edit site in sites {
    site.differs = not (site.steady_ids() is some(ids)
      and shared_names[ids] == new_names[ids.1]
      and shared_names[ids] == steady_names[ids.0])
    site.is_wanted = site.differs and site.now is not none
  }
}

// Keeps the sites that differ, and the folders on the way to them.
fn without_the_rest(take sites: List<Site>) -> List<Site> {
  claim every skips: Skips {
    if has_none_skipped(sites, skips) { has_none_skipped(result, skips) }
  }

  var is_kept = sites.map(site => site.differs)
  is_kept[top] = true
  for position in reverse top + 1..sites.size {
    above = sites[position].above
    if is_kept[position] { is_kept[above] = true }
    if sites[position].is_wanted { sites[above].is_wanted = true }
  }

  only_kept(sites, is_kept)
}

// The folder of each site that's kept has to be kept too.
fn only_kept(take sites: List<Site>, is_kept: [Bool]) -> List<Site> {
  claim every at in top + 1..result.size {
    any position in top + 1..sites.size {
      is_kept.get(position) == true and result[at].name == sites[position].name
    }
  }

  var kept = List<Site>(), new_positions = List<Size>()
  for position, site in take sites {
    new_positions.push(kept.size)
    if is_kept[position] { kept.push(Site { ..site, above: new_positions[site.above] }) }
  }

  kept
}

// Returns the position after the last site that's at or below this one.
pub fn end_of(sites: [Site], position: Size) -> Size {
  var end = position + 1
  while end < sites.size and sites[end].above >= position { end += 1 }
  end
}

// Whether the later tree has the folder that a site is in.
pub fn is_in_later_folder(sites: [Site], position: Size) -> Bool {
  sites[sites[position].above].new_kind() == :folder
}
