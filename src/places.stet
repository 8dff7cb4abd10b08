// Where objects are, so that a path can be worked out by going up from any of them.
import ./layout { Id, Slot }
import ./reading { Reader }
import ./store { Pointer }
import ./tree { Forest }

// `above` is the position of the slot's folder in `Places.places`, so going up takes no lookups.
data Place { slot: Slot, above: Int }

const root_position = 0

// It has one name of each object, and of every folder above it.
pub type Places { places: Map<Id, Place> }

pub fn Places.new() -> Places {
  top = Place { slot: Slot { folder: layout.root, name: "" }, above: root_position }
  Places { places: Map.of_pairs([(layout.root, top)]) }
}

// Puts each object at its first name in the tree, if it has one, and adds any folders above that
// are lacking. All the objects go up a folder at a time, so that all cores can read the tree.
pub fn Places.load(edit self, edit forest: Forest, root: Pointer, take ids: List<Id>) {
  var loaded = List<Int>()
  ids.retain(id => id != layout.root)
  while not ids.is_empty() {
    ids.sort_by_int(id => id.number)
    ids.dedup()
    var folders = List<Id>()
    for (id, slot) in take forest.map(
      ids,
      (edit reader, job) => first_names(edit reader, root, job),
    ) {
      folders.push(slot.folder)
      loaded.push(@set(id, Place { slot, above: root_position }))
    }

    folders.retain(id => not @has(id))
    ids = folders
  }

  for position in loaded {
    above = @places.position(@places.value_at(position).slot.folder) else fail layout.bad_layout()
    @places.value_at(position).above = above
  }
}

fn first_names(edit reader: Reader, root: Pointer, ids: [Id]) -> List<(Id, Slot)> {
  reader.first_keys(root, ids.map(id => layout.prefix(id, layout.name_tag))).map(key => {
    (id, :name(slot)) = layout.parse_key(key) else fail layout.bad_layout()
    (id, slot)
  })
}

// Puts an object in a folder that's here already.
pub fn Places.put(edit self, id: Id, take slot: Slot) {
  above = @position(slot.folder)
  _ = @set(id, Place { slot, above })
}

fn Places.set(edit self, id: Id, take place: Place) -> Int {
  position = @places.position_or_insert(id, Place { slot: Slot { folder: id, name: "" }, above: 0 })
  @places.value_at(position) = place
  position
}

fn Places.position(self, id: Id) -> Int { @places.position(id) else panic("it has been loaded") }

pub fn Places.has(self, id: Id) -> Bool { @places.has(id) }

pub fn Places.slot_of(self, id: Id) -> read Slot { @places[id].slot }

// Whether `way` goes from `start` up to `end`, with each in the folder that follows it.
pub spec fn Places.is_way_up(self, way: [Id], start: Id, end: Id) -> Bool {
  way.first() == start
    and way.last() == end
    and every at in 1..way.size { @places.get(way[at - 1])?.slot.folder == way[at] }
}

// Whether `inner` leads up to the top without passing `outer`.
pub spec fn Places.is_outside(self, inner: Id, outer: Id) -> Bool {
  any way: Way {
    @is_way_up(way.ids, inner, layout.root) and not way.ids.has(outer)
  }
}

// Whether `inner` leads up to `outer`, and passes `middle` first.
pub spec fn Places.is_between(self, middle: Id, inner: Id, outer: Id) -> Bool {
  middle != outer and any way: Way { @is_way_up(way.ids, inner, outer) and way.ids.has(middle) }
}

spec data Way { ids: List<Id> }

// Returns the folder, and each that's above it, ending with the top.
pub fn Places.way_up(self, folder: Id) -> List<Id> {
  var way: List<Id> = [folder]
  while way[way.size - 1] != layout.root { way.push(@slot_of(way[way.size - 1]).folder) }
  way
}

// Finds where other folders' ways up join one way up. It remembers each folder that it passes, so
// that many questions take no longer than the tree is large.
pub type Forks { heights: Map<Id, Int> }

pub fn Forks.new(way_up: [Id]) -> Forks {
  Forks { heights: Map.of_pairs(List.filled_by(way_up.size, at => (way_up[at], at))) }
}

// Returns the position, in that way up, of the first folder that is this one or has it inside.
pub fn Forks.height_of(edit self, places: Places, folder: Id) -> Int {
  var passed = List<Id>(), at = folder
  while not @heights.has(at) {
    passed.push(at)
    at = places.slot_of(at).folder
  }

  height = @heights[at]
  for id in passed { @heights[id] = height }
  height
}

pub fn Places.path_of(self, id: Id) -> Text { @path(@places[id].above, @places[id].slot.name) }

pub fn Places.path_to(self, slot: Slot) -> Text { @path(@position(slot.folder), slot.name) }

// It goes up once to measure the path, and again to fill it in from the end.
fn Places.path(self, folder: Int, name: Str) -> Text {
  var end = 0, at = folder
  while at != root_position {
    end += @places.value_at(at).slot.name.size + 1
    at = @places.value_at(at).above
  }

  var path = List.filled(end + name.size, u8('/'))
  path[end..].copy_from(name)
  at = folder
  while at != root_position {
    place = @places.value_at(at)
    end -= place.slot.name.size + 1
    path[end..][..place.slot.name.size].copy_from(place.slot.name)
    at = place.above
  }

  path.into_text() else panic("its names are text")
}
