// The names in a tree or in a real folder, each with a fingerprint in place of its contents.
import ./fingerprint { Fingerprint, Hasher }
import ./layout { Id, Slot }
import ./node
import ./reading { Reader }
import ./store { Pointer }
import ./tree { Forest }

// One name. `above` is its folder's position. Names of the same file have the same `object`, which
// in a tree is its id's number.
pub data Item { above: Size, name: Text, object: Size, fingerprint: Fingerprint }

// The top folder's position.
pub const top: Size = 0

// The items are in `list`'s order. It holds no paths, which together can be far larger than a tree.
pub data Outline {
  items: List<Item> = [
    Item { above: top, name: "", object: 0, fingerprint: fingerprint.of_folder },
  ],
}

pub fn Outline.path(self, position: Size) -> Text { path_of(@items, position) }

// A name in a list that also has its folder, and so on up to the top.
pub trait Nested {
  folder_position(self) -> Size
  own_name(self) -> Str
}

pub Item is Nested {
  fn folder_position(self) -> Size { @above }
  fn own_name(self) -> Str { @name }
}

// Returns a name's path from one of the folders above it.
pub fn path_of<T: Nested>(items: [T], position: Size, start: Size = top) -> Text {
  var names = List<Str>(), at = position
  while at != start {
    names.push(items[at].own_name())
    at = items[at].folder_position()
  }

  names.reversed().join("/")
}

// A path that either of two outlines has. `was` and `now` are its positions in those, and `above`
// is the position of its folder's Pair.
pub data Pair { above: Size, was: Size?, now: Size? }

// Returns a Pair for each path, in `list`'s order, beginning with the top folder's.
pub fn pair_up(before: Outline, after: Outline) -> List<Pair> {
  var pairs: List<Pair> = [Pair { above: top, was: top, now: top }]
  var old_pairs: List<Size> = [top], new_pairs: List<Size> = [top]
  while old_pairs.size < before.items.size or new_pairs.size < after.items.size {
    (was, now) = (next_in(before, old_pairs), next_in(after, new_pairs))
    (is_old, is_new) = (now is none or comes_first(was, now), was is none or comes_first(now, was))
    pair = Pair {
      above: (if is_old { was } else { now })?.0 else panic("one of them has an item left"),
      was: if is_old { old_pairs.size } else { none },
      now: if is_new { new_pairs.size } else { none },
    }

    if is_old { old_pairs.push(pairs.size) }
    if is_new { new_pairs.push(pairs.size) }
    pairs.push(pair)
  }

  pairs
}

// Returns the next item's folder, as a Pair's position, and its name. `paired` has the position of
// each earlier item's Pair.
fn next_in(outline: Outline, paired: [Size]) -> (Size, Str)? {
  from outline

  item = try outline.items.get(paired.size)
  (paired[item.above], item.name[..])
}

// Both folders are on the way to the latest Pair, so the later one is deeper and is finished first.
fn comes_first(first: (Size, Str)?, second: (Size, Str)?) -> Bool {
  first is some((folder, name))
    and second is some((other_folder, other_name))
    and (-folder, name) <= (-other_folder, other_name)
}

// What a tree says about one object. `inside` has what a folder's entries name.
data Object { id: Id, fingerprint: Fingerprint, names: List<Slot>, inside: List<Id> }

// Returns every name of these objects and of all that's below them, and the folders on the way.
// Those that the tree lacks are left out.
pub fn of_objects(edit forest: Forest, root: Pointer, take ids: List<Id>) -> Outline {
  var seen = Set<Id>(), objects = List<Object>()
  read_all(edit forest, root, ids, :down, edit seen, edit objects)
  folders = objects.flat_map(object => object.names.map(slot => slot.folder))
  read_all(edit forest, root, folders, :up, edit seen, edit objects)
  arrange(objects)
}

pub fn of_tree(edit forest: Forest, root: Pointer) -> Outline {
  of_objects(edit forest, root, [layout.root])
}

type Direction = down | up

// Reads the objects that haven't been seen, then those next to them in this direction, and so on.
fn read_all(
  edit forest: Forest,
  root: Pointer,
  take ids: List<Id>,
  direction: Direction,
  edit seen: Set<Id>,
  edit objects: List<Object>,
) {
  while not ids.is_empty() {
    ids.retain(id => seen.add(id))
    ids.sort_by_int(id => id.number)
    found = forest.map(ids, (edit reader, job) => {
      job.map(id => read_object(edit reader, root, id, direction))
    })

    ids = found.flat_map(object => match direction {
      :down => object.inside
      :up => object.names.map(slot => slot.folder)
    })

    objects.append(found)
  }
}

// On the way up, a folder's entries aren't wanted, and there may be any number of them.
fn read_object(edit reader: Reader, root: Pointer, id: Id, direction: Direction) -> Object {
  end = layout.prefix(id, if direction == :up { layout.entry_tag } else { 0xff })
  var items = List<node.Item>(), names = List<Slot>(), inside = List<Id>()
  var hasher = Hasher.new(), size: Size = 0
  reader.scan(edit items, root, layout.record_key(id), end, Int.max_value())
  for item in items {
    match layout.parse_key(item.key).1 {
      :record => size = layout.as_record(item.value).size
      :name(slot) => names.push(slot)
      :entry(_) => inside.push(layout.as_id(item.value))
      :block(index) => {
        block = layout.as_block(item.value) else fail layout.bad_layout()
        hasher.add_block(index, block.digest)
      }
    }
  }

  Object { id, fingerprint: hasher.finish(id.kind(), size), names, inside }
}

// Puts the objects' names in `list`'s order.
fn arrange(take objects: List<Object>) -> Outline {
  var by_folder = Map<Id, List<Item>>()
  for Object { id, fingerprint, names, .. } in take objects {
    for slot in take names {
      item = Item { above: top, name: take slot.name, object: id.number, fingerprint }
      by_folder.get_or_insert(slot.folder, []).push(item)
    }
  }

  var outline = Outline {}, unvisited = List<Item>()
  loop {
    latest = outline.items.size - 1
    if by_folder.swap_remove(Id { number: outline.items[latest].object }) is some(found) {
      var inside = found.sorted_by(item => item.name[..])
      for edit item in inside { item.above = latest }
      inside.reverse()
      unvisited.append(inside)
    }

    outline.items.push(unvisited.pop() else return outline)
  }
}
