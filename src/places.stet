// Where objects are, so that a path can be worked out by going up from any of them.
import ./layout { Id, Slot }
import ./store { Pointer }
import ./tree { Forest }

// `slots` has one name of each object, and of every folder above it.
pub data Places { slots: Map<Id, Slot> = Map() }

// Adds an object and the folders above it, if the tree has that object.
pub fn Places.load(edit self, edit forest: Forest, root: Pointer, id: Id) {
  var next = id
  while not @has(next) {
    low = layout.prefix(next, layout.name_tag)
    high = layout.prefix(next, layout.name_tag + 1)
    [item] = forest.scan(root, low, high, limit: 1) else return
    (_, :name(slot)) = layout.parse_key(item.key) else fail layout.bad_layout()
    @slots[next] = slot
    next = slot.folder
  }
}

pub fn Places.has(self, id: Id) -> Bool { id == layout.root or @slots.has(id) }

pub fn Places.path_of(self, id: Id) -> Text { @path_to(@slots[id]) }

pub fn Places.path_to(self, slot: Slot) -> Text {
  var names: List<Str> = [slot.name], folder = slot.folder
  while folder != layout.root {
    above = @slots[folder]
    names.push(above.name)
    folder = above.folder
  }

  names.reverse()
  names.join("/")
}
