// What can be done to a volume's files. Scripts and streams are both series of these.
import ./layout { Id }

must only panic explicitly

// A path is names joined by slashes, from the volume's top. Nothing ever replaces an existing name.
pub type Operation =
  | create(path: Text, id: Id)  // an empty file, folder or symbolic link
  | move(from: Text, to: Text)
  | link(existing: Text, added: Text)  // a hard link
  | remove(path: Text)                 // one name of a file, or an empty folder
  | write(path: Text, offset: Size, bytes: List<u8>)
  | zero(path: Text, offset: Size, count: Size)  // the same as writing that many zeros
  | resize(path: Text, size: Size)

pub spec fn Operation.is_about_contents(self) -> Bool {
  self is :write(_, _, _) | :zero(_, _, _) | :resize(_, _)
}

pub spec fn Operation.takes(self, path: Str) -> Bool {
  self is :create(name, _) | :move(_, name) | :link(_, name) and name == path
}

pub spec fn Operation.gives_up(self, path: Str) -> Bool {
  self is :move(name, _) | :remove(name) and name == path
}

// Whether it gives something a name of more than 255 bytes. The folders above may have any names.
pub spec fn Operation.gives_long_name(self) -> Bool {
  self is :create(path, _) | :move(_, path) | :link(_, path)
    and path.size > 255
    and every at in path.size - 256..path.size { path[at] != '/' }
}

// Returns how many bytes of paths and contents it holds.
pub fn Operation.size(self) -> Int {
  match self {
    :create(path, _) | :remove(path) | :zero(path, _, _) | :resize(path, _) => path.size
    :move(first, second) | :link(first, second) => first.size + second.size
    :write(path, _, bytes) => path.size + bytes.size
  }
}
