// What can be done to a volume's files. Scripts and streams are both series of these.
import ./layout { Id }

// A path is names joined by slashes, from the volume's top. Nothing ever replaces an existing name.
pub type Operation =
  | create(path: Text, id: Id)  // an empty file, folder or symbolic link
  | move(from: Text, to: Text)
  | link(existing: Text, added: Text)  // a hard link
  | remove(path: Text)                 // one name of a file, or an empty folder
