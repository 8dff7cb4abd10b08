// Refuses an export of what a real disk can't hold. Some of that is known beforehand, and the rest
// shows in the errors that this disk gives.
import io { Folder }
import unix { Process }
import ./draft
import ./listing
import ./outline { path_of }
import ./real_files { spelled }
import ./sites { Held, Site }
import ./store { Pointer }
import ./tree { Forest }
import ./words { quote }

const max_target_bytes = 4095

pub table Obstacle | message: Str {
  long_name        | "a name of more than 255 bytes"
  empty_target     | "a symbolic link with an empty target"
  long_target      | "a symbolic link with a target of more than 4,095 bytes"
  nul_in_target    | "a symbolic link with a NUL in its target"
  large_file       | "a file this large"
  name_or_link     | "this name or this link"
}

pub data CantHold { path: Text, obstacle: Obstacle }

CantHold is Shown {
  fn text(self) -> Text {
    "{quote(@path)}: the real disk can't hold {@obstacle.message}"
  }
}

// Refuses what no real disk holds.
pub fn check_holdable(edit forest: Forest, root: Pointer, sites: [Site]) {
  for position, site in sites {
    if site.is_wanted and obstacle_at(edit forest, root, site) is some(obstacle) {
      fail CantHold { path: path_of(sites, position), obstacle }
    }
  }
}

fn obstacle_at(edit forest: Forest, root: Pointer, site: Site) -> Obstacle? {
  if site.name.size > draft.max_name_bytes { return :long_name }

  Held { id, fingerprint } = try site.now
  if id.kind() != :symlink { return none }
  if fingerprint.size == 0 { return :empty_target }
  if fingerprint.size > max_target_bytes { return :long_target }

  var has_nul = false
  listing.read(edit forest, root, id, bytes => has_nul = has_nul or bytes.has(0))
  if has_nul { :nul_in_target } else { none }
}

// Reports a failure to make a site's item, under the site's own path and not a temporary one. It's
// a refusal if this disk could never hold the item.
pub fn fail_at(folder: Folder, sites: [Site], position: Size, failure: io.Error) -> never {
  path = path_of(sites, position)
  if failure.reason is :invalid | :unsupported { fail CantHold { path, obstacle: :name_or_link } }
  if failure.reason is :too_large and not is_over_ulimit(sites[position].now?.fingerprint.size) {
    fail CantHold { path, obstacle: :large_file }
  }

  fail folder.error(spelled(path), failure.reason)
}

// The system gives the same error for that limit as for the disk's own.
fn is_over_ulimit(size: Size?) -> Bool {
  size is some(bytes) and Process.resource_limit(:file_size) is :ok(limit, _) and bytes > limit
}
