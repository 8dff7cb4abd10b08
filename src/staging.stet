// Makes all that's new in an export under temporary names, before anything is replaced.
//
// Each goes beside the path that it's for, and a new folder is filled there, under its temporary
// name. The names depend only on the two trees, so the same export finds those that a kill left.
import codec
import file_details
import io { Folder }
import sha256
import system
import unix { FileControl }
import ./disk_limits
import ./jobs
import ./layout { Id, block_size }
import ./listing
import ./making { Making }
import ./modes { Modes, keep_special_bits }
import ./new_links { NewLinks }
import ./node { Item }
import ./outline { top }
import ./reading { Reader }
import ./real_files { spelled }
import ./sites { Held, Site, end_of, path_of }
import ./store { Pointer }
import ./survey { Found }
import ./tree { Forest }

const files_per_job = 256

// `root` is the later tree, and each temporary name is `prefix` and a site's position.
pub type Stage {
  pub readonly folder: read Folder,
  pub readonly sites: [Site],
  pub readonly found: [Found?],
  pub readonly makings: List<Making?>,
  root: Pointer,
  prefix: Text,
}

pub fn Stage.new(
  folder: Folder,
  sites: [Site],
  found: [Found?],
  before: Pointer,
  after: Pointer,
) -> Stage {
  claim never uses files except [files.read]

  // Neither tree can have a name that's made from its own digest.
  digest = sha256.sha256(concat([before.digest, after.digest]))
  prefix = ".carry-{codec.hex(digest[..16])}-"
  Stage { folder, sites, found, makings: making.makings(sites, found), root: after, prefix }
}

pub fn Stage.positions<E>(self, is_chosen: fn(Size) -> Bool fails E) -> List<Size> {
  var chosen = List<Size>()
  for position in 0..@sites.size {
    if is_chosen(position) { chosen.push(position) }
  }

  chosen
}

// Whether something is made for the site under a temporary name of its own.
pub fn Stage.has_temporary(self, position: Size) -> Bool {
  @makings[position] is not none and @makings[@sites[position].above] is none
}

// Whether what's at the site is removed, and not just replaced.
pub fn Stage.is_to_remove(self, position: Size) -> Bool {
  (site, found) = (@sites[position], @found[position] else return false)
  site.differs
    and (site.now is none or (site.new_kind() == :folder) != (found.stat.kind == :folder))
}

// These three return paths as the Folder spells them.
pub fn Stage.real_path(self, position: Size) -> Text { spelled(path_of(@sites, position)) }

pub fn Stage.temporary_path(self, position: Size) -> Text {
  above = @sites[position].above
  if above == top { "{@prefix}{position}" } else { "{@real_path(above)}/{@prefix}{position}" }
}

// Returns where the later tree's item is, once it has been staged.
pub fn Stage.staged_path(self, position: Size) -> Text {
  if @makings[position] is none { return @real_path(position) }

  outermost = @outermost_made(position)
  @temporary_path(outermost) + @way_down(outermost, position)
}

pub fn Stage.outermost_made(self, position: Size) -> Size {
  var outermost = position
  while not @has_temporary(outermost) { outermost = @sites[outermost].above }
  outermost
}

// Returns what has to be added to one site's path, to make that of a site at or below it.
fn Stage.way_down(self, start: Size, position: Size) -> Text {
  if position == start { "" } else { "/{spelled(path_of(@sites, position, start))}" }
}

// Removes the temporary names that this export could have made, in this run or an earlier one. If
// the user has put something in a temporary folder, that folder stays, and is used again.
pub fn Stage.clear(self) {
  claim never uses files except [files.read, Folder.remove, Folder.remove_folder_if_empty]
  claim before Folder.remove(_, removed, _) { is_temporary(removed) }
  claim before Folder.remove_folder_if_empty(_, removed, _) { is_temporary(removed) }

  for position, site in @sites {
    if position == top or not site.is_wanted or @makings[site.above] is not none { continue }
    temporary = @temporary_path(position)
    if not @folder.exists(temporary) { continue }

    for inner in reverse position..end_of(@sites, position) {
      if not @sites[inner].is_wanted { continue }
      path = temporary + @way_down(position, inner)
      if @sites[inner].new_kind() == :folder {
        _ = @folder.remove_folder_if_empty(path, durable: false)
      } else {
        @folder.remove(path, durable: false)
      }
    }
  }
}

pub spec fn is_temporary(path: Str) -> Bool {
  any Stage.temporary_path(_, _) returned start { path.starts_with(start) }
}

pub fn Stage.fill(self, edit forest: Forest, modes: Modes) -> NewLinks {
  // It only creates. None of these replaces a name, or opens a file that was there to write it.
  claim never uses files except [
    files.read,
    Folder.make_folders,
    Folder.create_new,
    io.File.resize,
    io.File.write_at,
    io.File.close,
    file_details.set_metadata,
    file_details.make_hard_link_in,
    FileControl.any_link_in,
  ]

  modes.make_notes()
  for position in @positions(at => @makings[at] is some(:folder)) {
    // Given a whole path, `make_folders` would make sure of each folder above it in turn.
    @attempt(position, () => @folder.with_parent(@staged_path(position), (parent, name) => {
      parent.make_folders(name, durable: false)
    }))
  }

  with_contents = @positions(at => @makings[at] is some(:contents))
  _ = forest.run_each(jobs.cut(with_contents, files_per_job), (edit reader, run) => {
    for position in run { @make_contents(edit reader, modes, position) }
  })

  NewLinks.make(self)
}

fn Stage.make_contents(self, edit reader: Reader, modes: Modes, position: Size) {
  Held { id, fingerprint } = @sites[position].now else panic("it has contents")
  path = @staged_path(position)
  if id.kind() == :symlink {
    var target = List<u8>()
    each_run(edit reader, @root, id, (_, bytes) => target.extend(bytes))
    return @attempt(position, () => make_symlink(@folder, path, target))
  }

  mode_source = modes.source_path(position)
  file = @attempt(position, () => @folder.create_new(path, mode_source))

  // What's never written is a hole.
  @attempt(position, () => file.resize(fingerprint.size))
  each_run(edit reader, @root, id, (offset, bytes) => {
    @attempt(position, () => file.write_at(offset, bytes))
  })

  if mode_source is some(source) {
    @attempt(position, () => keep_special_bits(@folder, source, file))
  }

  file.close() catch e { @fail_at(position, e) }
}

// The link may lead anywhere, as the user's own did. Nothing here ever follows one.
fn make_symlink(folder: Folder, path: Str, target: [u8]) {
  folder.with_parent(path, (parent, name) => {
    answer = FileControl.any_link_in(target, parent.handle, system.raw_name_bytes(name))
    if answer is :failed(reason) { fail reason }
  })
}

// Calls `visit` with runs of a file's blocks, and their offsets. The rest of the file is zeros.
fn each_run<E>(edit reader: Reader, root: Pointer, id: Id, visit: fn(Size, [u8]) fails E) {
  var blocks = List<Item>()
  reader.scan(edit blocks, root, layout.block_key(id, 0), layout.prefix(id, 0xff), Int.max_value())
  for items in blocks.chunks(real_files.piece_size / block_size) {
    stored = reader.store.read_each(items.filter_map(item => layout.as_block(item.value)))
    var start: Size = 0, run = List<u8>()
    for at, item in items {
      (_, :block(index)) = layout.parse_key(item.key) else fail layout.bad_layout()
      if index * block_size > start + run.size.round_up(block_size) {
        if not run.is_empty() { visit(start, run) }
        start = index * block_size
        run.clear()
      }

      run.grow_to(index * block_size - start, 0)
      run.extend(stored.block(at))
    }

    visit(start, run)
  }
}

pub fn Stage.attempt<T: Owned>(self, position: Size, step: fn() -> T fails io.Error) -> T {
  step() catch e { @fail_at(position, e) }
}

fn Stage.fail_at(self, position: Size, failure: io.Error) -> never {
  disk_limits.fail_at(@folder, @sites, position, failure)
}
