// Makes all that's new in an export under temporary names, before anything is replaced.
import file_details
import io { Folder }
import system
import unix { FileControl }
import ./disk_limits
import ./jobs
import ./listing
import ./modes { Modes, keep_special_bits }
import ./new_links { NewLinks }
import ./reading { Reader }
import ./sites { Held }
import ./staging { Stage }
import ./store { Pointer }
import ./tree { Forest }

// Creating a file locks its folder, and longer runs keep the cores in different folders more of the
// time. With runs of `real_files.files_per_job`, a first export takes about a fifth longer.
const creations_per_job = 256

// `root` is the later tree.
pub fn fill(stage: Stage, modes: Modes, edit forest: Forest, root: Pointer) -> NewLinks {
  // It only creates. None of these replaces a name, or opens a file that was there to write it.
  claim never uses files except [
    files.read,
    Folder.make_folders,
    Folder.create_new,
    io.File.resize,
    io.File.write_at,
    io.File.close,
    file_details.set_metadata,
    file_details.make_hard_link_in,
    FileControl.any_link_in,
  ]

  modes.make_notes()
  for position in stage.positions(at => stage.makings[at] is some(:folder)) {
    stage.attempt(position, () => make_folder(stage.folder, stage.staged_path(position)))
  }

  with_contents = stage.positions(at => stage.makings[at] is some(:contents))
  _ = forest.run_each(jobs.cut(with_contents, creations_per_job), (edit reader, run) => {
    for position in run { make_contents(stage, modes, edit reader, root, position) }
  })

  NewLinks.make(stage)
}

// Given a whole path, `make_folders` would make sure of each folder above it in turn.
fn make_folder(folder: Folder, path: Str) {
  folder.with_parent(path, (parent, name) => parent.make_folders(name, durable: false))
}

fn make_contents(stage: Stage, modes: Modes, edit reader: Reader, root: Pointer, position: Size) {
  Held { id, fingerprint } = stage.sites[position].now else panic("it has contents")
  path = stage.staged_path(position)
  if id.kind() == :symlink {
    var target = List<u8>()
    listing.each_run(edit reader, root, id, (_, bytes) => target.extend(bytes))
    return stage.attempt(position, () => make_symlink(stage.folder, path, target))
  }

  mode_source = modes.source_path(position)
  file = stage.attempt(position, () => stage.folder.create_new(path, mode_source))

  // What's never written is a hole.
  stage.attempt(position, () => file.resize(fingerprint.size))
  listing.each_run(edit reader, root, id, (offset, bytes) => {
    stage.attempt(position, () => file.write_at(offset, bytes))
  })

  if mode_source is some(source) {
    stage.attempt(position, () => keep_special_bits(stage.folder, source, file))
  }

  file.close() catch e { disk_limits.fail_at(stage.folder, stage.sites, position, e) }
}

// The link may lead anywhere, as the user's own did. Nothing here ever follows one.
fn make_symlink(folder: Folder, path: Str, target: [u8]) {
  folder.with_parent(path, (parent, name) => {
    answer = FileControl.any_link_in(target, parent.handle, system.raw_name_bytes(name))
    if answer is :failed(reason) { fail reason }
  })
}
