// Reads the files and symbolic links below a real folder. No link is ever followed.
import file_details
import io { Folder, Stat }
import system { FileKind }
import unix { FileInfo }
import ./digests { Method }
import ./fingerprint { Fingerprint, Hasher }
import ./jobs
import ./layout { Kind, block_size, zeros }
import ./rechecks { is_same_version }

// A file is read this much at a time. It's a whole number of blocks.
pub const piece_size = 64 * block_size

// How many real files one job reads, looks at, renames or removes. It's small, so that a few large
// files don't leave one core with all the reading.
pub const files_per_job = 64

const max_path_bytes = 4095

// A tree has no kind for a pipe, a socket or a device.
pub table kind_of(real: FileKind) -> Kind? {
  :folder => :folder
  :file   => :file
  :link   => :symlink
  else    => none
}

// Returns a tree's path as a Folder's calls spell it.
pub fn spelled(path: Str) -> Text { system.decode_file_name(path) }

// Returns the bytes of a folder's names, in `list`'s order. Unlike `Folder.list_names`, it needs
// only the right to read the folder.
pub fn names_in(folder: Folder) -> List<List<u8>> {
  match FileInfo.read_folder(folder.handle) {
    :ok(entries) => entries.map(entry => copy entry.name).sorted()
    :failed(reason) => fail folder.error("", reason)
  }
}

// Opens the folders below `top`. A path that's too long for one system call is followed a name at a
// time, so this keeps a folder open `near` the latest of those. Its path ends in a slash.
pub type Opener { top: read Folder, near: (Text, Folder)? = none }

pub fn Opener.new(top: Folder) -> Opener { Opener { top } }

pub fn Opener.open(edit self, path: Str) -> Folder {
  if path.size <= max_path_bytes { return @top.subfolder(path) }
  if @near is some((start, folder))
      and path.strip_prefix(start) is some(rest)
      and rest.size <= max_path_bytes {
    return folder.subfolder(rest)
  }

  slash = path.bytes[..path.size - max_path_bytes / 2].find_last('/') else panic("names are short")
  folder = @top.subfolder(path[..slash])
  inner = folder.subfolder(path[slash + 1..])
  @near = (copy path[..=slash], folder)
  inner
}

// Returns the fingerprints of the files or links at these positions, which it reads on all cores.
pub fn fingerprints(
  folder: Folder,
  files: [(Size, Stat)],
  path_of: concurrent fn(Size) -> Text,
) -> List<Fingerprint> {
  runs = jobs.cut(files, files_per_job)
  method: Method = if runs.size > 1 { digests.quickest_method() } else { :singly }
  jobs
    .map(runs, run => {
      run.map(((position, stat)) => fingerprint_of(folder, path_of(position), stat, method))
    })
    .flatten()
}

fn fingerprint_of(folder: Folder, path: Str, stat: Stat, method: Method) -> Fingerprint {
  var hasher = Hasher.new()
  for offset in 0..stat.size by piece_size {
    bytes = read_piece(folder, path, stat, offset)
    var indexes = List<Size>(), blocks = List<[u8]>()
    for start in 0..bytes.size by block_size {
      block = bytes[start..].first_items(block_size)
      if block == zeros[..block.size] { continue }
      indexes.push((offset + start) / block_size)
      blocks.push(block[..=(block.find_last_where(byte => byte != 0) else panic("it has one"))])
    }

    for at, digest in digests.of_each(blocks, method) { hasher.add_block(indexes[at], digest) }
  }

  hasher.finish(kind_of(stat.kind) else panic("it's a file or a link"), stat.size)
}

// Returns the piece that starts at `offset`. It fails if the file is no longer as `stat` says, so
// that pieces of two versions are never put together.
pub fn read_piece(folder: Folder, path: Str, stat: Stat, offset: Size) -> List<u8> {
  real_path = spelled(path)
  if stat.kind == :link {
    target = file_details.link_target_in(folder, real_path)
    if target.size != stat.size or not is_same_version(stat, folder.stat(real_path)) {
      fail folder.error(real_path, :changed)
    }

    return copy target[offset..].first_items(piece_size)
  }

  file = folder.open(real_path)
  bytes =
    file.read_exact(offset, min(stat.size - offset, piece_size)) else fail file.error(:changed)
  if not is_same_version(stat, file.stat()) { fail file.error(:changed) }
  bytes
}
