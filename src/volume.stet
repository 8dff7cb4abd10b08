// A simulated volume: one file that holds a working tree and its snapshots.
//
// A change appends its blocks, and then commits by writing the head. Until then nothing refers to
// them, so a change happens whole or not at all, and a reader needs no lock.
import io
import tasks
import ./compare
import ./draft { Draft }
import ./head as heads { Head, copy_spacing, first_block }
import ./node { Value }
import ./store { Damaged, Digest, Pointer, Store }
import ./tree { Forest }
import ./updating { Update }
import ./words { quote }

must only panic explicitly

pub type Refusal = not_a_volume | empty_name | no_snapshot(Text) | name_taken(Text) | unsaved_work

Refusal is Shown {
  fn text(self) -> Text {
    match self {
      :not_a_volume => "this isn't a volume"
      :empty_name => "a snapshot's name can't be empty"
      :no_snapshot(name) => "there's no snapshot named {quote(name)}"
      :name_taken(name) => "a different snapshot is already named {quote(name)}"
      :unsaved_work => "the working tree is in no snapshot: take one, or pass --discard"
    }
  }
}

pub data Snapshot { name: Text, root: Pointer }

// `source_copy` is the copy of the head that was read, which is 0 or 1.
pub type Volume { pub forest: Forest, pub readonly head: Head, source_copy: Size }
  claim @source_copy <= 1
  claim every method except [add_snapshot] { @head.snapshots == old @head.snapshots }
  claim every method except [set_working, restore] { @head.working == old @head.working }

pub fn create(path: Path) {
  var page = Head {}.encode()
  page.grow_to(copy_spacing, 0)
  io.save_new(path, page + page)
}

// Opens a volume to read it.
pub fn open(path: Path) -> Volume { load(io.open(path)) }

// Whether this is a volume's file, even a damaged one. It doesn't open a pipe or a device.
pub fn is_at(path: Path) -> Bool {
  io.stat(path)?.kind == :file and has_magic(head_pages(io.open(path)))
}

fn head_pages(file: io.File) -> List<u8> {
  claim if succeeds { result.size == first_block }

  var pages = List.filled(first_block, u8(0))
  _ = file.read_at(0, edit pages)
  pages
}

fn has_magic(pages: [u8]) -> Bool {
  pages.chunks(copy_spacing).any(page => page.starts_with(heads.magic))
}

// Runs `work` on the volume, in turn with other writers, and commits unless it fails.
pub fn change<E>(path: Path, work: fn(edit Volume) fails E) {
  // It builds on the head that it finds once its turn has come, and success means a commit.
  claim before load(_) { io.File.lock returned _ } except [work]
  claim never uses io.File.unlock
  claim if succeeds { Volume.commit returned _ }

  // The head is written only once all the blocks that it refers to are on the disk.
  claim before Volume.commit(_) { Store.sync returned _ and io.File.sync returned _ } except [work]
  claim before Volume.commit(changed) {
    any Store.sync(synced) returned _ { synced.end == changed.forest.store.end }
  }

  // Whatever the work was, every name that the volume had has been seen to keep its tree.
  claim before Volume.commit(changed) {
    any load(_) returned found {
      any keeps_snapshots(_, was, now) returned true {
        was == found.head.snapshots and now == changed.head.snapshots
      }
    }
  }

  file = io.open_to_write(path, create: false)
  file.lock()
  var volume = load(file)
  snapshots = volume.head.snapshots
  {
    early_sync = volume.forest.store.early_sync()
    tasks.cancel_when(() => work(edit volume), () => early_sync.run())
    if not keeps_snapshots(edit volume.forest, snapshots, volume.head.snapshots) {
      panic("no change may replace or drop a snapshot")
    }

    volume.forest.store.sync()
  } catch e {
    // Nothing refers to the new blocks, so if they can't be cut off the next change does it.
    volume.forest.store.discard() catch _ {}
    fail e
  }

  volume.commit()
}

// Whether one list of snapshots differs from an earlier one only by new names.
fn keeps_snapshots(edit forest: Forest, before: Pointer, after: Pointer) -> Bool {
  (verdicts, _) = compare.differences(edit forest, before, after, true, note_loss)
  verdicts.all(is_kept => is_kept)
}

fn note_loss(edit is_kept: Bool, _name: [u8], was: Value?, _now: Value?) {
  if was is not none { is_kept = false }
}

fn load(take file: io.File) -> Volume {
  claim if succeeds { result.forest.store.start == result.head.end }

  pages = head_pages(file)
  if not has_magic(pages) { fail Refusal.not_a_volume }

  copies = [pages[..copy_spacing], pages[copy_spacing..]]
  var newest: (Head, Size)? = none
  for index, page in copies {
    head = heads.decode(page) else continue
    if newest is some((other, _)) and other.generation >= head.generation { continue }
    newest = (head, index)
  }

  (head, source_copy) = newest else fail Damaged { problem: "neither copy of its head can be read" }
  if file.size() < head.end { fail Damaged { problem: "it has been cut short" } }
  Volume { forest: Forest.new(Store.new(file, head.end)), head, source_copy }
}

// The copy that was read may be the only sound one, so it's written last.
fn Volume.commit(self) {
  claim before io.File.write_at(_, at, bytes) { at + bytes.size <= first_block }

  // Each copy is on the disk before the other is touched, and before the command reports success.
  claim before io.File.write_at(_, _, _) {
    after io.File.write_at(_, _, _) returned _ { io.File.sync returned _ }
  }

  claim if succeeds {
    after io.File.write_at(_, _, _) returned _ { io.File.sync returned _ }
  }

  // The next change will begin after all of this one's blocks.
  claim before Head.encode(saved) {
    saved.end == @forest.store.end
      and saved.snapshots == @head.snapshots
      and saved.working == @head.working
  }

  generation = Size.of(@head.generation + 1) else panic("no volume has had 2^56 changes")
  record = Head { ..@head, generation, end: @forest.store.end }.encode()
  for index in [1 - @source_copy, @source_copy] {
    @forest.store.file.write_at(index * copy_spacing, record)
    @forest.store.file.sync()
  }
}

pub fn Volume.set_working(edit self, root: Pointer) { @head.working = root }

pub fn Volume.draft(self, base: Pointer) -> Draft { Draft.new(base, @head.next_serial) }

// Stores a draft's changes, and returns its root.
pub fn Volume.keep(edit self, take draft: Draft) -> Pointer {
  @head.next_serial = max(@head.next_serial, draft.next_serial)
  draft.finish(edit @forest)
}

// Returns the root of a snapshot, or of the working tree if `name` is none.
pub fn Volume.root(edit self, name: Str?) -> Pointer {
  wanted = name else return @head.working
  @find_snapshot(wanted) else fail Refusal.no_snapshot(wanted)
}

fn Volume.find_snapshot(edit self, name: Str) -> Pointer? {
  :block(root) = try @forest.get(@head.snapshots, name) else fail bad_catalog()
  root
}

// Returns them in order of their names.
pub fn Volume.snapshots(edit self) -> List<Snapshot> {
  @forest.scan(@head.snapshots, [], [0xff]).map(item => {
    :block(root) = item.value else fail bad_catalog()
    Snapshot { name: item.key.utf8() else fail bad_catalog(), root }
  })
}

fn bad_catalog() -> Damaged { Damaged { problem: "its list of snapshots can't be read" } }

// Whether the name was looked up, and was found to be unused or to have this digest.
spec fn is_free_for(name: Str, digest: Digest) -> Bool {
  any Volume.find_snapshot(_, asked) returned found {
    asked == name and (found is none or found?.digest == digest)
  }
}

// Fails unless a snapshot with this digest may have the name. A name never changes its meaning.
pub fn Volume.check_name(edit self, name: Str, digest: Digest) {
  claim if succeeds { is_free_for(name, digest) }

  if name.is_empty() { fail Refusal.empty_name }
  if @find_snapshot(name) is some(root) and root.digest != digest { fail Refusal.name_taken(name) }
}

pub fn Volume.add_snapshot(edit self, name: Str, root: Pointer) {
  // A name that has another tree is refused, and a refusal leaves the list as it was.
  claim if succeeds { is_free_for(name, root.digest) } else { @head == old @head }

  @check_name(name, root.digest)
  @head.snapshots = updating.update(edit @forest, @head.snapshots, [
    Update { key: name.bytes, value: :block(root) },
  ])
}

spec fn is_listed(digest: Digest) -> Bool {
  any Volume.snapshots(_) returned snapshots { snapshots.any(each => each.root.digest == digest) }
}

// Makes the working tree the same as a snapshot.
pub fn Volume.restore(edit self, name: Str, may_discard: Bool) {
  spec work = old @head.working.digest

  // The working tree is replaced only if it's empty, or a snapshot has it, or that was asked for.
  claim @head == old @head or may_discard or work == tree.empty.digest or is_listed(work)

  claim if succeeds {
    any Volume.find_snapshot(_, asked) returned root { asked == name and root == @head.working }
  }

  // Work that a snapshot has is never the reason for a refusal.
  claim if fails Refusal.unsaved_work { not (may_discard or is_listed(work)) }

  root = @root(name)
  @check_discard(may_discard)
  @set_working(root)
}

// Fails if replacing the working tree would drop work that's in no snapshot, unless that's wanted.
pub fn Volume.check_discard(edit self, may_discard: Bool) {
  spec work = old @head.working.digest
  claim @head == old @head
  claim if succeeds { may_discard or work == tree.empty.digest or is_listed(work) }
  claim if fails Refusal.unsaved_work { not (may_discard or is_listed(work)) }

  working = @head.working.digest
  is_saved = working == tree.empty.digest or @snapshots().any(each => each.root.digest == working)
  if not (is_saved or may_discard) { fail Refusal.unsaved_work }
}
