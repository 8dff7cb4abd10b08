# Carry Only the Changes

`carry` keeps a folder on a second machine up to date when there's no connection between the two. You
carry a memory stick, and the stick holds only what has changed. A file that you only moved or
renamed takes a line of instructions, and none of its contents.

It uses four words:
- A **volume** is one ordinary file in which `carry` keeps its own copy of your files. Each machine
  has one.
- The **working tree** is the volume's current set of files and folders. `import` makes it match a
  real folder, and `export` brings a real folder up to it.
- A **snapshot** is a frozen state of the working tree, with a name that you choose.
- A **stream** is the file that goes on the stick. It lists the creations, moves, links and changed
  bytes that lead from one snapshot to another.

## Carry a real folder

Build the program in this project's folder, and put it on your PATH:

```sh
stet build -o tmp/carry
export PATH="$PWD/tmp:$PATH"
```

### The first trip

Run the rest in an empty folder, which stands in for both machines. The first machine has the folder
`work` and the volume `home`. The second has the folder `copy` and the volume `away`.

On the first machine, import the folder, take a snapshot and write a stream. This one has no
`--from`, so it carries everything.

```sh
mkdir -p work/src
echo 'int version = 1;' > work/src/old.c
echo 'int version = 2;' > work/src/new.c
echo 'Buy milk.' > work/notes

carry init home
carry import home work
carry snapshot home monday
carry send home monday stick
```

On the second machine, receive the stream and export the files. Both volumes then have `monday`.

```sh
carry init away
carry receive away stick
carry export away copy
```

### A later trip

Back on the first machine, swap two files and add a line to a third. This time, `--from` names the
snapshot that the second machine already has.

```sh
mv work/src/old.c work/t
mv work/src/new.c work/src/old.c
mv work/t work/src/new.c
echo 'Buy tea.' >> work/notes

carry import home work
carry snapshot home tuesday
carry send home tuesday stick --from monday
carry show stick
```

`send` reports the stream's size, and `show` prints what's in it. The swap goes by way of a temporary
name, and the new line is the only contents:

```text
# from monday (2ef84de6b785b6eb) to tuesday (9769802afe104c31)
move src/new.c .carry-1
move src/old.c src/new.c
move .carry-1 src/old.c
write notes 10 "Buy tea.\n"
```

On the second machine, give `export` the same `--from`. The two folders are then the same, so `diff`
prints nothing.

```sh
carry receive away stick
carry export away copy --from monday
diff -r work copy
```

## Commands

| Command | What it does |
|-|-|
| `init VOLUME` | Creates an empty volume |
| `edit VOLUME [SCRIPT]` | Runs a script, or standard input, on the working tree: all of it or none |
| `put VOLUME PATH [FILE]` | Gives a file the bytes of a real one, or of standard input |
| `import VOLUME FOLDER [--discard] [--skip PATTERN]...` | Makes the working tree match a real folder, and works out what moved |
| `export VOLUME FOLDER [-s SNAPSHOT] [--from NAME] [--skip PATTERN]...` | Brings a real folder from the snapshot NAME, or from nothing, up to a snapshot or the working tree |
| `list VOLUME [-s SNAPSHOT]` | Lists each name's number, kind, size and path. Hard links share a number |
| `cat VOLUME PATH [-s SNAPSHOT]` | Prints a file, or a symbolic link's target |
| `snapshot VOLUME NAME` | Freezes the working tree |
| `snapshots VOLUME` | Lists the snapshots, each with the start of its digest |
| `restore VOLUME NAME [--discard]` | Makes the working tree match a snapshot |
| `send VOLUME SNAPSHOT STREAM [--from NAME]` | Writes a stream, and reports its size and the blocks it read |
| `show STREAM` | Prints a stream as a script |
| `receive VOLUME STREAM [--onto NAME \| --onto-empty] [--as NAME]` | Replays a stream on the working tree, a snapshot or an empty tree, and keeps the result as a snapshot |

`restore` needs `--discard` if the working tree isn't empty and is in no snapshot, and so does an
`import` that would change it.

A STREAM may be `-`. The exit code is 1 for a refusal or for damage, and 2 for a wrong command line
or a real file that can't be read or written.

To start again after a mix-up, bring a stream of everything, and receive it with `--onto-empty`. That
leaves the working tree alone. Then `restore` the new snapshot, and later streams follow as usual.

`edit` changes the working tree without a real folder. Its script has one operation on each line:
`mkdir PATH`, `create PATH [TEXT]`, `symlink PATH [TARGET]`, `move FROM TO`, `link EXISTING NEW`,
`remove PATH`, `write PATH OFFSET TEXT`, `zero PATH OFFSET COUNT` or `resize PATH SIZE`. A word in
double quotes may hold spaces, `\n`, `\t`, `\"`, `\\` and `\xNN`, and `#` starts a comment. Each name
in a path has at most 255 bytes.

## More about real folders

Files, folders, symbolic links and hard links are carried, but modes and times aren't. `import` and
`export` print nothing when they succeed, except that `export` names the folders that it kept for
skipped items.

`import` gives each item the number of one of its kind in the working tree. It tries the same path
and contents, then the same contents, with folders first, and then the same path. The rest are new.
A file that keeps its number is the same file to `send`, wherever it has gone. `import` refuses a
pipe, a socket, a device, a name that a volume can't hold, and the volume's own file.

If you change FOLDER during an `import`, you get the tree from before or after your change, or else
exit code 2 and no change to the volume. Changing skipped items never stops it.

`export` reads and changes only the paths where the two trees differ. Each has to be missing, or as
one of the trees has it. Anything else there, or in a folder that would be removed, is your own
work, and the export is refused before anything changes. It never writes through a symbolic link
below FOLDER. A file keeps its mode if it's rewritten, moved or both, unless its new name already
holds a file, whose mode wins. Long runs of zeros become holes.

After a kill or a full disk, run the same `export` again. It finishes the job, and removes the
temporary names, which begin with `.carry-`. NOTES.md has the finer rules.

### Leaving build products out

Give the same patterns on both machines:

```sh
carry import home work --skip __pycache__ --skip '*.o'
carry export away copy --from monday --skip __pycache__ --skip '*.o'
```

An item below FOLDER is skipped if its own name matches a pattern, and so is all that's below it. A
pattern matches the whole name, and case counts. `*` stands for any run of bytes, and nothing else
is special. A pattern can't be empty or have a slash. The volume doesn't remember patterns, so give
them each time.

`import` acts as if skipped items weren't there, and never opens them. Those that the working tree
already has go, like anything else that's gone.

`export` neither checks nor writes the trees' skipped paths, and skipped items in FOLDER aren't your
own work. Nor is a folder with only skipped items in it, at whatever depth, though an empty one is.
It never deletes, moves or changes them, so they don't follow a folder that's renamed. A folder that
would go stays, with just its skipped items and the folders that lead to them, and each outermost
one is named on standard error. If a file or a link has to take such a folder's place, the export is
refused before anything changes.

## Limits

- **`export` doesn't notice a wrong `--from` or a mistyped FOLDER.** It looks only at the paths where
  the two trees differ, so it can succeed and leave other files stale or missing.
- A file that's both moved and edited is sent in full, and that includes one that's edited in a
  folder that you renamed. To avoid that, import once after the move and again after the edit. The
  second import needs a snapshot in between, or `--discard`.
- One edit in a renamed folder makes `import` move each of its other files by itself. Their contents
  aren't sent, but the stream has an operation for each.
- Importing good bytes doesn't mend a damaged block, and nor does `put`. A volume that's cut short is
  refused whole, with all of its snapshots.
- Very many top-level names like `.carry-N` make `send` read more than the change calls for.

### What `import` can miss

`import` lists every folder twice, and then again until no folder's time has changed. These can still
go unnoticed:
- An edit that keeps a file's size and time, such as one within a tick of the disk's clock.
- An item that keeps moving, and is somewhere else each time that a folder is listed. With `--skip`,
  it has to dodge at least 13 looks, over a quarter of a second. Two will do if the moves don't
  change the folders' times, as within one tick, or on a disk that doesn't keep them.

### What `export` can miss

`export` looks at a file again just before it acts, and stops with exit code 2 if that has changed.
Where it replaces or removes the file, a new mode, owner or group counts too. These can still go
unnoticed:
- A save or a `chmod` in the instant between that look and replacing or removing the file. It's lost.
- A write to a file in the instant between that look and putting its new hard link in place. The new
  name has your bytes too. For a new folder, that instant includes looking at all the links in it.
- An edit that keeps a file's size and time, or a new ACL or attribute, if it comes within a tick of
  the disk's clock after the file's last change, or if the file has or gains other names.

A `chmod` of a moved file's old name, once the renames have begun, stops the export. But the new name
may be in place by then, with the earlier mode, which it keeps.

A power cut may leave a file incomplete if more than 32 were written to a disk that can't be synced
whole, as in some containers, or to another disk that's mounted below FOLDER.

## How it works

- A snapshot is a copy-on-write tree (src/tree.stet), keyed by files' ids and not their paths
  (src/layout.stet). Its shape depends only on its keys, so the same snapshot has the same SHA-256
  digest on every machine. A stream names the digests of its start and its end.
- src/numbering.stet gives new files their ids, even after a stream has used the highest.
- src/compare.stet goes down two trees a level at a time, and opens only blocks that one of them lacks.
- src/plan.stet orders the moves. When those that are left wait for each other in a circle, it parks
  one under a temporary name.
- Operations are applied in batches. Following their paths (src/look_ahead.stet), patching blocks
  (src/contents.stet) and rewriting the tree (src/updating.stet) are each cut into jobs for all
  cores. A job hashes its blocks side by side, where that's quicker (src/digests.stet).
- `import` outlines the folder (src/scanning.stet) and the working tree (src/outline.stet), with a
  fingerprint for each file, and matches the two (src/matching.stet). It lists the folder again to
  see that nothing moved meanwhile, and reads again just the files that are new or edited.
- src/rechecks.stet says what each check for a changed real item compares, and why.
- src/skipping.stet matches names against `--skip`'s patterns.
- `export` finds the paths that differ (src/sites.stet), checks what's there (src/survey.stet), writes
  all that's new (src/filling.stet) under temporary names (src/staging.stet), and only then renames and
  removes. src/modes.stet says where each new file's mode comes from.
- src/format.stet and src/fips.stet define a node's bytes and SHA-256 for the claims, and share no
  code with the program. The lemmas are in src/proofs/.
- A module's tests are beside it. Those in src/end_to_end/ run whole commands on a simulated machine,
  and the scripts in test/ run the built program.

## How fast it is

These times are for a volume of 200,000 files and 1 GB, on four cores with AVX-512, with the volume
in the system's cache. A day's changes are scattered over the whole volume.

| | `edit` | `send` | `receive` | Peak memory |
|-|-|-|-|-|
| The whole volume | 2.5 s, and 0.4 s to `put` 200 MB | 2.1 s | 2.4 s | 120 MB |
| A day of 1,000 changes | 46 ms | 40 ms | 44 ms | 26 MB |
| A day of 30,000 changes | 0.55 s | 0.28 s | 0.42 s | 103 MB |

| With a real folder of that size | `import` | `export` | Peak memory |
|-|-|-|-|
| The first time | 4 s | 3.5 s | 145 MB |
| A folder of 5,000 files is renamed, and a file of 200 MB is edited | 1.3 s | 1.4 s | 205 MB |
| Every file is edited or moved | 4.5 s | 15 s | 320 MB |

`import` reads all that isn't skipped each time, holes included. During a build that never pauses, it
takes up to 2 s longer. `export` is far slower for a path of more than 4,095 bytes: 3,000 nested
folders take over a minute.

A tiny command takes 3 to 6 ms. `STET_CORES` limits the number of cores. To time a build:

```sh
python3 bench/make_load.py tmp/load
python3 bench/time_load.py tmp/carry tmp/load tmp/work
```

## What's proved and what's only tested

**No rule is proved from one end of a journey to the other.** The proofs cover single steps. These
jobs, which many of the rules rely on, are only tested:
- passing one step's answer on to the next;
- looking things up in a tree and storing them there, which includes the list of snapshots;
- reading the command line, and seeing what a real folder holds.

The rules below are numbered as in NOTES.md.

### Rule 1: a stream is accepted, and its replay is exact

`receive` keeps a result only if it has the digest that the sender promised. That's checked on every
call, and it's proved that the check isn't skipped.

These are proved of finding the changes:
- Two trees with one digest hold the same entries and bytes, unless SHA-256 collides. Different
  names, links and blocks never share an entry.
- Comparing two sorted lists of entries reports just those that differ. Sharing a level of the tree
  among the cores leaves out no entry of a core's share.
- In the part of a block that's compared, every byte that differs gets a write.
- A write, a zeroing or a resize becomes an operation unchanged, with the path that was worked out
  for its file.

These are proved of ordering the moves:
- Each change to a name that was found gets a step, and the plan doesn't end until all have run.
- A step runs only if its new name is free, its folder exists, and it puts no folder inside itself.
- A folder is removed only after all that's to leave it has left.

These are proved of long names:
- An operation that gives a name of more than 255 bytes is refused, and no other is refused for its
  length.
- `send` writes no such operation, and doesn't finish a stream that needs one.

The rest is only tested:
- The entries are sorted, and equal trees have equal digests.
- The right things are compared. The comparison of two whole trees is tested against a plain version.
- Paths are worked out correctly, and the plan keeps track of where each folder is.
- A plan ends, and retries no step in vain. That's tried between all pairs of small trees, and on
  large tangles.
- A sound stream is accepted, and its result is stored under the name that you asked for. Replays
  are compared with a plain model, on random histories.
- `send` refuses only what has to give a long name, on random histories of older volumes.

### Rule 2: a move sends no contents

These are proved:
- Moving or linking touches no contents, and a changed name is never taken for changed contents.
- Bytes are sent only for a file in which a block was found to differ, and each write begins with a
  byte that changed.
- `import` never matches two real items with the same item of the working tree.

The rule as a whole is only tested, on random histories. So is the rest of `import`'s matching: that
items are matched in the order given above and get those numbers, that moves then send nothing, and
that the volume grows only with what changed.

### Rule 3: a wrong start is refused

It's proved that `receive` fails, and writes nothing, unless the tree that the stream was offered to
has the digest that the stream starts from. It's only tested that the volume's file is then just as
it was.

### Rule 4: a change is all or nothing

These are proved:
- A change locks the volume before it reads it, and succeeds only if it has committed.
- Its blocks are synced before it commits. Each of the two copies of the volume's head, which says
  what the volume holds now, is synced as soon as it's written.

It's only tested that a kill, a power cut or a failing disk leaves the old state or the new one, that
commands take turns, and that a refused or damaged stream changes nothing.

### Rule 5: snapshots and work are kept

These are proved:
- A change never writes over a committed block, or cuts one off.
- A snapshot's name is refused for another tree.
- Only `edit`, `put`, `restore`, `import` and `receive` change the working tree.
- `restore` and `import` do so only if it's empty, a snapshot has it, or you passed `--discard`.
- `receive` does so only if the stream starts from it. With `--onto-empty`, the stream is offered to
  an empty tree, and the working tree is never set.
- `send` writes to a file only if its check found no volume there.

Before any change is committed, the old list of snapshots is compared with the new one. If a name has
gone or has another tree, the command crashes and commits nothing. That's checked on every call, and
it's proved that the check isn't skipped.

It's only tested that this check notices such a name, and that `send`'s check recognizes a volume.

### Rule 6: the work follows the change

These are proved:
- Equal trees aren't read at all, and a subtree that two compared lists share isn't reported.
- No job reads a tree block that it already has.
- Sending and receiving search through a range of entries only for temporary names, a file's first
  name, and blocks that are dropped.

It's only tested that just what was reported is opened, and no limit on the total work is proved.
Tests count the reads for small changes to volumes of up to 200,000 files, and they send and list
long paths in little memory.

### Rule 7: temporary names are only for circles

These are proved:
- A stream uses one only for a step in a circle, in which each is held up by the next.
- The name isn't on the list of names to avoid, and it's gone when the plan ends.

It's only tested that no other step could have run first, and that the list has both snapshots' own
`.carry-` names.

### Rule 8: new files can be created

These are proved:
- Choosing a new file's number returns an error only if the volume can't be read.
- It counts on from the volume's last number while it can, and then gives only one that it looked up
  and found unused.
- One counter never gives a number twice.

It's only tested that a free number is found, that a command keeps to one counter, and that the
volume's last number is its highest. Tests create files and carry them both ways, after streams with
numbers from all over the range. NOTES.md has one limit.

### Rule 9: the two folders end up the same

Just two things are proved:
- `import` writes to nothing but the volume.
- `export` renames nothing into place until the check of its new hard links has passed.

All the rest is only tested, including that this check notices a change. The tests use random
histories and whole journeys on a real disk, and they save files before each of an export's file
operations. "Limits", above, says what can be missed.

### Rule 10: `export` keeps what's yours

These are proved:
- It changes nothing in FOLDER until it has checked it.
- The check fails if something that it saw, at a path that differs, doesn't have the kind, size and
  digest that one of the trees gives it. With `--skip`, it may also let a folder be at a path that the
  later tree doesn't use.
- Nothing is replaced until writing the new files has succeeded.
- It replaces or removes a file only after seeing that it's still the same one, with the same size,
  time, mode, owner and group. That doesn't apply to the names that it takes to be its own temporary
  ones.
- It never removes a folder that has anything in it, skipped or not.
- It opens the volume only to read it.

**It's only tested that your own work is found and kept.** That takes finding the paths that differ,
seeing what's there, and changing just those paths. These are only tested too:
- A folder that stays has only skipped items, and is named.
- A temporary name is never one of yours.
- It follows no link, stays inside FOLDER and never deletes the volume.
- It refuses what a disk can't hold.
- After a kill, a power cut or a full disk, files are whole and the same command finishes.
- Files keep their modes, even across a kill.

### Rule 11: `import` misses nothing

None of this is proved. Tests make random changes before each of an import's file operations, and
keep a file moving on a real disk.

### Rule 12: skipped items are left out

These are proved:
- A name is skipped just when a pattern matches it, so with no patterns none is.
- No skipped name is among those that `import` collects from the folder, or that `export` compares.

These are only tested, partly on random histories:
- The working tree ends up with no skipped name, and with all the rest.
- What's below a skipped name is left out, and `import` opens none of it.
- `export` leaves skipped items alone.
- Changing skipped items never stops an `import`.

### Damage to a volume is noticed

These are proved:
- A block that's read is used only if it has the SHA-256 digest that was recorded for it, even from
  the cache. No other code reads a volume, except for its head.
- A new block's digest is the SHA-256 of its bytes.

It's only tested that a new block is recorded at the address where it was written.

A digest is proved to follow one of two definitions of SHA-256 (FIPS 180-4). A block that's hashed by
itself follows the one in Stet's standard library, and the vector code follows the one in
src/fips.stet. The library keeps its rounds private, so the two can't be proved equal. Tests compare
them on blocks of many sizes.

### A hostile stream

These are proved:
- No bytes can crash the code that reads a stream's frames, header and operations.
- In the code that applies them, from following paths to committing, no index, sum or conversion can
  fail, apart from a counter that passes 2^63. That leaves out the standard library's code, and
  running out of stack.

That code can also crash at the calls of `panic` that it spells out, which `stet prove -v` lists.
It's only tested that no stream reaches one. They say that:
- keys are looked up in order, jobs' results come back in order, and a node's id is used where it
  was given out;
- a node's numbers were checked when it was read, and a tree's levels are sound;
- no snapshot is lost, and no file has 2^56 bytes or changes.

No limit is proved on the memory or the time that a stream can ask for. It's tested that one with
many long names is refused in little memory.

### Other things that are only tested

- The code that sends, lists, imports, exports and reads scripts doesn't crash.
- The fast code agrees with plain versions of the tree's format and the reading of quoted words.
- On 20 days of a small load, every stream, report and digest is the one that the program gave
  before it was tuned.
