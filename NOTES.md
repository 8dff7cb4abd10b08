# Notes

## Open questions about the spec
There are none.

## Rules that must always hold
README.md says how sure each of these is, and lists the limits and the instants that go unnoticed.

1. Any stream that `send` finishes writing is accepted on its starting snapshot, and replaying it
   there gives me the later one's names, links and bytes exactly.
2. A file that I only moved, renamed or gave another name sends none of its contents, whether I did
   that in a volume or in my real folder, unless it was skipped until then.
3. A stream offered to the wrong starting snapshot is refused before anything changes.
4. A damaged stream, a bad script, a crash or a full disk never leaves my volume half changed.
5. A snapshot never changes once I've taken it, and work that's in no snapshot is never dropped
   unless I ask. `--onto-empty` never changes my working tree.
6. Sending and receiving take work that grows with my change, and not with my volume.
7. A stream uses a temporary name only when its moves are stuck in a circle, and leaves none behind.
8. No stream can leave my volume unable to take new files, short of the limit on a block below.
9. Every path that `export` writes gets the later tree's bytes. After import, snapshot, send, receive
   and export, my two folders have the same names, links and bytes, apart from what only the second
   ever had, what I skip, and the folders that stay for that.
10. `export` never loses bytes of mine that neither tree has, skipped or not. It never deletes, moves
    or changes my skipped items, and never changes the volume or anything outside FOLDER.
11. An `import` that succeeds has every unskipped item that was in FOLDER throughout, at a path that
    it really had.
12. `import` acts as if my skipped items weren't there. The working tree then has no name that
    matches, and adding, changing or removing such items never stops it or changes what it gives.

## Other rules
These are the ones that neither SPEC.md nor README.md gives.

### Names and files in a volume
- A path is UTF-8 names joined by slashes, with no slash at either end. A name can't be `.` or `..`,
  or hold a NUL. A snapshot's name has to be UTF-8 too, and both are checked on the command line.
- The limit of 255 bytes is only on the name that a creation, `move`, `link` or `put` gives, in a
  script or a stream. So a longer name in an older volume still works in any path. But a `move` to
  another folder has to shorten it, and `send` refuses a stream that would give it. It then leaves
  the STREAM file as it was, though a pipe may have had part of the stream.
- `move`, `link` and the creations never replace a name, and `remove` takes only an empty folder.
- A file can have 2^56 bytes, and its zeros take no space. A folder's size is its number of entries.
- A symbolic link is never followed. Its target is its contents, so `write`, `put` and `link` treat
  it as a file.
- A new file's number is one more than the highest that the volume has seen. If a stream has left
  none above that, it's a 16-digit number that nothing in the working tree has.
- A change is refused if the names in one block of the tree would take 4 GB. Keys alone decide where
  blocks end, so a stream of some 15 million files, with ids and names chosen for it, could fill one.
  New files that fall in that block are then refused, until you remove some or restore a snapshot.

### Snapshots and volumes
- Using a snapshot's name again is refused, unless it's for the same tree. Snapshots are listed by name.
- Snapshots can't be deleted, and a volume's file never shrinks.
- Commands that change a volume wait for each other, and those that read it wait for nobody.
- Checksums and digests catch accidents. A stream isn't signed, and a volume is trusted not to be forged.

### Streams
- A stream's start includes its files' numbers. So two volumes that were filled separately may look
  alike and still refuse each other's streams. A stream that's received twice is refused the second
  time, unless it changes nothing.
- If a stream without `--from` is offered to a tree that has files, the refusal names `--onto-empty`.
- Contents are compared within one file, at the same offsets. So a copy, or a file that was removed
  and created again, is sent in full, and an insertion sends what follows it. `put` keeps the file.
- Changed bytes with fewer than 8 equal ones between them travel as one range.
- A temporary name is `.carry-N` at the top of the volume, and never one that either snapshot has
  there. A stream doesn't always use the fewest possible.
- Operations name whole paths, so each takes time, and room in the stream, for its path's length.
- `send` replaces whatever file it's told to write, even one that isn't a stream, unless that's a
  volume or it can't be read.
- A script or a stream is read about 4 MB ahead, so a mistake that comes down a slow pipe is reported
  only once that much has come, or the pipe has ended. A line typed at a terminal is run at once.

### Importing
- A file with several names is one item, which any of its names can match. The top folder is never
  moved, and a folder's contents include its items' kinds but not their hard links.
- Names are tried in `list`'s order, which comes before a renamed folder. If you rename `p` to `q`,
  and also make a folder `a` that's just like `p/sub`, then `a` takes `p/sub`'s number. That costs a
  move, and no contents.
- The volume's own file is known by any name, so a hard link to it is refused too, unless that's
  skipped.

### Exporting
- Two trees differ at a path if its kind or bytes do, if its file gains a name, or if it's no longer
  linked to another name that keeps the same bytes. Numbers and skipped names don't count. So if
  you've edited a file that gains a hard link, the export is refused.
- A real path is as a tree has it if its kind and bytes are. If only its hard links are wrong,
  `export` mends those among the paths that differ. A hard link of your own to any other path stays,
  even where the later tree has a copy, and one to a file that's rewritten keeps the old bytes.
- A moved folder counts as one that's removed and one that's new, so the export is refused if the old
  one holds something of yours. A new folder gets the default mode.
- A moved file is written again, so it gets a new time. It takes the mode of a file at its new name,
  so two swapped files trade modes. Otherwise it takes that of the file with its number, at an old
  name that differs. So if that name keeps the same bytes under another number, it's as if the file
  were copied. Set-user-ID and the like are kept only if the owner and the group can be.
- `export` creates the missing folders above FOLDER, and above a path that it has to write. It's
  refused if a file of yours is in place of such a folder, or if a symbolic link of yours is above
  any path that differs.
- A real disk can't hold a name of more than 255 bytes, or a symbolic link whose target is empty, has
  a NUL or has more than 4,095 bytes. Whether it takes a file's size or its links is found by trying,
  under temporary names.
- All that's new is written beside the old, as `.carry-DIGEST-N`, before anything is replaced, so the
  disk needs room for both. Only the same command, with the same patterns, removes all that a kill
  left. To an import, or an export between other trees, those are your own files. What you put in a
  temporary folder is kept, and goes with it to its real name.
- If a moved file's old name has to go first, an empty temporary file keeps its mode. An export that
  fails after that leaves this one behind, for the next run.
- Every aligned 4,096 bytes of zeros that `export` writes is a hole.
- On a disk that ignores case, names that differ only in case stop an export. If one was just
  renamed to the other, running it again finishes the job, unless it's a folder with skipped items.
- Exports to one folder wait for each other, and an import of it waits for them.

### Skipping
- A pattern is bytes, so it needn't be UTF-8, and it may begin with a dash.
- A folder with only skipped items may be at any path that the later tree doesn't use, even where the
  earlier one had a file. One that also has an empty folder in it, or that can't be listed, is your
  own work. A folder that stays is named again each time that the same export is run.
- A path that one `export` skipped isn't caught up by the next, unless it differs again. Then its
  stale bytes count as your own work, if neither tree has them.
