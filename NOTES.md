# Notes

## Open questions about the spec
- **Should `import --skip` wait for a build to pause?** Rules 15 and 17 pull against each other, since
  a folder's time doesn't say whether a skipped item changed or another came and went. For now it
  goes ahead once a dozen looks over a quarter of a second agree. README.md says what that can miss.
- REVIEWS.md has others.

## Rules that must always hold
1. Replaying a stream on its starting snapshot gives me the later one's names, links and bytes exactly.
2. A file that I only moved, or gave another name, sends none of its contents.
3. A stream offered to the wrong starting snapshot is refused before anything changes.
4. A damaged stream, a bad script, a crash or a full disk never leaves my volume half changed.
5. A snapshot never changes once I've taken it, and work that's in no snapshot is never dropped
   unless I ask.
6. Sending and receiving take work that grows with my change, and not with my volume.
7. A temporary name is used only when the moves are stuck in a circle, and none is left behind.
8. `--onto-empty` never changes my working tree or a snapshot that I already have.
9. No stream can leave my volume unable to take new files, short of the limit on a block below.
10. Any stream that `send` finishes writing is accepted on its starting snapshot.
11. After import, snapshot, send, receive and export, my two folders have the same names, links and
    bytes, apart from what only the second ever had, what I skip, and the folders that stay for that.
12. A file that I only moved or renamed in my real folder sends none of its contents, unless it was
    skipped until then.
13. `export` never loses bytes of mine that neither tree has, skipped or not. It never deletes, moves
    or changes my skipped items, and never changes the volume or anything outside FOLDER.
14. After `import --skip`, the working tree has no name that matches.
15. Adding, changing or removing skipped items in my folder never changes what `import` gives, and
    never stops it.
16. Without `--skip`, `import` and `export` skip nothing. The volume doesn't remember patterns.
17. An `import` that succeeds has every unskipped item that was in FOLDER throughout, at a path that
    it really had.
18. Every path that `export` writes gets the later tree's bytes.

## Other rules
- Both kinds of link are carried: hard links, and symbolic links, which are never followed.
- A stream's start includes its files' identities. So two volumes that were filled separately may
  look alike and still refuse each other's streams.
- A new file's number is one more than the highest that the volume has seen. If a stream has left
  none above that, it's a 16-digit number that nothing in the working tree has.
- A path is UTF-8 names joined by slashes, with no slash at either end. A name can't be `.` or `..`,
  or hold a NUL. Files have no owners, modes or times.
- A creation, `move`, `link` or `put` that would give a name of more than 255 bytes is refused, in a
  script as in a stream. Whole paths, symbolic links' targets and snapshots' names have no limit.
- A longer name in an older volume still works in any path, so a folder that has one takes new files.
  But a `move` to another folder has to shorten it, and `send` refuses a stream that would give it.
  It then leaves a file as it was, though a pipe may have had part of the stream.
- A path or a snapshot's name that isn't UTF-8 is refused, on the command line as in a script.
- `move`, `link` and the creations never replace a name, and `remove` takes only an empty folder.
- A file can have 2^56 bytes, and its zeros take no space. A folder's size is its number of entries.
- A symbolic link's target is its contents, so `write`, `put` and `link` treat it as a file.
- Contents are compared within one file, at the same offsets. So a copy, or a file that was removed
  and created again, is sent in full, and an insertion sends what follows it. `put` keeps the file.
- Changed bytes with fewer than 8 equal ones between them travel as one range.
- A temporary name is `.carry-N` at the top of the volume, and never one that either snapshot has
  there. Each breaks a real circle, but the stream doesn't always use the fewest possible.
- A stream that's received twice is refused the second time, unless it changes nothing.
- `send` replaces whatever file it's told to write, unless that's a volume or it can't be read.
- A change is refused if the names in one block of the tree would take 4 GB. Keys alone decide where
  blocks end, so a stream of some 15 million files, with ids and names chosen for it, could fill one.
  New files that fall in that block are then refused, until you remove some or restore a snapshot.
- Operations name whole paths, so each takes time, and room in the stream, for its path's length.
- A stream without `--from` starts from an empty tree. A tree with files refuses it, and the message
  that says where it starts names `--onto-empty`.
- `--onto-empty` acts as `--onto` an empty snapshot does. Giving both is a wrong command line.
- Using a snapshot's name again is refused, unless it's for the same tree. Snapshots are listed by name.
- `restore` needs `--discard` if the working tree isn't empty and is in no snapshot. So does an
  `import` that would change it.
- To `import`, a file with several names is one item, which any of its names can match. Names are
  tried in `list`'s order. The top folder is never moved, and a folder's contents include its items'
  kinds but not their hard links.
- `list`'s order comes before a renamed folder. If you rename `p` to `q`, and also make a folder `a`
  that's just like `p/sub`, then `a` takes `p/sub`'s number. That costs a move, and no contents.
- `import` knows the volume's own file by any name, so it refuses a hard link to it too, unless
  that's skipped.
- A file that changes while `import` or `export` is using it stops the command, with exit code 2. To
  `export`, a new mode, owner or group is a change too.
- To `export`, two trees differ at a path if its kind or bytes do, if its file gains a name, or if
  it's no longer linked to another name that keeps the same bytes. Numbers and skipped names don't
  count. So if you've edited a file that gains a hard link, the export is refused.
- A real path is as a tree has it if its kind and bytes are. If only its hard links are wrong,
  `export` mends those. A hard link of your own to a file that's rewritten keeps the old bytes.
- `export` treats a moved folder as one that's removed and one that's new, so it's refused if the old
  one holds something of yours. A new folder gets the default mode.
- A moved file is written again. It takes the mode of a file at its new name, or else of the one with
  its number at an old name that differs. So if that name keeps the same bytes under another number,
  it's as if the file were copied. Set-user-ID and the like are kept only if the owner and the group
  can be.
- If a moved file's old name has to go first, an empty temporary file keeps its mode. An export that
  fails after that leaves this one behind, for the next run.
- A pattern is bytes, so it needn't be UTF-8, and it may begin with a dash. It's never tried on
  FOLDER's own name.
- A folder with only skipped items may be at any path that the later tree doesn't use, even where the
  earlier one had a file. One that also has an empty folder in it, or that can't be listed, is your
  own work. A folder that stays is named again each time that the same export is run.
- A path that one `export` skipped isn't caught up by the next, unless it differs again.
- `export` creates the missing folders above FOLDER, and above a path that it has to write. It's
  refused if a file of yours is in place of such a folder, or if a symbolic link of yours is above
  any path that differs.
- A real disk can't hold a name of more than 255 bytes, or a symbolic link whose target is empty, has
  a NUL or has more than 4,095 bytes. Whether it takes a file's size or its links is found by trying,
  under temporary names.
- `export` writes all that's new beside the old, as `.carry-DIGEST-N`, before it replaces anything.
  So it needs room for both. After a kill, it takes the same command, with the same patterns, to
  remove them all. To an import, or an export between other trees, they're your own files. What you
  put in a temporary folder is kept, and goes with it to its real name.
- Every aligned 4,096 bytes of zeros that `export` writes is a hole. Holes in a real file are read as
  zeros, which takes time for their length.
- On a disk that ignores case, names that differ only in case stop an export. If one was just
  renamed to the other, running it again finishes the job, unless it's a folder with skipped items.
- Exports to one folder wait for each other, and an import of it waits for them.
- A script or a stream is read about 4 MB ahead, so a mistake that comes down a slow pipe is reported
  only once that much has come, or the pipe has ended. A line typed at a terminal is run at once.
- Snapshots can't be deleted, and a volume's file never shrinks.
- Commands that change a volume wait for each other, and those that read it wait for nobody.
- Checksums and digests catch accidents. A stream isn't signed, and a volume is trusted not to be forged.
