# Reviews

All six bugs below have been fixed. The owner has answered two of the questions: skipped items stay
in their old folder, and a folder of nothing but skipped items doesn't stop a rename. The rest are open.

## 2027-01-09: the built program at 36d6c67

### What I tried
- About 4,700 random journeys of nine days on a real disk, in both directions and with and without
  `--skip`. They had swaps, hard links, odd names, and exports that were killed and run again. The
  two folders always ended the same, and moves sent no contents.
- 200,000 files, 66,000 hard links, a file of 2^56 bytes, odd patterns, times and scripts, a stream
  cut at every byte, a damaged volume, links to the volume, piping `carry` into itself, and several
  commands at once.
- Changing a folder while `import` reads it, which found bugs 1 and 2.
- Not tried: a user without root's rights, a disk that ignores case, a full disk or a power cut.

### Bugs, worst first

**1. `import` silently drops a folder that's renamed while it runs.** `strace` only holds it still:

```sh
carry init v && mkdir -p a/first a/pkg && echo data > a/pkg/f
carry import v a && carry snapshot v 1
strace -f -o /dev/null -P first -e inject=newfstatat:delay_exit=1000000 carry import v a &
sleep 0.5; mv a/pkg a/renamed; wait $!; echo $?; carry list v
```

- Right: a tree with `pkg/f` or `renamed/f`, or else exit code 2 and no change. NOTES.md says that a
  file that changes under `import` stops it, and renaming a plain file at that moment does.
- Seen: exit code 0, no message, and a tree with only `first`. With 200,000 files in `a/big` and no
  `strace`, one `mv` after 0.1 s did this five times out of five. `export --skip .env` then deleted
  the other machine's `pkg`, with its `.env`. The next day's stream carried all of the folder's 1 MB
  again, though it had only been renamed (rule 12).
- A file that's moved into a folder that `import` has already passed is dropped in the same way.

**2. If a folder is removed while `import` runs, the items after it are put inside it.**

```sh
carry init v && mkdir -p a/build a/docs a/pkg && touch a/pkg/__init__.py
carry import v a && carry snapshot v 1
strace -f -o /dev/null -P build -e inject=newfstatat:delay_exit=1000000 carry import v a &
sleep 0.5; rmdir a/build; wait $!; echo $?; carry list v
```

- Right: `docs` and `pkg` stay at the top, or else exit code 2 and no change. Nobody moved them.
- Seen: exit code 0, and the tree has `build/docs`, `build/pkg` and `build/pkg/__init__.py`. With no
  `strace`, and a loop that removes and remakes `build`, 32 of 2,563 imports gave that tree.
- If a later file has bytes, the import stops with exit code 2, but names a path that never existed,
  such as `a/build/pkg/f`. A folder that's skipped didn't cause this.

**3. `export` resets the mode of a file that was moved and then edited.** These are the two imports
that README.md recommends:

```sh
carry init v && mkdir -p a/bin && echo one > a/bin/run && echo k > a/bin/key
carry import v a && carry snapshot v 1 && carry export v far
chmod 755 far/bin/run && chmod 600 far/bin/key
mv a/bin a/tools && carry import v a
echo two >> a/tools/run && echo two >> a/tools/key && carry import v a --discard
carry export v far --from 1 && ls -l far/tools
```

- Right: 755 and 600. Both files keep their numbers. NOTES.md says that a moved file keeps its mode,
  and README.md that a rewritten one does. Either change alone keeps it.
- Seen: exit code 0, and both are 644. The script no longer runs, and anyone can read the key.
- A file that's only moved loses its mode too, if it takes a folder's name (`rmdir d; mv run d`) and
  the export is killed just before its rename and run again.

### For the owner to decide
I saw each of these. They follow the notes, or the notes leave them open, but they could hurt.
- **Should a renamed folder take its skipped items along?** After `mv p q`, `export --skip '.*'`
  deleted `p/.git` and `p/.env` with no message. This is the open question in NOTES.md.
- **Should a wrong `--from` be noticed?** With the folder at snapshot 1, `export --from 2` exits with
  0 and leaves the files that changed between 1 and 2 stale. With a mistyped FOLDER, it exits with 0
  and makes a folder of just the changed files. Only streams are checked against their start.
- **Whose mode wins when a file moves onto another's name?** Today it's the name's. Two swapped files
  trade modes, and a file of mode 600 that's moved over one of 644 becomes 644. A renamed folder of
  mode 700 becomes 755.
- **Should good bytes mend a damaged block?** With one of a file's blocks damaged, `import` and `put`
  of the sound file both exit with 0 and mend nothing. `send` still fails on it.
- **Should a folder of nothing but build products stop a rename?** With `--skip '*.o'`, the other
  machine's own `p/obj/x.o` gets the rename of `p` refused, because of `obj`.
- **Should `export` part a hard link of your own?** If you link `g` to `f`, and the later tree adds
  `g` as a copy of `f`, they stay linked. NOTES.md says that wrong hard links are mended.
- **Should any export clear a killed one's temporary files?** If the tree changes before you run it
  again, `.carry-…` files stay for good, and an import takes them for your own.
- **Should `send` replace a file that isn't a stream?** A slip in STREAM overwrote a text file.
- **Should `import` pass over holes?** An empty sparse file of 20 GB takes 24 s, on every import.

## 2027-01-09, a second look: the built program at 004a070

### What I tried
The program is the same as in the review above, so I went where that one didn't.
- Changing a folder while `export` runs: 24 kinds of change at each of 37 moments, and then by hand.
  That found bugs 1 and 2. No bytes that I saved were lost, except in the first question below.
- Changing skipped items while `import` runs, which found bug 3.
- About 60,000 streams and exports between random pairs of snapshots, some from volumes that were
  filled separately. In most of them the folder had work of my own. It was always kept, and a
  refusal changed nothing.
- About 11,000 runs in which `strace` made a system call fail, as on a full or failing disk, over
  the nine commands that write. A volume was always in its old state or its new one, and running an
  export again finished it. At worst a file got a narrower mode, with a warning.
- Unreadable and read-only files and folders, still as root but with its capabilities dropped.
- 1.3 million lines of random scripts against a model, with 1 to 7 for `STET_CORES`. A file of 5 GB,
  a million files in one folder, some 1,600 odd characters in names, signals, closed and full
  standard streams, a terminal, and `put` of the volume into itself.
- Not tried: a second user, a disk that ignores case, a real FAT stick or a power cut.

### Bugs, worst first
All three need a change to the folder while a command runs. `video` only makes the export last.

**1. `export` undoes a `chmod` that's made while it runs.**

```sh
carry init v && mkdir a && echo k > a/key
carry import v a && carry snapshot v 1 && carry export v far
echo more >> a/key && head -c 1G /dev/urandom > a/video && carry import v a
carry export v far --from 1 &
sleep 0.2; chmod 600 far/key; wait $!; echo $?; stat -c %a far/key
```

- Right: 600, or else exit code 2 with the file left alone. README.md says that a rewritten file
  keeps its mode, and NOTES.md that a file that changes while `export` is using it stops the command.
- Seen: exit code 0, no message, and 644, five times out of five. Anyone can read the key again. The
  `chmod` came while `video` was still being written, and not in the instant that README.md warns of.

**2. If you save a file while `export` is giving it another name, that name gets your bytes.**

```sh
carry init v && mkdir a && echo v1 > a/doc
carry import v a && carry snapshot v 1 && carry export v far
ln a/doc a/doc-v1 && head -c 1G /dev/urandom > a/video && carry import v a
carry export v far --from 1 &
sleep 0.2; sed -i s/v1/draft/ far/doc; wait $!; echo $?; cat far/doc-v1
```

- Right: exit code 2, by the same line of NOTES.md, or else `v1` (rule 11). The same `sed` before the
  export gets it refused, and after the export it leaves `doc-v1` as `v1`.
- Seen: exit code 0, no message, and `draft`, five times out of five. `export` made a path with bytes
  that neither tree has, and no file in the folder has `v1`. The volume still does.

**3. Changing a skipped item can stop an `import` of a deep folder.** It's rare, and loses nothing.

```sh
carry init v && mkdir -p a/p/$(printf 'd/%.0s' $(seq 70)) a/p/z
(for i in $(seq 2000); do touch a/p/x.o; rm a/p/x.o; done) &
for i in $(seq 100); do carry import v a --skip '*.o'; done; wait
```

- Right: every import succeeds. Only `x.o` changes, and rule 15, which the ticket says must hold, is
  that adding or removing skipped items never changes what `import` gives.
- Seen: 21 of the 100 stopped with `carry: "p": it's busy`, and the exit code for that is 2. It takes
  64 levels below `p`. With 63, none of 200 imports failed.

### For the owner to decide
I saw each of these too, and none is in the list above.
- **Should `export` keep a file that's saved just as it's replaced?** README.md names this gap. With
  the rename held for a second by `strace`, a line that I added was lost, with exit code 0.
- **Should `export` rename what was only moved?** It writes it all again, so the files get new times
  and need room twice over. A renamed folder of a million files took 52 s to export, and 2 s to receive.
- **Should one edit stop a renamed folder from being recognized?** With one file edited in that
  folder, `import` moved each file by itself. The stream had a million operations and 21 MB, for 6
  bytes of contents. README.md warns only that the edited file is sent in full.
- **Should a volume that's cut short still give up its older snapshots?** With just its last byte
  gone, even `list -s` of a snapshot whose blocks are all there is refused.
- **Should a path that was once skipped count as your own work?** After one export skipped a change
  to `notes.o`, an export of its next change without `--skip` was refused. I had never touched it.
