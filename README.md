# Carry Only the Changes

`carry` keeps a second machine's simulated volume current by way of a memory stick. It compares two
snapshots, skipping the tree blocks that they share, and writes a stream of creations, moves, links
and changed ranges for the other side to replay. A volume is one ordinary file.

## Try it

Build it with `stet build -o tmp/carry`, and put it on your PATH. Then, in an empty folder:

```sh
carry init home
carry edit home <<'END'
mkdir src
create src/old.c "int version = 1;\n"
create src/new.c "int version = 2;\n"
END
carry snapshot home monday
carry send home monday stick        # the first stream carries everything

carry init away
carry receive away stick

carry edit home <<'END'
move src/old.c t                    # swap the two files
move src/new.c src/old.c
move t src/new.c
write src/new.c 14 3
END
carry snapshot home tuesday
carry send home tuesday stick --from monday
carry show stick
carry receive away stick
carry cat away src/new.c
```

`show` prints what travelled, which includes just one byte of contents:

```text
# from monday (cb4cf937f606428d) to tuesday (e3daed8489205e6c)
move src/old.c .carry-1
move src/new.c src/old.c
move .carry-1 src/new.c
write src/new.c 14 3
```

## Commands

| Command | What it does |
|-|-|
| `init VOLUME` | Creates an empty volume |
| `edit VOLUME [SCRIPT]` | Runs a script, or standard input, on the working tree: all of it or none |
| `put VOLUME PATH [FILE]` | Gives a file the bytes of a real one, or of standard input |
| `list VOLUME [-s SNAPSHOT]` | Lists each name's number, kind, size and path. Hard links share a number |
| `cat VOLUME PATH [-s SNAPSHOT]` | Prints a file, or a symbolic link's target |
| `snapshot VOLUME NAME` | Freezes the working tree |
| `snapshots VOLUME` | Lists the snapshots, each with the start of its digest |
| `restore VOLUME NAME [--discard]` | Makes the working tree match a snapshot |
| `send VOLUME SNAPSHOT STREAM [--from NAME]` | Writes a stream, and reports its size and the blocks it read |
| `show STREAM` | Prints a stream as a script |
| `receive VOLUME STREAM [--onto NAME] [--as NAME]` | Replays a stream on the working tree, or on a snapshot, and keeps the result as a snapshot |

A STREAM may be `-`. The exit code is 1 for a refusal or for damage, and 2 for a wrong command line
or a real file that can't be read or written.

A script has one operation on each line: `mkdir PATH`, `create PATH [TEXT]`, `symlink PATH [TARGET]`,
`move FROM TO`, `link EXISTING NEW`, `remove PATH`, `write PATH OFFSET TEXT`,
`zero PATH OFFSET COUNT` or `resize PATH SIZE`. A word in double quotes may hold spaces, `\n`, `\t`,
`\"`, `\\` and `\xNN`, and `#` starts a comment.

## How it works

- A snapshot is a copy-on-write tree (src/tree.stet), keyed by files' ids and not their paths
  (src/layout.stet). Its shape depends only on its keys, so the same snapshot has the same SHA-256
  digest on every machine. A stream names the digests of its start and its end.
- src/compare.stet goes down two trees a level at a time, and opens only blocks that one of them lacks.
- src/plan.stet orders the moves. When those that are left wait for each other in a circle, it parks
  one under a temporary name.
- Operations are applied in batches. Following their paths (src/look_ahead.stet), patching blocks
  (src/contents.stet) and rewriting the tree (src/updating.stet) are each cut into jobs for all
  cores. A job hashes its blocks side by side, where that's quicker (src/digests.stet).

## How fast it is

These times are for a volume of 200,000 files and 1 GB, on four cores with AVX-512, with the volume
in the system's cache. A day's changes are scattered over the whole volume.

| | `edit` | `send` | `receive` | Peak memory |
|-|-|-|-|-|
| The whole volume | 2.5 s, and 0.4 s to `put` 200 MB | 2.1 s | 2.4 s | 120 MB |
| A day of 1,000 changes | 46 ms | 40 ms | 44 ms | 26 MB |
| A day of 30,000 changes | 0.55 s | 0.28 s | 0.42 s | 103 MB |

A tiny command takes 3 to 6 ms. `STET_CORES` limits the number of cores. To time a build:

```sh
python3 bench/make_load.py tmp/load
python3 bench/time_load.py tmp/carry tmp/load tmp/work
```

## How sure it is

Proved:
- Replaying writes nothing, and is refused, unless the tree that the stream was offered to has the
  digest that the stream starts from. `receive` replaces no working tree that has another digest.
- The ranges found for a block cover every byte that differs, and each begins and ends with one.
- No bytes can crash the code that reads a stream's frames, header and operations. That applying
  those operations can't is only tested.
- A change is committed only after the volume's file has been synced.

Checked on every call, with a proof that the check isn't skipped:
- `receive` keeps a result only if it has the digest that the sender promised.
- The function that reads blocks of contents returns them only if hashing them gave their digests.
  That the vector code for this computes SHA-256 is only tested.

Only tested:
- A replay gives the same names, links and bytes as a plain model, on random histories. The order of
  moves is also tried between all pairs of small trees, with temporary names only when it's stuck.
- Moving, linking and removing send no contents.
- Equal trees have equal digests, and different ones don't. Damaged tree blocks are reported.
- The fast code agrees with plain versions of the tree's format, the comparison, the changed ranges
  and the reading of quoted words. On 20 days of a small load, every stream, report and digest is the
  one that the program gave before it was tuned.
- The comparison reads no shared block below the two roots, and a small change to 200,000 files
  stays small to send and to store.
- A refused or damaged stream leaves the volume's file as it was. A kill, a power cut or a failing
  disk leaves the old state or the new one, and commands that run at once take turns.
