// These tests run the real main on a simulated machine.
import file_details
import io { Folder }
import random
import server/scenarios {
  check_all_or_nothing, check_concurrent, read_file_bytes, run_command, write_file,
}
import ./end_to_end/tool { carry, seen, with_tool }
import ./end_to_end/two_days { create_home, monday, prepare_journey, stick }
import ./meddling { Change, at_each_moment, make, on_machine, random_changes }
import ./model { Model, Seen }
import ./real_folders { seen_at, write_folder }

// The commands that change `away`, and one that reads it.
table OnAway | arguments: Str {
  receive    | "receive away stick"
  again      | "receive away everything --onto-empty --as again"
  script     | "edit away script"
  put        | "put away plan script"
  snapshot   | "snapshot away another"
  restore    | "restore away monday"
  folder     | "import away work --discard"
  list       | "list away"
}

// Prepares the journey, and the real files that those commands read.
fn prepare_away() {
  write_file("script", "move docs papers\nwrite plan 0 ONE")
  write_file("work/plan", "one\nthree\n")
  prepare_journey()
}

const away_state: List<Text> = ["list away", "snapshots away", "cat away plan"]

test "a kill, a power cut or a failing disk leaves the old state or the new one" with scenarios {
  set_time_limit(120s)
  command = each(OnAway.receive, :again, :script, :snapshot, :folder)
  with_tool(() => {
    prepare_away()
    check_all_or_nothing(command.arguments, reads: away_state)
  })
}

test "so does one during a change that's large enough to be synced early" with scenarios {
  set_time_limit(120s)
  with_tool(() => {
    create_home()
    write_file("large", "0123456789".repeat(27_000))
    check_all_or_nothing("put home plan large", reads: ["list home", "cat home plan"])
  })
}

test "so does one while a volume is created or a stream is sent" with scenarios {
  set_time_limit(120s)
  (command, read) = each(("init new", "snapshots new"), ("send home monday stick", "show stick"))
  with_tool(() => {
    prepare_journey()
    check_all_or_nothing(command, reads: [read])
  })
}

test "two commands at once act as if one ran after the other" (first: OnAway, second: OnAway)
    with scenarios {
  set_time_limit(120s)
  with_tool(() => {
    prepare_away()
    check_concurrent(first.arguments, second.arguments, reads: away_state)
  })
}

test "damage to a volume is reported, and never sent" (position: u16, flip: u8) with scenarios {
  with_tool(() => {
    prepare_journey()
    sound = stick()
    var volume = read_file_bytes("home") else panic("the journey has been prepared")
    volume[8192 + Int(position) % (volume.size - 8192)] ^= flip
    write_file("home", volume)

    result = run_command("send home tuesday stick --from monday")
    expect stick() == sound
    if result.exit_code != 0 {
      expect result.exit_code == 1
        and result.stderr.starts_with("carry: the volume is damaged: the block at")
    }
  })
}

// It edits, moves, links and removes, and each kind of item takes another's place.
const upheaval = """
  write plan 0 ONE
  move docs papers
  symlink docs papers
  remove latest
  mkdir latest
  link "to do" latest/list
  create latest/new text
  remove cache
  """

// Leaves `home` at tuesday, which is in the folder `later`, and the folder `out` at monday.
fn prepare_export() {
  _ = carry("init home")
  _ = carry("edit home", "{monday}\nmkdir cache")
  _ = carry("snapshot home monday")
  _ = carry("edit home", upheaval)
  _ = carry("snapshot home tuesday")
  _ = carry("export home out -s monday")
  _ = carry("export home later")
  for path in ["out/mine", "later/mine"] { write_file(path, "built here") }
}

test "after a kill, a power cut or a full disk, files are whole and the export finishes"
    with scenarios {
  set_time_limit(120s)
  is_built = each(false, true)
  command = "export home out --from monday{if is_built { " --skip build" } else { "" }}"
  with_tool(() => {
    prepare_export()
    if is_built {
      for top in ["out", "later"] { write_file("{top}/cache/build/deep/log", "built here") }
    }

    (before, after) = (seen("out"), seen("later"))
    result = simulate(() => run_command(command))
    expect result.exit_code is 0 | 2 | 137
    if result.exit_code == 0 { expect seen("out") == after }
    for each in seen("out") {
      expect each.path.starts_with(".carry-") or (before + after).any(other => {
        (other.path, other.kind, other.bytes) == (each.path, each.kind, each.bytes)
      })
    }

    _ = carry(command)
    expect seen("out") == after
  })
}

test "an export takes turns with another, and with an import of its folder" with scenarios {
  set_time_limit(120s)
  other = each("export home out -s monday --from tuesday", "import v out")
  with_tool(() => {
    prepare_export()
    _ = carry("init v")
    check_concurrent("export home out --from monday", other, reads: [
      "list v",
      "import v out --discard",
      "list v",
    ])
  })
}

fn imported() -> List<Seen> {
  on_machine(() => {
    var volume = volumes.open("v") catch e { panic("it's sound") }
    model.seen_in(edit volume.forest, volume.head.working) catch e { panic("it's sound") }
  })
}

// Imports a folder with these files, and makes the change at each moment of that. It has to give
// the files from before or after the change. If they differ, it may stop instead.
fn import_while(start: Model, meddle: concurrent fn(Folder) fails io.Error) {
  _ = carry("init v")
  empty = read_file_bytes("v") else panic("it was just created")
  at_each_moment(
    "import v a --skip *.o",
    () => {
      write_file("v", empty)
      write_folder("a", start)
    },
    () => meddle(Folder.open_to_edit("a")),
    result => {
      (before, after) = (without_objects(start.seen()), without_objects(seen("a")))
      if result.exit_code == 0 {
        expect [before, after].has(imported())
        return
      }

      expect before != after and result.exit_code == 2 and read_file_bytes("v") == empty
      expect result.stderr.starts_with(`carry: "a": `)
        or (before + after).any(each => result.stderr.starts_with("carry: \"a/{each.path}\": "))
    },
  )
}

fn without_objects(items: [Seen]) -> List<Seen> {
  items
    .filter(each => not each.path.contains(".o"))
    .map(each => Seen { ..each, links: each.links.filter(path => not path.contains(".o")) })
}

test "an import notices a folder that's renamed or removed, or a file that moves back"
    with scenarios {
  set_time_limit(120s)
  start = Model {}.after_script("mkdir build\nmkdir docs\nmkdir pkg\ncreate pkg/f")
  change = each(0..3)
  with_tool(() => import_while(start, folder => match change {
    0 => folder.rename("pkg", "renamed")
    1 => folder.rename("pkg/f", "docs/f")
    else => folder.remove("build")
  }))
}

// Empty files and links of one size are the ones that reading tells least about.
const sample = """
  mkdir a
  create a/empty
  symlink a/link 1
  mkdir b
  mkdir c
  mkdir c/d
  create c/d/file text
  create c/empty
  symlink c/link 2
  link c/d/file same
  """

test "whatever I do during an import, it gives the tree from before or after, or stops" (seed: u64)
    with scenarios {
  set_time_limit(120s)
  var rng = random.new(seed)
  start = Model {}.after_script(sample)
  changes = random_changes(start, edit rng, 1 + rng.below(3))
  with_tool(() => import_while(start, folder => for change in changes { make(folder, change) }))
}

test "an import notices a file or a link that's replaced, or that gains a name" with scenarios {
  set_time_limit(120s)
  change = each(
    Change.rename("c/empty", "a/empty"),
    :rename("c/link", "a/link"),
    :link("a/empty", "c/d/alias"),
  )
  with_tool(() => import_while(Model {}.after_script(sample), folder => make(folder, change)))
}

test "an import never blames a path that was made in a folder after that had moved" with scenarios {
  set_time_limit(120s)
  with_tool(() => import_while(Model {}.after_script(sample), folder => {
    folder.rename("c/d", "moved")
    folder.make_folders("moved/new")
  }))
}

test "changing skipped items never stops an import" with scenarios {
  set_time_limit(120s)
  start = Model {}.after_script("{sample}\nmkdir b/x.o\ncreate c/x.o text\nlink c/empty c/y.o")
  changes: List<Change> = [
    :remove("b/x.o"),
    :rename("c/x.o", "a/x.o"),
    :append("a/x.o"),
    :remove("c/y.o"),
    :link("a/empty", "c/d/y.o"),
    :mkdir("x.o"),
  ]
  with_tool(() => import_while(start, folder => for change in changes { make(folder, change) }))
}

const far_start = """
  mkdir bin
  create bin/run one
  create doc v1
  create key k
  create pair 1
  link pair twin
  """

const far_change = """
  move bin tools
  link doc doc-v1
  link doc tools/doc
  write key 1 more
  write pair 0 2
  create video text
  """

// A rename or a removal takes this many file operations. Nothing can look at a file during them.
const instant = 2

// Makes the change at each moment of an export. `is_right` gets the folder and the exit code, and
// has to accept them, except when the change came in one of so many `instants`.
fn export_while(
  meddle: concurrent fn(Folder) fails io.Error,
  is_right: fn(Folder, Int) -> Bool fails io.Error,
  instants: Size = 1,
) {
  _ = carry("init v")
  _ = carry("edit v", far_start)
  _ = carry("snapshot v 1")
  _ = carry("edit v", far_change)
  start = Model {}.after_script(far_start)
  var verdicts = List<Bool>()
  at_each_moment(
    "export v far --from 1",
    () => write_folder("far", start),
    () => meddle(Folder.open_to_edit("far")),
    result => {
      expect not seen("far").any(each => each.path.contains(".carry-"))
      verdicts.push(on_machine(() => is_right(Folder.open_to_read("far"), result.exit_code)))
    },
  )

  gaps = verdicts.split_where(each => each).filter(gap => not gap.is_empty())
  expect gaps.size <= instants and gaps.all(gap => gap.size <= instant)
}

test "a mode or an owner that I give a file during an export is kept" with scenarios {
  set_time_limit(120s)
  (was, now) = each(("key", "key"), ("bin/run", "tools/run"), ("twin", "twin"))
  (mode, user, group) = each((0o600, 0, 0), (0o4644, 0, 0), (0o644, 7, 0), (0o644, 0, 7))
  with_tool(
    () => export_while(
      folder => {
        file_details.set_metadata(
          folder,
          if folder.exists(was) { was } else { now },
          mode,
          user: user,
          group: group,
        )
      },
      (folder, exit_code) => {
        expect exit_code is 0 | 2
        details = file_details.metadata_in(folder, if exit_code == 0 { now } else { was })
        (details?.mode, details?.user, details?.group) == (mode, user, group)
      },
    )
  )
}

test "a new hard link doesn't get a draft that I save during the export" with scenarios {
  set_time_limit(120s)
  with_tool(
    () => export_while(
      folder => folder.save("doc", "draft"),
      (folder, exit_code) => {
        folder.read_text("doc") == "draft"
          and (exit_code != 0 or folder.read_text("doc-v1") == "v1")
      },
    )
  )
}

// Writes over a file or replaces it. The draft lists the paths that it's then at.
fn save_draft(folder: Folder, path: Str, is_in_place: Bool) {
  if not is_in_place { return folder.save(path, "draft {path}") }

  links = seen_at("far").first_where(each => each.path == path)?.links else panic("it's there")
  folder.open_to_write(path).write_at(0, "draft {links.join(" ")}")
}

test "whatever I save during an export is kept, and what it writes has the tree's bytes"
    with scenarios {
  set_time_limit(120s)
  (path, is_in_place) = (each("doc", "key", "pair", "twin", "bin/run"), each(false, true))
  before = Model {}.after_script(far_start)
  trees = before.seen() + before.after_script(far_change).seen()
  with_tool(
    () => export_while(
      folder => save_draft(
        folder,
        if folder.exists(path) { path } else { "tools/run" },
        is_in_place,
      ),
      (_, exit_code) => {
        expect exit_code is 0 | 1 | 2
        items = seen_at("far")
        items.any(item => item.bytes.starts_with("draft")) and items.all(item => {
          item.bytes.split(' ').has(item.path)
            or trees.any(other => (other.path, other.bytes) == (item.path, item.bytes))
        })
      },
      // Each of the two new names of `doc`, and each name of `pair`, is renamed by itself.
      instants: 2,
    )
  )
}
