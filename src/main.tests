// These tests run the real main on a simulated machine.
import file_details
import io { Folder }
import random
import server/scenarios {
  CommandResult, check_all_or_nothing, check_concurrent, read_file, read_file_bytes, run_command,
  write_file,
}
import ./end_to_end/tool { carry, refusal, refused, seen, with_tool }
import ./end_to_end/two_days { create_home, monday, prepare_journey, stick }
import ./meddling { Change, at_each_moment, make, on_machine, random_changes }
import ./model { Model, Seen }
import ./real_folders { seen_at, write_folder }

// The real folders `one` and `two`, of which the second is the first after a day's work.
fn write_real_folders() {
  for (path, text) in [
    ("one/doc/x", "x-ray\n"),
    ("one/doc/y", "yoke\n"),
    ("one/notes", "hello\n"),
    ("one/src/a.c", "alpha\n"),
    ("one/src/b.c", "beta\n"),
    ("two/manual/x", "x-ray\n"),
    ("two/manual/y", "yoke\n"),
    ("two/new", "n\n"),
    ("two/notes", "hello!\n"),
    ("two/src/a.c", "beta\n"),
    ("two/src/b.c", "alpha\n"),
  ] {
    write_file(path, text)
  }
}

// Creates the volume `v`, whose snapshot `mon` has `one` and whose working tree has `two`.
fn import_real_folders() {
  write_real_folders()
  for arguments in ["init v", "import v one", "snapshot v mon", "import v two"] {
    expect run_command(arguments) == CommandResult {}
  }
}

test "an import works out what was moved, edited and added" with scenarios {
  with_tool(() => {
    import_real_folders()
    expect carry("list v") == """
      #1 folder 2 manual
      #2 file 6 manual/x
      #3 file 5 manual/y
      #8 file 2 new
      #4 file 7 notes
      #5 folder 2 src
      #7 file 5 src/a.c
      #6 file 6 src/b.c

      """
  })
}

test "an import needs --discard only to change work that's in no snapshot" with scenarios {
  with_tool(() => {
    write_real_folders()
    _ = carry("init v")
    _ = carry("import v two")
    _ = carry("import v two")
    expect refused("v", "import v one")
      == "carry: the working tree is in no snapshot: take one, or pass --discard\n"

    _ = carry("import v one --discard")
    expect carry("cat v notes") == "hello\n"
  })
}

test "an import refuses the volume's own file, and reports a missing folder" with scenarios {
  with_tool(() => {
    _ = carry("init v")
    expect refused("v", "import v .") == "carry: v: it's the volume's own file\n"
    expect run_command("import v one") == refusal(`"one": no such file or folder`, 2)
    write_file("file", "text")
    expect run_command("import v file").exit_code == 2
  })
}

// The folders `w` and `x` differ only in their build products.
fn write_built_folders() {
  for top in ["w", "x"] {
    for (path, text) in [
      ("a.c", "int a;\n"),
      ("lib/b.c", "int b;\n"),
      ("lib/b.out", "o\n"),
      ("rebuild", "r\n"),
    ] {
      write_file("{top}/{path}", text)
    }
  }

  for (path, text) in [
    ("w/a.o", "obj\n"),
    ("w/build/log", "log\n"),
    ("w/lib/build", "script\n"),
    ("w/out/b.o", "obj b\n"),
    ("x/.o", "dot\n"),
    ("x/build/deep/c.c", "int c;\n"),
    ("x/out/c.o/d", "d\n"),
  ] {
    write_file(path, text)
  }
}

const sources = """
  #1 file 7 a.c
  #2 folder 2 lib
  #3 file 7 lib/b.c
  #4 file 2 lib/b.out
  #5 folder 0 out
  #6 file 2 rebuild

  """

test "an import leaves out what's skipped, and doesn't remember to" with scenarios {
  with_tool(() => {
    write_built_folders()
    _ = carry("init v")
    for top in ["w", "x"] {
      expect run_command("import v {top} --skip build --skip *.o") == CommandResult {}
      expect carry("list v") == sources
    }

    expect run_command("import v w --discard") == CommandResult {}
    expect carry("cat v build/log") == "log\n"

    // What the working tree already has goes like anything else, so it has to be asked for.
    expect refused("v", "import v w --skip build --skip *.o").contains("--discard")
    _ = carry("import v w --skip build --skip *.o --discard")
    expect carry("list v") == sources
  })
}

test "an export passes over what's skipped, in the tree and in the folder" with scenarios {
  with_tool(() => {
    write_built_folders()
    write_file("far/a.o", "my obj\n")
    _ = carry("init v")
    _ = carry("import v w")
    expect refused("v", "export v far").contains("a.o")
    expect run_command("export v far --skip *.o") == CommandResult {}
    expect seen("far").filter(each => each.path != "a.o")
      == seen("w").filter(each => not each.path.ends_with(".o"))
    expect read_file("far/a.o") == "my obj\n"
  })
}

test "a package that's renamed leaves its build products behind, and the volume among them"
    with scenarios {
  with_tool(() => {
    write_file("far/pkg/__pycache__/a.pyc", "built")
    inside = "far/pkg/__pycache__/v"
    for volume in ["v", inside] {
      _ = carry("init {volume}")
      _ = carry("edit {volume}", "mkdir pkg\ncreate pkg/a.py text")
      _ = carry("snapshot {volume} mon")
      _ = carry("edit {volume}", "move pkg renamed")
    }

    before = seen("far")
    expect refused("v", "export v far --from mon").contains("pkg/__pycache__")
    expect seen("far") == before

    _ = carry("export {inside} far --from mon --skip __pycache__")
    expect seen("far").filter(each => not each.path.starts_with("renamed")) == before
    expect read_file("far/renamed/a.py") == "text"
  })
}

test "an export leaves my skipped files in their folder, or is refused if it needs the place"
    with scenarios {
  with_tool(() => {
    for top in ["one", "far", "blocked"] {
      write_file("{top}/app/main.py", "print(1)\n")
      write_file("{top}/lib/x", "x\n")
    }

    for (path, text) in [
      ("two/service/main.py", "print(1)\n"),
      ("two/lib", "library\n"),
      ("far/app/.env", "KEY=1\n"),
      ("far/app/obj/a.o", "obj\n"),
      ("blocked/lib/.env", "KEY=2\n"),
    ] {
      write_file(path, text)
    }

    for arguments in ["init v", "import v one", "snapshot v one", "import v two"] {
      expect run_command(arguments) == CommandResult {}
    }

    before = seen("blocked")
    expect run_command("export v blocked --from one --skip .env")
      == refusal("lib: it holds skipped items, so a file or a link can't take its place")
    expect seen("blocked") == before

    expect run_command("export v far --from one --skip .env --skip *.o")
      == CommandResult { stderr: "carry: app: kept, since it holds skipped items\n" }
    expect run_command("import v far --discard") == CommandResult {}
    expect carry("list v") == """
      #6 folder 2 app
      #7 file 6 app/.env
      #8 folder 1 app/obj
      #9 file 4 app/obj/a.o
      #5 file 8 lib
      #1 folder 1 service
      #2 file 9 service/main.py

      """
  })
}

test "a pattern isn't tried on FOLDER, and may match the volume or begin with a dash"
    with scenarios {
  with_tool(() => {
    write_file("work/plan", "one\nthree\n")
    write_file("work/-x", "built")
    _ = carry("init work/work")
    _ = carry("import work/work work --skip work --skip -x")
    expect carry("list work/work") == "#1 file 10 plan\n"
  })
}

test "an empty pattern, or one with a slash, is a wrong command line" with scenarios {
  command = each("import", "export")
  option = each("--skip lib/build", "--skip build/", "--skip=", "--skip a --skip /")
  with_tool(() => {
    write_file("work/plan", "text")
    _ = carry("init v")
    result = run_command("{command} v work {option}")
    expect result.exit_code == 2 and result.stderr.contains("can't be empty, or have a slash")
    expect carry("list v") == ""
  })
}

test "an export refuses my own work, and brings a folder up to date" with scenarios {
  with_tool(() => {
    import_real_folders()
    volume = read_file_bytes("v")
    expect run_command("export v two -s mon")
      == refusal("notes: neither tree has it like this, so the export would touch your own work")
    expect run_command("export v one --from tue") == refusal("there's no snapshot named tue")
    expect run_command("export v one/notes").exit_code == 2

    expect run_command("export v one --from mon") == CommandResult {}
    expect run_command("export v new/three") == CommandResult {}
    expect read_file("one/src/a.c") == "beta\n" and read_file("new/three/manual/y") == "yoke\n"
    expect read_file_bytes("v") == volume

    // The working tree is in no snapshot, so these would be refused if they changed it.
    expect run_command("import v one") == CommandResult {}
    expect run_command("import v new/three") == CommandResult {}
  })
}

// The commands that change `away`, and one that reads it.
table OnAway | arguments: Str {
  receive    | "receive away stick"
  again      | "receive away everything --onto-empty --as again"
  script     | "edit away script"
  put        | "put away plan script"
  snapshot   | "snapshot away another"
  restore    | "restore away monday"
  folder     | "import away work --discard"
  list       | "list away"
}

// Prepares the journey, and the real files that those commands read.
fn prepare_away() {
  write_file("script", "move docs papers\nwrite plan 0 ONE")
  write_file("work/plan", "one\nthree\n")
  prepare_journey()
}

const away_state: List<Text> = ["list away", "snapshots away", "cat away plan"]

test "a kill, a power cut or a failing disk leaves the old state or the new one" with scenarios {
  set_time_limit(120s)
  command = each(OnAway.receive, :again, :script, :snapshot, :folder)
  with_tool(() => {
    prepare_away()
    check_all_or_nothing(command.arguments, reads: away_state)
  })
}

test "so does one during a change that's large enough to be synced early" with scenarios {
  set_time_limit(120s)
  with_tool(() => {
    create_home()
    write_file("large", "0123456789".repeat(27_000))
    check_all_or_nothing("put home plan large", reads: ["list home", "cat home plan"])
  })
}

test "so does one while a volume is created or a stream is sent" with scenarios {
  set_time_limit(120s)
  (command, read) = each(("init new", "snapshots new"), ("send home monday stick", "show stick"))
  with_tool(() => {
    prepare_journey()
    check_all_or_nothing(command, reads: [read])
  })
}

test "two commands at once act as if one ran after the other" (first: OnAway, second: OnAway)
    with scenarios {
  set_time_limit(120s)
  with_tool(() => {
    prepare_away()
    check_concurrent(first.arguments, second.arguments, reads: away_state)
  })
}

test "damage to a volume is reported, and never sent" (position: u16, flip: u8) with scenarios {
  with_tool(() => {
    prepare_journey()
    sound = stick()
    var volume = read_file_bytes("home") else panic("the journey has been prepared")
    volume[8192 + Int(position) % (volume.size - 8192)] ^= flip
    write_file("home", volume)

    result = run_command("send home tuesday stick --from monday")
    expect stick() == sound
    if result.exit_code != 0 {
      expect result.exit_code == 1
        and result.stderr.starts_with("carry: the volume is damaged: the block at")
    }
  })
}

// It edits, moves, links and removes, and each kind of item takes another's place.
const upheaval = """
  write plan 0 ONE
  move docs papers
  symlink docs papers
  remove latest
  mkdir latest
  link "to do" latest/list
  create latest/new text
  remove cache
  """

// Leaves `home` at tuesday, which is in the folder `later`, and the folder `out` at monday.
fn prepare_export() {
  _ = carry("init home")
  _ = carry("edit home", "{monday}\nmkdir cache")
  _ = carry("snapshot home monday")
  _ = carry("edit home", upheaval)
  _ = carry("snapshot home tuesday")
  _ = carry("export home out -s monday")
  _ = carry("export home later")
  for path in ["out/mine", "later/mine"] { write_file(path, "built here") }
}

test "after a kill, a power cut or a full disk, files are whole and the export finishes"
    with scenarios {
  set_time_limit(120s)
  is_built = each(false, true)
  command = "export home out --from monday{if is_built { " --skip build" } else { "" }}"
  with_tool(() => {
    prepare_export()
    if is_built {
      for top in ["out", "later"] { write_file("{top}/cache/build/deep/log", "built here") }
    }

    (before, after) = (seen("out"), seen("later"))
    result = simulate(() => run_command(command))
    expect result.exit_code is 0 | 2 | 137
    if result.exit_code == 0 { expect seen("out") == after }
    for each in seen("out") {
      expect each.path.starts_with(".carry-") or (before + after).any(other => {
        (other.path, other.kind, other.bytes) == (each.path, each.kind, each.bytes)
      })
    }

    _ = carry(command)
    expect seen("out") == after
  })
}

test "an export takes turns with another, and with an import of its folder" with scenarios {
  set_time_limit(120s)
  other = each("export home out -s monday --from tuesday", "import v out")
  with_tool(() => {
    prepare_export()
    _ = carry("init v")
    check_concurrent("export home out --from monday", other, reads: [
      "list v",
      "import v out --discard",
      "list v",
    ])
  })
}

fn imported() -> List<Seen> {
  on_machine(() => {
    var volume = volumes.open("v") catch e { panic("it's sound") }
    model.seen_in(edit volume.forest, volume.head.working) catch e { panic("it's sound") }
  })
}

// Imports a folder with these files, and makes the change at each moment of that. It has to give
// the files from before or after the change. If they differ, it may stop instead.
fn import_while(start: Model, meddle: concurrent fn(Folder) fails io.Error) {
  _ = carry("init v")
  empty = read_file_bytes("v") else panic("it was just created")
  at_each_moment(
    "import v a --skip *.o",
    () => {
      write_file("v", empty)
      write_folder("a", start)
    },
    () => meddle(Folder.open_to_edit("a")),
    result => {
      (before, after) = (without_objects(start.seen()), without_objects(seen("a")))
      if result.exit_code == 0 {
        expect [before, after].has(imported())
        return
      }

      expect before != after and result.exit_code == 2 and read_file_bytes("v") == empty
      expect result.stderr.starts_with(`carry: "a": `)
        or (before + after).any(each => result.stderr.starts_with("carry: \"a/{each.path}\": "))
    },
  )
}

fn without_objects(items: [Seen]) -> List<Seen> {
  items
    .filter(each => not each.path.contains(".o"))
    .map(each => Seen { ..each, links: each.links.filter(path => not path.contains(".o")) })
}

test "an import notices a folder that's renamed or removed, or a file that moves back"
    with scenarios {
  set_time_limit(120s)
  start = Model {}.after_script("mkdir build\nmkdir docs\nmkdir pkg\ncreate pkg/f")
  change = each(0..3)
  with_tool(() => import_while(start, folder => match change {
    0 => folder.rename("pkg", "renamed")
    1 => folder.rename("pkg/f", "docs/f")
    else => folder.remove("build")
  }))
}

// Empty files and links of one size are the ones that reading tells least about.
const sample = """
  mkdir a
  create a/empty
  symlink a/link 1
  mkdir b
  mkdir c
  mkdir c/d
  create c/d/file text
  create c/empty
  symlink c/link 2
  link c/d/file same
  """

test "whatever I do during an import, it gives the tree from before or after, or stops" (seed: u64)
    with scenarios {
  set_time_limit(120s)
  var rng = random.new(seed)
  start = Model {}.after_script(sample)
  changes = random_changes(start, edit rng, 1 + rng.below(3))
  with_tool(() => import_while(start, folder => for change in changes { make(folder, change) }))
}

test "an import notices a file or a link that's replaced, or that gains a name" with scenarios {
  set_time_limit(120s)
  change = each(
    Change.rename("c/empty", "a/empty"),
    :rename("c/link", "a/link"),
    :link("a/empty", "c/d/alias"),
  )
  with_tool(() => import_while(Model {}.after_script(sample), folder => make(folder, change)))
}

test "an import never blames a path that was made in a folder after that had moved" with scenarios {
  set_time_limit(120s)
  with_tool(() => import_while(Model {}.after_script(sample), folder => {
    folder.rename("c/d", "moved")
    folder.make_folders("moved/new")
  }))
}

test "changing skipped items never stops an import" with scenarios {
  set_time_limit(120s)
  start = Model {}.after_script("{sample}\nmkdir b/x.o\ncreate c/x.o text\nlink c/empty c/y.o")
  changes: List<Change> = [
    :remove("b/x.o"),
    :rename("c/x.o", "a/x.o"),
    :append("a/x.o"),
    :remove("c/y.o"),
    :link("a/empty", "c/d/y.o"),
    :mkdir("x.o"),
  ]
  with_tool(() => import_while(start, folder => for change in changes { make(folder, change) }))
}

const far_start = """
  mkdir bin
  create bin/run one
  create doc v1
  create key k
  create pair 1
  link pair twin
  """

const far_change = """
  move bin tools
  link doc doc-v1
  link doc tools/doc
  write key 1 more
  write pair 0 2
  create video text
  """

// A rename or a removal takes this many file operations. Nothing can look at a file during them.
const instant = 2

// Makes the change at each moment of an export. `is_right` gets the folder and the exit code, and
// has to accept them, except when the change came in one of so many `instants`.
fn export_while(
  meddle: concurrent fn(Folder) fails io.Error,
  is_right: fn(Folder, Int) -> Bool fails io.Error,
  instants: Size = 1,
) {
  _ = carry("init v")
  _ = carry("edit v", far_start)
  _ = carry("snapshot v 1")
  _ = carry("edit v", far_change)
  start = Model {}.after_script(far_start)
  var verdicts = List<Bool>()
  at_each_moment(
    "export v far --from 1",
    () => write_folder("far", start),
    () => meddle(Folder.open_to_edit("far")),
    result => {
      expect not seen("far").any(each => each.path.contains(".carry-"))
      verdicts.push(on_machine(() => is_right(Folder.open_to_read("far"), result.exit_code)))
    },
  )

  gaps = verdicts.split_where(each => each).filter(gap => not gap.is_empty())
  expect gaps.size <= instants and gaps.all(gap => gap.size <= instant)
}

test "a mode or an owner that I give a file during an export is kept" with scenarios {
  set_time_limit(120s)
  (was, now) = each(("key", "key"), ("bin/run", "tools/run"), ("twin", "twin"))
  (mode, user, group) = each((0o600, 0, 0), (0o4644, 0, 0), (0o644, 7, 0), (0o644, 0, 7))
  with_tool(
    () => export_while(
      folder => {
        file_details.set_metadata(
          folder,
          if folder.exists(was) { was } else { now },
          mode,
          user: user,
          group: group,
        )
      },
      (folder, exit_code) => {
        expect exit_code is 0 | 2
        details = file_details.metadata_in(folder, if exit_code == 0 { now } else { was })
        (details?.mode, details?.user, details?.group) == (mode, user, group)
      },
    )
  )
}

test "a new hard link doesn't get a draft that I save during the export" with scenarios {
  set_time_limit(120s)
  with_tool(
    () => export_while(
      folder => folder.save("doc", "draft"),
      (folder, exit_code) => {
        folder.read_text("doc") == "draft"
          and (exit_code != 0 or folder.read_text("doc-v1") == "v1")
      },
    )
  )
}

// Writes over a file or replaces it. The draft lists the paths that it's then at.
fn save_draft(folder: Folder, path: Str, is_in_place: Bool) {
  if not is_in_place { return folder.save(path, "draft {path}") }

  links = seen_at("far").first_where(each => each.path == path)?.links else panic("it's there")
  folder.open_to_write(path).write_at(0, "draft {links.join(" ")}")
}

test "whatever I save during an export is kept, and what it writes has the tree's bytes"
    with scenarios {
  set_time_limit(120s)
  (path, is_in_place) = (each("doc", "key", "pair", "twin", "bin/run"), each(false, true))
  before = Model {}.after_script(far_start)
  trees = before.seen() + before.after_script(far_change).seen()
  with_tool(
    () => export_while(
      folder => save_draft(
        folder,
        if folder.exists(path) { path } else { "tools/run" },
        is_in_place,
      ),
      (_, exit_code) => {
        expect exit_code is 0 | 1 | 2
        items = seen_at("far")
        items.any(item => item.bytes.starts_with("draft")) and items.all(item => {
          item.bytes.split(' ').has(item.path)
            or trees.any(other => (other.path, other.bytes) == (item.path, item.bytes))
        })
      },
      // Each of the two new names of `doc`, and each name of `pair`, is renamed by itself.
      instants: 2,
    )
  )
}
