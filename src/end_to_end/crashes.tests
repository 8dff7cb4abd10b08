// Kills, power cuts, failing disks, damage, and commands that run at the same time.
import server/scenarios {
  check_all_or_nothing, check_concurrent, read_file_bytes, run_command, write_file,
}
import ./tool { carry, seen, with_tool }
import ./two_days { create_home, monday, prepare_journey, stick }

// The commands that change `away`, and one that reads it.
table OnAway | arguments: Str {
  receive    | "receive away stick"
  again      | "receive away everything --onto-empty --as again"
  script     | "edit away script"
  put        | "put away plan script"
  snapshot   | "snapshot away another"
  restore    | "restore away monday"
  folder     | "import away work --discard"
  list       | "list away"
}

// Prepares the journey, and the real files that those commands read.
fn prepare_away() {
  write_file("script", "move docs papers\nwrite plan 0 ONE")
  write_file("work/plan", "one\nthree\n")
  prepare_journey()
}

const away_state: List<Text> = ["list away", "snapshots away", "cat away plan"]

test "a kill, a power cut or a failing disk leaves the old state or the new one" with scenarios {
  set_time_limit(120s)
  command = each(OnAway.receive, :again, :script, :snapshot, :folder)
  with_tool(() => {
    prepare_away()
    check_all_or_nothing(command.arguments, reads: away_state)
  })
}

test "a change that's large enough to be synced early is all or nothing, whatever fails"
    with scenarios {
  set_time_limit(120s)
  with_tool(() => {
    create_home()
    write_file("large", "0123456789".repeat(27_000))
    check_all_or_nothing("put home plan large", reads: ["list home", "cat home plan"])
  })
}

test "creating a volume or sending a stream is all or nothing, whatever fails" with scenarios {
  set_time_limit(120s)
  (command, read) = each(("init new", "snapshots new"), ("send home monday stick", "show stick"))
  with_tool(() => {
    prepare_journey()
    check_all_or_nothing(command, reads: [read])
  })
}

test "two commands at once act as if one ran after the other" (first: OnAway, second: OnAway)
    with scenarios {
  set_time_limit(120s)
  with_tool(() => {
    prepare_away()
    check_concurrent(first.arguments, second.arguments, reads: away_state)
  })
}

test "damage to a volume is reported, and never sent" (position: u16, flip: u8) with scenarios {
  with_tool(() => {
    prepare_journey()
    sound = stick()
    var volume = read_file_bytes("home") else panic("the journey has been prepared")
    volume[8192 + Int(position) % (volume.size - 8192)] ^= flip
    write_file("home", volume)

    result = run_command("send home tuesday stick --from monday")
    expect stick() == sound
    if result.exit_code != 0 {
      expect result.exit_code == 1
        and result.stderr.starts_with("carry: the volume is damaged: the block at")
    }
  })
}

// It edits, moves, links and removes, and each kind of item takes another's place.
const upheaval = """
  write plan 0 ONE
  move docs papers
  symlink docs papers
  remove latest
  mkdir latest
  link "to do" latest/list
  create latest/new text
  remove cache
  """

// Leaves `home` at tuesday, which is in the folder `later`, and the folder `out` at monday.
fn prepare_export() {
  _ = carry("init home")
  _ = carry("edit home", "{monday}\nmkdir cache")
  _ = carry("snapshot home monday")
  _ = carry("edit home", upheaval)
  _ = carry("snapshot home tuesday")
  _ = carry("export home out -s monday")
  _ = carry("export home later")
  for path in ["out/mine", "later/mine"] { write_file(path, "built here") }
}

test "after a kill, a power cut or a full disk, files are whole and the export finishes"
    with scenarios {
  set_time_limit(120s)
  is_built = each(false, true)
  command = "export home out --from monday{if is_built { " --skip build" } else { "" }}"
  with_tool(() => {
    prepare_export()
    if is_built {
      for top in ["out", "later"] { write_file("{top}/cache/build/deep/log", "built here") }
    }

    (before, after) = (seen("out"), seen("later"))
    result = simulate(() => run_command(command))
    expect result.exit_code is 0 | 2 | 137
    if result.exit_code == 0 { expect seen("out") == after }
    for each in seen("out") {
      expect each.path.starts_with(".carry-") or (before + after).any(other => {
        (other.path, other.kind, other.bytes) == (each.path, each.kind, each.bytes)
      })
    }

    _ = carry(command)
    expect seen("out") == after
  })
}

test "an export takes turns with another, and with an import of its folder" with scenarios {
  set_time_limit(120s)
  other = each("export home out -s monday --from tuesday", "import v out")
  with_tool(() => {
    prepare_export()
    _ = carry("init v")
    check_concurrent("export home out --from monday", other, reads: [
      "list v",
      "import v out --discard",
      "list v",
    ])
  })
}
