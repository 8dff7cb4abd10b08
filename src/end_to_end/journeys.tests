// Streams that are sent from one volume and received by another.
import server/scenarios { run_command, write_file }
import ../operation { Operation }
import ../stream { Header }
import ../stream_samples { encoded }
import ./tool { carry, refusal, refused, with_tool }
import ./two_days { add_tuesday, create_home, prepare_journey, stick }

test "a stream is sent and shown" with scenarios {
  with_tool(() => {
    create_home()
    add_tuesday()
    expect run_command("send home tuesday stick --from monday").stderr == """
      operations: 5, temporary names: 1
      bytes: 203, of which contents: 3
      tree blocks read: 9, shared subtrees skipped: 0

      """
    expect carry("show stick") == """
      # from monday (6fd4c560085ad932) to tuesday (4026d7e756a6ec4b)
      remove latest
      move docs/plan .carry-1
      move "to do" docs/plan
      move .carry-1 "to do"
      write plan 4 TWO

      """
    expect run_command("send home friday stick") == refusal("there's no snapshot named friday")
    expect run_command("send home monday ./home")
      == refusal("the stream would overwrite the volume")
    expect run_command("show home") == refusal("this isn't a stream")
  })
}

test "folders that trade places are untangled, and their stream is refused where it ends"
    with scenarios {
  with_tool(() => {
    _ = carry("init v")
    _ = carry(
      "edit v",
      """
        mkdir a
        mkdir a/b
        create a/b/f "one\\n"
        link a/b/f g
        create "to do" milk
        symlink s a/b/f
        """,
    )
    _ = carry("snapshot v one")
    _ = carry("edit v", "move a/b t\nmove a t/b\nmove t a\nwrite a/f 0 O\nresize \"to do\" 2\n")
    _ = carry("snapshot v two")
    _ = carry("send v two stick --from one")
    expect carry("show stick") == """
      # from one (515b1718a1cb43af) to two (e33be6212470b581)
      move a .carry-1
      move .carry-1/b a
      move .carry-1 a/b
      write g 0 O
      resize "to do" 2

      """
    expect refused("v", "receive v stick --as three").contains("where it ends")
  })
}

test "a stream is never written over another volume" with scenarios {
  with_tool(() => {
    prepare_journey()
    expect refused("away", "send home tuesday away")
      == "carry: the stream would overwrite a volume\n"
  })
}

test "changes are carried there and back" with scenarios {
  with_tool(() => {
    prepare_journey()
    expect carry("list away") == carry("list home -s monday")
    _ = carry("receive away -", stick())
    expect carry("list away") == carry("list home")
    expect carry("cat away \"to do\"") == "one\nTWO\n" and carry("cat away docs/plan") == "milk"
    expect carry("cat away plan -s monday") == "one\ntwo\n"

    _ = carry("edit away", "create reply thanks\nmove docs papers")
    _ = carry("snapshot away wednesday")
    _ = carry("send away wednesday stick --from tuesday")
    _ = carry("receive home stick")
    expect carry("snapshots home") == carry("snapshots away")
    expect carry("list home") == carry("list away") and carry("cat home reply") == "thanks"
  })
}

test "a stream offered to the wrong start is refused before anything changes" with scenarios {
  with_tool(() => {
    prepare_journey()
    expect refused("away", "receive away everything --as again")
      == "carry: the stream was offered to monday (6fd4c560085ad932), which is where it ends\n"

    // The stream doesn't touch what any of these changes.
    _ = carry(
      "edit away",
      each("write latest 0 D", "mkdir extra", "link plan second", "resize latest 10"),
    )
    _ = carry("snapshot away edited")
    for arguments in ["receive away stick", "receive away stick --onto edited"] {
      expect refused("away", arguments)
        .starts_with("carry: the stream starts from monday (6fd4c560085ad932), but")
    }

    expect refused("away", "receive away everything").contains("starts from an empty tree")
  })
}

test "--onto and --as keep local work and local names" with scenarios {
  with_tool(() => {
    prepare_journey()
    _ = carry("edit away", "create mine local")
    _ = carry("snapshot away tuesday")
    expect refused("away", "receive away stick --onto monday")
      == "carry: a different snapshot is already named tuesday\n"

    _ = carry("receive away stick --onto monday --as theirs")
    expect carry("cat away mine") == "local"
    _ = carry("restore away theirs")
    expect carry("list away") == carry("list home")
  })
}

test "--onto-empty starts again, and keeps local work and snapshots" with scenarios {
  with_tool(() => {
    prepare_journey()
    _ = carry("edit home", "create late news")
    _ = carry("snapshot home wednesday")
    _ = carry("send home tuesday everything")
    _ = carry("send home wednesday stick --from tuesday")
    _ = carry("edit away", "create mine local")
    local = carry("list away")
    expect refused("away", "receive away stick").contains("starts from tuesday")
    expect refused("away", "receive away everything").contains("--onto-empty")
    expect refused("away", "receive away everything --onto monday")
      == "carry: the stream starts from an empty tree, but was offered to 6fd4c560085ad932: "
        + "pass --onto-empty to keep it as a snapshot\n"

    _ = carry("receive away everything --onto-empty")
    expect carry("list away") == local
    for name in ["monday", "tuesday"] {
      expect carry("list away -s {name}") == carry("list home -s {name}")
    }

    _ = carry("restore away tuesday --discard")
    _ = carry("receive away stick")
    expect carry("list away") == carry("list home")
    expect carry("snapshots away") == carry("snapshots home")
  })
}

test "--onto-empty refuses another start, a name that's taken, and --onto" with scenarios {
  with_tool(() => {
    prepare_journey()
    expect refused("away", "receive away stick --onto-empty")
      == "carry: the stream starts from "
        + "monday (6fd4c560085ad932), but was offered to e3b0c44298fc1c14\n"

    _ = carry("send home tuesday everything")
    expect refused("away", "receive away everything --onto-empty --as monday")
      == "carry: a different snapshot is already named monday\n"

    both = run_command("receive away stick --onto-empty --onto monday")
    expect both.exit_code == 2 and both.stderr.contains("can't both be given")
  })
}

test "--onto-empty leaves an empty working tree empty, and may be repeated" with scenarios {
  with_tool(() => {
    prepare_journey()
    _ = carry("init new")
    for options in ["", "", " --as other"] {
      _ = carry("receive new everything --onto-empty{options}")
    }

    expect carry("list new") == "" and carry("cat new plan -s monday") == "one\ntwo\n"
    expect carry("snapshots new") == "6fd4c560085ad932 monday\n6fd4c560085ad932 other\n"
  })
}

// Returns a stream with the header of `stick`, sound checksums, and these operations.
fn forged(operations: [Operation]) -> List<u8> {
  var header = Header { start_name: "monday", start: [0; 32], end_name: "tuesday", end: [0; 32] }
  header.start.copy_from(stick()[23..55])
  header.end.copy_from(stick()[63..95])
  encoded(header, operations)
}

test "a stream that's damaged, impossible or wrong changes nothing" with scenarios {
  with_tool(() => {
    prepare_journey()
    large = Operation.write("plan", 0, List.filled(300_000, u8(1)))
    write_file("bad", forged([large]))
    expect refused("away", "receive away bad")
      == "carry: replaying the stream didn't give tuesday (4026d7e756a6ec4b)\n"

    write_file("bad", forged([large, :remove("docs")]))
    expect refused("away", "receive away bad")
      == "carry: the stream asks for something impossible: docs: the folder isn't empty\n"

    write_file("bad", stick()[..stick().size - 1])
    expect refused("away", "receive away bad") == "carry: the stream is cut short or damaged\n"
  })
}

test "a name has at most 255 bytes, and one that long is carried" with scenarios {
  with_tool(() => {
    (longest, too_long) = ("a".repeat(255), "é".repeat(128))
    _ = carry("init v")
    _ = carry("edit v", "create {longest} x\ncreate f\nwrite f 5000 y\n")
    write_file("long", "remove f\ncreate {too_long}\n")
    expect refused("v", "edit v long")
      == "carry: line 2: {too_long}: a name can't be longer than 255 bytes\n"

    for start in ["create", "mkdir", "symlink", "move f", "link f"] {
      write_file("long", "mkdir d\n{start} d/{longest}a")
      expect refused("v", "edit v long").contains("255")
    }

    write_file("real", "text")
    expect refused("v", "put v {longest}a real").contains("255")
    _ = carry("snapshot v one")
    _ = carry("send v one stick")
    _ = carry("edit v", "move {longest} mine\n")
    _ = carry("receive v stick --onto-empty --as two")
    expect carry("list v") == "#2 file 5001 f\n#1 file 1 mine\n"
  })
}

test "whole paths, links' targets and snapshots' names may be longer" with scenarios {
  with_tool(() => {
    name = "a".repeat(255)
    path = "{name}/{name}"
    _ = carry("init home")
    _ = carry("init away")
    _ = carry("edit home", "mkdir {name}\nsymlink {path} {name}{name}")
    _ = carry("snapshot home {name}{name}")
    _ = carry("send home {name}{name} stick")
    _ = carry("receive away stick")
    expect carry("cat away {path} -s {name}{name}") == name + name
  })
}
