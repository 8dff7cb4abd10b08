// The commands that work on one volume.
import server/scenarios { run_command, write_file }
import ./tool { carry, refusal, with_tool }
import ./two_days { create_home }

test "a volume is created and a snapshot is taken, and wrong names are refused" with scenarios {
  with_tool(() => {
    _ = carry("init v")
    _ = carry("snapshot v start")
    _ = carry("restore v start")
    expect carry("snapshots v") == "e3b0c44298fc1c14 start\n"
    expect run_command("restore v other") == refusal("there's no snapshot named other")
    expect run_command("init v") == refusal(`"v": it already exists`, 2)
    expect run_command("snapshot w x") == refusal(`"w": no such file or folder`, 2)
    expect carry("--help").contains("usage")
  })
}

test "files are edited, listed and printed" with scenarios {
  with_tool(() => {
    create_home()
    write_file("real", "1")
    _ = carry("put home plan real")
    _ = carry("put home docs/new", "from a pipe")
    expect carry("list home") == """
      #1 folder 2 docs
      #5 file 11 docs/new
      #2 file 1 docs/plan
      #4 symlink 9 latest
      #2 file 1 plan
      #3 file 4 "to do"

      """
    expect carry("cat home docs/plan") == "1" and carry("cat home latest") == "docs/plan"
    expect carry("cat home docs/plan --snapshot monday") == "one\ntwo\n"
    expect run_command("cat home docs") == refusal("docs: it's a folder")
    expect run_command("put home a/b real") == refusal("a/b: there's no such file or folder")
  })
}

test "a script with a bad line changes nothing" with scenarios {
  with_tool(() => {
    create_home()
    before = carry("list home")
    expect run_command("edit home", "mkdir new\nremove docs")
      == refusal("line 2: docs: the folder isn't empty")
    expect run_command("edit home", "mkdir new\n\nmkdir \"x")
      == refusal("line 3: a quote isn't closed")
    expect run_command("edit home", "resize plan x")
      == refusal("line 1: expected a number from 0 to 2^56")
    expect carry("list home") == before
  })
}

test "a script may have a byte order mark, CR LF, or no end to its last line" with scenarios {
  with_tool(() => {
    _ = carry("init v")
    _ = carry("edit v", concat([[0xef, 0xbb, 0xbf], "create a 1\r\n\r\ncreate b 2\r"]))
    expect carry("list v") == "#1 file 1 a\n#2 file 2 b\n"
  })
}

test "the first bad line of a long script is the one that's reported" with scenarios {
  set_time_limit(120s)
  with_tool(() => {
    create_home()
    start = "resize plan 1\n".repeat(each(1000, 4200)) + "create new text\n"
    line = start.count("\n") + 1
    expect run_command("edit home", "{start}mkdir new\n{"\n".repeat(20_000)}copy a b")
      == refusal("line {line}: new: that name is taken")
    expect run_command("edit home", "{start}move a\n{"\n".repeat(20_000)}mkdir new\n\"")
      == refusal("line {line}: that's the wrong number of words for this operation")
  })
}
