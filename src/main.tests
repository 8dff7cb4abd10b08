// These tests run the real main on a simulated machine.
import server/scenarios { CommandResult, run_command, write_file }

fn with_tool(scene: fn()) { scenarios.run(main, autostart: false, scene) }

// Runs a command that has to succeed, and returns what it prints.
fn carry(arguments: Str, input: [u8] = []) -> Text {
  result = run_command(arguments, input)
  expect (result.exit_code, if result.exit_code == 0 { "" } else { result.stderr[..] }) == (0, "")
  result.stdout
}

fn refusal(message: Str, exit_code: u8 = 1) -> CommandResult {
  CommandResult { exit_code, stderr: "carry: {message}\n" }
}

test "volumes and snapshots" with scenarios {
  with_tool(() => {
    _ = carry("init v")
    _ = carry("snapshot v start")
    _ = carry("restore v start")
    expect carry("snapshots v") == "e3b0c44298fc1c14 start\n"
    expect run_command("restore v other") == refusal("there's no snapshot named other")
    expect run_command("init v") == refusal(`"v": it already exists`, 2)
    expect run_command("snapshot w x") == refusal(`"w": no such file or folder`, 2)
    expect carry("--help").contains("usage")
  })
}

const monday = """
  mkdir docs
  create docs/plan "one\\ntwo\\n"
  create "to do" milk  # a comment
  link docs/plan plan
  symlink latest docs/plan
  """

// Creates the volume `home`, with the snapshot `monday`.
fn create_home() {
  _ = carry("init home")
  _ = carry("edit home", monday)
  _ = carry("snapshot home monday")
}

test "files are edited, listed and printed" with scenarios {
  with_tool(() => {
    create_home()
    write_file("real", "1")
    _ = carry("put home plan real")
    _ = carry("put home docs/new", "from a pipe")
    expect carry("list home") == """
      #1 folder 2 docs
      #5 file 11 docs/new
      #2 file 1 docs/plan
      #4 symlink 9 latest
      #2 file 1 plan
      #3 file 4 "to do"

      """
    expect carry("cat home docs/plan") == "1" and carry("cat home latest") == "docs/plan"
    expect carry("cat home docs/plan --snapshot monday") == "one\ntwo\n"
    expect run_command("cat home docs") == refusal("docs: it's a folder")
    expect run_command("put home a/b real") == refusal("a/b: there's no such file or folder")
  })
}

test "a script with a bad line changes nothing" with scenarios {
  with_tool(() => {
    create_home()
    before = carry("list home")
    expect run_command("edit home", "mkdir new\nremove docs")
      == refusal("line 2: docs: the folder isn't empty")
    expect run_command("edit home", "mkdir new\n\nmkdir \"x")
      == refusal("line 3: a quote isn't closed")
    expect run_command("edit home", "resize plan x")
      == refusal("line 1: expected a number from 0 to 2^56")
    expect carry("list home") == before
  })
}

const tuesday = """
  move "to do" swapped
  move docs/plan "to do"
  move swapped docs/plan
  write plan 4 TWO
  remove latest
  """

fn add_tuesday() {
  _ = carry("edit home", tuesday)
  _ = carry("snapshot home tuesday")
}

test "a stream is sent and shown" with scenarios {
  with_tool(() => {
    create_home()
    add_tuesday()
    expect run_command("send home tuesday stick --from monday").stderr == """
      operations: 5, temporary names: 1
      bytes: 203, of which contents: 3
      tree blocks read: 9, shared subtrees skipped: 0

      """
    expect carry("show stick") == """
      # from monday (6fd4c560085ad932) to tuesday (4026d7e756a6ec4b)
      remove latest
      move docs/plan .carry-1
      move "to do" docs/plan
      move .carry-1 "to do"
      write plan 4 TWO

      """
    expect run_command("send home friday stick") == refusal("there's no snapshot named friday")
    expect run_command("send home monday ./home")
      == refusal("the stream would overwrite the volume")
    expect run_command("show home") == refusal("this isn't a stream")
  })
}
