// These tests run the real main on a simulated machine.
import server/scenarios { CommandResult, run_command }

fn with_tool(scene: fn()) { scenarios.run(main, autostart: false, scene) }

// Runs a command that has to succeed, and returns what it prints.
fn carry(arguments: Str, input: [u8] = []) -> Text {
  result = run_command(arguments, input)
  expect (result.exit_code, if result.exit_code == 0 { "" } else { result.stderr[..] }) == (0, "")
  result.stdout
}

fn refusal(message: Str, exit_code: u8 = 1) -> CommandResult {
  CommandResult { exit_code, stderr: "carry: {message}\n" }
}

test "volumes and snapshots" with scenarios {
  with_tool(() => {
    _ = carry("init v")
    _ = carry("snapshot v start")
    _ = carry("restore v start")
    expect carry("snapshots v") == "e3b0c44298fc1c14 start\n"
    expect run_command("restore v other") == refusal("there's no snapshot named other")
    expect run_command("init v") == refusal(`"v": it already exists`, 2)
    expect run_command("snapshot w x") == refusal(`"w": no such file or folder`, 2)
    expect carry("--help").contains("usage")
  })
}
