// Runs the real main on a simulated machine, for the tests in this folder.
import server/scenarios { CommandResult, read_file_bytes, run_command }
import ../main
import ../meddling { on_machine }
import ../model { Seen }
import ../real_folders { seen_at }

pub fn with_tool(scene: fn()) { scenarios.run(main.main, autostart: false, scene) }

// Runs a command that has to succeed, and returns what it prints.
pub fn carry(arguments: Str, input: [u8] = []) -> Text {
  result = run_command(arguments, input)
  expect (result.exit_code, if result.exit_code == 0 { "" } else { result.stderr[..] }) == (0, "")
  result.stdout
}

pub fn refusal(message: Str, exit_code: u8 = 1) -> CommandResult {
  CommandResult { exit_code, stderr: "carry: {message}\n" }
}

// Expects a refusal that leaves every byte of the volume alone, and returns its message.
pub fn refused(volume: Str, arguments: Str) -> Text {
  before = read_file_bytes(volume)
  result = run_command(arguments)
  expect before is not none and result.exit_code == 1 and read_file_bytes(volume) == before
  result.stderr
}

// Returns what one of the machine's folders holds.
pub fn seen(place: Path) -> List<Seen> { on_machine(() => seen_at(place)) }
