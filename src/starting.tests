// Starts on a folder that shouldn't be published, on the real main.
import server/scenarios {
  CommandResult, send_sigterm, set_disk_fault, start_command, wait, write_file,
}
import ./scene { arguments, listing, send, start_with, with_files }

with scenarios

// ## A folder that changes while it's read

// A start lists the top folder and then m, and reads the files in order. It reads them again if
// they're a new edition. So it comes to these paths in turn.
const stops: List<Text> = ["set/m", "set/a", "set/z", "set/a", "set/z"]

const files = [("set/a", "AAAAaa"), ("set/e", ""), ("set/m/n", "N"), ("set/z", "0123456789")]

fn with_folder(scenario: fn()) {
  with_files(files.map(file => (file.0, file.1.bytes)), scenario: scenario)
}

// Starts the server, and makes a change while it's held up at one of the stops. It has to exit.
fn start_during(arguments: [Text], stop: Size, change: fn()) -> CommandResult {
  send_sigterm()
  set_disk_fault(:stalled(stops[0]))
  process = start_command(arguments.join(" "))
  wait(100ms)
  for path in stops[1..stop + 1] {
    set_disk_fault(:stalled(path))
    wait(100ms)
  }

  change()
  set_disk_fault(:ok)
  exit_code = process.wait_for_exit(5s)
  expect exit_code is not none
  CommandResult { exit_code: exit_code else 0, stderr: process.stderr() }
}

test "case 2: a file that grows or appears while an earlier one is read stops the start" {
  with_folder(() => {
    (path, line) = each(("z", "3 7 22 0 1 z"), ("y", "3 7 22 0 1 y"))
    outcome = start_during(arguments(1 << 20), 1, () => write_file("set/{path}", "x".repeat(22)))
    expect outcome.exit_code == 2 and outcome.stderr.contains("file {path} ")

    start_with(arguments(1 << 20))
    expect send("ann", "FILES").lines().has(line)
  })
}
