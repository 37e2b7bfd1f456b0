// Starts on a folder that shouldn't be published, on the real main.
import server/scenarios {
  CommandResult, main_host, read_file, remove_file, send_sigterm, set_disk_fault, start_command,
  wait, write_file,
}
import ./scene {
  arguments, expect_refusal, listing, publish, send, start_with, upgrade, verify_bytes, with_files,
}

with scenarios

// ## A folder that changes while it's read

// A start lists the top folder and then m, and reads the files in order. It reads them again if
// they're a new edition. So it comes to these paths in turn, and can be held up at each.
table Stop         | path: Str {
  listing          | "set/m"
  first_file       | "set/a"
  last_file        | "set/z"
  first_file_again | "set/a"
  last_file_again  | "set/z"
}

const files = [("set/a", "AAAAaa"), ("set/e", ""), ("set/m/n", "N"), ("set/z", "0123456789")]

fn with_folder(scenario: fn()) {
  with_files(files.map(file => (file.0, file.1.bytes)), scenario: scenario)
}

// Starts the server, and makes a change while it's held up at one of the stops. It has to exit.
fn start_during(arguments: [Text], stop: Stop, change: fn()) -> CommandResult {
  send_sigterm()
  set_disk_fault(:stalled(Stop.listing.path))
  process = start_command(arguments.join(" "))
  wait(100ms)
  for next in Stop.all[1..Int(stop) + 1] {
    set_disk_fault(:stalled(next.path))
    wait(100ms)
  }

  change()
  set_disk_fault(:ok)
  exit_code = process.wait_for_exit(5s)
  expect exit_code is not none
  CommandResult { exit_code: exit_code else 0, stderr: process.stderr() }
}

test "a file that grows or appears while an earlier one is read stops the start" {
  with_folder(() => {
    (path, line) = each(("z", "3 7 22 0 1 z"), ("y", "3 7 22 0 1 y"))
    outcome =
      start_during(arguments(1 << 20), :first_file, () => write_file("set/{path}", "x".repeat(22)))
    expect outcome.exit_code == 2 and outcome.stderr.contains("file {path} ")

    start_with(arguments(1 << 20))
    expect send("ann", "FILES").lines().has(line)
  })
}

// Each of these changes the paths or the sizes, and leaves every byte that a start reads as it was.
table Mishap   | path: Str | contents: Str? {
  first_grows  | "a"       | "AAAAaa+"
  empty_fills  | "e"       | "E"
  nested_grows | "m/n"     | "N+"
  last_grows   | "z"       | "0123456789+"
  added_first  | "0"       | "0"
  added_empty  | "f"       | ""
  added_nested | "m/o/p"   | "P"
  added_last   | "zz"      | "Z"
  removed      | "e"       | none
}

// A start that meets this change has to be refused, and leave Ann on her edition.
fn check_refusal(stop: Stop, is_new_edition: Bool, path: Str, change: fn()) {
  with_folder(() => {
    plan = send("ann", "SELECT 0")
    flags = if is_new_edition { arguments(3) + ["--new-edition"] } else { arguments() }
    outcome = start_during(flags, stop, change)
    expect outcome.exit_code == 2 and outcome.stderr.contains("file {path} ")

    if not files.any(file => file.0 == "set/{path}") { remove_file("set/{path}") }
    restore_files()
    start_with(arguments())
    expect send("ann", "PLAN") == plan
  })
}

test "whatever differs once the folder has been read, the start names it and publishes nothing" {
  set_time_limit(120s)
  mishap = each(Mishap.all)
  (stop, is_new_edition) = each(
    (Stop.first_file, false),
    (Stop.last_file, false),
    (Stop.first_file, true),
    (Stop.first_file_again, true),
    (Stop.last_file_again, true),
  )
  check_refusal(stop, is_new_edition, mishap.path, () => {
    path = "set/{mishap.path}"
    if mishap.contents is some(contents) { write_file(path, contents) } else { remove_file(path) }
  })
}

test "a start names a file that shrinks or goes after its last read, and publishes nothing" {
  (stop, is_new_edition) = each((Stop.last_file, false), (Stop.last_file_again, true))
  is_removed = each(true, false)
  check_refusal(stop, is_new_edition, "a", () => {
    if is_removed { remove_file("set/a") } else { write_file("set/a", "AAA") }
  })
}

// ## An empty folder

fn remove_files() {
  for (path, _) in files {
    if read_file(path) is not none { remove_file(path) }
  }

  main_host().edit_disk((edit disk) => disk.folders["set"] = true)
}

fn restore_files() {
  for (path, contents) in files { write_file(path, contents) }
}

test "once anyone has chosen a file, an empty folder isn't published" {
  with_folder(() => {
    _ = send("ann", "SELECT 0")
    for piece, bytes in ["AAAA", "aaN0"] { _ = verify_bytes("ann", piece, bytes) }

    remove_files()
    main_host().edit_disk((edit disk) => _ = disk.folders.swap_remove("set/m"))
    expect_refusal(arguments() + ["--new-edition"], "is empty")
    main_host().edit_disk((edit disk) => disk.folders["set/m"] = true)
    expect_refusal(arguments() + ["--new-edition"], "is empty")

    restore_files()
    start_with(arguments())
    expect send("ann", "STATUS") == listing(["complete 0 2 2"])
  })
}

type Past = has_chosen | has_dropped_choice | is_behind | has_lost_choice_by_upgrade

test "an empty folder is refused and changes nothing, whatever the flags or a member's past" {
  with_folder(() => {
    _ = send("ann", "SELECT 1")
    past = each(Past.all)
    if past is :has_dropped_choice { _ = send("ann", "SELECT") }
    if past is :is_behind | :has_lost_choice_by_upgrade {
      remove_file("set/e")
      publish()
    }

    if past is :has_lost_choice_by_upgrade { expect upgrade("ann") == "OK 0" }
    requests = ["INFO", "STATUS", "CHANGES"]
    before = requests.map(request => send("ann", request))
    kept = files.filter(file => read_file(file.0) is not none)

    remove_files()
    flags: List<Text> = if each(true, false) { ["--new-edition"] } else { [] }
    expect_refusal(arguments(each(3, 4)) + flags, "is empty")

    for (path, contents) in kept { write_file(path, contents) }

    start_with(arguments())
    expect requests.map(request => send("ann", request)) == before
  })
}

test "an empty folder starts until someone has chosen a file" {
  with_folder(() => {
    expect send("ann", "SELECT") == "OK 0"
    remove_files()
    start_with(arguments())
    expect send("ann", "FILES") == "OK 0"
  })
}

test "a folder with just an empty file isn't empty" {
  with_folder(() => {
    _ = send("ann", "SELECT 1")
    remove_files()
    write_file("set/e", "")
    publish()
    expect upgrade("ann") == "OK 0"
    expect send("ann", "STATUS") == listing(["complete 0 0 0"])
  })
}
