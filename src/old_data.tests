// The real main opens data that older servers saved. Each log's padding is cut off.
import server/scenarios { remove_file, send_sigterm, start, write_file }
import ./main
import ./scene {
  arguments, expect_refusal, four_files, listing, members, publish, restart, send, start_with,
  upgrade, verify_request, with_files,
}

with scenarios

// A server from before MOVED wrote this as Ann sent SELECT 0, verified piece 1, and sent SELECT
// 0 1.
const before_moved = embed "../test/data-before-moved/"

// One from before editions wrote this as Ann sent SELECT 0, and verified pieces 0 and 1.
const before_editions = embed "../test/data-before-editions/"

// One that still published empty folders wrote this as Ann sent SELECT 0, and it then did so.
const on_empty_edition = embed "../test/data-on-empty-edition/"

// The disk has README.md's files, and this data folder.
fn with_disk(data: [(Str, [u8])], scenario: fn([(Str, [u8])])) {
  paths = data.map(file => "data/{file.0}")
  var files: List<(Str, [u8])> = copy four_files
  for i, file in data { files.push((paths[i], file.1)) }
  scenario(files)
}

fn with_old_data(scenario: fn()) {
  with_disk(before_moved, files => with_files(files, scenario: scenario))
}

test "old data has the same plan, and each part that it gives advice for is apart" {
  with_old_data(() => {
    expect send("ann", "PLAN") == listing(["fetch 0", "reuse 1 1 0 1", "keep 1 2 0 1"])
    expect send("ann", "STATUS") == listing(["incomplete 0 1 2", "incomplete 1 1 1"])
    expect send("ann", "SELECT 1 2") == listing([
      "fetch 2", "fetch 3", "keep 1 0 4 2", "reuse 1 1 0 1", "reuse 1 2 0 1", "await 3 3 0 2",
    ])
  })
}

test "an old reuse line outlasts other changes, and doesn't come back once it's confirmed" {
  with_old_data(() => {
    request = each("PLAN", "SELECT 1 0", verify_request(0, "AAAA")[..], "DISCARD 4", "MOVED 1 2")
    expect send("ann", request).starts_with("OK")
    restart()
    expect send("ann", "PLAN").ends_with("\nreuse 1 1 0 1\nkeep 1 2 0 1")

    expect send("ann", "MOVED 1 1") == listing(["complete 1"])
    restart()
    expect send("ann", "SELECT 1").ends_with("\nkeep 1 0 4 2\nkeep 1 2 0 1")
  })
}

test "an old reuse line is read by the edition that it was saved in" {
  with_old_data(() => {
    write_file("set/0", "XXXX")
    publish()
    expect upgrade("ann") == listing(["fetch 1", "reuse 2 2 0 1", "keep 2 3 0 1"])
    expect send("ann", "MOVED 2 2") == listing(["complete 2"])
    restart()
    expect send("ann", "PLAN") == listing(["fetch 1", "keep 2 3 0 1"])
  })
}

test "data from before editions needs one start on its own files before a new edition" {
  with_disk(before_editions, files => {
    scenarios.run(main.main, autostart: false, settings: [members()], files: files, () => {
      write_file("set/e", "EE")
      expect_refusal(arguments(), "needs one start on its own files")
      expect_refusal(arguments() + ["--new-edition"], "needs one start on its own files")

      remove_file("set/e")
      start(if each(true, false) { arguments() + ["--new-edition"] } else { arguments() })
      send_sigterm()

      write_file("set/e", "EE")
      publish()
      expect send("ann", "STATUS") == "ERR wrong_edition"
      expect send("ann", "CHANGES") == listing(["added e"])
      expect upgrade("ann") == listing(["keep 1 1 0 1", "keep 1 2 0 1"])
    })
  })
}

test "an empty edition that's already the current one still starts" {
  with_disk(on_empty_edition, files => {
    scenarios.run(main.main, autostart: false, settings: [members()], files: files, () => {
      for (path, _) in four_files { remove_file(path) }

      start_with(if each(true, false) { arguments() + ["--new-edition"] } else { arguments() })
      expect send("ann", "FILES") == "OK 0"
      expect_refusal(arguments(3) + ["--new-edition"], "is empty")

      for (path, contents) in four_files { write_file(path, contents) }

      publish()
      expect send("ann", "STATUS") == listing(["incomplete 0 0 2"])
    })
  })
}
