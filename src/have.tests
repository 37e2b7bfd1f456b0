// Members say that they already have a file, on the real main.
import tasks
import server/scenarios { kill, remove_file, set_disk_fault, write_file }
import ./scene {
  arguments, expect_last_reply, have_request, listing, log_in, make_progress, publish, restart,
  send, start_with, upgrade, verify_bytes, with_files,
}

with scenarios

//     piece  0    1    2    3    4    5
//     bytes  AAAA aaaa BBbc CCCC DDDD dd
//     file   0000 0000 1112 2222 3333 33    File 4 is empty.
const files: [(Str, [u8])] = [
  ("set/a", "AAAAaaaa"),
  ("set/b", "BBb"),
  ("set/c", "cCCCC"),
  ("set/d", "DDDDdd"),
  ("set/e", ""),
]

fn have(file: Int, connection: Str = "ann") -> Text {
  send(connection, have_request(file, files[file].1))
}

fn have_bytes(file: Int, bytes: Str) -> Text { send("ann", have_request(file, bytes)) }

test "HAVE completes a file without a fetch, after a kill too, and for that member alone" {
  with_files(files, () => {
    make_progress("ann", "0 3")
    expect have(0) == listing(["fetch 4", "fetch 5"])
    kill()
    start_with(arguments())
    expect send("ann", "STATUS") == listing(["complete 0 2 2", "incomplete 3 0 2"])
    expect have(0) == listing(["fetch 4", "fetch 5"])
    expect send("bob", "SELECT 0") == listing(["fetch 0", "fetch 1"])
  })
}

test "a HAVE with a wrong digest takes no verification back" {
  with_files(files, () => {
    make_progress("ann", "0")
    expect verify_bytes("ann", 0, "AAAA") == "OK 0"
    for bytes in ["AAAA", "DDDDdd"] { expect have_bytes(0, bytes) == "ERR mismatch" }

    expect send("ann", "PLAN") == listing(["fetch 1"])
    expect have(0) == "OK 0"
    expect have_bytes(0, "DDDDdd") == "ERR mismatch"
    expect send("ann", "STATUS") == listing(["complete 0 2 2"])
  })
}

test "HAVE's refusals come in order, and leave the connection open" {
  with_files(files, () => {
    make_progress("ann", "0")
    expect have(3) == "ERR not_wanted"
    expect have_bytes(3, "AAAAaaaa") == "ERR not_wanted"
    expect have_bytes(5, "AAAAaaaa") == "ERR no_such_file"
    expect send("ann", "PLAN") == listing(["fetch 0", "fetch 1"])
    expect send("ann", "HAVE 0 ab") == "ERR bad_request"
  })
}

test "after HAVE, a part in a shared piece that's verified counts as moved" {
  with_files(files, () => {
    make_progress("ann", "1")
    expect verify_bytes("ann", 2, "BBbc") == listing(["complete 1"])
    expect send("ann", "SELECT 1 2") == listing(["fetch 3", "reuse 2 2 0 1"])
    expect have(2) == "OK 0"
    expect send("ann", "STATUS") == listing(["complete 1 1 1", "complete 2 2 2"])
  })
}

test "an empty file has a digest, and a wrong VERIFY after HAVE takes back only its piece" {
  with_files(files, () => {
    make_progress("ann", "3 4")
    expect have(4) == listing(["fetch 4", "fetch 5"])
    expect have(3) == "OK 0"
    expect verify_bytes("ann", 5, "xx") == "ERR mismatch"
    expect send("ann", "PLAN") == listing(["fetch 5"])
  })
}

test "the pieces that HAVE verifies become scraps like any others" {
  with_files(files, () => {
    make_progress("ann", "0")
    expect have(0) == "OK 0"
    expect send("ann", "SELECT 3")
      == listing(["fetch 4", "fetch 5", "discard 0 0 0 4", "discard 1 0 4 4"])
    expect send("ann", "SELECT 0") == listing(["reuse 0 0 0 4", "reuse 1 0 4 4"])
    expect have(0) == "OK 0"
  })
}

test "a renamed file needn't be fetched again" {
  with_files(files, () => {
    make_progress("ann", "0 3")
    expect have(0) == listing(["fetch 4", "fetch 5"])
    expect have(3) == "OK 0"
    remove_file("set/a")
    write_file("set/a2", "AAAAaaaa")
    publish()
    expect have(0) == "ERR wrong_edition"
    expect upgrade("ann") == "OK 0"
    expect send("ann", "STATUS") == listing(["complete 3 2 2"])
    expect send("ann", "SELECT 0 3") == listing(["fetch 0", "fetch 1"])
    expect have(0) == "OK 0"
    expect send("ann", "STATUS") == listing(["complete 0 2 2", "complete 3 2 2"])
  })
}

test "a malformed HAVE closes the connection, even for a member who is behind" {
  with_files(files, () => {
    make_progress("ann", "0")
    if each(true, false) { publish(3) }
    digest = have_request(0, "AAAAaaaa").trim_prefix("HAVE 0 ")
    words = each("0", "{digest}", "-1 {digest}", "0 {digest} 0", "0 {"z".repeat(64)}")
    expect_last_reply("ann", "HAVE {words}", "ERR bad_request")
  })
}

test "a file is checked against the current edition, also when that's published again" {
  with_files(files, () => {
    make_progress("ann", "0")
    for (current, earlier) in [("AAAAXXXX", "AAAAaaaa"), ("AAAAaaaa", "AAAAXXXX")] {
      write_file("set/a", current)
      publish()
      for file in [0, 3, 5] { expect have_bytes(file, earlier) == "ERR wrong_edition" }

      expect upgrade("ann") == listing(["fetch 0", "fetch 1"])
      expect have_bytes(0, earlier) == "ERR mismatch"
      expect have_bytes(0, current) == "OK 0"
    }
  })
}

// ## Shared pieces

test "having a file doesn't finish a neighbor that was never fetched" {
  with_files(files, () => {
    make_progress("ann", "1 2")
    expect have(2) == listing(["fetch 2"])
    expect send("ann", "STATUS") == listing(["incomplete 1 0 1", "incomplete 2 1 2"])
    expect verify_bytes("ann", 2, "BBbc") == listing(["complete 1", "complete 2"])
  })
}

test "having a file leaves no scrap to keep or reuse that never came" {
  with_files(files, () => {
    make_progress("ann", "2")
    expect have(2) == listing(["fetch 2", "await 2 1 0 3"])
    expect send("ann", "SELECT 1") == listing(["fetch 2", "await 2 2 0 1", "discard 3 2 1 4"])
  })
}

test "a shared piece needs its own check even from a member who has all of its files" {
  with_files(files, () => {
    make_progress("ann", "1 2")
    expect have(1) == listing(["fetch 2", "fetch 3"])
    expect have(2) == listing(["fetch 2"])
    expect verify_bytes("ann", 2, "BBbc") == listing(["complete 1", "complete 2"])
  })
}

test "a part that was awaited counts as moved, though its piece is still to be fetched" {
  with_files(files, () => {
    make_progress("ann", "1")
    expect send("ann", "SELECT 2") == listing(["fetch 2", "fetch 3", "await 2 1 0 3"])
    expect have(2) == listing(["fetch 2", "await 2 1 0 3"])
    expect verify_bytes("ann", 2, "BBbc") == listing(["complete 2"])
  })
}

// ## Races and failures

test "files that are had at the same time are all kept" {
  with_files(files, () => {
    make_progress("ann", "0 3")
    log_in("laptop", "ann")
    answers = simulate(only: [], () => tasks.all(() => have(0), () => have(3, "laptop")))
    expect answers == (listing(["fetch 4", "fetch 5"]), "OK 0")
      or answers == ("OK 0", listing(["fetch 0", "fetch 1"]))
    expect send("ann", "STATUS") == listing(["complete 0 2 2", "complete 3 2 2"])
  })
}

test "a HAVE that can't be saved finishes nothing" {
  with_files(files, () => {
    make_progress("ann", "0")
    set_disk_fault(:full)
    expect have(0) == "ERR down"
    log_in("again", "ann")
    expect send("again", "STATUS") == listing(["incomplete 0 0 2"])

    set_disk_fault(:ok)
    expect have(0, "again") == "OK 0"
  })
}

test "whatever fails, a HAVE is saved whole or not at all, and is safe to repeat" {
  with_files(files, () => {
    make_progress("ann", "1")
    _ = verify_bytes("ann", 2, "BBbc")
    before = send("ann", "SELECT 1 2")
    answer = simulate(() => have(2))
    expect answer is "OK 0" | "" | "ERR down"

    restart()
    plan = send("ann", "PLAN")
    expect plan == "OK 0" or (plan == before and answer != "OK 0")
    expect have(2) == "OK 0"
  })
}
