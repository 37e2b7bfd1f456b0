// Publishing new editions and upgrading to them, on the real main. Each test begins with
// README.md's files, which lie as scene.tests shows.
import server/scenarios { remove_file, write_file }
import ./scene {
  arguments, expect_refusal, fingerprint, listing, publish, send, start_with, verify,
  verify_request, with_files,
}

with scenarios

// Ann chooses these files, and verifies these pieces.
fn with_progress(ranking: Str, pieces: [Int], scenario: fn()) {
  with_files([("set/a", "AAAAaa"), ("set/b", "B"), ("set/c", "cCCCCcc"), ("set/d", "ddD")], () => {
    make_progress("ann", ranking, pieces)
    scenario()
  })
}

fn make_progress(member: Str, ranking: Str, pieces: [Int]) {
  expect send(member, "SELECT {ranking}").starts_with("OK")
  for piece in pieces { expect verify(member, piece).starts_with("OK") }
}

// ## Publishing

test "other files or another piece size need the flag, and only once" {
  with_progress("0", [0, 1], () => {
    piece_size = each(3, 4)
    if piece_size == 4 { write_file("set/e", "EE") }
    expect_refusal(arguments(piece_size), "--new-edition")

    publish(piece_size)
    info = send("ann", "INFO")
    expect info.starts_with(if piece_size == 4 { "OK 5 5 4 19 " } else { "OK 4 6 3 17 " })
    start_with(arguments(piece_size))
    expect send("ann", "INFO") == info
  })
}

test "the flag is harmless when nothing has changed" {
  with_progress("0", [0, 1], () => {
    first = fingerprint()
    publish()
    expect fingerprint() == first
    expect send("ann", "STATUS") == listing(["complete 0 2 2"])
  })
}

test "no flag is needed until someone has chosen a file" {
  with_progress("", [], () => {
    write_file("set/e", "EE")
    start_with(arguments())
    expect send("ann", "SELECT 4") == listing(["fetch 4", "await 4 3 2 1"])
  })
}

// ## Members who are behind

test "a member who is behind is refused whatever their numbers, and can then carry on" {
  with_progress("0", [0, 1], () => {
    plan = send("ann", "SELECT 1")
    write_file("set/b", "X")
    publish()
    requests: List<Text> = [
      "SELECT 0",
      "SELECT 9",
      "SELECT 0 0",
      "SELECT",
      "PLAN",
      "GET 1",
      "GET 4",
      "GET 99",
      verify_request(1, "aaXc"),
      verify_request(1, "wrong"),
      verify_request(99, ""),
      "MOVED 1 1",
      "MOVED 99 99",
      "STATUS",
      "DISCARD 0",
      "DISCARD 1",
      "DISCARD 99",
      "DISCARD",
    ]
    for request in requests { expect send("ann", request) == "ERR wrong_edition" }

    expect send("ann", "FILES").starts_with("OK 4")
    expect send("ann", "GET x") == "ERR bad_request"

    write_file("set/b", "B")
    expect_refusal(arguments(), "--new-edition")
    publish()
    expect send("ann", "PLAN") == plan
  })
}

test "a member is on the edition of their first choice, even if they've since chosen nothing" {
  with_progress("0", [], () => {
    expect send("ann", "SELECT") == "OK 0"
    write_file("set/e", "E")
    publish()
    for request in ["SELECT", "SELECT 9", "DISCARD 0", "MOVED 0 0"] { _ = send("bob", request) }

    write_file("set/e", "EE")
    publish()
    expect send("ann", "PLAN") == "ERR wrong_edition"
    expect send("bob", "SELECT 4") == listing(["fetch 4", "await 4 3 2 1"])

    write_file("set/e", "E")
    publish()
    expect send("bob", "PLAN") == "ERR wrong_edition"
  })
}

test "CHANGES lists what's gone, and then what's new or different, with paths as in FILES" {
  with_progress("0", [], () => {
    expect send("ann", "CHANGES") == "OK 0"
    for path in ["set/b", "set/d"] { remove_file(path) }

    write_file("set/a b", "B")
    write_file("set/c", each("cCCXCcc", "cCCCCccc", ""))
    write_file("set/e", "")
    publish()
    expect send("ann", "CHANGES")
      == listing(["removed b", "removed d", "added a%20b", "changed c", "added e"])
    expect send("bob", "CHANGES") == "OK 0"
  })
}

test "a file has changed if a byte of it has gone to its neighbor, though no piece has" {
  with_progress("0", [], () => {
    write_file("set/a", "AAAAa")
    write_file("set/b", "aB")
    publish()
    expect send("ann", "CHANGES") == listing(["changed a", "changed b"])
  })
}

test "a member whose edition is published again just carries on" {
  with_progress("2", [1, 2, 3], () => {
    write_file("set/c", "cCCXCcc")
    publish()
    expect send("ann", "CHANGES") == listing(["changed c"])

    write_file("set/c", "cCCCCcc")
    publish()
    expect send("ann", "STATUS") == listing(["complete 2 3 3"])
    expect send("ann", "CHANGES") == "OK 0"
  })
}
