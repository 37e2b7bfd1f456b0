// Parts that are apart, and confirming their moves, on the real main. scene.tests has the
// collection, where choosing file 0 makes scraps of files 1 and 2 in piece 1.
import tasks
import server/scenarios { set_disk_fault }
import ./scene { listing, log_in, restart, send, verify, verify_bytes, with_progress }

with scenarios

test "a scrap is still to be moved after the reply that said so was lost" {
  with_progress("0", [1], () => {
    _ = send("ann", "SELECT 0 1")
    if each(true, false) { restart() }
    expect send("ann", "SELECT 1 0") == listing(["fetch 0", "reuse 1 1 0 1", "keep 1 2 0 1"])
    expect send("ann", "STATUS") == listing(["incomplete 1 1 1", "incomplete 0 1 2"])
    for _ in 0..2 { expect send("ann", "MOVED 1 1") == listing(["complete 1"]) }

    restart()
    expect send("ann", "PLAN") == listing(["fetch 0", "keep 1 2 0 1"])
  })
}

test "a scrap that's chosen before its piece is verified is to be moved afterward" {
  with_progress("0", [], () => {
    if each(true, false) { expect send("ann", "GET 1") == "OK 4\naaBc" }
    expect send("ann", "SELECT 0 1") == listing(["fetch 0", "fetch 1", "await 1 2 0 1"])
    expect verify("ann", 1) == listing(["reuse 1 1 0 1"])
    expect send("ann", "MOVED 1 1") == listing(["complete 1"])
    expect send("ann", "PLAN") == listing(["fetch 0", "keep 1 2 0 1"])
  })
}

test "a refused MOVED confirms nothing, and an accepted one only what it names" {
  with_progress("0", [1], () => {
    _ = send("ann", "SELECT 2 1 0")
    expect send("ann", "MOVED 1 1 0 4") == "ERR no_such_file"
    expect send("ann", "MOVED 1 4 5 0") == "ERR no_such_piece"
    expect send("ann", "MOVED") == "OK 0"
    expect send("ann", "MOVED 1 2") == "OK 0"
    plan = listing(["fetch 2", "fetch 3", "fetch 0", "reuse 1 1 0 1", "await 3 3 0 2"])
    expect send("ann", "PLAN") == plan
    expect send("ann", each("MOVED 1", "MOVED 1 1 9", "MOVED 1 1 1 x")) == "ERR bad_request"

    log_in("again", "ann")
    expect send("again", "PLAN") == plan
  })
}

test "a move can't be confirmed before its file is chosen" {
  with_progress("0", [1], () => {
    expect send("ann", "MOVED 1 1") == "OK 0"
    expect send("ann", "SELECT 1") == listing(["keep 1 0 4 2", "reuse 1 1 0 1", "keep 1 2 0 1"])
    expect send("ann", "SELECT 0").starts_with("OK")
    expect send("ann", "MOVED 1 1") == "OK 0"
    expect send("ann", "SELECT 1") == listing(["keep 1 0 4 2", "reuse 1 1 0 1", "keep 1 2 0 1"])
  })
}

test "a part stays apart through a failed check" {
  with_progress("0", [1], () => {
    _ = send("ann", "SELECT 0 1")
    expect verify_bytes("ann", 1, "aaXc") == "ERR mismatch"
    expect send("ann", "PLAN") == listing(["fetch 0", "fetch 1", "await 1 2 0 1"])
    expect send("ann", "MOVED 1 1") == "OK 0"
    expect verify("ann", 1) == listing(["reuse 1 1 0 1"])
  })
}

test "a finished file that's dropped and chosen again is complete once every part is moved" {
  with_progress("0", [0, 1], () => {
    _ = send("ann", "SELECT")
    expect send("ann", "SELECT 0")
      == listing(["reuse 0 0 0 4", "reuse 1 0 4 2", "keep 1 1 0 1", "keep 1 2 0 1"])
    expect send("ann", "STATUS") == listing(["incomplete 0 2 2"])
    expect send("ann", "MOVED 0 0") == "OK 0"
    expect send("ann", "MOVED 1 0") == listing(["complete 0"])
  })
}

test "nothing is apart in a piece that has been discarded, even if it was never verified" {
  with_progress("0", if each(true, false) { [0, 1] } else { [] }, () => {
    _ = send("ann", "SELECT")
    expect send("ann", "DISCARD 0 1") == "OK"
    _ = send("ann", "SELECT 0 1")
    expect verify("ann", 0) == "OK 0"
    expect verify("ann", 1) == listing(["complete 0", "complete 1"])
  })
}

test "an awaited part stays apart while no plan mentions it" {
  with_progress("0", [], () => {
    expect send("ann", "SELECT") == "OK 0"
    _ = send("ann", "SELECT 2 0 1")
    expect verify("ann", 0) == "OK 0"
    expect verify("ann", 1) == listing(["reuse 1 1 0 1", "reuse 1 2 0 1", "complete 0"])
  })
}

test "MOVED lists each finished file that it names once, in rank order" {
  with_progress("0", [0, 1], () => {
    _ = send("ann", "SELECT 1 2 0")
    expect send("ann", "MOVED 4 0 2 0 0 2") == listing(["complete 0"])
    expect send("ann", "MOVED 0 0 1 1 1 0 1 1 1 3") == listing(["complete 1", "complete 0"])
  })
}

test "a move that can't be saved doesn't finish a file" {
  with_progress("0", [1], () => {
    _ = send("ann", "SELECT 1")
    set_disk_fault(:full)
    expect send("ann", "MOVED 1 1") == "ERR down"
    log_in("again", "ann")
    expect send("again", "STATUS") == listing(["incomplete 1 1 1"])
  })
}

test "when connections confirm a file's moves at once, only the last one finishes it" {
  with_progress("0", [0, 1], () => {
    for request in ["SELECT", "SELECT 0"] { _ = send("ann", request) }

    log_in("laptop", "ann")
    (first, second) = simulate(
      only: [],
      () => tasks.all(() => send("ann", "MOVED 0 0"), () => send("laptop", "MOVED 1 0")),
    )
    expect [first, second].sorted() == ["OK 0", "OK 1\ncomplete 0"]
  })
}

test "a move that races with dropping its file leaves the part apart" {
  with_progress("0", [1], () => {
    _ = send("ann", "SELECT 1")
    log_in("laptop", "ann")
    _ = simulate(
      only: [],
      () => tasks.all(() => send("ann", "MOVED 1 1"), () => send("laptop", "SELECT")),
    )
    expect send("ann", "SELECT 1") == listing(["keep 1 0 4 2", "reuse 1 1 0 1", "keep 1 2 0 1"])
  })
}
