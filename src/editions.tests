// Publishing new editions and upgrading to them, on the real main. Each test begins with
// README.md's files, which lie as scene.tests shows.
import tasks
import server/scenarios { power_loss, remove_file, set_disk_fault, start, write_file }
import ./scene {
  arguments, expect_last_reply, expect_refusal, fingerprint, have_request, listing, log_in,
  make_progress, publish, restart, send, start_with, upgrade, verify_bytes, verify_request,
  with_progress,
}

with scenarios

// ## Publishing

test "other files or another piece size need --new-edition, and only once" {
  with_progress("0", [0, 1], () => {
    piece_size = each(3, 4)
    if piece_size == 4 { write_file("set/e", "EE") }
    expect_refusal(arguments(piece_size), "--new-edition")

    publish(piece_size)
    info = send("ann", "INFO")
    expect info.starts_with(if piece_size == 4 { "OK 5 5 4 19 " } else { "OK 4 6 3 17 " })
    start_with(arguments(piece_size))
    expect send("ann", "INFO") == info
  })
}

test "--new-edition is harmless when nothing has changed" {
  with_progress("0", [0, 1], () => {
    first = fingerprint()
    publish()
    expect fingerprint() == first
    expect send("ann", "STATUS") == listing(["complete 0 2 2"])
  })
}

test "--new-edition isn't needed until someone has chosen a file" {
  with_progress("", [], () => {
    write_file("set/e", "EE")
    start_with(arguments())
    expect send("ann", "SELECT 4") == listing(["fetch 4", "await 4 3 2 1"])
  })
}

// ## Members who are behind

test "a member who is behind is refused whatever their numbers, and can then carry on" {
  with_progress("0", [0, 1], () => {
    plan = send("ann", "SELECT 1")
    write_file("set/b", "X")
    publish()
    requests: List<Text> = [
      "SELECT 0",
      "SELECT 9",
      "SELECT 0 0",
      "SELECT",
      "PLAN",
      "GET 1",
      "GET 4",
      "GET 99",
      verify_request(1, "aaXc"),
      verify_request(1, "wrong"),
      verify_request(99, ""),
      "MOVED 1 1",
      "MOVED 99 99",
      "STATUS",
      "DISCARD 0",
      "DISCARD 1",
      "DISCARD 99",
      "DISCARD",
    ]
    for request in requests { expect send("ann", request) == "ERR wrong_edition" }

    expect send("ann", "FILES").starts_with("OK 4")
    expect send("ann", "GET x") == "ERR bad_request"

    write_file("set/b", "B")
    expect_refusal(arguments(), "--new-edition")
    publish()
    expect send("ann", "PLAN") == plan
  })
}

test "a member is on the edition of their first choice, even if they've since chosen nothing" {
  with_progress("0", [], () => {
    expect send("ann", "SELECT") == "OK 0"
    write_file("set/e", "E")
    publish()
    for request in ["SELECT", "SELECT 9", "DISCARD 0", "MOVED 0 0"] { _ = send("bob", request) }

    write_file("set/e", "EE")
    publish()
    expect send("ann", "PLAN") == "ERR wrong_edition"
    expect send("bob", "SELECT 4") == listing(["fetch 4", "await 4 3 2 1"])

    write_file("set/e", "E")
    publish()
    expect send("bob", "PLAN") == "ERR wrong_edition"
  })
}

test "CHANGES lists what's gone, and then what's new or different, with paths as in FILES" {
  with_progress("0", [], () => {
    expect send("ann", "CHANGES") == "OK 0"
    for path in ["set/b", "set/d"] { remove_file(path) }

    write_file("set/a b", "B")
    write_file("set/c", each("cCCXCcc", "cCCCCccc", ""))
    write_file("set/e", "")
    publish()
    expect send("ann", "CHANGES")
      == listing(["removed b", "removed d", "added a%20b", "changed c", "added e"])
    expect send("bob", "CHANGES") == "OK 0"
  })
}

test "a file has changed if a byte of it has gone to its neighbor, though no piece has" {
  with_progress("0", [], () => {
    write_file("set/a", "AAAAa")
    write_file("set/b", "aB")
    publish()
    expect send("ann", "CHANGES") == listing(["changed a", "changed b"])
  })
}

// ## Upgrading

test "a file that's added at the end costs a member nothing but an upgrade" {
  with_progress("0", [0, 1], () => {
    first = fingerprint()
    write_file("set/e", "EE")
    expect_refusal(arguments(), "--new-edition")
    publish()
    for request in ["PLAN", "SELECT 1", "GET 99", "UPGRADE {first}"[..]] {
      expect send("ann", request) == "ERR wrong_edition"
    }

    expect send("ann", "CHANGES") == listing(["added e"])
    plan = listing(["keep 1 1 0 1", "keep 1 2 0 1"])
    expect upgrade("ann") == plan
    expect send("ann", "STATUS") == listing(["complete 0 2 2"])

    start_with(arguments())
    expect upgrade("ann") == plan
    expect send("ann", "CHANGES") == "OK 0"
    expect send("bob", "SELECT 4") == listing(["fetch 4", "await 4 3 2 1"])
  })
}

test "a file that's added in the middle shifts the pieces, and only its own is fetched again" {
  with_progress("2 0", [0, 1, 2, 3], () => {
    write_file("set/aa", "XX")
    publish()
    expect upgrade("ann") == listing(["fetch 1", "await 1 1 0 2", "keep 2 2 0 1"])
    expect send("ann", "STATUS") == listing(["complete 3 2 2", "incomplete 0 1 2"])
    expect verify_bytes("ann", 1, "aaXX") == listing(["complete 0"])
  })
}

test "a changed file stays chosen, and none of its bytes carries over" {
  with_progress("3 2 0", [0, 1, 2, 3, 4], () => {
    write_file("set/c", "cCCXCcc")
    publish()
    expect send("ann", "CHANGES") == listing(["changed c"])
    expect upgrade("ann") == listing(["fetch 3", "fetch 1", "fetch 2", "await 1 1 0 1"])
    expect send("ann", "STATUS")
      == listing(["incomplete 3 1 2", "incomplete 2 0 3", "incomplete 0 1 2"])
  })
}

test "a rename is a removal and an addition" {
  with_progress("3 1 2", [1, 2, 3, 4], () => {
    remove_file("set/b")
    write_file("set/z", "B")
    publish()
    expect send("ann", "CHANGES") == listing(["removed b", "added z"])
    expect upgrade("ann") == listing(["keep 1 0 4 2"])
    expect send("ann", "STATUS") == listing(["complete 2 1 1", "complete 1 3 3"])
  })
}

test "scraps and parts to move carry over to another piece size" {
  with_progress("0", [0, 1], () => {
    make_progress("ann", "2", [2, 3])
    publish(3)
    expect send("ann", "STATUS") == "ERR wrong_edition"
    expect send("ann", "CHANGES") == "OK 0"
    expect upgrade("ann") == listing([
      "discard 0 0 0 3", "discard 1 0 3 3", "keep 2 1 0 1", "reuse 2 2 0 2", "keep 4 3 0 1",
    ])
    expect send("ann", "STATUS") == listing(["incomplete 2 3 3"])
    expect send("ann", "MOVED 2 2") == listing(["complete 2"])
  })
}

test "a member whose edition is published again just carries on" {
  with_progress("2", [1, 2, 3], () => {
    log_in("bob", "bob")
    make_progress("bob", "2", [1, 2, 3])
    write_file("set/c", "cCCXCcc")
    publish()
    expect upgrade("bob").starts_with("OK")

    write_file("set/c", "cCCCCcc")
    publish()
    expect send("ann", "STATUS") == listing(["complete 2 3 3"])
    expect send("ann", "CHANGES") == "OK 0"
    expect send("bob", "STATUS") == "ERR wrong_edition"
    expect send("bob", "CHANGES") == listing(["changed c"])
  })
}

test "an edition that a member missed makes no difference" {
  with_progress("2", [1, 2, 3], () => {
    write_file("set/c", "cCCXCcc")
    publish()
    write_file("set/c", "cCCCCcc")
    remove_file("set/a")
    publish()
    expect send("ann", "CHANGES") == listing(["removed a"])
    expect upgrade("ann") == listing(["keep 0 0 0 1"])
    expect send("ann", "STATUS") == listing(["complete 1 2 2"])
  })
}

test "UPGRADE takes one word, which has to be the current fingerprint" {
  with_progress("0", [0, 1], () => {
    is_behind = each(true, false)
    if is_behind { publish(3) }
    current = fingerprint()
    for word in ["x", "0", "é", current.upper_ascii(), current[..63], "{current}0"] {
      expect send("ann", "UPGRADE {word}") == "ERR wrong_edition"
    }

    expect (send("ann", "STATUS") == "ERR wrong_edition") == is_behind
    expect send("ann", each("UPGRADE", "UPGRADE {current} 0"[..])) == "ERR bad_request"
  })
}

test "an upgrade puts a member on an edition only if they've ever chosen a file" {
  with_progress("1", [], () => {
    remove_file("set/b")
    publish()
    for member in ["ann", "bob"] { expect upgrade(member) == "OK 0" }

    write_file("set/b", "B")
    publish()
    expect send("bob", "STATUS") == "OK 0"
    expect send("ann", "STATUS") == "ERR wrong_edition"
    expect upgrade("ann") == "OK 0"
  })
}

// ## Connections that logged in while their member was behind

test "a connection is refused until it has itself upgraded, whatever the others have done" {
  with_progress("3", [3, 4], () => {
    write_file("set/0", "0000")
    publish()
    log_in("laptop", "ann")
    plan = listing(["keep 4 3 5 2"])
    expect upgrade("ann") == plan
    for request in ["SELECT 3", "DISCARD 0", "GET 4", "STATUS", "UPGRADE 0", "PLAN"] {
      expect send("laptop", request) == "ERR wrong_edition"
    }

    log_in("later", "ann")
    expect send("later", "STATUS") == listing(["complete 4 2 2"])

    expect send("laptop", "CHANGES") == "OK 0"
    expect upgrade("laptop") == plan
    expect send("laptop", "STATUS") == listing(["complete 4 2 2"])
  })
}

test "a connection that has yet to upgrade is still closed by a bad request, or by QUIT" {
  with_progress("1", [], () => {
    write_file("set/0", "0000")
    publish()
    for connection in ["laptop", "phone"] { log_in(connection, "ann") }

    expect upgrade("ann") == listing(["fetch 2", "await 2 1 4 2", "await 2 3 0 1"])
    expect send("laptop", have_request(2, "B")) == "ERR wrong_edition"
    expect_last_reply("laptop", "GET x", "ERR bad_request")
    expect_last_reply("phone", "QUIT", "OK")
  })
}

test "a long line is refused until its connection has upgraded, and may be the upgrade" {
  with_progress("3", [3, 4], () => {
    write_file("set/0", "0000")
    publish()
    log_in("laptop", "ann")
    plan = upgrade("ann")
    expect send("laptop", "SELECT 3".pad_end(70_000)) == "ERR wrong_edition"
    expect send("laptop", "FILES") == send("ann", "FILES")
    expect send("laptop", "UPGRADE {fingerprint()}".pad_end(70_000)) == plan
    expect send("laptop", "PLAN") == plan
  })
}

// ## Races and failures

// Ann and Bob have finished files 2 and 0, and a file is then added between those. That renumbers
// both their files and their pieces, so an upgrade changes both of a member's rows.
fn with_shifted_files(scenario: fn()) {
  with_progress("2 0", [0, 1, 2, 3], () => {
    log_in("bob", "bob")
    make_progress("bob", "2 0", [0, 1, 2, 3])
    write_file("set/aa", "XX")
    scenario()
  })
}

const shifted_plan = listing(["fetch 1", "await 1 1 0 2", "keep 2 2 0 1"])

test "upgrades at the same time are each made once" {
  with_shifted_files(() => {
    publish()
    log_in("laptop", "ann")
    request = "UPGRADE {fingerprint()}"
    connections = ["ann", "laptop", "bob"]
    answers = simulate(only: [], () => tasks.map(connections, name => send(name, request)))
    expect answers.all(answer => answer == shifted_plan)
    expect connections.all(name => send(name, "PLAN") == shifted_plan)
  })
}

test "a change that races with another connection's upgrade is refused" {
  with_shifted_files(() => {
    publish()
    log_in("laptop", "ann")
    request = "UPGRADE {fingerprint()}"
    delay = each(0ms, 1ms, 50ms)
    (plan, answer) = simulate(only: [], () => {
      tasks.all(
        () => send("ann", request),
        () => {
          _ = tasks.sleep(delay)
          verify_bytes("laptop", 1, "aaXX")
        },
      )
    })

    expect plan == shifted_plan and answer == "ERR wrong_edition"
    expect send("ann", "PLAN") == shifted_plan
  })
}

test "a connection that logs in while an upgrade is being saved has to upgrade too" {
  with_shifted_files(() => {
    publish()
    request = "UPGRADE {fingerprint()}"
    set_disk_fault(:slow(2s))
    (plan, _) = tasks.all(
      () => send("ann", request),
      () => {
        _ = tasks.sleep(1s)
        log_in("laptop", "ann")
      },
    )

    expect plan == shifted_plan
    expect send("laptop", "PLAN") == "ERR wrong_edition"
  })
}

test "an upgrade that can't be saved leaves the member behind" {
  with_shifted_files(() => {
    publish()
    set_disk_fault(:full)
    expect upgrade("ann") == "ERR down"
    log_in("again", "ann")
    expect send("again", "PLAN") == "ERR wrong_edition"

    set_disk_fault(:ok)
    expect upgrade("again") == shifted_plan
  })
}

test "whatever fails, an upgrade is saved whole or not at all, and is safe to repeat" {
  with_shifted_files(() => {
    publish()
    request = "UPGRADE {fingerprint()}"
    answer = simulate(() => send("ann", request))
    expect answer == shifted_plan or answer is "" | "ERR down"

    restart()
    plan = send("ann", "PLAN")
    expect plan == shifted_plan or (plan == "ERR wrong_edition" and answer != shifted_plan)
    expect send("ann", request) == shifted_plan
  })
}

test "whatever fails as an edition is published, it or the last one can be served" {
  set_time_limit(120s)
  with_shifted_files(() => {
    plan = send("ann", "PLAN")
    simulate(() => start(arguments() + ["--new-edition"]))
    power_loss()
    if each(true, false) {
      publish()
      expect send("ann", "CHANGES") == listing(["added aa"])
      expect upgrade("ann") == shifted_plan
    } else {
      remove_file("set/aa")
      publish()
      expect send("ann", "PLAN") == plan
    }
  })
}
