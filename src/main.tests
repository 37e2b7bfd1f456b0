// These tests run the real main. scene.tests has their collection.
import file_details
import io
import system
import server/scenarios {
  checkpoint, main_host, power_loss, remove_file, run_command, send_sigterm, set_disk_fault, start,
  write_bytes, write_file,
}
import ./scene {
  arguments, expect_last_reply, expect_refusal, four_files, have_request, listing, log_in,
  make_progress, only, pieces, restart, send, start_with, token_of, verify, verify_bytes,
  verify_request, with_files, with_server,
}

with scenarios

test "the files are listed end to end, with the pieces that cover them" {
  with_server(() => {
    expect send("ann", "FILES")
      == listing(["0 0 6 0 2 a", "1 6 1 1 1 b", "2 7 7 1 3 c", "3 14 3 3 2 d"])
  })
}

// The last of the four files is in a folder of its own.
fn with_nested_file(scenario: fn()) {
  with_files(four_files[..3] + [("set/talks/d"[..], four_files[3].1)], scenario: scenario)
}

test "a file in a folder is listed by its whole path, and delivered" {
  with_nested_file(() => {
    expect send("ann", "FILES").ends_with("\n3 14 3 3 2 talks/d")
    make_progress("ann", "3")
    expect send("ann", "GET 3") == "OK 4\nccdd"
  })
}

test "a hidden file is published, but a link and an empty folder aren't" {
  with_server(() => {
    write_file("set/.h", "hh")
    main_host().run_function(() => {
      file_details.make_symlink("a", "set/link")
      io.make_folders("set/empty")
    })

    start_with(arguments())
    expect send("ann", "FILES")
      == listing(["0 0 2 0 1 .h", "1 2 6 0 2 a", "2 8 1 2 1 b", "3 9 7 2 2 c", "4 16 3 4 1 d"])
  })
}

test "files are in the order of their whole paths' bytes" {
  paths = ["set/talk-2", "set/talk/10", "set/talk/9", "set/talk.pdf", "set/Zoo"]
  with_files(paths.map(path => (path, "x".bytes)), () => {
    expect send("ann", "FILES") == listing([
      "0 0 1 0 1 Zoo", "1 1 1 0 1 talk-2", "2 2 1 0 1 talk.pdf", "3 3 1 0 1 talk/10",
      "4 4 1 1 1 talk/9",
    ])
  })
}

test "INFO gives the collection's sizes and its fingerprint" {
  with_nested_file(() => {
    fingerprint = "e26b3095bcf17c40e5dabf65cc363cfa2fa9eaa2100d6b7e4681c115eae2b2c7"
    expect send("ann", "INFO") == "OK 4 5 4 17 {fingerprint}"
  })
}

test "an odd file name can't break up the listing" {
  with_files([("set/a b\nOK 100%", "x")], () => {
    expect send("ann", "FILES") == listing(["0 0 1 0 1 a%20b%0AOK%20100%25"])
  })
}

test "a path is listed by its own bytes, even if they aren't UTF-8" {
  path = each("caf%E9.pdf", "%FF/caf%C3%A9", "%F4%8F%BB%A9")
  name = system.decode_file_name(path.bytes.percent_decode() else panic("badly encoded"))
  with_files([("set/{name}", "x")], () => {
    expect send("ann", "FILES") == listing(["0 0 1 0 1 {path}"])

    // The path now comes from the saved edition, as it was read back from the disk.
    restart()
    expect send("ann", "FILES") == listing(["0 0 1 0 1 {path}"])
    make_progress("ann", "0")
    expect send("ann", "GET 0") == "OK 1\nx"
  })
}

test "a selection gets a plan, which is the member's own" {
  with_server(() => {
    plan =
      listing(["fetch 3", "fetch 4", "fetch 1", "await 1 0 4 2", "await 1 2 0 1", "await 3 2 5 2"])
    expect send("ann", "SELECT 3 1") == plan
    expect send("ann", "SELECT 0 4") == "ERR no_such_file"
    expect send("ann", "SELECT 0 0") == "ERR repeated_file"

    log_in("bob", "bob")
    expect send("bob", "PLAN") == "OK 0"
    expect send("bob", "SELECT 0").starts_with("OK 4")
    expect send("bob", "SELECT") == "OK 0"

    log_in("laptop", "ann")
    expect send("laptop", "PLAN") == plan
  })
}

test "wanted pieces are delivered across file boundaries, and others aren't" {
  with_server(() => {
    _ = send("ann", "SELECT 1 3")
    for piece in [1, 3, 4] {
      expect send("ann", "GET {piece}") == "OK {pieces[piece].size}\n{pieces[piece]}"
    }

    expect send("ann", "GET 0") == "ERR not_wanted"
    expect send("ann", "GET 5") == "ERR no_such_piece"
    expect verify("ann", 0) == "ERR not_wanted"
    expect verify_bytes("ann", 5, "") == "ERR no_such_piece"
    expect send("ann", "STATUS") == listing(["incomplete 1 0 1", "incomplete 3 0 2"])
  })
}

test "a file is announced when its last piece is verified, and a scrap never is" {
  with_server(() => {
    _ = send("ann", "SELECT 2 0")
    expect verify("ann", 0) == "OK 0"
    expect verify("ann", 1) == listing(["complete 0"])
    expect send("ann", "STATUS") == listing(["incomplete 2 1 3", "complete 0 2 2"])
  })
}

test "a piece that fails its check is scheduled again, even if it passed before" {
  with_server(() => {
    plan = send("ann", "SELECT 1")
    expect verify_bytes("ann", 1, "B") == "ERR mismatch"
    expect verify("ann", 1) == listing(["complete 1"])
    expect verify_bytes("ann", 1, "aaXc") == "ERR mismatch"
    expect send("ann", "STATUS") == listing(["incomplete 1 0 1"])
    expect send("ann", "PLAN") == plan
    expect send("ann", "VERIFY 1 {each("ab", "z".repeat(64))}") == "ERR bad_request"
  })
}

test "a piece that has changed on the server's disk isn't delivered" {
  with_server(() => {
    _ = send("ann", "SELECT 0")
    match each(0..3) {
      0 => write_file("set/b", "X")
      1 => write_file("set/b", "")
      else => remove_file("set/b")
    }

    expect send("ann", "GET 1") == "ERR unreadable"
    expect send("ann", "GET 0") == "OK 4\nAAAA"
  })
}

test "a change of selection says what to fetch, reuse and discard" {
  with_server(() => {
    _ = send("ann", "SELECT 0")
    for piece in [0, 1] { _ = verify("ann", piece) }

    expect send("ann", "SELECT 2") == listing([
      "fetch 2", "fetch 3", "discard 0 0 0 4", "keep 1 0 4 2", "keep 1 1 0 1", "reuse 1 2 0 1",
      "await 3 3 0 2",
    ])
    expect send("ann", "DISCARD 0 1") == "ERR still_needed"
    expect send("ann", "DISCARD 0") == "OK"
    expect send("ann", "DISCARD 0") == "OK"
    expect send("ann", "SELECT 0")
      == listing(["fetch 0", "reuse 1 0 4 2", "keep 1 1 0 1", "keep 1 2 0 1"])
  })
}

test "spaces, leading zeros, CR LF and capitals in a digest are allowed, but not a small command" {
  with_server(() => {
    expect send("ann", "SELECT   01 \r") == listing(["fetch 1", "await 1 0 4 2", "await 1 2 0 1"])
    expect send("ann", verify_request(1, "aaBc").upper_ascii()) == listing(["complete 1"])
    expect send("ann", have_request(1, "B").upper_ascii())
      == listing(["keep 1 0 4 2", "keep 1 2 0 1"])
    expect send("ann", "plan") == "ERR bad_request"
  })
}

test "a malformed number is a bad request" {
  with_server(() => {
    number = each("-1", "+1", "x", "1.0", "9223372036854775807", "99999999999999999999")
    expect send("ann", "SELECT {number}") == "ERR bad_request"
  })
}

test "the server won't start with other files than its members chose from" {
  with_server(() => {
    plan = send("ann", "SELECT 1")
    send_sigterm()
    write_file("set/b", "X")
    since = checkpoint()
    start([])
    expect since.exit_codes() == [2]

    write_file("set/b", "B")
    start([])
    log_in("again", "ann")
    expect send("again", "PLAN") == plan
  })
}

test "a piece size outside the limits is refused" {
  with_server(() => expect_refusal(arguments(each(0, 16_777_217)), "--piece-size"))
}

test "pieces have 1 MiB unless another size is given" {
  with_server(() => {
    start_with(["--listen", "127.0.0.1:8090", "--collection", "set"])
    expect send("ann", "INFO").starts_with("OK 4 1 1048576 17 ")
    expect send("ann", "SELECT 1")
      == listing(["fetch 0", "await 0 0 0 6", "await 0 2 0 7", "await 0 3 0 3"])
    expect send("ann", "GET 0") == "OK 17\nAAAAaaBcCCCCccddD"
  })
}

test "the server won't publish its own data" {
  scenarios.run(main, autostart: false, settings: ["MEMBERS=ann:{token_of("ann")}"], () => {
    outcome = run_command("--listen 127.0.0.1:8090 --collection set --data set/data")
    expect outcome.exit_code == 2
    expect outcome.stderr.contains("--data is inside --collection")
  })
}

test "a line that isn't a request closes the connection, and so does QUIT" {
  with_server(() => {
    (request, answer) = each(("HELLO", "ERR bad_request"), ("QUIT", "OK"))
    expect_last_reply("ann", request, answer)
  })
}

test "a second LOGIN closes the connection" {
  with_server(() => expect_last_reply("ann", "LOGIN {token_of("bob")}", "ERR bad_request"))
}

test "a token of over 1,018 bytes is accepted at the start, but can't log in" {
  with_server(() => {
    (size, answer) = each((1_018, "OK bob"), (1_019, "ERR too_long"))
    token = token_of("bob").pad_end(size, 'x')
    start(["{only("ann")},bob:{token}"])
    expect send("bob", "LOGIN {token}") == answer
  })
}

test "a stranger is shown nothing" {
  with_server(() => {
    opening = each("FILES", "LOGIN", "LOGIN ann", "LOGIN {token_of("eve")}", "")
    expect_last_reply("eve", opening, "ERR denied")
  })
}

test "a stranger can't send a long line" {
  with_server(() => {
    expect send("eve", "LOGIN {"x".repeat(2_000)}") == "ERR too_long"
  })
}

test "a member's line may have 2 MiB, and no more" {
  with_server(() => {
    expect send("ann", "STATUS".pad_end(each(64 << 10, (64 << 10) + 1, 2 << 20))) == "OK 0"
    expect send("ann", "STATUS".pad_end((2 << 20) + 1)) == "ERR too_long"
  })
}

test "a member who stalls in long lines holds up only their own long lines" {
  with_server(() => {
    long_request = "STATUS".pad_end(70_000)
    for i in 0..10 {
      log_in("stalled-{i}", "ann")
      expect write_bytes("stalled-{i}", long_request, 100ms).bytes() == ""
    }

    log_in("bob", "bob")
    expect send("bob", long_request) == "OK 0"
    expect send("ann", "STATUS") == "OK 0"
    expect write_bytes("ann", "{long_request}\n", 30s).bytes() == "ERR busy\n"
  })
}

test "a reply that's read slowly doesn't hold up a long line" {
  with_files([("set/talk", "x".repeat(1 << 20))], 1 << 20, () => {
    _ = send("ann", "SELECT 0")
    for name in ["slow-1", "slow-2"] {
      log_in(name, "ann")
      _ = write_bytes(name, "{"GET 0".pad_end(70_000)}\n", 0s)
    }

    expect write_bytes("ann", "{"PLAN".pad_end(70_000)}\n", 30s).bytes() == "OK 1\nfetch 0\n"
  })
}

test "a shutdown doesn't wait for an idle client" {
  with_server(() => {
    expect send("ann", "FILES").starts_with("OK 4")
    since = checkpoint()
    send_sigterm()
    expect since.exit_codes() == [0]
    expect checkpoint().at - since.at < 1000
  })
}

// ## Races and failures

test "when connections verify a file's pieces at once, only the last one finishes it" {
  with_server(() => {
    _ = send("ann", "SELECT 2")
    for piece in 1..=3 { log_in("worker-{piece}", "ann") }

    answers =
      simulate(only: [], () => tasks.map([1, 2, 3], piece => verify("worker-{piece}", piece)))
    expect answers.sorted() == ["OK 0", "OK 0", "OK 1\ncomplete 2"]
  })
}

test "a discard that races with choosing its file is refused, or else its piece is scheduled" {
  with_server(() => {
    _ = send("ann", "SELECT 1")
    _ = verify("ann", 1)
    _ = send("ann", "SELECT")
    log_in("laptop", "ann")

    (plan, answer) = simulate(
      only: [],
      () => tasks.all(() => send("ann", "SELECT 1"), () => send("laptop", "DISCARD 1")),
    )
    if answer == "OK" {
      expect plan == listing(["fetch 1", "await 1 0 4 2", "await 1 2 0 1"])
    } else {
      expect answer == "ERR still_needed"
      expect plan == listing(["keep 1 0 4 2", "reuse 1 1 0 1", "keep 1 2 0 1"])
    }
  })
}

test "a plan survives a power failure, with its scraps to reuse" {
  with_server(() => {
    _ = send("ann", "SELECT 0")
    for piece in [0, 1] { _ = verify("ann", piece) }

    _ = send("ann", "SELECT 1")
    expect send("ann", "DISCARD 0") == "OK"
    power_loss()
    start([])
    log_in("again", "ann")
    expect send("again", "SELECT 1") == listing(["keep 1 0 4 2", "reuse 1 1 0 1", "keep 1 2 0 1"])
  })
}

test "a check that can't be saved doesn't finish a file" {
  with_server(() => {
    _ = send("ann", "SELECT 1")
    set_disk_fault(:full)
    expect verify("ann", 1) == "ERR down"
    log_in("again", "ann")
    expect send("again", "STATUS") == listing(["incomplete 1 0 1"])

    set_disk_fault(:ok)
    expect verify("again", 1) == listing(["complete 1"])
  })
}

test "whatever fails, a file that was announced stays complete" {
  with_server(() => {
    _ = send("ann", "SELECT 1")
    answer = simulate(() => verify("ann", 1))

    log_in("again", "ann")
    status = send("again", "STATUS")
    was_dropped = status == listing(["incomplete 1 0 1"]) and not answer.starts_with("OK")
    expect status == listing(["complete 1 1 1"]) or was_dropped
  })
}

test "whatever fails, a change that's repeated until it's confirmed outlasts a power failure" {
  with_server(() => {
    _ = send("ann", "SELECT 0")
    for piece in [0, 1] { _ = verify("ann", piece) }

    _ = send("ann", "SELECT 1 3")
    reused = ["keep 1 0 4 2", "reuse 1 1 0 1", "keep 1 2 0 1"]
    chosen_again = listing(["reuse 0 0 0 4", "reuse 1 0 4 2", "keep 1 1 0 1", "keep 1 2 0 1"])
    (request, answer, plan) = match each(0..5) {
      0 => ("SELECT 0", chosen_again, chosen_again)
      1 => (
        verify_request(4, "D"),
        "OK 0",
        listing(["fetch 3", "discard 0 0 0 4"] + reused + ["await 3 2 5 2"]),
      )
      2 => (
        verify_request(1, "X"),
        "ERR mismatch",
        listing([
          "fetch 1", "fetch 3", "fetch 4", "discard 0 0 0 4", "await 1 0 4 2", "await 1 2 0 1",
          "await 3 2 5 2",
        ]),
      )
      3 => (
        "MOVED 1 1",
        listing(["complete 1"]),
        listing([
          "fetch 3", "fetch 4", "discard 0 0 0 4", "keep 1 0 4 2", "keep 1 2 0 1", "await 3 2 5 2",
        ]),
      )
      else => ("DISCARD 0", "OK", listing(["fetch 3", "fetch 4"] + reused + ["await 3 2 5 2"]))
    }

    first_answer = simulate(() => send("ann", request))
    if first_answer != answer {
      expect first_answer is "" | "ERR down"
      log_in("again", "ann")
      expect send("again", request) == answer
    }

    power_loss()
    start([])
    log_in("later", "ann")
    expect send("later", "PLAN") == plan
  })
}

// README.md warns of this.
test "a repeat that comes after another connection's change is a change of its own" {
  with_server(() => {
    _ = send("ann", "SELECT 0")
    _ = verify("ann", 1)
    expect send("ann", "SELECT 1") == listing(["keep 1 0 4 2", "reuse 1 1 0 1", "keep 1 2 0 1"])

    log_in("laptop", "ann")
    _ = send("laptop", "SELECT 1 3")
    expect send("ann", "SELECT 1") == listing(["keep 1 0 4 2", "reuse 1 1 0 1", "keep 1 2 0 1"])
    expect send("laptop", "STATUS") == listing(["incomplete 1 1 1"])
  })
}
