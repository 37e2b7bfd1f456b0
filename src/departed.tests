// Members who leave, and --forget-departed, on the real main. Each test begins with the files that
// scene.tests shows.
import server/scenarios {
  checkpoint, kill, power_loss, remove_file, run_command, send_sigterm, start, start_command,
  stored_rows, write_file,
}
import ./scene {
  arguments, expect_refusal, listing, log_in, make_progress, members, only, publish, send,
  start_with, token_of, upgrade, verify, with_progress, with_server,
}

with scenarios

const bobs_plan = listing(["fetch 3", "fetch 4", "await 3 2 5 2"])

fn bob_chooses_file_3() {
  log_in("bob", "bob")
  expect send("bob", "SELECT 3") == bobs_plan
}

fn forgetting_bob() -> List<Text> { [only("ann")] + arguments() + ["--forget-departed"] }

fn start_with_both() { start_with([members()] + arguments()) }

fn expect_to_forget(count: Int, settings: [Text]) {
  since = checkpoint()
  start(settings)
  expect since.was_logged("forgot {count} departed")
}

test "a member who is left out loses nothing until they're forgotten" {
  with_progress("0", [0, 1], () => {
    bob_chooses_file_3()
    start([only("ann")] + arguments())
    start_with_both()
    expect send("bob", "PLAN") == bobs_plan

    expect_to_forget(1, forgetting_bob())
    if each(true, false) { kill() } else { power_loss() }
    expect_to_forget(0, forgetting_bob())
    start_with_both()
    expect send("bob", "STATUS") == "OK 0"
    expect send("ann", "STATUS") == listing(["complete 0 2 2"])
  })
}

test "a refused start forgets nobody, even if only departed members are in its way" {
  with_progress("0", [0, 1], () => {
    bob_chooses_file_3()
    write_file("set/0", "0000")
    expect_refusal(forgetting_bob() + [only(each("ann", "eve"))], "--new-edition")
    start_with([members()] + arguments() + ["--new-edition"])
    expect upgrade("bob") == listing(["fetch 4", "fetch 5", "await 4 3 5 2"])
  })
}

test "a start can both publish and forget" {
  with_progress("0", [0, 1], () => {
    bob_chooses_file_3()
    write_file("set/0", "0000")
    expect_to_forget(1, forgetting_bob() + ["--new-edition"])
    start_with_both()
    expect send("ann", "STATUS") == "ERR wrong_edition"
    expect send("ann", "CHANGES") == listing(["added 0"])
    expect upgrade("ann") == listing(["keep 2 2 0 1", "keep 2 3 0 1"])
    expect send("bob", "SELECT 1")
      == listing(["fetch 1", "fetch 2", "await 2 2 0 1", "await 2 3 0 1"])
  })
}

test "an old edition goes once nobody is on it, whether they left or upgraded" {
  with_progress("0", [0, 1], () => {
    bob_chooses_file_3()
    write_file("set/0", "0000")
    publish()
    _ = upgrade("ann")
    has_upgraded = each(true, false)
    if has_upgraded { _ = upgrade("bob") }
    expect stored_rows("editions.files").size == 2

    if has_upgraded {
      expect_to_forget(0, arguments() + ["--forget-departed"])
    } else {
      expect_to_forget(1, forgetting_bob())
    }

    expect stored_rows("editions.files").size == 1
  })
}

test "a departed member's edition is kept if it's the one being published" {
  with_progress("0", [0, 1], () => {
    bob_chooses_file_3()
    write_file("set/0", "0000")
    publish()
    _ = upgrade("ann")
    remove_file("set/0")
    expect_to_forget(1, forgetting_bob() + ["--new-edition"])
    start_with_both()
    expect upgrade("ann") == listing(["keep 1 1 0 1", "keep 1 2 0 1"])
  })
}

test "once everyone who chose a file is forgotten, the files may change without the flag" {
  with_progress("0", [0, 1], () => {
    bob_chooses_file_3()
    expect_to_forget(2, forgetting_bob() + [only("eve")])
    write_file("set/0", "0000")
    start_with_both()
    expect send("ann", "STATUS") == "OK 0"
  })
}

test "a start that can't listen has still forgotten, and counts only those who had chosen a file" {
  with_server(() => {
    all_three = "{members()},cy:{token_of("cy")}"
    start_with([all_three])
    make_progress("bob", "3", [4])
    expect send("bob", "SELECT") == listing(["discard 4 3 2 1"])
    log_in("cy", "cy")
    expect send("cy", "SELECT") == "OK 0"

    // A server with other data has the port.
    start([only("ann")] + arguments() + ["--data", "other"])
    outcome = run_command((arguments() + ["--forget-departed"]).join(" "))
    expect outcome.exit_code == 1 and outcome.stderr.contains("forgot 1 departed")

    start_with([all_three] + arguments())
    expect send("bob", "PLAN") == "OK 0"
  })
}

test "whatever fails, forgetting is saved whole or not at all, and a member who stays loses nothing" {
  set_time_limit(120s)
  with_progress("0", [0, 1], () => {
    bob_chooses_file_3()
    _ = verify("bob", 4)
    write_file("set/0", "0000")
    publish()
    _ = upgrade("ann")

    // A start that a fault cuts short isn't tried again, as it would be by `start`.
    start([only("ann")] + arguments())
    send_sigterm()
    since = checkpoint()
    command = (arguments() + ["--forget-departed"]).join(" ")
    simulate(() => _ = start_command(command).wait_for_exit(1s))
    was_confirmed = since.was_logged("forgot")
    power_loss()
    start_with_both()
    expect send("ann", "STATUS") == listing(["complete 1 2 2"])
    if send("bob", "STATUS") == "OK 0" {
      expect stored_rows("editions.files").size == 1
      expect send("bob", "SELECT 4") == listing(["fetch 4", "fetch 5", "await 4 3 5 2"])
    } else {
      expect not was_confirmed
      expect upgrade("bob") == listing(["fetch 4", "await 4 3 5 2"])
    }
  })
}
