// The real main opens data that a server from before MOVED saved.
import server/scenarios
import ./scene { listing, restart, send, verify_request, with_files }

with scenarios

// That server wrote these as Ann sent SELECT 0, verified piece 1, and sent SELECT 0 1. The log's
// padding is cut off.
const empty_log: [u8] = embed "../test/old-data/state.0"
const log: [u8] = embed "../test/old-data/state.1"
const log_end: [u8] = embed "../test/old-data/state.end"

fn with_old_data(scenario: fn()) {
  with_files(
    [
      ("set/a", "AAAAaa"),
      ("set/b", "B"),
      ("set/c", "cCCCCcc"),
      ("set/d", "ddD"),
      ("data/state.0", empty_log),
      ("data/state.1", log),
      ("data/state.end", log_end),
    ],
    scenario: scenario,
  )
}

test "old data has the same plan, and each part that it gives advice for is apart" {
  with_old_data(() => {
    expect send("ann", "PLAN") == listing(["fetch 0", "reuse 1 1 0 1", "keep 1 2 0 1"])
    expect send("ann", "STATUS") == listing(["incomplete 0 1 2", "incomplete 1 1 1"])
    expect send("ann", "SELECT 1 2") == listing([
      "fetch 2", "fetch 3", "keep 1 0 4 2", "reuse 1 1 0 1", "reuse 1 2 0 1", "await 3 3 0 2",
    ])
  })
}

test "an old reuse line outlasts other changes, and doesn't come back once it's confirmed" {
  with_old_data(() => {
    request = each("PLAN", "SELECT 1 0", verify_request(0, "AAAA")[..], "DISCARD 4", "MOVED 1 2")
    expect send("ann", request).starts_with("OK")
    restart()
    expect send("ann", "PLAN").ends_with("\nreuse 1 1 0 1\nkeep 1 2 0 1")

    expect send("ann", "MOVED 1 1") == listing(["complete 1"])
    restart()
    expect send("ann", "SELECT 1").ends_with("\nkeep 1 0 4 2\nkeep 1 2 0 1")
  })
}
