// Publishes new editions with the built server, at the largest number of files and pieces, and
// with very long paths.
import codec
import io
import sha256
import server/listener { Connection }
import ./driver {
  ask, ask_for_lines, check, in_crowd, make_most_files, read_count, read_line,
  select_all_in_reverse, skip_listing, with_server,
}

fn main() {
  try_upgrades_on_most_files()
  try_edition_with_long_paths()
}

// A new file at the start shifts every other one, and pieces of 4 bytes become pieces of 5.
fn try_upgrades_on_most_files() {
  many = make_most_files()
  digest = codec.hex(sha256.sha256("zzzz"))
  with_server(many, 4, "many-data", session: client => {
    in_crowd(30, _ => select_all_in_reverse(), are_different_members: true, read_reply: member => {
      skip_listing(edit member, 1 << 18)
    })

    for piece in 200_000..200_003 { _ = ask_for_lines(edit client, "VERIFY {piece} {digest}") }
  })

  io.rename("{many}/99998", "{many}/0")
  io.save("{many}/0", "a", durable: false)
  with_server(many, 5, "many-data", memory: "256M", flags: ["--new-edition"], session: client => {
    check(ask(edit client, "PLAN") == "ERR wrong_edition", "a member is behind")
    changes = ask_for_lines(edit client, "CHANGES")
    check(changes == ["removed 99998", "added 0"], "two files of many are different")

    // The verified bytes were 800,000 to 800,011, and are now two places earlier.
    upgrade = "UPGRADE {fingerprint(edit client)}"
    plan = ask_for_lines(edit client, upgrade)
    check(plan.size == 209_715 - 2 + 1, "the plan has all but two pieces, and one scrap")
    check(not plan.has("fetch 160000") and not plan.has("fetch 160001"), "two pieces carry over")

    in_crowd(
      30,
      i => if i % 3 == 0 { "CHANGES" } else { upgrade },
      are_different_members: true,
      read_reply: member => {
        size = read_count(edit member)
        check([0, 2, plan.size + 2].has(size), "each of a crowd gets their changes or their plan")
        for _ in 0..size { _ = read_line(edit member) }
      },
    )
  })
}

// These paths take over the 64 MiB that the store allows for a row, or by default for a change.
fn try_edition_with_long_paths() {
  name = "e".repeat(240)
  var folder: Path = "deep/first"
  for _ in 0..14 { folder = "{folder}/{name}" }

  io.make_folders(folder)
  for file in 0..20_000 { io.save("{folder}/{file}", "x", durable: false) }

  with_server("deep", 1, "deep-data", session: client => {
    check(ask_for_lines(edit client, "SELECT 0") == ["fetch 0"], "a file is chosen")
  })

  io.rename("deep/first", "deep/second")
  with_server("deep", 1, "deep-data", flags: ["--new-edition"], session: client => {
    client.send("CHANGES\n")
    skip_listing(edit client, 40_000)
    check(ask(edit client, "UPGRADE {fingerprint(edit client)}") == "OK 0", "the file is gone")
  })
}

fn fingerprint(edit client: Connection) -> Text {
  ask(edit client, "INFO").words().last() else panic("INFO got no reply")
}
