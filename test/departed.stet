// Members who have left hold 12 editions of 100,000 files in 256 MB, until they're forgotten.
import io
import server/listener { Connection }
import ./driver { ask_for_lines, check, with_client, with_server }

fn main() {
  io.make_folders("set")
  for file in 0..100_000 {
    io.save("set/{file.zero_pad(5)}", "0123456789", durable: false)
  }

  for edition in 1..=13 {
    io.save("set/{edition.zero_pad(5)}", "changed-{edition.zero_pad(2)}", durable: false)
    with_server("set", 4, "data", memory: "256M", flags: ["--new-edition"], session: _ => {
      if edition <= 12 { choose_as(edition) }
    })
  }

  for flags in [["--forget-departed"], List<Text>()] {
    with_server(
      "set",
      4,
      "data",
      memory: "256M",
      members: 1,
      flags: flags + ["--new-edition"],
      session: client => { check_is_served(edit client) },
    )
  }
}

fn choose_as(member: Int) {
  with_client(member, client => _ = ask_for_lines(edit client, "SELECT 5")) catch reason {
    panic("expected that a member can choose a file, but that ended with {reason}")
  }
}

fn check_is_served(edit client: Connection) {
  check(ask_for_lines(edit client, "FILES").size == 100_000, "every file is listed")
  plan = ask_for_lines(edit client, "SELECT 5")
  check(plan == ["fetch 12", "fetch 13", "fetch 14", "await 12 4 8 2"], "a file can be chosen")
}
