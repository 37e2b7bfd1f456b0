// Helpers for the tests that run the real main on a simulated network, disk and clock.
import codec
import sha256
import server/scenarios {
  checkpoint, close, main_host, power_loss, send_sigterm, start, write_bytes,
}
import ./main

pub fn token_of(member: Str) -> Text { "the-secret-token-of-{member}" }

pub fn members() -> Text { "MEMBERS=ann:{token_of("ann")},bob:{token_of("bob")}" }

pub fn only(member: Str) -> Text { "MEMBERS={member}:{token_of(member)}" }

pub fn arguments(piece_size: Int = 4) -> List<Text> {
  ["--listen", "127.0.0.1:8090", "--collection", "set", "--piece-size", "{piece_size}"]
}

// Starts the server, and logs Ann in on the connection "ann".
pub fn with_files(files: [(Str, [u8])], piece_size: Int = 4, scenario: fn()) {
  settings = [members()] + arguments(piece_size)
  scenarios.run(
    main.main,
    // `simulate` only waits for a restarted server to listen if `run` started it.
    autostart: not files.is_empty(),
    settings: settings.map(setting => setting[..]),
    files: files,
    () => {
      if files.is_empty() {
        main_host().edit_disk((edit disk) => disk.folders["set"] = true)
        start([])
      }

      log_in("ann", "ann")
      scenario()
    },
  )
}

// These are README.md's four files, which lie like this in pieces of four bytes:
//
//     piece  0    1    2    3    4
//     bytes  AAAA aaBc CCCC ccdd D
//     file   0000 0012 2222 2233 3
pub const four_files: [(Str, [u8])] = [
  ("set/a", "AAAAaa"),
  ("set/b", "B"),
  ("set/c", "cCCCCcc"),
  ("set/d", "ddD"),
]

pub fn with_server(scenario: fn()) { with_files(four_files, scenario: scenario) }

// Begins with the four files, once Ann has made this progress.
pub fn with_progress(ranking: Str, verified: [Int], scenario: fn()) {
  with_server(() => {
    make_progress("ann", ranking, verified)
    scenario()
  })
}

// Chooses these files, and verifies these pieces of the four files.
pub fn make_progress(connection: Str, ranking: Str, verified: [Int] = []) {
  expect send(connection, "SELECT {ranking}").starts_with("OK")
  for piece in verified { expect verify(connection, piece).starts_with("OK") }
}

// Sends a request on the named connection, which stays open. Returns the reply without its last
// newline, or "" if there wasn't one.
pub fn send(connection: Str, request: Str) -> Text {
  write_bytes(connection, "{request}\n", 10s).bytes().utf8_lossy().trim_suffix("\n")
}

// The request has to get this answer and close the connection, so that the next one isn't run.
pub fn expect_last_reply(connection: Str, request: Str, answer: Str) {
  reply = write_bytes(connection, "{request}\nFILES\n", 1s)
  expect reply.bytes() == "{answer}\n"
  expect reply.is_closed()
}

pub fn log_in(connection: Str, member: Str) {
  expect send(connection, "LOGIN {token_of(member)}") == "OK {member}"
}

// Cuts the server's power, starts it again, and logs Ann back in.
pub fn restart() {
  power_loss()
  start([])
  close("ann")
  log_in("ann", "ann")
}

// Restarts the server with these arguments, and logs Ann and Bob in on connections of their names.
pub fn start_with(arguments: [Text]) {
  start(arguments)
  for member in ["ann", "bob"] {
    _ = write_bytes(member, "", 0s)  // Only a connection that has been used can be closed.
    close(member)
    log_in(member, member)
  }
}

pub fn publish(piece_size: Int = 4) { start_with(arguments(piece_size) + ["--new-edition"]) }

// Starts the server, which has to exit with 2 and log this reason.
pub fn expect_refusal(arguments: [Text], reason: Str) {
  if scenarios.program_is_running() { send_sigterm() }
  since = checkpoint()
  start(arguments)
  expect since.exit_codes() == [2]
  expect since.was_logged(reason)
}

pub fn fingerprint(connection: Str = "ann") -> Text {
  send(connection, "INFO").words().last() else panic("INFO got no reply")
}

pub fn upgrade(connection: Str) -> Text { send(connection, "UPGRADE {fingerprint(connection)}") }

pub const pieces: List<Text> = ["AAAA", "aaBc", "CCCC", "ccdd", "D"]

pub fn verify_request(piece: Int, bytes: [u8]) -> Text {
  "VERIFY {piece} {codec.hex(sha256.sha256(bytes))}"
}

pub fn verify_bytes(connection: Str, piece: Int, bytes: Str) -> Text {
  send(connection, verify_request(piece, bytes))
}

pub fn verify(connection: Str, piece: Int) -> Text {
  verify_bytes(connection, piece, pieces[piece])
}

pub fn have_request(file: Int, bytes: [u8]) -> Text {
  "HAVE {file} {codec.hex(sha256.sha256(bytes))}"
}

pub fn listing(lines: [Str]) -> Text {
  var text = "OK {lines.size}"
  for line in lines { text.add("\n{line}") }

  text
}

// Returns the numbers in each line of a listing that begins with this word.
pub fn lines_of(listing: Str, word: Str) -> List<List<Int>> {
  expect listing.starts_with("OK")
  listing.lines().filter_map(line => {
    numbers = try line.strip_prefix("{word} ")
    numbers.words().map(number => number.to_int() else panic("not a number"))
  })
}
