// What the scripts share: it starts the built server, and talks to it on real sockets.
import codec
import exec
import io
import net
import settings
import sha256
import tasks
import server/listener { Connection }

pub const member_count = 200
const max_line_size = 4_000

// Returns a folder with 99,999 files of 3 bytes, and then one that brings the count of 4-byte
// pieces to 2^18.
pub fn make_most_files() -> Path {
  io.make_folders("many")
  for file in 0..99_999 { io.save("many/{file.zero_pad(5)}", "abc", durable: false) }

  io.save("many/last", "z".repeat((4 << 18) - 3 * 99_999), durable: false)
  "many"
}

pub fn select_all() -> Text {
  "SELECT {List.filled_by(100_000, file => "{file}").join(" ")}"
}

pub fn select_all_in_reverse() -> Text {
  "SELECT {List.filled_by(100_000, rank => "{99_999 - rank}").join(" ")}"
}

// Has many connections each send a request at once, and be slow to read the reply.
pub fn in_crowd(
  size: Size,
  request_of: concurrent fn(Int) -> Text,
  are_different_members: Bool = false,
  read_reply: concurrent fn(edit Connection) fails listener.EndReason,
) {
  send_at = Clock.monotonic() + 500ms  // They all log in meanwhile.
  _ = tasks.map_index(size, i => {
    request = request_of(i)
    with_client(if are_different_members { i } else { 0 }, member => {
      _ = tasks.sleep(send_at - Clock.monotonic())
      member.send("{request}\n")
      member.flush()
      _ = tasks.sleep(500ms)
      read_reply(edit member)
    }) catch reason {
      panic(
        "expected that all of a crowd are answered, but {request.first_bytes(8)} ended with {reason}"
      )
    }
  })
}

pub fn skip_listing(edit client: Connection, size: Int) {
  check(read_line(edit client) == "OK {size}", "a listing has {size} lines")
  for _ in 0..size { _ = client.read_line(max_line_size) }
}

// Serves a folder for one session, as member 0. A server begins with whatever progress earlier ones
// left in the same `data` folder.
pub fn with_server(
  folder: Path,
  piece_size: Int,
  data: Str,
  memory: Str? = none,
  members: Size = member_count,
  flags: [Text] = [],
  session: fn(edit Connection) fails listener.EndReason,
) {
  program = Env.get("PROGRAM") else panic("PROGRAM isn't set")
  arguments: List<Text> = [
    "--listen",
    "127.0.0.1:{port()}",
    "--collection",
    "{folder}",
    "--piece-size",
    "{piece_size}",
    "--data",
    data,
  ]
  command = exec.any_program(program, arguments + flags)
  tokens = List.filled_by(members, member => "member-{member}:{token_of(member)}").join(",")
  var env: List<exec.Variable> = [exec.Variable { name: "MEMBERS", value: tokens }]
  if memory is some(limit) {
    env.push(exec.Variable { name: "STET_MEMORY", value: limit })
  }

  start = exec.Start { output: :pipe, error: :inherit, env }
  :started(server) = exec.start(command, start) else panic("the server didn't start")
  if Exec.stream(server, :output)?.next() is none { panic("the server didn't start") }

  with_client(0, session)
  check(exec.stop(server, :term, 10s) is :exited(0), "the server stops cleanly")
}

fn token_of(member: Int) -> Text { "a-token-that-only-this-test-uses-{member}" }

fn port() -> net.Port { settings.port("PORT") else panic("PORT isn't set") }

pub fn with_client(member: Int, session: fn(edit Connection) fails listener.EndReason) {
  socket = net.connect("127.0.0.1", port())
  var client = listener.wrap_outgoing(socket.id(), 30s)
  check(ask(edit client, "LOGIN {token_of(member)}") == "OK member-{member}", "a member can log in")
  session(edit client)
}

pub fn check(holds: Bool, expectation: Str) {
  if not holds { panic("expected that {expectation}") }
}

pub fn read_line(edit client: Connection) -> Text { client.read_line(max_line_size).utf8_lossy() }

pub fn ask(edit client: Connection, request: Str) -> Text {
  client.send("{request}\n")
  read_line(edit client)
}

fn ask_for_count(edit client: Connection, request: Str) -> Int {
  client.send("{request}\n")
  read_count(edit client)
}

pub fn read_count(edit client: Connection) -> Int {
  reply = read_line(edit client)
  reply.strip_prefix("OK ")?.to_int() else panic("the server said {reply}")
}

pub fn ask_for_lines(edit client: Connection, request: Str) -> List<Text> {
  var lines = List<Text>()
  for _ in 0..ask_for_count(edit client, request) { lines.push(read_line(edit client)) }

  lines
}

// Gets a piece and verifies it.
pub fn fetch(edit client: Connection, piece: Int) -> List<u8> {
  size = ask_for_count(edit client, "GET {piece}")
  bytes = client.read_exact(size)
  _ = ask_for_lines(edit client, "VERIFY {piece} {codec.hex(sha256.sha256(bytes))}")
  bytes
}
