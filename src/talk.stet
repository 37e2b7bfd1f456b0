// Handles one connection: it reads each request, carries it out, and sends the reply.
import net
import server/auth_throttle
import server/config
import server/listener
import server/saved_state
import server/slots
import ./collection { Collection }
import ./commands
import ./memory { memory_needed }
import ./protocol { Request }
import ./rejection { Rejection }
import ./replies
import ./state

const max_login_size = 1_024
const max_short_line_size = 64 << 10
const max_line_size = 2 << 20  // This is enough to name every file, or every piece.

pub const options: listener.Options = listener.Options {
  idle_timeout: 5m,
  request_read_timeout: 60s,
  shutdown_timeout: 4s,
}

pub fn handle_connection(
  edit connection: listener.Connection,
  collection: Collection,
  members: config.Tokens,
) {
  // A connection reads and changes only the download of the member whose token it gave.
  claim never uses saved_state.Store except [
    state.is_behind,
    state.download_of,
    state.gap_of,
    state.download_if_upgraded,
    state.update,
    state.upgrade,
  ]
  claim before state.is_behind(member) { is_logged_in_as(member) }
  claim before state.download_of(_, member) { is_logged_in_as(member) }
  claim before state.gap_of(_, member) { is_logged_in_as(member) }
  claim before state.download_if_upgraded(_, member) { is_logged_in_as(member) }
  claim before state.update(_, member, _) { is_logged_in_as(member) }
  claim before state.upgrade(_, member, _) { is_logged_in_as(member) }

  // One that logs in while its member is behind can't read or change their download until it has
  // itself upgraded.
  claim state.is_behind.calls.size <= 1
  claim before replies.welcome(_) { state.is_behind returned _ }
  claim before state.update(_, _, _) { has_current_numbers() }
  claim before commands.respond(_, _, request) {
    if request is :on_download(_) { has_current_numbers() }
  }

  // No request is carried out until there's memory for it.
  claim before commands.respond(_, _, request) {
    last memory_needed(_, _, asked) returned needed
      and asked == request
      and last listener.Connection.reserve_memory(_, reserved) returned _
      and reserved >= needed
  }

  connection.mark_idle()
  login = connection.read_line(max_login_size)
  member = identify(connection.socket, login, members) catch Rejection(reason) {
    return connection.send(replies.rejected(reason))
  }

  // This connection's numbers may be old ones, even after another has upgraded the member.
  var must_upgrade = state.is_behind(member)
  connection.send(replies.welcome(member))
  loop {
    invariant must_upgrade or has_current_numbers()

    connection.mark_idle()  // A shutdown doesn't wait for a connection that is between requests.
    reply = if read_short_line(edit connection) is some(line) {
      answer(edit connection, collection, member, edit must_upgrade, line)
    } else {
      connection.flush()
      in_turn(member, () => {
        long_line = connection.read_line(max_line_size)
        answer(edit connection, collection, member, edit must_upgrade, long_line)
      })
    }

    connection.send(reply.bytes)
    if reply.closes { return }
  }
}

// Returns none, and leaves the line unread, if it's a long one.
fn read_short_line(edit connection: listener.Connection) -> List<u8>? {
  connection.read_line(max_short_line_size) catch :too_long { return none }
}

type Reply { bytes: List<u8>, closes: Bool }

// Carries out one request, and returns what to send.
fn answer(
  edit connection: listener.Connection,
  collection: Collection,
  member: Str,
  edit must_upgrade: Bool,
  line: [u8],
) -> Reply {
  {
    request = protocol.parse(line)
    if must_upgrade and request is :on_download(_) { fail Rejection.wrong_edition }
    wait_for_memory(edit connection, collection, member, request)
    bytes = commands.respond(collection, member, request)
    if request is :upgrade(_) { must_upgrade = false }
    Reply { bytes, closes: request is :quit }
  } catch Rejection(reason) {
    Reply { bytes: replies.rejected(reason).into_bytes(), closes: reason.closes }
  }
}

// The member's download may grow during a wait, so what's needed is worked out again afterward.
fn wait_for_memory(
  edit connection: listener.Connection,
  collection: Collection,
  member: Str,
  request: Request,
) {
  var needed = memory_needed(collection, member, request)
  loop {
    reserved = needed
    connection.reserve_memory(reserved)
    needed = memory_needed(collection, member, request)
    if needed <= reserved { return }
  }
}

// A long line takes megabytes before any can be reserved, so only a few are handled at once. One
// member can't take all of the turns.
fn in_turn(member: Str, work: fn() -> Reply fails listener.EndReason) -> Reply {
  // A turn never waits for a client to read its reply, which may take any length of time.
  claim listener.Connection.send never called

  slots.run_when_free("long lines from {member}", () => 2, 20s, () => {
    slots.run_when_free("long lines", () => 8, 20s, work) else fail listener.EndReason.full
  }) else fail listener.EndReason.full
}

spec fn is_logged_in_as(member: Str) -> Bool {
  last auth_throttle.verify_token_text returned :valid(name) and name == member
}

spec fn has_current_numbers() -> Bool { state.is_behind returned false or state.upgrade returned _ }

// Returns the name of the member who is logging in.
fn identify(socket: net.Conn, line: [u8], members: config.Tokens) -> Text {
  token = protocol.parse_login(line) else fail Rejection.denied
  match auth_throttle.verify_token_text(socket, token, members) {
    :valid(name) => name
    :invalid => fail Rejection.denied
    :try_later => fail Rejection.busy
  }
}

pub fn send_goodbye(socket: net.Conn, reason: listener.EndReason) {
  match reason {
    :full => _ = Net.write(socket, replies.rejected(:busy))
    :too_long => _ = Net.write(socket, replies.rejected(:too_long))
    :draining | :idle | :stopped(_) | :closed | :aborted => {}
  }
}
