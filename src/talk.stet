// Handles one connection: it reads each request, carries it out, and sends the reply.
import net
import server/auth_throttle
import server/config
import server/listener
import server/saved_state
import ./collection { Collection }
import ./commands
import ./protocol
import ./rejection { Rejection }
import ./replies
import ./state

const max_login_size = 1_024
const max_line_size = 2 << 20  // This is enough to name every file, or every piece.

pub const options: listener.Options = listener.Options {
  idle_timeout: 5m,
  request_read_timeout: 60s,
  shutdown_timeout: 4s,
}

pub fn handle_connection(
  edit connection: listener.Connection,
  collection: Collection,
  members: config.Tokens,
) {
  // A connection reads and changes only the download of the member whose token it gave.
  claim never uses saved_state.Store except [state.download_of, state.update]
  claim before state.download_of(member) { is_logged_in_as(member) }
  claim before state.update(_, member, _) { is_logged_in_as(member) }

  // No reply is built until there's memory for it.
  claim before commands.respond(_, _, request) {
    last commands.memory_needed(_, asked) returned needed
      and asked == request
      and last listener.Connection.reserve_memory(_, reserved) returned _
      and reserved == needed
  }

  connection.mark_idle()
  login = connection.read_line(max_login_size)
  member = identify(connection.socket, login, members) catch Rejection(reason) {
    return connection.send(replies.rejected(reason))
  }

  connection.send(replies.welcome(member))
  loop {
    connection.mark_idle()  // A shutdown doesn't wait for a connection that is between requests.
    line = connection.read_line(max_line_size)
    {
      request = protocol.parse(line)
      connection.reserve_memory(commands.memory_needed(collection, request))
      connection.send(commands.respond(collection, member, request))
      if request is :quit { return }
    } catch Rejection(reason) {
      connection.send(replies.rejected(reason))
      if reason.closes { return }
    }
  }
}

spec fn is_logged_in_as(member: Str) -> Bool {
  last auth_throttle.verify_token_text returned :valid(name) and name == member
}

// Returns the name of the member who is logging in.
fn identify(socket: net.Conn, line: [u8], members: config.Tokens) -> Text {
  token = protocol.parse_login(line) else fail Rejection.denied
  match auth_throttle.verify_token_text(socket, token, members) {
    :valid(name) => name
    :invalid => fail Rejection.denied
    :try_later => fail Rejection.busy
  }
}

pub fn send_goodbye(socket: net.Conn, reason: listener.EndReason) {
  match reason {
    :full => _ = Net.write(socket, replies.rejected(:busy))
    :too_long => _ = Net.write(socket, replies.rejected(:too_long))
    :draining | :idle | :stopped(_) | :closed | :aborted => {}
  }
}
