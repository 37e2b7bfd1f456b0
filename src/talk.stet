// Handles one connection: it reads each request, carries it out, and sends the reply.
import net
import server/listener
import ./collection { Collection }
import ./protocol
import ./rejection { Rejection }
import ./replies

const max_line_size = 256

pub const options: listener.Options = listener.Options {
  idle_timeout: 5m,
  request_read_timeout: 60s,
  shutdown_timeout: 4s,
}

pub fn handle_connection(edit connection: listener.Connection, collection: Collection) {
  loop {
    connection.mark_idle()  // A shutdown doesn't wait for a connection that is between requests.
    line = connection.read_line(max_line_size)
    {
      match protocol.parse(line) {
        :info => connection.send(replies.info(collection))
        :files => connection.send(replies.files(collection))
        :quit => return connection.send("OK\n")
      }
    } catch Rejection(reason) {
      connection.send(replies.rejected(reason))
      if reason.closes { return }
    }
  }
}

pub fn send_goodbye(socket: net.Conn, reason: listener.EndReason) {
  match reason {
    :full => _ = Net.write(socket, "ERR busy\n")
    :too_long => _ = Net.write(socket, "ERR too_long\n")
    :draining | :idle | :stopped(_) | :closed | :aborted => {}
  }
}
