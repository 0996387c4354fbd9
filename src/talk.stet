// Handles one connection: it passes each line to the session, and sends what the session says.
import net
import tasks
import server/listener
import ./protocol
import ./refusal { Refusal }
import ./session { Session }

const max_line_size = 512 << 10

pub const options: listener.Options = listener.Options {
  shutdown_timeout: 4s,
  idle_timeout: forever,  // A person may look at a stopped thread for hours.
  read_timeout: 60s,
  files_per_connection: 0,
  memory_per_connection: 4 << 20,
  limits: tasks.Limits { cpu: :per_slice(10s), memory: 256 << 20 },
}

pub fn handle_connection(edit connection: listener.Connection) {
  var session = Session.new()
  loop {
    connection.mark_idle()
    line = connection.read_line(max_line_size)

    // Such a line closes the connection, since the client may be speaking some other protocol.
    id = protocol.read_id(line) else {
      message = "a request has to be a JSON object with an integer id"
      return connection.send(protocol.error_line(none, Refusal { code: :bad_request, message }))
    }

    session.receive(id, line)
    connection.send(session.take_outgoing())
  }
}

// The listener calls this whenever a connection ends, unless handle_connection returned normally.
pub fn send_goodbye(socket: net.Conn, reason: listener.EndReason) {
  refusal = match reason {
    :full => Refusal { code: :server_full, message: "the server has no room for this session" }
    :too_long => Refusal { code: :bad_request, message: "a line is over {max_line_size} bytes" }
    :draining | :idle | :stopped(_) | :closed | :aborted => return
  }

  _ = Net.write(socket, protocol.error_line(none, refusal))
}
