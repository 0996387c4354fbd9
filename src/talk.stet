// Handles one connection: it passes each line to the session, and sends what the session says.
import net
import tasks
import server/listener { Connection }
import ./protocol
import ./refusal { Refusal }
import ./session { Session }
import ./thread

const max_line_size = 512 << 10

// Threads run for a slice of time, and then the session looks for calls and lets others run.
const slice_time = 2ms
const max_slice_turns = 10_000
const rest_time = 100us
const no_wake = tasks.Notify.new()  // Nothing outside a session can affect it.

pub const options: listener.Options = listener.Options {
  shutdown_timeout: 4s,
  idle_timeout: forever,  // A person may look at a stopped thread for hours.
  read_timeout: 60s,
  write_timeout: forever,     // A client that reads slowly looks just like one that has stopped.
  queues_new_callers: false,  // A busy session may never end, so nobody should wait for one to.
  files_per_connection: 0,
  memory_per_connection: 4 << 20,

  // This doesn't count the insides of values, which are Frozen. The rest can come to about 300 MB.
  limits: tasks.Limits { cpu: :per_slice(10s), memory: 512 << 20 },
}

spec fn has_passed_on_every_line() -> Bool {
  Session.receive.calls.size == Connection.read_line.calls.size
}

spec fn has_taken_all_said() -> Bool {
  (after Session.receive returned _ { Session.take_outgoing called })
    and after Session.take_turn returned _ { Session.take_outgoing called }
}

spec fn has_sent_all_taken() -> Bool {
  Connection.send.calls.size == Session.take_outgoing.calls.size
}

// One task runs the session's threads and answers its calls, a little of each in turn.
pub fn handle_connection(edit connection: Connection) {
  // Each line that's read goes to the session once, under its own id.
  claim before Connection.read_line { has_passed_on_every_line() }
  claim before Session.receive(_, id, line) {
    last Connection.read_line returned read and read == line and protocol.read_id(line) == id
  }

  // What's taken from the session is sent once, as it is. The only other thing that's sent is the
  // refusal of a line with no id.
  claim before Session.take_outgoing { has_sent_all_taken() }
  claim before Connection.send(_, bytes) {
    last protocol.read_id returned none
      or (last Session.take_outgoing returned lines and bytes == lines.bytes)
  }

  // No reply is held back while it waits for the client.
  claim before Connection.wait_for_more_input_or { has_passed_on_every_line() }
  claim before Connection.wait_for_more_input_or { has_taken_all_said() }
  claim before Connection.wait_for_more_input_or { has_sent_all_taken() }
  claim before Connection.wait_for_more_input_or {
    after Connection.send returned _ { Connection.flush returned _ }
  }

  // Threads get a slice between any two waits, and no wait is long while one of them is running.
  claim before Connection.wait_for_more_input_or {
    after Connection.wait_for_more_input_or returned _ { run_slice called }
  }

  claim before Connection.wait_for_more_input_or(_, _, timeout) {
    timeout <= 1ms or last Session.is_busy returned false
  }

  // And it looks for calls between any two slices.
  claim before run_slice {
    after run_slice returned _ { Connection.wait_for_more_input_or called }
  }

  var session = Session.new()
  loop {
    connection.mark_idle()
    if listener.is_draining() { fail listener.EndReason.draining }
    wait_time = if session.is_busy() { rest_time } else { forever }
    if connection.wait_for_more_input_or(no_wake, wait_time, () => false) is :input {
      if not answer_calls(edit connection, edit session) { return }
    }

    run_slice(edit session)

    // A client that doesn't read holds up its own threads here, so their output can't pile up.
    connection.send(session.take_outgoing())
    connection.flush()
  }
}

// Answers each whole line that has arrived. Returns false if one wasn't a request, since the client
// may then be speaking some other protocol.
fn answer_calls(edit connection: Connection, edit session: Session) -> Bool {
  // No thread moves between calls that were read together. If one did, a call that only looks would
  // give it a head start over a thread that a later call runs.
  claim never uses thread.Thread.advance

  while connection.buffered().has('\n') {
    line = connection.read_line(max_line_size)
    id = protocol.read_id(line) else {
      message = "a request has to be a JSON object with an integer id"
      connection.send(protocol.error_line(none, Refusal { code: :bad_request, message }))
      return false
    }

    session.receive(id, line)
    connection.send(session.take_outgoing())
    connection.mark_idle()
    if not tasks.yield_now() { fail listener.EndReason.draining }
  }

  if connection.buffered_size() > max_line_size { fail listener.EndReason.too_long }
  true
}

fn run_slice(edit session: Session) {
  claim Session.take_turn.calls.size <= 10_000
  claim Session.take_turn called or Session.is_busy returned false

  deadline = Clock.monotonic() + slice_time
  for _ in 0..max_slice_turns {
    if not session.is_busy() { return }
    session.take_turn()
    if Clock.monotonic() >= deadline { return }
  }
}

// The listener calls this whenever a connection ends, unless handle_connection returned normally.
pub fn send_goodbye(socket: net.Conn, reason: listener.EndReason) {
  refusal = match reason {
    :full => Refusal { code: :server_full, message: "the server has no room for this session" }
    :too_long => Refusal { code: :bad_request, message: "a line is over {max_line_size} bytes" }
    :draining | :idle | :stopped(_) | :closed | :aborted => return
  }

  _ = Net.write(socket, protocol.error_line(none, refusal))
}
