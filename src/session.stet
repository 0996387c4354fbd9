// One client's debugging session: it turns calls into replies, and never waits.
import json
import ./protocol { Call, CallId }

pub type Session { outgoing: Text = "" }

pub fn Session.new() -> Session { Session {} }

// Carries out the call on a line of input.
pub fn Session.receive(edit self, id: CallId, line: [u8]) {
  @perform(id, protocol.read_call(line)) catch refusal {
    @outgoing.add(protocol.error_line(id, refusal))
  }
}

// Returns the lines that the client hasn't been sent yet.
pub fn Session.take_outgoing(edit self) -> Text { replace(edit @outgoing, "") }

fn Session.perform(edit self, id: CallId, call: Call) {
  result = match call {
    :hello => json.object().int("protocol", protocol.version)
  }

  @outgoing.add(protocol.result_line(id, result))
}
