// A client for tests, which talks to a session in JSON without a network.
import json
import ./session { Session }

pub type Client { pub readonly session: Session = Session.new(), pub last_id: Int = 0 }

// Loads a script and starts a thread for each of the functions.
pub fn Client.new(source: Str, functions: [Str]) -> Client {
  var client = Client {}
  expect client.call("load", `"source":` + json.quote(source)).contains("functions")
  for name in functions {
    expect client.call("start", "\"function\":\"{name}\"").contains("entry")
  }

  client
}

// Makes a call and returns every line that the session sends. No thread takes a turn.
pub fn Client.send(edit self, name: Str, fields: Str) -> Text {
  @last_id += 1
  comma = if fields.is_empty() { "" } else { "," }
  @session.receive(@last_id, "\{\"id\":{@last_id},\"call\":\"{name}\"{comma}{fields}}")
  @session.take_outgoing()
}

// Makes a call and returns its result, its error's code, or "open".
pub fn Client.call(edit self, name: Str, fields: Str) -> Text {
  lines = @send(name, fields)
  for line in lines.lines() {
    reply = json.parse(line)
    if reply.at("id").as_int() != @last_id { continue }
    return reply.at("error").at("code").as_text() else reply.at("result").json()
  }

  "open"
}

// Lets the threads take turns, and returns the lines that the session sends.
pub fn Client.wait(edit self, turns: Int = 1000) -> Text {
  for _ in 0..turns { @session.take_turn() }
  @session.take_outgoing()
}

pub fn Client.run(edit self, id: Int) -> Text {
  expect @call("run", "\"thread\":{id}") == "open"
  @wait()
}
