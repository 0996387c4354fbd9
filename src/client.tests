// A client for tests, which talks to a session in JSON without a network.
import json
import ./group { Outcome }
import ./inspection { Page, ValueView }
import ./session { Session }
import ./stepping { Step }
import ./thread { Status }

pub type Client { pub readonly session: Session = Session.new(), pub last_id: Int = 0 }

// Loads a script, and starts a thread for each of the calls.
pub fn Client.new(source: Str, calls: [Str] = []) -> Client {
  var client = Client {}
  expect client.call("load", `"source":` + json.quote(source)).contains("functions")
  for call in calls { client.start(call) }
  client
}

// Makes a call and returns every line that the session sends. No thread takes a turn.
pub fn Client.send(edit self, name: Str, fields: Str) -> Text {
  @last_id += 1
  comma = if fields.is_empty() { "" } else { "," }
  @session.receive(@last_id, "\{\"id\":{@last_id},\"call\":\"{name}\"{comma}{fields}}")
  @session.take_outgoing()
}

// Makes a call and returns its result, its error's code, or "open".
pub fn Client.call(edit self, name: Str, fields: Str) -> Text {
  lines = @send(name, fields)
  for line in lines.lines() {
    reply = json.parse(line)
    if reply.at("id").as_int() != @last_id { continue }
    return reply.at("error").at("code").as_text() else reply.at("result").json()
  }

  "open"
}

// Starts a thread on a call that's written as in a script, such as `add(2)`.
pub fn Client.start(edit self, call: Str) {
  expect @call("start", start_fields(call)).contains("entry")
}

pub fn start_fields(call: Str) -> Text {
  (function, rest) = call.cut('(')
  listed = rest?.strip_suffix(")") else panic("a call has parentheses")
  "\"function\":\"{function}\",\"args\":{json.encode(split_arguments(listed))}"
}

// Splits at each comma that isn't inside square brackets.
fn split_arguments(listed: Str) -> List<Text> {
  var arguments = List<Text>()
  if listed.is_empty() { return arguments }
  for piece in listed.split(',') {
    if edit arguments.last() is some(open) and open.count("[") > open.count("]") {
      open.add(",{piece}")
    } else {
      arguments.push(piece.trim())
    }
  }

  arguments
}

expect start_fields("f()") == `"function":"f","args":[]`
expect start_fields("f([1, [2, 3]], g)") == `"function":"f","args":["[1, [2, 3]]","g"]`

// Lets the threads take turns, and returns the lines that the session sends.
pub fn Client.wait(edit self, turns: Int = 1000) -> Text {
  for _ in 0..turns { @session.take_turn() }
  @session.take_outgoing()
}

// Leaves a call open, and returns its id.
pub fn Client.open(edit self, name: Str, fields: Str = "") -> Int {
  expect @send(name, fields) == ""
  @last_id
}

// Runs a thread, and returns the lines that the session then sends.
pub fn Client.run(edit self, id: Int, step: Step? = none) -> Text {
  step_field = step.map(kind => ",\"step\":\"{kind.name}\"") else ""
  _ = @open("run", "\"thread\":{id}{step_field}")
  @wait()
}

// Runs threads together, and describes the lines that the session then sends.
pub fn Client.run_all(edit self, fields: Str = "") -> List<Text> {
  _ = @open("run_all", fields)
  briefs(@wait())
}

pub fn evaluate_fields(expression: Str, thread: Int? = none, frame: Int? = none) -> Text {
  in_thread = thread.map(id => "\"thread\":{id},") else ""
  in_frame = frame.map(number => "\"frame\":{number},") else ""
  "{in_thread}{in_frame}\"expression\":{json.quote(expression)}"
}

// Returns the value, or else the error's code and message.
pub fn Client.evaluate(
  edit self,
  expression: Str,
  thread: Int? = none,
  frame: Int? = none,
) -> Text {
  reply = json.parse(@send("evaluate", evaluate_fields(expression, thread, frame)))
  reply.at("result").at("value").as_text()
    else "{reply.at("error").at("code").text()}: {reply.at("error").at("message").text()}"
}

// Evaluates a list or a record, and returns its handle.
pub fn Client.handle_of(edit self, expression: Str, thread: Int, frame: Int? = none) -> Int {
  reply = @call("evaluate", evaluate_fields(expression, thread, frame))
  json.decode<ValueView>(reply).handle else panic("it has parts")
}

// Lists each of a handle's parts as name=value, and then its handle after a # if it has one. Or
// else returns the error's code.
pub fn Client.expand(edit self, handle: Int, paging: Str = "") -> Text {
  reply = @call("variables", "\"handle\":{handle}{paging}")
  page = json.try_decode<Page>(reply) else return reply
  page.variables
    .map(view => "{view.name}={view.value}{view.handle.map(h => "#{h}") else ""}")
    .join(" ")
}

// Describes each event, and each result that has one or more statuses.
pub fn briefs(lines: Str) -> List<Text> {
  lines.lines().map(line => {
    message = json.parse(line)
    result = message.at("result")
    if message.at("event").as_text() is some(event) {
      text = message.at(if event == "output" { "text" } else { "value" }).text()
      return "{event} of {message.at("thread").int()}: {text}"
    }

    if result.get("threads") is none { return brief(result.decode<Status>()) }
    outcome = result.decode<Outcome>()
    cause = outcome.cause.map(id => "cause {id}: ") else ""
    cause + outcome.threads.map(status => brief(status)).join(", ")
  })
}

// As in "1 breakpoint add 5", "2 finished 3" or "3 error bad 19: no".
fn brief(status: Status) -> Text {
  line = status.line.map(number => "{number}")
  parts = [status.reason?.name else status.state.name, status.function, line, status.value]
  message = status.message.map(text => ": {text}") else ""
  "{status.thread} {parts.filter_map(part => part).join(" ")}{message}"
}
