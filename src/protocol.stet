// The wire format. Each message is one JSON object on a line of its own.
import format
import json { Json }
import ./handles { Handle }
import ./refusal { Refusal }
import ./stepping { Step }
import ./thread { ThreadId }

pub const version = 1

// The client chooses an id for each call, and the reply repeats it.
pub type CallId = Int

const max_expression_size = 1000

pub type Call =
  | hello
  | load(Load)
  | set_breakpoint(SetBreakpoint)
  | clear_breakpoint(ClearBreakpoint)
  | start(Start)
  | run(RunOne)
  | run_all(RunAll)
  | pause(OfThread)
  | pause_all
  | kill(OfThread)
  | threads
  | stack(OfThread)
  | variables(Variables)
  | evaluate(Evaluate)

pub Call is Json { tag = :member("call") }

pub spec fn Call.only_looks(self) -> Bool {
  self is :threads | :stack(_) | :variables(_) | :evaluate(_)
}

pub spec fn Call.resumes(self) -> Bool { self is :run(_) | :run_all(_) }

pub type Expression = Text where it.size <= max_expression_size

pub data Load { source: Text }
pub data SetBreakpoint { line: Int, condition: Expression? = none }
pub data ClearBreakpoint { line: Int }
pub data RunOne { thread: ThreadId, step: Step? = none }
pub data OfThread { thread: ThreadId }

// Without a list, it's for every stopped thread that hasn't failed. `thread` takes the step.
pub data RunAll { threads: List<ThreadId>? = none, thread: ThreadId? = none, step: Step? = none }
  where (thread is none) == (step is none), "a step and its thread have to be given together"

pub type PageSize = Int where 1 <= it <= 1000
pub data Variables { handle: Handle, start: Size = 0, count: PageSize = 100 }

// Without a thread, the expression can use only globals.
pub data Evaluate { expression: Expression, thread: ThreadId? = none, frame: Int = 0 }
  where thread is not none or frame == 0, "a frame needs a thread"

// Each argument is an expression.
pub data Start { function: Text, args: List<Text> = [] }
  where args.sum(argument => argument.size) <= max_expression_size,
    "the arguments are over 1000 bytes in all"

data Request is Json { id: CallId, body: format.Flat<Call> }

// Returns none if the line isn't a JSON object with an id, so that no reply could name it. That
// ends the session, so this takes any JSON, and leaves it to `read_call` to be strict.
pub fn read_id(line: [u8]) -> CallId? {
  lenient = json.Options { allow_duplicates: true, keep_deeper_raw: true, from_request: true }
  request = json.parse_with(line, lenient) catch _ { return none }
  request.at("id").as_int()
}

pub fn read_call(line: [u8]) -> Call fails Refusal {
  request = json.decode_strict<Request>(line) catch e {
    fail Refusal { code: :bad_request, message: "{e}" }
  }

  request.body.value
}

// What a session sends.
pub type Message =
  | result(CallId, json.RawJson)
  | error(CallId, Refusal)
  | output(ThreadId, Text)
  | finished(ThreadId, Text)

pub spec fn Message.answers(self, call: CallId) -> Bool {
  match self {
    :result(id, _) | :error(id, _) => id == call
    :output(_, _) | :finished(_, _) => false
  }
}

pub fn Message.line(self) -> Text {
  match self {
    :result(id, result) => json.object().int("id", id).json("result", result).finish() + "\n"
    :error(id, refusal) => error_line(id, refusal)
    :output(id, text) => event_line("output", id, "text", text)
    :finished(id, value) => event_line("finished", id, "value", value)
  }
}

fn event_line(event: Str, id: ThreadId, field: Str, text: Str) -> Text {
  json.object().text("event", event).int("thread", id).text(field, text).finish() + "\n"
}

// The id is none for an error that ends the connection.
pub fn error_line(id: CallId?, refusal: Refusal) -> Text {
  json.object().int("id", id).put("error", refusal).finish() + "\n"
}
