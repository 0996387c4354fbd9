// The wire format. Each message is one JSON object on a line of its own.
import json { Json }
import ./refusal { Refusal }

pub const version = 1

// The client chooses an id for each call, and the reply repeats it.
pub type CallId = Int

pub type Call = hello

data Request is Json { id: CallId, call: Call }

// Returns none if the line isn't a JSON object with an id, so that no reply could name it.
pub fn read_id(line: [u8]) -> CallId? { (try json.parse_object(line)).at("id").as_int() }

pub fn read_call(line: [u8]) -> Call fails Refusal {
  request = json.decode_strict<Request>(line) catch e {
    fail Refusal { code: :bad_request, message: "{e}" }
  }

  request.call
}

pub fn result_line(id: CallId, take result: json.Writer) -> Text {
  json.object().int("id", id).object("result", result).finish() + "\n"
}

// The id is none for an error that ends the connection.
pub fn error_line(id: CallId?, refusal: Refusal) -> Text {
  json.object().int("id", id).put("error", refusal).finish() + "\n"
}
