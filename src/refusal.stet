// Why a call was turned down. A refused call changes nothing.
import json { Json }

pub type Code =
  | bad_request
  | server_full
  | over_limit
  | compile_error
  | evaluation_error
  | no_statement
  | unknown_function
  | unknown_thread
  | thread_ended
  | thread_running
  | thread_failed

// `line` is the line of a script that doesn't compile.
pub data Refusal { code: Code, message: Text, line: Int? = none }
pub Refusal is Json
