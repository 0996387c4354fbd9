// Why a call was turned down. A refused call leaves the script and its threads as they were.
import json { Json }

pub type Code =
  | bad_request
  | server_full
  | over_limit
  | compile_error
  | evaluation_error
  | no_statement
  | unknown_function
  | unknown_thread
  | thread_ended
  | thread_running
  | thread_failed
  | unknown_frame
  | unknown_handle
  | stale_handle
  | value_gone

// `line` is the line of a script that doesn't compile.
pub data Refusal { code: Code, message: Text, line: Int? = none }
pub Refusal is Json
