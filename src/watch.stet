// A condition or an argument that the client sent. It can read a script's variables, but can't
// change them or call its functions.
import ./code { Operation, Scope }
import ./evaluation { evaluate }
import ./expressions { compile_pure }
import ./globals { Globals }
import ./refusal { Refusal }
import ./value { ScriptError, Value }

pub type Watch { operations: List<Operation> }

pub fn scope_of(local_names: [Text], globals: Globals) -> Scope {
  var scope: Scope = Map()
  for slot, name in globals.names { scope[name] = :global(slot) }
  for slot, name in local_names { scope[name] = :local(slot) }
  scope
}

pub fn Watch.new(source: Str, local_names: [Text], globals: Globals) -> Watch fails Refusal {
  operations = compile_pure(source, scope_of(local_names, globals)) catch e {
    fail Refusal { code: :compile_error, message: e.message }
  }

  Watch { operations }
}

// The locals have to be those that the watch was given the names of.
pub fn Watch.value(self, locals: [Value], globals: Globals) -> Value fails ScriptError {
  evaluate(@operations, locals, globals.values)
}

pub fn evaluate_once(source: Str, local_names: [Text], locals: [Value], globals: Globals) -> Value
    fails Refusal {
  Watch.new(source, local_names, globals).value(locals, globals) catch ScriptError(e) {
    fail Refusal { code: :evaluation_error, message: e.message }
  }
}
