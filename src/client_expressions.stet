// The expressions that a client sends. They read a script's variables, and can't change them.
//
// Only an `evaluate` may call the script's functions. A breakpoint's condition, a `start`'s
// argument and an expression that `variables` evaluates again are compiled to Operations, which
// can't call.
import ./code { Operation, Scope }
import ./compiler { Script }
import ./evaluated_calls { run_with_calls }
import ./evaluation { run_without_calls }
import ./expressions { compile_with_calls, compile_without_calls }
import ./globals { Globals }
import ./refusal { Refusal }
import ./tokens { CompileError }
import ./value { ScriptError, Value }

// A breakpoint's condition, which is compiled once and checked many times.
pub type Condition { operations: List<Operation> }

pub fn Condition.new(source: Str, local_names: [Text], globals: Globals) -> Condition
    fails Refusal {
  operations = refuse_mistakes(() => compile_without_calls(source, scope_of(local_names, globals)))
  Condition { operations }
}

// The locals have to be those that the condition was given the names of.
pub fn Condition.value(self, locals: [Value], globals: Globals) -> Value fails ScriptError {
  run_without_calls(@operations, locals, globals.values)
}

pub fn evaluate_without_calls(
  source: Str,
  local_names: [Text],
  locals: [Value],
  globals: Globals,
) -> Value fails Refusal {
  refuse_mistakes(() => {
    operations = compile_without_calls(source, scope_of(local_names, globals))
    run_without_calls(operations, locals, globals.values)
  })
}

// `has_call` decides whether a handle keeps the value, and is true even if `and` or `or` skipped
// the call. Otherwise `variables` would have to evaluate the expression again. By then another
// thread may have changed a global so that the call is needed, and `variables` can't make one.
pub data Answer { value: Value, has_call: Bool }

pub fn evaluate_with_calls(
  source: Str,
  local_names: [Text],
  locals: [Value],
  script: Script,
) -> Answer fails Refusal {
  refuse_mistakes(() => {
    code = compile_with_calls(source, scope_of(local_names, script.globals), script.functions)
    value = run_with_calls(code, locals, script)
    Answer { value, has_call: code.any(instruction => instruction is :call(_, _)) }
  })
}

fn scope_of(local_names: [Text], globals: Globals) -> Scope {
  var scope: Scope = Map()
  for slot, name in globals.names { scope[name] = :global(slot) }
  for slot, name in local_names { scope[name] = :local(slot) }
  scope
}

// Gives each kind of mistake in an expression the code that the client sees.
fn refuse_mistakes<T>(attempt: fn() -> T fails CompileError | ScriptError | Refusal) -> T
    fails Refusal {
  attempt() catch e {
    fail match e {
      CompileError(mistake) => Refusal { code: :compile_error, message: mistake.message }
      ScriptError(mistake) => Refusal { code: :evaluation_error, message: mistake.message }
      Refusal(refusal) => refusal
    }
  }
}
