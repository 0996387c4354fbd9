// Loads a script, sets its breakpoints and starts its threads.
part of debugger

const max_source_size = 64 << 10
const max_threads = 32

// Replaces the script. The old one's threads are killed, and its breakpoints are cleared.
pub fn Debugger.load(edit self, source: Str) fails Refusal {
  claim if fails { identical(self, old self) }
  claim if succeeds {
    every id: ThreadId { not @threads.has(id) }
  }

  if source.size > max_source_size {
    fail Refusal { code: :over_limit, message: "a script is at most {max_source_size} bytes" }
  }

  script = compile(source) catch e {
    fail Refusal { code: :compile_error, message: e.message, line: e.line }
  }

  ids = @threads.keys()
  for at, id in ids {
    invariant every other: ThreadId {
      if @threads.has(other) { ids[at..].has(other) }
    }

    invariant every call: CallId { @answers_owed(call) == (old self).answers_owed(call) }
    invariant if (old self).has_no_idle_group() { @has_no_idle_group() }

    run = @threads[id].current_run()
    @threads[id].kill()
    _ = @report_and_forget_if_ended(id, run)
  }

  @script = script
  @breakpoints = Breakpoints.new()
}

pub fn Debugger.set_breakpoint(edit self, line: Int, condition: Text? = none) fails Refusal {
  @breakpoints.set(@script, line, condition)
}

pub fn Debugger.clear_breakpoint(edit self, line: Int) -> Bool { @breakpoints.clear(line) }

// Makes a thread that's stopped at the entry of a function.
pub fn Debugger.start(edit self, name: Str, take arguments: List<Value>) -> Status fails Refusal {
  claim if fails { identical(self, old self) }
  claim if succeeds {
    @differs_only_in(old self, result.thread) and not (old @threads).has(result.thread)
  }

  function = @script.functions.get(name)
    else fail Refusal { code: :unknown_function, message: "the script has no such function" }
  if function.argument_mismatch(arguments.size) is some(message) {
    fail Refusal { code: :bad_request, message }
  }

  if @threads.size >= max_threads {
    fail Refusal { code: :over_limit, message: "a session has at most {max_threads} threads" }
  }

  stack = CallStack.new(function, arguments) catch e {
    fail Refusal { code: :over_limit, message: e.message }
  }

  id = @next_id
  @next_id += 1
  @threads[id] = Thread.new(id, stack)
  @threads[id].status()
}
