const racing = `
  let log = ""
  fn write(letter, count) {
    while count > 0 {
      log = log + letter
      count = count - 1
    }
    return log
  }
  fn spin() {
    while true {
    }
  }
  fn crash() {
    print "about to"
    return 1 / 0
  }
  `

fn loaded(source: Str) -> Debugger {
  var debugger = Debugger.new()
  debugger.load(source)
  debugger
}

// Starts a thread and runs it, with a call whose id is 100 more than the thread's.
fn Debugger.launch(edit self, name: Str, take arguments: List<Value> = []) {
  id = @start(name, arguments).thread
  @resume(id, 100 + id)
}

// Takes many turns, and describes each notice.
fn Debugger.happenings(edit self) -> List<Text> {
  for _ in 0..1000 { @take_turn() }
  @take_notices().map(notice => match notice {
    :output(id, text) => "{id} printed {text}"
    :run_ended(call, status) => {
      place = if status.line is some(line) { "line {line}" } else { none }
      parts = [status.reason?.name else status.state.name, place, status.message, status.value]
      "{call}: {parts.filter_map(part => part).join(" ")}"
    }
  })
}

test "running threads take turns, even beside one that never ends" {
  var debugger = loaded(racing)
  debugger.launch("spin")
  debugger.launch("write", [value.text_of("a"), :int(3)])
  debugger.launch("write", [value.text_of("b"), :int(2)])
  expect debugger.happenings() == [`103: finished "ababa"`, `102: finished "ababa"`]
  expect debugger.threads.keys() == [1]
  expect debugger.resume(2, 0) fails Refusal { code: :thread_ended, .. }
  expect debugger.resume(each(0, 4), 0) fails Refusal { code: :unknown_thread, .. }
}

test "a pause answers the open run call, once" {
  var debugger = loaded(racing)
  debugger.launch("spin")
  expect debugger.resume(1, 7) fails Refusal { code: :thread_running, .. }
  expect debugger.happenings() == []
  expect debugger.pause(1) == debugger.pause(1)
  expect debugger.happenings() == ["101: pause line 10"]
  expect not debugger.is_busy()
}

test "a thread stays at its error until it's killed" {
  var debugger = loaded(racing)
  debugger.launch("crash")
  expect debugger.happenings() == ["1 printed about to", "101: error line 15 division by zero"]
  expect debugger.pause(1).reason == :error
  expect debugger.resume(1, 7) fails Refusal { code: :thread_failed, .. }
  expect debugger.kill(1).state == :killed
  expect debugger.happenings() == []
}

test "loading kills the old script's threads, unless the new one is refused" {
  var debugger = loaded(racing)
  debugger.launch("spin")
  expect debugger.load("\nfn") fails Refusal { code: :compile_error, line: 2, .. }
  expect debugger.load(" ".repeat(65_537)) fails Refusal { code: :over_limit, .. }
  expect debugger.is_busy()
  debugger.load(racing)
  expect debugger.happenings() == ["101: killed"]
  expect debugger.start("spin", []).thread == 2
}

test "a thread needs a function, its arguments and room" {
  var debugger = loaded(racing)
  expect debugger.start("nap", []) fails Refusal { code: :unknown_function, .. }
  expect debugger.start("spin", [:nil]) fails Refusal { code: :bad_request, .. }
  for _ in 0..32 { _ = debugger.start("spin", []) }
  expect debugger.start("spin", []) fails Refusal { code: :over_limit, .. }
  _ = debugger.kill(5)
  expect debugger.start("spin", []).thread == 33
}
