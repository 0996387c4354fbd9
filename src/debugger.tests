import random
import ./datum { Datum, Variables }
import ./model { Sample, Visit }

const racing = `
  let log = ""
  fn write(letter, count) {
    while count > 0 {
      log = log + letter
      count = count - 1
    }
    return log
  }
  fn spin() {
    while true {
    }
  }
  fn crash() {
    print "about to"
    return 1 / 0
  }
  `

fn loaded(source: Str) -> Debugger {
  var debugger = Debugger.new()
  debugger.load(source)
  debugger
}

// Starts a thread and runs it, with a call whose id is 100 more than the thread's.
fn Debugger.launch(edit self, name: Str, take arguments: List<Value> = []) {
  id = @start(name, arguments).thread
  @resume(id, 100 + id)
}

// Takes many turns, and describes each notice.
fn Debugger.happenings(edit self) -> List<Text> {
  for _ in 0..1000 { @take_turn() }
  @take_notices().map(notice => match notice {
    :output(id, text) => "{id} printed {text}"
    :member_finished(_, _) | :run_all_ended(_, _) => panic("these tests make no run_all call")
    :run_ended(call, status) => {
      place = if status.line is some(line) { "line {line}" } else { none }
      parts = [status.reason?.name else status.state.name, place, status.message, status.value]
      "{call}: {parts.filter_map(part => part).join(" ")}"
    }
  })
}

test "running threads take turns, even beside one that never ends" {
  var debugger = loaded(racing)
  debugger.launch("spin")
  debugger.launch("write", [value.text_of("a"), :int(3)])
  debugger.launch("write", [value.text_of("b"), :int(2)])
  expect debugger.happenings() == [`103: finished "ababa"`, `102: finished "ababa"`]
  expect debugger.threads.keys() == [1]
  expect debugger.resume(2, 0) fails Refusal { code: :thread_ended, .. }
  expect debugger.resume(each(0, 4), 0) fails Refusal { code: :unknown_thread, .. }
}

test "a pause answers the open run call, once" {
  var debugger = loaded(racing)
  debugger.launch("spin")
  expect debugger.resume(1, 7) fails Refusal { code: :thread_running, .. }
  expect debugger.happenings() == []
  expect debugger.pause(1) == debugger.pause(1)
  expect debugger.happenings() == ["101: pause line 10"]
  expect not debugger.is_busy()
}

test "a thread stays at its error until it's killed" {
  var debugger = loaded(racing)
  debugger.launch("crash")
  expect debugger.happenings() == ["1 printed about to", "101: error line 15 division by zero"]
  expect debugger.pause(1).reason == :error
  expect debugger.resume(1, 7) fails Refusal { code: :thread_failed, .. }
  expect debugger.kill(1).state == :killed
  expect debugger.happenings() == []
}

test "loading kills the old script's threads, unless the new one is refused" {
  var debugger = loaded(racing)
  debugger.launch("spin")
  expect debugger.load("\nfn") fails Refusal { code: :compile_error, line: 2, .. }
  expect debugger.load(" ".repeat(65_537)) fails Refusal { code: :over_limit, .. }
  expect debugger.is_busy()
  debugger.load(racing)
  expect debugger.happenings() == ["101: killed"]
  expect debugger.start("spin", []).thread == 2
}

test "a thread needs a function, its arguments and room" {
  var debugger = loaded(racing)
  expect debugger.start("nap", []) fails Refusal { code: :unknown_function, .. }
  expect debugger.start("spin", [:nil]) fails Refusal { code: :bad_request, .. }
  for _ in 0..32 { _ = debugger.start("spin", []) }
  expect debugger.start("spin", []) fails Refusal { code: :over_limit, .. }
  _ = debugger.kill(5)
  expect debugger.start("spin", []).thread == 33
}

const nested = `
  fn main() {
    let sum = count_down(2) + leaf()
    leaf()
    return sum
  }
  fn count_down(n) {
    if n > 0 {
      count_down(n - 1)
    }
    return n
  }
  fn leaf() {
    return 1
  }
  `

// Runs thread 1 once for each step, and lists where it stops, with a dot for each caller.
fn Debugger.walk(edit self, steps: [Step?]) -> Text {
  var stops = List<Text>()
  for step in steps {
    @resume(1, 0, step)
    happenings = @happenings()
    expect happenings.size == 1
    dots = ".".repeat((@threads.get(1)?.stack.depth() else 1) - 1)
    stops.push(dots + happenings[0].trim_prefix("0: ").trim_prefix("step line "))
  }

  stops.join(", ")
}

fn at_entry(source: Str) -> Debugger {
  var debugger = loaded(source)
  _ = debugger.start("main", [])
  debugger
}

test "a step over runs every call in the statement" {
  var debugger = at_entry(nested)
  expect debugger.walk([:over, :over, :over, :over]) == "2, 3, 4, finished 3"
}

test "a step over a recursive call doesn't stop in the same function further in" {
  var debugger = at_entry(nested)
  expect debugger.walk([:into, :into, :over, :over]) == "2, .7, .8, .10"
  expect debugger.threads[1].stack.top().locals == [:int(2)]
}

test "a step over a return stops in the caller, and not in the caller's next call" {
  var debugger = at_entry(nested)
  expect debugger.walk([:into, :into, :over, :over, :over, :over]) == "2, .7, .8, .10, 2, 3"
}

test "a step out stops in the caller, from where a step into enters its next call" {
  var debugger = at_entry(nested)
  steps: List<Step?> = [:into, :into, :into, :into, :out, :out, :into, :into, :out]
  expect debugger.walk(steps) == "2, .7, .8, ..7, .8, 2, .13, 2, finished 3"
}

test "an error or a pause stops a step over inside the call" {
  var failing = at_entry(nested.replace("return 1", "fail 1"))
  expect failing.walk([:over, :over]) == "2, .error line 13 1"

  var spinning = at_entry(nested.replace("return 1", "while true \{\n}"))
  expect spinning.walk([:over]) == "2"
  spinning.resume(1, 0, :over)
  expect spinning.happenings() == []
  _ = spinning.pause(1)
  expect spinning.happenings() == ["0: pause line 13"]
}

test "a breakpoint stops a thread each time that it arrives, but not on a return" {
  var debugger = at_entry(nested)
  debugger.set_breakpoint(2)
  debugger.set_breakpoint(8)
  stops = debugger.walk([none, none, none, none])
  expect stops == "breakpoint line 2, .breakpoint line 8, ..breakpoint line 8, finished 3"
}

test "a breakpoint stops a step over inside the call, and that ends the step" {
  var debugger = at_entry(nested)
  debugger.set_breakpoint(7, "n == 0")
  expect debugger.walk([:over, :over, none]) == "2, ...breakpoint line 7, finished 3"
}

test "a condition is tested for each thread, and only that thread stops" {
  var debugger = loaded(racing)
  debugger.launch("write", [value.text_of("a"), :int(3)])
  debugger.launch("write", [value.text_of("b"), :int(3)])
  debugger.set_breakpoint(4, `letter == "b" and len(log) > 1`)
  expect debugger.happenings() == ["102: breakpoint line 4", `101: finished "abaa"`]
}

test "a condition that fails stops the thread, which can then go on" {
  var debugger = at_entry(nested)
  debugger.set_breakpoint(7, "1 / n == 5")
  debugger.set_breakpoint(4, "sum")
  expect debugger.walk([none]) == "...breakpoint line 7 the condition failed: division by zero"
  expect debugger.walk([none]).ends_with("4 the condition failed: expected a bool, but found int")
  expect debugger.walk([none]) == "finished 3"
}

test "a breakpoint that's refused leaves the line's old one" {
  var debugger = at_entry(nested)
  debugger.set_breakpoint(2)
  expect debugger.set_breakpoint(each(-1, 0, 1, 9, 99)) fails Refusal { code: :no_statement, .. }
  expect debugger.set_breakpoint(2, each("sum > 0", "leaf() == 1", "")) fails Refusal {
    code: :compile_error,
    ..,
  }

  expect debugger.walk([none]) == "breakpoint line 2"
}

test "breakpoints can be replaced and cleared, and a load clears them all" {
  var debugger = at_entry(nested)
  debugger.set_breakpoint(7)
  debugger.set_breakpoint(7, "false")
  debugger.set_breakpoint(13)
  expect debugger.clear_breakpoint(13)
  expect not debugger.clear_breakpoint(13)
  expect debugger.walk([none]) == "finished 3"

  debugger.set_breakpoint(13)
  debugger.load(nested)
  debugger.launch("main")
  expect debugger.happenings() == ["102: finished 3"]
}

test "the number of breakpoints is limited" {
  var debugger = loaded("fn main() \{\n{"print 1\n".repeat(1000)}}")
  for line in 2..1002 { debugger.set_breakpoint(line) }
  debugger.set_breakpoint(2, "true")
  expect debugger.set_breakpoint(1002) fails Refusal { code: :over_limit, .. }
}

fn datum_of(real: Value) -> Datum {
  match real {
    :nil => :nil
    :bool(flag) => :bool(flag)
    :int(number) => :int(number)
    :text(text) => :text(text.value)
    :list(list) => :list(list.items.map(item => datum_of(item)))
    :record(record) =>
      :record(Map.of_pairs(record.fields.map((name, field) => (name, datum_of(field)))))
  }
}

fn are_same(names: [Text], values: [Value], expected: Variables) -> Bool {
  names == expected.keys() and values.map(each => datum_of(each)) == expected.values()
}

fn Debugger.is_at(self, visit: Visit) -> Bool {
  stack = @threads[1].stack
  frame = stack.top()
  frame.line == visit.top().line
    and stack.depth() == visit.calls.size
    and are_same(frame.function.local_names(frame.line), frame.locals, visit.top().locals)
    and are_same(@script.globals.names, @script.globals.values, visit.globals)
}

test "random scripts stop, print and finish as the plain interpreter says" (seed: u32) {
  sample = Sample.new(seed)
  history = sample.history(2)
  visits = history[..history.size - 1]
  var debugger = loaded(sample.source()), rng = random.new(seed)
  _ = debugger.start("f0", [:int(2)])

  // Each line's condition is `n == it`.
  var wanted_n = Map<Int, Datum>()
  for _ in 0..rng.below(4) {
    line = visits[rng.below(visits.size)].top().line
    wanted_n[line] = :int(rng.below(3))
    debugger.set_breakpoint(line, "n == {wanted_n[line].source()}")
  }

  steps: List<Step?> = [:into, :into, :into, :into, :over, :over, :over, :over, :out, none]
  var step: Step? = :into, own_call = 0
  debugger.resume(1, 0, step)
  for visit in visits {
    debugger.take_turn()
    expect debugger.is_at(visit)
    reason: thread.Reason? = if visit.event is :statement
        and wanted_n.get(visit.top().line) == visit.top().locals["n"] {
      :breakpoint
    } else if visit.ends_step(step, own_call) {
      :step
    } else {
      none
    }

    expect debugger.threads[1].status().reason == reason
    if reason is none and rng.below(20) > 0 { continue }
    expect debugger.pause(1).reason == (reason else :pause)
    step = steps[rng.below(steps.size)]
    own_call = visit.top().number
    debugger.resume(1, 0, step)
  }

  happenings = debugger.happenings()
  ending = history[history.size - 1]
  if ending.event is :finished(result) {
    expect happenings.last() == "0: finished {result}"
  } else {
    expect happenings[happenings.size - 1].starts_with("0: error line {ending.top().line} ")
    expect debugger.is_at(ending)
  }

  expect happenings.filter(line => line.contains("printed"))
    == history.flat_map(visit => visit.printed).map(text => "1 printed {text}")
}
