// Makes random calls on a session whose threads race, and works out every line that it should send
// from README.md and the plain interpreter.
import json
import random
import ./client { Client }
import ./datum { Datum, Variables }
import ./model { Sample, Visit, first_globals }
import ./stepping { Step }

// A breakpoint's condition. Other threads may change g at any time.
type Trigger = always | n_is(Int) | g_is_under(Int)

fn Trigger.field(self) -> Text {
  match self {
    :always => ""
    :n_is(wanted) => ",\"condition\":\"n == {wanted}\""
    :g_is_under(limit) => ",\"condition\":\"g < {limit}\""
  }
}

fn Trigger.is_met(self, visit: Visit) -> Bool {
  match self {
    :always => true
    :n_is(wanted) => visit.top().locals["n"] == :int(wanted)
    :g_is_under(limit) => visit.globals["g"] is :int(g) and g < limit
  }
}

data OpenRun { id: Int, step: Step?, own_call: Int }

data PlainThread {
  function: Int,
  found: List<Variables> = [],  // The globals as each of its turns began.
  visit: Visit,
  run: OpenRun? = none,
  reason: Text = "entry",
}

fn PlainThread.status(self) -> Text {
  if @run is not none { return "running" }
  "stopped {@reason} {@visit.top().function} {@visit.top().line}"
}

type Lockstep {
  client: Client,
  sample: Sample,
  rng: random.Rng,
  globals: Variables = first_globals(),
  threads: Map<Int, PlainThread> = Map(),
  started_count: Int = 0,
  last_to_run: Int = 0,
  breakpoints: Map<Int, Trigger> = Map(),
}

// Lists the values on each line of output, apart from the wording of a message.
fn summaries(lines: Str) -> List<Text> { lines.lines().map(line => summary(line)) }

fn summary(line: Str) -> Text {
  message = json.parse(line)
  values = ["id", "event", "thread", "text"].filter_map(name => scalar(message.at(name)))
    + ["code"].filter_map(name => scalar(message.at("error").at(name)))
    + status_fields.filter_map(name => scalar(message.at("result").at(name)))
  values.join(" ")
}

const status_fields: List<Text> = ["thread", "state", "reason", "function", "line", "value"]

fn scalar(node: json.Node) -> Text? {
  if node.as_int() is some(number) { "{number}" } else { "{try node.as_text()}" }
}

// The id of the call that's made next.
fn Lockstep.next_id(self) -> Int { @client.last_id + 1 }

fn Lockstep.expect_call(edit self, name: Str, fields: Str, expected: [Text]) {
  expect summaries(@client.send(name, fields)) == expected
}

fn Lockstep.start(edit self) {
  function = @rng.below(3)
  @started_count += 1
  started = PlainThread { function, visit: @sample.after_turns(function, 2, []) }
  @threads[@started_count] = started
  expected = "{@next_id()} {@started_count} {started.status()}"
  @expect_call("start", "\"function\":\"f{function}\",\"args\":[\"2\"]", [expected])
}

fn Lockstep.run(edit self, id: Int) {
  steps: List<Step?> = [:into, :over, :over, :out, none, none]
  step = steps[@rng.below(steps.size)]
  call = @next_id()
  edit plain = @threads[id]
  expected: List<Text> = if plain.run is not none {
    ["{call} thread_running"]
  } else if plain.reason == "error" {
    ["{call} thread_failed"]
  } else {
    plain.run = OpenRun { id: call, step, own_call: plain.visit.top().number }
    []
  }

  step_field = step.map(kind => ",\"step\":\"{kind.name}\"") else ""
  @expect_call("run", "\"thread\":{id}{step_field}", expected)
}

// Returns the answer to the thread's run call, if one was open.
fn Lockstep.stop(edit self, id: Int, reason: Str) -> List<Text> {
  edit plain = @threads[id]
  run = plain.run.take() else return []
  plain.reason = reason
  ["{run.id} {id} {plain.status()}"]
}

fn Lockstep.end(edit self, id: Int, status: Str) -> List<Text> {
  run = copy @threads[id].run
  @threads.retain((other, _) => other != id)
  if run is some(open) { ["{open.id} {id} {status}"] } else { [] }
}

fn Lockstep.pause(edit self, id: Int) {
  answers = @stop(id, "pause")
  @expect_call("pause", "\"thread\":{id}", answers + ["{@next_id()} {id} {@threads[id].status()}"])
}

fn Lockstep.kill(edit self, id: Int) {
  answers = @end(id, "killed")
  @expect_call("kill", "\"thread\":{id}", answers + ["{@next_id()} {id} killed"])
}

// Sets or clears the breakpoint on the line that a thread is at, which others are likely to reach.
fn Lockstep.change_breakpoint(edit self, id: Int) {
  if @threads[id].visit.event is :entry { return }
  line = @threads[id].visit.top().line
  triggers: List<Trigger?> = [:always, :n_is(@rng.below(3)), :g_is_under(@rng.below(7)), none]
  if triggers[@rng.below(triggers.size)] is some(trigger) {
    @breakpoints[line] = trigger
    @expect_call("set_breakpoint", "\"line\":{line}{trigger.field()}", ["{@next_id()} {line}"])
  } else {
    had_one = @breakpoints.swap_remove(line) is not none
    expect @client.call("clear_breakpoint", "\"line\":{line}") == "\{\"cleared\":{had_one}}"
  }
}

// Gives the next running thread a turn, and returns what the client should be told.
fn Lockstep.plain_turn(edit self) -> List<Text> {
  running = @threads.filter_map((id, plain) => if plain.run is none { none } else { id })
  id = running.filter(other => other > @last_to_run).min() else running.min() else return []
  @last_to_run = id
  edit plain = @threads[id]
  run = copy plain.run else panic("the thread is running")
  plain.found.push(@globals)
  visit = @sample.after_turns(plain.function, 2, plain.found)
  plain.visit = visit
  @globals = visit.globals

  output = visit.printed.map(text => "output {id} {text}")
  output + match visit.event {
    :finished(result) => @end(id, "finished {result}")
    :crashed => @stop(id, "error")
    :statement if @breakpoints.get(visit.top().line)?.is_met(visit) == true =>
      @stop(id, "breakpoint")
    else => if visit.ends_step(run.step, run.own_call) { @stop(id, "step") } else { [] }
  }
}

fn Lockstep.take_turn(edit self) { expect summaries(@client.wait(1)) == @plain_turn() }

fn Lockstep.act(edit self) {
  while @threads.size < 3 { @start() }
  id = @threads.keys()[@rng.below(@threads.size)]
  match @rng.below(40) {
    0 => @kill(id)
    1 | 2 => @pause(id)
    3..=5 => @change_breakpoint(id)
    6..=19 => @run(id)
    else => @take_turn()
  }
}

test "racing threads step, stop and print as the plain interpreter says" (seed: u32) {
  sample = Sample.new(seed)
  var both = Lockstep { client: Client.new(sample.source(), []), sample, rng: random.new(seed) }
  for _ in 0..400 { both.act() }
}
