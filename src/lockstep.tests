// Makes random calls on a session whose threads race, and works out every line that it should send
// from README.md and the plain interpreter.
import json
import random
import ./client { Client, evaluate_fields, start_fields }
import ./datum { Datum, Variables }
import ./inspection { Page, StackView, ValueView }
import ./model { Sample, Visit, first_globals }
import ./stepping { Step }

// A breakpoint's condition. Other threads may change g at any time.
type Trigger = always | n_is(Int) | g_is_under(Int)

fn Trigger.field(self) -> Text {
  match self {
    :always => ""
    :n_is(wanted) => ",\"condition\":\"n == {wanted}\""
    :g_is_under(limit) => ",\"condition\":\"g < {limit}\""
  }
}

fn Trigger.is_met(self, visit: Visit, globals: Variables) -> Bool {
  match self {
    :always => true
    :n_is(wanted) => visit.top().locals["n"] == :int(wanted)
    :g_is_under(limit) => globals["g"] is :int(g) and g < limit
  }
}

// A member of a run_all has no `id` of its own to answer.
data OpenRun { id: Int?, step: Step?, own_call: Int }

data OpenRunAll { id: Int, members: List<Int>, stepping: Int? }

data PlainThread {
  function: Int,
  found: List<Variables> = [],  // The globals as each of its turns began.
  visit: Visit,
  run: OpenRun? = none,
  reason: Text = "entry",
  found_condition_false: Bool = false,  // As it arrived, and it hasn't stopped for that line since.
}

fn PlainThread.status(self) -> Text {
  if @run is not none { return "running" }
  "stopped {@reason} {@visit.top().function} {@visit.top().line}"
}

// What a `stack` or an `evaluate` can give a handle for.
type Root =
  | globals
  | locals(frame: Int)
  | expression(frame: Int, place: List<Text>)  // It names a variable, or a part of one.
  | kept_value(frame: Int, expression: Text)   // What an expression with a call in it last gave.

// What a handle stands for: a root, or the part of one that the path leads to.
data Lead { thread: Int, root: Root, path: List<Text> = [] }

type Lockstep {
  client: Client,
  sample: Sample,
  rng: random.Rng,
  globals: Variables = first_globals(),
  threads: Map<Int, PlainThread> = Map(),
  endings: Map<Int, Text> = Map(),  // The status of each thread that has ended.
  open_run_alls: List<OpenRunAll> = [],
  started_count: Int = 0,
  last_to_run: Int = 0,
  breakpoints: Map<Int, Trigger> = Map(),
  handles: Map<Int, Lead> = Map(),
  kept_values: Map<(Int, Root), Datum> = Map(),  // By thread and root.
  stale_handles: List<Int> = [],
}

// Lists the values on each line of output, apart from the wording of a message.
fn summaries(lines: Str) -> List<Text> { lines.lines().map(line => summary(line)) }

fn summary(line: Str) -> Text {
  message = json.parse(line)
  values = ["id", "event", "thread", "text", "value"].filter_map(name => scalar(message.at(name)))
    + ["code"].filter_map(name => scalar(message.at("error").at(name)))
    + ["cause"].filter_map(name => scalar(message.at("result").at(name)))
    + status_values(message.at("result"))
  listed = (message.at("result").at("threads").as_list() else json.no_items).list()
  ([values] + listed.map(status => status_values(status))).map(part => part.join(" ")).join(", ")
}

fn status_values(status: json.Node) -> List<Text> {
  status_fields.filter_map(name => scalar(status.at(name)))
}

const status_fields: List<Text> = ["thread", "state", "reason", "function", "line", "value"]

fn scalar(node: json.Node) -> Text? {
  if node.as_int() is some(number) { "{number}" } else { "{try node.as_text()}" }
}

// The id of the call that's made next.
fn Lockstep.next_id(self) -> Int { @client.last_id + 1 }

fn Lockstep.expect_call(edit self, name: Str, fields: Str, expected: [Text]) {
  expect summaries(@client.send(name, fields)) == expected
}

fn Lockstep.start(edit self) {
  function = @rng.below(3)
  @started_count += 1
  started = PlainThread { function, visit: @sample.after_turns(function, 2, []) }
  @threads[@started_count] = started
  expected = "{@next_id()} {@started_count} {started.status()}"
  @expect_call("start", start_fields("f{function}(2)"), [expected])
}

// Why a run of this thread would be refused.
fn Lockstep.refusal(self, id: Int) -> Text? {
  if @endings.has(id) { return "thread_ended" }
  plain = @threads.get(id) else return "unknown_thread"
  if plain.run is not none { return "thread_running" }
  if plain.reason == "error" { "thread_failed" } else { none }
}

fn Lockstep.resume(edit self, id: Int, call: Int?, step: Step?) {
  edit plain = @threads[id]
  plain.run = OpenRun { id: call, step, own_call: plain.visit.top().number }
  @release_handles(id)
}

fn Lockstep.run(edit self, id: Int) {
  steps: List<Step?> = [:into, :over, :over, :out, none, none]
  step = steps[@rng.below(steps.size)]
  call = @next_id()
  expected: List<Text> = if @refusal(id) is some(code) { ["{call} {code}"] } else { [] }
  if expected.is_empty() { @resume(id, call, step) }
  step_field = step.map(kind => ",\"step\":\"{kind.name}\"") else ""
  @expect_call("run", "\"thread\":{id}{step_field}", expected)
}

// Mostly a thread that's there, and now and then one that has ended or never was.
fn Lockstep.any_id(edit self) -> Int {
  if @rng.below(12) == 0 { return @rng.below(@started_count + 2) }
  @threads.keys()[@rng.below(@threads.size)]
}

fn Lockstep.run_all(edit self) {
  var fields = List<Text>(), members = @threads.keys().filter(id => @refusal(id) is none)
  if @rng.below(2) == 0 {
    members = List.filled_by(@rng.below(4), _ => @any_id())
    fields.push("\"threads\":{json.encode(members)}")
  }

  stepping: Int? = if @rng.below(2) == 0 { @any_id() } else { none }
  step = Step.all[@rng.below(3)]
  if stepping is some(id) { fields.push("\"thread\":{id},\"step\":\"{step.name}\"") }

  call = @next_id()
  refusals: List<Text> = if members.is_empty()
      or Set.of(members).size < members.size
      or (stepping is some(id) and not members.has(id)) {
    ["bad_request"]
  } else {
    members.filter_map(id => @refusal(id))
  }

  if refusals.is_empty() {
    for id in members {
      @resume(id, none, if id == stepping { step } else { none })
    }

    @open_run_alls.push(OpenRunAll { id: call, members: members.sorted(), stepping })
  }

  @expect_call("run_all", fields.join(","), refusals.first_items(1).map(code => "{call} {code}"))
}

fn Lockstep.status_of(self, id: Int) -> Text {
  "{id} {@threads.get(id)?.status() else @endings[id]}"
}

fn Lockstep.halt(edit self, id: Int, reason: Str) {
  if @threads.get(id)?.run is none { return }
  @threads[id].run = none
  @threads[id].reason = reason
}

fn Lockstep.run_all_of(self, member: Int) -> OpenRunAll {
  @open_run_alls.first_where(open => open.members.has(member)) else panic("it's a member")
}

fn Lockstep.answer(edit self, open: OpenRunAll, cause: Int?) -> Text {
  for id in open.members { @halt(id, "held") }
  @open_run_alls.retain(other => other != open)
  head = if cause is some(id) { "{open.id} {id}" } else { "{open.id}" }
  ([head] + open.members.map(id => @status_of(id))).join(", ")
}

// Returns the answer to the thread's call, if one was open.
fn Lockstep.stop(edit self, id: Int, reason: Str) -> List<Text> {
  run = copy @threads[id].run else return []
  @halt(id, reason)
  if run.id is some(call) { ["{call} {@status_of(id)}"] } else { [@answer(@run_all_of(id), id)] }
}

fn Lockstep.end(edit self, id: Int, status: Str) -> List<Text> {
  run = copy @threads[id].run
  @threads.retain((other, _) => other != id)
  @release_handles(id)
  @endings[id] = status
  if run is none { return [] }
  if run?.id is some(call) { return ["{call} {id} {status}"] }

  open = @run_all_of(id)
  if open.stepping == id { return [@answer(open, id)] }
  if open.members.all(member => @endings.has(member)) { [@answer(open, none)] } else { [] }
}

fn Lockstep.pause_all(edit self) {
  // Each answer comes with the highest id that its call still had running.
  var answers = List<(Int, Text)>()
  runs = @threads.filter_map((id, plain) => plain.run?.id.map(call => (id, call)))
  for id in @threads.keys() { @halt(id, "pause") }
  for (id, call) in runs { answers.push((id, "{call} {@status_of(id)}")) }
  for open in copy @open_run_alls {
    highest = open.members.filter(id => @threads.has(id)).max() else panic("one was running")
    answers.push((highest, @answer(open, none)))
  }

  reply = (["{@next_id()}"] + @threads.keys().map(id => @status_of(id))).join(", ")
  @expect_call("pause_all", "", answers.sorted().map(((_, answer)) => answer) + [reply])
}

fn Lockstep.pause(edit self, id: Int) {
  answers = @stop(id, "pause")
  @expect_call("pause", "\"thread\":{id}", answers + ["{@next_id()} {id} {@threads[id].status()}"])
}

fn Lockstep.kill(edit self, id: Int) {
  answers = @end(id, "killed")
  @expect_call("kill", "\"thread\":{id}", answers + ["{@next_id()} {id} killed"])
}

// Sets or clears the breakpoint on the line that a thread is at, which others are likely to reach.
fn Lockstep.change_breakpoint(edit self, id: Int) {
  if @threads[id].visit.event is :entry { return }
  line = @threads[id].visit.top().line
  triggers: List<Trigger?> = [:always, :n_is(@rng.below(3)), :g_is_under(@rng.below(7)), none]
  if triggers[@rng.below(triggers.size)] is some(trigger) {
    @breakpoints[line] = trigger
    @expect_call("set_breakpoint", "\"line\":{line}{trigger.field()}", ["{@next_id()} {line}"])
  } else {
    had_one = @breakpoints.swap_remove(line) is not none
    expect @client.call("clear_breakpoint", "\"line\":{line}") == "\{\"cleared\":{had_one}}"
  }
}

// Returns none if the thread's line has no breakpoint.
fn Lockstep.is_triggered(self, id: Int) -> Bool? {
  visit = @threads[id].visit
  @breakpoints.get(visit.top().line)?.is_met(visit, @globals)
}

// Gives the next running thread a turn, and returns what the client should be told.
fn Lockstep.plain_turn(edit self) -> List<Text> {
  running = @threads.filter_map((id, plain) => if plain.run is none { none } else { id })
  id = running.filter(other => other > @last_to_run).min() else running.min() else return []
  if @threads[id].found_condition_false and @is_triggered(id) == true {
    @threads[id].found_condition_false = false
    return @stop(id, "breakpoint")
  }

  @last_to_run = id
  edit plain = @threads[id]
  run = copy plain.run else panic("the thread is running")
  plain.found.push(@globals)
  visit = @sample.after_turns(plain.function, 2, plain.found)
  plain.visit = visit
  @globals = visit.globals
  is_triggered = if visit.event is :statement { @is_triggered(id) } else { none }
  @threads[id].found_condition_false = is_triggered == false

  var events = visit.printed.map(text => "output {id} {text}")
  if visit.event is :finished(result) and run.id is none { events.push("finished {id} {result}") }
  events + match visit.event {
    :finished(result) => @end(id, "finished {result}")
    :crashed => @stop(id, "error")
    :statement if is_triggered == true => @stop(id, "breakpoint")
    else => if visit.ends_step(run.step, run.own_call) { @stop(id, "step") } else { [] }
  }
}

fn Lockstep.take_turn(edit self) { expect summaries(@client.wait(1)) == @plain_turn() }

fn Lockstep.release_handles(edit self, id: Int) {
  @stale_handles += @handles.filter_map((handle, lead) => if lead.thread == id {
    handle
  } else {
    none
  })

  @handles.retain((_, lead) => lead.thread != id)
}

// During one stop, each thing has one handle. No number ever stands for two things.
fn Lockstep.note_handle(edit self, handle: Int, lead: Lead) {
  expect not @stale_handles.has(handle)
  expect @handles.all((other, known) => (other == handle) == (known == lead))
  @handles[handle] = lead
}

fn Lockstep.locals(self, id: Int, frame: Int) -> Variables {
  calls = @threads[id].visit.calls
  calls[calls.size - 1 - frame].locals
}

// All the variables that an expression can name in this frame.
fn Lockstep.visible(self, id: Int, frame: Int) -> Datum {
  var variables = @locals(id, frame)
  for name, global in @globals { variables[name] = global }
  :record(variables)
}

// Returns none if another thread has removed it.
fn Lockstep.value_of(self, lead: Lead) -> Datum? {
  whole: Datum = match lead.root {
    :globals => :record(@globals)
    :locals(frame) => :record(@locals(lead.thread, frame))
    :expression(frame, place) => try @visible(lead.thread, frame).at(place)
    :kept_value(_, _) => @kept_values[(lead.thread, lead.root)]
  }

  whole.at(lead.path)
}

// A text is whole if it's the answer to an `evaluate`. Anything else is cut.
fn Lockstep.expect_view(edit self, view: ValueView, name: Str, lead: Lead, is_answer: Bool) {
  expected = @value_of(lead) else panic("only a value that exists is shown")
  shown = if is_answer and expected is :text(_) { expected.source() } else { expected.preview() }
  expect (view.name, view.type_name, view.value) == (name, expected.type_name(), shown)
  expect view.count == expected.parts()?.size
  expect (view.handle is none) == (view.count is none)
  if view.handle is some(handle) { @note_handle(handle, lead) }
}

fn Lockstep.list_stack(edit self, id: Int) {
  reply = @client.call("stack", "\"thread\":{id}")
  if @threads[id].run is not none {
    expect reply == "thread_running"
    return
  }

  stack = json.decode<StackView>(reply)
  expect stack.frames.map(frame => (frame.function, frame.line))
    == @threads[id].visit.calls.reversed().map(call => (call.function, call.line))
  @note_handle(stack.globals, Lead { thread: id, root: :globals })
  for number, frame in stack.frames {
    expect frame.frame == number
    @note_handle(frame.locals, Lead { thread: id, root: :locals(number) })
  }
}

fn Lockstep.expand(edit self, handle: Int) {
  start = if @rng.below(4) == 0 { @rng.below(4) } else { 0 }
  count = if @rng.below(4) == 0 { 1 + @rng.below(2) } else { 100 }
  reply = @client.call("variables", "\"handle\":{handle},\"start\":{start},\"count\":{count}")
  lead = copy @handles[handle]
  parts = @value_of(lead)?.parts() else {
    expect reply == "value_gone"
    return
  }

  page = json.decode<Page>(reply)
  names = parts.keys()[min(start, parts.size)..].first_items(count)
  expect page.total == parts.size and page.variables.size == names.size
  for index, view in page.variables {
    part = Lead { ..lead, path: lead.path + [names[index]] }
    @expect_view(view, names[index], part, is_answer: false)
  }
}

// Returns the result, or the error's code.
fn Lockstep.send_evaluate(edit self, expression: Str, id: Int?, frame: Int?) -> Text {
  @client.call("evaluate", evaluate_fields(expression, id, frame))
}

// Evaluates a variable, or some part of one, in any of a stopped thread's frames.
fn Lockstep.evaluate_place(edit self, id: Int) {
  if @threads[id].run is not none { return }
  frame = @rng.below(@threads[id].visit.calls.size)
  var place = List<Text>(), expression = ""
  while @visible(id, frame).at(place)?.parts() is some(parts) and not parts.is_empty() {
    name = parts.keys()[@rng.below(parts.size)]
    expression += if place.is_empty() {
      name
    } else if name[0].is_digit() {
      "[{name}]"
    } else {
      ".{name}"
    }

    place.push(name)
    if @rng.below(3) == 0 { break }
  }

  lead = Lead { thread: id, root: :expression(frame, place) }
  reply = @send_evaluate(expression, id, frame)
  @expect_view(json.decode<ValueView>(reply), expression, lead, is_answer: true)
}

// Calls a function, with or without a thread. The model's own state stays as it is.
fn Lockstep.evaluate_call(edit self, id: Int) {
  function = @rng.below(3)
  (reply, n) = if @threads[id].run is none and @rng.below(2) == 0 {
    frame = @rng.below(@threads[id].visit.calls.size)
    :int(local) = @locals(id, frame)["n"] else panic("n is an int")
    (@send_evaluate("f{function}(n)", id, frame), local)
  } else {
    (@send_evaluate("f{function}(2)", none, none), 2)
  }

  if @sample.ending_alone(function, n, @globals) is :finished(result) {
    expect json.decode<ValueView>(reply).value == "{result}"
  } else {
    expect reply == "evaluation_error"
  }
}

// Evaluates a list that has a call in it, beside a global that other threads change.
fn Lockstep.evaluate_list_with_call(edit self, id: Int) {
  if @threads[id].run is not none { return }
  frame = @rng.below(@threads[id].visit.calls.size)
  expression = "[box, f0(1)]"
  reply = @send_evaluate(expression, id, frame)
  :finished(result) = @sample.ending_alone(0, 1, @globals) else {
    expect reply == "evaluation_error"
    return
  }

  lead = Lead { thread: id, root: :kept_value(frame, expression) }
  @kept_values[(id, lead.root)] = :list([@globals["box"], :int(result)])
  @expect_view(json.decode<ValueView>(reply), expression, lead, is_answer: true)
}

fn Lockstep.inspect(edit self, id: Int) {
  match @rng.below(11) {
    0 | 1 => @evaluate_place(id)
    10 => @evaluate_list_with_call(id)
    2 if @rng.choice(@stale_handles) is some(handle) => {
      expect @client.expand(handle) == "stale_handle"
    }
    3..=8 if @rng.choice(@handles.keys()) is some(handle) => @expand(handle)
    else => @list_stack(id)
  }
}

fn Lockstep.act(edit self, id: Int) {
  match @rng.below(40) {
    0 => @kill(id)
    1 | 2 => @pause(id)
    3..=5 => @change_breakpoint(id)
    6..=19 => @run(id)
    else => @take_turn()
  }
}

// Starts enough threads for there to be three, and picks one.
fn Lockstep.any_thread(edit self) -> Int {
  while @threads.size < 3 { @start() }
  @threads.keys()[@rng.below(@threads.size)]
}

fn Lockstep.new(seed: u32) -> Lockstep {
  sample = Sample.new(seed)
  Lockstep { client: Client.new(sample.source()), sample, rng: random.new(seed) }
}

test "racing threads step, stop and print as the plain interpreter says" (seed: u32) {
  var both = Lockstep.new(seed)
  for _ in 0..400 { both.act(both.any_thread()) }
}

test "stacks, handles and expressions show what the plain interpreter holds" (seed: u32) {
  var both = Lockstep.new(seed)
  for round in 0..300 {
    // The oldest thread mostly stays stopped, so its handles see the others change the globals.
    id = both.any_thread()
    if id != both.threads.keys()[0] or round % 100 < 30 { both.act(id) }
    both.inspect(both.any_thread())
  }
}

test "evaluated calls give what the plain interpreter does alone, and disturb no race" (seed: u32) {
  var both = Lockstep.new(seed)
  for _ in 0..200 {
    id = both.any_thread()
    match both.rng.below(10) {
      0 => both.evaluate_call(id)
      1 => both.inspect(id)
      2 => both.run_all()
      else => both.act(id)
    }
  }
}

test "threads that run together stop, end and lose their handles as the plain model says" (
  seed: u32,
) {
  var both = Lockstep.new(seed)
  for _ in 0..500 {
    id = both.any_thread()
    match both.rng.below(40) {
      0 => both.pause_all()
      1 if both.threads.size < 6 => both.start()
      2..=13 => both.run_all()
      14..=19 => both.act(id)
      20 => both.change_breakpoint(id)
      21 if both.rng.below(2) == 0 => both.kill(id)
      22..=25 => both.inspect(id)
      else => both.take_turn()
    }
  }
}
