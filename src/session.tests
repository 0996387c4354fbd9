import random
import ./client { Client }
import ./model { Sample }
import ./stepping { Step }
import ./value { Value }

// Three threads that race on one global.
fn racing_client(sample: Sample) -> Client {
  Client.new(sample.source(), ["f0(2)", "f1(2)", "f2(2)"])
}

// Makes one call that only looks, or that sets a breakpoint whose condition is never true.
fn Client.pry(edit self, edit rng: random.Rng) {
  of_thread = "\"thread\":{1 + rng.below(3)}"
  expressions: List<Text> = [`[n, {g: [g]}]`, "g = 5", "f0(1)", "1 / g"]
  expression = "\"expression\":\"{expressions[rng.below(expressions.size)]}\""
  reply = match rng.below(6) {
    0 => @call("stack", of_thread)
    1 => @call("variables", "\"handle\":{rng.below(20)}")
    2 => @call("evaluate", "{of_thread},\"frame\":{rng.below(2)},{expression}")
    3 => @call("evaluate", expression)
    4 => @call("threads", "")
    else => @call("set_breakpoint", "\"line\":{rng.below(40)},\"condition\":\"g + n > 99\"")
  }

  expect reply != "open" and reply != "bad_request"
}

test "racing threads compute the same however much they're inspected" (seed: u32) {
  sample = Sample.new(seed)
  var quiet = racing_client(sample), prying = racing_client(sample), rng = random.new(seed)
  for _ in 0..60 {
    name = if rng.below(3) == 0 { "pause" } else { "run" }
    fields = "\"thread\":{1 + rng.below(3)}"
    prying.last_id = quiet.last_id
    expect prying.call(name, fields) == quiet.call(name, fields)
    for _ in 0..rng.below(6) {
      prying.pry(edit rng)
      expect prying.wait(1) == quiet.wait(1)
    }
  }

  expect prying.wait() == quiet.wait()
  expect prying.evaluate("g") == quiet.evaluate("g")
}

// Sometimes pauses, inspects or changes a breakpoint, and then lets a few turns go by.
fn Client.meddle(edit self, edit rng: random.Rng) -> Text {
  line = "\"line\":{rng.below(60)}"
  sent = match rng.below(12) {
    0 => @send("pause", "\"thread\":{1 + rng.below(3)}")
    1 => @send("pause_all", "")
    2 => @send("set_breakpoint", line)
    3 => @send("set_breakpoint", line + `,"condition":"1 / g == 1"`)
    4 => @send("clear_breakpoint", line)
    else => {
      @pry(edit rng)
      ""
    }
  }

  sent + @wait(rng.below(6))
}

// Sends run_all with no list, one call at a time, until no thread can go on. Returns the events,
// the threads that are left and the globals.
fn race_to_the_end(sample: Sample, seed: u32?) -> (List<Text>, Text, List<Value>) {
  var client = racing_client(sample), rng = random.new(seed else 0), lines = ""
  loop {
    ready = client.session.debugger.threads.filter((_, each) => each.can_resume()).keys()
    stepping = rng.choice(ready) else break
    step = "\"thread\":{stepping},\"step\":\"{Step.all[rng.below(3)].name}\""
    expect client.call("run_all", if seed is none or rng.below(2) == 0 { "" } else { step })
      == "open"
    answer = "\{\"id\":{client.last_id},\"result\":"
    var sent = ""
    while not sent.contains(answer) {
      sent += if seed is none { client.wait() } else { client.meddle(edit rng) }
    }

    expect not client.session.is_busy()
    lines += sent
  }

  events = lines.lines().filter(line => line.starts_with(`{"event":`)).map(line => "{line}")
  (events, client.call("threads", ""), client.session.debugger.script.globals.values)
}

test "stopping together never changes a race" (seed: u32) {
  sample = Sample.new(seed)
  expect race_to_the_end(sample, seed) == race_to_the_end(sample, none)
}

const endings = `
  fn spin() {
    while true {
      print finish()
    }
  }
  fn finish() {
    return 1
  }
  fn crash() {
    fail finish()
  }
  `

// Returns the members of a random call, apart from its id.
fn random_call(edit rng: random.Rng, newest_thread: Int) -> Text {
  of_thread = "\"thread\":{newest_thread - rng.below(3)}"
  match rng.below(25) {
    0 => `"call":"load","source":` + json.quote(endings)
    1 | 2 => `"call":"start","function":"spin"`
    3 => `"call":"start","function":"finish"`
    4 => `"call":"start","function":"crash"`
    5 => `"call":"kill",` + of_thread
    6 | 7 => `"call":"pause",` + of_thread
    8 => `"call":"set_breakpoint","line":7`
    9 => `"call":"clear_breakpoint","line":7`
    10 | 11 => `"call":"stack",` + of_thread
    12 => `"call":"run","step":"over",` + of_thread
    13 => `"call":"dance"`
    14 => `"call":"pause_all"`
    15 => `"call":"run_all"`
    16 => `"call":"run_all","step":"out",` + of_thread
    17 | 18 => "\"call\":\"run_all\",\"threads\":[{newest_thread},{newest_thread - rng.below(3)}]"
    else => `"call":"run",` + of_thread
  }
}

fn calls_of_running_threads(debugger: Debugger) -> List<CallId> {
  debugger.threads.filter_map((_, thread) => thread.current_run()).map(run => match run.caller {
    :run(call) => call
    :run_all(group) => debugger.groups[group].call
  })
}

test "each call is answered once, and only a running thread's call is left open" (seed: u32) {
  var session = Session.new(), rng = random.new(seed), open = Set<CallId>(), newest_thread = 0
  session.debugger.load(endings)
  for id in 0..100 {
    open.add(id)
    session.receive(id, "\{\"id\":{id},{random_call(edit rng, newest_thread)}}")
    for _ in 0..rng.below(4) { session.take_turn() }
    for line in session.take_outgoing().lines() {
      reply = json.parse(line)
      if reply.at("id").as_int() is some(answered) { expect open.swap_remove(answered) }
      newest_thread = max(newest_thread, reply.at("result").at("thread").as_int() else 0)
    }

    expect open == Set.of(calls_of_running_threads(session.debugger))
  }
}

test "pause_all answers the open calls, and then lists the threads" {
  var client = Client.new(endings, ["spin()", "crash()", "spin()", "spin()"])
  expect client.run(2).contains("error")
  for id in [3, 1] { expect client.call("run", "\"thread\":{id}") == "open" }
  expect client.call("pause_all", `"thread":1`) == "bad_request"

  replies = client.send("pause_all", "").lines().map(line => json.parse(line))
  expect replies.map(reply => reply.at("id").int()) == [8, 7, 10]
  listed = replies[2].at("result")
  reasons = listed.at("threads").as_list()?.map(status => status.at("reason").text())
  expect reasons == ["pause", "error", "pause", "entry"]
  expect client.wait() == ""
  expect client.call(each("threads", "pause_all"), "") == listed.json()
}

test "pause_all needs no threads" {
  var client = Client.new("")
  expect client.call("pause_all", "") == `{"threads":[]}`
}
