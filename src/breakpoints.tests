import json
import random
import ./client { Client, briefs, start_fields }
import ./scripts { adding }
import ./stepping { Step }

const on_lost_update = `"line":5,"condition":"seen != total"`

test "a breakpoint catches each lost update, and the race comes out the same" {
  var client = Client.new(adding, ["add(3)", "add(3)"])
  _ = client.call("set_breakpoint", on_lost_update)
  for seen in 0..3 {
    expect client.run_all() == ["cause 2: 1 held add 6, 2 breakpoint add 5"]
    expect client.evaluate("[seen, total]", 2) == "[{seen}, {seen + 1}]"
  }

  expect client.run_all() == ["finished of 1: 3", "finished of 2: 3", "1 finished 3, 2 finished 3"]
  expect client.evaluate("total") == "3"
}

// Thread 1 has stepped to line 5, and thread 2 has then run to its end.
fn overtaken(has_breakpoint: Bool) -> Client {
  var client = Client.new(adding, ["add(1)", "add(1)"])
  if has_breakpoint { _ = client.call("set_breakpoint", on_lost_update) }
  for line in 3..=5 { expect briefs(client.run(1, :into)) == ["1 step add {line}"] }
  expect briefs(client.run(2)) == ["2 finished 1"]
  client
}

test "a condition that comes true while a thread is stopped on its line stops it once" {
  var client = overtaken(has_breakpoint: true)
  expect briefs(client.run(1, each(none, some(Step.into), some(Step.out))))
    == ["1 breakpoint add 5"]
  expect client.evaluate("[seen, total]", 1) == "[0, 1]"
  expect briefs(client.run(1)) == ["1 finished 1"]
  expect client.evaluate("total") == "1"
}

test "the second check is of the line's breakpoint as it then is" {
  (replacement, expected) = each(
    (`"line":5`, "1 breakpoint add 5"),
    (
      `"line":5,"condition":"1 / seen > 0"`,
      "1 breakpoint add 5: the condition failed: division by zero",
    ),
    (`"line":5,"condition":"seen == total"`, "1 finished 1"),
  )
  var client = overtaken(has_breakpoint: true)
  if each(false, true) { _ = client.call("clear_breakpoint", `"line":5`) }
  _ = client.call("set_breakpoint", replacement)
  expect briefs(client.run(1)) == [expected]
}

test "a breakpoint that's first set after a thread arrived, or is cleared, doesn't stop it" {
  (has_breakpoint, name, fields) =
    each((false, "set_breakpoint", on_lost_update), (true, "clear_breakpoint", `"line":5`))
  var client = overtaken(has_breakpoint)
  expect client.send(name, fields).contains("result")
  expect briefs(client.run(1)) == ["1 finished 1"]
}

// Each thread prints the very value that the condition on line 4 tests.
const showing = `
  let g = 1
  fn show(times, change) {
    while times > 0 {
      print g
      g = (g + change) % 4
      times = times - 1
    }
  }
  `

// Makes a call that starts, resumes or stops threads.
fn Client.drive(edit self, edit rng: random.Rng) {
  of_thread = "\"thread\":{rng.choice(@session.debugger.threads.keys()) else 0}"
  step = "\"step\":\"{Step.all[rng.below(3)].name}\""
  _ = match rng.below(8) {
    0 => @send("start", start_fields("show(9, {rng.below(4)})"))
    1 => @send("run", of_thread)
    2 => @send("run", "{of_thread},{step}")
    3 => @send("run_all", "{of_thread},{step}")
    4 => @send("pause", of_thread)
    5 => @send("pause_all", "")
    else => @send("run_all", "")
  }
}

fn Client.at_breakpoints(self) -> List<Int> {
  @session.debugger.threads.filter((_, each) => each.status().reason == :breakpoint).keys()
}

test "however threads race, none gets past a true condition without one stop for it" (seed: u32) {
  var client = Client.new(showing), rng = random.new(seed)

  // This is false for 1, true for 2 and 3, and broken for 0.
  _ = client.call("set_breakpoint", `"line":4,"condition":"3 / g == 1"`)
  var has_stopped = Set<Int>()  // For the breakpoint, since that thread last printed.
  for _ in 0..500 {
    if rng.below(3) == 0 { client.drive(edit rng) }
    earlier = client.at_breakpoints()
    for event in client.wait(1).lines().map(line => json.parse(line)) {
      printed = event.at("text").as_text() else continue
      expect has_stopped.swap_remove(event.at("thread").int()) or printed == "1"
    }

    for id in client.at_breakpoints().filter(id => not earlier.has(id)) {
      expect client.evaluate("g") != "1"
      expect has_stopped.add(id)
    }
  }
}
