import ./client { Client, briefs }
import ./inspection { StackView }
import ./scripts { with_adding }

const script = with_adding(`
  fn outer() {
    let x = add(2)
    print x
  }
  fn spin() {
    while true {
    }
  }
  fn bad() {
    fail "no"
  }
  `)

fn ids(lines: Str) -> List<Int> {
  lines.lines().filter_map(line => json.parse(line).at("id").as_int())
}

fn Client.locals_handle(edit self, id: ThreadId) -> Int {
  json.decode<StackView>(@call("stack", "\"thread\":{id}")).frames[0].locals
}

test "members run to their ends, and each says when it finishes" {
  var client = Client.new(script, ["add(2)", "add(3)"])
  expect client.open("run_all", each("", `"threads":[1,2]`, `"threads":[2,1]`)) == 4
  expect client.wait().lines() == [
    `{"event":"finished","thread":1,"value":"2"}`,
    `{"event":"finished","thread":2,"value":"3"}`,
    `{"id":4,"result":{"threads":[{"thread":1,"state":"finished","value":"2"},{"thread":2,"state":"finished","value":"3"}]}}`,
  ]

  expect client.evaluate("total") == "3"
  expect client.call("run_all", "") == "bad_request"
}

test "one member's breakpoint holds the others, and the race goes on from there" {
  var client = Client.new(script, ["add(2)", "add(3)"])
  _ = client.call("set_breakpoint", `"line":5`)
  _ = client.open("run_all")
  expect client.wait()
    == `{"id":5,"result":{"cause":1,"threads":[`
      + `{"thread":1,"state":"stopped","reason":"breakpoint","function":"add","line":5},`
      + `{"thread":2,"state":"stopped","reason":"held","function":"add","line":4}]}}`
      + "\n"
  expect client.run_all() == ["cause 2: 1 held add 5, 2 breakpoint add 5"]
  expect client.evaluate("total") == "0"
  expect client.run_all() == ["cause 1: 1 breakpoint add 5, 2 held add 4"]
  expect client.run_all() == ["cause 2: 1 held add 5, 2 breakpoint add 5"]
  expect client.run_all() == ["finished of 1: 2", "cause 2: 1 finished 2, 2 breakpoint add 5"]
  expect client.run_all() == ["finished of 2: 3", "2 finished 3"]
}

test "a held thread can be paused, run alone or killed like any other" {
  var client = Client.new(script, ["add(2)", "add(1)", "bad()"])
  expect client.run_all() == ["cause 3: 1 held add 4, 2 held add 4, 3 error bad 19: no"]
  expect briefs(client.send("pause", `"thread":1`)) == ["1 held add 4"]
  _ = client.call("set_breakpoint", `"line":4`)
  expect briefs(client.run(2)) == ["2 finished 1"]
  expect briefs(client.send("kill", `"thread":1`)) == ["1 killed"]
  expect client.call("run_all", "") == "bad_request"
}

test "a kill leaves the other members running, and a pause holds them" {
  var client = Client.new(script, ["spin()", "spin()", "spin()", "spin()"])
  together = client.open("run_all", `"threads":[1,2,3]`)
  _ = client.open("run", `"thread":4`)
  expect client.wait() == ""
  expect client.call("run", `"thread":2`) == "thread_running"
  expect briefs(client.send("kill", `"thread":1`)) == ["1 killed"]
  expect client.wait() == ""

  lines = client.send("pause", `"thread":3`)
  expect ids(lines) == [together, client.last_id]
  expect briefs(lines) == ["cause 3: 1 killed, 2 held spin 15, 3 pause spin 15", "3 pause spin 15"]
  expect briefs(client.send("threads", "")) == ["2 held spin 15, 3 pause spin 15, 4 running"]
}

test "killing the last member answers the call, with no cause" {
  var client = Client.new(script, ["spin()", "add(1)"])
  expect client.run_all() == ["finished of 2: 1"]
  expect briefs(client.send("kill", `"thread":1`)) == ["1 killed, 2 finished 1", "1 killed"]
}

test "pause_all gives every member the reason pause, and no call a cause" {
  var client = Client.new(script, ["spin()", "spin()", "spin()", "spin()", "spin()"])
  open = [
    client.open("run_all", `"threads":[1,2]`),
    client.open("run_all", `"threads":[3]`),
    client.open("run", `"thread":4`),
  ]

  expect client.wait() == ""
  lines = client.send("pause_all", "")
  expect ids(lines) == open[..] + [client.last_id]
  paused: List<Text> = ["1 pause spin 15, 2 pause spin 15", "3 pause spin 15", "4 pause spin 15"]
  listed = paused.join(", ") + ", 5 entry spin 14"
  expect briefs(lines) == paused + [listed]
  expect briefs(client.send("pause_all", "")) == [listed]
}

test "calls that share an id keep their own members" {
  var client = Client.new(script, ["spin()", "spin()", "spin()", "spin()"])
  shared_id = client.open("run_all", `"threads":[1,3]`)
  client.last_id -= 1
  expect client.open("run_all") == shared_id
  expect client.wait() == ""
  expect briefs(client.send("pause", `"thread":4`))[0] == "cause 4: 2 held spin 15, 4 pause spin 15"
  expect briefs(client.send("pause", `"thread":1`))[0] == "cause 1: 1 pause spin 15, 3 held spin 15"
}

test "a refused run_all resumes nothing, and leaves every handle working" {
  var client = Client.new(script, ["add(1)", "bad()", "spin()", "add(0)"])
  expect client.run(2).contains("error") and client.run(4).contains("finished")
  expect client.run(3) == ""
  handles = [1, 2].map(id => client.locals_handle(id))
  before = client.call("threads", "")
  (fields, expected) = each(
    (`"threads":[]`, "bad_request"),
    (`"threads":[1,9,2,9]`, "bad_request"),
    (`"threads":1`, "bad_request"),
    (`"threads":[9],"thread":9`, "bad_request"),
    (`"threads":[9],"thread":1,"step":"over"`, "bad_request"),
    (`"thread":2,"step":"over"`, "bad_request"),
    (`"thread":3,"step":"over"`, "bad_request"),
    (`"threads":[1,9],"thread":9,"step":"over"`, "unknown_thread"),
    (`"threads":[1,2,3]`, "thread_failed"),
    (`"threads":[1,3,2]`, "thread_running"),
    (`"threads":[1,4,9]`, "thread_ended"),
    (`"threads":[1,9,4]`, "unknown_thread"),
  )
  expect client.call("run_all", fields) == expected
  expect client.call("threads", "") == before
  expect handles.map(handle => client.expand(handle)) == ["times=1", ""]

  // With no list, the failed thread and the running one are left out.
  expect client.run_all() == ["finished of 1: 1", "1 finished 1"]
  expect handles.map(handle => client.expand(handle)) == ["stale_handle", ""]
}

const step_over = `"thread":1,"step":"over"`

test "one member steps while the others run freely" {
  var client = Client.new(script, ["outer()", "add(5)"])
  expect client.run_all(step_over) == ["cause 1: 1 step outer 11, 2 held add 2"]
  expect client.run_all(step_over) == ["cause 1: 1 step outer 12, 2 held add 6"]
  expect client.run_all(step_over) == ["output of 1: 2", "cause 1: 1 step outer 13, 2 held add 3"]
  expect client.run_all(step_over)
    == ["finished of 1: nil", "cause 1: 1 finished nil, 2 held add 4"]
}

test "another member's error ends a step over inside the call" {
  var client = Client.new(script, ["outer()", "bad()"])
  expect client.run_all(step_over) == ["cause 1: 1 step outer 11, 2 held bad 18"]
  expect client.run_all(step_over) == ["cause 2: 1 held add 3, 2 error bad 19: no"]
  handle = client.locals_handle(1)
  expect client.call("run_all", `"threads":[1,2]`) == "thread_failed"
  expect client.call("run_all", `"threads":[9,2]`) == "unknown_thread"
  expect client.call("run_all", each(`"threads":[1,1]`, `"threads":[]`, `"step":"over"`))
    == "bad_request"
  expect client.expand(handle) == "times=2"
  expect client.run_all() == ["output of 1: 2", "finished of 1: nil", "1 finished nil"]
}

test "another member's end doesn't end a step, and the last one left is still the cause" {
  var client = Client.new(script, ["outer()", "add(0)", "spin()"])
  _ = client.open("run_all", `"thread":1,"step":"out"`)
  expect briefs(client.wait(9)) == ["finished of 2: 0"]
  expect briefs(client.send("kill", `"thread":3`)) == ["3 killed"]
  expect briefs(client.wait()).last() == "cause 1: 1 finished nil, 2 finished 0, 3 killed"
}

test "every member's handles go stale, even if it never moves, and no other thread's do" {
  var client = Client.new(script, ["add(1)", "add(1)", "add(1)"])
  handles = [1, 2, 3].map(id => client.locals_handle(id))
  expect client.run_all(`"threads":[2,1],"thread":1,"step":"into"`)
    == ["cause 1: 1 step add 3, 2 held add 2"]
  expect handles.map(handle => client.expand(handle)) == ["stale_handle", "stale_handle", "times=1"]
  expect briefs(client.send("threads", "")) == ["1 step add 3, 2 held add 2, 3 entry add 2"]
}

test "the stepping member is the cause if it's killed, but not if a load kills them all" {
  var client = Client.new(script, ["spin()", "spin()"])
  expect client.run_all(`"thread":1,"step":"out"`) == []
  expect briefs(client.send("kill", `"thread":1`))
    == ["cause 1: 1 killed, 2 held spin 15", "1 killed"]

  client.start("spin()")
  open = client.open("run_all", `"thread":2,"step":"out"`)
  expect client.wait() == ""
  lines = client.send("load", `"source":` + json.quote(script))
  expect ids(lines) == [open, client.last_id]
  expect briefs(lines.lines()[0]) == ["2 killed, 3 killed"]
}

test "nor is the stepping member the cause if pause_all stops it" {
  var client = Client.new(script, ["spin()", "spin()"])
  expect client.run_all("\"thread\":{each(1, 2)},\"step\":\"out\"") == []
  expect briefs(client.send("pause_all", ""))[0] == "1 pause spin 15, 2 pause spin 15"
}

test "turns carry on after the thread that moved last, even if that wasn't a member" {
  var client = Client.new(script, ["add(1)", "add(1)", "spin()"])
  is_third_running = each(false, true)
  if is_third_running { _ = client.open("run", `"thread":3`) }
  step = `"threads":[1,2],"thread":1,"step":"into"`
  expect client.run_all(step) == ["cause 1: 1 step add 3, 2 held add 2"]
  expect client.run_all(step)
    == ["cause 1: 1 step add 4, 2 held add {if is_third_running { 2 } else { 3 }}"]
}
