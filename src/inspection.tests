import ./client { Client }

const orders = `
  let queue = [[1], [2]]
  fn main() {
    let order = {id: 7, lines: [{sku: "nut"}, nil, []]}
    ship(order.id)
    fail order.id / 0
  }
  fn ship(id) {
    print id
    queue[0] = [id]
  }
  fn drain() {
    queue = [[8, 9]]
  }
  `

// Thread 1 is stopped in ship. Handles 1 and 2 are its frames' locals, and 3 is the globals.
fn in_ship() -> Client {
  var client = Client.new(orders, ["main()", "drain()"])
  _ = client.call("set_breakpoint", `"line":8`)
  expect client.run(1).contains("breakpoint")
  expect client.call("stack", `"thread":1`)
    == `{"frames":[{"frame":0,"function":"ship","line":8,"locals":1},`
      + `{"frame":1,"function":"main","line":4,"locals":2}],"globals":3}`
  client
}

test "a nested variable is expanded a level at a time" {
  var client = in_ship()
  expect client.call("variables", `"handle":1`)
    == `{"variables":[{"name":"id","type":"int","value":"7"}],"total":1}`
  expect client.expand(2) == `order={id: 7, lines: [{sku: "nut"}, nil, []]}#4`
  expect client.expand(4) == `id=7 lines=[{sku: "nut"}, nil, []]#5`
  expect client.expand(5) == `0={sku: "nut"}#6 1=nil 2=[]#7`
  expect client.expand(6) == `sku="nut"`
  expect client.expand(7) == ""
  expect client.expand(5, `,"start":1,"count":1`) == "1=nil"
  expect client.expand(5, `,"start":9`) == ""
  expect client.expand(5, each(`,"start":-1`, `,"count":0`, `,"count":1001`)) == "bad_request"
}

test "a handle is refused once its thread resumes, and after it stops again" {
  var client = in_ship()
  expect client.expand(2).ends_with("#4")
  expect client.call("run", `"thread":1`) == "open"
  expect client.call("stack", `"thread":1`) == "thread_running"
  for handle in 1..=4 { expect client.expand(handle) == "stale_handle" }
  expect client.wait().contains("division by zero")
  expect client.call("stack", `"thread":1`).contains(`"line":5,"locals":5}`)
  for handle in 1..=4 { expect client.expand(handle) == "stale_handle" }
  expect client.expand(99) == "unknown_handle"
}

test "a handle is refused once its thread is killed or its script is replaced" {
  var client = in_ship()
  (name, fields) = each(("kill", `"thread":1`), ("load", `"source":""`))
  _ = client.call(name, fields)
  expect client.expand(3) == "stale_handle"
}

test "a handle outlasts a refused call, a pause and other threads' runs" {
  var client = in_ship()
  expect client.call("load", `"source":"?"`) == "compile_error"
  expect client.call("pause", `"thread":1`).contains("breakpoint")
  expect client.run(2).contains("finished")
  expect client.expand(1) == "id=7"

  expect client.run(1).contains("error")
  expect client.call("stack", `"thread":1`).contains(`"locals":4}`)
  expect client.call("run", `"thread":1`) == "thread_failed"
  expect client.expand(4).starts_with("order=")
}

test "a handle outlasts another thread's kill, and that thread's handles don't" {
  var client = in_ship()
  expect client.call("stack", `"thread":2`).ends_with(`"locals":4}],"globals":5}`)
  if each(false, true) { expect client.call("run", `"thread":2`) == "open" }
  expect client.call("kill", `"thread":2`).contains("killed")
  expect client.expand(1) == "id=7"
  expect client.expand(each(4, 5)) == "stale_handle"
}

test "a handle into a global shows what other threads have made of it" {
  var client = in_ship()
  expect client.expand(3) == "queue=[[1], [2]]#4"
  expect client.expand(4) == "0=[1]#5 1=[2]#6"
  _ = client.run(2)
  expect client.expand(5) == "0=8 1=9"
  expect client.expand(6) == "value_gone"
}

test "an expression's handle is gone while another thread has removed what it led to" {
  replacement = each("[[8, 9]]", "[1, 2]", "nil")
  var client = Client.new(orders.replace("[[8, 9]]", replacement), ["main()", "drain()"])
  expect client.handle_of("queue[1]", 1) == 1
  expect client.run(2).contains("finished")
  expect client.expand(1) == "value_gone"
}

test "an expression is evaluated in a frame, and its value can be expanded" {
  var client = in_ship()
  expect client.call("evaluate", `"thread":1,"expression":"id * 2"`)
    == `{"name":"id * 2","type":"int","value":"14"}`
  expect client.call("evaluate", `"thread":1,"frame":1,"expression":"[order.id, queue]"`)
    == `{"name":"[order.id, queue]","type":"list","value":"[7, [[1], [2]]]","count":2,"handle":4}`
  expect client.expand(4) == "0=7 1=[[1], [2]]#5"
  _ = client.run(1)
  expect client.expand(each(4, 5)) == "stale_handle"
}

test "globals can be evaluated while a thread runs" {
  var client = in_ship()
  expect client.call("run", `"thread":1`) == "open"
  expect client.call("evaluate", `"thread":1,"expression":"queue"`) == "thread_running"
  expect client.call("evaluate", `"expression":"queue[0]"`)
    == `{"name":"queue[0]","type":"list","value":"[1]","count":1}`
}

test "an expression can't assign, and its calls and its failure don't touch the thread" {
  var client = in_ship()
  (fields, expected) = each(
    (`"thread":1,"expression":"id = 1"`, "compile_error"),
    (`"thread":1,"expression":"drain()"`, `{"name":"drain()","type":"nil","value":"nil"}`),
    (`"thread":1,"expression":"order"`, "compile_error"),
    (`"thread":1,"expression":"id / 0"`, "evaluation_error"),
    (`"thread":1,"frame":2,"expression":"1"`, "unknown_frame"),
    (`"thread":1,"frame":-1,"expression":"1"`, "unknown_frame"),
    (`"frame":1,"expression":"1"`, "bad_request"),
  )
  expect client.call("evaluate", fields) == expected
  expect client.run(1).starts_with(`{"event":"output","thread":1,"text":"7"}`)
}
