// Corners of the protocol where arguments, handles, kept values and breakpoints meet.
import json
import ./client { Client, briefs, evaluate_fields, start_fields }

const script = `
  let items = [[1], [2]]
  let n = 0
  fn put(v) {
    items = v
  }
  fn outer(k) {
    n = inner(k) + 1
  }
  fn inner(k) {
    n = 5
    return k
  }
  fn wide(k) {
    let t = "x"
    while len(t) < 16384 {
      t = t + t
    }
    return [t, items[0]]
  }
  `

// Has a new thread replace the items.
fn Client.put(edit self, items: Str) {
  id = json.parse(@call("start", start_fields("put({items})"))).at("thread").int()
  expect briefs(@run(id)) == ["{id} finished nil"]
}

test "a start whose argument is refused uses up no thread id" {
  var client = Client.new(script)
  expect client.call("start", start_fields("put(nope)")) == "compile_error"
  expect client.call("start", start_fields("put(items[2])")) == "evaluation_error"
  expect briefs(client.send("start", start_fields("put(items[1])"))) == ["1 entry put 3"]
  expect client.evaluate("v", 1) == "[2]"
}

test "an expression's handle works again once its value is back" {
  var client = Client.new(script, ["outer(3)"])
  handle = client.handle_of("items[1]", 1)
  client.put("[]")
  expect client.expand(handle) == "value_gone"
  client.put("[0, [7, 8]]")
  expect client.expand(handle) == "0=7 1=8"
}

test "expressions share a handle only if they have the same frame and spelling" {
  var client = Client.new(script, ["outer(3)"])
  expect briefs(client.run(1, :into) + client.run(1, :into))
    == ["1 step outer 7", "1 step inner 10"]
  expect ["[k]", "[k]", "[ k ]"].map(source => client.handle_of(source, 1, frame: 0)) == [1, 1, 2]
  expect client.handle_of("[k]", 1, frame: 1) == 3
}

test "a condition that's true only as a call returns to its line doesn't stop the thread" {
  var client = Client.new(script)
  expect client.call("set_breakpoint", `"line":7,"condition":"n == 5"`) == `{"line":7}`
  client.start("outer(3)")
  expect briefs(client.run(1)) == ["1 finished nil"]
  expect client.evaluate("n") == "4"
}

test "a kept value still shows, and still counts, after its expression has failed" {
  var client = Client.new(script, ["outer(3)"])
  for k in 1..=12 { expect client.handle_of("wide({k})", 1) == k }
  client.put("[]")
  expect client.call("evaluate", evaluate_fields("wide(1)", 1)) == "evaluation_error"
  client.put("[[9]]")
  expect client.call("evaluate", evaluate_fields("wide(13)", 1)) == "over_limit"
  expect client.expand(1).ends_with("… 1=[1]#13")
}

test "a thread that has all the handles keeps another's stack from being listed until it resumes" {
  var client = Client.new(script, ["outer(3)", "outer(3)"])
  for number in 0..50_000 { expect client.handle_of("[{number}]", 1) == number + 1 }
  expect client.call("stack", `"thread":2`) == "over_limit"
  expect briefs(client.run(1, :into)) == ["1 step outer 7"]
  expect client.call("stack", `"thread":2`).contains(`"locals":50001}`)
}

test "an expression may have just 1,000 bytes" {
  var client = Client.new(script)
  expect client.evaluate("1" + " ".repeat(999)) == "1"
  expect client.call("evaluate", evaluate_fields("1" + " ".repeat(1000))) == "bad_request"
}
