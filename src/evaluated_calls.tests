import json
import random
import ./client { Client, start_fields }
import ./model { Sample }
import ./scripts { with_rows }

const shop = `
  let prices = [3, 4, 5]
  fn sum(items) {
    let s = 0
    let i = 0
    while i < len(items) {
      s = s + items[i]
      i = i + 1
    }
    return s
  }
  fn repeated(items, least) {
    while len(items) < least {
      items = items + items
    }
    return items
  }
  fn depth(n) {
    if n == 1 {
      return 1
    }
    return 1 + depth(n - 1)
  }
  fn bad() {
    fail "no"
  }
  `

test "a call needs no thread, and uses up no thread id" {
  var client = Client.new(shop)
  expect client.call("evaluate", `"expression":"sum(prices) + sum([1])"`)
    == `{"name":"sum(prices) + sum([1])","type":"int","value":"13"}`
  expect client.evaluate("sum(repeated(prices, 10000))") == "49152"
  expect client.evaluate("false and bad()") == "false"
  expect client.evaluate(`{a: [prices[depth(2)], -depth(3)], b: depth(1) == 1 or bad()}`)
    == `{a: [5, -3], b: true}`
  expect client.call("start", start_fields("bad()")).starts_with(`{"thread":1,`)
}

test "a call's arguments see the frame, and the call passes breakpoints" {
  var client = Client.new(shop)
  _ = client.call("set_breakpoint", `"line":6,"condition":"i == 1"`)
  client.start("sum([10, 20])")
  expect client.run(1).contains("breakpoint")
  expect client.evaluate("sum(items) - s", 1) == "20"
  expect client.run(1).contains(`"state":"finished","value":"30"`)
}

test "a call's list has a handle until its thread resumes" {
  var client = Client.new(shop)
  client.start("sum([10, 20])")
  expect client.call("evaluate", `"thread":1,"expression":"repeated(items, 3)"`)
    == `{"name":"repeated(items, 3)","type":"list","value":"[10, 20, 10, 20]","count":4,"handle":1}`
  expect client.expand(1) == "0=10 1=20 2=10 3=20"
  expect client.run(1, :into).contains("step")
  expect client.expand(1) == "stale_handle"
  expect client.call("evaluate", `"expression":"repeated(prices, 4)"`)
    == `{"name":"repeated(prices, 4)","type":"list","value":"[3, 4, 5, 3, 4, 5]","count":6}`
}

test "a wrong call doesn't compile, and the first call that fails gives its message" {
  (expression, expected) = each(
    ("nope()", "compile_error: unknown function nope"),
    ("sum()", "compile_error: sum takes 1 argument"),
    ("sum(prices, 1)", "compile_error: sum takes 1 argument"),
    ("true or nope()", "compile_error: unknown function nope"),
    ("bad() + sum()", "compile_error: sum takes 1 argument"),
    ("bad() 1", "compile_error: expected only one expression"),
    ("bad()", "evaluation_error: no"),
    (`sum([1, "x"])`, "evaluation_error: can't apply + to int and text"),
    ("repeated(bad(), 1 / 0)", "evaluation_error: no"),
    ("repeated(1 / 0, bad())", "evaluation_error: division by zero"),
  )
  var client = Client.new(shop)
  expect client.evaluate(expression) == expected
}

test "the stopped thread's calls don't count toward the limit on depth" {
  var client = Client.new(shop)
  client.start("depth(2000)")
  expect (client.run(1) + client.wait(2000)).contains(
    `"reason":"error","function":"depth","line":21`
  )
  expect client.evaluate("n", 1) == "1001"
  expect client.evaluate("depth(n - 1)", 1) == "1000"
  expect client.evaluate("depth(n)", 1) == "evaluation_error: calls are nested more than 1000 deep"
  expect client.evaluate("depth(n / 4)", 1, frame: 999) == "500"
}

test "a call may hold just as much as a thread, whatever the thread and the expression hold" {
  source = "let g = \"{"x".repeat(19_998)}\"\n" + `
    fn hold(n, text) {
      if n > 1 {
        hold(n - 1, text)
      }
    }
    fn eleven(a, b, c, d, e, f, h, i, j, k, l) {
    }
    `
  too_large = "the size of this thread's values is over 200000"
  var client = Client.new(source)
  client.start("hold(11, g)")
  expect client.run(1).contains(too_large)
  expect client.evaluate("text == hold(10, text)", 1) == "false"
  expect client.evaluate(each("hold(11, text)", "eleven({"g, ".repeat(11)})"), 1)
    == "evaluation_error: {too_large}"
}

test "a condition, a start's argument and a global's first value still can't call" {
  (name, fields) = each(
    ("set_breakpoint", `"line":6,"condition":"sum(items) > 0"`),
    ("start", start_fields("depth(sum(prices))")),
    ("load", `"source":` + json.quote("{shop}\nlet all = sum(prices)")),
  )
  var client = Client.new(shop)
  expect client.send(name, fields)
    .contains(`"code":"compile_error","message":"a script's function can't be called here"`)
}

const counter = `
  let count = 0
  fn next() {
    count = count + 1
    print count
    return count
  }
  fn two() {
    return [next(), next()]
  }
  fn wait_for(wanted) {
    while count != wanted {
    }
    return [count]
  }
  fn churn(times) {
    let text = "x"
    while len(text) < 10000 {
      text = text + text
    }
    while times != 0 {
      print text
      times = times - 1
    }
  }
  `

test "only the call itself sees what it assigns, and nobody sees what it prints" {
  var client = Client.new(counter, ["next()"])
  thread: Int? = each(none, some(1))
  for _ in 0..2 {
    expect client.evaluate("[two(), count, next()]", thread) == "[[1, 2], 0, 1]"
    expect client.evaluate("next() / 0", thread) == "evaluation_error: division by zero"
  }

  expect client.wait() == ""
  expect client.run(1).starts_with(`{"event":"output","thread":1,"text":"1"}`)
}

test "a call's handle shows what it returned, and changes nothing" {
  var client = Client.new(counter, ["next()", "next()"])
  expect client.evaluate("two()", 1) == "[1, 2]"
  expect client.expand(1, `,"start":1`) == "1=2"
  expect client.run(2).contains(`"state":"finished","value":"1"`)
  expect client.expand(1, `,"start":1`) == "1=2"
  expect client.evaluate("count") == "1"
}

test "a call that waits for another thread is given up, and its handle keeps its value" {
  var client = Client.new(counter, ["next()", "next()"])
  expect client.evaluate("wait_for(0)", 1) == "[0]"
  expect client.call("run", `"thread":2`) == "open"
  expect client.evaluate("wait_for(1)").starts_with("over_limit: ")
  expect client.wait().contains(`"state":"finished","value":"1"`)
  expect client.evaluate("wait_for(0)", 1).starts_with("over_limit: ")
  expect client.expand(1) == "0=0"
  expect client.evaluate("wait_for(1)") == "[1]"
}

test "an expression's calls share the limit on work, and the next expression starts afresh" {
  var client = Client.new(counter)
  expect client.evaluate("churn(200)") == "nil"
  expect client.evaluate("[churn(200), churn(200)]").starts_with("over_limit: ")
  expect client.evaluate("churn(200)") == "nil"
}

test "a call gives the value or the message of a thread that's started just after it" (seed: u32) {
  var client = Client.new(Sample.new(seed).source())
  for id in 1..=6 {
    answer = client.evaluate("f{id % 3}(2)")
    client.start("f{id % 3}(2)")
    var sent = client.run(id)
    while client.session.is_busy() { sent += client.wait() }
    reply = json.parse(sent.lines().last() else panic("the run was answered"))
    status = reply.at("result")
    expect answer
      == (status.at("value").as_text() else "evaluation_error: {status.at("message").text()}")
  }
}

const listing = with_rows(`
  fn at_first(early, late) {
    if total == 0 {
      return early
    }
    return late
  }
  `)

fn two_adders() -> Client { Client.new(listing, ["add(1)", "add(1)"]) }

test "a call's handles show the value that last came with it, and others show current values" {
  var client = two_adders()
  expect client.evaluate("rows(2)", 1) == "[\{id: 0}, \{id: 1}]"
  expect ["rows(2)", "[total]"].map(source => client.handle_of(source, 1)) == [1, 2]
  expect client.run(2).contains("finished")
  expect client.expand(1) == `0={id: 0}#3 1={id: 1}#4`
  expect [2, 3, 4].map(handle => client.expand(handle)) == ["0=1", "id=0", "id=1"]

  expect client.call("evaluate", `"thread":1,"expression":"rows(2)"`)
    .ends_with(`"value":"[{id: 1}, {id: 2}]","count":2,"handle":1}`)
  expect [3, 4].map(handle => client.expand(handle)) == ["id=1", "id=2"]
  expect client.expand(1) == `0={id: 1}#3 1={id: 2}#4`

  expect client.run(1, :into).contains("step")
  expect client.expand(each(1, 3)) == "stale_handle"
}

test "a call counts wherever it is in the expression, but len and str don't" {
  (expression, expected) = each(
    ("[total, rows(0)]", "0=0 1=[]#2"),
    ("[total, true or rows(0)]", "0=0 1=true"),
    ("[total, len(str(total))]", "0=1 1=1"),
  )
  var client = two_adders()
  handle = client.handle_of(expression, 1)
  expect client.run(2).contains("finished")
  expect client.expand(handle) == expected
}

test "a call's handle keeps its value until another list or record comes with it" {
  (late, outer, inner) = each(
    ("5", "0=[7]#2", "0=7"),
    ("1 / (1 - total)", "0=[7]#2", "0=7"),
    ("\{a: 8}", "a=8", "value_gone"),
  )
  var client = two_adders()
  expect client.handle_of("at_first([[7]], {late})", 1) == 1
  expect client.expand(1) == "0=[7]#2"
  expect client.run(2).contains("finished")
  _ = client.evaluate("at_first([[7]], {late})", 1)
  expect (client.expand(1), client.expand(2)) == (outer, inner)
}

// `blob` gives a list whose first item is its own size.
const blobs = `
  let size = 3
  fn resize(wanted) {
    size = wanted
  }
  fn blob(name) {
    return [size, text(size - 3)]
  }
  fn text(n) {
    if n == 0 {
      return ""
    }
    let half = text(n / 2)
    return half + half + ["", "x"][n % 2]
  }
  fn idle() {
    while true {
    }
  }
  `

data Blob { thread: Int, size: Int }

test "a call is refused just when its thread's handles would show over 200,000" (seed: u32) {
  var client = Client.new(blobs, ["idle()", "idle()"]), rng = random.new(seed)
  var handles = Map<(Int, Int), Int>(), shown = Map<Int, Blob>(), handle_count = 0
  sizes = [20_000, 20_000, 20_000, 20_000, 19_999, 19_997, 3, 4]
  for round in 0..100 {
    size = sizes[rng.below(sizes.size)]
    client.start("resize({size})")
    expect client.run(3 + round).contains("finished")

    thread = if rng.below(4) == 0 { 2 } else { 1 }
    if rng.below(40) == 0 {
      expect client.run(thread, :into).contains("step")
      handles.retain((key, _) => key.0 != thread)
      shown.retain((_, each) => each.thread != thread)
    }

    name = rng.below(16)
    handle = handles.get((thread, name)) else handle_count + 1
    others = shown.filter((other, each) => other != handle and each.thread == thread)
    if others.values().sum(each => each.size) + size > 200_000 {
      expect client.evaluate("blob({name})", thread).starts_with("over_limit: ")
      expect client.evaluate("len(blob({name})) + len([size])", thread) == "3"
    } else {
      expect client.handle_of("blob({name})", thread) == handle
      handles[(thread, name)] = handle
      shown[handle] = Blob { thread, size }
      handle_count = max(handle_count, handle)
    }

    expect client.expand(handle).cut(' ').0
      == (shown.get(handle).map(each => "0={each.size}") else "unknown_handle")
  }
}
