// These tests run the real main on a simulated network and clock.
import json
import net
import tasks
import server/scenarios { checkpoint, send_sigterm, wait, write_bytes, write_bytes_until }

with scenarios

fn with_server(scenario: fn()) {
  scenarios.run(main, settings: ["--listen", "127.0.0.1:8090"], scenario)
}

// Sends lines on the named connection, which stays open, and returns those that come back.
fn send(connection: Str, lines: [Str]) -> List<Text> {
  reply = write_bytes(connection, lines.map(line => "{line}\n").join(""), 20ms)
  reply.bytes().utf8_lossy().lines().map(line => "{line}")
}

const hello = `{"id":1,"call":"hello"}`
const hello_reply = `{"id":1,"result":{"protocol":1}}`

const script = `
  let is_open = false
  fn wait_at_gate(name) {
    while not is_open {
    }
    print name + " is through"
    return [name]
  }
  fn open_gate() {
    is_open = true
  }
  `

// Loads the script, and leaves thread 1 spinning at the gate, with call 10 open.
fn start_waiting(connection: Str) {
  replies = send(connection, [
    `{"id":1,"call":"load","source":` + json.quote(script) + "}",
    `{"id":2,"call":"start","function":"wait_at_gate","args":["\"ann\""]}`,
    `{"id":10,"call":"run","thread":1}`,
  ])
  expect replies == [
    `{"id":1,"result":{"functions":["wait_at_gate","open_gate"],"lines":[3,5,6,7,9,10]}}`,
    `{"id":2,"result":{"thread":1,"state":"stopped","reason":"entry","function":"wait_at_gate","line":2}}`,
  ]
}

test "a run call stays open while other calls are answered" {
  with_server(() => {
    start_waiting("a")
    expect send("a", [`{"id":3,"call":"threads"}`])
      == [`{"id":3,"result":{"threads":[{"thread":1,"state":"running"}]}}`]

    _ = send("a", [`{"id":4,"call":"start","function":"open_gate"}`])
    expect send("a", [`{"id":20,"call":"run","thread":2}`]) == [
      `{"id":20,"result":{"thread":2,"state":"finished","value":"nil"}}`,
      `{"event":"output","thread":1,"text":"ann is through"}`,
      `{"id":10,"result":{"thread":1,"state":"finished","value":"[\"ann\"]"}}`,
    ]
  })
}

test "evaluating a call that never returns leaves the session and its threads going" {
  with_server(() => {
    start_waiting("a")
    replies = send("a", [
      `{"id":3,"call":"evaluate","expression":"[open_gate(), wait_at_gate(\"bo\")]"}`,
      `{"id":4,"call":"threads"}`,
    ])
    expect replies.size == 2
    expect replies[0].starts_with(`{"id":3,"error":{"code":"over_limit",`)
    expect replies[1] == `{"id":4,"result":{"threads":[{"thread":1,"state":"running"}]}}`
  })
}

test "a pause ends the run call, even if it arrives in pieces" {
  with_server(() => {
    start_waiting("a")
    expect write_bytes("a", `{"id":3,"call":`, 20ms).bytes().is_empty()
    stop = `{"thread":1,"state":"stopped","reason":"pause","function":"wait_at_gate","line":3}`
    expect send("a", [`"pause","thread":1}`])
      == [`{"id":10,"result":` + stop + "}", `{"id":3,"result":` + stop + "}"]
  })
}

test "a run call with a step ends after that step" {
  with_server(() => {
    start_waiting("a")
    _ = send("a", [`{"id":4,"call":"start","function":"open_gate"}`])
    expect send("a", [`{"id":5,"call":"run","thread":2,"step":"over"}`]) == [
      `{"id":5,"result":{"thread":2,"state":"stopped","reason":"step","function":"open_gate","line":9}}`,
    ]
  })
}

test "a breakpoint that's set while a thread runs stops it" {
  with_server(() => {
    start_waiting("a")
    setting = `{"id":3,"call":"set_breakpoint","line":3,"condition":"name == \"NAME\""}`
    expect send("a", [setting.replace("NAME", "bo")]) == [`{"id":3,"result":{"line":3}}`]
    expect send("a", [setting.replace("NAME", "ann")]) == [
      `{"id":3,"result":{"line":3}}`,
      `{"id":10,"result":{"thread":1,"state":"stopped","reason":"breakpoint","function":"wait_at_gate","line":3}}`,
    ]

    clearing = `{"id":4,"call":"clear_breakpoint","line":3}`
    expect send("a", [clearing, `{"id":5,"call":"run","thread":1}`])
      == [`{"id":4,"result":{"cleared":true}}`]
  })
}

test "sessions that run at the same time don't see each other" {
  with_server(() => {
    tasks.each_index(2, i => start_waiting("client-{i}"))
    opening = [`{"id":4,"call":"start","function":"open_gate"}`, `{"id":5,"call":"run","thread":2}`]
    expect send("client-0", opening).size == 4
    expect send("client-1", [`{"id":3,"call":"kill","thread":1}`]) == [
      `{"id":10,"result":{"thread":1,"state":"killed"}}`,
      `{"id":3,"result":{"thread":1,"state":"killed"}}`,
    ]
  })
}

const race = `
  let log = ""
  fn write(letter, count) {
    while count > 0 {
      let seen = log
      log = seen + letter
      count = count - 1
    }
  }
  `

// Leaves threads 1 and 2 at their entries. Run side by side, they overwrite each other's letters.
fn start_race(connection: Str) {
  replies = send(connection, [
    `{"id":1,"call":"load","source":` + json.quote(race) + "}",
    `{"id":2,"call":"start","function":"write","args":["\"a\"","3"]}`,
    `{"id":3,"call":"start","function":"write","args":["\"b\"","3"]}`,
  ])
  expect replies.count(reply => reply.contains("result")) == 3
}

fn run_call(id: Int) -> Text { "\{\"id\":{10 * id},\"call\":\"run\",\"thread\":{id}}" }

fn race_log(connection: Str) -> Text? {
  replies = send(connection, [`{"id":4,"call":"evaluate","expression":"log"}`])
  json.parse(replies[0]).at("result").at("value").as_text()
}

// Each kind of inspecting call, with one that's refused.
const looks: List<Text> = [
  `{"id":5,"call":"threads"}`,
  `{"id":6,"call":"stack","thread":2}`,
  `{"id":7,"call":"variables","handle":1}`,
  `{"id":8,"call":"evaluate","expression":"log"}`,
  `{"id":9,"call":"evaluate","thread":2,"expression":"count / 0"}`,
]

test "inspecting between two runs that are read together doesn't change their race" {
  with_server(() => {
    between = looks[..each(0..=looks.size)]
    start_race("a")
    lines = [run_call(1)] + between + [run_call(2)]
    expect send("a", [lines.join("\n")]).size == lines.size
    expect race_log("a") == `"bbb"`
  })
}

test "a bad call is refused, and the connection carries on" {
  with_server(() => {
    replies = send("a", [`{"id":7,"call":"dance"}`, `{"id":8,"call":"hello","loud":true}`, hello])
    expect replies.size == 3
    expect replies[0].starts_with(`{"id":7,"error":{"code":"bad_request",`)
    expect replies[1].starts_with(`{"id":8,"error":{"code":"bad_request",`)
    expect replies[2] == hello_reply
  })
}

test "a request that repeats its id is refused once, under the last" {
  with_server(() => {
    replies = send("a", [`{"id":80,"id":90,"call":"hello"}`, hello])
    expect replies.size == 2
    expect replies[0].starts_with(`{"id":90,"error":{"code":"bad_request",`)
    expect replies[1] == hello_reply
  })
}

test "a line that isn't a request closes the connection" {
  with_server(() => {
    line = each("help", "", "[1]", `{"call":"hello"}`, `{"id":"1"}`, " ".repeat(600_000))
    reply = write_bytes("a", "{line}\n{hello}\n", 1s)
    expect reply.bytes().starts_with(`{"id":null,"error":{"code":"bad_request",`)
    expect reply.bytes().utf8_lossy().lines().size == 1
    expect reply.is_closed()
  })
}

test "a silent client keeps its session" {
  with_server(() => {
    expect send("a", [hello]) == [hello_reply]
    wait(1h)
    expect send("a", [hello]) == [hello_reply]
  })
}

test "part of a line is kept for its end, but not forever" {
  with_server(() => {
    expect write_bytes("a", hello + "\n" + hello[..5], 1s).bytes() == "{hello_reply}\n"
    expect write_bytes("a", hello[5..] + "\n" + hello[..5], 1s).bytes() == "{hello_reply}\n"
    expect not write_bytes("a", "", 50s).is_closed()
    expect write_bytes("a", "", 20s).is_closed()
  })
}

const chatter = `
  fn chatter() {
    let i = 0
    while true {
      print "working on item " + str(i)
      i = i + 1
    }
  }
  `

// Runs the chatter by call 3, and sends `next` in the same write. Unlike a named connection, this
// one reads only when it's told to.
fn start_chatter(next: Str = "") -> net.Conn {
  socket = net.connect("127.0.0.1", 8090)
  socket.add(
    [
      `{"id":1,"call":"load","source":` + json.quote(chatter) + "}",
      `{"id":2,"call":"start","function":"chatter"}`,
      `{"id":3,"call":"run","thread":1}`,
      next,
    ].join("\n")
  )
  wait(1s)
  socket
}

const pause = `{"id":4,"call":"pause","thread":1}` + "\n"

// Reads as far as the pause's reply, with a delay before each read. Returns how many items came
// first.
fn items_before_pause(socket: net.Conn, read_size: Int, delay: Duration) -> Int {
  var received = List<u8>()
  while not received.last_items(200).contains(`{"id":4,`) or received.last() != '\n' {
    wait(delay)
    expect Net.read(socket, edit received, read_size) is :ok(_)
  }

  lines = received.utf8_lossy().lines().map(line => "{line}")
  items = lines[2..lines.size - 2]
  for i, line in items {
    expect line == `{"event":"output","thread":1,"text":` + "\"working on item {i}\"}"
  }

  replies = lines.last_items(2).map(line => json.parse(line))
  expect replies.map(reply => (reply.at("id").int(), reply.at("result").at("reason").text()))
    == [(3, "pause"), (4, "pause")]
  items.size
}

test "a client that stops reading keeps its session, and others are served meanwhile" {
  with_server(() => {
    deaf = start_chatter()
    wait(90s)
    expect send("other", [hello]) == [hello_reply]
    deaf.add(pause)

    // The thread waited for the client after one slice, which is 10,000 turns.
    expect items_before_pause(deaf, 64 << 10, 0s) == 3333
  })
}

// The server may have read only the start of the pause when it has to wait for the client.
test "however slowly a client reads, it loses no output and no reply" {
  with_server(() => {
    line = " ".repeat(each(0, 20_000)) + pause
    cut = each(0, 1, line.size - 1)
    slow = start_chatter(line[..cut])
    slow.add(line[cut..])
    _ = items_before_pause(slow, each(1000, 64 << 10), each(1s, 61s, 24h))
  })
}

test "a shutdown doesn't wait for a client that has stopped reading" {
  with_server(() => {
    _deaf = start_chatter()
    wait(1h)
    since = checkpoint()
    send_sigterm()
    expect since.exit_codes() == [0]
    expect checkpoint().at - since.at <= 4000
  })
}

test "a shutdown doesn't wait for an idle client or a running thread" {
  with_server(() => {
    start_waiting("b")
    expect send("a", [hello]) == [hello_reply]
    since = checkpoint()
    send_sigterm()
    expect since.exit_codes() == [0]
    expect checkpoint().at - since.at < 1000
  })
}

test "an expression that's cut in the middle of an emoji is refused, and the session lives on" {
  with_server(() => {
    start_waiting("a")
    replies = send("a", [`{"id":3,"call":"evaluate","expression":"\"\ud83d"}`])
    expect replies.size == 1
    expect replies[0].starts_with(`{"id":3,"error":{"code":"bad_request",`)
    expect send("a", [`{"id":4,"call":"kill","thread":1}`])[0].starts_with(`{"id":10,"result":`)
  })
}
