// These tests run the real main on a simulated network and clock.
import server/scenarios { checkpoint, send_sigterm, wait, write_bytes }

with scenarios

fn with_server(scenario: fn()) {
  scenarios.run(main, settings: ["--listen", "127.0.0.1:8090"], scenario)
}

// Sends lines on the named connection, which stays open, and returns those that come back.
fn send(connection: Str, lines: [Str]) -> List<Text> {
  reply = write_bytes(connection, lines.map(line => "{line}\n").join(""), 200ms)
  reply.bytes().utf8_lossy().lines().map(line => "{line}")
}

const hello = `{"id":1,"call":"hello"}`
const hello_reply = `{"id":1,"result":{"protocol":1}}`

test "a bad call is refused, and the connection carries on" {
  with_server(() => {
    replies = send("a", [`{"id":7,"call":"dance"}`, `{"id":8,"call":"hello","loud":true}`, hello])
    expect replies.size == 3
    expect replies[0].starts_with(`{"id":7,"error":{"code":"bad_request",`)
    expect replies[1].starts_with(`{"id":8,"error":{"code":"bad_request",`)
    expect replies[2] == hello_reply
  })
}

test "a line that isn't a request closes the connection" {
  with_server(() => {
    line = each("help", "", "[1]", `{"call":"hello"}`, `{"id":"1"}`, " ".repeat(600_000))
    reply = write_bytes("a", "{line}\n{hello}\n", 1s)
    expect reply.bytes().starts_with(`{"id":null,"error":{"code":"bad_request",`)
    expect reply.bytes().utf8_lossy().lines().size == 1
    expect reply.is_closed()
  })
}

test "a silent client keeps its session" {
  with_server(() => {
    expect send("a", [hello]) == [hello_reply]
    wait(1h)
    expect send("a", [hello]) == [hello_reply]
  })
}

test "a shutdown doesn't wait for an idle client" {
  with_server(() => {
    expect send("a", [hello]) == [hello_reply]
    since = checkpoint()
    send_sigterm()
    expect since.exit_codes() == [0]
    expect checkpoint().at - since.at < 1000
  })
}
