// A thread's result and an evaluated text are shown whole, and every other value is cut short.
import ./client { Client, briefs }
import ./datum { Datum }
import ./scripts { with_rows }

const script = with_rows(`
  fn padded(n) {
    let t = "END"
    while len(t) < n {
      t = "x" + t
    }
    return t
  }
  `)

test "a long result is whole, in a status and in a finished event" {
  var client = Client.new(script, ["rows(40)"])
  rows = "[{List.filled_by(40, id => "\{id: {id}}").join(", ")}]"
  expect rows.size == 390
  expect briefs(client.run(1)) == ["1 finished {rows}"]
  client.start("rows(40)")
  expect client.run_all() == ["finished of 2: {rows}", "2 finished {rows}"]
}

test "whatever a thread returns, the client gets all of it" (piece: Text, count: u8, number: i32) {
  text = Datum.text(piece.first_bytes(60).repeat(Int(count)))
  numbers = Datum.list(List.filled(Int(count), Datum.int(number)))
  record = Datum.record(Map.of_pairs([("a", numbers), ("b", Datum.list([text, :nil]))]))
  returned = each(text, numbers, record).source()
  var client = Client.new("fn main() \{\nreturn {returned}\n}", ["main()", "main()"])
  expect briefs(client.run(1)) == ["1 finished {returned}"]
  expect client.run_all() == ["finished of 2: {returned}", "2 finished {returned}"]
}

test "an evaluated text is whole, and other values are cut" {
  var client = Client.new(script, ["add(1)"])
  thread: Int? = each(none, some(1))
  expect client.evaluate("padded(203)", thread) == "\"{"x".repeat(200)}END\""
  all_rows = client.evaluate("str(rows(40))", thread)
  expect all_rows.size == 392 and all_rows.ends_with(`{id: 39}]"`)
  expect client.evaluate("rows(40)", thread) == "{all_rows[1..121]}…"
  expect client.evaluate("[padded(203)]", thread) == "[\"{"x".repeat(118)}…"
  expect client.expand(client.handle_of("[padded(203)]", 1)) == "0=\"{"x".repeat(119)}…"
}

test "any text that a script holds can be read to its end" (piece: Text, count: u8) {
  text = Datum.text(piece.first_bytes(70).repeat(Int(count)))
  var client = Client.new("let g = [{text.source()}]\nfn main() \{\n}", ["main()"])
  expect client.evaluate("g[0]", each(none, some(1))) == text.source()

  // Anywhere else, it's still cut.
  expect client.evaluate("g", 1) == Datum.list([text]).preview()
  expect client.expand(1) == "0={text.preview()}"
}
