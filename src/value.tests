fn sample() -> Value {
  tags = list_of([:int(-1), :nil, :bool(true)])
  record_of(Map.of_pairs([("name", text_of("a\"b\\\n")), ("tags", tags)]))
}

test "a value is shown as a script would write it" {
  expect sample().preview() == `{name: "a\"b\\\n", tags: [-1, nil, true]}`
  expect sample().printed() == sample().preview()
  expect text_of("plain").printed() == "plain"
}

test "a long preview is cut between characters" {
  expect text_of("é".repeat(500)).preview() == "\"{"é".repeat(59)}…"
  expect list_of(List.filled(5000, Value.int(1))).preview() == "[{"1, ".repeat(39)}1,…"
}

test "a part is found only by a key that fits" {
  expect sample().part(:field("tags"))?.part(:index(0)) == :int(-1)
  expect sample().part(each(Key.field("age"), Key.index(0))) is none
  expect list_of([:nil]).part(each(Key.index(-1), Key.index(1), Key.field("a"))) is none
}

test "a shared part counts each time it appears" {
  expect sample().size() == 1 + (4 + 6) + (4 + 4)
  half = text_of("x".repeat(9_998))
  expect list_of([half, half, :nil]).size() == max_size
  expect list_of([half, half, :nil, :nil]) fails ScriptError { .. }
  expect text_of("x".repeat(max_size)) fails ScriptError { .. }
}

test "nesting is limited" {
  var nested = Value.nil
  for _ in 0..max_nesting { nested = list_of([nested]) }
  expect list_of([nested]) fails ScriptError { message: "a value is nested more than 32 deep" }
}
