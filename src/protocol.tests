// Members that JSON's grammar allows, and that a strict reader may not.
const odd_members: List<Text> = [
  `"expression":"\ud83d"`,
  `"expression":"1","\udc00":1`,
  `"expression":"1","expression":"2"`,
  `"expression":"1","call":"hello"`,
  `"expression":{"id":8,"id":9}`,
  `"expression":"1","thread":1e999`,
  `"expression":` + "[".repeat(20_000) + "]".repeat(20_000),
]

test "an object with an integer id is refused under that id, however odd the rest of it is" {
  var members: List<Text> = [`"call":"evaluate"`, odd_members[each(0..odd_members.size)]]
  members.insert(each(0..=2), `"id":7`)
  line = "\{{members.join(",")}}"
  expect read_id(line) == 7
  expect read_call(line) fails Refusal { code: :bad_request, .. }
}

test "no other line has an id" {
  expect read_id(each("7", `[{"id":7}]`, `{"a":{"id":7}}`, `{"id":7.5}`, `{"id":7`, `{"id":7}x`))
    is none
}
