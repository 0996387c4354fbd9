fn frame_of(id: ThreadId, frame: Int) -> Target { Target { thread: id, origin: :locals(frame) } }

fn call_of(id: ThreadId, frame: Int) -> Target {
  Target { thread: id, origin: :expression(frame, "f()") }
}

test "a target keeps its handle until its thread's are released, and then gets a new one" {
  var handles = Handles.new()
  expect [1, 2, 1].map(id => handles.grant(frame_of(id, 0))) == [1, 2, 1]
  handles.release([1])
  expect handles.grant(frame_of(1, 0)) == 3
  expect handles.target(1) fails Refusal { code: :stale_handle, .. }
  expect handles.target(2) == frame_of(2, 0)
  expect handles.target(each(0, 4)) fails Refusal { code: :unknown_handle, .. }
}

test "at the limit, only new targets are refused" {
  var handles = Handles.new()
  for frame in 0..50_000 { _ = handles.grant(frame_of(1, frame)) }
  expect handles.grant(frame_of(2, 0)) fails Refusal { code: :over_limit, .. }
  expect handles.grant(frame_of(1, 0)) == 1
  handles.release([1])
  expect handles.grant(frame_of(2, 0)) == 50_001
}

test "a kept value that's refused for want of a handle takes up no room" {
  var handles = Handles.new()
  largest = value.list_of([value.text_of("x".repeat(19_998))])
  for frame in 0..50_000 { _ = handles.grant(frame_of(2, frame)) }
  expect handles.grant_and_keep(call_of(1, 10), largest) fails Refusal { code: :over_limit, .. }

  handles.release([2])
  for frame in 0..10 { _ = handles.grant_and_keep(call_of(1, frame), largest) }
  expect handles.grant_and_keep(call_of(1, 10), value.list_of([])) fails Refusal {
    code: :over_limit,
    ..,
  }
}
