// The calls that look at a stopped thread. They only read the debugger.
import json { Json }
import ./call_stack { CallStack, Frame }
import ./client_expressions { evaluate_with_calls, evaluate_without_calls }
import ./debugger { Debugger }
import ./handles { Handle, Handles, Origin, Target }
import ./refusal { Refusal }
import ./thread { ThreadId }
import ./value { Key, Value }

pub data FrameView { frame: Int, function: Text, line: Int, locals: Handle }
pub data StackView { frames: List<FrameView>, globals: Handle }
pub StackView is Json

// Only a list or a record has a handle, and a count of its parts.
pub data ValueView {
  name: Text,
  type_name: Text,
  value: Text,
  count: Int? = none,
  handle: Handle? = none,
}

pub ValueView is Json { type_name as "type" }

pub data Page { variables: List<ValueView>, total: Int }
pub Page is Json

pub fn list_stack(debugger: Debugger, edit handles: Handles, id: ThreadId) -> StackView
    fails Refusal {
  claim handles.only_adds_to(old handles, id)
  claim debugger.is_stopped(id) or (fails and identical(handles, old handles))

  debugger.require_stopped(id)
  var frames = List<FrameView>()
  for frame in reverse debugger.threads[id].stack.frames {
    invariant handles.only_adds_to(old handles, id)

    number = frames.size
    locals = handles.grant(Target { thread: id, origin: :locals(number) })
    frames.push(FrameView {
      frame: number,
      function: frame.function.name,
      line: frame.line,
      locals,
    })
  }

  StackView { frames, globals: handles.grant(Target { thread: id, origin: :globals }) }
}

// Lists at most `count` of a handle's parts, leaving out the first `start`.
pub fn expand(
  debugger: Debugger,
  edit handles: Handles,
  handle: Handle,
  start: Size,
  count: Size,
) -> Page fails Refusal {
  claim match (old handles).targets.get(handle) {
    some(target) => handles.only_adds_to(old handles, target.thread)
    none => fails and identical(handles, old handles)
  }

  // A client may open thousands of handles, and a script's function may be slow. All of a script's
  // code runs through this one method.
  claim never uses CallStack.advance_metered

  id = handles.target(handle).thread
  parts = parts_of(debugger, handles, handle)
  var variables = List<ValueView>()
  for index in start..min(start + count, parts.size) {
    invariant handles.only_adds_to(old handles, id)

    (key, part) = parts[index]
    var view = view_of(key.label(), part, part.preview())
    if view.count is not none {
      view.handle = handles.grant(Target { thread: id, origin: :part(handle, key) })
    }

    variables.push(view)
  }

  Page { variables, total: parts.size }
}

pub fn evaluate_in_frame(
  debugger: Debugger,
  edit handles: Handles,
  id: ThreadId,
  number: Int,
  source: Str,
) -> ValueView fails Refusal {
  claim handles.only_adds_to(old handles, id)
  claim debugger.is_stopped(id) or fails
  claim if fails { identical(handles, old handles) }

  frame = frame_of(debugger, id, number)
  names = frame.function.local_names(frame.line)
  answer = evaluate_with_calls(source, names, frame.locals, debugger.script)
  var view = view_of_answer(source, answer.value)
  if view.count is none { return view }
  target = Target { thread: id, origin: :expression(number, source) }
  view.handle = if answer.has_call {
    handles.grant_and_keep(target, answer.value)
  } else {
    handles.grant(target)
  }

  view
}

// This works while every thread is running. It gives no handle, as no thread would release it.
pub fn evaluate_globally(debugger: Debugger, source: Str) -> ValueView fails Refusal {
  view_of_answer(source, evaluate_with_calls(source, [], [], debugger.script).value)
}

// A text has no handle, so this is the only way to see all of one.
fn view_of_answer(source: Str, shown: Value) -> ValueView {
  view_of(source, shown, if shown is :text(_) { shown.written() } else { shown.preview() })
}

fn view_of(name: Str, shown: Value, take written: Text) -> ValueView {
  ValueView { name, type_name: shown.type_name(), value: written, count: shown.part_count() }
}

// Finds what a handle stands for now. Other threads may have changed a global since it was granted.
fn parts_of(debugger: Debugger, handles: Handles, handle: Handle) -> List<(Key, Value)> {
  target = handles.target(handle)
  match target.origin {
    :globals => named(debugger.script.globals.names, debugger.script.globals.values)
    :locals(number) => {
      frame = frame_of(debugger, target.thread, number)
      named(frame.function.local_names(frame.line), frame.locals)
    }
    :expression(number, source) => {
      whole = handles.kept_value(target.thread, handle)
        else evaluate_again(debugger, target.thread, number, source)
      whole.parts() else fail gone()
    }
    :part(parent, key) => {
      // allow(may-not-terminate): a handle has only as many ancestors as a value has levels
      siblings = parts_of(debugger, handles, parent)
      (_, whole) = siblings.first_where(((other, _)) => other == key) else fail gone()
      whole.parts() else fail gone()
    }
  }
}

fn evaluate_again(debugger: Debugger, id: ThreadId, number: Int, source: Str) -> Value {
  frame = frame_of(debugger, id, number)
  names = frame.function.local_names(frame.line)

  // It worked when its handle was granted, so only a change to a global can make it fail now.
  evaluate_without_calls(source, names, frame.locals, debugger.script.globals) catch _ {
    fail gone()
  }
}

fn gone() -> Refusal {
  Refusal { code: :value_gone, message: "another thread has replaced this list or record" }
}

fn named(names: [Text], values: [Value]) -> List<(Key, Value)> {
  List.filled_by(names.size, slot => (Key.field(names[slot]), values[slot]))
}

fn frame_of(debugger: Debugger, id: ThreadId, number: Int) -> read Frame {
  debugger.require_stopped(id)
  frames = debugger.threads[id].stack.frames
  if not 0 <= number < frames.size {
    fail Refusal { code: :unknown_frame, message: "thread {id} has no frame {number}" }
  }

  frames[frames.size - 1 - number]
}
