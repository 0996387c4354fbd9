// One client's debugging session: it turns calls into replies, and never waits.
import json { RawJson }
import ./client_expressions { evaluate_without_calls }
import ./compiler { Script }
import ./debugger { Debugger }
import ./handles { Handles }
import ./inspection { evaluate_globally, evaluate_in_frame, expand, list_stack }
import ./protocol { Call, CallId, Message }
import ./refusal { Refusal }
import ./thread { ThreadId }

pub type Session {
  debugger: Debugger = Debugger.new(),
  handles: Handles = Handles.new(),
  outgoing: List<Message> = [],
}
  // Nothing that the client has to be told is left behind in the debugger.
  claim @debugger.notices.is_empty()

  // A run_all call is open only while one of its members is running.
  claim @debugger.has_no_idle_group()

  // Only a stopped thread has handles, so they're all gone once it resumes.
  claim every _, target in @handles.targets { @debugger.is_stopped(target.thread) }

  // A handle that's gone never works again.
  claim every method { @handles.revives_none_of(old @handles) }

  // A handle keeps its meaning for as long as its thread stays stopped, whatever the others do.
  claim every method {
    every handle, target in old @handles.targets {
      if @debugger.is_stopped(target.thread) { @handles.targets.get(handle) == target }
    }
  }

  // Only a call adds to the replies that are owed, and only sending takes one away.
  claim every method except [receive, perform, take_outgoing] {
    every id: CallId { @replies_owed(id) == (old self).replies_owed(id) }
  }

// How many replies with this id are waiting to be sent, or will be once a running thread stops.
spec fn Session.replies_owed(self, id: CallId) -> Int {
  @debugger.open_runs(id) + @outgoing.count(message => message.answers(id))
}

pub fn Session.new() -> Session { Session {} }

// Carries out the call on a line of input.
pub fn Session.receive(edit self, id: CallId, line: [u8]) {
  // Whatever the line holds, it earns exactly one reply, and no other call gains or loses one.
  claim every other: CallId {
    @replies_owed(other) == (old self).replies_owed(other) + if other == id { 1 } else { 0 }
  }

  // A line that inspects, or that's refused, changes nothing that the script's future depends on.
  claim if protocol.read_call(line) returns call and call.only_looks() {
    identical(@debugger, old @debugger)
  }

  claim if @outgoing.last() is some(:error(_, _)) and @outgoing.size > (old @outgoing).size {
    identical(@debugger, old @debugger)
  }

  result = @perform(id, protocol.read_call(line)) catch refusal {
    return @outgoing.push(:error(id, refusal))
  }

  if result is some(body) { @outgoing.push(:result(id, body)) }
}

pub fn Session.is_busy(self) -> Bool {
  claim result == any id: ThreadId { @debugger.is_running(id) }

  @debugger.is_busy()
}

pub fn Session.take_turn(edit self) {
  claim Debugger.take_turn.calls.size == 1

  @debugger.take_turn()
  pass_on_notices(edit @debugger, edit @outgoing)
}

// Returns the lines that the client hasn't been sent yet.
pub fn Session.take_outgoing(edit self) -> Text {
  claim result == (old @outgoing).map(message => message.line()).join("")
  claim @outgoing.is_empty() and identical(@debugger, old @debugger)

  replace(edit @outgoing, []).map(message => message.line()).join("")
}

fn pass_on_notices(edit debugger: Debugger, edit outgoing: List<Message>) {
  claim debugger.notices.is_empty() and identical(debugger.threads, old debugger.threads)
  claim identical(debugger.groups, old debugger.groups)
  claim if (old debugger.notices).is_empty() {
    identical(debugger, old debugger) and identical(outgoing, old outgoing)
  }

  claim every id: CallId {
    outgoing.count(message => message.answers(id))
      == (old outgoing).count(message => message.answers(id))
        + (old debugger.notices).count(notice => notice.answers(id))
  }

  for notice in debugger.take_notices() {
    outgoing.push(match notice {
      :output(id, text) => :output(id, text)
      :member_finished(id, value) => :finished(id, value)
      :run_ended(call, status) => :result(call, json.encode_raw(status))
      :run_all_ended(call, outcome) => :result(call, json.encode_raw(outcome))
    })
  }
}

// Returns the call's result, or none if the call stays open.
fn Session.perform(edit self, id: CallId, call: Call) -> RawJson? fails Refusal {
  // Inspecting changes nothing that the script's future depends on, and nor does a refused call.
  claim if call.only_looks() or fails { identical(@debugger, old @debugger) }

  claim if call is :variables(page) and not (old @handles.targets).has(page.handle) { fails }
  claim if call is :run(run) and succeeds { not @debugger.is_stopped(run.thread) }

  // A thread that can go on is never refused a run, and takes the step that was asked for.
  claim if call is :run(run) and (old @debugger).threads.get(run.thread) is some(was) {
    succeeds == (was.state is :stopped(reason, _) and reason is not :error)
      and if succeeds {
        @debugger.threads.get(run.thread) is some(now)
          and now.state is :running(started)
          and started.caller == :run(id)
          and started.step == run.step
          and started.start_depth == was.stack.frames.size
      }
  }

  // A run_all is accepted just when its members can all go on, and resumes just those.
  claim if call is :run_all(request) {
    succeeds == (old @debugger).allows(request)
      and if succeeds { @debugger.has_resumed(old @debugger, request) }
  }

  claim if call is :pause_all {
    succeeds and every thread: ThreadId { not @debugger.is_running(thread) }
  }

  // A running thread can always be paused.
  claim if call is :pause(pause) and (old @debugger).is_running(pause.thread) {
    succeeds and @debugger.is_stopped(pause.thread)
  }

  // A call stays open just if it's a run or a run_all that was accepted.
  claim if succeeds { (result is none) == call.resumes() }
  claim every other: CallId {
    @replies_owed(other)
      == (old self).replies_owed(other)
        + if succeeds and call.resumes() and other == id { 1 } else { 0 }
  }

  reply: RawJson? = match call {
    :hello => json.object().int("protocol", protocol.version).finish_raw()
    :load(load) => {
      @debugger.load(load.source)
      @handles.release_all()
      outline(@debugger.script)
    }
    :set_breakpoint(set) => {
      @debugger.set_breakpoint(set.line, set.condition)
      json.object().int("line", set.line).finish_raw()
    }
    :clear_breakpoint(clear) => {
      json.object().bool("cleared", @debugger.clear_breakpoint(clear.line)).finish_raw()
    }
    :start(start) => {
      arguments =
        start.args.map(source => evaluate_without_calls(source, [], [], @debugger.script.globals))
      json.encode_raw(@debugger.start(start.function, arguments))
    }
    :run(run) => {
      @debugger.resume(run.thread, id, run.step)
      @handles.release([run.thread])
      none
    }
    :run_all(run) => {
      @handles.release(@debugger.resume_all(id, run))
      prove every _, target in @handles.targets { @debugger.is_stopped(target.thread) }
      none
    }
    :pause(pause) => json.encode_raw(@debugger.pause(pause.thread))
    :pause_all => {
      @debugger.pause_all()
      list_threads(@debugger)
    }
    :kill(kill) => {
      status = @debugger.kill(kill.thread)
      @handles.release([kill.thread])
      json.encode_raw(status)
    }
    :threads => list_threads(@debugger)
    :stack(stack) => json.encode_raw(list_stack(@debugger, edit @handles, stack.thread))
    :variables(page) => {
      json.encode_raw(expand(@debugger, edit @handles, page.handle, page.start, page.count))
    }
    :evaluate(query) => json.encode_raw(match query.thread {
      some(thread) =>
        evaluate_in_frame(@debugger, edit @handles, thread, query.frame, query.expression)
      none => evaluate_globally(@debugger, query.expression)
    })
  }

  // Saying this before the notices are passed on keeps the search for Session's claims short.
  prove every _, target in @handles.targets { @debugger.is_stopped(target.thread) }
  pass_on_notices(edit @debugger, edit @outgoing)
  reply
}

fn list_threads(debugger: Debugger) -> RawJson {
  json.object().put("threads", debugger.threads.map((_, each) => each.status())).finish_raw()
}

fn outline(script: Script) -> RawJson {
  functions = script.functions
  lines = functions.values().flat_map(function => function.statement_lines())
  json.object().texts("functions", functions.keys()).ints("lines", lines).finish_raw()
}

// All that inspecting leaves behind is handles and replies. This is here for its claim: neither has
// any say in what a later call or turn does to the script.
pub fn ignores_past_inspection(
  take quiet: Session,
  take prying: Session,
  id: CallId,
  line: [u8],
) -> ProofOnly<Bool> {
  proved require identical(quiet.debugger, prying.debugger)
  claim result

  var a = quiet, b = prying
  a.receive(id, line)
  b.receive(id, line)
  spec agree_after_call = identical(a.debugger, b.debugger)
  a.take_turn()
  b.take_turn()
  proof_only(agree_after_call and identical(a.debugger, b.debugger))
}
