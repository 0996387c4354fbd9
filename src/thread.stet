// One script thread: whether it's running, and when it stops.
import json { Json }
import ./breakpoints { Breakpoints, Verdict }
import ./call_stack { Arrival, CallStack }
import ./code { Functions }
import ./globals { Globals }
import ./group { GroupId }
import ./protocol { CallId }
import ./refusal { Refusal }
import ./stepping { Step }
import ./value { Value }

pub type ThreadId = Int

pub type Reason = entry | step | breakpoint | pause | error | held

// The open call that resumed a thread.
pub type Caller = run(CallId) | run_all(GroupId)

// Without a step, a run goes on until something else stops it.
pub data Run { caller: Caller, step: Step?, start_depth: Int }

pub type State = running(Run) | stopped(reason: Reason, message: Text?) | finished(Value) | killed

pub type Thread {
  pub readonly id: ThreadId,
  pub readonly stack: CallStack,
  pub readonly state: State = :stopped(:entry, none),

  // Its line's condition was false as it arrived, and it hasn't stopped for that breakpoint since.
  pub readonly needs_second_check: Bool = false,
}
  // A step never runs on once the call that it began in has returned. So a thread that's at the
  // step's own depth is still in that call, and not in a later one.
  claim if @state is :running(run) and run.step is not none { @stack.depth() >= run.start_depth }

  // Stepping over a call never stops inside it, unless a breakpoint, an error or a pause
  // intervenes. Debugger's claims say the same of a thread that's held.
  claim every method except [hold] {
    if old @state is :running(run) and run.step == :over and @state is :stopped(reason, _) {
      @stack.depth() <= run.start_depth or reason is :breakpoint | :error | :pause
    }
  }

  // A run keeps its call, its step and its starting depth until it ends.
  claim every method {
    if old @state is :running(run) and @state is :running(now) { now == run }
  }

  // No stop or resume lets a thread off its second check, or earns it another.
  claim every method except [advance, check_again] {
    @needs_second_check == old @needs_second_check
  }

pub fn Thread.new(id: ThreadId, take stack: CallStack) -> Thread { Thread { id, stack } }

pub fn Thread.current_run(self) -> Run? {
  if @state is :running(run) { run } else { none }
}

pub fn Thread.is_running_in(self, group: GroupId) -> Bool {
  @state is :running(run) and run.caller == :run_all(group)
}

pub fn Thread.can_resume(self) -> Bool { @state is :stopped(reason, _) and reason is not :error }

pub fn Thread.has_ended(self) -> Bool { @state is :finished(_) | :killed }

pub fn Thread.require_stopped(self) fails Refusal {
  if @state is not :stopped(_, _) {
    fail Refusal { code: :thread_running, message: "thread {@id} is running" }
  }
}

pub fn Thread.require_resumable(self) fails Refusal {
  @require_stopped()
  if not @can_resume() {
    fail Refusal { code: :thread_failed, message: "thread {@id} can't go on after its error" }
  }
}

pub fn Thread.resume(edit self, caller: Caller, step: Step?) fails Refusal {
  claim if succeeds {
    @state == :running(Run { caller, step, start_depth: old @stack.depth() })
  }

  @require_resumable()
  @state = :running(Run { caller, step, start_depth: @stack.depth() })
}

// Between calls of `advance`, a thread is always at a place where it can stop. One that has stopped
// already keeps its reason.
pub fn Thread.pause(edit self) {
  if @state is :running(_) { @state = :stopped(:pause, none) }
}

// Stops a member of a group because of another member.
pub fn Thread.hold(edit self) {
  require @state is :running(_)

  @state = :stopped(:held, none)
}

pub fn Thread.kill(edit self) { @state = :killed }

fn Thread.verdict(self, breakpoints: Breakpoints, globals: Globals) -> Verdict {
  breakpoints.verdict(@stack.top().line, @stack.top().locals, globals)
}

pub spec fn Thread.must_stop_first(self, breakpoints: Breakpoints, globals: Globals) -> Bool {
  @needs_second_check
    and breakpoints.verdict(@stack.top().line, @stack.top().locals, globals).stops()
}

// Other threads may have made a condition true since this one arrived. Returns whether the thread
// has stopped for its breakpoint, in place of beginning the statement.
pub fn Thread.check_again(edit self, breakpoints: Breakpoints, globals: Globals) -> Bool {
  claim result == (old self).must_stop_first(breakpoints, globals)
  claim if result {
    @state is :stopped(:breakpoint, _) and not @needs_second_check and identical(@stack, old @stack)
  } else {
    identical(self, old self)
  }

  if not @needs_second_check { return false }
  @state = stop_for(@verdict(breakpoints, globals)) else return false
  @needs_second_check = false
  true
}

// Runs to the next place where the thread could stop, and decides whether it does.
pub fn Thread.advance(
  edit self,
  functions: Functions,
  breakpoints: Breakpoints,
  edit globals: Globals,
  edit printed: List<Text>,
) {
  // Only a client pauses a thread.
  claim @state is not :stopped(:pause, _)

  // And it stops for a step only if it was taking one.
  claim if @state is :stopped(reason, _) {
    reason is :breakpoint | :error
      or (reason is :step and old @state is :running(run) and run.step is not none)
  }

  // Each arrival at a statement stops at a breakpoint just when that line's verdict says so.
  claim (@state is :stopped(:breakpoint, _))
    == (last CallStack.advance returned :arrived(:statement)
      and breakpoints.verdict(@stack.top().line, @stack.top().locals, globals).stops())

  // It's checked again just when that line has a breakpoint that didn't stop it.
  claim @needs_second_check
    == (last CallStack.advance returned :arrived(:statement)
      and breakpoints.verdict(@stack.top().line, @stack.top().locals, globals) is :false_condition)

  :running(run) = copy @state else panic("only a running thread takes a turn")

  @needs_second_check = false
  progress = @stack.advance(functions, edit globals, edit printed) catch e {
    @state = :stopped(:error, e.message)
    return
  }

  match progress {
    :finished(returned) => @state = :finished(returned)
    :arrived(:statement) => {
      verdict = @verdict(breakpoints, globals)
      @needs_second_check = verdict is :false_condition
      @state = state_at_statement(run, @stack, verdict)
    }

    // A return into the middle of a statement doesn't check its breakpoint again.
    :arrived(:back_in_caller) => @state = state_by_step(run, @stack, :back_in_caller)
  }
}

fn state_at_statement(run: Run, stack: CallStack, verdict: Verdict) -> State {
  // A step over does stop, at the next statement that isn't inside a call.
  claim if run.step == :over and stack.depth() <= run.start_depth { result is :stopped(_, _) }

  // Whatever step is under way, a breakpoint stops the thread just when its condition says so.
  claim (result is :stopped(:breakpoint, _)) == verdict.stops()

  stop_for(verdict) else state_by_step(run, stack, :statement)
}

// Stops the thread if its step ends here, and otherwise leaves it running.
fn state_by_step(run: Run, stack: CallStack, arrival: Arrival) -> State {
  if run.step is some(step) and step.ends_at(run.start_depth, stack.depth(), arrival) {
    return :stopped(:step, none)
  }

  :running(run)
}

fn stop_for(verdict: Verdict) -> State? {
  match verdict {
    :stop => :stopped(:breakpoint, none)
    :broken_condition(message) => :stopped(:breakpoint, "the condition failed: {message}")
    :no_breakpoint | :false_condition => none
  }
}

// This is here for its claim: steps and breakpoints have no say in what a thread's turn computes.
pub fn ignores_steps_and_breakpoints(
  take free: Thread,
  take watched: Thread,
  functions: Functions,
  breakpoints: Breakpoints,
  globals: Globals,
) -> ProofOnly<Bool> {
  proved require identical(free.stack, watched.stack)
  claim result

  var a = free, a_globals = globals, a_printed = List<Text>()
  var b = watched, b_globals = globals, b_printed = List<Text>()
  a.advance(functions, Breakpoints.new(), edit a_globals, edit a_printed)
  b.advance(functions, breakpoints, edit b_globals, edit b_printed)
  spec is_over =
    a.state is :finished(_) | :stopped(:error, _) or b.state is :finished(_) | :stopped(:error, _)
  proof_only(
    identical((a.stack, a_globals, a_printed), (b.stack, b_globals, b_printed))
      and if is_over { identical(a.state, b.state) },
  )
}

pub type Phase = running | stopped | finished | killed

// What the client is told about a thread.
pub data Status {
  thread: ThreadId,
  state: Phase,
  reason: Reason? = none,
  function: Text? = none,
  line: Int? = none,
  message: Text? = none,
  value: Text? = none,
}

pub Status is Json

pub fn Thread.status(self) -> Status {
  match @state {
    :running(_) => Status { thread: @id, state: :running }
    :stopped(reason, message) => Status {
      thread: @id,
      state: :stopped,
      reason,
      function: @stack.top().function.name,
      line: @stack.top().line,
      message,
    }
    :finished(returned) => Status { thread: @id, state: :finished, value: returned.written() }
    :killed => Status { thread: @id, state: :killed }
  }
}
