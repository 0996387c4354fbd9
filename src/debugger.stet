// A loaded script and its threads. This is everything that decides what the script computes.
import ./breakpoints { Breakpoints }
import ./call_stack { CallStack }
import ./compiler { Script, compile }
import ./group { Group, GroupId, Outcome }
import ./protocol { CallId, RunAll }
import ./refusal { Refusal }
import ./stepping { Step }
import ./thread { Reason, Run, Status, Thread, ThreadId }
import ./value { Value }

const max_source_size = 64 << 10
const max_threads = 32

// Something that the client has to be told. The last two answer a run and a run_all call.
pub type Notice =
  | output(ThreadId, Text)
  | member_finished(ThreadId, Text)
  | run_ended(CallId, Status)
  | run_all_ended(CallId, Outcome)

pub type Debugger {
  pub readonly script: Script = Script {},
  pub readonly threads: Map<ThreadId, Thread> = Map(),  // In order of id, without those that ended.
  pub readonly groups: Map<GroupId, Group> = Map(),     // One for each open run_all call.
  breakpoints: Breakpoints = Breakpoints.new(),
  next_id: ThreadId = 1,
  next_group: GroupId = 1,
  last_to_run: ThreadId = 0,
  pub readonly notices: List<Notice> = [],
}
  claim every id, each in @threads { each.id == id and id < @next_id }
  claim is_rising(@threads.keys()) and @threads.size <= 32
  claim every group, _ in @groups { group < @next_group }

  // A run_all call isn't answered while one of its members is running.
  claim every id: ThreadId, group: GroupId {
    if @is_running_in(id, group) { @groups.has(group) }
  }

  // Nor is it left open once none of them is. The helpers that are left out of this and the next
  // two claims are called partway through a stop.
  claim every method except [report_stop, hold_members, report, report_member] {
    if (old self).has_no_idle_group() { @has_no_idle_group() }
  }

  // Once one member stops, none of the others is running.
  claim every method except [report_stop, hold_members, report, report_member] {
    every id: ThreadId, other: ThreadId, group: GroupId {
      if (old self).is_running_in(id, group) and @is_stopped(id) {
        not @is_running_in(other, group)
      }
    }
  }

  // A step over is held only for another member's breakpoint, error or pause.
  claim every method except [report_stop, hold_members, report, report_member] {
    every id: ThreadId {
      if (old self).run_of(id) is some(run) and run.step == :over and @reason_of(id) == :held {
        any other: ThreadId {
          (old self).run_of(other)?.caller == run.caller
            and @reason_of(other) is some(:breakpoint | :error | :pause)
        }
      }
    }
  }

  // At most one member of a group takes a step.
  claim every id: ThreadId, other: ThreadId, group: GroupId {
    if @is_stepping_in(id, group) and @is_stepping_in(other, group) { id == other }
  }

  // Only a run or a run_all call starts a thread running, and its run never changes.
  claim every method except [resume, resume_all] {
    every id: ThreadId { @run_of(id) is none or @run_of(id) == (old self).run_of(id) }
  }

  // Stopping and resuming change no global, and no thread's calls or locals.
  claim every method except [load, take_turn, advance] { @has_same_values(old self) }

  // Only a turn moves the line, so no call can send a thread to the back of it.
  claim every method except [take_turn, advance] { @last_to_run == old @last_to_run }

  // A run call is never lost or answered twice: it leaves its thread just as a notice answers it.
  claim every method except [resume, resume_all, report, report_stop, take_notices] {
    every call: CallId { @answers_owed(call) == (old self).answers_owed(call) }
  }

spec fn is_rising(ids: [ThreadId]) -> Bool {
  every later in 0..ids.size {
    every earlier in 0..later { ids[earlier] < ids[later] }
  }
}

// Threads wait in a line that goes up through the ids after the last to run, and then starts again.
spec fn is_ahead(id: ThreadId, other: ThreadId, last_to_run: ThreadId) -> Bool {
  if (id > last_to_run) == (other > last_to_run) { id < other } else { id > last_to_run }
}

// The most turns that others can take before this thread has one.
spec fn Debugger.place_in_line(self, id: ThreadId) -> Int {
  claim if @threads.has(id) { 0 <= result < 32 }

  @threads.keys().count(other => is_ahead(other, id, @last_to_run))
}

// How many answers with this id are still to come, or are waiting in the notices. A client may use
// one id for several calls.
pub spec fn Debugger.answers_owed(self, call: CallId) -> Int {
  @open_runs(call) + @notices.count(notice => notice.answers(call))
}

pub spec fn Debugger.open_runs(self, call: CallId) -> Int {
  @threads.values().count(each => each.state is :running(run) and run.caller == :run(call))
    + @groups.values().count(group => group.call == call)
}

pub spec fn Notice.answers(self, call: CallId) -> Bool {
  match self {
    :run_ended(id, _) | :run_all_ended(id, _) => id == call
    :output(_, _) | :member_finished(_, _) => false
  }
}

pub spec fn Debugger.is_running_in(self, id: ThreadId, group: GroupId) -> Bool {
  @run_of(id) is some(run) and run.caller == :run_all(group)
}

spec fn Debugger.run_of(self, id: ThreadId) -> Run? {
  if @threads.get(id) is some(found) and found.state is :running(run) { run } else { none }
}

spec fn Debugger.reason_of(self, id: ThreadId) -> Reason? {
  if @threads.get(id) is some(found) and found.state is :stopped(reason, _) { reason } else { none }
}

spec fn Debugger.is_stepping_in(self, id: ThreadId, group: GroupId) -> Bool {
  @run_of(id) is some(run) and run.caller == :run_all(group) and run.step is not none
}

pub spec fn Debugger.has_no_idle_group(self) -> Bool {
  every group: GroupId {
    if @groups.has(group) {
      any id: ThreadId { @is_running_in(id, group) }
    }
  }
}

// The thread was running in the same group as `run`, and has been held just where it was.
spec fn Debugger.has_held(self, earlier: Debugger, id: ThreadId, run: Run?) -> Bool {
  run?.caller is some(:run_all(group)) and @has_held_in(earlier, id, group)
}

spec fn Debugger.has_held_in(self, earlier: Debugger, id: ThreadId, group: GroupId) -> Bool {
  earlier.is_running_in(id, group)
    and @threads.get(id) is some(now)
    and now.state is :stopped(:held, _)
    and earlier.threads.get(id) is some(was)
    and identical(now.stack, was.stack)
}

// No thread but this one has changed, appeared or ended, except to be held along with it.
pub spec fn Debugger.only_holds_beside(self, earlier: Debugger, id: ThreadId) -> Bool {
  every other: ThreadId {
    other == id
      or identical(@threads.get(other), earlier.threads.get(other))
      or @has_held(earlier, other, earlier.run_of(id))
  }
}

spec fn Debugger.has_same_values(self, earlier: Debugger) -> Bool {
  identical(@script, earlier.script) and every id: ThreadId {
    if @threads.get(id) is some(now) and earlier.threads.get(id) is some(was) {
      identical(now.stack, was.stack)
    }
  }
}

// No thread but this one has changed, appeared or ended.
pub spec fn Debugger.differs_only_in(self, earlier: Debugger, id: ThreadId) -> Bool {
  every other: ThreadId {
    other == id or identical(@threads.get(other), earlier.threads.get(other))
  }
}

pub fn Debugger.new() -> Debugger { Debugger {} }

pub fn Debugger.take_notices(edit self) -> List<Notice> { replace(edit @notices, []) }

// Replaces the script. The old one's threads are killed, and its breakpoints are cleared.
pub fn Debugger.load(edit self, source: Str) fails Refusal {
  claim if fails { identical(self, old self) }
  claim if succeeds {
    every id: ThreadId { not @threads.has(id) }
  }

  if source.size > max_source_size {
    fail Refusal { code: :over_limit, message: "a script is at most {max_source_size} bytes" }
  }

  script = compile(source) catch e {
    fail Refusal { code: :compile_error, message: e.message, line: e.line }
  }

  ids = @threads.keys()
  for at, id in ids {
    invariant every other: ThreadId {
      if @threads.has(other) { ids[at..].has(other) }
    }

    invariant every call: CallId { @answers_owed(call) == (old self).answers_owed(call) }
    invariant @last_to_run == old @last_to_run
    invariant if (old self).has_no_idle_group() { @has_no_idle_group() }

    run = @threads[id].current_run()
    @threads[id].kill()
    _ = @report(id, run)
  }

  @script = script
  @breakpoints = Breakpoints.new()
}

pub fn Debugger.set_breakpoint(edit self, line: Int, condition: Text? = none) fails Refusal {
  @breakpoints.set(@script, line, condition)
}

pub fn Debugger.clear_breakpoint(edit self, line: Int) -> Bool { @breakpoints.clear(line) }

// Makes a thread that's stopped at the entry of a function.
pub fn Debugger.start(edit self, name: Str, take arguments: List<Value>) -> Status fails Refusal {
  claim if fails { identical(self, old self) }
  claim if succeeds {
    @differs_only_in(old self, result.thread) and not (old @threads).has(result.thread)
  }

  function = @script.functions.get(name)
    else fail Refusal { code: :unknown_function, message: "the script has no such function" }
  if function.argument_mismatch(arguments.size) is some(message) {
    fail Refusal { code: :bad_request, message }
  }

  if @threads.size >= max_threads {
    fail Refusal { code: :over_limit, message: "a session has at most {max_threads} threads" }
  }

  stack = CallStack.new(function, arguments) catch e {
    fail Refusal { code: :over_limit, message: e.message }
  }

  id = @next_id
  @next_id += 1
  @threads[id] = Thread.new(id, stack)
  @threads[id].status()
}

pub fn Debugger.require_thread(self, id: ThreadId) fails Refusal {
  if @threads.has(id) { return }
  if 1 <= id < @next_id {
    fail Refusal { code: :thread_ended, message: "thread {id} has ended" }
  }

  fail Refusal { code: :unknown_thread, message: "there is no thread {id}" }
}

pub spec fn Debugger.is_stopped(self, id: ThreadId) -> Bool {
  @threads.get(id) is some(found) and found.state is :stopped(_, _)
}

pub spec fn Debugger.is_running(self, id: ThreadId) -> Bool {
  @threads.get(id) is some(found) and found.state is :running(_)
}

pub spec fn Debugger.can_resume(self, id: ThreadId) -> Bool {
  @threads.get(id) is some(found) and found.state is :stopped(reason, _) and reason is not :error
}

pub fn Debugger.require_stopped(self, id: ThreadId) fails Refusal {
  @require_thread(id)
  @threads[id].require_stopped()
}

// The call stays open until a notice answers it.
pub fn Debugger.resume(edit self, id: ThreadId, call: CallId, step: Step? = none) fails Refusal {
  claim if fails { identical(self, old self) }
  claim @differs_only_in(old self, id)
  claim if succeeds {
    every other: CallId {
      @answers_owed(other) == (old self).answers_owed(other) + if other == call { 1 } else { 0 }
    }
  }

  @require_thread(id)
  @threads[id].resume(:run(call), step)
}

spec fn Debugger.is_member(self, id: ThreadId, request: RunAll) -> Bool {
  if request.threads is some(listed) { listed.has(id) } else { @can_resume(id) }
}

pub spec fn Debugger.allows(self, request: RunAll) -> Bool {
  (any id: ThreadId { @is_member(id, request) })
    and (every id: ThreadId {
      if @is_member(id, request) { @can_resume(id) }
    })
    and (if request.threads is some(listed) { has_no_repeats(listed) })
    and if request.thread is some(id) { @is_member(id, request) }
}

// The members run as a new group, with only the step that was asked for. No other thread has
// changed.
pub spec fn Debugger.has_resumed(self, earlier: Debugger, request: RunAll) -> Bool {
  every id: ThreadId {
    if earlier.is_member(id, request) {
      @run_of(id) is some(run)
        and run.caller == :run_all(earlier.next_group)
        and run.step == (if request.thread == id { request.step } else { none })
        and earlier.threads.get(id) is some(was)
        and run.start_depth == was.stack.frames.size
    } else {
      identical(@threads.get(id), earlier.threads.get(id))
    }
  }
}

// Resumes the listed threads, or else all that can go on, and returns their ids. The call stays
// open until a notice answers it.
pub fn Debugger.resume_all(edit self, call: CallId, request: RunAll) -> List<ThreadId>
    fails Refusal {
  claim if fails { identical(self, old self) }
  claim succeeds == (old self).allows(request)
  claim if succeeds { @has_resumed(old self, request) }
  claim if succeeds {
    every id: ThreadId { result.has(id) == (old self).is_member(id, request) }
  }

  claim if succeeds {
    every other: CallId {
      @answers_owed(other) == (old self).answers_owed(other) + if other == call { 1 } else { 0 }
    }
  }

  members = request.threads else @threads.keys().filter(id => @threads[id].can_resume())
  prove every id: ThreadId { members.has(id) == @is_member(id, request) }
  prove if request.threads is none { has_no_repeats(members) }
  prove if not members.is_empty() { @is_member(members[0], request) }
  check_members(members, request.thread)
  for at, id in members {
    invariant every earlier in members[..at] { @can_resume(earlier) }

    @require_thread(id)
    @threads[id].require_resumable()
  }

  group = @next_group
  @next_group += 1
  @groups[group] = Group { call }
  for at, id in members {
    invariant every other: ThreadId {
      if members[..at].has(other) {
        @is_running_in(other, group)
          and @run_of(other)?.step == (if request.thread == other { request.step } else { none })
          and @run_of(other)?.start_depth == (old @threads).get(other)?.stack.frames.size
      } else {
        identical(@threads.get(other), (old @threads).get(other))
      }
    }

    invariant @threads.keys() == (old @threads).keys()
    invariant @has_same_values(old self)

    step = if request.thread == id { request.step } else { none }
    @threads[id].resume(:run_all(group), step)
  }

  prove @is_running_in(members[0], group)
  members
}

spec fn has_no_repeats(ids: [ThreadId]) -> Bool {
  every later in 0..ids.size {
    every earlier in 0..later { ids[earlier] != ids[later] }
  }
}

fn check_members(members: [ThreadId], stepping: ThreadId?) fails Refusal {
  claim succeeds
    == (not members.is_empty()
      and has_no_repeats(members)
      and if stepping is some(id) { members.has(id) })

  if members.is_empty() {
    fail Refusal { code: :bad_request, message: "there are no threads to run" }
  }

  var seen = Set<ThreadId>()
  for at, id in members {
    invariant every other: ThreadId { seen.has(other) == members[..at].has(other) }

    if not seen.add(id) {
      fail Refusal { code: :bad_request, message: "thread {id} is listed twice" }
    }
  }

  if stepping is some(id) and not members.has(id) {
    fail Refusal { code: :bad_request, message: "thread {id} isn't one of those to run" }
  }
}

pub fn Debugger.pause(edit self, id: ThreadId) -> Status fails Refusal {
  claim if fails { identical(self, old self) }
  claim @only_holds_beside(old self, id)
  claim if (old self).is_stopped(id) or (old self).is_running(id) { succeeds and @is_stopped(id) }

  @require_thread(id)
  run = @threads[id].current_run()
  @threads[id].pause()
  @report_stop(id, run)
}

spec fn Debugger.has_paused(self, earlier: Debugger, id: ThreadId) -> Bool {
  @threads.get(id) is some(now)
    and now.state is :stopped(:pause, _)
    and earlier.threads.get(id) is some(was)
    and identical(now.stack, was.stack)
}

pub fn Debugger.pause_all(edit self) {
  claim every id: ThreadId {
    if (old self).is_running(id) {
      @has_paused(old self, id)
    } else {
      identical(@threads.get(id), (old @threads).get(id))
    }
  }

  ids = @threads.keys()
  for at, id in ids {
    invariant every other: ThreadId {
      if (old self).is_running(other) and ids[..at].has(other) {
        @has_paused(old self, other)
      } else {
        identical(@threads.get(other), (old @threads).get(other))
      }
    }

    invariant every call: CallId { @answers_owed(call) == (old self).answers_owed(call) }
    invariant @last_to_run == old @last_to_run
    invariant if (old self).has_no_idle_group() { @has_no_idle_group() }

    run = @threads[id].current_run() else continue
    @threads[id].pause()
    _ = @report(id, run)
  }
}

pub fn Debugger.kill(edit self, id: ThreadId) -> Status fails Refusal {
  claim if fails { identical(self, old self) }
  claim @only_holds_beside(old self, id)
  claim not @threads.has(id)

  @require_thread(id)
  run = @threads[id].current_run()
  @threads[id].kill()
  @report_stop(id, run)
}

pub fn Debugger.is_busy(self) -> Bool {
  claim result == any id: ThreadId { @is_running(id) }

  @next_to_run() is not none
}

spec fn Debugger.is_first_in_line(self, id: ThreadId) -> Bool {
  @is_running(id) and every other: ThreadId {
    if @is_running(other) { not is_ahead(other, id, @last_to_run) }
  }
}

// It's this thread's turn, but it has to stop for a breakpoint before it moves.
spec fn Debugger.is_caught(self, id: ThreadId) -> Bool {
  @is_first_in_line(id) and @threads[id].must_stop_first(@breakpoints, @script.globals)
}

// Takes the next running thread to the next place where it could stop, unless a breakpoint stops it
// where it is. Threads take turns in the order of their ids, so the clock has no say in how they
// interleave.
pub fn Debugger.take_turn(edit self) {
  // No script can keep its turn, whatever its loops, its calls or its breakpoints' conditions do.
  claim terminates

  // A stopped thread's calls and locals stay just as they are while the others run.
  claim every id: ThreadId {
    if (old self).is_stopped(id) { identical(@threads.get(id), (old @threads).get(id)) }
  }

  // No thread begins a statement whose condition has come true since it arrived.
  claim before Thread.advance(moved, _, _, _, _) {
    not moved.must_stop_first(old @breakpoints, old @script.globals)
  }

  // It stops there instead. That changes no value, and it's still first in line.
  claim every id: ThreadId {
    if (old self).is_caught(id) {
      @reason_of(id) == :breakpoint
        and not @threads[id].needs_second_check
        and @only_holds_beside(old self, id)
        and @has_same_values(old self)
        and @last_to_run == old @last_to_run
    }
  }

  // Otherwise each running thread has this turn, or moves up the line, or is held with the one that
  // had it.
  spec is_move = not any id: ThreadId { (old self).is_caught(id) }
  claim every id: ThreadId {
    if is_move and (old self).is_running(id) and id != @last_to_run {
      (@is_running(id) and @place_in_line(id) < (old self).place_in_line(id))
        or (@has_held(old self, id, (old self).run_of(@last_to_run))
          and not @is_running(@last_to_run))
    }
  }

  claim every id: ThreadId {
    if is_move and (old self).is_running(id) {
      any Thread.advance(moved) returned _ { moved.id == @last_to_run }
    }
  }

  id = @next_to_run() else return

  // Such a stop isn't the thread's move, or a breakpoint could change a race.
  if not @check_again(id) { @advance(id) }
}

fn Debugger.advance(edit self, id: ThreadId) {
  proved require @is_first_in_line(id)
  claim terminates
  claim @last_to_run == id and @only_holds_beside(old self, id)
  claim every other: ThreadId {
    if (old self).is_running(other) and other != id {
      (@is_running(other) and @place_in_line(other) < (old self).place_in_line(other))
        or (@has_held(old self, other, (old self).run_of(id)) and not @is_running(id))
    }
  }

  @last_to_run = id

  // This thread has gone from the front of the line to the back.
  prove every other: ThreadId {
    if @is_running(other) and other != id {
      @place_in_line(other) < (old self).place_in_line(other)
    }
  }

  edit current = @threads[id]
  run = current.current_run()
  var printed = List<Text>()
  current.advance(@script.functions, @breakpoints, edit @script.globals, edit printed)
  is_running = current.state is :running(_)
  for text in take printed { @notices.push(:output(id, text)) }
  if not is_running { _ = @report_stop(id, run) }

  // A turn moves no other thread. Saying so keeps the search for the claims above short.
  prove @only_holds_beside(old self, id)
}

// Returns whether the thread has stopped for its breakpoint.
fn Debugger.check_again(edit self, id: ThreadId) -> Bool {
  proved require @is_running(id)
  claim result == (old @threads)[id].must_stop_first(old @breakpoints, old @script.globals)
  claim if not result { identical(self, old self) }
  claim if result {
    @reason_of(id) == :breakpoint and not @threads[id].needs_second_check
  }

  claim @only_holds_beside(old self, id)

  // This runs on every turn, and finding the thread takes a good part of one.
  if @breakpoints.is_empty() { return false }

  run = @threads[id].current_run()
  if not @threads[id].check_again(@breakpoints, @script.globals) { return false }
  _ = @report_stop(id, run)
  true
}

fn Debugger.next_to_run(self) -> ThreadId? {
  claim if result is some(next) { @is_running(next) }
  claim every id: ThreadId {
    if @is_running(id) {
      result is some(next) and not is_ahead(id, next, @last_to_run)
    }
  }

  var first: ThreadId? = none
  for id, candidate in @threads {
    invariant if first is some(found) { @is_running(found) and found <= @last_to_run }
    invariant if first is some(found) {
      every left: ThreadId {
        if _rest.has(left) { found < left }
      }
    }

    invariant every passed: ThreadId {
      if @is_running(passed) and not _rest.has(passed) {
        passed <= @last_to_run and first is some(found) and found <= passed
      }
    }

    if candidate.state is not :running(_) { continue }
    if id > @last_to_run { return id }
    if first is none { first = id }
  }

  first
}

// No group has appeared, and that of `run` is gone unless it has a member running.
spec fn Debugger.keeps_no_idle_group(self, earlier: Debugger, run: Run?) -> Bool {
  every group: GroupId {
    if @groups.has(group) {
      earlier.groups.has(group)
        and if run?.caller == :run_all(group) {
          any id: ThreadId { @is_running_in(id, group) }
        }
    }
  }
}

// Reports a thread that has stopped or ended on its own, and not along with all the others. A
// member stops its whole group, unless it has ended and wasn't taking the step.
fn Debugger.report_stop(edit self, id: ThreadId, run: Run?) -> Status {
  proved require not @is_running(id)
  claim every call: CallId {
    @answers_owed(call)
      == (old self).answers_owed(call) + if run?.caller == :run(call) { 1 } else { 0 }
  }

  claim every other: ThreadId {
    if other == id {
      if (old @threads)[id].has_ended() {
        not @threads.has(id)
      } else {
        identical(@threads.get(id), (old @threads).get(id))
      }
    } else if run is some(Run { caller: :run_all(group), step, .. })
        and (step is not none or (old self).is_stopped(id))
        and (old self).is_running_in(other, group) {
      @has_held_in(old self, other, group)
    } else {
      identical(@threads.get(other), (old @threads).get(other))
    }
  }

  claim every other: ThreadId { @place_in_line(other) <= (old self).place_in_line(other) }
  claim @keeps_no_idle_group(old self, run)

  if run is some(Run { caller: :run_all(group), step, .. }) {
    if step is not none or not @threads[id].has_ended() { @hold_members(group, id) }
  }

  @report(id, run)
}

fn Debugger.hold_members(edit self, group: GroupId, cause: ThreadId) {
  claim every id: ThreadId {
    if (old self).is_running_in(id, group) {
      @has_held_in(old self, id, group)
    } else {
      identical(@threads.get(id), (old @threads).get(id))
    }
  }

  claim @threads.keys() == (old @threads).keys() and @groups.keys() == (old @groups).keys()

  @groups[group].cause = cause
  ids = @threads.keys()
  for at, id in ids {
    invariant every other: ThreadId {
      if (old self).is_running_in(other, group) and ids[..at].has(other) {
        @has_held_in(old self, other, group)
      } else {
        identical(@threads.get(other), (old @threads).get(other))
      }
    }

    invariant @threads.keys() == ids and @groups.keys() == (old @groups).keys()
    invariant every call: CallId { @answers_owed(call) == (old self).answers_owed(call) }

    if not @threads[id].is_running_in(group) { continue }
    @threads[id].hold()
    @groups[group].statuses.push(@threads[id].status())
  }
}

// For a thread that isn't running: answers the call that was running it, unless that has other
// members running, and forgets the thread if it has ended.
fn Debugger.report(edit self, id: ThreadId, run: Run?) -> Status {
  claim every call: CallId {
    @answers_owed(call)
      == (old self).answers_owed(call) + if run?.caller == :run(call) { 1 } else { 0 }
  }

  claim @differs_only_in(old self, id)
  claim if (old @threads)[id].has_ended() {
    not @threads.has(id)
  } else {
    identical(@threads, old @threads)
  }

  claim every other: ThreadId { @place_in_line(other) <= (old self).place_in_line(other) }
  claim @keeps_no_idle_group(old self, run)

  status = @threads[id].status()
  match run?.caller {
    some(:run(call)) => @notices.push(:run_ended(call, status))
    some(:run_all(group)) => @report_member(group, status)
    none => {}
  }

  if @threads[id].has_ended() { @threads.retain((other, _) => other != id) }
  status
}

fn Debugger.report_member(edit self, group: GroupId, status: Status) {
  if status.value is some(value) { @notices.push(:member_finished(status.thread, value)) }
  @groups[group].statuses.push(status)
  if @threads.any((_, each) => each.is_running_in(group)) { return }

  @notices.push(:run_all_ended(@groups[group].call, @groups[group].outcome()))
  @groups.swap_remove(group)
}
