// A loaded script and its threads. This is everything that decides what the script computes.
//
// This file has the state, the rules that it always keeps, and the calls that resume, pause and
// kill threads. The rest is in the parts.
part debugger/loading, debugger/groups, debugger/turns, debugger/reporting, debugger/specs

import ./breakpoints { Breakpoints }
import ./call_stack { CallStack }
import ./compiler { Script, compile }
import ./group { Group, GroupId, Outcome }
import ./protocol { CallId, RunAll }
import ./refusal { Refusal }
import ./stepping { Step }
import ./thread { Reason, Run, Status, Thread, ThreadId }
import ./value { Value }

// Something that the client has to be told. The last two answer a run and a run_all call.
pub type Notice =
  | output(ThreadId, Text)
  | member_finished(ThreadId, Text)
  | run_ended(CallId, Status)
  | run_all_ended(CallId, Outcome)

pub type Debugger {
  pub readonly script: Script = Script {},
  pub readonly threads: Map<ThreadId, Thread> = Map(),  // In order of id, without those that ended.
  pub readonly groups: Map<GroupId, Group> = Map(),     // One for each open run_all call.
  breakpoints: Breakpoints = Breakpoints.new(),
  next_id: ThreadId = 1,
  next_group: GroupId = 1,
  last_to_run: ThreadId = 0,
  pub readonly notices: List<Notice> = [],
}
  claim every id, each in @threads { each.id == id and id < @next_id }
  claim is_rising(@threads.keys()) and @threads.size <= 32
  claim every group, _ in @groups { group < @next_group }

  // A run_all call isn't answered while one of its members is running.
  claim every id: ThreadId, group: GroupId {
    if @is_running_in(id, group) { @groups.has(group) }
  }

  // Nor is it left open once none of them is. The helpers that are left out of this and the next
  // two claims are called partway through a stop.
  claim every method except [
    hold_others_and_report,
    hold_members,
    report_and_forget_if_ended,
    add_to_group_answer,
  ] {
    if (old self).has_no_idle_group() { @has_no_idle_group() }
  }

  // Once one member stops, none of the others is running.
  claim every method except [
    hold_others_and_report,
    hold_members,
    report_and_forget_if_ended,
    add_to_group_answer,
  ] {
    every id: ThreadId, other: ThreadId, group: GroupId {
      if (old self).is_running_in(id, group) and @is_stopped(id) {
        not @is_running_in(other, group)
      }
    }
  }

  // A step over is held only for another member's breakpoint, error or pause.
  claim every method except [
    hold_others_and_report,
    hold_members,
    report_and_forget_if_ended,
    add_to_group_answer,
  ] {
    every id: ThreadId {
      if (old self).run_of(id) is some(run) and run.step == :over and @reason_of(id) == :held {
        any other: ThreadId {
          (old self).run_of(other)?.caller == run.caller
            and @reason_of(other) is some(:breakpoint | :error | :pause)
        }
      }
    }
  }

  // At most one member of a group takes a step.
  claim every id: ThreadId, other: ThreadId, group: GroupId {
    if @is_stepping_in(id, group) and @is_stepping_in(other, group) { id == other }
  }

  // Only a run or a run_all call starts a thread running, and its run never changes.
  claim every method except [resume, resume_all] {
    every id: ThreadId { @run_of(id) is none or @run_of(id) == (old self).run_of(id) }
  }

  // Stopping and resuming change no global, and no thread's calls or locals.
  claim every method except [load, take_turn, advance] { @has_same_values(old self) }

  // Only a turn moves the queue of running threads, so no call can send a thread to the back of it.
  claim every method except [take_turn, advance] { @last_to_run == old @last_to_run }

  // A run call is never lost or answered twice: it leaves its thread just as a notice answers it.
  claim every method except [
    resume,
    resume_all,
    report_and_forget_if_ended,
    hold_others_and_report,
    take_notices,
  ] {
    every call: CallId { @answers_owed(call) == (old self).answers_owed(call) }
  }

pub fn Debugger.new() -> Debugger { Debugger {} }

pub fn Debugger.take_notices(edit self) -> List<Notice> { replace(edit @notices, []) }

pub fn Debugger.require_thread(self, id: ThreadId) fails Refusal {
  if @threads.has(id) { return }
  if 1 <= id < @next_id {
    fail Refusal { code: :thread_ended, message: "thread {id} has ended" }
  }

  fail Refusal { code: :unknown_thread, message: "there is no thread {id}" }
}

pub fn Debugger.require_stopped(self, id: ThreadId) fails Refusal {
  @require_thread(id)
  @threads[id].require_stopped()
}

// The call stays open until a notice answers it.
pub fn Debugger.resume(edit self, id: ThreadId, call: CallId, step: Step? = none) fails Refusal {
  claim if fails { identical(self, old self) }
  claim @differs_only_in(old self, id)
  claim if succeeds {
    every other: CallId {
      @answers_owed(other) == (old self).answers_owed(other) + if other == call { 1 } else { 0 }
    }
  }

  @require_thread(id)
  @threads[id].resume(:run(call), step)
}

pub fn Debugger.pause(edit self, id: ThreadId) -> Status fails Refusal {
  claim if fails { identical(self, old self) }
  claim @only_holds_beside(old self, id)
  claim if (old self).is_stopped(id) or (old self).is_running(id) { succeeds and @is_stopped(id) }

  @require_thread(id)
  run = @threads[id].current_run()
  @threads[id].pause()
  @hold_others_and_report(id, run)
}

pub fn Debugger.pause_all(edit self) {
  claim every id: ThreadId {
    if (old self).is_running(id) {
      @has_stopped_in_place(old self, id, :pause)
    } else {
      identical(@threads.get(id), (old @threads).get(id))
    }
  }

  ids = @threads.keys()
  for at, id in ids {
    invariant every other: ThreadId {
      if (old self).is_running(other) and ids[..at].has(other) {
        @has_stopped_in_place(old self, other, :pause)
      } else {
        identical(@threads.get(other), (old @threads).get(other))
      }
    }

    invariant every call: CallId { @answers_owed(call) == (old self).answers_owed(call) }
    invariant @last_to_run == old @last_to_run
    invariant if (old self).has_no_idle_group() { @has_no_idle_group() }

    run = @threads[id].current_run() else continue
    @threads[id].pause()
    _ = @report_and_forget_if_ended(id, run)
  }
}

pub fn Debugger.kill(edit self, id: ThreadId) -> Status fails Refusal {
  claim if fails { identical(self, old self) }
  claim @only_holds_beside(old self, id)
  claim not @threads.has(id)

  @require_thread(id)
  run = @threads[id].current_run()
  @threads[id].kill()
  @hold_others_and_report(id, run)
}
