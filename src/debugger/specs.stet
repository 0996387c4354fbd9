// The terms that the debugger's claims use. None of this runs.
part of debugger

// --- How one thread stands ---

pub spec fn Debugger.is_stopped(self, id: ThreadId) -> Bool {
  @threads.get(id) is some(found) and found.state is :stopped(_, _)
}

pub spec fn Debugger.is_running(self, id: ThreadId) -> Bool {
  @threads.get(id) is some(found) and found.state is :running(_)
}

pub spec fn Debugger.can_resume(self, id: ThreadId) -> Bool {
  @threads.get(id) is some(found) and found.state is :stopped(reason, _) and reason is not :error
}

spec fn Debugger.run_of(self, id: ThreadId) -> Run? {
  if @threads.get(id) is some(found) and found.state is :running(run) { run } else { none }
}

spec fn Debugger.reason_of(self, id: ThreadId) -> Reason? {
  if @threads.get(id) is some(found) and found.state is :stopped(reason, _) { reason } else { none }
}

// --- What has changed since an earlier state ---

spec fn Debugger.has_same_values(self, earlier: Debugger) -> Bool {
  identical(@script, earlier.script) and every id: ThreadId {
    if @threads.get(id) is some(now) and earlier.threads.get(id) is some(was) {
      identical(now.stack, was.stack)
    }
  }
}

// No thread but this one has changed, appeared or ended.
pub spec fn Debugger.differs_only_in(self, earlier: Debugger, id: ThreadId) -> Bool {
  every other: ThreadId {
    other == id or identical(@threads.get(other), earlier.threads.get(other))
  }
}

// No thread but this one has changed, appeared or ended, except to be held along with it.
pub spec fn Debugger.only_holds_beside(self, earlier: Debugger, id: ThreadId) -> Bool {
  every other: ThreadId {
    other == id
      or identical(@threads.get(other), earlier.threads.get(other))
      or @has_held(earlier, other, earlier.run_of(id))
  }
}

// The thread was running in the same group as `run`, and has been held just where it was.
spec fn Debugger.has_held(self, earlier: Debugger, id: ThreadId, run: Run?) -> Bool {
  run?.caller is some(:run_all(group))
    and earlier.is_running_in(id, group)
    and @has_stopped_in_place(earlier, id, :held)
}

// The thread is stopped for this reason, with the calls and locals that it had earlier.
spec fn Debugger.has_stopped_in_place(
  self,
  earlier: Debugger,
  id: ThreadId,
  reason: Reason,
) -> Bool {
  @threads.get(id) is some(now)
    and now.state is :stopped(why, _)
    and why == reason
    and earlier.threads.get(id) is some(was)
    and identical(now.stack, was.stack)
}

// --- Groups, and the run_all calls that make them ---

pub spec fn Debugger.is_running_in(self, id: ThreadId, group: GroupId) -> Bool {
  @run_of(id) is some(run) and run.caller == :run_all(group)
}

spec fn Debugger.is_stepping_in(self, id: ThreadId, group: GroupId) -> Bool {
  @run_of(id) is some(run) and run.caller == :run_all(group) and run.step is not none
}

pub spec fn Debugger.has_no_idle_group(self) -> Bool {
  every group: GroupId {
    if @groups.has(group) {
      any id: ThreadId { @is_running_in(id, group) }
    }
  }
}

// No group has appeared, and that of `run` is gone unless it has a member running.
spec fn Debugger.keeps_no_idle_group(self, earlier: Debugger, run: Run?) -> Bool {
  every group: GroupId {
    if @groups.has(group) {
      earlier.groups.has(group)
        and if run?.caller == :run_all(group) {
          any id: ThreadId { @is_running_in(id, group) }
        }
    }
  }
}

spec fn Debugger.is_member(self, id: ThreadId, request: RunAll) -> Bool {
  if request.threads is some(listed) { listed.has(id) } else { @can_resume(id) }
}

spec fn has_no_repeats(ids: [ThreadId]) -> Bool {
  every later in 0..ids.size {
    every earlier in 0..later { ids[earlier] != ids[later] }
  }
}

pub spec fn Debugger.allows(self, request: RunAll) -> Bool {
  (any id: ThreadId { @is_member(id, request) })
    and (every id: ThreadId {
      if @is_member(id, request) { @can_resume(id) }
    })
    and (if request.threads is some(listed) { has_no_repeats(listed) })
    and if request.thread is some(id) { @is_member(id, request) }
}

// The members run as a new group, with only the step that was asked for. No other thread has
// changed.
pub spec fn Debugger.has_resumed(self, earlier: Debugger, request: RunAll) -> Bool {
  every id: ThreadId {
    if earlier.is_member(id, request) {
      @run_of(id) is some(run)
        and run.caller == :run_all(earlier.next_group)
        and run.step == (if request.thread == id { request.step } else { none })
        and earlier.threads.get(id) is some(was)
        and run.start_depth == was.stack.frames.size
    } else {
      identical(@threads.get(id), earlier.threads.get(id))
    }
  }
}

// --- The order of turns ---

spec fn is_rising(ids: [ThreadId]) -> Bool {
  every later in 0..ids.size {
    every earlier in 0..later { ids[earlier] < ids[later] }
  }
}

// Threads wait in a queue that goes up through the ids after the last to run, and then starts
// again.
spec fn is_ahead(id: ThreadId, other: ThreadId, last_to_run: ThreadId) -> Bool {
  if (id > last_to_run) == (other > last_to_run) { id < other } else { id > last_to_run }
}

// The most moves that others can make before this thread makes one. A turn that only stops its
// thread at a breakpoint's second check isn't a move, and leaves the queue's order as it was.
spec fn Debugger.place_in_queue(self, id: ThreadId) -> Int {
  claim if @threads.has(id) { 0 <= result < 32 }

  @threads.keys().count(other => is_ahead(other, id, @last_to_run))
}

spec fn Debugger.is_first_in_queue(self, id: ThreadId) -> Bool {
  @is_running(id) and every other: ThreadId {
    if @is_running(other) { not is_ahead(other, id, @last_to_run) }
  }
}

// It's this thread's turn, but it has to stop for a breakpoint before it moves.
spec fn Debugger.is_caught(self, id: ThreadId) -> Bool {
  @is_first_in_queue(id) and @threads[id].must_stop_first(@breakpoints, @script.globals)
}

// --- The answers that calls are owed ---

// How many answers with this id are still to come, or are waiting in the notices. A client may use
// one id for several calls.
pub spec fn Debugger.answers_owed(self, call: CallId) -> Int {
  @open_runs(call) + @notices.count(notice => notice.answers(call))
}

pub spec fn Debugger.open_runs(self, call: CallId) -> Int {
  @threads.values().count(each => each.state is :running(run) and run.caller == :run(call))
    + @groups.values().count(group => group.call == call)
}

pub spec fn Notice.answers(self, call: CallId) -> Bool {
  match self {
    :run_ended(id, _) | :run_all_ended(id, _) => id == call
    :output(_, _) | :member_finished(_, _) => false
  }
}
