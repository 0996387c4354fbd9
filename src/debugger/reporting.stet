// Answers the call that was running a thread, once that thread has stopped or ended.
part of debugger

// For a thread that has stopped or ended on its own, and not along with all the others. A member
// holds the rest of its group, unless it has ended and wasn't taking the step.
fn Debugger.hold_others_and_report(edit self, id: ThreadId, run: Run?) -> Status {
  proved require not @is_running(id)
  claim every call: CallId {
    @answers_owed(call)
      == (old self).answers_owed(call) + if run?.caller == :run(call) { 1 } else { 0 }
  }

  claim every other: ThreadId {
    if other == id {
      if (old @threads)[id].has_ended() {
        not @threads.has(id)
      } else {
        identical(@threads.get(id), (old @threads).get(id))
      }
    } else if run is some(Run { caller: :run_all(group), step, .. })
        and (step is not none or (old self).is_stopped(id))
        and (old self).is_running_in(other, group) {
      @has_stopped_in_place(old self, other, :held)
    } else {
      identical(@threads.get(other), (old @threads).get(other))
    }
  }

  claim every other: ThreadId { @place_in_queue(other) <= (old self).place_in_queue(other) }
  claim @keeps_no_idle_group(old self, run)

  if run is some(Run { caller: :run_all(group), step, .. }) {
    if step is not none or not @threads[id].has_ended() { @hold_members(group, id) }
  }

  @report_and_forget_if_ended(id, run)
}

// For a thread that isn't running: answers the call that was running it, unless that has other
// members running, and forgets the thread if it has ended.
fn Debugger.report_and_forget_if_ended(edit self, id: ThreadId, run: Run?) -> Status {
  claim every call: CallId {
    @answers_owed(call)
      == (old self).answers_owed(call) + if run?.caller == :run(call) { 1 } else { 0 }
  }

  claim @differs_only_in(old self, id)
  claim if (old @threads)[id].has_ended() {
    not @threads.has(id)
  } else {
    identical(@threads, old @threads)
  }

  claim every other: ThreadId { @place_in_queue(other) <= (old self).place_in_queue(other) }
  claim @keeps_no_idle_group(old self, run)

  status = @threads[id].status()
  match run?.caller {
    some(:run(call)) => @notices.push(:run_ended(call, status))
    some(:run_all(group)) => @add_to_group_answer(group, status)
    none => {}
  }

  if @threads[id].has_ended() { @threads.retain((other, _) => other != id) }
  status
}

// Sends that answer if no member is still running.
fn Debugger.add_to_group_answer(edit self, group: GroupId, status: Status) {
  if status.value is some(value) { @notices.push(:member_finished(status.thread, value)) }
  @groups[group].statuses.push(status)
  if @threads.any((_, each) => each.is_running_in(group)) { return }

  @notices.push(:run_all_ended(@groups[group].call, @groups[group].outcome()))
  @groups.swap_remove(group)
}
