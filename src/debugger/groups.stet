// Resumes the members of a run_all call as a group, and holds them when one stops.
part of debugger

// Resumes the listed threads, or else all that can go on, and returns their ids. The call stays
// open until a notice answers it.
pub fn Debugger.resume_all(edit self, call: CallId, request: RunAll) -> List<ThreadId>
    fails Refusal {
  claim if fails { identical(self, old self) }
  claim succeeds == (old self).allows(request)
  claim if succeeds { @has_resumed(old self, request) }
  claim if succeeds {
    every id: ThreadId { result.has(id) == (old self).is_member(id, request) }
  }

  claim if succeeds {
    every other: CallId {
      @answers_owed(other) == (old self).answers_owed(other) + if other == call { 1 } else { 0 }
    }
  }

  members = request.threads else @threads.keys().filter(id => @threads[id].can_resume())
  prove every id: ThreadId { members.has(id) == @is_member(id, request) }
  prove if request.threads is none { has_no_repeats(members) }
  prove if not members.is_empty() { @is_member(members[0], request) }
  check_members(members, request.thread)
  for at, id in members {
    invariant every earlier in members[..at] { @can_resume(earlier) }

    @require_thread(id)
    @threads[id].require_resumable()
  }

  group = @next_group
  @next_group += 1
  @groups[group] = Group { call }
  for at, id in members {
    invariant every other: ThreadId {
      if members[..at].has(other) {
        @is_running_in(other, group)
          and @run_of(other)?.step == (if request.thread == other { request.step } else { none })
          and @run_of(other)?.start_depth == (old @threads).get(other)?.stack.frames.size
      } else {
        identical(@threads.get(other), (old @threads).get(other))
      }
    }

    invariant @threads.keys() == (old @threads).keys()
    invariant @has_same_values(old self)

    step = if request.thread == id { request.step } else { none }
    @threads[id].resume(:run_all(group), step)
  }

  prove @is_running_in(members[0], group)
  members
}

fn check_members(members: [ThreadId], stepping: ThreadId?) fails Refusal {
  claim succeeds
    == (not members.is_empty()
      and has_no_repeats(members)
      and if stepping is some(id) { members.has(id) })

  if members.is_empty() {
    fail Refusal { code: :bad_request, message: "there are no threads to run" }
  }

  var seen = Set<ThreadId>()
  for at, id in members {
    invariant every other: ThreadId { seen.has(other) == members[..at].has(other) }

    if not seen.add(id) {
      fail Refusal { code: :bad_request, message: "thread {id} is listed twice" }
    }
  }

  if stepping is some(id) and not members.has(id) {
    fail Refusal { code: :bad_request, message: "thread {id} isn't one of those to run" }
  }
}

fn Debugger.hold_members(edit self, group: GroupId, cause: ThreadId) {
  claim every id: ThreadId {
    if (old self).is_running_in(id, group) {
      @has_stopped_in_place(old self, id, :held)
    } else {
      identical(@threads.get(id), (old @threads).get(id))
    }
  }

  claim @threads.keys() == (old @threads).keys() and @groups.keys() == (old @groups).keys()

  @groups[group].cause = cause
  ids = @threads.keys()
  for at, id in ids {
    invariant every other: ThreadId {
      if (old self).is_running_in(other, group) and ids[..at].has(other) {
        @has_stopped_in_place(old self, other, :held)
      } else {
        identical(@threads.get(other), (old @threads).get(other))
      }
    }

    invariant @threads.keys() == ids and @groups.keys() == (old @groups).keys()
    invariant every call: CallId { @answers_owed(call) == (old self).answers_owed(call) }

    if not @threads[id].is_running_in(group) { continue }
    @threads[id].hold()
    @groups[group].statuses.push(@threads[id].status())
  }
}
