// The threads that one run_all call resumed, which are its members. A running member names its
// group, and the group only collects the answer.
import json { Json }
import ./protocol { CallId }
import ./thread { Status, ThreadId }

// A group isn't known by its call's id, since a client may use one id for several calls.
pub type GroupId = Int

pub data Group {
  call: CallId,
  cause: ThreadId? = none,
  statuses: List<Status> = [],  // Of the members that are no longer running.
}

// The result of a run_all call.
pub data Outcome { cause: ThreadId?, threads: List<Status> }
pub Outcome is Json

pub fn Group.outcome(self) -> Outcome {
  Outcome { cause: @cause, threads: @statuses.sorted_by(status => status.thread) }
}
