# Notes

## Open questions about the spec

- The spec names no wire format. This server speaks one JSON object per line, with calls modeled on
  the Debug Adapter Protocol's, but it isn't that protocol.
- The spec doesn't say whether threads share data. Here they share the script's globals, and a stop
  holds up only the thread that stopped. So the moment at which a thread is run or paused can change
  the outcome of a script that has a race.
- The spec says that inspecting never changes what a script computes, and also that threads keep
  running while calls are answered. So an inspecting call takes time, and can make a later `run`,
  `pause` or other call land at a later moment, just as waiting would. That can change a race, and
  rule 3 doesn't cover it. Ruling it out would take threads that move only when the client says so,
  or a call that runs several at once. Is either wanted?
- The spec doesn't say who may connect. There is no sign-in: each connection has its own script and
  threads, and a script can reach nothing outside them.
- The spec doesn't say how promptly calls are answered. A turn can't be interrupted, and the slowest
  that the limits allow takes about 0.7 s, which every session waits for. A limit on a statement's
  work would cut that, but refuse some scripts. Is one wanted?
- Nothing limits all the sessions' memory together unless `STET_MEMORY` is set, and then the session
  that passes it is reset with no message. Should there be a default, or a limit on sessions?
- A session's threads share its 50,000 handles. If one thread has them all, `stack` is refused for the
  others until it resumes or is killed. Should each thread have a share of its own?

## Rules that must always hold

1. Stepping over a call never stops inside it, unless a breakpoint, an error or a pause intervenes.
2. A variable handle is refused once its thread resumes, and never works again.
3. Inspecting values never changes what the script computes. It changes no value, no thread and no
   thread's turn, and no thread moves between calls that the server reads together.
4. Every call is answered exactly once. A run call stays open until its thread stops, and then says
   where and why.
5. A thread stops at a breakpoint whenever it gets there with the condition true, and never for a
   condition that is false.
6. No script, even one that never ends, keeps my other calls from being answered or my other threads
   from running.

## Other rules

- Rules 4 and 6 hold while the connection is open and the client reads. Closing it, or shutting the
  server down, drops the open run calls unanswered.
- A client that stops reading holds up only its own session, and is disconnected after 60 seconds
  without progress. So is one that's silent for that long in the middle of a line. Between lines it
  may be silent forever.
- A request with an unknown field is refused, so that a misspelled `condition` isn't ignored.
- So is one that repeats a name, or has half of a surrogate pair, and the session goes on. If the `id`
  is repeated, the refusal has the last one.
- Comments and line ends don't count toward a statement's 1,000 tokens. Inside brackets, a line may
  end before or after an item, but not in the middle of one.
- The smallest int has to be written as `-9223372036854775807 - 1`.
- A `let`, an assignment or a `return` that would pass a limit on size stops the thread with an
  error, and doesn't take effect.
- When `pause`, `kill` or `load` ends a run call, the run call's reply comes first. So does a
  thread's output before the reply that says where it stopped.
- If a step ends on a breakpoint whose condition is true, the reason is `breakpoint`.
- A breakpoint is checked as a thread arrives at its statement. Resuming there doesn't hit it again,
  and nor does a return into that statement.
- Thread ids and handles are never used twice in a session, even after a `load`. Asking for the same
  thing again during one stop gives the same handle.
- A refused `run` leaves the thread's handles working. So does running or killing another thread.
- The handle of an evaluated expression shows that expression's current value. While another thread's
  change makes it fail, or give something with no parts, the handle is refused with `value_gone`.
