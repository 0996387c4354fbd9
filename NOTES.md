# Notes

## Rules that must always hold

1. Stepping over a call never stops inside it, unless a breakpoint, an error or a pause intervenes.
   In a `run_all`, that may be another member's.
2. A variable handle is refused once its thread resumes, and never works again.
3. Inspecting values never changes what the script computes. It changes no value, no thread and no
   thread's turn, and no thread moves between calls that the server reads together.
4. Every call is answered exactly once. A `run` or a `run_all` stays open until none of its threads is
   running, and then says where and why each one stopped.
5. A thread stops at a breakpoint whenever it gets there with the condition true, and never for a
   condition that is false. If a line has had the same breakpoint since a thread arrived, the thread
   never begins that statement with the condition true unless it has stopped there for it.
6. No script, even one that never ends, keeps my other calls from being answered or my other threads
   from running.
7. Stopping together never changes a race. If I start the same threads, and resume them only by
   `run_all` with no list, one call at a time, until none can go on, I get the same output in the same
   order, the same results and the same globals. That's so whatever breakpoints, steps and pauses come
   between, and however long I wait or inspect.
8. Once one member of a `run_all` stops, no member moves until I resume it.
9. A value that `evaluate` gives for a call is the one that a thread would return, if it were started
   then on that function with those arguments, and run alone.
10. A client is never disconnected for reading slowly, or for not reading. It holds up only its own
    session, and its output doesn't pile up in the server.

Rules 4 and 6 hold while the connection is open and the client reads. Closing it, or shutting the server
down, drops the open calls unanswered.

## Other rules

### Connections and requests

- A client that's silent for 60 seconds in the middle of a line is disconnected. Between lines it may
  be silent forever.
- While the server waits for a client to read, it reads no calls from it. So a client that keeps
  writing and never reads ends up waiting too, for good.
- A request that has an unknown field, repeats a name or has half of a surrogate pair is a
  `bad_request`, and the session goes on. If the `id` is repeated, the refusal has the last one.
- Open calls may share an id. Each still has its own threads and its own reply.
- When `pause`, `pause_all`, `kill` or `load` ends a `run` or a `run_all`, that call's reply comes
  first. So do a thread's events before the reply that says where it stopped. If several calls end at
  once, they're answered in order of the highest id that each still had running.

### Scripts

- Comments and line ends don't count toward a statement's 1,000 tokens. Inside brackets, a line may
  end before or after an item, but not in the middle of one.
- The smallest int has to be written as `-9223372036854775807 - 1`.
- A `let`, an assignment or a `return` that would pass a limit on size doesn't take effect.

### Steps and breakpoints

- If a step ends on a breakpoint whose condition is true, the reason is `breakpoint`. A breakpoint's
  second check may end a step before the thread has moved.
- A return into the middle of a statement isn't an arrival, so its breakpoint isn't checked then.

### Handles and expressions

- Thread ids and handles are never used twice in a session, even after a `load`.
- Asking for the same thing again during one stop gives the same handle. Two expressions are the same
  only if they're in the same frame and spelled the same, spaces and all.
- The handle of an evaluated expression with no call shows its current value. While another thread's
  change makes it fail, or give something with no parts, the handle is refused with `value_gone`.
- An expression has a call in it even if `and` or `or` skips that call. `len` and `str` don't count.
- When an expression with a call is evaluated again, each handle inside it shows the new value's part at
  once, or is refused with `value_gone` if that part isn't there or has no parts.
- If that `evaluate` fails, or gives no list or record, the expression's handle keeps the old value,
  which still counts toward the thread's 200,000. An answer with no handle never counts.
- Whether an `evaluate` passes the limit on work doesn't depend on the clock, or on earlier calls.
