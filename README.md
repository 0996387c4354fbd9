# Script Debugging Sessions

This is a debugging server for a tiny script language. It gives an editor's authors something real to
build their debugging panel against. Over one TCP connection you load a script, set conditional
breakpoints, and run several threads, singly or together. A call that runs a thread stays open until
that thread stops. Meanwhile you can pause threads, list their stacks and look inside their variables.

There's no sign-in, so listen only where you trust the callers.

## Try it

Build the server, and start it. It runs until you press Ctrl-C.

    stet build
    tmp/main --listen 127.0.0.1:4711

In a second terminal, connect with `nc 127.0.0.1 4711`. If you don't have `nc`, this does the same:

    bash -c 'exec 3<>/dev/tcp/127.0.0.1/4711; cat <&3 & cat >&3; kill $!'

The session below debugs this script.

    fn count(step) {
      let seen = {sum: 0, steps: [step]}
      while true {
        seen.sum = seen.sum + step
      }
    }
    fn spin() {
      while true {
      }
    }

It leaves one thread running in `spin`, while it stops another at a breakpoint in `count`, looks at its
variables and steps it. Send the lines that are marked `>` one at a time, without the mark, and you'll
get those that are marked `<`. Call 4 gets no reply until call 11 pauses its thread. Don't send a blank
line, since that ends the session.

    > {"id":1,"call":"load","source":"fn count(step) {\n  let seen = {sum: 0, steps: [step]}\n  while true {\n    seen.sum = seen.sum + step\n  }\n}\nfn spin() {\n  while true {\n  }\n}"}
    < {"id":1,"result":{"functions":["count","spin"],"lines":[2,3,4,6,8,10]}}
    > {"id":2,"call":"set_breakpoint","line":4,"condition":"seen.sum == 15"}
    < {"id":2,"result":{"line":4}}
    > {"id":3,"call":"start","function":"spin"}
    < {"id":3,"result":{"thread":1,"state":"stopped","reason":"entry","function":"spin","line":7}}
    > {"id":4,"call":"run","thread":1}
    > {"id":5,"call":"start","function":"count","args":["5"]}
    < {"id":5,"result":{"thread":2,"state":"stopped","reason":"entry","function":"count","line":1}}
    > {"id":6,"call":"run","thread":2}
    < {"id":6,"result":{"thread":2,"state":"stopped","reason":"breakpoint","function":"count","line":4}}
    > {"id":7,"call":"stack","thread":2}
    < {"id":7,"result":{"frames":[{"frame":0,"function":"count","line":4,"locals":1}],"globals":2}}
    > {"id":8,"call":"variables","handle":1}
    < {"id":8,"result":{"variables":[{"name":"step","type":"int","value":"5"},{"name":"seen","type":"record","value":"{sum: 15, steps: [5]}","count":2,"handle":3}],"total":2}}
    > {"id":9,"call":"run","thread":2,"step":"over"}
    < {"id":9,"result":{"thread":2,"state":"stopped","reason":"step","function":"count","line":3}}
    > {"id":10,"call":"variables","handle":3}
    < {"id":10,"error":{"code":"stale_handle","message":"this handle's thread has resumed or ended"}}
    > {"id":11,"call":"pause","thread":1}
    < {"id":4,"result":{"thread":1,"state":"stopped","reason":"pause","function":"spin","line":8}}
    < {"id":11,"result":{"thread":1,"state":"stopped","reason":"pause","function":"spin","line":8}}

## The protocol

Each connection is a session of its own, which ends when you close either side of it. Each message is
one JSON object on a line.

A request has an integer `id` of your choosing, a `call`, and that call's fields. Its one reply has
the same `id`, and a `result` or an `error`. The only other messages are
`{"event":"output","thread":1,"text":"…"}`, for each `print`, and
`{"event":"finished","thread":1,"value":"2"}`, for each member of a `run_all` that finishes.

A line that isn't a JSON object with an integer `id` gets an error whose `id` is null. It ends the
session, with all its threads and breakpoints. That includes a blank line, and one that isn't UTF-8,
such as a `load` of a file in another encoding.

These are the calls. A `?` marks an optional field.

| Call | Fields | What it does | Result |
|-|-|-|-|
| `hello` | | Nothing | `protocol`, which is 1 |
| `load` | `source` | Replaces the script, kills all threads and clears all breakpoints | `functions`, and the `lines` that can have a breakpoint |
| `set_breakpoint` | `line`, `condition`? | Sets or replaces that line's breakpoint, for every thread | `line` |
| `clear_breakpoint` | `line` | Removes it | `cleared`, which is false if there was none |
| `start` | `function`, `args`? | Makes a thread, stopped at the function's header. Each argument is an expression | A status |
| `run` | `thread`, `step`? | Resumes a stopped thread. `step` is `into`, `over` or `out` | A status, once the thread stops or ends |
| `run_all` | `threads`?, `thread`?, `step`? | Resumes several stopped threads at once. `thread` takes the `step`, while the others run freely | `cause`?, and a status for each in `threads`, once they stop or end |
| `pause` | `thread` | Stops a running thread. One that has stopped already keeps its reason | A status |
| `pause_all` | | Stops every running thread at once, and answers their open calls first | What `threads` would then give |
| `kill` | `thread` | Ends a thread | A status |
| `threads` | | Lists the threads that haven't ended | `threads`, a list of statuses |
| `stack` | `thread` | Lists a stopped thread's calls, with the innermost as frame 0 | `frames`, each with a `locals` handle, and a `globals` handle |
| `variables` | `handle`, `start`?, `count`? | Lists `count` of a handle's parts (100 unless you say), skipping `start` | `variables`, and their `total` |
| `evaluate` | `expression`, `thread`?, `frame`? | Evaluates in a stopped thread's frame (0 unless you say). With no `thread` it sees only globals, works at any time and gives no handle | A variable |

**A status** has the `thread` and its `state`: `running`, `stopped`, `finished` (with the returned
`value`) or `killed`. A stopped one has a `function`, a `line` and a `reason`: `entry`, `step`,
`breakpoint`, `pause`, `held` or `error` (with a `message`). After an error a thread can be inspected
and killed, but not run. A returned `value` is whole, here and in a `finished` event, and is written as a
script would write it. That can take about 440 KB.

**Steps.** A thread stops before a statement, or in a caller just after a return. `into` goes to the
next such place. `over` goes to the next statement of the current call, and `out` passes them all.
Both stop in the caller when the current call returns. Any other stop ends the step.

**Breakpoints.** A line's breakpoint is checked as a thread arrives at its statement. If the condition
is false then, the line's breakpoint is checked again, as it then is, when that thread's turn comes to
begin the statement, even if the thread was stopped in between. So `seen != total` catches an update
that's about to be lost. That stop doesn't count as the thread's move in the order of turns. A thread
stops for a breakpoint at most once for each arrival, and not for one that's set on a line that had none
when it arrived.

**Running together.** A `run_all`'s *members* are the threads that it lists, in any order, or else
every stopped thread that hasn't failed. Several `run` and `run_all` calls may be open at once.

- When a member stops, or the stepping member finishes or is killed, it's the `cause`. The others stop
  where they are, before any takes another turn, with the reason `held`. That may end a step over
  inside a call. A held thread is an ordinary stopped thread.
- Any other member that finishes or is killed leaves the rest running. There's no `cause` if they all
  end that way, or if `load` kills them or `pause_all` stops them.
- A session has one order of turns, which its other running threads move on while the members are
  stopped. So beside such threads, the same member may be held before it moves each time, and its step
  may never be taken.
- The result lists every member in order of id, including those that ended.
- All the members' handles go stale, even those of one that's held before it moves.
- It's a `bad_request` if there would be no members, an id is repeated, only one of `thread` and
  `step` is given, or `thread` isn't a member. Otherwise the first listed thread that `run` would
  refuse gives its error. A refused call resumes nothing.

**A variable** has a `name`, a `type` and a `value`, which is a preview that's cut at 120 bytes.
When an `evaluate` gives a text, though, its `value` is whole, and quoted in the same way. A list or a
record also has a `count` of its parts, and a `handle`. A handle works until its thread resumes or ends.
One that leads into a global shows its current value, which other threads may change.

A session's threads share its 50,000 handles, and one thread can use them all up. Until that thread
resumes or is killed, a call that needs a new handle is refused with `over_limit`, even a `stack` for
another thread.

**A kept value** is what a handle shows, in place of a current value, if its expression has a call of a
script's function in it. It's the value that last came with that handle, so opening it or the handles
inside it repeats no call. Evaluating the expression again in the same frame makes the calls again, and a
list or a record comes with the same handle. One thread's kept values may have size 200,000 in all, until
it resumes. An `evaluate` that would pass that is refused with `over_limit`, and changes no handle.

**Expressions** that you send can't assign, and only an `evaluate`'s can call the script's functions.
If a condition fails or isn't a bool, the thread stops with the reason `breakpoint` and a `message`,
and can be run again.

**A function that `evaluate` calls** gives what a thread would return, if it were started then with
those arguments and run alone. But it isn't a thread: it has no id, and passes breakpoints.

- Each call has its own copy of the globals, so nothing else sees what it assigns, not even the rest of
  the expression. So if `next_id` counts in a global, `[next_id(), next_id()]` gives `[1, 1]`, though a
  function that returns that same expression gives `[1, 2]`.
- What it prints is dropped.
- An unknown function, or the wrong number of arguments, is a `compile_error`, even in a part that
  would be skipped. A failure is an `evaluation_error`, with the message that a thread would stop with.
- Each call has a thread's limits on depth and size to itself, so it works in a thread that has passed
  one.
- An expression whose calls pass the limit on work is refused with `over_limit`, even if they would soon
  have ended. An insertion sort of 200 reversed ints is too much, though a thread finishes it in a
  fraction of a second. Run such a function in a thread.

**An error** has a `message` and a `code`: `bad_request`, `over_limit`, `server_full`,
`compile_error` (with a `line`, from `load`), `evaluation_error`, `no_statement`, `unknown_function`,
`unknown_thread`, `thread_ended`, `thread_running`, `thread_failed`, `unknown_frame`,
`unknown_handle`, `stale_handle`, or `value_gone` if another thread, or a later `evaluate`, has removed
what a handle led to.

## The language

    let stock = {nuts: 10, sold: []}  # A global, which threads share.

    fn sell(amounts) {
      let i = 0
      while i < len(amounts) {
        if amounts[i] < 0 {
          fail "can't sell " + str(amounts[i])
        } else if not has_enough(amounts[i]) {
          break
        }
        stock.nuts = stock.nuts - amounts[i]
        stock.sold = stock.sold + [amounts[i]]
        print stock
        i = i + 1
      }
      return i
    }

    fn has_enough(amount) {
      return stock.nuts >= amount
    }

- Each statement has its own line: `let`, an assignment, a call, `if`, `while`, `break`, `continue`,
  `return`, `print` or `fail`. A list, a record or a call's arguments may span lines. A function
  that reaches its closing brace returns `nil`.
- The values are `nil`, bools, 64-bit ints, texts (with the escapes `\n`, `\"` and `\\`), lists and
  records. They behave as copies, so changing one variable never changes another, and changing a list
  takes time in proportion to its length. A record keeps the fields that it was made with.
- From loosest to tightest, the operators are `or`, `and`, `not`, `== != < <= > >=`, `+ -`, `* / %`,
  unary `-`, and `x[i]` or `x.name`. `+` also joins texts or lists. `/` rounds toward zero, and an
  overflow is an error. `len` counts items or characters, and `str` makes a text.
- A variable is declared above its uses, lasts to the end of its block, and can't hide another. A
  global's first value can't use a variable or call the script's functions.
- Running threads take turns in order of id, carrying on after the one that moved last. Each goes as
  far as one `into` step. So a statement that calls none of the script's functions is never interrupted.
- How a race comes out depends on how many turns go by between your calls. None do between calls that
  the server reads together, but a write of over 4 KiB may be read in parts, and the network may split
  any write. So inspecting between two `run` calls can give the first thread a head start, as waiting
  would. For a race that repeats exactly, resume its threads only by `run_all` with no list, one call at
  a time. Then no breakpoint, step, pause or wait changes it.

## Limits

A value's *size* counts 1 for it and each value inside it, and 1 for each byte of a text or a field's
name. A thread that passes a limit stops with an error. A unit of *work* is about one operator or
variable, and copying, comparing or printing a large value counts for more. The limit allows some
500,000 passes of a short loop.

| What | At most |
|-|-|
| A request line; a script | 512 KiB; 64 KiB |
| An expression that you send, or all of a `start`'s arguments | 1,000 bytes |
| A statement; a name; blocks inside each other | 1,000 tokens; 64 bytes; 32 |
| A value | size 20,000, nested 32 deep |
| All of one thread's values; all the globals | size 200,000 each |
| All of one thread's kept values | size 200,000 |
| Calls inside each other | 1,000 |
| All the function calls of one `evaluate` | 10,000,000 units of work |
| A session's threads; breakpoints; handles | 32; 1,000; 50,000 |
| Variables in one reply | 1,000 |

## Memory and delays

**A full session takes about 1.8 GB,** if it fills every limit above. Set `STET_MEMORY=2G`, say, to end a
session before the process passes that. The session that's ended is reset with no message. It's the one
that asks for more just then, so a small session may be ended while a large one goes on.

**Sessions share one core.** Every call waits for the statements that are under way, and one that copies
the largest lists hundreds of times can take most of a second. Calls and threads also wait for an
`evaluate`, which has taken up to 0.6 seconds to give up on a function that never returns.

**A reply may wait for the calls that were sent after it in the same write,** and so do that session's
threads. A `pause` that was followed by 60 `evaluate`s of an endless function was answered after 10
seconds.

**Replies wait behind output.** Replies and events share the connection, in order. If threads print
faster than you read, the server makes that session wait, and never disconnects you for it. But a reply,
even to a `pause`, comes after all the output that's already on its way. That's typically about 500 KB,
or 6,000 to 8,000 short lines, which takes over a minute at 100 lines a second. It can be several
megabytes if the lines are long, or if your system has enlarged its receive buffer. So read ahead of what
you draw: take messages off the connection as fast as they come, and queue or drop the output yourself.

## What's proved, and what's only tested

The proofs are about the debugger's rules. What scripts compute, and what replies show, are only tested.
Each proof is about code that returns. A panic, or a limit on a session's memory or time, ends that
connection with its calls unanswered, and no proof rules those out.

### Proved

`stet prove --list-claims` gives the exact claims. These are the main ones.

- **Steps.** A step over never stops deeper in the stack than it began, except for a breakpoint, an error
  or a pause, which may be another member's. A running thread can always be paused, and a stopped one
  that hasn't failed can always be run.
- **Breakpoints.** A thread that arrives at a statement stops for a breakpoint just when that line has
  one whose condition is absent, true or broken. A false condition earns one second check, which no stop
  or resume takes away.
- **Running together.** A `run_all` resumes just its members, and once one stops, none is running.
  Stopping and resuming change no variable, and not which thread moved last.
- **Handles.** A handle is refused once its thread resumes, and never works again. Until then it names
  the same scope, part or expression. Opening one never runs a script's function.
- **Inspecting.** `threads`, `stack`, `variables`, `evaluate` and any refused call leave the globals, the
  threads, the breakpoints and the order of turns as they were. So a script computes the same for the
  same other calls, with the same number of turns between them.
- **Replies.** Each request that the server takes up earns exactly one reply with its id. Only an
  accepted `run` or `run_all` waits for it, until the last of its threads stops running.
- **Endless scripts.** Every turn ends, and so does every `evaluate` whose expression has compiled. That
  rests on each function and loop beginning with a statement, which is checked on every `load`. While no
  new thread is started, one that stays running makes at least one of any 32 moves. The server looks for
  calls at least once in 10,000 turns.
- **Limits.** No turn leaves a thread's values over their limit on size, and nor do its kept values pass
  theirs. An `evaluate` is refused for too much work only once its count has reached the limit.

Nothing is proved about how long a turn or an answer takes. Inspecting takes time, so it can change how
many turns go by before a later call, as "The language" describes.

### Only tested

- **What scripts compute and show.** This includes which line a thread is on, which lines have
  breakpoints, what a condition evaluates to, just where a step ends, and what `variables` lists. Random
  scripts are compared with a separate plain interpreter, alone and as racing threads that are stepped,
  paused, killed and inspected. They use every type of value, but of the operators only `+`, `-`, `%`,
  `<`, `==`, `and` and `or`. The other operators, calls with several arguments, and the wording of errors
  have example tests.
- **Whole races.** Random races come out the same however they're stopped together, and whether or not
  they have conditions that stay false. No thread in them passes a true condition without one stop.
- **Calls from `evaluate`.** On random scripts, a call gives a real thread's value or message, and the
  plain interpreter's value. Other tests cover its `compile_error`s, its dropped prints, which values are
  kept, and that one is accepted whenever it fits.
- **Replies and events.** Tests cover the JSON, what each reply and event says, their order, and which
  error a refused call gets. They also show that every line that arrives is taken up, and that no thread
  moves between lines that are read together.
- **Sizes, work and load.** Tests cover how size and work are counted, the other limits and the timeouts.
  test/run.py drives the built server with many sessions, and with each at its limits.
- **Slow readers.** On a simulated network, a slow reader keeps its session and loses nothing, and others
  are served meanwhile. slow/readers.py tries that in real time.

These commands check all of it, apart from slow/readers.py, which takes about three minutes by itself.

    stet prove --thorough
    stet test --thorough --scripts
