# Reviews

## 2027-01-07, of a6d76a1

One bug, which is slowness. I saw no wrong answer, lost reply or panic.

### Bug: opening the rows of a list that an evaluated call returned takes minutes

Load this, start `keep` with the argument `3000`, and run it to its `fail`.

    fn rows(k) {
      let l = []
      while len(l) < k {
        l = l + [{id: len(l)}]
      }
      return l
    }
    fn keep(k) {
      let r = rows(k)
      fail "x"
    }

In that thread, evaluate `rows(3000)`. List its handle in three pages of 1,000, and then send
`variables` for each row's handle, as a panel's "expand all" would. Nothing else is running.

- **Right:** a few seconds. The `evaluate` took 0.3 s, the ticket says that its handle is "like that of
  any other evaluated expression", and the same calls for `r`, an equal list, took 2 s in all.
- **Seen:** 780 s, or about 0.26 s for each record of one field. With 1,000 rows it was 33 s, against
  0.4 s for `r`. NOTES.md says that an expression's calls are made again for each `variables`, but not
  that this goes for every handle inside its value too.

### For the owner to decide

README.md or NOTES.md names each of these, or leaves it open. I saw each one, and it could hurt a user.

1. **The limit on work refuses short calls that would end.** An insertion sort of 200 reversed ints is
   `over_limit` after 0.06 s, though a thread finishes it in 0.17 s. So is `rows(3200)` above. The ticket
   gives no such limit.
2. **Calls in one expression don't see each other's assignments, and nothing warns of it.**
   `pair(next_id(), next_id())` gives `[1, 1]`, but a function that returns that same expression gives
   `[1, 2]`.
3. **A call's handle can disagree with the value that came with it.** With `let n = 1`, and `snap`
   returning `[n]`, `snap()` gives "[1]". Once another thread has added 1 to `n`, its handle lists 2. So
   a call is no way to keep a snapshot while hunting a race.
4. **A reply waits for the calls that were sent after it in the same write.** A `pause` that was followed
   by 60 `evaluate`s of an endless function was answered after 10 s.
5. **A finished thread's `value` is cut at 120 bytes, and has no handle.** A thread that returns
   `rows(40)` shows 12 rows and a bit, and the rest is gone. README.md gives that cut only for variables,
   and a thread is what it advises for a call that's over the limit on work.
6. **One thread can use up the session's handles.** After paging through a list of 16,384 lists under
   four expressions, `stack` for another thread is `over_limit`.

### What I tried

All of it was against the built server, over TCP.

- About 20,000 random scripts against an interpreter that I wrote for this, with every operator, calls
  with several arguments, comments, CRLF and lists that span lines. At 88,000 stops, by steps and
  breakpoints under `run` and a one-member `run_all`, the reason, lines and locals agreed, and an old
  handle was refused. So did the prints, results and evaluated calls. I didn't model races.
- Odd text and numbers, the deepest expressions, the longest line, extreme ids, frames and pages, null
  and unknown fields, and JSON nested 200,000 deep.
- Clients that stall in mid-line, idle for 70 s, split every line or read late, with and without a
  running thread. A newcomer and a shutdown during 400 endless `evaluate`s.
- 32 nearly full threads (360 MB), and a session that passes `STET_MEMORY`, which ended only that session.
- Twelve kinds of endless function in `evaluate`. Giving up took 0.08 to 0.6 s, where README.md says
  about 0.1 to 0.3. The slowest assigns to a field four records deep.

## 2027-01-07, again, of 59754cc

No new bug. The code hasn't changed since the review above, and its bug is still there: opening the rows
of `rows(1000)` took 26 s. I looked where it didn't: at races, slow readers, long runs and many sessions.

### For the owner to decide

I saw each of these. README.md or NOTES.md names it or leaves it open, and it could hurt a user. The
numbers go on from those above.

7. **A thread that prints in a loop can keep a `pause` from being answered for minutes.** Run this, read
   its events at a steady rate, and send `pause` after 3 s.

       fn main() {
         let i = 0
         while true {
           print "working on item " + str(i)
           i = i + 1
         }
       }

   The reply came at once for a client that read flat out, but after 6 s at 1,000 lines a second, 81 s
   at 100 and 137 s at 60. Some 6,000 to 8,000 lines came before it. At 20 lines a second the connection
   was reset after 136 s, with both calls unanswered, though the client never stopped reading. NOTES.md
   says that rules 4 and 6 hold while "the client reads". I don't count it as a bug, since the wait is
   for output that was already on its way, and the reset is the server library's timeout. But nothing
   warns a panel's authors that they have to read ahead of what they draw.
8. **The natural breakpoint for a lost update never stops.** Set one on line 5 with the condition
   `seen != total`, start `add(1000)` twice, and send `run_all`.

       let total = 0
       fn add(times) {
         while times > 0 {
           let seen = total
           total = seen + 1
           times = times - 1
         }
       }

   Both threads finish without a stop, and `total` is 1000. So thread 2 ran line 5 a thousand times with
   the condition true. A condition is checked only as a thread arrives, as NOTES.md says, and the other
   thread's turn comes between that and the statement.
9. **Beside another running thread, a step in a `run_all` may never be taken.** Thread 1 is in an empty
   `while true` with a breakpoint on it, and thread 3 loops forever under its own `run`. In 200 calls of
   `run_all` for threads 1 and 2, with thread 2 stepping over, thread 2 never left its function's header.
   With thread 3 stopped, it took 100 steps.
10. **The end of a long text can't be inspected.** A local that holds 200 `x`s and then `END` is cut at
    120 bytes. It has no handle, and an expression can't index or slice a text.
11. **`STET_MEMORY` can end a small session and spare the large one.** At 256M, one session held about
    205 MB in stopped threads. Another was reset with no message while its only thread built about 19 MB,
    and the first went on.
12. **A blank line ends the session, with all its threads and breakpoints.** So does a `load` whose
    source isn't UTF-8, though its `id` is plain to see.

### What I tried

All of it was against the built server, over TCP.

- 12,700 random scripts of racing threads, against a model of the protocol that I wrote for this. Each
  write mixed `run`, `run_all`, steps, `pause`, `pause_all`, `kill`, `load`, conditional breakpoints,
  `stack` and `variables`, with repeated ids and several groups open at once. Some 2.6 million replies
  and events agreed, in order, including handles into globals that other threads changed. I didn't
  compare the wording of messages.
- Rule 7, on 9,600 more scripts with 2, 5 or 32 threads. They were stopped 72,000 times, by breakpoints,
  steps, errors, their own end and about 300 pauses in real time, and evaluated calls were sent in
  between. The events and the globals were always those of an undisturbed run.
- Clients that read 10 to 5,000 lines a second while they pause or `load`, one that drips a line over
  two minutes, one that always has half a line pending, and 2,500 endless `evaluate`s in one write.
- Threads that build and drop values for 200 s, and loops that print gigabytes. Neither leaked memory.
  Of twelve shapes of value, the worst would take about 630 MB in 32 full threads (measured on 8).
- A full server, 500 busy sessions (a `pause` took 0.35 s), and 3,000 that hung up with a thread running.
- Lines at the limit, unclosed brackets 1,000 deep, scripts that look like HTTP, records with their
  fields in another order, and previews that are cut inside a character.
