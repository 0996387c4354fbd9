# Reviews

## 2027-01-07, of a6d76a1

One bug, which is slowness. I saw no wrong answer, lost reply or panic.

### Bug: opening the rows of a list that an evaluated call returned takes minutes

Load this, start `keep` with the argument `3000`, and run it to its `fail`.

    fn rows(k) {
      let l = []
      while len(l) < k {
        l = l + [{id: len(l)}]
      }
      return l
    }
    fn keep(k) {
      let r = rows(k)
      fail "x"
    }

In that thread, evaluate `rows(3000)`. List its handle in three pages of 1,000, and then send
`variables` for each row's handle, as a panel's "expand all" would. Nothing else is running.

- **Right:** a few seconds. The `evaluate` took 0.3 s, the ticket says that its handle is "like that of
  any other evaluated expression", and the same calls for `r`, an equal list, took 2 s in all.
- **Seen:** 780 s, or about 0.26 s for each record of one field. With 1,000 rows it was 33 s, against
  0.4 s for `r`. NOTES.md says that an expression's calls are made again for each `variables`, but not
  that this goes for every handle inside its value too.

### For the owner to decide

README.md or NOTES.md names each of these, or leaves it open. I saw each one, and it could hurt a user.

1. **The limit on work refuses short calls that would end.** An insertion sort of 200 reversed ints is
   `over_limit` after 0.06 s, though a thread finishes it in 0.17 s. So is `rows(3200)` above. The ticket
   gives no such limit.
2. **Calls in one expression don't see each other's assignments, and nothing warns of it.**
   `pair(next_id(), next_id())` gives `[1, 1]`, but a function that returns that same expression gives
   `[1, 2]`.
3. **A call's handle can disagree with the value that came with it.** With `let n = 1`, and `snap`
   returning `[n]`, `snap()` gives "[1]". Once another thread has added 1 to `n`, its handle lists 2. So
   a call is no way to keep a snapshot while hunting a race.
4. **A reply waits for the calls that were sent after it in the same write.** A `pause` that was followed
   by 60 `evaluate`s of an endless function was answered after 10 s.
5. **A finished thread's `value` is cut at 120 bytes, and has no handle.** A thread that returns
   `rows(40)` shows 12 rows and a bit, and the rest is gone. README.md gives that cut only for variables,
   and a thread is what it advises for a call that's over the limit on work.
6. **One thread can use up the session's handles.** After paging through a list of 16,384 lists under
   four expressions, `stack` for another thread is `over_limit`.

### What I tried

All of it was against the built server, over TCP.

- About 20,000 random scripts against an interpreter that I wrote for this, with every operator, calls
  with several arguments, comments, CRLF and lists that span lines. At 88,000 stops, by steps and
  breakpoints under `run` and a one-member `run_all`, the reason, lines and locals agreed, and an old
  handle was refused. So did the prints, results and evaluated calls. I didn't model races.
- Odd text and numbers, the deepest expressions, the longest line, extreme ids, frames and pages, null
  and unknown fields, and JSON nested 200,000 deep.
- Clients that stall in mid-line, idle for 70 s, split every line or read late, with and without a
  running thread. A newcomer and a shutdown during 400 endless `evaluate`s.
- 32 nearly full threads (360 MB), and a session that passes `STET_MEMORY`, which ended only that session.
- Twelve kinds of endless function in `evaluate`. Giving up took 0.08 to 0.6 s, where README.md says
  about 0.1 to 0.3. The slowest assigns to a field four records deep.
