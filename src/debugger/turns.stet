// Decides whose turn it is, and takes it.
part of debugger

pub fn Debugger.is_busy(self) -> Bool {
  claim result == any id: ThreadId { @is_running(id) }

  @next_to_run() is not none
}

// Takes the next running thread to the next place where it could stop, unless a breakpoint stops it
// where it is. Threads take turns in the order of their ids, so the clock has no say in how they
// interleave.
pub fn Debugger.take_turn(edit self) {
  // No script can keep its turn, whatever its loops, its calls or its breakpoints' conditions do.
  claim terminates

  // A stopped thread's calls and locals stay just as they are while the others run.
  claim every id: ThreadId {
    if (old self).is_stopped(id) { identical(@threads.get(id), (old @threads).get(id)) }
  }

  // No thread begins a statement whose condition has come true since it arrived.
  claim before Thread.advance(moved, _, _, _, _) {
    not moved.must_stop_first(old @breakpoints, old @script.globals)
  }

  // It stops there instead. That changes no value, and it's still first in the queue.
  claim every id: ThreadId {
    if (old self).is_caught(id) {
      @reason_of(id) == :breakpoint
        and not @threads[id].needs_second_check
        and @only_holds_beside(old self, id)
        and @has_same_values(old self)
        and @last_to_run == old @last_to_run
    }
  }

  // Otherwise each running thread has this turn, or moves up the queue, or is held with the one
  // that had it.
  spec is_move = not any id: ThreadId { (old self).is_caught(id) }
  claim every id: ThreadId {
    if is_move and (old self).is_running(id) and id != @last_to_run {
      (@is_running(id) and @place_in_queue(id) < (old self).place_in_queue(id))
        or (@has_held(old self, id, (old self).run_of(@last_to_run))
          and not @is_running(@last_to_run))
    }
  }

  claim every id: ThreadId {
    if is_move and (old self).is_running(id) {
      any Thread.advance(moved) returned _ { moved.id == @last_to_run }
    }
  }

  id = @next_to_run() else return

  // Such a stop isn't the thread's move, or a breakpoint could change a race.
  if not @check_again(id) { @advance(id) }
}

fn Debugger.advance(edit self, id: ThreadId) {
  proved require @is_first_in_queue(id)
  claim terminates
  claim @last_to_run == id and @only_holds_beside(old self, id)
  claim every other: ThreadId {
    if (old self).is_running(other) and other != id {
      (@is_running(other) and @place_in_queue(other) < (old self).place_in_queue(other))
        or (@has_held(old self, other, (old self).run_of(id)) and not @is_running(id))
    }
  }

  @last_to_run = id

  // This thread has gone from the front of the queue to the back.
  prove every other: ThreadId {
    if @is_running(other) and other != id {
      @place_in_queue(other) < (old self).place_in_queue(other)
    }
  }

  edit current = @threads[id]
  run = current.current_run()
  var printed = List<Text>()
  current.advance(@script.functions, @breakpoints, edit @script.globals, edit printed)
  is_running = current.state is :running(_)
  for text in take printed { @notices.push(:output(id, text)) }

  // Saying how this thread's move has left things keeps the search for Debugger's claims short.
  prove @differs_only_in(old self, id) and run == (old self).run_of(id)
  prove if is_running { @run_of(id) == run } else { @run_of(id) is none }
  prove @reason_of(id) != :held
  prove if @is_stopped(id) and run?.step is none { @reason_of(id) is some(:breakpoint | :error) }

  if not is_running { _ = @hold_others_and_report(id, run) }

  // A turn moves no other thread. Saying so keeps the search for the claims above short.
  prove @only_holds_beside(old self, id)
}

// Returns whether the thread has stopped for its breakpoint.
fn Debugger.check_again(edit self, id: ThreadId) -> Bool {
  proved require @is_running(id)
  claim result == (old @threads)[id].must_stop_first(old @breakpoints, old @script.globals)
  claim if not result { identical(self, old self) }
  claim if result {
    @reason_of(id) == :breakpoint and not @threads[id].needs_second_check
  }

  claim @only_holds_beside(old self, id)

  // This runs on every turn, and finding the thread takes a good part of one.
  if @breakpoints.is_empty() { return false }

  run = @threads[id].current_run()
  if not @threads[id].check_again(@breakpoints, @script.globals) { return false }
  _ = @hold_others_and_report(id, run)
  true
}

fn Debugger.next_to_run(self) -> ThreadId? {
  claim if result is some(next) { @is_running(next) }
  claim every id: ThreadId {
    if @is_running(id) {
      result is some(next) and not is_ahead(id, next, @last_to_run)
    }
  }

  var first: ThreadId? = none
  for id, candidate in @threads {
    invariant if first is some(found) { @is_running(found) and found <= @last_to_run }
    invariant if first is some(found) {
      every left: ThreadId {
        if _rest.has(left) { found < left }
      }
    }

    invariant every passed: ThreadId {
      if @is_running(passed) and not _rest.has(passed) {
        passed <= @last_to_run and first is some(found) and found <= passed
      }
    }

    if candidate.state is not :running(_) { continue }
    if id > @last_to_run { return id }
    if first is none { first = id }
  }

  first
}
