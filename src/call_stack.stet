// Runs one thread's code, from each place where it could stop to the next.
import ./code { Function, Functions, Variable }
import ./evaluation { Operands }
import ./globals { Globals }
import ./operators { truth_of, with_part }
import ./value { ScriptError, Value }
import ./work { Meter }

const max_call_depth = 1000
const max_total_size = 200_000

// A call that's in progress.
pub type Frame {
  pub readonly function: Frozen<Function>,
  pub readonly line: Int,
  pub readonly locals: List<Value>,
  next: Size = 0,  // The position of the next instruction.
  operands: Operands = Operands.new(),
  callers_size: Int = 0,  // The size of the values that the frames below this one hold.
}

// The innermost call comes last.
pub type CallStack { pub readonly frames: List<Frame> }
  claim @frames.size > 0

// The places where a thread can stop: before a statement, or in a caller that a call has just
// returned to.
pub type Arrival = statement | back_in_caller

pub type Progress = arrived(Arrival) | finished(Value)

spec fn size_of(values: [Value]) -> Int {
  claim result >= 0

  values.sum(each => each.size())
}

spec fn Frame.running_total(self) -> Int {
  @callers_size + size_of(@locals) + size_of(@operands.values)
}

// Added up from the outermost call to the innermost, the thread's values stay within its limit.
spec fn CallStack.is_within_limit(self) -> Bool {
  @frames[0].callers_size == 0
    and (every at in 1..@frames.size {
      @frames[at].callers_size == @frames[at - 1].running_total()
    })
    and every frame in @frames { frame.running_total() <= 200_000 }
}

// The new stack is at its function's header, before the first statement.
pub fn CallStack.new(take function: Frozen<Function>, take arguments: List<Value>) -> CallStack {
  require arguments.size == function.parameter_count
  claim if succeeds { result.is_within_limit() }

  frame = Frame { line: function.line, function, locals: arguments }
  check_size(frame.total_size())
  CallStack { frames: [frame] }
}

pub fn CallStack.depth(self) -> Size { @frames.size }

pub fn CallStack.top(self) -> edit Frame { @frames[@frames.size - 1] }

// Runs to the next place where the thread could stop. That's never far, since every loop and every
// function begins with a statement. After a failure, the frames show where it happened.
pub fn CallStack.advance(
  edit self,
  functions: Functions,
  edit globals: Globals,
  edit printed: List<Text>,
) -> Progress fails ScriptError {
  claim terminates
  claim if (old self).is_within_limit() {
    @is_within_limit() or (succeeds and result is :finished(_))
  }

  // Threads share the metered code, since a second copy of it made them slower.
  var meter = Meter { is_on: false }
  @advance_metered(functions, edit globals, edit printed, edit meter)
}

// Does the same, and adds the work that it took to the meter, if that's on.
pub fn CallStack.advance_metered(
  edit self,
  functions: Functions,
  edit globals: Globals,
  edit printed: List<Text>,
  edit meter: Meter,
) -> Progress fails ScriptError {
  claim terminates
  claim if meter.is_on and succeeds { meter.work > old meter.work }

  // Even after an error, the thread keeps no more than its limit. One that finishes is dropped.
  claim if (old self).is_within_limit() {
    @is_within_limit() or (succeeds and result is :finished(_))
  }

  loop {
    invariant if (old self).is_within_limit() { @is_within_limit() }
    decreases if @top().is_at_statement() { 0 } else { 1 }

    {
      match @top().run(edit globals, edit printed, edit meter) {
        :statement => return :arrived(:statement)
        :call(name, arguments) => @enter(functions[name], arguments)
        :leave(returned) => {
          if @frames.size == 1 { return :finished(returned) }
          check_size(@top().callers_size + returned.size())
          @frames.truncate(@frames.size - 1)
          @top().operands.push(returned)
          return :arrived(:back_in_caller)
        }
      }
    } catch e {
      // Nothing will use what the statement had computed so far, which may be far over the limit.
      @top().operands = Operands.new()
      fail e
    }
  }
}

fn CallStack.enter(edit self, take function: Frozen<Function>, take arguments: List<Value>) {
  if @frames.size >= max_call_depth {
    fail ScriptError { message: "calls are nested more than {max_call_depth} deep" }
  }

  @top().free_spare_room()
  callers_size = @top().total_size()
  frame = Frame { line: function.line, function, locals: arguments, callers_size }
  check_size(frame.total_size())
  @frames.push(frame)
}

spec fn Frame.is_at_statement(self) -> Bool { @function.code.get(@next) is some(:statement(_, _)) }

// Why a frame can't go on by itself.
type Handover = statement | call(Text, List<Value>) | leave(Value)

fn Frame.run(
  edit self,
  edit globals: Globals,
  edit printed: List<Text>,
  edit meter: Meter,
) -> Handover {
  claim terminates
  claim if (old self).is_at_statement() and succeeds { result is :statement }
  claim if succeeds and result is :statement { @operands.values.is_empty() }
  claim if (old self).running_total() <= 200_000 { @callers_size + size_of(@locals) <= 200_000 }

  function = copy @function
  loop {
    invariant if (old self).running_total() <= 200_000 {
      @callers_size + size_of(@locals) <= 200_000
    }

    decreases if @is_at_statement() { 0 } else { 1 + max(function.code.size - @next, 0) }

    instruction = function.code[@next]
    if meter.is_on {
      meter.count(instruction, @operands.values, @locals, globals.values)
    }

    @next += 1
    match instruction {
      :compute(operation) => @next += @operands.apply(operation, @locals, globals.values)
      :call(name, argument_count) => return :call(name, @operands.pop_many(argument_count))
      :statement(line, local_count) => {
        if not @operands.values.is_empty() { panic("each statement uses up its operands") }
        @line = line
        @locals.truncate(local_count)
        return :statement
      }
      :declare => {
        initial = @operands.pop()
        check_size(@total_size() + initial.size())
        @locals.push(initial)
      }
      :store(variable, path_size) => @store(variable, path_size, edit globals)
      :discard => _ = @operands.pop()
      :jump(target) => @next = target
      :jump_unless(target) => if not truth_of(@operands.pop()) { @next = target }
      :print => printed.push(@operands.pop().printed())
      :raise => fail ScriptError { message: @operands.pop().printed() }
      :leave => return :leave(@operands.pop())
    }
  }
}

fn Frame.store(edit self, variable: Variable, path_size: Size, edit globals: Globals) {
  part = @operands.pop()
  path = @operands.pop_many(path_size)
  match variable {
    :global(slot) => globals.set(slot, with_part(globals.values[slot], path, part))
    :local(slot) => {
      changed = with_part(@locals[slot], path, part)
      check_size(@total_size() - @locals[slot].size() + changed.size())
      @locals[slot] = changed
    }
  }
}

// The limit on size counts only what a frame holds now, so a caller mustn't keep room for more.
fn Frame.free_spare_room(edit self) {
  @locals.shrink_to_fit()
  @operands.shrink_to_fit()
}

// The size of the values that this frame and those below it hold.
fn Frame.total_size(self) -> Int {
  @callers_size
    + @locals.sum(local => local.size())
    + @operands.values.sum(operand => operand.size())
}

fn check_size(total_size: Int) {
  if total_size > max_total_size {
    fail ScriptError { message: "the size of this thread's values is over {max_total_size}" }
  }
}
