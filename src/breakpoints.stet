// The lines where threads stop, and the conditions on them.
import ./client_expressions { Condition }
import ./compiler { Script }
import ./globals { Globals }
import ./operators { truth_of }
import ./refusal { Refusal }
import ./value { Value }

const max_breakpoints = 1000

// A line that has none for its condition stops every thread that reaches it.
pub type Breakpoints { conditions: Map<Int, Condition?> = Map() }

// A condition that can't be evaluated stops the thread too, or the mistake would go unseen.
pub type Verdict = no_breakpoint | false_condition | stop | broken_condition(message: Text)

pub spec fn Verdict.stops(self) -> Bool { self is :stop | :broken_condition(_) }

spec fn Breakpoints.differs_only_at(self, earlier: Breakpoints, line: Int) -> Bool {
  every other: Int {
    other == line or identical(@conditions.get(other), earlier.conditions.get(other))
  }
}

pub fn Breakpoints.new() -> Breakpoints { Breakpoints {} }

pub fn Breakpoints.is_empty(self) -> Bool { @conditions.is_empty() }

// Replaces any breakpoint that the line already has.
pub fn Breakpoints.set(edit self, script: Script, line: Int, condition: Text?) fails Refusal {
  claim if succeeds {
    @conditions.has(line) and (@conditions[line] is none) == (condition is none)
  }

  claim @differs_only_at(old self, line)

  function = script.function_with_statement(line)
    else fail Refusal { code: :no_statement, message: "no statement begins on line {line}" }
  if @conditions.size >= max_breakpoints and not @conditions.has(line) {
    fail Refusal {
      code: :over_limit,
      message: "a script has at most {max_breakpoints} breakpoints",
    }
  }

  @conditions[line] =
    condition.map(source => Condition.new(source, function.local_names(line), script.globals))
}

// Returns whether the line had a breakpoint.
pub fn Breakpoints.clear(edit self, line: Int) -> Bool {
  claim not @conditions.has(line) and @differs_only_at(old self, line)

  @conditions.swap_remove(line) is not none
}

// Decides for a thread that's about to run the statement on `line`.
pub fn Breakpoints.verdict(self, line: Int, locals: [Value], globals: Globals) -> Verdict {
  claim match @conditions.get(line) {
    none => result is :no_breakpoint
    some(none) => result is :stop
    some(some(condition)) => if condition.value(locals, globals) returns answer
        and answer is :bool(is_true) {
      if is_true { result is :stop } else { result is :false_condition }
    } else {
      result is :broken_condition(_)
    }
  }

  if not @conditions.has(line) { return :no_breakpoint }
  condition = @conditions[line] else return :stop
  is_met = truth_of(condition.value(locals, globals)) catch e {
    return :broken_condition(e.message)
  }

  if is_met { :stop } else { :false_condition }
}
