// Runs the operations that only read variables. Scripts and the debugger both use it, so an
// expression means the same to each.
import ./code { Operation }
import ./operators { select, truth_of }
import ./value { ScriptError, Value, list_of, record_of }

pub type Operands { pub readonly values: List<Value> = [] }

pub fn Operands.new() -> Operands { Operands {} }

pub fn Operands.push(edit self, take operand: Value) { @values.push(operand) }

pub fn Operands.pop(edit self) -> Value {
  @values.pop() else panic("compiled code pops only what it pushed")
}

// Returns the top `count` operands in the order that they were pushed.
pub fn Operands.pop_many(edit self, count: Size) -> List<Value> {
  @values.split_off(@values.size - count)
}

pub fn Operands.shrink_to_fit(edit self) { @values.shrink_to_fit() }

// Returns how many of the instructions after this one to skip.
pub fn Operands.apply(edit self, operation: Operation, locals: [Value], globals: [Value]) -> Size {
  result: Value = match operation {
    :constant(constant) => constant
    :load(:local(slot)) => locals[slot]
    :load(:global(slot)) => globals[slot]
    :unary(operator) => operator.apply(@pop())
    :binary(operator) => {
      right = @pop()
      operator.apply(@pop(), right)
    }
    :select => {
      selector = @pop()
      select(@pop(), selector)
    }
    :make_list(count) => list_of(@pop_many(count))
    :make_record(names) => {
      var fields = Map<Text, Value>()
      for index, field in @pop_many(names.size) { fields[names[index]] = field }
      record_of(fields)
    }
    :require_bool => :bool(truth_of(@pop()))
    :skip_if(flag, count) => {
      if truth_of(@pop()) != flag { return 0 }
      @push(:bool(flag))
      return count
    }
  }

  @push(result)
  0
}

pub fn run_without_calls(expression: [Operation], locals: [Value], globals: [Value]) -> Value
    fails ScriptError {
  var operands = Operands {}, at = 0
  while at < expression.size { at += 1 + operands.apply(expression[at], locals, globals) }
  operands.pop()
}
