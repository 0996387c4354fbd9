// Runs the expression of an `evaluate`, whose calls each run alone and leave nothing behind.
import ./call_stack { CallStack }
import ./code { Instruction }
import ./compiler { Script }
import ./evaluation { Operands }
import ./refusal { Refusal }
import ./value { Value }
import ./work { Meter }

// For all of an expression's calls together. A function may never return, and everything else
// waits.
const max_work = 10_000_000

pub fn run_with_calls(code: [Instruction], locals: [Value], script: Script) -> Value {
  // Whatever the functions do, there's an answer.
  claim terminates

  var operands = Operands.new(), meter = Meter { is_on: true }, at = 0
  while at < code.size {
    match code[at] {
      :compute(operation) => at += operands.apply(operation, locals, script.globals.values)
      :call(name, argument_count) => {
        arguments = operands.pop_many(argument_count)
        operands.push(run_alone(script, name, arguments, edit meter))
      }
      else => panic("an expression only computes and calls")
    }

    at += 1
  }

  operands.pop()
}

// Runs a function as a new thread would, but on a copy of the globals, and drops what it prints.
fn run_alone(script: Script, name: Str, take arguments: List<Value>, edit meter: Meter) -> Value {
  proved require meter.is_on

  // It gives up only at the limit, and begins no turn after that.
  claim if fails Refusal(_) { meter.work >= 10_000_000 }
  claim before CallStack.advance_metered(_, _, _, _, so_far) { so_far.work < 10_000_000 }

  var stack = CallStack.new(script.functions[name], arguments), globals = copy script.globals
  meter.work += globals.values.size  // For the copy.
  while meter.work < max_work {
    decreases max_work - meter.work

    var printed = List<Text>()
    progress = stack.advance_metered(script.functions, edit globals, edit printed, edit meter)
    if progress is :finished(returned) { return returned }
  }

  fail Refusal {
    code: :over_limit,
    message: "this expression's calls take over {max_work} units of work, so run {name} in a thread",
  }
}
