// Measures what running code costs, without a clock. A unit of work takes about as long as a plain
// instruction. Counting statements wouldn't do, since one may take a million times another's time.
import ./code { Instruction, Operation }
import ./operators { select }
import ./value { Value }

// These come from timing each kind of instruction.
const work_per_call = 8
const work_per_item = 2
const work_per_field = 4
const bytes_per_work = 32
const locals_per_work = 4

// A thread may run forever, so `CallStack.advance` runs it with a meter that's off.
pub data Meter { is_on: Bool, work: Int = 0 }

// Counts an instruction that's about to run.
pub fn Meter.count(
  edit self,
  instruction: Instruction,
  operands: [Value],
  locals: [Value],
  globals: [Value],
) {
  @work += 1 + extra_work(instruction, operands, locals, globals)
}

fn extra_work(
  instruction: Instruction,
  operands: [Value],
  locals: [Value],
  globals: [Value],
) -> Size {
  // Checking a thread's size visits each value in its innermost call.
  size_check = (locals.size + operands.size) / locals_per_work
  match instruction {
    :compute(operation) => work_to_compute(operation, operands)
    :call(_, _) => work_per_call + size_check
    :declare => size_check
    :store(variable, path_size) => {
      path = operands[operands.size - 1 - path_size..operands.size - 1]
      match variable {
        :local(slot) => work_to_replace(locals[slot], path) + size_check
        :global(slot) => work_to_replace(globals[slot], path)
      }
    }
    :print | :raise => work_to_visit(operands[operands.size - 1])
    :statement(_, _) | :discard | :jump(_) | :jump_unless(_) | :leave => 0
  }
}

fn work_to_compute(operation: Operation, operands: [Value]) -> Size {
  top = operands.size - 1
  match operation {
    :binary(:add) => work_to_copy(operands[top - 1]) + work_to_copy(operands[top])
    :binary(:equal | :unequal) => min(operands[top - 1].size(), operands[top].size())
    :unary(:length) if operands[top] is :text(_) => work_to_copy(operands[top])
    :unary(:to_text) => work_to_visit(operands[top])
    :make_record(names) => work_per_field * names.size
    :make_list(count) => work_per_item * count
    :binary(_) | :unary(_) | :constant(_) | :load(_) | :select | :require_bool | :skip_if(_, _) => 0
  }
}

// A copy shares its parts with the original, so their own sizes don't matter.
fn work_to_copy(whole: Value) -> Size {
  match whole {
    :nil | :bool(_) | :int(_) => 0
    :text(text) => text.value.size / bytes_per_work
    :list(list) => work_per_item * list.items.size
    :record(record) => work_per_field * record.fields.size
  }
}

fn work_to_visit(whole: Value) -> Size { work_per_item * whole.size() }

// Replacing a part copies each list and record on the way to it.
fn work_to_replace(whole: Value, path: [Value]) -> Size {
  selector = path.first() else return 0
  part = select(whole, selector) catch _ { return 0 }  // The assignment is about to fail here.
  work_to_copy(whole) + work_to_replace(part, path[1..])
}
