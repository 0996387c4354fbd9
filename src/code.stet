// Compiled code, for a machine that keeps its operands on a stack.
import ./operators { Binary, Unary }
import ./value { Value }

// A variable's position among a call's locals, or among the globals.
pub type Variable = local(Size) | global(Size)

// The variables that some point in a script can name.
pub type Scope = Map<Text, Variable>

// The instructions that change nothing but the operands. A condition, a `start`'s argument and a
// global's first value are made of these alone.
pub type Operation =
  | constant(Value)
  | load(Variable)
  | unary(Unary)
  | binary(Binary)
  | select
  | make_list(count: Size)
  | make_record(names: List<Text>)
  | require_bool
  | skip_if(flag: Bool, count: Size)  // Skips ahead if the top operand is `flag`, or else drops it.

pub type Instruction =
  | compute(Operation)
  | call(function: Text, argument_count: Size)
  | statement(line: Int, local_count: Size)  // Begins one, and drops locals that are out of scope.
  | declare
  | store(variable: Variable, path_size: Size)
  | discard
  | jump(target: Size)
  | jump_unless(target: Size)
  | print
  | raise
  | leave

// A line holds at most one statement, so lines are enough to say where a local is in scope.
pub data Local { name: Text, first_line: Int, last_line: Int }

pub data Function {
  name: Text,
  line: Int,
  parameter_count: Size,
  locals: List<Local>,
  code: List<Instruction>,
}
  // A function begins with a statement, and so does each loop. That's what brings a turn to an end.
  where code.first() is some(:statement(_, _)) and every at, instruction in code {
    if instruction is :jump(target) | :jump_unless(target) {
      target > at or code[target] is :statement(_, _)
    }
  }

pub type Functions = Map<Text, Frozen<Function>>

// The locals that are in scope at a line, in the order of their slots.
pub fn Function.local_names(self, line: Int) -> List<Text> {
  @locals.filter(local => local.first_line <= line <= local.last_line).map(local => local.name)
}

// The lines that can have a breakpoint, in order.
pub fn Function.statement_lines(self) -> List<Int> {
  @code.filter_map(instruction => if instruction is :statement(line, _) { line } else { none })
}

// Says what's wrong with a call that has this many arguments, if anything is.
pub fn Function.argument_mismatch(self, argument_count: Size) -> Text? {
  if argument_count == @parameter_count { return none }
  "{@name} takes {@parameter_count.with_noun("argument", "arguments")}"
}

// Says what's wrong with an instruction, if it's a call that no function can take.
pub fn call_mistake(instruction: Instruction, functions: Functions) -> Text? {
  :call(name, argument_count) = instruction else return none
  callee = functions.get(name) else return "unknown function {name}"
  callee.argument_mismatch(argument_count)
}
