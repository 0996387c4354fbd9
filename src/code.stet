// Compiled code, for a machine that keeps its operands on a stack.
import ./operators { Binary, Unary }
import ./value { Value }

// A variable's position among a call's locals, or among the globals.
pub type Variable = local(Size) | global(Size)

// The variables that some point in a script can name.
pub type Scope = Map<Text, Variable>

// The instructions that change nothing but the operands. Whatever the debugger evaluates is made of
// these alone.
pub type Operation =
  | constant(Value)
  | load(Variable)
  | unary(Unary)
  | binary(Binary)
  | select
  | make_list(count: Size)
  | make_record(names: List<Text>)
  | require_bool
  | skip_if(flag: Bool, count: Size)  // Skips ahead if the top operand is `flag`, or else drops it.

pub type Instruction = compute(Operation) | call(function: Text, argument_count: Size)
