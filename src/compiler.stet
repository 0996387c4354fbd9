// Compiles a script: its globals, its functions and their statements.
import ./code { Function, Functions, Instruction, Local, call_mistake }
import ./evaluation { run_without_calls }
import ./expressions { Emitter }
import ./globals { Globals }
import ./tokens { CompileError, Tokens }
import ./value { ScriptError }

const max_block_depth = 32

pub data Script { functions: Functions = Map(), globals: Globals = Globals.new() }

pub fn Script.function_with_statement(self, line: Int) -> Frozen<Function>? {
  @functions.values().first_where(function => function.statement_lines().has(line))
}

// The jumps that `break` adds are given their target once the loop's end is known.
data Loop { start: Size, breaks: List<Size> = [] }

// The fields after `script` are about the function that's being compiled.
type Compiler {
  emitter: Emitter,
  script: Script = Script {},
  locals: List<Local> = [],
  locals_in_scope: List<Size> = [],  // For each slot, its position in `locals`.
  loops: List<Loop> = [],
}

pub fn compile(source: Str) -> Script fails CompileError {
  var compiler = Compiler { emitter: Emitter { tokens: Tokens.new(source), scope: Map() } }
  compiler.declarations()
  for _, function in compiler.script.functions {
    check_calls(function.value, compiler.script.functions)
  }

  take compiler.script
}

// This comes last, since a function may call one that's declared below it.
fn check_calls(caller: Function, functions: Functions) {
  var line = caller.line
  for instruction in caller.code {
    if instruction is :statement(statement_line, _) { line = statement_line }
    if call_mistake(instruction, functions) is some(message) { fail CompileError { line, message } }
  }
}

fn Compiler.tokens(self) -> edit Tokens { @emitter.tokens }

fn Compiler.emit(edit self, take instruction: Instruction) { @emitter.code.push(instruction) }

fn Compiler.declarations(edit self) {
  @tokens().skip_line_ends()
  while @tokens().peek() is not :end {
    if @tokens().eat("let") {
      @global()
    } else if @tokens().eat("fn") {
      @function()
    } else {
      fail @tokens().error("expected let or fn")
    }

    @tokens().expect_line_end()
  }
}

fn Compiler.global(edit self) {
  line = @tokens().line()
  name = @new_name()
  @tokens().expect_symbol("=")

  // Working on other globals, which may be large, could make a short script slow to load.
  expression = @emitter.expression_without_calls()
  if expression.any(operation => operation is :load(_)) {
    fail CompileError { line, message: "a global's first value can't use a variable" }
  }

  @emitter.scope[name] = :global(@script.globals.names.size)
  @script.globals.declare(name, run_without_calls(expression, [], [])) catch ScriptError(e) {
    fail CompileError { line, message: e.message }
  }
}

fn Compiler.function(edit self) {
  line = @tokens().line()
  name = @tokens().expect_name()
  if @script.functions.has(name) { fail @tokens().error("{name} is already declared") }
  @tokens().expect_symbol("(")
  while @emitter.has_item(@locals.size, ")") { @declare_local(@new_name(), line) }
  parameter_count = @locals.size
  @statements(1)

  // The closing brace is a statement that returns nil, so the last locals can be seen there.
  last_line = @tokens().line()
  @begin_statement()
  @emit(:compute(:constant(:nil)))
  @emit(:leave)
  @tokens().expect_symbol("}")
  @end_scope(0, last_line)
  locals = replace(edit @locals, [])
  code = replace(edit @emitter.code, [])
  @script.functions[name] = Frozen.of(Function { name, line, parameter_count, locals, code })
}

fn Compiler.new_name(edit self) -> Text {
  name = @tokens().expect_name()
  if @emitter.scope.has(name) { fail @tokens().error("{name} is already declared") }
  name
}

fn Compiler.declare_local(edit self, name: Str, first_line: Int) {
  @emitter.scope[name] = :local(@locals_in_scope.size)
  @locals_in_scope.push(@locals.size)
  @locals.push(Local { name, first_line, last_line: first_line })
}

// Ends the scope of every local but the first `kept_count`.
fn Compiler.end_scope(edit self, kept_count: Size, last_line: Int) {
  for position in @locals_in_scope.split_off(kept_count) {
    @locals[position].last_line = last_line
    @emitter.scope.swap_remove(@locals[position].name)
  }
}

// Compiles from an opening brace up to its closing one, which is left for the caller.
fn Compiler.statements(edit self, depth: Int) {
  if depth > max_block_depth {
    fail @tokens().error("blocks are nested more than {max_block_depth} deep")
  }

  @tokens().expect_symbol("\{")
  @tokens().expect_line_end()
  while not @tokens().is_at("}") {
    // allow(may-not-terminate): each block is one deeper, and the depth is limited above
    @statement(depth)
    @tokens().expect_line_end()
  }
}

fn Compiler.block(edit self, depth: Int) {
  outer_count = @locals_in_scope.size
  @statements(depth)
  @end_scope(outer_count, @tokens().line() - 1)
  @tokens().expect_symbol("}")
}

fn Compiler.begin_statement(edit self) {
  @emit(:statement(@tokens().line(), @locals_in_scope.size))
}

fn Compiler.statement(edit self, depth: Int) {
  start = @emitter.code.size
  line = @tokens().line()
  @begin_statement()
  first = copy @tokens().peek()
  if first is :end { fail @tokens().error("expected }") }
  @tokens().advance()
  match first {
    :name(name) => @call_or_assignment(name)
    :symbol("let") => {
      name = @new_name()
      @tokens().expect_symbol("=")
      @expression_then(:declare)
      @declare_local(name, line + 1)
    }
    :symbol("if") => @conditional(depth)
    :symbol("while") => @while_loop(start, depth)
    :symbol("break") => {
      jump = @jump_later(:jump(0))
      @innermost_loop().breaks.push(jump)
    }
    :symbol("continue") => {
      target = @innermost_loop().start
      @emit(:jump(target))
    }
    :symbol("return") if @tokens().peek() is :line_end => {
      @emit(:compute(:constant(:nil)))
      @emit(:leave)
    }
    :symbol("return") => @expression_then(:leave)
    :symbol("print") => @expression_then(:print)
    :symbol("fail") => @expression_then(:raise)
    else => fail CompileError { line, message: "expected a statement" }
  }
}

fn Compiler.expression_then(edit self, take instruction: Instruction) {
  @emitter.expression()
  @emit(instruction)
}

fn Compiler.call_or_assignment(edit self, name: Str) {
  if @tokens().eat("(") {
    @emitter.call(name)
    return @emit(:discard)
  }

  variable = @emitter.variable(name)
  var path_size: Size = 0
  while @emitter.selector() { path_size += 1 }
  @tokens().expect_symbol("=")
  @expression_then(:store(variable, path_size))
}

fn Compiler.conditional(edit self, depth: Int) {
  var exits = List<Size>()
  loop {
    @emitter.expression()
    skip = @jump_later(:jump_unless(0))
    @block(depth + 1)
    exits.push(@jump_later(:jump(0)))
    @land(skip)
    if not @tokens().eat("else") { break }
    if not @tokens().eat("if") {
      @block(depth + 1)
      break
    }

    @begin_statement()
  }

  for exit in exits { @land(exit) }
}

fn Compiler.while_loop(edit self, start: Size, depth: Int) {
  @emitter.expression()
  exit = @jump_later(:jump_unless(0))
  @loops.push(Loop { start })
  @block(depth + 1)
  @emit(:jump(start))
  @land(exit)
  finished = @loops.pop() else panic("the loop was pushed above")
  for jump in finished.breaks { @land(jump) }
}

fn Compiler.innermost_loop(edit self) -> edit Loop fails CompileError {
  if @loops.is_empty() { fail @tokens().error("this isn't inside a loop") }
  @loops[@loops.size - 1]
}

// Adds a jump whose target `land` will fill in, and returns its position.
fn Compiler.jump_later(edit self, take jump: Instruction) -> Size {
  @emit(jump)
  @emitter.code.size - 1
}

// Points the jump at `position` to the instruction that's added next.
fn Compiler.land(edit self, position: Size) {
  edit code = @emitter.code
  code[position] = if code[position] is :jump(_) {
    :jump(code.size)
  } else {
    :jump_unless(code.size)
  }
}
