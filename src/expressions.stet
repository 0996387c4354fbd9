// Compiles expressions.
import ./code { Functions, Instruction, Operation, Scope, Variable, call_mistake }
import ./operators { Binary, Unary }
import ./tokens { CompileError, Tokens }
import ./value { Value, text_of }

// Compiles in one pass, adding to `code` as it reads `tokens`.
pub data Emitter { tokens: Tokens, scope: Scope, code: List<Instruction> = [] }

// Adds code that leaves the value of the next expression on top of the operands.
pub fn Emitter.expression(edit self) {
  // allow(may-not-terminate): each level reads a token, and a statement's tokens are limited
  @logical("or")
}

// Compiles the next expression by itself. It can't call a script's function, which might change a
// global or never return.
pub fn Emitter.expression_without_calls(edit self) -> List<Operation> {
  start = @code.size
  @expression()
  @code.split_off(start).map(instruction => {
    :compute(operation) =
      instruction else fail @tokens.error("a script's function can't be called here")
    operation
  })
}

pub fn Emitter.variable(self, name: Str) -> Variable {
  @scope.get(name) else fail @tokens.error("unknown variable {name}")
}

// Compiles `[index]` or `.name` if one comes next, leaving just the selector on the operands.
pub fn Emitter.selector(edit self) -> Bool {
  if @tokens.eat(".") {
    @text(@tokens.expect_name())
  } else if @tokens.eat("[") {
    @enclosed("]")
  } else {
    return false
  }

  true
}

// Compiles a call, after its opening parenthesis.
pub fn Emitter.call(edit self, take function: Text) {
  var argument_count: Size = 0
  while @has_item(argument_count, ")") {
    @expression()
    argument_count += 1
  }

  @code.push(:call(function, argument_count))
}

// Moves to the next item between commas, after `count` of them, or else past `closer`.
pub fn Emitter.has_item(edit self, count: Int, closer: Str) -> Bool {
  @tokens.skip_line_ends()
  may_continue = count == 0 or @tokens.eat(",")
  @tokens.skip_line_ends()
  if @tokens.eat(closer) { return false }
  if not may_continue { fail @tokens.error("expected , or {closer}") }
  true
}

fn Emitter.emit(edit self, take operation: Operation) { @code.push(:compute(operation)) }

// Compiles a run of `or`s, or of `and`s, each of which skips its right side when it can.
fn Emitter.logical(edit self, keyword: Str) {
  is_or = keyword == "or"
  if is_or { @logical("and") } else { @inversion() }
  while @tokens.eat(keyword) {
    skip = @code.size
    @emit(:skip_if(is_or, 0))
    if is_or { @logical("and") } else { @inversion() }
    @emit(:require_bool)
    @code[skip] = :compute(:skip_if(is_or, @code.size - skip - 1))
  }
}

fn Emitter.inversion(edit self) {
  if not @tokens.eat("not") { return @binary(0) }
  @inversion()
  @emit(:unary(:invert))
}

// Compiles operands for as long as they're joined by operators with a precedence above `floor`.
fn Emitter.binary(edit self, floor: Int) {
  @operand()
  while @next_operator() is some(operator) and operator.precedence > floor {
    @tokens.advance()
    @binary(operator.precedence)
    @emit(:binary(operator))
  }
}

fn Emitter.next_operator(self) -> Binary? {
  Binary.all.first_where(operator => @tokens.is_at(operator.symbol))
}

fn Emitter.operand(edit self) {
  if @tokens.eat("-") {
    @operand()
    return @emit(:unary(:negate))
  }

  @primary()
  while @selector() { @emit(:select) }
}

fn Emitter.primary(edit self) {
  token = copy @tokens.peek()
  missing = @tokens.error("expected a value")
  if token is :line_end | :end { fail missing }
  @tokens.advance()
  match token {
    :number(number) => @emit(:constant(:int(number)))
    :text(text) => @text(text)
    :name(name) => if @tokens.eat("(") { @call(name) } else { @emit(:load(@variable(name))) }
    :symbol("nil") => @emit(:constant(:nil))
    :symbol("true") => @emit(:constant(:bool(true)))
    :symbol("false") => @emit(:constant(:bool(false)))
    :symbol("len") => @built_in(:length)
    :symbol("str") => @built_in(:to_text)
    :symbol("(") => @enclosed(")")
    :symbol("[") => @list()
    :symbol("\{") => @record()
    else => fail missing
  }
}

fn Emitter.text(edit self, text: Str) {
  constant = text_of(text) catch e { fail @tokens.error(e.message) }
  @emit(:constant(constant))
}

fn Emitter.enclosed(edit self, closer: Str) {
  @tokens.skip_line_ends()
  @expression()
  @tokens.skip_line_ends()
  @tokens.expect_symbol(closer)
}

fn Emitter.built_in(edit self, function: Unary) {
  @tokens.expect_symbol("(")
  @enclosed(")")
  @emit(:unary(function))
}

fn Emitter.list(edit self) {
  var count: Size = 0
  while @has_item(count, "]") {
    @expression()
    count += 1
  }

  @emit(:make_list(count))
}

fn Emitter.record(edit self) {
  var names = List<Text>()
  while @has_item(names.size, "}") {
    name = @tokens.expect_name()
    if names.has(name) { fail @tokens.error("the field {name} is given twice") }
    names.push(name)
    @tokens.expect_symbol(":")
    @expression()
  }

  @emit(:make_record(names))
}

// Compiles a text that holds one expression and nothing else, such as a breakpoint's condition.
pub fn compile_without_calls(source: Str, take scope: Scope) -> List<Operation> fails CompileError {
  var emitter = Emitter { tokens: Tokens.new(source), scope }
  operations = emitter.expression_without_calls()
  emitter.expect_end()
  operations
}

// The same for an expression that may call these functions.
pub fn compile_with_calls(source: Str, take scope: Scope, functions: Functions) -> List<Instruction>
    fails CompileError {
  var emitter = Emitter { tokens: Tokens.new(source), scope }
  emitter.expression()
  emitter.expect_end()
  for instruction in emitter.code {
    if call_mistake(instruction, functions) is some(message) { fail emitter.tokens.error(message) }
  }

  take emitter.code
}

fn Emitter.expect_end(edit self) {
  @tokens.skip_line_ends()
  if @tokens.peek() is not :end { fail @tokens.error("expected only one expression") }
}
