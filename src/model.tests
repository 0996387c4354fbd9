// Random scripts, and a plain interpreter that lists everywhere that they go. It walks a tree and
// shares no code with the compiler or the debugger.
import random

// Every function has one parameter, n, and passes n - 1 to those that it calls.
type Term = number(Int) | variable(Text) | sum(Term, Term) | call(function: Int)
type Condition = less(Term, Term) | both(Condition, Condition) | either(Condition, Condition)

type Action =
  | declare(Text, Term)
  | assign(Text, Term)
  | print(Term)
  | leave(Term)
  | branch(Condition, List<Statement>, List<Statement>)
  | repeat(Condition, List<Statement>)
  | exit_loop
  | restart_loop

data Statement { line: Int, action: Action }

const function_count = 3

// A script with one global, g, and the functions f0 to f2.
pub type Sample {
  rng: random.Rng,
  lines: List<Text> = ["let g = 0"],
  bodies: List<List<Statement>> = [],
}

pub fn Sample.new(seed: u32) -> Sample {
  var sample = Sample { rng: random.new(seed) }
  for index in 0..function_count { sample.add_function(index) }
  sample
}

pub fn Sample.source(self) -> Text { @lines.join("\n") }

fn Term.text(self) -> Text {
  match self {
    :number(number) => "{number}"
    :variable(name) => name
    :sum(a, b) => "({a.text()} + {b.text()}) % 7"
    :call(function) => "f{function}(n - 1)"
  }
}

fn Condition.text(self) -> Text {
  match self {
    :less(a, b) => "{a.text()} < {b.text()}"
    :both(a, b) => "({a.text()} and {b.text()})"
    :either(a, b) => "({a.text()} or {b.text()})"
  }
}

fn Sample.add_line(edit self, text: Str) -> Int {
  @lines.push(text)
  @lines.size
}

fn Sample.simple(edit self, text: Str, take action: Action) -> Statement {
  Statement { line: @add_line(text), action }
}

fn Sample.add_function(edit self, index: Int) {
  _ = @add_line("fn f{index}(n) \{")
  line = @add_line("if n < 1 \{")
  base_case = @simple("return 1", :leave(:number(1)))
  _ = @add_line("}")
  guard = Statement { line, action: :branch(:less(:variable("n"), :number(1)), [base_case], []) }
  var statements = @block(["g"], 0, false)
  result = @term(["g"])
  statements.push(@simple("return {result.text()}", :leave(result)))
  _ = @add_line("}")
  @bodies.push([guard] + statements)
}

fn Sample.term(edit self, names: [Text]) -> Term {
  match @rng.below(7) {
    0 => :number(@rng.below(7))
    1 => :call(@rng.below(function_count))
    2 | 3 => :sum(@term(names), @term(names))
    else => :variable(names[@rng.below(names.size)])
  }
}

fn Sample.condition(edit self, names: [Text]) -> Condition {
  match @rng.below(6) {
    0 => :both(@condition(names), @condition(names))
    1 => :either(@condition(names), @condition(names))
    else => :less(@term(names), @term(names))
  }
}

fn Sample.block(
  edit self,
  take outer: List<Text>,
  depth: Int,
  is_in_loop: Bool,
) -> List<Statement> {
  var names = outer, statements = List<Statement>()
  for _ in 0..@rng.below(5) {
    term = @term(names)
    new_name = "v{@lines.size}"
    match @rng.below(10) {
      0 | 1 => {
        statements.push(@simple("let {new_name} = {term.text()}", :declare(new_name, term)))
        names.push(new_name)
      }
      2 | 3 => {
        name = names[@rng.below(names.size)]
        statements.push(@simple("{name} = {term.text()}", :assign(name, term)))
      }
      4 | 5 if depth < 2 => statements.push(@branch(names, depth, is_in_loop))
      6 if depth < 2 => statements += @counted_loop(new_name, names, depth)
      7 if is_in_loop => statements.push(@simple("break", :exit_loop))
      8 if is_in_loop => statements.push(@simple("continue", :restart_loop))
      9 if depth > 0 => statements.push(@simple("return {term.text()}", :leave(term)))
      else => statements.push(@simple("print {term.text()}", :print(term)))
    }
  }

  statements
}

fn Sample.branch(
  edit self,
  names: [Text],
  depth: Int,
  is_in_loop: Bool,
  start: Str = "if",
) -> Statement {
  condition = @condition(names)
  line = @add_line("{start} {condition.text()} \{")
  then = @block(names, depth + 1, is_in_loop)
  if @rng.below(3) == 0 {
    chained = @branch(names, depth, is_in_loop, "} else if")
    return Statement { line, action: :branch(condition, then, [chained]) }
  }

  _ = @add_line("} else \{")
  otherwise = @block(names, depth + 1, is_in_loop)
  _ = @add_line("}")
  Statement { line, action: :branch(condition, then, otherwise) }
}

fn Sample.counted_loop(edit self, counter: Str, names: [Text], depth: Int) -> List<Statement> {
  start = @simple("let {counter} = 0", :declare(counter, :number(0)))
  condition = Condition.less(:variable(counter), :number(2))
  line = @add_line("while {condition.text()} \{")
  next = Term.sum(:variable(counter), :number(1))
  count = @simple("{counter} = {next.text()}", :assign(counter, next))
  body = [count] + @block(names, depth + 1, true)
  _ = @add_line("}")
  [start, Statement { line, action: :repeat(condition, body) }]
}

// A place that the script reaches. `calls` has a number for each call in progress, outermost first,
// and no two calls get the same one.
pub data Visit { line: Int, is_return: Bool, calls: List<Int>, locals: Map<Text, Int>, g: Int }

pub data History { visits: List<Visit> = [], printed: List<Int> = [], result: Int = 0 }

type Interpreter {
  history: History = History {},
  g: Int = 0,
  calls: List<Int> = [],
  call_count: Int = 0,
}

data Activation { line: Int = 0, locals: Map<Text, Int> }
type Flow = onward | exit_loop | restart_loop | leave(Int)

// Runs f0(n).
pub fn Sample.history(self, n: Int) -> History {
  var interpreter = Interpreter {}
  result = interpreter.call(self, 0, n)
  History { ..interpreter.history, result }
}

fn Interpreter.visit(edit self, here: Activation, is_return: Bool) {
  @history.visits.push(Visit {
    line: here.line,
    is_return,
    calls: @calls,
    locals: here.locals,
    g: @g,
  })
}

fn Interpreter.call(edit self, sample: Sample, function: Int, n: Int) -> Int {
  @calls.push(@call_count)
  @call_count += 1
  var here = Activation { locals: Map.of_pairs([("n", n)]) }
  :leave(result) = @block(sample, sample.bodies[function], edit here)
    else panic("every function ends with a return")
  _ = @calls.pop()
  result
}

fn Interpreter.term(edit self, sample: Sample, term: Term, here: Activation) -> Int {
  match term {
    :number(number) => number
    :variable(name) => if name == "g" { @g } else { here.locals[name] }
    :sum(a, b) => {
      left = @term(sample, a, here)
      (left + @term(sample, b, here)) % 7
    }
    :call(function) => {
      result = @call(sample, function, here.locals["n"] - 1)
      @visit(here, true)
      result
    }
  }
}

fn Interpreter.holds(edit self, sample: Sample, condition: Condition, here: Activation) -> Bool {
  match condition {
    :less(a, b) => {
      left = @term(sample, a, here)
      left < @term(sample, b, here)
    }
    :both(a, b) => @holds(sample, a, here) and @holds(sample, b, here)
    :either(a, b) => @holds(sample, a, here) or @holds(sample, b, here)
  }
}

fn Interpreter.block(
  edit self,
  sample: Sample,
  statements: [Statement],
  edit here: Activation,
) -> Flow {
  outer_names = here.locals.keys()
  var flow = Flow.onward
  for statement in statements {
    if flow is :onward { flow = @statement(sample, statement, edit here) }
  }

  here.locals.retain((name, _) => outer_names.has(name))
  flow
}

fn Interpreter.statement(
  edit self,
  sample: Sample,
  statement: Statement,
  edit here: Activation,
) -> Flow {
  here.line = statement.line
  @visit(here, false)
  match statement.action {
    :declare(name, term) | :assign(name, term) => {
      number = @term(sample, term, here)
      if name == "g" { @g = number } else { here.locals[name] = number }
    }
    :print(term) => {
      number = @term(sample, term, here)
      @history.printed.push(number)
    }
    :leave(term) => return :leave(@term(sample, term, here))
    :branch(condition, then, otherwise) => {
      return @block(
        sample,
        if @holds(sample, condition, here) { then } else { otherwise },
        edit here,
      )
    }
    :repeat(condition, body) => if @holds(sample, condition, here) {
      match @block(sample, body, edit here) {
        :onward | :restart_loop => return @statement(sample, statement, edit here)
        :leave(result) => return :leave(result)
        :exit_loop => {}
      }
    }
    :exit_loop => return :exit_loop
    :restart_loop => return :restart_loop
  }

  :onward
}
