// Random scripts, and a plain interpreter that lists everywhere that they go. It walks a tree and
// shares no code with the compiler or the debugger.
import random
import ./datum { Datum, Variables }
import ./stepping { Step }

// Each variable keeps one shape, so that most scripts run to their end. A flag is a bool or nil.
type Shape = int | flag | text | list(Shape) | record(a: Shape, b: Shape)
type Scope = Map<Text, Shape>

// A variable, or a part of one. `item(k)` is the item at k, counting round and round the list.
data Place { name: Text, path: List<Selector> = [] }
type Selector = field(Text) | item(Int)

// Every function has one parameter, n, and passes n - 1 to those that it calls.
type Term =
  | constant(Datum)
  | place(Place)
  | sum(Term, Term)
  | call(function: Int)
  | list(List<Term>)
  | record(Term, Term)
  | joined(Term, Term)
  | length(Term)
  | as_text(Term)

type Condition =
  | less(Term, Term)
  | equal(Term, Term)
  | both(Condition, Condition)
  | either(Condition, Condition)

type Action =
  | declare(Text, Term)
  | assign(Place, Term)
  | print(Term)
  | leave(Term)
  | branch(Condition, List<Statement>, List<Statement>)
  | repeat(Condition, List<Statement>)
  | exit_loop
  | restart_loop

data Statement { line: Int, action: Action }

const function_count = 3

const box_shape: Shape = :record(:list(:list(:int)), :list(:record(:text, :flag)))
const global_scope: Scope = Map.of_pairs([("g", Shape.int), ("box", box_shape)])

const flags: List<Datum> = [:nil, :bool(false), :bool(true)]
const texts: List<Text> = ["", "né", "\"a\\b\"\n", "é".repeat(40)]

pub fn first_globals() -> Variables {
  rows = Datum.list([:list([:int(1), :int(2)]), :list([:int(3)])])
  tag = Datum.record(Map.of_pairs([("a", Datum.text("x")), ("b", Datum.nil)]))
  box = Datum.record(Map.of_pairs([("a", rows), ("b", Datum.list([tag]))]))
  Map.of_pairs([("g", Datum.int(0)), ("box", box)])
}

// A script with the globals g and box, and the functions f0 to f2.
pub type Sample {
  rng: random.Rng,
  lines: List<Text> = first_globals().map((name, first) => "let {name} = {first.source()}"),
  header_lines: List<Int> = [],
  bodies: List<List<Statement>> = [],
}

pub fn Sample.new(seed: u32) -> Sample {
  var sample = Sample { rng: random.new(seed) }
  for index in 0..function_count { sample.add_function(index) }
  sample
}

pub fn Sample.source(self) -> Text { @lines.join("\n") }

fn Place.then(self, selector: Selector) -> Place { Place { name: @name, path: @path + [selector] } }

fn Place.text(self) -> Text {
  var text = copy @name
  for selector in @path {
    text = match selector {
      :field(name) => "{text}.{name}"
      :item(0) => "{text}[0]"
      :item(k) => "{text}[{k} % len({text})]"
    }
  }

  text
}

fn Term.text(self) -> Text {
  match self {
    :constant(constant) => constant.source()
    :place(place) => place.text()
    :sum(a, b) => "({a.text()} + {b.text()}) % 7"
    :call(function) => "f{function}(n - 1)"
    :list(items) => "[{items.map(item => item.text()).join(", ")}]"
    :record(a, b) => "\{a: {a.text()}, b: {b.text()}}"
    :joined(a, b) => "{a.text()} + {b.text()}"
    :length(whole) => "len({whole.text()})"
    :as_text(shown) => "str({shown.text()})"
  }
}

fn number(it: Int) -> Term { :constant(:int(it)) }

fn variable(name: Str) -> Term { :place(Place { name }) }

fn Condition.text(self) -> Text {
  match self {
    :less(a, b) => "{a.text()} < {b.text()}"
    :equal(a, b) => "{a.text()} == {b.text()}"
    :both(a, b) => "({a.text()} and {b.text()})"
    :either(a, b) => "({a.text()} or {b.text()})"
  }
}

fn Sample.add_line(edit self, text: Str) -> Int {
  @lines.push(text)
  @lines.size
}

fn Sample.simple(edit self, text: Str, take action: Action) -> Statement {
  Statement { line: @add_line(text), action }
}

fn Sample.add_function(edit self, index: Int) {
  @header_lines.push(@add_line("fn f{index}(n) \{"))
  line = @add_line("if n < 1 \{")
  base_case = @simple("return 1", :leave(number(1)))
  _ = @add_line("}")
  guard = Statement { line, action: :branch(:less(variable("n"), number(1)), [base_case], []) }
  var statements = @block(global_scope, 0, false)
  result = @term(global_scope, :int)
  statements.push(@simple("return {result.text()}", :leave(result)))
  _ = @add_line("}")
  @bodies.push([guard] + statements)
}

fn Sample.shape(edit self, depth: Int = 0) -> Shape {
  match @rng.below(8) {
    0 => :flag
    1 => :text
    2 | 3 if depth < 2 => :list(@shape(depth + 1))
    4 if depth < 2 => :record(@shape(depth + 1), @shape(depth + 1))
    else => :int
  }
}

// Lists a place, and places at every level inside it.
fn Sample.places_in(edit self, place: Place, shape: Shape) -> List<(Place, Shape)> {
  inner: List<(Place, Shape)> = match shape {
    :list(item) => @places_in(place.then(:item(@rng.below(3))), item)
    :record(a, b) => @places_in(place.then(:field("a")), a) + @places_in(place.then(:field("b")), b)
    :int | :flag | :text => []
  }

  [(place, shape)] + inner
}

fn Sample.places(edit self, scope: Scope) -> List<(Place, Shape)> {
  scope.entry_list().flat_map(entry => @places_in(Place { name: entry.key }, entry.value))
}

fn Sample.any_place(edit self, scope: Scope) -> (Place, Shape) {
  name = scope.keys()[@rng.below(scope.size)]
  places = @places_in(Place { name }, scope[name])
  places[@rng.below(places.size)]
}

// Past a certain depth a term stops growing, to keep its statement under the limit on tokens.
fn Sample.term(edit self, scope: Scope, shape: Shape, depth: Int = 0) -> Term {
  fitting = @places(scope).filter(((_, other)) => other == shape)
  if not fitting.is_empty() and @rng.below(7) < 3 {
    return :place(fitting[@rng.below(fitting.size)].0)
  }

  inner = depth + 1
  match shape {
    :int => match @rng.below(if depth < 3 { 9 } else { 4 }) {
      0 => number(@rng.below(7))
      1..=3 => :call(@rng.below(function_count))
      4 => :length(@term(scope, if @rng.below(2) == 0 { :text } else { :list(:int) }, inner))
      else => :sum(@term(scope, :int, inner), @term(scope, :int, inner))
    }
    :flag => :constant(flags[@rng.below(flags.size)])
    :text => {
      start = Term.constant(:text(texts[@rng.below(texts.size)]))
      if @rng.below(2) == 0 { start } else { :joined(start, :as_text(variable("g"))) }
    }
    :list(item) => {
      count = if @rng.below(12) == 0 { 0 } else { 1 + @rng.below(2) }
      :list(List.filled_by(count, _ => @term(scope, item, inner)))
    }
    :record(a, b) => :record(@term(scope, a, inner), @term(scope, b, inner))
  }
}

fn Sample.condition(edit self, scope: Scope, depth: Int = 0) -> Condition {
  match @rng.below(7) {
    0 if depth < 3 => :both(@condition(scope, depth + 1), @condition(scope, depth + 1))
    1 if depth < 3 => :either(@condition(scope, depth + 1), @condition(scope, depth + 1))
    2 => {
      (place, shape) = @any_place(scope)
      :equal(:place(place), @term(scope, shape, depth))
    }
    else => :less(@term(scope, :int, depth), @term(scope, :int, depth))
  }
}

fn Sample.block(edit self, take outer: Scope, depth: Int, is_in_loop: Bool) -> List<Statement> {
  var scope = outer, statements = List<Statement>()
  for _ in 0..@rng.below(if depth == 0 { 8 } else { 5 }) {
    new_name = "v{@lines.size}"
    (place, shape) = @any_place(scope)
    match @rng.below(14) {
      0..=2 => {
        new_shape = if @rng.below(2) == 0 { shape } else { @shape() }
        term = @term(scope, new_shape)
        statements.push(@simple("let {new_name} = {term.text()}", :declare(new_name, term)))
        scope[new_name] = new_shape
      }
      3 | 4 if shape is :list(item) => statements.push(@append(place, @term(scope, item)))
      3..=6 => statements.push(@assignment(place, @term(scope, shape)))
      13 => statements.push(@replace_rows(scope))
      7 | 8 if depth < 2 => statements.push(@branch(scope, depth, is_in_loop))
      9 if depth < 2 => statements += @counted_loop(new_name, scope, depth)
      7 | 10 if is_in_loop => statements.push(@simple("break", :exit_loop))
      8 | 11 if is_in_loop => statements.push(@simple("continue", :restart_loop))
      12 if depth > 0 => {
        term = @term(scope, :int)
        statements.push(@simple("return {term.text()}", :leave(term)))
      }
      else => {
        term = @term(scope, shape)
        statements.push(@simple("print {term.text()}", :print(term)))
      }
    }
  }

  statements
}

fn Sample.assignment(edit self, place: Place, term: Term) -> Statement {
  @simple("{place.text()} = {term.text()}", :assign(place, term))
}

// Rows come and go, so that a thread often removes one that another has a handle to.
fn Sample.replace_rows(edit self, scope: Scope) -> Statement {
  count = 1 + @rng.below(3)
  rows = List.filled_by(count, _ => @term(scope, :list(:int), 2))
  @assignment(Place { name: "box", path: [:field("a")] }, :list(rows))
}

// Only a short list grows, so that no value comes near the limit on its size.
fn Sample.append(edit self, list: Place, item: Term) -> Statement {
  is_short = Condition.less(:length(:place(list)), number(4))
  line = @add_line("if {is_short.text()} \{")
  growth = @assignment(list, :joined(:place(list), :list([item])))
  _ = @add_line("}")
  Statement { line, action: :branch(is_short, [growth], []) }
}

fn Sample.branch(
  edit self,
  scope: Scope,
  depth: Int,
  is_in_loop: Bool,
  start: Str = "if",
) -> Statement {
  condition = @condition(scope)
  line = @add_line("{start} {condition.text()} \{")
  then = @block(scope, depth + 1, is_in_loop)
  if @rng.below(3) == 0 {
    chained = @branch(scope, depth, is_in_loop, "} else if")
    return Statement { line, action: :branch(condition, then, [chained]) }
  }

  _ = @add_line("} else \{")
  otherwise = @block(scope, depth + 1, is_in_loop)
  _ = @add_line("}")
  Statement { line, action: :branch(condition, then, otherwise) }
}

fn Sample.counted_loop(edit self, counter: Str, scope: Scope, depth: Int) -> List<Statement> {
  start = @simple("let {counter} = 0", :declare(counter, number(0)))
  condition = Condition.less(variable(counter), number(2))
  line = @add_line("while {condition.text()} \{")
  count = @assignment(Place { name: counter }, :sum(variable(counter), number(1)))
  body = [count] + @block(scope, depth + 1, true)
  _ = @add_line("}")
  [start, Statement { line, action: :repeat(condition, body) }]
}

// A call in progress. No two of a thread's calls get the same number.
pub data Activation { number: Int, function: Text, line: Int, locals: Variables }

pub type Event = entry | statement | returned | crashed | finished(Int)

// How things stand after one turn, and what it printed. The outermost call comes first.
pub data Visit { event: Event, calls: List<Activation>, globals: Variables, printed: List<Text> }

pub fn Visit.top(self) -> read Activation { @calls[@calls.size - 1] }

type Interpreter {
  sample: Sample,
  globals: Variables = first_globals(),
  found: [Variables] = [],  // The globals as each turn begins, if other threads share them.
  calls: List<Activation> = [],
  call_count: Int = 0,
  printed: List<Text> = [],
  visits: List<Visit> = [],
}

type Flow = onward | exit_loop | restart_loop | leave(Int)

// The script has used an item that its list doesn't have.
type Crash {}

// The thread has had all of its turns so far.
type Suspended {}

// Runs f0(n) by itself.
pub fn Sample.history(self, n: Int) -> List<Visit> {
  var interpreter = Interpreter { sample: self }
  interpreter.run(0, n)
}

// Says how a thread would end, if it began with these globals and no other ran.
pub fn Sample.ending_alone(self, function: Int, n: Int, globals: Variables) -> Event {
  var interpreter = Interpreter { sample: self, globals }
  visits = interpreter.run(function, n)
  visits[visits.size - 1].event
}

// Says where a thread is after one turn for each item of `found`. It runs the thread again from its
// start, so that nothing here has to keep a half-done statement between turns.
pub fn Sample.after_turns(self, function: Int, n: Int, found: [Variables]) -> Visit {
  globals = found.first() else {
    calls = [@activation(0, function, n)]
    return Visit { event: :entry, calls, globals: Map(), printed: [] }
  }

  var interpreter = Interpreter { sample: self, globals, found }
  interpreter.run(function, n)[found.size - 1]
}

fn Sample.activation(self, number: Int, function: Int, n: Int) -> Activation {
  locals: Variables = Map.of_pairs([("n", Datum.int(n))])
  Activation { number, function: "f{function}", line: @header_lines[function], locals }
}

fn Interpreter.run(edit self, function: Int, n: Int) -> List<Visit> {
  ending = Event.finished(@call(function, n)) catch e {
    if e is Suspended(_) { return @visits }
    :crashed
  }

  @record(ending)
  @visits
}

fn Interpreter.here(self) -> edit Activation { @calls[@calls.size - 1] }

fn Interpreter.record(edit self, event: Event) {
  printed = replace(edit @printed, [])
  @visits.push(Visit { event, calls: @calls, globals: @globals, printed })
}

// Ends a turn, and begins the next.
fn Interpreter.visit(edit self, event: Event) {
  @record(event)
  if not @found.is_empty() { @globals = @found.get(@visits.size) else fail Suspended {} }
}

fn Interpreter.call(edit self, function: Int, n: Int) -> Int {
  @calls.push(@sample.activation(@call_count, function, n))
  @call_count += 1
  :leave(result) = @block(@sample.bodies[function]) else panic("every function ends with a return")
  _ = @calls.pop()
  result
}

fn Interpreter.variables_with(self, name: Str) -> edit Variables {
  if @globals.has(name) { @globals } else { @here().locals }
}

// Works out which items a place means just now.
fn Interpreter.path_of(self, place: Place) -> List<Text> {
  var path = List<Text>()
  for selector in place.path {
    name = match selector {
      :field(field) => field
      :item(0) => "0"
      :item(k) => {
        count = length_of(@read(place.name, path))
        if count == 0 { fail Crash {} }
        "{k % count}"
      }
    }

    path.push(name)
  }

  path
}

fn Interpreter.read(self, name: Str, path: [Text]) -> Datum {
  @variables_with(name)[name].at(path) else fail Crash {}
}

fn length_of(whole: Datum) -> Int {
  if whole is :text(text) {
    text.char_count()
  } else {
    whole.parts()?.size else panic("not a list")
  }
}

fn Interpreter.int(edit self, term: Term) -> Int {
  :int(result) = @term(term) else panic("this term's shape is int")
  result
}

fn Interpreter.term(edit self, term: Term) -> Datum {
  match term {
    :constant(constant) => constant
    :place(place) => @read(place.name, @path_of(place))
    :sum(a, b) => {
      left = @int(a)
      :int((left + @int(b)) % 7)
    }
    :call(function) => {
      result = @call(function, @int(variable("n")) - 1)
      @visit(:returned)
      :int(result)
    }
    :list(items) => :list(items.map(item => @term(item)))
    :record(a, b) => {
      first = @term(a)
      :record(Map.of_pairs([("a", first), ("b", @term(b))]))
    }
    :joined(a, b) => {
      left = @term(a)
      match (left, @term(b)) {
        (:text(start), :text(end)) => :text(start + end)
        (:list(start), :list(end)) => :list(start + end)
        else => panic("only two texts or two lists are joined")
      }
    }
    :length(whole) => :int(length_of(@term(whole)))
    :as_text(shown) => :text(@term(shown).printed())
  }
}

fn Interpreter.holds(edit self, condition: Condition) -> Bool {
  match condition {
    :less(a, b) => {
      left = @int(a)
      left < @int(b)
    }
    :equal(a, b) => {
      left = @term(a)
      left == @term(b)
    }
    :both(a, b) => @holds(a) and @holds(b)
    :either(a, b) => @holds(a) or @holds(b)
  }
}

fn Interpreter.block(edit self, statements: [Statement]) -> Flow {
  outer_names = @here().locals.keys()
  var flow = Flow.onward
  for statement in statements {
    if flow is :onward { flow = @statement(statement) }
  }

  @here().locals.retain((name, _) => outer_names.has(name))
  flow
}

fn Interpreter.statement(edit self, statement: Statement) -> Flow {
  @here().line = statement.line
  @visit(:statement)
  match statement.action {
    :declare(name, term) => {
      first = @term(term)
      @here().locals[name] = first
    }
    :assign(place, term) => {
      path = @path_of(place)
      part = @term(term)
      changed = @read(place.name, []).replaced(path, part) else fail Crash {}
      @variables_with(place.name)[place.name] = changed
    }
    :print(term) => {
      shown = @term(term)
      @printed.push(shown.printed())
    }
    :leave(term) => return :leave(@int(term))
    :branch(condition, then, otherwise) => {
      return @block(if @holds(condition) { then } else { otherwise })
    }
    :repeat(condition, body) => if @holds(condition) {
      match @block(body) {
        :onward | :restart_loop => return @statement(statement)
        :leave(result) => return :leave(result)
        :exit_loop => {}
      }
    }
    :exit_loop => return :exit_loop
    :restart_loop => return :restart_loop
  }

  :onward
}

// Says where a step ends by which call a visit is in, and not by its depth.
pub fn Visit.ends_step(self, step: Step?, own_call: Int) -> Bool {
  has_returned = not @calls.any(call => call.number == own_call)
  match step {
    none => false
    :into => true
    :over => has_returned or (@top().number == own_call and @event is :statement)
    :out => has_returned
  }
}
