// What the language's operators and built-in functions do to values.
import ./value { Key, ScriptError, Value, list_of, record_of, text_of }

// An operator with a higher precedence binds more tightly.
pub table Binary | symbol: Str | precedence: Int {
  equal          | "=="        | 1
  unequal        | "!="        | 1
  less           | "<"         | 1
  at_most        | "<="        | 1
  greater        | ">"         | 1
  at_least       | ">="        | 1
  add            | "+"         | 2
  subtract       | "-"         | 2
  multiply       | "*"         | 3
  divide         | "/"         | 3
  remainder      | "%"         | 3
}

pub type Unary = negate | invert | length | to_text

pub fn Binary.apply(self, left: Value, right: Value) -> Value {
  match (self, left, right) {
    (_, :int(a), :int(b)) => @apply_to_ints(a, b)
    (:equal, _, _) => :bool(left == right)
    (:unequal, _, _) => :bool(left != right)
    (:add, :text(a), :text(b)) => text_of(a.value + b.value)
    (:add, :list(a), :list(b)) => list_of(a.items + b.items)
    else => fail ScriptError {
      message: "can't apply {@symbol} to {left.type_name()} and {right.type_name()}",
    }
  }
}

fn Binary.apply_to_ints(self, a: Int, b: Int) -> Value {
  match self {
    :equal => :bool(a == b)
    :unequal => :bool(a != b)
    :less => :bool(a < b)
    :at_most => :bool(a <= b)
    :greater => :bool(a > b)
    :at_least => :bool(a >= b)
    :add => in_range(a.checked_add(b))
    :subtract => in_range(a.checked_sub(b))
    :multiply => in_range(a.checked_mul(b))
    :divide | :remainder if b == 0 => fail ScriptError { message: "division by zero" }
    :divide => in_range(a.checked_div(b))
    :remainder => :int(if b == -1 { 0 } else { a % b })  // The smallest Int % -1 would overflow.
  }
}

fn in_range(number: Int?) -> Value {
  :int(number else fail ScriptError { message: "integer overflow" })
}

pub fn Unary.apply(self, operand: Value) -> Value {
  match (self, operand) {
    (:negate, :int(number)) => Binary.subtract.apply_to_ints(0, number)
    (:negate, _) => fail ScriptError { message: "can't apply - to {operand.type_name()}" }
    (:invert, _) => :bool(not truth_of(operand))
    (:length, :text(text)) => :int(text.value.char_count())
    (:length, :list(list)) => :int(list.items.size)
    (:length, _) => fail ScriptError { message: "can't apply len to {operand.type_name()}" }
    (:to_text, _) => text_of(operand.printed())
  }
}

pub fn truth_of(condition: Value) -> Bool {
  :bool(flag) = condition
    else fail ScriptError { message: "expected a bool, but found {condition.type_name()}" }
  flag
}

// Returns `whole[selector]`.
pub fn select(whole: Value, selector: Value) -> Value {
  whole.part(key_for(whole, selector)) else fail ScriptError {
    message: "this {whole.type_name()} has nothing at {selector.preview()}",
  }
}

fn key_for(whole: Value, selector: Value) -> Key {
  match (whole, selector) {
    (:list(_), :int(index)) => :index(index)
    (:record(_), :text(name)) => :field(name.value)
    else => fail ScriptError {
      message: "can't look up {selector.preview()} in {whole.type_name()}",
    }
  }
}

// Returns `whole` with the part that `path` leads to replaced. That part has to exist.
pub fn with_part(whole: Value, path: [Value], take part: Value) -> Value {
  selector = path.first() else return part
  changed = with_part(select(whole, selector), path[1..], part)
  match (whole, key_for(whole, selector)) {
    (:list(list), :index(index)) => {
      var items = copy list.items
      items[index] = changed
      list_of(items)
    }
    (:record(record), :field(name)) => {
      var fields = copy record.fields
      fields[name] = changed
      record_of(fields)
    }
    else => panic("key_for gives only a key that fits")
  }
}
