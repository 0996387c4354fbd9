const smallest = Int.min_value()
const largest = Int.max_value()

fn on_ints(operator: Binary, a: Int, b: Int) -> Value { operator.apply(:int(a), :int(b)) }

test "division rounds toward zero" {
  expect on_ints(:divide, -7, 2) == :int(-3)
  expect on_ints(:remainder, -7, 2) == :int(-1)
  expect on_ints(:remainder, smallest, -1) == :int(0)
  expect on_ints(each(Binary.divide, Binary.remainder), 1, 0) fails ScriptError {
    message: "division by zero",
  }
}

test "arithmetic never wraps" {
  (operator, a, b) = each(
    (Binary.add, largest, 1),
    (Binary.subtract, smallest, 1),
    (Binary.multiply, largest, 2),
    (Binary.divide, smallest, -1),
  )
  expect on_ints(operator, a, b) fails ScriptError { message: "integer overflow" }
  expect Unary.negate.apply(:int(smallest)) fails ScriptError { message: "integer overflow" }
}

test "values are compared by content, whatever the order of their fields" {
  ab = record_of(Map.of_pairs([("a", Value.int(1)), ("b", list_of([text_of("x")]))]))
  ba = record_of(Map.of_pairs([("b", list_of([text_of("x")])), ("a", Value.int(1))]))
  expect Binary.equal.apply(ab, ba) == :bool(true)
  expect Binary.unequal.apply(:nil, :bool(false)) == :bool(true)
}

test "+ joins two texts or two lists, and nothing else" {
  expect Binary.add.apply(text_of("a"), text_of("b")) == text_of("ab")
  expect Binary.add.apply(list_of([:nil]), list_of([:int(1)])).preview() == "[nil, 1]"
  expect Binary.add.apply(text_of("a"), :int(1)) fails ScriptError {
    message: "can't apply + to text and int",
  }
}

test "replacing a nested part leaves the original as it was" {
  original = list_of([record_of(Map.of_pairs([("n", Value.int(1))]))])
  expect with_part(original, [:int(0), text_of("n")], :int(2)).preview() == `[{n: 2}]`
  expect original.preview() == `[{n: 1}]`
  expect with_part(original, [:int(0), text_of("m")], :nil) fails ScriptError {
    message: `this record has nothing at "m"`,
  }

  expect with_part(original, [:nil], :nil) fails ScriptError {
    message: "can't look up nil in list",
  }
}
