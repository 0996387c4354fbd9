import ./evaluation { run_without_calls }
import ./value { ScriptError }

// Evaluates `source` where the local n is 7 and the global g is 10.
fn shown(source: Str) -> Text {
  scope: Scope = Map.of_pairs([("n", Variable.local(0)), ("g", Variable.global(0))])
  run_without_calls(compile_without_calls(source, scope), [:int(7)], [:int(10)]).preview()
}

test "operators bind in the usual order" {
  expect shown("g - n - 1 + 2 * -3 % 4") == "0"
  expect shown("(g - n) * 2") == "6"
  expect shown("not n > g and n + 3 == g") == "true"
  expect shown("true or true and false") == "true"
  expect shown("[n < 7, n <= 7, n > 7, n >= 7, n != 7]") == "[false, true, false, true, false]"
}

test "`and` and `or` skip their right side, and take only bools" {
  expect shown("[n == 7 or 1 / 0 == 1, n == 0 and 1 / 0 == 1 and nil, 5]") == "[true, false, 5]"
  expect shown(each("1 or true", "true and 1", "not 1")) fails ScriptError {
    message: "expected a bool, but found int",
  }
}

test "lists and records nest, and may span lines" {
  expect shown("\{a: [n,\n\{b: g},\n],\n}") == `{a: [7, {b: 10}]}`
  expect shown(`{a: [n, {b: g}]}.a[1]["b"]`) == "10"
  expect shown(`len([]) + len("né") + len(str([n]))`) == "5"
}

test "a bad expression says what's wrong" {
  (source, expected) = each(
    ("", "expected a value"),
    ("1 + )", "expected a value"),
    ("1 2", "expected only one expression"),
    ("[1 2]", "expected , or ]"),
    ("m", "unknown variable m"),
    (`{a: 1, a: 2}`, "the field a is given twice"),
    ("false and f(n)", "a script's function can't be called here"),
    ("(".repeat(5000), "a statement has over 1000 tokens"),
    ("\"{"x".repeat(20_000)}\"", "a value's size is over 20000"),
  )
  expect shown(source) fails CompileError { line: 1, message: expected }
}
