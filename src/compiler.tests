const sample = `
  let limit = 2 * 5

  fn pick(n) {
    let a = 1  # line 4
    if n > limit {
      let b = [
        a]
      print b
    } else if n < 0 {
      let c = 2
      print c
    } else {
      return
    }
    let b = pick(0)
  }
  `

fn pick() -> Frozen<Function> { compile(sample).functions["pick"] }

test "globals get their first values as a script is compiled" {
  expect compile(sample).globals.names == ["limit"]
  expect compile(sample).globals.values == [:int(10)]
}

test "each statement has a line, as do `else if` and a function's closing brace" {
  expect pick().statement_lines() == [4, 5, 6, 8, 9, 10, 11, 13, 15, 16]
}

test "a local is in scope from the next statement to the end of its block" {
  names = [3, 4, 6, 8, 9, 11, 13, 15, 16].map(line => pick().local_names(line).join(""))
  expect names == ["n", "n", "na", "nab", "na", "nac", "na", "na", "nab"]
}

test "a mistake in a function is reported with its line" {
  (statement, expected) = each(
    ("let n = 1", "n is already declared"),
    ("let g = 1", "g is already declared"),
    ("let m = m", "unknown variable m"),
    ("m = 1", "unknown variable m"),
    ("h()", "unknown function h"),
    ("f()", "f takes 1 argument"),
    ("break", "this isn't inside a loop"),
    ("continue", "this isn't inside a loop"),
    ("1 + 1", "expected a statement"),
    (`if true { return }`, "expected the end of the line"),
  )
  expect compile("let g = 0\nfn f(n) \{\n{statement}\n}") fails CompileError {
    line: 3,
    message: expected,
  }
}

test "a mistake at the top level is reported" {
  large = "\"{"x".repeat(19_999)}\""
  (source, expected) = each(
    ("print 1", "expected let or fn"),
    ("fn f() \{", "expected }"),
    ("fn f() \{\n}\nfn f() \{\n}", "f is already declared"),
    ("let a = 1 / 0", "division by zero"),
    ("let a = 1\nlet b = a", "a global's first value can't use a variable"),
    ("let a = f()", "a script's function can't be called here"),
    ("fn f() \{\n{"if true \{\n".repeat(32)}", "blocks are nested more than 32 deep"),
    (
      List.filled_by(11, i => "let g{i} = {large}").join("\n"),
      "the size of the globals is over 200000",
    ),
  )
  expect compile(source) fails CompileError { message: expected, .. }
}

test "a long comment at the top of a script isn't part of its first statement" {
  expect compile("# license\n".repeat(1000) + "fn f() \{\n}").functions["f"].line == 1001
}

test "a statement may have just 1,000 tokens, however its lines are laid out" {
  above = each("", "\n", "# note\n\n")
  gap = each("", "\n", " # note\n\n")
  statement = "let a = [{gap}{"1,{gap}".repeat(497)}LAST{gap}]"
  source = above + each("{statement}", "fn f() \{\n{above}{statement}\n}")
  _ = compile(source.replace("LAST", "1"))
  expect compile(source.replace("LAST", "-1")) fails CompileError {
    message: "a statement has over 1000 tokens",
    ..,
  }
}
