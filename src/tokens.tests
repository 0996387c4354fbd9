fn tokens_of(source: Str) -> List<Token> { Tokens.new(source).all.map(located => located.token) }

test "source is split into tokens, without its comments" {
  expect tokens_of("let letter<=12 # note\r\n\"#\\n\\\"\\\\é\"") == [
    :symbol("let"),
    :name("letter"),
    :symbol("<="),
    :number(12),
    :line_end,
    :text("#\n\"\\é"),
    :end,
  ]
}

test "a bad token is reported with its line" {
  bad = each("?", "é", "12ab", "9223372036854775808", "\"open", "\"a\nb\"", `"\t"`, "x".repeat(65))
  expect Tokens.new("one\n\n{bad}") fails CompileError { line: 3, .. }
}

test "the limit on tokens starts again with each statement" {
  var tokens = Tokens.new("{"x ".repeat(1000)}\n\n{"x ".repeat(1001)}")
  for _ in 0..1000 { _ = tokens.expect_name() }
  tokens.expect_line_end()
  for _ in 0..1000 { _ = tokens.expect_name() }
  expect tokens.expect_name() fails CompileError {
    line: 3,
    message: "a statement has over 1000 tokens",
  }
}
