// Splits source text into tokens, and hands them to the compiler one at a time.
import scan

// A statement runs without interruption, so this limits how long other work may have to wait.
const max_statement_tokens = 1000
const max_name_size = 64

const blanks = ascii_set(" \t\r")
const word_characters = ascii_set_where(c => c is 'a'..='z' | 'A'..='Z' | '0'..='9' | '_')

const keywords: List<Text> =
  "and break continue else fail false fn if len let nil not or print return str true while".words()
    .map(word => "{word}")

// Each comes before any that it starts with.
const punctuation: List<Text> =
  "== != <= >= < > = + - * / % ( ) [ ] \{ } , . :".words().map(word => "{word}")

pub data CompileError { line: Int, message: Text }

// A symbol is a keyword or punctuation.
pub type Token = name(Text) | symbol(Text) | number(Int) | text(Text) | line_end | end

data Located { token: Token, line: Int }

// `statement_size` counts the current statement's tokens so far, without any line ends inside it.
pub type Tokens { all: List<Located>, at: Size = 0, statement_size: Size = 0 } where at < all.size

pub fn Tokens.new(source: Str) -> Tokens {
  var input = scan.new(source), all = List<Located>(), line = 1
  loop {
    token = read_token(edit input, line)
    all.push(Located { token, line })
    if token is :end { return Tokens { all } }
    if token is :line_end { line += 1 }
  }
}

fn read_token(edit input: scan.Scanner, line: Int) -> Token {
  input.skip_while(blanks)
  if input.eat("#") { _ = input.eat_until('\n') }
  first = input.peek() else return :end
  if input.eat("\n") { return :line_end }
  if input.eat("\"") { return :text(read_text(edit input, line)) }
  word = input.eat_while(word_characters)
  if not word.is_empty() { return word_token(word, line) }
  for symbol in punctuation {
    if input.eat(symbol) { return :symbol(symbol) }
  }

  fail CompileError { line, message: "unexpected character {first}" }
}

fn word_token(word: Str, line: Int) -> Token {
  if word.size > max_name_size {
    fail CompileError { line, message: "a word is over {max_name_size} characters long" }
  }

  if word[0].is_digit() {
    return :number(word.to_int() else fail CompileError { line, message: "bad number {word}" })
  }

  if keywords.has(word) { :symbol(word) } else { :name(word) }
}

// Reads the rest of a text, after its opening quote.
fn read_text(edit input: scan.Scanner, line: Int) -> Text {
  var text = ""
  loop {
    text.add(input.eat_until_one_of(ascii_set("\"\\\n")))
    if input.eat("\"") { return text }
    if not input.eat(`\`) {
      fail CompileError { line, message: "a text has no closing quote" }
    }

    if input.eat("n") {
      text.add("\n")
    } else if input.eat("\"") {
      text.add("\"")
    } else if input.eat(`\`) {
      text.add(`\`)
    } else {
      fail CompileError { line, message: `the escapes are \n, \" and \\` }
    }
  }
}

pub fn Tokens.peek(self) -> read Token { @all[@at].token }

// The line of the next token, counted from 1.
pub fn Tokens.line(self) -> Int { @all[@at].line }

pub fn Tokens.error(self, message: Str) -> CompileError { CompileError { line: @line(), message } }

// Moves past the next token, which mustn't be the end.
pub fn Tokens.advance(edit self) {
  if @statement_size >= max_statement_tokens {
    fail @error("a statement has over {max_statement_tokens} tokens")
  }

  @statement_size += 1
  @at += 1
}

pub fn Tokens.is_at(self, symbol: Str) -> Bool { @peek() is :symbol(next) and next == symbol }

pub fn Tokens.eat(edit self, symbol: Str) -> Bool {
  if not @is_at(symbol) { return false }
  @advance()
  true
}

pub fn Tokens.expect_symbol(edit self, symbol: Str) {
  if not @eat(symbol) { fail @error("expected {symbol}") }
}

pub fn Tokens.expect_name(edit self) -> Text {
  :name(name) = copy @peek() else fail @error("expected a name")
  @advance()
  name
}

pub fn Tokens.skip_line_ends(edit self) {
  while @peek() is :line_end { @at += 1 }
}

// Moves past the end of a statement, and any blank lines after it.
pub fn Tokens.expect_line_end(edit self) {
  if @peek() is not (:line_end | :end) { fail @error("expected the end of the line") }
  @skip_line_ends()
  @statement_size = 0
}
