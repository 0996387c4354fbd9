import ./compiler { compile }

// Runs a script's main. Each place where it could stop is listed as its line, after a dot for each
// caller, and with a ^ if a call has just returned there.
data Trace { places: List<Text> = [], printed: List<Text> = [], ending: Text = "" }

fn trace_of(source: Str) -> Trace {
  var script = compile(source), trace = Trace {}
  var stack = CallStack.new(script.functions["main"], [])
  while trace.ending.is_empty() {
    progress = stack.advance(script.functions, edit script.globals, edit trace.printed) catch e {
      trace.ending = "line {stack.top().line}: {e.message}"
      break
    }

    match progress {
      :finished(returned) => trace.ending = returned.preview()
      :arrived(arrival) => {
        mark = if arrival is :back_in_caller { "^" } else { "" }
        trace.places.push("{".".repeat(stack.depth() - 1)}{stack.top().line}{mark}")
      }
    }
  }

  trace
}

test "a thread can stop before each statement and after each return" {
  trace = trace_of(`
    fn main() {
      let sum = one() + one()
      nothing()
      return sum
    }
    fn one() {
      return 1
    }
    fn nothing() {
    }
    `)
  expect trace.places.join(" ") == "2 .7 2^ .7 2^ 3 .10 3^ 4"
  expect trace.ending == "2"
}

test "loops and branches run as they read" {
  trace = trace_of(`
    fn main() {
      let i = 0
      while true {
        i = i + 1
        let square = i * i
        if i == 1 {
          continue
        } else if i == 4 {
          break
        } else {
          print square
        }
      }
      let last = "at " + str(i)
      print last
    }
    `)
  expect trace.printed == ["4", "9", "at 4"]
  expect trace.ending == "nil"
}

test "assigning to a part changes only that variable" {
  trace = trace_of(`
    let shared = {rows: [[1, 2], [3]]}
    fn main() {
      let mine = shared
      mine.rows[0][1] = 5
      shared.rows[1] = nil
      return [mine, shared]
    }
    `)
  expect trace.ending == `[{rows: [[1, 5], [3]]}, {rows: [[1, 2], nil]}]`
}

test "a failure, or a limit that's passed, is reported at its line" {
  large = "\"{"x".repeat(15_000)}\""
  (statement, expected) = each(
    (`fail {code: 7}`, `line 3: {code: 7}`),
    ("while 1 \{\n}", "line 3: expected a bool, but found int"),
    ("main()", "line 3: calls are nested more than 1000 deep"),
    ("return [g, main()]", "line 3: the size of this thread's values is over 200000"),
    ("g = g + g", "line 3: a value's size is over 20000"),
    (
      List.filled_by(14, i => "let v{i} = g").join("\n"),
      "line 16: the size of this thread's values is over 200000",
    ),
  )
  expect trace_of("let g = {large}\nfn main() \{\n{statement}\n}").ending == expected
}

test "a statement that fails halfway leaves its thread within the limit on size" {
  var script =
    compile("let g = \"{"x".repeat(9000)}\"\nfn main() \{\nprint [{"g + g, ".repeat(240)}1 / 0]\n}")
  var stack = CallStack.new(script.functions["main"], [])
  var printed = List<Text>()
  _ = stack.advance(script.functions, edit script.globals, edit printed)
  expect stack.advance(script.functions, edit script.globals, edit printed) fails ScriptError {
    message: "division by zero",
  }

  expect stack.top().total_size() <= 200_000
}

test "a thread may hold just its limit, whichever way the last value comes" {
  last = each("let a = g", "spare = [g]", "keep(g)", "give()")
  filling = List.filled_by(9, i => "let v{i} = g\n").join("")
  source = "let g = \"{"x".repeat(19_998)}\"\nfn keep(a) \{\n}\nfn give() \{\nreturn g\n}\n"
    + "fn main() \{\nlet spare = nil\nlet padding = \"PADDING\"\n{filling}{last}\n}"
  expect trace_of(source.replace("PADDING", "12345678")).ending == "nil"
  expect trace_of(source.replace("PADDING", "123456789")).ending.ends_with("is over 200000")
}
