import ./call_stack { CallStack }
import ./compiler { compile }

const large_globals = "let list = [{"1, ".repeat(400)}]\nlet text = \"{"x".repeat(16_000)}\"\n"
  + "let record = \{{List.filled_by(200, i => "f{i}: 1").join(", ")}}\nlet holder = nil\n"

fn work_of_body(body: Str) -> Int {
  var script = compile("{large_globals}fn idle() \{\n}\nfn main() \{\n{body}\n}")
  var stack = CallStack.new(script.functions["main"], [])
  var printed = List<Text>()
  var meter = Meter { is_on: true }
  while stack.advance_metered(script.functions, edit script.globals, edit printed, edit meter)
    is :arrived(_) {}
  meter.work
}

fn work_of(statement: Str, setup: Str = "holder = \{list: list, n: 0}") -> Int {
  work_of_body("{setup}\n{statement}") - work_of_body(setup)
}

test "a statement that copies or visits a large value is much work" {
  statement = each(
    "let x = list + []",
    "let x = [] + list",
    `let x = text + ""`,
    "let x = len(text)",
    "let x = holder == holder",
    "let x = holder != holder",
    "let x = str(holder)",
    "print holder",
    "list[0] = 2",
    "record.f0 = 2",
    "holder.list[0] = 2",
    "let x = holder\nx.list[0] = 2",
  )
  expect work_of(statement) >= 400
}

test "one that only shares a large value, or reads a part of it, is little work" {
  statement = each(
    "let x = [list, text]",
    "let x = list[399] + len(list)",
    "let x = record.f199",
    "let x = list == []",
    "holder.n = 1",
    "idle()",
  )
  expect 0 < work_of(statement) < 20
}

test "checking the size of many locals is much work" {
  lets = List.filled_by(2000, i => "let v{i} = 1").join("\n")
  expect work_of(each("let x = 1", "v0 = 2", "idle()"), lets) >= 400
}
