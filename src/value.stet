// A script's values. They never change once they're made, so variables and threads can share one,
// and no value can contain itself.

// These keep the time and the stack that one operation needs small.
pub const max_size = 20_000
pub const max_nesting = 32

const max_preview_size = 120

// A mistake that a script makes as it runs, such as a division by zero.
pub data ScriptError { message: Text }

pub type Value =
  | nil
  | bool(Bool)
  | int(Int)
  | text(Frozen<Text>)
  | list(Frozen<ListValue>)
  | record(Frozen<RecordValue>)

pub type ListValue { pub readonly items: List<Value>, extent: Extent }
pub type RecordValue { pub readonly fields: Map<Text, Value>, extent: Extent }

// Kept with each list and record, so that measuring one doesn't visit its parts.
data Extent { size: Size, nesting: Int }

// Names one part of a list or a record.
pub type Key = index(Int) | field(Text)

pub fn Key.label(self) -> Text {
  match self {
    :index(index) => "{index}"
    :field(name) => name
  }
}

pub fn text_of(take text: Text) -> Value {
  check_size(1 + text.size)
  :text(Frozen.of(text))
}

pub fn list_of(take items: List<Value>) -> Value {
  var extent = Extent { size: 1, nesting: 1 }
  for item in items { extent.include(item, 0) }
  :list(Frozen.of(ListValue { items, extent }))
}

pub fn record_of(take fields: Map<Text, Value>) -> Value {
  var extent = Extent { size: 1, nesting: 1 }
  for name, field in fields { extent.include(field, name.size) }
  :record(Frozen.of(RecordValue { fields, extent }))
}

fn Extent.include(edit self, part: Value, name_size: Size) {
  extent = part.extent()
  @size += name_size + extent.size
  @nesting = max(@nesting, extent.nesting + 1)
  check_size(@size)
  if @nesting > max_nesting {
    fail ScriptError { message: "a value is nested more than {max_nesting} deep" }
  }
}

fn check_size(size: Int) {
  if size > max_size {
    fail ScriptError { message: "a value's size is over {max_size}" }
  }
}

fn Value.extent(self) -> Extent {
  match self {
    :nil | :bool(_) | :int(_) => Extent { size: 1, nesting: 0 }
    :text(text) => Extent { size: 1 + text.value.size, nesting: 0 }
    :list(list) => list.extent
    :record(record) => record.extent
  }
}

// Counts 1 for the value and each value inside it, and 1 for each byte of a text or a field's name.
pub fn Value.size(self) -> Size { @extent().size }

pub fn Value.type_name(self) -> Str {
  match self {
    :nil => "nil"
    :bool(_) => "bool"
    :int(_) => "int"
    :text(_) => "text"
    :list(_) => "list"
    :record(_) => "record"
  }
}

pub fn Value.part(self, key: Key) -> Value? {
  match (self, key) {
    (:list(list), :index(index)) => list.items.get(index)
    (:record(record), :field(name)) => record.fields.get(name)
    else => none
  }
}

// Returns none unless the value is a list or a record.
pub fn Value.parts(self) -> List<(Key, Value)>? {
  match self {
    :list(list) => List.filled_by(list.items.size, index => (Key.index(index), list.items[index]))
    :record(record) => record.fields.map((name, field) => (Key.field(name), field))
    :nil | :bool(_) | :int(_) | :text(_) => none
  }
}

pub fn Value.part_count(self) -> Size? {
  match self {
    :list(list) => list.items.size
    :record(record) => record.fields.size
    :nil | :bool(_) | :int(_) | :text(_) => none
  }
}

// What `print` and `str` give: a text as it is, and anything else as a script would write it.
pub fn Value.printed(self) -> Text {
  if self is :text(text) { text.value } else { @written() }
}

// The whole value, as a script would write it.
pub fn Value.written(self) -> Text {
  var out = ""
  @write(edit out, Int.max_value())
  out
}

// The value as a script would write it, cut short if it's long.
pub fn Value.preview(self) -> Text {
  var out = ""
  @write(edit out, max_preview_size)
  if out.size > max_preview_size { "{out.first_bytes(max_preview_size)}…" } else { out }
}

// May leave out whatever would come after the first `limit` bytes of `out`.
fn Value.write(self, edit out: Text, limit: Int) {
  match self {
    :nil => out.add("nil")
    :bool(flag) => out.add("{flag}")
    :int(number) => out.add_int(number)
    :text(text) => write_quoted(text.value, edit out, limit)
    :list(list) => {
      out.add("[")
      for index, item in list.items {
        if out.size > limit { return }
        if index > 0 { out.add(", ") }
        item.write(edit out, limit)
      }

      out.add("]")
    }
    :record(record) => {
      out.add("\{")
      var separator = ""
      for name, field in record.fields {
        if out.size > limit { return }
        out.add("{separator}{name}: ")
        field.write(edit out, limit)
        separator = ", "
      }

      out.add("}")
    }
  }
}

fn write_quoted(text: Str, edit out: Text, limit: Int) {
  out.add("\"")
  for character in text.chars {
    if out.size > limit { return }
    match character {
      '"' => out.add(`\"`)
      '\\' => out.add(`\\`)
      '\n' => out.add(`\n`)
      else => out.push_char(character)
    }
  }

  out.add("\"")
}
