// The plain interpreter's values, written from README.md. They share no code with the real ones.

pub type Datum = nil | bool(Bool) | int(Int) | text(Text) | list(List<Datum>) | record(Variables)

pub type Variables = Map<Text, Datum>

// As a script would write it.
pub fn Datum.source(self) -> Text {
  match self {
    :nil => "nil"
    :bool(flag) => "{flag}"
    :int(number) => "{number}"
    :text(text) => "\"" + text.replace(`\`, `\\`).replace(`"`, `\"`).replace("\n", `\n`) + "\""
    :list(items) => "[" + items.map(item => item.source()).join(", ") + "]"
    :record(fields) =>
      "\{" + fields.map((name, field) => "{name}: {field.source()}").join(", ") + "}"
  }
}

pub fn Datum.printed(self) -> Text {
  if self is :text(text) { text } else { @source() }
}

pub fn Datum.preview(self) -> Text {
  whole = @source()
  if whole.size > 120 { "{whole.first_bytes(120)}…" } else { whole }
}

pub fn Datum.type_name(self) -> Str {
  match self {
    :nil => "nil"
    :bool(_) => "bool"
    :int(_) => "int"
    :text(_) => "text"
    :list(_) => "list"
    :record(_) => "record"
  }
}

// A list's items are named by their positions.
pub fn Datum.parts(self) -> Variables? {
  match self {
    :list(items) => Map.of_pairs(List.filled_by(items.size, index => ("{index}", items[index])))
    :record(fields) => fields
    :nil | :bool(_) | :int(_) | :text(_) => none
  }
}

pub fn Datum.at(self, path: [Text]) -> Datum? {
  name = path.first() else return self
  (try (try @parts()).get(name)).at(path[1..])
}

// Returns none if the path leads nowhere.
pub fn Datum.replaced(self, path: [Text], part: Datum) -> Datum? {
  name = path.first() else return part
  var parts = try @parts()
  changed = try (try parts.get(name)).replaced(path[1..], part)
  parts[name] = changed
  if self is :list(_) { :list(parts.values()) } else { :record(parts) }
}
