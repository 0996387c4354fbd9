// The variables that a script's threads share.
import ./value { ScriptError, Value }

const max_total_size = 200_000

pub type Globals {
  pub readonly names: List<Text> = [],
  pub readonly values: List<Value> = [],
  total_size: Int = 0,
}

pub fn Globals.new() -> Globals { Globals {} }

pub fn Globals.declare(edit self, name: Str, take initial: Value) {
  @grow_by(initial.size())
  @names.push(name)
  @values.push(initial)
}

pub fn Globals.set(edit self, slot: Size, take changed: Value) {
  @grow_by(changed.size() - @values[slot].size())
  @values[slot] = changed
}

fn Globals.grow_by(edit self, size: Int) {
  if @total_size + size > max_total_size {
    fail ScriptError { message: "the size of the globals is over {max_total_size}" }
  }

  @total_size += size
}
