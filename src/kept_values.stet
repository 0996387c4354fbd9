// What one thread's handles show for expressions that call the script's functions. Such a value is
// kept, since finding it again would repeat the calls.
import ./handles { Handle }
import ./refusal { Refusal }
import ./value { Value }

const max_total_size = 200_000

pub type KeptValues { pub readonly values: Map<Handle, Value> = Map(), total_size: Int = 0 }
  claim @total_size == @size() and @total_size <= 200_000

spec fn KeptValues.size(self) -> Int { @values.values().sum(each => each.size()) }

// The value would replace any that the handle shows now. The handle is none if it's still to be
// granted.
pub spec fn KeptValues.has_room(self, handle: Handle?, shown: Value) -> Bool {
  freed = if handle is some(known) and @values.get(known) is some(kept) { kept.size() } else { 0 }
  @size() - freed + shown.size() <= 200_000
}

pub fn KeptValues.new() -> KeptValues { KeptValues {} }

fn KeptValues.size_with(self, handle: Handle?, shown: Value) -> Int {
  known = handle else return @total_size + shown.size()
  @total_size - (@values.get(known)?.size() else 0) + shown.size()
}

pub fn KeptValues.require_room(self, handle: Handle?, shown: Value) fails Refusal {
  claim succeeds == @has_room(handle, shown)

  if @size_with(handle, shown) > max_total_size {
    fail Refusal {
      code: :over_limit,
      message: "the size of this thread's evaluated values would be over {max_total_size}",
    }
  }
}

pub fn KeptValues.set(edit self, handle: Handle, take shown: Value) {
  proved require @has_room(handle, shown)

  @total_size = @size_with(handle, shown)
  @values[handle] = shown
}
