// What one thread's handles show for expressions that call the script's functions. Such a value is
// kept, since finding it again would repeat the calls.
import ./handles { Handle }
import ./refusal { Refusal }
import ./value { Value }

const max_total_size = 200_000

pub type Snapshots { pub readonly values: Map<Handle, Value> = Map(), total_size: Int = 0 }
  claim @total_size == @size() and @total_size <= 200_000

spec fn Snapshots.size(self) -> Int { @values.values().sum(each => each.size()) }

// The value would replace any that the handle shows now.
pub spec fn Snapshots.has_room(self, handle: Handle, shown: Value) -> Bool {
  @size() - (@values.get(handle)?.size() else 0) + shown.size() <= 200_000
}

pub fn Snapshots.new() -> Snapshots { Snapshots {} }

fn Snapshots.size_with(self, handle: Handle, shown: Value) -> Int {
  @total_size - (@values.get(handle)?.size() else 0) + shown.size()
}

pub fn Snapshots.require_room(self, handle: Handle, shown: Value) fails Refusal {
  claim succeeds == @has_room(handle, shown)

  if @size_with(handle, shown) > max_total_size {
    fail Refusal {
      code: :over_limit,
      message: "the size of this thread's evaluated values would be over {max_total_size}",
    }
  }
}

pub fn Snapshots.set(edit self, handle: Handle, take shown: Value) {
  proved require @has_room(handle, shown)

  @total_size = @size_with(handle, shown)
  @values[handle] = shown
}
