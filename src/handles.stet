// The numbers by which a client asks for the inside of a scope or a value. A handle says how to
// find its value and doesn't hold it, so it costs little however large that value is.
import ./refusal { Refusal }
import ./thread { ThreadId }
import ./value { Key }

const max_handles = 50_000

pub type Handle = Int

// Frame 0 is a thread's innermost.
pub type Origin =
  | locals(frame: Int)
  | globals
  | expression(frame: Int, source: Text)
  | part(parent: Handle, key: Key)

pub data Target { thread: ThreadId, origin: Origin }

// A number is never used twice, so a handle that was released can't come to mean something else.
pub type Handles {
  pub readonly targets: Map<Handle, Target> = Map(),
  by_target: Map<Target, Handle> = Map(),
  pub readonly next: Handle = 1,
}
  claim every handle, _ in @targets { handle < @next }
  claim every target, handle in @by_target { @targets.get(handle) == target }

// Every handle that works now is either new, or already meant the same thing earlier.
pub spec fn Handles.revives_none_of(self, earlier: Handles) -> Bool {
  @next >= earlier.next and every handle, target in @targets {
    handle >= earlier.next or earlier.targets.get(handle) == target
  }
}

// Every earlier handle still works, and any others are new ones for this thread.
pub spec fn Handles.only_adds_to(self, earlier: Handles, id: ThreadId) -> Bool {
  @revives_none_of(earlier)
    and (every handle, target in earlier.targets { @targets.get(handle) == target })
    and every handle, target in @targets { handle < earlier.next or target.thread == id }
}

pub fn Handles.new() -> Handles { Handles {} }

// Returns the target's handle if it has one, so that refreshing a view doesn't use up the limit.
pub fn Handles.grant(edit self, target: Target) -> Handle fails Refusal {
  claim if succeeds { @targets.get(result) == target }
  claim @only_adds_to(old self, target.thread)

  if @by_target.get(target) is some(known) { return known }
  if @targets.size >= max_handles {
    fail Refusal { code: :over_limit, message: "a session has at most {max_handles} handles" }
  }

  handle = @next
  @next += 1
  @targets[handle] = target
  @by_target[target] = handle
  handle
}

pub fn Handles.target(self, handle: Handle) -> Target fails Refusal {
  if @targets.get(handle) is some(target) { return target }
  if 1 <= handle < @next {
    fail Refusal { code: :stale_handle, message: "this handle's thread has resumed or ended" }
  }

  fail Refusal { code: :unknown_handle, message: "there is no handle {handle}" }
}

pub fn Handles.release(edit self, ids: [ThreadId]) {
  @targets.retain((_, target) => not ids.has(target.thread))
  @by_target.retain((target, _) => not ids.has(target.thread))
}

pub fn Handles.release_all(edit self) {
  @targets.clear()
  @by_target.clear()
}
