// The numbers by which a client asks for the inside of a scope or a value.
//
// Every handle has a target, which says where its value came from. A handle shows its kept value if
// it has one, and otherwise whatever is at its target now, which costs little however large that
// is.
import ./kept_values { KeptValues }
import ./refusal { Refusal }
import ./thread { ThreadId }
import ./value { Key, Value }

const max_handles = 50_000

pub type Handle = Int

// Frame 0 is a thread's innermost.
pub type Origin =
  | locals(frame: Int)
  | globals
  | expression(frame: Int, source: Text)
  | part(parent: Handle, key: Key)

pub data Target { thread: ThreadId, origin: Origin }

// A number is never used twice, so a handle that was released can't come to mean something else.
pub type Handles {
  pub readonly targets: Map<Handle, Target> = Map(),
  by_target: Map<Target, Handle> = Map(),
  kept_values: Map<ThreadId, KeptValues> = Map(),
  pub readonly next: Handle = 1,
}
  claim every handle, _ in @targets { handle < @next }
  claim every target, handle in @by_target { @targets.get(handle) == target }

  // A kept value goes when its handle does.
  claim every id: ThreadId, handle: Handle {
    if @kept_value(id, handle) is not none { @targets.get(handle)?.thread == id }
  }

  // Until then, only another value that comes with that handle replaces it.
  claim every method except [grant_and_keep] {
    every id: ThreadId, handle: Handle {
      if @targets.has(handle) {
        identical(@kept_value(id, handle), (old self).kept_value(id, handle))
      }
    }
  }

// Every handle that works now is either new, or already meant the same thing earlier.
pub spec fn Handles.revives_none_of(self, earlier: Handles) -> Bool {
  @next >= earlier.next and every handle, target in @targets {
    handle >= earlier.next or earlier.targets.get(handle) == target
  }
}

// Every earlier handle still works, and any others are new ones for this thread.
pub spec fn Handles.only_adds_to(self, earlier: Handles, id: ThreadId) -> Bool {
  @revives_none_of(earlier)
    and (every handle, target in earlier.targets { @targets.get(handle) == target })
    and every handle, target in @targets { handle < earlier.next or target.thread == id }
}

pub fn Handles.new() -> Handles { Handles {} }

// Returns the target's handle if it has one, so that refreshing a view doesn't use up the limit.
pub fn Handles.grant(edit self, target: Target) -> Handle fails Refusal {
  claim if succeeds { @targets.get(result) == target }
  claim @only_adds_to(old self, target.thread)

  if @by_target.get(target) is some(known) { return known }
  if @targets.size >= max_handles {
    fail Refusal { code: :over_limit, message: "a session has at most {max_handles} handles" }
  }

  handle = @next
  @next += 1
  @targets[handle] = target
  @by_target[target] = handle
  handle
}

// Grants a handle that shows this value, until it's granted with another.
pub fn Handles.grant_and_keep(edit self, target: Target, take shown: Value) -> Handle
    fails Refusal {
  claim if succeeds { @targets.get(result) == target }
  claim @only_adds_to(old self, target.thread)
  claim if fails { identical(self, old self) }
  claim every id: ThreadId, handle: Handle {
    if succeeds and id == target.thread and handle == result {
      identical(@kept_value(id, handle), some(shown))
    } else {
      identical(@kept_value(id, handle), (old self).kept_value(id, handle))
    }
  }

  // This comes first, so that a refusal leaves no new handle behind.
  empty = KeptValues.new()
  kept = @kept_values.get(target.thread) else empty
  kept.require_room(@by_target.get(target), shown)

  handle = @grant(target)
  @kept_values.get_or_insert(target.thread, empty).set(handle, shown)
  handle
}

pub fn Handles.kept_value(self, id: ThreadId, handle: Handle) -> Value? {
  (try @kept_values.get(id)).values.get(handle)
}

pub fn Handles.target(self, handle: Handle) -> Target fails Refusal {
  if @targets.get(handle) is some(target) { return target }
  if 1 <= handle < @next {
    fail Refusal { code: :stale_handle, message: "this handle's thread has resumed or ended" }
  }

  fail Refusal { code: :unknown_handle, message: "there is no handle {handle}" }
}

pub fn Handles.release(edit self, ids: [ThreadId]) {
  @targets.retain((_, target) => not ids.has(target.thread))
  @by_target.retain((target, _) => not ids.has(target.thread))
  @kept_values.retain((id, _) => not ids.has(id))
}

pub fn Handles.release_all(edit self) {
  @targets.clear()
  @by_target.clear()
  @kept_values.clear()
}
