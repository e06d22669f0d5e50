// Records that members have hung up. A member whose command can't be saved is told, and can send it
// again, but nobody sends a hang-up again. So each is kept here until it's saved.
import error
import queue
import tasks
import ./state { CallId }
import ./timekeeper { Stopping, Timekeeper }

const calls_per_change = 1_000

pub shared port Unsaved = queue.Queue<CallId> { handle }

pub fn new() -> queue.Queue<CallId> { queue.Queue<CallId>.new(Size.max_items()) }

fn unsaved(take request: queue.Request<CallId>) -> queue.Response<CallId> {
  Unsaved.handle(request)
}

pub fn add(call: CallId) {
  if not queue.try_put(unsaved, call) { panic("the queue has no limit, and is never closed") }
}

// Runs until the server stops. Any that are left need no saving, since adjourning ends every
// session.
pub fn keep_saving(keeper: Timekeeper) {
  while queue.pop_many(unsaved, calls_per_change) is :ok(calls) {
    save(calls, keeper) catch Stopping(_) { return }
  }
}

// Tries once a second until it succeeds. That's always safe, since a call only ends once.
fn save(calls: [CallId], keeper: Timekeeper) fails Stopping {
  while not try_to_save(calls, keeper) {
    if tasks.sleep(1s) is not :woke { fail Stopping {} }  // Only the server's end cancels this.
  }
}

fn try_to_save(calls: [CallId], keeper: Timekeeper) -> Bool fails Stopping {
  keeper.change((state, tx) => {
    tx.allow_when_full()
    state.end_calls(calls, tx.now)
  }) catch error.Error(e) {
    Log.line("can't save that a member left: {e}")
    return false
  }

  true
}
