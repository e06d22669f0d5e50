// Records that members have hung up. A member whose command can't be saved is told, and can send it
// again, but nobody sends a hang-up again. So each is kept here until it's saved.
import error
import queue
import tasks
import ./state { CallId }
import ./timekeeper { Stopping, Timekeeper }

const calls_per_change = 1_000

pub shared port Unsaved = queue.Queue<CallId> { handle }

pub fn new() -> queue.Queue<CallId> { queue.Queue<CallId>.new(Size.max_items()) }

fn unsaved(take request: queue.Request<CallId>) -> queue.Response<CallId> {
  Unsaved.handle(request)
}

pub fn add(call: CallId) {
  if not queue.try_put(unsaved, call) { panic("the queue has no limit, and is never closed") }
}

// Runs until the server stops, when Timekeeper.sit records that everyone has left. Trying again is
// always safe, since a call only ends once.
pub fn keep_saving(keeper: Timekeeper) {
  while queue.pop_many(unsaved, calls_per_change) is :ok(calls) {
    while not (save(calls, keeper) catch Stopping(_) { return }) {
      if tasks.sleep(1s) is not :woke { return }
    }
  }
}

fn save(calls: [CallId], keeper: Timekeeper) -> Bool {
  keeper.change((state, tx) => {
    tx.allow_when_full()
    state.end_calls(calls, tx.now)
  }) catch error.Error(e) {
    Log.line("can't save that a member left: {e}")
    return false
  }

  true
}
