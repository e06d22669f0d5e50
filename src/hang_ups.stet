// Records that members have hung up. A member whose command can't be saved is told, and can send it
// again, but nobody sends a hang-up again. So each is kept here until it's saved.
import error
import queue
import tasks
import ./state { ConnectionId }
import ./timekeeper { Stopping, Timekeeper }

const hang_ups_per_change = 1_000

pub shared port Unsaved = queue.Queue<ConnectionId> { handle }

pub fn new() -> queue.Queue<ConnectionId> { queue.Queue<ConnectionId>.new(Size.max_items()) }

fn unsaved(take request: queue.Request<ConnectionId>) -> queue.Response<ConnectionId> {
  Unsaved.handle(request)
}

pub fn add(id: ConnectionId) {
  if not queue.try_put(unsaved, id) { panic("the queue has no limit, and is never closed") }
}

// Runs until the server stops. Any that are left need no saving, since adjourning ends every
// session.
pub fn keep_saving(keeper: Timekeeper) {
  while queue.pop_many(unsaved, hang_ups_per_change) is :ok(ids) {
    save(ids, keeper) catch Stopping(_) { return }
  }
}

// Tries once a second until it succeeds. That's always safe, since a connection only ends once.
fn save(ids: [ConnectionId], keeper: Timekeeper) fails Stopping {
  while not try_to_save(ids, keeper) {
    if tasks.sleep(1s) is not :woke { fail Stopping {} }  // Only the server's end cancels this.
  }
}

fn try_to_save(ids: [ConnectionId], keeper: Timekeeper) -> Bool fails Stopping {
  keeper.change((state, tx) => {
    tx.allow_when_full()
    state.disconnect(ids, tx.now)
  }) catch error.Error(e) {
    Log.line("can't save that a member left: {e}")
    return false
  }

  true
}
