// Runs the speakers' and the items' clocks. Every change to the meeting goes through here, so that
// it's made on a floor whose time is up to date.
import error
import tasks
import server/rules
import server/saved_state
import ./floor { Setup }
import ./state { database, State }

// Turns are timed by the steady clock, so setting the machine's date doesn't affect them.
pub type Timekeeper { started: MonotonicTime }

// Picks the meeting up from where the server's last run left it, and starts the clock from 0.
pub fn start(setup: Setup) -> Timekeeper {
  database.change(rules.no_caller(), (state, tx) => {
    tx.allow_when_full()

    // If that run crashed, the meeting is only known to have lasted until its last event.
    state.reconvene(setup, state.last_event_at() else tx.now)
  })

  Timekeeper { started: Clock.monotonic() }
}

// Ends every turn and session, once the last connection has closed. If that can't be saved, it's
// left to the next start.
pub fn Timekeeper.adjourn(self) {
  @change((state, tx) => {
    tx.allow_when_full()
    state.reconvene(state.floor().setup, tx.now)
  }) catch e {
    Log.line("can't save that the meeting stopped: {e}")
  }
}

pub fn Timekeeper.now_ms(self) -> Int { (Clock.monotonic() - @started).ms() }

// Returns once the change is on disk.
pub fn Timekeeper.change<T: Copy + Owned>(self, apply: saved_state.Edit<State, T>) -> T {
  database.change(rules.no_caller(), (state, tx) => {
    state.advance_clock(@now_ms(), tx.now)
    apply(edit state, edit tx)
  })
}

// Ends each turn and item when its time runs out, even if nobody sends anything.
pub fn Timekeeper.run(self) {
  while not tasks.is_canceled() {
    @await_deadline() catch e {
      Log.line("can't end a turn or an item: {e}")
      _ = tasks.sleep(1s)
    }
  }
}

// Returns early if the deadline moves.
fn Timekeeper.await_deadline(self) fails error.Error {
  deadline = database.state().alarm_ms()
  moved = database.watch(state => state.alarm_ms() != deadline)
  timeout = if deadline is some(ms) { Duration.from_ms(ms - @now_ms()) } else { forever }
  if moved.key.wait_until(timeout, () => moved.is_due()) or tasks.is_canceled() { return }
  @change((_, tx) => tx.allow_when_full())
}
