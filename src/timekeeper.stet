// Runs the speakers' and the items' clocks. Every change to the meeting goes through here, so that
// it's made on a floor whose time is up to date, and never after the server is told to stop.
import error
import tasks
import server/listener
import server/rules
import server/saved_state
import ./floor { Setup }
import ./state { database, State }

// Turns are timed by the steady clock, so setting the machine's date doesn't affect them.
pub type Timekeeper { started: MonotonicTime }

// Picks the meeting up from where the server's last run left it, and starts the clock from 0.
pub fn start(setup: Setup) -> Timekeeper {
  database.change(rules.no_caller(), (state, tx) => {
    tx.allow_when_full()

    // If that run crashed, the meeting is only known to have lasted until its last event.
    state.reconvene(setup, state.last_event_at() else tx.now)
  })

  Timekeeper { started: Clock.monotonic() }
}

pub fn Timekeeper.now_ms(self) -> Int { (Clock.monotonic() - @started).ms() }

// Returns once the change is on disk.
pub fn Timekeeper.change<T: Copy + Owned>(self, apply: saved_state.Edit<State, T>) -> T {
  check_not_stopping()

  // The clock is read here, since the change may wait behind others until after a stop. One that
  // was taken up later may also get ahead of it.
  taken_up_ms = @now_ms()
  database.change(rules.no_caller(), (state, tx) => {
    state.advance_clock(max(taken_up_ms, state.clock_ms), tx.now)
    apply(edit state, edit tx)
  })
}

// Ends each turn and item when its time runs out, even if nobody sends anything.
pub fn Timekeeper.run(self) {
  while not tasks.is_canceled() {
    @await_alarm() catch e {
      error.Error(failure) = e else return  // The server is stopping.
      Log.line("can't end a turn or an item: {failure}")
      _ = tasks.sleep(1s)
    }
  }
}

// Waits until the turn or the item runs out, and saves that. Returns early if the alarm moves.
fn Timekeeper.await_alarm(self) fails error.Error | Stopping {
  alarm_ms = database.state().alarm_ms()
  moved = database.watch(state => state.alarm_ms() != alarm_ms)
  timeout = if alarm_ms is some(ms) { Duration.from_ms(ms - @now_ms()) } else { forever }
  if moved.key.wait_until(timeout, () => moved.is_due()) or tasks.is_canceled() { return }
  @change((_, tx) => tx.allow_when_full())
}

// ## Stopping
// A stop goes from the signal to the disk in four steps.
// 1. SIGTERM or SIGINT arrives, and `note_stop` reads the clocks.
// 2. From then on `check_not_stopping` fails, so nothing more is taken up. That ends the timer
//    above and hang_ups.keep_saving, and a line that arrives gets `BYE shutdown` in talk.stet.
// 3. The listener says goodbye to the other connections, and `serve` returns once all have ended.
//    That may take some seconds.
// 4. `sit` saves State.adjourn, which clears the floor and ends every session as of step 1.

// The server has been told to stop, so the meeting stands still.
pub data Stopping {}

pub fn check_not_stopping() fails Stopping {
  if listener.is_stopping() { fail Stopping {} }
}

// Holds the meeting while `serve` runs, and then adjourns it. If that can't be saved, the next
// start clears the floor, as it does after a crash.
pub fn Timekeeper.sit(self, serve: concurrent fn()) {
  (stop_ms, stopped_at) = tasks.cancel_when(() => @note_stop(), serve)
  database.change(rules.no_caller(), (state, tx) => {
    tx.allow_when_full()
    state.adjourn(stop_ms, stopped_at)
  }) catch e {
    Log.line("can't save that the meeting stopped: {e}")
  }
}

// Returns both clocks' readings from when the signal came, but only once the end of `serve` cancels
// it. If `serve` ends with no signal, that cancels the first wait too, and they're from then.
fn Timekeeper.note_stop(self) -> (Int, Moment) {
  _ = Signal.wait_for_term()
  readings = (@now_ms(), Clock.now())

  // To return now would cancel `serve`, and cut off the replies and goodbyes that are still due.
  _ = tasks.sleep(forever)
  readings
}
