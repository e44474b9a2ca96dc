// Wakes the controller's connection when its edit reaches OUT, so that it sends `finished`. The
// deck doesn't wait for this timer, so if it's late, then only the notice is.
import shared_state
import ./suite { SharedSuite }
import ./wakeups

// Runs until it's canceled.
pub fn run() {
  claim never uses shared_state.change

  loop {
    (controller, end_time) =
      shared_state.read(SharedSuite, suite => (suite.controller(), suite.deck.edit_end_time()))
    now = Clock.monotonic()
    var timeout = forever
    if controller is some(client) and end_time is some(due) {
      if now < due {
        timeout = timeout_for(due - now)
      } else {
        wakeups.for_client(client).wake_all()
      }
    }

    if wakeups.for_edit_timer.wait(timeout) is :canceled { return }
  }
}

// Returns how long to wait before looking again, when the edit has that long to go. Linux may end a
// wait late by up to 0.5% of its length, so this stops short.
fn timeout_for(time_left: Duration) -> Duration {
  require time_left > 0s

  // The timer never sleeps past OUT, however far off that is, even if its wait lasts 1% too long.
  claim result.micros() + result.micros() / 100 <= time_left.micros()

  // Nor does it spin.
  claim result.micros() * 2 > time_left.micros()

  time_left - time_left / 100
}
