// Ticks the deck in step with the clock, and sleeps while the deck is at rest.
import shared_state
import tasks
import ./state { Shared, is_at_rest, order_given }
import ./units { ticks_per_second }

// How many times faster than real time the deck runs.
pub type Speedup = Int where 1 <= it <= 1000

// Returns when it's canceled.
pub fn run(speedup: Speedup) {
  while order_given.wait_until(forever, () => not is_at_rest()) {
    // Beats are timed from the start, so a late one is made up for and the tape keeps its speed.
    var next_beat = Clock.monotonic()
    while not is_at_rest() {
      next_beat += 1s / ticks_per_second
      if tasks.sleep(max(next_beat - Clock.monotonic(), 0s)) is not :woke { return }
      shared_state.change(Shared, (state, tx) => state.advance(edit tx, speedup))
    }
  }
}
