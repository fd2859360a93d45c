// The tape that a transfer copies, and where the heads are in relation to it.
must not panic

import ./governor { Braking }
import ./reel { Millimetres }
import ./units { Position, Span, Speed, um_per_mm }

// A run-up has this much to spare, in micrometres, since the deck won't stop just at its start, and
// has to be sure that it's up to speed before the passage.
const run_up_spare = 20_000

pub data Passage { from_mm: Millimetres, to_mm: Millimetres } where from_mm < to_mm

pub fn Passage.start(self) -> Position { @from_mm * um_per_mm }

pub fn Passage.end(self) -> Position { @to_mm * um_per_mm }

// Where play has to begin. That's before the start of the tape, if there's no room for a run-up.
// The tape always speeds up at least as quickly as it brakes.
pub fn Passage.run_up_start(self, play_speed: Speed, braking: Braking) -> Int {
  @start() - play_speed * play_speed / (2 * braking) - run_up_spare
}

// Whether any of the passage may have gone by in a forward tick that ended in `heads`.
pub fn Passage.may_be_in_tick(self, heads: Span, speed: Speed) -> Bool {
  @start() < heads.high and heads.low - speed < @end()
}
