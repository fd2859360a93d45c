// The simulation counts in whole micrometres and ticks, so it's exact and it repeats. A tick is
// 8 ms because every standard tape speed is then a whole number of micrometres per tick.
must not panic

pub const ticks_per_second = 125
pub const um_per_mm = 1000
pub const max_length_mm = 5_000_000
pub const max_length = max_length_mm * um_per_mm
pub const max_speed_mm_s = 5000
pub const max_speed = max_speed_mm_s * um_per_mm / ticks_per_second

// In micrometres per tick, so it's also how far the tape moves in one tick.
pub type Speed = Int where 0 <= it <= max_speed

pub type SpeedMmPerSecond = Int where 1 <= it <= max_speed_mm_s

pub fn speed_of(mm_per_second: SpeedMmPerSecond) -> Speed {
  mm_per_second * um_per_mm / ticks_per_second
}

// Forward is toward the take-up reel.
pub type Direction = forward | back

pub fn Direction.signed(self, amount: Int) -> Int {
  require amount >= 0

  if self is :forward { amount } else { -amount }
}

// A place on the tape, in micrometres from its start. For the heads, that's how much tape is on the
// take-up reel.
pub type Position = Int where 0 <= it <= max_length

// The tape from one place to another, including both.
pub data Span { low: Position, high: Position } where low <= high

pub fn Span.at(position: Position) -> Span { Span { low: position, high: position } }

pub fn Span.has(self, position: Int) -> Bool { @low <= position <= @high }

pub fn Span.middle(self) -> Position { (@low + @high) / 2 }

// The furthest that any place in the span is from its middle.
pub fn Span.reach(self) -> Position { @high - @middle() }
