// How fast the tape may go, so that it can always brake in time for what lies ahead.
must not panic

part proofs/governor

import ./reel { Reel }
import ./tension
import ./units { Direction, Position, Span, Speed, max_speed }

// How much the speed falls in each tick of braking.
pub type Braking = Int where 1 <= it <= tension.max_acceleration

// Tape that the heads may only touch at `limit` or slower.
pub data Zone { span: Span, limit: Speed }

// The highest speed from which the tape can slow to `limit` within `gap`.
//
// It solves speed² - limit² = 2 × braking × (gap - speed), which is the usual braking distance
// after one more tick at this speed.
pub fn approach_speed(limit: Speed, gap: Position, braking: Braking) -> Speed {
  root = (2 * braking * gap + limit * limit + braking * braking).isqrt()
  min(max(root - braking, limit), max_speed)
}

// The highest speed that this zone allows, if the heads may be anywhere in `heads`.
pub fn Zone.top_speed(self, heads: Span, direction: Direction, braking: Braking) -> Speed {
  if @is_behind(heads, direction) { return max_speed }
  approach_speed(@limit, @gap(heads, direction), braking)
}

fn Zone.is_behind(self, heads: Span, direction: Direction) -> Bool {
  if direction is :forward { @span.high < heads.low } else { @span.low > heads.high }
}

// The least tape that may be left before the zone. It's 0 if the heads may be in it already.
fn Zone.gap(self, heads: Span, direction: Direction) -> Position {
  max(if direction is :forward { @span.low - heads.high } else { heads.low - @span.high }, 0)
}

fn end_zone(reel: Reel, direction: Direction) -> Zone {
  Zone { span: Span.at(if direction is :forward { reel.length() } else { 0 }), limit: 0 }
}

// The highest speed that every zone of the reel allows.
pub fn top_speed(reel: Reel, heads: Span, direction: Direction, braking: Braking) -> Speed {
  claim allows(reel, heads, direction, braking, result)

  end_zone(reel, direction).top_speed(heads, direction, braking)
}

pub spec fn allows(
  reel: Reel,
  heads: Span,
  direction: Direction,
  braking: Braking,
  speed: Int,
) -> Bool {
  speed <= end_zone(reel, direction).top_speed(heads, direction, braking)
}

// What's allowed anywhere in the estimate is allowed at the true position.
pub proof fn estimate_is_cautious(
  reel: Reel,
  heads: Span,
  position: Position,
  direction: Direction,
  braking: Braking,
  speed: Speed,
) {
  require heads.has(position), allows(reel, heads, direction, braking, speed)

  claim allows(reel, Span.at(position), direction, braking, speed)

  zone_is_cautious(end_zone(reel, direction), heads, position, direction, braking)
}

// A tick at an allowed speed stays on the tape, and after it, braking is always enough.
pub proof fn braking_is_enough(
  reel: Reel,
  from: Position,
  direction: Direction,
  braking: Braking,
  speed: Speed,
) {
  require from <= reel.length(), allows(reel, Span.at(from), direction, braking, speed)

  spec to = from + direction.signed(speed)
  claim 0 <= to <= reel.length() and allows(reel, Span.at(to), direction, braking, speed - braking)

  zone_is_obeyed(end_zone(reel, direction), from, direction, braking, speed)
  zone_can_be_braked_for(end_zone(reel, direction), from, to, direction, braking, speed)
}
