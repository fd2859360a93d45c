// How hard the tape is pulled, and how quickly its speed may change.
//
// The motors always hold the tape taut. To change its speed, one motor pulls harder, and the tape
// has to drag the other reel along. Tension is in millinewtons, and acceleration is in micrometres
// per tick per tick, which is 1/64 m/s². It's positive toward the take-up reel.
must not panic

import ./pack
import ./reel { Reel }
import ./units { Position, Span }

const mass_times_acceleration_per_mn = 64_000

// About 2 m/s², however light the reels are.
pub const max_acceleration = 128

pub type Acceleration = Int where -max_acceleration <= it <= max_acceleration

pub fn at_steady_speed(reel: Reel) -> Int { reel.max_tension_mn / 3 }

pub fn at(reel: Reel, position: Position, acceleration: Acceleration) -> Int {
  require position <= reel.length()

  // Above a third of the limit, force is mass times acceleration. A millinewton is a thousand
  // million milligram micrometres per second squared.
  spec dragged = pack.mass(reel, if acceleration > 0 { reel.length() - position } else { position })
  claim result == reel.max_tension_mn / 3 + dragged * acceleration.abs() * 125 * 125 / 1_000_000_000

  on_dragged_reel = if acceleration > 0 { reel.length() - position } else { position }
  drag = pack.mass(reel, on_dragged_reel) * acceleration.abs()
  at_steady_speed(reel) + drag / mass_times_acceleration_per_mn
}

// How quickly the speed may rise or fall, if the heads may be anywhere in `span`.
pub fn safe_acceleration(reel: Reel, span: Span) -> Acceleration {
  require span.high <= reel.length()
  claim result >= 0
  claim result * heavier_reel(reel, span)
    <= (reel.max_tension_mn - at_steady_speed(reel)) * mass_times_acceleration_per_mn

  spare = (reel.max_tension_mn - at_steady_speed(reel)) * mass_times_acceleration_per_mn
  min(spare / (heavier_reel(reel, span) + 1), max_acceleration)
}

fn heavier_reel(reel: Reel, span: Span) -> Int {
  require span.high <= reel.length()

  take_up = heaviest(reel, span.low, span.high)
  supply = heaviest(reel, reel.length() - span.high, reel.length() - span.low)
  max(take_up, supply)
}

// No less than the mass of any pack that holds from `least` to `most`.
fn heaviest(reel: Reel, least: Position, most: Position) -> Int {
  pack.empty_reel_mass(reel, least) + pack.tape_mass(reel, most)
}

pub proof fn safe_acceleration_is_safe(
  reel: Reel,
  span: Span,
  position: Position,
  acceleration: Acceleration,
) {
  require span.high <= reel.length(), span.has(position)
  require acceleration.abs() <= safe_acceleration(reel, span)

  claim at(reel, position, acceleration) <= reel.max_tension_mn

  length = reel.length()
  pack.masses_as_a_pack_grows(reel, span.low, position)
  pack.masses_as_a_pack_grows(reel, position, span.high)
  pack.masses_as_a_pack_grows(reel, length - span.high, length - position)
  pack.masses_as_a_pack_grows(reel, length - position, length - span.low)

  dragged = pack.mass(reel, if acceleration > 0 { length - position } else { position })
  prove dragged <= heavier_reel(reel, span)
}
