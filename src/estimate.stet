// Works out where the tape is from the sensors alone.
//
// The estimate is a span that's sure to hold the true position. The counter moves it along, and
// widens it by the most that the roller could have slipped. The reels' speeds then narrow it again.
must not panic

import ./pack
import ./reel { Reel }
import ./sensors { Readings, Spin, worst_slip }
import ./units { Direction, Position, Span, Speed }

// What really happened in a tick. Only proofs can look at it, so the estimate can't cheat.
pub data Truth { position: Position, speed: Speed }

// Returns the estimate after a tick in which the tape moved.
pub fn update(
  reel: Reel,
  before: Span,
  direction: Direction,
  readings: Readings,
  truth: ProofOnly<Truth>,
) -> Span {
  proved require truth.position <= reel.length()
  proved require before.has(truth.position - direction.signed(truth.speed))
  proved require readings.fit(reel, truth.position, truth.speed)
  claim result.has(truth.position) and result.high <= reel.length()

  least = readings.counted
  most = least + least / (worst_slip - 1)
  (counter_low, counter_high) = match direction {
    :forward => (before.low + least, before.high + most)
    :back => (before.low - most, before.high - least)
  }

  spec product = sensors.spin_product(reel, truth.speed)
  proof least_wound_is_sure(reel, readings.take_up, readings.supply, truth.position, product)
  proof least_wound_is_sure(
    reel,
    readings.supply,
    readings.take_up,
    reel.length() - truth.position,
    product,
  )

  reels_low = least_wound(reel, readings.take_up, readings.supply)
  reels_high = reel.length() - least_wound(reel, readings.supply, readings.take_up)
  Span { low: max(counter_low, reels_low), high: min(counter_high, reels_high) }
}

// The least tape that can be on a reel, given its spin and the other reel's.
//
// The two packs always have the same total area, and each one's share of it is the other's spin
// squared, over the sum of both spins squared. A reading is up to 1 below the true spin.
fn least_wound(reel: Reel, own: Spin, other: Spin) -> Int {
  claim 0 <= result <= 1 << 40

  hub = pack.hub_length(reel)
  other_squared = i128(other) * other
  own_squared = i128(own + 1) * (own + 1)
  area = (2 * hub + reel.length()) * other_squared / (other_squared + own_squared)
  max(Int(area) - hub, 0)
}

proof fn least_wound_is_sure(reel: Reel, own: Spin, other: Spin, wound: Position, product: Int) {
  require wound <= reel.length()
  require sensors.is_spin(own, pack.hub_length(reel) + wound, product)
  require sensors.is_spin(other, pack.hub_length(reel) + reel.length() - wound, product)

  claim least_wound(reel, own, other) <= wound
}
