// What the deck can measure: a counter roller that slips, and a tachometer on each reel.
must not panic

import ./pack
import ./reel { Reel }
import ./units { Position, Speed, max_speed }

// The roller never loses more than one part in this many.
pub const worst_slip = 50

// A reel's speed, in microradians a second, rounded down.
pub type Spin = Int where 0 <= it <= 2_000_000_000

// What was measured in one tick.
pub data Readings {
  counted: Speed = 0,  // how far the roller turned, in micrometres
  supply: Spin = 0,
  take_up: Spin = 0,
}

// Takes the readings for a tick in which the tape arrived at `position`.
pub fn measure(reel: Reel, position: Position, speed: Speed) -> Readings {
  require position <= reel.length()
  claim result.fit(reel, position, speed)

  Readings {
    counted: counted(speed),
    supply: spin(reel, reel.length() - position, speed),
    take_up: spin(reel, position, speed),
  }
}

// All that the estimate of position may assume about the sensors.
pub spec fn Readings.fit(self, reel: Reel, position: Int, speed: Speed) -> Bool {
  hub = pack.hub_length(reel)
  @counted <= speed
    and (speed - @counted) * worst_slip <= speed
    and is_spin(@supply, hub + reel.length() - position, spin_product(reel, speed))
    and is_spin(@take_up, hub + position, spin_product(reel, speed))
}

pub spec fn is_spin(reading: Int, area: Int, product: Int) -> Bool {
  reading * reading * area <= product < (reading + 1) * (reading + 1) * area
}

// The slip rises from 0.2% at a crawl to 2% at top speed, where the tape rides on a film of air.
fn counted(speed: Speed) -> Speed {
  claim result <= speed and (speed - result) * worst_slip <= speed

  slip_per_10_000 = 20 + 180 * speed / max_speed
  speed - speed * slip_per_10_000 / 10_000
}

// A reel's spin squared, times its hub length plus its tape. That's the same for both reels, since
// spin is speed / radius.
pub fn spin_product(reel: Reel, speed: Speed) -> i128 {
  claim 0 <= result <= 8_000_000_000_000_000_000_000_000

  scale = 49_087_385_212_340_519  // π × (a million microradians × 125 ticks a second)²
  i128(speed * speed) * scale / reel.thickness_um
}

fn spin(reel: Reel, wound: Position, speed: Speed) -> Spin {
  claim is_spin(result, pack.hub_length(reel) + wound, spin_product(reel, speed))

  Int(spin_product(reel, speed) / (pack.hub_length(reel) + wound)).isqrt()
}
