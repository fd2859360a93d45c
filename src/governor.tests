// Brakes one tick at a time, and returns how far the tape goes while it's above the limit.
fn distance_above(limit: Speed, speed: Speed, braking: Braking) -> Int {
  var now = speed, distance = 0
  while now > limit {
    distance += now
    now = max(now - braking, 0)
  }

  distance
}

test "the approach speed leaves room to brake, and wastes little of it" (
  limit: Speed,
  gap: Position,
  braking: Braking,
) {
  speed = approach_speed(limit, gap, braking)
  expect distance_above(limit, speed, braking) <= gap
  expect speed == max_speed or distance_above(limit, speed + 1, braking) + 2 * (speed + 1) >= gap
}

test "an end of the tape only holds back tape that's heading for it" {
  reel = Reel { length_mm: 100_000 }
  expect top_speed(reel, Span.at(0), :back, 50) == 0
  expect top_speed(reel, Span.at(0), :forward, 50) == max_speed
  expect top_speed(reel, Span.at(reel.length()), :forward, 50) == 0
  expect top_speed(reel, Span.at(reel.length()), :back, 50) == max_speed
}
