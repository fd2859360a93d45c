const standard = Reel { length_mm: 762_000 }

// Moves the tape one tick, to `position`, and returns the new estimate.
fn after_tick(reel: Reel, before: Span, direction: Direction, to: Position, speed: Speed) -> Span {
  readings = sensors.measure(reel, to, speed)
  update(reel, before, direction, readings, proof_only(Truth { position: to, speed }))
}

test "a fast wind loses metres on the counter, and the reels correct it" {
  var span = Span { low: 0, high: 0 }, position = 0, counter = 0
  for _ in 0..15_000 {
    position += units.max_speed
    counter += sensors.measure(standard, position, units.max_speed).counted
    span = after_tick(standard, span, :forward, position, units.max_speed)
    expect span.has(position) and span.reach() <= 50
  }

  expect (position, counter) == (600_000_000, 588_000_000)
}

test "one tick at play speed finds the place to within a millimetre, from no knowledge at all" {
  position = each(1524, 100_000_000, 381_000_000, 761_000_000)
  span = after_tick(standard, standard.whole_tape(), each(Direction.all), position, 1524)
  expect span.has(position) and span.reach() < 1000
}

test "at a crawl the reels say little, and the counter keeps the estimate tight" {
  before = Span { low: 300_000_000, high: 300_000_010 }
  expect after_tick(standard, before, :back, 299_999_997, 8)
    == Span { low: 299_999_992, high: 300_000_002 }
}
