// Brakes one tick at a time, and returns how far the tape goes while it's above the limit.
fn distance_above(limit: Speed, speed: Speed, braking: Braking) -> Int {
  var now = speed, distance = 0
  while now > limit {
    distance += now
    now = max(now - braking, 0)
  }

  distance
}

test "the approach speed leaves room to brake, and wastes little of it" (
  limit: Speed,
  gap: Position,
  braking: Braking,
) {
  speed = approach_speed(limit, gap, braking)
  expect distance_above(limit, speed, braking) <= gap
  expect speed == max_speed or distance_above(limit, speed + 1, braking) + 2 * (speed + 1) >= gap
}

fn course_from(position: Position, direction: Direction) -> Course {
  Course { heads: Span.at(position), direction, braking: 50 }
}

test "an end of the tape only holds back tape that's heading for it" {
  reel = Reel { length_mm: 100_000 }
  expect top_speed(reel, course_from(0, :back)) == 0
  expect top_speed(reel, course_from(0, :forward)) == max_speed
  expect top_speed(reel, course_from(reel.length(), :forward)) == 0
  expect top_speed(reel, course_from(reel.length(), :back)) == max_speed
}

// ## Marks that arrive while the tape runs

const plain = Reel { length_mm: 100_000 }

// The tape is going at 2000 mm/s and brakes at 1 m/s², somewhere within a millimetre of 50,000 mm.
fn is_taken(direction: Direction, reel: Reel, marks: Marks) -> Bool {
  heads = Span { low: 49_999_000, high: 50_001_000 }
  can_slow_for(reel, Course { heads, direction, braking: 64 }, units.speed_of(2000), marks)
}

// A stretch between two distances ahead of 50,000 mm.
fn ahead(direction: Direction, near_mm: Int, far_mm: Int, max_speed_mm_s: Int) -> Fragile {
  (from_mm, to_mm) = if direction is :forward { (near_mm, far_mm) } else { (-far_mm, -near_mm) }
  Fragile { from_mm: 50_000 + from_mm, to_mm: 50_000 + to_mm, max_speed_mm_s }
}

test "a new limit is in time if it's surely behind, high enough, or far enough to brake for" {
  direction = each(Direction.all)
  (near_mm, far_mm, limit, is_in_time) = each(
    (1501, 1600, 1000, true),  // Slowing to 1000 mm/s takes 1500 mm.
    (1500, 1600, 1000, false),
    (-9, 9, 2000, true),
    (-9, 9, 1999, false),
    (-9, -2, 1, true),
    (-9, -1, 1, false),
  )

  marks = Marks { fragile: [ahead(direction, near_mm, far_mm, limit)] }
  expect is_taken(direction, plain, marks) == is_in_time
}

test "a new splice needs room to brake before its margin" {
  reel = Reel { ..plain, splice_speed_mm_s: 1000 }
  expect is_taken(:forward, reel, Marks { splices_mm: [51_551, 49_948] })
  expect not is_taken(:forward, reel, Marks { splices_mm: [90_000, 51_550] })
  expect not is_taken(:back, reel, Marks { splices_mm: [50_051] })
}

test "a new limit is in time if the tape is already braking for one that's as near and as low" {
  direction = each(Direction.all)
  (near_mm, far_mm, limit, is_in_time) = each(
    (1500, 1600, 1000, true),
    (1500, 9000, 1001, true),
    (1499, 1600, 1000, false),
    (1500, 1600, 999, false),
  )

  // The last of these may have gone by, so it's no help.
  older = [ahead(direction, 1500, 1600, 1000), ahead(direction, -9, 0, 1)]
  marks = Marks { fragile: [ahead(direction, near_mm, far_mm, limit)] }
  expect is_taken(direction, Reel { ..plain, fragile: older }, marks) == is_in_time
}
