type Ticks = Int where 0 <= it <= 80
data Trip { direction: Direction, ticks: Ticks }

const step = 40_000

// Makes the trips on a tape of three metres, and calls `watch` with the start of each step of
// tape that passes the heads.
fn worn_by(trips: [Trip], watch: fn(Position)) -> Wear {
  var wear = Wear.new(3 * um_per_metre), position = 0
  for trip in trips {
    for _ in 0..trip.ticks {
      next = position + trip.direction.signed(step)
      if next < 0 or next > 3 * um_per_metre { break }
      wear.record(position, trip.direction, step)
      watch(min(position, next))
      position = next
    }
  }

  wear
}

fn passes_after(trips: [(Direction, Ticks)]) -> List<Size> {
  worn_by(trips.map(((direction, ticks)) => Trip { direction, ticks }), _ => {}).passes
}

// A metre is 25 steps long.
expect passes_after([(:forward, 75), (:back, 75)]) == [2, 2, 2]
expect passes_after([(:forward, 25)]) == [1, 0, 0]
expect passes_after([(:forward, 26)]) == [1, 1, 0]
expect passes_after([(:forward, 50), (:back, 25)]) == [1, 2, 0]
expect passes_after([(:forward, 30), (:back, 1), (:forward, 1), (:back, 1)]) == [1, 4, 0]

test "a pause isn't a pass, and one tick can reach into a second metre" {
  var wear = Wear.new(um_per_metre + 1000)
  wear.record(um_per_metre - 20, :forward, 10)
  wear.record(um_per_metre - 10, :back, 0)
  wear.record(um_per_metre - 10, :forward, 20)
  expect wear.passes == [1, 1]
}

test "a count is at least that of its most worn spot, and at most the number of trips" (
  trips: List<Trip>,
) {
  var exact = List.filled(75, 0)
  wear = worn_by(trips, start => exact[start / step] += 1)
  for spot, count in exact { expect count <= wear.passes[spot / 25] <= trips.size }
}

// Speeds that do and don't divide a metre, so that runs end on its edges and beside them.
type Pace = still | crawl | uneven | fast
data Leg { direction: Direction, pace: Pace, ticks: Ticks }

test "a metre's count is just the number of runs that touched it" (legs: List<Leg>) {
  var wear = Wear.new(3_000_000), position = 0

  // The places where the tape started, reversed and ended.
  var turns: List<Int> = [0], heading = Direction.forward
  for leg in legs {
    speed = [0, 1, 39_999, 40_000][Int(leg.pace)]
    for _ in 0..leg.ticks {
      next = position + leg.direction.signed(speed)
      if next < 0 or next > 3_000_000 { break }
      wear.record(position, leg.direction, speed)
      if speed > 0 and leg.direction != heading {
        turns.push(position)
        heading = leg.direction
      }

      position = next
    }
  }

  turns.push(position)
  var expected: List<Size> = [0, 0, 0]
  for i in 1..turns.size {
    (low, high) = (min(turns[i - 1], turns[i]), max(turns[i - 1], turns[i]))
    for metre in 0..3 {
      if max(low, metre * 1_000_000) < min(high, (metre + 1) * 1_000_000) { expected[metre] += 1 }
    }
  }

  expect wear.passes == expected
}
