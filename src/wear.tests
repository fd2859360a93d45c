type Ticks = Int where 0 <= it <= 80
data Move { direction: Direction, ticks: Ticks }

const step = 40_000

// Makes the moves on a tape of three stretches, and calls `watch` with the start of each step of
// tape that passes the heads.
fn worn_by(moves: [Move], watch: fn(Position)) -> Wear {
  var wear = Wear.new(3 * stretch_length), position = 0
  for move in moves {
    for _ in 0..move.ticks {
      next = position + move.direction.signed(step)
      if next < 0 or next > 3 * stretch_length { break }
      wear.record(position, move.direction, step)
      watch(min(position, next))
      position = next
    }
  }

  wear
}

fn passes_after(moves: [(Direction, Ticks)]) -> List<Size> {
  worn_by(moves.map(((direction, ticks)) => Move { direction, ticks }), _ => {}).passes
}

// A stretch is 25 steps long.
expect passes_after([(:forward, 75), (:back, 75)]) == [2, 2, 2]
expect passes_after([(:forward, 25)]) == [1, 0, 0]
expect passes_after([(:forward, 26)]) == [1, 1, 0]
expect passes_after([(:forward, 50), (:back, 25)]) == [1, 2, 0]
expect passes_after([(:forward, 30), (:back, 1), (:forward, 1), (:back, 1)]) == [1, 4, 0]

test "a pause isn't a pass, and one tick can reach into a second stretch" {
  var wear = Wear.new(stretch_length + 1000)
  wear.record(stretch_length - 20, :forward, 10)
  wear.record(stretch_length - 10, :back, 0)
  wear.record(stretch_length - 10, :forward, 20)
  expect wear.passes == [1, 1]
}

test "a count is at least that of its most worn spot, and at most the number of moves" (
  moves: List<Move>,
) {
  var exact = List.filled(75, 0)
  wear = worn_by(moves, start => exact[start / step] += 1)
  for spot, count in exact { expect count <= wear.passes[spot / 25] <= moves.size }
}

// Speeds that do and don't divide a stretch, so that runs end on its edges and beside them.
type Pace = still | crawl | uneven | fast
data Leg { direction: Direction, pace: Pace, ticks: Ticks }

test "a stretch's count is just the number of runs that touched it" (legs: List<Leg>) {
  var wear = Wear.new(3_000_000), position = 0

  // The places where the tape started, reversed and ended.
  var turns: List<Int> = [0], heading = Direction.forward
  for leg in legs {
    speed = [0, 1, 39_999, 40_000][Int(leg.pace)]
    for _ in 0..leg.ticks {
      next = position + leg.direction.signed(speed)
      if next < 0 or next > 3_000_000 { break }
      wear.record(position, leg.direction, speed)
      if speed > 0 and leg.direction != heading {
        turns.push(position)
        heading = leg.direction
      }

      position = next
    }
  }

  turns.push(position)
  var expected: List<Size> = [0, 0, 0]
  for i in 1..turns.size {
    (low, high) = (min(turns[i - 1], turns[i]), max(turns[i - 1], turns[i]))
    for metre in 0..3 {
      if max(low, metre * 1_000_000) < min(high, (metre + 1) * 1_000_000) { expected[metre] += 1 }
    }
  }

  expect wear.passes == expected
}
