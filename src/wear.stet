// Counts how many times each stretch of tape has passed the heads.
//
// A stretch gets one pass for each run over any part of it, and a run lasts until the tape
// reverses. So rocking to and fro on one spot is counted, and pausing isn't.
must only panic explicitly

import ./units { Direction, Position, Speed }

pub const stretch_length = 1_000_000

// The stretch that was counted last, and the way that the tape was going.
data Visit { stretch: Size, direction: Direction }

pub type Wear { pub readonly passes: List<Size>, latest: Visit? = none }

pub fn Wear.new(tape_length: Position) -> Wear {
  claim result.passes.size == tape_length.ceil_div(stretch_length)
  claim every count in result.passes { count == 0 }
  claim every point in 0..tape_length { result.sure_passes(point, 0) == 0 }

  Wear { passes: List.filled(tape_length.ceil_div(stretch_length), 0) }
}

// Records a tick in which the tape moves on from `from`.
pub fn Wear.record(edit self, from: Position, direction: Direction, speed: Speed) {
  spec to = from + direction.signed(speed)
  proved require 0 <= min(from, to) and max(from, to) <= @passes.size * stretch_length
  claim @passes.size == old @passes.size
  claim @has_counted(old self, from, to)

  if speed == 0 { return }

  // A tick is much shorter than a stretch, so its first and last micrometres touch all that it
  // does.
  (first, last) = match direction {
    :forward => (from, from + speed - 1)
    :back => (from - 1, from - speed)
  }

  @visit(Visit { stretch: first / stretch_length, direction })
  @visit(Visit { stretch: last / stretch_length, direction })
}

fn Wear.visit(edit self, visit: Visit) {
  require visit.stretch < @passes.size

  if @latest == visit { return }
  @passes[visit.stretch] += 1
  @latest = visit
}

// Whether every micrometre of tape between the two positions has gained a pass, and none has lost
// one.
pub spec fn Wear.has_counted(self, before: Wear, from: Int, to: Int) -> Bool {
  @passes.size == before.passes.size and every point in 0..@passes.size * stretch_length {
    crossings = if min(from, to) <= point < max(from, to) { 1 } else { 0 }
    @sure_passes(point, to) >= before.sure_passes(point, from) + crossings
  }
}

// The count for a point's stretch, less the current pass if that hasn't reached the point yet.
pub spec fn Wear.sure_passes(self, point: Int, heads: Int) -> Int {
  stretch = point / stretch_length
  is_still_ahead = @latest is some(visit)
    and visit.stretch == stretch
    and (visit.direction is :forward) == (point >= heads)
  (@passes.get(stretch) else 0) - if is_still_ahead { 1 } else { 0 }
}
