// Counts how many times each metre of tape has passed the heads.
//
// A metre gets one pass for each run over any part of it, and a run lasts until the tape
// reverses. So rocking to and fro on one spot is counted, and pausing isn't.
must only panic explicitly

import ./units { Direction, Position, Speed }

pub const um_per_metre = 1_000_000

// The metre that was counted last, and the way that the tape was going.
data Visit { metre: Size, direction: Direction }

pub type Wear { pub readonly passes: List<Size>, latest: Visit? = none }

pub fn Wear.new(tape_length: Position) -> Wear {
  claim result.passes.size == tape_length.ceil_div(um_per_metre)
  claim every count in result.passes { count == 0 }
  claim every point in 0..tape_length { result.sure_passes(point, 0) == 0 }

  Wear { passes: List.filled(tape_length.ceil_div(um_per_metre), 0) }
}

// Records a tick in which the tape moves on from `from`.
pub fn Wear.record(edit self, from: Position, direction: Direction, speed: Speed) {
  spec to = from + direction.signed(speed)
  proved require 0 <= min(from, to) and max(from, to) <= @passes.size * um_per_metre
  claim @passes.size == old @passes.size
  claim @has_counted(old self, from, to)

  if speed == 0 { return }

  // A tick is much shorter than a metre, so its first and last micrometres touch all that it
  // does.
  (first, last) = match direction {
    :forward => (from, from + speed - 1)
    :back => (from - 1, from - speed)
  }

  @visit(Visit { metre: first / um_per_metre, direction })
  @visit(Visit { metre: last / um_per_metre, direction })
}

fn Wear.visit(edit self, visit: Visit) {
  require visit.metre < @passes.size

  if @latest == visit { return }
  @passes[visit.metre] += 1
  @latest = visit
}

// Whether every micrometre of tape between the two positions has gained a pass, and none has lost
// one.
pub spec fn Wear.has_counted(self, before: Wear, from: Int, to: Int) -> Bool {
  @passes.size == before.passes.size and every point in 0..@passes.size * um_per_metre {
    crossings = if min(from, to) <= point < max(from, to) { 1 } else { 0 }
    @sure_passes(point, to) >= before.sure_passes(point, from) + crossings
  }
}

// The count for a point's metre, less the current pass if that hasn't reached the point yet.
pub spec fn Wear.sure_passes(self, point: Int, heads: Int) -> Int {
  metre = point / um_per_metre
  is_still_ahead = @latest is some(visit)
    and visit.metre == metre
    and (visit.direction is :forward) == (point >= heads)
  (@passes.get(metre) else 0) - if is_still_ahead { 1 } else { 0 }
}
