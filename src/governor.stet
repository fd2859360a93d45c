// How fast the tape may go, so that it can always brake in time for what lies ahead.
must not panic

part proofs/governor

import ./reel { Fragile, Marks, Millimetres, Reel, splice_margin_mm }
import ./tension
import ./units { Direction, Position, Span, Speed, max_speed, um_per_mm }

// How much the speed falls in each tick of braking.
pub type Braking = Int where 1 <= it <= tension.max_acceleration

// Where the heads may be, which way the tape is to go, and how hard it can brake.
pub data Course { heads: Span, direction: Direction, braking: Braking }

// The same course, with the heads known to be at `position`.
pub spec fn Course.at(self, position: Position) -> Course {
  Course { ..self, heads: Span.at(position) }
}

// Tape that the heads may only touch at `limit` or slower.
pub data Zone { span: Span, limit: Speed }

// The highest speed from which the tape can slow to `limit` within `gap`.
//
// It solves speed² - limit² = 2 × braking × (gap - speed), which is the usual braking distance
// after one more tick at this speed.
pub fn approach_speed(limit: Speed, gap: Position, braking: Braking) -> Speed {
  root = (2 * braking * gap + limit * limit + braking * braking).isqrt()
  min(max(root - braking, limit), max_speed)
}

// The highest speed that this zone allows.
pub fn Zone.top_speed(self, course: Course) -> Speed {
  if @is_behind(course) { return max_speed }
  approach_speed(@limit, @gap(course), course.braking)
}

fn Zone.is_behind(self, course: Course) -> Bool {
  match course.direction {
    :forward => @span.high < course.heads.low
    :back => @span.low > course.heads.high
  }
}

// The least tape that may be left before the zone. It's 0 if the heads may be in it already.
fn Zone.gap(self, course: Course) -> Position {
  heads = course.heads
  max(if course.direction is :forward { @span.low - heads.high } else { heads.low - @span.high }, 0)
}

fn end_zone(reel: Reel, direction: Direction) -> Zone {
  Zone { span: Span.at(if direction is :forward { reel.length() } else { 0 }), limit: 0 }
}

fn fragile_zone(stretch: Fragile) -> Zone {
  Zone {
    span: Span { low: stretch.from_mm * um_per_mm, high: stretch.to_mm * um_per_mm },
    limit: units.speed_of(stretch.max_speed_mm_s),
  }
}

fn splice_zone(reel: Reel, splice: Millimetres) -> Zone {
  from_mm = max(splice - splice_margin_mm, 0)
  to_mm = min(splice + splice_margin_mm, units.max_length_mm)
  fragile_zone(Fragile { from_mm, to_mm, max_speed_mm_s: reel.splice_speed_mm_s })
}

// The highest speed that every zone of the reel allows.
pub fn top_speed(reel: Reel, course: Course) -> Speed {
  claim allows(reel, course, result)
  claim result == max_speed or not allows(reel, course, result + 1)

  var speed = end_zone(reel, course.direction).top_speed(course)
  for stretch in reel.fragile { speed = min(speed, fragile_zone(stretch).top_speed(course)) }

  for splice in reel.splices_mm {
    speed = min(speed, splice_zone(reel, splice).top_speed(course))
  }

  speed
}

pub spec fn allows(reel: Reel, course: Course, speed: Int) -> Bool {
  speed <= end_zone(reel, course.direction).top_speed(course)
    and (every stretch in reel.fragile { speed <= fragile_zone(stretch).top_speed(course) })
    and every splice in reel.splices_mm { speed <= splice_zone(reel, splice).top_speed(course) }
}

// Whether one tick's move, between two true positions, keeps to the limits in the description. It
// uses the description's own units, and none of the code above.
pub spec fn keeps_limits(reel: Reel, from: Int, to: Int) -> Bool {
  um_per_second = (to - from).abs() * 125
  (every stretch in reel.fragile {
    if min(from, to) <= stretch.to_mm * 1000 and stretch.from_mm * 1000 <= max(from, to) {
      um_per_second <= stretch.max_speed_mm_s * 1000
    }
  })
    and every splice in reel.splices_mm {
      if min(from, to) <= (splice + 50) * 1000 and (splice - 50) * 1000 <= max(from, to) {
        um_per_second <= reel.splice_speed_mm_s * 1000
      }
    }
}

// Whether tape that's at this true position and speed is within the limits in the description.
pub spec fn is_within_limits(reel: Reel, position: Int, speed: Int) -> Bool {
  (every stretch in reel.fragile {
    if stretch.from_mm * 1000 <= position <= stretch.to_mm * 1000 {
      speed * 125 <= stretch.max_speed_mm_s * 1000
    }
  })
    and every splice in reel.splices_mm {
      if (splice - 50) * 1000 <= position <= (splice + 50) * 1000 {
        speed * 125 <= reel.splice_speed_mm_s * 1000
      }
    }
}

// ## Marks that arrive while the tape runs

// Whether tape that's at `speed`, and keeping to the limits of `reel`, can keep to those of `marks`
// too.
pub fn can_slow_for(reel: Reel, course: Course, speed: Speed, marks: Marks) -> Bool {
  marks.fragile.all(stretch => fragile_zone(stretch).can_be_obeyed(reel, course, speed))
    and marks.splices_mm.all(splice => splice_zone(reel, splice).can_be_obeyed(reel, course, speed))
}

// Tape that's braking for an older zone has no room to spare, so the estimate alone can't show that
// it's in time for a repeat of that zone.
fn Zone.can_be_obeyed(self, reel: Reel, course: Course, speed: Speed) -> Bool {
  @has_room_to_brake(course, speed)
    or reel.fragile.any(stretch => @is_shielded(course, older: fragile_zone(stretch)))
    or reel.splices_mm.any(splice => @is_shielded(course, older: splice_zone(reel, splice)))
}

// If the heads may be in the zone, there's no room at all, so the tape has to be slow enough now.
fn Zone.has_room_to_brake(self, course: Course, speed: Speed) -> Bool {
  @is_behind(course) or speed * speed - @limit * @limit <= 2 * course.braking * @gap(course)
}

// Whether `older` is as strict as this zone, begins no later, and can't have gone by unless this
// one has.
fn Zone.is_shielded(self, course: Course, older: Zone) -> Bool {
  heads = course.heads
  older.limit <= @limit and match course.direction {
    :forward => older.span.low <= @span.low and older.span.high >= min(@span.high, heads.high)
    :back => older.span.high >= @span.high and older.span.low <= max(@span.low, heads.low)
  }
}
