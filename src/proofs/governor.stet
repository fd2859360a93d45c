// Why the governor's speeds are safe: first for a whole reel, and then for one zone.
part of governor

// What's allowed anywhere in the estimate is allowed at the true position.
pub proof fn estimate_is_cautious(reel: Reel, course: Course, position: Position, speed: Speed) {
  require course.heads.has(position), allows(reel, course, speed)

  claim allows(reel, course.at(position), speed)

  zone_is_cautious(end_zone(reel, course.direction), course, position)

  // The same reason holds for each stretch,
  prove every stretch in reel.fragile {
    speed <= fragile_zone(stretch).top_speed(course.at(position))
  } by {
    zone_is_cautious(fragile_zone(stretch), course, position)  // as for the end of the tape
  }

  // and for each splice.
  prove every splice in reel.splices_mm {
    speed <= splice_zone(reel, splice).top_speed(course.at(position))
  } by {
    zone_is_cautious(splice_zone(reel, splice), course, position)  // as for a stretch
  }
}

// A tick at an allowed speed stays on the tape and keeps to its limits, and after it, braking is
// always enough.
pub proof fn braking_is_enough(reel: Reel, course: Course, from: Position, speed: Speed) {
  require from <= reel.length(), allows(reel, course.at(from), speed)

  spec to = from + course.direction.signed(speed)
  claim 0 <= to <= reel.length() and allows(reel, course.at(to), speed - course.braking)
  claim keeps_limits(reel, from, to)

  zone_is_obeyed(end_zone(reel, course.direction), course, from, speed)
  zone_can_be_braked_for(end_zone(reel, course.direction), course, from, to, speed)
  prove every stretch in reel.fragile {
    is_obeyed(fragile_zone(stretch), from, to)
      and speed - course.braking <= fragile_zone(stretch).top_speed(course.at(to))
  } by {
    zone_is_obeyed(fragile_zone(stretch), course, from, speed)
    zone_can_be_braked_for(fragile_zone(stretch), course, from, to, speed)
  }

  prove every splice in reel.splices_mm {
    is_obeyed(splice_zone(reel, splice), from, to)
      and speed - course.braking <= splice_zone(reel, splice).top_speed(course.at(to))
  } by {
    zone_is_obeyed(splice_zone(reel, splice), course, from, speed)
    zone_can_be_braked_for(splice_zone(reel, splice), course, from, to, speed)
  }
}

// Only an end of the tape can hold the tape still, and only from within a micrometre.
pub proof fn only_an_end_stops(reel: Reel, course: Course) {
  claim if not allows(reel, course, 1) {
    if course.direction is :forward {
      course.heads.high >= reel.length() - 1
    } else {
      course.heads.low <= 1
    }
  }
}

// If the deck judges that it can slow for new marks, then the tape is within their limits, and it's
// not too late to brake for them.
pub proof fn marks_are_in_time(
  reel: Reel,
  course: Course,
  position: Position,
  speed: Speed,
  marks: Marks,
  marked: Reel,
) {
  require course.heads.has(position), can_slow_for(reel, course, speed, marks)
  require marked.is_marked_copy(reel, marks)
  require allows(reel, course.at(position), speed - course.braking)
  require is_within_limits(reel, position, speed)

  claim allows(marked, course.at(position), speed - course.braking)
  claim is_within_limits(marked, position, speed)

  prove every stretch in marks.fragile {
    is_in_hand(fragile_zone(stretch), course, position, speed)
  } by {
    zone_is_in_time(fragile_zone(stretch), reel, course, position, speed)
  }

  // The prover can find this one's reason by itself.
  prove every splice in marks.splices_mm {
    is_in_hand(splice_zone(reel, splice), course, position, speed)
  } by {
    // A splice is just another zone.
    zone_is_in_time(splice_zone(reel, splice), reel, course, position, speed)
  }
}

// The tape isn't over this zone's limit, and braking will keep it so.
spec fn is_in_hand(zone: Zone, course: Course, position: Position, speed: Speed) -> Bool {
  (not zone.span.has(position) or speed <= zone.limit)
    and speed - course.braking <= zone.top_speed(course.at(position))
}

proof fn zone_is_in_time(zone: Zone, reel: Reel, course: Course, position: Position, speed: Speed) {
  require course.heads.has(position), zone.can_be_obeyed(reel, course, speed)
  require allows(reel, course.at(position), speed - course.braking)
  require is_within_limits(reel, position, speed)

  claim is_in_hand(zone, course, position, speed)

  // Either there's room to brake,
  if zone.has_room_to_brake(course, speed) { room_is_enough(zone, course, position, speed) }

  // or the tape is braking for an older stretch,
  prove every stretch in reel.fragile {
    if zone.is_shielded(course, fragile_zone(stretch)) { is_in_hand(zone, course, position, speed) }
  } by {
    shield_is_enough(zone, fragile_zone(stretch), course, position, speed)
  }

  // or for an older splice.
  prove every splice in reel.splices_mm {
    if zone.is_shielded(course, splice_zone(reel, splice)) {
      is_in_hand(zone, course, position, speed)
    }
  } by {
    shield_is_enough(zone, splice_zone(reel, splice), course, position, speed)  // as for a stretch
  }
}

proof fn room_is_enough(zone: Zone, course: Course, position: Position, speed: Speed) {
  require course.heads.has(position), zone.has_room_to_brake(course, speed)

  claim is_in_hand(zone, course, position, speed)

  zone_is_cautious(zone, course, position)
  if speed >= course.braking {
    approach_is_exact(zone.limit, zone.gap(course), course.braking, speed - course.braking)
  }
}

proof fn shield_is_enough(
  zone: Zone,
  older: Zone,
  course: Course,
  position: Position,
  speed: Speed,
) {
  require course.heads.has(position), is_in_hand(older, course, position, speed)

  claim if zone.is_shielded(course, older) { is_in_hand(zone, course, position, speed) }

  if zone.is_shielded(course, older) {
    near = older.gap(course.at(position))
    far = zone.gap(course.at(position))
    more_room_is_no_slower(older.limit, near, far, course.braking)
    higher_limit_is_no_slower(older.limit, zone.limit, far, course.braking)
  }
}

proof fn higher_limit_is_no_slower(lower: Speed, higher: Speed, gap: Position, braking: Braking) {
  require lower <= higher

  claim approach_speed(lower, gap, braking) <= approach_speed(higher, gap, braking)

  // Without this step, the search is slow.
  approach_is_exact(lower, gap, braking, approach_speed(lower, gap, braking))
}

proof fn zone_is_cautious(zone: Zone, course: Course, position: Position) {
  require course.heads.has(position)

  claim zone.top_speed(course) <= zone.top_speed(course.at(position))

  more_room_is_no_slower(
    zone.limit,
    zone.gap(course),
    zone.gap(course.at(position)),
    course.braking,
  )
}

proof fn zone_is_obeyed(zone: Zone, course: Course, from: Position, speed: Speed) {
  require speed <= zone.top_speed(course.at(from))

  claim is_obeyed(zone, from, from + course.direction.signed(speed))

  // Without this step, the search is slow.
  if speed > zone.limit and not zone.is_behind(course.at(from)) {
    approach_can_go_on(zone.limit, zone.gap(course.at(from)), course.braking, speed)
  }
}

spec fn is_obeyed(zone: Zone, from: Int, to: Int) -> Bool {
  if min(from, to) <= zone.span.high and zone.span.low <= max(from, to) {
    (to - from).abs() <= zone.limit
  }
}

proof fn zone_can_be_braked_for(
  zone: Zone,
  course: Course,
  from: Position,
  to: Position,
  speed: Speed,
) {
  require speed <= zone.top_speed(course.at(from))
  require to == from + course.direction.signed(speed)

  claim speed - course.braking <= zone.top_speed(course.at(to))

  if speed > zone.limit and not zone.is_behind(course.at(from)) {
    approach_can_go_on(zone.limit, zone.gap(course.at(from)), course.braking, speed)
  }
}

proof fn more_room_is_no_slower(limit: Speed, less: Position, more: Position, braking: Braking) {
  require less <= more

  claim approach_speed(limit, less, braking) <= approach_speed(limit, more, braking)

  mul_monotonic(less, more, braking)
}

proof fn approach_can_go_on(limit: Speed, gap: Position, braking: Braking, speed: Speed) {
  require limit < speed <= approach_speed(limit, gap, braking)

  claim speed < gap and speed - braking <= approach_speed(limit, gap - speed, braking)

  approach_is_exact(limit, gap, braking, speed)
}

proof fn approach_is_exact(limit: Speed, gap: Position, braking: Braking, speed: Speed) {
  claim (speed <= approach_speed(limit, gap, braking))
    == (speed <= limit or speed * speed - limit * limit <= 2 * braking * (gap - speed))
}
