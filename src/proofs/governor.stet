// Why the governor's speeds are safe: first for a whole reel, and then for one zone.
part of governor

// What's allowed anywhere in the estimate is allowed at the true position.
pub proof fn estimate_is_cautious(
  reel: Reel,
  heads: Span,
  position: Position,
  direction: Direction,
  braking: Braking,
  speed: Speed,
) {
  require heads.has(position), allows(reel, heads, direction, braking, speed)

  claim allows(reel, Span.at(position), direction, braking, speed)

  zone_is_cautious(end_zone(reel, direction), heads, position, direction, braking)
  prove every stretch in reel.fragile {
    speed <= fragile_zone(stretch).top_speed(Span.at(position), direction, braking)
  } by {
    zone_is_cautious(fragile_zone(stretch), heads, position, direction, braking)
  }

  prove every splice in reel.splices_mm {
    speed <= splice_zone(reel, splice).top_speed(Span.at(position), direction, braking)
  } by {
    zone_is_cautious(splice_zone(reel, splice), heads, position, direction, braking)
  }
}

// A tick at an allowed speed stays on the tape and keeps to its limits, and after it, braking is
// always enough.
pub proof fn braking_is_enough(
  reel: Reel,
  from: Position,
  direction: Direction,
  braking: Braking,
  speed: Speed,
) {
  require from <= reel.length(), allows(reel, Span.at(from), direction, braking, speed)

  spec to = from + direction.signed(speed)
  claim 0 <= to <= reel.length() and allows(reel, Span.at(to), direction, braking, speed - braking)
  claim keeps_limits(reel, from, to)

  zone_can_be_braked_for(end_zone(reel, direction), from, to, direction, braking, speed)
  prove every stretch in reel.fragile {
    is_obeyed(fragile_zone(stretch), from, to)
      and speed - braking <= fragile_zone(stretch).top_speed(Span.at(to), direction, braking)
  } by {
    zone_is_obeyed(fragile_zone(stretch), from, direction, braking, speed)
    zone_can_be_braked_for(fragile_zone(stretch), from, to, direction, braking, speed)
  }

  prove every splice in reel.splices_mm {
    is_obeyed(splice_zone(reel, splice), from, to)
      and speed - braking <= splice_zone(reel, splice).top_speed(Span.at(to), direction, braking)
  } by {
    zone_is_obeyed(splice_zone(reel, splice), from, direction, braking, speed)
    zone_can_be_braked_for(splice_zone(reel, splice), from, to, direction, braking, speed)
  }
}

// Only an end of the tape can hold the tape still, and only from within a micrometre.
pub proof fn only_an_end_stops(reel: Reel, heads: Span, direction: Direction, braking: Braking) {
  claim if not allows(reel, heads, direction, braking, 1) {
    if direction is :forward { heads.high >= reel.length() - 1 } else { heads.low <= 1 }
  }
}

// If the deck judges that it can slow for new marks, then the tape is within their limits, and it's
// not too late to brake for them.
pub proof fn marks_are_in_time(
  motion: Motion,
  position: Position,
  reel: Reel,
  marks: Marks,
  marked: Reel,
) {
  spec braked = motion.speed - motion.braking

  require motion.heads.has(position), motion.can_slow_for(reel, marks)
  require marked.is_marked_copy(reel, marks)
  require allows(reel, Span.at(position), motion.direction, motion.braking, braked)
  require is_within_limits(reel, position, motion.speed)

  claim allows(marked, Span.at(position), motion.direction, motion.braking, braked)
  claim is_within_limits(marked, position, motion.speed)

  prove every stretch in marks.fragile { is_in_hand(fragile_zone(stretch), motion, position) } by {
    zone_is_in_time(fragile_zone(stretch), motion, position, reel)
  }

  // The prover can find this one's reason by itself, but it's the same as for a stretch.
  prove every splice in marks.splices_mm {
    is_in_hand(splice_zone(reel, splice), motion, position)
  } by {
    zone_is_in_time(splice_zone(reel, splice), motion, position, reel)
  }
}

// The tape isn't over this zone's limit, and braking will keep it so.
spec fn is_in_hand(zone: Zone, motion: Motion, position: Position) -> Bool {
  (not zone.span.has(position) or motion.speed <= zone.limit)
    and motion.speed - motion.braking
      <= zone.top_speed(Span.at(position), motion.direction, motion.braking)
}

proof fn zone_is_in_time(zone: Zone, motion: Motion, position: Position, reel: Reel) {
  require motion.heads.has(position), motion.can_obey(reel, zone)
  require allows(
    reel,
    Span.at(position),
    motion.direction,
    motion.braking,
    motion.speed - motion.braking,
  )
  require is_within_limits(reel, position, motion.speed)

  claim is_in_hand(zone, motion, position)

  if motion.has_room_to_brake(zone) { room_is_enough(zone, motion, position) }
  prove every stretch in reel.fragile {
    if motion.is_shielded(zone, fragile_zone(stretch)) { is_in_hand(zone, motion, position) }
  } by {
    shield_is_enough(zone, fragile_zone(stretch), motion, position)
  }

  prove every splice in reel.splices_mm {
    if motion.is_shielded(zone, splice_zone(reel, splice)) { is_in_hand(zone, motion, position) }
  } by {
    shield_is_enough(zone, splice_zone(reel, splice), motion, position)
  }
}

proof fn room_is_enough(zone: Zone, motion: Motion, position: Position) {
  require motion.heads.has(position), motion.has_room_to_brake(zone)

  claim is_in_hand(zone, motion, position)

  zone_is_cautious(zone, motion.heads, position, motion.direction, motion.braking)
  if motion.speed >= motion.braking {
    gap = zone.gap(motion.heads, motion.direction)
    approach_is_exact(zone.limit, gap, motion.braking, motion.speed - motion.braking)
  }
}

proof fn shield_is_enough(zone: Zone, older: Zone, motion: Motion, position: Position) {
  require motion.heads.has(position), is_in_hand(older, motion, position)

  claim if motion.is_shielded(zone, older) { is_in_hand(zone, motion, position) }

  if motion.is_shielded(zone, older) {
    near = older.gap(Span.at(position), motion.direction)
    far = zone.gap(Span.at(position), motion.direction)
    more_room_is_no_slower(older.limit, near, far, motion.braking)
    higher_limit_is_no_slower(older.limit, zone.limit, far, motion.braking)
  }
}

proof fn higher_limit_is_no_slower(lower: Speed, higher: Speed, gap: Position, braking: Braking) {
  require lower <= higher

  claim approach_speed(lower, gap, braking) <= approach_speed(higher, gap, braking)

  // Without this step, the search is slow.
  approach_is_exact(lower, gap, braking, approach_speed(lower, gap, braking))
}

proof fn zone_is_cautious(
  zone: Zone,
  heads: Span,
  position: Position,
  direction: Direction,
  braking: Braking,
) {
  require heads.has(position)

  claim zone.top_speed(heads, direction, braking)
    <= zone.top_speed(Span.at(position), direction, braking)

  more_room_is_no_slower(
    zone.limit,
    zone.gap(heads, direction),
    zone.gap(Span.at(position), direction),
    braking,
  )
}

proof fn zone_is_obeyed(
  zone: Zone,
  from: Position,
  direction: Direction,
  braking: Braking,
  speed: Speed,
) {
  require speed <= zone.top_speed(Span.at(from), direction, braking)

  claim is_obeyed(zone, from, from + direction.signed(speed))

  // Without this step, the search is slow.
  if speed > zone.limit and not zone.is_behind(Span.at(from), direction) {
    approach_can_go_on(zone.limit, zone.gap(Span.at(from), direction), braking, speed)
  }
}

spec fn is_obeyed(zone: Zone, from: Int, to: Int) -> Bool {
  if min(from, to) <= zone.span.high and zone.span.low <= max(from, to) {
    (to - from).abs() <= zone.limit
  }
}

proof fn zone_can_be_braked_for(
  zone: Zone,
  from: Position,
  to: Position,
  direction: Direction,
  braking: Braking,
  speed: Speed,
) {
  require speed <= zone.top_speed(Span.at(from), direction, braking)
  require to == from + direction.signed(speed)

  claim speed - braking <= zone.top_speed(Span.at(to), direction, braking)

  gap = zone.gap(Span.at(from), direction)
  if speed > zone.limit and not zone.is_behind(Span.at(from), direction) {
    approach_can_go_on(zone.limit, gap, braking, speed)
  }
}

proof fn more_room_is_no_slower(limit: Speed, less: Position, more: Position, braking: Braking) {
  require less <= more

  claim approach_speed(limit, less, braking) <= approach_speed(limit, more, braking)

  mul_monotonic(less, more, braking)
}

proof fn approach_can_go_on(limit: Speed, gap: Position, braking: Braking, speed: Speed) {
  require limit < speed <= approach_speed(limit, gap, braking)

  claim speed < gap and speed - braking <= approach_speed(limit, gap - speed, braking)

  approach_is_exact(limit, gap, braking, speed)
}

proof fn approach_is_exact(limit: Speed, gap: Position, braking: Braking, speed: Speed) {
  claim (speed <= approach_speed(limit, gap, braking))
    == (speed <= limit or speed * speed - limit * limit <= 2 * braking * (gap - speed))
}
