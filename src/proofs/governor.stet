// The lemmas about one zone, which the governor's proofs rest on.
part of governor

proof fn zone_is_cautious(
  zone: Zone,
  heads: Span,
  position: Position,
  direction: Direction,
  braking: Braking,
) {
  require heads.has(position)

  claim zone.top_speed(heads, direction, braking)
    <= zone.top_speed(Span.at(position), direction, braking)

  more_room_is_no_slower(
    zone.limit,
    zone.gap(heads, direction),
    zone.gap(Span.at(position), direction),
    braking,
  )
}

proof fn zone_is_obeyed(
  zone: Zone,
  from: Position,
  direction: Direction,
  braking: Braking,
  speed: Speed,
) {
  require speed <= zone.top_speed(Span.at(from), direction, braking)

  spec to = from + direction.signed(speed)
  claim if min(from, to) <= zone.span.high and zone.span.low <= max(from, to) {
    speed <= zone.limit
  }
}

proof fn zone_can_be_braked_for(
  zone: Zone,
  from: Position,
  to: Position,
  direction: Direction,
  braking: Braking,
  speed: Speed,
) {
  require speed <= zone.top_speed(Span.at(from), direction, braking)
  require to == from + direction.signed(speed)

  claim speed - braking <= zone.top_speed(Span.at(to), direction, braking)

  gap = zone.gap(Span.at(from), direction)
  if speed > zone.limit and not zone.is_behind(Span.at(from), direction) {
    approach_can_go_on(zone.limit, gap, braking, speed)
  }
}

proof fn more_room_is_no_slower(limit: Speed, less: Position, more: Position, braking: Braking) {
  require less <= more

  claim approach_speed(limit, less, braking) <= approach_speed(limit, more, braking)

  mul_monotonic(less, more, braking)
  approach_is_exact(limit, less, braking, approach_speed(limit, less, braking))
  approach_is_exact(limit, more, braking, approach_speed(limit, less, braking))
}

proof fn approach_can_go_on(limit: Speed, gap: Position, braking: Braking, speed: Speed) {
  require limit < speed <= approach_speed(limit, gap, braking)

  claim speed < gap and speed - braking <= approach_speed(limit, gap - speed, braking)

  approach_is_exact(limit, gap, braking, speed)
  prove speed < gap
  if speed > braking {
    approach_is_exact(limit, gap - speed, braking, speed - braking)
  }
}

proof fn approach_is_exact(limit: Speed, gap: Position, braking: Braking, speed: Speed) {
  claim (speed <= approach_speed(limit, gap, braking))
    == (speed <= limit or speed * speed - limit * limit <= 2 * braking * (gap - speed))
}
