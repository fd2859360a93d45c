// The rule about steering, which takes two decks to state, and the reason that the tape settles.
// Nothing runs these functions.
part of transport

// **The deck doesn't steer by the true position.** Take two decks that know the same things,
// wherever their tapes really are. They drive their tapes alike in the next tick. If their sensors
// then read alike, they still know the same things, and so they also mute and log alike.
pub fn steers_by_its_sensors(edit one: Transport, edit other: Transport) -> ProofOnly<Bool> {
  proved require knows_the_same(one, other)
  claim result

  one.tick()
  other.tick()
  proof_only(
    drives_the_same(one, other) and if one.readings == other.readings { knows_the_same(one, other) }
  )
}

// **Nor does it take marks by the true position.** Those two decks both take them or both refuse
// them, and then still know the same things.
pub fn marks_by_its_sensors(
  edit one: Transport,
  edit other: Transport,
  marks: Marks,
) -> ProofOnly<Bool> {
  proved require knows_the_same(one, other)
  claim result

  var refusals = 0
  one.mark(marks) catch _ { refusals += 1 }
  other.mark(marks) catch _ { refusals += 1 }
  proof_only(refusals != 1 and knows_the_same(one, other))
}

spec fn drives_the_same(one: Transport, other: Transport) -> Bool {
  one.order == other.order
    and one.mode == other.mode
    and one.direction == other.direction
    and one.speed == other.speed
}

// This leaves out `position`, and the tension and wear, which would give it away.
spec fn knows_the_same(one: Transport, other: Transport) -> Bool {
  drives_the_same(one, other)
    and identical(one.reel, other.reel)
    and one.braking == other.braking
    and one.readings == other.readings
    and one.counter == other.counter
    and one.estimate == other.estimate
    and one.output == other.output
    and identical(one.transfer, other.transfer)
}

// Why the tape always settles: what each mode implies about the moves of the last 200 ms.
spec fn Transport.fits_recent_moves(self) -> Bool {
  every i in max(@moves.size - settling_ticks, 0)..@moves.size {
    match @mode {
      :stopped => @moves[i].is_still()
      :settling(left) => i < @moves.size - settling_ticks + left or @moves[i].is_still()
      :playing | :winding => @moves[i].is_still_or_like(@mode is :playing, @direction is :forward)
    }
  }
}

// Why the log stays true as it grows: what's known of the tape that has gone by, but isn't logged.
spec fn Transport.fits_unlogged_tape(self) -> Bool {
  if @transfer is some(latest) and latest.stage is :playing {
    played_to = min(@position, latest.passage.end())
    (every point in latest.passage.start()..played_to {
      history.was_played_or_out_of_reach(@transfer_moves, point, @reel.length())
    })
      and every point in latest.flawless_from()..played_to {
        history.was_heard_at(@transfer_moves, point, @reel.play_speed())
      }
  }
}
