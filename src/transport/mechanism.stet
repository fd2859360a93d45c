// What the deck does in a tick, in each of its modes. `Transport.tick` chooses among these.
part of transport

// After every stop, the tape stands still for 200 ms.
pub const settling_ticks = 25

// Starts on the order, or ends it if there's no further to go and no stage of a transfer is left.
fn Transport.engage(edit self) {
  proved require @mode is :stopped

  @stand_still()
  demand = @demand()
  if @allowed_speed(demand) == 0 {
    if not @is_transferring() { @order = :stop }
    return
  }

  @mode = demand.mode
  @direction = demand.direction
}

fn Transport.settle(edit self, ticks_left: Size) {
  proved require @mode == Mode.settling(ticks_left)

  @stand_still()
  @mode = if ticks_left > 1 { :settling(ticks_left - 1) } else { :stopped }
}

fn Transport.stand_still(edit self) {
  @tension_mn = tension.at_steady_speed(@reel)
  spec move = @move_from(@position, false)
  @moves = proof_only(@moves + [move])
  if @order is :transfer(_) { @transfer_moves = proof_only(@transfer_moves + [move]) }
}

spec fn Transport.move_from(self, from: Int, is_play: Bool) -> Move {
  Move {
    from,
    to: @position,
    is_play,
    is_heard: @output.is_audible,
    estimate: @estimate,
    reel: @reel,
  }
}

// Moves toward the allowed speed, or toward a stop if the order needs another mode or direction.
fn Transport.next_speed(self) -> Speed {
  claim @may_run_at(result)

  demand = @demand()
  is_engaged = demand.mode == @mode and demand.direction == @direction
  target = if is_engaged { @allowed_speed(demand) } else { 0 }
  speed = if target < @speed {
    max(target, @speed - @braking)
  } else {
    min(target, @speed + tension.safe_acceleration(@reel, @estimate))
  }

  proof governor.estimate_is_cautious(@reel, @estimate, @position, @direction, @braking, target)
  proof tension.safe_acceleration_is_safe(
    @reel,
    if target < @speed { @reel.whole_tape() } else { @estimate },
    @position,
    signed_change(@direction, @speed, speed),
  )

  speed
}

spec fn Transport.may_run_at(self, speed: Speed) -> Bool {
  governor.allows(@reel, Span.at(@position), @direction, @braking, speed)
    and (speed - @speed).abs() <= tension.max_acceleration
    and tension.at(@reel, @position, signed_change(@direction, @speed, speed))
      <= @reel.max_tension_mn
    and if @mode is :playing { speed <= @reel.play_speed() }
}

fn signed_change(direction: Direction, from: Speed, to: Speed) -> Acceleration {
  require -tension.max_acceleration <= to - from <= tension.max_acceleration

  direction.signed(to) - direction.signed(from)
}

// Runs the tape for one tick, and reads the sensors.
fn Transport.roll(edit self, speed: Speed) {
  proved require @mode is :playing | :winding
  proved require @may_run_at(speed)

  proof governor.braking_is_enough(@reel, @position, @direction, @braking, speed)
  @tension_mn = tension.at(@reel, @position, signed_change(@direction, @speed, speed))
  @wear.record(@position, @direction, speed)
  spec from = @position
  @speed = speed
  @position += @direction.signed(speed)

  @readings = sensors.measure(@reel, @position, speed)
  @counter = @counter.checked_add(@direction.signed(@readings.counted))
    else panic("the counter needs millions of years to drift that far")
  before = @estimate
  spec truth = Truth { position: @position, speed }
  @estimate = estimate.update(@reel, @estimate, @direction, @readings, proof_only(truth))

  if @mode is :playing {
    @output.follow_play(@reel, @transfer, before, @estimate, speed)
  }

  spec move = Move {
    from,
    to: @position,
    is_play: @mode is :playing,
    is_heard: @output.is_audible,
    estimate: @estimate,
    reel: @reel,
  }

  @moves = proof_only(@moves + [move])
  proof history.heard_tape_stays_heard(@transfer_moves, move, @reel.play_speed())
  proof history.played_tape_stays_played(@transfer_moves, move, @reel.length())
  if @order is :transfer(_) { @transfer_moves = proof_only(@transfer_moves + [move]) }

  if speed > 0 and edit @transfer is some(latest) and latest.stage is :playing {
    latest.record(@output.sound(@reel, speed), @estimate, speed)
  }

  if speed == 0 { @mode = :settling(settling_ticks) }
}

// The tape is still, and has no further to go in this stage of its transfer.
fn Transport.move_transfer_on(edit self) {
  proved require @allowed_speed(@demand()) == 0
  proved require @transfer_moves.last() is some(move)
    and move.is_still()
    and move.to == @position
    and move.estimate == @estimate

  proof governor.only_an_end_stops(@reel, @estimate, @demand().direction, @braking)

  edit latest = @transfer else return
  if latest.stage is :playing {
    latest.reach_end_of_tape(@estimate)
  } else if latest.stage is :cueing and @mode is :stopped {
    latest.begin_play(@estimate)
  }
}
