// What the deck does in a tick, in each of its modes. `Transport.tick` chooses among these.
part of transport

// After every stop, the tape stands still for 200 ms.
pub const settling_ticks = 25

// Starts on the order, or ends it if there's no further to go and no stage of a transfer is left.
fn Transport.engage(edit self) {
  proved require @mode is :stopped

  @stand_still()
  demand = @demand()
  if @allowed_speed(demand) == 0 {
    if not @is_transferring() { @order = :stop }
    return
  }

  @mode = demand.mode
  @direction = demand.direction
}

fn Transport.settle(edit self, ticks_left: Size) {
  proved require @mode == Mode.settling(ticks_left)

  @stand_still()
  @mode = if ticks_left > 1 { :settling(ticks_left - 1) } else { :stopped }
}

fn Transport.stand_still(edit self) {
  proved require @mode is :stopped | :settling(_)

  @tension_mn = tension.at_steady_speed(@reel)
  spec move = @move_to(@position, @estimate, @output)
  record_move(edit @moves, edit @transfer_moves, @order, proof_only(move))
}

// Plays or winds. Whenever that ends, the deck settles before it does anything else. It's inline
// because nearly every tick calls it.
inline fn Transport.drive(edit self) {
  proved require @mode is :playing | :winding

  @roll(@next_speed())
  if @speed == 0 { @mode = :settling(settling_ticks) }
}

// Moves toward the allowed speed, or toward a stop if the order needs another mode or direction.
fn Transport.next_speed(self) -> Speed {
  claim @may_run_at(result)

  demand = @demand()
  is_engaged = demand.mode == @mode and demand.direction == @direction
  target = if is_engaged { @allowed_speed(demand) } else { 0 }
  speed = if target < @speed {
    max(target, @speed - @braking)
  } else {
    min(target, @speed + tension.safe_acceleration(@reel, @estimate))
  }

  proof governor.estimate_is_cautious(@reel, @course(@direction), @position, target)
  proof tension.safe_acceleration_is_safe(
    @reel,
    if target < @speed { @reel.whole_tape() } else { @estimate },
    @position,
    signed_change(@direction, @speed, speed),
  )

  speed
}

spec fn Transport.may_run_at(self, speed: Speed) -> Bool {
  governor.allows(@reel, @course(@direction).at(@position), speed)
    and (speed - @speed).abs() <= tension.max_acceleration
    and tension.at(@reel, @position, signed_change(@direction, @speed, speed))
      <= @reel.max_tension_mn
    and if @mode is :playing { speed <= @reel.play_speed() }
}

fn signed_change(direction: Direction, from: Speed, to: Speed) -> Acceleration {
  require -tension.max_acceleration <= to - from <= tension.max_acceleration

  direction.signed(to) - direction.signed(from)
}

// Moves the tape by `speed`, and has the sensors, the output and the log follow it. These steps
// can't be methods, since Transport's claims only hold again after the last of them.
fn Transport.roll(edit self, speed: Speed) {
  proved require @mode is :playing | :winding
  proved require @may_run_at(speed)

  spec start = self
  proof governor.braking_is_enough(@reel, @course(@direction), @position, speed)
  @tension_mn = tension.at(@reel, @position, signed_change(@direction, @speed, speed))
  @wear.record(@position, @direction, speed)
  @speed = speed
  @position += @direction.signed(speed)

  @readings = sensors.measure(@reel, @position, speed)
  @counter = @counter.checked_add(@direction.signed(@readings.counted))
    else panic("the counter needs millions of years to drift that far")
  before = @estimate
  spec truth = Truth { position: @position, speed }
  @estimate = estimate.update(@reel, before, @direction, @readings, proof_only(truth))

  @output.follow_tick(@reel, @transfer, @mode is :playing, before, @estimate, speed)
  if edit @transfer is some(latest) {
    latest.follow_tick(@output.sound(@reel, speed), @estimate, speed)
  }

  spec move = start.move_to(@position, @estimate, @output)
  proof history.heard_tape_stays_heard(@transfer_moves, move, @reel.play_speed())
  proof history.played_tape_stays_played(@transfer_moves, move, @reel.length())
  record_move(edit @moves, edit @transfer_moves, @order, proof_only(move))
}

// The tape is still, and has no further to go in this stage of its transfer.
fn Transport.move_transfer_on(edit self) {
  proved require @allowed_speed(@demand()) == 0
  proved require @transfer_moves.last() is some(move)
    and move.is_still()
    and move.to == @position
    and move.estimate == @estimate

  proof governor.only_an_end_stops(@reel, @course(@demand().direction))

  edit latest = @transfer else return
  if latest.stage is :playing {
    latest.reach_end_of_tape(@estimate)
  } else if latest.stage is :cueing and @mode is :stopped {
    latest.begin_play(@estimate)
  }
}

// ## The record that only proofs keep

// The move that a tick from here makes, if it leaves the deck with these.
spec fn Transport.move_to(self, to: Int, estimate: Span, output: Output) -> Move {
  is_play = @mode is :playing
  Move { from: @position, to, is_play, is_heard: output.is_audible, estimate, reel: @reel }
}

fn record_move(
  edit moves: ProofOnly<List<Move>>,
  edit transfer_moves: ProofOnly<List<Move>>,
  order: Order,
  move: ProofOnly<Move>,
) {
  moves = proof_only(moves + [move])
  if order is :transfer(_, _) { transfer_moves = proof_only(transfer_moves + [move]) }
}
